// Tries dates whose month is a word that could be taken for another month's.

import safecells { MonthNames, Profile, guard, predict, restore }

const vietnamese: MonthNames = [
  "tháng 1", "tháng 2", "tháng 3", "tháng 4", "tháng 5", "tháng 6", "tháng 7", "tháng 8",
  "tháng 9", "tháng 10", "tháng 11", "tháng 12",
]

fn with_months(take month_names: List<MonthNames>) -> Profile {
  Profile { ..Profile.united_kingdom(), month_names }
}

fn expect_left_alone(cell: Str, profile: Profile, date: Str) {
  safe = guard(cell, profile, :date)
  expect safe.text == cell and not safe.is_misfit and restore(safe.text) == cell
  expect "{predict(cell, profile)}" == "the date {date}"
}

fn expect_guarded(cell: Str, profile: Profile, reading: Str) {
  safe = guard(cell, profile, :date)
  expect (cell, safe.rescue.map(rescue => "{rescue}"))
    == (cell, "would be read as {reading}, and it would no longer be text")
  expect safe.text == "'{cell}" and safe.is_misfit and restore(safe.text) == cell
}

test "the digits of a month's name aren't taken for a day or a year" {
  profile = with_months([vietnamese])
  expect_guarded("tháng 12 2027", profile, "the date 1 December 2027")
  expect_guarded("tháng 11/2027", profile, "the date 1 November 2027")
  expect_guarded("tháng 10 2027", profile, "the date 1 October 2027")
  expect_guarded("tháng 3 2027", profile, "the date 1 March 2027")
  expect_guarded("15 tháng 12", profile, "the date 15 December")
  expect_left_alone("5 tháng 11 2027", profile, "5 November 2027")
  expect_left_alone("5 tháng 1 2027", profile, "5 January 2027")
}

test "a month's name doesn't take the first digit of a number" {
  profile = with_months([vietnamese])
  expect "{predict("tháng 13 2027", profile)}" == "the date 13 January 2027"
  expect predict("5 tháng 12027", profile) is :text(_)
}

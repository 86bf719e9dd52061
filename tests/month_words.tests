// Tries dates whose month is a word that could be taken for another month's.

import safecells { MonthNames, Profile, guard, predict, restore }
import time
import ./months { languages, vietnamese }

fn with_months(take month_names: List<MonthNames>) -> Profile {
  Profile { ..Profile.united_kingdom(), month_names }
}

fn expect_left_alone(cell: Str, profile: Profile, date: Str) {
  safe = guard(cell, profile, :date)
  expect safe.text == cell and not safe.is_misfit and restore(safe.text) == cell
  expect "{predict(cell, profile)}" == "the date {date}"
}

fn expect_guarded(cell: Str, profile: Profile, reading: Str) {
  safe = guard(cell, profile, :date)
  expect (cell, safe.rescue.map(rescue => "{rescue}"))
    == (cell, "would be read as {reading}, and it would no longer be text")
  expect safe.text == "'{cell}" and safe.is_misfit and restore(safe.text) == cell
}

test "the digits of a month's name aren't taken for a day or a year" {
  profile = with_months([vietnamese])
  expect_guarded("tháng 12 2027", profile, "the date 1 December 2027")
  expect_guarded("tháng 11/2027", profile, "the date 1 November 2027")
  expect_guarded("tháng 10 2027", profile, "the date 1 October 2027")
  expect_guarded("tháng 3 2027", profile, "the date 1 March 2027")
  expect_guarded("15 tháng 12", profile, "the date 15 December")
  expect_left_alone("5 tháng 11 2027", profile, "5 November 2027")
  expect_left_alone("5 tháng 1 2027", profile, "5 January 2027")
}

test "a month's name doesn't take the first digit of a number" {
  profile = with_months([vietnamese])
  expect "{predict("tháng 13 2027", profile)}" == "the date 13 January 2027"
  expect predict("5 tháng 12027", profile) is :text(_)
}

test "a month's whole name is that month, and makes no full date with just a day or a year" {
  (names, others) = (each(languages), each(languages))
  profile = with_months(each([names, others], [others, names]))
  for index, name in names {
    if others.find(name) is some(other) and other != index { continue }
    month = time.month_names[index]
    for separator in [" ", "/", "-", ", "] {
      expect_guarded("{name}{separator}2027", profile, "the date 1 {month} 2027")
      expect_guarded("2027{separator}{name}", profile, "the date 1 {month} 2027")
      expect_guarded("15{separator}{name}", profile, "the date 15 {month}")
      expect_left_alone("15{separator}{name}{separator}2027", profile, "15 {month} 2027")
    }
  }
}

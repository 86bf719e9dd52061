// Puts dates together from parts, so that it's known which of them were written in full.

import safecells { Column, DateOrder, Profile, guard }
import time
import ./helpers { american, expect_guarded, german, outcome }

fn expect_guarded_as_text(cell: Str, profile: Profile = american) {
  expect (cell, outcome(cell, profile, :date)) is (_, :guarded_misfit(_))
  expect guard(cell, profile, :date).rescue == guard(cell, profile, :text).rescue
}

test "a date column leaves a full date alone" {
  cell = each(
    "2027-01-08",
    "03/04/2027",
    "8 Jan 2027",
    "Jan 8, 2027 9:30 PM",
    "2027-01-08T23:59:59",
    "2027-01-08 09:30:00.123456",
    "08JAN2027",
    " 2027-01-08\t",
    "\u{feff}2027-01-08",
    "1900-01-01",
    "9999-12-31 23:59:59.9",
    "",
  )
  expect outcome(cell, american, :date) == :left_alone
  expect outcome("08.01.2027", german, :date) == :left_alone
}

expect guard("2027-01-08", american, each(Column.general, :text, :numeric)).text == "'2027-01-08"

test "a date column guards anything else that wouldn't stay text" {
  expect_guarded_as_text(
    each(
      "3-4",
      "Mar 2027",
      "3/4/27",
      "9:30",
      "2027-01-08 24:00",
      "2027-01-08 09:60",
      "2027-01-08 09:30.5",
      "20270108",
      "TRUE",
      "=TODAY()",
      "'2027-01-08",
      "-42",
      "007",
      "-2027-01-08",
    )
  )
  expect_guarded("3/4/27", american, :date, "the date 4 March 2027")
}

test "what stays text anyway is a misfit with no guard" {
  (cell, profile) = each(
    ("2027-02-30", american),
    ("1899-12-31", american),
    ("2027-01-08T09:30:00Z", american),
    ("n/a", american),
    ("2027-01-08", Profile { ..american, guesses_dates: false }),
  )
  expect outcome(cell, profile, :date) == :unguarded_misfit
}

const times_of_day: List<Text> = [
  "", " 0:0", " 23:59", "T23:59:59", ", 9:30:00,5", " 9 PM", " 12:59:59 am", " 0023:0059",
]

// Each has no hour, or has a field that the importer would carry.
const other_times: List<Text> = [
  " 24:00", " 0:60", " 0:0:60", "T23:59:60", " 9:60 PM", " 9:30.5", " 9:30.5 PM", " 9:30.",
  " 2027:00",
]

fn in_order(order: DateOrder, day: Str, month: Str, year: Str, separator: Str) -> Text {
  parts = match order {
    :day_month_year => [day, month, year]
    :month_day_year => [month, day, year]
    :year_month_day => [year, month, day]
  }

  parts.filter(part => part != "").join(separator)
}

test "a date is left alone just if it's all written, with no time or a time of day" (
  date: time.Date,
  order: DateOrder,
) {
  profile = Profile { date_order: order, decimal_mark: :point, earliest_year: 0 }
  (day, year) = ("{date.day}", date.year.zero_pad(4))
  for (month, separator) in [("{date.month}", "/"), ("{time.month_names[date.month - 1]}", " ")] {
    full = in_order(order, day, month, year, separator)
    for clock in other_times { expect_guarded_as_text(full + clock, profile) }
    for clock in times_of_day {
      expect outcome(full + clock, profile, :date) == :left_alone
      expect_guarded_as_text(in_order(order, day, month, "28", separator) + clock, profile)
      expect_guarded_as_text(in_order(order, day, month, "", separator) + clock, profile)
      expect_guarded_as_text(in_order(order, "", month, year, separator) + clock, profile)
    }
  }
}

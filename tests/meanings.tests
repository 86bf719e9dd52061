// Tries values that are written one way on an importer that reads them another.

import safecells { Column, DateOrder, DecimalMark, GroupMark, Notation, Profile, guard, predict }
import ./helpers { Outcome, american, french, german, outcome }

const day_first = Notation { date_order: :day_month_year }
const with_point = Notation { decimal_mark: :point }

fn not_meant(reading: Str) -> Outcome {
  :guarded_misfit("would be read as {reading}, and that isn't what was meant")
}

test "a date is guarded unless the importer would read it as it was meant" {
  (cell, reading) = each(
    ("03/04/2027", "the date 4 March 2027"),
    ("04/13/2027", "the date 13 April 2027"),
    ("03/04/2027 9:30", "the time 9:30:00 on 4 March 2027"),
  )
  expect outcome(cell, american, :date, day_first) == not_meant(reading)
}

test "a date is left alone if the order makes no difference, or if it stays text" {
  cell = each("05/05/2027", "2027-04-03", "3 Apr 2027", "05/05/2027 9:30")
  expect outcome(cell, american, :date, day_first) == :left_alone
  expect outcome("13/04/2027", american, :date, day_first) == :unguarded_misfit
}

test "an amount is guarded unless the importer would read it as it was meant" {
  expect outcome("-1.234", german, :numeric, with_point) == not_meant("the number -1234")
  expect outcome("1,5", german, :numeric, with_point) == not_meant("the number 1.5")
  expect outcome("411.111.111.111", german, :numeric, with_point) == not_meant("a long number")
  expect outcome(each("-42", "1E3"), german, :numeric, with_point) == :left_alone
  expect outcome("-1.234", german, :numeric, Notation {}) == :left_alone
}

test "only the values are compared, and not what else would happen to them" {
  expect predict("0,000", american) is :number(meant) and meant.harm == :mark_misread
  expect outcome("0,000", german, :numeric, with_point) == :left_alone
}

test "a cell that's guarded for another reason keeps that reason" {
  expect outcome("-3.14159", german, :numeric, with_point) == :guarded_misfit(
    "would be read as the number -314159, and a mark in it would be taken for a thousands separator"
  )
  expect outcome("3/4/27", american, :date, day_first)
    == :guarded_misfit("would be read as the date 4 March 2027, and it would no longer be text")
}

test "a round price is only guarded if it has the importer's decimal mark, whatever mine is" {
  expect outcome("500,-", german, :numeric, with_point)
    == :guarded_misfit("would be read as the number -500, and its dash would be taken for a minus")
  expect outcome("500.-", german, :numeric, with_point) == :unguarded_misfit
}

test "padding makes no difference to whether a date is full, or is the one that was meant" {
  reading = "the time 21:00:00 on 4 March 2027"
  expect outcome("\u{feff} 05/05/2027 9 PM\t", american, :date, day_first) == :left_alone
  expect outcome("\u{feff} 03/04/2027 9 PM\t", american, :date, day_first) == not_meant(reading)
  expect outcome("\u{feff} 3/4/27 9 PM\t", american, :date, day_first)
    == :guarded_misfit("would be read as {reading}, and it would no longer be text")
}

test "general and text columns take no notice of how values are written" {
  expect outcome("1,5", german, :general, with_point) == :left_alone
  expect guard("1,5", german, :text, with_point) == guard("1,5", german, :text)
}

test "a group mark that's left out is the profile's" {
  opposite = Notation { ..with_point, group_mark: :opposite }
  expect outcome("-1 234", french, :numeric, with_point) == :left_alone
  expect outcome("-1 234", french, :numeric, opposite) == not_meant("the number -1234")
}

// The rest start from a value and write it out, so they know what was meant without the package.

test "an amount with no guard is text or the one that was written, whoever reads it" {
  (decimal_mark, group_mark) = (each(DecimalMark.all), each(GroupMark.all))
  profile = Profile {
    ..german,
    decimal_mark: each(DecimalMark.all),
    group_mark: each(GroupMark.all),
  }

  group = match group_mark {
    :opposite => if decimal_mark is :point { "," } else { "." }
    :space => " "
    :apostrophe => "'"
    :ungrouped => ""
  }

  for whole in ["0", "-1", "12", "-123", "1_234", "-1_234_567"] {
    for decimals in ["", ".5", ".56", ".567", ".2027"] {
      value = whole.replace("_", "") + decimals
      cell = whole.replace("_", group) + decimals.replace(".", decimal_mark.symbol)
      safe = guard(cell, profile, :numeric, Notation { decimal_mark, group_mark })
      is_read_right = predict(cell, profile) is :number(number) and number.value == value
      expect safe.is_misfit != is_read_right
      expect if is_read_right { safe.text == cell } else { predict(safe.text, profile) is :text(_) }
    }
  }
}

test "a date with no guard is text or the one that was written, whoever reads it" {
  date_order = each(DateOrder.all)
  profile = Profile { ..german, date_order: each(DateOrder.all) }
  for month in 1..=12 {
    for day in 1..=31 {
      cell = match date_order {
        :day_month_year => "{day}.{month}.2027"
        :month_day_year => "{month}/{day}/2027"
        :year_month_day => "2027-{month}-{day}"
      }

      safe = guard(cell, profile, :date, Notation { date_order })
      is_read_right = predict(cell, profile) is :date(date)
        and date.year == 2027
        and date.month == month
        and date.day == day
      expect safe.is_misfit != is_read_right
      expect if is_read_right { safe.text == cell } else { predict(safe.text, profile) is :text(_) }
    }
  }
}

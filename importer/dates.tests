import ../tests/helpers { usual }

fn in_order(date_order: DateOrder) -> Profile { Profile { ..usual, date_order } }

fn shown(text: Str, profile: Profile = usual) -> Text? {
  read_date(text, profile).map(written => "{written.date}")
}

test "the profile's order decides which number is which" {
  expect shown("03/04/05", in_order(:month_day_year)) == "4 March 2005"
  expect shown("03/04/05", in_order(:day_month_year)) == "3 April 2005"
  expect shown("03/04/05", in_order(:year_month_day)) == "5 April 2003"
  expect shown("3-4", in_order(each(:month_day_year, :year_month_day))) == "4 March"
  expect shown("3 - 4", in_order(:day_month_year)) == "3 April"
}

test "what's a date in one order is text in another" {
  expect shown("25/12/2027", in_order(:day_month_year)) == "25 December 2027"
  expect shown("25/12/2027", in_order(each(:month_day_year, :year_month_day))) is none
  expect shown("12/25/2027", in_order(:day_month_year)) is none
}

test "a number that can't be a day is tried as a year" {
  expect shown("12/99") == "1 December 1999"
  expect shown("2/30") == "1 February 1930"
  expect shown("1/00") == "1 January 2000"
  expect shown("12/29", in_order(:day_month_year)) == "1 December 2029"
  expect shown("99/12", in_order(:year_month_day)) == "1 December 1999"
}

test "a full year or a month's name is understood in any order" {
  profile = in_order(each(DateOrder.all))
  text = each(
    "2027-03-01",
    "2027/3/1",
    "March 1, 2027",
    "1 mar. 2027",
    "01MAR2027",
    "Mar 2027",
    "2027-03",
    "3/2027",
  )
  expect shown(text, profile) == "1 March 2027"
  expect shown(each("2-sep", "2 September", "2 Sept."), profile) == "2 September"
}

test "a number after a month's name is a year where days come first" {
  text = each("SEPT2", "Sep-02")
  expect shown(text, in_order(each(:month_day_year, :year_month_day))) == "2 September"
  expect shown(text, in_order(:day_month_year)) == "1 September 2002"
}

test "the profile says which months have names" {
  var names = usual.month_names[0]
  names[2] = "März"
  expect shown("1. MÄRZ", Profile { ..usual, month_names: [names] }) == "1 March"
  expect shown("1. MÄRZ") is none
  expect shown("MARCH1", Profile { ..usual, month_names: [] }) is none
}

test "the profile says whether dots separate dates" {
  text = each("1.2.3", "1.2.", "1/2.")
  expect shown(text) is not none
  expect shown(text, Profile { ..usual, dots_separate_dates: false }) is none
}

expect shown("1900-01-01") == "1 January 1900"
expect shown("1899-12-31") is none
expect shown("1899-12-31", Profile { ..usual, earliest_year: 1583 }) == "31 December 1899"

expect shown("2/29") == "29 February"
expect shown("2028-02-29") == "29 February 2028"
expect shown(each("2027-02-29", "4/31/2027", "13/99", "0/0")) is none

test "what only resembles a date isn't one" {
  text = each(
    "",
    "May",
    "MA1",
    "MARS1",
    "Mayday 1",
    "May June",
    "1 2",
    "1,2",
    "1//2",
    "1/2/",
    "1-2-3-4",
    "555-1234",
    "001-2",
  )
  expect shown(text) is none
}

test "any date is read back from the way its profile writes it" (date: time.Date) {
  order = each(DateOrder.all)
  (year, month, day) = (date.year.zero_pad(4), "{date.month}", "{date.day}")
  parts = match order {
    :day_month_year => [day, month, year]
    :month_day_year => [month, day, year]
    :year_month_day => [year, month, day]
  }

  found =
    read_date(parts.join(each("/", "-", ".")), Profile { ..in_order(order), earliest_year: 0 })
  expect found?.date == Date { year: date.year, month: date.month, day: date.day }
  expect found?.is_full == true
}

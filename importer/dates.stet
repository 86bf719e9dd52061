// Recognizes what an importer takes for a date, which includes codes such as 3-4 and SEPT2.

import time
import unicode
import ./characters { is_date_punctuation, trim_gaps }
import ./months { MonthSearch, MonthWord }
import ./profile { DateOrder, Profile }

// A year of one or two digits falls in the hundred years that start here.
const first_short_year = 1930

// A date with no year is judged as if in this one, since the file may be opened in a leap year.
const leap_year = 2000

const most_fields = 3

// With no year, the importer supplies the current one. With no day written, `day` is 1.
pub data Date { year: time.Year?, month: time.Month, day: time.Day }

pub Date is Shown {
  fn text(self) -> Text {
    day_and_month = "{@day} {time.month_names[@month - 1]}"
    if @year is some(year) { "{day_and_month} {year}" } else { day_and_month }
  }
}

// It's full if it has every part, and any word for its month can mean no other.
pub data WrittenDate { date: Date, is_full: Bool }

// A `short` field has one or two digits, and a `long` one has four.
type Field = short(u8) | long(time.Year) | month_name(time.Month)

// What a field is taken for. A `full_year` has to be written with all its digits.
type Role = day | month | year | full_year

const day_first: List<List<Role>> = [[:day, :month, :year], [:day, :month], [:month, :year]]
const month_first: List<List<Role>> = [[:month, :day, :year], [:month, :day], [:month, :year]]

const year_first: List<List<Role>> = [
  [:year, :month, :day],
  [:month, :day],
  [:day, :month],
  [:year, :month],
]

// A full year or a month's name shows which field is which, so these suit any date order.
const with_full_year: List<List<Role>> = [
  [:full_year, :month, :day],
  [:full_year, :month],
  [:month, :full_year],
]

const with_month_name: List<List<Role>> = day_first + month_first + year_first

// It has every part if its day, its month and a four-digit year were all written.
data FieldsRead { date: Date, has_every_part: Bool }

pub fn read_date(text: Str, profile: Profile) -> WrittenDate? {
  claim if result is some(written) and written.is_full { written.date.year is not none }

  (_, rest) = unicode.split_prefix_where(text, char => char.is_digit() or is_date_punctuation(char))
  if rest.is_empty() {
    found = try read_fields(text, none, profile)
    return WrittenDate { date: found.date, is_full: found.has_every_part }
  }

  var months = MonthSearch.new(rest, profile)
  (word, found) = try months.choose(tried => read_fields(text, tried, profile))
  WrittenDate { date: found.date, is_full: found.has_every_part and months.settles(word) }
}

fn read_fields(text: Str, month_word: MonthWord?, profile: Profile) -> FieldsRead? {
  fields = try split_fields(text, month_word, profile)
  in_order = layouts_of(profile.date_order)
  in_any_order: [List<Role>] = if names_month(fields) { with_month_name } else { with_full_year }
  date = try (first_fit(fields, in_order, profile) else first_fit(fields, in_any_order, profile))

  // Three fields are always a day, a month and a year, and only a year can be long.
  FieldsRead { date, has_every_part: fields.size == 3 and fields.any(field => field is :long(_)) }
}

fn layouts_of(order: DateOrder) -> [List<Role>] {
  match order {
    :day_month_year => day_first
    :month_day_year => month_first
    :year_month_day => year_first
  }
}

// Returns none unless the text is a few fields with a date's punctuation between them.
fn split_fields(text: Str, month_word: MonthWord?, profile: Profile) -> List<Field>? {
  var fields = List<Field>(), rest = text, needs_month_name = false
  for _ in 0..most_fields {
    (field, after_field) = try cut_field(rest, month_word)
    (punctuation, after) = unicode.split_prefix_where(after_field, is_date_punctuation)
    fields.push(field)
    rest = after

    if not rest.is_empty() or not punctuation.is_empty() {
      if not separates_numbers(punctuation, profile) { needs_month_name = true }
    }

    if rest.is_empty() {
      // A date may end in a dot, as in "24.12." and "5 Jan.".
      ends_well = punctuation is "" | "."
      return if ends_well and (names_month(fields) or not needs_month_name) { fields } else { none }
    }
  }

  none
}

fn names_month(fields: [Field]) -> Bool { fields.any(field => field is :month_name(_)) }

fn separates_numbers(punctuation: Str, profile: Profile) -> Bool {
  match trim_gaps(punctuation) {
    "/" | "-" => true
    "." => profile.dots_separate_dates
    else => false
  }
}

// Returns the field that the text starts with, and the rest.
fn cut_field(text: Str, month_word: MonthWord?) -> (Field, Str)? {
  (digits, after_digits) = unicode.split_prefix_where(text, char => char.is_digit())
  match digits.size {
    0 => {
      word = try month_word
      (:month_name(word.month), try text.strip_prefix(word.text))
    }
    1 | 2 => (:short(try u8.of(try digits.to_int())), after_digits)
    4 => (:long(try time.Year.of(try digits.to_int())), after_digits)
    else => none
  }
}

fn first_fit(fields: [Field], layouts: [List<Role>], profile: Profile) -> Date? {
  for layout in layouts {
    if fit(fields, layout, profile) is some(date) { return date }
  }

  none
}

fn fit(fields: [Field], layout: [Role], profile: Profile) -> Date? {
  claim if result is some(date) and fields.any(field => field is :long(_)) { date.year is not none }

  if fields.size != layout.size { return none }
  var year: Int? = none, month = 1, day = 1
  for index, field in fields {
    match (layout[index], field) {
      (:day, :short(number)) => day = number
      (:month, :short(number)) => month = number
      (:month, :month_name(number)) => month = number
      (:year, :short(number)) =>
        year = first_short_year + (Int(number) - first_short_year).floor_mod(100)
      (:year | :full_year, :long(number)) if number >= profile.earliest_year => year = number
      else => return none
    }
  }

  real = try time.Date.of(year else leap_year, month, day)
  Date { year: if year is none { none } else { real.year }, month: real.month, day: real.day }
}

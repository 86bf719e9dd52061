part regions

import time
import unicode
import ./characters { is_gap }

pub type DateOrder = day_month_year | month_day_year | year_month_day

pub table DecimalMark | byte: Ascii | symbol: Str {
  point               | '.'         | "."
  comma               | ','         | ","
}

// What separates thousands. `opposite` is a comma under a decimal point, and a point under a comma.
pub type GroupMark = opposite | space | apostrophe | ungrouped

pub type DigitCount = Size where it >= 1

// From January to December.
pub type MonthNames = [Text; 12]

pub const english_months: MonthNames = [
  "January", "February", "March", "April", "May", "June",
  "July", "August", "September", "October", "November", "December",
]

// The habits of the program that will open the export. Each yes-or-no habit but Indian grouping is
// on by default, since a spare guard costs less than a lost value.
pub data Profile {
  date_order: DateOrder,
  decimal_mark: DecimalMark,
  group_mark: GroupMark = :opposite,

  // Whether 12,34,567 is a number, as 1,234,567 is.
  reads_indian_grouping: Bool = false,

  // What may stand before or after an amount. The longest that fits is used.
  currency_symbols: List<Text> = ["$", "€", "£", "¥"],

  // Whether (5) and 5- are negative numbers.
  reads_accounting_negatives: Bool = true,

  // How many significant digits a number keeps.
  precision: DigitCount = 15,

  // How many characters of a number are shown and saved, not counting its sign.
  shown_width: DigitCount = 11,

  // Whether it looks for dates and times at all.
  guesses_dates: Bool = true,

  // Whether 1.2.3 is a date, as 1/2/3 and 1-2-3 are.
  dots_separate_dates: Bool = true,

  // A set of names for each language. A name matches in any case, and so do its first three or more
  // characters. It may have spaces, dots or digits in it, but has to start with a letter. Here
  // and in the words below, a Greek letter's accent and diaeresis make no difference.
  month_names: List<MonthNames> = [english_months],

  // Four digits that are less than this aren't taken for a year.
  earliest_year: time.Year = 1900,

  // Words that become a truth value or an error value, in any case. A truth value is shown as the
  // first of its words, in capitals.
  true_words: List<Text> = ["TRUE"],
  false_words: List<Text> = ["FALSE"],
  error_words: List<Text> = ["#NULL!", "#DIV/0!", "#VALUE!", "#REF!", "#NAME?", "#NUM!", "#N/A"],

  // Whether +, - and @ start a formula, as = always does. The same goes for their full-width forms.
  signs_start_formulas: Bool = true,

  // Whether text loses the white space around it.
  trims_spaces: Bool = true,

  // Whether a leading apostrophe is dropped, and the rest kept just as it is. If not, the cell is
  // ordinary text that starts with an apostrophe.
  hides_apostrophe: Bool = true,
}

pub fn shows_truth_as(profile: Profile, value: Bool, text: Str) -> Bool {
  word = (if value { profile.true_words } else { profile.false_words }).first() else return false
  text == unicode.upper(word)
}

internal fn Profile.is_group_mark(self, char: Char) -> Bool {
  match @group_mark {
    :opposite => char == if @decimal_mark is :point { ',' } else { '.' }
    :space => is_gap(char)
    :apostrophe => char is '\'' | '’'
    :ungrouped => false
  }
}

pub table DecimalMark | byte: Ascii | symbol: Str {
  point               | '.'         | "."
  comma               | ','         | ","
}

// What separates thousands. `opposite` is a comma under a decimal point, and a point under a comma.
pub type GroupMark = opposite | space | apostrophe | ungrouped

pub type DigitCount = Size where it >= 1

// The habits of the program that will open the export. Where importers differ, each default is the
// habit that needs more guards, since a spare guard costs less than a lost value.
pub data Profile {
  decimal_mark: DecimalMark,
  group_mark: GroupMark = :opposite,

  // What may stand before or after an amount. The first that fits is used, so put "R$" before "R".
  currency_symbols: List<Text> = ["$", "€", "£", "¥"],

  // Whether (5) and 5- are negative numbers.
  reads_accounting_negatives: Bool = true,

  // How many significant digits a number keeps.
  precision: DigitCount = 15,

  // How many characters of a number are shown and saved, not counting its sign.
  shown_width: DigitCount = 11,

  // Whether +, - and @ start a formula, as = always does.
  signs_start_formulas: Bool = true,

  // Whether text loses the white space around it.
  trims_spaces: Bool = true,

  // Whether a leading apostrophe is dropped. Either way, it makes the cell text.
  hides_apostrophe: Bool = true,
}

internal fn Profile.is_group_mark(self, char: Char) -> Bool {
  match @group_mark {
    :opposite => char == if @decimal_mark is :point { ',' } else { '.' }
    :space => is_gap(char)
    :apostrophe => char is '\'' | '’'
    :ungrouped => false
  }
}

// A space, or one of the no-break spaces that formatters put inside amounts and times.
internal fn is_gap(char: Char) -> Bool { char is ' ' | '\u{a0}' | '\u{202f}' }

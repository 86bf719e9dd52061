pub table DecimalMark | byte: Ascii | symbol: Str {
  point               | '.'         | "."
  comma               | ','         | ","
}

pub type DigitCount = Size where it >= 1

// The habits of the program that will open the export. Where importers differ, each default is the
// habit that needs more guards, since a spare guard costs less than a lost value.
pub data Profile {
  decimal_mark: DecimalMark,

  // How many significant digits a number keeps.
  precision: DigitCount = 15,

  // How many characters of a number are shown and saved, not counting its sign.
  shown_width: DigitCount = 11,

  // Whether +, - and @ start a formula, as = always does.
  signs_start_formulas: Bool = true,

  // Whether text loses the white space around it.
  trims_spaces: Bool = true,

  // Whether a leading apostrophe is dropped. Either way, it makes the cell text.
  hides_apostrophe: Bool = true,
}

// The habits of the program that will open the export. Where importers differ, each default is the
// habit that needs more guards, since a spare guard costs less than a lost value.
pub data Profile {
  // Whether +, - and @ start a formula, as = always does.
  signs_start_formulas: Bool = true,

  // Whether text loses the white space around it.
  trims_spaces: Bool = true,

  // Whether a leading apostrophe is dropped. Either way, it makes the cell text.
  hides_apostrophe: Bool = true,
}

// The ways that a cell can suffer without a guard. One that `keeps_number` leaves the cell the
// number that was written, to as many decimal places as the importer has room for.
pub table Harm     | keeps_number: Bool | consequence: Str {
  executed         | false              | "the importer would run it"
  overflowed       | false              | "it's too large for the importer to hold"
  underflowed      | false              | "it's too small for the importer to hold"
  mark_misread     | false              | "a mark in it would be taken for a thousands separator"
  rounded          | false              | "its last digits would be rounded away"
  dash_misread     | false              | "its dash would be taken for a minus"
  dot_misread      | false              | "the dot after its currency symbol would be taken for a decimal point"
  decimals_rounded | true               | "its last decimal places would be rounded away"
  zeros_dropped    | true               | "its leading zeros would be lost"
  reformatted      | true               | "the way that it was written would be lost"
  shortened        | true               | "it's too long to be shown and saved in full"
  converted        | true               | "it would no longer be text"
  trimmed          | true               | "the white space around it would be lost"
  looks_guarded    | false              | "its own apostrophe would be taken for a guard"
  not_as_meant     | false              | "that isn't what was meant"
}

// The ways that a cell can suffer without a guard.
pub table Harm  | consequence: Str {
  executed      | "the importer would run it"
  trimmed       | "the white space around it would be lost"
  looks_guarded | "its own apostrophe would be taken for a guard"
}

// The package's promises, stated of its public functions. Users can't import this file.

import ./safecells { Column, Profile, guard, predict, restore }

pub proof fn nothing_is_read_as_a_formula(cell: Str, profile: Profile, column: Column) {
  claim predict(guard(cell, profile, column).text, profile) is not :formula
}

// This holds even if `predict` is wrong about what starts a formula.
pub proof fn nothing_starts_with_an_equals_sign(cell: Str, profile: Profile, column: Column) {
  claim not guard(cell, profile, column).text.starts_with("=")
}

pub proof fn a_guarded_cell_keeps_every_character(cell: Str, profile: Profile, column: Column) {
  spec safe = guard(cell, profile, column)

  claim if safe.text != cell {
    predict(safe.text, profile) is :text(kept)
      and kept == if profile.hides_apostrophe { cell } else { "'" + cell }
  }
}

pub proof fn restoring_undoes_guarding(cell: Str, profile: Profile, column: Column) {
  claim restore(guard(cell, profile, column).text) == cell
}

pub proof fn harmless_text_is_left_alone(cell: Str, profile: Profile, column: Column) {
  claim if predict(cell, profile) is :text(kept) and kept == cell and not cell.starts_with("'") {
    guard(cell, profile, column).text == cell
  }
}

pub proof fn every_guard_is_explained(cell: Str, profile: Profile, column: Column) {
  spec safe = guard(cell, profile, column)

  claim (safe.rescue is none) == (safe.text == cell)
}

// The package's promises, stated of its public functions. Users can't import this file.

import ./safecells { Profile, guard, predict, restore }

pub proof fn nothing_is_read_as_a_formula(cell: Str, profile: Profile) {
  claim predict(guard(cell, profile).text, profile) is not :formula
}

// This holds even if `predict` is wrong about what starts a formula.
pub proof fn nothing_starts_with_an_equals_sign(cell: Str, profile: Profile) {
  claim not guard(cell, profile).text.starts_with("=")
}

pub proof fn a_guarded_cell_keeps_every_character(cell: Str, profile: Profile) {
  spec safe = guard(cell, profile)

  claim if safe.text != cell {
    predict(safe.text, profile) is :text(kept)
      and kept == if profile.hides_apostrophe { cell } else { "'" + cell }
  }
}

pub proof fn restoring_undoes_guarding(cell: Str, profile: Profile) {
  claim restore(guard(cell, profile).text) == cell
}

pub proof fn harmless_text_is_left_alone(cell: Str, profile: Profile) {
  claim if predict(cell, profile) is :text(kept) and kept == cell and not cell.starts_with("'") {
    guard(cell, profile).text == cell
  }
}

pub proof fn every_guard_is_explained(cell: Str, profile: Profile) {
  spec safe = guard(cell, profile)

  claim (safe.rescue is none) == (safe.text == cell)
}

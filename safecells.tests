const usual = Profile {}

test "a formula is guarded, whatever invisible characters come before it" {
  cell = each("", " ", "\t", "\r\n", "\u{0}", "\u{feff}")
    + each("=", "=1+1", "+A1", "-2+3", "@SUM(A1)", "-2+cmd|' /C calc'!A0")
  safe = guard(cell, usual)
  expect safe.text == "'{cell}"
  expect safe.rescue == Rescue { reading: :formula, harm: :executed }
}

test "an importer may only run what starts with an equals sign" {
  profile = Profile { ..usual, signs_start_formulas: false }
  expect guard(each("+A1", "- milk", "@ann"), profile).rescue is none
  expect guard("=A1", profile).text == "'=A1"
}

test "ordinary text is left alone" {
  cell = each("", "-", "+", "@", "hello", "a=b", "it's", "ann@example.org", "Zoë", "two\nlines")
  expect guard(cell, usual) == SafeCell { text: cell, rescue: none }
}

test "white space is guarded only from an importer that trims it" {
  cell = each(" a", "a ", "\ta", " ", " 'a")
  expect guard(cell, usual).rescue?.harm == :trimmed
  expect guard(cell, Profile { ..usual, trims_spaces: false }).rescue is none
}

test "a cell that looks guarded gets a guard of its own" {
  cell = each("'", "''", "'=1+1", "'tis")
  safe = guard(cell, Profile { ..usual, hides_apostrophe: each(true, false) })
  expect safe.text == "'{cell}" and safe.rescue?.harm == :looks_guarded
  expect restore(safe.text) == cell
}

expect predict("'=1", usual) == :text("=1")
expect predict("'=1", Profile { ..usual, hides_apostrophe: false }) == :text("'=1")

fn explanation(cell: Str) -> Text? { guard(cell, usual).rescue.map(rescue => "{rescue}") }

expect explanation("=1+1") == "would be read as a formula, and the importer would run it"

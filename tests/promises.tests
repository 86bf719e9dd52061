// Tries the package's promises on cells that are put together from troublesome pieces, since random
// text is hardly ever a number or a date.

import safecells { Column, Profile, guard, predict, restore }

const pieces: List<Text> = [
  "0",
  "1",
  "12",
  "999",
  "2027",
  "1234567890123456",
  "-",
  "+",
  "=",
  "@",
  "'",
  ".",
  ",",
  "/",
  ":",
  " ",
  "\t",
  "\u{a0}",
  "e",
  "%",
  "€",
  "(",
  ")",
  "Mar",
  "pm",
  "TRUE",
  "#N/A",
  "A1",
  "é",
]

const regions: List<Profile> = [
  Profile.united_states(),
  Profile.united_kingdom(),
  Profile.germany(),
  Profile.france(),
]

test "the promises hold for every cell of up to three pieces" {
  set_time_limit(120s)
  profile = each(regions)
  choices = pieces + [""]
  for first in choices {
    for second in choices {
      for third in choices { expect_promises(first + second + third, profile) }
    }
  }
}

test "the promises hold for longer cells" (picks: List<u8>) {
  expect_promises(picks.map(pick => pieces[Int(pick) % pieces.size]).join(""), each(regions))
}

test "any text survives any profile" (cell: Text, profile: Profile, column: Column) {
  safe = guard(cell, profile, column)
  expect restore(safe.text) == cell and predict(safe.text, profile) != :formula
}

test "a numeric column leaves any negative amount alone" (whole: u32, decimals: u64) {
  profile = each(regions)
  cell = "-{whole}{profile.decimal_mark.symbol}{decimals}{each("", "E+12", "e-7", "%", " €")}"
  expect guard(cell, profile, :numeric).text == cell
}

fn expect_promises(cell: Str, profile: Profile) {
  for column in Column.all {
    safe = guard(cell, profile, column)
    expect restore(safe.text) == cell
    if safe.rescue is some(rescue) {
      expect predict(safe.text, profile) == :text(cell)
      expect "{rescue}".bytes.all(byte => byte is ' '..='~')
    } else {
      expect_harmless(cell, profile, column)
    }
  }
}

// Judges a cell that got no guard, without asking the package what it would become.
fn expect_harmless(cell: Str, profile: Profile, column: Column) {
  bare = cell.trim()
  expect not bare.starts_with("=")
  if bare.bytes is ['+' | '-' | '@', _, ..] {
    expect column != :text
    expect bare.char_list().all(char => "0123456789+-.,e%€ \u{a0}".char_list().has(char))
  }

  // The standard library's parser is the reference for what's a number.
  if profile.decimal_mark is :comma and cell.has('.') { return }
  with_point = cell.replace(profile.decimal_mark.symbol, ".")
  value = with_point.trim().to_float() else return
  expect column != :text and value.is_finite()
  if column is :general {
    expect value.to_fixed(9).without_trailing_zeros() == with_point or "{value}" == with_point
  }

  if bare.to_int() is some(whole) { expect "{whole}".trim_chars(ascii_set("-0")).size <= 15 }
}

test "a cell of a megabyte is judged like a short one" {
  set_time_limit(120s)
  american = Profile.united_states()
  size = 1_000_000
  expect guard("9".repeat(size), american).rescue?.harm == :overflowed
  expect guard("0".repeat(size), american).rescue?.harm == :zeros_dropped
  expect guard("1" + ",000".repeat(size / 4), american).rescue?.harm == :overflowed
  expect guard(" ".repeat(size) + "=1", american).rescue?.harm == :executed
  expect guard("-0." + "3".repeat(size), american, :numeric).rescue is none
  for piece in ["1:", "1/", "é", "am"] {
    expect guard(piece.repeat(size / 2) + "1", american).rescue is none
  }
}

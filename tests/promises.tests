// Tries the package's promises on cells that are put together from troublesome pieces, since random
// text is hardly ever a number or a date.

import safecells { Column, Notation, Profile, guard, predict, restore }
import unicode
import ./helpers { american, regions }

const pieces: List<Text> = [
  "0",
  "1",
  "12",
  "999",
  "2027",
  "1234567890123456",
  "-",
  "+",
  "=",
  "@",
  "＝",
  "－",
  "'",
  "`",
  ".",
  ",",
  "/",
  ":",
  " ",
  "\t",
  "\u{0}",
  "\u{a0}",
  "\u{feff}",
  "e",
  "%",
  "€",
  "(",
  ")",
  "Mar",
  "pm",
  "TRUE",
  "#N/A",
  "A1",
  "é",
]

data Habits {
  signs_start_formulas: Bool = true,
  trims_spaces: Bool = true,
  hides_apostrophe: Bool = true,
  guesses_dates: Bool = true,
  reads_accounting_negatives: Bool = true,
}

fn with_habits(profile: Profile, habits: Habits) -> Profile {
  Profile {
    ..profile,
    signs_start_formulas: habits.signs_start_formulas,
    trims_spaces: habits.trims_spaces,
    hides_apostrophe: habits.hides_apostrophe,
    guesses_dates: habits.guesses_dates,
    reads_accounting_negatives: habits.reads_accounting_negatives,
  }
}

const pieces_or_nothing: List<Text> = pieces + [""]

fn expect_promises_of_three_pieces(profile: Profile) {
  for first in pieces_or_nothing {
    for second in pieces_or_nothing {
      for third in pieces_or_nothing { expect_promises(first + second + third, profile) }
    }
  }
}

test "the promises hold for every cell of up to three pieces" {
  set_time_limit(120s)
  expect_promises_of_three_pieces(each(regions).1)
}

test "the promises hold for every cell of up to three pieces, with habits turned off" {
  set_time_limit(120s)
  habits = each(
    Habits { signs_start_formulas: false },
    Habits { trims_spaces: false },
    Habits { hides_apostrophe: false },
    Habits { signs_start_formulas: false, trims_spaces: false, hides_apostrophe: false },
  )
  expect_promises_of_three_pieces(with_habits(american, habits))
}

test "the promises hold for every cell of up to two pieces, with every mix of habits" {
  set_time_limit(120s)
  habits = Habits {
    signs_start_formulas: each(true, false),
    trims_spaces: each(true, false),
    hides_apostrophe: each(true, false),
    guesses_dates: each(true, false),
    reads_accounting_negatives: each(true, false),
  }

  profile = with_habits(each(regions).1, habits)
  for first in pieces_or_nothing {
    for second in pieces_or_nothing { expect_promises(first + second, profile) }
  }
}

test "the promises hold for longer cells" (picks: List<u8>, habits: Habits) {
  cell = picks.map(pick => pieces[Int(pick) % pieces.size]).join("")
  region = each(regions).1
  expect_promises(cell, region)
  expect_promises(cell, with_habits(region, habits))
}

test "any text survives any profile" (
  cell: Text,
  profile: Profile,
  column: Column,
  notation: Notation,
) {
  safe = guard(cell, profile, column, notation)
  expect restore(safe.text) == cell and predict(safe.text, profile) != :formula
}

test "a numeric column leaves any negative amount alone" (whole: u32, decimals: u64) {
  profile = each(regions).1
  cell = "-{whole}{profile.decimal_mark.symbol}{decimals}{each("", "E+12", "e-7", "%", " €")}"
  expect guard(cell, profile, :numeric).text == cell
}

fn expect_promises(cell: Str, profile: Profile) {
  for column in Column.all {
    safe = guard(cell, profile, column)
    expect restore(safe.text) == cell
    expect safe.is_misfit
      == (column is :numeric | :date and cell != "" and predict(safe.text, profile) is :text(_))
    if safe.rescue is some(rescue) {
      inside = if needs_closing(cell, profile) { "{cell}`" } else { "{cell}" }
      expect safe.text == "'{inside}"
      expect predict(safe.text, profile)
        == :text(if profile.hides_apostrophe { inside } else { safe.text })
      expect "{rescue}".bytes.all(byte => byte is ' '..='~')
      if rescue.harm is :executed { expect starts_like_a_formula(cell, profile) }
      if rescue.reading is :text(_) { expect would_lose_a_character(cell, profile) }
    } else {
      expect safe.text == cell
      expect_harmless(cell, profile, column)
    }
  }
}

// The rest judge a cell without asking the package what it would become.

fn starts_like_a_formula(cell: Str, profile: Profile) -> Bool {
  (_, visible) =
    unicode.split_prefix_where(cell, char => char is ' ' | '\t' | '\u{0}' | '\u{a0}' | '\u{feff}')
  match visible.char_list() {
    ['=' | '＝', ..] => true
    ['+' | '-' | '@' | '＋' | '－' | '＠', _, ..] => profile.signs_start_formulas
    else => false
  }
}

fn needs_closing(cell: Str, profile: Profile) -> Bool {
  (body, backticks) = unicode.split_suffix_where(cell, char => char == '`')
  body.bytes.last() is some(' ' | '\t')
    and (backticks != "" or (profile.trims_spaces and not profile.hides_apostrophe))
}

fn would_lose_a_character(cell: Str, profile: Profile) -> Bool {
  cell.starts_with("'")
    or cell.starts_with("\u{feff}")
    or (profile.trims_spaces and cell != cell.trim())
}

// Whether it's one run of digits and marks, perhaps with an exponent, among signs and units.
fn is_an_amount(text: Str) -> Bool {
  number = unicode.trim_where(text, char => "+-()%€ \u{a0}".char_list().has(char))
  (mantissa, exponent) = number.cut('e')
  mantissa.bytes.any(byte => byte.is_digit())
    and mantissa.char_list().all(char => char is '0'..='9' | '.' | ',' | ' ' | '\u{a0}')
    and (exponent else "0").trim_prefix("-").trim_prefix("+").bytes.all(byte => byte.is_digit())
}

// Whether its first three parts are a year of four digits, a month and a day, in some order.
fn has_a_full_date(text: Str) -> Bool {
  sizes = text.replace("Mar", " 3 ").bytes
    .split_where(byte => not byte.is_digit())
    .map(part => Int(part.size))
  sizes.filter(size => size > 0).first_items(3).sorted() is [1 | 2, 1 | 2, 4]
}

fn expect_harmless(cell: Str, profile: Profile, column: Column) {
  bare = cell.trim_prefix("\u{feff}").trim()
  if starts_like_a_formula(cell, profile) {
    expect column is :general | :numeric and is_an_amount(bare)
  }

  if would_lose_a_character(cell, profile) {
    expect (column is :numeric and is_an_amount(bare))
      or (column is :date and has_a_full_date(bare))
  }

  if profile.true_words.has(bare) { expect column is :general and cell == bare }
  expect not profile.error_words.has(bare)
  expect not bare.starts_with("=") and not bare.starts_with("＝")

  // The standard library's parser is the reference for what's a number.
  if profile.decimal_mark is :comma and cell.has('.') { return }
  with_point = cell.replace(profile.decimal_mark.symbol, ".")
  value = with_point.trim_prefix("\u{feff}").trim().to_float() else return
  expect column is :general | :numeric and value.is_finite()
  if column is :general {
    expect value.to_fixed(9).without_trailing_zeros() == with_point or "{value}" == with_point
  }

  if bare.to_int() is some(whole) { expect "{whole}".trim_chars(ascii_set("-0")).size <= 15 }
}

test "a cell of a megabyte is judged like a short one" {
  set_time_limit(120s)
  size = 1_000_000
  expect guard("9".repeat(size), american).rescue?.harm == :overflowed
  expect guard("0".repeat(size), american).rescue?.harm == :zeros_dropped
  expect guard("1" + ",000".repeat(size / 4), american).rescue?.harm == :overflowed
  expect guard(" ".repeat(size) + "=1", american).rescue?.harm == :executed
  expect guard("-0." + "3".repeat(size), american, :numeric).rescue is none
  for piece in ["1:", "1/", "é", "am"] {
    expect guard(piece.repeat(size / 2) + "1", american).rescue is none
  }
}

// The package's promises, stated of its public functions. They're in the order of README.md's
// "What's proved", which names each one. Users can't import this file.

part proofs/lemmas

import unicode
import ./importer/characters { is_unseen, skip_invisible }
import ./importer/numbers { read_number }
import ./importer/numerals { parse_numeral }
import ./importer/reading { read_cell }
import ./importer/spelling {
  around_is_transitive, decimals_of, exponent_of, fit_in, is_around_at, is_round_price,
  is_the_number_in, whole_digits_of,
}
import ./safecells { Column, Notation, Profile, guard, guard_rows, predict, restore, restore_rows }

// ---- The three promises of SPEC.md ----

pub proof fn nothing_is_read_as_a_formula(
  cell: Str,
  profile: Profile,
  column: Column,
  notation: Notation,
) {
  claim predict(guard(cell, profile, column, notation).text, profile) is not :formula
}

pub proof fn a_guarded_cell_keeps_every_character(
  cell: Str,
  profile: Profile,
  column: Column,
  notation: Notation,
) {
  spec safe = guard(cell, profile, column, notation)

  claim if safe.text != cell {
    predict(safe.text, profile) is :text(kept)
      and safe.text == if profile.hides_apostrophe { "'" + kept } else { kept }
  }
}

pub proof fn restoring_undoes_guarding(
  cell: Str,
  profile: Profile,
  column: Column,
  notation: Notation,
) {
  claim restore(guard(cell, profile, column, notation).text) == cell
}

pub proof fn restoring_undoes_guarding_rows(
  rows: [List<Text>],
  profile: Profile,
  columns: [Column],
  notation: Notation,
  header_rows: Size,
) {
  claim restore_rows(guard_rows(rows, profile, columns, notation, header_rows).rows) == rows
}

// A minus and some digits, and then perhaps a decimal mark and any number of digits.
spec fn is_plain_negative(cell: Str, whole_digits: Int, profile: Profile) -> Bool {
  1 <= whole_digits < cell.size and cell[0] == '-' and every at in 1..cell.size {
    if at == whole_digits + 1 {
      cell[at] == if profile.decimal_mark is :point { '.' } else { ',' }
    } else {
      '0' <= cell[at] <= '9'
    }
  }
}

// However precise an importer is, a number of more than 307 digits may overflow, and one with more
// than 307 decimals may be too small to hold.
pub proof fn negative_numbers_are_left_alone(cell: Str, whole_digits: Size, profile: Profile) {
  require is_plain_negative(cell, whole_digits, profile)
  require whole_digits <= min(profile.precision, 307)

  spec safe = guard(cell, profile, :numeric)
  spec decimals = cell.size - whole_digits - 2

  claim safe.text == cell or (decimals > 307 and safe.rescue?.harm == :underflowed)

  plain_negatives_are_numerals(cell, whole_digits, profile)
  prove cell.trim() == cell
}

// ---- Formulas ----

// Whether there are only invisible characters before the byte at `at`, or none at all.
spec fn is_at_the_front(text: [u8], at: Int) -> Bool {
  0 <= at < text.size and every before in 0..at {
    if utf8_whole(text, before) { is_unseen(utf8_point(text, before)) }
  }
}

// This and the next two hold even if `predict` is wrong about what starts a formula.
pub proof fn nothing_starts_with_an_equals_sign(
  cell: Str,
  profile: Profile,
  column: Column,
  notation: Notation,
  at: Size,
) {
  spec text = guard(cell, profile, column, notation).text

  claim if is_at_the_front(text, at) { text[at] != '=' and not text.bytes[at..].starts_with("＝") }

  skipping_stops_at_the_front(cell, at)
}

pub proof fn only_a_number_starts_with_a_sign(
  cell: Str,
  profile: Profile,
  column: Column,
  notation: Notation,
  at: Size,
) {
  require profile.signs_start_formulas

  spec text = guard(cell, profile, column, notation).text

  claim if is_at_the_front(text, at) and text.bytes[at..] is ['+' | '-' | '@', _, ..] {
    column is :general | :numeric
      and text[at] != '@'
      and any number: Str { is_the_number_in(number, text, profile) }
  }

  skipping_stops_at_the_front(cell, at)
  padding_keeps_the_number(cell, profile)
}

pub proof fn a_full_width_sign_at_the_front_stands_alone(
  cell: Str,
  profile: Profile,
  column: Column,
  notation: Notation,
  at: Size,
  sign: Str,
) {
  require profile.signs_start_formulas, sign is "＋" | "－" | "＠"

  spec text = guard(cell, profile, column, notation).text

  claim if is_at_the_front(text, at) and text.bytes[at..].starts_with(sign) {
    text.size == at + sign.size
  }

  skipping_stops_at_the_front(cell, at)
}

// ---- Guards ----

// Whether it ends in white space and then any number of backticks, or none.
spec fn ends_in_space_or_closed(cell: [u8]) -> Bool {
  any at in 0..cell.size {
    cell[at] is ' ' | '\t' | '\n' | '\r' | 0x0c
      and every after in at + 1..cell.size { cell[after] == '`' }
  }
}

pub proof fn a_guard_is_an_apostrophe_and_seldom_a_backtick(
  cell: Str,
  profile: Profile,
  column: Column,
  notation: Notation,
) {
  spec text = guard(cell, profile, column, notation).text

  claim text == cell or text == "'" + cell or text == "'" + cell + "`"
  claim if text == "'" + cell + "`" {
    ends_in_space_or_closed(cell)
      and (cell.ends_with("`") or (profile.trims_spaces and not profile.hides_apostrophe))
  }
}

// An importer that shows the apostrophe treats a guarded cell like any other text. This holds even
// if `predict` is wrong about that.
pub proof fn trimming_takes_nothing_from_a_guarded_cell(
  cell: Str,
  profile: Profile,
  column: Column,
  notation: Notation,
) {
  require profile.trims_spaces, not profile.hides_apostrophe

  spec text = guard(cell, profile, column, notation).text

  claim if text != cell { text.trim() == text }
}

pub proof fn harmless_text_is_left_alone(
  cell: Str,
  profile: Profile,
  column: Column,
  notation: Notation,
) {
  claim if predict(cell, profile) is :text(kept) and kept == cell and not cell.starts_with("'") {
    guard(cell, profile, column, notation).text == cell
  }
}

// ---- Cells with no guard ----

pub proof fn an_unguarded_cell_arrives_as_written_or_as_a_number_or_date(
  cell: Str,
  profile: Profile,
  column: Column,
  notation: Notation,
) {
  claim if guard(cell, profile, column, notation).text == cell {
    match predict(cell, profile) {
      :text(kept) => kept == cell
      :boolean(true) =>
        column is :general and profile.true_words is [word, ..] and cell == unicode.upper(word)
      :boolean(false) =>
        column is :general and profile.false_words is [word, ..] and cell == unicode.upper(word)
      :number(number) => match column {
        :general => number.value.replace(".", profile.decimal_mark.symbol) == cell
          and number.value.trim_prefix("-").size <= profile.shown_width
        :numeric => number.harm is not some(
          :overflowed | :underflowed | :mark_misread | :rounded | :dash_misread | :dot_misread
        )
        :text | :date => false
      }
      :date(_) | :date_time(_, _) => column is :date and read_cell(cell, profile).is_full_date
      else => false
    }
  }
}

// This holds even if the model is wrong about which dates are full. Otherwise a date would depend
// on the year that the file is opened in, or its time would carry it into another day.
pub proof fn an_unguarded_date_keeps_its_year_and_its_day(
  cell: Str,
  profile: Profile,
  column: Column,
  notation: Notation,
) {
  claim if guard(cell, profile, column, notation).text == cell {
    match predict(cell, profile) {
      :date(date) => date.year is not none
      :date_time(date, time) => date.year is not none and time.hours < 24
      else => true
    }
  }
}

// No importer is trusted to keep a format. This looks at the cell itself, and not at how `predict`
// spells its value.
pub proof fn only_a_plain_number_is_left_alone_outside_a_numeric_column(
  cell: Str,
  profile: Profile,
  column: Column,
  notation: Notation,
) {
  require column is not :numeric

  claim if guard(cell, profile, column, notation).text == cell
      and predict(cell, profile) is :number(_) {
    every at, byte in cell.bytes {
      '0' <= byte <= '9' or byte == profile.decimal_mark.byte or (at == 0 and byte == '-')
    }
  }
}

// This counts the cell's own digits, so it holds even if `predict` is wrong about the value. A
// numeric column may give up the digits that an exponent or a percent sign turns to decimals.
pub proof fn an_unguarded_number_has_room_for_its_digits(
  cell: Str,
  profile: Profile,
  column: Column,
  notation: Notation,
) {
  claim if guard(cell, profile, column, notation).text == cell
      and predict(cell, profile) is :number(_) {
    any number: Str {
      whole = whole_digits_of(number, profile)
      turned_to_decimals = (if cell.has('%') { 2 } else { 0 }) - exponent_of(number)
      is_the_number_in(number, cell, profile)
        and fit_in(whole[..whole.size - turned_to_decimals.clamp(0, whole.size)], profile.precision)
        and if column is not :numeric {
          fit_in(whole + decimals_of(number, profile), profile.precision)
            and whole is not ['0', _, ..]
        }
    }
  }

  prove if guard(cell, profile, column, notation).text == cell
      and predict(cell, profile) is :number(_) {
    read_number(cell.trim_prefix("\u{feff}").trim(), profile) is some(number)
      and if number.harm is some(harm) { column is :numeric and harm.keeps_number }
  }

  padding_keeps_the_number(cell, profile)
}

// This holds even if `predict` is wrong about what's a number.
pub proof fn no_code_loses_a_digit(
  cell: Str,
  profile: Profile,
  column: Column,
  notation: Notation,
) {
  require not cell.is_empty(), every byte in cell.bytes { '0' <= byte <= '9' }

  claim if guard(cell, profile, column, notation).text == cell {
    column is :general | :numeric
      and fit_in(cell, profile.precision)
      and (column is :numeric or cell.bytes is not ['0', _, ..])
  }

  digits_are_a_numeral(cell, profile)
  prove cell.trim_prefix("\u{feff}").trim() == cell
}

// This looks at the cell itself, so it holds even if `predict` is wrong about what's a sign.
pub proof fn a_round_price_never_arrives_as_a_number(
  cell: Str,
  profile: Profile,
  column: Column,
  notation: Notation,
) {
  require is_round_price(cell, profile)

  claim predict(guard(cell, profile, column, notation).text, profile) is not :number(_)

  prove is_round_price(cell.trim_prefix("\u{feff}").trim(), profile)
}

// ---- Meanings and misfits ----

// Whether it's read as a number or a date, and as the same one with the caller's habits in place of
// the profile's. It's kept apart from `Notation.means`, to check it.
spec fn is_read_as_meant(cell: Str, profile: Profile, notation: Notation) -> Bool {
  mine = Profile {
    ..profile,
    date_order: notation.date_order else profile.date_order,
    decimal_mark: notation.decimal_mark else profile.decimal_mark,
    group_mark: notation.group_mark else profile.group_mark,
  }

  match predict(cell, profile) {
    :number(found) => predict(cell, mine) is :number(meant) and meant.value == found.value
    :date(_) | :date_time(_, _) => predict(cell, mine) == predict(cell, profile)
    else => false
  }
}

// It's kept apart from `Notation.counts_as_empty`, to check it.
spec fn is_missing(cell: Str, column: Column, notation: Notation) -> Bool {
  column is :numeric | :date and any listed in notation.missing_marks { listed == cell }
}

pub proof fn a_value_is_empty_or_arrives_as_meant_or_is_a_misfit(
  cell: Str,
  profile: Profile,
  column: Column,
  notation: Notation,
) {
  require column is :numeric | :date

  spec safe = guard(cell, profile, column, notation)
  spec missing = is_missing(cell, column, notation)
  spec arrives_as_meant = not missing
    and safe.text == cell
    and is_read_as_meant(cell, profile, notation)
    and (predict(cell, profile) is :number(_)) == (column is :numeric)

  claim (cell == "" or missing, arrives_as_meant, safe.is_misfit) is (true, false, false)
    | (false, true, false)
    | (false, false, true)
}

pub proof fn a_misfit_is_text_where_a_value_belongs(
  cell: Str,
  profile: Profile,
  column: Column,
  notation: Notation,
) {
  spec safe = guard(cell, profile, column, notation)

  claim safe.is_misfit
    == (column is :numeric | :date
      and cell != ""
      and not is_missing(cell, column, notation)
      and predict(safe.text, profile) is :text(_))
}

pub proof fn a_full_date_that_is_read_as_meant_is_left_alone(
  cell: Str,
  profile: Profile,
  notation: Notation,
) {
  spec safe = guard(cell, profile, :date, notation)
  spec as_text = guard(cell, profile, :text)

  claim if predict(cell, profile) is :date(_) | :date_time(_, _)
      and read_cell(cell, profile).is_full_date {
    (safe.text == cell) == is_read_as_meant(cell, profile, notation)
  } else {
    safe.text == as_text.text and safe.rescue == as_text.rescue
  }
}

pub proof fn a_notation_only_guards_a_value_that_would_be_misread(
  cell: Str,
  profile: Profile,
  column: Column,
  notation: Notation,
) {
  spec safe = guard(cell, profile, column, notation)
  spec otherwise = guard(cell, profile, column)

  claim if column is :numeric | :date
      and otherwise.text == cell
      and predict(cell, profile) is :number(_) | :date(_) | :date_time(_, _)
      and not is_read_as_meant(cell, profile, notation) {
    safe.rescue?.harm == :not_as_meant
  } else {
    safe.text == otherwise.text
      and safe.rescue == otherwise.rescue
      and (safe.is_misfit == otherwise.is_misfit or is_missing(cell, column, notation))
  }
}

// Even a missing value keeps its text and its rescue, so listing one can't let a formula through.
pub proof fn listing_missing_values_only_takes_them_off_the_misfits(
  cell: Str,
  profile: Profile,
  column: Column,
  notation: Notation,
) {
  spec safe = guard(cell, profile, column, notation)
  spec with_none_listed = guard(cell, profile, column, Notation { ..notation, missing_marks: [] })

  claim safe.text == with_none_listed.text and safe.rescue == with_none_listed.rescue
  claim if not is_missing(cell, column, notation) { safe == with_none_listed }
}

// ---- Rescues and tables ----

// The other claims about these are on `guard` and `guard_rows` in safecells.stet, and on a Rescue's
// `text` in rescue.stet.

pub proof fn the_reason_fits_the_cell(
  cell: Str,
  profile: Profile,
  column: Column,
  notation: Notation,
) {
  spec safe = guard(cell, profile, column, notation)

  claim if safe.rescue is some(rescue) { rescue.reading == predict(cell, profile) }
  claim if safe.rescue is some(rescue) {
    match rescue.reading {
      :number(_) | :date(_) | :date_time(_, _) if rescue.harm is :not_as_meant =>
        not is_read_as_meant(cell, profile, notation)
      :text(_) => rescue.harm == if cell.starts_with("'") { :looks_guarded } else { :trimmed }
      :formula => rescue.harm is :executed
      :number(number) => rescue.harm == (number.harm else :converted)
        and rescue.harm is not :executed | :looks_guarded
      else => rescue.harm is :converted
    }
  }
}

pub proof fn no_header_is_a_misfit(
  rows: [List<Text>],
  profile: Profile,
  columns: [Column],
  notation: Notation,
  header_rows: Size,
) {
  claim every misfit in guard_rows(rows, profile, columns, notation, header_rows).misfits {
    misfit.row >= header_rows
  }
}

pub proof fn no_table_lists_a_missing_value_as_a_misfit(
  rows: [List<Text>],
  profile: Profile,
  columns: [Column],
  notation: Notation,
  header_rows: Size,
) {
  claim every misfit in guard_rows(rows, profile, columns, notation, header_rows).misfits {
    cell = rows[misfit.row][misfit.column]

    // This uses what `guard` does with the cell, and a proof knows nothing of a call that may not
    // return. `guard` always ends and never panics, so only running out of memory is left out.
    if guard(cell, profile, misfit.kind, notation) returns _ {
      every listed in notation.missing_marks { listed != cell }
    }
  }
}

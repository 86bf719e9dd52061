// Tries amounts whose whole part is split into groups, in every way and with each kind of group
// mark.

import safecells { Column, Harm, Profile, guard, predict, restore }
import ./helpers { american, columns_that_guard, french, german, regions_that_guard, usual }

table Mark       | text: Str  | profile: Profile {
  comma          | ","        | american
  point          | "."        | german
  space          | " "        | french
  no_break_space | "\u{202f}" | french
  apostrophe     | "'"        | Profile { ..american, group_mark: :apostrophe }
  curly          | "’"        | Profile { ..american, group_mark: :apostrophe }
}

// The sizes of two to five groups. Only one in the middle may be empty, since a space at either end
// would be padding.
fn all_shapes() -> List<List<Int>> {
  var shapes = List<List<Int>>(), starts: List<List<Int>> = [[1], [2], [3], [4]]
  for _ in 2..=5 {
    starts = starts.flat_map(start => [0, 1, 2, 3, 4].map(size => start + [size]))
    shapes += starts.filter(sizes => sizes.last() != 0)
  }

  shapes
}

fn is_indian(sizes: [Int]) -> Bool {
  sizes is [1 | 2, .., 3] and sizes[1..sizes.size - 1].all(size => size == 2)
}

test "a grouped amount fares as it would without its marks, unless one is stray" {
  set_time_limit(120s)
  mark = each(Mark.all)

  // With this precision, the longer amounts need a guard.
  profile = Profile { ..mark.profile, reads_indian_grouping: each(true, false), precision: 8 }
  (before, after) = each(("", ""), ("-", "{profile.decimal_mark.symbol}50"), ("(€", "e-1)"))
  first_digit = each("0", "7")
  for sizes in all_shapes() {
    whole = first_digit + sizes.map(size => "1".repeat(size)).join(mark.text)[1..]
    cell = before + whole + after
    ungrouped = before + whole.replace(mark.text, "") + after
    harm = guard(cell, profile, :numeric).rescue?.harm
    is_grouped =
      sizes[1..].all(size => size >= 3) or (profile.reads_indian_grouping and is_indian(sizes))
    if not is_grouped {
      expect predict(cell, profile) is not :number(_)
      expect predict(cell, profile) == predict(cell, mark.profile)
    } else if first_digit == "0" or sizes.any(size => size > 3) {
      expect (cell, harm) == (cell, :mark_misread)
    } else {
      expect (cell, harm) == (cell, guard(ungrouped, profile, :numeric).rescue?.harm)
      expect "{predict(cell, profile)}" == "{predict(ungrouped, profile)}"
    }
  }
}

expect columns_that_guard("-3,14159") == Column.all

const with_indian_groups = Profile { ..american, reads_indian_grouping: true }

test "a numeric column leaves an Indian ledger's refunds alone" {
  (cell, value) = each(
    ("-1,23,456.50", "-123456.5"),
    ("(12,34,56,789)", "-123456789"),
    ("-1,234,567", "-1234567"),
  )
  expect guard(cell, with_indian_groups, :numeric).text == cell and restore(cell) == cell
  expect "{predict(cell, with_indian_groups)}" == "the number {value}"
}

test "groups that are nearly Indian are guarded" {
  (cell, harm) =
    each(("-12,34", Harm.executed), ("-1,23,456,789", :executed), ("01,23,456", :mark_misread))
  safe = guard(cell, with_indian_groups, :numeric)
  expect safe.rescue?.harm == harm and restore(safe.text) == cell
}

test "Indian groups are only a number where the profile says so" {
  safe = guard("1,23,456", with_indian_groups)
  expect restore(safe.text) == "1,23,456"
  expect safe.rescue is some(rescue)
    and "{rescue}"
      == "would be read as the number 123456, and the way that it was written would be lost"
  expect predict("1,23,456", american) == :text("1,23,456")
  expect guard("1,23,456", american).text == "1,23,456"
  expect guard("-1,23,456.50", american, :numeric).rescue?.reading == :formula
  expect not usual.reads_indian_grouping
  expect regions_that_guard(each("-1,23,456", "-1.23.456", "-1 23 456"), :numeric) == "US UK DE FR"
}

// Tries every way to split a whole part into a few short groups, with each kind of group mark.

import safecells { Profile, guard, predict }
import ./helpers { american, french, german }

table Mark       | text: Str  | profile: Profile {
  comma          | ","        | american
  point          | "."        | german
  space          | " "        | french
  no_break_space | "\u{202f}" | french
  apostrophe     | "'"        | Profile { ..american, group_mark: :apostrophe }
  curly          | "’"        | Profile { ..american, group_mark: :apostrophe }
}

// The sizes of two to five groups. Only one in the middle may be empty, since a space at either end
// would be padding.
fn all_shapes() -> List<List<Int>> {
  var shapes = List<List<Int>>(), starts: List<List<Int>> = [[1], [2], [3], [4]]
  for _ in 2..=5 {
    starts = starts.flat_map(start => [0, 1, 2, 3, 4].map(size => start + [size]))
    shapes += starts.filter(sizes => sizes.last() != 0)
  }

  shapes
}

fn is_indian(sizes: [Int]) -> Bool {
  sizes is [1 | 2, .., 3] and sizes[1..sizes.size - 1].all(size => size == 2)
}

test "a grouped amount fares as it would without its marks, unless one is stray" {
  set_time_limit(120s)
  mark = each(Mark.all)

  // With this precision, the longer amounts need a guard.
  profile = Profile { ..mark.profile, reads_indian_grouping: each(true, false), precision: 8 }
  (before, after) = each(("", ""), ("-", "{profile.decimal_mark.symbol}50"), ("(€", "e-1)"))
  first_digit = each("0", "7")
  for sizes in all_shapes() {
    whole = first_digit + sizes.map(size => "1".repeat(size)).join(mark.text)[1..]
    cell = before + whole + after
    unmarked = before + whole.replace(mark.text, "") + after
    harm = guard(cell, profile, :numeric).rescue?.harm
    is_grouped =
      sizes[1..].all(size => size >= 3) or (profile.reads_indian_grouping and is_indian(sizes))
    if not is_grouped {
      expect predict(cell, profile) is not :number(_)
      expect predict(cell, profile) == predict(cell, mark.profile)
    } else if first_digit == "0" or sizes.any(size => size > 3) {
      expect (cell, harm) == (cell, :mark_misread)
    } else {
      expect (cell, harm) == (cell, guard(unmarked, profile, :numeric).rescue?.harm)
      expect "{predict(cell, profile)}" == "{predict(unmarked, profile)}"
    }
  }
}

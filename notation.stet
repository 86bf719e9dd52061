// Works out whether the importer reads a cell as its writer meant it.

import ./importer/profile { DateOrder, DecimalMark, GroupMark, Profile }
import ./importer/reading { Reading, read_cell }

// How the caller's own values are written. Each habit that's left out is the profile's.
pub data Notation {
  date_order: DateOrder? = none,
  decimal_mark: DecimalMark? = none,
  group_mark: GroupMark? = none,

  // What stands for a missing value in a numeric or date column, such as NULL. A cell has to match
  // one exactly.
  missing_marks: List<Text> = [],
}

// Whether a cell of a numeric or date column is empty, or is a missing value.
internal fn Notation.counts_as_empty(self, cell: Str) -> Bool {
  cell.is_empty() or @missing_marks.has(cell)
}

// Whether the cell means the number or date that the profile's importer found in it.
internal fn Notation.means(self, cell: Str, reading: Reading, profile: Profile) -> Bool {
  date_order = @date_order else profile.date_order
  decimal_mark = @decimal_mark else profile.decimal_mark
  group_mark = @group_mark else profile.group_mark

  // This spares most exports a copy of the profile, and a second reading of each cell.
  if (date_order, decimal_mark, group_mark)
      == (profile.date_order, profile.decimal_mark, profile.group_mark) {
    return true
  }

  meaning = read_cell(cell, Profile { ..profile, date_order, decimal_mark, group_mark }).reading
  if meaning is :number(meant) and reading is :number(found) {
    meant.value == found.value
  } else {
    meaning == reading
  }
}

// Predicts which exported strings a spreadsheet would turn into dates, numbers or formulas, and
// guards those that would suffer. A guard is an apostrophe in front, and `restore` takes it off.

pub module

// Cells often come from strangers, and none of them may stop an export.
must not panic

part table_spec

import ./guards
import ./harm
import ./importer/dates
import ./importer/numbers
import ./importer/profile as profiles
import ./importer/reading
import ./importer/times
import ./notation as notations
import ./rescue as rescues

pub type Profile = profiles.Profile
pub type DateOrder = profiles.DateOrder
pub type DecimalMark = profiles.DecimalMark
pub type GroupMark = profiles.GroupMark
pub type DigitCount = profiles.DigitCount
pub type MonthNames = profiles.MonthNames
pub type Column = rescues.Column
pub type Notation = notations.Notation
pub type Reading = reading.Reading
pub type Number = numbers.Number
pub type Date = dates.Date
pub type Time = times.Time
pub type Harm = harm.Harm
pub type Rescue = rescues.Rescue

// The text to export. It has a rescue exactly when it was given a guard. A misfit is a cell of a
// numeric or date column that will arrive as text, with or without a guard, and is neither empty
// nor a missing value.
pub data SafeCell { text: Text, rescue: Rescue?, is_misfit: Bool = false }

// Returns what the importer would make of a cell that's exported as it is.
pub fn predict(cell: Str, profile: Profile) -> Reading { reading.read_cell(cell, profile).reading }

// Returns the cell with a guard if it needs one, and otherwise unchanged. In a numeric or date
// column, `notation` says what the cell means, and it's guarded if it would arrive as another
// value. A missing value is never a misfit, but it's still guarded if it would suffer, since one
// such as =NA() would run like any other formula.
pub fn guard(
  cell: Str,
  profile: Profile,
  column: Column = :general,
  notation: Notation = Notation {},
) -> SafeCell {
  claim restore(result.text) == cell
  claim (result.rescue is none) == (result.text == cell)
  claim terminates

  prediction = reading.read_cell(cell, profile)
  is_text = prediction.reading is :text(_)
  rescue = rescues.rescue_for(cell, prediction, profile, column, notation)
  SafeCell {
    text: if rescue is none { cell } else { guards.put_on(cell, profile) },
    is_misfit: column.holds_values()
      and (is_text or rescue is not none)
      and not notation.counts_as_empty(cell),
    rescue,
  }
}

// Returns the original of a text that came from `guard`, whichever profile that was given.
pub fn restore(safe_text: Str) -> Str { guards.take_off(safe_text) }

// The rows to export, a rescue for each cell that was guarded, and the misfits, in reading order.
pub data SafeRows { rows: List<List<Text>>, rescues: List<CellRescue>, misfits: List<Misfit> = [] }

// `row` and `column` are indexes, from 0. They're shown from 1, as a spreadsheet counts.
pub data CellRescue { row: Size, column: Size, rescue: Rescue }

pub CellRescue is Shown {
  fn text(self) -> Text { "row {@row + 1}, column {@column + 1} {@rescue}" }
}

// Its position is counted as a rescue's is, and `kind` is that of its column.
pub data Misfit { row: Size, column: Size, kind: Column }

pub Misfit is Shown {
  fn text(self) -> Text {
    "row {@row + 1}, column {@column + 1} would arrive as text in a {@kind.name} column"
  }
}

// Guards each cell as its column requires. Rows may differ in length, and a cell that's past the
// end of `columns` is in a general one. The cells of the first `header_rows` rows are all treated
// as in a text column.
pub fn guard_rows(
  rows: [List<Text>],
  profile: Profile,
  columns: [Column] = [],
  notation: Notation = Notation {},
  header_rows: Size = 0,
) -> SafeRows {
  spec input = Table { rows, profile, columns, notation, header_rows }

  // Each cell gets the text that `guard` gives it, and can be restored.
  claim result.rows.size == rows.size and input.has_safe_rows(result.rows)
  claim every row, cells in rows {
    every column, cell in cells { restore(result.rows[row][column]) == cell }
  }

  // Each rescue and each misfit is listed once, in reading order, and there are no others.
  claim input.has_exactly(result.rescues, before: (rows.size, 0))
  claim input.has_exactly(result.misfits, before: (rows.size, 0))

  var safe_rows = List<List<Text>>(), cell_rescues = List<CellRescue>(), misfits = List<Misfit>()
  for row, cells in rows {
    var texts = List<Text>()
    for column, cell in cells {
      invariant texts.size == column and input.has_safe_texts(row, texts)
      invariant input.has_exactly(cell_rescues, (row, column))
        and input.has_exactly(misfits, (row, column))

      kind: Column = if row < header_rows { :text } else { columns.get(column) else :general }
      safe = guard(cell, profile, kind, notation)
      if safe.rescue is some(rescue) { cell_rescues.push(CellRescue { row, column, rescue }) }
      if safe.is_misfit { misfits.push(Misfit { row, column, kind }) }
      texts.push(safe.text)
    }

    safe_rows.push(texts)
  }

  SafeRows { rows: safe_rows, rescues: cell_rescues, misfits }
}

// Returns the originals of rows that came from `guard_rows`.
pub fn restore_rows(safe_rows: [List<Text>]) -> List<List<Text>> {
  safe_rows.map(cells => cells.map(cell => copy restore(cell)))
}

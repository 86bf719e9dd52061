// Predicts which exported strings a spreadsheet would turn into dates, numbers or formulas, and
// guards those that would suffer. A guard is an apostrophe in front, and `restore` takes it off.

pub module

// Cells often come from strangers, and none of them may stop an export.
must not panic

import ./guards
import ./harm
import ./importer/dates
import ./importer/numbers
import ./importer/profile as profiles
import ./importer/reading
import ./importer/times
import ./notation as notations
import ./rescue as rescues

pub type Profile = profiles.Profile
pub type DateOrder = profiles.DateOrder
pub type DecimalMark = profiles.DecimalMark
pub type GroupMark = profiles.GroupMark
pub type DigitCount = profiles.DigitCount
pub type MonthNames = profiles.MonthNames
pub type Column = rescues.Column
pub type Notation = notations.Notation
pub type Reading = reading.Reading
pub type Number = numbers.Number
pub type Date = dates.Date
pub type Time = times.Time
pub type Harm = harm.Harm
pub type Rescue = rescues.Rescue

// The text to export. It has a rescue exactly when it was given a guard. A misfit is a cell of a
// numeric or date column that will arrive as text, with or without a guard, and is neither empty
// nor a missing value.
pub data SafeCell { text: Text, rescue: Rescue?, is_misfit: Bool = false }

// Returns what the importer would make of a cell that's exported as it is.
pub fn predict(cell: Str, profile: Profile) -> Reading { reading.read_cell(cell, profile) }

// Returns the cell with a guard if it needs one, and otherwise unchanged. In a numeric or date
// column, `notation` says what the cell means, and it's guarded if it would arrive as another
// value. A missing value is never a misfit, but it's still guarded if it would suffer, since a mark
// such as =NA() would run like any other formula.
pub fn guard(
  cell: Str,
  profile: Profile,
  column: Column = :general,
  notation: Notation = Notation {},
) -> SafeCell {
  claim restore(result.text) == cell
  claim (result.rescue is none) == (result.text == cell)
  claim terminates

  prediction = predict(cell, profile)
  is_text = prediction is :text(_)
  rescue = rescues.rescue_for(cell, prediction, profile, column, notation)
  SafeCell {
    text: if rescue is none { cell } else { guards.put_on(cell, profile) },
    is_misfit: column.holds_values()
      and (is_text or rescue is not none)
      and not notation.counts_as_empty(cell),
    rescue,
  }
}

// Returns the original of a text that came from `guard`, whichever profile that was given.
pub fn restore(safe_text: Str) -> Str { guards.take_off(safe_text) }

// The rows to export, a rescue for each cell that was guarded, and the misfits, in reading order.
pub data SafeRows { rows: List<List<Text>>, rescues: List<CellRescue>, misfits: List<Misfit> = [] }

// `row` and `column` are indexes, from 0. They're shown from 1, as a spreadsheet counts.
pub data CellRescue { row: Size, column: Size, rescue: Rescue }

pub CellRescue is Shown {
  fn text(self) -> Text { "row {@row + 1}, column {@column + 1} {@rescue}" }
}

// What the claims mean by a cell's kind of column.
spec fn kind_at(row: Int, column: Int, columns: [Column], header_rows: Int) -> Column {
  if row < header_rows {
    :text
  } else if 0 <= column < columns.size {
    columns[column]
  } else {
    :general
  }
}

// Whether it's the rescue that `guard` gives the cell in its column of these.
spec fn CellRescue.explains(
  self,
  cells: [Text],
  profile: Profile,
  columns: [Column],
  notation: Notation,
  header_rows: Size,
) -> Bool {
  @column < cells.size
    and guard(
      cells[@column],
      profile,
      kind_at(@row, @column, columns, header_rows),
      notation,
    ).rescue == @rescue
}

// The order is strict, so no two of them are for the same cell.
spec fn in_reading_order(found: [CellRescue]) -> Bool {
  every at, later in found {
    every earlier in found[..at] {
      earlier.row < later.row or (earlier.row == later.row and earlier.column < later.column)
    }
  }
}

// Its position is counted as a rescue's is, and `kind` is that of its column.
pub data Misfit { row: Size, column: Size, kind: Column }

pub Misfit is Shown {
  fn text(self) -> Text {
    "row {@row + 1}, column {@column + 1} would arrive as text in a {@kind.name} column"
  }
}

// Whether `guard` finds the cell a misfit, in the kind of column that this names.
spec fn Misfit.is_among(
  self,
  cells: [Text],
  profile: Profile,
  columns: [Column],
  notation: Notation,
  header_rows: Size,
) -> Bool {
  @column < cells.size
    and @kind == kind_at(@row, @column, columns, header_rows)
    and guard(cells[@column], profile, @kind, notation).is_misfit
}

spec fn misfits_in_reading_order(misfits: [Misfit]) -> Bool {
  every at, later in misfits {
    every earlier in misfits[..at] {
      earlier.row < later.row or (earlier.row == later.row and earlier.column < later.column)
    }
  }
}

// Guards each cell as its column requires. Rows may differ in length, and a cell that's past the
// end of `columns` is in a general one. The cells of the first `header_rows` rows are all treated
// as in a text column.
pub fn guard_rows(
  rows: [List<Text>],
  profile: Profile,
  columns: [Column] = [],
  notation: Notation = Notation {},
  header_rows: Size = 0,
) -> SafeRows {
  claim result.rows.size == rows.size
  claim every row, cells in rows {
    result.rows[row].size == cells.size and every column, cell in cells {
      result.rows[row][column]
        == guard(cell, profile, kind_at(row, column, columns, header_rows), notation).text
    }
  }

  claim every row, cells in rows {
    every column, cell in cells { restore(result.rows[row][column]) == cell }
  }

  // Each guarded cell has its own rescue, and there are no others.
  claim every found in result.rescues {
    found.row < rows.size
      and found.explains(rows[found.row], profile, columns, notation, header_rows)
  }

  claim every row, cells in rows {
    every column, cell in cells {
      if result.rows[row][column] != cell {
        any found in result.rescues { found.row == row and found.column == column }
      }
    }
  }

  claim in_reading_order(result.rescues)

  // The same goes for the misfits.
  claim every misfit in result.misfits {
    header_rows <= misfit.row < rows.size
      and misfit.is_among(rows[misfit.row], profile, columns, notation, header_rows)
  }

  claim every row, cells in rows {
    every column, cell in cells {
      if guard(cell, profile, kind_at(row, column, columns, header_rows), notation).is_misfit {
        any misfit in result.misfits { misfit.row == row and misfit.column == column }
      }
    }
  }

  claim misfits_in_reading_order(result.misfits)

  var safe_rows = List<List<Text>>(), cell_rescues = List<CellRescue>(), misfits = List<Misfit>()
  for row, cells in rows {
    invariant every found in cell_rescues {
      found.row < row and found.explains(rows[found.row], profile, columns, notation, header_rows)
    }

    invariant every misfit in misfits {
      header_rows <= misfit.row < row
        and misfit.is_among(rows[misfit.row], profile, columns, notation, header_rows)
    }

    safe_rows.push(
      guard_row(
        cells,
        row,
        profile,
        columns,
        notation,
        header_rows,
        edit cell_rescues,
        edit misfits,
      )
    )
  }

  SafeRows { rows: safe_rows, rescues: cell_rescues, misfits }
}

fn guard_row(
  cells: [Text],
  row: Size,
  profile: Profile,
  columns: [Column],
  notation: Notation,
  header_rows: Size,
  edit cell_rescues: List<CellRescue>,
  edit misfits: List<Misfit>,
) -> List<Text> {
  claim result.size == cells.size
  claim every column, cell in cells { restore(result[column]) == cell }
  claim every column, cell in cells {
    result[column]
      == guard(cell, profile, kind_at(row, column, columns, header_rows), notation).text
  }

  spec earlier = old cell_rescues

  claim earlier.is_prefix_of(cell_rescues)
  claim every at in earlier.size..cell_rescues.size {
    cell_rescues[at].row == row
      and cell_rescues[at].explains(cells, profile, columns, notation, header_rows)
  }

  claim every column, cell in cells {
    if result[column] != cell {
      any found in cell_rescues { found.row == row and found.column == column }
    }
  }

  claim if in_reading_order(earlier) and earlier.all(found => found.row < row) {
    in_reading_order(cell_rescues)
  }

  spec earlier_misfits = old misfits

  claim earlier_misfits.is_prefix_of(misfits)
  claim every at in earlier_misfits.size..misfits.size {
    misfits[at].row == row
      and row >= header_rows
      and misfits[at].is_among(cells, profile, columns, notation, header_rows)
  }

  claim every column, cell in cells {
    if guard(cell, profile, kind_at(row, column, columns, header_rows), notation).is_misfit {
      any misfit in misfits { misfit.row == row and misfit.column == column }
    }
  }

  claim if misfits_in_reading_order(earlier_misfits)
      and earlier_misfits.all(misfit => misfit.row < row) {
    misfits_in_reading_order(misfits)
  }

  var texts = List<Text>()
  for column, cell in cells {
    // Without this, whether the proof is found depends on the details of the importer's rules.
    invariant texts.size == column
      and every done in 0..column { restore(texts[done]) == cells[done] }

    kind: Column = if row < header_rows { :text } else { columns.get(column) else :general }
    safe = guard(cell, profile, kind, notation)
    if safe.rescue is some(rescue) { cell_rescues.push(CellRescue { row, column, rescue }) }
    if safe.is_misfit { misfits.push(Misfit { row, column, kind }) }
    texts.push(safe.text)
  }

  texts
}

// Returns the originals of rows that came from `guard_rows`.
pub fn restore_rows(safe_rows: [List<Text>]) -> List<List<Text>> {
  safe_rows.map(cells => cells.map(cell => copy restore(cell)))
}

// What the claims of `guard_rows` mean. It's kept apart from that code, to check it, and never
// runs.

part of safecells

// The arguments of `guard_rows`.
spec data Table {
  rows: [List<Text>],
  profile: Profile,
  columns: [Column],
  notation: Notation,
  header_rows: Size,
}

// A row and a column. The lesser of two positions comes first in reading order.
type Position = (Int, Int)

spec fn Table.kind_at(self, row: Int, column: Int) -> Column {
  if row < @header_rows {
    :text
  } else if 0 <= column < @columns.size {
    @columns[column]
  } else {
    :general
  }
}

// What `guard` gives the cell that's there, or none if there's no such cell.
spec fn Table.guard_at(self, row: Int, column: Int) -> SafeCell? {
  cell = try @rows.get(row)?.get(column)
  guard(cell, @profile, @kind_at(row, column), @notation)
}

// Whether these are the texts that `guard` gives the row's first cells.
spec fn Table.has_safe_texts(self, row: Int, texts: [Text]) -> Bool {
  every column, text in texts { @guard_at(row, column)?.text == text }
}

// Whether these are the texts that `guard` gives every cell of the table's first rows.
spec fn Table.has_safe_rows(self, safe_rows: [List<Text>]) -> Bool {
  safe_rows.size <= @rows.size and every row, texts in safe_rows {
    texts.size == @rows[row].size and @has_safe_texts(row, texts)
  }
}

// Something that a table reports about one of its cells.
trait Finding {
  spec position(self) -> Position

  // Whether a cell that `guard` treated so has to be reported.
  spec is_due(safe: SafeCell) -> Bool

  // Whether this is the right report of such a cell.
  spec describes(self, safe: SafeCell, kind: Column) -> Bool
}

CellRescue is Finding {
  spec fn position(self) -> Position { (@row, @column) }
  spec fn is_due(safe: SafeCell) -> Bool { safe.rescue is not none }
  spec fn describes(self, safe: SafeCell, _kind: Column) -> Bool { safe.rescue == @rescue }
}

Misfit is Finding {
  spec fn position(self) -> Position { (@row, @column) }
  spec fn is_due(safe: SafeCell) -> Bool { safe.is_misfit }
  spec fn describes(self, safe: SafeCell, kind: Column) -> Bool {
    safe.is_misfit and @kind == kind and kind is :numeric | :date
  }
}

// Whether the list has each finding that's due before that position, once, and no others.
spec fn Table.has_exactly<T: Finding>(self, findings: [T], before: Position) -> Bool {
  are_right = every found in findings {
    (row, column) = found.position()
    (row, column) < before
      and @guard_at(row, column) is some(safe)
      and found.describes(safe, @kind_at(row, column))
  }

  are_complete = every row, cells in @rows {
    every column in 0..cells.size {
      if (row, column) < before {
        @guard_at(row, column) is some(safe)
          and if T.is_due(safe) {
            any found in findings { found.position() == (row, column) }
          }
      }
    }
  }

  // The order is strict, so no two of them are for the same cell.
  are_in_reading_order = every at, later in findings {
    every earlier in findings[..at] { earlier.position() < later.position() }
  }

  are_right and are_complete and are_in_reading_order
}

import csv
import safecells { Column, Notation, guard, guard_rows, predict, restore_rows }
import ./helpers { american, german }

test "each cell is guarded as its column requires" {
  rows: List<List<Text>> = [["id", "amount"], ["42", "-1.50", "42", "-1.50"], [], ["'a", "=1"]]
  safe = guard_rows(rows, american, [:text, :numeric])
  expect safe.rows == [["id", "amount"], ["'42", "-1.50", "42", "'-1.50"], [], ["''a", "'=1"]]
  expect safe.rescues.map(found => (found.row, found.column, found.rescue.harm))
    == [(1, 0, :converted), (1, 3, :reformatted), (3, 0, :looks_guarded), (3, 1, :executed)]
  expect "{safe.rescues[3]}"
    == "row 4, column 2 would be read as a formula, and the importer would run it"
}

test "a table's rescue doesn't print a card number, though its reading does" {
  safe = guard_rows([["4111111111111111"]], american)
  expect safe.rescues.map(found => "{found}")
    == ["row 1, column 1 would be read as a long number, and its last digits would be rounded away"]
  expect "{safe.rescues[0].rescue.reading}" == "the number 4111111111111110"
  expect "{predict("4111111111111111", american)}" == "the number 4111111111111110"
  expect restore_rows(safe.rows) == [["4111111111111111"]]
}

test "rescues and misfits keep their places among headers, missing values and ragged rows" {
  rows: List<List<Text>> = [
    ["Preis", "Datum"],
    ["0,-", "2027-01-08"],
    [],
    ["0,-", "8. Mrz. 2027", "500,-"],
    ["500,-", "Mrz 2027"],
  ]

  mine = Notation { missing_marks: ["0,-"] }
  safe = guard_rows(rows, german, [:numeric, :date], mine, header_rows: 2)
  expect safe.rescues.map(found => (found.row + 1, found.column + 1, found.rescue.harm)) == [
    (2, 1, :dash_misread),
    (2, 2, :converted),
    (4, 1, :dash_misread),
    (4, 3, :dash_misread),
    (5, 1, :dash_misread),
    (5, 2, :converted),
  ]
  expect safe.misfits.map(misfit => "{misfit}") == [
    "row 5, column 1 would arrive as text in a numeric column",
    "row 5, column 2 would arrive as text in a date column",
  ]
  expect restore_rows(safe.rows) == rows
}

expect guard_rows([], american, [:text]).rows == []

test "rows come back exactly, even if they're guarded twice" (
  rows: List<List<Text>>,
  columns: List<Column>,
) {
  once = guard_rows(rows, american, columns).rows
  twice = guard_rows(once, german).rows
  expect restore_rows(twice) == once and restore_rows(once) == rows
}

test "guards survive a trip through CSV" {
  rows: List<List<Text>> = [["007", "'007", "=\"a,b\"", "\r\n=1", " padded ", "", "-5"]]
  var writer = csv.Writer.for_programs(',')
  for row in guard_rows(rows, american).rows { writer.write_row(row) }
  expect restore_rows(csv.rows(writer.take_text(), ',')) == rows
}

test "there's one rescue for each cell that changed, in order" (
  picks: List<List<u8>>,
  columns: List<Column>,
) {
  samples: List<Text> = ["a", "7", "-1.50", "=1", "'", "1/2"]
  rows = picks.map(row => row.map(pick => samples[Int(pick) % samples.size]))
  safe = guard_rows(rows, american, columns)

  var changed = List<(Int, Int)>()
  for row, cells in rows {
    for column, cell in cells {
      if safe.rows[row][column] != cell { changed.push((row, column)) }
    }
  }

  expect safe.rescues.map(found => (Int(found.row), Int(found.column))) == changed
}

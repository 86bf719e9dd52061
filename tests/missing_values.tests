import safecells { Column, Harm, Notation, Profile, guard, guard_rows, restore, restore_rows }
import ./helpers { american, german, outcome }

const mine = Notation { missing_marks: ["NULL", "n/a"] }

test "a missing value is left alone as an empty cell is, and isn't a misfit" {
  expect outcome(each("NULL", "n/a", ""), american, each(:numeric, :date), mine) == :left_alone
}

test "there are no missing values by default" {
  expect outcome(each("NULL", "n/a"), american, each(:numeric, :date), Notation {})
    == :unguarded_misfit
}

test "the whole cell has to match one that is listed, character for character" {
  cell = each("null", "N/A", "NULLS", "NUL", "12 USD")
  expect outcome(cell, american, :numeric, mine) == :unguarded_misfit
  expect outcome(each("n/a ", " n/a", "\u{feff}n/a"), american, :numeric, mine)
    == :guarded_misfit("would be read as text, and the white space around it would be lost")
  expect outcome("-12.50", american, :numeric, mine) == :left_alone
}

test "a missing value may be any text, and an empty or repeated one makes no difference" {
  notation = Notation { missing_marks: ["\\N", "NaN", "—", "", "NaN"] }
  column: Column = each(:numeric, :date)
  expect outcome(each("\\N", "NaN", "—"), american, column, notation) == :left_alone
  expect outcome("NULL", american, column, notation) == :unguarded_misfit
}

test "missing values go together with the rest of a notation" {
  notation = Notation { decimal_mark: :point, missing_marks: ["k. A."] }
  expect outcome("k. A.", german, :numeric, notation) == :left_alone
  expect outcome("1234.56", german, :numeric, notation) == :unguarded_misfit
  expect outcome("-1.234", german, :numeric, notation)
    == :guarded_misfit("would be read as the number -1234, and that isn't what was meant")
}

test "a missing value that its column would take for a value is left alone" {
  notation = Notation { missing_marks: ["-999", "9999-12-31"] }
  expect outcome("-999", american, :numeric, notation) == :left_alone
  expect outcome("9999-12-31", american, :date, notation) == :left_alone
}

test "a missing value that would suffer keeps its guard, and still isn't a misfit" {
  (missing, harm) = each<(Text, Harm)>(
    ("=NA()", :executed),
    ("--", :executed),
    ("'-", :looks_guarded),
    (" ", :trimmed),
    ("#N/A", :converted),
    ("FALSE", :converted),
    ("1/1/00", :converted),
    ("99999999999999999", :rounded),
  )

  safe = guard(missing, american, each(:numeric, :date), Notation { missing_marks: [missing] })
  expect safe.text == "'{missing}" and safe.rescue?.harm == harm and not safe.is_misfit
  expect restore(safe.text) == missing
}

test "a missing value doesn't get through as a value that's misread, or of the wrong kind" {
  notation = Notation { decimal_mark: :point, missing_marks: ["-1.234", "0", "9999-12-31"] }
  expect outcome("-1.234", german, :numeric, notation)
    == :guarded("would be read as the number -1234, and that isn't what was meant")
  expect outcome("0", german, :date, notation)
    == :guarded("would be read as the number 0, and it would no longer be text")
  expect outcome("9999-12-31", german, :numeric, notation)
    == :guarded("would be read as the date 31 December 9999, and it would no longer be text")
}

test "general columns, text columns and headers take no notice of the missing values" {
  missing: Text = each("NULL", "007", "=1", " ")
  notation = Notation { missing_marks: [missing] }
  column: Column = each(:general, :text)
  expect guard(missing, american, column, notation) == guard(missing, american, column)
  expect guard_rows([[missing, missing]], american, [:numeric, :date], notation, header_rows: 1)
    == guard_rows([[missing, missing]], american, [:text, :text])
}

const orders: List<List<Text>> = [
  ["Order", "Shipped", "Amount"],
  ["007", "NULL", "n/a"],
  ["NULL", "2027-01-08", "12 USD"],
  ["A-17", "soon", "-12.50"],
]

const order_columns: List<Column> = [:text, :date, :numeric]

const mistakes: List<Text> = [
  "row 3, column 3 would arrive as text in a numeric column",
  "row 4, column 2 would arrive as text in a date column",
]

test "a table's misfits leave out its missing values" {
  safe = guard_rows(orders, american, order_columns, mine, header_rows: 1)
  expect safe.rows == [orders[0], ["'007", "NULL", "n/a"], orders[2], orders[3]]
  expect safe.rescues.map(found => (found.row, found.column)) == [(1, 0)]
  expect safe.misfits.map(misfit => "{misfit}") == mistakes
  expect restore_rows(safe.rows) == orders
}

test "with none listed, a table has the same texts and rescues, and more misfits" {
  with_mine = guard_rows(orders, american, order_columns, mine, header_rows: 1)
  safe = guard_rows(orders, american, order_columns, header_rows: 1)
  expect safe.rows == with_mine.rows and safe.rescues == with_mine.rescues
  expect safe.misfits.map(misfit => "{misfit}")
    == [
      "row 2, column 2 would arrive as text in a date column",
      "row 2, column 3 would arrive as text in a numeric column",
    ] + mistakes
  expect restore_rows(safe.rows) == orders
}

const samples: List<Text> = ["", " ", "NULL", "null", "NULL ", "7", "-1.234", "=1", "03/04/2027"]

test "missing values only take their own cells off the misfits, in any order" (
  picks: List<u8>,
  notation: Notation,
) {
  listed = picks.first_items(6).map(pick => samples[Int(pick) % samples.size])
  for missing_marks in [listed, listed.reversed(), listed + listed + [""]] {
    for cell in samples {
      for column in Column.all {
        safe = guard(cell, german, column, Notation { ..notation, missing_marks })
        with_none_listed = guard(cell, german, column, Notation { ..notation, missing_marks: [] })
        expect safe.text == with_none_listed.text and safe.rescue == with_none_listed.rescue
        expect safe.is_misfit
          == (with_none_listed.is_misfit and listed.all(missing => missing != cell))
      }
    }
  }
}

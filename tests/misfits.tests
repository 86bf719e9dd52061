import safecells { Column, Misfit, Notation, Profile, guard, guard_rows, restore_rows }
import ./helpers { american, german }

const american_notation = Notation { date_order: :month_day_year, decimal_mark: :point }

test "text is a misfit in a numeric or date column, whether it's guarded or not" {
  cell = each("n/a", "-", "=1", "TRUE", "'", " ", "\u{feff}")
  profile = Profile { ..american, trims_spaces: each(true, false) }
  expect Column.all.filter(column => guard(cell, profile, column).is_misfit) == [:numeric, :date]
}

test "an empty cell is never a misfit, even under a profile that guards it" {
  profile = each(american, Profile { ..american, false_words: [""] })
  expect not guard("", profile, each(Column.all)).is_misfit
}

test "a value that arrives as it was meant is no misfit" {
  day_first = Notation { date_order: :day_month_year }
  expect not guard(
    each("05/05/2027", "2027-04-03", "3 Apr 2027"),
    american,
    :date,
    day_first,
  ).is_misfit
  expect not guard(each("-42", "1E3"), german, :numeric, Notation {
    decimal_mark: :point,
  }).is_misfit
}

test "being a misfit is no reason for a guard" {
  safe = guard("13/04/2027", american, :date, Notation { date_order: :day_month_year })
  expect safe.is_misfit and safe.rescue is none and safe.text == "13/04/2027"
}

const orders: List<List<Text>> = [
  ["Datum", "2027", "PLZ"],
  ["2027-01-08", "-42", "01067"],
  ["03/04/2027", "1234.56", "n/a"],
  ["", "-12.50"],
]

const order_columns: List<Column> = [:date, :numeric, :text]

const misfits_below_the_header: List<Text> = [
  "row 3, column 1 would arrive as text in a date column",
  "row 3, column 2 would arrive as text in a numeric column",
  "row 4, column 2 would arrive as text in a numeric column",
]

test "a table lists its misfits apart from its rescues" {
  safe = guard_rows(orders, german, order_columns, american_notation)
  expect safe.rows[0] == orders[0] and restore_rows(safe.rows) == orders
  expect safe.rescues.map(found => orders[found.row][found.column])
    == ["01067", "03/04/2027", "-12.50"]
  expect safe.misfits.map(misfit => "{misfit}")
    == ["row 1, column 1 would arrive as text in a date column"] + misfits_below_the_header
}

test "a header's cells stay text, and aren't misfits" {
  safe = guard_rows(orders, german, order_columns, american_notation, header_rows: 1)
  expect safe.rows == [
    ["Datum", "'2027", "PLZ"],
    ["2027-01-08", "-42", "'01067"],
    ["'03/04/2027", "1234.56", "n/a"],
    ["", "'-12.50"],
  ]
  expect safe.rescues.map(found => (found.row, found.column, found.rescue.harm))
    == [(0, 1, :converted), (1, 2, :zeros_dropped), (2, 0, :not_as_meant), (3, 1, :executed)]
  expect safe.misfits.map(misfit => "{misfit}") == misfits_below_the_header
  expect restore_rows(safe.rows) == orders
}

test "there may be more header rows than rows" {
  safe = guard_rows(orders, german, order_columns, american_notation, header_rows: 9)
  expect safe.misfits == [] and restore_rows(safe.rows) == orders
  expect safe.rescues.map(found => orders[found.row][found.column])
    == ["2027", "2027-01-08", "-42", "01067", "03/04/2027", "-12.50"]
  expect safe == guard_rows(orders, german, [:text, :text, :text])
}

test "a header is text even where no column was declared" {
  expect guard_rows([["2027"], ["2027"]], american, header_rows: 1).rows == [["'2027"], ["2027"]]
}

const samples: List<Text> = ["", "a", "7", "-1.234", "1234.56", "=1", "2027-01-08", "03/04/2027"]

test "a table has each of its cells' misfits once, in order" (
  picks: List<List<u8>>,
  columns: List<Column>,
  notation: Notation,
) {
  header_rows = each(0..3)
  rows = picks.map(row => row.map(pick => samples[Int(pick) % samples.size]))

  var misfits = List<Misfit>()
  for row, cells in rows {
    for column, kind in columns.first_items(cells.size) {
      if row >= header_rows and guard(cells[column], german, kind, notation).is_misfit {
        misfits.push(Misfit { row, column, kind })
      }
    }
  }

  expect guard_rows(rows, german, columns, notation, header_rows).misfits == misfits
}

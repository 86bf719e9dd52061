// Exports a small ledger as CSV for a spreadsheet, says what was rescued and what doesn't fit its
// column, and reads the file back.

import csv
import safecells { Notation, Profile, guard_rows, restore_rows }

const ledger: List<List<Text>> = [
  ["account", "product", "balance", "comment", "due"],
  ["00501", "SEPT2", "-12.50", "=1+1", "2027-01-08"],
  ["4111111111111111", "3-4", "1200", "'tis paid", "03/04/2027"],
  ["A-17", "12E3", "-0.75", "none", "soon"],
  ["B-2", "bolts", "NULL", "not billed", "NULL"],
]

fn main() {
  safe = guard_rows(
    ledger,
    Profile.united_states(),
    [:text, :text, :numeric, :text, :date],
    Notation { date_order: :day_month_year, missing_marks: ["NULL"] },
    header_rows: 1,
  )

  // Guards go on before the quoting, and `for_programs` adds no marks of its own.
  var writer = csv.Writer.for_programs(',', line_ending: :lf)
  for row in safe.rows { writer.write_row(row) }
  file = writer.take_text()

  Console.print(file)
  for rescue in safe.rescues { Console.print("{rescue}") }
  Console.print("")
  for misfit in safe.misfits { Console.print("{misfit}") }
  Console.print("\nRestored exactly: {restore_rows(csv.rows(file, ',')) == ledger}")
}

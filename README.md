# safecells
When a spreadsheet opens your export, it guesses what each cell is. The code `00501` loses its zeros, `SEPT2` becomes a date, a long account number gets rounded, and a comment that starts with `=` runs as a formula.

This Stet package predicts those guesses, and guards only the cells that would suffer. A guard is an apostrophe in front. You're told the reason for each one, and you can take them all off again.

## Exporting a table
Add the package to your program with `stet add PATH/TO/safecells local/safecells`. Then tell `guard_rows` three things:

1. **The profile** describes the importer, which is the spreadsheet that will open the file. Choose the region that it's set to: `Profile.united_states()`, `united_kingdom()`, `germany()` or `france()`.
2. **The columns** say what each should hold. Use `:text` for codes and names, `:numeric` for amounts and `:date` for dates. Any that you leave out is `:general`.
3. **The notation** says how your own dates and amounts are written, and what stands for a missing value.

This program guards a table, writes it as CSV, logs what happened, and restores it.

```stet
import csv
import local/safecells { Column, Notation, Profile, guard_rows, restore_rows }

const orders: List<List<Text>> = [
  ["code", "amount", "due", "comment"],
  ["00501", "-12.50", "2027-01-08", "=1+1"],
  ["A-17", "NULL", "03/04/2027", "paid"],
  ["B-2", "12 USD", "NULL", ""],
]

const columns: List<Column> = [:text, :numeric, :date, :text]

fn main() {
  mine = Notation { date_order: :day_month_year, missing_marks: ["NULL"] }
  safe = guard_rows(orders, Profile.united_states(), columns, mine, header_rows: 1)

  var writer = csv.Writer.for_programs(',', line_ending: :lf)
  for row in safe.rows { writer.write_row(row) }
  file = writer.take_text()
  Console.print(file)

  for rescue in safe.rescues { Log.line("{rescue}") }
  for misfit in safe.misfits { Log.line("{misfit}") }

  restored = restore_rows(csv.rows(file, ','))
  Console.print("Restored exactly: {restored == orders}")
}
```

It prints this:

```text
code,amount,due,comment
'00501,-12.50,2027-01-08,'=1+1
A-17,NULL,'03/04/2027,paid
B-2,12 USD,NULL,

Restored exactly: true
```

And it logs this:

```text
"row 2, column 1 would be read as the number 501, and its leading zeros would be lost"
"row 2, column 4 would be read as a formula, and the importer would run it"
"row 3, column 3 would be read as the date 4 March 2027, and that isn't what was meant"
"row 3, column 3 would arrive as text in a date column"
"row 4, column 2 would arrive as text in a numeric column"
```

A **rescue** explains a guard. A **misfit** is a cell of a numeric or date column that will arrive as text, guarded or not, so it drops out of sums and doesn't sort as a date. Being a misfit is no reason for a guard. To avoid misfits, write dates as `2027-01-08`, write amounts with the importer's decimal mark, and list what stands for a missing value.

Guard first, and then quote with a CSV writer that adds no guards of its own, as `for_programs` does. Use the separator that the importer expects. Restore the file that you exported, and not one that a spreadsheet has saved.

| Call | What it returns |
|-|-|
| `guard_rows(rows, profile, columns = [], notation = Notation {}, header_rows = 0)` | The safe `rows`, and the `rescues` and `misfits` with their positions. |
| `guard(cell, profile, column = :general, notation = Notation {})` | The safe `text`, whether it `is_misfit`, and a `rescue` if it was guarded. A rescue has the `reading` that was avoided and its `harm`. |
| `restore_rows(rows)`, `restore(text)` | The originals. They need no profile. |
| `predict(cell, profile)` | What the cell would become with no guard: text, a formula, a number, a fraction, a date, a time, a truth value or an error value. |

## The finer rules
### Profiles
You can change any of a region's habits, as in `Profile { ..Profile.france(), trims_spaces: false }`. Or you can give just the two habits that have no default, as in `Profile { date_order: :year_month_day, decimal_mark: :point }`. importer/profile.stet describes the others, such as the precision, the currency symbols and the months' names.

Months, truth words and error words match in any case. A Greek letter's accent and diaeresis make no difference, whether they're part of the letter or follow it, but other accents count.

With `reads_indian_grouping: true`, a whole part may also be one or two digits, then groups of two, and then a last group of three, as in `-1,23,456.50`. The profile's group mark stands between them. That's off by default, and in the four regions.

### Columns
Formulas, times with no date, mixed fractions such as `1 1/2`, and error values are guarded in every column. So is text that would lose its white space, or that starts with an apostrophe of its own. A truth value is left alone only in a general column, and only if it's the first of the profile's words for it, in capitals.

Every cell of the first `header_rows` rows is treated as in a text column. Positions count those rows too.

### Numbers
| Column | A number is left alone | `-42` | `-1.50`, `007`, `-$5` | `4111111111111111` |
|-|-|-|-|-|
| `:text`, `:date` | never | guarded | guarded | guarded |
| `:general` | if it's shown as it was written, with no group mark, unit or exponent | left alone | guarded | guarded |
| `:numeric` | if it keeps its value, apart from decimal places that the importer has no room for | left alone | left alone | guarded |

In a numeric column, rounding calls for a guard only if it would lose a whole digit other than 0. A digit is whole if it's before the decimal mark both as written and after any exponent or percent sign. So `-12345678901234567e-10` is left alone.

Three kinds of amount would be misread, and are guarded in every column:
- **A round price,** such as `500,-`, `500,- €` or `Fr. 20.-`, has digits that end in the decimal mark, and a dash that the importer would take for a minus. `500-` and `500,00-` are real negative numbers.
- **A symbol's dot** becomes a decimal point if it comes straight after the symbol's last letter. With `Rs` among the profile's symbols, `Rs.500` would arrive as 0.5. If you list `Rs.` too, it's read as 500.
- **A stray group mark** stands where nobody would put one, as the point of `-3.14159` does under a decimal comma.

### Dates
Only a date column leaves a date alone, and only a full one, with its day, its month and a four-digit year all written. It may have a time, if that's written with an hour under 24, and any minutes and seconds under 60. Its format may be lost, and so may parts of a second. Any other cell there, such as `3/4/27` or `2027-01-08 24:00`, gets the text and the rescue that it would in a text column.

A date with a month's word is full only if the word settles that month, among all of the profile's languages. Either it's the whole name of that month and no other, or it's no month's whole name and starts the names of that month alone. So under France's profile `5 juil. 2027` is left alone, while `5 jui 2027` is guarded.

### Notations
A `Notation` gives your own `date_order`, `decimal_mark` and `group_mark`, and each that you leave out is the profile's. A cell's meaning is what would be predicted with yours in place of the profile's, so a group mark of `:opposite` is the opposite of your decimal mark.

In a numeric or date column, a number or a date that would otherwise be left alone is guarded unless its meaning has the same value. That goes for a negative number too. General columns, text columns and headers take no notice of a notation, and no value is ever rewritten.

### Missing values
A cell of a numeric or date column is a missing value if it's one of your `missing_marks`, of which there are none by default. The whole cell has to match, so `null` isn't `NULL`, and white space counts. An empty cell or a missing value is never a misfit.

Listing one changes nothing else. So `=NA()`, `--`, `#N/A`, `FALSE` and `'-` keep their guards and their rescues, and so does `0` in a date column.

### The closing backtick
An importer that shows the apostrophe and trims text would still take the space off `'007 `. Under such a profile, a backtick closes the cell, as in `` '007 ` ``. Under any profile, a guarded cell that already ends in white space and backticks gets one more, so that `restore` can tell them apart.

An importer that hides the apostrophe still keeps that backtick. So `` =a ` `` goes out as ``` '=a `` ```, and arrives as ``` =a `` ```. Restoring that text leaves both backticks, since its apostrophe is gone.

### Logging
A misfit's words never quote its cell. A rescue says "a long number" in place of one that would be printed with twelve or more digits, such as a card number. The `reading` inside it prints the whole value, so log the rescue and not its reading. Dates, times and shorter numbers do appear, so a log can hold a phone or social security number.

## Limits
**The predictions haven't been compared with a running spreadsheet.** They follow how spreadsheets are commonly known to behave, so try your profile on yours.

In these cases, a value can arrive changed with no rescue to warn you:
- What's predicted as text gets no guard, though a spreadsheet may convert it. That includes `００７`, `2027年1月8日`, `9:30 AM 1/8/2027`, `10:`, `13-5` in the United States, a date with a time zone, and one before the profile's `earliest_year`. It also includes `5 AOUT 2027` in France, unless you list `AOUT` in another set of `month_names`.
- Nothing is guarded inside a cell. The formula in `a;=1+1`, or after a tab or a line end, would run if the importer split the cell there.
- With no notation, your values are taken to be written the importer's way. Under Germany's profile, a numeric column leaves `-1.234` alone, as -1234.
- A general column ignores your notation. Under Germany's profile, it leaves `1,234` alone, as 1.234, even if you meant over a thousand.
- A numeric column can lose digits that aren't whole. `-12345678901234.56` arrives as -12345678901234.6. `4.111111111111111E+15` arrives as 4111111111111110, since that's how programs print large measurements, and they belong in sums.
- A missing value that looks like a value arrives as one. `-999` counts in a numeric column's sums, and `9999-12-31` is a date in a date column.
- With `Fr.` among the symbols, a numeric column leaves `20 Fr.-` alone, as -20. The dot belongs to the symbol, and the cell can't say whether 20 or -20 was meant.
- An importer that hides the apostrophe is taken to keep the rest, so `'007 ` gets no closing backtick there. One that trims first would lose the space.

There are three other limits:
- A number that the importer can't hold is guarded even in a numeric column, and so drops out of sums. `-12345678901234567` would lose whole digits, and `-1E-400` would become 0.
- Every language, currency symbol and missing value that you list adds to the time that a cell may take.
- A spreadsheet's limits on the size of a cell or a sheet aren't modeled, as no guard can lift them.

## What's proved
These hold for every cell, profile and notation. Each is followed by the name of its claim, which is in proved.stet unless a file is given.

"The model" is `predict`. Where a sentence says how a cell is read or what it means, it's only as good as the model, which is mostly just tested. A "safe text" is what `guard` gives you to export, with or without a guard.

**The three promises of SPEC.md**
- No safe text is read as a formula (`nothing_is_read_as_a_formula`). A guarded cell is read as text with all its characters, and with any closing backtick (`a_guarded_cell_keeps_every_character`).
- Restoring gives back every cell and table exactly, including cells that already looked guarded (`restoring_undoes_guarding`, `restoring_undoes_guarding_rows`).
- A numeric column leaves a plain negative number alone, if its whole digits fit the precision and no notation gives it another meaning (`negative_numbers_are_left_alone`, with the claim on notations below). Plain means a minus, digits, and perhaps **the profile's** decimal mark and more digits. One with over 307 digits on either side of the mark may be guarded.

**Formulas, whatever the model says**
- No safe text starts with `=` or the full-width `＝`, even behind Unicode's white space, controls or default-ignorable characters (`nothing_starts_with_an_equals_sign`).
- If signs start formulas, the same goes for `@`, `+` and `-`, unless the sign is the last character. The one exception is in a general or numeric column, where `+` or `-` may start a single number (`only_a_number_starts_with_a_sign`). That's one run of digits and marks, perhaps with an exponent, among signs, brackets, `%`, spaces, controls and characters of the profile's symbols. The proof lets any character outside ASCII pass for a mark or a space.
- Under such a profile, `＠`, `＋` or `－` is only at the front if it's the last character (`a_full_width_sign_at_the_front_stands_alone`).

**Guards**
- A guard is one apostrophe, with a closing backtick only as described above (`a_guard_is_an_apostrophe_and_seldom_a_backtick`).
- If the importer shows the apostrophe and trims text, a guarded cell has no ASCII white space at either end, whatever the model says (`trimming_takes_nothing_from_a_guarded_cell`).
- A cell that would arrive whole as text is left alone, unless it starts with an apostrophe (`harmless_text_is_left_alone`).

**Cells with no guard**
- Each is read as text with all its characters, or as a truth value, a number or a date that its column allows, so a text column has only text. The model found such a date full. In a numeric column, it found the number neither misread nor beyond what the importer can hold. In a general column, the number is written exactly as its predicted value, and fits the shown width (`an_unguarded_cell_arrives_as_written_or_as_a_number_or_date`).
- A date's predicted value has a year, and any time is under 24 hours (`an_unguarded_date_keeps_its_year_and_its_day`).
- A number in a general column is only digits, a decimal mark and a minus (`only_a_plain_number_is_left_alone_outside_a_numeric_column`).
- A number loses no whole digit for lack of precision, where even a `%` inside a currency symbol counts as a percent sign. In a general column it loses no significant digit, and has no leading zero (`an_unguarded_number_has_room_for_its_digits`).
- Whatever the model says, a cell that's all digits is guarded if it has more significant digits than the precision, or a leading zero outside a numeric column (`no_code_loses_a_digit`).
- A cell that ends in the profile's decimal mark and a dash never arrives as a number, unless the mark or the dash is the end of a currency symbol (`a_round_price_never_arrives_as_a_number`).

**Meanings and misfits**
- Below the headers, exactly one of these is true of each cell of a numeric or date column: it's empty or a missing value, it arrives as the number or date that was meant, or it's a misfit (`a_value_is_empty_or_arrives_as_meant_or_is_a_misfit`).
- A cell is a misfit exactly when it's in such a column, is neither empty nor a missing value, and its safe text is read as text (`a_misfit_is_text_where_a_value_belongs`).
- A date column leaves a date that the model finds full alone exactly when it would be read as it was meant, and gives any other cell the text and the rescue that a text column would (`a_full_date_that_is_read_as_meant_is_left_alone`).
- A notation's order and marks only guard a value that would be misread (`a_notation_only_guards_a_value_that_would_be_misread`). Its missing values change nothing but whether they're misfits (`listing_missing_values_only_takes_them_off_the_misfits`).

**Rescues and tables**
- A cell has a rescue exactly when it's changed (`guard` in safecells.stet). The rescue holds what `predict` says of the cell, and a harm that fits it (`the_reason_fits_the_cell`).
- The words of a number's rescue have fewer than twelve digits in all (Rescue's `text` in rescue.stet).
- A table's cells get the texts that `guard` would give them, in a text column for a header. It lists each of their rescues and misfits once, with its position, in reading order, and no others (`guard_rows` in safecells.stet).
- No misfit in a table is a header or a missing value (`no_header_is_a_misfit`, `no_table_lists_a_missing_value_as_a_misfit`).

No input makes the package panic, and `guard` always ends (`must not panic` and `guard` in safecells.stet).

## What's only tested
- Which cells are numbers, dates, times and so on, apart from the plain numbers above, and the values of dates and times.
- A number's predicted value, with its sign, exponent, percent sign, rounding and overflow, and that negative numbers such as `-1,234.50` and `(5)` are left alone in a numeric column. tests/amounts.tests compares those with exact arithmetic.
- Which group marks are stray, and that the others make no difference in a numeric column (tests/groups.tests).
- That `Rs.500`, or a round price with a space or a symbol in it, arrives as that price or is a misfit (tests/prices.tests).
- Which dates are full (tests/date_columns.tests), and that one with no guard arrives in the month that you wrote (tests/months.tests).
- That a cell's meaning is the value that you wrote out (tests/meanings.tests).
- That a profile's own months, words and currency symbols are recognized (tests/profiles.tests).
- Which of its harms a number's rescue names, the words of each rescue and misfit, and that a table's rescue adds only its position.

tests/promises.tests also judges cells that are built from troublesome pieces, without the model's help. test/readme.sh runs the example above.

# safecells
A Stet package that predicts which exported strings a spreadsheet would turn into dates, numbers or formulas, and guards only those that would suffer. A guard is an apostrophe in front. Each comes with an explanation, and can be taken off again.

Add it to a program with `stet add PATH/TO/safecells local/safecells`.

```stet
import local/safecells { Profile, guard, predict, restore }

fn main() {
  profile = Profile.united_states()

  safe = guard("00501", profile)
  Console.print(safe.text)           // '00501
  Console.print(restore(safe.text))  // 00501

  // would be read as the number 501, and its leading zeros would be lost
  if safe.rescue is some(rescue) { Console.print("{rescue}") }

  Console.print(guard("-12.50", profile, :numeric).text)  // -12.50
  Console.print(guard("-12+A1", profile, :numeric).text)  // '-12+A1
  Console.print("{predict("1.5", Profile.germany())}")    // the date 1 May
}
```

demo/main.stet exports a whole table as CSV, and reads it back.

| Call | What it returns |
|-|-|
| `guard(cell, profile, column = :general)` | The safe `text`, and a `rescue` if it was guarded. A rescue has the `reading` that was avoided and its `harm`. |
| `guard_rows(rows, profile, columns = [])` | The safe `rows`, and the `rescues` with their positions. |
| `restore(text)`, `restore_rows(rows)` | The originals. They need no profile. |
| `predict(cell, profile)` | What the cell would become with no guard: text, a formula, a number, a fraction, a date, a time, a truth value or an error value. |

## Logging the rescues
A rescue says "a long number" in place of one that would be printed with twelve or more digits in all, such as a card number. Shorter numbers, dates and times still appear. The `reading` inside a rescue keeps its value, and prints it as any prediction does, so log the rescue and not its reading.

## Columns
Formulas, dates and the like are guarded everywhere. The kind of column decides about numbers.

| Column | A number is left alone | `-42` | `-1.50`, `007`, `-$5` | `4111111111111111` |
|-|-|-|-|-|
| `:text` | never | guarded | guarded | guarded |
| `:general` | if it's shown as it was written | left alone | guarded | guarded |
| `:numeric` | if it keeps its value, apart from rounding the decimal places that the importer has no room for | left alone | left alone | guarded |

In a numeric column, rounding calls for a guard only if a digit other than 0 that's beyond the precision stands before the decimal mark both as written and in the value, after any exponent or percent sign. So `-12345678901234567e-10` is left alone. So is `-1.2345678901234567E+16`, which arrives as -12345678901234600: it's how programs print large measurements, and they belong in sums.

## Profiles
Start from `Profile.united_states()`, `united_kingdom()`, `germany()` or `france()`, and change what differs, as in `Profile { ..Profile.france(), trims_spaces: false }`. Or give just the two habits that have no default: `Profile { date_order: :year_month_day, decimal_mark: :point }`. importer/profile.stet describes the others, such as the precision, the currency symbols and the months' names.

With `reads_indian_grouping: true`, a whole part may also be one or two digits, then groups of two, and then a last group of three, as in `-1,23,456.50`. The profile's group mark stands between them. That's off by default, and for the four regions.

## White space at the end of a cell
An importer that shows the apostrophe and trims text would still take the space off `'007 `. Under such a profile, a backtick closes the cell, as in `` '007 ` ``. Under any profile, a guarded cell that already ends in white space and backticks gets one more, so that `restore` can tell them apart.

## Limits
- A number that the importer can't hold is guarded even in a numeric column, and so drops out of sums. `-12345678901234567` would lose whole digits, and `-1E-400` would become 0.
- An importer that hides the apostrophe is taken to keep the rest, so `'007 ` gets no closing backtick there. One that trims first would lose the space.
- Nothing is guarded inside a cell, so `a;=1+1` is left alone.
- Full-width digits such as `００７`, and dates such as `2027年1月8日`, are taken for text and get no guard.
- Dates are guarded in every kind of column, even `2027-01-08`.

## What's left to you
- Guard first, and then quote with a CSV writer that adds no marks of its own. Use the importer's separator, since one that splits a cell in two finds a second half with no guard.
- Give `restore` the text as it was exported. Some importers show the apostrophe and save it again. Others hide it, and so have already taken the guard off.
- A spreadsheet's limits on the size of a cell or a sheet aren't modeled, as no guard can lift them.

## What's proved
These hold for every cell and profile. The claims are in proved.stet and safecells.stet. "Read as" means by `predict`, the package's model of an importer, so a sentence with those words is only as good as the model.

**Formulas**
- No safe text is read as a formula, a date or a time. In a text column, all of it is read as text.
- Whatever the model says, no safe text starts with `=` or the full-width `＝`, even behind invisible characters. Those are Unicode's white space, controls and default-ignorable characters, such as a byte-order mark.
- If signs start formulas, the same goes for `@`, `＠`, `＋` and `－` with more after them, and in a text column for `+` and `-`. In other columns, a text that starts with one of those two is one run of digits and marks, perhaps with an exponent. Around it there are only signs, brackets, `%`, spaces, controls and characters of the profile's currency symbols. The proof lets any character outside ASCII pass for a mark or a space.

**Guards**
- A guard is one apostrophe in front, and a closing backtick only in the cases above.
- A guarded cell is read as text with all its characters. If the importer hides the apostrophe, the model simply assumes that it keeps the rest. If it shows it and trims text, a guarded cell has no white space at either end, whatever the model says.
- Restoring gives back every cell and table exactly, including cells that already looked guarded.
- A numeric column leaves alone a minus followed by digits, with or without decimals, if the digits before the decimal mark are within the profile's precision (and at most 307). The exception is one with over 307 decimals that the model finds too small to hold.
- A cell that would be read as text is left alone if it would arrive whole and doesn't start with an apostrophe.

**Cells with no guard**
- Each is read as text with all its characters, as a truth value or as a number.
- A truth value is in a general column, and is written as the first of the profile's words for it, in capitals.
- A number in a general column is only digits, a decimal mark and a minus. It's written exactly as its predicted value, and fits the shown width. It has no leading zero, and all its significant digits fit the precision.
- In a number in a numeric column, the significant digits that stand before the decimal mark both as written and after any exponent or percent sign fit the precision. The proof takes any `%` for a percent sign, even one inside a currency symbol. The model found the number neither too large nor too small to hold, and found no stray group mark.
- Whatever the model says, a cell that's all digits is guarded if it has more significant digits than the precision, or a leading zero outside a numeric column.

**Rescues**
- `guard` gives a rescue exactly when it changes the cell. The rescue holds the prediction, and a harm that fits that kind of reading.
- The words of a number's rescue have fewer than twelve digits in all. That a table's rescue adds nothing to them but its position is only tested.
- `guard_rows` gives each cell the text that `guard` would. Each guarded cell has exactly one rescue, which has its position and the reason that `guard` would give. There are no others, and they're in reading order.

No input makes the package panic, and `guard` always ends.

## What's only tested
- Which cells are numbers, dates, times and so on, apart from the plain numbers above. The rules follow how spreadsheets are commonly known to behave. **They haven't been compared with a running spreadsheet,** so try your profile on yours.
- A number's predicted value, with its sign, exponent, percent sign, rounding and overflow. tests/amounts.tests compares that, and whether it's guarded, with exact arithmetic.
- Which group marks are stray, which of its harms a number's rescue names, and the values of dates and times.
- That other negative numbers, such as `-1,234.50`, `-12345678901234567e-10` and `(5)`, are left alone in a numeric column.
- That a numeric column leaves a grouped amount alone whenever it would without the marks, unless one is stray. tests/groups.tests tries every split into up to five short groups, with and without Indian grouping.
- That a profile's own months, words and currency symbols are recognized. tests/profiles.tests tries nine languages.
- The words of each explanation.

tests/promises.tests also judges cells that are built from troublesome pieces, without the model's help, under the four regions' profiles and with their habits turned off.

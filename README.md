# safecells
A Stet package that predicts which exported strings a spreadsheet would turn into dates, numbers or formulas, and guards only those that would suffer. A guard is an apostrophe in front. Each comes with an explanation, and can be taken off again.

Add it to a program with `stet add PATH/TO/safecells local/safecells`.

```stet
import local/safecells { Profile, guard, predict, restore }

fn main() {
  profile = Profile.united_states()

  safe = guard("00501", profile)
  Console.print(safe.text)           // '00501
  Console.print(restore(safe.text))  // 00501

  // would be read as the number 501, and its leading zeros would be lost
  if safe.rescue is some(rescue) { Console.print("{rescue}") }

  Console.print(guard("-12.50", profile, :numeric).text)  // -12.50
  Console.print(guard("-12+A1", profile, :numeric).text)  // '-12+A1
  Console.print("{predict("1.5", Profile.germany())}")    // the date 1 May
}
```

This table has a header and a date column. It's written the American way, for a German spreadsheet:

```stet
import local/safecells { Column, Notation, Profile, guard_rows }

const columns: List<Column> = [:date, :numeric]

const orders: List<List<Text>> = [
  ["Datum", "2027"],          // 2027 is guarded, and stays out of the sum.
  ["2027-01-08", "-42"],      // These arrive as they were meant.
  ["03/04/2027", "1234.56"],  // The date would become 3 April, so it's guarded.
]

fn main() {
  mine = Notation { date_order: :month_day_year, decimal_mark: :point }
  safe = guard_rows(orders, Profile.germany(), columns, mine, header_rows: 1)

  // row 3, column 1 would arrive as text in a date column
  // row 3, column 2 would arrive as text in a numeric column
  for misfit in safe.misfits { Console.print("{misfit}") }
}
```

demo/main.stet exports a whole table as CSV, and reads it back.

| Call | What it returns |
|-|-|
| `guard(cell, profile, column = :general, notation = Notation {})` | The safe `text`, whether it `is_misfit`, and a `rescue` if it was guarded. A rescue has the `reading` that was avoided and its `harm`. |
| `guard_rows(rows, profile, columns = [], notation = Notation {}, header_rows = 0)` | The safe `rows`, and the `rescues` and `misfits` with their positions. |
| `restore(text)`, `restore_rows(rows)` | The originals. They need no profile. |
| `predict(cell, profile)` | What the cell would become with no guard: text, a formula, a number, a fraction, a date, a time, a truth value or an error value. |

## Logging the rescues
A rescue says "a long number" in place of one that would be printed with twelve or more digits in all, such as a card number. Shorter numbers, dates and times still appear. The `reading` inside a rescue keeps its value, and prints it as any prediction does, so log the rescue and not its reading.

## Columns
Formulas, times and the like are guarded everywhere. The kind of column decides about numbers and dates.

| Column | A number is left alone | `-42` | `-1.50`, `007`, `-$5` | `4111111111111111` |
|-|-|-|-|-|
| `:text`, `:date` | never | guarded | guarded | guarded |
| `:general` | if it's shown as it was written | left alone | guarded | guarded |
| `:numeric` | if it keeps its value, apart from rounding the decimal places that the importer has no room for | left alone | left alone | guarded |

In a numeric column, rounding calls for a guard only if a digit other than 0 that's beyond the precision stands before the decimal mark both as written and in the value, after any exponent or percent sign. So `-12345678901234567e-10` is left alone. So is `-1.2345678901234567E+16`, which arrives as -12345678901234600: it's how programs print large measurements, and they belong in sums.

A round price such as `500,-`, `500,- €` or `Fr. 20.-` is guarded in every column, if the importer would take its dash for a minus. That's any amount whose digits end in the decimal mark, with a minus after them. `500-` and `500,00-` are real negative numbers.

So is an amount whose decimal point comes straight after a currency symbol that ends in a letter. With `Rs` among the profile's symbols, `Rs.500` would arrive as 0.5. List `Rs.` too, and it's left alone in a numeric column, as 500.

Only a `:date` column leaves a date alone, and only a full one, with its day, its month and a four-digit year all written. It may have a time, if that's written with an hour under 24, and any minutes and seconds under 60. Its format may be lost, and so may parts of a second. Any other cell there, such as `3/4/27` or `2027-01-08 24:00`, gets the text and the rescue that it would in a text column.

A date with a month's word is full only if the word settles that month, among all of the profile's languages. Either it's the whole name of that month and no other, or it's no month's whole name and starts the names of that month alone. So under France's profile `5 juil. 2027` is left alone, while `5 jui 2027` is guarded and is a misfit.

The cells of a table's first `header_rows` rows are treated as in a text column. Positions count those rows too.

## How your values are written
A `Notation` gives your own `date_order`, `decimal_mark` and `group_mark`, and each that you leave out is the profile's. A cell's meaning is what would be predicted with yours in place of the profile's, so a group mark of `:opposite` is the opposite of your decimal mark.

In a numeric or date column, a number or a date that would otherwise be left alone is guarded unless its meaning has the same value. That goes for a negative number too. If your decimal mark is a point, then under Germany's profile `-1.234` "would be read as the number -1234, and that isn't what was meant". General and text columns take no notice of a notation, and no value is ever rewritten.

## Misfits
A misfit is a cell in a numeric or date column that isn't empty or a missing value, and will arrive as text, whether it's guarded or not. It drops out of sums, and doesn't sort as a date. Its words never quote the cell.

**To avoid misfits, write dates as `2027-01-08`, and amounts with the importer's decimal mark, and list your marks for a missing value:**

```stet
import local/safecells { Notation, Profile, guard_rows }

const orders: List<List<Text>> = [["NULL", "n/a"], ["2027-01-08", "12 USD"]]

fn main() {
  mine = Notation { missing_marks: ["NULL", "n/a"] }
  safe = guard_rows(orders, Profile.united_states(), [:date, :numeric], mine)

  // row 2, column 2 would arrive as text in a numeric column
  for misfit in safe.misfits { Console.print("{misfit}") }
}
```

In a numeric or date column, a cell that's one of your `missing_marks` is a missing value, and is never a misfit. The whole cell has to match, so `null` isn't `NULL`, and white space counts. There are no marks by default. General columns, text columns and headers take no notice of them.

A missing value goes out as you wrote it, unless it would suffer. A mark such as `=NA()`, `--`, `#N/A`, `FALSE` or `'-`, or `0` in a date column, gets the guard and the rescue that it would if you hadn't listed it. A mark such as `-999` is left alone in a numeric column, so it arrives as a number and counts in sums.

## Profiles
Start from `Profile.united_states()`, `united_kingdom()`, `germany()` or `france()`, and change what differs, as in `Profile { ..Profile.france(), trims_spaces: false }`. Or give just the two habits that have no default: `Profile { date_order: :year_month_day, decimal_mark: :point }`. importer/profile.stet describes the others, such as the precision, the currency symbols and the months' names.

With `reads_indian_grouping: true`, a whole part may also be one or two digits, then groups of two, and then a last group of three, as in `-1,23,456.50`. The profile's group mark stands between them. That's off by default, and for the four regions.

## White space at the end of a cell
An importer that shows the apostrophe and trims text would still take the space off `'007 `. Under such a profile, a backtick closes the cell, as in `` '007 ` ``. Under any profile, a guarded cell that already ends in white space and backticks gets one more, so that `restore` can tell them apart.

## Limits
- A number that the importer can't hold is guarded even in a numeric column, and so drops out of sums. `-12345678901234567` would lose whole digits, and `-1E-400` would become 0.
- An importer that hides the apostrophe is taken to keep the rest, so `'007 ` gets no closing backtick there. One that trims first would lose the space.
- Nothing is guarded inside a cell, so `a;=1+1` is left alone.
- Full-width digits such as `００７`, and dates such as `2027年1月8日`, are taken for text and get no guard.
- A profile's months, truth words and error words match in any case, and a Greek letter's accent and diaeresis make no difference, whether they're part of the letter or follow it. Other accents count, so under France's profile `5 AOUT 2027` is taken for text and gets no guard. If you want `AOUT` recognized, list it in another set of `month_names`.
- Outside a date column, even `2027-01-08` is guarded. A date with a time zone, such as `2027-01-08T09:30:00Z`, is taken for text, and so is one before the profile's `earliest_year`.

## What's left to you
- Guard first, and then quote with a CSV writer that adds no marks of its own. Use the importer's separator, since one that splits a cell in two finds a second half with no guard.
- Give `restore` the text as it was exported. Some importers show the apostrophe and save it again. Others hide it, and so have already taken the guard off.
- A spreadsheet's limits on the size of a cell or a sheet aren't modeled, as no guard can lift them.

## What's proved
These hold for every cell, profile and notation. The claims are in proved.stet, safecells.stet and rescue.stet.

"The model" is `predict`, the package's picture of an importer. Where a sentence says how a cell is read, what it means or what it arrives as, it's only as good as the model, which is mostly just tested. A "safe text" is what `guard` gives you to export, with or without a guard.

**Formulas**
- No safe text is read as a formula or as a time with no date, nor as a date outside a date column. In a text column, all of it is read as text.
- Whatever the model says, no safe text starts with `=` or the full-width `＝`, even behind invisible characters. Those are Unicode's white space, controls and default-ignorable characters, such as a byte-order mark.
- If the profile says that signs start formulas, the same goes for `@`, `＠`, `＋`, `－`, `+` and `-`, unless the sign is the last character.
- The one exception is in a general or numeric column, where `+` or `-` may start a single number. That's one run of digits and marks, perhaps with an exponent. Around it there are only signs, brackets, `%`, spaces, controls and characters of the profile's currency symbols. The proof lets any character outside ASCII pass for a mark or a space.

**Guards**
- A guard is one apostrophe in front, and a closing backtick only as "White space at the end of a cell" describes.
- A guarded cell is read as text with all its characters, and with any closing backtick. If the importer hides the apostrophe, the model simply assumes that it keeps the rest.
- If the importer shows the apostrophe and trims text, a guarded cell has no space, tab, line end or form feed at either end, whatever the model says. It may still end in other white space, such as a no-break space.
- Restoring gives back every cell and table exactly, including cells that already looked guarded.
- A numeric column leaves a plain negative number alone, if its whole digits fit the profile's precision and it would be read as it was meant. Plain means a minus, digits, and perhaps **the profile's** decimal mark and more digits. So under Germany's profile `-12,50` is left alone, but `-12.50` is guarded. With over 307 digits on either side of the mark, a number may be guarded as too large or too small.
- A cell that would be read as text is left alone if it would arrive whole and doesn't start with an apostrophe.

**Cells with no guard**
- Each is read as text with all its characters, as a truth value, as a number or as a date.
- A date is in a date column, and the model found it full. Its predicted value has a year, and any time is under 24 hours.
- A truth value is in a general column, and is written as the first of the profile's words for it, in capitals.
- A number in a general column is only digits, a decimal mark and a minus. It's written exactly as its predicted value, and fits the shown width. It has no leading zero, and all its significant digits fit the precision.
- A number in a numeric column loses no whole digit for lack of precision. A digit counts as whole only if it's before the decimal mark both as written and after any exponent or `%`, even a `%` inside a currency symbol. Other digits may be rounded away, as in `4.111111111111111E+15`, which arrives as 4111111111111110. The model found the number neither too large nor too small to hold, and found no stray group mark.
- A cell that ends in the profile's decimal mark and a dash, such as `500,-`, never arrives as a number, unless the mark or the dash is the end of a currency symbol, as in `20 Fr.-`. With a space or a symbol between or after them, as in `500,- €`, that's only tested.
- Whatever the model says, a cell that's all digits is guarded if it has more significant digits than the precision, or a leading zero outside a numeric column.

**Meanings and misfits**
- Below the headers, exactly one of these is true of each cell of a numeric or date column: it's empty, it arrives as the number or date that was meant, or it's a misfit. A missing value counts as empty here, though it doesn't arrive empty: `NULL` arrives as text, and `-999` in a numeric column as a number.
- A cell is a misfit exactly when it's in such a column, is neither empty nor a missing value, and its safe text is read as text.
- In a date column, a date that the model finds full is left alone exactly when it would be read as it was meant. Any other cell gets the text and the rescue that it would in a text column. Which dates are full is only tested.
- Apart from its marks for a missing value, a notation changes nothing but this: in a numeric or date column, it guards a number or a date that would otherwise be left alone, and wouldn't be read as it was meant.
- A missing value is never a misfit, by itself or in a table. Listing marks changes nothing else, so a missing value gets the same guard and rescue as if it weren't listed.
- `guard_rows` lists each cell that `guard` finds a misfit exactly once, with its position and its kind of column, in reading order. There are no others, and none is in a header.

**Rescues**
- `guard` gives a rescue exactly when it changes the cell. The rescue holds what `predict` says of the cell, and a harm that fits it, such as "the importer would run it" for a formula.
- The words of a number's rescue have fewer than twelve digits in all. That a table's rescue adds nothing to them but its position is only tested.
- `guard_rows` gives each cell the text that `guard` would, in a text column if it's in a header. Each guarded cell has exactly one rescue, which has its position and the reason that `guard` would give. There are no others, and they're in reading order.

No input makes the package panic, and `guard` always ends.

## What's only tested
- Which cells are numbers, dates, times and so on, apart from the plain numbers above. The rules follow how spreadsheets are commonly known to behave. **They haven't been compared with a running spreadsheet,** so try your profile on yours.
- A number's predicted value, with its sign, exponent, percent sign, rounding and overflow. tests/amounts.tests compares that, and whether it's guarded, with exact arithmetic.
- Which dates are full. tests/date_columns.tests writes drawn dates in each order, with and without each part, and with times on both sides of each limit.
- That a date with no guard arrives in the one month that you wrote. tests/month_words.tests cuts every name short, in each pair of its languages, and draws names that start alike.
- That a cell's meaning is the value that you wrote out. tests/meanings.tests writes dates and amounts in every notation, for every importer's order and marks.
- That a price with a dash for its cents arrives as that price or is a misfit, wherever its symbol and spaces are, and likewise one such as `Rs.500`, with a dot after its symbol. tests/prices.tests writes drawn prices in each way.
- Which group marks are stray, which of its harms a number's rescue names, and the values of dates and times.
- That other negative numbers, such as `-1,234.50`, `-12345678901234567e-10` and `(5)`, are left alone in a numeric column.
- That a numeric column leaves a grouped amount alone whenever it would without the marks, unless one is stray or a notation gives it another meaning. tests/groups.tests tries every split into up to five short groups, with and without Indian grouping.
- That a profile's own months, words and currency symbols are recognized. tests/profiles.tests tries fourteen sets of months, and every Greek letter with its accents and without.
- The words of each explanation and misfit.

tests/promises.tests also judges cells that are built from troublesome pieces, without the model's help, under the four regions' profiles and with their habits turned off.

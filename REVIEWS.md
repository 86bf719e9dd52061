# Reviews
## 2027-01-08, at 6f9cd5d
One bug, which needs a caller's own profile. I found none under the four regions' profiles.

### What I tried
All of it went through a separate program that added the package as README.md says.
- README.md's three examples and the demo, and about 140 cells by hand: the edges of precision, range, dates and times, marks for missing values, backticks, and Swiss, Czech and Vietnamese profiles.
- 300,000 amounts and 300,000 dates, written from known values in every notation, for six profiles. Each was a misfit, or was predicted as its value, to 15 digits or to the second.
- 500,000 cells of troublesome pieces, in every kind of column. Each was restored exactly, had a rescue just when it was changed, and didn't go out starting with `=` or `＝`.
- Fourteen awkward cells of 20 MB, which took under 0.4 s each, and tables of a million rows of three cells, which took 0.5 to 3.4 s. The time grew in step with the rows.

I had no spreadsheet to compare the predictions with.

### Bug: a month and a year pass for a full date, if the months' names end in digits
**Input.** The United Kingdom's profile, with Vietnamese months as its only `month_names`: `tháng 1`, `tháng 2` and so on to `tháng 12`. importer/profile.stet allows those names. The column is `:date`, and the cells are below.

**Right answer.** Each cell is the whole name of a month with just a year or just a day, so it isn't a full date. By README.md's "Columns" and rule 11 of NOTES.md, it's guarded and is a misfit, as `December 2027` is with English months. Its prediction has the month that was written.

| Cell | Right prediction | What the program predicts | What it does |
|-|-|-|-|
| `tháng 12 2027` | 1 December 2027 | 2 January 2027 | No guard, and no misfit |
| `tháng 11/2027` | 1 November 2027 | 1 January 2027 | No guard, and no misfit |
| `tháng 10 2027` | 1 October 2027 | 10 February 2027 | No guard, and no misfit |
| `tháng 3 2027` | 1 March 2027 | 3 January 2027 | No guard, and no misfit |
| `15 tháng 12` | 15 December | 15 January 2002 | Guarded, with the wrong date in its rescue |

So the first four go out with no warning, as full dates in another month. `5 tháng 11 2027` is read rightly.

### For the owner to decide
README.md or NOTES.md names each of these gaps, and each could hurt a user. The profile is the United States', unless a line says otherwise.
1. **Some marks for a missing value are guarded,** though the ticket gives them no guard. In a numeric column, `#N/A`, `--` and `-nan` go out as `'#N/A`, `'--` and `'-nan`, each with a rescue, and so does `0` in a date column. An export with many of them buries its rescues as it used to bury its misfits. This is the open question in NOTES.md.
2. **A mark that's a value arrives as that value.** With `-999` listed, a numeric column gives it no rescue and no misfit, so it counts in sums. Likewise `9999-12-31` in a date column.
3. **A formula inside a cell gets no guard.** `a;=1+1` is left alone, and so is `=1+1` after `a` and a tab or a line end. It would run if the importer split the cell there, as a German one may with a file that uses commas.
4. **With no notation, an amount can be a thousand times too large.** Under Germany's profile, a numeric column leaves `-1.234` alone, as -1234, with no misfit. It's only guarded if the caller says that their decimal mark is a point.
5. **A numeric column can lose digits with no rescue.** `4.111111111111111E+15` arrives as 4111111111111110, and `-12345678901234.56` as -12345678901234.6.
6. **What the model takes for text gets no guard,** though a real spreadsheet may convert it. README.md names `００７` and `2027年1月8日`. The same goes for `9:30 AM 1/8/2027`, `13-5` and `10:`. None of this has been tried on a spreadsheet.
7. **A closing backtick stays where the importer hides the apostrophe.** `` =a ` `` goes out as ``` '=a `` ```, and arrives with two backticks. `restore` leaves both in a file that's saved from there, though README.md says that such an importer has "already taken the guard off".
8. **An impossible date can pass for one in the next month.** With Czech months, `31 červen 2027` (31 June) is left alone in a date column as 31 July 2027, since `červen` also starts `červenec`. That follows the rule in NOTES.md for a word that fits several months.
9. **A rescue's words show numbers of up to eleven digits.** That of `078051120` says "the number 78051120", so a log can hold a social security or phone number.

## 2027-01-08, a second review, at 6e1ea65
Two more bugs. The first shows under the regions' own profiles, and the second is small. The code hasn't changed since the review above.

### What I tried
I looked where that review didn't, again through a separate program, and with no spreadsheet to compare with.
- About 150 cells by hand: prices as people write them, timestamps as databases print them, and Greek, Catalan and spelled-out Vietnamese months.
- 300,000 numbers under 3,000 drawn profiles, with precisions from 1 to 38 and other habits on or off, in every kind of column. Each value, guard and misfit agreed with exact arithmetic and README.md's rules.
- Every day and month from 0 to 32, in seven years and each date order. Just the real dates from 1900 on were left alone as dates, and the rest were misfits.
- 100,000 small tables of quotes, separators and line ends. Each was guarded, written as CSV, and exported again as one cell of another region's table. All came back exactly.
- One argument changed at a time, on 200,000 rows that take 0.6 s. They took 1.2 s with 10,000 marks for a missing value, 2 s with 300 currency symbols, and 9 s with 100 languages. One row of a million cells took 0.2 s.
- Empty and ragged rows, more headers than rows, and the release of a caller that says `must not panic`. A card number stayed hidden when its rescue was logged, or printed in a list.

### Bug 1: a round price such as `500,-` becomes negative, with no warning
**Input.** Germany's profile, a `:numeric` column, and the cells below. It's the same with a notation that gives the German marks.

**Right answer.** A dash straight after the decimal mark is the everyday way to write "and no cents" in German, so `500,-` is 500. By rules 6 and 10 of NOTES.md, each cell either arrives as that amount or is a misfit. If the importer would take the dash for a minus, the value suffers, and SPEC.md calls for a guard.

| Cell | The amount written | What the program predicts | What it does |
|-|-|-|-|
| `500,-` | 500 | -500 | No guard, and no misfit |
| `500,- €` | 500 | -500 | No guard, and no misfit |
| `€ 1.200,-` | 1200 | -1200 | No guard, and no misfit |

So a price is taken off the sum in place of being added to it. The same goes for `500,-` under France's profile, and for the Swiss `Fr. 20.-` and `CHF 1'200.-` under a profile with those symbols and marks. `500,--` and `500,–` are misfits, and `500-` and `500,00-` are rightly -500.

README.md defines a cell's meaning by the model, so no claim is broken. What fails is its tested promise "that a cell's meaning is the value that you wrote out". No notation can say what the dash means.

### Bug 2: a Greek month in capitals can get no guard
**Input.** The United Kingdom's profile, with the Greek months as dates use them (`Ιανουαρίου` to `Δεκεμβρίου`) as its only `month_names`. The column is `:text`. The cell is `8 Μαΐου 2027`, put into capitals by `unicode.upper`, which spells `ΐ` as U+0399 U+0308 U+0301.

**Right answer.** It's predicted as 8 May 2027, and guarded, since importer/profile.stet says that "a name matches in any case". The other eleven months are, after `unicode.upper`.

**What the program did.** It predicted text, and gave no guard. It did the same for `8 ΜΑΪΟΥ 2027` and `8 ΜΑΡΤΙΟΥ 2027`, which drop the accent, as Greek capitals normally do. In a date column, each of the three is a misfit.

### For the owner to decide
These follow the rules as they're written, and add to the nine above.

10. **A first word that months share counts as January.** It's an abbreviation, and "a word that fits several months is the first of them". With Vietnamese months spelled out (`Tháng Một` to `Tháng Mười Hai`), a date column leaves `tháng 12 2027` (December 2027) alone as 12 January 2027. So the first review's bug has a twin that needs no digits in the names. With Catalan's `de gener` and so on, `3 de 2027` passes for 3 January 2027.
11. **The dot after a currency symbol can become a decimal point.** With `Rs` listed but not `Rs.`, a numeric column leaves `Rs.500` alone as 0.5, with no misfit. With both listed, it's 500.
12. **A general column ignores the notation, and can change an amount.** If my decimal mark is a point, then under Germany's profile `1,234` is left alone there, and arrives as 1.234. That's also the kind of any column that I forget to declare.

# Reviews
## 2027-01-08, at 6f9cd5d
One bug, which needs a caller's own profile. I found none under the four regions' profiles.

### What I tried
All of it went through a separate program that added the package as README.md says.
- README.md's three examples and the demo, and about 140 cells by hand: the edges of precision, range, dates and times, marks for missing values, backticks, and Swiss, Czech and Vietnamese profiles.
- 300,000 amounts and 300,000 dates, written from known values in every notation, for six profiles. Each was a misfit, or was predicted as its value, to 15 digits or to the second.
- 500,000 cells of troublesome pieces, in every kind of column. Each was restored exactly, had a rescue just when it was changed, and didn't go out starting with `=` or `＝`.
- Fourteen awkward cells of 20 MB, which took under 0.4 s each, and tables of a million rows of three cells, which took 0.5 to 3.4 s. The time grew in step with the rows.

I had no spreadsheet to compare the predictions with.

### Bug: a month and a year pass for a full date, if the months' names end in digits
**Input.** The United Kingdom's profile, with Vietnamese months as its only `month_names`: `tháng 1`, `tháng 2` and so on to `tháng 12`. importer/profile.stet allows those names. The column is `:date`, and the cells are below.

**Right answer.** Each cell is the whole name of a month with just a year or just a day, so it isn't a full date. By README.md's "Columns" and rule 11 of NOTES.md, it's guarded and is a misfit, as `December 2027` is with English months. Its prediction has the month that was written.

| Cell | Right prediction | What the program predicts | What it does |
|-|-|-|-|
| `tháng 12 2027` | 1 December 2027 | 2 January 2027 | No guard, and no misfit |
| `tháng 11/2027` | 1 November 2027 | 1 January 2027 | No guard, and no misfit |
| `tháng 10 2027` | 1 October 2027 | 10 February 2027 | No guard, and no misfit |
| `tháng 3 2027` | 1 March 2027 | 3 January 2027 | No guard, and no misfit |
| `15 tháng 12` | 15 December | 15 January 2002 | Guarded, with the wrong date in its rescue |

So the first four go out with no warning, as full dates in another month. `5 tháng 11 2027` is read rightly.

### For the owner to decide
README.md or NOTES.md names each of these gaps, and each could hurt a user. The profile is the United States', unless a line says otherwise.
1. **Some marks for a missing value are guarded,** though the ticket gives them no guard. In a numeric column, `#N/A`, `--` and `-nan` go out as `'#N/A`, `'--` and `'-nan`, each with a rescue, and so does `0` in a date column. An export with many of them buries its rescues as it used to bury its misfits. This is the open question in NOTES.md.
2. **A mark that's a value arrives as that value.** With `-999` listed, a numeric column gives it no rescue and no misfit, so it counts in sums. Likewise `9999-12-31` in a date column.
3. **A formula inside a cell gets no guard.** `a;=1+1` is left alone, and so is `=1+1` after `a` and a tab or a line end. It would run if the importer split the cell there, as a German one may with a file that uses commas.
4. **With no notation, an amount can be a thousand times too large.** Under Germany's profile, a numeric column leaves `-1.234` alone, as -1234, with no misfit. It's only guarded if the caller says that their decimal mark is a point.
5. **A numeric column can lose digits with no rescue.** `4.111111111111111E+15` arrives as 4111111111111110, and `-12345678901234.56` as -12345678901234.6.
6. **What the model takes for text gets no guard,** though a real spreadsheet may convert it. README.md names `００７` and `2027年1月8日`. The same goes for `9:30 AM 1/8/2027`, `13-5` and `10:`. None of this has been tried on a spreadsheet.
7. **A closing backtick stays where the importer hides the apostrophe.** `` =a ` `` goes out as ``` '=a `` ```, and arrives with two backticks. `restore` leaves both in a file that's saved from there, though README.md says that such an importer has "already taken the guard off".
8. **An impossible date can pass for one in the next month.** With Czech months, `31 červen 2027` (31 June) is left alone in a date column as 31 July 2027, since `červen` also starts `červenec`. That follows the rule in NOTES.md for a word that fits several months.
9. **A rescue's words show numbers of up to eleven digits.** That of `078051120` says "the number 78051120", so a log can hold a social security or phone number.

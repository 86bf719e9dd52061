# Notes
## Rules that must always hold
1. Nothing that I export runs as a formula under my profile. Under any profile, none of it starts with = or ＝, even behind invisible characters.
2. A guarded cell arrives as text, with every one of its characters.
3. Removing the guards gives me back exactly what I had, even if it already looked guarded.
4. The negative numbers in my numeric column are left alone, unless the importer can't hold them, or wouldn't read them as I meant them. Grouping an amount as my profile says makes no difference to that, whatever its sign, unless a group mark is stray.
5. Text that the importer would leave as it is gets no guard, unless it looks guarded.
6. A cell with no guard arrives as I wrote it, or as the number that I meant in a numeric column, or as the full date that I meant in a date column, in the one month that I wrote. Every full date there that would arrive so is left alone. Below the headers, each cell of those columns is exactly one of three things: empty or a missing value, a value that arrives as I meant it, or a reported misfit.
7. A header's cells fare as in a text column, and are never misfits.
8. I'm told the reason for every guard.
9. A rescue's words never show a predicted number of twelve or more digits, and a misfit's words never quote its cell.
10. A price whose digits end in the decimal mark, with a dash after them, never arrives as a negative number. The dot in 20 Fr.- belongs to the symbol, so that cell is left alone, as -20.

## Other rules
- Invisible characters in front of a formula don't make it safe, in any number or order. They are Unicode's white space, control characters and default-ignorable ones, such as a byte-order mark or a zero-width space. A lone +, - or @ is text, and so is a lone ＋, － or ＠.
- The full-width ＝ starts a formula wherever = does, and ＋, － and ＠ wherever @ does. They're never a number's sign, so －5 is a formula where signs start one, and text elsewhere.
- No currency symbol makes a number of a cell that starts with =, or with @ where signs start formulas.
- A number is rounded half away from zero. It overflows at 1E+308, and becomes 0 below 1E-307.
- Every digit that would be printed counts toward "a long number", even the zeros of 0.00000000001 and the exponent of 1.234567891E+25.
- An importer isn't trusted to keep a number's format, so 1,234, $5, 50% and 5E-30 are guarded outside a numeric column.
- A group mark counts wherever three or more digits follow it, and in exact Indian groups if the profile reads those. A mix such as 1,23,456,789 is no number. If a mark is out of place, as in -3.14159 under a decimal comma, the cell is guarded even in a numeric column.
- A currency symbol ends in a letter even if an accent or a vowel sign follows that letter, so रु.500 is guarded as Rs.500 is. A decimal comma after a symbol, as in kr,50, is a real one.
- Text that could be a number or a date is a number. A year of one or two digits is from 1930 to 2029, and 29 February with no year is a date.
- A mixed fraction such as 1 1/2 is guarded in every column. A truth value is left alone only in a general one, and only if it's written just as it would be shown: as the first of the profile's words for it, in capitals.
- The white space that an importer trims is ASCII's: spaces, tabs, line ends and form feeds. A no-break space stays in text.
- A run of digits is never split between a month's name and a number.
- A date that can be read with a month's whole name is read so, ahead of any abbreviation. Apart from that, a word that fits several months is predicted as the first of them that makes a date.
- Turkish's i, İ, ı and I all match each other, under every profile.
- A Greek letter's accent may be an acute, a grave or a circumflex, and doesn't count toward an abbreviation's three characters. A breathing or an iota subscript is no accent, so it has to match.
- A byte-order mark at the start of a cell counts as white space that every importer trims.
- White space around a full date is part of its format, as it is around an amount. An hour with AM or PM and no minutes, as in 2027-01-08 9 PM, is a time that a full date may have.
- Only a cell with no characters is empty, so one of white space alone is a misfit in a numeric or date column, unless it's a mark for a missing value.
- A missing value goes out as it was written, with no rescue, unless it would suffer. One that would, such as =NA() or FALSE, keeps its guard and its rescue. A mark such as -999 is left alone in a numeric column, and arrives as that number.
- Every cell of a header row is treated as text, even one past the last column that I declared.
- A cell that starts with an apostrophe is guarded under every profile, so that restoring needs no profile.

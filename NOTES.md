# Notes
## Rules that must always hold
1. Nothing that I export runs as a formula under my profile. Under any profile, none of it starts with = or ＝, even behind invisible characters.
2. A guarded cell arrives as text, with every one of its characters.
3. Removing the guards gives me back exactly what I had, even if it already looked guarded.
4. The negative numbers in my numeric column are left alone, unless the importer can't hold them, or wouldn't read them as I meant them. Grouping an amount as my profile says makes no difference to that, whatever its sign, unless a group mark is stray.
5. Text that the importer would leave as it is gets no guard, unless it looks guarded.
6. A cell with no guard arrives as I wrote it, or as the number that I meant in a numeric column, or as the full date that I meant in a date column, in the one month that I wrote. Every full date there that would arrive so is left alone. Below the headers, each cell of those columns is exactly one of three things: empty or a missing value, a value that arrives as I meant it, or a reported misfit.
7. A header's cells fare as in a text column, and are never misfits.
8. I'm told the reason for every guard.
9. A rescue's words never show a predicted number of twelve or more digits, and a misfit's words never quote its cell.
10. A price whose digits end in the decimal mark, with a dash after them, never arrives as a negative number. The dot in 20 Fr.- belongs to the symbol, so that cell is left alone, as -20.

## Other rules
- The full-width ＝ starts a formula wherever = does, and ＋, － and ＠ wherever @ does. They're never a number's sign, so －5 is a formula where signs start one, and text elsewhere. A lone +, -, @, ＋, － or ＠ is text.
- No currency symbol makes a number of a cell that starts with =, or with @ where signs start formulas.
- A number is rounded half away from zero. It overflows at 1E+308, and becomes 0 below 1E-307.
- If a number would suffer in several ways, its rescue names the first of these: overflow, a stray group mark, underflow, a rounded whole digit, a round price's dash, a symbol's dot, rounded decimals, leading zeros, its format, its width, and the white space around it.
- Every digit that would be printed counts toward "a long number", even the zeros of 0.00000000001 and the exponent of 1.234567891E+25.
- A group mark counts wherever three or more digits follow it, and in exact Indian groups if the profile reads those. A mix such as 1,23,456,789 is no number.
- A currency symbol ends in a letter even if an accent or a vowel sign follows that letter, so रु.500 is guarded as Rs.500 is. A decimal comma after a symbol, as in kr,50, is a real one.
- Text that could be a number or a date is a number. A year of one or two digits is from 1930 to 2029, and 29 February with no year is a date.
- The white space that an importer trims is ASCII's: spaces, tabs, line ends and form feeds. A no-break space stays in text. A byte-order mark at the start of a cell counts as white space that every importer trims.
- A run of digits is never split between a month's name and a number.
- A date that can be read with a month's whole name is read so, ahead of any abbreviation. Apart from that, a word that fits several months is predicted as the first of them that makes a date.
- Turkish's i, İ, ı and I all match each other, under every profile.
- A Greek letter's accent may be an acute, a grave or a circumflex, and doesn't count toward an abbreviation's three characters. A breathing or an iota subscript is no accent, so it has to match.
- White space around a full date is part of its format, as it is around an amount. An hour with AM or PM and no minutes, as in 2027-01-08 9 PM, is a time that a full date may have.
- Only a cell with no characters is empty, so one of white space alone is a misfit in a numeric or date column, unless it's a missing value.

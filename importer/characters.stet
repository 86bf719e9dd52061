// The kinds of character that numbers, dates and times have in common.

import unicode

pub fn has_only_digits(text: Str) -> Bool { text.bytes.all(byte => byte.is_digit()) }

// A gap is a space, or one of the no-break spaces that formatters put inside amounts and times.
pub fn is_gap(char: Char) -> Bool { char is ' ' | '\u{a0}' | '\u{202f}' }

pub fn trim_gaps(text: Str) -> Str { unicode.trim_where(text, is_gap) }

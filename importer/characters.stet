// The kinds of character that the importer's rules have in common.

import unicode

pub fn has_only_digits(text: Str) -> Bool { text.bytes.all(byte => byte.is_digit()) }

// A gap is a space, or one of the no-break spaces that formatters put inside amounts and times.
pub fn is_gap(char: Char) -> Bool { char is ' ' | '\u{a0}' | '\u{202f}' }

pub fn trim_gaps(text: Str) -> Str { unicode.trim_where(text, is_gap) }

// White space, a control, or one that takes no room, such as a byte-order mark or a direction mark.
fn is_invisible(char: Char) -> Bool {
  if char <= '~' { return char <= ' ' }
  char <= '\u{9f}' or char.is_space() or unicode.is_default_ignorable(char)
}

pub fn skip_invisible(text: Str) -> Str { unicode.split_prefix_where(text, is_invisible).1 }

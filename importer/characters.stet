// The kinds of character that the importer's rules have in common.

import unicode

pub fn has_only_digits(text: Str) -> Bool { text.bytes.all(byte => byte.is_digit()) }

// A combining character, such as an accent or a vowel sign, is part of the one before it.
pub fn is_combining(char: Char) -> Bool {
  unicode.category(char) is :nonspacing_mark | :spacing_mark | :enclosing_mark
}

pub fn ends_in_letter(text: Str) -> Bool {
  (base, _) = unicode.split_suffix_where(text, is_combining)
  not unicode.split_suffix_where(base, unicode.is_letter).1.is_empty()
}

// A gap is a space, or one of the no-break spaces that formatters put inside amounts and times.
pub fn is_gap(char: Char) -> Bool { char is ' ' | '\u{a0}' | '\u{202f}' }

pub fn is_date_punctuation(char: Char) -> Bool { is_gap(char) or char is '/' | '-' | '.' | ',' }

pub fn trim_gaps(text: Str) -> Str {
  claim any from in 0..=text.size - result.size {
    text.bytes[from..from + result.size] == result.bytes and every at in 0..text.size {
      from <= at < from + result.size or text[at] is ' ' | 128..=255
    }
  }

  (before, rest) = unicode.split_prefix_where(text, is_gap)
  (inner, _) = unicode.split_suffix_where(rest, is_gap)
  prove every byte in before.bytes { byte is ' ' | 128..=255 }
  inner
}

// White space, a control, or one that takes no room, such as a byte-order mark or a direction mark.
fn is_invisible(char: Char) -> Bool {
  if char <= '~' { return char <= ' ' }
  char <= '\u{9f}' or char.is_space() or unicode.is_default_ignorable(char)
}

pub fn skip_invisible(text: Str) -> Str {
  claim result.size <= text.size and result.bytes == text.bytes[text.size - result.size..]
  claim every at in 0..text.size - result.size { not '!' <= text[at] <= '~' }
  claim every at in 0..text.size - result.size {
    if utf8_whole(text, at) { is_unseen(utf8_point(text, at)) }
  }

  claim result.is_empty() or not is_unseen(utf8_point(result, 0))

  unicode.split_prefix_where(text, is_invisible).1
}

// What the claims mean by an invisible character. It's kept apart from `is_invisible`, to check it.
pub spec fn is_unseen(code: Int) -> Bool {
  is_control = code is 0..=0x1f | 0x7f..=0x9f
  is_space = code is 0x20 | 0xa0 | 0x1680 | 0x2000..=0x200a | 0x202f | 0x205f | 0x3000
  is_line_or_paragraph_end = code is 0x2028 | 0x2029
  is_byte_order_mark = code == 0xfeff
  is_control
    or is_space
    or is_line_or_paragraph_end
    or is_byte_order_mark
    or unicode.is_default_ignorable_spec(code)
}

// What the claims mean by a written number. It's kept apart from the parser, to check it.

import ./profile { Profile }

// Whether the text is that one number, with nothing around it but signs, brackets, units and
// spaces.
pub spec fn is_the_number_in(number: [u8], text: [u8], profile: Profile) -> Bool {
  is_bare_number(number) and is_around(text, number, profile)
}

// Digits with decimal and group marks, and then perhaps an E and an exponent.
pub spec fn is_bare_number(text: [u8]) -> Bool {
  end = mantissa_of(text).size
  (any at in 0..end { '0' <= text[at] <= '9' })
    and (every at in 0..end { is_digit_or_mark(text[at]) })
    and (end == text.size or is_exponent(text[end + 1..]))
}

pub spec fn mantissa_of(number: [u8]) -> [u8] {
  number[..number.find_where(byte => byte is 'e' | 'E') else number.size]
}

// The digits on each side of the decimal mark.
pub spec fn whole_digits_of(number: [u8], profile: Profile) -> [u8] {
  mantissa_of(number).cut(decimal_mark_of(profile)).0.filter(byte => '0' <= byte <= '9')
}

pub spec fn decimals_of(number: [u8], profile: Profile) -> [u8] {
  mantissa_of(number).cut(decimal_mark_of(profile)).1 else []
}

pub spec fn exponent_of(number: [u8]) -> Int {
  written = number[min(mantissa_of(number).size + 1, number.size)..]
  match written {
    ['-', ..] => -value_of_digits(written[1..], 10)
    ['+', ..] => value_of_digits(written[1..], 10)
    else => value_of_digits(written, 10)
  }
}

// Whether it ends in the decimal mark and a dash, and neither is the end of a currency symbol, as
// the dot of "20 Fr.-" is.
pub spec fn is_round_price(text: [u8], profile: Profile) -> Bool {
  text is [.., before_dash, '-']
    and before_dash == decimal_mark_of(profile)
    and every symbol in profile.currency_symbols {
      symbol.is_empty() or not (text.ends_with(symbol) or text[..text.size - 1].ends_with(symbol))
    }
}

spec fn decimal_mark_of(profile: Profile) -> u8 {
  if profile.decimal_mark is :point { '.' } else { ',' }
}

// Whether an importer that keeps this many significant digits would have only zeros to drop.
pub spec fn fit_in(digits: [u8], precision: Int) -> Bool {
  every first in 0..digits.size {
    every last in first + precision..digits.size { digits[first] == '0' or digits[last] == '0' }
  }
}

// The bytes over 127 stand for the no-break spaces and the curly apostrophe.
pub spec fn is_digit_or_mark(byte: u8) -> Bool {
  byte is '0'..='9' | '.' | ',' | ' ' | '\'' | 128..=255
}

pub spec fn is_exponent(text: [u8]) -> Bool {
  every at, byte in text { '0' <= byte <= '9' or (at == 0 and byte is '+' | '-') }
}

pub spec fn is_around(text: [u8], inner: [u8], profile: Profile) -> Bool {
  any from in 0..=text.size - inner.size { is_around_at(text, inner, from, profile) }
}

pub spec fn is_around_at(text: [u8], inner: [u8], from: Int, profile: Profile) -> Bool {
  0 <= from <= text.size - inner.size
    and text[from..from + inner.size] == inner
    and every at in 0..text.size {
      from <= at < from + inner.size or may_surround(text[at], profile)
    }
}

// Here the bytes over 127 stand for the no-break spaces and the byte-order mark.
spec fn may_surround(byte: u8, profile: Profile) -> Bool {
  byte is '+' | '-' | '(' | ')' | '%' | 0..=' ' | 128..=255
    or any symbol in profile.currency_symbols { symbol.bytes.has(byte) }
}

pub proof fn around_is_transitive(outer: [u8], middle: [u8], inner: [u8], profile: Profile) {
  claim if is_around(outer, middle, profile) and is_around(middle, inner, profile) {
    is_around(outer, inner, profile)
  }

  prove every first in 0..=outer.size {
    every second in 0..=middle.size {
      if is_around_at(outer, middle, first, profile)
          and is_around_at(middle, inner, second, profile) {
        is_around_at(outer, inner, first + second, profile)
      }
    }
  }
}

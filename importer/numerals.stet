// Recognizes the ways of writing a number that an importer accepts.

import ./profile { Profile }

const exponent_marks = ascii_set("eE")

// The parts of a written number. `whole` and `decimals` are the digits on each side of its mark.
pub data Numeral { is_negative: Bool, whole: Text, decimals: Text, exponent: Int }

pub fn parse_numeral(text: Str, profile: Profile) -> Numeral? {
  (is_negative, unsigned) = cut_sign(text)
  (mantissa, exponent) = unsigned.cut_in(exponent_marks)
  (whole, after_mark) = mantissa.cut(profile.decimal_mark.byte)
  decimals = after_mark else ""
  if whole.is_empty() and decimals.is_empty() { return none }
  if not has_only_digits(whole) or not has_only_digits(decimals) { return none }
  Numeral { is_negative, whole, decimals, exponent: try parse_exponent(exponent else "0") }
}

// Returns whether the sign is a minus, and what follows it.
fn cut_sign(text: Str) -> (Bool, Str) {
  if text.strip_prefix("-") is some(rest) { (true, rest) } else { (false, text.trim_prefix("+")) }
}

// An exponent that's clamped is still far outside an importer's range, so it has the same effect.
fn parse_exponent(text: Str) -> Int? {
  (is_negative, digits) = cut_sign(text)
  size: Int = try digits.bytes.parse_size_clamped()
  if is_negative { -size } else { size }
}

fn has_only_digits(text: Str) -> Bool { text.bytes.all(byte => byte.is_digit()) }

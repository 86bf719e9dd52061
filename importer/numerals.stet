// Recognizes the ways of writing a number that an importer accepts.

import unicode
import ./characters { has_only_digits, trim_gaps }
import ./profile { Profile }

const exponent_marks = ascii_set("eE")

pub type Exponent = Int where -(1 << 56) <= it <= 1 << 56  // A Size, with either sign.

// The parts of a written number.
pub data Numeral {
  is_negative: Bool,

  // The digits on each side of the decimal mark.
  whole: Text,
  decimals: Text,

  exponent: Exponent,
  is_percentage: Bool = false,

  // Whether a group mark stood where nobody would put one, as in 3.14159 under a decimal comma.
  has_stray_mark: Bool,
}

type Sign = plus | minus

pub fn parse_numeral(text: Str, profile: Profile) -> Numeral? {
  (sign, unsigned) = cut_sign(text)
  parse_unsigned(unsigned, sign, profile) else parse_amount(text, profile)
}

// Whether it's a whole number and a fraction, such as 1 1/2. A fraction alone is taken for a date.
pub fn is_mixed_fraction(text: Str) -> Bool {
  (whole, some(fraction)) = cut_sign(text).1.cut(' ') else return false
  (numerator, some(denominator)) = trim_gaps(fraction).cut('/') else return false
  [whole, numerator, denominator.trim_start_chars("0")].all(
    part => not part.is_empty() and has_only_digits(part)
  )
}

// An amount has at most one sign and one unit, and either may be outside the other: -$5 or $(5).
fn parse_amount(text: Str, profile: Profile) -> Numeral? {
  (outer_sign, with_unit) = cut_amount_sign(text, profile)
  (is_percentage, inner) = cut_unit(trim_gaps(with_unit), profile)
  (inner_sign, unsigned) = cut_amount_sign(trim_gaps(inner), profile)
  if outer_sign is not none and inner_sign is not none { return none }

  var numeral = try parse_unsigned(trim_gaps(unsigned), outer_sign else inner_sign, profile)
  numeral.is_percentage = is_percentage
  numeral
}

fn parse_unsigned(text: Str, sign: Sign?, profile: Profile) -> Numeral? {
  (mantissa, after_e) = text.cut_in(exponent_marks)
  (grouped, after_mark) = mantissa.cut(profile.decimal_mark.byte)
  exponent = if after_e is some(written) { try parse_exponent(written) } else { 0 }
  decimals = after_mark else ""
  if not has_only_digits(decimals) or (grouped.is_empty() and decimals.is_empty()) { return none }

  (whole, has_stray_mark) = try join_groups(grouped, profile)
  Numeral { is_negative: sign == :minus, whole, decimals, exponent, has_stray_mark }
}

// Returns the digits, and whether a mark was stray. Importers accept a mark wherever at least three
// digits follow it.
fn join_groups(grouped: Str, profile: Profile) -> (Text, Bool)? {
  if has_only_digits(grouped) { return (grouped, false) }
  if not has_only_digits(grouped.first_chars(1)) { return none }

  groups = unicode.split_where(grouped, char => profile.is_group_mark(char))
  var has_stray_mark = grouped.starts_with("0")
  for index, group in groups {
    if not has_only_digits(group) or (index > 0 and group.size < 3) { return none }
    if group.size > 3 { has_stray_mark = true }
  }

  (groups.join(""), has_stray_mark)
}

fn cut_sign(text: Str) -> (Sign?, Str) {
  if text.strip_prefix("-") is some(rest) { return (:minus, rest) }
  if text.strip_prefix("+") is some(rest) { return (:plus, rest) }
  (none, text)
}

fn cut_amount_sign(text: Str, profile: Profile) -> (Sign?, Str) {
  if profile.reads_accounting_negatives {
    if text.strip_prefix("(")?.strip_suffix(")") is some(rest) { return (:minus, rest) }
    if text.strip_suffix("-") is some(rest) { return (:minus, rest) }
  }

  cut_sign(text)
}

// Returns whether the unit is a percent sign, and the text without it.
fn cut_unit(text: Str, profile: Profile) -> (Bool, Str) {
  if strip_either_end(text, "%") is some(rest) { return (true, rest) }
  for symbol in profile.currency_symbols {
    if not symbol.is_empty() and strip_either_end(text, symbol) is some(rest) {
      return (false, rest)
    }
  }

  (false, text)
}

fn strip_either_end(text: Str, part: Str) -> Str? {
  text.strip_prefix(part) else text.strip_suffix(part)
}

// An exponent that's clamped is still far outside an importer's range, so it has the same effect.
fn parse_exponent(text: Str) -> Exponent? {
  (sign, digits) = cut_sign(text)
  size: Int = try digits.bytes.parse_size_clamped()
  if sign == :minus { -size } else { size }
}

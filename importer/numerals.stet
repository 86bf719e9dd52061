// Recognizes the ways of writing a number that an importer accepts.

part numeral_lemmas

import ./characters { ends_in_letter, has_only_digits, trim_gaps }
import ./profile { Profile }
import ./spelling {
  around_is_transitive, decimals_of, exponent_of, is_around, is_bare_number, is_digit_or_mark,
  is_exponent, is_round_price, is_the_number_in, whole_digits_of,
}

const exponent_letters = ascii_set("eE")

pub type Exponent = Int where -(1 << 56) <= it <= 1 << 56  // A Size, with either sign.

// The parts of a written number.
pub data Numeral {
  is_negative: Bool,

  // The digits on each side of the decimal mark.
  whole: Text,
  decimals: Text,

  exponent: Exponent,
  is_percentage: Bool,

  // Whether a group mark stood where nobody would put one, as in 3.14159 under a decimal comma.
  has_stray_group_mark: Bool,

  // Whether its minus stands where the decimals would, as in 500,- for 500 and no cents.
  has_dash_for_cents: Bool,

  // Whether its decimal point comes straight after its symbol's last letter, as in Rs.500.
  has_dot_after_letter: Bool,
}

// How many places the exponent and the percent sign move the decimal mark to the right.
pub fn Numeral.shift(self) -> Int {
  @exponent - (if @is_percentage { 2 } else { 0 })
}

// The digits that stand before the decimal mark both as written and in the value.
pub fn Numeral.digits_that_stay_whole(self) -> Str {
  @whole.first_bytes(@whole.size + min(@shift(), 0))
}

pub spec fn Numeral.is_written_in(self, text: [u8], profile: Profile) -> Bool {
  (not @is_percentage or text.has('%')) and any number: Str {
    is_the_number_in(number, text, profile) and @has_digits_of(number, profile)
  }
}

pub spec fn Numeral.has_digits_of(self, number: [u8], profile: Profile) -> Bool {
  @whole.bytes == whole_digits_of(number, profile)
    and @decimals.bytes == decimals_of(number, profile)
    and @exponent == exponent_of(number).clamp(-(1 << 56), 1 << 56)
}

type Sign = plus | minus | minus_at_the_end
type Unit = absent | percent | symbol_before(Str) | symbol_after(Str)

// What's learned from the sign and the unit, before the digits are read.
data Surroundings { sign: Sign?, is_percentage: Bool = false, has_dot_after_letter: Bool = false }

pub fn parse_numeral(text: Str, profile: Profile) -> Numeral? {
  claim if result is some(numeral) { numeral.is_written_in(text, profile) }
  claim if result is some(numeral) and is_round_price(text, profile) { numeral.has_dash_for_cents }

  (sign, unsigned) = cut_sign(text)
  parse_unsigned(unsigned, Surroundings { sign }, profile) else parse_amount(text, profile)
}

// Whether it's a whole number and a fraction, such as 1 1/2. A fraction alone is taken for a date.
pub fn is_mixed_fraction(text: Str) -> Bool {
  (whole, some(fraction)) = cut_sign(text).1.cut(' ') else return false
  (numerator, some(denominator)) = trim_gaps(fraction).cut('/') else return false
  [whole, numerator, denominator.trim_start_chars("0")].all(
    part => not part.is_empty() and has_only_digits(part)
  )
}

// An amount has at most one sign and one unit, and either may be outside the other: -$5 or $(5).
fn parse_amount(text: Str, profile: Profile) -> Numeral? {
  claim if result is some(numeral) { numeral.is_written_in(text, profile) }
  claim if result is some(numeral) and is_round_price(text, profile) { numeral.has_dash_for_cents }

  proof cuts_leave_the_number(text, profile)

  (outer_sign, with_unit) = cut_amount_sign(text, profile)
  (unit, inner) = cut_unit(trim_gaps(with_unit), profile)
  (inner_sign, unsigned) = cut_amount_sign(trim_gaps(inner), profile)
  if outer_sign is not none and inner_sign is not none { return none }

  around = Surroundings {
    sign: outer_sign else inner_sign,
    is_percentage: unit is :percent,
    has_dot_after_letter: inner.starts_with(".") and unit.has_letter_before(inner),
  }

  parse_unsigned(trim_gaps(unsigned), around, profile)
}

fn parse_unsigned(text: Str, around: Surroundings, profile: Profile) -> Numeral? {
  claim if result is some(numeral) {
    is_bare_number(text) and numeral.has_digits_of(text, profile)
  }

  // This is what `parse_amount` needs for a round price.
  claim if result is some(numeral) {
    text.bytes is [.., last]
      and last != '-'
      and if last == profile.decimal_mark.byte and around.sign == :minus_at_the_end {
        numeral.has_dash_for_cents
      }
  }

  (mantissa, after_e) = text.cut_in(exponent_letters)
  (grouped, after_decimal_mark) = mantissa.cut(profile.decimal_mark.byte)
  exponent = if after_e is some(written) { try parse_exponent(written) } else { 0 }
  decimals = after_decimal_mark else ""
  if not has_only_digits(decimals) or (grouped.is_empty() and decimals.is_empty()) { return none }

  (whole, has_stray_group_mark) = try join_groups(grouped, profile)
  Numeral {
    is_negative: around.sign is some(:minus | :minus_at_the_end),
    whole,
    decimals,
    exponent,
    is_percentage: around.is_percentage,
    has_stray_group_mark,
    has_dash_for_cents: around.sign == :minus_at_the_end
      and text.ends_with(profile.decimal_mark.symbol),
    has_dot_after_letter: around.has_dot_after_letter,
  }
}

// Returns the digits, and whether a group mark was stray. Importers accept one wherever at least
// three digits follow it. Indian groups have to be exact: one or two digits, then pairs, and then
// three.
fn join_groups(grouped: Str, profile: Profile) -> (Text, Bool)? {
  claim if result is not none {
    every byte in grouped.bytes { is_digit_or_mark(byte) }
  }

  claim if has_only_digits(grouped) { result is some((digits, false)) and digits == grouped }
  claim if result is not none and grouped.size > 0 { '0' <= grouped[0] <= '9' }
  claim if result is some((digits, _)) {
    digits.bytes == grouped.bytes.filter(byte => '0' <= byte <= '9')
  }

  if has_only_digits(grouped) { return (grouped, false) }
  if not has_only_digits(grouped.first_chars(1)) { return none }

  var digits = "", group_size = 0, has_stray_group_mark = grouped.starts_with("0")
  var fits_thousands = true, fits_indian = profile.reads_indian_grouping
  spec var done = grouped.bytes[..0]
  for char in grouped.chars {
    invariant done + _rest.bytes == grouped.bytes
    invariant every byte in done { is_digit_or_mark(byte) }
    invariant digits.bytes == done.filter(byte => '0' <= byte <= '9')

    spec encoded = utf8_of(Int(char))
    prove if char >= '\u{80}' {
      every byte in encoded { byte >= 128 }
    }

    spec done = done + encoded

    is_first_group = group_size == digits.size
    if char.is_digit() {
      digits.push_char(char)
      group_size += 1
      if group_size > 3 { has_stray_group_mark = true }
    } else if profile.is_group_mark(char) {
      fits_thousands = fits_thousands and (group_size >= 3 or is_first_group)
      fits_indian = fits_indian and (group_size == 2 or (group_size == 1 and is_first_group))
      if not fits_thousands and not fits_indian { return none }
      group_size = 0
    } else {
      return none
    }
  }

  fits = (fits_thousands and group_size >= 3) or (fits_indian and group_size == 3)
  if fits { (digits, has_stray_group_mark) } else { none }
}

fn cut_sign(text: Str) -> (Sign?, Str) {
  if text.strip_prefix("-") is some(rest) { return (:minus, rest) }
  if text.strip_prefix("+") is some(rest) { return (:plus, rest) }
  (none, text)
}

fn cut_amount_sign(text: Str, profile: Profile) -> (Sign?, Str) {
  claim is_around(text, result.1, profile)

  if profile.reads_accounting_negatives {
    if text.strip_prefix("(")?.strip_suffix(")") is some(rest) { return (:minus, rest) }
    if text.strip_suffix("-") is some(rest) { return (:minus_at_the_end, rest) }
  }

  cut_sign(text)
}

// Returns the unit, and the text without it.
fn cut_unit(text: Str, profile: Profile) -> (Unit, Str) {
  claim is_around(text, result.1, profile)
  claim if result.0 is :percent { text.has('%') }
  claim text.ends_with(result.1)
    or text.ends_with("%")
    or any symbol in profile.currency_symbols { not symbol.is_empty() and text.ends_with(symbol) }

  if (text.strip_prefix("%") else text.strip_suffix("%")) is some(rest) { return (:percent, rest) }

  // The longest symbol that fits is the unit, since $ also fits where R$ does.
  var longest: Str = ""
  for symbol in profile.currency_symbols {
    if symbol.size > longest.size and (text.starts_with(symbol) or text.ends_with(symbol)) {
      longest = symbol
    }
  }

  if longest.is_empty() { return (:absent, text) }
  if text.strip_prefix(longest) is some(rest) { return (:symbol_before(longest), rest) }
  (:symbol_after(longest), text.trim_suffix(longest))
}

// Whether a letter of the symbol comes straight before the number, as in Rs.500.
fn Unit.has_letter_before(self, number: Str) -> Bool {
  match self {
    :absent | :percent => false
    :symbol_before(symbol) => ends_in_letter(symbol)

    // Only a symbol that repeats the number can have such a letter, as x.5 does in .5x.5.
    :symbol_after(symbol) => symbol.strip_suffix(number) is some(start) and ends_in_letter(start)
  }
}

// An exponent that's clamped is still far outside an importer's range, so it has the same effect.
fn parse_exponent(text: Str) -> Exponent? {
  claim if result is not none { is_exponent(text) }

  (sign, digits) = cut_sign(text)
  size: Int = try digits.bytes.parse_size_clamped()
  if sign == :minus { -size } else { size }
}

// Works out which number an importer makes of a numeral, and what's lost on the way.

import ../harm { Harm }
import ./numerals { Numeral, parse_numeral }
import ./profile { Profile }
import ./spelling { fit_in }

// A spreadsheet's numbers run from 1E-307 to just under 1E+308.
const max_power = 307

// Beyond this power of ten, a value is spelled with an exponent and not with zeros.
const max_spelled_power = 24

// `value` is the number that the importer keeps, written with a point under every profile.
// `harm` is the worst that happens to it, or none if it's shown just as it was written.
pub data Number { value: Text, harm: Harm? }

// A number without its sign. The digits have no zero at either end, so zero has none, and the first
// of them stands for that `power` of ten.
data Magnitude { digits: Text, power: Int }

const zero = Magnitude { digits: "", power: 0 }

pub fn read_number(text: Str, profile: Profile) -> Number? {
  claim if parse_numeral(text, profile) is some(written)
      and written.exponent == 0
      and not written.has_stray_group_mark
      and not written.has_dash_for_cents
      and not written.has_dot_after_letter
      and written.whole.size <= min(profile.precision, max_power) {
    result is some(number)
      and ((number.harm?.keeps_number else true)
        or (number.harm == :underflowed
          and (written.is_percentage or written.decimals.size > max_power)))
  }

  claim if result is some(number) {
    parse_numeral(text, profile) is some(written)
      and if number.harm?.keeps_number else true {
        fit_in(written.digits_that_stay_whole(), profile.precision)
          and not written.has_stray_group_mark
          and not written.has_dash_for_cents
      }
  }

  claim if result is some(number)
      and number.harm is none
      and parse_numeral(text, profile) is some(written) {
    fit_in(written.whole.bytes + written.decimals.bytes, profile.precision)
      and written.whole.bytes is not ['0', _, ..]
  }

  numeral = try parse_numeral(text, profile)
  exact = magnitude_of(numeral)
  kept = exact.rounded(profile.precision)
  sign = if numeral.is_negative and kept != zero { "-" } else { "" }
  if kept.power > max_power { return Number { value: "{sign}inf", harm: :overflowed } }

  spelled = kept.spelled()
  value = sign + spelled

  // The order matters. Only the first harm that applies is kept, and it's the reason that a user
  // gets. A numeric column puts up with any that `keeps_number`, so those have to come last, or
  // 007,- would go unguarded there.
  harm: Harm? = if harm_to_value(numeral, exact, kept, profile) is some(serious) {
    serious
  } else if kept != exact {
    :decimals_rounded
  } else if numeral.whole.size > 1 and numeral.whole.starts_with("0") {
    :zeros_dropped
  } else if not is_plain(text, profile) or value.replace(".", profile.decimal_mark.symbol) != text {
    :reformatted
  } else if spelled.size > profile.shown_width {
    :shortened
  } else {
    none
  }

  Number { value, harm }
}

// Returns the worst harm, short of overflow, that makes it another number than was written.
fn harm_to_value(numeral: Numeral, exact: Magnitude, kept: Magnitude, profile: Profile) -> Harm? {
  claim if result is some(harm) { not harm.keeps_number }

  if numeral.has_stray_group_mark {
    :mark_misread
  } else if kept == zero and exact != zero {
    :underflowed
  } else if numeral.digits_that_stay_whole().trim_chars("0").size > profile.precision {
    :rounded
  } else if numeral.has_dash_for_cents {
    :dash_misread
  } else if numeral.has_dot_after_letter {
    :dot_misread
  } else {
    none
  }
}

// An importer has its own format for anything else, even an exponent that's written as in `value`.
fn is_plain(text: Str, profile: Profile) -> Bool {
  text.trim_prefix("-").bytes.all(byte => byte.is_digit() or byte == profile.decimal_mark.byte)
}

fn magnitude_of(numeral: Numeral) -> Magnitude {
  claim result.power <= max(numeral.whole.size - 1 + numeral.exponent, 0)
  claim fit_in(numeral.whole.bytes + numeral.decimals.bytes, result.digits.size)

  written = numeral.whole + numeral.decimals
  significant = written.trim_start_chars("0")
  if significant.is_empty() { return zero }
  Magnitude {
    digits: significant.trim_end_chars("0"),
    power: significant.size - 1 - numeral.decimals.size + numeral.shift(),
  }
}

// Rounds a half away from zero.
fn Magnitude.rounded(self, precision: Size) -> Magnitude {
  require @power < Int.max_value()

  claim result.power <= max(@power + 1, 0)
  claim if result == self and precision > 0 { @digits.size <= precision }

  if @power < -max_power { return zero }
  next = @digits.get(precision) else return self
  head = @digits.first_bytes(precision)
  if next < '5' {
    return Magnitude { digits: head.trim_end_chars("0"), power: @power }
  }

  // Nines at the end turn to zeros, and carry into the digit before them.
  stem = head.trim_end_chars("9")
  last = stem.bytes.last() else return Magnitude { digits: "1", power: @power + 1 }
  Magnitude { digits: "{stem.first_bytes(stem.size - 1)}{Int(last) - '0' + 1}", power: @power }
}

fn Magnitude.spelled(self) -> Text {
  if @digits.is_empty() {
    "0"
  } else if @power > max_spelled_power {
    "{with_point(@digits, 1)}E+{@power}"
  } else if @power < -max_spelled_power {
    "{with_point(@digits, 1)}E{@power}"
  } else if @power < 0 {
    "0.{"0".repeat(-@power - 1)}{@digits}"
  } else {
    with_point(@digits, @power + 1)
  }
}

fn with_point(digits: Str, whole_size: Size) -> Text {
  if digits.size <= whole_size { return digits.pad_end(whole_size, '0') }
  "{digits.first_bytes(whole_size)}.{digits.last_bytes(digits.size - whole_size)}"
}

// Writes numbers in every way that an importer accepts, and works out what should become of them by
// exact arithmetic. None of the package's own helpers is used for that.

import big { Nat }
import safecells { Column, Profile, guard, predict }
import ./helpers { american, british, french, german }

// A run is one to eight of a digit. These digits decide how a number is rounded.
data Run { digit: Digit, length: Length }
type Digit = Int where it is 0 | 1 | 4 | 5 | 9
type Length = Int where 1 <= it <= 8
type Runs = List<Run> where it.size <= 4

type Exponent = Int where -25 <= it <= 25 or 295 <= it <= 325 or -325 <= it <= -295
type Precision = Int where 1 <= it <= 17

table Form         | before: Str | after: Str | is_negative: Bool | shift: Int {
  plain            | ""          | ""         | false             | 0
  minus            | "-"         | ""         | true              | 0
  plus             | "+"         | ""         | false             | 0
  padded           | " -"        | "\t"       | true              | 0
  percentage       | "-"         | "%"        | true              | -2
  dollars          | "-$"        | ""         | true              | 0
  euros            | ""          | "\u{a0}€"  | false             | 0
  brackets         | "("         | ")"        | true              | 0
  minus_at_the_end | ""          | "-"        | true              | 0
}

table Marks     | group: Str | profile: Profile {
  ungrouped     | ""         | british
  commas        | ","        | american
  points        | "."        | german
  spaces        | "\u{202f}" | french
  indian_commas | ","        | Profile { ..british, reads_indian_grouping: true }
}

// Values are counted in units of 1E-400, so that they're all whole.
const places = 400

fn ten_to(power: Int) -> Nat { Nat.from_u64(10).pow(power) }

fn units(whole: Str, decimals: Str, exponent: Int) -> Nat {
  digits = Nat.parse_decimal("0{whole}{decimals}") else panic("those aren't digits")
  digits.mul(ten_to(places + exponent - decimals.size))
}

fn units_of_value(unsigned: Str) -> Nat {
  (mantissa, exponent) = unsigned.cut('E')
  (whole, decimals) = mantissa.cut('.')
  units(whole, decimals else "", (exponent else "0").to_int() else panic("that's no exponent"))
}

fn divided(number: Nat, power: Int) -> Nat {
  (number.div_rem(ten_to(power)) else panic("a power of ten isn't zero")).quotient
}

fn rounded(number: Nat, precision: Int) -> Nat {
  dropped = number.decimal().size - precision
  if dropped <= 0 { return number }
  half = Nat.from_u64(5).mul(ten_to(dropped - 1))
  divided(number.add(half), dropped).mul(ten_to(dropped))
}

fn grouped(digits: Str, marks: Marks, last_size: Int = 3) -> Text {
  if digits.size <= last_size or digits.starts_with("0") { return digits }
  at = digits.size - last_size
  grouped(digits[..at], marks, if marks is :indian_commas { 2 } else { 3 })
    + marks.group
    + digits[at..]
}

fn digits_of(runs: [Run]) -> Text { runs.map(run => "{run.digit}".repeat(run.length)).join("") }

fn expect_its_number(
  whole: Str,
  decimals: Str,
  exponent: Int?,
  form: Form,
  marks: Marks,
  precision: Precision,
) {
  profile = Profile { ..marks.profile, precision, shown_width: 30 }
  var written = grouped(if whole == "" and decimals == "" { "0" } else { whole }, marks)
  if decimals != "" { written += profile.decimal_mark.symbol + decimals }
  if exponent is some(power) { written += "E{if power < 0 { "" } else { "+" }}{power}" }
  cell = form.before + written + form.after

  exact = units(whole, decimals, (exponent else 0) + form.shift)
  is_too_small = exact.compare(ten_to(places - 307)) < 0
  kept = if is_too_small { Nat.zero() } else { rounded(exact, precision) }
  is_too_large = kept.compare(ten_to(places + 308)) >= 0

  :number(number) = predict(cell, profile) else panic("{cell} wasn't read as a number")
  unsigned = number.value.trim_prefix("-")
  expect (unsigned != number.value) == (form.is_negative and not kept.is_zero())
  expect if is_too_large { unsigned == "inf" } else { units_of_value(unsigned) == kept }

  // It's enough to keep either whole part: the one that's written, or the value's.
  whole_parts = [units(whole, "", 0), divided(exact, places)]
  keeps_whole_part = not is_too_large and whole_parts.any(part => rounded(part, precision) == part)
  is_shown_as_written = kept == exact
    and exponent is none
    and number.value.replace(".", profile.decimal_mark.symbol) == cell
    and unsigned.size <= profile.shown_width

  for column in Column.all {
    is_safe = match column {
      :general => is_shown_as_written
      :text | :date => false
      :numeric => keeps_whole_part and (exact.is_zero() or not is_too_small)
    }

    expect (cell, column, guard(cell, profile, column).text == cell) == (cell, column, is_safe)
  }

  // Every digit that would be printed counts, even a zero or one in the exponent.
  is_long = number.value.bytes.count(byte => '0' <= byte <= '9') >= 12
  words = if is_long { "a long number" } else { "the number {number.value}" }
  expect guard(cell, profile, :text).rescue is some(rescue)
    and "{rescue}" == "would be read as {words}, and {rescue.harm.consequence}"
    and "{rescue.reading}" == "the number {number.value}"

  // Whatever the rules are, a number with no guard is right to within its last digit that's kept.
  if Column.all.any(column => guard(cell, profile, column).text == cell) {
    room = divided(exact, precision - 1)
    expect kept.compare(exact.add(room)) <= 0 and exact.compare(kept.add(room)) <= 0
    expect kept.is_zero() == exact.is_zero()
  }

  // Nor is an amount that's written in full ever out by a whole unit.
  if exponent is none and guard(cell, profile, :numeric).text == cell {
    one = ten_to(places)
    expect kept.compare(exact.add(one)) < 0 and exact.compare(kept.add(one)) < 0
  }
}

test "any amount becomes its number, or is guarded" (
  whole: Runs,
  decimals: Runs,
  exponent: Exponent?,
  marks: Marks,
  precision: Precision,
) {
  set_time_limit(120s)
  for form in Form.all {
    expect_its_number(digits_of(whole), digits_of(decimals), exponent, form, marks, precision)
  }
}

test "so does every number of four digits, wherever its point is" {
  set_time_limit(120s)
  exponent = each(-311, -2, -1, 0, 1, 2, 305)
  form = each(Form.minus, :percentage)
  for picks in 0..256 {
    digits = [64, 16, 4, 1].map(place => ["0", "4", "5", "9"][picks / place % 4]).join("")
    for point in 0..=4 {
      expect_its_number(digits[..point], digits[point..], exponent, form, :commas, 2)
    }
  }
}

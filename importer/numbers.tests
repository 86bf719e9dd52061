import ../tests/helpers { usual }

fn value_and_harm(text: Str, profile: Profile = usual) -> (Text, Harm?) {
  number = read_number(text, profile) else panic("it wasn't read as a number")
  (number.value, number.harm)
}

test "a plain number is shown as it was written" {
  text = each("0", "7", "-7", "1200", "0.5", "-12.25", "0.001", "99999999999", "-1234567.891")
  expect value_and_harm(text) == (text, none)
}

expect value_and_harm("00501") == ("501", :zeros_dropped)
expect value_and_harm("-00.5") == ("-0.5", :zeros_dropped)
expect value_and_harm("000") == ("0", :zeros_dropped)

expect value_and_harm("1.10") == ("1.1", :reformatted)
expect value_and_harm("+4420794600") == ("4420794600", :reformatted)
expect value_and_harm(".5") == ("0.5", :reformatted)
expect value_and_harm("5.") == ("5", :reformatted)
expect value_and_harm("-0") == ("0", :reformatted)
expect value_and_harm("2310009E13") == ("23100090000000000000", :reformatted)
expect value_and_harm("25e-3") == ("0.025", :reformatted)
expect value_and_harm("0e999") == ("0", :reformatted)

expect value_and_harm("123456789012") == ("123456789012", :shortened)

expect value_and_harm("123456789012", Profile { ..usual, shown_width: 12 })
  == ("123456789012", none)

test "digits beyond the precision are rounded" {
  expect value_and_harm("123456789012345") == ("123456789012345", :shortened)
  expect value_and_harm("1234567890123450") == ("1234567890123450", :shortened)
  expect value_and_harm("1234567890123454") == ("1234567890123450", :rounded)
  expect value_and_harm("1234567890123455") == ("1234567890123460", :rounded)
  expect value_and_harm("-9999999999999999") == ("-10000000000000000", :rounded)
  expect value_and_harm("0.30000000000000004") == ("0.3", :decimals_rounded)
  expect value_and_harm("1.2996", Profile { ..usual, precision: 4 }) == ("1.3", :decimals_rounded)
}

test "a number may be too large or too small to keep" {
  expect value_and_harm("9.9e307") == ("9.9E+307", :reformatted)
  expect value_and_harm("1e-307") == ("1E-307", :reformatted)
  expect value_and_harm(each("1e308", "9.9999999999999999e307")) == ("inf", :overflowed)
  expect value_and_harm("-1e99999999999999999999999") == ("-inf", :overflowed)
  expect value_and_harm(each("1e-308", "-1e-99999999999999999999999")) == ("0", :underflowed)
}

test "a number that would suffer in two ways has the worse harm" {
  profile = Profile { ..usual, precision: 3, shown_width: 2, currency_symbols: ["Rs"] }
  (text, harm) = each<(Text, Harm)>(
    ("0,125e400", :overflowed),     // It has a stray group mark too.
    ("0,125e-400", :mark_misread),  // It underflows too.
    ("1234,567", :mark_misread),    // It's rounded too.
    ("1234e-400", :underflowed),    // It has too many digits too.
    ("Rs.5e-400", :underflowed),    // Its dot is misread too.
    ("1234.-", :rounded),           // Its dash is misread too.
    ("007.-", :dash_misread),       // It has leading zeros too.
    ("Rs.1234", :dot_misread),      // Its decimals are rounded too.
    ("01.234", :decimals_rounded),  // It has a leading zero too.
    ("01.0", :zeros_dropped),       // It's reformatted too.
    ("+123", :reformatted),         // It's too long to show too.
  )
  expect value_and_harm(text, profile).1 == harm
}

test "only the profile's mark starts the decimals" {
  comma = Profile { ..usual, decimal_mark: :comma }
  expect value_and_harm("-1,5", comma) == ("-1.5", none)
  expect read_number("1.5", comma) is none and read_number("1,5", usual) is none
}

test "what only resembles a number isn't one" {
  text = each("", ".", "-", "-.", "e5", "1e", "1e+", "1e1.5", "--1", "-+1", "1.2.3", "0x1F", "NaN")
  expect read_number(text, usual) is none
}

test "a number that fits keeps its value" (whole: i32, decimals: u16, exponent: i8) {
  text = "{whole}.{decimals}e{exponent}"
  expect value_and_harm(text).0.to_float() == text.to_float()
}

test "rounding agrees with integer arithmetic" (number: u32) {
  precision = each(1..=10)
  step = Int(10).pow(max("{number}".size - precision, 0))
  expected = (Int(number) + step / 2) / step * step
  (value, harm) = value_and_harm("{number}", Profile { ..usual, precision })
  expect value == "{expected}" and (harm == :rounded) == (expected != number)
}

test "thousands are grouped by the profile's mark" {
  comma = Profile { ..usual, decimal_mark: :comma }
  spaced = Profile { ..comma, group_mark: :space }
  swiss = Profile { ..usual, group_mark: :apostrophe }
  expect value_and_harm("-1,234,567.5") == ("-1234567.5", :reformatted)
  expect value_and_harm("1.234", comma) == ("1234", :reformatted)
  expect value_and_harm("1{each(" ", "\u{a0}", "\u{202f}")}234,5", spaced)
    == ("1234.5", :reformatted)
  expect value_and_harm(each("1'234", "1’234"), swiss) == ("1234", :reformatted)
  expect read_number("1,234", Profile { ..usual, group_mark: :ungrouped }) is none
  expect read_number(each(",234", "1,", "1,,234", "1,23", "1 234", "1.234,567"), usual) is none
}

test "Indian groups have digits at both ends, and stand before the decimal mark" {
  text = each(",23,456", "1,23,", "1,23,456,", "1,2a,456", "0.1,23,456", "1e1,23,456")
  expect read_number(text, Profile { ..usual, reads_indian_grouping: true }) is none
}

test "a foreign decimal mark can pass for a group mark" {
  comma = Profile { ..usual, decimal_mark: :comma }
  expect value_and_harm("-3.14159", comma) == ("-314159", :mark_misread)
  expect value_and_harm("0.125", comma) == ("125", :mark_misread)
  expect value_and_harm("1234,567") == ("1234567", :mark_misread)
}

test "an amount has at most one sign and one unit" {
  negative = each("-$5", "$-5", "($5.00)", "$(5)", "(5)", "5-", "-5\u{a0}€", "- 5", "-500%")
  expect value_and_harm(negative) == ("-5", :reformatted)
  expect read_number(each("-(5)", "-5-", "$5%", "$5$", "$", "%", "()", "(5", "5 kr"), usual) is none
}

test "a gap may stand between any two parts of an amount" {
  expect value_and_harm(each("- $5", "$ -5", "$- 5", "-$ 5", "( $ 5 )", "5 € -"))
    == ("-5", :reformatted)
}

test "a value is spelled with zeros up to a power of 24" {
  expect value_and_harm("1e24").0 == "1{"0".repeat(24)}" and value_and_harm("1e25").0 == "1E+25"
  expect value_and_harm("1e-24").0 == "0.{"0".repeat(23)}1" and value_and_harm("1e-25").0 == "1E-25"
}

expect value_and_harm("12.5%") == ("0.125", :reformatted)

expect value_and_harm("5 kr", Profile { ..usual, currency_symbols: ["", "kr"] })
  == ("5", :reformatted)

expect read_number(each("(5)", "5-"), Profile { ..usual, reads_accounting_negatives: false })
  is none

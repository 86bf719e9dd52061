// Tries prices as people write them, whose dashes and dots an importer takes for something else.

import safecells { Column, Profile, guard, predict }
import ./helpers { british, expect_guarded, expect_left_alone, french, german, outcome }

const swiss = Profile {
  ..german,
  decimal_mark: :point,
  group_mark: :apostrophe,
  currency_symbols: ["Fr.", "CHF"],
}

const with_rupees = Profile { ..british, currency_symbols: ["Rs", "$"] }

const for_its_dash = "its dash would be taken for a minus"
const for_its_dot = "the dot after its currency symbol would be taken for a decimal point"

test "a round price is guarded for its dash" {
  (cell, profile, value) = each(
    ("500,-", german, "-500"),
    ("500,- €", german, "-500"),
    ("500, -", german, "-500"),
    ("€ 1.200,-", german, "-1200"),
    ("0,-", german, "0"),
    ("Fr. 20.-", swiss, "-20"),
    ("CHF 1'200.-", swiss, "-1200"),
  )
  expect_guarded(cell, profile, each(Column.all), "the number {value}", for_its_dash)
}

test "any other minus is a real one" {
  refund = each("500-", "500,00-", "-500,", "(500,)", "5,E2-")
  expect_left_alone(refund, german, :numeric, "the number -500")
  expect_left_alone("500,", german, :numeric, "the number 500")
  expect_left_alone("CHF 1'200.50", swiss, :numeric, "the number 1200.5")
  expect_left_alone(each("Fr.-20", "20 Fr.-"), swiss, :numeric, "the number -20")
}

test "a round price that stays text is a misfit with no guard" {
  expect outcome("500,--", german, :numeric) == :unguarded_misfit
  expect outcome("500,-", Profile { ..german, reads_accounting_negatives: false }, :numeric)
    == :unguarded_misfit
}

test "only a number that can't be held, or has a stray mark, has a worse harm than its dash" {
  expect guard("{"9".repeat(400)},-", german).rescue?.harm == :overflowed
  expect guard("1234.567,-", german).rescue?.harm == :mark_misread
  expect guard("1234567890123456,-", german).rescue?.harm == :rounded

  (column, imprecise) = (each(Column.all), Profile { ..german, precision: 2 })
  expect_guarded(each("007,-", " 7,- "), german, column, "the number -7", for_its_dash)
  expect_guarded("126,-%", imprecise, column, "the number -1.3", for_its_dash)
}

test "an amount is guarded for the dot after its symbol's last letter" {
  (cell, profile, value) = each(
    ("Rs.500", with_rupees, "0.5"),
    (" +Rs.50 ", with_rupees, "0.5"),
    ("-Rs.500", with_rupees, "-0.5"),
    ("(Rs.500)", with_rupees, "-0.5"),
    ("Rs.500-", with_rupees, "-0.5"),
    ("Rs.126", Profile { ..with_rupees, precision: 2 }, "0.13"),
    (".5x.5", Profile { ..with_rupees, currency_symbols: ["x.5"] }, "0.5"),
  )
  expect_guarded(cell, profile, each(Column.all), "the number {value}", for_its_dot)
}

test "any other decimal mark is a real one" {
  half = each("Rs 0.5", "Rs0.5", "Rs .5", "Rs+.5", ".5Rs", "$.50")
  expect_left_alone(half, with_rupees, :numeric, "the number 0.5")

  (cell, profile, value) = each(
    ("Rs500", with_rupees, "500"),
    ("Rs.500", Profile { ..with_rupees, currency_symbols: ["Rs", "$", "Rs."] }, "500"),
    ("R$.50", Profile { ..with_rupees, currency_symbols: ["R", "R$"] }, "0.5"),
    ("Rs,50", Profile { ..with_rupees, decimal_mark: :comma }, "0.5"),
  )
  expect_left_alone(cell, profile, :numeric, "the number {value}")
}

test "a dot after a symbol does no harm if the cell stays text, or a sign comes between" {
  profile = Profile { ..british, currency_symbols: ["Rs"] }
  expect outcome(each("Rs. 500", "Rs.1,500", "Rs.500%"), profile, :numeric) == :unguarded_misfit
  expect_left_alone("Rs-.500", profile, :numeric, "the number -0.5")
}

test "a number that can't be held has a worse harm than its dot" {
  expect guard("Rs.5e400", with_rupees).rescue?.harm == :overflowed
  expect guard("Rs.5e-400", with_rupees).rescue?.harm == :underflowed
}

// The rest start from a price and write it out, so they know what was meant without the package.

fn expect_its_value_or_a_misfit(cell: Str, profile: Profile, value: Str) {
  safe = guard(cell, profile, :numeric)
  expect (cell, "{predict(safe.text, profile)}")
    == (cell, if safe.is_misfit { "text" } else { "the number {value}" })
}

test "a price with a dash for its cents arrives as that price, or is a misfit" (price: u32) {
  for (region, group) in [(german, "."), (french, "\u{202f}"), (swiss, "'")] {
    mark = region.decimal_mark.symbol
    for reads_accounting_negatives in [true, false] {
      profile = Profile { ..region, reads_accounting_negatives }
      for whole in ["{price}", Int(price).with_commas().replace(",", group)] {
        for gap in ["", " ", "\u{a0}"] {
          for unit in profile.currency_symbols + [""] {
            for parts in [[unit, whole + mark, "-"], [whole + mark, "-", unit]] {
              expect_its_value_or_a_misfit(parts.join(gap), profile, "{price}")
            }

            expect_its_value_or_a_misfit([whole + mark, unit, "-"].join(gap), profile, "{price}")
          }
        }
      }
    }
  }
}

// The last letter of some of these is followed by a vowel sign or an accent.
const shortened_symbols: List<Text> = [
  "R",
  "Rs",
  "Fr",
  "kr",
  "zł",
  "Kč",
  "Kc\u{30c}",
  "руб",
  "Δρχ",
  "د.إ",
  "रु",
  "ரூ",
]

test "a price whose symbol is written with a dot arrives as that price, or is a misfit" (
  price: u32,
) {
  for symbol in shortened_symbols {
    listings: List<List<Text>> = [[symbol], ["{symbol}."], [symbol, "{symbol}."]]
    for currency_symbols in listings {
      profile = Profile { ..with_rupees, currency_symbols }
      for gap in ["", " "] {
        cell = "{symbol}.{gap}{price}"
        expect_its_value_or_a_misfit(cell, profile, "{price}")
        for refund in ["-{cell}", "- {cell}", "({cell})", "{cell}-"] {
          expect_its_value_or_a_misfit(refund, profile, "{-Int(price)}")
        }
      }
    }
  }
}

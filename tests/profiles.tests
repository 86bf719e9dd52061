// Tries profiles that a caller writes, whose names and symbols aren't those of the four regions.

import safecells { Column, Profile, guard, predict, restore }
import unicode
import ./helpers { british, columns_that_guard, french, greek, languages, usual }

// Turkish pairs i with İ, and ı with I.
fn in_every_case(word: Str) -> List<Text> {
  [
    word,
    unicode.upper(word),
    unicode.lower(word),
    unicode.upper(word.replace("i", "İ")),
    unicode.lower(word.replace("I", "ı")),
  ]
}

test "every name and word of a profile is recognized, in any case" {
  names = each(languages)
  for index, name in names {
    for written in in_every_case(name) {
      for cell in ["15 {written} 2027", "15-{written}-27", "{written} 15, 2027", "15{written}"] {
        expect predict(cell, Profile { ..british, month_names: [names] }) is :date(date)
          and date.month == index + 1
          and date.day == 15
      }

      expect predict(written, Profile { ..british, true_words: [name] }) == :boolean(true)
      expect predict(written, Profile { ..british, false_words: [name] }) == :boolean(false)
      expect predict(written, Profile { ..british, error_words: [name] }) == :error_value
    }
  }
}

expect predict("yanlış", Profile { ..usual, false_words: ["YANLIŞ"] }) == :boolean(false)

// The acute, the grave, the circumflex and the diaeresis.
const greek_accents: List<Text> = ["\u{301}", "\u{300}", "\u{342}", "\u{308}"]

test "every Greek letter matches itself with any accents or none" {
  (first, last) = each((0x370, 0x3ff), (0x1f00, 0x1fff))
  for code in first..=last {
    letter = Char.of(u32(code)) else continue
    if not unicode.is_letter(letter) or unicode.script(letter) is not :greek { continue }
    var bare = unicode.nfd("{letter}")
    for accent in greek_accents { bare = bare.replace(accent, "") }

    composed: List<Text> = ["{letter}", unicode.nfc(bare), "{letter}\u{344}"]
    decomposed: List<Text> = [unicode.nfd("{letter}"), bare, "{bare}\u{308}\u{301}"]
    for listed in composed { expect_matches(listed, composed) }
    for listed in decomposed { expect_matches(listed, decomposed) }
  }
}

fn expect_matches(listed: Str, spellings: [Text]) {
  var profile = Profile { ..british, true_words: ["Τ{listed}"], error_words: ["#{listed}!"] }
  profile.month_names[0][2] = "Μ{listed}ρτίου"
  for written in spellings + spellings.map(unicode.lower_simple) {
    expect (listed, written, predict("τ{written}", profile)) == (listed, written, :boolean(true))
    expect predict("#{written}!", profile) == :error_value
    expect not guard("8 μ{written}ρ 2027", profile, :date).is_misfit
  }
}

test "a Greek month is recognized in capitals, which drop their accents" {
  profile = Profile { ..british, month_names: [greek] }
  (cell, date) = each(
    ("8 Μαρτίου 2027", "8 March 2027"),
    ("8 ΜΑΡΤΙΟΥ 2027", "8 March 2027"),
    ("8 ΜΑΪΟΥ 2027", "8 May 2027"),
    ("8 ΜΑ\u{399}\u{308}\u{301}ΟΥ 2027", "8 May 2027"),
  )
  expect "{predict(cell, profile)}" == "the date {date}"
  expect guard(cell, profile, :text).text == "'{cell}" and restore("'{cell}") == cell
  safe = guard(cell, profile, :date)
  expect safe.text == cell and not safe.is_misfit and restore(safe.text) == cell
}

test "a Greek truth word is recognized with an accent that the profile left out" {
  safe = guard("αληθής", Profile { ..british, true_words: ["ΑΛΗΘΗΣ"] })
  expect safe.rescue?.reading == :boolean(true) and restore(safe.text) == "αληθής"
}

test "a Greek accent doesn't make two letters an abbreviation" {
  profile = Profile { ..british, month_names: [greek] }
  expect predict(each("8 Μα 2027", "8 Μά 2027", "8 Μα\u{301} 2027"), profile) is :text(_)
}

test "other accents count, and so does a Greek breathing" {
  cell = each("5 AOUT 2027", "5 fevrier 2027", "5 fe\u{301}vrier 2027", "5 ma\u{301}rs 2027")
  expect predict(cell, french) == :text(cell)
  expect guard(cell, french, :text).text == cell and restore(cell) == cell
  expect predict("ἀληθής", Profile { ..british, true_words: ["ΑΛΗΘΗΣ"] }) is :text(_)
}

const symbols: List<Text> = ["$", "R$", "US$", "$U", "R", "Rs", "Rs.", "kr", "kr.", "€"]

test "an amount is read with its symbol, whatever other symbols are listed" {
  (symbol, other) = (each(symbols), each(symbols))
  profile = Profile { ..british, currency_symbols: each([symbol, other], [other, symbol]) }
  for cell in ["-{symbol}12", "-{symbol} 12", "{symbol} -12", "-12{symbol}", "(12 {symbol})"] {
    expect predict(cell, profile) is :number(number) and number.value == "-12"
  }
}

test "a currency symbol isn't hidden by a shorter one" {
  profile = Profile { ..usual, currency_symbols: usual.currency_symbols + ["R$"] }
  expect columns_that_guard(each("007 R$", "-5 R$"), profile) == [:general, :text, :date]
}

test "no currency symbol makes a number of a formula" {
  symbol = each("=", "@", "＝", "＋", "－", "＠")
  expect columns_that_guard("{symbol}5", Profile { ..usual, currency_symbols: [symbol] })
    == Column.all
}

// Tries profiles that a caller writes, whose names and symbols aren't those of the four regions.

import safecells { Profile, guard, predict }
import unicode
import ./months { languages, last_days }

const british = Profile.united_kingdom()

test "a date is guarded however its month is cut short, whatever other languages are listed" {
  (names, others) = (each(languages), each(languages))
  profile = Profile { ..british, month_names: each([names, others], [others, names]) }
  for index, name in names {
    for letters in 3..=name.char_count() {
      cell = "{last_days[index]} {name.first_chars(letters)} 2027"
      expect (cell, guard(cell, profile).text) == (cell, "'{cell}")
    }
  }
}

// Turkish pairs i with İ, and ı with I.
fn in_every_case(word: Str) -> List<Text> {
  [
    word,
    unicode.upper(word),
    unicode.lower(word),
    unicode.upper(word.replace("i", "İ")),
    unicode.lower(word.replace("I", "ı")),
  ]
}

test "every name and word of a profile is recognized, in any case" {
  names = each(languages)
  for index, name in names {
    for written in in_every_case(name) {
      for cell in ["15 {written} 2027", "15-{written}-27", "{written} 15, 2027", "15{written}"] {
        expect predict(cell, Profile { ..british, month_names: [names] }) is :date(date)
          and date.month == index + 1
          and date.day == 15
      }

      expect predict(written, Profile { ..british, true_words: [name] }) == :boolean(true)
      expect predict(written, Profile { ..british, false_words: [name] }) == :boolean(false)
      expect predict(written, Profile { ..british, error_words: [name] }) == :error_value
    }
  }
}

const symbols: List<Text> = ["$", "R$", "US$", "$U", "R", "Rs", "Rs.", "kr", "kr.", "€"]

test "an amount is read with its symbol, whatever other symbols are listed" {
  (symbol, other) = (each(symbols), each(symbols))
  profile = Profile { ..british, currency_symbols: each([symbol, other], [other, symbol]) }
  for cell in ["-{symbol}12", "-{symbol} 12", "{symbol} -12", "-12{symbol}", "(12 {symbol})"] {
    expect predict(cell, profile) is :number(number) and number.value == "-12"
  }
}

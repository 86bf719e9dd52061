// Tries profiles that a caller writes, whose names and symbols aren't those of the four regions.

import safecells { MonthNames, Profile, guard, predict }
import unicode

const british = Profile.united_kingdom()

const languages: List<MonthNames> = [
  british.month_names[0],
  Profile.france().month_names[0],
  [
    "tammikuu", "helmikuu", "maaliskuu", "huhtikuu", "toukokuu", "kesäkuu", "heinäkuu", "elokuu",
    "syyskuu", "lokakuu", "marraskuu", "joulukuu",
  ],

  // Listopad is November in Czech, and October in Croatian.
  [
    "leden", "únor", "březen", "duben", "květen", "červen", "červenec", "srpen", "září", "říjen",
    "listopad", "prosinec",
  ],
  [
    "siječanj", "veljača", "ožujak", "travanj", "svibanj", "lipanj", "srpanj", "kolovoz", "rujan",
    "listopad", "studeni", "prosinac",
  ],
  [
    "Ocak", "Şubat", "Mart", "Nisan", "Mayıs", "Haziran", "Temmuz", "Ağustos", "Eylül", "Ekim",
    "Kasım", "Aralık",
  ],

  // These have spaces, vowel signs and dots in them.
  [
    "Eanáir", "Feabhra", "Márta", "Aibreán", "Bealtaine", "Meitheamh", "Iúil", "Lúnasa",
    "Meán Fómhair", "Deireadh Fómhair", "Samhain", "Nollaig",
  ],
  ["जनवरी", "फ़रवरी", "मार्च", "अप्रैल", "मई", "जून", "जुलाई", "अगस्त", "सितंबर", "अक्तूबर", "नवंबर", "दिसंबर"],
  ["ม.ค.", "ก.พ.", "มี.ค.", "เม.ย.", "พ.ค.", "มิ.ย.", "ก.ค.", "ส.ค.", "ก.ย.", "ต.ค.", "พ.ย.", "ธ.ค."],
]

const last_days = [31, 28, 31, 30, 31, 30, 31, 31, 30, 31, 30, 31]

test "a date is guarded however its month is cut short, whatever other languages are listed" {
  (names, others) = (each(languages), each(languages))
  profile = Profile { ..british, month_names: each([names, others], [others, names]) }
  for index, name in names {
    for letters in 3..=name.char_count() {
      cell = "{last_days[index]} {name.first_chars(letters)} 2027"
      expect (cell, guard(cell, profile).text) == (cell, "'{cell}")
    }
  }
}

// Turkish pairs i with İ, and ı with I.
fn in_every_case(word: Str) -> List<Text> {
  [
    word,
    unicode.upper(word),
    unicode.lower(word),
    unicode.upper(word.replace("i", "İ")),
    unicode.lower(word.replace("I", "ı")),
  ]
}

test "every name and word of a profile is recognized, in any case" {
  names = each(languages)
  for index, name in names {
    for written in in_every_case(name) {
      for cell in ["15 {written} 2027", "15-{written}-27", "{written} 15, 2027", "15{written}"] {
        expect predict(cell, Profile { ..british, month_names: [names] }) is :date(date)
          and date.month == index + 1
          and date.day == 15
      }

      expect predict(written, Profile { ..british, true_words: [name] }) == :boolean(true)
      expect predict(written, Profile { ..british, false_words: [name] }) == :boolean(false)
      expect predict(written, Profile { ..british, error_words: [name] }) == :error_value
    }
  }
}

const symbols: List<Text> = ["$", "R$", "US$", "$U", "R", "Rs", "Rs.", "kr", "kr.", "€"]

test "an amount is read with its symbol, whatever other symbols are listed" {
  (symbol, other) = (each(symbols), each(symbols))
  profile = Profile { ..british, currency_symbols: each([symbol, other], [other, symbol]) }
  for cell in ["-{symbol}12", "-{symbol} 12", "{symbol} -12", "-12{symbol}", "(12 {symbol})"] {
    expect predict(cell, profile) is :number(number) and number.value == "-12"
  }
}

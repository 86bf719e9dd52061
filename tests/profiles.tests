// Tries profiles that a caller writes, whose names and symbols aren't those of the four regions.

import safecells { MonthNames, Profile, guard, predict }

const british = Profile.united_kingdom()

const languages: List<MonthNames> = [
  british.month_names[0],
  Profile.france().month_names[0],
  [
    "tammikuu", "helmikuu", "maaliskuu", "huhtikuu", "toukokuu", "kesäkuu", "heinäkuu", "elokuu",
    "syyskuu", "lokakuu", "marraskuu", "joulukuu",
  ],

  // Listopad is November in Czech, and October in Croatian.
  [
    "leden", "únor", "březen", "duben", "květen", "červen", "červenec", "srpen", "září", "říjen",
    "listopad", "prosinec",
  ],
  [
    "siječanj", "veljača", "ožujak", "travanj", "svibanj", "lipanj", "srpanj", "kolovoz", "rujan",
    "listopad", "studeni", "prosinac",
  ],
]

const last_days = [31, 28, 31, 30, 31, 30, 31, 31, 30, 31, 30, 31]

test "a date is guarded however its month is cut short, whatever other languages are listed" {
  (names, others) = (each(languages), each(languages))
  profile = Profile { ..british, month_names: each([names, others], [others, names]) }
  for index, name in names {
    for letters in 3..=name.char_count() {
      cell = "{last_days[index]} {name.first_chars(letters)} 2027"
      expect (cell, guard(cell, profile).text) == (cell, "'{cell}")
    }
  }
}

const symbols: List<Text> = ["$", "R$", "US$", "$U", "R", "Rs", "Rs.", "kr", "kr.", "€"]

test "an amount is read with its symbol, whatever other symbols are listed" {
  (symbol, other) = (each(symbols), each(symbols))
  profile = Profile { ..british, currency_symbols: each([symbol, other], [other, symbol]) }
  for cell in ["-{symbol}12", "-{symbol} 12", "{symbol} -12", "-12{symbol}", "(12 {symbol})"] {
    expect predict(cell, profile) is :number(number) and number.value == "-12"
  }
}

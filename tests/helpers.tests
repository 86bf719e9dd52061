// The checks, the profiles and the months' names that the tests share.

import safecells { Column, MonthNames, Notation, Profile, guard, predict, restore }

// What `guard` does with a cell. A guarded one comes with the words of its rescue.
pub type Outcome = left_alone | unguarded_misfit | guarded(Text) | guarded_misfit(Text)

// It also checks the safe text, which mustn't need a closing backtick, and that it's restored.
pub fn outcome(
  cell: Str,
  profile: Profile = usual,
  column: Column = :general,
  notation: Notation = Notation {},
) -> Outcome {
  safe = guard(cell, profile, column, notation)
  expect safe.text == if safe.rescue is none { "{cell}" } else { "'{cell}" }
  expect restore(safe.text) == cell
  match safe.rescue {
    none => if safe.is_misfit { :unguarded_misfit } else { :left_alone }
    some(rescue) => if safe.is_misfit { :guarded_misfit("{rescue}") } else { :guarded("{rescue}") }
  }
}

// `reading` is the words of the cell's prediction, such as "the number 5".
pub fn expect_left_alone(cell: Str, profile: Profile, column: Column, reading: Str) {
  expect (cell, "{predict(cell, profile)}") == (cell, reading)
  expect (cell, outcome(cell, profile, column)) == (cell, :left_alone)
}

// In a numeric or date column, the cell has to be a misfit too.
pub fn expect_guarded(
  cell: Str,
  profile: Profile,
  column: Column,
  reading: Str,
  consequence: Str = "it would no longer be text",
) {
  words = "would be read as {reading}, and {consequence}"
  expected: Outcome = if column is :numeric | :date {
    :guarded_misfit(words)
  } else {
    :guarded(words)
  }

  expect (cell, "{predict(cell, profile)}") == (cell, reading)
  expect (cell, outcome(cell, profile, column)) == (cell, expected)
}

pub fn columns_that_guard(cell: Str, profile: Profile = usual) -> List<Column> {
  Column.all.filter(column => guard(cell, profile, column).text != cell)
}

// Returns their names, as in "US UK".
pub fn regions_that_guard(cell: Str, column: Column = :general) -> Text {
  regions
    .filter(((_, profile)) => guard(cell, profile, column).text != cell)
    .map(((name, _)) => name)
    .join(" ")
}

// It has every default, so unlike the American one it takes 1.2.3 for a date.
pub const usual = Profile { date_order: :month_day_year, decimal_mark: :point }

pub const american = Profile.united_states()
pub const british = Profile.united_kingdom()
pub const german = Profile.germany()
pub const french = Profile.france()

pub const regions: List<(Text, Profile)> = [
  ("US", american),
  ("UK", british),
  ("DE", german),
  ("FR", french),
]

pub fn with_months(take month_names: List<MonthNames>) -> Profile {
  Profile { ..british, month_names }
}

pub const last_days = [31, 28, 31, 30, 31, 30, 31, 31, 30, 31, 30, 31]

// Listopad is November in Czech, and October in Croatian.
pub const czech: MonthNames = [
  "leden", "únor", "březen", "duben", "květen", "červen", "červenec", "srpen", "září", "říjen",
  "listopad", "prosinec",
]

pub const croatian: MonthNames = [
  "siječanj", "veljača", "ožujak", "travanj", "svibanj", "lipanj", "srpanj", "kolovoz", "rujan",
  "listopad", "studeni", "prosinac",
]

pub const vietnamese: MonthNames = [
  "tháng 1", "tháng 2", "tháng 3", "tháng 4", "tháng 5", "tháng 6", "tháng 7", "tháng 8",
  "tháng 9", "tháng 10", "tháng 11", "tháng 12",
]

pub const vietnamese_in_words: MonthNames = [
  "Tháng Một", "Tháng Hai", "Tháng Ba", "Tháng Tư", "Tháng Năm", "Tháng Sáu", "Tháng Bảy",
  "Tháng Tám", "Tháng Chín", "Tháng Mười", "Tháng Mười Một", "Tháng Mười Hai",
]

pub const catalan: MonthNames = [
  "de gener", "de febrer", "de març", "d’abril", "de maig", "de juny", "de juliol", "d’agost",
  "de setembre", "d’octubre", "de novembre", "de desembre",
]

pub const greek: MonthNames = [
  "Ιανουαρίου", "Φεβρουαρίου", "Μαρτίου", "Απριλίου", "Μαΐου", "Ιουνίου", "Ιουλίου", "Αυγούστου",
  "Σεπτεμβρίου", "Οκτωβρίου", "Νοεμβρίου", "Δεκεμβρίου",
]

pub const languages: List<MonthNames> = [
  british.month_names[0],
  french.month_names[0],
  [
    "tammikuu", "helmikuu", "maaliskuu", "huhtikuu", "toukokuu", "kesäkuu", "heinäkuu", "elokuu",
    "syyskuu", "lokakuu", "marraskuu", "joulukuu",
  ],
  czech,
  croatian,
  [
    "Ocak", "Şubat", "Mart", "Nisan", "Mayıs", "Haziran", "Temmuz", "Ağustos", "Eylül", "Ekim",
    "Kasım", "Aralık",
  ],

  // These have spaces, vowel signs, dots and digits in them.
  [
    "Eanáir", "Feabhra", "Márta", "Aibreán", "Bealtaine", "Meitheamh", "Iúil", "Lúnasa",
    "Meán Fómhair", "Deireadh Fómhair", "Samhain", "Nollaig",
  ],
  ["जनवरी", "फ़रवरी", "मार्च", "अप्रैल", "मई", "जून", "जुलाई", "अगस्त", "सितंबर", "अक्तूबर", "नवंबर", "दिसंबर"],
  ["ม.ค.", "ก.พ.", "มี.ค.", "เม.ย.", "พ.ค.", "มิ.ย.", "ก.ค.", "ส.ค.", "ก.ย.", "ต.ค.", "พ.ย.", "ธ.ค."],
  vietnamese,
  vietnamese_in_words,
  catalan,
  greek,
  ["M01", "M02", "M03", "M04", "M05", "M06", "M07", "M08", "M09", "M10", "M11", "M12"],
]

// Profiles to start from, for a spreadsheet that's set to one of these regions.

part of profile

pub fn Profile.united_states() -> Profile {
  Profile { date_order: :month_day_year, decimal_mark: :point, dots_separate_dates: false }
}

pub fn Profile.united_kingdom() -> Profile {
  Profile { date_order: :day_month_year, decimal_mark: :point, dots_separate_dates: false }
}

pub fn Profile.germany() -> Profile {
  Profile {
    date_order: :day_month_year,
    decimal_mark: :comma,
    month_names: [
      [
        "Januar", "Februar", "März", "April", "Mai", "Juni", "Juli", "August", "September",
        "Oktober", "November", "Dezember",
      ],
      ["Jan", "Feb", "Mrz", "Apr", "Mai", "Jun", "Jul", "Aug", "Sep", "Okt", "Nov", "Dez"],
    ],
    true_words: ["WAHR"],
    false_words: ["FALSCH"],
    error_words: ["#NULL!", "#DIV/0!", "#WERT!", "#BEZUG!", "#NAME?", "#ZAHL!", "#NV"],
  }
}

pub fn Profile.france() -> Profile {
  Profile {
    date_order: :day_month_year,
    decimal_mark: :comma,
    group_mark: :space,
    dots_separate_dates: false,
    month_names: [
      [
        "janvier", "février", "mars", "avril", "mai", "juin", "juillet", "août", "septembre",
        "octobre", "novembre", "décembre",
      ],
    ],
    true_words: ["VRAI"],
    false_words: ["FAUX"],
    error_words: ["#NUL!", "#DIV/0!", "#VALEUR!", "#REF!", "#NOM?", "#NOMBRE!", "#N/A"],
  }
}

import ./tests/helpers { american, columns_that_guard, outcome, regions_that_guard, usual }

const paddings: List<Text> = [
  "",
  " ",
  "\t",
  "\r\n",
  "\u{0}",
  "\u{7f}",
  "\u{9f}",
  "\u{a0}",
  "\u{3000}",
  "\u{200b}",
  "\u{202e}",
  "\u{feff}",
]

test "a formula is guarded, whatever invisible characters come before it" {
  cell = each(paddings)
    + each(paddings)
    + each("=", "=1+1", "+A1", "-2+3", "@SUM(A1)", "-2+cmd|' /C calc'!A0")
  safe = guard(cell, Profile { ..usual, trims_spaces: each(true, false) })
  expect safe.text == "'{cell}"
  expect safe.rescue == Rescue { reading: :formula, harm: :executed }
}

test "a character that can be seen stops a formula" {
  expect guard(each("!", "~", "¡", "é", "😀") + each("=1+1", "-A1"), usual).rescue is none
}

test "an importer may only run what starts with an equals sign" {
  profile = Profile { ..usual, signs_start_formulas: false }
  expect guard(each("+A1", "- milk", "@ann"), profile).rescue is none
  expect guard("=A1", profile).text == "'=A1"
}

test "a full-width formula is guarded" {
  cell = each("＝1+1", "＝", "\u{3000}＝1+1", "＋A1", "＠SUM(A1)", "－5")
  safe = guard(cell, american, each(Column.all))
  expect safe.text == "'{cell}" and restore(safe.text) == cell
  expect safe.rescue is some(rescue)
    and "{rescue}" == "would be read as a formula, and the importer would run it"
}

test "a full-width sign is text if it's alone, or isn't at the front" {
  cell = each("－", "＋", "＠", "a＝1", "5－", "$－5", "1e＋5")
  expect guard(cell, american).text == cell and restore(cell) == cell
}

test "an importer may only run what starts with a full-width equals sign" {
  profile = Profile { ..american, signs_start_formulas: false }
  cell = each("＋A1", "－5", "＠SUM(A1)")
  expect predict(cell, profile) == :text(cell)
  expect guard(cell, profile).text == cell and restore(cell) == cell
  expect guard("＝1+1", profile).text == "'＝1+1"
}

test "ordinary text is left alone" {
  cell = each("", "-", "+", "@", "hello", "a=b", "it's", "ann@example.org", "Zoë", "two\nlines")
  expect guard(cell, usual) == SafeCell { text: cell, rescue: none }
}

test "a formula inside a cell, full-width digits and East Asian dates stay text" {
  cell = each("a;=1+1", "００７", "2027年1月8日")
  expect predict(cell, usual) == :text(cell) and columns_that_guard(cell) == []
}

test "white space is guarded only from an importer that trims it" {
  cell = each(" a", "a ", "\ta", " ", " 'a")
  expect guard(cell, usual).rescue?.harm == :trimmed
  expect guard(cell, Profile { ..usual, trims_spaces: false }).rescue is none
}

test "a guarded cell keeps its last white space where the apostrophe is a character like any other" {
  profile = Profile { ..usual, trims_spaces: true, hides_apostrophe: false }
  cell = each("a ", "007\t", "=1\r\n", " ")
  imported = copy guard(cell, profile).text.trim()
  expect restore(imported) == cell
}

test "a backtick closes a cell only where its last white space would be trimmed" {
  shows = Profile { ..usual, hides_apostrophe: false }
  expect predict("'a ", shows) == :text("'a")
  expect guard("007 ", shows).text == "'007 `"
  expect guard(" 007", shows).text == "' 007"
  expect guard("007 ", each(usual, Profile { ..shows, trims_spaces: false })).text == "'007 "
}

test "a guarded cell that looks closed keeps its own backticks" {
  profile = Profile { ..usual, hides_apostrophe: each(true, false) }
  cell = each("=a `", "'a ``", " `")
  expect guard(cell, profile).text == "'{cell}`" and restore("'{cell}`") == cell
  expect guard("=`a`", profile).text == "'=`a`" and restore("'=`a`") == "=`a`"
  expect guard("a `", profile).text == "a `" and restore("a `") == "a `"
}

test "a closing backtick stays where the importer hides the apostrophe" {
  safe = guard("=a `", american)
  expect safe.text == "'=a ``" and restore(safe.text) == "=a `"
  expect predict(safe.text, american) == :text("=a ``")
  expect restore("=a ``") == "=a ``"
}

test "a byte-order mark would be lost, and hides nothing" {
  profile = Profile { ..usual, trims_spaces: each(true, false) }
  expect guard("\u{feff}abc", profile).rescue?.harm == :trimmed
  expect guard("\u{feff}007", profile).rescue?.harm == :zeros_dropped
}

test "a cell that looks guarded gets a guard of its own" {
  cell = each("'", "''", "'=1+1", "'tis")
  safe = guard(cell, Profile { ..usual, hides_apostrophe: each(true, false) })
  expect safe.text == "'{cell}" and safe.rescue?.harm == :looks_guarded
  expect restore(safe.text) == cell
}

expect "{predict("3-4", usual)}" == "the date 4 March"
expect predict("'=1", usual) == :text("=1")
expect predict("'=1", Profile { ..usual, hides_apostrophe: false }) == :text("'=1")

expect outcome("=1+1") == :guarded("would be read as a formula, and the importer would run it")

expect outcome("007")
  == :guarded("would be read as the number 7, and its leading zeros would be lost")

test outcome {
  "1e999"               => :guarded("would be read as the number inf, and it's too large for the importer to hold")
  "1e-999"              => :guarded("would be read as the number 0, and it's too small for the importer to hold")
  "0,125"               => :guarded("would be read as the number 125, and a mark in it would be taken for a thousands separator")
  "0.30000000000000004" => :guarded("would be read as the number 0.3, and its last decimal places would be rounded away")
  "123456789012"        => :guarded("would be read as a long number, and it's too long to be shown and saved in full")
  " a"                  => :guarded("would be read as text, and the white space around it would be lost")
  "1 1/2"               => :guarded("would be read as a fraction, and it would no longer be text")
  "true"                => :guarded("would be read as the truth value true, and it would no longer be text")
  "#N/A"                => :guarded("would be read as an error value, and it would no longer be text")
}

test "a rescue doesn't print a number of twelve or more digits" {
  (cell, words) = each(
    ("378282246310005", "a long number, and it's too long to be shown and saved in full"),
    ("123456789012", "a long number, and it's too long to be shown and saved in full"),
    ("012345678901", "the number 12345678901, and its leading zeros would be lost"),
  )
  expect outcome(cell) == :guarded("would be read as {words}")
}

expect Harm.all.filter(harm => not harm.keeps_number) == [
  :executed,
  :overflowed,
  :underflowed,
  :mark_misread,
  :rounded,
  :dash_misread,
  :dot_misread,
  :looks_guarded,
  :not_as_meant,
]

test "a number that arrives as it was written is only guarded in a text or date column" {
  expect columns_that_guard(each("42", "-42", "-0.5")) == [:text, :date]
  expect guard("42", usual, :text).rescue?.harm == :converted
}

test "a code that looks like an exponent is guarded, however large the exponent is" {
  cell = each("5E-20", "5E-30", "2E-45", "1E+24", "1E+25", "-1.5E+300")
  expect columns_that_guard(cell) == [:general, :text, :date]
  expect guard(cell, usual).rescue?.harm == :reformatted
}

test "a numeric column leaves a number alone however it's written" {
  cell =
    each("-1.50", "-007", "+5", " -5 ", "-1e-3", "-.5", "-123456789012345", "-0.30000000000000004")
  expect columns_that_guard(cell) == [:general, :text, :date]
}

test "no column lets a number lose a whole digit, or a formula pass for a number" {
  cell = each("4111111111111111", "-12345678901234567", "-1e999", "-1+1", "-A1", "=-1", "-1\n+A1")
  expect columns_that_guard(cell) == Column.all
}

test "a numeric column gives up digits that are decimals as written, or in the value" {
  cell = each(
    "-12345678901234567e-10",
    "-12345678901234567e-2",
    "-1234567890123456%",
    "-1.2345678901234567E+16",
    "-12345678901234567e-1%",
    "-12345678901234507e-1",
  )
  expect columns_that_guard(cell) == [:general, :text, :date]
  expect outcome(cell)
    == :guarded("would be read as a long number, and its last decimal places would be rounded away")
  expect restore(guard(cell, usual, each(Column.all)).text) == cell
}

test "no column gives up a digit that's whole both as written and in the value" {
  cell = each("-12345678901234567e-1", "-12345678901234567", "-1234567890123456e2%")
  safe = guard(cell, usual, each(Column.all))
  expect restore(safe.text) == cell
  expect safe.rescue is some(rescue)
    and "{rescue}" == "would be read as a long number, and its last digits would be rounded away"
}

test "no column lets a number vanish" {
  cell = each("1E-400", "3.2e-310", "-1E-400", "0.{"0".repeat(307)}1", "1e-306%")
  expect columns_that_guard(cell) == Column.all
  expect columns_that_guard(each("1E-307", "-1E-307", "0E-400")) == [:general, :text, :date]
}

test "a negative number is only real with the profile's decimal mark" {
  comma = Profile { ..usual, decimal_mark: :comma }
  expect guard("-1,5", comma, :numeric).text == "-1,5"
  expect guard("-1.5", comma, :numeric).text == "'-1.5"
}

test "a number loses its padding even where text doesn't" {
  expect guard(" 5", Profile { ..usual, trims_spaces: false }).rescue?.harm == :trimmed
}

expect columns_that_guard(each("-1,234.50", "-$5", "(5.00)", "-12%")) == [:general, :text, :date]

test "a code that passes for a date is guarded, if the importer looks for dates" {
  cell = each("SEPT2", "3-4", " 1/2 ", "2027-01-08", "16:9", "2027-01-08T09:30")
  is_full_date = cell.starts_with("2027-01-08")
  expect columns_that_guard(cell)
    == Column.all.filter(column => column != :date or not is_full_date)
  expect columns_that_guard(cell, Profile { ..usual, guesses_dates: false, trims_spaces: false })
    == []
}

test "the decimal mark decides between a number and a date" {
  continental = Profile { date_order: :day_month_year, decimal_mark: :comma }
  expect predict("1.5", usual) == :number(Number { value: "1.5", harm: none })
  expect predict("1.5", continental) == :date(Date { year: none, month: 5, day: 1 })
}

expect outcome("MARCH1")
  == :guarded("would be read as the date 1 March, and it would no longer be text")

expect outcome("16:9")
  == :guarded("would be read as the time 16:09:00, and it would no longer be text")

expect outcome("1/8/27 9 pm") == :guarded(
  "would be read as the time 21:00:00 on 8 January 2027, and it would no longer be text"
)

expect outcome("John 3:16") == :left_alone

test "a mixed fraction is guarded" {
  cell = each("1 1/2", "1  1/2", "-0 3/4")
  expect predict(cell, usual) == :fraction and columns_that_guard(cell) == Column.all
  expect columns_that_guard(each("1 1/0", "1 /", "1 1/2 cups")) == []
}

test "a truth value is only left alone where it's shown as it was written" {
  expect predict("True", usual) == :boolean(true) and predict("false", usual) == :boolean(false)
  expect columns_that_guard(each("true", "False", "TRUE ")) == Column.all
  expect columns_that_guard(each("TRUE", "FALSE")) == [:text, :numeric, :date]
  expect columns_that_guard("true", Profile { ..usual, true_words: [] }) == []
}

test "a truth value would lose a byte-order mark" {
  expect columns_that_guard("\u{feff}" + each("TRUE", "FALSE")) == Column.all
}

test "a truth value would be shown as the first of its words" {
  profile = Profile { ..usual, true_words: ["ok", "YES"], false_words: ["FALSE", "NO"] }
  expect columns_that_guard(each("OK", "FALSE"), profile) == [:text, :numeric, :date]

  // The Kelvin sign is a capital that matches k, and isn't K.
  expect columns_that_guard(each("YES", "NO", "ok", "O\u{212a}"), profile) == Column.all
}

test "the name of an error is guarded" {
  cell = each("#N/A", "#ref!")
  expect predict(cell, usual) == :error_value and columns_that_guard(cell) == Column.all
  expect columns_that_guard(each("N/A", "#1", "#hashtag")) == []
}

test "each region has its own dangers" {
  expect regions_that_guard("12/25/2027") == "US"
  expect regions_that_guard("25/12/2027") == "UK DE FR"
  expect regions_that_guard(each("1.2.3", "1.5", "MRZ1", "Dez 24", "wahr", "#NV")) == "DE"
  expect regions_that_guard(each("1 234", "1 AOÛT", "faux")) == "FR"
  expect regions_that_guard(each("May 4", "true")) == "US UK"
  expect regions_that_guard("-1.234,50 €", :numeric) == "US UK FR"
}

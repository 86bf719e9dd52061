// Tries dates whose month is a word, and above all one that could be taken for another month's.

import safecells { MonthNames, Profile, guard, predict }
import time
import unicode
import ./helpers {
  british, catalan, croatian, czech, expect_guarded, expect_left_alone, french, german, greek,
  languages, last_days, outcome, usual, vietnamese, vietnamese_in_words, with_months,
}

test "each region knows all of its months" {
  (profile, names) = each(
    (
      british,
      "january february march april may june july august september october november december",
    ),
    (german, "januar februar märz april mai juni juli august september oktober november dezember"),
    (
      french,
      "janvier février mars avril mai juin juillet août septembre octobre novembre décembre",
    ),
  )
  for index, name in names.words().list() {
    expect predict("5 {name}", profile) is :date(date) and date.month == index + 1
  }
}

test "a month's name needn't be all letters, or have English capitals" {
  (name, written) = each(
    ("जनवरी", "जनवरी"),
    ("ม.ค.", "ม.ค."),
    ("كانون الثاني", "كانون الثاني"),
    ("Mayıs", "MAYIS"),
    ("Nisan", "NİSAN"),
  )
  var profile = usual
  profile.month_names[0][0] = name
  expect "{predict("5 {written} 2027", profile)}" == "the date 5 January 2027"
}

test "an abbreviation that fits two months is a date if either has that day" {
  expect "{predict("31 jui 2027", french)}" == "the date 31 July 2027"

  var finnish = usual.month_names[0]
  (finnish[2], finnish[10]) = ("maaliskuu", "marraskuu")
  both = Profile { ..usual, month_names: [finnish] + usual.month_names }
  expect "{predict("31 Mar 2027", both)}" == "the date 31 March 2027"
}

test "a date is guarded however its month is cut short, whatever other languages are listed" {
  (names, others) = (each(languages), each(languages))
  profile = Profile { ..british, month_names: each([names, others], [others, names]) }
  for index, name in names {
    for letters in 3..=name.char_count() {
      cell = "{last_days[index]} {name.first_chars(letters)} 2027"
      expect (cell, guard(cell, profile).text) == (cell, "'{cell}")
    }
  }
}

test "the digits of a month's name aren't taken for a day or a year" {
  profile = with_months([vietnamese])
  expect_guarded("tháng 12 2027", profile, :date, "the date 1 December 2027")
  expect_guarded("tháng 11/2027", profile, :date, "the date 1 November 2027")
  expect_guarded("tháng 10 2027", profile, :date, "the date 1 October 2027")
  expect_guarded("tháng 3 2027", profile, :date, "the date 1 March 2027")
  expect_guarded("15 tháng 12", profile, :date, "the date 15 December")
  expect_left_alone("5 tháng 11 2027", profile, :date, "the date 5 November 2027")
  expect_left_alone("5 tháng 1 2027", profile, :date, "the date 5 January 2027")
}

test "a month's name doesn't take the first digit of a number" {
  profile = with_months([vietnamese])
  expect_guarded("tháng 13 2027", profile, :date, "the date 13 January 2027")
  expect predict("5 tháng 12027", profile) is :text(_)
}

test "a first word that months share makes no full date" {
  spelled_out = with_months([vietnamese_in_words])
  expect_guarded("tháng 12 2027", spelled_out, :date, "the date 12 January 2027")
  expect_left_alone("5 Tháng Mười 2027", spelled_out, :date, "the date 5 October 2027")
  expect_left_alone("5 Tháng Mười Hai 2027", spelled_out, :date, "the date 5 December 2027")
  expect_guarded("3 de 2027", with_months([catalan]), :date, "the date 3 January 2027")
  expect_left_alone("3 de maig 2027", with_months([catalan]), :date, "the date 3 May 2027")
}

test "an impossible date doesn't pass for one in a month with a longer name" {
  profile = with_months([czech])
  expect_guarded("31 červen 2027", profile, :date, "the date 31 July 2027")
  expect_left_alone("30 červen 2027", profile, :date, "the date 30 June 2027")
  expect_left_alone("31 červenec 2027", profile, :date, "the date 31 July 2027")
}

test "a name that two languages give to different months makes no full date" {
  expect_guarded(
    "5 listopad 2027",
    with_months([czech, croatian]),
    :date,
    "the date 5 November 2027",
  )
}

test "an abbreviation makes a full date only if it fits one month" {
  expect_guarded("5 jui 2027", french, :date, "the date 5 June 2027")
  expect_guarded("31 jui 2027", french, :date, "the date 31 July 2027")
  expect_guarded("5 jui 2027 09:30", french, :date, "the time 9:30:00 on 5 June 2027")
  expect_left_alone("5 juin 2027", french, :date, "the date 5 June 2027")
  expect_left_alone("5 juil. 2027", french, :date, "the date 5 July 2027")
  expect_left_alone(each("5 Jan 2027", "5 Janu 2027"), german, :date, "the date 5 January 2027")
  expect_left_alone("5 Mrz 2027", german, :date, "the date 5 March 2027")
}

test "a Greek abbreviation in capitals makes a full date only if it fits one month" {
  profile = with_months([greek])
  expect_guarded("8 ΙΟΥ 2027", profile, :date, "the date 8 June 2027")
  expect_left_alone("8 ΙΟΥΛ 2027 09:30", profile, :date, "the time 9:30:00 on 8 July 2027")
  expect outcome("8 ΙΟΥΛ 2027 24:00", profile, :date) is :guarded_misfit(_)
}

test "a month's whole name is that month, and makes no full date with just a day or a year" {
  (names, others) = (each(languages), each(languages))
  profile = with_months(each([names, others], [others, names]))
  for index, name in names {
    if others.find(name) is some(other) and other != index { continue }
    month = time.month_names[index]
    for separator in [" ", "/", "-", ", "] {
      expect_guarded("{name}{separator}2027", profile, :date, "the date 1 {month} 2027")
      expect_guarded("2027{separator}{name}", profile, :date, "the date 1 {month} 2027")
      expect_guarded("15{separator}{name}", profile, :date, "the date 15 {month}")
      expect_left_alone(
        "15{separator}{name}{separator}2027",
        profile,
        :date,
        "the date 15 {month} 2027",
      )
    }
  }
}

// The months that a person could mean by the word, counted from 0.
fn months_meant_by(word: Str, month_names: [MonthNames]) -> List<Int> {
  wanted = unicode.lower(word)
  var named = List<Int>(), started = List<Int>()
  for names in month_names {
    for index, name in names {
      if unicode.lower(name) == wanted { named.push_unique(index) }
      if unicode.lower(name).starts_with(wanted) { started.push_unique(index) }
    }
  }

  if named.is_empty() { started } else { named }
}

test "a date is left alone just if its word can mean one month, and that month has the day" {
  set_time_limit(120s)
  (names, others) = (each(languages), each(languages))
  profile = with_months(each([names, others], [others, names]))
  for name in names {
    for letters in 3..=name.char_count() {
      word = name.first_chars(letters).trim()
      meant = months_meant_by(word, profile.month_names)
      for day in [5, 31] {
        cell = "{day} {word} 2027"
        if meant is [index] and day <= last_days[index] {
          expect_left_alone(cell, profile, :date, "the date {day} {time.month_names[index]} 2027")
        } else {
          safe = guard(cell, profile, :date)
          expect (cell, safe.is_misfit, "{predict(safe.text, profile)}") == (cell, true, "text")
        }
      }
    }
  }
}

// With so few endings, one drawn name is often another's, or the start of it.
table Ending | text: Str {
  letter     | "a"
  word       | " a"
  dot        | "."
  digit      | "1"
  number     | " 1"
}

type Endings = List<Ending> where it.size <= 3

test "whatever the months are called, a date that's left alone arrives as it was written" (
  first: Endings,
  second: Endings,
) {
  (one, other) = each((1, 2), (2, 1))
  english = british.month_names[0]
  var profile = with_months([english, english])
  name = "Xyz" + first.map(ending => ending.text).join("")
  profile.month_names[1][one] = name
  profile.month_names[0][other] = "Xyz" + second.map(ending => ending.text).join("")
  profile.month_names = each(profile.month_names, profile.month_names.reversed())

  expect guard("{name} 2027", profile, :date).is_misfit
  for day in [1, 11, 31] {
    for cell in ["{day} {name} 2027", "{name} {day}, 2027", "2027-{name}-{day}"] {
      if not guard(cell, profile, :date).is_misfit {
        expect_left_alone(cell, profile, :date, "the date {day} {time.month_names[one]} 2027")
      }
    }
  }
}

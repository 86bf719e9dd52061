// Tries dates whose month is a word that could be taken for another month's.

import safecells { MonthNames, Profile, guard, predict, restore }
import time
import ./months { catalan, croatian, czech, languages, vietnamese, vietnamese_in_words }

fn with_months(take month_names: List<MonthNames>) -> Profile {
  Profile { ..Profile.united_kingdom(), month_names }
}

fn expect_left_alone(cell: Str, profile: Profile, date: Str) {
  safe = guard(cell, profile, :date)
  expect safe.text == cell and not safe.is_misfit and restore(safe.text) == cell
  expect "{predict(cell, profile)}" == "the date {date}"
}

fn expect_guarded(cell: Str, profile: Profile, reading: Str) {
  safe = guard(cell, profile, :date)
  expect (cell, safe.rescue.map(rescue => "{rescue}"))
    == (cell, "would be read as {reading}, and it would no longer be text")
  expect safe.text == "'{cell}" and safe.is_misfit and restore(safe.text) == cell
}

test "the digits of a month's name aren't taken for a day or a year" {
  profile = with_months([vietnamese])
  expect_guarded("tháng 12 2027", profile, "the date 1 December 2027")
  expect_guarded("tháng 11/2027", profile, "the date 1 November 2027")
  expect_guarded("tháng 10 2027", profile, "the date 1 October 2027")
  expect_guarded("tháng 3 2027", profile, "the date 1 March 2027")
  expect_guarded("15 tháng 12", profile, "the date 15 December")
  expect_left_alone("5 tháng 11 2027", profile, "5 November 2027")
  expect_left_alone("5 tháng 1 2027", profile, "5 January 2027")
}

test "a month's name doesn't take the first digit of a number" {
  profile = with_months([vietnamese])
  expect_guarded("tháng 13 2027", profile, "the date 13 January 2027")
  expect predict("5 tháng 12027", profile) is :text(_)
}

test "a first word that months share makes no full date" {
  spelled_out = with_months([vietnamese_in_words])
  expect_guarded("tháng 12 2027", spelled_out, "the date 12 January 2027")
  expect_left_alone("5 Tháng Mười 2027", spelled_out, "5 October 2027")
  expect_left_alone("5 Tháng Mười Hai 2027", spelled_out, "5 December 2027")
  expect_guarded("3 de 2027", with_months([catalan]), "the date 3 January 2027")
  expect_left_alone("3 de maig 2027", with_months([catalan]), "3 May 2027")
}

test "an impossible date doesn't pass for one in a month with a longer name" {
  profile = with_months([czech])
  expect_guarded("31 červen 2027", profile, "the date 31 July 2027")
  expect_left_alone("30 červen 2027", profile, "30 June 2027")
  expect_left_alone("31 červenec 2027", profile, "31 July 2027")
}

test "a name that two languages give to different months makes no full date" {
  expect_guarded("5 listopad 2027", with_months([czech, croatian]), "the date 5 November 2027")
}

test "an abbreviation makes a full date only if it fits one month" {
  french = Profile.france()
  expect_guarded("5 jui 2027", french, "the date 5 June 2027")
  expect_guarded("31 jui 2027", french, "the date 31 July 2027")
  expect_guarded("5 jui 2027 09:30", french, "the time 9:30:00 on 5 June 2027")
  expect_left_alone("5 juin 2027", french, "5 June 2027")
  expect_left_alone("5 juil. 2027", french, "5 July 2027")
  expect_left_alone(each("5 Jan 2027", "5 Janu 2027"), Profile.germany(), "5 January 2027")
  expect_left_alone("5 Mrz 2027", Profile.germany(), "5 March 2027")
}

test "a month's whole name is that month, and makes no full date with just a day or a year" {
  (names, others) = (each(languages), each(languages))
  profile = with_months(each([names, others], [others, names]))
  for index, name in names {
    if others.find(name) is some(other) and other != index { continue }
    month = time.month_names[index]
    for separator in [" ", "/", "-", ", "] {
      expect_guarded("{name}{separator}2027", profile, "the date 1 {month} 2027")
      expect_guarded("2027{separator}{name}", profile, "the date 1 {month} 2027")
      expect_guarded("15{separator}{name}", profile, "the date 15 {month}")
      expect_left_alone("15{separator}{name}{separator}2027", profile, "15 {month} 2027")
    }
  }
}

// Works out which month a word of a cell names, and whether it could mean another.

import time
import unicode
import ./characters { is_date_punctuation }
import ./names { has_chars_at_least, has_another_initial, initial_of, skip_shared_start }
import ./profile { MonthNames, Profile }

const shortest_abbreviation = 3
const any_digit = ascii_set("0123456789")

// As much of one month's name as a text starts with, as it's written there.
pub data MonthWord { text: Str, month: time.Month, is_whole_name: Bool }

// Compares the start of a text with each name in a profile's languages, once at most. It goes no
// further than the answers need, since a profile may list many languages.
pub type MonthSearch {
  text: Str,
  initial: Char?,
  languages: [MonthNames],
  names_tried: Size = 0,
  passed_over: List<MonthWord> = [],
}

pub fn MonthSearch.new(text: Str, profile: Profile) -> MonthSearch {
  MonthSearch { text, initial: initial_of(text), languages: profile.month_names }
}

// Returns the first whole name that makes a date, or else the first abbreviation that does. A word
// may fit several months, and only some of them may have the day.
pub fn MonthSearch.choose<T>(edit self, date_with: fn(MonthWord) -> T?) -> (MonthWord, T)? {
  for at in 0..12 * @languages.size {
    @names_tried = at + 1
    word = @word_for(at) else continue
    if word.is_whole_name and date_with(word) is some(date) { return (word, date) }
    @passed_over.push(word)
  }

  for word in @passed_over {
    if word.is_abbreviation() and date_with(word) is some(date) { return (word, date) }
  }

  none
}

// Whether the word can mean no other month. This takes up the names where `choose` left off.
pub fn MonthSearch.settles(self, word: MonthWord) -> Bool {
  if @passed_over.any(other => word.could_mean(other)) { return false }
  for at in @names_tried..12 * @languages.size {
    if @word_for(at) is some(other) and word.could_mean(other) { return false }
  }

  true
}

// `other` is another name's share of the same text. A whole name is in doubt if it's another
// month's whole name too. An abbreviation is in doubt if it starts any name of another month.
fn MonthWord.could_mean(self, other: MonthWord) -> Bool {
  if other.month == @month or (@is_whole_name and not other.is_whole_name) { return false }

  // A space or a dot that matched a longer name may just be what follows a shorter one.
  (bare, _) = unicode.split_suffix_where(@text, is_date_punctuation)
  other.text.size >= bare.size
}

fn MonthWord.is_abbreviation(self) -> Bool {
  not @is_whole_name and has_chars_at_least(@text, shortest_abbreviation)
}

// `at` counts the names of all the languages, in order.
inline fn MonthSearch.word_for(self, at: Size) -> MonthWord? {
  require at < 12 * @languages.size

  name = @languages[at / 12][at % 12]
  if has_another_initial(name, @initial) { none } else { word_at_start(@text, name, at % 12 + 1) }
}

// A word never ends inside a run of digits, so "tháng 12" doesn't start with the name "tháng 1".
fn word_at_start(text: Str, name: Str, month: time.Month) -> MonthWord? {
  from text

  (after, missing) = skip_shared_start(text, name)
  if after.size == text.size { return none }
  matched = text.first_bytes(text.size - after.size)
  word = if after.get(0) is some('0'..='9') { matched.trim_end_chars(any_digit) } else { matched }
  MonthWord { text: word, month, is_whole_name: missing.is_empty() and word.size == matched.size }
}

// Works out what an importer makes of a cell.

import ./characters { skip_invisible }
import ./dates { Date, read_date }
import ./names { has_another_initial, initial_of, skip_shared_start }
import ./numbers { Number, read_number }
import ./numerals { is_mixed_fraction }
import ./profile { Profile }
import ./times { Time, cut_last_time, read_time }

const byte_order_mark = "\u{feff}"

// What a cell is once it has been imported.
pub type Reading =
  | text(Text)
  | formula
  | number(Number)
  | fraction
  | date(Date)
  | time(Time)
  | date_time(Date, Time)
  | boolean(Bool)
  | error_value

// This never quotes the cell's text. Unlike a rescue, it does print a number of any length.
pub Reading is Shown {
  fn text(self) -> Text {
    match self {
      :text(_) => "text"
      :formula => "a formula"
      :number(number) => "the number {number.value}"
      :fraction => "a fraction"
      :date(date) => "the date {date}"
      :time(time) => "the time {time}"
      :date_time(date, time) => "the time {time} on {date}"
      :boolean(value) => "the truth value {value}"
      :error_value => "an error value"
    }
  }
}

// A full date may have a time of day, but no other time. A reading can't show whether its date is
// full, since 3/4/27 9:60 has the same one as 3/4/2027 10:00.
pub data Prediction { reading: Reading, is_full_date: Bool = false }

pub fn read_cell(cell: Str, profile: Profile) -> Prediction {
  if cell.strip_prefix("'") is some(rest) {
    if profile.hides_apostrophe { return Prediction { reading: :text(rest) } }
    return Prediction { reading: :text(if profile.trims_spaces { cell.trim() } else { cell }) }
  }

  // Importers skip various invisible characters, so none of them is trusted to stop a formula.
  var rest = skip_invisible(cell)
  first = rest.next_char()
  if first is some('=' | '＝') { return Prediction { reading: :formula } }

  // A sign by itself is a common placeholder.
  sign_would_run = profile.signs_start_formulas and not rest.is_empty()
  if sign_would_run and first is some('@' | '＋' | '－' | '＠') {
    return Prediction { reading: :formula }
  }

  // Any cell might be the first in its file, where a byte-order mark would be dropped.
  without_bom = cell.trim_prefix(byte_order_mark)

  bare = without_bom.trim()
  if read_number(bare, profile) is some(number) {
    was_padded = bare != cell
    return Prediction {
      reading: :number(
        if was_padded { Number { ..number, harm: number.harm else :trimmed } } else { number }
      ),
    }
  }

  if is_mixed_fraction(bare) { return Prediction { reading: :fraction } }

  // An ASCII plus or minus only starts a formula if it didn't start a number.
  if sign_would_run and first is some('+' | '-') { return Prediction { reading: :formula } }

  if profile.guesses_dates and read_date_or_time(bare, profile) is some(found) { return found }

  if is_one_of(bare, profile.true_words) { return Prediction { reading: :boolean(true) } }
  if is_one_of(bare, profile.false_words) { return Prediction { reading: :boolean(false) } }
  if is_one_of(bare, profile.error_words) { return Prediction { reading: :error_value } }
  Prediction { reading: :text(if profile.trims_spaces { bare } else { without_bom }) }
}

fn read_date_or_time(text: Str, profile: Profile) -> Prediction? {
  // Most cells are words, which this spares a search through the months' names.
  if not text.bytes.any(byte => byte.is_digit()) { return none }

  if read_date(text, profile) is some(day) {
    return Prediction { reading: :date(day.date), is_full_date: day.is_full }
  }

  if read_time(text) is some(clock) { return Prediction { reading: :time(clock.time) } }

  (before, clock) = try cut_last_time(text)
  day = try read_date(before, profile)
  Prediction {
    reading: :date_time(day.date, clock.time),
    is_full_date: day.is_full and clock.is_time_of_day,
  }
}

fn is_one_of(text: Str, words: [Text]) -> Bool {
  initial = initial_of(text)
  words.any(
    word => not has_another_initial(word, initial) and skip_shared_start(text, word) is ("", "")
  )
}

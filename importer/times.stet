// Recognizes what an importer takes for a time, which includes ratios and scores such as 16:9.

import unicode
import ./characters { has_only_digits, trim_gaps }

const decimal_marks = ascii_set(".,")
const clock_characters = ascii_set("0123456789:.,")

// Importers let a field of up to four digits run past 24 or 60, and carry the excess.
type Field = Int where 0 <= it <= 9999

type HalfDay = morning | afternoon

// A time of day or a length of time, so `hours` may be over 23. Parts of a second are left out.
pub data Time { hours: Int, minutes: Int, seconds: Int }

pub Time is Shown {
  fn text(self) -> Text { "{@hours}:{@minutes.zero_pad(2)}:{@seconds.zero_pad(2)}" }
}

// A time of day has its hour written, and nothing in it runs past 23 hours, or 59 minutes or
// seconds.
pub data WrittenTime { time: Time, is_time_of_day: Bool }

pub fn read_time(text: Str) -> WrittenTime? {
  claim if result is some(written) and written.is_time_of_day { written.time.hours < 24 }

  (clock, half_day) = cut_half_day(text)
  (whole, decimals) = clock.cut_in(decimal_marks)
  if decimals is some(part) and not has_only_digits(part) { return none }

  var fields = List<Field>()
  for part in whole.split(':') { fields.push(try Field.of(try part.bytes.parse_digits(10))) }

  match fields {
    [hours] if decimals is none and half_day is not none => time_of(hours, 0, 0, half_day)
    [hours, minutes] if decimals is none => time_of(hours, minutes, 0, half_day)
    [minutes, seconds] => WrittenTime {
      ..try time_of(0, minutes, seconds, half_day),
      is_time_of_day: false,
    }
    [hours, minutes, seconds] => time_of(hours, minutes, seconds, half_day)
    else => none
  }
}

// Splits text such as "1/8/27 9:30 PM" or "2027-01-08T21:30" just before its time.
pub fn cut_last_time(text: Str) -> (Str, WrittenTime)? {
  before = cut_half_day(text).0.trim_end_chars(clock_characters)
  time = try read_time(text.last_bytes(text.size - before.size))
  rest = before.strip_suffix("T") else trim_gaps(before)
  if rest == before { none } else { (rest.trim_suffix(","), time) }
}

fn cut_half_day(text: Str) -> (Str, HalfDay?) {
  (clock, word) = unicode.split_suffix_where(text, char => char.lower_ascii() is 'a' | 'p' | 'm')
  match word.lower_ascii() {
    // A seat or a house number such as 12A isn't a time, though "12 a" and 12:00a are.
    "a" | "p" if has_only_digits(clock) => (text, none)
    "a" | "am" => (trim_gaps(clock), :morning)
    "p" | "pm" => (trim_gaps(clock), :afternoon)
    else => (text, none)
  }
}

fn time_of(hours: Field, minutes: Field, seconds: Field, half_day: HalfDay?) -> WrittenTime? {
  hours_since_midnight = match half_day {
    none => hours
    _ if hours > 12 => return none
    :morning => hours % 12
    :afternoon => hours % 12 + 12
  }

  total = (hours_since_midnight * 60 + minutes) * 60 + seconds
  WrittenTime {
    time: Time { hours: total / 3600, minutes: total / 60 % 60, seconds: total % 60 },
    is_time_of_day: hours < 24 and minutes < 60 and seconds < 60,
  }
}

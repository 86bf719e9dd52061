// Decides which cells need a guard, and says why.

import ./harm { Harm }
import ./importer/profile { Profile, shows_truth_as }
import ./importer/reading { Prediction, Reading }
import ./notation { Notation }

// What a column is meant to hold, which decides what its cells can afford to lose.
pub type Column =
  | general  // Anything. A number or a truth value has to be shown just as it was written.
  | text     // Codes, names or prose. Every cell has to stay text.
  | numeric  // Amounts. A number has to keep its value, but not the way that it was written.
  | date     // Dates. A full one may lose the way that it was written, and the rest stay text.

// Whether its cells should arrive as numbers or dates, to be added up or sorted.
internal fn Column.holds_values(self) -> Bool { self is :numeric | :date }

// Why a cell was guarded: what it would have become, and what's wrong with that.
pub data Rescue { reading: Reading, harm: Harm }

pub Rescue is Shown {
  fn text(self) -> Text {
    claim if @reading is :number(_) { result.bytes.count(byte => '0' <= byte <= '9') < 12 }

    reading = if is_long_number(@reading) { "a long number" } else { "{@reading}" }
    "would be read as {reading}, and {@harm.consequence}"
  }
}

// Rescues get logged, and a number that prints this many digits may be a card's or an account's.
fn is_long_number(reading: Reading) -> Bool {
  reading is :number(number) and number.value.bytes.count(byte => byte.is_digit()) >= 12
}

// Returns none if the cell is safe as it is.
pub fn rescue_for(
  cell: Str,
  take prediction: Prediction,
  profile: Profile,
  column: Column,
  notation: Notation,
) -> Rescue? {
  if harm_to(cell, prediction, profile, column) is some(harm) {
    return Rescue { reading: prediction.reading, harm }
  }

  is_misread = column.holds_values()
    and prediction.reading is not :text(_)
    and not notation.means(cell, prediction.reading, profile)
  if is_misread { Rescue { reading: prediction.reading, harm: :not_as_meant } } else { none }
}

fn harm_to(cell: Str, prediction: Prediction, profile: Profile, column: Column) -> Harm? {
  if cell.starts_with("'") { return :looks_guarded }
  match prediction.reading {
    :text(kept) => if kept == cell { none } else { :trimmed }
    :formula => :executed
    :fraction | :time(_) | :error_value => :converted
    :date(_) | :date_time(_, _) => if column is :date and prediction.is_full_date {
      none
    } else {
      :converted
    }
    :boolean(value) => if column is :general and shows_truth_as(profile, value, cell) {
      none
    } else {
      :converted
    }
    :number(number) => match column {
      :general => number.harm
      :text | :date => number.harm else :converted
      :numeric => if number.harm is some(harm) and not harm.keeps_number { harm } else { none }
    }
  }
}

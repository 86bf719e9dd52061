// Predicts which exported strings a spreadsheet would turn into dates, numbers or formulas, and
// guards those that would suffer. A guard is one apostrophe in front, and `restore` takes it off.

pub module

import ./harm
import ./importer/dates
import ./importer/numbers
import ./importer/profile as profiles
import ./importer/reading
import ./importer/times
import ./rescue as rescues

pub type Profile = profiles.Profile
pub type DateOrder = profiles.DateOrder
pub type DecimalMark = profiles.DecimalMark
pub type GroupMark = profiles.GroupMark
pub type DigitCount = profiles.DigitCount
pub type MonthNames = profiles.MonthNames
pub type Column = rescues.Column
pub type Reading = reading.Reading
pub type Number = numbers.Number
pub type Date = dates.Date
pub type Time = times.Time
pub type Harm = harm.Harm
pub type Rescue = rescues.Rescue

// The text to export. It has a rescue exactly when it was given a guard.
pub data SafeCell { text: Text, rescue: Rescue? }

// Returns what the importer would make of a cell that's exported as it is.
pub fn predict(cell: Str, profile: Profile) -> Reading { reading.read_cell(cell, profile) }

// Returns the cell with a guard if it needs one, and otherwise unchanged.
pub fn guard(cell: Str, profile: Profile, column: Column = :general) -> SafeCell {
  rescue = rescues.rescue_for(cell, profile, column)
  SafeCell { text: if rescue is none { cell } else { "'" + cell }, rescue }
}

// Returns the original of a text that came from `guard`, whichever profile that was given.
pub fn restore(safe_text: Str) -> Str { safe_text.trim_prefix("'") }

// Decides which cells need a guard, and says why.

import ./harm { Harm }
import ./importer/profile { Profile }
import ./importer/reading { Reading, read_cell }

// Why a cell was guarded: what it would have become, and what's wrong with that.
pub data Rescue { reading: Reading, harm: Harm }

pub Rescue is Shown {
  fn text(self) -> Text {
    "would be read as {describe(@reading)}, and {@harm.consequence}"
  }
}

// Returns none if the cell is safe as it is.
pub fn rescue_for(cell: Str, profile: Profile) -> Rescue? {
  reading = read_cell(cell, profile)
  harm = try harm_to(cell, reading)
  Rescue { reading, harm }
}

fn harm_to(cell: Str, reading: Reading) -> Harm? {
  if cell.starts_with("'") { return :looks_guarded }
  match reading {
    :text(kept) => if kept == cell { none } else { :trimmed }
    :formula => :executed
  }
}

// This never quotes the cell, so that an explanation is safe to print whatever the cell held.
fn describe(reading: Reading) -> Text {
  match reading {
    :text(_) => "text"
    :formula => "a formula"
  }
}

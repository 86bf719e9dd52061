// Puts a guard on a cell, and takes it off again.
//
// A guard is an apostrophe in front. That's no help to white space at the end of a cell, if the
// importer takes the apostrophe for ordinary text and trims it. There, a backtick closes the cell.

import ./importer/profile { Profile }

pub fn put_on(cell: Str, profile: Profile) -> Text {
  claim take_off(result) == cell

  would_be_trimmed = profile.trims_spaces and not profile.hides_apostrophe and ends_in_space(cell)
  if would_be_trimmed or looks_closed(cell) { "'" + cell + "`" } else { "'" + cell }
}

pub fn take_off(text: Str) -> Str {
  rest = text.strip_prefix("'") else return text
  if looks_closed(rest) { rest.trim_suffix("`") } else { rest }
}

// A cell that already ends like this gets one more backtick, so that it keeps its own.
fn looks_closed(text: Str) -> Bool {
  text.ends_with("`") and ends_in_space(text.trim_end_chars("`"))
}

fn ends_in_space(text: Str) -> Bool { text.trim_end().size < text.size }

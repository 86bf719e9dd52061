// The lemmas that help to prove the promises in proved.stet. None of them is a promise itself.

part of proved

proof fn plain_negatives_are_numerals(cell: Str, whole_digits: Size, profile: Profile) {
  require is_plain_negative(cell, whole_digits, profile)

  claim if parse_numeral(cell, profile) returns found {
    found is some(numeral)
      and numeral.whole.size == whole_digits
      and numeral.decimals.size <= max(cell.size - whole_digits - 2, 0)
      and numeral.exponent == 0
      and not numeral.is_percentage
      and not numeral.has_stray_group_mark
      and not numeral.has_dash_for_cents
      and not numeral.has_dot_after_letter
  }
}

proof fn skipping_stops_at_the_front(text: Str, at: Size) {
  claim if is_at_the_front(text, at)
      and utf8_whole(text, at)
      and not is_unseen(utf8_point(text, at)) {
    skip_invisible(text).bytes == text.bytes[at..]
  }
}

proof fn padding_keeps_the_number(cell: Str, profile: Profile) {
  spec without_bom = cell.trim_prefix("\u{feff}")

  claim every number: Str {
    if is_the_number_in(number, without_bom.trim(), profile) {
      is_the_number_in(number, cell, profile)
    }
  }

  prove is_around_at(without_bom, without_bom.trim(), spaces_from(without_bom, 0), profile)
  around_is_transitive(cell, without_bom, without_bom.trim(), profile)
}

proof fn digits_are_a_numeral(cell: Str, profile: Profile) {
  require not cell.is_empty(), every byte in cell.bytes { '0' <= byte <= '9' }

  claim if parse_numeral(cell, profile) returns found {
    found is some(numeral) and numeral.whole == cell
  }
}

// The steps of the proof of `parse_amount`, kept out of its way.

part of numerals

// This follows the cuts that `parse_amount` makes, so change the two together.
proof fn cuts_leave_the_number(text: Str, profile: Profile) {
  spec with_unit = cut_amount_sign(text, profile).1
  spec trimmed = trim_gaps(with_unit)
  spec unit = cut_unit(trimmed, profile).0
  spec inner = cut_unit(trimmed, profile).1
  spec unsigned = cut_amount_sign(trim_gaps(inner), profile).1
  spec bare = trim_gaps(unsigned)

  claim if unit is :percent { text.has('%') }
  claim is_around(text, bare, profile) by {
    around_is_transitive(text, with_unit, trimmed, profile)
    around_is_transitive(text, trimmed, inner, profile)
    around_is_transitive(text, inner, trim_gaps(inner), profile)
    around_is_transitive(text, trim_gaps(inner), unsigned, profile)
    around_is_transitive(text, unsigned, bare, profile)
  }

  // Nothing but its dash comes off the end of a round price, since no symbol fits there.
  spec last = if profile.reads_accounting_negatives { profile.decimal_mark.byte } else { '-' }

  claim if is_round_price(text, profile) and profile.reads_accounting_negatives {
    cut_amount_sign(text, profile).0 == :minus_at_the_end
  }

  claim if is_round_price(text, profile) { bare.is_empty() or bare.bytes.last() == last } by {
    prove inner.is_empty() or trim_gaps(inner).bytes.last() == last
  }
}

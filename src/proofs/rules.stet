part of rules

// The nights between two linked stays add nothing to the count.
pub proof fn gap_is_not_counted(
  scheme: Scheme,
  records: Records,
  how: Certainty,
  last: Day,
  night: Int,
) {
  require is_night_away(scheme, records, how, last), last < night <= last + scheme.link_within + 1
  require every between in last + 1..night { not is_night_away(scheme, records, how, between) }
  decreases night - last
  claim nights_used(scheme, records, how, night) == nights_used(scheme, records, how, last) + 1

  if night > last + 1 { gap_is_not_counted(scheme, records, how, last, night - 1) }
}

pub proof fn nights_used_are_ordered(scheme: Scheme, records: Records, night: Int) {
  decreases night - earliest_day
  claim nights_used(scheme, records, :surely, night)
    <= nights_used(scheme, records, :possibly, night)

  if night > earliest_day { nights_used_are_ordered(scheme, records, night - 1) }
}

part of rules

// The nights between two linked stays add nothing to the count.
pub proof fn gap_is_not_counted(
  scheme: Scheme,
  records: Records,
  how: Certainty,
  last: Day,
  night: Int,
) {
  require is_night_away(scheme, records, how, last), last < night <= last + scheme.link_within + 1
  require every between in last + 1..night { not is_night_away(scheme, records, how, between) }
  decreases night - last
  claim nights_used(scheme, records, how, night) == nights_used(scheme, records, how, last) + 1

  if night > last + 1 { gap_is_not_counted(scheme, records, how, last, night - 1) }
}

pub proof fn nights_used_are_ordered(scheme: Scheme, records: Records, night: Int) {
  decreases night - earliest_day
  claim nights_used(scheme, records, :surely, night)
    <= nights_used(scheme, records, :possibly, night)

  if night > earliest_day { nights_used_are_ordered(scheme, records, night - 1) }
}

// With no entry missing, "surely" and "possibly" give the same answers.

pub proof fn full_diary_has_certain_nights(scheme: Scheme, records: Records, night: Int) {
  require has_no_gaps(scheme, records, night)
  decreases night - earliest_day
  claim nights_used(scheme, records, :surely, night)
    == nights_used(scheme, records, :possibly, night)

  if night > earliest_day { full_diary_has_certain_nights(scheme, records, night - 1) }
}

pub proof fn full_week_is_certain(scheme: Scheme, records: Records, week: Int) {
  spec first = first_day(scheme, week)

  require week >= 0, has_no_gaps(scheme, records, first + 7)

  claim is_short(scheme, records, :surely, week) == is_short(scheme, records, :possibly, week)
  claim is_over_a_limit(scheme, records, :surely, week)
    == is_over_a_limit(scheme, records, :possibly, week)

  prove every night in first..first + 7 {
    if scheme.max_nights is not none {
      is_past_limit(scheme, records, :surely, night)
        == is_past_limit(scheme, records, :possibly, night)
    }
  } by {
    full_diary_has_certain_nights(scheme, records, night)
  }
}

pub proof fn full_diary_has_certain_breaks(scheme: Scheme, records: Records, from: Int, to: Int) {
  require has_no_gaps(scheme, records, first_day(scheme, to))
  decreases to
  claim breaks_taken(scheme, records, :surely, from, to)
    == breaks_taken(scheme, records, :possibly, from, to)

  if to > 0 {
    full_week_is_certain(scheme, records, to - 1)
    full_diary_has_certain_breaks(scheme, records, from, to - 1)
    full_diary_has_certain_breaks(scheme, records, window_start(scheme, to - 1), to - 1)
  }
}

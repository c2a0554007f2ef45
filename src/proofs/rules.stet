part of rules

// The nights between two linked stays add nothing to the count.
pub proof fn gap_is_not_counted(
  scheme: Scheme,
  records: Records,
  how: Certainty,
  last: Day,
  night: Int,
) {
  require is_night_away(scheme, records, how, last), last < night <= last + scheme.link_within + 1
  require every between in last + 1..night { not is_night_away(scheme, records, how, between) }
  decreases night - last
  claim nights_used(scheme, records, how, night) == nights_used(scheme, records, how, last) + 1

  if night > last + 1 { gap_is_not_counted(scheme, records, how, last, night - 1) }
}

pub proof fn nights_used_are_ordered(scheme: Scheme, records: Records, night: Int) {
  decreases night - earliest_day
  claim nights_used(scheme, records, :surely, night)
    <= nights_used(scheme, records, :possibly, night)

  if night > earliest_day { nights_used_are_ordered(scheme, records, night - 1) }
}

proof fn breaks_add_up(scheme: Scheme, records: Records, from: Int, middle: Int, to: Int) {
  require 0 <= from <= middle <= to
  decreases to
  claim breaks_taken(scheme, records, from, to)
    == breaks_taken(scheme, records, from, middle) + breaks_taken(scheme, records, middle, to)

  if middle < to { breaks_add_up(scheme, records, from, middle, to - 1) }
}

pub proof fn keeps_to_breaks(scheme: Scheme, records: Records, from: Int, to: Int) {
  require from >= max(to - scheme.breaks.window, 0)
  decreases to
  claim breaks_taken(scheme, records, from, to) <= scheme.breaks.allowed

  if from < to {
    keeps_to_breaks(scheme, records, from, to - 1)
    breaks_add_up(scheme, records, window_start(scheme, to - 1), from, to - 1)
  }
}

proof fn sure_need_is_possible(scheme: Scheme, records: Records, week: Int) {
  claim if needs_break(scheme, records, :surely, week) {
    needs_break(scheme, records, :possibly, week)
  }

  spec first = first_day(scheme, week)
  prove every night in first..first + 7 {
    if is_past_limit(scheme, records, :surely, night) {
      is_past_limit(scheme, records, :possibly, night)
    }
  } by {
    nights_used_are_ordered(scheme, records, night)
  }
}

pub proof fn breaks_are_within_bounds(scheme: Scheme, records: Records, from: Int, to: Int) {
  require from >= max(to - scheme.breaks.window, 0)
  decreases to
  claim breaks_bound(scheme, records, :surely, from, to)
    <= breaks_taken(scheme, records, from, to)
    <= breaks_bound(scheme, records, :possibly, from, to)

  if from < to {
    sure_need_is_possible(scheme, records, to - 1)
    breaks_are_within_bounds(scheme, records, from, to - 1)
    breaks_are_within_bounds(scheme, records, window_start(scheme, to - 1), from)
    breaks_add_up(scheme, records, window_start(scheme, to - 1), from, to - 1)
  }
}

// With no entry missing, "surely" and "possibly" give the same answers.

pub proof fn full_diary_has_certain_nights(scheme: Scheme, records: Records, night: Int) {
  require has_no_gaps(scheme, records, night)
  decreases night - earliest_day
  claim nights_used(scheme, records, :surely, night)
    == nights_used(scheme, records, :possibly, night)

  if night > earliest_day { full_diary_has_certain_nights(scheme, records, night - 1) }
}

pub proof fn full_week_has_certain_hours(scheme: Scheme, records: Records, week: Int) {
  claim if is_week_filled_in(scheme, records, week) {
    is_short(scheme, records, :surely, week) == is_short(scheme, records, :possibly, week)
  }
}

pub proof fn full_week_is_certain(scheme: Scheme, records: Records, week: Int) {
  spec first = first_day(scheme, week)

  require week >= 0, has_no_gaps(scheme, records, first + 7)

  claim is_short(scheme, records, :surely, week) == is_short(scheme, records, :possibly, week)
  claim is_over_a_limit(scheme, records, :surely, week)
    == is_over_a_limit(scheme, records, :possibly, week)

  prove every night in first..first + 7 {
    if scheme.max_nights is not none {
      is_past_limit(scheme, records, :surely, night)
        == is_past_limit(scheme, records, :possibly, night)
    }
  } by {
    full_diary_has_certain_nights(scheme, records, night)
  }
}

pub proof fn full_diary_has_certain_breaks(scheme: Scheme, records: Records, from: Int, to: Int) {
  require has_no_gaps(scheme, records, first_day(scheme, to))
  decreases to
  claim breaks_bound(scheme, records, :surely, from, to)
    == breaks_bound(scheme, records, :possibly, from, to)

  if to > max(from, 0) {
    full_week_is_certain(scheme, records, to - 1)
    full_diary_has_certain_breaks(scheme, records, from, to - 1)
    full_diary_has_certain_breaks(scheme, records, window_start(scheme, to - 1), from)
  }
}

// Filling in gaps narrows each answer: what surely held still does, and nothing new is possible.

proof fn away_nights_narrow(scheme: Scheme, records: Records, fuller: Records, night: Int) {
  require fills_gaps(scheme, records, fuller)
  claim if is_night_away(scheme, records, :surely, night) {
    is_night_away(scheme, fuller, :surely, night)
  }

  claim if is_night_away(scheme, fuller, :possibly, night) {
    is_night_away(scheme, records, :possibly, night)
  }
}

pub proof fn nights_used_narrow(scheme: Scheme, records: Records, fuller: Records, night: Int) {
  require fills_gaps(scheme, records, fuller)
  decreases night - earliest_day
  claim nights_used(scheme, records, :surely, night) <= nights_used(scheme, fuller, :surely, night)
  claim nights_used(scheme, fuller, :possibly, night)
    <= nights_used(scheme, records, :possibly, night)

  if night > earliest_day {
    nights_used_narrow(scheme, records, fuller, night - 1)
    away_nights_narrow(scheme, records, fuller, night - 1)
  }
}

pub proof fn hours_narrow(scheme: Scheme, records: Records, fuller: Records, week: Int) {
  require fills_gaps(scheme, records, fuller)
  claim if is_short(scheme, records, :surely, week) { is_short(scheme, fuller, :surely, week) }
  claim if is_short(scheme, fuller, :possibly, week) { is_short(scheme, records, :possibly, week) }

  spec first = first_day(scheme, week)
  prove every day in first..first + 7 {
    hours_of(record_on(records, day)) <= hours_of(record_on(fuller, day))
  }

  prove every day in first..first + 7 {
    most_hours_of(record_on(fuller, day)) <= most_hours_of(record_on(records, day))
  }
}

// This is why a week that's over the limit with gaps stays over it, even with a cap on care costs.
proof fn more_pay_counts_no_less(
  scheme: Scheme,
  pay: Int,
  more_pay: Int,
  tax: Int,
  pension: Int,
  care_costs: Int,
) {
  require pay <= more_pay
  claim counted(scheme, pay, tax, pension, care_costs)
    <= counted(scheme, more_pay, tax, pension, care_costs)
}

proof fn pay_narrows(scheme: Scheme, records: Records, fuller: Records, week: Int) {
  require fills_gaps(scheme, records, fuller)
  claim if is_overpaid(scheme, records, :surely, week) {
    is_overpaid(scheme, fuller, :surely, week)
  }

  claim if is_overpaid(scheme, fuller, :possibly, week) {
    is_overpaid(scheme, records, :possibly, week)
  }

  spec first = first_day(scheme, week)
  prove every day in first..first + 7 { record_on(fuller, day).fills_in(record_on(records, day)) }
  prove every day in first..first + 7 {
    pay_of(record_on(records, day)) <= pay_of(record_on(fuller, day))
  }

  prove pay_in_week(records, first) <= pay_in_week(fuller, first)

  // Filling in gaps adds no deduction.
  prove every kind: Deduction {
    deduction_in_week(records, kind, first) == deduction_in_week(fuller, kind, first)
  }

  // So only the pay differs.
  more_pay_counts_no_less(
    scheme,
    pay_in_week(records, first),
    pay_in_week(fuller, first),
    deduction_in_week(records, :tax, first),
    deduction_in_week(records, :pension, first),
    deduction_in_week(records, :care_costs, first),
  )
}

pub proof fn limits_narrow(scheme: Scheme, records: Records, fuller: Records, week: Int) {
  require fills_gaps(scheme, records, fuller)
  claim if is_over_a_limit(scheme, records, :surely, week) {
    is_over_a_limit(scheme, fuller, :surely, week)
  }

  claim if is_over_a_limit(scheme, fuller, :possibly, week) {
    is_over_a_limit(scheme, records, :possibly, week)
  }

  pay_narrows(scheme, records, fuller, week)
  spec first = first_day(scheme, week)
  prove every night in first..first + 7 {
    (if is_past_limit(scheme, records, :surely, night) {
      is_past_limit(scheme, fuller, :surely, night)
    })
      and if is_past_limit(scheme, fuller, :possibly, night) {
        is_past_limit(scheme, records, :possibly, night)
      }
  } by {
    nights_used_narrow(scheme, records, fuller, night)
  }
}

pub proof fn breaks_narrow(scheme: Scheme, records: Records, fuller: Records, from: Int, to: Int) {
  require fills_gaps(scheme, records, fuller)
  decreases to
  claim breaks_bound(scheme, records, :surely, from, to)
    <= breaks_bound(scheme, fuller, :surely, from, to)
  claim breaks_bound(scheme, fuller, :possibly, from, to)
    <= breaks_bound(scheme, records, :possibly, from, to)

  if to > max(from, 0) {
    hours_narrow(scheme, records, fuller, to - 1)
    limits_narrow(scheme, records, fuller, to - 1)
    breaks_narrow(scheme, records, fuller, from, to - 1)
    breaks_narrow(scheme, records, fuller, window_start(scheme, to - 1), from)
  }
}

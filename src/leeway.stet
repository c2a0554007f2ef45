// How many break weeks and nights away a scheme still allows.
import ./absences { Absence, Unrecorded }
import ./calendar { Day }
import ./day_records { Records }
import ./rules {
  breaks_before, breaks_taken, could_be_truth, has_no_gaps, is_night_away, nights_used,
}
import ./schemes { Scheme }
import ./weeks { Bounds, Week }

pub data Breaks {
  week: Day,  // the first day of the week that these are available for
  left: Bounds,
  next_return: Day?,  // when the oldest one that was surely used leaves the window
}

// Counts for the current week while it lacks entries, and for the next once it's filled in.
pub fn breaks(scheme: Scheme, all_weeks: [Week]) -> Breaks {
  is_open = all_weeks.last() is some(current) and not current.totals.is_complete
  earlier = if is_open { all_weeks[..all_weeks.size - 1] } else { all_weeks }
  rule = scheme.breaks
  used = weeks.breaks_used(rule, earlier)
  oldest: read Week? =
    weeks.break_window(rule, earlier).first_where(week => week.uses_break() == :yes)
  Breaks {
    week: scheme.start + 7 * earlier.size,
    left: Bounds { least: rule.allowed - used.most, most: rule.allowed - used.least },
    next_return: if oldest is some(week) { week.first + 7 * rule.window } else { none },
  }
}

// What `breaks` tells her, given the weeks from `assess`.
pub proof fn breaks_left_are_right(
  scheme: Scheme,
  records: Records,
  all_weeks: [Week],
  truth: Records,
) {
  require weeks.follow_rules(all_weeks, scheme, records)
  require breaks(scheme, all_weeks) returns _

  spec told = breaks(scheme, all_weeks)
  spec current = all_weeks.size - 1
  spec next = if current < 0 or rules.is_week_filled_in(scheme, records, current) {
    current + 1
  } else {
    current
  }

  spec window_start = rules.window_start(scheme, next)
  spec allowed = scheme.breaks.allowed
  claim told.week == rules.first_day(scheme, next)

  // The true number is in the range, whatever the missing entries turn out to say.
  claim if could_be_truth(scheme, records, truth, told.week) {
    told.left.least <= allowed - breaks_taken(scheme, truth, window_start, next) <= told.left.most
  }

  // Its ends are what's left after the breaks that may have been used, and those that surely were.
  claim told.left.least == allowed - breaks_before(scheme, records, :possibly, next)
  claim told.left.most == allowed - breaks_before(scheme, records, :surely, next)
  claim if has_no_gaps(scheme, records, told.week) { told.left.least == told.left.most }

  // The first to come back is the oldest that was surely used.
  claim match told.next_return {
    some(day) => any oldest in window_start..next {
      day == rules.first_day(scheme, oldest + scheme.breaks.window)
        and rules.surely_uses_break(scheme, records, oldest)
        and not any week in window_start..oldest { rules.surely_uses_break(scheme, records, week) }
    }
    none => not any week in window_start..next { rules.surely_uses_break(scheme, records, week) }
  }

  weeks.counts_breaks(scheme, records, all_weeks[..next], next - window_start)
  if could_be_truth(scheme, records, truth, told.week) {
    rules.breaks_narrow(scheme, records, truth, window_start, next)
    rules.breaks_are_within_bounds(scheme, truth, window_start, next)
  }

  if has_no_gaps(scheme, records, told.week) {
    rules.full_diary_has_certain_breaks(scheme, records, window_start, next)
  }

  prove every number, week in all_weeks {
    (week.uses_break() == :yes) == rules.surely_uses_break(scheme, records, number)
  }

  if all_weeks[window_start..next].find_where(week => week.uses_break() == :yes) is some(offset) {
    prove rules.surely_uses_break(scheme, records, window_start + offset)
    prove told.next_return is some(day)
      and day == rules.first_day(scheme, window_start + offset + scheme.breaks.window)
  }
}

pub data Nights {
  night: Day,  // the first night that these are available for
  left: Bounds,
  fresh_from: Day?,  // the first night on which a new stay surely isn't linked, if that's later
}

spec fn is_last_before(
  scheme: Scheme,
  records: Records,
  how: rules.Certainty,
  last: Int,
  night: Int,
) -> Bool {
  last < night
    and is_night_away(scheme, records, how, last)
    and every later in last + 1..night { not is_night_away(scheme, records, how, later) }
}

// The absence that `night` would join, if he spent it away.
fn absence_to_join(
  scheme: Scheme,
  records: Records,
  night: Day,
  unrecorded: Unrecorded,
) -> Absence? {
  spec how = unrecorded.certainty()
  claim (result?.nights.size else 0) == nights_used(scheme, records, how, night)
  claim if result is some(absence) {
    absence.nights.last() is some(last) and is_last_before(scheme, records, how, last, night)
  }

  earlier = absences.find(scheme, records, try Day.of(night - 1), unrecorded)
  latest = try earlier.last()
  spec last_night = latest.nights[latest.nights.size - 1]
  prove if night <= last_night + scheme.link_within + 1 {
    nights_used(scheme, records, how, night) == latest.nights.size
  } by {
    rules.gap_is_not_counted(scheme, records, how, last_night, night)
  }

  if night <= latest.links_through(scheme.link_within) { latest } else { none }
}

// Counts from tonight, or from tomorrow once tonight is recorded. Returns none if there's no limit.
pub fn nights(scheme: Scheme, records: Records, today: Day) -> Nights? {
  spec next = today + Int(rules.record_on(records, today).night is not none)
  claim (result is none) == (scheme.max_nights is none)
  claim if result is some(told) { told.night == next }

  // The true number is in the range, whatever the missing entries turn out to say.
  claim every truth: Records {
    if result is some(told)
        and scheme.max_nights is some(allowed)
        and could_be_truth(scheme, records, truth, next) {
      told.left.least
        <= max(allowed - nights_used(scheme, truth, :surely, next), 0)
        <= told.left.most
    }
  } by {
    rules.nights_used_narrow(scheme, records, truth, next)
  }

  // Its ends are what's left if every unrecorded night was away, and if none was.
  claim if result is some(told) and scheme.max_nights is some(allowed) {
    told.left.least == max(allowed - nights_used(scheme, records, :possibly, next), 0)
      and told.left.most == max(allowed - nights_used(scheme, records, :surely, next), 0)
  }

  claim if result is some(told) and has_no_gaps(scheme, records, next) {
    told.left.least == told.left.most
  } by {
    rules.full_diary_has_certain_nights(scheme, records, next)
  }

  // The count starts afresh once the last night that may have been away is too far back to link.
  claim if result is some(told) {
    match told.fresh_from {
      some(fresh) => fresh > next
        and is_last_before(scheme, records, :possibly, fresh - scheme.link_within - 2, next)
      none => nights_used(scheme, records, :possibly, next) == 0
    }
  }

  limit = try scheme.max_nights
  night: Day = if records.on(today).night is none { today } else { today + 1 }
  shortest = absence_to_join(scheme, records, night, :at_home)
  longest = absence_to_join(scheme, records, night, :away)
  Nights {
    night,
    left: Bounds { least: nights_left(limit, longest), most: nights_left(limit, shortest) },
    fresh_from: if longest is some(absence) {
      absence.links_through(scheme.link_within) + 1
    } else {
      none
    },
  }
}

fn nights_left(limit: Int, absence: Absence?) -> Int {
  if absence is some(current) { max(limit - current.nights.size, 0) } else { limit }
}

// How many break weeks and nights away a scheme still allows.
import ./absences { Absence, Unrecorded }
import ./calendar { Day }
import ./diary { Records }
import ./schemes { Scheme }
import ./weeks { Bounds, Week }

pub data Breaks {
  week: Day,  // the first day of the week that these are available for
  left: Bounds,
  next_return: Day?,  // when the oldest one that was surely used leaves the window
}

// Counts for the current week while it lacks entries, and for the next once it's filled in.
pub fn breaks(scheme: Scheme, all_weeks: [Week]) -> Breaks {
  is_open = all_weeks.last() is some(current) and not current.totals.is_complete()
  earlier = if is_open { all_weeks[..all_weeks.size - 1] } else { all_weeks }
  rule = scheme.breaks
  used = weeks.breaks_used(rule, earlier)
  oldest = weeks.break_window(rule, earlier).first_where(week => week.uses_break() == :yes)
  Breaks {
    week: scheme.start + 7 * earlier.size,
    // There may be more unknown weeks than break weeks for them to have used.
    left: Bounds { least: max(rule.allowed - used.most, 0), most: rule.allowed - used.least },
    next_return: if oldest is some(week) { week.first + 7 * rule.window } else { none },
  }
}

pub data Nights {
  night: Day,  // the first night that these are available for
  left: Bounds,
  fresh_from: Day?,  // the first night on which a new stay surely isn't linked, if that's later
}

// The absence that `night` would join, if he spent it away.
fn absence_to_join(
  scheme: Scheme,
  records: Records,
  night: Day,
  unrecorded: Unrecorded,
) -> Absence? {
  earlier = absences.find(scheme, records, try Day.of(night - 1), unrecorded)
  latest = try earlier.last()
  if night <= latest.links_through(scheme.link_within) { latest } else { none }
}

// Counts from tonight, or from tomorrow once tonight is recorded. Returns none if there's no limit.
pub fn nights(scheme: Scheme, records: Records, today: Day) -> Nights? {
  limit = try scheme.max_nights
  night: Day = if records.on(today).night is none { today } else { today + 1 }
  shortest = absence_to_join(scheme, records, night, :at_home)
  longest = absence_to_join(scheme, records, night, :away)
  Nights {
    night,
    left: Bounds { least: nights_left(limit, longest), most: nights_left(limit, shortest) },
    fresh_from: if longest is some(absence) {
      absence.links_through(scheme.link_within) + 1
    } else {
      none
    },
  }
}

fn nights_left(limit: Int, absence: Absence?) -> Int {
  if absence is some(current) { max(limit - current.nights.size, 0) } else { limit }
}

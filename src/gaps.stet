// Where missing entries may hide a change, and how far they may move one that the diary shows.
import ./absences { Absence }
import ./answers { Answer }
import ./calendar { Day }
import ./day_records { Records }
import ./needs
import ./rules
import ./schemes { Event, Scheme }
import ./weeks { Week }

part proofs/gaps

// The day from which she has to be told that missing entries may hide a change from this scheme.
pub fn hiding_from(scheme: Scheme, records: Records, today: Day) -> Day? {
  claim (result is none) == (scheme.reporting is none or rules.has_no_gaps(scheme, records, today))
  claim if result is some(first) {
    scheme.start <= first < today
      and not rules.is_filled_in(scheme, records, first)
      and rules.has_no_gaps(scheme, records, first)
  }

  // She's only left unwarned of a gap if the scheme could have no change to report.
  claim every event: Event {
    if result is none and scheme.reporting?.days_allowed.get(event) is not none {
      rules.has_no_gaps(scheme, records, today)
    }
  }

  if scheme.reporting is none { return none }
  for day in scheme.start..today {
    if needs.lacks_any(scheme, records.on(day)) { return day }
  }

  none
}

// The first night from this one on that has an entry.
pub fn next_recorded(records: Records, night: Day) -> Day {
  proved require any later: Day {
    later >= night and rules.record_on(records, later).night is not none
  }

  claim result >= night and rules.record_on(records, result).night is not none
  claim every between in night..result { rules.record_on(records, between).night is none }

  var next = night
  while records.on(next).night is none { next += 1 }

  next
}

fn first_unrecorded(scheme: Scheme, records: Records, night: Day) -> Day {
  claim result == rules.first_unrecorded(scheme, records, night)

  var first = night
  while first > scheme.start and records.on(first - 1).night is none { first -= 1 }

  first
}

fn first_past_limit(scheme: Scheme, records: Records, longest: [Absence], night: Day) -> Day {
  proved require every absence in longest { is_longest(absence, scheme, records) }
  proved require night >= scheme.start, rules.passes_limit(scheme, records, night)
  claim result == rules.first_past_limit(scheme, records, night)

  limit = scheme.max_nights else panic("only a limit can be passed")
  absence =
    longest.first_where(each => each.nights.has(night)) else panic("a night away is in an absence")
  proof rules.nights_used_are_ordered(scheme, records, night)
  proof leads_back(
    scheme,
    records,
    absence,
    limit,
    rules.nights_used(scheme, records, :possibly, night),
  )
  max(absence.nights[limit], scheme.start)
}

fn first_undecided(scheme: Scheme, all_weeks: [Week], day: Day, holds: fn(Week) -> Answer) -> Day {
  spec week = (day - scheme.start) / 7
  claim every records: Records {
    every lapse: rules.Lapse {
      if tells_undecided(all_weeks, holds, scheme, records, lapse) {
        result == rules.first_day(scheme, rules.first_undecided(scheme, records, lapse, week))
      }
    }
  }

  var number = (day - scheme.start) / 7
  while number > 0 and holds(all_weeks[number - 1]) == :maybe {
    invariant every records: Records {
      every lapse: rules.Lapse {
        if tells_undecided(all_weeks, holds, scheme, records, lapse) {
          rules.first_undecided(scheme, records, lapse, number)
            == rules.first_undecided(scheme, records, lapse, week)
        }
      }
    }

    number -= 1
  }

  scheme.start + 7 * number
}

// The first day on which a change that the diary shows on `day` may really have happened. `longest`
// has the absences that there would be if every unrecorded night was away.
pub fn earliest_day(
  scheme: Scheme,
  records: Records,
  all_weeks: [Week],
  longest: [Absence],
  event: Event,
  day: Day,
) -> Day {
  proved require weeks.follow_rules(all_weeks, scheme, records)
  proved require every absence in longest { is_longest(absence, scheme, records) }
  proved require day >= scheme.start,
    event != :nights_used_up or rules.passes_limit(scheme, records, day)
  claim result == rules.earliest(scheme, records, event, day)

  match event {
    :stay_start => first_unrecorded(scheme, records, day)
    :stay_end => day  // It's already dated as early as it can be.
    :nights_used_up => first_past_limit(scheme, records, longest, day)
    :low_hours | :enough_hours =>
      first_undecided(scheme, all_weeks, day, week => week.is_short_of_hours)
    :breaks_used_up => first_undecided(scheme, all_weeks, day, week => week.is_out_of_breaks())
    :high_earnings | :lower_earnings =>
      first_undecided(scheme, all_weeks, day, week => week.earns_too_much)
  }
}

// Finds the changes in the diary that a scheme has to be told of.
import time
import ./absences
import ./answers { Answer }
import ./calendar { Day, date_of }
import ./day_records { DayRecord, Records }
import ./diary_entries { Place }
import ./gaps
import ./rules
import ./schemes { Event, Scheme }
import ./weeks { Week }

part proofs/changes

// `place` is only for the start or the end of a stay.
pub data Change { scheme: Text, event: Event, date: time.Date, place: Place? = none }

pub data Due {
  change: Change,
  deadline: time.Date,
  earliest_deadline: time.Date,   // however the missing entries turn out
  latest_end: time.Date? = none,  // for a stay's end, the next night that's recorded
}

data Happening { event: Event, day: Day, place: Place? = none }

// After an unrecorded night, a stay may be a new one, so it's taken to be. One whose end wasn't
// recorded is dated as early as it could have ended.
fn stays(scheme: Scheme, records: Records) -> List<Happening> {
  claim every happening: Happening {
    result.has(happening)
      == (happening.place is some(place)
        and (happening.event == :stay_start
            and rules.stay_starts(scheme, records, happening.day, place)
          or happening.event == :stay_end
            and rules.stay_ends(scheme, records, happening.day, place)))
  }

  days = records.by_day.keys().sorted()
  prove every i in 0..days.size {
    every j in i + 1..days.size { days[i] < days[j] }
  }

  prove every day: Day { days.has(day) or rules.record_on(records, day).night is none }
  var found = List<Happening>(), previous: (Day, Place)? = none
  for index, day in days {
    invariant is_latest_night(records, previous, read_through(days, index))
    invariant every happening: Happening {
      found.has(happening) == is_stay_shown(scheme, records, happening, read_through(days, index))
    }

    prove every between in read_through(days, index) + 1..day {
      rules.record_on(records, between).night is none
    }

    place = records.on(day).night else continue
    if previous is some((last_night, left)) and left != place and scheme.places.has(left) {
      found.push(Happening { event: :stay_end, day: last_night + 1, place: left })
    }

    is_same_stay = previous is some((night, at)) and night + 1 == day and at == place
    if scheme.places.has(place) and not is_same_stay {
      found.push(Happening { event: :stay_start, day, place })
    }

    previous = (day, place)
  }

  found
}

fn limits_passed(scheme: Scheme, records: Records, through: Day) -> List<Happening> {
  claim every happening: Happening {
    result.has(happening)
      == (happening.event == :nights_used_up
        and happening.place is none
        and happening.day <= through
        and rules.passes_limit(scheme, records, happening.day))
  }

  limit = scheme.max_nights else return []
  absences.find(scheme, records, through, :at_home)
    .filter(absence => absence.nights.size > limit)
    .map(absence => Happening { event: :nights_used_up, day: absence.nights[limit] })
}

// A run of weeks in which something holds is one change, and its end may be another. A week that
// leaves it open may have ended the run, so the next one starts a new run.
fn runs(
  all_weeks: [Week],
  start: Event,
  end: Event?,
  holds: fn(Week) -> Answer,
) -> List<Happening> {
  claim every happening: Happening {
    result.has(happening)
      == any i in 0..all_weeks.size { is_turn(all_weeks, start, end, holds, i, happening) }
  }

  var found = List<Happening>(), previous = Answer.no, last_known = Answer.no
  for index, week in all_weeks {
    invariant (previous == :yes) == (index > 0 and holds(all_weeks[index - 1]) == :yes)
    invariant (last_known == :yes) == is_in_run(all_weeks, holds, index)

    answer = holds(week)
    if answer == :yes and previous != :yes {
      found.push(Happening { event: start, day: week.first })
    }

    if answer == :no and last_known == :yes and end is some(event) {
      found.push(Happening { event, day: week.first })
    }

    previous = answer
    if answer != :maybe { last_known = answer }
  }

  found
}

fn happenings(
  scheme: Scheme,
  records: Records,
  all_weeks: [Week],
  last_day: Day,
) -> List<Happening> {
  proved require every day, _ in records.by_day { day <= last_day }
  proved require weeks.follow_rules(all_weeks, scheme, records)
  proved require last_day < rules.first_day(scheme, all_weeks.size)
  claim every each: Happening {
    result.has(each) == rules.happens(scheme, records, each.event, each.day, each.place)
  }

  prove every each: Happening {
    if each.day > last_day {
      not rules.happens(scheme, records, each.event, each.day, each.place)
    }
  } by {
    nothing_happens_after(scheme, records, last_day, each)
  }

  prove every each: Happening {
    if each.day <= last_day { turns_are_right(scheme, records, all_weeks, each) }
  } by {
    turns_follow_rules(scheme, records, all_weeks, each)
  }

  stays(scheme, records)
    + limits_passed(scheme, records, last_day)
    + runs(all_weeks, :low_hours, :enough_hours, week => week.is_short_of_hours)
    + runs(all_weeks, :breaks_used_up, none, week => week.is_out_of_breaks())
    + runs(all_weeks, :high_earnings, :lower_earnings, week => week.earns_too_much)
}

// Whether the scheme has to be told of this change, and with just these dates.
pub spec fn is_due(scheme: Scheme, records: Records, due: Due) -> Bool {
  change = due.change
  day = change.date.day_number()
  change.scheme == scheme.name
    and day >= scheme.start
    and rules.happens(scheme, records, change.event, day, change.place)
    and scheme.reporting?.days_allowed.get(change.event) is some(days_allowed)
    and due.deadline.day_number() == day + days_allowed
    and due.earliest_deadline.day_number()
      == rules.earliest(scheme, records, change.event, day) + days_allowed
    and match due.latest_end {
      some(latest) => change.event == :stay_end
        and change.place is some(place)
        and rules.shows_end_of_stay(scheme, records, day, place, latest.day_number())
      none => change.event != :stay_end
    }
}

// This depends on the entries and not on today's date, so a wrong clock can't hide a change.
pub fn find(scheme: Scheme, records: Records) -> List<Due> {
  // No change is missed or made up, and each has the deadline that the scheme gives it.
  claim every due: Due { result.has(due) == is_due(scheme, records, due) }

  last_day = records.by_day.keys().max() else {
    prove every due: Due { not is_due(scheme, records, due) } by {
      nothing_happens_after(scheme, records, rules.earliest_day - 1, happening_of(due))
    }

    return []
  }

  all_weeks = weeks.assess(scheme, records, last_day)
  longest = absences.find(scheme, records, last_day, :away)
  in_order = happenings(scheme, records, all_weeks, last_day).sorted_by(each => each.day)

  var found = List<Due>()
  for index, happening in in_order {
    invariant every due: Due {
      found.has(due) == (is_due(scheme, records, due) and in_order[..index].has(happening_of(due)))
    }

    Happening { event, day, place } = happening
    days_allowed = scheme.reporting?.days_allowed.get(event) else continue
    if day < scheme.start { continue }

    earliest = gaps.earliest_day(scheme, records, all_weeks, longest, event, day)
    found.push(Due {
      change: Change { scheme: scheme.name, event, date: date_of(day), place },
      deadline: date_of(day + days_allowed),
      earliest_deadline: date_of(earliest + days_allowed),
      latest_end: if event == :stay_end { date_of(gaps.next_recorded(records, day)) } else { none },
    })
  }

  found
}

// However the gaps are filled in, a change is never due before its earliest deadline, unless it
// proves to continue one that the diary already showed.
pub proof fn is_never_due_sooner(
  scheme: Scheme,
  records: Records,
  fuller: Records,
  shown: Due,
  real: Due,
) {
  spec event = shown.change.event
  spec place = shown.change.place
  spec day = shown.change.date.day_number()
  spec from = real.change.date.day_number()

  require rules.fills_gaps(scheme, records, fuller)
  require is_due(scheme, records, shown), is_due(scheme, fuller, real)
  require real.change.event == event, real.change.place == place
  require rules.lasts(scheme, fuller, event, place, from, day)

  claim real.deadline.day_number() >= shown.earliest_deadline.day_number()
    or any earlier in from..day { rules.happens(scheme, records, event, earlier, place) }

  rules.never_happens_sooner(scheme, records, fuller, event, place, from, day)
}

// However the gaps are filled in, a stay ends neither before its listed date nor after its latest.
pub proof fn stay_ends_between(
  scheme: Scheme,
  records: Records,
  fuller: Records,
  shown: Due,
  real_end: Day,
) {
  spec place = shown.change.place
  spec day = shown.change.date.day_number()

  require rules.fills_gaps(scheme, records, fuller)
  require is_due(scheme, records, shown), shown.change.event == :stay_end
  require real_end >= day - 1, rules.record_on(fuller, real_end).night != place
  require every night in day - 1..real_end { rules.record_on(fuller, night).night == place }

  claim shown.latest_end is some(latest) and day <= real_end <= latest.day_number()
}

// With no entry missing before a change, it has nothing earlier to warn of.
pub proof fn full_diary_has_no_warning(scheme: Scheme, records: Records, due: Due) {
  spec day = due.change.date.day_number()

  require is_due(scheme, records, due), rules.has_no_gaps(scheme, records, day)

  claim due.earliest_deadline == due.deadline

  rules.full_diary_has_certain_dates(scheme, records, due.change.event, due.change.place, day)
}

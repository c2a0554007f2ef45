part of changes

// The last day that `stays` has read, once it has read `count` of them.
spec fn read_through(days: [Day], count: Int) -> Int {
  if days.get(count - 1) is some(day) { day } else { rules.earliest_day - 1 }
}

spec fn is_latest_night(records: Records, latest: (Day, Place)?, through: Int) -> Bool {
  match latest {
    some((night, place)) => night <= through
      and rules.record_on(records, night).night == place
      and every later in night + 1..through + 1 { rules.record_on(records, later).night is none }
    none => every night: Day {
      night > through or rules.record_on(records, night).night is none
    }
  }
}

// Whether the nights through that day show this start or end of a stay.
spec fn is_stay_shown(
  scheme: Scheme,
  records: Records,
  happening: Happening,
  through: Int,
) -> Bool {
  place = happening.place else return false
  day = happening.day
  happening.event == :stay_start
      and day <= through
      and rules.stay_starts(scheme, records, day, place)
    or happening.event == :stay_end and any next: Day {
      next <= through and rules.shows_end_of_stay(scheme, records, day, place, next)
    }
}

// Whether the night of `day` is the first to show it.
spec fn is_shown_by_night(
  scheme: Scheme,
  records: Records,
  happening: Happening,
  previous: (Day, Place)?,
  day: Day,
) -> Bool {
  place = happening.place else return false
  tonight = rules.record_on(records, day).night else return false
  happening.event == :stay_start
      and happening.day == day
      and rules.stay_starts(scheme, records, day, place)
    or happening.event == :stay_end
      and scheme.places.has(place)
      and tonight != place
      and previous is some((night, left))
      and left == place
      and happening.day == night + 1
}

proof fn next_night_shows(
  scheme: Scheme,
  records: Records,
  happening: Happening,
  previous: (Day, Place)?,
  through: Int,
  day: Day,
) {
  require is_latest_night(records, previous, through), through < day
  require every between in through + 1..day { rules.record_on(records, between).night is none }
  claim is_stay_shown(scheme, records, happening, day)
    == (is_stay_shown(scheme, records, happening, through)
      or is_shown_by_night(scheme, records, happening, previous, day))

  if happening.event == :stay_end and happening.place is some(place) {
    prove rules.shows_end_of_stay(scheme, records, happening.day, place, day)
      == is_shown_by_night(scheme, records, happening, previous, day)
  }
}

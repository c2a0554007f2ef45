// Joins his nights away into absences, as one scheme counts them.
import ./calendar { Day }
import ./day_records { Records }
import ./rules { Certainty, is_night_away, nights_used }
import ./schemes { Count, Scheme }

part proofs/absences

// One stay, or several that are linked. The nights between linked stays aren't in it.
pub data Absence { nights: List<Day> } where nights.size > 0

fn Absence.last(self) -> Day { @nights[@nights.size - 1] }

// The last night on which a new stay would still join this absence.
pub fn Absence.links_through(self, within: Count) -> Int { @last() + within + 1 }

// What to suppose of the nights that have no entry. One more night away can only lengthen or join
// absences, so the truth lies between the answers for these two.
pub type Unrecorded = at_home | away

pub spec fn Unrecorded.certainty(self) -> Certainty {
  if self == :away { :possibly } else { :surely }
}

fn is_away(scheme: Scheme, records: Records, night: Day, unrecorded: Unrecorded) -> Bool {
  // A recorded night counts by its place alone, and no night is made up unless that's asked for.
  claim if records.by_day.get(night)?.night is some(place) {
    result == any counted in scheme.places { counted == place }
  } else {
    unrecorded == :away or not result
  }

  claim result == is_night_away(scheme, records, unrecorded.certainty(), night)

  match records.on(night).night {
    some(place) => scheme.places.has(place)
    none => unrecorded == :away and night >= scheme.start and scheme.counts_nights()
  }
}

fn nights_away(
  scheme: Scheme,
  records: Records,
  through: Day,
  unrecorded: Unrecorded,
) -> List<Day> {
  claim every night: Day {
    result.count(each => each == night)
      == if night <= through and is_away(scheme, records, night, unrecorded) { 1 } else { 0 }
  }

  claim every i in 1..result.size { result[i - 1] < result[i] }

  // A stay from before the scheme's first week can still link to a later one.
  earliest = min(scheme.start, records.by_day.keys().min() else scheme.start)
  var nights = List<Day>()
  for day in earliest..through + 1 {
    if is_away(scheme, records, day, unrecorded) { nights.push(day) }
  }

  nights
}

spec fn nights_between(earlier: Int, later: Int) -> Int { later - earlier - 1 }

// No gap inside an absence is longer than `within`, and every gap between two of them is.
spec fn are_linked(absences: [Absence], within: Int) -> Bool {
  (every absence in absences {
    every i in 1..absence.nights.size {
      0 <= nights_between(absence.nights[i - 1], absence.nights[i]) <= within
    }
  })
    and every i in 1..absences.size {
      absences[i - 1].nights.last() is some(end)
        and nights_between(end, absences[i].nights[0]) > within
    }
}

spec fn times_counted(absences: [Absence], night: Int) -> Int {
  absences.sum(absence => absence.nights.count(each => each == night))
}

fn link(nights: [Day], within: Count) -> List<Absence> {
  proved require every i in 1..nights.size { nights[i - 1] < nights[i] }
  claim every night: Day {
    times_counted(result, night) == nights.count(each => each == night)
  }

  claim are_linked(result, within)
  claim every absence in result { is_run_of(absence, nights, within) }
  claim result.last()?.nights.last() == nights.last()

  prove every i in 0..nights.size {
    every j in i + 1..nights.size { nights[i] < nights[j] }
  }

  var absences = List<Absence>()
  for at, night in nights {
    // The nights come in order, so a later one never falls inside an absence that's been built.
    invariant every absence in absences { is_run_of(absence, nights, within) }
    invariant absences.last()?.nights.last() == nights[..at].last()
    invariant are_linked(absences, within)
    invariant every other: Day {
      times_counted(absences, other) == nights[..at].count(each => each == other)
    }

    if edit absences.last() is some(latest) and night <= latest.links_through(within) {
      latest.nights.push(night)
    } else {
      absences.push(Absence { nights: [night] })
    }
  }

  absences
}

// Whether the absences hold just the nights away through that day, each at the position that the
// rule gives it.
pub spec fn follow_rules(
  absences: [Absence],
  scheme: Scheme,
  records: Records,
  how: Certainty,
  through: Day,
) -> Bool {
  (every night: Day {
    (any absence in absences { absence.nights.has(night) })
      == (night <= through and is_night_away(scheme, records, how, night))
  })
    and every absence in absences {
      every i, night in absence.nights { nights_used(scheme, records, how, night) == i }
    }
}

// Returns the absences up to and including the night of `through`, oldest first.
pub fn find(
  scheme: Scheme,
  records: Records,
  through: Day,
  unrecorded: Unrecorded,
) -> List<Absence> {
  // Each night away counts once, and no other night counts.
  claim every night: Day {
    times_counted(result, night)
      == if night <= through and is_away(scheme, records, night, unrecorded) { 1 } else { 0 }
  }

  claim are_linked(result, scheme.link_within)
  claim follow_rules(result, scheme, records, unrecorded.certainty(), through)
  claim if result.last() is some(latest) {
    every night in latest.last() + 1..through + 1 {
      not is_night_away(scheme, records, unrecorded.certainty(), night)
    }
  }

  nights = nights_away(scheme, records, through, unrecorded)
  absences = link(nights, scheme.link_within)
  spec how = unrecorded.certainty()
  prove every i in 0..nights.size { nights[i] <= nights[nights.size - 1] }
  prove every night: Day {
    nights.has(night) == (night <= through and is_night_away(scheme, records, how, night))
  }

  prove every night: Day {
    (any absence in absences { absence.nights.has(night) }) == nights.has(night)
  }

  prove every absence in absences {
    every i, night in absence.nights { nights_used(scheme, records, how, night) == i }
  } by {
    position_is_nights_used(scheme, records, how, through, nights, absence, i)
  }

  absences
}

// Returns the nights that come after their absence has used all that the scheme allows.
pub fn nights_over_limit(scheme: Scheme, absences: [Absence]) -> Set<Day> {
  claim every night: Day {
    result.has(night)
      == (scheme.max_nights is some(limit) and any absence in absences {
        any i, each in absence.nights { each == night and i >= limit }
      })
  }

  var over = Set<Day>()
  limit = scheme.max_nights else return over
  for absence in absences {
    if absence.nights.size > limit { over.extend(absence.nights[limit..]) }
  }

  over
}

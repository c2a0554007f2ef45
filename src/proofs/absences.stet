part of absences

// Whether the absence begins afresh, and then leaves out none of `nights` until it ends.
spec fn is_run_of(absence: Absence, nights: [Day], within: Int) -> Bool {
  (every night in absence.nights { nights.has(night) })
    and (every night in nights {
      not (absence.nights[0] - within - 1 <= night < absence.nights[0])
    })
    and every i in 1..absence.nights.size {
      0 <= nights_between(absence.nights[i - 1], absence.nights[i]) <= within
        and every night in nights { not (absence.nights[i - 1] < night < absence.nights[i]) }
    }
}

proof fn position_is_nights_used(
  scheme: Scheme,
  records: Records,
  how: Certainty,
  through: Day,
  nights: [Day],
  absence: Absence,
  at: Int,
) {
  require every night: Day {
    nights.has(night) == (night <= through and is_night_away(scheme, records, how, night))
  }

  require is_run_of(absence, nights, scheme.link_within), 0 <= at < absence.nights.size
  decreases at
  claim nights_used(scheme, records, how, absence.nights[at]) == at

  if at > 0 {
    position_is_nights_used(scheme, records, how, through, nights, absence, at - 1)
    rules.gap_is_not_counted(scheme, records, how, absence.nights[at - 1], absence.nights[at])
  }
}

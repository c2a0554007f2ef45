part of gaps

// Whether each night of the absence is at the position that it has if every unrecorded one was
// away.
spec fn is_longest(absence: Absence, scheme: Scheme, records: Records) -> Bool {
  (every i, night in absence.nights {
    rules.is_night_away(scheme, records, :possibly, night)
      and rules.nights_used(scheme, records, :possibly, night) == i
  })
    and every i in 1..absence.nights.size {
      absence.nights[i - 1] < absence.nights[i] <= absence.nights[i - 1] + scheme.link_within + 1
    }
}

// Every night of an absence that's past the limit leads back to the same one.
proof fn leads_back(scheme: Scheme, records: Records, absence: Absence, limit: Int, at: Int) {
  require is_longest(absence, scheme, records),
    scheme.max_nights is some(allowed) and allowed == limit,
    0 <= limit <= at < absence.nights.size
  decreases at
  claim max(rules.first_past_limit(scheme, records, absence.nights[at]), scheme.start)
    == max(absence.nights[limit], scheme.start)

  if at > limit {
    leads_back(scheme, records, absence, limit, at - 1)
    link_leads_back(scheme, records, limit, absence.nights[at - 1], absence.nights[at])
  }
}

proof fn link_leads_back(scheme: Scheme, records: Records, limit: Int, last: Day, night: Int) {
  require scheme.max_nights is some(allowed) and allowed == limit,
    rules.is_past_limit(scheme, records, :possibly, last),
    last < night <= last + scheme.link_within + 1
  decreases night - last
  claim rules.nights_used(scheme, records, :possibly, night) > limit
  claim max(rules.first_past_limit(scheme, records, night), scheme.start)
    == max(rules.first_past_limit(scheme, records, last), scheme.start)

  if night > last + 1 { link_leads_back(scheme, records, limit, last, night - 1) }
}

// Whether `holds` leaves just those weeks open that the rules leave undecided about the lapse.
spec fn tells_undecided(
  all_weeks: [Week],
  holds: fn(Week) -> Answer,
  scheme: Scheme,
  records: Records,
  lapse: rules.Lapse,
) -> Bool {
  every number, week in all_weeks {
    (holds(week) == :maybe) == rules.is_undecided(scheme, records, lapse, number)
  }
}

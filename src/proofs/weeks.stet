part of weeks

pub proof fn counts_breaks(scheme: Scheme, records: Records, weeks: [Week], count: Int) {
  require follow_rules(weeks, scheme, records),
    0 <= count <= weeks.size,
    count < scheme.breaks.window
  claim if breaks_in_last(scheme.breaks, weeks, count) returns used {
    used.are_breaks_in(scheme, records, weeks.size - count, weeks.size)
  }
}

proof fn break_weeks_were_taken(
  scheme: Scheme,
  records: Records,
  weeks: [Week],
  from: Int,
  to: Int,
) {
  require follow_rules(weeks, scheme, records), 0 <= from <= to <= weeks.size
  decreases to
  claim weeks[from..to].count(week => week.verdict() == :break_week)
    <= rules.breaks_taken(scheme, records, from, to)

  if from < to {
    break_weeks_were_taken(scheme, records, weeks, from, to - 1)
    rules.breaks_are_within_bounds(scheme, records, rules.window_start(scheme, to - 1), to - 1)
    prove if weeks[to - 1].verdict() == :break_week { weeks[to - 1].is_short_of_hours == :yes } by {
      rules.full_week_has_certain_hours(scheme, records, to - 1)
    }
  }
}

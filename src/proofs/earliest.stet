part of rules

pub proof fn full_diary_has_certain_dates(
  scheme: Scheme,
  records: Records,
  event: Event,
  place: Place?,
  day: Int,
) {
  require day >= scheme.start,
    happens(scheme, records, event, day, place),
    has_no_gaps(scheme, records, day)
  claim earliest(scheme, records, event, day) == day

  spec week = (day - scheme.start) / 7
  full_diary_has_certain_nights(scheme, records, day)
  if week > 0 {
    full_week_is_certain(scheme, records, week - 1)
    full_diary_has_certain_breaks(scheme, records, window_start(scheme, week - 1), week - 1)
  }
}

pub proof fn never_happens_sooner(
  scheme: Scheme,
  records: Records,
  fuller: Records,
  event: Event,
  place: Place?,
  from: Int,
  day: Int,
) {
  require fills_gaps(scheme, records, fuller), from >= scheme.start
  require happens(scheme, records, event, day, place), happens(scheme, fuller, event, from, place)
  require lasts(scheme, fuller, event, place, from, day)
  claim from >= earliest(scheme, records, event, day)
    or any earlier in from..day { happens(scheme, records, event, earlier, place) }

  spec first = (from - scheme.start) / 7
  spec last = (day - scheme.start) / 7
  prove every week in first..last {
    happens(scheme, records, :low_hours, first_day(scheme, week), none)
        == run_starts(scheme, records, :short, week)
      and happens(scheme, records, :breaks_used_up, first_day(scheme, week), none)
        == run_starts(scheme, records, :out_of_breaks, week)
      and happens(scheme, records, :high_earnings, first_day(scheme, week), none)
        == run_starts(scheme, records, :overpaid, week)
  }

  match event {
    :stay_start => if place is some(at) {
      stay_starts_no_sooner(scheme, records, fuller, at, from, day)
    }
    :stay_end => {}
    :nights_used_up => limit_passes_no_sooner(scheme, records, fuller, from, day)
    :low_hours => run_starts_no_sooner(scheme, records, fuller, :short, first, last)
    :enough_hours => run_ends_no_sooner(scheme, records, fuller, :short, first, last)
    :breaks_used_up => run_starts_no_sooner(scheme, records, fuller, :out_of_breaks, first, last)
    :high_earnings => run_starts_no_sooner(scheme, records, fuller, :overpaid, first, last)
    :lower_earnings => run_ends_no_sooner(scheme, records, fuller, :overpaid, first, last)
  }
}

proof fn stay_starts_no_sooner(
  scheme: Scheme,
  records: Records,
  fuller: Records,
  place: Place,
  from: Int,
  day: Int,
) {
  require fills_gaps(scheme, records, fuller),
    scheme.start <= from <= day,
    stay_starts(scheme, fuller, from, place)
  require every night in from..day + 1 { record_on(fuller, night).night == place }
  decreases day - from

  spec starts_earlier = any earlier in from..day { stay_starts(scheme, records, earlier, place) }
  claim starts_earlier or record_on(records, day - 1).night != place
  claim starts_earlier or from >= first_unrecorded(scheme, records, day)

  if from < day {
    stay_starts_no_sooner(scheme, records, fuller, place, from, day - 1)
  }
}

proof fn limit_passes_no_sooner(
  scheme: Scheme,
  records: Records,
  fuller: Records,
  from: Int,
  day: Int,
) {
  require fills_gaps(scheme, records, fuller),
    scheme.start <= from <= day,
    passes_limit(scheme, fuller, from)
  require every night in from + 1..day + 1 { is_linked(scheme, fuller, :surely, night) }
  decreases day - from
  claim from == day
    or nights_used(scheme, fuller, :surely, day) > nights_used(scheme, fuller, :surely, from)
  claim from >= first_past_limit(scheme, records, day)

  if from < day {
    limit_passes_no_sooner(scheme, records, fuller, from, day - 1)
    nights_used_are_ordered(scheme, fuller, day)
    nights_used_narrow(scheme, records, fuller, day)
  }
}

proof fn lapse_narrows(scheme: Scheme, records: Records, fuller: Records, lapse: Lapse, week: Int) {
  require fills_gaps(scheme, records, fuller)
  claim if has_lapse(scheme, records, lapse, :surely, week) {
    has_lapse(scheme, fuller, lapse, :surely, week)
  }

  claim if has_lapse(scheme, fuller, lapse, :surely, week) {
    has_lapse(scheme, fuller, lapse, :possibly, week)
  }

  claim if has_lapse(scheme, fuller, lapse, :possibly, week) {
    has_lapse(scheme, records, lapse, :possibly, week)
  }

  hours_narrow(scheme, records, fuller, week)
  pay_narrows(scheme, records, fuller, week)
  breaks_narrow(scheme, records, fuller, window_start(scheme, week), week)
  breaks_are_within_bounds(scheme, fuller, window_start(scheme, week), week)
}

proof fn run_starts_no_sooner(
  scheme: Scheme,
  records: Records,
  fuller: Records,
  lapse: Lapse,
  first: Int,
  last: Int,
) {
  require fills_gaps(scheme, records, fuller),
    0 <= first <= last,
    run_starts(scheme, fuller, lapse, first)
  require has_lapse_throughout(scheme, fuller, lapse, first, last)
  decreases last - first

  spec starts_earlier = any earlier in first..last { run_starts(scheme, records, lapse, earlier) }
  claim starts_earlier or last == 0 or not has_lapse(scheme, records, lapse, :surely, last - 1)
  claim starts_earlier or first >= first_undecided(scheme, records, lapse, last)

  lapse_narrows(scheme, records, fuller, lapse, last - 1)
  if first < last {
    run_starts_no_sooner(scheme, records, fuller, lapse, first, last - 1)
  }
}

proof fn run_ends_no_sooner(
  scheme: Scheme,
  records: Records,
  fuller: Records,
  lapse: Lapse,
  first: Int,
  last: Int,
) {
  require fills_gaps(scheme, records, fuller), 0 <= first <= last
  require any earlier in 0..last {
    has_lapse(scheme, records, lapse, :surely, earlier) and every between in earlier + 1..last {
      has_lapse(scheme, records, lapse, :possibly, between)
    }
  }

  require is_clear_throughout(scheme, fuller, lapse, first, last)
  decreases last - first
  claim first >= first_undecided(scheme, records, lapse, last)

  if first < last {
    lapse_narrows(scheme, records, fuller, lapse, last - 1)
    run_ends_no_sooner(scheme, records, fuller, lapse, first, last - 1)
  }
}

part of allowance

// Each of the rules gives the same answer for two schemes that differ only in their pay.

proof fn same_nights_used(scheme: Scheme, other: Scheme, records: Records, night: Int) {
  require differ_only_in_pay(scheme, other)
  decreases night - rules.earliest_day
  claim every how: Certainty {
    rules.nights_used(scheme, records, how, night) == rules.nights_used(other, records, how, night)
  }

  if night > rules.earliest_day { same_nights_used(scheme, other, records, night - 1) }
}

proof fn same_limits(scheme: Scheme, other: Scheme, records: Records, week: Int) {
  require differ_only_in_pay(scheme, other)
  claim every how: Certainty {
    rules.is_overpaid(scheme, records, how, week) == rules.is_overpaid(other, records, how, week)
      and rules.has_night_past_limit(scheme, records, how, week)
        == rules.has_night_past_limit(other, records, how, week)
  }

  spec first = rules.first_day(scheme, week)
  prove every night in first..first + 7 {
    every how: Certainty {
      rules.is_past_limit(scheme, records, how, night)
        == rules.is_past_limit(other, records, how, night)
    }
  } by {
    same_nights_used(scheme, other, records, night)
  }
}

proof fn same_breaks(scheme: Scheme, other: Scheme, records: Records, from: Int, to: Int) {
  require differ_only_in_pay(scheme, other), from >= max(to - scheme.breaks.window, 0)
  decreases to
  claim every how: Certainty {
    rules.breaks_bound(scheme, records, how, from, to)
      == rules.breaks_bound(other, records, how, from, to)
  }

  if from < to {
    same_limits(scheme, other, records, to - 1)
    same_breaks(scheme, other, records, from, to - 1)
    same_breaks(scheme, other, records, rules.window_start(scheme, to - 1), from)
  }
}

proof fn same_lapse(scheme: Scheme, other: Scheme, records: Records, lapse: Lapse, week: Int) {
  require differ_only_in_pay(scheme, other)
  claim have_same_lapse(scheme, other, records, lapse, week)

  same_limits(scheme, other, records, week)
  same_breaks(scheme, other, records, rules.window_start(scheme, week), week)
}

spec fn have_same_lapse(
  scheme: Scheme,
  other: Scheme,
  records: Records,
  lapse: Lapse,
  week: Int,
) -> Bool {
  has_lapse(scheme, records, lapse, :surely, week)
      == has_lapse(other, records, lapse, :surely, week)
    and has_lapse(scheme, records, lapse, :possibly, week)
      == has_lapse(other, records, lapse, :possibly, week)
}

proof fn same_run_end(scheme: Scheme, other: Scheme, records: Records, lapse: Lapse, week: Int) {
  require every number in 0..week + 1 { have_same_lapse(scheme, other, records, lapse, number) }
  claim rules.run_ends(scheme, records, lapse, week) == rules.run_ends(other, records, lapse, week)
}

proof fn same_runs(scheme: Scheme, other: Scheme, records: Records, lapse: Lapse, week: Int) {
  require differ_only_in_pay(scheme, other)
  decreases week
  claim rules.run_starts(scheme, records, lapse, week)
    == rules.run_starts(other, records, lapse, week)
  claim rules.first_undecided(scheme, records, lapse, week)
    == rules.first_undecided(other, records, lapse, week)
  claim rules.run_ends(scheme, records, lapse, week)
      == rules.run_ends(other, records, lapse, week) by {
    prove every number in 0..week + 1 {
      have_same_lapse(scheme, other, records, lapse, number)
    } by {
      same_lapse(scheme, other, records, lapse, number)
    }

    same_run_end(scheme, other, records, lapse, week)
  }

  same_lapse(scheme, other, records, lapse, week)
  same_lapse(scheme, other, records, lapse, week - 1)
  if week > 0 { same_runs(scheme, other, records, lapse, week - 1) }
}

proof fn same_first_nights(scheme: Scheme, other: Scheme, records: Records, night: Int) {
  require differ_only_in_pay(scheme, other)
  decreases night - scheme.start
  claim rules.first_unrecorded(scheme, records, night)
    == rules.first_unrecorded(other, records, night)
  claim rules.first_past_limit(scheme, records, night)
    == rules.first_past_limit(other, records, night)

  same_nights_used(scheme, other, records, night)
  if night > scheme.start { same_first_nights(scheme, other, records, night - 1) }
}

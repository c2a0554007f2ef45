part of changes

// The last day that `stays` has read, once it has read `count` of them.
spec fn read_through(days: [Day], count: Int) -> Int {
  if days.get(count - 1) is some(day) { day } else { rules.earliest_day - 1 }
}

spec fn is_latest_night(records: Records, latest: (Day, Place)?, through: Int) -> Bool {
  match latest {
    some((night, place)) => night <= through
      and rules.record_on(records, night).night == place
      and every later in night + 1..through + 1 { rules.record_on(records, later).night is none }
    none => every night: Day {
      night > through or rules.record_on(records, night).night is none
    }
  }
}

// Whether the nights through that day show this start or end of a stay.
spec fn is_stay_shown(
  scheme: Scheme,
  records: Records,
  happening: Happening,
  through: Int,
) -> Bool {
  place = happening.place else return false
  day = happening.day
  happening.event == :stay_start
      and day <= through
      and rules.stay_starts(scheme, records, day, place)
    or happening.event == :stay_end and any next: Day {
      next <= through and rules.shows_end_of_stay(scheme, records, day, place, next)
    }
}

// Whether a run has started before the week at `index`, and no week since has surely ended it.
spec fn is_in_run(all_weeks: [Week], holds: fn(Week) -> Answer, index: Int) -> Bool {
  any earlier in 0..min(index, all_weeks.size) {
    holds(all_weeks[earlier]) == :yes and every between in earlier + 1..min(index, all_weeks.size) {
      holds(all_weeks[between]) != :no
    }
  }
}

// Whether `happening` is the start or the end of a run, in the week at `index`.
spec fn is_turn(
  all_weeks: [Week],
  start: Event,
  end: Event?,
  holds: fn(Week) -> Answer,
  index: Int,
  happening: Happening,
) -> Bool {
  week = all_weeks.get(index) else return false
  starts = holds(week) == :yes and (index == 0 or holds(all_weeks[index - 1]) != :yes)
  ends = holds(week) == :no and is_in_run(all_weeks, holds, index)
  happening.day == week.first
    and happening.place is none
    and (happening.event == start and starts or end == happening.event and ends)
}

spec fn turns_are_right(
  scheme: Scheme,
  records: Records,
  all_weeks: [Week],
  each: Happening,
) -> Bool {
  happens = rules.happens(scheme, records, each.event, each.day, each.place)
  (any i in 0..all_weeks.size {
    is_turn(all_weeks, :low_hours, :enough_hours, week => week.is_short_of_hours, i, each)
  }) == (each.event is :low_hours | :enough_hours and happens)
    and (any i in 0..all_weeks.size {
      is_turn(all_weeks, :breaks_used_up, none, week => week.is_out_of_breaks(), i, each)
    }) == (each.event == :breaks_used_up and happens)
    and (any i in 0..all_weeks.size {
      is_turn(all_weeks, :high_earnings, :lower_earnings, week => week.earns_too_much, i, each)
    }) == (each.event is :high_earnings | :lower_earnings and happens)
}

proof fn turns_follow_rules(scheme: Scheme, records: Records, all_weeks: [Week], each: Happening) {
  require weeks.follow_rules(all_weeks, scheme, records),
    each.day < rules.first_day(scheme, all_weeks.size)
  claim turns_are_right(scheme, records, all_weeks, each)

  turns_of_lapse(
    scheme,
    records,
    :short,
    all_weeks,
    :low_hours,
    :enough_hours,
    week => week.is_short_of_hours,
    each,
  )
  turns_of_lapse(
    scheme,
    records,
    :overpaid,
    all_weeks,
    :high_earnings,
    :lower_earnings,
    week => week.earns_too_much,
    each,
  )

  // Running out of break weeks is the same, except that its end isn't a change.
  turns_of_lapse(
    scheme,
    records,
    :out_of_breaks,
    all_weeks,
    :breaks_used_up,
    none,
    week => week.is_out_of_breaks(),
    each,
  )
}

proof fn turns_of_lapse(
  scheme: Scheme,
  records: Records,
  lapse: rules.Lapse,
  all_weeks: [Week],
  start: Event,
  end: Event?,
  holds: fn(Week) -> Answer,
  each: Happening,
) {
  require each.day < rules.first_day(scheme, all_weeks.size)
  require every i, week in all_weeks {
    week.first == rules.first_day(scheme, i)
      and (holds(week) == :yes) == rules.has_lapse(scheme, records, lapse, :surely, i)
      and (holds(week) != :no) == rules.has_lapse(scheme, records, lapse, :possibly, i)
  }

  spec number = (each.day - scheme.start) / 7
  claim (any i in 0..all_weeks.size { is_turn(all_weeks, start, end, holds, i, each) })
    == (each.place is none
      and number >= 0
      and each.day == rules.first_day(scheme, number)
      and (each.event == start and rules.run_starts(scheme, records, lapse, number)
        or end == each.event and rules.run_ends(scheme, records, lapse, number)))
}

proof fn nothing_happens_after(scheme: Scheme, records: Records, last_day: Int, each: Happening) {
  require every day, _ in records.by_day { day <= last_day }, each.day > last_day
  claim not rules.happens(scheme, records, each.event, each.day, each.place)

  prove every day in each.day..each.day + 7 { rules.record_on(records, day) == DayRecord {} }
  prove rules.hours_in_week(records, each.day) == 0
  prove rules.pay_in_week(records, each.day) == 0
}

spec fn happening_of(due: Due) -> Happening {
  Happening { event: due.change.event, day: due.change.date.day_number(), place: due.change.place }
}

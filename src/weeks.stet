// Decides which of a scheme's weeks qualify.
import ./absences
import ./amounts { Amount }
import ./answers { Answer, both, opposite }
import ./calendar { Day }
import ./day_records { Records }
import ./earnings { Payslip }
import ./needs
import ./rules { Certainty, counted_in_week, hours_in_week, is_filled_in, pay_in_week }
import ./schemes { BreakRule, Scheme, limit_in_force }

part proofs/weeks

// What's recorded for a week, and whether any entry that the scheme needs is missing.
pub data Totals {
  hours: Amount,
  most_hours: Amount,  // if she cared around the clock on each day that has no entry
  earned: Amount,
  counted: Amount,  // what's left of that after the scheme's deductions
  nights_away: Int,
  is_complete: Bool,
  lacks_earnings: Bool,  // so that `earned` and `counted` may still rise
}

pub data Week {
  first: Day,
  totals: Totals,
  is_short_of_hours: Answer,
  earns_too_much: Answer,
  is_away_too_long: Answer,
  has_break_left: Answer,
  recent_breaks: List<Bounds>,  // those used in the 0, 1, 2… weeks before it, as far as its window
}

pub type Verdict = qualifies | break_week | lost | unknown

fn Week.is_within_limits(self) -> Answer {
  both(opposite(@earns_too_much), opposite(@is_away_too_long))
}

// A break week only excuses hours, so none is spent on a week that's lost anyway.
fn Week.needs_break(self) -> Answer { both(@is_short_of_hours, @is_within_limits()) }

pub fn Week.uses_break(self) -> Answer { both(@needs_break(), @has_break_left) }
pub fn Week.is_out_of_breaks(self) -> Answer { both(@is_short_of_hours, opposite(@has_break_left)) }

pub fn Week.verdict(self) -> Verdict {
  if not @totals.is_complete { return :unknown }

  match both(@is_within_limits(), opposite(@is_out_of_breaks())) {
    :no => :lost
    :maybe => :unknown
    :yes => if @is_short_of_hours == :no { :qualifies } else { :break_week }
  }
}

// A number that missing entries may leave uncertain.
pub data Bounds { least: Int, most: Int }

// The weeks whose breaks count against the week that follows `earlier`.
pub fn break_window(rule: BreakRule, earlier: [Week]) -> [Week] {
  earlier.last_items(rule.window - 1)
}

pub fn breaks_used(rule: BreakRule, earlier: [Week]) -> Bounds {
  breaks_in_last(rule, earlier, break_window(rule, earlier).size)
}

// The break weeks used by the last `count` of the weeks. They're counted as a run, since two weeks
// can surely have used one between them without either surely having done so.
fn breaks_in_last(rule: BreakRule, weeks: [Week], count: Int) -> Bounds {
  if count == 0 { return Bounds { least: 0, most: 0 } }

  // The last week's window has two parts: the rest of the run, and some weeks before the run.
  last = weeks[weeks.size - 1]
  inside = last.recent_breaks[count - 1]
  before = weeks[weeks.size - count].recent_breaks[min(rule.window, weeks.size) - count]
  needs_break = last.needs_break()
  Bounds {
    least: inside.least + Int(needs_break == :yes and inside.least + before.most < rule.allowed),
    most: inside.most + Int(needs_break != :no and inside.most + before.least < rule.allowed),
  }
}

fn add_up(scheme: Scheme, records: Records, first: Day) -> Totals {
  claim result.hours.units == hours_in_week(records, first)
  claim result.most_hours.units == rules.most_hours_in_week(records, first)
  claim result.earned.units == pay_in_week(records, first)
  claim result.counted.units == counted_in_week(scheme, records, first)
  claim result.is_complete == every day in first..first + 7 { is_filled_in(scheme, records, day) }
  claim result.lacks_earnings
    == (scheme.max_earnings is not none
      and any day in first..first + 7 { rules.record_on(records, day).earned is none })

  days = List.filled_by(7, offset => records.on(first + offset))
  payslip = Payslip(records, first)
  Totals {
    hours: days.sum(day => day.hours else 0),
    most_hours: days.sum(day => day.hours else 24),
    earned: payslip.pay,
    counted: earnings.counted(scheme, payslip),
    nights_away: days.count(day => day.night is some(place) and scheme.places.has(place)),
    is_complete: not days.any(day => needs.lacks_any(scheme, day)),
    lacks_earnings: days.any(day => needs.lacks(scheme, day, :earnings)),
  }
}

fn is_short_of_hours(scheme: Scheme, totals: Totals) -> Answer {
  needed = scheme.min_hours else return :no
  Answer.between(surely: totals.most_hours < needed, possibly: totals.hours < needed)
}

fn earns_too_much(scheme: Scheme, first: Day, totals: Totals) -> Answer {
  is_over_so_far = scheme.earnings_limit(first) is some(limit) and totals.counted > limit
  Answer.between(surely: is_over_so_far, possibly: totals.lacks_earnings)
}

// The nights that are past the scheme's limit, and those that unrecorded nights could put past it.
data LateNights { surely: Set<Day>, possibly: Set<Day> }

spec fn LateNights.are_right(self, scheme: Scheme, records: Records, through: Int) -> Bool {
  every night: Day {
    if night <= through {
      @surely.has(night) == rules.is_past_limit(scheme, records, :surely, night)
        and @possibly.has(night) == rules.is_past_limit(scheme, records, :possibly, night)
    }
  }
}

fn LateNights.new(scheme: Scheme, records: Records, through: Day) -> LateNights {
  claim result.are_right(scheme, records, through)

  LateNights {
    surely: absences.nights_over_limit(scheme, absences.find(scheme, records, through, :at_home)),
    possibly: absences.nights_over_limit(scheme, absences.find(scheme, records, through, :away)),
  }
}

fn LateNights.fall_in_week(self, first: Day) -> Answer {
  nights: List<Day> = List.filled_by(7, offset => first + offset)
  Answer.between(
    surely: nights.any(night => @surely.has(night)),
    possibly: nights.any(night => @possibly.has(night)),
  )
}

// Whether this says just what the rules do about the week with that number.
pub spec fn Week.follows_rules(self, scheme: Scheme, records: Records, number: Int) -> Bool {
  @first == rules.first_day(scheme, number)
    and @totals.is_complete == rules.is_week_filled_in(scheme, records, number)
    and @answers_as_rules(scheme, records, :surely, number)
    and @answers_as_rules(scheme, records, :possibly, number)
    and are_recent_breaks(@recent_breaks, scheme, records, number)
}

pub spec fn Week.answers_as_rules(
  self,
  scheme: Scheme,
  records: Records,
  how: Certainty,
  number: Int,
) -> Bool {
  @is_short_of_hours.holds(how) == rules.is_short(scheme, records, how, number)
    and @earns_too_much.holds(how) == rules.is_overpaid(scheme, records, how, number)
    and @is_away_too_long.holds(how) == rules.has_night_past_limit(scheme, records, how, number)
    and @has_break_left.holds(how) == rules.has_break_left(scheme, records, how, number)
}

spec fn Bounds.are_breaks_in(self, scheme: Scheme, records: Records, from: Int, to: Int) -> Bool {
  @least == rules.breaks_bound(scheme, records, :surely, from, to)
    and @most == rules.breaks_bound(scheme, records, :possibly, from, to)
}

spec fn are_recent_breaks(recent: [Bounds], scheme: Scheme, records: Records, number: Int) -> Bool {
  recent.size == number - rules.window_start(scheme, number) + 1
    and every count, used in recent { used.are_breaks_in(scheme, records, number - count, number) }
}

pub spec fn follow_rules(weeks: [Week], scheme: Scheme, records: Records) -> Bool {
  every number, week in weeks { week.follows_rules(scheme, records, number) }
}

// Judges the week that follows `earlier`.
fn next_week(scheme: Scheme, records: Records, late_nights: LateNights, earlier: [Week]) -> Week {
  proved require follow_rules(earlier, scheme, records)
  proved require late_nights.are_right(scheme, records, rules.first_day(scheme, earlier.size) + 6)
  claim result.follows_rules(scheme, records, earlier.size)

  first: Day = scheme.start + 7 * earlier.size
  totals = add_up(scheme, records, first)
  recent_breaks = List.filled_by(
    break_window(scheme.breaks, earlier).size + 1,
    count => breaks_in_last(scheme.breaks, earlier, count),
  )
  used = recent_breaks[recent_breaks.size - 1]
  allowed = scheme.breaks.allowed
  spec number = earlier.size
  prove every count, each in recent_breaks {
    each.are_breaks_in(scheme, records, number - count, number)
  } by {
    counts_breaks(scheme, records, earlier, count)
  }

  prove used.least == rules.breaks_before(scheme, records, :surely, number)
  prove used.most == rules.breaks_before(scheme, records, :possibly, number)
  proof rules.breaks_are_within_bounds(scheme, records, rules.window_start(scheme, number), number)
  prove used.least <= used.most
  prove every night in first..first + 7 {
    if rules.is_past_limit(scheme, records, :surely, night) {
      rules.is_past_limit(scheme, records, :possibly, night)
    }
  } by {
    rules.nights_used_are_ordered(scheme, records, night)
  }

  Week {
    first,
    totals,
    is_short_of_hours: is_short_of_hours(scheme, totals),
    earns_too_much: earns_too_much(scheme, first, totals),
    is_away_too_long: late_nights.fall_in_week(first),
    has_break_left: Answer.between(surely: used.most < allowed, possibly: used.least < allowed),
    recent_breaks,
  }
}

spec fn has_due_verdict(verdict: Verdict, scheme: Scheme, records: Records, number: Int) -> Bool {
  is_short = rules.is_short(scheme, records, :surely, number)
  is_within_limits = not rules.is_over_a_limit(scheme, records, :possibly, number)
  has_break_left = rules.has_break_left(scheme, records, :surely, number)
  is_lost = rules.is_over_a_limit(scheme, records, :surely, number)
    or rules.is_out_of_breaks(scheme, records, :surely, number)

  (verdict == :qualifies) == (is_within_limits and not is_short)
    and (verdict == :break_week) == (is_within_limits and is_short and has_break_left)
    and (verdict == :lost) == is_lost
}

// Returns the scheme's weeks, from its first to the one that has `today` in it.
pub fn assess(scheme: Scheme, records: Records, today: Day) -> List<Week> {
  // No week is left out.
  claim every i, week in result { week.first == scheme.start + 7 * i and week.first <= today }
  claim today < scheme.start + 7 * result.size

  claim follow_rules(result, scheme, records)

  // A week with a missing entry is unknown.
  claim every week in result {
    week.verdict() == :unknown
      or every day in week.first..week.first + 7 { is_filled_in(scheme, records, day) }
  }

  // No week is unknown unless an entry is missing from it or from an earlier one.
  claim every number, week in result {
    if rules.has_no_gaps(scheme, records, week.first + 7) { week.verdict() != :unknown }
  } by {
    rules.full_week_is_certain(scheme, records, number)
    rules.full_diary_has_certain_breaks(scheme, records, rules.window_start(scheme, number), number)
  }

  // A week that meets every condition qualifies, and so does one that only needs a break week and
  // has one left. A week is only lost to a condition that it surely fails.
  claim every number, week in result {
    if rules.is_week_filled_in(scheme, records, number) {
      has_due_verdict(week.verdict(), scheme, records, number)
    }
  }

  // A week with a night past the limit never qualifies.
  claim every week in result {
    if any night in week.first..week.first + 7 {
      rules.is_past_limit(scheme, records, :surely, night)
    } {
      week.verdict() is :lost | :unknown
    }
  }

  // A week only qualifies on hours that were recorded, and never with counted earnings over the
  // limit.
  claim every week in result {
    if week.verdict() == :qualifies and scheme.min_hours is some(needed) {
      hours_in_week(records, week.first) >= needed.units
    }
  }

  claim every week in result {
    if week.verdict() is :qualifies | :break_week
        and limit_in_force(scheme, week.first) is some(limit) {
      counted_in_week(scheme, records, week.first) <= limit.units
    }
  }

  // No run of weeks has more break weeks than the scheme allows.
  claim every end in 0..=result.size {
    result[max(end - scheme.breaks.window, 0)..end].count(week => week.verdict() == :break_week)
      <= scheme.breaks.allowed
  } by {
    break_weeks_were_taken(scheme, records, result, max(end - scheme.breaks.window, 0), end)
    rules.keeps_to_breaks(scheme, records, max(end - scheme.breaks.window, 0), end)
  }

  late_nights = LateNights(scheme, records, today + 6)
  var weeks = List<Week>()
  while scheme.start + 7 * weeks.size <= today {
    weeks.push(next_week(scheme, records, late_nights, weeks))
  }

  weeks
}

// A verdict other than unknown stands, whatever the missing entries turn out to say and whenever
// she looks again.
pub proof fn verdict_stands(
  scheme: Scheme,
  records: Records,
  fuller: Records,
  today: Day,
  later: Day,
  number: Int,
) {
  require rules.fills_gaps(scheme, records, fuller), today <= later
  claim if assess(scheme, records, today) returns told
      and assess(scheme, fuller, later) returns settled
      and told.get(number) is some(week)
      and week.verdict() != :unknown {
    number < settled.size and settled[number].verdict() == week.verdict()
  }

  rules.hours_narrow(scheme, records, fuller, number)
  rules.limits_narrow(scheme, records, fuller, number)
  rules.breaks_narrow(scheme, records, fuller, rules.window_start(scheme, number), number)
}

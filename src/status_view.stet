// A few lines on where she stands with one scheme.
import ./calendar { Day, date_of }
import ./day_records { Records }
import ./leeway
import ./schemes { Scheme }
import ./views
import ./weeks { Bounds, Verdict, Week }

fn tally(all_weeks: [Week], verdict: Verdict) -> Int {
  all_weeks.count(week => week.verdict() == verdict)
}

fn weeks_line(all_weeks: [Week]) -> Text {
  breaks = tally(all_weeks, :break_week)
  on_break = if breaks > 0 { " (with {breaks.with_noun("break week", "break weeks")})" } else { "" }
  "Weeks: {tally(all_weeks, :qualifies) + breaks} qualifying{on_break}, "
    + "{tally(all_weeks, :lost)} not qualifying, {tally(all_weeks, :unknown)} unknown\n"
}

fn this_week_lines(scheme: Scheme, week: Week) -> Text {
  var lines = ""
  if scheme.min_hours is some(needed) {
    hours = week.totals.hours
    rest = if hours < needed { "{views.hours(needed - hours)} short of" } else { "which meets" }
    lines += "Care this week: {views.hours(hours)} recorded, {rest} the {views.hours(needed)} needed\n"
  }

  if scheme.earnings_limit(week.first) is some(limit) {
    (earned, counted) = (week.totals.earned, week.totals.counted)
    as_counted = if scheme.has_deductions() { ", {counted} counted" } else { "" }
    rest = if counted > limit { "{counted - limit} over" } else { "{limit - counted} under" }
    gaps = if week.totals.lacks_earnings { ", with days still to enter" } else { "" }
    lines += "Earnings this week: {earned} recorded{as_counted}, {rest} the limit{gaps}\n"
  }

  lines
}

fn left_text(left: Bounds, allowed: Int) -> Text {
  if left.least == left.most { return "{left.least} of {allowed}" }
  "{left.least} of {allowed} for certain, and up to {left.most} once the gaps are filled in"
}

fn break_lines(scheme: Scheme, all_weeks: [Week]) -> Text {
  if scheme.breaks.allowed == 0 { return "" }

  breaks = leeway.breaks(scheme, all_weeks)
  var lines = "Break weeks left from {date_of(breaks.week)}: {left_text(breaks.left, scheme.breaks.allowed)}\n"
  if breaks.next_return is some(day) { lines += "A used break week comes back on {date_of(day)}\n" }
  lines
}

fn night_lines(scheme: Scheme, records: Records, today: Day) -> Text {
  (some(limit), some(nights)) =
    (scheme.max_nights, leeway.nights(scheme, records, today)) else return ""
  var lines = "Nights away left from {date_of(nights.night)}: {left_text(nights.left, limit)}\n"
  if nights.fresh_from is some(day) {
    lines += "If the next night away is on or after {date_of(day)}, the count starts afresh\n"
  }

  lines
}

pub fn standing(scheme: Scheme, records: Records, today: Day) -> Text {
  all_weeks = weeks.assess(scheme, records, today)
  current = all_weeks.last() else return "Its first week begins on {date_of(scheme.start)}\n"
  weeks_line(all_weeks)
    + this_week_lines(scheme, current)
    + break_lines(scheme, all_weeks)
    + night_lines(scheme, records, today)
}

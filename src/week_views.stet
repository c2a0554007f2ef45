// The tables of a scheme's weeks and absences.
import unicode
import ./absences { Absence }
import ./allowance
import ./calendar { Day, Span, date_of }
import ./day_records { Records }
import ./needs { Need }
import ./schemes { Scheme }
import ./views
import ./weeks { Totals, Verdict, Week }

table verdict_text(verdict: Verdict) -> Str {
  :qualifies  => "qualifies"
  :break_week => "qualifies as a break week"
  :lost       => "doesn't qualify"
  :unknown    => "unknown"
}

// Writes rising days as ranges that she can pass to `add`.
fn spans_text(days: [Day]) -> Text {
  var spans = List<Span>()
  for day in days {
    if edit spans.last() is some(span) and span.last + 1 == day {
      span.last = day
    } else {
      spans.push(Span { first: day, last: day })
    }
  }

  spans.map(span => span.text()).join(", ")
}

fn missing_entries(scheme: Scheme, records: Records, week: Week) -> List<Text> {
  days: List<Day> = List.filled_by(7, offset => week.first + offset)
  var by_days = Map<Text, List<Text>>()
  for need in Need.all {
    gaps = days.filter(day => needs.lacks(scheme, records.on(day), need))
    if not gaps.is_empty() { by_days.get_or_insert(spans_text(gaps), []).push(need.words) }
  }

  by_days.map((gaps, lacking) => "no {lacking.join(" or ")} for {gaps}")
}

// Why a week doesn't qualify, or isn't known to.
fn reasons(scheme: Scheme, records: Records, week: Week) -> List<Text> {
  var found = missing_entries(scheme, records, week)
  if week.earns_too_much == :yes { found.push("earnings over the limit") }
  if week.is_away_too_long == :yes { found.push("away past the limit") }
  if week.is_out_of_breaks() == :yes { found.push("too few hours, with no break week to use") }

  if found.is_empty() {
    if week.is_away_too_long == :maybe {
      found.push("depends on earlier nights that have no entry")
    }

    if week.is_out_of_breaks() == :maybe {
      found.push("earlier unknown weeks may have used the break weeks")
    }
  }

  found
}

fn figures(scheme: Scheme, totals: Totals) -> List<(Text, Text)> {
  var columns = List<(Text, Text)>()
  if scheme.min_hours is not none { columns.push(("Care", views.hours(totals.hours))) }
  if scheme.max_earnings is not none { columns.push(("Earned", "{totals.earned}")) }
  if scheme.has_deductions() { columns.push(("Counted", "{totals.counted}")) }
  if scheme.counts_nights() { columns.push(("Nights away", "{totals.nights_away}")) }
  columns
}

fn allowance_line(scheme: Scheme, shown: [Week]) -> Text {
  total = allowance.add_up(scheme, shown) else return ""
  unknown = if total.unknown > 0 { " and {total.unknown} unknown" } else { "" }
  "Allowance due: {total.due} ({total.full} less {total.lost} lost{unknown})\n"
}

pub fn weeks_table(scheme: Scheme, records: Records, shown: [Week]) -> Text {
  first = shown.first() else return "No weeks to show.\n"
  titles = figures(scheme, first.totals).map(column => copy column.0)
  var rows: List<List<Text>> = [["Week of"] + titles + ["Verdict"]]
  for week in shown {
    why = reasons(scheme, records, week).join("; ")
    verdict = "{verdict_text(week.verdict())}{if why.is_empty() { "" } else { ": " }}{why}"
    values = figures(scheme, week.totals).map(column => copy column.1)
    rows.push(["{date_of(week.first)}"] + values + [verdict])
  }

  unicode.format_table(rows, [unicode.Align.left] + List.filled(titles.size, unicode.Align.right))
    + allowance_line(scheme, shown)
}

pub fn absences_table(scheme: Scheme, found: [Absence]) -> Text {
  if not scheme.counts_nights() { return "It doesn't count nights away.\n" }
  if found.is_empty() { return "No nights away are recorded.\n" }

  var rows: List<List<Text>> = [["Nights", "Stays that count as one"]]
  for absence in found {
    of_limit = if scheme.max_nights is some(limit) { " of {limit}" } else { "" }
    rows.push(["{absence.nights.size}{of_limit}", spans_text(absence.nights)])
  }

  unicode.format_table(rows, [:right])
}

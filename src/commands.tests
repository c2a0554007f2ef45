import random
import time
import ./amounts { Amount }
import ./day_records { DayRecord }
import ./diary_entries { Deduction }
import ./fixtures
import ./model { Kind, Life, Pays, ToReport, TrueDay }
import ./scheme_file

// There are only six days, so that entries often overlap.
type Offset = Int where 0 <= it <= 2
const today = 5

data Added { first: Offset, more_days: Offset, additions: Additions }
type Step = add(Added) | remove(Offset)

fn Added.days(self) -> Span { Span { first: @first + 1, last: @first + 1 + @more_days } }
fn Added.command(self) -> Command { :add(@days(), @additions) }

fn saved_after(steps: [Step]) -> Saved {
  var saved = Saved()
  for step in steps {
    command: Command = match step {
      :add(added) => added.command()
      :remove(back) => :remove(saved.diary.entries.size - back)
    }

    // As in storage.update, a command that's refused changes nothing.
    var next = copy saved
    _ = run(edit next, [], command, today) catch diary.Refusal(_) { continue }
    saved = next
  }

  saved
}

test "a correction sets just the kinds and days that it names, and removing it undoes it" (
  history: List<Step>,
  added: Added,
) {
  given = Additions { ..added.additions, replace: true }
  var saved = saved_after(history)
  before = saved.diary.records()
  first_number = saved.diary.entries.size + 1

  // This is what she'd have if she had entered it right the first time.
  alone = saved_after([
    :add(Added { ..added, additions: Additions { ..given, replace: false } }),
  ]).diary.records()

  _ = run(edit saved, [], :add(added.days(), given), today)
  for day in 0..=today + 1 {
    was = before.on(day)
    entered = if added.days().first <= day <= added.days().last { alone.on(day) } else { was }
    expect saved.diary.records().on(day) == DayRecord {
      hours: if given.hours is none { was.hours } else { entered.hours },
      earned: if given.earned is none { was.earned } else { entered.earned },
      extra: if given.extra is none { was.extra } else { entered.extra },
      tax: if given.tax is none { was.tax } else { entered.tax },
      pension: if given.pension is none { was.pension } else { entered.pension },
      care_costs: if given.care_costs is none { was.care_costs } else { entered.care_costs },
      night: if given.nights is none { was.night } else { entered.night },
    }
  }

  for number in first_number..=saved.diary.entries.size {
    _ = run(edit saved, [], :remove(number), today)
  }

  expect saved.diary.records() == before
}

test "running the same `add` twice counts each of its deductions once" (
  history: List<Step>,
  added: Added,
) {
  once = saved_after(history + [:add(added)]).diary.records()
  twice = saved_after(history + [:add(added), :add(added)]).diary.records()
  for day in 0..=today + 1 {
    expect twice.on(day) == DayRecord { ..once.on(day), extra: twice.on(day).extra }
  }
}

// What a command prints on the day after a life, with these entries for it.
fn printed_with(life: Life, take entries: List<Entry>, command: Command) -> Text {
  var saved = Saved { diary: Diary { entries }, changes: checklist.Checklist() }
  run(edit saved, scheme_file.parse(life.conditions()), command, life.days.size)
}

fn printed_for(life: Life, command: Command) -> Text { printed_with(life, life.entries(), command) }

test "the model's changes are printed once each, with the nearest deadline first" (seed: u64) {
  var rng = random.new(seed)
  life = Life(edit rng)
  expected = life.changes()
  printed = printed_for(life, :changes(Listing { all: false }))
  rows = printed.lines()[1..].map(line => line.words().list()[1..].join(" "))
  expect rows.size == expected.size
  expect rows.map(row => row.first_bytes(10)).is_sorted()
  for change in expected {
    expect rows.count(
      row => row.starts_with("{change.deadline} ")
        and row.ends_with(" M {change.kind.words} {date_of(change.day)}")
    ) == 1
  }
}

test "the model's verdicts and leeway are what's printed" (seed: u64) {
  var rng = random.new(seed)
  life = Life(edit rng)
  verdicts = life.verdicts()
  printed = printed_for(life, :weeks(Period { from: none }))
  rows = printed.trim_end().lines()[2..].map(line => line.cut(':').0.words().list().join(" "))
  expect rows.size == verdicts.size + 1
  deducts = not life.office.percents.is_empty()
  expect rows.last() == "1970-02-26 0h 0.00{if deducts { " 0.00" } else { "" }} 0 unknown"
  for week, verdict in verdicts {
    days = life.days[7 * week..7 * week + 7]
    away = days.count(day => day.place is :hospital | :care_home)
    words = match verdict {
      :qualifies => "qualifies"
      :break_week => "qualifies as a break week"
      :lost => "doesn't qualify"
      :unknown => panic("the model knows every day")
    }

    counted = if deducts { " {Amount.units(life.counted(week))}" } else { "" }
    pay = "{days.sum(day => day.pay)}.00{counted}"
    expect rows[week] == "{date_of(7 * week)} {days.sum(day => day.hours)}h {pay} {away} {words}"
  }

  status = printed_for(life, :status)
  lost = verdicts.count(verdict => verdict == :lost)
  expect status.contains("Weeks: {verdicts.size - lost} qualifying")
  expect status.contains(", {lost} not qualifying, 1 unknown\n")
  expect status.contains(
    "Nights away left from 1970-02-26: {life.nights_left()} of {life.max_nights}\n"
  )
  expect status.contains(
    "Break weeks left from 1970-02-26: {life.breaks_left()} of {life.breaks}\n"
  ) == (life.breaks > 0)
}

data Row { change: ToReport, warning: time.Date?, latest_end: time.Date? }

fn date_in(text: Str) -> time.Date { time.Date.parse(text) else panic("expected a date") }

fn read_row(line: Str) -> Row {
  (start, latest_end) = line.cut_text(" (entries are missing: may have ended as late as ")
  (plain, warning) = start.cut_text(" (entries are missing: may be due as early as ")
  (words, some(date)) =
    (plain.cut_text("  M  ").1 else "").trim().cut_last(' ') else panic("expected a change")
  kind = Kind.all.first_where(each => each.words == words) else panic("expected a kind of change")
  deadline = date_in(plain.words().list()[1])
  Row {
    change: ToReport { kind, day: date_in(date).day_number(), deadline },
    warning: warning.map(rest => date_in(rest.trim_suffix(")"))),
    latest_end: latest_end.map(rest => date_in(rest.trim_suffix(")"))),
  }
}

fn is_gap_line(line: Str) -> Bool { line.contains("may hide a change") }

fn listed_with(life: Life, take entries: List<Entry>) -> List<Row> {
  printed_with(life, entries, :changes(Listing { all: false }))
    .lines()[1..]
    .filter(line => not is_gap_line(line))
    .map(line => read_row(line))
}

test "no change is truly due before the earliest date that's printed for it" (seed: u64) {
  var rng = random.new(seed)
  life = Life(edit rng)
  rows = listed_with(life, life.forgetting_runs(edit rng))
  for row in rows {
    // A stay's end is dated from its last recorded night, so the true one may still be to come.
    if row.change.kind.topic == :stay_end {
      expect life.changes().any(each => each.kind == row.change.kind and each.day >= row.change.day)
      continue
    }

    truth = life.beginning_of(row.change) else panic("the change is made up")
    continues_another = rows.any(
      other => other.change.kind == truth.kind and truth.day <= other.change.day < row.change.day
    )
    expect continues_another or truth.deadline >= (row.warning else row.change.deadline)
  }
}

test "a stay truly ended between the dates that are printed, and could have on either" (seed: u64) {
  var rng = random.new(seed)
  life = Life(edit rng)
  entries = life.forgetting_runs(edit rng)
  for row in listed_with(life, entries) {
    if row.change.kind.topic != :stay_end {
      expect row.latest_end is none
      continue
    }

    first = row.change.day
    last = row.latest_end?.day_number() else first
    expect first <= life.end_of_stay(first - 1) <= last
    expect (row.latest_end is none) == (last == first)

    staying = TrueDay { hours: 0, pay: 0, place: life.days[first - 1].place }
    expect life.filled_with(entries, staying).end_of_stay(first - 1) == last
    expect life.filled_with(entries, TrueDay { ..staying, place: :home }).end_of_stay(first - 1)
      == first
  }
}

fn gap_lines(printed: Str) -> List<Text> {
  printed.lines().filter(line => is_gap_line(line)).map(line => copy line)
}

test "a list that differs from the true one says that entries are missing" (seed: u64) {
  var rng = random.new(seed)
  life = Life(edit rng)
  command = each(Command.status, :changes(Listing { all: false }), :changes(Listing { all: true }))

  // A day's three entries come before any deduction, which can't be missing.
  var entries = life.entries()
  _ = entries.remove(rng.below(3 * life.days.size))
  printed = printed_with(life, entries, command)
  expect printed == printed_for(life, command) or gap_lines(printed).size == 1
}

test "the model's first gap is named last, by `changes` and `status` alone" (seed: u64) {
  var rng = random.new(seed)
  life = Life(edit rng)
  entries = if each(false, true) { life.forgetting_runs(edit rng) } else { life.entries() }
  (command, indent) = each(
    (Command.status, some("  ")),
    (:changes(Listing { all: false }), some("")),
    (:changes(Listing { all: true }), some("")),
    (:weeks(Period { from: none }), none),
    (:absences, none),
    (:entries, none),
    (:remove(1), none),
  )
  printed = printed_with(life, entries, command)
  if indent is some(spaces) and life.first_gap(entries) is some(day) {
    line = "{spaces}Entries are missing for M from {date_of(day)}, and may hide a change."
    expect gap_lines(printed) == [line] and printed.trim_end().ends_with("\n{line}")
  } else {
    expect gap_lines(printed).is_empty()
  }
}

fn model_warning(change: ToReport, worst: Life, best: Life) -> time.Date? {
  days_sooner = change.day - model.earliest_day(change, worst, best)
  if days_sooner > 0 { date_of(change.deadline.day_number() - days_sooner) } else { none }
}

test "the model's warnings are what's printed" (seed: u64) {
  var rng = random.new(seed)
  life = Life(edit rng)
  entries = life.forgetting_runs(edit rng)
  worst = life.filled_with(entries, TrueDay { hours: 0, pay: 1000, place: :hospital })
  best = life.filled_with(entries, TrueDay { hours: 24, pay: 0, place: :home })
  for row in listed_with(life, entries) {
    // With several gaps, these two aren't the extremes for break weeks. The next test has those.
    if row.change.kind == :no_break_left { continue }
    expect row.warning == model_warning(row.change, worst, best)
  }
}

test "one forgotten day brings a warning on just the changes that depend on it" (seed: u64) {
  var rng = random.new(seed)
  life = Life(edit rng)
  (entries, worst, best) = life.forgetting_hours(7 * each(0..model.week_count))
  for row in listed_with(life, entries) {
    expect row.warning == model_warning(row.change, worst, best)
  }
}

test "a deduction changes nothing that's printed for a scheme that doesn't deduct its kind" (
  seed: u64,
  kind: Deduction,
  amount: Money,
) {
  var rng = random.new(seed), life = Life(edit rng)
  _ = life.office.percents.swap_remove(kind)
  if kind == :care_costs { life.office.cap = none }
  entries = life.forgetting_runs(edit rng)

  // It starts before the scheme's first week, and ends after every other entry.
  deduction = fixtures.entry(-9, life.days.size, :deduction(kind, amount))
  command =
    each(Command.status, :weeks(Period { from: none }), :absences, :changes(Listing { all: false }))
  expect printed_with(life, entries + [deduction], command) == printed_with(life, entries, command)
}

// What follows "Allowance due: " on the last day of a life, with these entries for it.
fn allowance_with(life: Life, take entries: List<Entry>, from: Int) -> Text {
  records = Diary { entries }.records()
  period = Period { from: date_of(from) }
  printed = show_weeks(scheme_file.parse(life.conditions()), records, period, life.days.size - 1)
  printed.trim_end().cut_text("\n  Allowance due: ").1 else panic("expected an allowance")
}

test "the model's allowance is what's printed" (seed: u64) {
  var rng = random.new(seed), life = Life(edit rng)
  life.pays = Pays(edit rng)
  from = rng.below(life.days.size + 7) - 7
  (all, lost) = life.allowance(from)
  expect allowance_with(life, life.entries(), from) == "{all - lost} ({all} less {lost} lost)"
}

test "missing entries never make more due, or more lost, than truly is" (seed: u64) {
  var rng = random.new(seed), life = Life(edit rng)
  life.pays = Pays(edit rng)
  from = rng.below(life.days.size)
  (truly_all, truly_lost) = life.allowance(from)
  printed = allowance_with(life, life.forgetting_runs(edit rng), from)
  figures = printed.words().filter_map(word => Amount.read(word.trim_prefix("(")))
  [due, all, lost, ..] = figures else panic("expected three figures")
  expect all == truly_all and lost <= truly_lost and due <= truly_all - truly_lost
  expect due == all - figures[2..].sum()
}

test "what a scheme pays changes nothing that's printed but the allowance" (seed: u64) {
  var rng = random.new(seed)
  life = Life(edit rng)
  entries = life.forgetting_runs(edit rng)
  paying = Life { ..life, pays: Pays(edit rng) }
  command =
    each(Command.status, :weeks(Period { from: none }), :absences, :changes(Listing { all: false }))
  printed = printed_with(paying, entries, command)
  rest = printed.lines().filter(line => not line.starts_with("  Allowance due: "))
  expect rest == printed_with(life, entries, command).lines()
  expect printed.count("Allowance due: ") == Int(command is :weeks(_))
}

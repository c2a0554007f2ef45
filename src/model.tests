// A slow, plain model of the rules, for a life of which everything is known. It calls none of the
// program's rules.
import random
import time
import ./amounts { Amount }
import ./diary_entries { Deduction, Entry, Fact, Place }
import ./fixtures { entry }
import ./schemes { BreakRule, Percent, Schedule, Scheme }
import ./weeks { Verdict }

pub const week_count = 8

pub data TrueDay { hours: Int, pay: Int, place: Place }

pub data Paid { day: Int, kind: Deduction, pennies: Int }

// The percentages that an office deducts, and its cap on care costs.
pub data Office { percents: Map<Deduction, Percent> = Map(), cap: Percent? = none }

fn Office.new(edit rng: random.Rng) -> Office {
  percents = [0, 33, 50, 100]
  var office = Office {}
  for kind in Deduction.all {
    if rng.below(3) > 0 { office.percents[kind] = percents[rng.below(4)] }
  }

  if office.percents.has(:care_costs) and rng.below(2) == 0 { office.cap = rng.below(20) }
  office
}

fn Office.lines(self) -> Text {
  var lines = @percents.map((kind, percent) => "deduct {kind.name.replace("_", " ")} = {percent}%")
  if @cap is some(percent) { lines.push("max care costs = {percent}%") }
  lines.join("\n")
}

// What a scheme pays for a week, in pennies: at first, and from each of some days.
pub data Pays { first: Int, from_day: Map<Int, Int> }

pub fn Pays.new(edit rng: random.Rng) -> Pays {
  var pays = Pays { first: 1 + rng.below(9999), from_day: Map() }
  for _ in 0..rng.below(6) {
    pays.from_day[rng.below(7 * week_count + 14) - 7] = 1 + rng.below(9999)
  }

  pays
}

fn Pays.lines(self) -> Text {
  later = @from_day.map(
    (day, pennies) => "pays from {time.Date.from_day_number(day)} = {Amount.units(pennies)}"
  )
  "{later.join("\n")}\npays = {Amount.units(@first)}"
}

pub fn Pays.for_week(self, week: Int) -> Amount {
  var pennies = @first
  for day in -7..=7 * week { pennies = @from_day.get(day) else pennies }
  Amount.units(pennies)
}

// Deductions are kept apart from the days, since they're never missing entries.
pub data Life {
  days: List<TrueDay>,
  paid: List<Paid>,
  office: Office,
  breaks: Int,
  window: Int,
  max_nights: Int,
  link_within: Int,
  pays: Pays? = none,
}

// The numbers are chosen so that weeks often fall on each side of each limit.
pub fn Life.new(edit rng: random.Rng) -> Life {
  office = if rng.below(2) == 0 { Office(edit rng) } else { Office {} }
  most_pay = if office.percents.is_empty() { 2 } else { 3 }
  var days = List<TrueDay>(), paid = List<Paid>(), place = Place.home
  for day in 0..7 * week_count {
    if rng.below(4) == 0 { place = Place.all[rng.below(5)] }
    days.push(TrueDay { hours: 4 + rng.below(3), pay: rng.below(most_pay + 1), place })
    for _ in 0..rng.below(3) {
      paid.push(Paid { day, kind: Deduction.all[rng.below(3)], pennies: rng.below(120) })
    }
  }

  breaks = rng.below(3)
  Life {
    days,
    paid,
    office,
    breaks,
    window: max(breaks + rng.below(5), 1),
    max_nights: rng.below(15),
    link_within: rng.below(8),
  }
}

pub fn Life.scheme(self) -> Scheme {
  Scheme {
    name: "M",
    start: 0,
    min_hours: 35,
    breaks: BreakRule { allowed: @breaks, window: @window },
    max_earnings: Schedule { first: 9 },
    deducts: @office.percents,
    max_care_costs: @office.cap,
    places: [:hospital, :care_home],
    max_nights: @max_nights,
    link_within: @link_within,
  }
}

pub fn Life.entries(self) -> List<Entry> {
  var entries = List<Entry>()
  for day, truth in @days {
    entries.push(entry(day, day, :hours(Amount.units(100 * truth.hours))))
    entries.push(entry(day, day, :earned(Amount.units(100 * truth.pay))))
    entries.push(entry(day, day, :nights(truth.place)))
  }

  entries + @paid.map(
    each => entry(each.day, each.day, :deduction(each.kind, Amount.units(each.pennies)))
  )
}

fn Life.office_share(self, week: Int, kind: Deduction) -> Int {
  total = @paid.filter(each => each.day / 7 == week and each.kind == kind).sum(each => each.pennies)
  total * (@office.percents.get(kind) else 0) / 100
}

// In pennies.
pub fn Life.counted(self, week: Int) -> Int {
  var left = 100 * @days[7 * week..7 * week + 7].sum(day => day.pay)
  left -= min(@office_share(week, :tax), left)
  left -= min(@office_share(week, :pension), left)
  var care = @office_share(week, :care_costs)
  if @office.cap is some(percent) { care = min(care, left * percent / 100) }
  left - min(care, left)
}

fn Life.is_past_limit(self, night: Int) -> Bool {
  var away = 0, back = 0
  for day in @days[..night + 1] {
    if day.place is :hospital | :care_home {
      away += 1
      back = 0
    } else {
      back += 1
      if back > @link_within { away = 0 }
    }
  }

  back == 0 and away > @max_nights
}

pub fn Life.verdicts(self) -> List<Verdict> {
  var verdicts = List<Verdict>()
  for week in 0..week_count {
    days = @days[7 * week..7 * week + 7]
    var is_lost = @counted(week) > 900, breaks_taken = 0
    for night in 7 * week..7 * week + 7 {
      if @is_past_limit(night) { is_lost = true }
    }

    for earlier, verdict in verdicts {
      if verdict == :break_week and week - earlier < @window { breaks_taken += 1 }
    }

    if is_lost {
      verdicts.push(:lost)
    } else if days.sum(day => day.hours) >= 35 {
      verdicts.push(:qualifies)
    } else {
      verdicts.push(if breaks_taken < @breaks { :break_week } else { :lost })
    }
  }

  verdicts
}

// What the weeks from the one with `from` in it come to: all of them, and those that were lost.
pub fn Life.allowance(self, from: Int) -> (Amount, Amount) {
  pays = @pays else panic("the scheme doesn't say what it pays")
  var all: Amount = 0, lost: Amount = 0
  for week, verdict in @verdicts() {
    if week < from / 7 { continue }
    all += pays.for_week(week)
    if verdict == :lost { lost += pays.for_week(week) }
  }

  (all, lost)
}

// How many nights in a row he could now spend away within the limit, found by trying them.
pub fn Life.nights_left(self) -> Int {
  var future = copy self, nights = 0
  loop {
    future.days.push(TrueDay { hours: 0, pay: 0, place: :hospital })
    if future.is_past_limit(future.days.size - 1) { return nights }
    nights += 1
  }
}

// How many break weeks the window that ends with next week still has room for.
pub fn Life.breaks_left(self) -> Int {
  var left = @breaks
  for week, verdict in @verdicts() {
    if verdict == :break_week and week_count - week < @window { left -= 1 }
  }

  left
}

// The same scheme as she'd write it, with a different time to report each kind of change.
pub fn Life.conditions(self) -> Text {
  """
    [M]
    first week = 1970-01-01
    min hours = 35
    break weeks = {@breaks} in {@window}
    max earnings = 9
    {@office.lines()}
    {@pays?.lines() else ""}
    places = hospital, care-home
    max nights away = {@max_nights}
    link within = {@link_within} days
    report changes = 0 days
    report stay start = 1 day
    report stay end = 2 days
    report nights used up = 3 days
    report low hours = 14 days
    report enough hours = 15 days
    report high earnings = 28 days
    report lower earnings = 29 days
    """
}

pub type Topic = stay_start | stay_end | night_limit | hours | breaks | earnings

// Each kind of change, with the time that `Life.conditions` gives to report it, and the words that
// are printed before its date.
pub table Kind    | topic: Topic | days_allowed: Int | words: Str {
  hospital_start  | :stay_start  | 1                 | "a stay in hospital began on"
  hospital_end    | :stay_end    | 2                 | "a stay in hospital ended on"
  care_home_start | :stay_start  | 1                 | "a stay in a care home began on"
  care_home_end   | :stay_end    | 2                 | "a stay in a care home ended on"
  limit_passed    | :night_limit | 3                 | "nights away passed the limit on"
  low_hours       | :hours       | 14                | "too few care hours from the week of"
  enough_hours    | :hours       | 15                | "enough care hours again from the week of"
  no_break_left   | :breaks      | 0                 | "no break week left for the week of"
  high_earnings   | :earnings    | 28                | "earnings over the limit from the week of"
  lower_earnings  | :earnings    | 29                | "earnings within the limit from the week of"
}

pub data ToReport { kind: Kind, day: Int, deadline: time.Date }

fn to_report(kind: Kind, day: Int) -> ToReport {
  ToReport { kind, day, deadline: time.Date.from_day_number(day + kind.days_allowed) }
}

fn Life.nightly_changes(self) -> List<ToReport> {
  var found = List<ToReport>(), previous = Place.home, has_passed_limit = false, back = 0
  for night, day in @days {
    if day.place != previous {
      if previous == :hospital { found.push(to_report(:hospital_end, night)) }
      if previous == :care_home { found.push(to_report(:care_home_end, night)) }
      if day.place == :hospital { found.push(to_report(:hospital_start, night)) }
      if day.place == :care_home { found.push(to_report(:care_home_start, night)) }
    }

    back = if day.place is :hospital | :care_home { 0 } else { back + 1 }
    if back > @link_within { has_passed_limit = false }
    if @is_past_limit(night) and not has_passed_limit {
      found.push(to_report(:limit_passed, night))
      has_passed_limit = true
    }

    previous = day.place
  }

  found
}

data Lapses { is_short: Bool, is_out: Bool, is_over: Bool }

fn Life.lapses(self) -> List<Lapses> {
  verdicts = @verdicts()
  List.filled_by(week_count, week => {
    days = @days[7 * week..7 * week + 7]
    is_short = days.sum(day => day.hours) < 35
    breaks_taken = verdicts[..week].last_items(@window - 1).count(each => each == :break_week)
    Lapses { is_short, is_out: is_short and breaks_taken >= @breaks, is_over: @counted(week) > 900 }
  })
}

fn Life.weekly_changes(self) -> List<ToReport> {
  var found = List<ToReport>(), was_short = false, was_out = false, was_over = false
  for week, lapses in @lapses() {
    Lapses { is_short, is_out, is_over } = lapses
    for (happens, kind) in [
      (is_short and not was_short, Kind.low_hours),
      (was_short and not is_short, Kind.enough_hours),
      (is_out and not was_out and @breaks > 0, Kind.no_break_left),
      (is_over and not was_over, Kind.high_earnings),
      (was_over and not is_over, Kind.lower_earnings),
    ] {
      if happens { found.push(to_report(kind, 7 * week)) }
    }

    was_short = is_short
    was_out = is_out
    was_over = is_over
  }

  found
}

pub fn Life.changes(self) -> List<ToReport> { @nightly_changes() + @weekly_changes() }

// The entries for this life if she forgets one day's hours, and the two extremes that they allow.
pub fn Life.forgetting_hours(self, day: Int) -> (List<Entry>, Life, Life) {
  var worst = copy self, best = copy self
  worst.days[day].hours = 0
  best.days[day].hours = 24
  (@entries().filter(each => each.days.first != day or each.fact is not :hours(_)), worst, best)
}

// What an entry is about, if it's of a kind that can be missing.
type Subject = hours | nights | pay

table subject_of(fact: Fact) -> Subject? {
  :hours(_)               => :hours
  :nights(_)              => :nights
  :earned(_) or :extra(_) => :pay
  :deduction(_, _)        => none
}

// The entries for this life if she forgets a few runs of days, each for one subject.
pub fn Life.forgetting_runs(self, edit rng: random.Rng) -> List<Entry> {
  var entries = @entries()
  for _ in 0..8 {
    first = rng.below(@days.size)
    end = first + 1 + rng.below(9)
    subject = Subject.all[rng.below(3)]
    entries.retain(
      each => not (first <= each.days.first < end and subject_of(each.fact) == subject)
    )
  }

  entries
}

// The first day of this life for which the entries don't give hours, pay and a night.
pub fn Life.first_gap(self, entries: [Entry]) -> Int? {
  for day in 0..@days.size {
    entered =
      entries.filter(each => each.days.first == day).filter_map(each => subject_of(each.fact))
    if not Subject.all.all(subject => entered.has(subject)) { return day }
  }

  none
}

// When the stay, the time past the limit or the run of weeks that `change` falls in truly began.
pub fn Life.beginning_of(self, change: ToReport) -> ToReport? {
  @changes().last_where(each => each.kind == change.kind and each.day <= change.day)
}

// The first day after `night` on which he slept somewhere else.
pub fn Life.end_of_stay(self, night: Int) -> Int {
  var day = night
  while day < @days.size and @days[day].place == @days[night].place { day += 1 }
  day
}

// This life with each thing that the entries leave out as it is on `day`.
pub fn Life.filled_with(self, entries: [Entry], day: TrueDay) -> Life {
  var filled = Life { ..self, days: List.filled(@days.size, day) }
  for each_entry in entries {
    at = each_entry.days.first
    match each_entry.fact {
      :hours(_) => filled.days[at].hours = @days[at].hours
      :nights(_) => filled.days[at].place = @days[at].place
      :earned(_) | :extra(_) => filled.days[at].pay = @days[at].pay
      :deduction(_, _) => {}
    }
  }

  filled
}

// The first day of the run of weeks before `day` in which the two lives disagree on a lapse.
fn first_undecided(day: Int, worst: Life, best: Life, has_lapse: fn(Lapses) -> Bool) -> Int {
  (at_worst, at_best) = (worst.lapses(), best.lapses())
  var first = day
  while first > 0 and has_lapse(at_worst[first / 7 - 1]) != has_lapse(at_best[first / 7 - 1]) {
    first -= 7
  }

  first
}

// A change's earliest day, given the two extremes that the entries allow. Whatever those two
// disagree on is undecided.
pub fn earliest_day(change: ToReport, worst: Life, best: Life) -> Int {
  match change.kind.topic {
    :stay_start => {
      var day = change.day
      while day > 0 and worst.days[day - 1].place != best.days[day - 1].place { day -= 1 }
      day
    }
    :stay_end => change.day
    :night_limit =>
      worst.beginning_of(change)?.day else panic("more nights away still pass the limit")
    :hours => first_undecided(change.day, worst, best, week => week.is_short)
    :breaks => first_undecided(change.day, worst, best, week => week.is_out)
    :earnings => first_undecided(change.day, worst, best, week => week.is_over)
  }
}

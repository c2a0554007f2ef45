// Her entries, and what they say about each day.
import json { Json }
import ./amounts { Amount, DailyHours, Money, Per, Total, part_on, pennies_for }
import ./calendar { Day, Span }

// Where he spent a night. The list is fixed so that a misspelled place can't go uncounted.
pub table Place | word: Str   | phrase: Str {
  home          | "home"      | "at home"
  hospital      | "hospital"  | "in hospital"
  care_home     | "care-home" | "in a care home"
  holiday       | "holiday"   | "on holiday"
  elsewhere     | "elsewhere" | "elsewhere"
}

// What an office may take off her pay before it compares that with its limit.
pub table Deduction | words: Str {
  tax               | "tax"
  pension           | "pension"
  care_costs        | "care costs"
}

// An amount of money is for all of an entry's days together, unless the entry makes it a rate.
pub type Fact =
  | hours(DailyHours)  // on each of the days
  | earned(Money)
  | extra(Money)  // on top of what was earned
  | deduction(Deduction, Money)
  | nights(Place)

pub fn Fact.is_money(self) -> Bool { self is not :hours(_) | :nights(_) }

// A day can have several entries of these kinds, or none without any being missing.
pub fn Fact.adds_up(self) -> Bool { self is :extra(_) | :deduction(_, _) }

pub data Entry {
  days: Span,
  fact: Fact,
  is_removed: Bool = false,
  replaces_earlier: Bool = false,  // Only for the kinds that would otherwise add up.
  per: Per? = none,                // With this, its amount of money is a rate.
}

// The saved name is from when only extra pay added up.
pub Entry is Json { replaces_earlier as "replaces_extra" }

pub spec fn Entry.is_for(self, days: Span, fact: Fact, per: Per?, is_correction: Bool) -> Bool {
  @days == days
    and @fact == fact
    and @per == (if fact is :hours(_) | :nights(_) { none } else { per })
    and not @is_removed
    and @replaces_earlier == (is_correction and fact is :extra(_) | :deduction(_, _))
}

// What's known of one day. A none is a missing entry, which is not the same as a zero.
pub data DayRecord {
  hours: DailyHours? = none,
  earned: Total? = none,
  extra: Total = 0,
  tax: Total = 0,
  pension: Total = 0,
  care_costs: Total = 0,
  night: Place? = none,
}

pub spec fn DayRecord.deduction(self, kind: Deduction) -> Total {
  match kind {
    :tax => @tax
    :pension => @pension
    :care_costs => @care_costs
  }
}

// Whether this says all that `before` does, and only adds entries that were missing from it.
pub spec fn DayRecord.fills_in(self, before: DayRecord) -> Bool {
  (before.hours is none or @hours == before.hours)
    and (before.earned is none or @earned == before.earned)
    and @extra == before.extra
    and (@tax, @pension, @care_costs) == (before.tax, before.pension, before.care_costs)
    and (before.night is none or @night == before.night)
}

// There's one record for each day, however many entries mention it.
pub data Records { by_day: Map<Day, DayRecord> = Map() }

pub fn Records.on(self, day: Day) -> DayRecord {
  // Nothing is assumed of a day that has no entry.
  claim result == (@by_day.get(day) else DayRecord {
    hours: none,
    earned: none,
    extra: 0,
    tax: 0,
    pension: 0,
    care_costs: 0,
    night: none,
  })

  @by_day.get(day) else DayRecord {}
}

// What `day` holds after this entry, of a kind that adds up.
fn Entry.added_to(self, earlier: Amount, amount: Money, day: Day) -> Amount {
  kept: Amount = if @replaces_earlier { 0 } else { earlier }
  kept + part_on(amount, @per, @days, day)
}

fn DayRecord.after(self, entry: Entry, day: Day) -> DayRecord {
  match entry.fact {
    :hours(hours) => DayRecord { ..self, hours }
    :earned(amount) => DayRecord { ..self, earned: part_on(amount, entry.per, entry.days, day) }
    :extra(amount) => DayRecord { ..self, extra: entry.added_to(@extra, amount, day) }
    :deduction(:tax, amount) => DayRecord { ..self, tax: entry.added_to(@tax, amount, day) }
    :deduction(:pension, amount) => DayRecord {
      ..self,
      pension: entry.added_to(@pension, amount, day),
    }
    :deduction(:care_costs, amount) => DayRecord {
      ..self,
      care_costs: entry.added_to(@care_costs, amount, day),
    }
    :nights(place) => DayRecord { ..self, night: place }
  }
}

fn DayRecord.clashes_with(self, fact: Fact) -> Bool {
  match fact {
    :hours(hours) => @hours is some(known) and known != hours
    // Even the same pay again may be a second job's, which mustn't be taken for a repeat.
    :earned(total) => @earned is some(known) and (known != 0 or total != 0)
    :extra(_) | :deduction(_, _) => false
    :nights(place) => @night is some(known) and known != place
  }
}

pub type Refusal =
  | in_future(Day)
  | clash(day: Day, fact: Fact)
  | repeats_deduction(entry: Int)
  | no_such_entry(Int)
  | already_removed(Int)

// An entry's number is its position, counted from 1. A removed entry keeps its place.
pub data Diary { entries: List<Entry> = [] }

// A day's record comes from the entries that name it, in the order that they were added. It's none
// only if the day's extra pay or a deduction overflows, in which case `records` panics.
spec fn record_from(entries: [Entry], day: Day) -> DayRecord? {
  entry = entries.last() else return DayRecord {}
  before = try record_from(entries[..entries.size - 1], day)
  if entry.is_removed or not entry.days.has(day) { return before }
  if before.after(entry, day) returns record { return record }
  none
}

// Where entries disagree about a day, the one that was added last holds. Extra pay and each
// kind of deduction add up, from the day's last correction of that kind.
pub fn Diary.records(self) -> Records {
  claim every day: Day { result.on(day) == record_from(@entries, day) }

  var records = Records {}
  for at, entry in @entries {
    invariant every other: Day { records.on(other) == record_from(@entries[..at], other) }

    if entry.is_removed { continue }
    for day in entry.days.first..entry.days.last + 1 {
      invariant every other: Day {
        records.on(other) == record_from(@entries[..if other < day { at + 1 } else { at }], other)
      }

      records.by_day[day] = records.on(day).after(entry, day)
    }
  }

  records
}

// Whether the day holds just what was entered for that kind, whatever it held before.
spec fn holds_just(record: DayRecord, fact: Fact, per: Per?, days: Span, day: Day) -> Bool {
  match fact {
    :hours(hours) => record.hours == hours
    :earned(amount) => record.earned?.units == pennies_for(amount, per, days, day)
    :extra(amount) => record.extra.units == pennies_for(amount, per, days, day)
    :deduction(kind, amount) => record.deduction(kind).units == pennies_for(amount, per, days, day)
    :nights(place) => record.night == place
  }
}

spec fn keeps_other_kinds(before: DayRecord, after: DayRecord, fact: Fact) -> Bool {
  (fact is :hours(_) or after.hours == before.hours)
    and (fact is :earned(_) or after.earned == before.earned)
    and (fact is :extra(_) or after.extra == before.extra)
    and (fact is :deduction(:tax, _) or after.tax == before.tax)
    and (fact is :deduction(:pension, _) or after.pension == before.pension)
    and (fact is :deduction(:care_costs, _) or after.care_costs == before.care_costs)
    and (fact is :nights(_) or after.night == before.night)
}

// Whether the two differ only in that `after` may have more of this kind of deduction.
pub spec fn only_deducts_more(before: DayRecord, after: DayRecord, kind: Deduction) -> Bool {
  after.deduction(kind) >= before.deduction(kind)
    and keeps_other_kinds(before, after, :deduction(kind, 0))
}

// Whether the day can take the entry without a correction: it has none of that kind, or the entry
// repeats it. Only pay of 0 can be repeated.
spec fn has_room_for(record: DayRecord, fact: Fact) -> Bool {
  match fact {
    :hours(hours) => record.hours is none or record.hours == hours
    :earned(total) => record.earned is none or record.earned?.units == 0 and total.units == 0
    :extra(_) | :deduction(_, _) => true
    :nights(place) => record.night is none or record.night == place
  }
}

// Whether she has already entered just this, and not removed it.
spec fn Entry.is_repeated_by(self, days: Span, fact: Fact, per: Per?) -> Bool {
  @is_for(days, fact, per, false) or @is_for(days, fact, per, true)
}

spec fn is_refused_as_repeat(entries: [Entry], days: Span, fact: Fact, per: Per?) -> Bool {
  fact is :deduction(_, amount)
    and amount.units > 0
    and any entry in entries { entry.is_repeated_by(days, fact, per) }
}

// The number of the earliest entry that already has this deduction, even if it has been corrected.
fn Diary.earlier_deduction(self, days: Span, fact: Fact, per: Per?) -> Int? {
  claim (result is not none) == is_refused_as_repeat(@entries, days, fact, per)
  claim if result is some(number) {
    @entries[number - 1].is_repeated_by(days, fact, per)
      and not is_refused_as_repeat(@entries[..number - 1], days, fact, per)
  }

  if not (fact is :deduction(_, amount) and amount > 0) { return none }
  index = try @entries.find_where(
    entry => not entry.is_removed and entry.days == days and entry.fact == fact and entry.per == per
  )
  index + 1
}

// Returns the new entry's number. `per` only applies to money.
pub fn Diary.add(
  edit self,
  days: Span,
  fact: Fact,
  today: Day,
  may_replace: Bool = false,
  per: Per? = none,
) -> Int {
  // A correction is only refused for a day that hasn't come. Any other entry also has to fit with
  // what each of its days holds, and not repeat a deduction. One that's refused changes nothing.
  claim if may_replace { fails == (days.last > today) }
  claim if not may_replace and (old self).records() returns before {
    succeeds
      == (days.last <= today
        and not is_refused_as_repeat(old @entries, days, fact, per)
        and every day in days.first..=days.last { has_room_for(before.on(day), fact) })
  }

  claim if fails { @entries == old @entries }

  // A correction leaves just what was entered, and so does any entry of hours, earnings or nights.
  claim if (may_replace or fact is :hours(_) | :earned(_) | :nights(_))
      and succeeds
      and @records() returns records {
    every day in days.first..=days.last { holds_just(records.on(day), fact, per, days, day) }
  }

  // Without --replace, an entry of hours, earnings or nights only fills in what was missing.
  claim if not may_replace and fact is :hours(_) | :earned(_) | :nights(_) {
    every day: Day { @records().on(day).fills_in((old self).records().on(day)) }
  }

  // Extra pay that isn't a correction goes on top.
  claim if not may_replace and succeeds and fact is :extra(amount) and @records() returns records {
    every day in days.first..=days.last {
      records.on(day).extra.units
        == (old self).records().on(day).extra.units + pennies_for(amount, per, days, day)
    }
  }

  // So does a deduction, on top of its own kind.
  claim if not may_replace
      and succeeds
      and fact is :deduction(kind, amount)
      and @records() returns records {
    every day in days.first..=days.last {
      records.on(day).deduction(kind).units
        == (old self).records().on(day).deduction(kind).units + pennies_for(amount, per, days, day)
    }
  }

  claim if not may_replace and fact is :deduction(kind, _) {
    every day: Day {
      only_deducts_more((old self).records().on(day), @records().on(day), kind)
    }
  }

  // But a deduction that the diary already has is never counted again.
  claim if not may_replace
      and fact is :deduction(_, _)
      and any entry in old @entries { entry.is_repeated_by(days, fact, per) } {
    every day: Day { @records().on(day) == (old self).records().on(day) }
  }

  // No entry alters another day, or another kind.
  claim every day: Day {
    days.has(day) or @records().on(day) == (old self).records().on(day)
  }

  claim every day: Day {
    keeps_other_kinds((old self).records().on(day), @records().on(day), fact)
  }

  // The new entry is the last, so removing its number leaves those that were there before.
  claim if succeeds {
    result == @entries.size
      and @entries[..result - 1] == old @entries
      and @entries[result - 1].is_for(days, fact, per, may_replace)
  }

  if days.last > today { fail Refusal.in_future(days.last) }

  if not may_replace {
    if @earlier_deduction(days, fact, per) is some(number) {
      fail Refusal.repeats_deduction(number)
    }

    records = @records()
    for day in days.first..=days.last {
      if records.on(day).clashes_with(fact) { fail Refusal.clash(day, fact) }
    }
  }

  @entries.push(Entry {
    days,
    fact,
    replaces_earlier: may_replace and fact.adds_up(),
    per: if fact.is_money() { per } else { none },
  })

  @entries.size
}

pub fn Diary.remove(edit self, number: Int) -> Entry {
  claim succeeds == (1 <= number <= @entries.size and not (old @entries)[number - 1].is_removed)

  // Each removal takes one entry out of the diary, and one that's refused changes nothing.
  claim if succeeds {
    @entries.count(entry => entry.is_removed) == (old @entries).count(entry => entry.is_removed) + 1
  } else {
    @entries == old @entries
  }

  // Every day is then as if the entry had never been added, whatever has been added since.
  claim if succeeds {
    every day: Day {
      @records().on(day)
        == record_from((old @entries)[..number - 1] + (old @entries)[number..], day)
    }
  }

  if not (1 <= number <= @entries.size) { fail Refusal.no_such_entry(number) }
  if @entries[number - 1].is_removed { fail Refusal.already_removed(number) }
  @entries[number - 1].is_removed = true
  prove every day: Day {
    record_from(@entries, day) == record_from(@entries[..number - 1] + @entries[number..], day)
  } by {
    removed_is_ignored(@entries[..number - 1], @entries[number - 1], @entries[number..], day)
  }

  @entries[number - 1]
}

proof fn removed_is_ignored(earlier: [Entry], entry: Entry, later: [Entry], day: Day) {
  require entry.is_removed
  claim record_from(earlier + [entry] + later, day) == record_from(earlier + later, day)

  if later.size > 0 {
    removed_is_ignored(earlier, entry, later[..later.size - 1], day)
  }
}

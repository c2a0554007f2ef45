// Her list of entries: which ones it takes, and what they come to for each day.
import ./amounts { Per, pennies_for }
import ./calendar { Day, Span }
import ./day_records { DayRecord, Records, keeps_other_kinds, only_deducts_more }
import ./diary_entries { Entry, Fact }

pub type Refusal =
  | in_future(Day)
  | clash(day: Day, fact: Fact)
  | repeats_deduction(entry: Int)
  | no_such_entry(Int)
  | already_removed(Int)

// An entry's number is its position, counted from 1. A removed entry keeps its place.
pub data Diary { entries: List<Entry> = [] }

// A day's record comes from the entries that name it, in the order that they were added. It's none
// only if the day's extra pay or a deduction overflows, in which case `records` panics.
spec fn record_from(entries: [Entry], day: Day) -> DayRecord? {
  entry = entries.last() else return DayRecord {}
  before = try record_from(entries[..entries.size - 1], day)
  if entry.is_removed or not entry.days.has(day) { return before }
  if before.after(entry, day) returns record { return record }
  none
}

// Where entries disagree about a day, the one that was added last holds. Extra pay and each
// kind of deduction add up, from the day's last correction of that kind.
pub fn Diary.records(self) -> Records {
  claim every day: Day { result.on(day) == record_from(@entries, day) }

  var records = Records {}
  for at, entry in @entries {
    invariant every other: Day { records.on(other) == record_from(@entries[..at], other) }

    if entry.is_removed { continue }
    for day in entry.days.first..entry.days.last + 1 {
      invariant every other: Day {
        records.on(other) == record_from(@entries[..if other < day { at + 1 } else { at }], other)
      }

      records.by_day[day] = records.on(day).after(entry, day)
    }
  }

  records
}

// Whether `after` holds what was entered for that kind and day. Extra pay or a deduction goes on
// top of what `before` had of its own kind, unless it's a correction.
spec fn holds_entry(
  before: DayRecord,
  after: DayRecord,
  fact: Fact,
  per: Per?,
  is_correction: Bool,
  days: Span,
  day: Day,
) -> Bool {
  match fact {
    :hours(hours) => after.hours == hours
    :earned(amount) => after.earned?.units == pennies_for(amount, per, days, day)
    :extra(amount) => after.extra.units
      == (if is_correction { 0 } else { before.extra.units }) + pennies_for(amount, per, days, day)
    :deduction(kind, amount) => after.deduction(kind).units
      == (if is_correction { 0 } else { before.deduction(kind).units })
        + pennies_for(amount, per, days, day)
    :nights(place) => after.night == place
  }
}

// Whether the day can take the entry without a correction: it has none of that kind, or the entry
// repeats it. Only pay of 0 can be repeated.
spec fn has_room_for(record: DayRecord, fact: Fact) -> Bool {
  match fact {
    :hours(hours) => record.hours is none or record.hours == hours
    :earned(amount) => record.earned is none or record.earned?.units == 0 and amount.units == 0
    :extra(_) | :deduction(_, _) => true
    :nights(place) => record.night is none or record.night == place
  }
}

spec fn is_refused_as_repeat(entries: [Entry], days: Span, fact: Fact, per: Per?) -> Bool {
  fact is :deduction(_, amount)
    and amount.units > 0
    and any entry in entries { entry.is_repeated_by(days, fact, per) }
}

// The number of the earliest entry that already has this deduction, even if it has been corrected.
fn Diary.earlier_deduction(self, days: Span, fact: Fact, per: Per?) -> Int? {
  claim (result is not none) == is_refused_as_repeat(@entries, days, fact, per)
  claim if result is some(number) {
    @entries[number - 1].is_repeated_by(days, fact, per)
      and not is_refused_as_repeat(@entries[..number - 1], days, fact, per)
  }

  if not (fact is :deduction(_, amount) and amount > 0) { return none }
  index = try @entries.find_where(
    entry => not entry.is_removed and entry.days == days and entry.fact == fact and entry.per == per
  )
  index + 1
}

// Returns the new entry's number. `per` only applies to money.
pub fn Diary.add(
  edit self,
  days: Span,
  fact: Fact,
  today: Day,
  may_replace: Bool = false,
  per: Per? = none,
) -> Int {
  // A correction is only refused for a day that hasn't come. Any other entry also has to fit with
  // what each of its days holds, and not repeat a deduction.
  claim if may_replace { fails == (days.last > today) }
  claim if not may_replace and (old self).records() returns before {
    succeeds
      == (days.last <= today
        and not is_refused_as_repeat(old @entries, days, fact, per)
        and every day in days.first..=days.last { has_room_for(before.on(day), fact) })
  }

  // The new entry is the last, so removing its number leaves those that were there before. One
  // that's refused changes nothing.
  claim if succeeds {
    result == @entries.size
      and @entries[..result - 1] == old @entries
      and @entries[result - 1].is_for(days, fact, per, may_replace)
  } else {
    @entries == old @entries
  }

  // Each of its days then holds what was entered, and no other day or kind is altered.
  claim if succeeds and @records() returns records {
    every day in days.first..=days.last {
      holds_entry((old self).records().on(day), records.on(day), fact, per, may_replace, days, day)
    }
  }

  claim every day: Day {
    (days.has(day) or @records().on(day) == (old self).records().on(day))
      and keeps_other_kinds((old self).records().on(day), @records().on(day), fact)
  }

  // The claims above give the rules. The last three rule out a harm in other words, so that a slip
  // which is in both a rule and the code is still caught.

  // Without --replace, hours, earnings or nights only fill in what was missing, and a deduction
  // only deducts more. `weeks.verdict_stands` and `earnings.deduction_does_no_harm` rely on that.
  claim if not may_replace and fact is :hours(_) | :earned(_) | :nights(_) {
    every day: Day { @records().on(day).fills_in((old self).records().on(day)) }
  }

  claim if not may_replace and fact is :deduction(kind, _) {
    every day: Day {
      only_deducts_more((old self).records().on(day), @records().on(day), kind)
    }
  }

  // A deduction that the diary already has is never counted again. The claims above only
  // imply that if `is_refused_as_repeat` is right, so this one doesn't use it.
  claim if not may_replace
      and fact is :deduction(_, _)
      and any entry in old @entries { entry.is_repeated_by(days, fact, per) } {
    every day: Day { @records().on(day) == (old self).records().on(day) }
  }

  if days.last > today { fail Refusal.in_future(days.last) }

  if not may_replace {
    if @earlier_deduction(days, fact, per) is some(number) {
      fail Refusal.repeats_deduction(number)
    }

    records = @records()
    for day in days.first..=days.last {
      if records.on(day).clashes_with(fact) { fail Refusal.clash(day, fact) }
    }
  }

  @entries.push(Entry {
    days,
    fact,
    replaces_earlier: may_replace and fact.adds_up(),
    per: if fact.is_money() { per } else { none },
  })

  @entries.size
}

pub fn Diary.remove(edit self, number: Int) -> Entry {
  claim succeeds == (1 <= number <= @entries.size and not (old @entries)[number - 1].is_removed)

  // Each removal takes one entry out of the diary, and one that's refused changes nothing.
  claim if succeeds {
    @entries.count(entry => entry.is_removed) == (old @entries).count(entry => entry.is_removed) + 1
  } else {
    @entries == old @entries
  }

  // Every day is then as if the entry had never been added, whatever has been added since.
  claim if succeeds {
    every day: Day {
      @records().on(day)
        == record_from((old @entries)[..number - 1] + (old @entries)[number..], day)
    }
  }

  if not (1 <= number <= @entries.size) { fail Refusal.no_such_entry(number) }
  if @entries[number - 1].is_removed { fail Refusal.already_removed(number) }
  @entries[number - 1].is_removed = true
  prove every day: Day {
    record_from(@entries, day) == record_from(@entries[..number - 1] + @entries[number..], day)
  } by {
    removed_is_ignored(@entries[..number - 1], @entries[number - 1], @entries[number..], day)
  }

  @entries[number - 1]
}

proof fn removed_is_ignored(earlier: [Entry], entry: Entry, later: [Entry], day: Day) {
  require entry.is_removed
  claim record_from(earlier + [entry] + later, day) == record_from(earlier + later, day)

  if later.size > 0 {
    removed_is_ignored(earlier, entry, later[..later.size - 1], day)
  }
}

// Her entries, and what they say about each day.
import ./calendar { Day, Span }

// A total of hours or of money.
pub type Amount = Decimal(2)
pub type DailyHours = Amount where 0 <= it <= 24, "has to be from 0 to 24, the hours on each day"
pub type Money = Amount where 0 <= it <= 1_000_000_000, "has to be from 0 to 1000000000"

// Where he spent a night. The list is fixed so that a misspelled place can't go uncounted.
pub table Place | word: Str   | phrase: Str {
  home          | "home"      | "at home"
  hospital      | "hospital"  | "in hospital"
  care_home     | "care-home" | "in a care home"
  holiday       | "holiday"   | "on holiday"
  elsewhere     | "elsewhere" | "elsewhere"
}

pub type Fact =
  | hours(DailyHours)  // on each of the days
  | earned(Money)      // over all of the days
  | extra(Money)       // over all of the days, on top of what was earned
  | nights(Place)

pub data Entry { days: Span, fact: Fact, is_removed: Bool = false }

// What's known of one day. A none is a missing entry, which is not the same as a zero.
pub data DayRecord {
  hours: DailyHours? = none,
  earned: Amount? = none,
  extra: Amount = 0,
  night: Place? = none,
}

// There's one record for each day, however many entries mention it.
pub data Records { by_day: Map<Day, DayRecord> = Map() }

pub fn Records.on(self, day: Day) -> DayRecord { @by_day.get(day) else DayRecord {} }

// The part of `total` that falls on `day`. Rounding the running total, and not each day's part,
// loses no penny and doesn't heap the odd ones into one week.
fn share(total: Money, days: Span, day: Day) -> Amount {
  days_before = day - days.first
  through_day = total.units * (days_before + 1) / days.size()
  Amount.units(through_day - total.units * days_before / days.size())
}

fn DayRecord.after(self, entry: Entry, day: Day) -> DayRecord {
  match entry.fact {
    :hours(hours) => DayRecord { ..self, hours }
    :earned(total) => DayRecord { ..self, earned: share(total, entry.days, day) }
    :extra(total) => DayRecord { ..self, extra: @extra + share(total, entry.days, day) }
    :nights(place) => DayRecord { ..self, night: place }
  }
}

fn DayRecord.clashes_with(self, fact: Fact) -> Bool {
  match fact {
    :hours(hours) => @hours is some(known) and known != hours
    // Even the same pay again may be a second job's, which mustn't be taken for a repeat.
    :earned(total) => @earned is some(known) and (known != 0 or total != 0)
    :extra(_) => false
    :nights(place) => @night is some(known) and known != place
  }
}

pub type Refusal = in_future(Day) | clash(day: Day, fact: Fact) | no_such_entry(Int)

// An entry's number is its position, counted from 1. A removed entry keeps its place.
pub data Diary { entries: List<Entry> = [] }

// Where entries disagree about a day, the one that was added last holds.
pub fn Diary.records(self) -> Records {
  var records = Records {}
  for entry in @entries {
    if entry.is_removed { continue }
    for day in entry.days.first..entry.days.last + 1 {
      records.by_day[day] = records.on(day).after(entry, day)
    }
  }

  records
}

// Returns the new entry's number.
pub fn Diary.add(edit self, days: Span, fact: Fact, today: Day, may_replace: Bool = false) -> Int {
  if days.last > today { fail Refusal.in_future(days.last) }

  if not may_replace {
    records = @records()
    for day in days.first..=days.last {
      if records.on(day).clashes_with(fact) { fail Refusal.clash(day, fact) }
    }
  }

  @entries.push(Entry { days, fact })
  @entries.size
}

pub fn Diary.remove(edit self, number: Int) -> Entry {
  if not (1 <= number <= @entries.size) { fail Refusal.no_such_entry(number) }
  @entries[number - 1].is_removed = true
  @entries[number - 1]
}

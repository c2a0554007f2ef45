// The conditions of an allowance.
import ./amounts { Amount, Money }
import ./calendar { Day }
import ./diary_entries { Deduction, Place }

// A number of days, nights or weeks. The bound keeps a date that's moved by one in the calendar.
pub type Count = Int where 0 <= it <= 9999
pub type WeeklyHours = Amount where 0 <= it <= 168
pub type Percent = Int where 0 <= it <= 100

// Up to `allowed` break weeks in any `window` weeks in a row.
pub data BreakRule { allowed: Count, window: Count } where window >= 1, allowed <= window

pub data NewAmount { from: Day, amount: Money }

// An amount for a week, which may change on given dates. `later` is in any order.
pub data Schedule { first: Money, later: List<NewAmount> = [] }

// The kinds of change that a scheme may want to be told of.
pub table Event  | words: Str {
  stay_start     | "stay start"
  stay_end       | "stay end"
  nights_used_up | "nights used up"
  low_hours      | "low hours"
  enough_hours   | "enough hours"
  breaks_used_up | "breaks used up"
  high_earnings  | "high earnings"
  lower_earnings | "lower earnings"
}

// The time that she has to report each kind of change. A kind that's left out needs no report. All
// may be left out, if each has a `never` of its own while `report changes` gives a time.
pub data Reporting { days_allowed: Map<Event, Count> = Map() }

pub data Scheme {
  name: Text,
  start: Day,  // the first day of its first week
  min_hours: WeeklyHours? = none,
  breaks: BreakRule = BreakRule { allowed: 0, window: 1 },
  max_earnings: Schedule? = none,
  deducts: Map<Deduction, Percent> = Map(),
  max_care_costs: Percent? = none,  // of what's left after tax and pension
  places: List<Place> = [],         // where a night counts as away
  max_nights: Count? = none,        // in one linked absence
  link_within: Count = 0,           // the most nights between two stays that are linked
  reporting: Reporting? = none,     // none if all of its `report` lines say `never`
  pays: Schedule? = none,
}

// A new amount applies to the weeks that begin on or after its date, until a newer one does.
spec fn is_in_force(later: [NewAmount], new: NewAmount, week_start: Int) -> Bool {
  new.from <= week_start and not any newer in later { new.from < newer.from <= week_start }
}

pub spec fn amount_in_force(schedule: Schedule, week_start: Int) -> Money {
  later = schedule.later
  later.first_where(new => is_in_force(later, new, week_start))?.amount else schedule.first
}

pub fn Schedule.for_week(self, week_start: Day) -> Money {
  claim result == amount_in_force(self, week_start)

  latest = @later.filter(new => new.from <= week_start).max_by(new => new.from)
  latest?.amount else @first
}

pub spec fn limit_in_force(scheme: Scheme, week_start: Int) -> Money? {
  amount_in_force(try scheme.max_earnings, week_start)
}

pub fn Scheme.earnings_limit(self, week_start: Day) -> Money? {
  claim result == limit_in_force(self, week_start)

  @max_earnings?.for_week(week_start)
}

pub fn Scheme.has_deductions(self) -> Bool { not @deducts.is_empty() }
pub fn Scheme.counts_nights(self) -> Bool { not @places.is_empty() }

// Whether the scheme has the condition that this event is about.
pub fn Scheme.can_have(self, event: Event) -> Bool {
  match event {
    :stay_start | :stay_end => @counts_nights()
    :nights_used_up => @max_nights is not none
    :low_hours | :enough_hours => @min_hours is not none
    :breaks_used_up => @breaks.allowed > 0
    :high_earnings | :lower_earnings => @max_earnings is not none
  }
}

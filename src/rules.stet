// What a scheme's conditions mean, for the claims to judge the code by. Nothing here is built, and
// nothing here may call the code that it judges, or one slip would change both.
import ./calendar { Day }
import ./day_records { DayRecord, Records }
import ./diary_entries { Deduction, Place }
import ./schemes { Event, Scheme, limit_in_force }

part proofs/earliest, proofs/rules

// With entries missing, a rule can be asked in two ways: whether it holds however they turn out,
// and whether it may.
pub type Certainty = surely | possibly

// A rule surely fails unless it possibly holds, and the other way around.
pub spec fn Certainty.other(self) -> Certainty {
  if self == :surely { :possibly } else { :surely }
}

// The first day of the year 0.
pub const earliest_day = -719_528

pub spec fn record_on(records: Records, day: Int) -> DayRecord {
  if Day.of(day) is some(valid) { records.on(valid) } else { DayRecord {} }
}

// Whether `fuller` is one way that some of the missing entries could turn out. The nights before
// the first week aren't missing: they count as spent at home unless she enters them.
pub spec fn fills_gaps(scheme: Scheme, records: Records, fuller: Records) -> Bool {
  every day: Day {
    record_on(fuller, day).fills_in(record_on(records, day))
      and (day >= scheme.start
        or is_night_away(scheme, fuller, :surely, day)
          == is_night_away(scheme, records, :surely, day))
  }
}

// A night with no entry may have been at a place that counts, from the scheme's first week on.
pub spec fn is_night_away(scheme: Scheme, records: Records, how: Certainty, night: Int) -> Bool {
  match record_on(records, night).night {
    some(place) => any counted in scheme.places { counted == place }
    none => how == :possibly and night >= scheme.start and not scheme.places.is_empty()
  }
}

// Whether a stay on this night would be close enough to an earlier one to count as one with it.
pub spec fn is_linked(scheme: Scheme, records: Records, how: Certainty, night: Int) -> Bool {
  any earlier in night - scheme.link_within - 1..night {
    is_night_away(scheme, records, how, earlier)
  }
}

// How many earlier nights are in the absence that this night would join.
pub spec fn nights_used(scheme: Scheme, records: Records, how: Certainty, night: Int) -> Int {
  decreases night - earliest_day
  claim result >= 0

  if night <= earliest_day or not is_linked(scheme, records, how, night) { return 0 }
  nights_used(scheme, records, how, night - 1) + Int(is_night_away(scheme, records, how, night - 1))
}

pub spec fn is_past_limit(scheme: Scheme, records: Records, how: Certainty, night: Int) -> Bool {
  scheme.max_nights is some(limit)
    and is_night_away(scheme, records, how, night)
    and nights_used(scheme, records, how, night) >= limit
}

// Whether the day has every entry that the scheme's conditions ask about.
pub spec fn is_filled_in(scheme: Scheme, records: Records, day: Int) -> Bool {
  record = record_on(records, day)
  (scheme.min_hours is none or record.hours is not none)
    and (scheme.max_earnings is none or record.earned is not none)
    and (scheme.places.is_empty() or record.night is not none)
}

// From here to `counted_in_week`, hours and money are in hundredths.
spec fn hours_of(record: DayRecord) -> Int { record.hours?.units else 0 }
spec fn most_hours_of(record: DayRecord) -> Int { record.hours?.units else 2400 }
spec fn pay_of(record: DayRecord) -> Int { (record.earned?.units else 0) + record.extra.units }

pub spec fn hours_in_week(records: Records, first: Int) -> Int {
  [0, 1, 2, 3, 4, 5, 6].sum(offset => hours_of(record_on(records, first + offset)))
}

pub spec fn most_hours_in_week(records: Records, first: Int) -> Int {
  [0, 1, 2, 3, 4, 5, 6].sum(offset => most_hours_of(record_on(records, first + offset)))
}

pub spec fn pay_in_week(records: Records, first: Int) -> Int {
  [0, 1, 2, 3, 4, 5, 6].sum(offset => pay_of(record_on(records, first + offset)))
}

pub spec fn deduction_in_week(records: Records, kind: Deduction, first: Int) -> Int {
  [0, 1, 2, 3, 4, 5, 6].sum(offset => record_on(records, first + offset).deduction(kind).units)
}

spec fn deducted(scheme: Scheme, kind: Deduction, total: Int) -> Int {
  if scheme.deducts.get(kind) is some(percent) { total * percent / 100 } else { 0 }
}

// Tax and pension come off first, and the cap on care costs is a share of what they leave.
pub spec fn counted(scheme: Scheme, pay: Int, tax: Int, pension: Int, care_costs: Int) -> Int {
  opaque
  left = max(pay - deducted(scheme, :tax, tax) - deducted(scheme, :pension, pension), 0)
  care = deducted(scheme, :care_costs, care_costs)
  allowed = if scheme.max_care_costs is some(cap) { min(care, left * cap / 100) } else { care }
  max(left - allowed, 0)
}

pub spec fn counted_in_week(scheme: Scheme, records: Records, first: Int) -> Int {
  counted(
    scheme,
    pay_in_week(records, first),
    deduction_in_week(records, :tax, first),
    deduction_in_week(records, :pension, first),
    deduction_in_week(records, :care_costs, first),
  )
}

// A scheme's weeks are numbered from 0.
pub spec fn first_day(scheme: Scheme, week: Int) -> Int { scheme.start + 7 * week }

pub spec fn is_week_filled_in(scheme: Scheme, records: Records, week: Int) -> Bool {
  first = first_day(scheme, week)
  every day in first..first + 7 { is_filled_in(scheme, records, day) }
}

// Whether no entry is missing from the scheme's first day until just before `end`.
pub spec fn has_no_gaps(scheme: Scheme, records: Records, end: Int) -> Bool {
  every day in scheme.start..end { is_filled_in(scheme, records, day) }
}

// Whether `truth` is one way that all the entries missing before `end` could turn out.
pub spec fn could_be_truth(scheme: Scheme, records: Records, truth: Records, end: Int) -> Bool {
  fills_gaps(scheme, records, truth) and has_no_gaps(scheme, truth, end)
}

pub spec fn is_short(scheme: Scheme, records: Records, how: Certainty, week: Int) -> Bool {
  first = first_day(scheme, week)
  hours = match how {
    :surely => most_hours_in_week(records, first)
    :possibly => hours_in_week(records, first)
  }

  scheme.min_hours is some(needed) and hours < needed.units
}

pub spec fn is_overpaid(scheme: Scheme, records: Records, how: Certainty, week: Int) -> Bool {
  first = first_day(scheme, week)
  has_gap = any day in first..first + 7 { record_on(records, day).earned is none }
  limit_in_force(scheme, first) is some(limit)
    and (counted_in_week(scheme, records, first) > limit.units or how == :possibly and has_gap)
}

pub spec fn has_night_past_limit(
  scheme: Scheme,
  records: Records,
  how: Certainty,
  week: Int,
) -> Bool {
  first = first_day(scheme, week)
  any night in first..first + 7 { is_past_limit(scheme, records, how, night) }
}

pub spec fn is_over_a_limit(scheme: Scheme, records: Records, how: Certainty, week: Int) -> Bool {
  is_overpaid(scheme, records, how, week) or has_night_past_limit(scheme, records, how, week)
}

// The first of the earlier weeks whose breaks count against this one.
pub spec fn window_start(scheme: Scheme, week: Int) -> Int {
  max(week + 1 - scheme.breaks.window, 0)
}

spec fn needs_break(scheme: Scheme, records: Records, how: Certainty, week: Int) -> Bool {
  is_short(scheme, records, how, week) and not is_over_a_limit(scheme, records, how.other(), week)
}

// Counts the break weeks in from..to, in a diary with no gaps. One goes to each week that needs it,
// for as long as its window has one left.
pub spec fn breaks_taken(scheme: Scheme, records: Records, from: Int, to: Int) -> Int {
  decreases to
  claim result >= 0

  if to <= max(from, 0) { return 0 }

  week = to - 1
  takes_one = needs_break(scheme, records, :surely, week)
    and breaks_taken(scheme, records, window_start(scheme, week), week) < scheme.breaks.allowed
  breaks_taken(scheme, records, from, week) + Int(takes_one)
}

// Bounds that count in a diary with gaps, for a run that fits in one window. With several weeks in
// doubt, there may be no way to fill them in that reaches the bound.
pub spec fn breaks_bound(
  scheme: Scheme,
  records: Records,
  how: Certainty,
  from: Int,
  to: Int,
) -> Int {
  decreases to
  claim 0 <= result <= scheme.breaks.allowed

  if to <= max(from, 0) { return 0 }

  week = to - 1
  inside = breaks_bound(scheme, records, how, from, week)
  before = breaks_bound(scheme, records, how.other(), window_start(scheme, week), from)
  inside + Int(needs_break(scheme, records, how, week) and inside + before < scheme.breaks.allowed)
}

pub spec fn breaks_before(scheme: Scheme, records: Records, how: Certainty, week: Int) -> Int {
  breaks_bound(scheme, records, how, window_start(scheme, week), week)
}

pub spec fn has_break_left(scheme: Scheme, records: Records, how: Certainty, week: Int) -> Bool {
  breaks_before(scheme, records, how.other(), week) < scheme.breaks.allowed
}

pub spec fn surely_uses_break(scheme: Scheme, records: Records, week: Int) -> Bool {
  needs_break(scheme, records, :surely, week) and has_break_left(scheme, records, :surely, week)
}

pub spec fn is_out_of_breaks(scheme: Scheme, records: Records, how: Certainty, week: Int) -> Bool {
  is_short(scheme, records, how, week) and not has_break_left(scheme, records, how.other(), week)
}

// A stay starts on a night at a place that counts, unless the night before is recorded there too.
pub spec fn stay_starts(scheme: Scheme, records: Records, day: Int, place: Place) -> Bool {
  scheme.places.has(place)
    and record_on(records, day).night == place
    and record_on(records, day - 1).night != place
}

// It ends on the day after its last night, once the next recorded night is somewhere else.
pub spec fn stay_ends(scheme: Scheme, records: Records, day: Int, place: Place) -> Bool {
  any next: Day { shows_end_of_stay(scheme, records, day, place, next) }
}

pub spec fn shows_end_of_stay(
  scheme: Scheme,
  records: Records,
  day: Int,
  place: Place,
  next: Int,
) -> Bool {
  scheme.places.has(place)
    and record_on(records, day - 1).night == place
    and next >= day
    and (record_on(records, next).night is some(other) and other != place)
    and every between in day..next { record_on(records, between).night is none }
}

// Whether this is the first night that the recorded nights put past the limit, in its absence.
pub spec fn passes_limit(scheme: Scheme, records: Records, night: Int) -> Bool {
  scheme.max_nights is some(limit)
    and is_night_away(scheme, records, :surely, night)
    and nights_used(scheme, records, :surely, night) == limit
}

// The ways in which a run of weeks can fail a condition.
pub type Lapse = short | out_of_breaks | overpaid

pub spec fn has_lapse(
  scheme: Scheme,
  records: Records,
  lapse: Lapse,
  how: Certainty,
  week: Int,
) -> Bool {
  match lapse {
    :short => is_short(scheme, records, how, week)
    :out_of_breaks => is_out_of_breaks(scheme, records, how, week)
    :overpaid => is_overpaid(scheme, records, how, week)
  }
}

// A run starts in a week that surely has the lapse, unless the week before surely had it too.
pub spec fn run_starts(scheme: Scheme, records: Records, lapse: Lapse, week: Int) -> Bool {
  has_lapse(scheme, records, lapse, :surely, week)
    and (week == 0 or not has_lapse(scheme, records, lapse, :surely, week - 1))
}

// It ends in the next week that surely doesn't have it.
pub spec fn run_ends(scheme: Scheme, records: Records, lapse: Lapse, week: Int) -> Bool {
  not has_lapse(scheme, records, lapse, :possibly, week) and any earlier in 0..week {
    has_lapse(scheme, records, lapse, :surely, earlier) and every between in earlier + 1..week {
      has_lapse(scheme, records, lapse, :possibly, between)
    }
  }
}

// Whether the diary shows this change. One in hours or earnings is dated on its week's first day.
pub spec fn happens(
  scheme: Scheme,
  records: Records,
  event: Event,
  day: Int,
  place: Place?,
) -> Bool {
  week = (day - scheme.start) / 7
  begins_week = place is none and week >= 0 and day == first_day(scheme, week)
  match event {
    :stay_start => place is some(at) and stay_starts(scheme, records, day, at)
    :stay_end => place is some(at) and stay_ends(scheme, records, day, at)
    :nights_used_up => place is none and passes_limit(scheme, records, day)
    :low_hours => begins_week and run_starts(scheme, records, :short, week)
    :enough_hours => begins_week and run_ends(scheme, records, :short, week)
    :breaks_used_up => begins_week and run_starts(scheme, records, :out_of_breaks, week)
    :high_earnings => begins_week and run_starts(scheme, records, :overpaid, week)
    :lower_earnings => begins_week and run_ends(scheme, records, :overpaid, week)
  }
}

// The first of the unbroken run of unrecorded nights just before this one, from the first week on.
pub spec fn first_unrecorded(scheme: Scheme, records: Records, night: Int) -> Int {
  decreases night - scheme.start
  claim min(scheme.start, night) <= result <= night

  if night <= scheme.start or record_on(records, night - 1).night is not none { return night }
  first_unrecorded(scheme, records, night - 1)
}

// The night on which this one's absence would pass the limit if every unrecorded night was away,
// or else the first week's first night.
pub spec fn first_past_limit(scheme: Scheme, records: Records, night: Int) -> Int {
  decreases night - scheme.start
  claim min(scheme.start, night) <= result <= night

  was_passed =
    scheme.max_nights is some(limit) and nights_used(scheme, records, :possibly, night) > limit
  if night <= scheme.start or not was_passed { return night }
  first_past_limit(scheme, records, night - 1)
}

pub spec fn is_undecided(scheme: Scheme, records: Records, lapse: Lapse, week: Int) -> Bool {
  has_lapse(scheme, records, lapse, :possibly, week)
    and not has_lapse(scheme, records, lapse, :surely, week)
}

// The first of the unbroken run of undecided weeks just before this one.
pub spec fn first_undecided(scheme: Scheme, records: Records, lapse: Lapse, week: Int) -> Int {
  decreases week
  claim min(0, week) <= result <= week

  if week <= 0 or not is_undecided(scheme, records, lapse, week - 1) { return week }
  first_undecided(scheme, records, lapse, week - 1)
}

// The first day on which a change that the diary shows on `day` may really have happened.
pub spec fn earliest(scheme: Scheme, records: Records, event: Event, day: Int) -> Int {
  week = (day - scheme.start) / 7
  match event {
    :stay_start => first_unrecorded(scheme, records, day)
    :stay_end => day
    :nights_used_up => first_past_limit(scheme, records, day)
    :low_hours | :enough_hours => first_day(scheme, first_undecided(scheme, records, :short, week))
    :breaks_used_up => first_day(scheme, first_undecided(scheme, records, :out_of_breaks, week))
    :high_earnings | :lower_earnings =>
      first_day(scheme, first_undecided(scheme, records, :overpaid, week))
  }
}

// Whether what a change brought about on `from` surely lasted until `day`, so that the same kind of
// change on `day` would be just that one, dated too late.
pub spec fn lasts(
  scheme: Scheme,
  records: Records,
  event: Event,
  place: Place?,
  from: Int,
  day: Int,
) -> Bool {
  first = (from - scheme.start) / 7
  last = (day - scheme.start) / 7
  from <= day and match event {
    :stay_start => every night in from..day + 1 { record_on(records, night).night == place }
    :stay_end => every night in from..day { record_on(records, night).night != place }
    :nights_used_up => every night in from + 1..day + 1 {
      is_linked(scheme, records, :surely, night)
    }
    :low_hours => has_lapse_throughout(scheme, records, :short, first, last)
    :enough_hours => is_clear_throughout(scheme, records, :short, first, last)
    :breaks_used_up => has_lapse_throughout(scheme, records, :out_of_breaks, first, last)
    :high_earnings => has_lapse_throughout(scheme, records, :overpaid, first, last)
    :lower_earnings => is_clear_throughout(scheme, records, :overpaid, first, last)
  }
}

spec fn has_lapse_throughout(
  scheme: Scheme,
  records: Records,
  lapse: Lapse,
  first: Int,
  last: Int,
) -> Bool {
  every week in first..last + 1 { has_lapse(scheme, records, lapse, :surely, week) }
}

spec fn is_clear_throughout(
  scheme: Scheme,
  records: Records,
  lapse: Lapse,
  first: Int,
  last: Int,
) -> Bool {
  every week in first..last + 1 { not has_lapse(scheme, records, lapse, :possibly, week) }
}

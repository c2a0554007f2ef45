// What a scheme's conditions mean, for the claims to judge the code by. Nothing here is built, and
// nothing here may call the code that it judges, or one slip would change both.
import ./calendar { Day }
import ./diary { DayRecord, Records }
import ./schemes { Scheme }

part proofs/rules

// With entries missing, a rule can be asked in two ways: whether it holds however they turn out,
// and whether it may.
pub type Certainty = surely | possibly

// The first day of the year 0.
const earliest_day = -719_528

pub spec fn record_on(records: Records, day: Int) -> DayRecord {
  if Day.of(day) is some(valid) { records.on(valid) } else { DayRecord {} }
}

// A night with no entry may have been spent away, from the scheme's first week on.
pub spec fn is_night_away(scheme: Scheme, records: Records, how: Certainty, night: Int) -> Bool {
  match record_on(records, night).night {
    some(place) => any counted in scheme.places { counted == place }
    none => how == :possibly and night >= scheme.start
  }
}

// Whether a stay on this night would be close enough to an earlier one to count as one with it.
pub spec fn is_linked(scheme: Scheme, records: Records, how: Certainty, night: Int) -> Bool {
  any earlier in night - scheme.link_within - 1..night {
    is_night_away(scheme, records, how, earlier)
  }
}

// How many earlier nights are in the absence that this night would join.
pub spec fn nights_used(scheme: Scheme, records: Records, how: Certainty, night: Int) -> Int {
  decreases night - earliest_day
  claim result >= 0

  if night <= earliest_day or not is_linked(scheme, records, how, night) { return 0 }
  nights_used(scheme, records, how, night - 1) + Int(is_night_away(scheme, records, how, night - 1))
}

pub spec fn is_past_limit(scheme: Scheme, records: Records, how: Certainty, night: Int) -> Bool {
  scheme.max_nights is some(limit)
    and is_night_away(scheme, records, how, night)
    and nights_used(scheme, records, how, night) >= limit
}

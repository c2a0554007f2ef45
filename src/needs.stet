// Which entries a scheme needs for a day, and which of them the day lacks.
import ./day_records { DayRecord }
import ./schemes { Scheme }

// The kinds of entry that can be missing. Extra pay and deductions never are.
pub table Need | words: Str {
  hours        | "hours"
  earnings     | "earnings"
  nights       | "nights"
}

// A scheme only needs the kinds that it has a condition on.
spec fn is_missing(scheme: Scheme, record: DayRecord, need: Need) -> Bool {
  need == :hours and scheme.min_hours is not none and record.hours is none
    or need == :earnings and scheme.max_earnings is not none and record.earned is none
    or need == :nights and not scheme.places.is_empty() and record.night is none
}

pub fn lacks(scheme: Scheme, record: DayRecord, need: Need) -> Bool {
  claim result == is_missing(scheme, record, need)

  match need {
    :hours => scheme.min_hours is not none and record.hours is none
    :earnings => scheme.max_earnings is not none and record.earned is none
    :nights => scheme.counts_nights() and record.night is none
  }
}

pub fn lacks_any(scheme: Scheme, record: DayRecord) -> Bool {
  Need.all.any(need => lacks(scheme, record, need))
}

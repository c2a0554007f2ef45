// Works out what a scheme's weeks come to.
import ./amounts { Total }
import ./calendar { Day }
import ./changes { Due }
import ./day_records { Records }
import ./leeway
import ./schemes { Scheme, amount_in_force }
import ./weeks { Verdict, Week }

// `full` is for all of the weeks, and each of them is in just one of the other figures.
pub data Allowance { full: Total = 0, due: Total = 0, lost: Total = 0, unknown: Total = 0 }

// In pennies.
spec fn worth_of(scheme: Scheme, week: Week) -> Int {
  pays = scheme.pays else return 0
  amount_in_force(pays, week.first).units
}

spec fn worth_with(scheme: Scheme, shown: [Week], verdict: Verdict) -> Int {
  shown.sum(week => if week.verdict() == verdict { worth_of(scheme, week) } else { 0 })
}

// Returns none if the scheme doesn't say what it pays.
pub fn add_up(scheme: Scheme, shown: [Week]) -> Allowance? {
  claim (result is none) == (scheme.pays is none)

  // Each week counts once, at the amount that's in force on its first day.
  claim if result is some(told) {
    told.full.units == shown.sum(week => worth_of(scheme, week))
      and told.lost.units == worth_with(scheme, shown, :lost)
      and told.unknown.units == worth_with(scheme, shown, :unknown)
      and told.due == told.full - told.lost - told.unknown
  }

  // She's told to expect all the money for the weeks that are known to qualify, and no other.
  claim if result is some(told) {
    told.due.units == worth_with(scheme, shown, :qualifies) + worth_with(scheme, shown, :break_week)
  }

  pays = try scheme.pays
  var total = Allowance {}
  for week in shown {
    worth = pays.for_week(week.first)
    total.full += worth
    match week.verdict() {
      :qualifies | :break_week => total.due += worth
      :lost => total.lost += worth
      :unknown => total.unknown += worth  // It's never assumed to qualify.
    }
  }

  total
}

// The rest of this file says that what a scheme pays changes no verdict, no change to report and no
// leeway.

spec fn differ_only_in_pay(scheme: Scheme, other: Scheme) -> Bool {
  identical(other, Scheme { ..scheme, pays: other.pays })
}

pub proof fn pay_changes_no_verdict(
  scheme: Scheme,
  other: Scheme,
  records: Records,
  today: Day,
  number: Int,
) {
  require differ_only_in_pay(scheme, other)

  claim if weeks.assess(scheme, records, today) returns ours
      and weeks.assess(other, records, today) returns theirs {
    ours.size == theirs.size and ours.get(number)?.verdict() == theirs.get(number)?.verdict()
  }
}

pub proof fn pay_changes_no_report(scheme: Scheme, other: Scheme, records: Records, due: Due) {
  require differ_only_in_pay(scheme, other)

  claim changes.find(scheme, records).has(due) == changes.find(other, records).has(due)
}

pub proof fn pay_changes_no_nights_left(
  scheme: Scheme,
  other: Scheme,
  records: Records,
  today: Day,
) {
  require differ_only_in_pay(scheme, other)

  claim leeway.nights(scheme, records, today) == leeway.nights(other, records, today)
}

pub proof fn pay_changes_no_breaks_left(
  scheme: Scheme,
  other: Scheme,
  records: Records,
  today: Day,
) {
  require differ_only_in_pay(scheme, other)

  claim leeway.breaks(scheme, weeks.assess(scheme, records, today))
    == leeway.breaks(other, weeks.assess(other, records, today))
}

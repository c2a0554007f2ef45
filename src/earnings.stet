// Works out a week's earnings as one scheme's office counts them.
import ./amounts { Total }
import ./calendar { Day }
import ./day_records { Records, only_deducts_more }
import ./diary_entries { Deduction }
import ./rules { counted_in_week, deduction_in_week, pay_in_week }
import ./schemes { Percent, Scheme }

// One week's totals. `pay` includes extra pay.
pub data Payslip { pay: Total, tax: Total, pension: Total, care_costs: Total }

pub fn Payslip.new(records: Records, first: Day) -> Payslip {
  claim result.pay.units == pay_in_week(records, first)
  claim result.tax.units == deduction_in_week(records, :tax, first)
  claim result.pension.units == deduction_in_week(records, :pension, first)
  claim result.care_costs.units == deduction_in_week(records, :care_costs, first)

  days = List.filled_by(7, offset => records.on(first + offset))
  Payslip {
    pay: days.sum(day => (day.earned else 0) + day.extra),
    tax: days.sum(day => day.tax),
    pension: days.sum(day => day.pension),
    care_costs: days.sum(day => day.care_costs),
  }
}

fn percent_of(amount: Total, percent: Percent) -> Total {
  amount.mul_div(percent, 100, :down) else never
}

pub fn counted(scheme: Scheme, week: Payslip) -> Total {
  claim result.units == rules.counted(
    scheme, week.pay.units, week.tax.units, week.pension.units, week.care_costs.units,
  )

  claim 0 <= result <= week.pay

  tax = percent_of(week.tax, scheme.deducts.get(:tax) else 0)
  pension = percent_of(week.pension, scheme.deducts.get(:pension) else 0)
  care_costs = percent_of(week.care_costs, scheme.deducts.get(:care_costs) else 0)
  left: Total = max(week.pay - tax - pension, 0)
  left - min(care_costs, percent_of(left, scheme.max_care_costs else 100))
}

// A deduction never raises a week's counted earnings or takes them below 0, and leaves them as they
// were if the scheme doesn't deduct its kind.
pub proof fn deduction_does_no_harm(
  scheme: Scheme,
  before: Records,
  after: Records,
  kind: Deduction,
  first: Int,
) {
  require every day: Day { only_deducts_more(before.on(day), after.on(day), kind) }

  claim 0 <= counted_in_week(scheme, after, first) <= counted_in_week(scheme, before, first)
  claim scheme.deducts.has(kind)
    or counted_in_week(scheme, after, first) == counted_in_week(scheme, before, first)

  prove every day in first..first + 7 {
    only_deducts_more(rules.record_on(before, day), rules.record_on(after, day), kind)
  }

  prove pay_in_week(after, first) == pay_in_week(before, first)
  prove every other: Deduction {
    if other == kind {
      deduction_in_week(after, other, first) >= deduction_in_week(before, other, first)
    } else {
      deduction_in_week(after, other, first) == deduction_in_week(before, other, first)
    }
  }
}

// With no `deduct` line, it's the whole of the pay that's compared with the limit.
pub proof fn all_pay_counts_without_deductions(scheme: Scheme, records: Records, first: Int) {
  require scheme.deducts.is_empty()

  claim counted_in_week(scheme, records, first) == pay_in_week(records, first)
}

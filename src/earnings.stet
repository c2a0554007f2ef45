// Works out a week's earnings as one scheme's office counts them.
import ./diary { Total }
import ./rules
import ./schemes { Percent, Scheme }

// One week's totals. `pay` includes extra pay.
pub data Payslip { pay: Total, tax: Total, pension: Total, care_costs: Total }

fn percent_of(amount: Total, percent: Percent) -> Total {
  amount.mul_div(percent, 100, :down) else never
}

pub fn counted(scheme: Scheme, week: Payslip) -> Total {
  claim result.units == rules.counted(
    scheme, week.pay.units, week.tax.units, week.pension.units, week.care_costs.units,
  )

  tax = percent_of(week.tax, scheme.deducts.get(:tax) else 0)
  pension = percent_of(week.pension, scheme.deducts.get(:pension) else 0)
  care_costs = percent_of(week.care_costs, scheme.deducts.get(:care_costs) else 0)
  left: Total = max(week.pay - tax - pension, 0)
  left - min(care_costs, percent_of(left, scheme.max_care_costs else 100))
}

import ./schemes { Schedule }

const office = Scheme {
  name: "O",
  start: 0,
  max_earnings: Schedule { first: 196 },
  deducts: Map.of_pairs([(:tax, 50), (:pension, 50), (:care_costs, 100)]),
}

fn counted_with(cap: Percent?, pay: Total, tax: Total, pension: Total, care_costs: Total) -> Total {
  counted(Scheme { ..office, max_care_costs: cap }, Payslip { pay, tax, pension, care_costs })
}

test counted_with {
  none, 100, 0, 0, 0       => 100
  none, 100, 20, 10, 30    => 55
  none, 100, 0.01, 0.01, 0 => 100  // Each percentage is rounded down by itself.
  none, 100, 150, 150, 5   => 0
  none, 100, 0, 0, 101     => 0
  50, 100, 40, 0, 39       => 41
  50, 100, 40, 0, 41       => 40  // The cap is on what tax and pension left.
  50, 0.03, 0, 0, 1        => 0.02
  0, 100, 0, 0, 30         => 100
}

test "a kind with no line isn't deducted" {
  (kind, expected) = each((Deduction.tax, 99), (:pension, 90), (:care_costs, 80))
  scheme = Scheme { ..office, deducts: Map.of_pairs([(kind, 100)]) }
  week = Payslip { pay: 100, tax: 1, pension: 10, care_costs: 20 }
  expect counted(scheme, week).units == 100 * expected
}

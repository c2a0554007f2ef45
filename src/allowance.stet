// Works out what a scheme's weeks come to.
import ./diary { Total }
import ./schemes { Scheme, amount_for_week }
import ./weeks { Week }

// `full` is for all of the weeks, and each of them is in just one of the other figures.
pub data Allowance { full: Total = 0, due: Total = 0, lost: Total = 0, unknown: Total = 0 }

// Returns none if the scheme doesn't say what it pays.
pub fn add_up(scheme: Scheme, shown: [Week]) -> Allowance? {
  first_amount = try scheme.pays
  var total = Allowance {}
  for week in shown {
    worth = amount_for_week(first_amount, scheme.new_pays, week.first)
    total.full += worth
    match week.verdict() {
      :qualifies | :break_week => total.due += worth
      :lost => total.lost += worth
      :unknown => total.unknown += worth  // It's never assumed to qualify.
    }
  }

  total
}

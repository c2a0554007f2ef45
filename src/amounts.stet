// Hours and money, and how a total or a rate is spread over the days that it's entered for.
import ./calendar { Day, Span, days_since_monday }

// A number of hours, or an amount of money.
pub type Amount = Decimal(2)

// These two are what she may type.
pub type DailyHours = Amount where 0 <= it <= 24, "has to be from 0 to 24, the hours on each day"
pub type Money = Amount where 0 <= it <= 1_000_000_000, "has to be from 0 to 1000000000"

// Money that's worked out, such as a day's extra pay or a week's tax. It may be the sum of many
// entries, so it has no upper limit.
pub type Total = Amount where it >= 0

pub type Per = week | month

// What `share` has to give, in pennies. `pay_is_spread_evenly` says why that's fair.
spec fn pennies_on(total: Money, days: Span, day: Int) -> Int {
  day_count = days.last - days.first + 1
  total.units * (day + 1 - days.first) / day_count - total.units * (day - days.first) / day_count
}

spec fn pennies_in(total: Money, days: Span, from: Int, to: Int) -> Int {
  range_list(from, to).sum(day => pennies_on(total, days, day))
}

// No penny is lost or made up, and any run of the days, such as a week, is less than a penny from
// its exact fraction of the total.
pub proof fn pay_is_spread_evenly(total: Money, days: Span, from: Int, to: Int) {
  require days.first <= from <= to <= days.last + 1

  spec day_count = days.last - days.first + 1
  claim pennies_in(total, days, days.first, days.last + 1) == total.units
  claim -day_count
    < pennies_in(total, days, from, to) * day_count - total.units * (to - from)
    < day_count

  // A run's shares add up to the difference of two running totals, each rounded just once.
  shares_add_up(total, days, from, to)
  shares_add_up(total, days, days.first, days.last + 1)
}

proof fn shares_add_up(total: Money, days: Span, from: Int, to: Int) {
  require from <= to
  decreases to - from

  spec day_count = days.last - days.first + 1
  claim pennies_in(total, days, from, to)
    == total.units * (to - days.first) / day_count - total.units * (from - days.first) / day_count

  if from < to { shares_add_up(total, days, from, to - 1) }
}

// The part of `total` that falls on `day`. Rounding the running total, and not each day's part,
// loses no penny and doesn't heap the odd ones into one week.
fn share(total: Money, days: Span, day: Day) -> Amount {
  claim result.units == pennies_on(total, days, day)

  days_before = day - days.first
  through_day = total.units * (days_before + 1) / days.size()
  Amount.units(through_day - total.units * days_before / days.size())
}

// A rate's weekly figure, in pennies. A month's is twelve 52nds of it, to the nearest penny.
spec fn weekly_pennies(rate: Money, per: Per) -> Int {
  match per {
    :week => rate.units
    :month => (12 * rate.units + 26) / 52
  }
}

pub fn weekly_figure(rate: Money, per: Per) -> Amount {
  claim result.units == weekly_pennies(rate, per)

  // Fifty-two weeks of it are as near as they can be to twelve months of the rate.
  claim per == :week or -26 <= 52 * result.units - 12 * rate.units <= 26

  match per {
    :week => rate
    :month => (rate * 12).div(52, :half_up)
  }
}

// What `part_on` has to give, in pennies. At a rate, that's a seventh of the weekly figure, and the
// odd pennies go one each to Monday, Tuesday and so on.
pub spec fn pennies_for(amount: Money, per: Per?, days: Span, day: Int) -> Int {
  period = per else return pennies_on(amount, days, day)
  weekly = weekly_pennies(amount, period)
  a_monday = 4  // 1970-01-05
  weekly / 7 + Int((day - a_monday).floor_mod(7) < weekly % 7)
}

// Any seven days in a row at one rate come to exactly its weekly figure, whichever entry each of
// them is from.
pub proof fn week_at_a_rate_is_exact(rate: Money, per: Per, first: Int, entered_for: [Span; 7]) {
  claim [0, 1, 2, 3, 4, 5, 6].sum(
    offset => pennies_for(rate, per, entered_for[offset], first + offset)
  ) == weekly_pennies(rate, per)
}

// The part of `amount` that falls on `day`. Without `per`, the amount is the total for the days.
pub fn part_on(amount: Money, per: Per?, days: Span, day: Day) -> Amount {
  claim result.units == pennies_for(amount, per, days, day)

  period = per else return share(amount, days, day)
  pennies = weekly_figure(amount, period).units
  Amount.units(pennies / 7 + Int(days_since_monday(day) < pennies % 7))
}

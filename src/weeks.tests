import random
import ./diary_entries { Entry, Fact }
import ./fixtures { entry, records_of }
import ./model { Life, TrueDay }
import ./schemes { Schedule }

const carers = Scheme {
  name: "C",
  start: 0,
  min_hours: 35,
  breaks: BreakRule { allowed: 1, window: 3 },
  max_earnings: Schedule { first: 100 },
  places: [:hospital],
  max_nights: 7,
  link_within: 7,
}

fn in_week(week: Int, fact: Fact) -> Entry { entry(7 * week, 7 * week + 6, fact) }

// Five weeks that only just qualify, and then these entries on top.
fn five_weeks(entries: [Entry]) -> Records {
  usual: List<Entry> = [
    entry(0, 34, :hours(5)),
    entry(0, 34, :earned(500)),
    entry(0, 34, :nights(:home)),
  ]
  records_of(usual + entries)
}

fn verdicts(records: Records, scheme: Scheme = carers) -> Text {
  assess(scheme, records, 34).map(week => week.verdict().name).join(" ")
}

test "a week qualifies at the limits, and not just past them" {
  records = five_weeks([entry(7, 7, :extra(0.01)), entry(20, 20, :hours(4.99))])
  expect verdicts(records) == "qualifies lost break_week qualifies qualifies"
}

test "one missing entry makes a week unknown, even if it has hours to spare" {
  var records = five_weeks([in_week(1, :hours(24))])
  edit record = records.by_day.get(each(7, 13)) else panic("it's recorded")
  match each(0..3) {
    0 => record.hours = none
    1 => record.earned = none
    else => record.night = none
  }

  expect verdicts(records) == "qualifies unknown qualifies qualifies qualifies"
}

test "a scheme doesn't need entries that it has no condition on" {
  hours_only = Scheme { name: "H", start: 3, min_hours: 35 }
  expect verdicts(records_of([entry(0, 34, :hours(5))]), hours_only)
    == "qualifies qualifies qualifies qualifies unknown"
}

test "an unrecorded night can't be away if no place counts" {
  expect verdicts(Records {}, Scheme { name: "N", start: 28, max_nights: 0 }) == "qualifies"
}

test "a break week comes back when it leaves the window" {
  expect verdicts(five_weeks([entry(0, 34, :hours(0))])) == "break_week lost lost break_week lost"
}

test "a week that's lost to earnings uses no break week" {
  records = five_weeks([entry(0, 13, :hours(0)), in_week(0, :earned(101))])
  expect verdicts(records) == "lost break_week qualifies qualifies qualifies"
}

const deducting = Scheme { ..carers, deducts: Map.of_pairs([(:tax, 100)]) }

test "a late deduction wins a week back, which takes a later week's break week" {
  entries = [entry(0, 13, :hours(0)), in_week(0, :earned(101)), entry(3, 3, :deduction(:tax, 1))]
  expect verdicts(five_weeks(entries), deducting) == "break_week lost qualifies qualifies qualifies"
  expect verdicts(five_weeks(entries)) == "lost break_week qualifies qualifies qualifies"
}

test "a week with a gap is only surely over the limit by its counted earnings" {
  (pay, answer) = each((Amount.units(10100), Answer.maybe), (101.01, :yes))
  records = records_of([entry(0, 0, :earned(pay)), entry(6, 6, :deduction(:tax, 1))])
  expect assess(deducting, records, 6)[0].earns_too_much == answer
}

test "an unknown week may have used the last break week" {
  var records = five_weeks([in_week(2, :hours(0))])
  _ = records.by_day.swap_remove(0)
  expect verdicts(records) == "unknown qualifies unknown qualifies qualifies"
}

test "linked stays lose the week in which they pass the limit" {
  stay = in_week(0, :nights(:hospital))
  expect verdicts(five_weeks([stay, entry(14, 14, :nights(:hospital))]))
    == "qualifies qualifies lost qualifies qualifies"
  expect not verdicts(five_weeks([stay, entry(15, 15, :nights(:hospital))])).contains("lost")
}

test "an unrecorded night may have linked two stays" {
  var records = five_weeks([in_week(0, :nights(:hospital)), entry(15, 15, :nights(:hospital))])
  _ = records.by_day.swap_remove(10)
  expect verdicts(records) == "qualifies unknown unknown qualifies qualifies"
}

expect assess(carers, Records {}, -1).is_empty()

test "a full diary, entered in any order, agrees with the model" (seed: u64) {
  var rng = random.new(seed)
  life = Life(edit rng)
  var entries = life.entries()
  rng.shuffle(edit entries)
  found = assess(life.scheme(), records_of(entries), life.days.size - 1)
  expect found.map(week => week.verdict()) == life.verdicts()
}

test "with entries missing, a week is either unknown or what it truly was" (seed: u64) {
  var rng = random.new(seed)
  life = Life(edit rng)
  truth = life.verdicts()
  deductions = life.entries().filter(each => each.fact is :deduction(_, _))
  var entries = life.entries().filter(each => each.fact is not :deduction(_, _))
  for _ in 0..12 {
    _ = entries.swap_remove(rng.below(entries.size))
    for index, week in assess(life.scheme(), records_of(entries + deductions), life.days.size - 1) {
      expect week.verdict() == :unknown or week.verdict() == truth[index]
    }
  }
}

test "a day's forgotten hours leave another week unknown only if it depends on them" (seed: u64) {
  var rng = random.new(seed)
  life = Life(edit rng)
  gap = each(0..model.week_count)
  (entries, worst, best) = life.forgetting_hours(7 * gap)
  for index, week in assess(life.scheme(), records_of(entries), life.days.size - 1) {
    is_settled = index != gap and worst.verdicts()[index] == best.verdicts()[index]
    expect week.verdict() == if is_settled { best.verdicts()[index] } else { :unknown }
  }
}

test "a day's forgotten pay leaves another week unknown only if it depends on that day" (
  seed: u64,
  lacks_hours: Bool,
) {
  var rng = random.new(seed)
  life = Life(edit rng)
  gap = each(0..model.week_count)
  var entries = if lacks_hours { life.forgetting_hours(7 * gap).0 } else { life.entries() }
  entries.retain(each => each.days.first != 7 * gap or each.fact is not :earned(_))
  outcomes = [(0, 0), (0, 1000), (24, 0), (24, 1000)].map(
    ((hours, pay)) => life.filled_with(entries, TrueDay { hours, pay, place: :home }).verdicts()
  )
  for index, week in assess(life.scheme(), records_of(entries), life.days.size - 1) {
    is_settled = index != gap and outcomes.all(verdicts => verdicts[index] == outcomes[0][index])
    expect week.verdict() == if is_settled { outcomes[0][index] } else { :unknown }
  }
}

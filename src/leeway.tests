import random
import ./fixtures { entry, records_of }
import ./model { Life }
import ./schemes { BreakRule }

const carers = Scheme {
  name: "C",
  start: 0,
  min_hours: 35,
  breaks: BreakRule { allowed: 2, window: 4 },
}

const attendance = Scheme {
  name: "A",
  start: 0,
  places: [:hospital],
  max_nights: 5,
  link_within: 3,
}

fn exactly(count: Int) -> Bounds { Bounds { least: count, most: count } }

fn breaks_on(today: Day, records: Records) -> Breaks {
  breaks(carers, weeks.assess(carers, records, today))
}

test "a used break week is remembered until the day that it's said to return" {
  short_week = entry(0, 6, :hours(0))
  expect breaks_on(26, records_of([short_week, entry(7, 26, :hours(5))]))
    == Breaks { week: 21, left: exactly(1), next_return: 28 }
  expect breaks_on(each(27, 28), records_of([short_week, entry(7, 27, :hours(5))]))
    == Breaks { week: 28, left: exactly(2), next_return: none }
}

test "missing entries make the leeway a range" {
  expect breaks_on(21, Records {}).left == Bounds { least: 0, most: 2 }
  expect nights(attendance, records_of([entry(0, 1, :nights(:hospital))]), 4)
    == Nights { night: 4, left: Bounds { least: 1, most: 3 }, fresh_from: 8 }
}

test "nights are remembered until a new stay would start afresh" {
  stay = entry(0, 1, :nights(:hospital))
  expect nights(attendance, records_of([stay, entry(2, 4, :nights(:home))]), each(4, 5))
    == Nights { night: 5, left: exactly(3), fresh_from: 6 }
  expect nights(attendance, records_of([stay, entry(2, 5, :nights(:home))]), 6)
    == Nights { night: 6, left: exactly(5), fresh_from: none }
}

test "the leeway is exact for a full diary, and brackets the truth as entries go missing" (
  seed: u64,
) {
  var rng = random.new(seed)
  life = Life(edit rng)
  scheme = life.scheme()
  today = life.days.size
  var entries = life.entries()
  for missing in 0..12 {
    records = records_of(entries)
    nights_bounds = nights(scheme, records, today)?.left else panic("the scheme has a limit")
    breaks_bounds = breaks(scheme, weeks.assess(scheme, records, today)).left
    for (bounds, truth) in [
      (nights_bounds, life.nights_left()),
      (breaks_bounds, life.breaks_left()),
    ] {
      expect bounds.least <= truth <= bounds.most
      if missing == 0 { expect bounds == exactly(truth) }
    }

    _ = entries.swap_remove(rng.below(entries.size))
  }
}

test "with one day forgotten, each end of the range of break weeks can come true" (seed: u64) {
  var rng = random.new(seed)
  life = Life(edit rng)
  (entries, worst, best) = life.forgetting_hours(7 * each(0..model.week_count))
  all_weeks = weeks.assess(life.scheme(), records_of(entries), life.days.size)
  expect breaks(life.scheme(), all_weeks).left == Bounds {
    least: min(worst.breaks_left(), best.breaks_left()),
    most: max(worst.breaks_left(), best.breaks_left()),
  }
}

// A slow, plain model of the rules, for a life of which everything is known. It calls none of the
// program's rules.
import random
import ./diary { Amount, Entry, Place }
import ./fixtures { entry }
import ./schemes { BreakRule, Scheme }
import ./weeks { Verdict }

pub const week_count = 8

pub data TrueDay { hours: Int, pay: Int, place: Place }

pub data Life { days: List<TrueDay>, breaks: Int, window: Int, max_nights: Int, link_within: Int }

// The numbers are chosen so that weeks often fall on each side of each limit.
pub fn Life.new(edit rng: random.Rng) -> Life {
  var days = List<TrueDay>(), place = Place.home
  for _ in 0..7 * week_count {
    if rng.below(4) == 0 { place = Place.all[rng.below(5)] }
    days.push(TrueDay { hours: 4 + rng.below(3), pay: rng.below(3), place })
  }

  breaks = rng.below(3)
  Life {
    days,
    breaks,
    window: max(breaks + rng.below(5), 1),
    max_nights: rng.below(15),
    link_within: rng.below(8),
  }
}

pub fn Life.scheme(self) -> Scheme {
  Scheme {
    name: "M",
    start: 0,
    min_hours: 35,
    breaks: BreakRule { allowed: @breaks, window: @window },
    max_earnings: 9,
    places: [:hospital, :care_home],
    max_nights: @max_nights,
    link_within: @link_within,
  }
}

pub fn Life.entries(self) -> List<Entry> {
  var entries = List<Entry>()
  for day, truth in @days {
    entries.push(entry(day, day, :hours(Amount.units(100 * truth.hours))))
    entries.push(entry(day, day, :earned(Amount.units(100 * truth.pay))))
    entries.push(entry(day, day, :nights(truth.place)))
  }

  entries
}

fn Life.is_past_limit(self, night: Int) -> Bool {
  var away = 0, back = 0
  for day in @days[..night + 1] {
    if day.place is :hospital | :care_home {
      away += 1
      back = 0
    } else {
      back += 1
      if back > @link_within { away = 0 }
    }
  }

  back == 0 and away > @max_nights
}

pub fn Life.verdicts(self) -> List<Verdict> {
  var verdicts = List<Verdict>()
  for week in 0..week_count {
    days = @days[7 * week..7 * week + 7]
    var is_lost = days.sum(day => day.pay) > 9, breaks_taken = 0
    for night in 7 * week..7 * week + 7 {
      if @is_past_limit(night) { is_lost = true }
    }

    for earlier, verdict in verdicts {
      if verdict == :break_week and week - earlier < @window { breaks_taken += 1 }
    }

    if is_lost {
      verdicts.push(:lost)
    } else if days.sum(day => day.hours) >= 35 {
      verdicts.push(:qualifies)
    } else {
      verdicts.push(if breaks_taken < @breaks { :break_week } else { :lost })
    }
  }

  verdicts
}

// How many nights in a row he could now spend away within the limit, found by trying them.
pub fn Life.nights_left(self) -> Int {
  var future = copy self, nights = 0
  loop {
    future.days.push(TrueDay { hours: 0, pay: 0, place: :hospital })
    if future.is_past_limit(future.days.size - 1) { return nights }
    nights += 1
  }
}

// How many break weeks the window that ends with next week still has room for.
pub fn Life.breaks_left(self) -> Int {
  var left = @breaks
  for week, verdict in @verdicts() {
    if verdict == :break_week and week_count - week < @window { left -= 1 }
  }

  left
}

import random
import ./amounts { Amount }
import ./diary_entries { Entry, Fact }
import ./fixtures { entry, records_of }
import ./scheme_file

const conditions = """
  [Care]
  first week = 1970-01-01
  min hours = 35
  break weeks = 1 in 26
  max earnings = 100
  places = hospital, care-home
  max nights away = 5
  link within = 7 days
  report changes = 14 days
  report stay start = 3 days
  """

// Writes each change as "event day>deadline".
fn found_in(entries: [Entry], more_conditions: Str = "") -> Text {
  scheme = scheme_file.parse("{conditions}\n{more_conditions}")[0]
  find(scheme, records_of(entries))
    .map(
      due => "{due.change.event.name} {due.change.date.day_number()}>{due.deadline.day_number()}"
    )
    .join(", ")
}

test "an empty or uneventful diary has nothing to report" {
  expect found_in([]) == ""
  expect found_in([
    entry(0, 20, :hours(5)),
    entry(0, 20, :earned(300)),
    entry(0, 20, :nights(:holiday)),
  ]) == ""
}

test "a stay's start and end each have their own deadline" {
  stay = entry(2, 4, :nights(:hospital))
  back = entry(5, 5, :nights(:home))
  expect found_in([stay]) == "stay_start 2>5"
  expect found_in([back, stay]) == "stay_start 2>5, stay_end 5>19"
  expect found_in([back, stay], "report stay end = never") == "stay_start 2>5"
}

test "a move ends one stay and starts another" {
  expect found_in([entry(2, 2, :nights(:hospital)), entry(3, 3, :nights(:care_home))])
    == "stay_start 2>5, stay_end 3>17, stay_start 3>6"
}

test "a stay whose end wasn't recorded gets the earliest deadline that it could have" {
  expect found_in([entry(2, 2, :nights(:hospital)), entry(9, 9, :nights(:home))])
    == "stay_start 2>5, stay_end 3>17"
}

test "linked stays pass the limit together, even from before the first week" {
  expect found_in([entry(-2, 0, :nights(:hospital)), entry(8, 11, :nights(:hospital))])
    == "stay_start 8>11, nights_used_up 10>24"
}

test "a run of short weeks is one change" {
  hours: List<Entry> = [entry(0, 34, :hours(5)), entry(7, 27, :hours(1))]
  expect found_in(hours + [entry(0, 34, :earned(0)), entry(0, 34, :nights(:home))])
    == "low_hours 7>21, breaks_used_up 14>28, enough_hours 28>42"

  // Without the other entries, the first short week may have been lost, and used no break week.
  expect found_in(hours) == "low_hours 7>21, enough_hours 28>42"
}

test "a week that's only partly recorded isn't short yet, but can be over already" {
  expect found_in([entry(0, 1, :hours(1)), entry(0, 1, :earned(101))]) == "high_earnings 0>14"
}

test "an unknown week hides neither a new run nor the end of one" {
  expect found_in([
    entry(0, 6, :earned(101)),
    entry(14, 20, :earned(101)),
    entry(28, 34, :earned(0)),
  ]) == "high_earnings 0>14, high_earnings 14>28, lower_earnings 28>42"
}

test "a week with gaps fails a condition just if it does with the gaps filled at their best" (
  seed: u64,
) {
  var rng = random.new(seed), entries = List<Entry>()
  for day in 0..7 {
    for fact in [
      Fact.hours(Amount.units(400 * rng.below(7))),
      :earned(Amount.units(1000 * rng.below(5))),
      :nights(Place.all[rng.below(3)]),
    ] {
      if rng.below(4) > 0 { entries.push(entry(day, day, fact)) }
    }
  }

  // Hours go in steps of four, so that the best case is often exactly what's needed.
  scheme = Scheme {
    ..scheme_file.parse(conditions)[0],
    min_hours: Amount.units(400 * each(0..=42)),
    max_nights: rng.below(7),
  }

  best: List<Entry> = [
    entry(0, 6, :hours(24)),
    entry(0, 6, :earned(0)),
    entry(0, 6, :nights(:home)),
  ]
  expect lapses(scheme, entries) == lapses(scheme, best + entries)
}

fn lapses(scheme: Scheme, entries: [Entry]) -> List<(Change, time.Date)> {
  find(scheme, records_of(entries))
    .filter(due => due.change.event is not :stay_start | :stay_end)
    .map(due => (copy due.change, due.deadline))
}

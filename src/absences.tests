import ./diary_entries { Entry }
import ./fixtures { entry, records_of }

const attendance = Scheme {
  name: "A",
  start: 0,
  places: [:hospital, :care_home],
  max_nights: 3,
  link_within: 2,
}

fn in_hospital(first: Day, last: Day) -> Entry { entry(first, last, :nights(:hospital)) }

fn linked(entries: [Entry], unrecorded: Unrecorded = :at_home) -> Text {
  "{find(attendance, records_of(entries), 9, unrecorded).map(absence => copy absence.nights)}"
}

test "stays are linked across the longest gap allowed, and not across one night more" {
  expect linked([in_hospital(1, 2), in_hospital(5, 5)]) == "[[1, 2, 5]]"
  expect linked([in_hospital(1, 2), in_hospital(6, 6)]) == "[[1, 2], [6]]"
}

test "a stay that's entered late can join two absences" {
  expect linked([in_hospital(7, 7), in_hospital(1, 1), in_hospital(4, 4)]) == "[[1, 4, 7]]"
}

test "a night that's entered several times counts once" {
  expect linked([in_hospital(1, 3), in_hospital(1, 3), entry(3, 4, :nights(:care_home))])
    == "[[1, 2, 3, 4]]"
}

test "a place that the scheme doesn't name is like home" {
  expect linked([in_hospital(1, 1), entry(2, 4, :nights(:holiday)), in_hospital(5, 5)])
    == "[[1], [5]]"
}

test "before the first week, only recorded nights count" {
  expect linked([in_hospital(-2, -2), entry(1, 8, :nights(:home))], :away) == "[[-2, 0], [9]]"
}

test "each absence has the whole limit" {
  records = records_of([in_hospital(0, 1), in_hospital(3, 5), in_hospital(9, 11)])
  expect nights_over_limit(attendance, find(attendance, records, 20, :at_home)).keys() == [4, 5]
}

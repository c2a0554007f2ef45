import ./calendar { Day, date_of }

fn due(scheme: Str, day: Day, deadline: Day) -> Due {
  Due {
    change: Change { scheme, event: :low_hours, date: date_of(day) },
    deadline: date_of(deadline),
    earliest_deadline: date_of(deadline),
  }
}

fn listing(shown: [Due]) -> Checklist {
  var list = Checklist()
  list.note(shown)
  list
}

test "a change is listed once, and stays when the diary stops showing it" {
  var list = listing([due("A", 0, 14)])
  list.note([due("A", 0, 14)])
  list.note([])
  expect list.items.map(item => (item.state, item.deadline)) == [(State.open, date_of(14))]
}

test "a deadline can come forward, but isn't put off" {
  (edited, kept) = each((7, 7), (28, 14))
  var list = listing([due("A", 0, 14)])
  list.note([due("A", 0, edited)])
  expect list.item(1).deadline == date_of(kept)
}

test "a report covers one change, for one scheme" {
  shown = [due("A", 0, 14), due("B", 0, 14), due("A", 14, 28)]
  var list = listing(shown)
  expect list.mark_reported(1, on: date_of(21), today: date_of(20)) fails :in_future
  list.mark_reported(1, on: date_of(20), today: date_of(20))
  list.note(shown)
  expect list.items.map(item => item.state) == [State.reported(date_of(20)), :open, :open]

  expect list.dismiss(1, []) fails :already_reported(1)
  list.reopen(1)
  expect list.item(1).state == :open
}

test "a change is dismissed only while the diary doesn't show it" {
  shown = [due("A", 0, 14)]
  var list = listing(shown)
  expect list.dismiss(1, shown) fails :still_shown(1)
  list.dismiss(1, [])
  expect list.item(1).state == :dismissed
  list.note(shown)
  expect list.item(1).state == :open
}

test "a number that isn't on the list is refused" {
  var list = listing([due("A", 0, 14)])
  number = each(Int.min_value(), 0, 2)
  expect list.reopen(number) fails :no_such_change(_)
  expect list.dismiss(number, []) fails :no_such_change(_)
  expect list.mark_reported(number, date_of(0), date_of(0)) fails :no_such_change(_)
}

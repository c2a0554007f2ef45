import ./amounts { Money, weekly_figure }
import ./diary_entries { Deduction }

const today = 100

fn span(first: Day, last: Day) -> Span { Span { first, last } }

test "an entry covers its own days and its own subject, and nothing else" {
  var diary = Diary {}
  expect diary.add(span(3, 4), :hours(5.5), today) == 1
  expect diary.records().on(each(3, 4)) == DayRecord { hours: 5.5 }
  expect diary.records().on(each(2, 5)) == DayRecord {}
}

test "today can be recorded, and tomorrow can't" {
  var diary = Diary {}
  expect diary.add(span(99, 101), :nights(:home), today) fails :in_future(101)
  expect diary.add(span(99, 100), :nights(:home), today) == 1
}

test "an entry may repeat another, but only replaces it on request" {
  (first, second) = each(
    (Fact.hours(5), Fact.hours(6)),
    (Fact.earned(0), Fact.earned(40)),
    (Fact.nights(:hospital), Fact.nights(:home)),
  )
  var diary = Diary {}
  _ = diary.add(span(3, 5), first, today)
  before = diary.records()
  _ = diary.add(span(3, 5), first, today)
  expect diary.add(span(1, 3), second, today) fails :clash(3, _)
  expect diary.records() == before

  number = diary.add(span(1, 3), second, today, may_replace: true)
  expect diary.records().on(3) != before.on(3)
  expect diary.records().on(4) == before.on(4)

  _ = diary.remove(number)
  expect diary.records() == before
}

test "the same pay twice is refused, and not counted once" {
  var diary = Diary {}
  _ = diary.add(span(1, 7), :earned(70), today)
  expect diary.add(span(1, 7), :earned(70), today) fails :clash(1, _)
}

test "only an entry that exists can be removed" {
  var diary = Diary {}
  _ = diary.add(span(1, 1), :hours(1), today)
  expect diary.remove(each(-1, 0, 2)) fails :no_such_entry(_)
}

test "extra pay adds up, and doesn't stand in for a missing entry" {
  var diary = Diary {}
  _ = diary.add(span(1, 2), :extra(10), today)
  _ = diary.add(span(2, 2), :extra(1), today)
  expect diary.records().on(2) == DayRecord { extra: 6 }
}

test "a deduction adds up within its own kind, and doesn't stand in for a missing entry" {
  var diary = Diary {}
  for kind in Deduction.all { _ = diary.add(span(1, 2), :deduction(kind, 10), today) }
  _ = diary.add(span(2, 2), :deduction(:tax, 1), today)
  _ = diary.add(span(2, 2), :deduction(:pension, 14), today, per: :week)
  _ = diary.add(span(2, 2), :deduction(:care_costs, 3), today, may_replace: true)
  expect diary.records().on(1) == DayRecord { tax: 5, pension: 5, care_costs: 5 }
  expect diary.records().on(2) == DayRecord { tax: 6, pension: 7, care_costs: 3 }
}

test "a repeated deduction is refused by its earliest entry's number, even once corrected" {
  (fact, per) =
    (Fact.deduction(each(Deduction.all), 20), each(none, some(Per.week), some(Per.month)))
  var diary = Diary {}
  for _ in 0..3 {
    _ = diary.add(span(1, 7), fact, today, may_replace: true, per: per)
  }

  _ = diary.remove(1)
  expect diary.add(span(1, 7), fact, today, per: per) fails :repeats_deduction(2)
}

test "repeats that are already saved add up, and so does repeated extra pay" {
  pension = Entry { days: span(1, 1), fact: :deduction(:pension, 20) }
  var diary = Diary { entries: [pension, pension] }
  for _ in 0..2 { _ = diary.add(span(1, 1), :extra(5), today) }
  expect diary.records().on(1) == DayRecord { extra: 10, pension: 40 }
}

test "a rate's odd pennies go to Monday, Tuesday and so on" {
  monday = each(-10, -3, 4)
  var diary = Diary {}
  _ = diary.add(span(-20, 20), :earned(7.03), today, per: :week)
  parts = List.filled_by(7, offset => diary.records().on(monday + offset).earned?.units else 0)
  expect parts == [101, 101, 101, 100, 100, 100, 100]
}

test "any seven days at one rate come to its weekly figure, however they're split" (
  rate: Money,
  per: Per,
  ends_entry: [Bool; 14],
) {
  var diary = Diary {}, first = -7
  for day in -7..7 {
    if ends_entry[day + 7] or day == 6 {
      _ = diary.add(span(first, day), :extra(rate), today, per: per)
      first = day + 1
    }
  }

  records = diary.records()
  for start in -7..=0 {
    expect List.filled_by(7, offset => records.on(start + offset).extra).sum()
      == weekly_figure(rate, per)
  }
}

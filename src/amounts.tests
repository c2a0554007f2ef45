test "spreading pay loses no penny" (total: Money, last: u8) {
  days = Span { first: 0, last }
  var sum: Amount = 0
  for day in 0..=days.last { sum += share(total, days, day) }
  expect sum == total
}

test "any seven days of four weeks' pay hold exactly a quarter of it" {
  first = each(0..22)
  var sum: Amount = 0
  for day in first..first + 7 { sum += share(604, Span { first: 0, last: 27 }, day) }
  expect sum == 151
}

test weekly_figure {
  845, :week            => 845
  845, :month           => 195
  100, :month           => 23.08
  0.02, :month          => 0
  0.03, :month          => 0.01
  1_000_000_000, :month => 230_769_230.77
}

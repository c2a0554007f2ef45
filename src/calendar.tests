expect Span.read("1970-01-02") == Span { first: 1, last: 1 }
expect Span.read("2028-02-28..2028-03-01")?.size() == 3

test "a span reads back as it was written" {
  text = each("2027-01-03", "2026-12-27..2027-01-02", "0000-01-01..8999-12-31")
  expect Span.read(text)?.text() == text
}

test "a backward or impossible span is refused" {
  text = each("", "2027-02-29", "2027-01-03..", "2027-01-03..2027-01-02", "3/1/27", "9000-01-01")
  expect Span.read(text) is none
}

test "the days since Monday are the calendar's" (day: Day) {
  expect days_since_monday(day) == date_of(day).weekday() - 1
}

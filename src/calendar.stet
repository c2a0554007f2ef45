// Dates as she types them, and days as numbers for the rules to count with.
import time

// The bound leaves room for every deadline and break window before the calendar ends in 9999.
pub type Date = time.Date where it.year < 9000, "has to be before the year 9000"

// A day as a count from 1970-01-01. A night belongs to the day on which it begins.
pub type Day = time.DayNumber

pub fn date_of(day: Day) -> time.Date { time.Date.from_day_number(day) }

// Day 0 was a Thursday.
pub fn days_since_monday(day: Day) -> Int { (day + 3).floor_mod(7) }

// One day or several in a row, including both ends.
pub data Span { first: Day, last: Day } where first <= last

pub Span is Shown {
  fn text(self) -> Text {
    if @first == @last { "{date_of(@first)}" } else { "{date_of(@first)}..{date_of(@last)}" }
  }
}

pub Span is FromText {
  misfit = "must be a date such as 2027-01-03, or a range such as 2027-01-03..2027-01-09"

  fn read(text: Str) -> Span? {
    (start, end) = text.cut_text("..")
    first = try parse_day(start)
    last = try parse_day(end else start)
    if first <= last { Span { first, last } } else { none }
  }
}

pub fn parse_day(text: Str) -> Day? {
  date = try Date.of(try time.Date.parse(text))
  date.day_number()
}

pub fn Span.size(self) -> Int { @last - @first + 1 }

pub spec fn Span.has(self, day: Day) -> Bool { @first <= day <= @last }

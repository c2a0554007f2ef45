// Helpers for the tests of the rules, whose days are small numbers.
import ./calendar { Day, Span }
import ./day_records { Records }
import ./diary { Diary }
import ./diary_entries { Entry, Fact }

pub fn entry(first: Day, last: Day, fact: Fact) -> Entry {
  Entry { days: Span { first, last }, fact }
}

pub fn records_of(entries: [Entry]) -> Records { Diary { entries: copy entries }.records() }

import ./diary { DayRecord }

// There are only six days, so that entries often overlap.
type Offset = Int where 0 <= it <= 2
const today = 5

data Added { first: Offset, more_days: Offset, additions: Additions }
type Step = add(Added) | remove(Offset)

fn Added.days(self) -> Span { Span { first: @first + 1, last: @first + 1 + @more_days } }
fn Added.command(self) -> Command { :add(@days(), @additions) }

fn saved_after(steps: [Step]) -> Saved {
  var saved = Saved { diary: Diary {}, changes: checklist.Checklist() }
  for step in steps {
    command: Command = match step {
      :add(added) => added.command()
      :remove(back) => :remove(saved.diary.entries.size - back)
    }

    // As in storage.update, a command that's refused changes nothing.
    var next = copy saved
    _ = run(edit next, [], command, today) catch diary.Refusal(_) { continue }
    saved = next
  }

  saved
}

test "a correction sets just the kinds and days that it names, and removing it undoes it" (
  history: List<Step>,
  added: Added,
) {
  given = Additions { ..added.additions, replace: true }
  var saved = saved_after(history)
  before = saved.diary.records()
  first_number = saved.diary.entries.size + 1

  // This is what she'd have if she had entered it right the first time.
  alone = saved_after([
    :add(Added { ..added, additions: Additions { ..given, replace: false } }),
  ]).diary.records()

  _ = run(edit saved, [], :add(added.days(), given), today)
  for day in 0..=today + 1 {
    was = before.on(day)
    entered = if added.days().first <= day <= added.days().last { alone.on(day) } else { was }
    expect saved.diary.records().on(day) == DayRecord {
      hours: if given.hours is none { was.hours } else { entered.hours },
      earned: if given.earned is none { was.earned } else { entered.earned },
      extra: if given.extra is none { was.extra } else { entered.extra },
      night: if given.nights is none { was.night } else { entered.night },
    }
  }

  for number in first_number..=saved.diary.entries.size {
    _ = run(edit saved, [], :remove(number), today)
  }

  expect saved.diary.records() == before
}

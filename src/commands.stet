// What each command does to the diary, and what it answers. Nothing here uses a port.
import cli
import ./absences
import ./amounts { DailyHours, Money, Per }
import ./calendar { Day, Span, date_of }
import ./change_views
import ./changes { Due }
import ./checklist
import ./day_records { Records }
import ./diary { Diary }
import ./diary_entries { Entry, Fact, Place }
import ./schemes { Scheme }
import ./status_view
import ./storage { Saved }
import ./views
import ./week_views
import ./weeks { Week }

pub type Command =
  | add(dates: Span, Additions)    // record a day, or a range such as 2027-01-03..2027-01-09
  | entries                        // list the diary's entries
  | remove(entry: Int)             // take out a mistaken entry
  | status                         // show the leeway that remains, and what to report
  | weeks(Period)                  // show which weeks qualify
  | absences                       // show his stays away, joined as each scheme links them
  | changes(Listing)               // list the changes that haven't been reported
  | reported(change: Int, Report)  // record having reported a change
  | dismiss(change: Int)           // close a change that came from a mistake, once that's corrected
  | reopen(change: Int)            // put a change back on the list

pub Command is cli.Cli

pub data Period {
  from: calendar.Date?,  // leave out the weeks before this date
}

pub Period is cli.Cli { from as "--from DATE" }

pub data Listing {
  all: Bool,  // include those that were reported or dismissed
}

pub Listing is cli.Cli

pub data Report {
  on: calendar.Date?,  // when it was reported, if not today
}

pub Report is cli.Cli { on as "--on DATE" }

pub data Additions {
  hours: DailyHours?,  // hours of care on each of the days, such as 5 or 5.5
  earned: Money?,      // total earnings over all of the days, or 0 for none
  extra: Money?,       // earnings on top of those, such as a bonus or a second job's
  tax: Money?,         // tax on those earnings
  pension: Money?,     // payments into a pension
  care_costs: Money?,  // what was paid for care by others
  per: Per?,           // take each amount of money as a rate, and not as a total
  nights: Place?,      // where he spent the night after each of the days
  replace: Bool,       // correct what the diary already says about these days
}
  where hours is not none
      or nights is not none
      or [earned, extra, tax, pension, care_costs].any(amount => amount is not none),
    "give at least one of --hours, --earned, --extra, --tax, --pension, --care-costs and --nights",
    per is none or [earned, extra, tax, pension, care_costs].any(amount => amount is not none),
    "--per needs an amount of money"

pub Additions is cli.Cli {
  hours as "--hours HOURS"
  earned as "--earned AMOUNT"
  extra as "--extra AMOUNT"
  tax as "--tax AMOUNT"
  pension as "--pension AMOUNT"
  care_costs as "--care-costs AMOUNT"
  per as "--per PERIOD"
  nights as "--nights PLACE"
}

spec fn Additions.gives(self, fact: Fact) -> Bool {
  match fact {
    :hours(hours) => @hours == hours
    :earned(amount) => @earned == amount
    :extra(amount) => @extra == amount
    :deduction(:tax, amount) => @tax == amount
    :deduction(:pension, amount) => @pension == amount
    :deduction(:care_costs, amount) => @care_costs == amount
    :nights(place) => @nights == place
  }
}

fn Additions.facts(self) -> List<Fact> {
  claim every fact: Fact {
    result.count_of(fact) == if @gives(fact) { 1 } else { 0 }
  }

  var facts = List<Fact>()
  if @hours is some(hours) { facts.push(:hours(hours)) }
  if @earned is some(amount) { facts.push(:earned(amount)) }
  if @extra is some(amount) { facts.push(:extra(amount)) }
  if @tax is some(amount) { facts.push(:deduction(:tax, amount)) }
  if @pension is some(amount) { facts.push(:deduction(:pension, amount)) }
  if @care_costs is some(amount) { facts.push(:deduction(:care_costs, amount)) }
  if @nights is some(place) { facts.push(:nights(place)) }
  facts
}

spec fn are_entries_for(added: [Entry], days: Span, additions: Additions) -> Bool {
  (every entry in added {
    entry.is_for(days, entry.fact, additions.per, additions.replace)
  })
    and every fact: Fact {
      added.map(entry => entry.fact).count_of(fact) == if additions.gives(fact) { 1 } else { 0 }
    }
}

fn add(edit diary: Diary, days: Span, additions: Additions, today: Day) -> Text {
  // Each option becomes one entry, for the days that she named, and nothing else does.
  claim if succeeds {
    (old diary.entries).is_prefix_of(diary.entries)
      and are_entries_for(diary.entries[(old diary.entries).size..], days, additions)
  }

  var output = ""
  for fact in additions.facts() {
    number = diary.add(days, fact, today, may_replace: additions.replace, per: additions.per)
    output += "Added entry {number}, {views.entry(diary.entries[number - 1])}\n"
  }

  prove diary.entries[(old diary.entries).size..].map(entry => entry.fact) == additions.facts()
  output
}

fn show_leeway(conditions: [Scheme], records: Records, today: Day) -> Text {
  each_scheme(conditions, scheme => status_view.standing(scheme, records, today))
}

fn weeks_from(scheme: Scheme, records: Records, from: Day, today: Day) -> List<Week> {
  // No week is listed twice, and none is left out.
  claim every i, week in result {
    every later in result[i + 1..] { week.first + 7 <= later.first }
  }

  claim if weeks.assess(scheme, records, today) returns all_weeks {
    every week: Week {
      result.has(week) == (all_weeks.has(week) and from < week.first + 7)
    }
  }

  weeks.assess(scheme, records, today).filter(week => week.first + 6 >= from)
}

fn show_weeks(conditions: [Scheme], records: Records, period: Period, today: Day) -> Text {
  each_scheme(conditions, scheme => {
    from = period.from?.day_number() else scheme.start
    week_views.weeks_table(scheme, records, weeks_from(scheme, records, from, today))
  })
}

fn show_absences(conditions: [Scheme], records: Records, today: Day) -> Text {
  each_scheme(
    conditions,
    scheme => week_views.absences_table(scheme, absences.find(scheme, records, today, :at_home)),
  )
}

fn each_scheme(conditions: [Scheme], describe: fn(Scheme) -> Text) -> Text {
  conditions.map(scheme => views.section(scheme.name, describe(scheme))).join("")
}

spec fn is_due_to_any(conditions: [Scheme], records: Records, due: Due) -> Bool {
  any scheme in conditions { changes.is_due(scheme, records, due) }
}

fn changes_shown(conditions: [Scheme], records: Records) -> List<Due> {
  claim every due: Due { result.has(due) == is_due_to_any(conditions, records, due) }

  conditions.flat_map(scheme => changes.find(scheme, records))
}

// Makes the command's own edit, if it has one, and says what was done.
fn apply(edit saved: Saved, conditions: [Scheme], command: Command, today: Day) -> Text {
  match command {
    :add(days, additions) => add(edit saved.diary, days, additions, today)
    :remove(number) => "Removed entry {number}, {views.entry(saved.diary.remove(number))}\n"
    :reported(number, report) => {
      saved.changes.mark_reported(number, report.on, date_of(today))
      change_views.summary(saved.changes, number, today)
    }
    :dismiss(number) => {
      saved.changes.dismiss(number, changes_shown(conditions, saved.diary.records()))
      change_views.summary(saved.changes, number, today)
    }
    :reopen(number) => {
      saved.changes.reopen(number)
      change_views.summary(saved.changes, number, today)
    }
    :entries | :status | :weeks(_) | :absences | :changes(_) => ""
  }
}

fn to_report(list: Str) -> Text { views.section("To report", list) }

// `records` and `shown` are what the diary comes to after the command's edit.
fn show(
  saved: Saved,
  conditions: [Scheme],
  command: Command,
  records: Records,
  shown: [Due],
  today: Day,
) -> Text {
  match command {
    :entries => views.entries(saved.diary)
    :status => {
      list = change_views.listing(saved.changes, shown, today)
      show_leeway(conditions, records, today)
        + to_report(list + change_views.gap_lines(conditions, records, today))
    }
    :weeks(period) => show_weeks(conditions, records, period, today)
    :absences => show_absences(conditions, records, today)
    :changes(listing) => change_views.listing(saved.changes, shown, today, with_closed: listing.all)
      + change_views.gap_lines(conditions, records, today)
    :add(_, _) | :remove(_) => {
      if not saved.changes.items.any(item => item.state == :open) { return "" }
      "\n" + to_report(change_views.listing(saved.changes, shown, today))
    }
    :reported(_, _) | :dismiss(_) | :reopen(_) => ""
  }
}

spec fn closes(command: Command, number: Int) -> Bool {
  match command {
    :reported(named, _) | :dismiss(named) => named == number
    else => false
  }
}

spec fn corrects_report(command: Command, number: Int) -> Bool {
  match command {
    :reopen(named) => named == number
    :reported(named, report) => named == number and report.on is not none
    else => false
  }
}

pub fn run(edit saved: Saved, conditions: [Scheme], command: Command, today: Day) -> Text {
  // Whatever the command, no change is lost or has its deadline put off, and an open one stays open
  // unless she closes it by its number.
  claim checklist.keeps_items(old saved.changes.items, saved.changes.items)
  claim every i, item in old saved.changes.items {
    if item.state == :open and not closes(command, i + 1) { saved.changes.items[i].state == :open }
  }

  // Every change that a scheme has to be told of is then open or reported, and its deadline isn't
  // late.
  claim if succeeds and saved.diary.records() returns records {
    every due: Due {
      if is_due_to_any(conditions, records, due) { checklist.is_listed(saved.changes.items, due) }
    }
  }

  // No change or deadline is made up, and none counts as reported unless she says so by its number.
  claim if succeeds and saved.diary.records() returns records {
    every i, item in saved.changes.items {
      (old saved.changes.items).get(i)?.deadline == item.deadline
        or any due: Due { item.is_for(due) and is_due_to_any(conditions, records, due) }
    }
  }

  claim every i, item in saved.changes.items {
    if item.state is :reported(_) {
      (old saved.changes.items).get(i)?.state == item.state
        or command is :reported(named, _) and named == i + 1
    }
  }

  // A report keeps its date, unless she takes the report back or gives another date for it.
  claim every i, item in old saved.changes.items {
    if item.state is :reported(_) and not corrects_report(command, i + 1) {
      saved.changes.items[i].state == item.state
    }
  }

  // Only `add` and `remove` alter the entries, and a command that only shows things isn't refused.
  claim command is :add(_, _) | :remove(_) or saved.diary == old saved.diary
  claim if command is :entries | :status | :weeks(_) | :absences | :changes(_) { succeeds }

  done = apply(edit saved, conditions, command, today)
  records = saved.diary.records()

  // Even a command that only shows things does this, since the conditions may have been edited.
  shown = changes_shown(conditions, records)
  saved.changes.note(shown)
  done + show(saved, conditions, command, records, shown, today)
}

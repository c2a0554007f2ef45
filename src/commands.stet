// What each command does to the diary, and what it answers. Nothing here uses a port.
import cli
import ./absences
import ./calendar { Day, Span }
import ./diary { DailyHours, Diary, Entry, Fact, Money, Place, Records }
import ./schemes { Scheme }
import ./storage { Saved }
import ./views
import ./week_views
import ./weeks

pub type Command =
  | add(dates: Span, Additions)  // record a day, or a range such as 2027-01-03..2027-01-09
  | entries                      // list the diary's entries
  | remove(entry: Int)           // take out a mistaken entry
  | weeks(Period)                // show which weeks qualify
  | absences                     // show his stays away, joined as each scheme links them

pub Command is cli.Cli

pub data Period {
  from: calendar.Date?,  // leave out the weeks before this date
}

pub Period is cli.Cli { from as "--from DATE" }

pub data Additions {
  hours: DailyHours?,  // hours of care on each of the days, such as 5 or 5.5
  earned: Money?,      // total earnings over all of the days, or 0 for none
  extra: Money?,       // earnings on top of those, such as a bonus or a second job's
  nights: Place?,      // where he spent the night after each of the days
  replace: Bool,       // correct what the diary already says about these days
}
  where hours is not none or earned is not none or extra is not none or nights is not none,
    "give at least one of --hours, --earned, --extra and --nights"

pub Additions is cli.Cli {
  hours as "--hours HOURS"
  earned as "--earned AMOUNT"
  extra as "--extra AMOUNT"
  nights as "--nights PLACE"
}

fn Additions.facts(self) -> List<Fact> {
  var facts = List<Fact>()
  if @hours is some(hours) { facts.push(:hours(hours)) }
  if @earned is some(total) { facts.push(:earned(total)) }
  if @extra is some(total) { facts.push(:extra(total)) }
  if @nights is some(place) { facts.push(:nights(place)) }
  facts
}

fn add(edit diary: Diary, days: Span, additions: Additions, today: Day) -> Text {
  var output = ""
  for fact in additions.facts() {
    number = diary.add(days, fact, today, may_replace: additions.replace)
    output += "Added entry {number}, {views.entry(Entry { days, fact })}\n"
  }

  output
}

fn show_weeks(conditions: [Scheme], records: Records, period: Period, today: Day) -> Text {
  each_scheme(conditions, scheme => {
    from = period.from?.day_number() else scheme.start
    shown = weeks.assess(scheme, records, today).filter(week => week.first + 6 >= from)
    week_views.weeks_table(scheme, records, shown)
  })
}

fn show_absences(conditions: [Scheme], records: Records, today: Day) -> Text {
  each_scheme(
    conditions,
    scheme => week_views.absences_table(scheme, absences.find(scheme, records, today, :at_home)),
  )
}

fn each_scheme(conditions: [Scheme], describe: fn(Scheme) -> Text) -> Text {
  conditions.map(scheme => views.section(scheme.name, describe(scheme))).join("")
}

pub fn run(edit saved: Saved, conditions: [Scheme], command: Command, today: Day) -> Text {
  match command {
    :add(days, additions) => add(edit saved.diary, days, additions, today)
    :entries => views.entries(saved.diary)
    :remove(number) => "Removed entry {number}, {views.entry(saved.diary.remove(number))}\n"
    :weeks(period) => show_weeks(conditions, saved.diary.records(), period, today)
    :absences => show_absences(conditions, saved.diary.records(), today)
  }
}

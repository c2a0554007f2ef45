// Reads the file that she copies each scheme's conditions into. README.md describes it.
//
// A line that isn't understood is refused, since a skipped condition would make weeks qualify.
import unicode
import ./amounts { Amount, Money }
import ./calendar { parse_day }
import ./diary_entries { Deduction, Place }
import ./schemes {
  BreakRule, Count, Event, NewAmount, Percent, Reporting, Schedule, Scheme, WeeklyHours,
}

pub data Mistake { line: Int, problem: Text }

data Setting { line: Int, value: Text }

// A heading, and the settings below it that haven't been taken yet.
data Section { name: Text, line: Int, settings: Map<Text, Setting> = Map() }

type Notice = within(Count) | not_needed

// Capitals and spacing don't matter.
fn tidy(text: Str) -> Text { unicode.trim(text).lower_ascii().words().list().join(" ") }

// Pasted text can have any of Unicode's line breaks, and a comment has to stop at each of them.
fn split_lines(text: Str) -> List<Text> {
  var plain = text.replace("\r\n", "\n")
  for line_break in ["\r", "\u{B}", "\u{C}", "\u{85}", "\u{2028}", "\u{2029}"] {
    plain = plain.replace(line_break, "\n")
  }

  plain.lines().map(line => copy line)
}

fn split_sections(text: Str) -> List<Section> {
  var sections = List<Section>()
  for index, whole_line in split_lines(text.trim_prefix("\u{FEFF}")) {
    line = index + 1
    content = unicode.trim(whole_line.cut('#').0)
    if content.is_empty() { continue }

    if content.strip_prefix("[")?.strip_suffix("]") is some(heading) {
      name = heading.trim()
      if name.is_empty() or sections.any(other => tidy(other.name) == tidy(name)) {
        fail Mistake { line, problem: "each scheme needs a name of its own" }
      }

      sections.push(Section { name, line })
      continue
    }

    (written_key, some(value)) = content.cut('=')
      else fail Mistake { line, problem: "expected `condition = value` or `[Scheme name]`" }
    edit section = sections.last()
      else fail Mistake { line, problem: "expected `[Scheme name]` before its conditions" }
    key = tidy(written_key)
    if section.settings.has(key) { fail Mistake { line, problem: "`{key}` is given twice" } }
    section.settings[key] = Setting { line, value: tidy(value) }
  }

  sections
}

// Removes a setting and parses its value. Returns none if there's no such setting.
fn Section.extract<T: Owned>(edit self, key: Str, example: Str, parse: fn(Str) -> T?) -> T? {
  setting = try @settings.swap_remove(key)
  value = parse(setting.value)
    else fail Mistake { line: setting.line, problem: "expected something like `{key} = {example}`" }
  value
}

fn Section.lacks(self, what: Str) -> Mistake {
  Mistake { line: @line, problem: "{@name} needs {what}" }
}

fn parse_money(text: Str) -> Money? { Money.of(try Amount.read(text)) }
fn parse_hours(text: Str) -> WeeklyHours? { WeeklyHours.of(try Amount.read(text)) }
fn parse_count(text: Str) -> Count? { Count.of(try text.to_int()) }

fn parse_percent(text: Str) -> Percent? { Percent.of(try text.strip_suffix("%")?.parse_digits(10)) }

// The unit is required, so that a number of weeks or months isn't taken for days.
fn parse_days(text: Str) -> Count? {
  parse_count(try (text.strip_suffix(" days") else text.strip_suffix(" day")))
}

fn parse_notice(text: Str) -> Notice? {
  if text == "never" { :not_needed } else { :within(try parse_days(text)) }
}

fn parse_breaks(text: Str) -> BreakRule? {
  (first, second) = text.cut_text(" in ")
  allowed = try parse_count(first)
  window = try parse_count(try second)
  if window >= 1 and allowed <= window { BreakRule { allowed, window } } else { none }
}

fn away_places() -> List<Place> { Place.all.filter(place => place != :home) }

fn parse_places(text: Str) -> List<Place>? {
  var places = List<Place>()
  for word in text.split(',') {
    places.push_unique(try away_places().first_where(place => place.word == word.trim()))
  }

  places
}

fn read_hours(edit section: Section, edit scheme: Scheme) {
  scheme.min_hours = section.extract("min hours", "35", parse_hours)
  if section.extract("break weeks", "4 in 26", parse_breaks) is some(rule) {
    if scheme.min_hours is none { fail section.lacks("`min hours` for its break weeks") }
    scheme.breaks = rule
  }
}

// Takes the setting `NAME`, and each `NAME from DATE`. The examples are for those two.
fn read_schedule(edit section: Section, name: Str, example: Str, later_example: Str) -> Schedule? {
  first = section.extract(name, example, parse_money)
  var later = List<NewAmount>()
  for key in section.settings.keys() {
    if key.strip_prefix("{name} from ") is some(date)
        and parse_day(date) is some(from)
        and section.extract(key, later_example, parse_money) is some(amount) {
      if first is none { fail section.lacks("`{name}` for the weeks before {date}") }
      later.push(NewAmount { from, amount })
    }
  }

  Schedule { first: try first, later }
}

fn read_deductions(edit section: Section, edit scheme: Scheme) {
  for kind in Deduction.all {
    percent = section.extract("deduct {kind.words}", "50%", parse_percent) else continue
    if scheme.max_earnings is none {
      fail section.lacks("`max earnings` for `deduct {kind.words}`")
    }

    scheme.deducts[kind] = percent
  }

  scheme.max_care_costs = section.extract("max care costs", "50%", parse_percent)
  if scheme.max_care_costs is not none and not scheme.deducts.has(:care_costs) {
    fail section.lacks("`deduct care costs` for `max care costs`")
  }
}

fn read_nights(edit section: Section, edit scheme: Scheme) {
  scheme.max_nights = section.extract("max nights away", "28", parse_count)
  if section.extract("link within", "28 days", parse_days) is some(days) {
    scheme.link_within = days
    scheme.places = away_places()
  } else if scheme.max_nights is not none {
    fail section.lacks("`link within`, which is `0 days` if stays are never linked")
  }

  if section.extract("places", "hospital, care-home, holiday, elsewhere", parse_places)
      is some(places) {
    scheme.places = places
  }
}

fn read_reporting(edit section: Section, edit scheme: Scheme) {
  usual = section.extract("report changes", "14 days", parse_notice)
    else fail section.lacks("`report changes`, with a number of days or `never`")
  var reporting = Reporting {}
  for event in Event.all {
    own = section.extract("report {event.words}", "14 days", parse_notice)
    :within(days) = (own else usual) else continue
    if scheme.can_have(event) {
      reporting.days_allowed[event] = days
    } else if own is not none {
      fail section.lacks("the condition that `report {event.words}` is about")
    }
  }

  if usual is :within(_) or not reporting.days_allowed.is_empty() { scheme.reporting = reporting }
}

fn read_scheme(take section: Section) -> Scheme {
  start = section.extract("first week", "2027-01-03", parse_day)
    else fail section.lacks("`first week`, with the date on which that week begins")
  var scheme = Scheme { name: section.name, start }
  read_hours(edit section, edit scheme)
  scheme.max_earnings = read_schedule(edit section, "max earnings", "196.00", "204.00")
  read_deductions(edit section, edit scheme)
  read_nights(edit section, edit scheme)
  scheme.pays = read_schedule(edit section, "pays", "83.30", "86.45")
  read_reporting(edit section, edit scheme)

  if section.settings.entry_list().min_by(left => left.value.line) is some(unknown) {
    fail Mistake { line: unknown.value.line, problem: "`{unknown.key}` isn't a known condition" }
  }

  if scheme.min_hours is none and scheme.max_earnings is none and not scheme.counts_nights() {
    fail section.lacks("a condition on hours, earnings or nights")
  }

  scheme
}

pub fn parse(text: Str) -> List<Scheme> {
  sections = split_sections(text)
  if sections.is_empty() {
    fail Mistake { line: 1, problem: "expected `[Scheme name]` and its conditions" }
  }

  sections.map(section => read_scheme(section))
}

const heading = "[Care]\nfirst week = 1970-01-04\nreport changes = 14 days\n"

test "every condition is read" {
  [scheme] = parse(
    heading + """
      min hours = 35  # a week
      break weeks = 4 in 26

      Max  Earnings=196.50
      max earnings from 1970-01-11 = 204
      deduct tax = 100%
      Deduct  Pension=50%
      deduct care costs = 0%
      max care costs = 25%
      max nights away = 28
      link within = 1 day
      places = hospital, Care-Home
      report stay start = 7 days
      report stay end = never
      Pays  From 1970-01-18=86.45
      pays = 83.3
      """
  ) else panic("there's one scheme")
  expect Scheme { ..scheme, reporting: none } == Scheme {
    name: "Care",
    start: 3,
    min_hours: 35,
    breaks: BreakRule { allowed: 4, window: 26 },
    max_earnings: Schedule { first: 196.5, later: [NewAmount { from: 10, amount: 204 }] },
    deducts: Map.of_pairs([(:tax, 100), (:pension, 50), (:care_costs, 0)]),
    max_care_costs: 25,
    places: [:hospital, :care_home],
    max_nights: 28,
    link_within: 1,
    pays: Schedule { first: 83.3, later: [NewAmount { from: 17, amount: 86.45 }] },
  }

  reporting = scheme.reporting else panic("it asks for reports")
  expect reporting.days_allowed.get(:stay_start) == 7
  expect reporting.days_allowed.get(:stay_end) is none
  expect reporting.days_allowed.get(:low_hours) == 14
}

test "a night anywhere but home counts, unless places are named" {
  scheme = parse(heading + "max nights away = 28\nlink within = 0 days")[0]
  expect scheme.places == [:hospital, :care_home, :holiday, :elsewhere]
}

test "a file from a Windows editor is read" {
  text = heading + "min hours = 35\n"
  expect parse("\u{FEFF}" + text.replace("\n", "\r\n")) == parse(text)
}

test "a comment that ends in a pasted line break doesn't swallow the next condition" {
  scheme = parse(heading + "min hours = 35  # a week\u{2028}max earnings = 196")[0]
  expect scheme.max_earnings == Schedule { first: 196 }
}

// These are the breaks that Unicode's line breaking algorithm calls mandatory.
table LineEnd         | written: Str {
  line_feed           | "\n"
  windows             | "\r\n"
  carriage_return     | "\r"
  vertical_tab        | "\u{B}"
  form_feed           | "\u{C}"
  next_line           | "\u{85}"
  line_separator      | "\u{2028}"
  paragraph_separator | "\u{2029}"
}

test "every line is read and counted, however the lines end" (endings: [(Bool, LineEnd); 6]) {
  plain = heading + "min hours = 35\nmax earnings = 196\nplaces = hospital"
  var pasted = ""
  for index, line in plain.lines() {
    (has_comment, end) = endings[index]
    pasted += "{line}{if has_comment { " # a note" } else { "" }}{end.written}"
  }

  expect parse(pasted) == parse(plain)
  expect parse(pasted + "max nights = 28") fails Mistake { line: 7, .. }
}

test "a new earnings limit leaves earlier weeks alone" {
  scheme = parse(
    heading + """
      max earnings from 1970-01-21 = 300
      max earnings from 1970-01-11 = 200
      max earnings = 100
      """
  )[0]
  (week_start, limit) = each((9, 100), (10, 200), (19, 200), (20, 300))
  expect scheme.earnings_limit(week_start) == Amount.units(limit * 100)
}

test "a mistake is refused, with its line" {
  (rest, line, words) = each(
    ("", 1, "needs a condition"),
    ("min hours 35", 4, "expected `condition = value`"),
    ("min hours = 169", 4, "`min hours = 35`"),
    ("min hours = 35\nmin hours = 20", 5, "given twice"),
    ("min hours = 35\nmax earning = 196", 5, "isn't a known condition"),
    ("min hours = 35\nbreak weeks = 26 in 4", 5, "4 in 26"),
    ("min hours = 35\nreport stay start = 7 days", 1, "the condition that"),
    ("min hours = 35\n[care]", 5, "a name of its own"),
    ("max earnings = 1\nmax earnings from april = 2", 5, "isn't a known condition"),
    ("max earnings from 2027-04-04 = 2", 1, "needs `max earnings`"),
    ("max earnings = 1\ndeduct pension = 101%", 5, "`deduct pension = 50%`"),
    ("max earnings = 1\ndeduct tax = -1%", 5, "`deduct tax = 50%`"),
    ("max earnings = 1\ndeduct tax = 12.5%", 5, "`deduct tax = 50%`"),
    ("max earnings = 1\ndeduct care costs = 50", 5, "`deduct care costs = 50%`"),
    (
      "max earnings = 1\ndeduct care costs = 1%\nmax care costs = 101%",
      6,
      "`max care costs = 50%`",
    ),
    ("max earnings = 1\ndeduct rent = 50%", 5, "isn't a known condition"),
    ("max earnings = 1\ndeduct tax = 1%\nmax care costs = 50%", 1, "needs `deduct care costs`"),
    ("min hours = 35\ndeduct tax = 0%", 1, "needs `max earnings`"),
    ("break weeks = 4 in 26", 1, "needs `min hours`"),
    ("max nights away = 28", 1, "needs `link within`"),
    ("link within = 4 weeks", 4, "28 days"),
    ("places = hospital, home", 4, "expected something like"),
    ("pays = 1\npays from 2027-04-11 = 2", 1, "needs a condition"),
    (
      "max earnings = 1\npays from 2027-04-11 = 2",
      1,
      "needs `pays` for the weeks before 2027-04-11",
    ),
    ("min hours = 35\npays = -1", 5, "`pays = 83.30`"),
    ("min hours = 35\npays = 83.305", 5, "`pays = 83.30`"),
    ("min hours = 35\npays = 1000000000.01", 5, "`pays = 83.30`"),
    ("pays = 1\npays from 2027-04-11 = more", 5, "`pays from 2027-04-11 = 86.45`"),
    ("pays = 1\npays from 2027-02-30 = 2", 5, "isn't a known condition"),
    ("pays = 1\npays from 2027-04-11 = 2\npays from  2027-04-11 = 3", 6, "given twice"),
  )
  _ = parse(heading + rest) catch mistake {
    expect mistake.line == line and mistake.problem.contains(words)
    return
  }

  panic("it was accepted")
}

test "a scheme's first week and its time to report are never guessed" {
  left_out = each("first week = 1970-01-04\n", "report changes = 14 days\n")
  expect parse(heading.replace(left_out, "") + "min hours = 35") fails Mistake { line: 1, .. }
}

test "each condition by itself makes its own changes reportable" {
  (conditions, events) = each(
    ("min hours = 35", "low_hours enough_hours"),
    ("min hours = 35\nbreak weeks = 1 in 2", "low_hours enough_hours breaks_used_up"),
    ("max earnings = 0", "high_earnings lower_earnings"),
    ("places = holiday", "stay_start stay_end"),
    ("link within = 0 days", "stay_start stay_end"),
    ("link within = 0 days\nmax nights away = 0", "stay_start stay_end nights_used_up"),
  )
  scheme = parse(heading + conditions)[0]
  reportable = Event.all.filter(event => scheme.reporting?.days_allowed.get(event) == 14)
  expect reportable.map(event => event.name).join(" ") == events
}

expect parse("# nothing yet") fails Mistake { line: 1, .. }
expect parse("\nmin hours = 35") fails Mistake { line: 2, .. }

test "no value makes the reader panic" (value: Text) {
  key = each(
    "min hours",
    "max earnings",
    "break weeks",
    "places",
    "link within",
    "deduct tax",
    "pays",
  )
  _ = parse("{heading}{key} = {value}") catch _ { return }
}

// What the list of changes says when entries are missing: how early a change may be due, how late a
// stay may have ended, and which schemes' gaps may hide a change.
import server/scenarios { write_file }
import ../main { attendance_scheme, gap_line, hours_scheme, output_of, with_diary }

test "a stay that may have begun in a gap has a warning, which follows the entries" with scenarios {
  today = "2026-12-21"
  with_diary(attendance_scheme, ["2026-11-30 --nights home"], () => {
    expect output_of("add 2026-12-20 --nights hospital", today) == """
      Added entry 2, 2026-12-20: 1 night in hospital

      To report
        No.  Deadline                  Scheme      Change
          1  2027-01-03  13 days left  Attendance  a stay in hospital began on 2026-12-20 (entries are missing: may be due as early as 2026-12-15)
      """
    expect output_of("add 2026-12-19 --nights home", today) == """
      Added entry 3, 2026-12-19: 1 night at home

      To report
        No.  Deadline                  Scheme      Change
          1  2027-01-03  13 days left  Attendance  a stay in hospital began on 2026-12-20
      """

    expect output_of("remove 3", today).ends_with("as early as 2026-12-15)")
    _ = output_of("add 2026-12-10 --nights holiday", today)
    for (command, indent) in [("status", "  "), ("changes", ""), ("changes --all", "")] {
      gap = gap_line("Attendance", "2026-12-01", indent)
      expect output_of(command, today).ends_with("as early as 2026-12-25){gap}")
    }
  })
}

test "only an open change has a warning, and only in a list" with scenarios {
  with_diary(attendance_scheme, ["2026-12-26 --nights hospital"], () => {
    change = "Change 1 for Attendance, a stay in hospital began on 2026-12-26"
    gap = gap_line("Attendance", "2026-11-30")
    expect output_of("reported 1") == "{change}: reported 2027-01-08"
    expect output_of("changes --all").ends_with("began on 2026-12-26{gap}")
    expect output_of("reopen 1") == "{change}: 1 day left"
    expect output_of("changes").ends_with("as early as 2026-12-14){gap}")
  })
}

test "a warning uses today's time to report, and has to beat the listed deadline" with scenarios {
  (days, ending) = each((16, "as early as 2027-01-02)"), (17, "began on 2026-12-20"))
  entries: List<Str> = ["2026-12-16 --nights home", "2026-12-20 --nights hospital"]
  with_diary(attendance_scheme, entries, () => {
    write_file("schemes.txt", "{attendance_scheme}\nreport stay start = {days} days")
    listed = output_of("changes")
    expect listed.contains("1  2027-01-03  OVERDUE")
      and listed.ends_with(ending + gap_line("Attendance", "2026-11-30"))
  })
}

test "a change in hours or earnings may date from the undecided weeks before it" with scenarios {
  conditions = hours_scheme("2026-11-01") + "\nbreak weeks = 1 in 26\nmax earnings = 196.00"
  entries: List<Str> = [
    "2026-11-01..2026-11-06 --hours 6",
    "2026-11-01..2026-11-14 --earned 300",
    "2026-11-22..2026-12-05 --hours 1",
    "2026-11-22..2026-11-28 --earned 250",
    "2026-12-06..2026-12-12 --earned 100",
    "2026-12-13..2026-12-19 --hours 6",
  ]
  with_diary(conditions, entries, () => {
    expect output_of("changes", "2026-12-20") == """
      No.  Deadline                  Scheme  Change
        1  2026-12-20  DUE TODAY     Carer   too few care hours from the week of 2026-11-22 (entries are missing: may be due as early as 2026-12-06)
        2  2026-12-20  DUE TODAY     Carer   earnings over the limit from the week of 2026-11-22 (entries are missing: may be due as early as 2026-12-13)
        3  2027-01-03  14 days left  Carer   earnings within the limit from the week of 2026-12-06 (entries are missing: may be due as early as 2026-12-27)
        4  2027-01-10  21 days left  Carer   enough care hours again from the week of 2026-12-13 (entries are missing: may be due as early as 2027-01-03)
      Entries are missing for Carer from 2026-11-07, and may hide a change.
      """
  })
}

test "the break weeks may have run out in the undecided weeks before" with scenarios {
  reporting = "report changes = never\nreport breaks used up = 21 days"
  conditions = hours_scheme("2026-11-01", reporting) + "\nbreak weeks = 1 in 26"
  entries: List<Str> = [
    "2026-11-01..2026-11-07 --hours 0",
    "2026-11-08..2026-11-14 --hours 5",
    "2026-11-29..2026-12-05 --hours 0",
  ]
  with_diary(conditions, entries, () => {
    expect output_of("changes", "2026-12-07") == """
      No.  Deadline                  Scheme  Change
        1  2026-12-20  13 days left  Carer   no break week left for the week of 2026-11-29 (entries are missing: may be due as early as 2026-12-06)
      Entries are missing for Carer from 2026-11-15, and may hide a change.
      """
  })
}

const seven_nights_scheme = attendance_scheme + "\nmax nights away = 7\nlink within = 7 days"

test "unrecorded nights may have passed the limit sooner" with scenarios {
  entries: List<Str> = [
    "2026-11-20 --nights home",
    "2026-12-03..2026-12-06 --nights hospital",
    "2026-12-09..2026-12-10 --nights home",
    "2026-12-11..2026-12-16 --nights hospital",
  ]
  with_diary(seven_nights_scheme, entries, () => {
    expect output_of("changes", "2026-12-17") == """
      No.  Deadline                  Scheme      Change
        1  2026-12-17  DUE TODAY     Attendance  a stay in hospital began on 2026-12-03 (entries are missing: may be due as early as 2026-12-14)
        2  2026-12-21  4 days left   Attendance  a stay in hospital ended on 2026-12-07 (entries are missing: may have ended as late as 2026-12-09)
        3  2026-12-25  8 days left   Attendance  a stay in hospital began on 2026-12-11
        4  2026-12-28  11 days left  Attendance  nights away passed the limit on 2026-12-14 (entries are missing: may be due as early as 2026-12-21)
      Entries are missing for Attendance from 2026-11-30, and may hide a change.
      """
  })
}

test "a link to a stay before the first week dates a warning from that week" with scenarios {
  entries: List<Str> = [
    "2026-11-15..2026-11-28 --nights hospital",
    "2026-12-20..2026-12-27 --nights hospital",
  ]
  with_diary(seven_nights_scheme, entries, () => {
    expect output_of("changes").ends_with(
      "passed the limit on 2026-12-27 (entries are missing: may be due as early as 2026-12-14)"
        + gap_line("Attendance", "2026-11-30")
    )
  })
}

test "a stay that may have ended in a gap says how late, until that night is entered"
    with scenarios {
  entries: List<Str> = ["2026-11-30..2026-12-19 --nights home", "2026-12-20 --nights hospital"]
  with_diary(attendance_scheme, entries, () => {
    expect output_of("add 2027-01-05 --nights home") == """
      Added entry 3, 2027-01-05: 1 night at home

      To report
        No.  Deadline                       Scheme      Change
          1  2027-01-03  OVERDUE by 5 days  Attendance  a stay in hospital began on 2026-12-20
          2  2027-01-04  OVERDUE by 4 days  Attendance  a stay in hospital ended on 2026-12-21 (entries are missing: may have ended as late as 2027-01-05)
      """
    expect output_of("add 2026-12-21 --nights home") == """
      Added entry 4, 2026-12-21: 1 night at home

      To report
        No.  Deadline                       Scheme      Change
          1  2027-01-03  OVERDUE by 5 days  Attendance  a stay in hospital began on 2026-12-20
          2  2027-01-04  OVERDUE by 4 days  Attendance  a stay in hospital ended on 2026-12-21
      """
  })
}

test "only an open, unstarred end of a stay says how late, and only in a list" with scenarios {
  entries: List<Str> = ["2026-12-20 --nights hospital", "2027-01-05 --nights home"]
  with_diary(attendance_scheme, entries, () => {
    ended = "a stay in hospital ended on 2026-12-21"
    expect output_of("reported 2") == "Change 2 for Attendance, {ended}: reported 2027-01-08"
    expect output_of("changes --all").contains("{ended}\n")
    expect output_of("reopen 2") == "Change 2 for Attendance, {ended}: OVERDUE by 4 days"
    for command in ["status", "changes", "changes --all"] {
      expect output_of(command)
        .contains("{ended} (entries are missing: may have ended as late as 2027-01-05)\n")
    }

    expect output_of("remove 2").contains("{ended} *\n")
    expect output_of("dismiss 2") == "Change 2 for Attendance, {ended}: dismissed"
  })
}

test "a gap that may hide a change is named, even with nothing to report" with scenarios {
  entries: List<Str> = ["2026-11-29..2026-12-04 --hours 2"]
  with_diary(hours_scheme("2026-11-29"), entries, () => {
    expect output_of(each("changes", "changes --all")) == """
      Nothing in the diary needs reporting.
      Entries are missing for Carer from 2026-12-05, and may hide a change.
      """
  })
}

test "a gap is named unless all of its scheme's `report` lines say never" with scenarios {
  (reporting, is_named) = each(
    ("report changes = never", false),
    ("report changes = never\nreport low hours = never", false),
    ("report changes = never\nreport low hours = 0 days", true),
    ("report changes = 7 days\nreport low hours = never\nreport enough hours = never", true),
  )
  with_diary(hours_scheme("2026-11-29", reporting), ["2026-11-29 --hours 5"], () => {
    gap = if is_named { gap_line("Carer", "2026-11-30") } else { "" }
    expect output_of("changes") == "Nothing in the diary needs reporting.{gap}"
  })
}

test "a gap only counts from the first week through yesterday, and never after `add`"
    with scenarios {
  with_diary(attendance_scheme, ["2026-11-20 --nights home"], () => {
    nothing = "Nothing in the diary needs reporting."
    expect output_of("changes", each("2026-11-25", "2026-11-30")) == nothing
    expect output_of("changes", "2026-12-01") == nothing + gap_line("Attendance", "2026-11-30")
    expect not output_of("add 2026-12-20 --nights hospital").contains("may hide")
  })
}

test "the status names each scheme that lacks an entry it needs, before today" with scenarios {
  conditions = """
    [Carer]
    first week = 2026-11-29
    min hours = 35
    max earnings = 196.00
    report changes = 28 days

    [Council]
    first week = 2026-11-29
    max earnings = 250.00
    report changes = never

    [Local]
    first week = 2026-11-29
    min hours = 20
    report changes = 28 days

    [Attendance]
    first week = 2026-11-30
    places = hospital
    report changes = 14 days
    """
  entries: List<Str> = [
    "2026-11-29..2026-12-02 --hours 6",
    "2026-11-29..2026-12-01 --earned 60",
    "2026-12-01..2026-12-02 --nights home",
  ]
  with_diary(conditions, entries, () => {
    expect output_of("status", "2026-12-03") == """
      Carer
        Weeks: 0 qualifying, 0 not qualifying, 1 unknown
        Care this week: 24h recorded, 11h short of the 35h needed
        Earnings this week: 60.00 recorded, 136.00 under the limit, with days still to enter

      Council
        Weeks: 0 qualifying, 0 not qualifying, 1 unknown
        Earnings this week: 60.00 recorded, 190.00 under the limit, with days still to enter

      Local
        Weeks: 0 qualifying, 0 not qualifying, 1 unknown
        Care this week: 24h recorded, which meets the 20h needed

      Attendance
        Weeks: 0 qualifying, 0 not qualifying, 1 unknown

      To report
        Nothing in the diary needs reporting.
        Entries are missing for Carer from 2026-12-02, and may hide a change.
        Entries are missing for Attendance from 2026-11-30, and may hide a change.
      """
  })
}

// The list of changes: what stays on it, and how one is reported, dismissed or reopened.
import server/scenarios { run_command, write_file }
import ../main {
  attendance_scheme, dated, example_schemes, failure, gap_line, output_of, with_diary, with_tool,
}

// The example's two schemes, with a gap on each one's first day.
fn example_gaps() -> Text {
  gap_line("Carer's Allowance", "2026-11-29") + gap_line("Attendance Allowance", "2026-11-30")
}

test "a change stays on the list until it's reported" with scenarios {
  with_tool(() => {
    expect output_of("add 2026-12-25 --nights hospital") == """
      Added entry 1, 2026-12-25: 1 night in hospital

      To report
        No.  Deadline               Scheme                Change
          1  2027-01-08  DUE TODAY  Attendance Allowance  a stay in hospital began on 2026-12-25 (entries are missing: may be due as early as 2026-12-14)
      """
    expect run_command("changes --today 2028-01-08").stdout
      .contains("2027-01-08  OVERDUE by 365 days")
    expect run_command(dated("dismiss 1"))
      == failure(1, "the diary still shows change 1, so it has to be reported")
    expect run_command(dated("reported 2")) == failure(1, "there's no change 2")

    expect output_of("reported 1 --on 2027-01-04")
      == "Change 1 for Attendance Allowance, a stay in hospital began on 2026-12-25: reported 2027-01-04"
    _ = output_of("add 2026-12-26..2026-12-31 --nights hospital")
    expect output_of("changes") == "Nothing in the diary needs reporting.{example_gaps()}"
    expect output_of("changes --all").contains("reported 2027-01-04")

    _ = output_of("reopen 1")
    expect output_of("changes").contains("DUE TODAY")
  })
}

test "a report keeps its date, unless she gives another" with scenarios {
  with_diary(example_schemes, ["2026-12-01 --nights hospital"], () => {
    _ = output_of("reported 1 --on 2026-12-03")
    expect output_of("reported 1").ends_with("reported 2026-12-03")
    expect output_of("changes --all").contains("reported 2026-12-03")
    expect output_of("reported 1 --on 2026-12-04").ends_with("reported 2026-12-04")
  })
}

test "a week that a forgotten day can't make up is listed as short" with scenarios {
  with_diary(example_schemes, ["2026-12-13..2026-12-18 --hours 1"], () => {
    expect output_of("changes") == """
      No.  Deadline                 Scheme             Change
        1  2027-01-10  2 days left  Carer's Allowance  too few care hours from the week of 2026-12-13 (entries are missing: may be due as early as 2026-12-27)
      Entries are missing for Carer's Allowance from 2026-11-29, and may hide a change.
      Entries are missing for Attendance Allowance from 2026-11-30, and may hide a change.
      """
    expect output_of("weeks").contains("6h    0.00  unknown: no hours for 2026-12-19;")
  })
}

test "a change outlasts its entry and its scheme, until it's dismissed" with scenarios {
  drops_scheme = each(false, true)
  with_diary(example_schemes, ["2026-12-26 --nights hospital"], () => {
    if drops_scheme {
      write_file(
        "schemes.txt",
        "[Other]\nfirst week = 2027-01-03\nmin hours = 1\nreport changes = never",
      )
    } else {
      _ = output_of("remove 1")
    }

    gaps = if drops_scheme { "" } else { example_gaps() }
    expect output_of("changes") == """
      No.  Deadline                Scheme                Change
        1  2027-01-09  1 day left  Attendance Allowance  a stay in hospital began on 2026-12-26 *
      * The diary no longer shows this. If it was a mistake, use `dismiss`.{gaps}
      """
    _ = output_of("dismiss 1")
    expect output_of("changes") == "Nothing in the diary needs reporting.{gaps}"
  })
}

test "a reported change keeps its star, with no advice to dismiss it" with scenarios {
  entries: List<Str> = ["2026-12-02 --nights hospital", "2026-12-20 --nights hospital"]
  with_diary(attendance_scheme, entries, () => {
    for command in ["reported 1 --on 2026-12-03", "reported 2 --on 2026-12-21", "remove 1"] {
      _ = output_of(command)
    }

    expect output_of("changes --all") == """
      No.  Deadline                         Scheme      Change
        1  2026-12-16  reported 2026-12-03  Attendance  a stay in hospital began on 2026-12-02 *
        2  2027-01-03  reported 2026-12-21  Attendance  a stay in hospital began on 2026-12-20
      * The diary no longer shows this.
      Entries are missing for Attendance from 2026-11-30, and may hide a change.
      """
  })
}

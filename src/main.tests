// These tests run the real main on a simulated machine.
import server/scenarios {
  CommandResult, check_all_or_nothing, check_concurrent, read_file, run_command, write_file,
}

const example_schemes: [u8] = embed "../example/schemes.txt"

fn with_tool(scene: fn()) {
  scenarios.run(main, autostart: false, files: [("schemes.txt", example_schemes)], scene)
}

fn dated(arguments: Str) -> Text { "--today 2027-01-08 {arguments}" }

// Returns the output of a command that has to succeed.
fn output_of(arguments: Str) -> Text {
  outcome = run_command(dated(arguments))
  expect (outcome.exit_code, outcome.stderr) == (0, "")
  outcome.stdout.trim_suffix("\n")
}

fn failure(exit_code: u8, message: Str) -> CommandResult {
  CommandResult { exit_code, stderr: "carediary: {message}\n" }
}

test "entries are added, listed and removed" with scenarios {
  with_tool(() => {
    expect run_command(dated("entries"))
      == failure(2, "there's no diary in diary.json. Use `add` to start one")
    expect output_of("add 2027-01-03..2027-01-05 --hours 5.5 --earned 90 --nights holiday") == """
      Added entry 1, 2027-01-03..2027-01-05: 5.5h of care a day
      Added entry 2, 2027-01-03..2027-01-05: earned 90.00 over 3 days
      Added entry 3, 2027-01-03..2027-01-05: 3 nights on holiday
      """
    expect output_of("remove 2")
      == "Removed entry 2, 2027-01-03..2027-01-05: earned 90.00 over 3 days"
    expect output_of("entries") == """
      1  2027-01-03..2027-01-05: 5.5h of care a day
      3  2027-01-03..2027-01-05: 3 nights on holiday
      """
  })
}

test "a command that's partly refused adds nothing" with scenarios {
  with_tool(() => {
    _ = output_of("add 2027-01-04 --nights hospital")
    week = "add 2027-01-03..2027-01-08 --hours 5 --nights home"
    expect run_command(dated(week)) == failure(
      1,
      "the diary has another place for the night of 2027-01-04. Use --replace to correct it",
    )
    expect output_of("entries") == "1  2027-01-04: 1 night in hospital"
    expect output_of("{week} --replace").starts_with("Added entry 2,")
  })
}

test "a bad command line writes nothing" with scenarios {
  options = each(
    "",
    "--hours 24.01",
    "--hours 5 --hours 6",
    "--earned -1",
    "--earned 1.234",
    "--nights hosptial",
  )
  with_tool(() => {
    expect run_command(dated("add 2027-01-03 {options}")).exit_code == 2
    expect read_file("diary.json") is none
  })
}

test "a damaged diary is left as it is" with scenarios {
  contents = each("", `{}`, `{"diary":{"entries":[`)
  with_tool(() => {
    write_file("diary.json", contents)
    outcome = run_command(dated("add 2027-01-03 --hours 5"))
    expect outcome.exit_code == 2 and outcome.stderr.contains("the diary can't be read")
    expect read_file("diary.json") == contents
  })
}

test "a mistake in the conditions is reported with its line" with scenarios {
  with_tool(() => {
    write_file("mine.txt", "[Care]\nfirst week = soon")
    expect run_command(dated("weeks --schemes mine.txt"))
      == failure(2, "mine.txt, line 2: expected something like `first week = 2027-01-03`")
  })
}

// A month with two stays away, a bonus, and a day that she forgot.
fn record_december() {
  for entry in [
    "2026-11-29..2026-12-05 --hours 6 --nights home",
    "2026-12-06..2026-12-15 --hours 1 --nights hospital",
    "2026-12-16..2026-12-26 --hours 8 --nights home",
    "2026-12-28..2027-01-04 --hours 6 --nights home",
    "2027-01-05..2027-01-07 --hours 2 --nights care-home",
    "2026-11-29..2027-01-02 --earned 750",
    "2026-12-23 --extra 50",
  ] {
    _ = output_of("add {entry}")
  }
}

test "weeks and absences are shown for each scheme" with scenarios {
  with_tool(() => {
    record_december()
    expect output_of("weeks --from 2026-12-12") == """
      Carer's Allowance
        Week of     Care  Earned  Verdict
        2026-12-06    7h  150.00  qualifies as a break week
        2026-12-13   35h  150.00  qualifies
        2026-12-20   56h  200.00  doesn't qualify: earnings over the limit
        2026-12-27   36h  150.00  unknown: no hours for 2026-12-27
        2027-01-03   18h    0.00  unknown: no hours for 2027-01-08..2027-01-09; no earnings for 2027-01-03..2027-01-09

      Attendance Allowance
        Week of     Nights away  Verdict
        2026-12-07            7  qualifies
        2026-12-14            2  qualifies
        2026-12-21            0  unknown: no nights for 2026-12-27
        2026-12-28            0  qualifies
        2027-01-04            3  unknown: no nights for 2027-01-08..2027-01-10
      """
    expect output_of("absences") == """
      Carer's Allowance
        It doesn't count nights away.

      Attendance Allowance
          Nights  Stays that count as one
        13 of 28  2026-12-06..2026-12-15, 2027-01-05..2027-01-07
      """
  })
}

test "the status gives the leeway, and the nearest deadline first" with scenarios {
  with_tool(() => {
    record_december()
    for number in [1, 2, 3] { _ = output_of("reported {number}") }
    expect output_of("status") == """
      Carer's Allowance
        Weeks: 3 qualifying (with 1 break week), 1 not qualifying, 2 unknown
        Care this week: 18h recorded, 17h short of the 35h needed
        Earnings this week: 0.00 recorded, 196.00 under the limit, with days still to enter
        Break weeks left from 2027-01-03: 3 of 4
        A used break week comes back on 2027-06-06

      Attendance Allowance
        Weeks: 4 qualifying, 0 not qualifying, 2 unknown
        Nights away left from 2027-01-08: 14 of 28 for certain, and up to 15 once the gaps are filled in
        If the next night away is on or after 2027-02-06, the count starts afresh

      To report
        No.  Deadline                  Scheme                Change
          4  2027-01-13  5 days left   Attendance Allowance  a stay in hospital ended on 2026-12-16
          6  2027-01-17  9 days left   Carer's Allowance     earnings over the limit from the week of 2026-12-20
          5  2027-01-19  11 days left  Attendance Allowance  a stay in a care home began on 2027-01-05
          7  2027-01-24  16 days left  Carer's Allowance     earnings within the limit from the week of 2026-12-27
      """
  })
}

test "a change stays on the list until it's reported" with scenarios {
  with_tool(() => {
    expect output_of("add 2026-12-25 --nights hospital") == """
      Added entry 1, 2026-12-25: 1 night in hospital

      To report
        No.  Deadline               Scheme                Change
          1  2027-01-08  DUE TODAY  Attendance Allowance  a stay in hospital began on 2026-12-25
      """
    expect run_command("changes --today 2028-01-08").stdout
      .contains("2027-01-08  OVERDUE by 365 days")
    expect run_command(dated("dismiss 1"))
      == failure(1, "the diary still shows change 1, so it has to be reported")
    expect run_command(dated("reported 2")) == failure(1, "there's no change 2")

    expect output_of("reported 1 --on 2027-01-04")
      == "Change 1 for Attendance Allowance, a stay in hospital began on 2026-12-25: reported 2027-01-04"
    _ = output_of("add 2026-12-26..2026-12-31 --nights hospital")
    expect output_of("changes") == "Nothing in the diary needs reporting."
    expect output_of("changes --all").contains("reported 2027-01-04")

    _ = output_of("reopen 1")
    expect output_of("changes").contains("DUE TODAY")
  })
}

test "a change outlasts its entry and its scheme, until it's dismissed" with scenarios {
  drops_scheme = each(false, true)
  with_tool(() => {
    _ = output_of("add 2026-12-26 --nights hospital")
    if drops_scheme {
      write_file(
        "schemes.txt",
        "[Other]\nfirst week = 2027-01-03\nmin hours = 1\nreport changes = never",
      )
    } else {
      _ = output_of("remove 1")
    }

    expect output_of("changes") == """
      No.  Deadline                Scheme                Change
        1  2027-01-09  1 day left  Attendance Allowance  a stay in hospital began on 2026-12-26 *
      * The diary no longer shows this. If it was a mistake, use `dismiss`.
      """
    _ = output_of("dismiss 1")
    expect output_of("changes") == "Nothing in the diary needs reporting."
  })
}

table Concurrent | arguments: Str {
  home           | "add 2027-01-03..2027-01-04 --hours 5 --nights home"
  away           | "add 2027-01-04 --nights hospital"
  remove         | "remove 1"
  reported       | "reported 1"
  dismiss        | "dismiss 1"
  changes        | "changes"
}

test "two commands at once act as if one ran after the other" (
  first: Concurrent,
  second: Concurrent,
) with scenarios {
  with_tool(() => {
    _ = output_of("add 2027-01-01 --nights hospital")
    check_concurrent(dated(first.arguments), dated(second.arguments))
  })
}

test "whatever fails, the diary is the old one or the new one" with scenarios {
  with_tool(() => {
    _ = output_of("add 2027-01-01 --nights hospital")
    check_all_or_nothing(dated("add 2027-01-03 --hours 5 --nights hospital"))
  })
}

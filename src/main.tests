// These tests run the real main on a simulated machine.
import server/scenarios { CommandResult, read_file, run_command, write_file }

pub const example_schemes: Str = embed "../example/schemes.txt"

pub const attendance_scheme = """
  [Attendance]
  first week = 2026-11-30
  places = hospital
  report changes = 14 days
  """

const usual_reporting = "report changes = 28 days"

pub fn hours_scheme(first_week: Str, reporting: Str = usual_reporting) -> Text {
  "[Carer]\nfirst week = {first_week}\nmin hours = 35\n{reporting}"
}

fn earnings_scheme(first_week: Str, reporting: Str = usual_reporting) -> Text {
  "[Carer]\nfirst week = {first_week}\nmax earnings = 196.00\n{reporting}"
}

const usual_today = "2027-01-08"

pub fn dated(arguments: Str, today: Str = usual_today) -> Text { "--today {today} {arguments}" }

// Returns the output of a command that has to succeed.
pub fn output_of(arguments: Str, today: Str = usual_today) -> Text {
  outcome = run_command(dated(arguments, today))
  expect (outcome.exit_code, outcome.stderr) == (0, "")
  outcome.stdout.trim_suffix("\n")
}

// Starts with these conditions, and with what `add` makes of each of the entries.
pub fn with_diary(conditions: Str, entries: [Str], today: Str = usual_today, scene: fn()) {
  scenarios.run(main, autostart: false, files: [("schemes.txt", conditions.bytes)], () => {
    for entry in entries { _ = output_of("add {entry}", today) }
    scene()
  })
}

// Starts with the example's conditions, and no diary.
pub fn with_tool(scene: fn()) { with_diary(example_schemes, [], scene) }

pub fn failure(exit_code: u8, message: Str) -> CommandResult {
  CommandResult { exit_code, stderr: "carediary: {message}\n" }
}

pub fn no_diary() -> CommandResult {
  failure(2, "there's no diary in diary.json. Use `add` to start one")
}

// The line that follows a list of changes, with the line break before it.
pub fn gap_line(scheme: Str, date: Str, indent: Str = "") -> Text {
  "\n{indent}Entries are missing for {scheme} from {date}, and may hide a change."
}

// The example's two schemes, with a gap on each one's first day.
pub fn example_gaps() -> Text {
  gap_line("Carer's Allowance", "2026-11-29") + gap_line("Attendance Allowance", "2026-11-30")
}

// Starts with pay that was saved in the diary's first layout, which didn't mark corrections.
fn with_saved_pay(pay: [(Str, Str, Int)], scene: fn()) {
  entries = pay.map(
    ((days, kind, total)) => `{"days": "`
      + days
      + `", "fact": {"`
      + kind
      + `": `
      + "{total}.00"
      + `}, "is_removed": false}`
  )
  with_diary(earnings_scheme("2027-01-03"), [], () => {
    write_file(
      "diary.json",
      `{"diary": {"entries": [` + entries.join(", ") + `]}, "changes": {"items": []}}`,
    )
    scene()
  })
}

// Runs a command on the last day of that scheme's second week.
fn after_two_weeks(arguments: Str) -> Text { output_of(arguments, today: "2027-01-16") }

test "a corrected bonus counts once, until the correction is removed" with scenarios {
  with_saved_pay([("2027-01-03..2027-01-09", "earned", 150), ("2027-01-05", "extra", 45)], () => {
    added = after_two_weeks("add 2027-01-05 --extra 40 --replace")
    expect after_two_weeks("weeks") == """
      Carer
        Week of     Earned  Verdict
        2027-01-03  190.00  qualifies
        2027-01-10    0.00  unknown: no earnings for 2027-01-10..2027-01-16
      """
    expect added
      == "Added entry 3, 2027-01-05: earned an extra 40.00 over 1 day, replacing earlier extra pay"

    expect after_two_weeks("add 2027-01-05 --extra 5")
      == "Added entry 4, 2027-01-05: earned an extra 5.00 over 1 day"
    expect after_two_weeks("weeks").contains("2027-01-03  195.00  qualifies")

    expect after_two_weeks("remove 3") == """
      Removed entry 3, 2027-01-05: earned an extra 40.00 over 1 day, replacing earlier extra pay

      To report
        No.  Deadline                  Scheme  Change
          1  2027-01-31  15 days left  Carer   earnings over the limit from the week of 2027-01-03
      """
    expect after_two_weeks("weeks").contains("2027-01-03  200.00  doesn't qualify")
  })
}

test "correcting pay leaves other days, and the other kind of pay, alone" with scenarios {
  fortnight = "2027-01-03..2027-01-16"
  pay = [(fortnight, "earned", 200), (fortnight, "extra", 140), ("2027-01-08", "extra", 20)]
  with_saved_pay(pay, () => {
    added = after_two_weeks("add 2027-01-08..2027-01-10 --extra 6 --replace")
    expect after_two_weeks("weeks") == """
      Carer
        Week of     Earned  Verdict
        2027-01-03  154.00  qualifies
        2027-01-10  162.00  qualifies
      """
    expect added
      == "Added entry 4, 2027-01-08..2027-01-10: earned an extra 6.00 over 3 days, "
        + "replacing earlier extra pay"

    expect after_two_weeks("add 2027-01-03..2027-01-09 --earned 120 --replace")
      == "Added entry 5, 2027-01-03..2027-01-09: earned 120.00 over 7 days"
    expect after_two_weeks("weeks") == """
      Carer
        Week of     Earned  Verdict
        2027-01-03  174.00  qualifies
        2027-01-10  162.00  qualifies
      """
  })
}

test "an old diary keeps its totals, and a correction to 0 clears its extra pay" with scenarios {
  pay = [
    ("2027-01-03..2027-01-09", "earned", 150),
    ("2027-01-05", "extra", 45),
    ("2027-01-05", "extra", 40),
  ]
  with_saved_pay(pay, () => {
    expect after_two_weeks("weeks").contains("2027-01-03  235.00  doesn't qualify")

    _ = after_two_weeks("add 2027-01-05 --extra 0 --replace")
    expect after_two_weeks("weeks").contains("2027-01-03  150.00  qualifies")

    // The change that was listed stays until she dismisses it.
    expect after_two_weeks("changes").contains("over the limit from the week of 2027-01-03 *")
    _ = after_two_weeks("dismiss 1")
    expect after_two_weeks("changes")
      == "Nothing in the diary needs reporting." + gap_line("Carer", "2027-01-10")
  })
}

test "only corrected extra pay says so, even if there was none to replace" with scenarios {
  with_diary(
    example_schemes,
    ["2027-01-05 --hours 5 --earned 9 --extra 4 --nights home --replace"],
    () => {
      expect output_of("entries") == """
        1  2027-01-05: 5h of care a day
        2  2027-01-05: earned 9.00 over 1 day
        3  2027-01-05: earned an extra 4.00 over 1 day, replacing earlier extra pay
        4  2027-01-05: 1 night at home
        """
    },
  )
}

test "a monthly rate gives every week the same pay" with scenarios {
  today = "2026-03-04"
  with_diary(earnings_scheme("2026-01-04"), [], () => {
    expect output_of("add 2026-01-01..2026-03-04 --earned 845 --per month", today)
      == "Added entry 1, 2026-01-01..2026-03-04: earned 845.00 a month (195.00 a week)"
    expect output_of("weeks --from 2026-01-25", today) == """
      Carer
        Week of     Earned  Verdict
        2026-01-25  195.00  qualifies
        2026-02-01  195.00  qualifies
        2026-02-08  195.00  qualifies
        2026-02-15  195.00  qualifies
        2026-02-22  195.00  qualifies
        2026-03-01  111.43  unknown: no earnings for 2026-03-05..2026-03-07
      """
  })
}

test "a rate clashes with monthly totals, and corrects them on request" with scenarios {
  entries: List<Str> = [
    "2026-01-01..2026-01-31 --earned 845",
    "2026-02-01..2026-02-28 --earned 845",
  ]
  with_diary(earnings_scheme("2026-01-04"), entries, () => {
    before = output_of("weeks")
    expect before.count("earnings over the limit") == 4

    year = "add 2026-01-01..2026-12-31 --earned 845 --per month"
    expect run_command(dated(year)).stderr.contains("already has earnings for 2026-01-01")
    expect run_command(dated("{year} --replace", "2026-12-30"))
      == failure(1, "2026-12-31 hasn't come yet")
    expect output_of("{year} --replace").contains("over the limit from the week of 2026-02-01 *")
    expect output_of("weeks").count("195.00  qualifies") == 51

    expect output_of("remove 3").starts_with(
      "Removed entry 3, 2026-01-01..2026-12-31: earned 845.00 a month (195.00 a week)\n"
    )
    expect output_of("weeks") == before
  })
}

test "--per applies to every amount of money in the command, and nothing else" with scenarios {
  entries: List<Str> = [
    "2027-01-05 --hours 5 --earned 9 --extra 20 --nights home --per week",
    "2027-01-05 --extra 100 --per month --replace",
  ]
  with_diary(example_schemes, entries, () => {
    expect output_of("entries") == """
      1  2027-01-05: 5h of care a day
      2  2027-01-05: earned 9.00 a week
      3  2027-01-05: earned an extra 20.00 a week
      4  2027-01-05: 1 night at home
      5  2027-01-05: earned an extra 100.00 a month (23.08 a week), replacing earlier extra pay
      """
  })
}

test "deductions come after pay, and a correction of one names its kind" with scenarios {
  entries: List<Str> = [
    "2027-01-01..2027-01-07 --nights home --care-costs 3 --pension 2 --tax 20 --extra 4 --earned 9 --hours 5",
    "2027-01-05 --care-costs 0 --pension 1 --tax 2 --replace",
    "2027-01-05 --pension 100 --per month",
  ]
  with_diary(example_schemes, entries, () => {
    expect output_of("entries") == """
       1  2027-01-01..2027-01-07: 5h of care a day
       2  2027-01-01..2027-01-07: earned 9.00 over 7 days
       3  2027-01-01..2027-01-07: earned an extra 4.00 over 7 days
       4  2027-01-01..2027-01-07: tax of 20.00 over 7 days
       5  2027-01-01..2027-01-07: pension of 2.00 over 7 days
       6  2027-01-01..2027-01-07: care costs of 3.00 over 7 days
       7  2027-01-01..2027-01-07: 7 nights at home
       8  2027-01-05: tax of 2.00 over 1 day, replacing earlier tax
       9  2027-01-05: pension of 1.00 over 1 day, replacing earlier pension
      10  2027-01-05: care costs of 0.00 over 1 day, replacing earlier care costs
      11  2027-01-05: pension of 100.00 a month (23.08 a week)
      """
  })
}

const pension_scheme = earnings_scheme("2026-11-15", reporting: "report changes = never")
  + "\ndeduct tax = 100%\ndeduct pension = 50%\npays = 83.30"

test "a deduction that's entered twice is refused, and doesn't win a lost week" with scenarios {
  today = "2026-12-06"
  week = "2026-11-29..2026-12-05"
  entries: List<Str> = [
    "2026-11-15..2026-11-28 --earned 280",
    "2026-11-29..2026-12-05 --earned 210 --pension 20",
  ]
  with_diary(pension_scheme, entries, () => {
    before = read_file("diary.json")
    expect run_command(dated("add {week} --tax 50 --pension 20", today))
      == failure(1, "entry 3 already has that deduction. Use --replace to enter the total")
    expect read_file("diary.json") == before
    expect output_of("weeks", today) == """
      Carer
        Week of     Earned  Counted  Verdict
        2026-11-15  140.00   140.00  qualifies
        2026-11-22  140.00   140.00  qualifies
        2026-11-29  210.00   200.00  doesn't qualify: earnings over the limit
        2026-12-06    0.00     0.00  unknown: no earnings for 2026-12-06..2026-12-12
        Allowance due: 166.60 (333.20 less 83.30 lost and 83.30 unknown)
      """
    expect output_of("add {week} --pension 20 --replace", today)
      == "Added entry 4, {week}: pension of 20.00 over 7 days, replacing earlier pension"
  })
}

test "a deduction of 0, or one that's short of an exact repeat, is still added" with scenarios {
  week = "2026-11-29..2026-12-05"
  with_diary(pension_scheme, [], () => {
    for command in [
      "add {week} --pension 20",
      "remove 1",
      "add {week} --pension 20 --per month",
      "add {week} --pension 20.01",
      "add 2026-11-29..2026-12-04 --pension 20",
      "add {week} --tax 20",
      "add {week} --tax 0",
    ] {
      _ = output_of(command)
    }

    expect output_of("add {week} --tax 0 --pension 20", "2026-12-06") == """
      Added entry 7, 2026-11-29..2026-12-05: tax of 0.00 over 7 days
      Added entry 8, 2026-11-29..2026-12-05: pension of 20.00 over 7 days
      """
  })
}

// This is in the layout from before rates and deductions. Its first week has pay of 420.
const earlier_diary: [u8] = embed "../test/before_deductions.json"

test "late deductions win a week back, for just the scheme that deducts them" with scenarios {
  today = "2026-11-17"
  conditions = """
    [Carer]
    first week = 2026-11-01
    min hours = 35
    break weeks = 1 in 26
    max earnings = 196.00
    deduct tax = 100%
    deduct pension = 50%
    deduct care costs = 100%
    max care costs = 50%
    report changes = 28 days

    [Council]
    first week = 2026-11-01
    max earnings = 250.00
    report changes = never
    """
  won_back = """
    To report
      No.  Deadline                  Scheme  Change
        1  2026-11-29  12 days left  Carer   too few care hours from the week of 2026-11-01
        2  2026-11-29  12 days left  Carer   earnings over the limit from the week of 2026-11-01 *
        3  2026-12-06  19 days left  Carer   earnings within the limit from the week of 2026-11-08 *
        4  2026-12-06  19 days left  Carer   no break week left for the week of 2026-11-08
      * The diary no longer shows this. If it was a mistake, use `dismiss`.
    """
  with_diary(conditions, [], () => {
    write_file("diary.json", earlier_diary)
    expect output_of("add 2026-11-01..2026-11-07 --care-costs 250 --pension 16.01 --tax 20", today)
      == """
        Added entry 5, 2026-11-01..2026-11-07: tax of 20.00 over 7 days
        Added entry 6, 2026-11-01..2026-11-07: pension of 16.01 over 7 days
        Added entry 7, 2026-11-01..2026-11-07: care costs of 250.00 over 7 days

        {won_back}
        """
    expect output_of("add 2026-11-15..2026-11-17 --earned 1000 --pension 100 --per month", today)
      == """
        Added entry 8, 2026-11-15..2026-11-17: earned 1000.00 a month (230.77 a week)
        Added entry 9, 2026-11-15..2026-11-17: pension of 100.00 a month (23.08 a week)

        {won_back}
        """
    expect output_of("weeks", today) == """
      Carer
        Week of     Care  Earned  Counted  Verdict
        2026-11-01   14h  420.00   196.00  qualifies as a break week
        2026-11-08   14h  150.00   150.00  doesn't qualify: too few hours, with no break week to use
        2026-11-15   18h   98.90    93.96  unknown: no hours or earnings for 2026-11-18..2026-11-21

      Council
        Week of     Earned  Verdict
        2026-11-01  420.00  doesn't qualify: earnings over the limit
        2026-11-08  150.00  qualifies
        2026-11-15   98.90  unknown: no earnings for 2026-11-18..2026-11-21
      """
    expect output_of("status", today) == """
      Carer
        Weeks: 1 qualifying (with 1 break week), 1 not qualifying, 1 unknown
        Care this week: 18h recorded, 17h short of the 35h needed
        Earnings this week: 98.90 recorded, 93.96 counted, 102.04 under the limit, with days still to enter
        Break weeks left from 2026-11-15: 0 of 1
        A used break week comes back on 2027-05-02

      Council
        Weeks: 1 qualifying, 1 not qualifying, 1 unknown
        Earnings this week: 98.90 recorded, 151.10 under the limit, with days still to enter

      {won_back}
      """
    expect output_of("add 2026-11-01..2026-11-14 --care-costs 195.99 --per week --replace", today)
      == """
        Added entry 10, 2026-11-01..2026-11-14: care costs of 195.99 a week, replacing earlier care costs

        To report
          No.  Deadline                  Scheme  Change
            1  2026-11-29  12 days left  Carer   too few care hours from the week of 2026-11-01
            2  2026-11-29  12 days left  Carer   earnings over the limit from the week of 2026-11-01
            3  2026-12-06  19 days left  Carer   earnings within the limit from the week of 2026-11-08
            4  2026-12-06  19 days left  Carer   no break week left for the week of 2026-11-08 *
          * The diary no longer shows this. If it was a mistake, use `dismiss`.
        """
  })
}

test "the status measures counted earnings against the limit, even with 0% deducted"
    with scenarios {
  (percent, figures) = each(
    (100, "190.00 counted, 6.00 under"),
    (85, "196.00 counted, 0.00 under"),
    (0, "230.00 counted, 34.00 over"),
  )
  with_diary(earnings_scheme("2027-01-03") + "\ndeduct tax = {percent}%", [], () => {
    _ = after_two_weeks("add 2027-01-10..2027-01-16 --earned 230 --tax 40")
    expect after_two_weeks("status").contains("this week: 230.00 recorded, {figures} the limit\n")
  })
}

fn scheme_paying(amount: Str) -> Text { hours_scheme("2026-11-01") + "\npays = {amount}" }

test "the allowance is under the table, even with nothing lost" with scenarios {
  with_diary(scheme_paying("83.30"), ["2026-11-01..2026-11-28 --hours 5"], () => {
    expect output_of("weeks", "2026-11-28") == """
      Carer
        Week of     Care  Verdict
        2026-11-01   35h  qualifies
        2026-11-08   35h  qualifies
        2026-11-15   35h  qualifies
        2026-11-22   35h  qualifies
        Allowance due: 333.20 (333.20 less 0.00 lost)
      """
  })
}

test "each week in the table is worth the amount in force on its first day" with scenarios {
  today = "2026-05-02"
  conditions = """
    [Carer]
    first week = 2026-03-22
    min hours = 35
    break weeks = 1 in 26
    max earnings = 196.00
    pays from 2026-04-19 = 90.00
    pays = 81.90
    pays from 2026-04-06 = 83.30
    report changes = 28 days
    """
  entries = [
    "2026-03-22..2026-03-28 --hours 6",
    "2026-03-29..2026-04-04 --hours 2",
    "2026-04-05..2026-04-18 --hours 6",
    "2026-04-19..2026-04-25 --hours 1",
    "2026-04-26..2026-05-02 --hours 5",
    "2026-03-22..2026-04-04 --earned 280",
    "2026-04-05..2026-04-11 --earned 210",
    "2026-04-12..2026-05-02 --earned 420",
  ]

  // The changes are numbered as they're found, so the conditions come after the entries.
  with_diary(scheme_paying("83.30"), entries, () => {
    write_file("schemes.txt", conditions)
    expect output_of("weeks", today) == """
      Carer
        Week of     Care  Earned  Verdict
        2026-03-22   42h  140.00  qualifies
        2026-03-29   14h  140.00  qualifies as a break week
        2026-04-05   42h  210.00  doesn't qualify: earnings over the limit
        2026-04-12   42h  140.00  qualifies
        2026-04-19    7h  140.00  doesn't qualify: too few hours, with no break week to use
        2026-04-26   35h  140.00  qualifies
        Allowance due: 337.10 (509.00 less 171.90 lost)
      """
    expect output_of("weeks --from 2026-04-15", today) == """
      Carer
        Week of     Care  Earned  Verdict
        2026-04-12   42h  140.00  qualifies
        2026-04-19    7h  140.00  doesn't qualify: too few hours, with no break week to use
        2026-04-26   35h  140.00  qualifies
        Allowance due: 173.30 (263.30 less 90.00 lost)
      """
    expect output_of("weeks --from 2026-05-03", today) == "Carer\n  No weeks to show."
    expect output_of("status", today) == """
      Carer
        Weeks: 4 qualifying (with 1 break week), 2 not qualifying, 0 unknown
        Care this week: 35h recorded, which meets the 35h needed
        Earnings this week: 140.00 recorded, 56.00 under the limit
        Break weeks left from 2026-05-03: 0 of 1
        A used break week comes back on 2026-09-27

      To report
        No.  Deadline                       Scheme  Change
          1  2026-04-26  OVERDUE by 6 days  Carer   too few care hours from the week of 2026-03-29
          2  2026-05-03  1 day left         Carer   enough care hours again from the week of 2026-04-05
          3  2026-05-03  1 day left         Carer   earnings over the limit from the week of 2026-04-05
          4  2026-05-10  8 days left        Carer   earnings within the limit from the week of 2026-04-12
          5  2026-05-17  15 days left       Carer   too few care hours from the week of 2026-04-19
          6  2026-05-17  15 days left       Carer   no break week left for the week of 2026-04-19
          7  2026-05-24  22 days left       Carer   enough care hours again from the week of 2026-04-26
      """
  })
}

test "only a scheme that says what it pays shows an allowance" with scenarios {
  conditions = """
    [Attendance]
    first week = 2026-11-02
    places = hospital
    max nights away = 7
    link within = 28 days
    pays = 410.40
    report changes = 28 days

    [Carer]
    first week = 2026-11-02
    min hours = 35
    report changes = 28 days
    """
  entries = [
    "2026-11-02..2026-11-29 --hours 5",
    "2026-11-02..2026-11-08 --nights home",
    "2026-11-09..2026-11-16 --nights hospital",
    "2026-11-17..2026-11-29 --nights home",
  ]
  with_diary(conditions, entries, () => {
    expect output_of("weeks", "2026-11-29") == """
      Attendance
        Week of     Nights away  Verdict
        2026-11-02            0  qualifies
        2026-11-09            7  qualifies
        2026-11-16            1  doesn't qualify: away past the limit
        2026-11-23            0  qualifies
        Allowance due: 1231.20 (1641.60 less 410.40 lost)

      Carer
        Week of     Care  Verdict
        2026-11-02   35h  qualifies
        2026-11-09   35h  qualifies
        2026-11-16   35h  qualifies
        2026-11-23   35h  qualifies
      """
  })
}

test "an unknown week's allowance is neither due nor lost" with scenarios {
  entries = ["2026-11-01..2026-11-17 --hours 5", "2026-11-08 --hours 1 --replace"]
  with_diary(scheme_paying("83.30"), entries, () => {
    expect output_of("weeks", "2026-11-17") == """
      Carer
        Week of     Care  Verdict
        2026-11-01   35h  qualifies
        2026-11-08   31h  doesn't qualify: too few hours, with no break week to use
        2026-11-15   15h  unknown: no hours for 2026-11-18..2026-11-21
        Allowance due: 83.30 (249.90 less 83.30 lost and 83.30 unknown)
      """
    expect output_of("weeks --from 2026-11-15", "2026-11-17")
      .ends_with("\n  Allowance due: 0.00 (83.30 less 0.00 lost and 83.30 unknown)")
  })
}

test "a full week isn't due while an earlier gap may have used its break week" with scenarios {
  conditions = scheme_paying("83.30") + "\nbreak weeks = 1 in 26"
  with_diary(conditions, ["2026-11-08..2026-11-14 --hours 1"], () => {
    expect output_of("weeks --from 2026-11-08", "2026-11-14")
      .ends_with("\n  Allowance due: 0.00 (83.30 less 0.00 lost and 83.30 unknown)")
  })
}

test "a scheme that pays 0 still shows its allowance" with scenarios {
  with_diary(scheme_paying("0"), ["2026-11-01 --hours 5"], () => {
    expect output_of("weeks", "2026-11-01")
      .ends_with("\n  Allowance due: 0.00 (0.00 less 0.00 lost)")
  })
}

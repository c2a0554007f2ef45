// Entering tax, pension and care costs, and what each scheme then counts.
import server/scenarios { read_file, run_command, write_file }
import ../main { dated, earnings_scheme, example_schemes, failure, output_of, with_diary }

test "deductions come after pay, and a correction of one names its kind" with scenarios {
  entries: List<Str> = [
    "2027-01-01..2027-01-07 --nights home --care-costs 3 --pension 2 --tax 20 --extra 4 --earned 9 --hours 5",
    "2027-01-05 --care-costs 0 --pension 1 --tax 2 --replace",
    "2027-01-05 --pension 100 --per month",
  ]
  with_diary(example_schemes, entries, () => {
    expect output_of("entries") == """
       1  2027-01-01..2027-01-07: 5h of care a day
       2  2027-01-01..2027-01-07: earned 9.00 over 7 days
       3  2027-01-01..2027-01-07: earned an extra 4.00 over 7 days
       4  2027-01-01..2027-01-07: tax of 20.00 over 7 days
       5  2027-01-01..2027-01-07: pension of 2.00 over 7 days
       6  2027-01-01..2027-01-07: care costs of 3.00 over 7 days
       7  2027-01-01..2027-01-07: 7 nights at home
       8  2027-01-05: tax of 2.00 over 1 day, replacing earlier tax
       9  2027-01-05: pension of 1.00 over 1 day, replacing earlier pension
      10  2027-01-05: care costs of 0.00 over 1 day, replacing earlier care costs
      11  2027-01-05: pension of 100.00 a month (23.08 a week)
      """
  })
}

const pension_scheme = earnings_scheme("2026-11-15", reporting: "report changes = never")
  + "\ndeduct tax = 100%\ndeduct pension = 50%\npays = 83.30"

test "a deduction that's entered twice is refused, and doesn't win a lost week" with scenarios {
  today = "2026-12-06"
  week = "2026-11-29..2026-12-05"
  entries: List<Str> = [
    "2026-11-15..2026-11-28 --earned 280",
    "2026-11-29..2026-12-05 --earned 210 --pension 20",
  ]
  with_diary(pension_scheme, entries, () => {
    before = read_file("diary.json")
    expect run_command(dated("add {week} --tax 50 --pension 20", today))
      == failure(1, "entry 3 already has that deduction. Use --replace to enter the total")
    expect read_file("diary.json") == before
    expect output_of("weeks", today) == """
      Carer
        Week of     Earned  Counted  Verdict
        2026-11-15  140.00   140.00  qualifies
        2026-11-22  140.00   140.00  qualifies
        2026-11-29  210.00   200.00  doesn't qualify: earnings over the limit
        2026-12-06    0.00     0.00  unknown: no earnings for 2026-12-06..2026-12-12
        Allowance due: 166.60 (333.20 less 83.30 lost and 83.30 unknown)
      """
    expect output_of("add {week} --pension 20 --replace", today)
      == "Added entry 4, {week}: pension of 20.00 over 7 days, replacing earlier pension"
  })
}

test "a deduction of 0, or one that's short of an exact repeat, is still added" with scenarios {
  week = "2026-11-29..2026-12-05"
  with_diary(pension_scheme, [], () => {
    for command in [
      "add {week} --pension 20",
      "remove 1",
      "add {week} --pension 20 --per month",
      "add {week} --pension 20.01",
      "add 2026-11-29..2026-12-04 --pension 20",
      "add {week} --tax 20",
      "add {week} --tax 0",
    ] {
      _ = output_of(command)
    }

    expect output_of("add {week} --tax 0 --pension 20", "2026-12-06") == """
      Added entry 7, 2026-11-29..2026-12-05: tax of 0.00 over 7 days
      Added entry 8, 2026-11-29..2026-12-05: pension of 20.00 over 7 days
      """
  })
}

// This is in the layout from before rates and deductions. Its first week has pay of 420.
const earlier_diary: [u8] = embed "../../test/before_deductions.json"

test "late deductions win a week back, for just the scheme that deducts them" with scenarios {
  today = "2026-11-17"
  conditions = """
    [Carer]
    first week = 2026-11-01
    min hours = 35
    break weeks = 1 in 26
    max earnings = 196.00
    deduct tax = 100%
    deduct pension = 50%
    deduct care costs = 100%
    max care costs = 50%
    report changes = 28 days

    [Council]
    first week = 2026-11-01
    max earnings = 250.00
    report changes = never
    """
  won_back = """
    To report
      No.  Deadline                  Scheme  Change
        1  2026-11-29  12 days left  Carer   too few care hours from the week of 2026-11-01
        2  2026-11-29  12 days left  Carer   earnings over the limit from the week of 2026-11-01 *
        3  2026-12-06  19 days left  Carer   earnings within the limit from the week of 2026-11-08 *
        4  2026-12-06  19 days left  Carer   no break week left for the week of 2026-11-08
      * The diary no longer shows this. If it was a mistake, use `dismiss`.
    """
  with_diary(conditions, [], () => {
    write_file("diary.json", earlier_diary)
    expect output_of("add 2026-11-01..2026-11-07 --care-costs 250 --pension 16.01 --tax 20", today)
      == """
        Added entry 5, 2026-11-01..2026-11-07: tax of 20.00 over 7 days
        Added entry 6, 2026-11-01..2026-11-07: pension of 16.01 over 7 days
        Added entry 7, 2026-11-01..2026-11-07: care costs of 250.00 over 7 days

        {won_back}
        """
    expect output_of("add 2026-11-15..2026-11-17 --earned 1000 --pension 100 --per month", today)
      == """
        Added entry 8, 2026-11-15..2026-11-17: earned 1000.00 a month (230.77 a week)
        Added entry 9, 2026-11-15..2026-11-17: pension of 100.00 a month (23.08 a week)

        {won_back}
        """
    expect output_of("weeks", today) == """
      Carer
        Week of     Care  Earned  Counted  Verdict
        2026-11-01   14h  420.00   196.00  qualifies as a break week
        2026-11-08   14h  150.00   150.00  doesn't qualify: too few hours, with no break week to use
        2026-11-15   18h   98.90    93.96  unknown: no hours or earnings for 2026-11-18..2026-11-21

      Council
        Week of     Earned  Verdict
        2026-11-01  420.00  doesn't qualify: earnings over the limit
        2026-11-08  150.00  qualifies
        2026-11-15   98.90  unknown: no earnings for 2026-11-18..2026-11-21
      """
    expect output_of("status", today) == """
      Carer
        Weeks: 1 qualifying (with 1 break week), 1 not qualifying, 1 unknown
        Care this week: 18h recorded, 17h short of the 35h needed
        Earnings this week: 98.90 recorded, 93.96 counted, 102.04 under the limit, with days still to enter
        Break weeks left from 2026-11-15: 0 of 1
        A used break week comes back on 2027-05-02

      Council
        Weeks: 1 qualifying, 1 not qualifying, 1 unknown
        Earnings this week: 98.90 recorded, 151.10 under the limit, with days still to enter

      {won_back}
      """
    expect output_of("add 2026-11-01..2026-11-14 --care-costs 195.99 --per week --replace", today)
      == """
        Added entry 10, 2026-11-01..2026-11-14: care costs of 195.99 a week, replacing earlier care costs

        To report
          No.  Deadline                  Scheme  Change
            1  2026-11-29  12 days left  Carer   too few care hours from the week of 2026-11-01
            2  2026-11-29  12 days left  Carer   earnings over the limit from the week of 2026-11-01
            3  2026-12-06  19 days left  Carer   earnings within the limit from the week of 2026-11-08
            4  2026-12-06  19 days left  Carer   no break week left for the week of 2026-11-08 *
          * The diary no longer shows this. If it was a mistake, use `dismiss`.
        """
  })
}

test "the status measures counted earnings against the limit, even with 0% deducted"
    with scenarios {
  (percent, figures) = each(
    (100, "190.00 counted, 6.00 under"),
    (85, "196.00 counted, 0.00 under"),
    (0, "230.00 counted, 34.00 over"),
  )
  today = "2027-01-16"
  conditions = earnings_scheme("2027-01-03") + "\ndeduct tax = {percent}%"
  with_diary(conditions, ["2027-01-10..2027-01-16 --earned 230 --tax 40"], today, () => {
    expect output_of("status", today).contains("this week: 230.00 recorded, {figures} the limit\n")
  })
}

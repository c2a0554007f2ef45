// What the weeks in a table come to.
import server/scenarios { write_file }
import ../main { hours_scheme, output_of, with_diary }

fn scheme_paying(amount: Str) -> Text { hours_scheme("2026-11-01") + "\npays = {amount}" }

test "the allowance is under the table, even with nothing lost" with scenarios {
  with_diary(scheme_paying("83.30"), ["2026-11-01..2026-11-28 --hours 5"], () => {
    expect output_of("weeks", "2026-11-28") == """
      Carer
        Week of     Care  Verdict
        2026-11-01   35h  qualifies
        2026-11-08   35h  qualifies
        2026-11-15   35h  qualifies
        2026-11-22   35h  qualifies
        Allowance due: 333.20 (333.20 less 0.00 lost)
      """
  })
}

test "each week in the table is worth the amount in force on its first day" with scenarios {
  today = "2026-05-02"
  conditions = """
    [Carer]
    first week = 2026-03-22
    min hours = 35
    break weeks = 1 in 26
    max earnings = 196.00
    pays from 2026-04-19 = 90.00
    pays = 81.90
    pays from 2026-04-06 = 83.30
    report changes = 28 days
    """
  entries = [
    "2026-03-22..2026-03-28 --hours 6",
    "2026-03-29..2026-04-04 --hours 2",
    "2026-04-05..2026-04-18 --hours 6",
    "2026-04-19..2026-04-25 --hours 1",
    "2026-04-26..2026-05-02 --hours 5",
    "2026-03-22..2026-04-04 --earned 280",
    "2026-04-05..2026-04-11 --earned 210",
    "2026-04-12..2026-05-02 --earned 420",
  ]

  // The changes are numbered as they're found, so the conditions come after the entries.
  with_diary(scheme_paying("83.30"), entries, () => {
    write_file("schemes.txt", conditions)
    expect output_of("weeks", today) == """
      Carer
        Week of     Care  Earned  Verdict
        2026-03-22   42h  140.00  qualifies
        2026-03-29   14h  140.00  qualifies as a break week
        2026-04-05   42h  210.00  doesn't qualify: earnings over the limit
        2026-04-12   42h  140.00  qualifies
        2026-04-19    7h  140.00  doesn't qualify: too few hours, with no break week to use
        2026-04-26   35h  140.00  qualifies
        Allowance due: 337.10 (509.00 less 171.90 lost)
      """
    expect output_of("weeks --from 2026-04-15", today) == """
      Carer
        Week of     Care  Earned  Verdict
        2026-04-12   42h  140.00  qualifies
        2026-04-19    7h  140.00  doesn't qualify: too few hours, with no break week to use
        2026-04-26   35h  140.00  qualifies
        Allowance due: 173.30 (263.30 less 90.00 lost)
      """
    expect output_of("weeks --from 2026-05-03", today) == "Carer\n  No weeks to show."
    expect output_of("status", today) == """
      Carer
        Weeks: 4 qualifying (with 1 break week), 2 not qualifying, 0 unknown
        Care this week: 35h recorded, which meets the 35h needed
        Earnings this week: 140.00 recorded, 56.00 under the limit
        Break weeks left from 2026-05-03: 0 of 1
        A used break week comes back on 2026-09-27

      To report
        No.  Deadline                       Scheme  Change
          1  2026-04-26  OVERDUE by 6 days  Carer   too few care hours from the week of 2026-03-29
          2  2026-05-03  1 day left         Carer   enough care hours again from the week of 2026-04-05
          3  2026-05-03  1 day left         Carer   earnings over the limit from the week of 2026-04-05
          4  2026-05-10  8 days left        Carer   earnings within the limit from the week of 2026-04-12
          5  2026-05-17  15 days left       Carer   too few care hours from the week of 2026-04-19
          6  2026-05-17  15 days left       Carer   no break week left for the week of 2026-04-19
          7  2026-05-24  22 days left       Carer   enough care hours again from the week of 2026-04-26
      """
  })
}

test "only a scheme that says what it pays shows an allowance" with scenarios {
  conditions = """
    [Attendance]
    first week = 2026-11-02
    places = hospital
    max nights away = 7
    link within = 28 days
    pays = 410.40
    report changes = 28 days

    [Carer]
    first week = 2026-11-02
    min hours = 35
    report changes = 28 days
    """
  entries = [
    "2026-11-02..2026-11-29 --hours 5",
    "2026-11-02..2026-11-08 --nights home",
    "2026-11-09..2026-11-16 --nights hospital",
    "2026-11-17..2026-11-29 --nights home",
  ]
  with_diary(conditions, entries, () => {
    expect output_of("weeks", "2026-11-29") == """
      Attendance
        Week of     Nights away  Verdict
        2026-11-02            0  qualifies
        2026-11-09            7  qualifies
        2026-11-16            1  doesn't qualify: away past the limit
        2026-11-23            0  qualifies
        Allowance due: 1231.20 (1641.60 less 410.40 lost)

      Carer
        Week of     Care  Verdict
        2026-11-02   35h  qualifies
        2026-11-09   35h  qualifies
        2026-11-16   35h  qualifies
        2026-11-23   35h  qualifies
      """
  })
}

test "an unknown week's allowance is neither due nor lost" with scenarios {
  entries = ["2026-11-01..2026-11-17 --hours 5", "2026-11-08 --hours 1 --replace"]
  with_diary(scheme_paying("83.30"), entries, () => {
    expect output_of("weeks", "2026-11-17") == """
      Carer
        Week of     Care  Verdict
        2026-11-01   35h  qualifies
        2026-11-08   31h  doesn't qualify: too few hours, with no break week to use
        2026-11-15   15h  unknown: no hours for 2026-11-18..2026-11-21
        Allowance due: 83.30 (249.90 less 83.30 lost and 83.30 unknown)
      """
    expect output_of("weeks --from 2026-11-15", "2026-11-17")
      .ends_with("\n  Allowance due: 0.00 (83.30 less 0.00 lost and 83.30 unknown)")
  })
}

test "a full week isn't due while an earlier gap may have used its break week" with scenarios {
  conditions = scheme_paying("83.30") + "\nbreak weeks = 1 in 26"
  with_diary(conditions, ["2026-11-08..2026-11-14 --hours 1"], () => {
    expect output_of("weeks --from 2026-11-08", "2026-11-14")
      .ends_with("\n  Allowance due: 0.00 (83.30 less 0.00 lost and 83.30 unknown)")
  })
}

test "a scheme that pays 0 still shows its allowance" with scenarios {
  with_diary(scheme_paying("0"), ["2026-11-01 --hours 5"], () => {
    expect output_of("weeks", "2026-11-01")
      .ends_with("\n  Allowance due: 0.00 (0.00 less 0.00 lost)")
  })
}

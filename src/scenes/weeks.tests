// The verdicts, absences and leeway that `weeks`, `absences` and `status` show.
import server/scenarios
import ../main { example_schemes, output_of, with_diary }

// A month with two stays away, a bonus, and a day that she forgot.
const december: List<Str> = [
  "2026-11-29..2026-12-05 --hours 6 --nights home",
  "2026-12-06..2026-12-15 --hours 1 --nights hospital",
  "2026-12-16..2026-12-26 --hours 8 --nights home",
  "2026-12-28..2027-01-04 --hours 6 --nights home",
  "2027-01-05..2027-01-07 --hours 2 --nights care-home",
  "2026-11-29..2027-01-02 --earned 750",
  "2026-12-23 --extra 50",
]

test "weeks and absences are shown for each scheme" with scenarios {
  with_diary(example_schemes, december, () => {
    expect output_of("weeks --from 2026-12-12") == """
      Carer's Allowance
        Week of     Care  Earned  Verdict
        2026-12-06    7h  150.00  qualifies as a break week
        2026-12-13   35h  150.00  qualifies
        2026-12-20   56h  200.00  doesn't qualify: earnings over the limit
        2026-12-27   36h  150.00  unknown: no hours for 2026-12-27
        2027-01-03   18h    0.00  unknown: no hours for 2027-01-08..2027-01-09; no earnings for 2027-01-03..2027-01-09

      Attendance Allowance
        Week of     Nights away  Verdict
        2026-12-07            7  qualifies
        2026-12-14            2  qualifies
        2026-12-21            0  unknown: no nights for 2026-12-27
        2026-12-28            0  qualifies
        2027-01-04            3  unknown: no nights for 2027-01-08..2027-01-10
      """
    expect output_of("absences") == """
      Carer's Allowance
        It doesn't count nights away.

      Attendance Allowance
          Nights  Stays that count as one
        13 of 28  2026-12-06..2026-12-15, 2027-01-05..2027-01-07
      """
  })
}

test "the status gives the leeway, and the nearest deadline first" with scenarios {
  with_diary(example_schemes, december, () => {
    for number in [1, 2, 3] { _ = output_of("reported {number}") }
    expect output_of("status") == """
      Carer's Allowance
        Weeks: 3 qualifying (with 1 break week), 1 not qualifying, 2 unknown
        Care this week: 18h recorded, 17h short of the 35h needed
        Earnings this week: 0.00 recorded, 196.00 under the limit, with days still to enter
        Break weeks left from 2027-01-03: 3 of 4
        A used break week comes back on 2027-06-06

      Attendance Allowance
        Weeks: 4 qualifying, 0 not qualifying, 2 unknown
        Nights away left from 2027-01-08: 14 of 28 for certain, and up to 15 once the gaps are filled in
        If the next night away is on or after 2027-02-06, the count starts afresh

      To report
        No.  Deadline                  Scheme                Change
          4  2027-01-13  5 days left   Attendance Allowance  a stay in hospital ended on 2026-12-16
          6  2027-01-17  9 days left   Carer's Allowance     earnings over the limit from the week of 2026-12-20
          5  2027-01-19  11 days left  Attendance Allowance  a stay in a care home began on 2027-01-05
          7  2027-01-24  16 days left  Carer's Allowance     earnings within the limit from the week of 2026-12-27
        Entries are missing for Carer's Allowance from 2026-12-27, and may hide a change.
        Entries are missing for Attendance Allowance from 2026-12-27, and may hide a change.
      """
  })
}

test "two early gaps leave later weeks unknown, and each verdict says why" with scenarios {
  saturday = "2027-01-09"
  conditions = """
    [Care]
    first week = 2026-12-06
    min hours = 35
    break weeks = 1 in 26
    max earnings = 100
    max earnings from 2026-12-28 = 50
    report changes = never

    [Away]
    first week = 2026-12-06
    max nights away = 2
    link within = 7 days
    report changes = never

    [Later]
    first week = 2027-02-07
    places = hospital
    report changes = never
    """
  entries: List<Str> = [
    "2026-12-08..2027-01-09 --hours 1 --earned 330 --nights home",
    "2026-12-13 --nights holiday --replace",
    "2026-12-27..2026-12-29 --nights holiday --replace",
    "2027-01-03..2027-01-09 --hours 5 --replace",
  ]
  with_diary(conditions, entries, saturday, () => {
    expect output_of("weeks", saturday) == """
      Care
        Week of     Care  Earned  Verdict
        2026-12-06    5h   50.00  unknown: no hours or earnings for 2026-12-06..2026-12-07
        2026-12-13    7h   70.00  unknown: earlier unknown weeks may have used the break weeks
        2026-12-20    7h   70.00  doesn't qualify: too few hours, with no break week to use
        2026-12-27    7h   70.00  doesn't qualify: too few hours, with no break week to use
        2027-01-03   35h   70.00  doesn't qualify: earnings over the limit

      Away
        Week of     Nights away  Verdict
        2026-12-06            0  unknown: no nights for 2026-12-06..2026-12-07
        2026-12-13            1  unknown: depends on earlier nights that have no entry
        2026-12-20            0  qualifies
        2026-12-27            3  doesn't qualify: away past the limit
        2027-01-03            0  qualifies

      Later
        No weeks to show.
      """
    expect output_of("status", saturday) == """
      Care
        Weeks: 0 qualifying, 3 not qualifying, 2 unknown
        Care this week: 35h recorded, which meets the 35h needed
        Earnings this week: 70.00 recorded, 20.00 over the limit
        Break weeks left from 2027-01-10: 0 of 1

      Away
        Weeks: 2 qualifying, 1 not qualifying, 2 unknown
        Nights away left from 2027-01-10: 2 of 2

      Later
        Its first week begins on 2027-02-07

      To report
        Nothing in the diary needs reporting.
      """
    expect output_of("absences", saturday) == """
      Care
        It doesn't count nights away.

      Away
        Nights  Stays that count as one
        1 of 2  2026-12-13
        3 of 2  2026-12-27..2026-12-29

      Later
        No nights away are recorded.
      """

    _ = output_of("add 2026-12-06..2026-12-07 --hours 1 --earned 0 --nights home", saturday)
    settled = output_of("weeks", saturday)
    expect not settled.contains("unknown")
    expect settled.count("doesn't qualify: too few hours, with no break week to use") == 3
  })
}

test "one forgotten day doesn't hide that the break weeks have run out" with scenarios {
  today = "2027-01-16"
  entries: List<Str> = [
    "2026-11-29..2027-01-16 --earned 0",
    "2026-11-29..2026-12-04 --hours 5",
    "2026-12-06..2027-01-16 --hours 0",
  ]
  with_diary(example_schemes, entries, today, () => {
    // The fourth break week went either to the first week, or to the week of 2026-12-27.
    expect output_of("weeks --from 2026-12-20", today).cut_text("\n\n").0 == """
      Carer's Allowance
        Week of     Care  Earned  Verdict
        2026-12-20    0h    0.00  qualifies as a break week
        2026-12-27    0h    0.00  unknown: earlier unknown weeks may have used the break weeks
        2027-01-03    0h    0.00  doesn't qualify: too few hours, with no break week to use
        2027-01-10    0h    0.00  doesn't qualify: too few hours, with no break week to use
      """
    status = output_of("status", today)
    expect status.contains("Break weeks left from 2027-01-17: 0 of 4\n")
    expect status.contains("no break week left for the week of 2027-01-03")
  })
}

test "one forgotten night can leave unknown a week that's lost either way" with scenarios {
  conditions = """
    [S]
    first week = 2026-09-06
    min hours = 35
    break weeks = 1 in 26
    places = hospital
    max nights away = 28
    link within = 28 days
    report changes = never
    """
  entries: List<Str> = [
    "2026-09-06..2026-10-03 --hours 6 --nights hospital",
    "2026-10-04..2026-10-17 --hours 6 --nights home",
    "2026-10-18..2026-10-23 --hours 0 --nights home",
    "2026-10-24 --hours 0",
    "2026-10-25..2026-11-01 --hours 6 --nights home",
    "2026-11-02..2026-11-07 --hours 0 --nights hospital",
  ]
  with_diary(conditions, entries, () => {
    last_week = "weeks --from 2026-11-01"
    expect output_of(last_week, "2026-11-07").ends_with(
      "unknown: depends on earlier nights that have no entry; "
        + "earlier unknown weeks may have used the break weeks"
    )
    _ = output_of("add 2026-10-24 --nights {each("home", "hospital")}")
    expect output_of(last_week, "2026-11-07").contains("doesn't qualify")
  })
}

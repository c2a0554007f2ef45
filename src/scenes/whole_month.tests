// The commands one after another, on a saved diary and conditions that use many features at once.
import server/scenarios { run_command, write_file }
import ../main { dated, failure, no_diary, output_of, with_diary }

const today = "2026-11-25"

const conditions = """
  [Carer]
  first week = 2026-11-01
  min hours = 35
  max earnings from 2026-11-15 = 150.00
  max earnings = 196.00
  max earnings from 2026-11-04 = 210.00
  deduct pension = 50%
  pays from 2026-11-09 = 86.45
  pays = 83.30
  report changes = 7 days
  report low hours = never
  report enough hours = never
  report high earnings = never
  report lower earnings = never

  [Attendance]
  first week = 2026-11-02
  places = hospital, care-home
  max nights away = 7
  link within = 3 days
  report changes = never
  report stay start = 14 days
  """

// It has a rate, a corrected deduction, linked stays, and a listed stay whose entry was removed.
const november: [u8] = embed "../../test/november.json"

test "a month's diary is shown, and its changes are reported or dismissed" with scenarios {
  with_diary(conditions, [], () => {
    expect run_command(dated("status", today)) == no_diary()

    write_file("diary.json", november)
    expect output_of("entries", today) == """
       1  2026-11-01..2026-11-22: 5h of care a day
       2  2026-11-01..2026-11-22: earned 205.00 a week
       3  2026-11-01..2026-11-07: pension of 30.00 over 7 days
       4  2026-11-01..2026-11-07: pension of 18.00 over 7 days, replacing earlier pension
       6  2026-10-29..2026-10-31: 3 nights in hospital
       7  2026-11-01..2026-11-03: 3 nights at home
       8  2026-11-04..2026-11-08: 5 nights in a care home
       9  2026-11-09..2026-11-12: 4 nights on holiday
      10  2026-11-13..2026-11-14: 2 nights in hospital
      11  2026-11-15..2026-11-24: 10 nights at home
      12  2026-11-23: 4.5h of care a day
      """
    expect output_of("weeks", today) == """
      Carer
        Week of     Care  Earned  Counted  Verdict
        2026-11-01   35h  205.00   196.00  qualifies
        2026-11-08   35h  205.00   205.00  qualifies
        2026-11-15   35h  205.00   205.00  doesn't qualify: earnings over the limit
        2026-11-22  9.5h   29.28    29.28  unknown: no hours for 2026-11-24..2026-11-28; no earnings for 2026-11-23..2026-11-28
        Allowance due: 166.60 (339.50 less 86.45 lost and 86.45 unknown)

      Attendance
        Week of     Nights away  Verdict
        2026-11-02            5  doesn't qualify: away past the limit
        2026-11-09            2  qualifies
        2026-11-16            0  qualifies
        2026-11-23            0  unknown: no nights for 2026-11-25..2026-11-29
      """
    expect output_of("absences", today) == """
      Carer
        It doesn't count nights away.

      Attendance
        Nights  Stays that count as one
        8 of 7  2026-10-29..2026-10-31, 2026-11-04..2026-11-08
        2 of 7  2026-11-13..2026-11-14
      """

    expect run_command(dated("dismiss 2", today))
      == failure(1, "the diary still shows change 2, so it has to be reported")
    expect output_of("reported 2 --on 2026-11-06", today)
      == "Change 2 for Attendance, a stay in a care home began on 2026-11-04: reported 2026-11-06"
    expect output_of("dismiss 1", today)
      == "Change 1 for Attendance, a stay in hospital began on 2026-11-20: dismissed"
    expect output_of("changes --all", today) == """
      No.  Deadline                         Scheme      Change
        2  2026-11-18  reported 2026-11-06  Attendance  a stay in a care home began on 2026-11-04
        3  2026-11-27  2 days left          Attendance  a stay in hospital began on 2026-11-13
        1  2026-12-04  dismissed            Attendance  a stay in hospital began on 2026-11-20 *
      * The diary no longer shows this.
      Entries are missing for Carer from 2026-11-23, and may hide a change.
      """
  })
}

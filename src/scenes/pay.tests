// Correcting pay and extra pay, and entering them as rates.
import server/scenarios { run_command, write_file }
import ../main { dated, earnings_scheme, example_schemes, failure, gap_line, output_of, with_diary }

// Starts with pay that was saved in the diary's first layout, which didn't mark corrections.
fn with_saved_pay(pay: [(Str, Str, Int)], scene: fn()) {
  entries = pay.map(
    ((days, kind, total)) => `{"days": "`
      + days
      + `", "fact": {"`
      + kind
      + `": `
      + "{total}.00"
      + `}, "is_removed": false}`
  )
  with_diary(earnings_scheme("2027-01-03"), [], () => {
    write_file(
      "diary.json",
      `{"diary": {"entries": [` + entries.join(", ") + `]}, "changes": {"items": []}}`,
    )
    scene()
  })
}

// Runs a command on the last day of that scheme's second week.
fn after_two_weeks(arguments: Str) -> Text { output_of(arguments, today: "2027-01-16") }

test "a corrected bonus counts once, until the correction is removed" with scenarios {
  with_saved_pay([("2027-01-03..2027-01-09", "earned", 150), ("2027-01-05", "extra", 45)], () => {
    added = after_two_weeks("add 2027-01-05 --extra 40 --replace")
    expect after_two_weeks("weeks") == """
      Carer
        Week of     Earned  Verdict
        2027-01-03  190.00  qualifies
        2027-01-10    0.00  unknown: no earnings for 2027-01-10..2027-01-16
      """
    expect added
      == "Added entry 3, 2027-01-05: earned an extra 40.00 over 1 day, replacing earlier extra pay"

    expect after_two_weeks("add 2027-01-05 --extra 5")
      == "Added entry 4, 2027-01-05: earned an extra 5.00 over 1 day"
    expect after_two_weeks("weeks").contains("2027-01-03  195.00  qualifies")

    expect after_two_weeks("remove 3") == """
      Removed entry 3, 2027-01-05: earned an extra 40.00 over 1 day, replacing earlier extra pay

      To report
        No.  Deadline                  Scheme  Change
          1  2027-01-31  15 days left  Carer   earnings over the limit from the week of 2027-01-03
      """
    expect after_two_weeks("weeks").contains("2027-01-03  200.00  doesn't qualify")
  })
}

test "correcting pay leaves other days, and the other kind of pay, alone" with scenarios {
  fortnight = "2027-01-03..2027-01-16"
  pay = [(fortnight, "earned", 200), (fortnight, "extra", 140), ("2027-01-08", "extra", 20)]
  with_saved_pay(pay, () => {
    added = after_two_weeks("add 2027-01-08..2027-01-10 --extra 6 --replace")
    expect after_two_weeks("weeks") == """
      Carer
        Week of     Earned  Verdict
        2027-01-03  154.00  qualifies
        2027-01-10  162.00  qualifies
      """
    expect added
      == "Added entry 4, 2027-01-08..2027-01-10: earned an extra 6.00 over 3 days, "
        + "replacing earlier extra pay"

    expect after_two_weeks("add 2027-01-03..2027-01-09 --earned 120 --replace")
      == "Added entry 5, 2027-01-03..2027-01-09: earned 120.00 over 7 days"
    expect after_two_weeks("weeks") == """
      Carer
        Week of     Earned  Verdict
        2027-01-03  174.00  qualifies
        2027-01-10  162.00  qualifies
      """
  })
}

test "an old diary keeps its totals, and a correction to 0 clears its extra pay" with scenarios {
  pay = [
    ("2027-01-03..2027-01-09", "earned", 150),
    ("2027-01-05", "extra", 45),
    ("2027-01-05", "extra", 40),
  ]
  with_saved_pay(pay, () => {
    expect after_two_weeks("weeks").contains("2027-01-03  235.00  doesn't qualify")

    _ = after_two_weeks("add 2027-01-05 --extra 0 --replace")
    expect after_two_weeks("weeks").contains("2027-01-03  150.00  qualifies")

    // The change that was listed stays until she dismisses it.
    expect after_two_weeks("changes").contains("over the limit from the week of 2027-01-03 *")
    _ = after_two_weeks("dismiss 1")
    expect after_two_weeks("changes")
      == "Nothing in the diary needs reporting." + gap_line("Carer", "2027-01-10")
  })
}

test "only corrected extra pay says so, even if there was none to replace" with scenarios {
  with_diary(
    example_schemes,
    ["2027-01-05 --hours 5 --earned 9 --extra 4 --nights home --replace"],
    () => {
      expect output_of("entries") == """
        1  2027-01-05: 5h of care a day
        2  2027-01-05: earned 9.00 over 1 day
        3  2027-01-05: earned an extra 4.00 over 1 day, replacing earlier extra pay
        4  2027-01-05: 1 night at home
        """
    },
  )
}

test "a monthly rate gives every week the same pay" with scenarios {
  today = "2026-03-04"
  with_diary(earnings_scheme("2026-01-04"), [], () => {
    expect output_of("add 2026-01-01..2026-03-04 --earned 845 --per month", today)
      == "Added entry 1, 2026-01-01..2026-03-04: earned 845.00 a month (195.00 a week)"
    expect output_of("weeks --from 2026-01-25", today) == """
      Carer
        Week of     Earned  Verdict
        2026-01-25  195.00  qualifies
        2026-02-01  195.00  qualifies
        2026-02-08  195.00  qualifies
        2026-02-15  195.00  qualifies
        2026-02-22  195.00  qualifies
        2026-03-01  111.43  unknown: no earnings for 2026-03-05..2026-03-07
      """
  })
}

test "a rate clashes with monthly totals, and corrects them on request" with scenarios {
  entries: List<Str> = [
    "2026-01-01..2026-01-31 --earned 845",
    "2026-02-01..2026-02-28 --earned 845",
  ]
  with_diary(earnings_scheme("2026-01-04"), entries, () => {
    before = output_of("weeks")
    expect before.count("earnings over the limit") == 4

    year = "add 2026-01-01..2026-12-31 --earned 845 --per month"
    expect run_command(dated(year)).stderr.contains("already has earnings for 2026-01-01")
    expect run_command(dated("{year} --replace", "2026-12-30"))
      == failure(1, "2026-12-31 hasn't come yet")
    expect output_of("{year} --replace").contains("over the limit from the week of 2026-02-01 *")
    expect output_of("weeks").count("195.00  qualifies") == 51

    expect output_of("remove 3").starts_with(
      "Removed entry 3, 2026-01-01..2026-12-31: earned 845.00 a month (195.00 a week)\n"
    )
    expect output_of("weeks") == before
  })
}

test "--per applies to every amount of money in the command, and nothing else" with scenarios {
  entries: List<Str> = [
    "2027-01-05 --hours 5 --earned 9 --extra 20 --nights home --per week",
    "2027-01-05 --extra 100 --per month --replace",
  ]
  with_diary(example_schemes, entries, () => {
    expect output_of("entries") == """
      1  2027-01-05: 5h of care a day
      2  2027-01-05: earned 9.00 a week
      3  2027-01-05: earned an extra 20.00 a week
      4  2027-01-05: 1 night at home
      5  2027-01-05: earned an extra 100.00 a month (23.08 a week), replacing earlier extra pay
      """
  })
}

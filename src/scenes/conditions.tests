// How a mistake in the conditions is reported. src/scheme_file.tests has every kind of mistake.
import server/scenarios { run_command, write_file }
import ../main { dated, failure, with_diary, with_tool }

test "a mistake in the conditions is reported with its line" with scenarios {
  with_tool(() => {
    write_file("mine.txt", "[Care]\nfirst week = soon")
    expect run_command(dated("weeks --schemes mine.txt"))
      == failure(2, "mine.txt, line 2: expected something like `first week = 2027-01-03`")
  })
}

test "a percentage over 100 is a mistake in the conditions" with scenarios {
  conditions = """
    [Carer]
    first week = 2026-01-04
    max earnings = 196.00
    deduct pension = 101%
    report changes = 28 days
    """
  with_diary(conditions, [], () => {
    expect run_command(dated("add 2026-01-04 --earned 10", "2026-01-04"))
      == failure(2, "schemes.txt, line 4: expected something like `deduct pension = 50%`")
  })
}

test "`pays from` needs `pays`, and neither is a condition" with scenarios {
  (lines, lacking) = each(
    ("min hours = 35\npays from 2026-11-01 = 83.30", "`pays` for the weeks before 2026-11-01"),
    ("pays = 83.30", "a condition on hours, earnings or nights"),
  )
  with_diary("[Carer]\nfirst week = 2026-11-01\n{lines}\nreport changes = 28 days\n", [], () => {
    expect run_command(dated("add 2026-11-01 --hours 5", "2026-11-01"))
      == failure(2, "schemes.txt, line 1: Carer needs {lacking}")
  })
}

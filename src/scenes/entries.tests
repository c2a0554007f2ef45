// Adding, listing and removing entries, and what's refused.
import server/scenarios { read_file, run_command, write_file }
import ../main { dated, example_schemes, failure, no_diary, output_of, with_diary, with_tool }

test "entries are added, listed and removed" with scenarios {
  with_tool(() => {
    expect run_command(dated("entries")) == no_diary()
    expect output_of("add 2027-01-03..2027-01-05 --hours 5.5 --earned 90 --nights holiday") == """
      Added entry 1, 2027-01-03..2027-01-05: 5.5h of care a day
      Added entry 2, 2027-01-03..2027-01-05: earned 90.00 over 3 days
      Added entry 3, 2027-01-03..2027-01-05: 3 nights on holiday
      """
    expect output_of("remove 2")
      == "Removed entry 2, 2027-01-03..2027-01-05: earned 90.00 over 3 days"
    expect output_of("entries") == """
      1  2027-01-03..2027-01-05: 5.5h of care a day
      3  2027-01-03..2027-01-05: 3 nights on holiday
      """
  })
}

test "an entry can't be removed twice" with scenarios {
  with_diary(example_schemes, ["2027-01-04 --hours 5 --nights holiday"], () => {
    _ = output_of("remove 1")

    // With this, a command that succeeded would save a new change.
    write_file(
      "schemes.txt",
      "[S]\nfirst week = 2027-01-03\nplaces = holiday\nreport changes = 7 days",
    )
    before = read_file("diary.json")
    expect run_command(dated("remove 1")) == failure(1, "entry 1 has been removed already")
    expect read_file("diary.json") == before
  })
}

test "a command that's partly refused adds nothing" with scenarios {
  with_diary(example_schemes, ["2027-01-04 --nights hospital"], () => {
    week = "add 2027-01-03..2027-01-08 --hours 5 --nights home"
    expect run_command(dated(week)) == failure(
      1,
      "the diary has another place for the night of 2027-01-04. Use --replace to correct it",
    )
    expect output_of("entries") == "1  2027-01-04: 1 night in hospital"
    expect output_of("{week} --replace").starts_with("Added entry 2,")
  })
}

test "a refusal says why, and leaves the diary as it was" with scenarios {
  (arguments, message) = each(
    ("add 2027-01-08..2027-01-09 --hours 5", "2027-01-09 hasn't come yet"),
    (
      "add 2027-01-03..2027-01-04 --hours 6",
      "the diary has other hours for 2027-01-04. Use --replace to correct them",
    ),
    (
      "add 2027-01-04 --earned 0",
      "the diary already has earnings for 2027-01-04. "
        + "Use --replace to correct them, or --extra to add to them",
    ),
    ("remove 4", "there's no entry 4"),
    ("reported 1 --on 2027-01-09", "a report can only be recorded once it has been made"),
  )
  with_diary(example_schemes, ["2027-01-04 --hours 5 --earned 9 --nights hospital"], () => {
    before = read_file("diary.json")
    expect run_command(dated(arguments)) == failure(1, message)
    expect read_file("diary.json") == before
  })
}

test "a bad command line writes nothing" with scenarios {
  options = each(
    "",
    "--hours 24.01",
    "--hours 5 --hours 6",
    "--earned -1",
    "--earned 1.234",
    "--nights hosptial",
    "--per week",
    "--hours 5 --nights home --per month",
    "--earned 5 --per year",
    "--tax -1",
    "--pension 1 --pension 2",
    "--care-costs 1000000000.01",
  )
  with_tool(() => {
    expect run_command(dated("add 2027-01-03 {options}")).exit_code == 2
    expect read_file("diary.json") is none
  })
}

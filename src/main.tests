// Helpers for the tests in src/scenes/, which run the real main on a simulated machine. That folder
// has a file for each subject.
import server/scenarios { CommandResult, run_command }

pub const example_schemes: Str = embed "../example/schemes.txt"

pub const attendance_scheme = """
  [Attendance]
  first week = 2026-11-30
  places = hospital
  report changes = 14 days
  """

const usual_reporting = "report changes = 28 days"

pub fn hours_scheme(first_week: Str, reporting: Str = usual_reporting) -> Text {
  "[Carer]\nfirst week = {first_week}\nmin hours = 35\n{reporting}"
}

pub fn earnings_scheme(first_week: Str, reporting: Str = usual_reporting) -> Text {
  "[Carer]\nfirst week = {first_week}\nmax earnings = 196.00\n{reporting}"
}

const usual_today = "2027-01-08"

pub fn dated(arguments: Str, today: Str = usual_today) -> Text { "--today {today} {arguments}" }

// Returns the output of a command that has to succeed.
pub fn output_of(arguments: Str, today: Str = usual_today) -> Text {
  outcome = run_command(dated(arguments, today))
  expect (outcome.exit_code, outcome.stderr) == (0, "")
  outcome.stdout.trim_suffix("\n")
}

// Starts with these conditions, and with what `add` makes of each of the entries.
pub fn with_diary(conditions: Str, entries: [Str], today: Str = usual_today, scene: fn()) {
  scenarios.run(main, autostart: false, files: [("schemes.txt", conditions.bytes)], () => {
    for entry in entries { _ = output_of("add {entry}", today) }
    scene()
  })
}

// Starts with the example's conditions, and no diary.
pub fn with_tool(scene: fn()) { with_diary(example_schemes, [], scene) }

pub fn failure(exit_code: u8, message: Str) -> CommandResult {
  CommandResult { exit_code, stderr: "carediary: {message}\n" }
}

pub fn no_diary() -> CommandResult {
  failure(2, "there's no diary in diary.json. Use `add` to start one")
}

// The line that follows a list of changes, with the line break before it.
pub fn gap_line(scheme: Str, date: Str, indent: Str = "") -> Text {
  "\n{indent}Entries are missing for {scheme} from {date}, and may hide a change."
}

// Reads the command line, the files and the date, and hands them to the command.
import cli
import io
import system
import zone
import ./calendar { Day }
import ./change_views
import ./checklist
import ./commands
import ./diary
import ./scheme_file
import ./storage
import ./views

const default_schemes = "schemes.txt"
const default_diary = "diary.json"

// Keeps a caregiver's diary against the conditions of her allowances.
data Options {
  schemes: cli.File?,     // where the conditions are, if not in schemes.txt
  diary: cli.File?,       // where the diary is kept, if not in diary.json
  today: calendar.Date?,  // today's date, if not this computer's
  command: commands.Command,
}

Options is cli.Cli { today as "--today DATE", command as "COMMAND" }

// Only `storage.update` is safe against a crash or a second command, so nothing else may write.
claim never uses files except [files.read, storage.update]

fn local_today() -> Day {
  zone.local(system.time_zone()).to_local(Clock.now()).date.day_number()
}

fn run(options: Options) -> Text {
  today = options.today?.day_number() else local_today()
  conditions = scheme_file.parse(io.read_text(options.schemes?.path() else default_schemes))
  path: Path = options.diary?.path() else default_diary

  // A mistyped name or a moved file mustn't look like a diary with nothing in it.
  may_create = options.command is :add(_, _)
  storage.update(
    path,
    may_create,
    (edit saved) => commands.run(edit saved, conditions, options.command, today),
  )
}

// Prints the message on standard error, with any control characters escaped, and returns the code.
fn report_error(exit_code: u8, message: Str) -> u8 {
  io.report(exit_code, "carediary: {system.unquoted_line(message)}")
}

fn main() -> u8 {
  options = cli.read<Options>("carediary", reject_repeats: true) catch e { return cli.report(e) }
  output = run(options) catch failure {
    return match failure {
      diary.Refusal(refusal) => report_error(1, views.entry_refusal(refusal))
      checklist.Refusal(refusal) => report_error(1, change_views.refusal(refusal))
      scheme_file.Mistake(mistake) => {
        name = options.schemes?.text() else default_schemes
        report_error(2, "{name}, line {mistake.line}: {mistake.problem}")
      }
      storage.Missing(_) => {
        name = options.diary?.text() else default_diary
        report_error(2, "there's no diary in {name}. Use `add` to start one")
      }
      storage.Damaged(damaged) => report_error(2, "the diary can't be read: {damaged.reason}")
      io.Error(e) => report_error(2, "{e}")
      zone.UnknownZone(_) => report_error(2, "the time zone is unknown, so give --today")
    }
  }

  Console.print(output.trim_end())
  0
}

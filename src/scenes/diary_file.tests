// The diary's file when it's missing or damaged, when two commands share it, and when a save fails.
import file_details
import io
import json { Tree }
import sim
import system
import server/scenarios {
  CommandResult, check_all_or_nothing, check_concurrent, read_file, run_command, write_file,
}
import ../main { dated, example_schemes, no_diary, output_of, with_diary, with_tool }

// Each of these succeeds after `start_diary`.
const commands_but_add: List<Text> = [
  "entries",
  "remove 1",
  "status",
  "weeks",
  "absences",
  "changes",
  "reported 1",
  "dismiss 2",
  "reopen 1",
]

// Where the diary is kept, and what's moved to take it away.
table Loss      | kept: Str         | moved: Str {
  file          | "diary.json"      | "diary.json"
  linked_file   | "sync/diary.json" | "sync/diary.json"
  linked_folder | "sync/diary.json" | "sync"
}

// Starts a diary with a stay to report, and another that was a mistake.
fn start_diary(loss: Loss) {
  if loss != :file {
    io.make_folders("sync")
    file_details.make_symlink("sync/diary.json", "diary.json")
  }

  for command in [
    "add 2027-01-04 --nights hospital",
    "add 2027-01-07 --nights hospital",
    "remove 2",
  ] {
    _ = output_of(command)
  }
}

fn move_diary(loss: Loss) { io.rename(system.any_path(loss.moved), "moved") }

test "a link to a diary that was moved isn't taken for an empty diary" with scenarios {
  with_tool(() => {
    io.make_folders("sync")
    file_details.make_symlink("sync/diary.json", "diary.json")
    _ = output_of("add 2027-01-04..2027-01-07 --nights hospital")
    io.rename("sync/diary.json", "moved.json")
    expect run_command(dated("changes")) == no_diary()
    expect not io.exists("sync/diary.json")

    _ = output_of("add 2027-01-04 --hours 5")
    expect output_of("entries --diary sync/diary.json") == "1  2027-01-04: 5h of care a day"
  })
}

test "only `add` starts a diary, however the last one went missing" with scenarios {
  (command, loss) = (each(commands_but_add), each(Loss.all))
  with_tool(() => {
    start_diary(loss)
    move_diary(loss)
    expect run_command(dated(command)) == no_diary()
    expect read_file(loss.kept) is none
  })
}

test "without a diary, a command puts no file in the folder even for a moment" with scenarios {
  command = each(commands_but_add)
  with_tool(() => {
    before = io.list_names(".")
    var operation = 1
    loop {
      (outcome, listing) = sim.pause_at_file_operation(
        operation,
        1m,
        () => run_command(dated(command)),
        _ => io.list_names("."),
      )
      expect outcome == no_diary()
      names = listing else break
      expect names == before
      operation += 1
    }

    expect operation > 1
  })
}

test "a diary that's moved at any point in a command gives its own answer, or none" with scenarios {
  (command, loss) = (each(commands_but_add), each(Loss.all))
  with_tool(() => {
    start_diary(loss)
    before = read_file(loss.kept) else panic("it was saved")
    answer = output_of(command)
    after = read_file(loss.kept) else panic("it was saved")

    var left_behind = List<Text>(), operation = 1
    loop {
      write_file(loss.kept, before)
      (outcome, move) = sim.pause_at_file_operation(
        operation,
        1m,
        () => run_command(dated(command)),
        _ => move_diary(loss),
      )
      if move is none { break }

      expect outcome == CommandResult { exit_code: 0, stdout: "{answer}\n" }
        or outcome == no_diary()
      if read_file(loss.kept) is some(contents) { left_behind.push(contents) }
      io.remove_tree("moved")
      operation += 1
    }

    expect operation > 1

    // `io.update` can't notice a move in the four operations between its last read and the end of
    // its rename. What it saves then is the real diary, and only if the command altered that.
    expect left_behind.all(contents => contents == after)
    expect left_behind.size <= if after == before { 0 } else { 4 }
  })
}

fn expect_unreadable(contents: Str, command: Str) {
  write_file("diary.json", contents)
  outcome = run_command(dated(command))
  expect outcome.exit_code == 2 and outcome.stderr.contains("the diary can't be read")
  expect outcome.stdout == ""
  expect read_file("diary.json") == contents
}

test "a damaged diary is left as it is" with scenarios {
  contents = each("", `{}`, `{"diary":{"entries":[`)
  with_tool(() => expect_unreadable(contents, "add 2027-01-03 --hours 5"))
}

test "a diary that has lost its list of entries isn't taken for an empty one" with scenarios {
  contents = `{"diary": {}, "changes": {"items": []}}`
  command = each(commands_but_add + ["add 2027-01-03 --hours 5"])
  with_tool(() => expect_unreadable(contents, command))
}

// Each way for the tree to lose one field, at any depth, by having it deleted or set to null.
fn with_a_field_lost(tree: Tree) -> List<Tree> {
  var damaged = List<Tree>()
  if tree is :list(items) {
    for at, item in items {
      for lesser in with_a_field_lost(item) {
        damaged.push(:list(items[..at] + [lesser] + items[at + 1..]))
      }
    }
  }

  if tree is :object(fields) {
    for at, name in fields.names {
      var changed = copy tree
      for lesser in with_a_field_lost(fields.values[at]) + [Tree.null] {
        _ = changed.put(name, lesser)
        damaged.push(changed)
      }

      // The first version didn't write this field, so a diary without it isn't damaged.
      if name == "replaces_extra" { continue }
      _ = changed.remove(name)
      damaged.push(changed)
    }
  }

  damaged
}

test "a diary that has lost any one field is left as it is" with scenarios {
  entries: List<Str> = [
    "2026-12-06..2026-12-12 --hours 1 --earned 9 --extra 4 --nights hospital --replace",
    "2026-12-13 --nights home",
  ]
  with_diary(example_schemes, entries, () => {
    _ = output_of("remove 2")
    _ = output_of("reported 1")
    whole = json.decode<Tree>(read_file("diary.json") else panic("it was saved"))
    for damaged in with_a_field_lost(whole) { expect_unreadable(damaged.json(), "entries") }
  })
}

test "a deduction that has lost its mark of a correction isn't added on top" with scenarios {
  with_diary(example_schemes, ["2027-01-05 --tax 4 --replace"], () => {
    saved = read_file("diary.json") else panic("it was saved")
    expect_unreadable(saved.replace("replaces_extra", "lost"), "entries")
  })
}

test "a diary whose list of entries is empty still opens" with scenarios {
  with_tool(() => {
    write_file("diary.json", `{"diary": {"entries": []}, "changes": {"items": []}}`)
    expect output_of("entries") == "The diary has no entries."
  })
}

table Concurrent | arguments: Str {
  home           | "add 2027-01-03..2027-01-04 --hours 5 --nights home"
  away           | "add 2027-01-04 --nights hospital"
  remove         | "remove 1"
  reported       | "reported 1"
  dismiss        | "dismiss 1"
  changes        | "changes"
}

test "two commands at once act as if one ran after the other" (
  first: Concurrent,
  second: Concurrent,
) with scenarios {
  with_diary(example_schemes, ["2027-01-01 --nights hospital"], () => {
    check_concurrent(dated(first.arguments), dated(second.arguments))
  })
}

test "whatever fails, the diary is the old one or the new one" with scenarios {
  with_diary(example_schemes, ["2027-01-01 --nights hospital"], () => {
    check_all_or_nothing(dated("add 2027-01-03 --hours 5 --nights hospital"))
  })
}

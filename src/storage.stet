// The diary's file. Every command that writes goes through `update`.
import io
import json { Json }
import ./checklist { Checklist }
import ./diary { Diary }

pub data Saved { diary: Diary, changes: Checklist }

Saved is Json { is_saved = true }

pub fn Saved.new() -> Saved { Saved { diary: Diary {}, changes: Checklist() } }

pub data Damaged { reason: Text }
pub data Missing {}

// These fields have always been written, but `decode_saved` would fill one in if it was lost.
fn check_defaulted_fields(file: json.Doc) {
  for entry in file.at("diary").at("entries").items() {
    _ = entry.at("is_removed").bool()
    if entry.at("fact").get("deduction") is not none { _ = entry.at("replaces_extra").bool() }
  }

  for item in file.at("changes").at("items").items() {
    change = item.at("change")
    if change.at("event").text() is "stay_start" | "stay_end" { _ = change.at("place").text() }
  }
}

// A damaged file is never taken for an empty one, since the next save would erase it.
fn decode(bytes: [u8]) -> Saved {
  saved = json.decode_saved<Saved>(bytes) catch e { fail Damaged { reason: "{e}" } }
  check_defaulted_fields(json.parse(bytes)) catch e { fail Damaged { reason: "{e}" } }
  saved
}

// What a command starts from. `contents` is none if there's no file at the moment of reading.
fn load(contents: [u8]?, may_create: Bool) -> Saved {
  match contents {
    some(bytes) => decode(bytes)
    none => if may_create { Saved() } else { fail Missing {} }
  }
}

// If the file is changed or moved meanwhile, `io.update` starts again from what's there then.
fn rewrite<E>(path: Path, may_create: Bool, command: pure fn(edit Saved) -> Text fails E) -> Text {
  var output = ""
  io.update(path, contents => {
    var saved = load(contents, may_create)
    output = command(edit saved)
    "{json.pretty(json.encode(saved))}\n".into_bytes()
  })

  output
}

// Unlike `io.exists`, this follows a link.
fn check_present(path: Path) {
  if io.stat(path) is none { fail Missing {} }
}

// Runs a command on what's saved, and returns its output once the result is safely on disk. If the
// command fails, nothing is saved. Without `may_create`, it only runs on a diary that's there.
pub fn update<E>(
  path: Path,
  may_create: Bool,
  command: pure fn(edit Saved) -> Text fails E,
) -> Text {
  if may_create { return rewrite(path, may_create, command) }

  // `io.update` makes a lock file before it reads, and may wait for it. A mistyped name shouldn't
  // put a file in some other folder, even for a moment.
  check_present(path)
  rewrite(path, may_create, command) catch io.Error(e) {
    // If the diary's whole folder has just been moved, it's that lock or the save which fails.
    check_present(path)
    fail e
  }
}

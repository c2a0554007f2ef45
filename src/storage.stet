// The diary's file. Every command that writes goes through `update`.
import io
import json { Json }
import ./checklist { Checklist }
import ./diary { Diary }

pub data Saved { diary: Diary, changes: Checklist }

Saved is Json { is_saved = true }

pub data Damaged { reason: Text }
pub data Missing {}

// These fields have always been written, but `decode_saved` would fill one in if it was lost.
fn check_defaulted_fields(file: json.Doc) {
  for entry in file.at("diary").at("entries").items() {
    _ = entry.at("is_removed").bool()
    if entry.at("fact").get("deduction") is not none { _ = entry.at("replaces_extra").bool() }
  }

  for item in file.at("changes").at("items").items() {
    change = item.at("change")
    if change.at("event").text() is "stay_start" | "stay_end" { _ = change.at("place").text() }
  }
}

// A damaged file is never taken for an empty one, since the next save would erase it.
fn decode(contents: [u8]?) -> Saved {
  bytes = contents else return Saved { diary: Diary {}, changes: Checklist() }
  saved = json.decode_saved<Saved>(bytes) catch e { fail Damaged { reason: "{e}" } }
  check_defaulted_fields(json.parse(bytes)) catch e { fail Damaged { reason: "{e}" } }
  saved
}

// Unlike `io.exists`, this follows a link.
fn check_present(path: Path) {
  if io.stat(path) is none { fail Missing {} }
}

// Runs a command on what's saved, and returns its output once the result is safely on disk. If the
// command fails, nothing is saved. Without `may_create`, it only runs on a diary that's there.
pub fn update<E>(
  path: Path,
  may_create: Bool,
  command: pure fn(edit Saved) -> Text fails E,
) -> Text {
  if not may_create { check_present(path) }

  var output = ""
  io.update(path, contents => {
    // The diary can be moved at any time, in which case this closure is called again.
    if contents is none and not may_create { fail Missing {} }

    var saved = decode(contents)
    output = command(edit saved)
    "{json.pretty(json.encode(saved))}\n".into_bytes()
  }) catch io.Error(e) {
    // Its folder can be moved too.
    if not may_create { check_present(path) }
    fail e
  }

  output
}

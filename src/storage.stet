// The diary's file. Every command that writes goes through `update`.
import io
import json { Json }
import ./checklist { Checklist }
import ./diary { Diary }

pub data Saved { diary: Diary, changes: Checklist }

Saved is Json { is_saved = true }

pub data Damaged { reason: Text }

// These fields have always been written, but `decode_saved` would fill one in if it was lost.
fn check_defaulted_fields(file: json.Doc) {
  for entry in file.at("diary").at("entries").items() {
    _ = entry.at("is_removed").bool()
    if entry.at("fact").get("deduction") is not none { _ = entry.at("replaces_extra").bool() }
  }

  for item in file.at("changes").at("items").items() {
    change = item.at("change")
    if change.at("event").text() is "stay_start" | "stay_end" { _ = change.at("place").text() }
  }
}

// A damaged file is never taken for an empty one, since the next save would erase it.
fn decode(contents: [u8]?) -> Saved {
  bytes = contents else return Saved { diary: Diary {}, changes: Checklist() }
  saved = json.decode_saved<Saved>(bytes) catch e { fail Damaged { reason: "{e}" } }
  check_defaulted_fields(json.parse(bytes)) catch e { fail Damaged { reason: "{e}" } }
  saved
}

// Runs a command on what's saved, and returns its output once the result is safely on disk. If the
// command fails, nothing is saved.
pub fn update<E>(path: Path, command: pure fn(edit Saved) -> Text fails E) -> Text {
  var output = ""
  io.update(path, contents => {
    var saved = decode(contents)
    output = command(edit saved)
    "{json.pretty(json.encode(saved))}\n".into_bytes()
  })

  output
}

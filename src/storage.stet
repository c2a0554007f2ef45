// The diary's file. Every command that writes goes through `update`.
import io
import json { Json }
import ./checklist { Checklist }
import ./diary { Diary }

pub data Saved { diary: Diary, changes: Checklist }

Saved is Json { is_saved = true }

pub data Damaged { reason: Text }

// A damaged file is never taken for an empty one, since the next save would erase it.
fn decode(contents: [u8]?) -> Saved {
  bytes = contents else return Saved { diary: Diary {}, changes: Checklist() }
  json.decode_saved<Saved>(bytes) catch e { fail Damaged { reason: "{e}" } }
}

// Runs a command on what's saved, and returns its output once the result is safely on disk. If the
// command fails, nothing is saved.
pub fn update<E>(path: Path, command: pure fn(edit Saved) -> Text fails E) -> Text {
  var output = ""
  io.update(path, contents => {
    var saved = decode(contents)
    output = command(edit saved)
    "{json.pretty(json.encode(saved))}\n".into_bytes()
  })

  output
}

pub module

// Names a scene's log and its two files, and finds out which of them are in the folder. It only
// looks at their sizes.
import io
import matching/holds { Name }

const unescaped = ascii_set_where(c => c is 'a'..='z' | 'A'..='Z' | '0'..='9' | '-' | '.' | '_')

internal fn log_name(scene_name: Name) -> Text {
  "scene-{Text(scene_name).percent_encode(unescaped)}"
}

// The first release didn't escape a tilde.
internal fn old_log_name(scene_name: Name) -> Text { "scene-{Text(scene_name).percent_encode()}" }

spec fn is_log_of(name: Str, scene_name: Name) -> Bool {
  name == log_name(scene_name) or name == old_log_name(scene_name)
}

pub proof fn scenes_never_share_a_log(name: Str, one: Name, other: Name) {
  claim if is_log_of(name, one) and is_log_of(name, other) { one == other }
}

// server/wal keeps NAME~ for a copy of the log NAME, and won't start NAME while there's one.
pub proof fn no_log_passes_for_a_copy(one: Name, other: Name) {
  claim log_name(one) != log_name(other) + "~"
}

// Why a scene's log can't be used.
pub type BadLog =
  | missing_file(file: Text)
  | two_logs(old_name: Text, new_name: Text)
  | damaged(name: Text)

pub fn files_of(name: Str) -> [Text; 2] { ["{name}.0", "{name}.1"] }

// Returns none if the file is missing.
fn size_of(folder: Path, file: Str) -> Int? {
  found = io.stat("{folder}/{file}") catch e { fail e.error() }
  found?.size
}

fn is_written(folder: Path, file: Str) -> Bool { size_of(folder, file) is some(size) and size > 0 }

// A file's name can have 255 bytes, and server/wal can't start a log unless NAME~.0 fits.
const max_log_name_size = 252

pub data SceneNameTooLong {}

// A log is started once either of its files has anything in it. Empty files don't count, since a
// crash in a scene's first write can leave those.
internal fn is_started(folder: Path, name: Str) -> Bool {
  name.size <= max_log_name_size and files_of(name).any(file => is_written(folder, file))
}

// Fails if the log has lost one of its files, which server/wal would replace with an empty one.
fn check_no_file_lost(folder: Path, name: Str) {
  [first, second] = files_of(name)
  for (file, other) in [(first, second), (second, first)] {
    // server/wal creates both files before it writes to either, and never removes one. So look for
    // the data first, or a log that's being created could seem to lack a file.
    if is_written(folder, other) and size_of(folder, file) is none {
      fail BadLog.missing_file(file)
    }
  }
}

// Returns the name of the scene's log, or the name that it will get. A log keeps the one it has.
internal fn find_log(folder: Path, scene_name: Name) -> Text {
  claim if succeeds {
    is_log_of(result, scene_name) and result.size <= max_log_name_size
  }

  claim if succeeds and result != log_name(scene_name) { is_started(folder, result) returned true }
  claim if succeeds { check_no_file_lost(folder, result) returned _ }

  // No other log that the scene could have holds anything, so no change is hidden in one.
  claim every other in [log_name(scene_name), old_log_name(scene_name)] {
    if succeeds and other != result { is_started(folder, other) returned false }
  }

  (old_name, new_name) = (old_log_name(scene_name), log_name(scene_name))
  has_old_log = old_name != new_name and is_started(folder, old_name)
  if has_old_log and is_started(folder, new_name) { fail BadLog.two_logs(old_name, new_name) }

  name = if has_old_log { old_name } else { new_name }
  if name.size > max_log_name_size { fail SceneNameTooLong {} }

  check_no_file_lost(folder, name)
  name
}

// Helpers that read and write the files in the simulated folder `shoot`. A log, such as "scene-12",
// has two files, which are numbered 0 and 1.
import server/scenarios { main_host, read_file_bytes, remove_file, write_file }

pub fn path_of(log: Str, file: Int) -> Text { "shoot/{log}.{file}" }

pub fn contents(log: Str, file: Int) -> List<u8> {
  read_file_bytes(path_of(log, file)) else panic("there's no {path_of(log, file)}")
}

// What a log's two files hold.
pub type Files = [List<u8>; 2]

pub fn read_log(log: Str) -> Files { [contents(log, 0), contents(log, 1)] }

pub fn write_log(log: Str, files: Files) {
  for file, saved in files { write_file(path_of(log, file), saved) }
}

pub fn move_log(from: Str, to: Str) {
  files = read_log(from)
  for file in 0..2 { remove_file(path_of(from, file)) }
  write_log(to, files)
}

// The fake disk also keeps removed files for a while, under names that are in no folder.
pub fn all_files() -> Map<Text, List<u8>> {
  var files = main_host().edit_disk(disk => disk.files)
  files.retain((path, _) => path.starts_with("shoot/"))
  files
}

// Earlier versions wrote the logs in src/golden. They can't be made again, so don't replace them.
// - first_release has each kind of change and of hold.
// - run_on_surfaces has surfaces with = and with a comma at the end.
// - invisible_names has names with the invisible characters that are now refused.
const golden = embed "../golden/"

fn golden_file(name: Str) -> List<u8> {
  found = golden.first_where(each => each.0 == name) else panic("there's no {name}")
  copy found.1
}

pub fn golden_log(name: Str) -> Files { [golden_file("{name}.0"), golden_file("{name}.1")] }

// Scenes that lack a file, are damaged or have two logs.
import server/scenarios { remove_file, run_command, write_file }
import ../main { cuts, every_command, expect_failure, log_the_same_cup, with_tool }
import ./disk { all_files, contents, golden_log, move_log, path_of, read_log, write_log }

// Expects every kind of command on the scene to stop with this message, and to touch no file. That
// includes one that the scene would have refused.
fn expect_unusable(scene: Str, message: Str) {
  before = all_files()
  for command in every_command(scene) + ["retract '{scene}' 1 1 hat"] {
    expect_failure(command, 3, message)
    expect all_files() == before
  }
}

// Tears the log's last record, as a crash does. The next write then moves the log to its .1 file.
fn recover_into_second_file(scene: Str, log: Str) {
  _ = cuts("log '{scene}' 4 1 cup=on:torn")
  saved = contents(log, 0)
  write_file(path_of(log, 0), saved[..saved.find_bytes("torn") else panic("it was logged")])
  _ = cuts("log '{scene}' 4 1 cup=on:moved")
  expect contents(log, 1).contains("moved")
}

// A scene, the name that its log is given, and a name that the log can have.
const log_names: List<(Text, Text, Text)> = [
  ("12", "scene-12", "scene-12"),
  ("12~", "scene-12%7E", "scene-12%7E"),
  ("12~", "scene-12%7E", "scene-12~"),
]

fn missing_file(file: Str) -> Text {
  "{file} is missing from shoot, so copy both of the scene's files again"
}

test "no command uses a scene that lacks either file, however much is left of the other"
    with scenarios {
  (scene, first_name, log) = each(log_names)
  (lost, kept) = each((0, 1), (1, 0))
  (has_recovered, size) = (each(false, true), each(1, 64, 140, 1_000_000))
  with_tool(() => {
    log_the_same_cup(scene)
    move_log(first_name, log)
    if has_recovered { recover_into_second_file(scene, log) }
    remove_file(path_of(log, lost))
    write_file(path_of(log, kept), contents(log, kept).first_items(size))
    expect_unusable(scene, missing_file("{log}.{lost}"))
    _ = cuts("log 13 1 1 cup=left")
  })
}

test "what's left of a scene opens beside an empty file, as README.md says" with scenarios {
  has_recovered = each(false, true)
  (spare, in_use) = if has_recovered { (0, 1) } else { (1, 0) }
  with_tool(() => {
    log_the_same_cup("12")
    if has_recovered { recover_into_second_file("12", "scene-12") }
    before = cuts("show 12")
    write_file(path_of("scene-12", spare), "")
    expect cuts("show 12") == before

    _ = cuts("correct 12 2 1 cup=right")
    expect cuts("compare 12 1 2") == "1-end  differ  cup (left / right)\n"

    // If the file that was lost had the records, the scene doesn't pass for an empty one.
    write_file(path_of("scene-12", in_use), "")
    expect run_command("shoot log 12 3 1 cup=left").exit_code == 3
  })
}

test "an empty file, as a crash in a scene's first write leaves, isn't half of a log"
    with scenarios {
  file = each(0, 1)
  with_tool(() => {
    write_file(path_of("scene-12", file), "")
    expect_failure("show 12", 1, "nothing is logged for scene 12")
    log_the_same_cup("12")
    expect cuts("compare 12 1 2") == "1-end  match\n"
  })
}

fn damaged_log(log: Str) -> Text {
  "the scene's log in shoot is damaged, so keep {log}.0 and {log}.1 somewhere safe, "
    + "and restore a copy of both"
}

test "damage to a confirmed record stops each command, and isn't written over" with scenarios {
  with_tool(() => {
    _ = cuts("log 12 1 1 cup=on:first")
    _ = cuts("log 12 2 1 cup=on:second")
    _ = cuts("correct 12 2 1 cup=on:third")

    // The record still decodes, so only the log's checksum can tell.
    surface = each("first", "second", "third")
    sound = contents("scene-12", 0)
    damaged = sound.replace(surface, surface.upper_ascii())
    expect damaged != sound
    write_file(path_of("scene-12", 0), damaged)
    expect_unusable("12", damaged_log("scene-12"))
  })
}

test "show and log say which files are damaged, and what to do" with scenarios {
  command = each("show 12", "log 12 1 1 cup=left")
  with_tool(() => {
    write_log("scene-12", golden_log("first_release"))
    write_file(path_of("scene-12", 0), "not a record\n")
    expect_failure(command, 3, damaged_log("scene-12"))
  })
}

type Damage = changed_record | changed_start | overwritten | emptied

fn Damage.done_to(self, sound: [u8]) -> List<u8> {
  match self {
    :changed_record => sound.replace("cup", "cap")
    :changed_start => concat(["damage", sound[6..]])
    :overwritten => concat(["not a record\n"])
    :emptied => []
  }
}

test "every command says the same of any damage, under the names that the files have"
    with scenarios {
  (scene, first_name, log) = each(log_names)
  (has_recovered, damage) = (each(false, true), each(Damage.all))
  with_tool(() => {
    log_the_same_cup(scene)
    move_log(first_name, log)
    if has_recovered { recover_into_second_file(scene, log) }
    in_use = if has_recovered { 1 } else { 0 }
    write_file(path_of(log, in_use), damage.done_to(contents(log, in_use)))
    expect_unusable(scene, damaged_log(log))
  })
}

fn two_logs(old_log: Str, log: Str) -> Text {
  "the scene has two logs in shoot, so move one out of the folder: "
    + "either {old_log}.0 and {old_log}.1, or {log}.0 and {log}.1"
}

test "a log from the first release doesn't hide a correction in the scene's other log"
    with scenarios {
  with_tool(() => {
    log_the_same_cup("12~")
    backup = read_log("scene-12%7E")
    _ = cuts("correct '12~' 2 1 cup=right")
    write_log("scene-12~", backup)
    expect_failure("compare '12~' 1 2", 3, two_logs("scene-12~", "scene-12%7E"))
  })
}

// Which of a log's files are in the folder.
table Copied | files: List<Int> {
  both       | [0, 1]
  first      | [0]
  second     | [1]
}

test "no command uses a scene that has any part of a log under each spelling" with scenarios {
  (scene, old_log, log) =
    each(("12~", "scene-12~", "scene-12%7E"), ("~1/2~", "scene-~1%2F2~", "scene-%7E1%2F2%7E"))
  (old_files, files) = (each(Copied.all), each(Copied.all))
  with_tool(() => {
    for (name, copied) in [(old_log, old_files), (log, files)] {
      for file in copied.files {
        write_file(path_of(name, file), golden_log("first_release")[file])
      }
    }

    expect_unusable(scene, two_logs(old_log, log))
    _ = cuts("log 13 1 1 cup=left")
  })
}

test "a log with no records yet can lack a file, or be a second log" with scenarios {
  no_records: disk.Files = [concat(["\n2184213496 1 \n"]), golden_log("first_release")[1]]
  with_tool(() => {
    write_file(path_of("scene-12", 0), no_records[0])
    expect_failure("log 12 3 1 cup=left", 3, missing_file("scene-12.1"))

    for log in ["scene-12~", "scene-12%7E"] { write_log(log, no_records) }
    expect_failure("log '12~' 1 1 cup=left", 3, two_logs("scene-12~", "scene-12%7E"))
  })
}

test "a log under either spelling works, even if a crash left empty files under the other"
    with scenarios {
  (used, unused) = each(("scene-12~", "scene-12%7E"), ("scene-12%7E", "scene-12~"))
  with_tool(() => {
    log_the_same_cup("12~")
    move_log("scene-12%7E", used)
    write_log(unused, [[], []])
    _ = cuts("correct '12~' 2 1 cup=right")
    expect cuts("compare '12~' 1 2") == "1-end  differ  cup (left / right)\n"
    expect contents(unused, 0).is_empty()
  })
}

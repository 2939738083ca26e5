pub module

// The command line. Each command has a function of its own, in writes.stet or queries.stet.
import cli
import error
import io
import system
import matching/holds { Line }
import matching/scenes { Refusal }
import server/wal
import storage/journal
import storage/log_files { BadLog, SceneNameTooLong }
import ./errors
import ./new_names { BadNewName, brings_in_no_bad_name }
import ./operands { BadOperand }
import ./queries { NoAnswer }
import ./writes { Write, save }

// Logs which hand holds each prop in each take, and finds the lines where two takes match.
// The record is kept in FOLDER. A HOLD is left, right, both or on:SURFACE.
pub data Options { folder: cli.File, command: Command }

pub Options is cli.Cli { folder as "FOLDER", command as "COMMAND" }

pub type Command =
  // add entries, each as PROP=HOLD
  | log(scene: Text, take_name: Text, line: Line, entries: Operands)
  // replace entries, each as PROP=HOLD
  | correct(scene: Text, take_name: Text, line: Line, entries: Operands)
  // remove an entry that was logged by mistake
  | retract(scene: Text, take_name: Text, line: Line, prop: Text)
  // give a prop another name throughout a scene
  | rename(scene: Text, old: Text, new: Text)
  // set the lines that a take covers, where LAST may be end
  | shot(scene: Text, take_name: Text, first: Line, last: Text)
  // list a scene's entries, or one take's
  | show(scene: Text, take_name: Text?)
  // list the spans where two takes match, and the props that differ elsewhere
  | compare(scene: Text, take_a: Text, take_b: Text)
  // list the fewest cuts from one take and line to another
  | route(scene: Text, take_a: Text, line_a: Line, take_b: Text, line_b: Line)

pub type Operands = List<Text> where it.size > 0

// The command's own function has read this from its operands.
spec fn was_typed(write: Write, command: Command) -> Bool {
  match command {
    :log(scene, take_name, line, typed) => writes.log(scene, take_name, line, typed) returned write
    :correct(scene, take_name, line, typed) =>
      writes.correct(scene, take_name, line, typed) returned write
    :retract(scene, take_name, line, prop) =>
      writes.retract(scene, take_name, line, prop) returned write
    :rename(scene, old_prop, new_prop) => writes.rename(scene, old_prop, new_prop) returned write
    :shot(scene, take_name, first, last) =>
      writes.shot(scene, take_name, first, last) returned write
    :show(_, _) | :compare(_, _, _) | :route(_, _, _, _, _) => false
  }
}

// Returns what to print.
fn execute(folder: Path, command: Command) -> Text {
  // What's saved is what was typed, and nothing else.
  claim never uses journal.commit except [save]
  claim before save(into, write) { into == folder and was_typed(write, command) }
  claim save.calls.size <= 1
  claim before journal.commit(_, scene_name, request) { brings_in_no_bad_name(scene_name, request) }

  // What's printed is the answer of the command's own function.
  claim if succeeds {
    match command {
      :show(scene, take_name) => queries.show(folder, scene, take_name) returned result
      :compare(scene, a, b) => queries.compare(folder, scene, a, b) returned result
      :route(scene, a, first, b, last) =>
        queries.route(folder, scene, a, first, b, last) returned result
      else => save returned result
    }
  }

  match command {
    :log(scene, take_name, line, typed) => save(folder, writes.log(scene, take_name, line, typed))
    :correct(scene, take_name, line, typed) =>
      save(folder, writes.correct(scene, take_name, line, typed))
    :retract(scene, take_name, line, prop) =>
      save(folder, writes.retract(scene, take_name, line, prop))
    :rename(scene, old_prop, new_prop) => save(folder, writes.rename(scene, old_prop, new_prop))
    :shot(scene, take_name, first, last) => save(folder, writes.shot(scene, take_name, first, last))
    :show(scene, take_name) => queries.show(folder, scene, take_name)
    :compare(scene, a, b) => queries.compare(folder, scene, a, b)
    :route(scene, a, first, b, last) => queries.route(folder, scene, a, first, b, last)
  }
}

fn report(exit_code: u8, message: Str) -> u8 {
  io.report(exit_code, "cuts: {system.unquoted_line(message)}")
}

// Runs the command, and returns the exit code.
pub fn run(folder: Path, command: Command) -> u8 {
  // All that's printed is this command's output, once it has finished.
  claim before execute(from, asked) { from == folder and asked == command }
  claim execute.calls.size == 1
  claim before io.write_stdout(printed) { last execute returned output and printed == output }
  claim if result == 0 {
    last execute returned output and io.printed() == output.bytes
  }

  claim never uses Stdout except [io.write_stdout]

  // A command that's refused or mistyped saves nothing.
  claim if result == 1 or result == 2 { wal.BlockingLog.append never called }

  output = execute(folder, command) catch failure {
    return match failure {
      Refusal(reason) => report(1, errors.refusal(reason))
      NoAnswer(reason) => report(1, errors.no_answer(reason))
      BadOperand(mistake) => report(2, errors.bad_operand(mistake))
      BadNewName(mistake) => report(2, errors.bad_new_name(mistake))
      SceneNameTooLong(_) => report(2, errors.scene_name_too_long)
      BadLog(problem) => report(3, errors.bad_log(folder.display(), problem))
      error.Error(e) => report(3, errors.disk_failure(e))
    }
  }

  io.write_stdout(output) catch e { return report(4, errors.lost_output(e)) }

  0
}

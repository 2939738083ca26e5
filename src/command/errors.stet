// The message for each way that a command can fail. Each is whole, apart from the tool's name.
import error
import io
import matching/holds { Line, Name }
import matching/ranges { Range }
import matching/scenes { Refusal }
import storage/log_files { BadLog, files_of }
import ./new_names { BadNewName }
import ./operands { BadOperand }
import ./queries { NoAnswer }
import ./reports { line_range, place }

fn outside_range(take_name: Name, line: Line, range: Range) -> Text {
  "take {take_name}, line {line} is outside the take's range, {line_range(range)}"
}

internal fn refusal(reason: Refusal) -> Text {
  why = match reason {
    :already_logged(slot, hold) =>
      "In {place(slot)} is already {hold.text()}. To change it, use correct"
    :not_logged(slot) => "In {place(slot)} has no entry on that line"
    :outside_range(slot, range) => "In {outside_range(slot.take_name, slot.line, range)}"
    :unknown_take(take_name) => "In take {take_name}, nothing is logged yet. Log an entry first"
    :leaves_entry_outside(shot, line) => {
      "In take {shot.take_name}, line {line} has an entry, "
        + "which would be outside {line_range(shot.range)}"
    }
    :unknown_prop(prop) => "In this scene, nothing is logged for {prop}"
    :holds_clash(slot, hold, other, other_hold) => {
      "In {place(slot)} is {hold.text()}, but {other} is {other_hold.text()}. "
        + "Correct or retract one of them first"
    }
  }

  "nothing was saved. {why}"
}

internal fn no_answer(reason: NoAnswer) -> Text {
  match reason {
    :unknown_scene(scene_name) => "nothing is logged for scene {scene_name}"
    :unknown_take(scene_name, take_name) =>
      "nothing is logged for scene {scene_name}, take {take_name}"
    :outside_range(take_name, line, range) => "in {outside_range(take_name, line, range)}"
    :no_route(takes, lines) => {
      "there's no route from take {takes.a}, line {lines.first} "
        + "to take {takes.b}, line {lines.last}"
    }
  }
}

internal fn bad_operand(mistake: BadOperand) -> Text {
  match mistake {
    :not_a_name(kind) => "a {kind}'s name can't be blank or have control characters"
    :not_a_lone_prop(typed) => "\"{typed}\" should be just a prop, with no ="
    :not_a_last_line(typed) => "\"{typed}\" should be a line from 1, or end"
    :not_an_entry(typed) =>
      "\"{typed}\" should be PROP=left, PROP=right, PROP=both or PROP=on:SURFACE"
    :lines_out_of_order(first, last) =>
      "line {last} is before line {first}. Give the earlier line first"
    :named_twice(prop) => "{prop} is named twice"
    :renamed_to_itself(prop) => "the old and new names are both {prop}"
  }
}

internal fn bad_new_name(mistake: BadNewName) -> Text {
  match mistake {
    :runs_on(operand) => {
      "in \"{operand}\", a surface can't have = or end in a comma. Separate entries with spaces"
    }
    :invisible(kind, code) => {
      "a {kind}'s name can't have the invisible character {code}. "
        + "Type the name again, without pasting"
    }
  }
}

internal const scene_name_too_long =
  "a scene's name is too long for a file name. Use a shorter one, such as its number"

fn both_files(name: Str) -> Text { files_of(name).join(" and ") }

internal fn bad_log(folder: Str, problem: BadLog) -> Text {
  match problem {
    :missing_file(file) =>
      "{file} is missing from {folder}, so copy both of the scene's files again"
    :two_logs(old_name, new_name) => {
      "the scene has two logs in {folder}, so move one out of the folder: "
        + "either {both_files(old_name)}, or {both_files(new_name)}"
    }
    :damaged(name) => {
      "the scene's log in {folder} is damaged, so keep {both_files(name)} somewhere safe, "
        + "and restore a copy of both"
    }
  }
}

internal fn disk_failure(failure: error.Error) -> Text {
  if failure.had_no_effect() { return failure.operator_message() }
  "{failure.operator_message()}. It may have been saved, so run it again"
}

internal fn lost_output(failure: io.Error) -> Text {
  "the command finished, but its output was lost: {failure}"
}

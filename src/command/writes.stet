// The five commands that change a scene. Each reads its operands into a Write, and `save` does the
// rest. The order in which they're read decides which of two mistakes is reported.
import matching/holds { Hold, Line, Name }
import matching/renames { Rename }
import matching/requests { Request }
import matching/scenes { Action, Change, Shot, Slot }
import storage/journal
import ./new_names { adds_no_run_on, brings_in_no_bad_name }
import ./operands { BadOperand }
import ./reports
import ./wording { confirmation_wording }

internal type Write { scene_name: Name, request: Request }
  claim brings_in_no_bad_name(@scene_name, @request)

// Returns the confirmation.
internal fn save(folder: Path, write: Write) -> Text {
  // It's saved all at once, and it's confirmed only after it's saved.
  claim before journal.commit(into, scene_name, request) {
    into == folder and scene_name == write.scene_name and request == write.request
  }

  claim journal.commit.calls.size <= 1
  claim if succeeds {
    any journal.commit returned outcome {
      result == confirmation_wording(write.scene_name, outcome)
    }
  }

  reports.confirmation(write.scene_name, journal.commit(folder, write.scene_name, write.request))
}

spec fn is_at(slot: Slot, typed_take: Str, line: Line) -> Bool {
  Name.read(typed_take) == slot.take_name and slot.line == line
}

fn changes_at(
  take_name: Str,
  line: Line,
  typed: [Text],
  action: fn(Hold) -> Action,
) -> List<Change> {
  known_as = operands.name("take", take_name)
  operands.holds_by_prop(typed).map((prop, hold) => {
    Change { slot: Slot { take_name: known_as, line, prop }, action: action(hold) }
  })
}

fn in_scene(scene: Str, take changes: List<Change>) -> Write {
  proved require every change in changes { adds_no_run_on(change) }

  scene_name = operands.name("scene", scene)
  new_names.check_all_visible(scene_name, changes)
  Write { scene_name, request: :change(changes) }
}

internal fn log(scene: Str, take_name: Str, line: Line, typed: [Text]) -> Write {
  claim if succeeds {
    Name.read(scene) == result.scene_name
      and result.request is :change(changes)
      and changes.size == typed.size
      and every i, change in changes {
        is_at(change.slot, take_name, line)
          and change.action is :log(hold)
          and operands.says(typed[i], change.slot.prop, hold)
      }
  }

  in_scene(scene, changes_at(take_name, line, typed, hold => :log(hold)))
}

internal fn correct(scene: Str, take_name: Str, line: Line, typed: [Text]) -> Write {
  claim if succeeds {
    Name.read(scene) == result.scene_name
      and result.request is :change(changes)
      and changes.size == typed.size
      and every i, change in changes {
        is_at(change.slot, take_name, line)
          and change.action is :correct(hold)
          and operands.says(typed[i], change.slot.prop, hold)
      }
  }

  in_scene(scene, changes_at(take_name, line, typed, hold => :correct(hold)))
}

internal fn retract(scene: Str, take_name: Str, line: Line, prop: Str) -> Write {
  claim if succeeds {
    Name.read(scene) == result.scene_name
      and result.request is :change(changes)
      and changes.size == 1
      and every change in changes {
        is_at(change.slot, take_name, line)
          and change.action is :retract
          and Name.read(prop) == change.slot.prop
      }
  }

  slot = Slot { take_name: operands.name("take", take_name), line, prop: operands.lone_prop(prop) }
  in_scene(scene, [Change { slot, action: :retract }])
}

internal fn rename(scene: Str, typed_old: Str, typed_new: Str) -> Write {
  claim if succeeds {
    Name.read(scene) == result.scene_name
      and result.request is :rename(asked)
      and Name.read(typed_old) == asked.old_prop
      and Name.read(typed_new) == asked.new_prop
  }

  scene_name = operands.name("scene", scene)
  (old_prop, new_prop) = (operands.lone_prop(typed_old), operands.lone_prop(typed_new))
  new_names.check_visible("prop", new_prop)
  if old_prop == new_prop { fail BadOperand.renamed_to_itself(old_prop) }
  Write { scene_name, request: :rename(Rename { old_prop, new_prop }) }
}

internal fn shot(scene: Str, take_name: Str, first: Line, last: Str) -> Write {
  claim if succeeds {
    Name.read(scene) == result.scene_name
      and result.request is :shot(asked)
      and Name.read(take_name) == asked.take_name
      and asked.range.first == first
      and operands.names_line(last, asked.range.last)
  }

  scene_name = operands.name("scene", scene)
  known_as = operands.name("take", take_name)
  range = operands.range(first, operands.last_line(last))
  Write { scene_name, request: :shot(Shot { take_name: known_as, range }) }
}

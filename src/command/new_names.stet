// The rules for a name that a command brings into the record. They aren't rules of Name or Hold,
// since older records break them, and those have to open and be put right. Each check is called
// partway through reading a command, at the point where its mistake is due to be reported.
import matching/holds { Hold, Name }
import matching/requests { Request }
import matching/scenes { Change }

internal type BadNewName = runs_on(operand: Text) | invisible(kind: Text, code: Text)

spec fn hides_nothing(name: Name) -> Bool {
  ["\u{ad}", "\u{200b}", "\u{2060}", "\u{feff}"].all(hidden => not Str(name).contains(hidden))
}

// A correction or a retraction needs an entry that's there, so only a surface can be new in one.
spec fn adds_no_hidden_name(scene_name: Name, change: Change) -> Bool {
  (if change.action is :log(_) {
    hides_nothing(scene_name)
      and hides_nothing(change.slot.take_name)
      and hides_nothing(change.slot.prop)
  }) and if change.action is :log(:on(surface)) | :correct(:on(surface)) { hides_nothing(surface) }
}

// The hold's surface has swallowed the next entry, or the comma before it.
internal spec fn runs_on(hold: Hold) -> Bool {
  hold is :on(surface) and (Str(surface).has('=') or Str(surface).ends_with(","))
}

internal spec fn adds_no_run_on(change: Change) -> Bool {
  if change.action is :log(hold) | :correct(hold) { not runs_on(hold) }
}

// No entry is added on such a surface, or is added or moved under a name that only looks like
// another.
internal spec fn brings_in_no_bad_name(scene_name: Name, request: Request) -> Bool {
  match request {
    :change(changes) => every change in changes {
      adds_no_run_on(change) and adds_no_hidden_name(scene_name, change)
    }
    :rename(rename) => hides_nothing(rename.new_prop)
    :shot(_) => true
  }
}

// A surface's name runs to the end of its operand, so it takes in an entry that follows a comma.
internal fn check_no_run_on(operand: Str, hold: Hold) {
  claim fails == runs_on(hold)

  if hold is :on(surface) and (Str(surface).has('=') or Str(surface).ends_with(",")) {
    fail BadNewName.runs_on(operand)
  }
}

// These come in with pasted text, and make a name that looks just like another.
const invisible_characters: List<(Text, Text)> = [
  ("\u{ad}", "U+00AD"),
  ("\u{200b}", "U+200B"),
  ("\u{2060}", "U+2060"),
  ("\u{feff}", "U+FEFF"),
]

internal fn check_visible(kind: Str, new_name: Name) {
  claim succeeds == hides_nothing(new_name)

  if invisible_characters.first_where(((character, _)) => Str(new_name).contains(character))
      is some((_, code)) {
    fail BadNewName.invisible(kind, code)
  }
}

// Fails if a name that the changes can bring into the record has an invisible character.
internal fn check_all_visible(scene_name: Name, changes: [Change]) {
  claim succeeds == every change in changes { adds_no_hidden_name(scene_name, change) }

  for change in changes {
    if change.action is :log(_) {
      check_visible("scene", scene_name)
      check_visible("take", change.slot.take_name)
      check_visible("prop", change.slot.prop)
    }

    if change.action is :log(:on(surface)) | :correct(:on(surface)) {
      check_visible("surface", surface)
    }
  }
}

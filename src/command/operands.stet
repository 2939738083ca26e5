// Turns what was typed into names, lines and holds.
import matching/holds { Hold, Line, Name, end_of_scene }
import matching/ranges { Range }
import matching/renames { Rename }
import matching/scenes { Change }

internal data BadOperand { message: Text }

// `kind` says what the name is for, such as "take".
internal fn name(kind: Str, typed: Str) -> Name {
  claim if Name.read(typed) is some(spelled) { succeeds and result == spelled } else { fails }

  Name.read(typed)
    else fail BadOperand { message: "a {kind}'s name can't be blank or have control characters" }
}

internal spec fn hides_nothing(name: Name) -> Bool {
  ["\u{ad}", "\u{200b}", "\u{2060}", "\u{feff}"].all(hidden => not Str(name).contains(hidden))
}

// A correction or a retraction needs an entry that's there, so only a surface can be new in one.
internal spec fn adds_no_hidden_name(scene_name: Name, change: Change) -> Bool {
  (if change.action is :log(_) {
    hides_nothing(scene_name)
      and hides_nothing(change.slot.take_name)
      and hides_nothing(change.slot.prop)
  }) and if change.action is :log(:on(surface)) | :correct(:on(surface)) { hides_nothing(surface) }
}

// These come in with pasted text, and make a name that looks just like another.
const invisible_characters: List<(Text, Text)> = [
  ("\u{ad}", "U+00AD"),
  ("\u{200b}", "U+200B"),
  ("\u{2060}", "U+2060"),
  ("\u{feff}", "U+FEFF"),
]

// This is for a name that may be new to the record. It isn't a rule of Name, since older records
// have such names, and they have to be typed to be put right.
fn check_visible(kind: Str, new_name: Name) {
  claim succeeds == hides_nothing(new_name)

  if invisible_characters.first_where(((character, _)) => Str(new_name).contains(character))
      is some((_, code)) {
    fail BadOperand {
      message: "a {kind}'s name can't have the invisible character {code}. "
        + "Type the name again, without pasting",
    }
  }
}

// Fails if a name that the changes can bring into the record has an invisible character.
internal fn check_new_names(scene_name: Name, changes: [Change]) {
  claim succeeds == every change in changes { adds_no_hidden_name(scene_name, change) }

  for change in changes {
    if change.action is :log(_) {
      check_visible("scene", scene_name)
      check_visible("take", change.slot.take_name)
      check_visible("prop", change.slot.prop)
    }

    if change.action is :log(:on(surface)) | :correct(:on(surface)) {
      check_visible("surface", surface)
    }
  }
}

// Reads a prop that's typed without a hold.
internal fn lone_prop(typed: Str) -> Name {
  claim if succeeds { Name.read(typed) == result }

  if typed.has('=') {
    fail BadOperand { message: "\"{typed}\" should be just a prop, with no =" }
  }

  name("prop", typed)
}

internal fn rename(typed_old: Str, typed_new: Str) -> Rename {
  claim if succeeds {
    Name.read(typed_old) == result.old_prop and Name.read(typed_new) == result.new_prop
  }

  (old_prop, new_prop) = (lone_prop(typed_old), lone_prop(typed_new))
  check_visible("prop", new_prop)
  if old_prop == new_prop {
    fail BadOperand { message: "the old and new names are both {old_prop}" }
  }

  Rename { old_prop, new_prop }
}

// The operand is this line's number, or `end` for the highest line.
internal spec fn names_line(operand: Str, line: Line) -> Bool {
  if operand.equals_no_case_ascii("end") { line == end_of_scene } else { operand.to_int() == line }
}

internal fn last_line(typed: Str) -> Line {
  claim if succeeds { names_line(typed, result) }

  if typed.equals_no_case_ascii("end") { return end_of_scene }
  if typed.to_int() is some(number) and Line.of(number) is some(line) { return line }
  fail BadOperand { message: "\"{typed}\" should be a line from 1, or end" }
}

internal fn range(first: Line, last: Line) -> Range {
  claim if first <= last {
    succeeds and result.first == first and result.last == last
  } else {
    fails
  }

  if last < first {
    fail BadOperand { message: "line {last} is before line {first}. Give the earlier line first" }
  }

  Range { first, last }
}

// The operand is PROP=HOLD, for this prop and this hold.
internal spec fn says(operand: Str, prop: Name, hold: Hold) -> Bool {
  (typed_prop, typed_hold) = operand.cut('=')
  Name.read(typed_prop) == prop and typed_hold is some(typed) and Hold.read(typed) == hold
}

// A surface's name runs to the end of its operand, so it takes in an entry that follows a comma.
// This isn't a rule of Hold or Name, since older records have such surfaces and have to open.
fn runs_on(hold: Hold) -> Bool {
  hold is :on(surface) and (Str(surface).has('=') or Str(surface).ends_with(","))
}

// Reads operands such as `cup=left`, which have to name different props.
internal fn holds_by_prop(operands: [Text]) -> Map<Name, Hold> {
  claim if succeeds {
    result.size == operands.size
      and every i, each in result.entry_list() { says(operands[i], each.key, each.value) }
  }

  var found = Map<Name, Hold>()
  for at, operand in operands {
    invariant found.size == at
    invariant every i, each in found.entry_list() { says(operands[i], each.key, each.value) }

    (typed_prop, typed_hold) = operand.cut('=')
    hold = Hold.read(typed_hold else "") else fail BadOperand {
      message: "\"{operand}\" should be PROP=left, PROP=right, PROP=both or PROP=on:SURFACE",
    }

    if runs_on(hold) {
      fail BadOperand {
        message: "in \"{operand}\", a surface can't have = or end in a comma. "
          + "Separate entries with spaces",
      }
    }

    prop = name("prop", typed_prop)
    if found.has(prop) { fail BadOperand { message: "{prop} is named twice" } }
    found[prop] = hold
  }

  found
}

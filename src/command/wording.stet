// What the reports have to say, for their claims. None of this is built, and it calls none of the
// code that it judges.
import matching/holds { Hold, Name, end_of_scene }
import matching/ranges { whole_scene }
import matching/renames { MovedEntry, Rename, Renaming }
import matching/requests { Outcome }
import matching/routes { Cut, NotedCut }
import matching/scenes { Change, Scene, Shot, Slot }
import matching/spans { Note, Positions, Span, Takes }

internal spec fn hold_wording(hold: Hold?) -> [u8] {
  match hold {
    none => "not logged"
    some(:left) => "left"
    some(:right) => "right"
    some(:both) => "both"
    some(:on(surface)) => "on:" + Str(surface)
  }
}

// A prop that's in two places is never shown as being in the same one.
pub proof fn places_are_told_apart(one: Hold?, other: Hold?) {
  claim if hold_wording(one) == hold_wording(other) { one == other }
}

internal spec fn lines_wording(first: Int, last: Int) -> [u8] {
  if last == first { return signed_decimal(first) }
  signed_decimal(first) + "-" + if last == end_of_scene { "end" } else { signed_decimal(last) }
}

internal spec fn difference_wording(each: Positions) -> [u8] {
  Str(each.prop) + " (" + hold_wording(each.in_a) + " / " + hold_wording(each.in_b) + ")"
}

internal spec fn take_wording(take_name: Name) -> [u8] { "take " + Str(take_name) }

// The row has the span's lines, and says that they match, or has all of their differences, or names
// the takes that lack them.
internal spec fn is_row_for(cells: [Text], span: Span) -> Bool {
  cells.size > 0
    and cells[0] == lines_wording(span.lines.first, span.lines.last)
    and match span.verdict {
      :matching => cells.size == 2 and cells[1] == "match"
      :differing(differences) => cells.size == 3
        and cells[1] == "differ"
        and cells[2] == differences.map(each => difference_wording(each)).join(", ")
      :unshot(names) => cells.size == 3
        and cells[1] == "unshot"
        and cells[2] == names.map(each => take_wording(each)).join(", ")
    }
}

internal spec fn note_wording(note: Note) -> [u8] {
  start = "note: " + Str(note.prop) + " is not logged in either take"
  match note.first_line {
    some(line) => start + " before line " + signed_decimal(line) + "\n"
    none => start + "\n"
  }
}

// The scene has this entry, in the take that was asked for, if one was.
internal spec fn is_listed(scene: Scene, only_take: Name?, slot: Slot, hold: Hold) -> Bool {
  scene.logged_at(slot) == hold and (only_take is none or only_take == slot.take_name)
}

// These are all such entries, and no others.
internal spec fn are_entries_of(found: [(Slot, Hold)], scene: Scene, only_take: Name?) -> Bool {
  (every each in found { is_listed(scene, only_take, each.0, each.1) }) and every slot: Slot {
    if scene.logged_at(slot) is some(hold) and is_listed(scene, only_take, slot, hold) {
      found.has((slot, hold))
    }
  }
}

// These are the ranges of the takes that have both a range and a listed entry, and no others.
internal spec fn are_shots_of(found: [Shot], scene: Scene, only_take: Name?) -> Bool {
  (every shot in found { shot.range == scene.range_of(shot.take_name) }) and every name: Name {
    found.any(shot => shot.take_name == name)
      == (scene.has_take(name)
        and (only_take is none or only_take == name)
        and scene.range_of(name) != whole_scene)
  }
}

internal spec fn is_entry_row(cells: [Text], slot: Slot, hold: Hold) -> Bool {
  cells.size == 4
    and cells[0] == Str(slot.take_name)
    and cells[1] == signed_decimal(slot.line)
    and cells[2] == Str(slot.prop)
    and cells[3] == hold_wording(hold)
}

internal spec fn change_wording(scene_name: Name, change: Change) -> [u8] {
  slot = change.slot
  place = "scene "
    + Str(scene_name)
    + ", take "
    + Str(slot.take_name)
    + ", line "
    + signed_decimal(slot.line)
    + ": "
    + Str(slot.prop)
  match change.action {
    :log(hold) => "logged " + place + "=" + hold_wording(hold) + "\n"
    :correct(hold) => "corrected " + place + "=" + hold_wording(hold) + "\n"
    :retract => "retracted " + place + "\n"
  }
}

internal spec fn shot_wording(scene_name: Name, shot: Shot) -> [u8] {
  "shot scene "
    + Str(scene_name)
    + ", take "
    + Str(shot.take_name)
    + ": "
    + lines_wording(shot.range.first, shot.range.last)
    + "\n"
}

internal spec fn rename_wording(scene_name: Name, renaming: Renaming) -> [u8] {
  "renamed scene "
    + Str(scene_name)
    + ": "
    + Str(renaming.rename.old_prop)
    + " to "
    + Str(renaming.rename.new_prop)
    + ", "
    + signed_decimal(renaming.moved.size)
    + if renaming.moved.size == 1 { " entry\n" } else { " entries\n" }
}

internal spec fn moved_entry_wording(rename: Rename, entry: MovedEntry) -> [u8] {
  start = "note: "
    + take_wording(entry.slot.take_name)
    + ", line "
    + signed_decimal(entry.slot.line)
    + " was "
    + Str(entry.slot.prop)
    + "="
    + hold_wording(entry.hold)
  match entry.new_props_hold {
    some(hold) => start + " and " + Str(rename.new_prop) + "=" + hold_wording(hold) + "\n"
    none => start + "\n"
  }
}

internal spec fn merge_wording(renaming: Renaming) -> [u8] {
  if not renaming.is_merge { return "" }
  "note: "
    + Str(renaming.rename.new_prop)
    + " was already tracked, so the two are now one prop\n"
    + renaming.moved.map(entry => moved_entry_wording(renaming.rename, entry)).join("")
}

internal spec fn confirmation_wording(scene_name: Name, outcome: Outcome) -> [u8] {
  match outcome {
    :changed(changes) => changes.map(change => change_wording(scene_name, change)).join("")
    :shot(shot) => shot_wording(scene_name, shot)
    :renamed(renaming) => rename_wording(scene_name, renaming) + merge_wording(renaming)
  }
}

internal spec fn direction_wording(takes: Takes) -> [u8] {
  take_wording(takes.a) + " to " + take_wording(takes.b)
}

internal spec fn is_cut_row(cells: [Text], cut: Cut) -> Bool {
  cells.size == 2
    and cells[0] == lines_wording(cut.lines.first, cut.lines.last)
    and cells[1] == direction_wording(cut.takes)
}

internal spec fn cut_note_wording(prop: Name, takes: Takes) -> [u8] {
  "note: " + Str(prop) + " is not checked from " + direction_wording(takes) + "\n"
}

internal spec fn cut_notes_wording(noted: NotedCut) -> [u8] {
  noted.left_out.map(prop => cut_note_wording(prop, noted.cut.takes)).join("")
}

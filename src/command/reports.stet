// The words that a command prints when it succeeds.
import unicode
import matching/holds { Hold, Line, Name, end_of_scene }
import matching/ranges { Range, whole_scene }
import matching/renames { MovedEntry, Rename, Renaming }
import matching/requests { Outcome }
import matching/routes { Cut, NotedCut }
import matching/scenes { Action, Change, Scene, Shot, Slot }
import matching/spans { Comparison, Note, Positions, Span, Takes }
import ./wording {
  are_entries_of, are_shots_of, change_wording, confirmation_wording, cut_note_wording,
  cut_notes_wording, difference_wording, direction_wording, is_cut_row, is_entry_row, is_row_for,
  lines_wording, merge_wording, moved_entry_wording, note_wording, rename_wording, shot_wording,
  take_wording,
}

internal fn place(slot: Slot) -> Text { "take {slot.take_name}, line {slot.line}: {slot.prop}" }

fn change_confirmation(scene_name: Name, change: Change) -> Text {
  claim result == change_wording(scene_name, change)

  where_it_is = "scene {scene_name}, {place(change.slot)}"
  match change.action {
    :log(hold) => "logged {where_it_is}={hold.text()}\n"
    :correct(hold) => "corrected {where_it_is}={hold.text()}\n"
    :retract => "retracted {where_it_is}\n"
  }
}

fn shot_confirmation(scene_name: Name, shot: Shot) -> Text {
  claim result == shot_wording(scene_name, shot)

  "shot scene {scene_name}, take {shot.take_name}: {line_range(shot.range)}\n"
}

fn rename_confirmation(scene_name: Name, renaming: Renaming) -> Text {
  claim result == rename_wording(scene_name, renaming)

  (rename, count) = (renaming.rename, renaming.moved.size)
  noun = if count == 1 { "entry" } else { "entries" }
  "renamed scene {scene_name}: {rename.old_prop} to {rename.new_prop}, {count} {noun}\n"
}

fn moved_entry_note(rename: Rename, entry: MovedEntry) -> Text {
  claim result == moved_entry_wording(rename, entry)

  MovedEntry { slot, hold, new_props_hold } = entry
  beside = if new_props_hold is some(other) { " and {rename.new_prop}={other.text()}" } else { "" }
  "note: take {slot.take_name}, line {slot.line} was {slot.prop}={hold.text()}{beside}\n"
}

fn merge_notes(renaming: Renaming) -> Text {
  claim result == merge_wording(renaming)

  if not renaming.is_merge { return "" }
  "note: {renaming.rename.new_prop} was already tracked, so the two are now one prop\n"
    + renaming.moved.map(entry => moved_entry_note(renaming.rename, entry)).join("")
}

// What a command prints once its change is saved.
internal fn confirmation(scene_name: Name, outcome: Outcome) -> Text {
  claim result == confirmation_wording(scene_name, outcome)

  match outcome {
    :changed(changes) => changes.map(change => change_confirmation(scene_name, change)).join("")
    :shot(shot) => shot_confirmation(scene_name, shot)
    :renamed(renaming) => rename_confirmation(scene_name, renaming) + merge_notes(renaming)
  }
}

// Gives each entry a row, under a heading.
fn entries(scene: Scene, only_take: Name?) -> Text {
  claim any Scene.entries(from, wanted, _) returned found {
    identical(from, scene)
      and wanted == only_take
      and are_entries_of(found, scene, only_take)
      and any unicode.format_table(rows, _) returned laid_out {
        result == laid_out
          and rows.size == found.size + 1
          and every i, entry in found { is_entry_row(rows[i + 1], entry.0, entry.1) }
      }
  }

  found = scene.entries(only_take)
  var rows: List<List<Text>> = [["take", "line", "prop", "hold"]]
  for at, (slot, hold) in found {
    invariant rows.size == at + 1
    invariant every i in 0..at { is_entry_row(rows[i + 1], found[i].0, found[i].1) }

    rows.push(["{slot.take_name}", "{slot.line}", "{slot.prop}", hold.text()])
  }

  unicode.format_table(rows, [])
}

// Returns the ranges of the takes that `entries` lists, in its order.
fn listed_shots(scene: Scene, only_take: Name?) -> List<Shot> {
  claim are_shots_of(result, scene, only_take)

  scene.take_names()
    .filter(take_name => only_take is none or only_take == take_name)
    .map(take_name => Shot { take_name, range: scene.range_of(take_name) })
    .filter(shot => shot.range != whole_scene)
}

// Lists the entries, and then confirms the range of each of their takes that has one.
internal fn listing(scene_name: Name, scene: Scene, only_take: Name?) -> Text {
  claim result
    == entries(scene, only_take)
      + listed_shots(scene, only_take).map(shot => shot_wording(scene_name, shot)).join("")

  entries(scene, only_take)
    + listed_shots(scene, only_take).map(shot => shot_confirmation(scene_name, shot)).join("")
}

internal fn line_range(range: Range) -> Text {
  claim result == lines_wording(range.first, range.last)

  Range { first, last } = range
  if first == last { return "{first}" }
  if last == end_of_scene { "{first}-end" } else { "{first}-{last}" }
}

fn position(hold: Hold?) -> Text { hold?.text() else "not logged" }

fn difference(each: Positions) -> Text {
  claim result == difference_wording(each)

  "{each.prop} ({position(each.in_a)} / {position(each.in_b)})"
}

fn take_label(take_name: Name) -> Text {
  claim result == take_wording(take_name)

  "take {take_name}"
}

fn row(span: Span) -> List<Text> {
  claim is_row_for(result, span)

  // The editor is never told to cut where a prop differs, or on a line that wasn't shot.
  claim result.has("match") == (span.verdict is :matching)

  lines = line_range(span.lines)
  match span.verdict {
    :matching => [lines, "match"]
    :differing(differences) => [lines, "differ", differences.map(difference).join(", ")]
    :unshot(names) => [lines, "unshot", names.map(take_label).join(", ")]
  }
}

fn note_line(note: Note) -> Text {
  claim result == note_wording(note)

  until = if note.first_line is some(line) { " before line {line}" } else { "" }
  "note: {note.prop} is not logged in either take{until}\n"
}

// Gives each span a row. The notes follow the table, so that they don't widen its columns.
internal fn comparison(found: Comparison) -> Text {
  claim any unicode.format_table(rows, _) returned laid_out {
    result == laid_out + found.notes.map(note => note_wording(note)).join("")
      and rows.size == found.spans.size
      and every i, span in found.spans { is_row_for(rows[i], span) }
  }

  unicode.format_table(found.spans.map(row), []) + found.notes.map(note_line).join("")
}

fn direction(takes: Takes) -> Text {
  claim result == direction_wording(takes)

  "take {takes.a} to take {takes.b}"
}

fn cut_row(cut: Cut) -> List<Text> {
  claim is_cut_row(result, cut)

  [line_range(cut.lines), direction(cut.takes)]
}

fn cut_note(prop: Name, takes: Takes) -> Text {
  claim result == cut_note_wording(prop, takes)

  "note: {prop} is not checked from {direction(takes)}\n"
}

fn cut_notes(noted: NotedCut) -> Text {
  claim result == cut_notes_wording(noted)

  noted.left_out.map(prop => cut_note(prop, noted.cut.takes)).join("")
}

// Gives each cut a row. The notes of all of them follow the table.
internal fn route(found: [NotedCut]) -> Text {
  claim if found.is_empty() {
    result == "no cut is needed\n"
  } else {
    any unicode.format_table(rows, _) returned laid_out {
      result == laid_out + found.map(noted => cut_notes_wording(noted)).join("")
        and rows.size == found.size
        and every i, noted in found { is_cut_row(rows[i], noted.cut) }
    }
  }

  if found.is_empty() { return "no cut is needed\n" }
  unicode.format_table(found.map(noted => cut_row(noted.cut)), []) + found.map(cut_notes).join("")
}

// A slow, plain version of the whole tool, for main.tests. It's written from SPEC.md and NOTES.md,
// and uses none of the real code. Names are given to it as they're printed.

pub type Verb = log | correct | retract

// A command that writes. `holds` has a prop and its hold for each operand, and a retraction has one
// operand, whose hold is ignored.
pub data Edit { verb: Verb, scene: Text, take_name: Text, line: Int, holds: List<(Text, Text)> }

pub data Entry { scene: Text, take_name: Text, line: Int, prop: Text, hold: Text }

// A take's range. It runs to the end if `last` is none.
pub data Coverage { first: Int, last: Int? }

const everything = Coverage { first: 1, last: none }

fn Coverage.covers(self, line: Int) -> Bool { line >= @first and line <= (@last else line) }

fn Coverage.text(self) -> Text {
  last = @last else return "{@first}-end"
  if last == @first { "{last}" } else { "{@first}-{last}" }
}

pub data Model {
  entries: List<Entry> = [],
  ranges: Map<(Text, Text), Coverage> = Map(),  // by scene and take
}

fn Model.range(self, scene: Text, take_name: Text) -> Coverage {
  @ranges.get((scene, take_name)) else everything
}

fn Entry.is_named_by(self, command: Edit, prop: Str) -> Bool {
  @scene == command.scene
    and @take_name == command.take_name
    and @line == command.line
    and @prop == prop
}

fn Model.accepts(self, command: Edit) -> Bool {
  @range(command.scene, command.take_name).covers(command.line)
    and command.holds.all(((prop, hold)) => {
      had = @entries.first_where(entry => entry.is_named_by(command, prop))
      if command.verb is :log { had is none or had?.hold == hold } else { had is not none }
    })
}

// Returns the lines that confirm the command, or none if it's refused.
pub fn Model.write(edit self, command: Edit) -> List<Text>? {
  if not @accepts(command) { return none }

  Edit { verb, scene, take_name, line, holds } = command
  var confirmations = List<Text>()
  for (prop, hold) in holds {
    @entries.retain(entry => not entry.is_named_by(command, prop))
    if verb is not :retract { @entries.push(Entry { scene, take_name, line, prop, hold }) }

    place = "scene {scene}, take {take_name}, line {line}: {prop}"
    confirmations.push(match verb {
      :log => "logged {place}={hold}"
      :correct => "corrected {place}={hold}"
      :retract => "retracted {place}"
    })
  }

  confirmations
}

// Returns the line that confirms `shot`, or none if it's refused.
pub fn Model.shoot(edit self, scene: Text, take_name: Text, range: Coverage) -> List<Text>? {
  logged = @entries.filter(entry => entry.scene == scene and entry.take_name == take_name)
  if logged.is_empty() and not @ranges.has((scene, take_name)) { return none }
  if logged.any(entry => not range.covers(entry.line)) { return none }

  @ranges[(scene, take_name)] = range
  @ranges.retain((_, kept) => kept != everything)
  ["shot scene {scene}, take {take_name}: {range.text()}"]
}

fn in_listed_order(entries: [Entry]) -> List<Entry> {
  entries.sorted_by(
    entry => (entry.take_name.size, entry.take_name[..], entry.line, entry.prop[..])
  )
}

// Returns what a rename notes, given the entries from before it.
fn merge_notes(in_scene: [Entry], from: Text, to: Text) -> List<Text> {
  if in_scene.all(entry => entry.prop != to) { return [] }

  var notes: List<Text> = ["note: {to} was already tracked, so the two are now one prop"]
  for entry in in_listed_order(in_scene.filter(entry => entry.prop == from)) {
    var note = "note: take {entry.take_name}, line {entry.line} was {from}={entry.hold}"
    for other in in_scene {
      if (other.take_name, other.line, other.prop) == (entry.take_name, entry.line, to) {
        note.add(" and {to}={other.hold}")
      }
    }

    notes.push(note)
  }

  notes
}

// Returns the line that confirms `rename` and its notes, or none if it's refused.
pub fn Model.rename(edit self, scene: Text, from: Text, to: Text) -> List<Text>? {
  count = @entries.count(entry => entry.scene == scene and entry.prop == from)
  if count == 0 { return none }

  var renamed = List<Entry>()
  for entry in @entries {
    is_renamed = entry.scene == scene and entry.prop == from
    renamed.push_unique(if is_renamed { Entry { ..entry, prop: to } } else { entry })
  }

  // No prop can be in two places on one line.
  places = Set.of(renamed.map(entry => (entry.scene, entry.take_name, entry.line, entry.prop)))
  if places.size < renamed.size { return none }

  notes = merge_notes(@in_scene(scene), from, to)
  @entries = renamed
  ["renamed scene {scene}: {from} to {to}, {count.with_noun("entry", "entries")}"] + notes
}

// Returns the rows of `show`, with one space between cells, or none if there's nothing to show.
pub fn Model.show(self, scene: Str, only_take: Str?) -> List<Text>? {
  found = in_listed_order(
    @in_scene(scene).filter(entry => only_take is none or only_take == entry.take_name)
  )
  if found.is_empty() { return none }

  var rows: List<Text> = ["take line prop hold"]
  for entry in found {
    rows.push("{entry.take_name} {entry.line} {entry.prop} {entry.hold}")
  }

  for entry in found {
    range = @ranges.get((entry.scene, entry.take_name)) else continue
    rows.push_unique("shot scene {scene}, take {entry.take_name}: {range.text()}")
  }

  rows
}

fn position(in_scene: [Entry], take_name: Str, prop: Str, line: Int) -> Text {
  earlier = in_scene.filter(e => e.take_name == take_name and e.prop == prop and e.line <= line)
  earlier.max_by(entry => entry.line)?.hold else "not logged"
}

fn tracked(in_scene: [Entry]) -> List<Text> {
  Set.of(in_scene.map(entry => entry.prop)).keys().sorted()
}

fn is_left_out(in_scene: [Entry], a: Str, b: Str, prop: Str, line: Int) -> Bool {
  so_far = in_scene.filter(e => (e.take_name == a or e.take_name == b) and e.line <= line)
  not so_far.is_empty() and so_far.all(entry => entry.prop != prop)
}

fn Model.lacking(self, scene: Str, a: Str, b: Str, line: Int) -> List<Text> {
  var found = List<Text>()
  for take_name in [a, b] {
    if not @range(scene, take_name).covers(line) { found.push_unique("take {take_name}") }
  }

  found
}

fn Model.in_scene(self, scene: Str) -> List<Entry> {
  @entries.filter(entry => entry.scene == scene)
}

fn Model.verdict(self, scene: Str, a: Str, b: Str, line: Int) -> Text {
  lacking = @lacking(scene, a, b, line)
  if not lacking.is_empty() { return "unshot {lacking.join(", ")}" }

  in_scene = @in_scene(scene)
  var differences = List<Text>()
  for prop in tracked(in_scene) {
    if is_left_out(in_scene, a, b, prop, line) { continue }
    (in_a, in_b) = (position(in_scene, a, prop, line), position(in_scene, b, prop, line))
    if in_a != in_b or in_a == "not logged" { differences.push("{prop} ({in_a} / {in_b})") }
  }

  if differences.is_empty() { "match" } else { "differ {differences.join(", ")}" }
}

fn Model.notes(self, scene: Str, a: Str, b: Str, last_line: Int) -> List<Text> {
  in_scene = @in_scene(scene)
  var found = List<Text>()
  for prop in tracked(in_scene) {
    var left_out_on = List<Int>()
    for line in 1..=last_line {
      if is_left_out(in_scene, a, b, prop, line) { left_out_on.push(line) }
    }

    if left_out_on.all(line => not @lacking(scene, a, b, line).is_empty()) { continue }
    latest = left_out_on.last() else continue
    until = if latest == last_line { "" } else { " before line {latest + 1}" }
    found.push("note: {prop} is not logged in either take{until}")
  }

  found
}

// Returns the rows and notes of `compare`, as `show` does, or none if either take has no entries.
pub fn Model.compare(self, scene: Str, a: Str, b: Str) -> List<Text>? {
  if @show(scene, a) is none or @show(scene, b) is none { return none }

  // Nothing changes after this line.
  bounds = @ranges.map((_, range) => range.last else range.first)
  last_line = 1 + try (@entries.map(entry => entry.line) + bounds).max()
  var rows = List<Text>(), first = 1, said = @verdict(scene, a, b, 1)
  for line in 2..=last_line {
    now = @verdict(scene, a, b, line)
    if now == said { continue }
    rows.push(if first == line - 1 { "{first} {said}" } else { "{first}-{line - 1} {said}" })
    (first, said) = (line, now)
  }

  rows.push("{first}-end {said}")
  rows + @notes(scene, a, b, last_line)
}

data Row { from: Text, to: Text, first: Int, last: Int }

// Returns every route with exactly this many cuts, trying each take and each line for each cut.
fn Model.routes(
  self,
  scene: Str,
  whole: Row,
  from: Text,
  line: Int,
  count: Int,
) -> List<List<Row>> {
  if count == 0 {
    return if from == whole.to { [[]] } else { [] }
  }

  var found = List<List<Row>>()
  for to in Set.of(@in_scene(scene).map(entry => entry.take_name)) {
    if to == from { continue }
    for cut_at in line..=whole.last {
      if @verdict(scene, from, to, cut_at) != "match" { continue }

      // A later line of the same span would give the same row, and leave no more routes.
      if cut_at > line and @verdict(scene, from, to, cut_at - 1) == "match" { continue }
      var first = cut_at, last = cut_at
      while first > whole.first and @verdict(scene, from, to, first - 1) == "match" { first -= 1 }
      while last < whole.last and @verdict(scene, from, to, last + 1) == "match" { last += 1 }
      for rest in @routes(scene, whole, to, cut_at, count - 1) {
        found.push([Row { from, to, first, last }] + rest)
      }
    }
  }

  found
}

// Returns the rows and notes of `route`, as `show` does, or none if it has no answer.
pub fn Model.route(self, scene: Str, a: Text, first: Int, b: Text, last: Int) -> List<Text>? {
  if @show(scene, a) is none or @show(scene, b) is none { return none }
  if not @range(scene, a).covers(first) or not @range(scene, b).covers(last) { return none }
  if a == b { return ["no cut is needed"] }

  in_scene = @in_scene(scene)
  for count in 1..Set.of(in_scene.map(entry => entry.take_name)).size {
    found = @routes(scene, Row { from: a, to: b, first, last }, a, first, count)
    best = found.min_by(rows => rows.map(row => (row.first, row.to.size, row.to))) else continue
    var rows = List<Text>(), notes = List<Text>()
    for row in best {
      direction = "take {row.from} to take {row.to}"
      rows.push("{Coverage { first: row.first, last: row.last }.text()} {direction}")
      for prop in tracked(in_scene) {
        for line in row.first..=row.last {
          if is_left_out(in_scene, row.from, row.to, prop, line) {
            notes.push_unique("note: {prop} is not checked from {direction}")
          }
        }
      }
    }

    return rows + notes
  }

  none
}

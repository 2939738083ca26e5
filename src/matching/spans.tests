import ./samples { scene_of }
import ./scenes { Action, Change, Shot }

const one_and_two = Takes { a: "1", b: "2" }

fn matching(scene: Scene) -> List<(Int, Int)> {
  compare(scene, one_and_two).spans
    .filter(span => span.verdict is :matching)
    .map(span => (Int(span.lines.first), Int(span.lines.last)))
}

test "a span carries on where both takes move a prop on the same line" {
  scene = scene_of([
    ("1", 1, "cup", :left),
    ("1", 4, "cup", :right),
    ("1", 8, "cup", :both),
    ("2", 1, "cup", :left),
    ("2", 4, "cup", :right),
    ("2", 9, "cup", :both),
  ])

  expect matching(scene) == [(1, 7), (9, end_of_scene)]
  expect compare(scene, one_and_two).spans[1].verdict
    == :differing([Positions { prop: "cup", in_a: :both, in_b: :right }])
}

test "different surfaces don't match" {
  expect matching(scene_of([("1", 1, "cup", :on("bar")), ("2", 1, "cup", :on("sill"))])) == []
}

test "a prop that just one take has logged doesn't match" {
  expect matching(scene_of([("1", 3, "cup", :left), ("2", 5, "cup", :left)])) == [(5, end_of_scene)]
}

test "a prop that's only in another take is left out, with a note" {
  scene = scene_of([("1", 1, "cup", :left), ("2", 1, "cup", :left), ("3", 1, "hat", :left)])
  expect matching(scene) == [(1, end_of_scene)]
  expect compare(scene, one_and_two).notes == [Note { prop: "hat", first_line: none }]
}

test "a note has the first line that either take still has an entry on" {
  (early, late): (Name, Name) = each(("1", "2"), ("2", "1"))
  var scene = scene_of([
    (early, 1, "cup", :left),
    (early, 4, "hat", :left),
    (late, end_of_scene, "hat", :left),
  ])
  expect compare(scene, one_and_two).notes == [Note { prop: "hat", first_line: 4 }]

  scene.apply(Change { slot: Slot { take_name: early, line: 4, prop: "hat" }, action: :retract })
  expect compare(scene, one_and_two).notes == [Note { prop: "hat", first_line: end_of_scene }]
}

test "an entry can be on the highest line" {
  scene =
    scene_of([("1", 1, "cup", :left), ("2", 1, "cup", :left), ("2", end_of_scene, "cup", :both)])
  expect matching(scene) == [(1, end_of_scene - 1)]
}

fn shoot(edit scene: Scene, take_name: Name, first: Line, last: Line) {
  scene.set_range(Shot { take_name, range: Range { first, last } })
}

fn verdicts(scene: Scene, a: Name, b: Name) -> List<(Int, Verdict)> {
  compare(scene, Takes { a, b }).spans.map(span => (Int(span.lines.first), span.verdict))
}

test "lines outside a range are unshot, and share a span while the same takes lack them" {
  var scene = scene_of([("1", 2, "cup", :left), ("2", 4, "cup", :left), ("2", 8, "cup", :both)])
  shoot(edit scene, "1", 2, 6)
  shoot(edit scene, "2", 4, 9)
  expect verdicts(scene, "2", "1") == [
    (1, :unshot(["2", "1"])),
    (2, :unshot(["2"])),
    (4, :matching),
    (7, :unshot(["1"])),
    (10, :unshot(["2", "1"])),
  ]

  expect verdicts(scene, "1", "1") == [(1, :unshot(["1"])), (2, :matching), (7, :unshot(["1"]))]
}

test "a prop has a note only if it's left out on a line that both takes cover" {
  var scene = scene_of([
    ("1", 1, "cup", :left),
    ("1", 5, "hat", :left),
    ("1", 6, "key", :left),
    ("2", 9, "mug", :left),
  ])
  shoot(edit scene, "1", 1, 6)
  shoot(edit scene, "2", 5, 9)
  expect compare(scene, one_and_two).notes
    == [Note { prop: "key", first_line: 6 }, Note { prop: "mug", first_line: 9 }]

  shoot(edit scene, "2", 7, 9)
  expect compare(scene, one_and_two).notes == []
}

// With so few choices, the takes often agree.
table FewTakes | text: Name {
  one          | "1"
  two          | "2"
}

table FewProps | text: Name {
  cup          | "cup"
  key          | "key"
}

table FewHolds | hold: Hold {
  left         | :left
  bar          | :on("bar")
}

type EarlyLine = Int where 1 <= it <= 6
data Logged { take_name: FewTakes, line: EarlyLine, prop: FewProps, hold: FewHolds }

// Walks back from the line to the latest entry. A later entry on one line replaces an earlier one.
fn model_hold(log: [Logged], take_name: FewTakes, prop: FewProps, line: Int) -> Hold? {
  for earlier in reverse 1..=line {
    found = log.last_where(e => e.take_name == take_name and e.prop == prop and e.line == earlier)
    if found is some(entry) { return entry.hold.hold }
  }

  none
}

fn scene_from(log: [Logged]) -> Scene {
  scene_of(log.map(e => (e.take_name.text, Line(e.line), e.prop.text, e.hold.hold)))
}

test "an entry can't change which lines match in other takes, or before its own line" (
  log: List<Logged>,
  line: EarlyLine,
  hold: FewHolds,
) {
  (take_name, prop): (Name, Name) = (each("1", "2", "3"), each("cup", "hat"))
  before = scene_from(log)
  if not before.has_take("1") or not before.has_take("2") { return }

  var after = copy before
  after.apply(Change { slot: Slot { take_name, line, prop }, action: :log(hold.hold) })
  for each_line in 1..=7 {
    if take_name != "3" and each_line >= line { continue }
    expect matching(after).any(((first, last)) => first <= each_line <= last)
      == matching(before).any(((first, last)) => first <= each_line <= last)
  }
}

test "the spans agree with a line-by-line model" (log: List<Logged>) {
  var expected = List<Span>()
  for line in 1..=6 {
    is_too_early = log.all(entry => entry.line > line)
    var differences = List<Positions>()
    for prop in FewProps.all {
      in_a = model_hold(log, :one, prop, line)
      in_b = model_hold(log, :two, prop, line)
      if log.any(entry => entry.prop == prop) and (is_too_early or in_a != in_b) {
        differences.push(Positions { prop: prop.text, in_a, in_b })
      }
    }

    verdict: Verdict = if differences.is_empty() { :matching } else { :differing(differences) }
    if expected.last()?.verdict == verdict { continue }
    if edit expected.last() is some(previous) { previous.lines.last = line - 1 }
    expected.push(Span { lines: Range { first: line, last: end_of_scene }, verdict })
  }

  expect compare(scene_from(log), one_and_two).spans == expected
}

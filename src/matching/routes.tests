import random
import ./holds { Hold }
import ./samples { draw_range, draw_scene, last_drawn_line, take_names }
import ./scenes { Change, Slot }

// Each take has the cup on these surfaces, one for each line. A space logs nothing.
fn cup_scene(takes: [(Name, Text)]) -> Scene {
  var scene = Scene.new()
  for (take_name, surfaces) in takes {
    for at, letter in surfaces.char_list() {
      surface = Name.read("{letter}") else continue
      slot = Slot { take_name, line: at + 1, prop: "cup" }
      scene.apply(Change { slot, action: :log(:on(surface)) })
    }
  }

  scene
}

fn route(scene: Scene, a: Name, first: Line, b: Name, last: Line) -> Text? {
  cuts = try find(scene, Takes { a, b }, Range { first, last })
  cuts.map(cut => "{cut.lines.first}-{cut.lines.last} to {cut.takes.b}").join(", ")
}

test "a late cut is better than two early ones, until it's too late" {
  scene = cup_scene([("1", "aaaaab"), ("2", " abbbb"), ("3", "  bbbb")])
  expect route(scene, "1", 1, "3", 9) == "6-9 to 3"
  expect route(scene, "1", 1, "3", 5) == "2-2 to 2, 3-5 to 3"
  expect route(scene, "1", 3, "3", 5) is none
}

test "a route never goes back to an earlier line" {
  scene = cup_scene([("1", "xxbb"), ("2", "aabb"), ("3", "aayy")])
  expect route(scene, "1", 1, "3", 4) is none
  expect route(scene, "3", 1, "1", 4) == "1-2 to 2, 3-4 to 1"
}

test "a tie goes to the earlier start, and then to the take that's listed first" {
  scene = cup_scene([("1", "aaaxx"), ("10", "aaabb"), ("9", " aabb"), ("2", "    b")])
  expect route(scene, "1", 1, "2", 5) == "1-3 to 10, 5-5 to 2"
  expect route(scene, "1", 2, "2", 5) == "2-3 to 9, 5-5 to 2"
}

test "the earliest cut is passed over if it leads nowhere" {
  scene = cup_scene([("1", "aaxx"), ("2", "ayyy"), ("3", " abb"), ("4", "   b")])
  expect route(scene, "1", 1, "4", 4) == "2-2 to 3, 4-4 to 4"
}

// Every matching row of `compare`, trimmed to the lines.
fn possible_cuts(scene: Scene, lines: Range) -> List<Cut> {
  var found = List<Cut>()
  for a in take_names {
    for b in take_names {
      if a == b or not scene.has_take(a) { continue }
      for span in spans.compare(scene, Takes { a, b }).spans {
        trimmed = span.lines.overlap(lines) else continue
        if span.verdict is :matching { found.push(Cut { takes: Takes { a, b }, lines: trimmed }) }
      }
    }
  }

  found
}

// Every route that visits no take twice, and has some choice of lines that's in order.
fn every_route(cuts: [Cut], visited: List<Name>, line: Line, goal: Name) -> List<List<Cut>> {
  if visited.has(goal) { return [[]] }

  var found = List<List<Cut>>()
  for cut in cuts {
    if visited.last() != cut.takes.a or visited.has(cut.takes.b) or cut.lines.last < line {
      continue
    }

    for rest in every_route(cuts, visited + [cut.takes.b], max(line, cut.lines.first), goal) {
      found.push([cut] + rest)
    }
  }

  found
}

fn check_drawn_scene(edit rng: random.Rng) {
  scene = draw_scene(edit rng)
  lines = if rng.below(2) == 0 {
    ranges.whole_scene
  } else {
    draw_range(edit rng, 1, last_drawn_line)
  }

  cuts = possible_cuts(scene, lines)
  for a in take_names {
    for b in take_names {
      routes = every_route(cuts, [a], lines.first, b)
      best = routes.min_by(
        rows => (
          rows.size,
          rows.map(row => (Int(row.lines.first), take_names.find(row.takes.b) else 0)),
        )
      )
      found = find(scene, Takes { a, b }, lines)
      expect found == best

      rows = found else continue
      for i in 1..rows.size { expect rows[i - 1].lines.last < rows[i].lines.first }
    }
  }
}

// Only about one pair of takes in fifty needs a second cut, so each seed draws many scenes.
test "the route is the best of all that there are, and its rows are in order" (seed: u64) {
  var rng = random.new(seed)
  for _ in 0..20 { check_drawn_scene(edit rng) }
}

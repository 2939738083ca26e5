import random
import ./ranges { whole_scene }
import ./samples { draw_range, draw_scene, last_drawn_line }

fn compared(scene: Scene, takes: Takes, lines: Range) -> List<Range> {
  spans.compare(scene, takes).spans
    .filter(span => span.verdict is :matching)
    .filter_map(span => span.lines.overlap(lines))
}

test "the links have just the spans that compare says match" (seed: u64) {
  var rng = random.new(seed)
  scene = draw_scene(edit rng)
  for lines in [whole_scene, draw_range(edit rng, 1, last_drawn_line)] {
    var expected = List<Link>()
    for a in scene.take_names() {
      for b in scene.take_names() {
        matching = compared(scene, Takes { a, b }, lines)
        if a != b and matching.size > 0 {
          expected.push(Link { takes: Takes { a, b }, spans: matching })
        }
      }
    }

    expect among(scene, lines) == expected
  }
}

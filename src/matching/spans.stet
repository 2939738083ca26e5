pub module

// Compares two takes of a scene, line by line.
import ./holds { Hold, Line, Name, end_of_scene }
import ./scenes { Scene, Slot }

pub data Takes { a: Name, b: Name }

// Where a prop is in each take. None means that the take hasn't logged it yet.
pub data Positions { prop: Name, in_a: Hold?, in_b: Hold? }

// The lines from `first` to `last`, inclusive. The takes match on them if there are no differences.
pub data Span { first: Line, last: Line, differences: List<Positions> }

fn positions(scene: Scene, takes: Takes, prop: Name, line: Line) -> Positions {
  Positions {
    prop,
    in_a: scene.hold_at(Slot { take_name: takes.a, line, prop }),
    in_b: scene.hold_at(Slot { take_name: takes.b, line, prop }),
  }
}

// A prop that neither take has logged could be anywhere, so it doesn't match.
fn Positions.is_match(self) -> Bool { @in_a is not none and @in_a == @in_b }

fn differences_at(scene: Scene, takes: Takes, props: [Name], line: Line) -> List<Positions> {
  props.map(prop => positions(scene, takes, prop, line)).filter(each => not each.is_match())
}

// Returns the last line before either take's next entry.
fn steady_through(scene: Scene, takes: Takes, props: [Name], line: Line) -> Line {
  var last = end_of_scene
  for prop in props {
    last = min(last, scene.steady_through(Slot { take_name: takes.a, line, prop }))
    last = min(last, scene.steady_through(Slot { take_name: takes.b, line, prop }))
  }

  last
}

// Divides the whole scene into spans, each as long as its differences stay the same. It steps from
// entry to entry, so high line numbers cost nothing.
pub fn compare(scene: Scene, takes: Takes) -> List<Span> {
  props = scene.tracked_props()
  var spans = List<Span>(), line: Line = 1
  loop {
    last = steady_through(scene, takes, props, line)
    differences = differences_at(scene, takes, props, line)
    if edit spans.last() is some(previous) and previous.differences == differences {
      previous.last = last
    } else {
      spans.push(Span { first: line, last, differences })
    }

    if last == end_of_scene { return spans }
    line = last + 1
  }
}

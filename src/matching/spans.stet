pub module

// Compares two takes of a scene, line by line.
import ./holds { Hold, Line, Name, are_in_order, end_of_scene }
import ./scenes { Scene, Slot }

pub data Takes { a: Name, b: Name }

// Where a prop is in each take. None means that the take hasn't logged it yet.
pub data Positions { prop: Name, in_a: Hold?, in_b: Hold? }

// The lines from `first` to `last`, inclusive. The takes match on them if there are no differences.
pub data Span { first: Line, last: Line, differences: List<Positions> }

fn positions(scene: Scene, takes: Takes, prop: Name, line: Line) -> Positions {
  Positions {
    prop,
    in_a: scene.hold_at(Slot { take_name: takes.a, line, prop }),
    in_b: scene.hold_at(Slot { take_name: takes.b, line, prop }),
  }
}

// A prop that neither take has logged could be anywhere, so it doesn't match.
fn Positions.is_match(self) -> Bool { @in_a is not none and @in_a == @in_b }

// The claims' own wording of a match: both takes have the prop in the same, known place.
spec fn agrees(scene: Scene, takes: Takes, prop: Name, line: Line) -> Bool {
  scene.hold_at(Slot { take_name: takes.a, line, prop }) is some(hold)
    and scene.hold_at(Slot { take_name: takes.b, line, prop }) == hold
}

// One of the takes has logged the prop, on this line or an earlier one.
spec fn has_come_in(scene: Scene, takes: Takes, prop: Name, line: Line) -> Bool {
  scene.hold_at(Slot { take_name: takes.a, line, prop }) is not none
    or scene.hold_at(Slot { take_name: takes.b, line, prop }) is not none
}

spec fn has_begun(scene: Scene, takes: Takes, line: Line) -> Bool {
  any prop: Name { has_come_in(scene, takes, prop, line) }
}

// Some prop has come in by this line, and a cut would make none of those that have jump.
spec fn is_safe_cut(scene: Scene, takes: Takes, line: Line) -> Bool {
  has_begun(scene, takes, line) and every prop: Name {
    if has_come_in(scene, takes, prop, line) { agrees(scene, takes, prop, line) }
  }
}

fn differences_at(scene: Scene, takes: Takes, props: [Name], line: Line) -> List<Positions> {
  // It names each prop that differs, and no other.
  claim every prop in props {
    agrees(scene, takes, prop, line) or result.any(each => each.prop == prop)
  }

  claim every each in result {
    props.has(each.prop) and not agrees(scene, takes, each.prop, line)
  }

  // It gives each one's place in the first take, and then in the second.
  claim every each in result {
    each.in_a == scene.hold_at(Slot { take_name: takes.a, line, prop: each.prop })
      and each.in_b == scene.hold_at(Slot { take_name: takes.b, line, prop: each.prop })
  }

  claim if are_in_order(props) { are_in_order(result.map(each => each.prop)) }

  props.map(prop => positions(scene, takes, prop, line)).filter(each => not each.is_match())
}

// Returns the last line before either take's next entry.
fn steady_through(scene: Scene, takes: Takes, props: [Name], line: Line) -> Line {
  claim result >= line
  claim every later: Line {
    if line <= later <= result {
      differences_at(scene, takes, props, later) == differences_at(scene, takes, props, line)
    }
  }

  var last = end_of_scene
  for at, prop in props {
    invariant last >= line
    invariant every later: Line {
      if line <= later <= last {
        every done in props[..at] {
          positions(scene, takes, done, later) == positions(scene, takes, done, line)
        }
      }
    }

    last = min(last, scene.steady_through(Slot { take_name: takes.a, line, prop }))
    last = min(last, scene.steady_through(Slot { take_name: takes.b, line, prop }))
  }

  last
}

// The spans follow each other from line 1 to `last`, with no gap and no overlap.
spec fn run_through(spans: [Span], last: Int) -> Bool {
  (every span in spans { span.first <= span.last })
    and (every i in 1..spans.size { spans[i].first == spans[i - 1].last + 1 })
    and if spans.size == 0 {
      last == 0
    } else {
      spans[0].first == 1 and spans[spans.size - 1].last == last
    }
}

// Each span's differences are those of every line in it.
spec fn are_exact(spans: [Span], scene: Scene, takes: Takes, props: [Name]) -> Bool {
  every span in spans {
    every line: Line {
      if span.first <= line <= span.last {
        span.differences == differences_at(scene, takes, props, line)
      }
    }
  }
}

// No span could take in a line from its neighbor.
spec fn are_longest(spans: [Span]) -> Bool {
  every i in 1..spans.size { spans[i - 1].differences != spans[i].differences }
}

proof fn safe_cut_has_no_differences(scene: Scene, takes: Takes, props: [Name], line: Line) {
  require every prop in props {
    any slot: Slot { slot.prop == prop and scene.logged_at(slot) is not none }
  }

  claim if is_safe_cut(scene, takes, line) { differences_at(scene, takes, props, line).is_empty() }

  if differences_at(scene, takes, props, line).first() is some(each) {
    prove props.has(each.prop) and not agrees(scene, takes, each.prop, line)
  }
}

// Divides the whole scene into spans, each as long as its differences stay the same. It steps from
// entry to entry, so high line numbers cost nothing.
pub fn compare(scene: Scene, takes: Takes) -> List<Span> {
  claim terminates
  claim run_through(result, end_of_scene)
  claim are_exact(result, scene, takes, scene.tracked_props())
  claim are_longest(result)

  // No cut inside a matching span makes a prop jump, whichever take and line it was logged in.
  claim every span in result {
    every logged: Slot {
      every line: Line {
        if span.differences.is_empty()
            and span.first <= line <= span.last
            and scene.logged_at(logged) is not none {
          agrees(scene, takes, logged.prop, line)
        }
      }
    }
  }

  // No safe cut is hidden from the editor, and no matching span runs into another.
  claim every span in result {
    every line: Line {
      if span.first <= line <= span.last and is_safe_cut(scene, takes, line) {
        span.differences.is_empty()
      }
    }
  }

  claim every i in 1..result.size {
    not (result[i - 1].differences.is_empty() and result[i].differences.is_empty())
  }

  claim every span in result { are_in_order(span.differences.map(each => each.prop)) }

  props = scene.tracked_props()
  prove every each: Line {
    if is_safe_cut(scene, takes, each) { differences_at(scene, takes, props, each).is_empty() }
  } by {
    safe_cut_has_no_differences(scene, takes, props, each)
  }

  var spans = List<Span>(), line: Line = 1
  loop {
    decreases end_of_scene - line
    invariant run_through(spans, line - 1)
    invariant are_exact(spans, scene, takes, props)
    invariant are_longest(spans)
    invariant every span in spans { are_in_order(span.differences.map(each => each.prop)) }

    last = steady_through(scene, takes, props, line)
    differences = differences_at(scene, takes, props, line)
    if edit spans.last() is some(previous) and previous.differences == differences {
      previous.last = last
    } else {
      spans.push(Span { first: line, last, differences })
    }

    if last == end_of_scene { return spans }
    line = last + 1
  }
}

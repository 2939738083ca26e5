// Finds where each two takes of a scene match. `spans.compare` looks at every tracked prop on each
// line where one moves, which is too slow to do for every pair. This follows one prop at a time,
// and only those that the two takes have.
import ./holds { Line, Name, end_of_scene }
import ./ranges { Range, are_apart, is_in_any }
import ./scenes { Scene, Slot }
import ./spans { Takes, has_props_of, is_match }

// The spans on which one take can be cut to another, in order.
internal data Link { takes: Takes, spans: List<Range> }

// The spans have just those of the lines on which the takes match, and each is as long as it can
// be.
internal spec fn are_matches(found: [Range], scene: Scene, takes: Takes, lines: Range) -> Bool {
  are_apart(found) and every line: Line {
    is_in_any(found, line) == (lines.has(line) and is_match(scene, takes, line))
  }
}

// Each link has its takes' matches, and every two takes that match on one of the lines have a link.
internal spec fn are_all_links(found: [Link], scene: Scene, lines: Range) -> Bool {
  (every link in found {
    link.takes.a != link.takes.b and are_matches(link.spans, scene, link.takes, lines)
  })
    and every takes: Takes {
      every line: Line {
        if takes.a != takes.b and lines.has(line) and is_match(scene, takes, line) {
          found.any(link => link.takes == takes)
        }
      }
    }
}

// Returns the latest line that matches, up to and including this one.
internal fn Link.last_match_by(self, line: Line) -> Line? {
  claim if result is some(found) { found <= line and is_in_any(@spans, found) }
  claim if are_apart(@spans) {
    every other: Line {
      if other <= line and is_in_any(@spans, other) { result is some(found) and other <= found }
    }
  }

  min(try @spans.last_where(span => span.first <= line)?.last, line)
}

// Returns the span that has the line, or else the next one.
internal fn Link.first_span_from(self, line: Line) -> Range? {
  claim if result is some(found) { found.last >= line and @spans.has(found) }
  claim if are_apart(@spans) {
    every other: Line {
      if other >= line and is_in_any(@spans, other) {
        result is some(found) and found.first <= other
      }
    }
  }

  @spans.first_where(span => span.last >= line)
}

spec fn is_mismatch(scene: Scene, takes: Takes, prop: Name, line: Line) -> Bool {
  scene.hold_at(Slot { take_name: takes.a, line, prop })
    != scene.hold_at(Slot { take_name: takes.b, line, prop })
}

// Returns the runs of these lines on which the takes have the prop in different places, or only one
// of them has logged it.
fn mismatches(scene: Scene, takes: Takes, prop: Name, lines: Range) -> List<Range> {
  claim terminates
  claim every line: Line {
    if lines.has(line) {
      is_in_any(result, line) == is_mismatch(scene, takes, prop, line)
    }
  }

  var found = List<Range>()
  var in_a = Slot { take_name: takes.a, line: lines.first, prop }
  var in_b = Slot { take_name: takes.b, line: lines.first, prop }
  loop {
    decreases end_of_scene - in_a.line
    invariant in_a.take_name == takes.a and in_a.prop == prop and in_a.line >= lines.first
    invariant in_b == Slot { ..in_a, take_name: takes.b }
    invariant every line: Line {
      is_in_any(found, line)
        == (lines.first <= line < in_a.line and is_mismatch(scene, takes, prop, line))
    }

    last = min(scene.steady_through(in_a), scene.steady_through(in_b))
    if scene.hold_at(in_a) != scene.hold_at(in_b) { found.push(Range { first: in_a.line, last }) }
    if last >= lines.last { return found }

    in_a.line = last + 1
    in_b.line = last + 1
  }
}

// Returns the matching spans of `spans.compare`, trimmed to `lines`. `props` has to have each prop
// that either take has logged.
fn matching_spans(scene: Scene, takes: Takes, props: [Name], lines: Range) -> List<Range> {
  claim if has_props_of(props, scene, takes) { are_matches(result, scene, takes, lines) }

  checked = spans.checked_lines(scene, takes, props)?.overlap(lines) else return []
  checked.without(props.flat_map(prop => mismatches(scene, takes, prop, checked)))
}

// A take, with the props that it has logged.
type TakeProps { name: Name, props: Set<Name> }

spec fn has_its_props(logged: TakeProps, scene: Scene) -> Bool {
  every slot: Slot {
    if slot.take_name == logged.name and scene.hold_at(slot) is not none {
      logged.props.has(slot.prop)
    }
  }
}

// Returns none if the takes are the same, or match on none of the lines.
fn between(scene: Scene, a: TakeProps, b: TakeProps, lines: Range) -> Link? {
  claim if result is some(link) {
    link.takes == Takes { a: a.name, b: b.name } and a.name != b.name
  }

  claim if has_its_props(a, scene) and has_its_props(b, scene) and a.name != b.name {
    if result is some(link) {
      are_matches(link.spans, scene, link.takes, lines)
    } else {
      every line: Line {
        not (lines.has(line) and is_match(scene, Takes { a: a.name, b: b.name }, line))
      }
    }
  }

  if a.name == b.name { return none }
  takes = Takes { a: a.name, b: b.name }
  props = (copy a.props).union(b.props).keys()
  prove if has_its_props(a, scene) and has_its_props(b, scene) { has_props_of(props, scene, takes) }
  matching = matching_spans(scene, takes, props, lines)
  if matching.is_empty() { none } else { Link { takes, spans: matching } }
}

// Returns a link from each take to each other one that it matches on any of these lines.
internal fn among(scene: Scene, lines: Range) -> List<Link> {
  claim are_all_links(result, scene, lines)

  logged = scene.take_names().map(name => TakeProps { name, props: scene.props_in(name) })
  prove every each in logged { has_its_props(each, scene) }
  prove every takes: Takes {
    every line: Line {
      if is_match(scene, takes, line) {
        logged.any(each => each.name == takes.a) and logged.any(each => each.name == takes.b)
      }
    }
  } by {
    spans.matching_takes_are_known(scene, takes, line)
  }

  found = logged.flat_map(a => logged.filter_map(b => between(scene, a, b, lines)))
  prove every a in logged {
    every b in logged {
      if between(scene, a, b, lines) is some(link) { found.has(link) }
    }
  }

  // Without this step, the claim needs a long search.
  prove every link in found {
    link.takes.a != link.takes.b and are_matches(link.spans, scene, link.takes, lines)
  }

  found
}

// Finds where each two takes of a scene match. `spans.compare` looks at every tracked prop on each
// line where one moves, which is too slow to do for every pair. This follows one prop at a time,
// and only those that the two takes have.
import ./holds { Line, Name, end_of_scene }
import ./ranges { Range }
import ./scenes { Scene, Slot }
import ./spans { Takes }

// The spans on which one take can be cut to another, in order.
internal data Link { takes: Takes, spans: List<Range> }

// Returns the latest line that matches, up to and including this one.
internal fn Link.last_match_by(self, line: Line) -> Line? {
  min(try @spans.last_where(span => span.first <= line)?.last, line)
}

// Returns the span that has the line, or else the next one.
internal fn Link.first_span_from(self, line: Line) -> Range? {
  @spans.first_where(span => span.last >= line)
}

// Returns the runs of these lines on which the takes have the prop in different places, or only one
// of them has logged it.
fn mismatches(scene: Scene, takes: Takes, prop: Name, lines: Range) -> List<Range> {
  var found = List<Range>()
  var in_a = Slot { take_name: takes.a, line: lines.first, prop }
  var in_b = Slot { take_name: takes.b, line: lines.first, prop }
  loop {
    last = min(scene.steady_through(in_a), scene.steady_through(in_b))
    if scene.hold_at(in_a) != scene.hold_at(in_b) { found.push(Range { first: in_a.line, last }) }
    if last >= lines.last { return found }

    in_a.line = last + 1
    in_b.line = last + 1
  }
}

// Returns the matching spans of `spans.compare`, trimmed to `lines`. `props` has to have each prop
// that either take has logged.
fn matching_spans(scene: Scene, takes: Takes, props: [Name], lines: Range) -> List<Range> {
  checked = spans.checked_lines(scene, takes, props)?.overlap(lines) else return []
  checked.without(props.flat_map(prop => mismatches(scene, takes, prop, checked)))
}

// Returns a link from each take to each other one that it matches on any of these lines.
internal fn among(scene: Scene, lines: Range) -> List<Link> {
  logged = scene.take_names().map(take_name => (take_name, scene.props_in(take_name)))
  var found = List<Link>()
  for (a, props_in_a) in logged {
    for (b, props_in_b) in logged {
      if a == b { continue }

      takes = Takes { a, b }
      matching = matching_spans(scene, takes, (copy props_in_a).union(props_in_b).keys(), lines)
      if not matching.is_empty() { found.push(Link { takes, spans: matching }) }
    }
  }

  found
}

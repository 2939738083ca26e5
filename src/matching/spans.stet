pub module

// Compares two takes of a scene, line by line.
import ./holds { Hold, Line, Name, are_in_order, end_of_scene }
import ./ranges { Range }
import ./scenes { Scene, Slot }

pub data Takes { a: Name, b: Name }

// Where a prop is in each take. None means that the take hasn't logged it yet.
pub data Positions { prop: Name, in_a: Hold?, in_b: Hold? }

pub type Verdict =
  | matching
  | differing(List<Positions>)
  | unshot(List<Name>)  // the takes whose ranges lack the lines

pub data Span { lines: Range, verdict: Verdict }

// A tracked prop that some lines weren't checked for. `first_line` has its first entry in either
// take, and is none if neither has one.
pub data Note { prop: Name, first_line: Line? }

pub data Comparison { spans: List<Span>, notes: List<Note> }

fn positions(scene: Scene, takes: Takes, prop: Name, line: Line) -> Positions {
  Positions {
    prop,
    in_a: scene.hold_at(Slot { take_name: takes.a, line, prop }),
    in_b: scene.hold_at(Slot { take_name: takes.b, line, prop }),
  }
}

// Both takes have the prop in the same, known place.
internal spec fn agrees(scene: Scene, takes: Takes, prop: Name, line: Line) -> Bool {
  scene.hold_at(Slot { take_name: takes.a, line, prop }) is some(hold)
    and scene.hold_at(Slot { take_name: takes.b, line, prop }) == hold
}

// One of the takes has logged the prop, on this line or an earlier one.
internal spec fn has_come_in(scene: Scene, takes: Takes, prop: Name, line: Line) -> Bool {
  scene.hold_at(Slot { take_name: takes.a, line, prop }) is not none
    or scene.hold_at(Slot { take_name: takes.b, line, prop }) is not none
}

internal spec fn has_begun(scene: Scene, takes: Takes, line: Line) -> Bool {
  any prop: Name { has_come_in(scene, takes, prop, line) }
}

// The line isn't checked for this prop. Nothing is left out before the first entry in either take.
pub spec fn is_left_out(scene: Scene, takes: Takes, prop: Name, line: Line) -> Bool {
  has_begun(scene, takes, line) and not has_come_in(scene, takes, prop, line)
}

spec fn differs(scene: Scene, takes: Takes, prop: Name, line: Line) -> Bool {
  not agrees(scene, takes, prop, line) and not is_left_out(scene, takes, prop, line)
}

// Some prop has come in by this line, and a cut would make none of those that have jump.
spec fn is_safe_cut(scene: Scene, takes: Takes, line: Line) -> Bool {
  has_begun(scene, takes, line) and every prop: Name {
    if has_come_in(scene, takes, prop, line) { agrees(scene, takes, prop, line) }
  }
}

// The line is in both takes' ranges.
internal spec fn is_covered(scene: Scene, takes: Takes, line: Line) -> Bool {
  scene.range_of(takes.a).has(line) and scene.range_of(takes.b).has(line)
}

// The claims' own wording of a match.
pub spec fn is_match(scene: Scene, takes: Takes, line: Line) -> Bool {
  is_covered(scene, takes, line) and is_safe_cut(scene, takes, line)
}

internal proof fn matching_takes_are_known(scene: Scene, takes: Takes, line: Line) {
  claim if is_match(scene, takes, line) { scene.has_take(takes.a) and scene.has_take(takes.b) }
}

internal proof fn matches_chain(scene: Scene, one: Takes, next: Takes, line: Line) {
  require one.b == next.a and is_match(scene, one, line) and is_match(scene, next, line)
  claim is_match(scene, Takes { a: one.a, b: next.b }, line)
}

// These include each prop that either take has logged.
internal spec fn has_props_of(props: [Name], scene: Scene, takes: Takes) -> Bool {
  every prop: Name {
    every line: Line {
      if has_come_in(scene, takes, prop, line) { props.has(prop) }
    }
  }
}

fn differences_at(scene: Scene, takes: Takes, props: [Name], line: Line) -> List<Positions> {
  // It names each prop that differs, and no other.
  claim if has_props_of(props, scene, takes) {
    (every prop in props {
      if differs(scene, takes, prop, line) { result.any(each => each.prop == prop) }
    })
      and every each in result {
        props.has(each.prop) and differs(scene, takes, each.prop, line)
      }
  }

  // It gives each one's place in the first take, and then in the second.
  claim every each in result {
    each.in_a == scene.hold_at(Slot { take_name: takes.a, line, prop: each.prop })
      and each.in_b == scene.hold_at(Slot { take_name: takes.b, line, prop: each.prop })
  }

  claim if are_in_order(props) { are_in_order(result.map(each => each.prop)) }

  // Until either take has an entry, there's nothing to show that a cut is safe.
  places = props.map(prop => positions(scene, takes, prop, line))
  if places.all(each => each.in_a is none and each.in_b is none) { return places }
  places.filter(each => each.in_a != each.in_b)
}

// These are the takes whose ranges lack the line, once each and in the order that they were given.
spec fn are_lacking(names: [Name], scene: Scene, takes: Takes, line: Line) -> Bool {
  match (scene.range_of(takes.a).has(line), scene.range_of(takes.b).has(line)) {
    (true, true) => names.is_empty()
    (false, true) => names == [takes.a]
    (true, false) => names == [takes.b]
    (false, false) => if takes.a == takes.b {
      names == [takes.a]
    } else {
      names == [takes.a, takes.b]
    }
  }
}

fn takes_lacking(scene: Scene, takes: Takes, line: Line) -> List<Name> {
  claim are_lacking(result, scene, takes, line)

  var lacking = List<Name>()
  if not scene.range_of(takes.a).has(line) { lacking.push(takes.a) }
  if not scene.range_of(takes.b).has(line) and takes.b != takes.a { lacking.push(takes.b) }
  lacking
}

spec fn names_prop(verdict: Verdict, prop: Name) -> Bool {
  verdict is :differing(named) and named.any(each => each.prop == prop)
}

fn verdict_at(scene: Scene, takes: Takes, props: [Name], line: Line) -> Verdict {
  claim if has_props_of(props, scene, takes) and is_match(scene, takes, line) {
    result is :matching
  }

  claim if has_props_of(props, scene, takes) and props.size > 0 and result is :matching {
    is_match(scene, takes, line)
  }

  claim if has_props_of(props, scene, takes) and is_covered(scene, takes, line) {
    every prop: Name {
      names_prop(result, prop) == (props.has(prop) and differs(scene, takes, prop, line))
    }
  }

  lacking = takes_lacking(scene, takes, line)
  if not lacking.is_empty() { return :unshot(lacking) }

  differences = differences_at(scene, takes, props, line)
  prove if has_props_of(props, scene, takes) and differences.first() is some(each) {
    differs(scene, takes, each.prop, line)
  }

  prove if has_props_of(props, scene, takes)
      and props.first() is some(prop)
      and differences.is_empty() {
    not differs(scene, takes, prop, line)
  }

  if differences.is_empty() { :matching } else { :differing(differences) }
}

// Returns the last line before either take's next entry, or the next start or end of its range.
fn steady_through(scene: Scene, takes: Takes, props: [Name], line: Line) -> Line {
  claim result >= line
  claim every later: Line {
    if line <= later <= result {
      verdict_at(scene, takes, props, later) == verdict_at(scene, takes, props, line)
    }
  }

  var last =
    min(scene.range_of(takes.a).steady_through(line), scene.range_of(takes.b).steady_through(line))
  for at, prop in props {
    invariant last >= line
    invariant last <= scene.range_of(takes.a).steady_through(line)
    invariant last <= scene.range_of(takes.b).steady_through(line)
    invariant every later: Line {
      if line <= later <= last {
        every done in props[..at] {
          positions(scene, takes, done, later) == positions(scene, takes, done, line)
        }
      }
    }

    last = min(last, scene.steady_through(Slot { take_name: takes.a, line, prop }))
    last = min(last, scene.steady_through(Slot { take_name: takes.b, line, prop }))
  }

  last
}

// Returns the line of the prop's first entry in either take.
fn first_line(scene: Scene, takes: Takes, prop: Name) -> Line? {
  claim every line: Line {
    has_come_in(scene, takes, prop, line) == (result is some(first) and first <= line)
  }

  [scene.first_line(takes.a, prop), scene.first_line(takes.b, prop)].filter_map(line => line).min()
}

// Returns the line of the first entry of any prop in either take.
fn start_line(scene: Scene, takes: Takes, props: [Name]) -> Line? {
  claim if has_props_of(props, scene, takes) {
    every line: Line {
      has_begun(scene, takes, line) == (result is some(start) and start <= line)
    }
  }

  props.filter_map(prop => first_line(scene, takes, prop)).min()
}

// Returns the lines that both takes cover, from the first entry in either. No other line can match,
// or have a prop left out.
internal fn checked_lines(scene: Scene, takes: Takes, props: [Name]) -> Range? {
  claim if has_props_of(props, scene, takes) {
    every line: Line {
      (result is some(checked) and checked.has(line))
        == (is_covered(scene, takes, line) and has_begun(scene, takes, line))
    }
  }

  covered = try scene.range_of(takes.a).overlap(scene.range_of(takes.b))
  covered.overlap(Range { first: try start_line(scene, takes, props), last: end_of_scene })
}

// The note covers just the lines on which neither take has logged its prop yet.
spec fn is_accurate(note: Note, scene: Scene, takes: Takes) -> Bool {
  every line: Line {
    has_come_in(scene, takes, note.prop, line) == (note.first_line is some(first) and first <= line)
  }
}

// There's an accurate note for each of the props that's left out on some line that both takes
// cover, and for no other.
spec fn are_notes_for(notes: [Note], scene: Scene, takes: Takes, props: [Name]) -> Bool {
  (every prop in props {
    every line: Line {
      if is_covered(scene, takes, line) and is_left_out(scene, takes, prop, line) {
        notes.any(note => note.prop == prop)
      }
    }
  })
    and every note in notes {
      props.has(note.prop) and is_accurate(note, scene, takes) and any line: Line {
        is_covered(scene, takes, line) and is_left_out(scene, takes, note.prop, line)
      }
    }
}

// Returns a note for each prop that hasn't come in by the line.
internal fn notes_at(scene: Scene, takes: Takes, props: [Name], line: Line) -> List<Note> {
  props
    .map(prop => Note { prop, first_line: first_line(scene, takes, prop) })
    .filter(note => not (note.first_line is some(first) and first <= line))
}

// A prop is left out until it comes in, so the first line that's checked decides.
fn notes_for(scene: Scene, takes: Takes, props: [Name]) -> List<Note> {
  claim if has_props_of(props, scene, takes) { are_notes_for(result, scene, takes, props) }
  claim if are_in_order(props) { are_in_order(result.map(note => note.prop)) }

  checked = checked_lines(scene, takes, props) else return []
  notes_at(scene, takes, props, checked.first)
}

// The spans follow each other from line 1 to `last`, with no gap and no overlap.
spec fn run_through(spans: [Span], last: Int) -> Bool {
  (every i in 1..spans.size { spans[i].lines.first == spans[i - 1].lines.last + 1 })
    and if spans.size == 0 {
      last == 0
    } else {
      spans[0].lines.first == 1 and spans[spans.size - 1].lines.last == last
    }
}

// Each span's verdict is that of every line in it.
spec fn are_exact(spans: [Span], scene: Scene, takes: Takes, props: [Name]) -> Bool {
  every span in spans {
    every line: Line {
      if span.lines.has(line) { span.verdict == verdict_at(scene, takes, props, line) }
    }
  }
}

// No span could take in a line from its neighbor.
spec fn are_longest(spans: [Span]) -> Bool {
  every i in 1..spans.size { spans[i - 1].verdict != spans[i].verdict }
}

// A verdict that the takes differ names some props, in order.
spec fn names_props_in_order(verdict: Verdict) -> Bool {
  if verdict is :differing(named) {
    named.size > 0 and are_in_order(named.map(each => each.prop))
  }
}

// Divides the whole scene into spans, each as long as its verdict stays the same. It steps from
// entry to entry, so high line numbers cost nothing.
pub fn compare(scene: Scene, takes: Takes) -> Comparison {
  claim terminates
  claim run_through(result.spans, end_of_scene)
  claim are_exact(result.spans, scene, takes, scene.tracked_props())
  claim are_longest(result.spans)

  // Inside a matching span, a prop is in the same place in both takes, whichever take and line it
  // was logged in. Or else it hasn't come in yet, though another has, and the editor is told so.
  claim every span in result.spans {
    every logged: Slot {
      every line: Line {
        if span.verdict is :matching
            and span.lines.has(line)
            and scene.logged_at(logged) is not none {
          agrees(scene, takes, logged.prop, line)
            or (is_left_out(scene, takes, logged.prop, line)
              and result.notes.any(note => note.prop == logged.prop))
        }
      }
    }
  }

  // A line neither matches nor differs just when a take lacks it, and then those takes are named.
  claim every span in result.spans {
    every line: Line {
      if span.lines.has(line) {
        if span.verdict is :unshot(names) {
          not is_covered(scene, takes, line) and are_lacking(names, scene, takes, line)
        } else {
          is_covered(scene, takes, line)
        }
      }
    }
  }

  // The matching spans have just the lines that a route may cut on.
  claim every span in result.spans {
    every line: Line {
      if span.verdict is :matching and span.lines.has(line) and scene.has_take(takes.a) {
        is_match(scene, takes, line)
      }
    }
  }

  // No safe cut is hidden from the editor.
  claim every span in result.spans {
    every line: Line {
      if span.lines.has(line) and is_match(scene, takes, line) { span.verdict is :matching }
    }
  }

  // Each line that both takes cover names the tracked props that differ on it, and none that's left
  // out.
  claim every span in result.spans {
    every line: Line {
      every prop: Name {
        if span.lines.has(line) and is_covered(scene, takes, line) {
          names_prop(span.verdict, prop)
            == (scene.tracked_props().has(prop) and differs(scene, takes, prop, line))
        }
      }
    }
  }

  claim every span in result.spans { names_props_in_order(span.verdict) }
  claim are_notes_for(result.notes, scene, takes, scene.tracked_props())
  claim are_in_order(result.notes.map(note => note.prop))

  props = scene.tracked_props()
  prove has_props_of(props, scene, takes)
  prove if scene.has_take(takes.a) { props.size > 0 }

  var spans = List<Span>(), line: Line = 1
  loop {
    decreases end_of_scene - line
    invariant run_through(spans, line - 1)
    invariant are_exact(spans, scene, takes, props)
    invariant are_longest(spans)
    invariant every span in spans { names_props_in_order(span.verdict) }

    last = steady_through(scene, takes, props, line)
    verdict = verdict_at(scene, takes, props, line)
    if edit spans.last() is some(previous) and previous.verdict == verdict {
      previous.lines.last = last
    } else {
      spans.push(Span { lines: Range { first: line, last }, verdict })
    }

    if last == end_of_scene {
      return Comparison { spans, notes: notes_for(scene, takes, props) }
    }

    line = last + 1
  }
}

pub module

// Finds the fewest cuts that lead from one take to another. It works back from the last take, one
// cut at a time, until the first take is in reach, and then goes forward to choose the cuts.
import ./holds { Line, Name, are_in_order, take_order }
import ./links { Link, are_all_links }
import ./ranges { Range }
import ./scenes { Scene }
import ./spans { Takes, is_left_out, is_match }

part route_proofs

// A cut from `takes.a` to `takes.b`, which can be made on any of the lines.
pub data Cut { takes: Takes, lines: Range }

// A cut, and the tracked props that are left out on any of its lines.
pub data NotedCut { cut: Cut, left_out: List<Name> }

// What was asked for: to be in the take `goal` by the last of the lines, cutting only on those
// lines.
pub spec data Trip { scene: Scene, lines: Range, goal: Name }

spec fn can_cut(trip: Trip, takes: Takes, line: Line) -> Bool {
  takes.a != takes.b and trip.lines.has(line) and is_match(trip.scene, takes, line)
}

// From this take and line, there's a way to the goal that has at most this many cuts.
pub spec fn can_finish(trip: Trip, take_name: Name, line: Line, cuts: Int) -> Bool {
  decreases cuts

  if cuts <= 0 { return take_name == trip.goal and line <= trip.lines.last }

  can_finish(trip, take_name, line, cuts - 1) or any next: Name {
    any at: Line {
      line <= at
        and can_cut(trip, Takes { a: take_name, b: next }, at)
        and can_finish(trip, next, at, cuts - 1)
    }
  }
}

// The cut can be made on each of its lines, and not on the line before them or the one after.
spec fn is_whole_span(trip: Trip, cut: Cut) -> Bool {
  every line: Line {
    if cut.lines.first - 1 <= line <= cut.lines.last + 1 {
      can_cut(trip, cut.takes, line) == cut.lines.has(line)
    }
  }
}

// The cuts lead from the take to the goal, and each one's lines are all after those of the last.
pub spec fn is_route(trip: Trip, take_name: Name, cuts: [Cut]) -> Bool {
  (every cut in cuts { is_whole_span(trip, cut) })
    and (every i in 1..cuts.size {
      cuts[i - 1].takes.b == cuts[i].takes.a and cuts[i - 1].lines.last < cuts[i].lines.first
    })
    and if cuts.size == 0 {
      take_name == trip.goal
    } else {
      cuts[0].takes.a == take_name and cuts[cuts.size - 1].takes.b == trip.goal
    }
}

// For some number of cuts, the latest line of each take from which they're enough to finish.
type Deadlines = Map<Name, Line>

fn is_in_time(deadlines: Deadlines, take_name: Name, line: Line) -> Bool {
  deadlines.get(take_name) is some(deadline) and line <= deadline
}

spec fn are_deadlines_for(deadlines: Deadlines, trip: Trip, cuts: Int) -> Bool {
  every take_name: Name {
    every line: Line {
      is_in_time(deadlines, take_name, line) == can_finish(trip, take_name, line, cuts)
    }
  }
}

// One of the links leaves the take, on this line or a later one, in time for the deadlines.
spec fn has_way_on(all_links: [Link], deadlines: Deadlines, take_name: Name, line: Line) -> Bool {
  any link in all_links {
    link.takes.a == take_name
      and deadlines.get(link.takes.b) is some(deadline)
      and link.last_match_by(deadline) is some(at)
      and line <= at
  }
}

fn with_one_more_cut(all_links: [Link], deadlines: Deadlines) -> Deadlines {
  claim every take_name: Name {
    every line: Line {
      is_in_time(result, take_name, line)
        == (is_in_time(deadlines, take_name, line)
          or has_way_on(all_links, deadlines, take_name, line))
    }
  }

  var later = copy deadlines
  for done, link in all_links {
    invariant every take_name: Name {
      every line: Line {
        is_in_time(later, take_name, line)
          == (is_in_time(deadlines, take_name, line)
            or has_way_on(all_links[..done], deadlines, take_name, line))
      }
    }

    deadline = deadlines.get(link.takes.b) else continue
    at = link.last_match_by(deadline) else continue
    if not is_in_time(later, link.takes.a, at) { later[link.takes.a] = at }
  }

  later
}

// Returns the earliest cut from the take, on this line or a later one, that meets the deadlines.
fn next_cut(all_links: [Link], deadlines: Deadlines, take_name: Name, line: Line) -> Cut? {
  claim if result is some(cut) {
    cut.takes.a == take_name
      and cut.lines.last >= line
      and is_in_time(deadlines, cut.takes.b, max(cut.lines.first, line))
      and any link in all_links { link.takes == cut.takes and link.spans.has(cut.lines) }
  }

  claim if all_links.all(link => ranges.are_apart(link.spans))
      and has_way_on(all_links, deadlines, take_name, line) {
    result is not none
  }

  all_links
    .filter_map(link => {
      if link.takes.a != take_name { return none }
      lines = try link.first_span_from(line)
      if not is_in_time(deadlines, link.takes.b, max(lines.first, line)) { return none }
      Cut { takes: link.takes, lines }
    })
    .min_by(cut => (cut.lines.first, take_order(cut.takes.b)))
}

// Returns a cut for each of `stages`, which has the deadlines for no cuts, for one, and so on.
fn cuts_from(
  trip: ProofOnly<Trip>,
  all_links: [Link],
  stages: [Deadlines],
  take_name: Name,
  line: Line,
) -> List<Cut>? {
  proved require are_all_links(all_links, trip.scene, trip.lines)
  proved require every cuts, deadlines in stages { are_deadlines_for(deadlines, trip, cuts) }
  proved require can_finish(trip, take_name, line, stages.size)
  proved require stages.size == 0 or not can_finish(trip, take_name, line, stages.size - 1)
  claim result is some(cuts) and cuts.size == stages.size and is_route(trip, take_name, cuts)
  claim if result is some(cuts) and cuts.first() is some(cut) {
    cut.lines.last >= line
      and can_finish(trip, cut.takes.b, max(cut.lines.first, line), stages.size - 1)
  }

  deadlines = stages.last() else return []
  proof links_give_each_step(trip, all_links, deadlines, stages.size - 1, take_name, line)
  cut = try next_cut(all_links, deadlines, take_name, line)
  at = max(cut.lines.first, line)
  proof span_of_link_is_whole(trip, all_links, cut)
  prove can_cut(trip, cut.takes, at)
  rest = try cuts_from(trip, all_links, stages[..stages.size - 1], cut.takes.b, at)
  prove if rest.first() is some(next) { cut.lines.last < next.lines.first } by {
    no_shortcut(trip, cut, rest[0], line, stages.size)
  }

  [cut] + rest
}

// Returns the cuts that lead from `takes.a` on the first of the lines to `takes.b` on the last, or
// none if there's no way.
pub fn find(scene: Scene, takes: Takes, lines: Range) -> List<Cut>? {
  spec trip = Trip { scene, lines, goal: takes.b }
  claim terminates
  claim if result is some(cuts) { is_route(trip, takes.a, cuts) }

  // If there's a route, one is found, and none has fewer cuts.
  claim every count: Size {
    if can_finish(trip, takes.a, lines.first, count) { result is some(cuts) and cuts.size <= count }
  }

  all_links = links.among(scene, lines)
  var stages = List<Deadlines>(), deadlines: Deadlines = Map.of_pairs([(takes.b, lines.last)])
  while not is_in_time(deadlines, takes.a, lines.first) {
    decreases lines_out_of_reach(all_links, deadlines)
    invariant are_deadlines_for(deadlines, trip, stages.size)
    invariant every cuts, earlier in stages { are_deadlines_for(earlier, trip, cuts) }
    invariant every cuts in 0..stages.size { not can_finish(trip, takes.a, lines.first, cuts) }

    later = with_one_more_cut(all_links, deadlines)
    prove every take_name: Name {
      every line: Line {
        is_in_time(later, take_name, line) == can_finish(trip, take_name, line, stages.size + 1)
      }
    } by {
      links_give_each_step(trip, all_links, deadlines, stages.size, take_name, line)
    }

    if later == deadlines {
      prove every count: Size {
        if count >= stages.size { are_deadlines_for(deadlines, trip, count) }
      } by {
        more_cuts_add_nothing(trip, deadlines, stages.size, count)
      }

      return none
    }

    proof each_stage_reaches_further(all_links, deadlines, later)
    stages.push(deadlines)
    deadlines = later
  }

  cuts_from(proof_only(trip), all_links, stages, takes.a, lines.first)
}

// A prop is left out until it comes in, so a cut's first line decides.
pub fn with_notes(scene: Scene, cuts: [Cut]) -> List<NotedCut> {
  claim result.size == cuts.size
  claim every i, noted in result { noted.cut == cuts[i] and are_in_order(noted.left_out) }
  claim every noted in result {
    every prop: Name {
      if is_match(scene, noted.cut.takes, noted.cut.lines.first) {
        noted.left_out.has(prop)
          == (scene.tracked_props().has(prop) and any line: Line {
            noted.cut.lines.has(line) and is_left_out(scene, noted.cut.takes, prop, line)
          })
      }
    }
  }

  props = scene.tracked_props()
  cuts.map(cut => {
    notes = spans.notes_at(scene, cut.takes, props, cut.lines.first)
    NotedCut { cut, left_out: notes.map(note => note.prop) }
  })
}

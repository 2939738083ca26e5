pub module

// Finds the fewest cuts that lead from one take to another. It works back from the last take, one
// cut at a time, until the first take is in reach, and then goes forward to choose the cuts.
import ./holds { Line, Name, take_order }
import ./links { Link }
import ./ranges { Range }
import ./scenes { Scene }
import ./spans { Takes }

// A cut from `takes.a` to `takes.b`, which can be made on any of the lines.
pub data Cut { takes: Takes, lines: Range }

// A cut, and the tracked props that are left out on any of its lines.
pub data NotedCut { cut: Cut, left_out: List<Name> }

// For some number of cuts, the latest line of each take from which they're enough to finish.
type Deadlines = Map<Name, Line>

fn is_in_time(deadlines: Deadlines, take_name: Name, line: Line) -> Bool {
  deadlines.get(take_name) is some(deadline) and line <= deadline
}

fn with_one_more_cut(all_links: [Link], deadlines: Deadlines) -> Deadlines {
  var later = copy deadlines
  for link in all_links {
    deadline = deadlines.get(link.takes.b) else continue
    line = link.last_match_by(deadline) else continue
    if not is_in_time(later, link.takes.a, line) { later[link.takes.a] = line }
  }

  later
}

// Returns the earliest cut from the take, on this line or a later one, that meets the deadlines.
fn next_cut(all_links: [Link], deadlines: Deadlines, take_name: Name, line: Line) -> Cut? {
  all_links
    .filter_map(link => {
      if link.takes.a != take_name { return none }
      lines = try link.first_span_from(line)
      if is_in_time(deadlines, link.takes.b, max(lines.first, line)) {
        Cut { takes: link.takes, lines }
      } else {
        none
      }
    })
    .min_by(cut => (cut.lines.first, take_order(cut.takes.b)))
}

// Returns a cut for each of `stages`, which has the deadlines for no cuts, for one, and so on.
fn cuts_from(all_links: [Link], stages: [Deadlines], take_name: Name, line: Line) -> List<Cut>? {
  deadlines = stages.last() else return []
  cut = try next_cut(all_links, deadlines, take_name, line)
  [cut] + try cuts_from(all_links, stages[..stages.size - 1], cut.takes.b, cut.lines.first)
}

// Returns the cuts that lead from `takes.a` on the first of the lines to `takes.b` on the last, or
// none if there's no way.
pub fn find(scene: Scene, takes: Takes, lines: Range) -> List<Cut>? {
  all_links = links.among(scene, lines)
  var stages = List<Deadlines>(), deadlines: Deadlines = Map.of_pairs([(takes.b, lines.last)])
  while not is_in_time(deadlines, takes.a, lines.first) {
    later = with_one_more_cut(all_links, deadlines)
    if later == deadlines { return none }
    stages.push(deadlines)
    deadlines = later
  }

  cuts_from(all_links, stages, takes.a, lines.first)
}

// A prop is left out until it comes in, so a cut's first line decides.
pub fn with_notes(scene: Scene, cuts: [Cut]) -> List<NotedCut> {
  props = scene.tracked_props()
  cuts.map(cut => {
    notes = spans.notes_at(scene, cut.takes, props, cut.lines.first)
    NotedCut { cut, left_out: notes.map(note => note.prop) }
  })
}

part of routes

// Lemmas for the claims in routes.stet.

proof fn links_give_each_step(
  trip: Trip,
  all_links: [Link],
  deadlines: Deadlines,
  cuts: Int,
  take_name: Name,
  line: Line,
) {
  require cuts >= 0
  require are_all_links(all_links, trip.scene, trip.lines)
  require are_deadlines_for(deadlines, trip, cuts)
  claim can_finish(trip, take_name, line, cuts + 1)
    == (is_in_time(deadlines, take_name, line) or has_way_on(all_links, deadlines, take_name, line))
}

proof fn span_of_link_is_whole(trip: Trip, all_links: [Link], cut: Cut) {
  require are_all_links(all_links, trip.scene, trip.lines)
  require any link in all_links { link.takes == cut.takes and link.spans.has(cut.lines) }
  claim is_whole_span(trip, cut)
}

// Once one more cut has reached nothing new, no number of them does.
proof fn more_cuts_add_nothing(trip: Trip, deadlines: Deadlines, cuts: Int, more: Int) {
  require 0 <= cuts <= more
  require are_deadlines_for(deadlines, trip, cuts) and are_deadlines_for(deadlines, trip, cuts + 1)
  decreases more
  claim are_deadlines_for(deadlines, trip, more)

  if more > cuts { more_cuts_add_nothing(trip, deadlines, cuts, more - 1) }
}

proof fn earlier_is_no_worse(trip: Trip, take_name: Name, line: Line, later: Line, cuts: Int) {
  require line <= later and can_finish(trip, take_name, later, cuts)
  claim can_finish(trip, take_name, line, cuts)
}

// Why the rows of a shortest route never overlap. On a line that was in two of them, the first
// take would match the third, and one cut would do for both.
proof fn no_shortcut(trip: Trip, cut: Cut, next: Cut, line: Line, cuts: Int) {
  require is_whole_span(trip, cut) and is_whole_span(trip, next) and cut.takes.b == next.takes.a
  require cut.lines.last >= line and next.lines.last >= max(cut.lines.first, line)
  require cuts >= 2 and not can_finish(trip, cut.takes.a, line, cuts - 1)
  require can_finish(
    trip,
    next.takes.b,
    max(next.lines.first, max(cut.lines.first, line)),
    cuts - 2,
  )
  claim cut.lines.last < next.lines.first

  at = max(next.lines.first, max(cut.lines.first, line))
  if at <= cut.lines.last {
    prove can_cut(trip, cut.takes, at) and can_cut(trip, next.takes, at)
    spans.matches_chain(trip.scene, cut.takes, next.takes, at)
    earlier_is_no_worse(trip, next.takes.b, line, at, cuts - 2)
    prove cut.takes.a == next.takes.b
      or can_cut(trip, Takes { a: cut.takes.a, b: next.takes.b }, at)
  }
}

spec fn deadline_of(deadlines: Deadlines, take_name: Name) -> Int {
  deadlines.get(take_name) else 0
}

spec fn lines_out_of_reach(all_links: [Link], deadlines: Deadlines) -> Int {
  claim result >= 0

  all_links.sum(link => holds.end_of_scene - deadline_of(deadlines, link.takes.a))
}

// Why the search ends.
proof fn each_stage_reaches_further(all_links: [Link], deadlines: Deadlines, later: Deadlines) {
  require later != deadlines
  require every take_name: Name {
    every line: Line {
      is_in_time(later, take_name, line)
        == (is_in_time(deadlines, take_name, line)
          or has_way_on(all_links, deadlines, take_name, line))
    }
  }

  claim lines_out_of_reach(all_links, later) < lines_out_of_reach(all_links, deadlines)

  prove every name, line in deadlines {
    is_in_time(deadlines, name, line) and is_in_time(later, name, line)
  }

  prove every name, line in later { is_in_time(later, name, line) }
  prove every link in all_links {
    deadline_of(deadlines, link.takes.a) <= deadline_of(later, link.takes.a)
  }

  prove any name: Name { later.get(name) != deadlines.get(name) }
  prove any link in all_links {
    deadline_of(deadlines, link.takes.a) < deadline_of(later, link.takes.a)
  }
}

// What the reports have to say, for their claims. None of this is built, and it calls none of the
// code that it judges.
import matching/holds { Hold, end_of_scene }
import matching/spans { Positions, Span }

internal spec fn hold_wording(hold: Hold?) -> [u8] {
  match hold {
    none => "not logged"
    some(:left) => "left"
    some(:right) => "right"
    some(:both) => "both"
    some(:on(surface)) => "on:" + Str(surface)
  }
}

// A prop that's in two places is never shown as being in the same one.
pub proof fn places_are_told_apart(one: Hold?, other: Hold?) {
  claim if hold_wording(one) == hold_wording(other) { one == other }
}

internal spec fn lines_wording(span: Span) -> [u8] {
  first = signed_decimal(span.first)
  if span.last == span.first { return first }
  first + "-" + if span.last == end_of_scene { "end" } else { signed_decimal(span.last) }
}

internal spec fn difference_wording(each: Positions) -> [u8] {
  Str(each.prop) + " (" + hold_wording(each.in_a) + " / " + hold_wording(each.in_b) + ")"
}

// The row has the span's lines, and either says that they match or has all of its differences.
internal spec fn is_row_for(cells: [Text], span: Span) -> Bool {
  if span.differences.is_empty() {
    cells.size == 2 and cells[0] == lines_wording(span) and cells[1] == "match"
  } else {
    cells.size == 3
      and cells[0] == lines_wording(span)
      and cells[1] == "differ"
      and cells[2] == span.differences.map(each => difference_wording(each)).join(", ")
  }
}

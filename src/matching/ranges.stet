pub module

// Runs of script lines, such as those that a take covers.
import ./holds { Line, end_of_scene }

// The lines from `first` to `last`, inclusive.
pub data Range { first: Line, last: Line } where first <= last

pub const whole_scene: Range = Range { first: 1, last: end_of_scene }

pub fn Range.has(self, line: Line) -> Bool {
  claim result == (line >= @first and line <= @last)

  @first <= line <= @last
}

// Returns the last line before the range next starts or ends.
pub fn Range.steady_through(self, line: Line) -> Line {
  claim result >= line
  claim every later: Line {
    if line <= later <= result { @has(later) == @has(line) }
  }

  if line < @first { @first - 1 } else if line <= @last { @last } else { end_of_scene }
}

// Returns the lines that are in both, or none if there aren't any.
pub fn Range.overlap(self, other: Range) -> Range? {
  claim every line: Line {
    (result is some(both) and both.has(line)) == (@has(line) and other.has(line))
  }

  (first, last) = (max(@first, other.first), min(@last, other.last))
  if first <= last { Range { first, last } } else { none }
}

pub spec fn is_in_any(ranges: [Range], line: Int) -> Bool {
  any range in ranges { range.first <= line <= range.last }
}

// The ranges are in order, and there's a gap after each.
pub spec fn are_apart(ranges: [Range]) -> Bool {
  every j in 0..ranges.size {
    every i in 0..j { ranges[i].last + 1 < ranges[j].first }
  }
}

// Returns the runs of lines that are left once the others are removed, in order and each as long as
// it can be.
pub fn Range.without(self, others: [Range]) -> List<Range> {
  claim every line: Line {
    is_in_any(result, line) == (@has(line) and not is_in_any(others, line))
  }

  claim are_apart(result)

  in_order = others.sorted_by(other => other.first)
  prove every line: Line { is_in_any(in_order, line) == is_in_any(others, line) }
  var left = List<Range>(), first = @first
  for at, removed in in_order {
    invariant @first <= first <= @last
    invariant are_apart(left) and every done in left { done.last + 1 < first }
    invariant every done in in_order[..at] { done.last < first }
    invariant every done in left {
      every later in in_order[at..] { done.last < later.first }
    }

    invariant every line: Line {
      is_in_any(left, line) == (@first <= line < first and not is_in_any(in_order[..at], line))
    }

    if removed.first > @last { break }
    if removed.first > first { left.push(Range { first, last: removed.first - 1 }) }
    if removed.last >= @last { return left }
    first = max(first, removed.last + 1)
  }

  left.push(Range { first, last: @last })
  left
}

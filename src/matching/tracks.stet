pub module

// One prop's entries in one take, and the state that they give it on each line.
import ./holds { Hold, Line, end_of_scene }
import ./ranges { Range }

pub data Entry { line: Line, hold: Hold }

pub type Track { pub readonly entries: List<Entry> = [] }
  // The entries are in the script's order, with at most one for a line.
  claim every i in 0..@entries.size {
    every j in i + 1..@entries.size { @entries[i].line < @entries[j].line }
  }

pub fn Track.new() -> Track { Track {} }

// Returns how many entries are on or before the line.
fn Track.count_through(self, line: Line) -> Int {
  claim 0 <= result <= @entries.size
  claim every i in 0..@entries.size { (i < result) == (@entries[i].line <= line) }

  @entries.partition_point(entry => entry.line <= line)
}

// Returns the position of the entry on this very line.
fn Track.position_of(self, line: Line) -> Int? {
  claim if result is some(at) { 0 <= at < @entries.size and @entries[at].line == line }
  claim if result is none {
    every entry in @entries { entry.line != line }
  }

  count = @count_through(line)
  if count > 0 and @entries[count - 1].line == line { count - 1 } else { none }
}

// Returns what was logged on this very line.
pub fn Track.logged_at(self, line: Line) -> Hold? {
  claim every entry in @entries {
    if entry.line == line { result == entry.hold }
  }

  claim (result is none) == @entries.all(entry => entry.line != line)

  @entries[try @position_of(line)].hold
}

// Returns where the prop is on this line, or none if that's before its first entry.
pub fn Track.hold_at(self, line: Line) -> Hold? {
  // It's where the most recent entry put it.
  claim every entry in @entries {
    if entry.line <= line and @entries.all(other => not (entry.line < other.line <= line)) {
      result == entry.hold
    }
  }

  claim (result is none) == @entries.all(entry => entry.line > line)

  count = @count_through(line)
  if count == 0 { none } else { @entries[count - 1].hold }
}

// Returns the last line before the next entry.
pub fn Track.steady_through(self, line: Line) -> Line {
  claim result >= line
  claim every later: Line {
    if line <= later <= result { @hold_at(later) == @hold_at(line) }
  }

  next = @entries.get(@count_through(line)) else return end_of_scene
  next.line - 1
}

// Returns the line of the earliest entry that's outside the range.
pub fn Track.first_outside(self, range: Range) -> Line? {
  claim if result is some(line) { @logged_at(line) is not none and not range.has(line) }
  claim every line: Line {
    if @logged_at(line) is not none and not range.has(line) {
      result is some(first) and first <= line
    }
  }

  @entries.first_where(entry => not range.has(entry.line))?.line
}

// Sets the line's entry, or removes it if `hold` is none.
pub fn Track.set(edit self, line: Line, take hold: Hold?) {
  claim @logged_at(line) == old hold
  claim every other: Line {
    other == line or @logged_at(other) == (old self).logged_at(other)
  }

  if @position_of(line) is some(at) { _ = @entries.remove(at) }
  if hold is some(placed) {
    @entries.insert(@count_through(line), Entry { line, hold: placed })
  }
}

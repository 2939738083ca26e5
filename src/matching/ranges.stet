pub module

// Runs of script lines, such as those that a take covers.
import ./holds { Line, end_of_scene }

// The lines from `first` to `last`, inclusive.
pub data Range { first: Line, last: Line } where first <= last

pub const whole_scene: Range = Range { first: 1, last: end_of_scene }

pub fn Range.has(self, line: Line) -> Bool {
  claim result == (line >= @first and line <= @last)

  @first <= line <= @last
}

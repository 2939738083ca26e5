pub module

// The words of the record: names, script lines, and where a prop is.
import unicode

// A scene, a take, a prop or a surface. `Name.read` gives each name one spelling, so that "Table"
// in one take matches "table" in another.
pub type Name = distinct Text where not it.is_empty()

// Returns none for a blank name, or one that can't be printed safely.
pub fn Name.read(typed: Str) -> Name? {
  spelling = unicode.name_key(unicode.words(typed).join(" "))
  if spelling.chars.any(c => c.is_unsafe_to_print()) { return none }
  Name.of(spelling)
}

// Sorts takes as they're listed. Shorter names come first, so that take 9 is before take 10.
pub fn take_order(take_name: Name) -> (Int, Str) { (Str(take_name).size, Str(take_name)) }

// The names are sorted, and none is repeated.
pub spec fn are_in_order(names: [Name]) -> Bool {
  every j in 0..names.size {
    every i in 0..j { Str(names[i]) < Str(names[j]) }
  }
}

pub type Line = Int where it >= 1

// Nothing records where a scene ends, so the highest line there can be stands for that.
pub const end_of_scene: Line = Int.max_value()

pub type Hold = left | right | both | on(Name)

// Reads `left`, `right`, `both` or `on:SURFACE`. A surface needs its prefix, so that a mistyped
// hand is refused.
pub fn Hold.read(typed: Str) -> Hold? {
  (word, surface) = typed.cut(':')
  match (word.trim().lower_ascii(), surface) {
    ("left", none) => :left
    ("right", none) => :right
    ("both", none) => :both
    ("on", some(name)) => :on(try Name.read(name))
    else => none
  }
}

pub fn Hold.text(self) -> Text {
  match self {
    :left => "left"
    :right => "right"
    :both => "both"
    :on(surface) => "on:{surface}"
  }
}

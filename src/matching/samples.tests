// Scenes for tests, both written out and drawn at random.
import random
import ./holds { Hold, Line, Name }
import ./ranges { Range }
import ./scenes { Change, Scene, Shot, Slot }

pub fn slot(take_name: Name, line: Line, prop: Name) -> Slot { Slot { take_name, line, prop } }

// Each entry is a take, a line, a prop and its hold. A later one replaces an earlier one.
pub fn scene_of(entries: [(Name, Line, Name, Hold)]) -> Scene {
  var scene = Scene.new()
  for (take_name, line, prop, hold) in entries {
    scene.apply(Change { slot: Slot { take_name, line, prop }, action: :log(hold) })
  }

  scene
}

pub const last_drawn_line = 12

// These are in the order that `show` lists them, which isn't the alphabet's.
pub const take_names: List<Name> = ["2", "9", "a", "10", "1b", "100"]

const props: List<Name> = ["cup", "key", "hat"]
const places: List<Hold> = [:left, :on("bar"), :both]

pub fn draw_range(edit rng: random.Rng, low: Line, high: Line) -> Range {
  first = low + rng.below(high - low + 1)
  Range { first, last: first + rng.below(high - first + 1) }
}

// It has so few props and holds that its takes often match.
pub fn draw_scene(edit rng: random.Rng) -> Scene {
  (prop_count, place_count) = (1 + rng.below(3), 2 + rng.below(2))
  var scene = Scene.new(), shuffled = copy take_names
  rng.shuffle(edit shuffled)
  for take_name in shuffled {
    range = draw_range(edit rng, 1, last_drawn_line)
    if rng.below(3) > 0 { scene.set_range(Shot { take_name, range }) }
    for _ in 0..rng.below(8) {
      line = if rng.below(2) == 0 {
        range.first
      } else {
        draw_range(edit rng, range.first, range.last).first
      }

      slot = Slot { take_name, line, prop: props[rng.below(prop_count)] }
      scene.apply(Change {
        slot,
        action: if rng.below(8) == 0 { :retract } else { :log(places[rng.below(place_count)]) },
      })
    }
  }

  scene
}

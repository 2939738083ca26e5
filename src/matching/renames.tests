import ./holds { Line }
import ./ranges { Range }
import ./samples { scene_of, slot }
import ./scenes { Shot }

const typo = Rename { old_prop: "mgu", new_prop: "mug" }

fn renamed(scene: Scene) -> Scene { scene.after(typo.plan(scene).changes()) }

test "a prop's entries move to the new name in every take, and nothing else changes" {
  range = Range { first: 2, last: 6 }
  before =
    scene_of([("1", 3, "mgu", :left), ("2", 9, "mgu", :on("mgu")), ("1", 2, "key", :on("mgu"))])
  scene = renamed(before.after_shot(Shot { take_name: "1", range }))
  expect scene.entries(only_prop: "mug")
    == [(slot("1", 3, "mug"), :left), (slot("2", 9, "mug"), :on("mgu"))]
  expect scene.tracked_props() == ["key", "mug"]
  expect scene.entries(only_prop: "key") == [(slot("1", 2, "key"), :on("mgu"))]
  expect scene.range_of("1") == range
}

test "two props become one, which stays where the most recent entry of either put it" {
  scene =
    renamed(scene_of([("1", 1, "mug", :left), ("1", 3, "mgu", :right), ("1", 5, "mug", :both)]))
  expect scene.hold_at(slot("1", each(1, 2), "mug")) == :left
  expect scene.hold_at(slot("1", each(3, 4), "mug")) == :right
  expect scene.hold_at(slot("1", 5, "mug")) == :both
}

test "two entries on one line become one if they agree" {
  scene = renamed(scene_of([("1", 3, "mgu", :left), ("1", 3, "mug", :left)]))
  expect scene.entries(only_prop: "mug") == [(slot("1", 3, "mug"), :left)]
  expect scene.tracked_props() == ["mug"]
}

test "two entries on one line that disagree stop a rename, which names the first that's listed" {
  var entries = List<(Name, Line, Name, Hold)>()
  for at in [slot("10", 1, "mgu"), slot("9", 7, "mgu"), slot("9", 4, "mgu")] {
    entries += [(at.take_name, at.line, "mgu", :left), (at.take_name, at.line, "mug", :right)]
  }

  expect typo.plan(scene_of(entries)) fails :holds_clash(
    Slot { take_name: "9", line: 4, prop: "mgu" },
    :left,
    "mug",
    :right,
  )
}

test "a prop can't be renamed unless it has an entry" {
  scene = scene_of([("1", 3, "mgu", :left)])
  retracted = scene.after([Change { slot: slot("1", 3, "mgu"), action: :retract }])
  expect typo.plan(each(Scene.new(), retracted, renamed(scene))) fails :unknown_prop("mgu")
}

import ./samples { scene_of, slot }

fn with_cup() -> Scene {
  Scene.new().after([Change { slot: slot("1", 3, "cup"), action: :log(:left) }]) catch _ {
    panic("an empty scene accepts any entry")
  }
}

test "an entry carries forward only in its own take" {
  expect with_cup().hold_at(slot("1", 9, "cup")) == :left
  expect with_cup().hold_at(slot("2", 9, "cup")) is none
  expect with_cup().hold_at(slot("1", 9, "key")) is none
}

test "an entry can be repeated, but only a correction replaces it" {
  cup = slot("1", 3, "cup")
  expect with_cup().after([Change { slot: cup, action: :log(:left) }]).logged_at(cup) == :left
  expect with_cup().after([Change { slot: cup, action: :correct(:both) }]).logged_at(cup) == :both
  expect with_cup().refusal(Change { slot: cup, action: :log(:both) })
    == :already_logged(cup, :left)
}

test "a line that only inherits its state has nothing to correct or retract" {
  later = slot("1", 4, "cup")
  change = Change { slot: later, action: each(:correct(:both), :retract) }
  expect with_cup().after([change]) fails :not_logged(_)
}

test "a prop is tracked, and a take is known, while it has an entry" {
  bag = slot("2", 1, "bag")
  logged = with_cup().after([Change { slot: bag, action: :log(:on("chair")) }])
  expect logged.tracked_props() == ["bag", "cup"] and logged.has_take("2")

  retracted = logged.after([Change { slot: bag, action: :retract }])
  expect retracted.tracked_props() == ["cup"] and not retracted.has_take("2")
  expect retracted.take_names() == ["1"] and retracted.props_in("2").is_empty()
}

test "entries are listed by take, line and prop, whichever of them are chosen" {
  listed: List<(Name, Line, Name, Hold)> = [
    ("9", 2, "key", :left),
    ("9", 10, "cup", :both),
    ("9", 10, "key", :right),
    ("10", 1, "cup", :left),
  ]
  (only_take, only_prop): (Name?, Name?) = (each(none, "9", "2"), each(none, "cup", "hat"))
  expected = listed
    .map(((take_name, line, prop, hold)) => (slot(take_name, line, prop), hold))
    .filter(((at, _)) => only_take is none or only_take == at.take_name)
    .filter(((at, _)) => only_prop is none or only_prop == at.prop)
  expect scene_of(listed.reversed()).entries(only_take, only_prop) == expected
}

fn shot(take_name: Name, first: Line, last: Line) -> Shot {
  Shot { take_name, range: Range { first, last } }
}

fn log_at(take_name: Name, line: Line, prop: Name) -> Change {
  Change { slot: slot(take_name, line, prop), action: :log(:left) }
}

test "a range replaces the take's last one, and changes no entry and no other take" {
  scene = with_cup().after_shot(shot("1", 3, 3)).after_shot(shot("1", 2, 6))
  expect scene.range_of("1") == Range { first: 2, last: 6 } and scene.range_of("2") == whole_scene
  expect scene.tracks == with_cup().tracks
}

test "only the lines in a take's range can be logged" {
  scene = with_cup().after_shot(shot("1", 2, 6))
  expect scene.refusal(log_at("1", each(2, 6), "key")) is none
  expect scene.refusal(log_at("2", 7, "key")) is none

  outside = log_at("1", each(1, 7, end_of_scene), "key")
  expect scene.refusal(outside) == :outside_range(outside.slot, Range { first: 2, last: 6 })
}

test "a range that would leave entries outside is refused, by the earliest of any prop" {
  scene = with_cup().after([log_at("1", 9, "cup"), log_at("1", 7, "key"), log_at("2", 1, "key")])
  expect scene.after_shot(shot("1", 4, 8)) fails :leaves_entry_outside(_, 3)
  expect scene.after_shot(shot("1", 3, 6)) fails :leaves_entry_outside(_, 7)
  expect scene.after_shot(shot("1", 3, 8)) fails :leaves_entry_outside(_, 9)
  expect scene.after_shot(shot("1", 3, 9)).range_of("1").last == 9
}

test "a take keeps its range without entries, and needs one or the other to be given a range" {
  expect with_cup().after_shot(shot("2", 1, 6)) fails :unknown_take(_)

  emptied = with_cup()
    .after_shot(shot("1", 1, 6))
    .after([Change { slot: slot("1", 3, "cup"), action: :retract }])
  expect emptied.range_of("1").last == 6 and not emptied.has_take("1")

  removed = emptied.after_shot(shot("1", 1, end_of_scene))
  expect removed.after_shot(shot("1", 1, 6)) fails :unknown_take(_)
}

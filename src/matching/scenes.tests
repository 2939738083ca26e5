fn slot(take_name: Name, line: Line, prop: Name) -> Slot { Slot { take_name, line, prop } }

fn with_cup() -> Scene {
  Scene.new().after([Change { slot: slot("1", 3, "cup"), action: :log(:left) }]) catch _ {
    panic("an empty scene accepts any entry")
  }
}

test "an entry carries forward only in its own take" {
  expect with_cup().hold_at(slot("1", 9, "cup")) == :left
  expect with_cup().hold_at(slot("2", 9, "cup")) is none
  expect with_cup().hold_at(slot("1", 9, "key")) is none
}

test "an entry can be repeated, but only a correction replaces it" {
  cup = slot("1", 3, "cup")
  expect with_cup().after([Change { slot: cup, action: :log(:left) }]).logged_at(cup) == :left
  expect with_cup().after([Change { slot: cup, action: :correct(:both) }]).logged_at(cup) == :both
  expect with_cup().refusal(Change { slot: cup, action: :log(:both) })
    == :already_logged(cup, :left)
}

test "a line that only inherits its state has nothing to correct or retract" {
  later = slot("1", 4, "cup")
  change = Change { slot: later, action: each(:correct(:both), :retract) }
  expect with_cup().after([change]) fails :not_logged(_)
}

test "a prop is tracked, and a take is known, while it has an entry" {
  bag = slot("2", 1, "bag")
  logged = with_cup().after([Change { slot: bag, action: :log(:on("chair")) }])
  expect logged.tracked_props() == ["bag", "cup"] and logged.has_take("2")

  retracted = logged.after([Change { slot: bag, action: :retract }])
  expect retracted.tracked_props() == ["cup"] and not retracted.has_take("2")
}

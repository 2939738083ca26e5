pub module

// A scene's entries, and the rules for changing them.
import ./holds { Hold, Line, Name, end_of_scene }
import ./tracks { Track }

// What an entry is about. A scene has at most one entry for each.
pub data Slot { take_name: Name, line: Line, prop: Name }

pub type Action = log(Hold) | correct(Hold) | retract
pub data Change { slot: Slot, action: Action }

pub type Refusal = already_logged(Slot, Hold) | not_logged(Slot)

pub type Scene { pub readonly tracks: Map<(Name, Name), Track> = Map() }  // by take and prop

pub fn Scene.new() -> Scene {
  claim every slot: Slot { result.logged_at(slot) is none }

  Scene {}
}

pub fn Scene.logged_at(self, slot: Slot) -> Hold? {
  (try @tracks.get((slot.take_name, slot.prop))).logged_at(slot.line)
}

// Returns where the prop is on the slot's line, or none if the take hasn't logged it by then.
pub fn Scene.hold_at(self, slot: Slot) -> Hold? {
  (try @tracks.get((slot.take_name, slot.prop))).hold_at(slot.line)
}

// A line has the state of its own entry, or else of the line before it in the same take.
pub proof fn state_carries_forward(scene: Scene, slot: Slot) {
  claim if scene.logged_at(slot) is some(hold) {
    scene.hold_at(slot) == hold
  } else if slot.line == 1 {
    scene.hold_at(slot) is none
  } else {
    scene.hold_at(slot) == scene.hold_at(Slot { ..slot, line: slot.line - 1 })
  }
}

// Returns the last line before the prop's next entry in the take.
pub fn Scene.steady_through(self, slot: Slot) -> Line {
  claim result >= slot.line
  claim every line: Line {
    if slot.line <= line <= result { @hold_at(Slot { ..slot, line }) == @hold_at(slot) }
  }

  track = @tracks.get((slot.take_name, slot.prop)) else return end_of_scene
  track.steady_through(slot.line)
}

// A wrong line or take is easy to type, so each action has to expect what's there. Logging the same
// thing twice is allowed, so that a command can be repeated after a crash.
pub fn Scene.refusal(self, change: Change) -> Refusal? {
  claim (result is none) == match change.action {
    :log(hold) => @logged_at(change.slot) is none or @logged_at(change.slot) == hold
    :correct(_) | :retract => @logged_at(change.slot) is not none
  }

  match (change.action, @logged_at(change.slot)) {
    (:log(hold), some(had)) if hold != had => :already_logged(change.slot, had)
    (:correct(_) | :retract, none) => :not_logged(change.slot)
    else => none
  }
}

pub fn Scene.apply(edit self, change: Change) {
  claim match change.action {
    :log(hold) | :correct(hold) => @logged_at(change.slot) == hold
    :retract => @logged_at(change.slot) is none
  }

  claim every other: Slot {
    other == change.slot or @logged_at(other) == (old self).logged_at(other)
  }

  hold: Hold? = match change.action {
    :log(hold) | :correct(hold) => hold
    :retract => none
  }

  @tracks.get_or_insert((change.slot.take_name, change.slot.prop), Track.new())
    .set(change.slot.line, hold)
}

// Makes the changes in order, and fails at the first that's refused.
pub fn Scene.after(take self, changes: [Change]) -> Scene fails Refusal {
  // Logging never loses an entry or alters one.
  claim if succeeds and changes.all(change => change.action is :log(_)) {
    every slot: Slot {
      if (old self).logged_at(slot) is some(hold) { result.logged_at(slot) == hold }
    }
  }

  for change in changes {
    if @refusal(change) is some(reason) { fail reason }
    @apply(change)
  }

  self
}

// Returns the props that have an entry in any take, sorted by name.
pub fn Scene.tracked_props(self) -> List<Name> {
  claim every slot: Slot {
    if @logged_at(slot) is not none { result.has(slot.prop) }
  }

  claim every prop in result {
    any key, track in @tracks { key.1 == prop and not track.entries.is_empty() }
  }

  logged = @tracks.filter_map((key, track) => if track.entries.is_empty() { none } else { key.1 })
  Set.of(logged).keys().sorted()
}

pub fn Scene.has_take(self, take_name: Name) -> Bool {
  @tracks.any((key, track) => key.0 == take_name and not track.entries.is_empty())
}

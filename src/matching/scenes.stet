pub module

// A scene's entries, and the rules for changing them.
import ./holds { Hold, Line, Name, are_in_order, end_of_scene }
import ./tracks { Track }

// What an entry is about. A scene has at most one entry for each.
pub data Slot { take_name: Name, line: Line, prop: Name }

pub type Action = log(Hold) | correct(Hold) | retract
pub data Change { slot: Slot, action: Action }

pub type Refusal = already_logged(Slot, Hold) | not_logged(Slot)

// What the slot holds after these changes, if it held `had` before. The last change to it decides.
pub spec fn entry_after(had: Hold?, changes: [Change], slot: Slot) -> Hold? {
  latest = changes.last() else return had
  if latest.slot != slot { return entry_after(had, changes[..changes.size - 1], slot) }
  match latest.action {
    :log(hold) | :correct(hold) => hold
    :retract => none
  }
}

pub proof fn changes_add_up(earlier: [Change], later: [Change], slot: Slot) {
  claim entry_after(entry_after(none, earlier, slot), later, slot)
    == entry_after(none, earlier + later, slot)
}

// A log needs a slot that's empty or says the same, and the other actions need an entry.
spec fn is_allowed(action: Action, had: Hold?) -> Bool {
  match action {
    :log(hold) => had is none or had == hold
    :correct(_) | :retract => had is not none
  }
}

// Each change is allowed, once those before it have been made.
pub spec fn are_allowed(scene: Scene, changes: [Change]) -> Bool {
  every at, change in changes {
    is_allowed(change.action, entry_after(scene.logged_at(change.slot), changes[..at], change.slot))
  }
}

pub type Scene { pub readonly tracks: Map<(Name, Name), Track> = Map() }  // by take and prop

pub fn Scene.new() -> Scene {
  claim every slot: Slot { result.logged_at(slot) is none }

  Scene {}
}

pub fn Scene.logged_at(self, slot: Slot) -> Hold? {
  (try @tracks.get((slot.take_name, slot.prop))).logged_at(slot.line)
}

// Returns where the prop is on the slot's line, or none if the take hasn't logged it by then.
pub fn Scene.hold_at(self, slot: Slot) -> Hold? {
  (try @tracks.get((slot.take_name, slot.prop))).hold_at(slot.line)
}

// A line has the state of its own entry, or else of the line before it in the same take.
pub proof fn state_carries_forward(scene: Scene, slot: Slot) {
  claim if scene.logged_at(slot) is some(hold) {
    scene.hold_at(slot) == hold
  } else if slot.line == 1 {
    scene.hold_at(slot) is none
  } else {
    scene.hold_at(slot) == scene.hold_at(Slot { ..slot, line: slot.line - 1 })
  }
}

// The entries decide every state, so to rebuild a scene it's enough to rebuild its entries.
pub proof fn entries_decide_states(one: Scene, other: Scene, slot: Slot) {
  require every each: Slot { one.logged_at(each) == other.logged_at(each) }
  decreases slot.line
  claim one.hold_at(slot) == other.hold_at(slot)

  state_carries_forward(one, slot)
  state_carries_forward(other, slot)
  if slot.line > 1 {
    entries_decide_states(one, other, Slot { ..slot, line: slot.line - 1 })
  }
}

// Returns the line of the prop's first entry in the take.
pub fn Scene.first_line(self, take_name: Name, prop: Name) -> Line? {
  claim every line: Line {
    (@hold_at(Slot { take_name, line, prop }) is not none)
      == (result is some(first) and first <= line)
  }

  (try @tracks.get((take_name, prop))).entries.first()?.line
}

// Returns the last line before the prop's next entry in the take.
pub fn Scene.steady_through(self, slot: Slot) -> Line {
  claim result >= slot.line
  claim every line: Line {
    if slot.line <= line <= result { @hold_at(Slot { ..slot, line }) == @hold_at(slot) }
  }

  track = @tracks.get((slot.take_name, slot.prop)) else return end_of_scene
  track.steady_through(slot.line)
}

// A wrong line or take is easy to type, so each action has to expect what's there. Logging the same
// thing twice is allowed, so that a command can be repeated after a crash.
pub fn Scene.refusal(self, change: Change) -> Refusal? {
  claim (result is none) == is_allowed(change.action, @logged_at(change.slot))

  match (change.action, @logged_at(change.slot)) {
    (:log(hold), some(had)) if hold != had => :already_logged(change.slot, had)
    (:correct(_) | :retract, none) => :not_logged(change.slot)
    else => none
  }
}

pub fn Scene.apply(edit self, change: Change) {
  claim match change.action {
    :log(hold) | :correct(hold) => @logged_at(change.slot) == hold
    :retract => @logged_at(change.slot) is none
  }

  claim every other: Slot {
    other == change.slot or @logged_at(other) == (old self).logged_at(other)
  }

  hold: Hold? = match change.action {
    :log(hold) | :correct(hold) => hold
    :retract => none
  }

  @tracks.get_or_insert((change.slot.take_name, change.slot.prop), Track.new())
    .set(change.slot.line, hold)
}

// Makes the changes in order, and fails at the first that's refused.
pub fn Scene.after(take self, changes: [Change]) -> Scene fails Refusal {
  claim succeeds == are_allowed(old self, changes)
  claim if succeeds {
    every slot: Slot {
      result.logged_at(slot) == entry_after((old self).logged_at(slot), changes, slot)
    }
  }

  // Logging never loses an entry or alters one.
  claim if succeeds and changes.all(change => change.action is :log(_)) {
    every slot: Slot {
      if (old self).logged_at(slot) is some(hold) { result.logged_at(slot) == hold }
    }
  }

  for at, change in changes {
    invariant are_allowed(old self, changes[..at])
    invariant every slot: Slot {
      @logged_at(slot) == entry_after((old self).logged_at(slot), changes[..at], slot)
    }

    if @refusal(change) is some(reason) { fail reason }
    @apply(change)
  }

  self
}

// Names an entry of each track that has any, for the two claims below that say one exists.
proof fn first_entries_are_logged(scene: Scene) {
  claim every key, track in scene.tracks {
    if track.entries.first() is some(first) {
      scene.logged_at(Slot { take_name: key.0, line: first.line, prop: key.1 }) is not none
    }
  }
}

// Returns the props that have an entry in any take, sorted by name.
pub fn Scene.tracked_props(self) -> List<Name> {
  claim every slot: Slot {
    if @logged_at(slot) is not none { result.has(slot.prop) }
  }

  claim every prop in result {
    any slot: Slot { slot.prop == prop and @logged_at(slot) is not none }
  }

  claim are_in_order(result)

  proof first_entries_are_logged(self)
  logged = @tracks.filter_map((key, track) => if track.entries.is_empty() { none } else { key.1 })
  Set.of(logged).keys().sorted()
}

pub fn Scene.has_take(self, take_name: Name) -> Bool {
  claim result == any slot: Slot { slot.take_name == take_name and @logged_at(slot) is not none }

  proof first_entries_are_logged(self)
  @tracks.any((key, track) => key.0 == take_name and not track.entries.is_empty())
}

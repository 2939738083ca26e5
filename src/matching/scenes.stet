pub module

// A scene's entries, its takes' ranges, and the rules for changing them.
import ./holds { Hold, Line, Name, are_in_order, end_of_scene, take_order }
import ./ranges { Range, whole_scene }
import ./tracks { Track }

// What an entry is about. A scene has at most one entry for each.
pub data Slot { take_name: Name, line: Line, prop: Name }

pub type Action = log(Hold) | correct(Hold) | retract
pub data Change { slot: Slot, action: Action }

// Sets the lines that a take covers.
pub data Shot { take_name: Name, range: Range }

pub type Refusal =
  | already_logged(Slot, Hold)
  | not_logged(Slot)
  | outside_range(Slot, Range)
  | unknown_take(Name)
  | leaves_entry_outside(Shot, Line)
  | unknown_prop(Name)
  // A rename would put this entry where that other prop has one with a different hold.
  | holds_clash(Slot, Hold, Name, Hold)

// What the slot holds after these changes, if it held `had` before. The last change to it decides.
pub spec fn entry_after(had: Hold?, changes: [Change], slot: Slot) -> Hold? {
  latest = changes.last() else return had
  if latest.slot != slot { return entry_after(had, changes[..changes.size - 1], slot) }
  match latest.action {
    :log(hold) | :correct(hold) => hold
    :retract => none
  }
}

pub proof fn changes_add_up(earlier: [Change], later: [Change], slot: Slot) {
  claim entry_after(entry_after(none, earlier, slot), later, slot)
    == entry_after(none, earlier + later, slot)
}

// The take's range after these shots. The last one for it decides.
pub spec fn range_after(shots: [Shot], take_name: Name) -> Range {
  latest = shots.last() else return whole_scene
  if latest.take_name == take_name { return latest.range }
  range_after(shots[..shots.size - 1], take_name)
}

// A log needs a slot that's in its take's range, and is empty or says the same. The other actions
// need an entry.
spec fn is_allowed(change: Change, had: Hold?, range: Range) -> Bool {
  match change.action {
    :log(hold) => range.has(change.slot.line) and (had is none or had == hold)
    :correct(_) | :retract => had is not none
  }
}

// Each change is allowed, once those before it have been made.
pub spec fn are_allowed(scene: Scene, changes: [Change]) -> Bool {
  every at, change in changes {
    is_allowed(
      change,
      entry_after(scene.logged_at(change.slot), changes[..at], change.slot),
      scene.range_of(change.slot.take_name),
    )
  }
}

// The take has an entry or a range, and all of its entries are in the new range.
pub spec fn is_shot_allowed(scene: Scene, shot: Shot) -> Bool {
  (scene.has_take(shot.take_name) or scene.range_of(shot.take_name) != whole_scene)
    and every slot: Slot {
      if slot.take_name == shot.take_name and scene.logged_at(slot) is not none {
        shot.range.has(slot.line)
      }
    }
}

// No entry lies outside its take's range.
pub spec fn is_within_ranges(scene: Scene) -> Bool {
  every slot: Slot {
    if scene.logged_at(slot) is not none { scene.range_of(slot.take_name).has(slot.line) }
  }
}

// A track stays when its last entry is retracted, so that replay needn't make it again. So a take
// or a prop can be in a key and yet be unknown, and only a track that has entries counts.
pub type Scene {
  tracks: Map<(Name, Name), Track> = Map(),  // by take and prop
  ranges: Map<Name, Range> = Map(),          // by take
}

pub fn Scene.new() -> Scene {
  claim every slot: Slot { result.logged_at(slot) is none }
  claim every take_name: Name { result.range_of(take_name) == whole_scene }

  Scene {}
}

// To have no range is the same as to cover the whole scene.
pub fn Scene.range_of(self, take_name: Name) -> Range { @ranges.get(take_name) else whole_scene }

pub fn Scene.logged_at(self, slot: Slot) -> Hold? {
  (try @tracks.get((slot.take_name, slot.prop))).logged_at(slot.line)
}

// Returns where the prop is on the slot's line, or none if the take hasn't logged it by then.
pub fn Scene.hold_at(self, slot: Slot) -> Hold? {
  (try @tracks.get((slot.take_name, slot.prop))).hold_at(slot.line)
}

// A line has the state of its own entry, or else of the line before it in the same take.
pub proof fn state_carries_forward(scene: Scene, slot: Slot) {
  claim if scene.logged_at(slot) is some(hold) {
    scene.hold_at(slot) == hold
  } else if slot.line == 1 {
    scene.hold_at(slot) is none
  } else {
    scene.hold_at(slot) == scene.hold_at(Slot { ..slot, line: slot.line - 1 })
  }
}

// The entries decide every state, so to rebuild a scene it's enough to rebuild its entries.
pub proof fn entries_decide_states(one: Scene, other: Scene, slot: Slot) {
  require every each: Slot { one.logged_at(each) == other.logged_at(each) }
  decreases slot.line
  claim one.hold_at(slot) == other.hold_at(slot)

  state_carries_forward(one, slot)
  state_carries_forward(other, slot)
  if slot.line > 1 {
    entries_decide_states(one, other, Slot { ..slot, line: slot.line - 1 })
  }
}

// Returns the line of the prop's first entry in the take.
pub fn Scene.first_line(self, take_name: Name, prop: Name) -> Line? {
  claim every line: Line {
    (@hold_at(Slot { take_name, line, prop }) is not none)
      == (result is some(first) and first <= line)
  }

  (try @tracks.get((take_name, prop))).entries.first()?.line
}

// Returns the last line before the prop's next entry in the take.
pub fn Scene.steady_through(self, slot: Slot) -> Line {
  claim result >= slot.line
  claim every line: Line {
    if slot.line <= line <= result { @hold_at(Slot { ..slot, line }) == @hold_at(slot) }
  }

  track = @tracks.get((slot.take_name, slot.prop)) else return end_of_scene
  track.steady_through(slot.line)
}

// A wrong line or take is easy to type, so each action has to expect what's there. Logging the same
// thing twice is allowed, so that a command can be repeated after a crash.
pub fn Scene.refusal(self, change: Change) -> Refusal? {
  claim (result is none)
    == is_allowed(change, @logged_at(change.slot), @range_of(change.slot.take_name))

  range = @range_of(change.slot.take_name)
  match (change.action, @logged_at(change.slot)) {
    (:log(_), _) if not range.has(change.slot.line) => :outside_range(change.slot, range)
    (:log(hold), some(had)) if hold != had => :already_logged(change.slot, had)
    (:correct(_) | :retract, none) => :not_logged(change.slot)
    else => none
  }
}

pub fn Scene.apply(edit self, change: Change) {
  claim match change.action {
    :log(hold) | :correct(hold) => @logged_at(change.slot) == hold
    :retract => @logged_at(change.slot) is none
  }

  claim every other: Slot {
    other == change.slot or @logged_at(other) == (old self).logged_at(other)
  }

  claim every take_name: Name { @range_of(take_name) == (old self).range_of(take_name) }

  hold: Hold? = match change.action {
    :log(hold) | :correct(hold) => hold
    :retract => none
  }

  @tracks.get_or_insert((change.slot.take_name, change.slot.prop), Track.new())
    .set(change.slot.line, hold)
}

// Makes the changes in order, and fails at the first that's refused.
pub fn Scene.after(take self, changes: [Change]) -> Scene fails Refusal {
  claim succeeds == are_allowed(old self, changes)
  claim if succeeds {
    every slot: Slot {
      result.logged_at(slot) == entry_after((old self).logged_at(slot), changes, slot)
    }
  }

  // Logging never loses an entry or alters one.
  claim if succeeds and changes.all(change => change.action is :log(_)) {
    every slot: Slot {
      if (old self).logged_at(slot) is some(hold) { result.logged_at(slot) == hold }
    }
  }

  claim if succeeds {
    every take_name: Name { result.range_of(take_name) == (old self).range_of(take_name) }
  }

  claim if succeeds and is_within_ranges(old self) { is_within_ranges(result) }

  for at, change in changes {
    invariant are_allowed(old self, changes[..at])
    invariant every take_name: Name { @range_of(take_name) == (old self).range_of(take_name) }
    invariant if is_within_ranges(old self) { is_within_ranges(self) }
    invariant every slot: Slot {
      @logged_at(slot) == entry_after((old self).logged_at(slot), changes[..at], slot)
    }

    if @refusal(change) is some(reason) { fail reason }
    @apply(change)
  }

  self
}

// Returns the line of the take's earliest entry that's outside the shot's range.
fn Scene.earliest_outside(self, shot: Shot) -> Line? {
  claim every slot: Slot {
    if slot.take_name == shot.take_name
        and @logged_at(slot) is not none
        and not shot.range.has(slot.line) {
      result is some(line) and line <= slot.line
    }
  }

  claim if result is some(line) {
    not shot.range.has(line) and any prop: Name {
      @logged_at(Slot { take_name: shot.take_name, line, prop }) is not none
    }
  }

  prove every key, track in @tracks {
    if track.first_outside(shot.range) is some(line) {
      @logged_at(Slot { take_name: key.0, line, prop: key.1 }) is not none
    }
  }

  @tracks
    .filter_map((key, track) => {
      if key.0 == shot.take_name { track.first_outside(shot.range) } else { none }
    })
    .min()
}

// Sets the take's range, without asking whether that's allowed.
pub fn Scene.set_range(edit self, shot: Shot) {
  claim every take_name: Name {
    @range_of(take_name)
      == if take_name == shot.take_name { shot.range } else { (old self).range_of(take_name) }
  }

  claim every slot: Slot { @logged_at(slot) == (old self).logged_at(slot) }

  @ranges[shot.take_name] = shot.range
}

// Sets the take's range, or fails if that's refused.
pub fn Scene.after_shot(take self, shot: Shot) -> Scene fails Refusal {
  claim succeeds == is_shot_allowed(old self, shot)
  claim if succeeds and is_within_ranges(old self) { is_within_ranges(result) }

  if not @has_take(shot.take_name) and @range_of(shot.take_name) == whole_scene {
    fail Refusal.unknown_take(shot.take_name)
  }

  if @earliest_outside(shot) is some(line) { fail Refusal.leaves_entry_outside(shot, line) }
  @set_range(shot)
  self
}

// Names an entry of each track that has any, for the two claims below that say one exists.
proof fn first_entries_are_logged(scene: Scene) {
  claim every key, track in scene.tracks {
    if track.entries.first() is some(first) {
      scene.logged_at(Slot { take_name: key.0, line: first.line, prop: key.1 }) is not none
    }
  }
}

// Returns the names that `pick` gives for each take and prop that have an entry.
fn Scene.names_in_use(self, pick: fn(Name, Name) -> Name?) -> Set<Name> {
  Set.of(@tracks.filter_map((key, track) => if track.entries.is_empty() {
    none
  } else {
    pick(key.0, key.1)
  }))
}

// Returns the props that have an entry in any take, sorted by name.
pub fn Scene.tracked_props(self) -> List<Name> {
  claim every slot: Slot {
    if @logged_at(slot) is not none { result.has(slot.prop) }
  }

  claim every prop in result {
    any slot: Slot { slot.prop == prop and @logged_at(slot) is not none }
  }

  claim are_in_order(result)

  proof first_entries_are_logged(self)
  @names_in_use((_, prop) => prop).keys().sorted()
}

// Returns the props that have an entry in the take.
pub fn Scene.props_in(self, take_name: Name) -> Set<Name> {
  claim every slot: Slot {
    if slot.take_name == take_name and @hold_at(slot) is not none { result.has(slot.prop) }
  }

  @names_in_use((logged_in, prop) => if logged_in == take_name { prop } else { none })
}

pub fn Scene.has_take(self, take_name: Name) -> Bool {
  claim result == any slot: Slot { slot.take_name == take_name and @logged_at(slot) is not none }

  proof first_entries_are_logged(self)
  @tracks.any((key, track) => key.0 == take_name and not track.entries.is_empty())
}

// Returns the takes that have an entry, in the order that they're listed.
pub fn Scene.take_names(self) -> List<Name> {
  claim every take_name: Name { result.has(take_name) == @has_take(take_name) }
  claim every j in 0..result.size {
    every i in 0..j { result[i] != result[j] }
  }

  @names_in_use((take_name, _) => take_name).keys().sorted_by(take_name => take_order(take_name))
}

spec fn is_chosen(slot: Slot, only_take: Name?, only_prop: Name?) -> Bool {
  (only_take is none or only_take == slot.take_name)
    and (only_prop is none or only_prop == slot.prop)
}

spec fn has_no_slot_twice(entries: [(Slot, Hold)]) -> Bool {
  every j in 0..entries.size {
    every i in 0..j { entries[i].0 != entries[j].0 }
  }
}

// Returns the entries by take, line and prop, which is the order that `show` lists them in.
pub fn Scene.entries(self, only_take: Name? = none, only_prop: Name? = none) -> List<(Slot, Hold)> {
  claim every each in result {
    is_chosen(each.0, only_take, only_prop) and @logged_at(each.0) == each.1
  }

  claim every slot: Slot {
    if is_chosen(slot, only_take, only_prop) and @logged_at(slot) is some(hold) {
      result.has((slot, hold))
    }
  }

  claim has_no_slot_twice(result)

  var found = List<(Slot, Hold)>()
  for (take_name, prop), track in @tracks {
    invariant has_no_slot_twice(found)
    invariant every each in found {
      is_chosen(each.0, only_take, only_prop)
        and @logged_at(each.0) == each.1
        and not _rest.has((each.0.take_name, each.0.prop))
    }

    invariant every slot: Slot {
      if is_chosen(slot, only_take, only_prop)
          and @logged_at(slot) is some(hold)
          and not _rest.has((slot.take_name, slot.prop)) {
        found.has((slot, hold))
      }
    }

    if only_take is some(wanted) and wanted != take_name { continue }
    if only_prop is some(wanted) and wanted != prop { continue }
    spec before = found
    for at, entry in track.entries {
      invariant found
        == before
          + track.entries[..at].map(done => (Slot { take_name, line: done.line, prop }, done.hold))

      found.push((Slot { take_name, line: entry.line, prop }, entry.hold))
    }
  }

  found.sort_by(((slot, _)) => (take_order(slot.take_name), slot.line, Str(slot.prop)))
  found
}

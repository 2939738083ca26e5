pub module

// Renaming a prop throughout a scene. That comes down to logging each of its entries under the new
// name, and retracting it under the old one.
import ./holds { Hold, Name }
import ./scenes { Change, Refusal, Scene, Slot, entry_after, is_within_ranges }

pub data Rename { old_prop: Name, new_prop: Name } where old_prop != new_prop

// What the slot holds once the prop has been renamed.
spec fn renamed_entry(scene: Scene, rename: Rename, slot: Slot) -> Hold? {
  if slot.prop == rename.old_prop { return none }
  if slot.prop != rename.new_prop { return scene.logged_at(slot) }
  scene.logged_at(Slot { ..slot, prop: rename.old_prop }) else scene.logged_at(slot)
}

// The old prop has an entry, and the new one has no different hold on the line of any of them.
pub spec fn is_rename_allowed(scene: Scene, rename: Rename) -> Bool {
  (any slot: Slot {
    slot.prop == rename.old_prop and scene.logged_at(slot) is not none
  })
    and every slot: Slot {
      if slot.prop == rename.old_prop
          and scene.logged_at(slot) is some(hold)
          and scene.logged_at(Slot { ..slot, prop: rename.new_prop }) is some(had) {
        had == hold
      }
    }
}

// The changes give the scene the entries that the rename asks for, and have as many retractions as
// the old prop had entries.
pub spec fn carry_out(changes: [Change], scene: Scene, rename: Rename) -> Bool {
  (every slot: Slot {
    entry_after(scene.logged_at(slot), changes, slot) == renamed_entry(scene, rename, slot)
  })
    and changes.count(change => change.action is :retract)
      == entries_of(scene, rename.old_prop).size
}

// What a rename must never do to the record.
pub proof fn renaming_does_no_harm(before: Scene, rename: Rename, changes: [Change], after: Scene) {
  require is_rename_allowed(before, rename) and carry_out(changes, before, rename)
  require every slot: Slot {
    after.logged_at(slot) == entry_after(before.logged_at(slot), changes, slot)
  }

  // Nothing is left under the old name, and no third prop changes.
  claim every slot: Slot {
    if slot.prop == rename.old_prop {
      after.logged_at(slot) is none
    } else {
      slot.prop == rename.new_prop or after.logged_at(slot) == before.logged_at(slot)
    }
  }

  // No entry of either prop is lost or overwritten.
  claim every slot: Slot {
    if (slot.prop == rename.old_prop or slot.prop == rename.new_prop)
        and before.logged_at(slot) is some(hold) {
      after.logged_at(Slot { ..slot, prop: rename.new_prop }) == hold
    }
  }

  // No entry lands outside its take's range.
  claim if is_within_ranges(before) {
    every slot: Slot {
      if after.logged_at(slot) is not none { before.range_of(slot.take_name).has(slot.line) }
    }
  }
}

spec fn has_no_slot_twice(entries: [(Slot, Hold)]) -> Bool {
  every j in 0..entries.size {
    every i in 0..j { entries[i].0 != entries[j].0 }
  }
}

// Returns the prop's entries, in the order that they're listed.
fn entries_of(scene: Scene, prop: Name) -> List<(Slot, Hold)> {
  claim every each in result { each.0.prop == prop and scene.logged_at(each.0) == each.1 }
  claim every slot: Slot {
    if slot.prop == prop and scene.logged_at(slot) is some(hold) { result.has((slot, hold)) }
  }

  claim has_no_slot_twice(result)

  take_names = scene.take_names()
  var found = List<(Slot, Hold)>()
  for takes_done, take_name in take_names {
    invariant has_no_slot_twice(found)
    invariant every each in found { take_names[..takes_done].has(each.0.take_name) }
    invariant every slot: Slot {
      if slot.prop == prop
          and take_names[..takes_done].has(slot.take_name)
          and scene.logged_at(slot) is some(hold) {
        found.has((slot, hold))
      }
    }

    track = scene.tracks.get((take_name, prop)) else continue
    spec before = found
    for at, entry in track.entries {
      invariant found
        == before
          + track.entries[..at].map(done => (Slot { take_name, line: done.line, prop }, done.hold))

      found.push((Slot { take_name, line: entry.line, prop }, entry.hold))
    }
  }

  found
}

// Returns the changes that make the rename, or fails if it's refused.
pub fn Rename.changes_in(self, scene: Scene) -> List<Change> fails Refusal {
  claim succeeds == is_rename_allowed(scene, self)
  claim if succeeds { carry_out(result, scene, self) }

  entries = entries_of(scene, @old_prop)
  if entries.is_empty() { fail Refusal.unknown_prop(@old_prop) }

  var changes = List<Change>()
  for at, (slot, hold) in entries {
    invariant changes.count(change => change.action is :retract) == at
    invariant every done in entries[..at] {
      if scene.logged_at(Slot { ..done.0, prop: @new_prop }) is some(had) { had == done.1 }
    }

    invariant every each: Slot {
      entry_after(scene.logged_at(each), changes, each)
        == if entries[..at].any(done => done.0 == Slot { ..each, prop: @old_prop }) {
          renamed_entry(scene, self, each)
        } else {
          scene.logged_at(each)
        }
    }

    renamed = Slot { ..slot, prop: @new_prop }
    if scene.logged_at(renamed) is some(had) and had != hold {
      fail Refusal.holds_clash(slot, hold, @new_prop, had)
    }

    changes.push(Change { slot: renamed, action: :log(hold) })
    changes.push(Change { slot, action: :retract })
  }

  changes
}

// Returns how many entries a rename's changes take from the old name.
pub fn entry_count(changes: [Change]) -> Int { changes.count(change => change.action is :retract) }

// An entry of the old prop before a merge, and what the new prop had on that line.
pub data MergedEntry { slot: Slot, hold: Hold, new_props_hold: Hold? }

// If the new prop is tracked, these are the old prop's entries, once each. Otherwise there are
// none.
pub spec fn are_merged(found: [MergedEntry], scene: Scene, rename: Rename) -> Bool {
  if every slot: Slot {
    slot.prop != rename.new_prop or scene.logged_at(slot) is none
  } {
    return found.is_empty()
  }

  (every each in found {
    each.slot.prop == rename.old_prop
      and scene.logged_at(each.slot) == each.hold
      and scene.logged_at(Slot { ..each.slot, prop: rename.new_prop }) == each.new_props_hold
  })
    and (every slot: Slot {
      if slot.prop == rename.old_prop and scene.logged_at(slot) is not none {
        found.any(each => each.slot == slot)
      }
    })
    and every j in 0..found.size {
      every i in 0..j { found[i].slot != found[j].slot }
    }
}

// Returns the entries that the rename would merge into another prop, in the order that they're
// listed.
pub fn Rename.merged_in(self, scene: Scene) -> List<MergedEntry> {
  claim are_merged(result, scene, self)

  if not scene.tracked_props().has(@new_prop) { return [] }
  entries_of(scene, @old_prop).map(((slot, hold)) => {
    MergedEntry { slot, hold, new_props_hold: scene.logged_at(Slot { ..slot, prop: @new_prop }) }
  })
}

// What the slot held before a merge, going by nothing but its list and the scene that it left.
spec fn entry_before(after: Scene, rename: Rename, merged: [MergedEntry], slot: Slot) -> Hold? {
  if slot.prop != rename.old_prop and slot.prop != rename.new_prop { return after.logged_at(slot) }
  listed = merged.first_where(each => each.slot == Slot { ..slot, prop: rename.old_prop })
    else return after.logged_at(slot)
  if slot.prop == rename.old_prop { listed.hold } else { listed.new_props_hold }
}

// Two props never become one without a list that's enough to put both back.
pub proof fn a_merge_can_be_undone(
  before: Scene,
  rename: Rename,
  merged: [MergedEntry],
  after: Scene,
) {
  require is_rename_allowed(before, rename) and are_merged(merged, before, rename)
  require every slot: Slot { after.logged_at(slot) == renamed_entry(before, rename, slot) }
  claim if merged.is_empty() {
    every slot: Slot {
      if slot.prop == rename.new_prop { before.logged_at(slot) is none }
    }
  } else {
    every slot: Slot {
      entry_before(after, rename, merged, slot) == before.logged_at(slot)
    }
  }
}

pub module

// Renaming a prop throughout a scene. That comes down to logging each of its entries under the new
// name, and retracting it under the old one.
import ./holds { Hold, Name }
import ./scenes { Change, Refusal, Scene, Slot, entry_after, is_within_ranges }

pub data Rename { old_prop: Name, new_prop: Name } where old_prop != new_prop

// What the slot holds once the prop has been renamed.
spec fn renamed_entry(scene: Scene, rename: Rename, slot: Slot) -> Hold? {
  if slot.prop == rename.old_prop { return none }
  if slot.prop != rename.new_prop { return scene.logged_at(slot) }
  scene.logged_at(Slot { ..slot, prop: rename.old_prop }) else scene.logged_at(slot)
}

// The old prop has an entry, and the new one has no different hold on the line of any of them.
pub spec fn is_rename_allowed(scene: Scene, rename: Rename) -> Bool {
  (any slot: Slot {
    slot.prop == rename.old_prop and scene.logged_at(slot) is not none
  })
    and every slot: Slot {
      if slot.prop == rename.old_prop
          and scene.logged_at(slot) is some(hold)
          and scene.logged_at(Slot { ..slot, prop: rename.new_prop }) is some(had) {
        had == hold
      }
    }
}

// The changes give the scene the entries that the rename asks for.
pub spec fn are_changes_for(changes: [Change], scene: Scene, rename: Rename) -> Bool {
  every slot: Slot {
    entry_after(scene.logged_at(slot), changes, slot) == renamed_entry(scene, rename, slot)
  }
}

// What a rename must never do to the record.
pub proof fn renaming_does_no_harm(before: Scene, rename: Rename, changes: [Change], after: Scene) {
  require is_rename_allowed(before, rename) and are_changes_for(changes, before, rename)
  require every slot: Slot {
    after.logged_at(slot) == entry_after(before.logged_at(slot), changes, slot)
  }

  // Nothing is left under the old name, and no third prop changes.
  claim every slot: Slot {
    if slot.prop == rename.old_prop {
      after.logged_at(slot) is none
    } else {
      slot.prop == rename.new_prop or after.logged_at(slot) == before.logged_at(slot)
    }
  }

  // No entry of either prop is lost or overwritten.
  claim every slot: Slot {
    if (slot.prop == rename.old_prop or slot.prop == rename.new_prop)
        and before.logged_at(slot) is some(hold) {
      after.logged_at(Slot { ..slot, prop: rename.new_prop }) == hold
    }
  }

  // No entry lands outside its take's range.
  claim if is_within_ranges(before) {
    every slot: Slot {
      if after.logged_at(slot) is not none { before.range_of(slot.take_name).has(slot.line) }
    }
  }
}

// An entry of the old prop, and what the new prop had on that line before the rename.
pub data MovedEntry { slot: Slot, hold: Hold, new_props_hold: Hold? }

// What a rename does to one scene. `moved` is in the order that `show` lists it, and it's a merge
// if the new prop was already tracked.
pub data Renaming { rename: Rename, moved: List<MovedEntry>, is_merge: Bool }

// These are the old prop's entries, once each.
spec fn are_moved(found: [MovedEntry], scene: Scene, rename: Rename) -> Bool {
  (every each in found {
    each.slot.prop == rename.old_prop
      and scene.logged_at(each.slot) == each.hold
      and scene.logged_at(Slot { ..each.slot, prop: rename.new_prop }) == each.new_props_hold
  })
    and (every slot: Slot {
      if slot.prop == rename.old_prop and scene.logged_at(slot) is not none {
        found.any(each => each.slot == slot)
      }
    })
    and every j in 0..found.size {
      every i in 0..j { found[i].slot != found[j].slot }
    }
}

pub spec fn is_renaming_of(renaming: Renaming, scene: Scene, rename: Rename) -> Bool {
  renaming.rename == rename
    and are_moved(renaming.moved, scene, rename)
    and renaming.is_merge == any slot: Slot {
      slot.prop == rename.new_prop and scene.logged_at(slot) is not none
    }
}

// Works out what the rename would do to the scene, or fails if it's refused.
pub fn Rename.plan(self, scene: Scene) -> Renaming fails Refusal {
  claim succeeds == is_rename_allowed(scene, self)
  claim if succeeds { is_renaming_of(result, scene, self) }

  entries = scene.entries(only_prop: @old_prop)
  if entries.is_empty() { fail Refusal.unknown_prop(@old_prop) }

  is_merge = scene.tracked_props().has(@new_prop)
  var moved = List<MovedEntry>()
  for (slot, hold) in take entries {
    new_props_hold = if is_merge { scene.logged_at(Slot { ..slot, prop: @new_prop }) } else { none }
    if new_props_hold is some(had) and had != hold {
      fail Refusal.holds_clash(slot, hold, @new_prop, had)
    }

    moved.push(MovedEntry { slot, hold, new_props_hold })
  }

  Renaming { rename: self, moved, is_merge }
}

// Returns the changes to save.
pub fn Renaming.changes(self) -> List<Change> {
  claim result.count(change => change.action is :retract) == @moved.size
  claim every scene: Scene {
    if are_moved(@moved, scene, @rename) { are_changes_for(result, scene, @rename) }
  }

  var changes = List<Change>()
  for at, entry in @moved {
    invariant changes.count(change => change.action is :retract) == at
    invariant every scene: Scene {
      every slot: Slot {
        if are_moved(@moved, scene, @rename) {
          entry_after(scene.logged_at(slot), changes, slot)
            == if @moved[..at].any(done => done.slot == Slot { ..slot, prop: @rename.old_prop }) {
              renamed_entry(scene, @rename, slot)
            } else {
              scene.logged_at(slot)
            }
        }
      }
    }

    renamed = Slot { ..entry.slot, prop: @rename.new_prop }
    changes.push(Change { slot: renamed, action: :log(entry.hold) })
    changes.push(Change { slot: entry.slot, action: :retract })
  }

  changes
}

// What the slot held before a merge, going by nothing but its list and the scene that it left.
spec fn entry_before(after: Scene, rename: Rename, moved: [MovedEntry], slot: Slot) -> Hold? {
  if slot.prop != rename.old_prop and slot.prop != rename.new_prop { return after.logged_at(slot) }
  listed = moved.first_where(each => each.slot == Slot { ..slot, prop: rename.old_prop })
    else return after.logged_at(slot)
  if slot.prop == rename.old_prop { listed.hold } else { listed.new_props_hold }
}

// Two props never become one without a list that's enough to put both back.
pub proof fn a_merge_can_be_undone(
  before: Scene,
  rename: Rename,
  renaming: Renaming,
  after: Scene,
) {
  require is_rename_allowed(before, rename) and is_renaming_of(renaming, before, rename)
  require every slot: Slot { after.logged_at(slot) == renamed_entry(before, rename, slot) }
  claim if renaming.is_merge {
    every slot: Slot {
      entry_before(after, rename, renaming.moved, slot) == before.logged_at(slot)
    }
  } else {
    every slot: Slot {
      if slot.prop == rename.new_prop { before.logged_at(slot) is none }
    }
  }
}

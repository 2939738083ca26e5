pub module

// Renaming a prop throughout a scene. That comes down to logging each of its entries under the new
// name, and retracting it under the old one.
import ./holds { Hold, Name }
import ./scenes { Change, Refusal, Scene, Slot }

pub data Rename { old_prop: Name, new_prop: Name } where old_prop != new_prop

// Returns the prop's entries, in the order that they're listed.
fn entries_of(scene: Scene, prop: Name) -> List<(Slot, Hold)> {
  var found = List<(Slot, Hold)>()
  for take_name in scene.take_names() {
    track = scene.tracks.get((take_name, prop)) else continue
    for entry in track.entries {
      found.push((Slot { take_name, line: entry.line, prop }, entry.hold))
    }
  }

  found
}

// Returns the changes that make the rename, or fails if it's refused.
pub fn Rename.changes_in(self, scene: Scene) -> List<Change> fails Refusal {
  entries = entries_of(scene, @old_prop)
  if entries.is_empty() { fail Refusal.unknown_prop(@old_prop) }

  var changes = List<Change>()
  for (slot, hold) in entries {
    renamed = Slot { ..slot, prop: @new_prop }
    if scene.logged_at(renamed) is some(had) and had != hold {
      fail Refusal.holds_clash(slot, hold, @new_prop, had)
    }

    changes.push(Change { slot: renamed, action: :log(hold) })
    changes.push(Change { slot, action: :retract })
  }

  changes
}

// Returns how many entries a rename's changes take from the old name.
pub fn entry_count(changes: [Change]) -> Int { changes.count(change => change.action is :retract) }

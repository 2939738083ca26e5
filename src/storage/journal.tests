import io
import system { FakeDisk }
import tasks
import matching/ranges { Range }
import matching/scenes { Action, Slot }
import ./log_files { log_name, old_log_name }

with Fs, Disk, FileInfo, FileControl = FakeDisk.new()

const cup = Slot { take_name: "1", line: 3, prop: "cup" }

test "a scene with no log is empty" { expect load("shoot", "12").tracked_props() == [] }

test "a commit is replayed, in its own scene only" {
  _ = commit("shoot", "12/a", :change([Change { slot: cup, action: :log(:on("bar")) }]))
  expect load("shoot", "12/a").logged_at(cup) == :on("bar")
  expect load("shoot", "12%2Fa").logged_at(cup) is none
}

// Each printable ASCII character, and the endings that a log's files have.
fn endings() -> List<Text> {
  List.filled_by(94, at => "{Char(u8(33 + at))}") + [".0", ".1", "~.0", ".end", ".torn", "%7e"]
}

test "a scene's log doesn't depend on which other scenes there are" {
  longer = Name.read("12{each(endings())}") else panic("it's a name")
  names: List<Name> = each(["12", longer], [longer, "12"])
  for line in [1, 2] {
    for name in names {
      _ = commit("shoot", name, :change([
        Change { slot: Slot { ..cup, line }, action: :log(:on(name)) },
      ]))
    }
  }

  for name in names {
    for line in [1, 2] {
      expect load("shoot", name).logged_at(Slot { ..cup, line }) == :on(name)
    }
  }
}

test "every change in a record is replayed" {
  key = Slot { ..cup, prop: "key" }
  _ = commit("shoot", "12", :change([cup, key].map(slot => Change { slot, action: :log(:left) })))
  _ = commit("shoot", "12", :change([
    Change { slot: cup, action: :correct(:on("bar")) },
    Change { slot: key, action: :retract },
  ]))

  scene = load("shoot", "12")
  expect scene.logged_at(cup) == :on("bar") and scene.logged_at(key) is none
}

test "if one change is refused, none is saved" {
  changes = [Change { slot: cup, action: :log(:left) }, Change { slot: cup, action: :log(:both) }]
  expect commit("shoot", "12", :change(changes)) fails scenes.Refusal(_)
  expect load("shoot", "12").logged_at(cup) is none
}

test "a take's latest range is replayed, beside its entries" {
  _ = commit("shoot", "12", :change([Change { slot: cup, action: :log(:left) }]))
  for range in [Range { first: 3, last: 3 }, whole_scene, Range { first: 2, last: 6 }] {
    _ = commit("shoot", "12", :shot(Shot { take_name: "1", range }))
    scene = load("shoot", "12")
    expect scene.range_of("1") == range and scene.range_of("2") == whole_scene
    expect scene.logged_at(cup) == :left
  }
}

test "a range that's refused isn't saved" {
  late = Shot { take_name: "1", range: Range { first: 4, last: 6 } }
  expect commit("shoot", "12", :shot(late)) fails scenes.Refusal(:unknown_take(_))
  expect not is_started("shoot", log_name("12"))

  _ = commit("shoot", "12", :change([Change { slot: cup, action: :log(:left) }]))
  expect commit("shoot", "12", :shot(late)) fails scenes.Refusal(:leaves_entry_outside(_, 3))
  expect load("shoot", "12").range_of("1") == whole_scene
}

test "a record that can't be read is damage, and isn't skipped" {
  var log = wal.open_blocking("shoot", log_name("12"), _ => true)
  log.append("not a record")
  expect load("shoot", "12") fails BadLog(:damaged("scene-12"))
}

test "a commit waits about ten seconds for a locked log, and then saves nothing" {
  rival = wal.open_blocking("shoot", log_name("12"), _ => true)
  started = Clock.monotonic()
  expect commit("shoot", "12", :change([
    Change { slot: cup, action: :log(:left) },
  ])) fails error.Error { cause: :busy, .. }

  expect 8s <= Clock.monotonic() - started <= 12s
  expect rival.is_ok() and load("shoot", "12").logged_at(cup) is none
}

// Commits to the scene while another writer has the log of this name, and calls `meanwhile` before
// that one lets go. Returns whether the commit was saved.
fn commit_after_waiting(scene_name: Name, name: Str, meanwhile: concurrent fn()) -> Bool {
  (_, is_saved) = tasks.all(
    () => {
      _rival = wal.open_blocking("shoot", name, _ => true)
      _ = tasks.sleep(2s)
      meanwhile()
    },
    () => {
      _ = tasks.sleep(1s)
      _ = commit("shoot", scene_name, :change([
        Change { slot: cup, action: :log(:left) },
      ])) catch _ {
        return false
      }

      true
    },
  )

  is_saved
}

test "a commit that waits for a locked log doesn't replace a file that's lost meanwhile" {
  expect commit_after_waiting("13", log_name("13"), () => {})

  lost: Path = "shoot/scene-12.{each("0", "1")}"
  expect not commit_after_waiting("12", log_name("12"), () => io.remove(lost))
  expect not io.exists(lost)
}

test "a commit that waits for a locked log saves nothing if the scene gains another meanwhile" {
  expect not commit_after_waiting("12~", log_name("12~"), () => {
    _ = wal.open_blocking("shoot", old_log_name("12~"), _ => true)
  })
}

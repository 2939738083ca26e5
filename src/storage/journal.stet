pub module

// Keeps each scene in a write-ahead log of its own, so that a command's work doesn't grow with the
// rest of the shoot. A log is never checkpointed: it has a record for each command that was saved,
// and a scene has few enough of those to replay every time.
import backoff
import bytes { Bytes }
import error
import matching/holds { Name }
import matching/ranges { whole_scene }
import matching/renames { are_changes_for }
import matching/requests { Outcome, Request, is_outcome_of, is_request_allowed }
import matching/scenes { Change, Refusal, Scene, Shot, Slot, entry_after, range_after }
import server/wal
import ./log_files { BadLog, find_log, is_started }

// One command's changes. They share a record so that a crash keeps all of them or none.
data Record { changes: List<Change>, shot: Shot? = none }

Record is Bytes { is_saved = true }

claim every record: Record { bytes.try_decode<Record>(bytes.encode(record)) == record }

// A scene as far as its log has been read. `history` has the changes of those records, in order,
// and `shots` has their shots.
type Replay {
  scene: Scene = Scene.new(),
  history: ProofOnly<List<Change>> = proof_only([]),
  shots: ProofOnly<List<Shot>> = proof_only([]),
}
  claim every slot: Slot { @scene.logged_at(slot) == entry_after(none, @history, slot) }
  claim every take_name: Name { @scene.range_of(take_name) == range_after(@shots, take_name) }

// Returns false if the bytes aren't a record. It doesn't ask `Scene.refusal`, so that what was
// confirmed once will still replay if those rules change.
fn Replay.add(edit self, saved: [u8]) -> Bool {
  claim if bytes.try_decode<Record>(saved) is some(record) {
    result and @history == old @history + record.changes
  } else {
    not result and @history == old @history
  }

  claim if bytes.try_decode<Record>(saved) is some(record) and record.shot is some(shot) {
    @shots == old @shots + [shot]
  } else {
    @shots == old @shots
  }

  record = bytes.try_decode<Record>(saved) else return false
  for at, change in record.changes {
    // The history gains the record's changes in order, and none is skipped.
    invariant @history == old @history + record.changes[..at]

    // The scene and the history move together, one change at a time.
    invariant every slot: Slot { @scene.logged_at(slot) == entry_after(none, @history, slot) }

    @scene.apply(change)
    @history = proof_only(@history + [change])
  }

  if record.shot is some(shot) {
    @scene.set_range(shot)
    @shots = proof_only(@shots + [shot])
  }

  true
}

// Another command has the log for only a moment, so this tries again for about ten seconds.
fn when_free<T, E>(attempt: fn() -> T fails error.Error | E) -> T fails error.Error | E {
  var retries = backoff.Backoff.new(max_attempts: 140, first_delay: 2ms, max_delay: 100ms)
  loop {
    return attempt() catch error.Error(e) {
      if e.cause is :busy and retries.wait() { continue }
      fail e
    }
  }
}

// The replay has every record that was added, and nothing else.
spec fn is_complete(replay: Replay) -> Bool {
  (every Replay.add(so_far, _) returned _ {
    so_far.history.is_prefix_of(replay.history) and so_far.shots.is_prefix_of(replay.shots)
  })
    and ((replay.history.is_empty() and replay.shots.is_empty())
      or any Replay.add(so_far, _) returned _ {
        so_far.history == replay.history and so_far.shots == replay.shots
      })
}

// Replays the log as it is now, without locking it.
fn read_log(folder: Path, name: Str) -> Replay fails error.Error | BadLog {
  claim before wal.read(from, named, _) { from == folder and named == name }
  claim if succeeds { wal.read returned _ and is_complete(result) }

  var replay = Replay {}
  wal.read(folder, name, saved => {
    claim any Replay.add(_, added) returned is_read { added == saved and is_read == result }

    replay.add(saved)
  }) catch error.Error { cause: :damaged, .. } {
    fail BadLog.damaged(name)
  }

  replay
}

// Locks the log against other writers, creating it if it's missing, and replays it.
fn open_log(folder: Path, name: Str) -> (wal.BlockingLog, Replay) fails error.Error | BadLog {
  claim before wal.open_blocking(from, named, _) { from == folder and named == name }
  claim if succeeds { wal.open_blocking returned _ and is_complete(result.1) }

  var replay = Replay {}
  log = wal.open_blocking(folder, name, saved => {
    claim any Replay.add(_, added) returned is_read { added == saved and is_read == result }

    replay.add(saved)
  }) catch error.Error { cause: :damaged, .. } {
    fail BadLog.damaged(name)
  }

  (log, replay)
}

// Replays the scene's log, without writing anything. A scene that has no log is empty.
pub fn load(folder: Path, scene_name: Name) -> Scene {
  claim never uses files except [files.read]
  claim before read_log(from, name) {
    from == folder and find_log(folder, scene_name) returned name
  }

  claim if succeeds {
    any find_log(from, scene) returned name {
      from == folder
        and scene == scene_name
        and if last is_started(folder, name) returned false {
          (every slot: Slot { result.logged_at(slot) is none })
            and every take_name: Name { result.range_of(take_name) == whole_scene }
        } else {
          last read_log returned replay and identical(result, replay.scene)
        }
    }
  }

  name = find_log(folder, scene_name)
  if not is_started(folder, name) { return Scene.new() }

  when_free(() => read_log(folder, name)).scene
}

// The record does what was requested of the scene, and nothing else.
spec fn is_record_for(record: Record, scene: Scene, request: Request) -> Bool {
  match request {
    :change(changes) => record.changes == changes and record.shot is none
    :shot(shot) => record.changes.is_empty() and record.shot == shot
    :rename(rename) => are_changes_for(record.changes, scene, rename) and record.shot is none
  }
}

fn record_of(outcome: Outcome) -> Record {
  match outcome {
    :changed(changes) => Record { changes }
    :shot(shot) => Record { changes: [], shot }
    :renamed(renaming) => Record { changes: renaming.changes() }
  }
}

// Saves all that's requested, or fails if any of it is refused. It's on disk when this returns.
pub fn commit(folder: Path, scene_name: Name, request: Request) -> Outcome {
  // What's saved is this request, as one record, in this scene's log.
  claim never uses wal.open_blocking except [open_log]
  claim before open_log(from, name) {
    from == folder and last find_log(folder, scene_name) returned name
  }

  claim wal.BlockingLog.append.calls.size <= 1
  claim if succeeds { wal.BlockingLog.append returned _ }

  // It only adds to the log, and never rewrites or removes what was confirmed before.
  claim never uses files except [files.read, wal.open_blocking, wal.BlockingLog.append]

  // The scene in the locked log has accepted it, and the entries that the record gives that scene
  // are those that the log will replay to once it has the record.
  claim before wal.BlockingLog.append(_, saved) {
    bytes.try_decode<Record>(saved) is some(record) and any open_log returned (_, replay) {
      is_record_for(record, replay.scene, request)
        and is_request_allowed(replay.scene, request)
        and every slot: Slot {
          entry_after(replay.scene.logged_at(slot), record.changes, slot)
            == entry_after(none, replay.history + record.changes, slot)
        }
    }
  }

  // What's returned is worked out from the very scene that was changed.
  claim if succeeds {
    any open_log returned (_, replay) { is_outcome_of(result, replay.scene, request) }
  }

  // It's only refused if it isn't allowed, and then nothing is saved.
  claim if fails Refusal(_) { wal.BlockingLog.append never called }
  claim if fails Refusal(_) {
    (last is_started returned false and not is_request_allowed(Scene.new(), request))
      or any open_log returned (_, replay) { not is_request_allowed(replay.scene, request) }
  }

  // Opening a log creates it, which a command that will be refused shouldn't do.
  if not is_started(folder, find_log(folder, scene_name)) { _ = request.outcome_in(Scene.new()) }

  // Each attempt finds the log again, since its files may have changed during the wait.
  var (log, replay) = when_free(() => open_log(folder, find_log(folder, scene_name)))
  spec before = replay
  outcome = request.outcome_in(replay.scene)
  record = record_of(outcome)
  prove every slot: Slot {
    entry_after(before.scene.logged_at(slot), record.changes, slot)
      == entry_after(none, before.history + record.changes, slot)
  } by {
    scenes.changes_add_up(before.history, record.changes, slot)
  }

  log.append(bytes.encode(record))
  outcome
}

pub module

// Keeps each scene in a write-ahead log of its own, so that a command's work doesn't grow with the
// rest of the shoot. A log is never checkpointed: it has a record for each command that was saved,
// and a scene has few enough of those to replay every time.
import backoff
import bytes { Bytes }
import error
import io
import matching/holds { Name }
import matching/scenes { Change, Scene }
import server/wal

// One command's changes. They share a record so that a crash keeps all of them or none.
data Record { changes: List<Change> }

Record is Bytes { is_saved = true }

claim every record: Record { bytes.try_decode<Record>(bytes.encode(record)) == record }

// Returns false if the bytes aren't a record. It doesn't ask `Scene.refusal`, so that what was
// confirmed once will still replay if those rules change.
fn replay(edit scene: Scene, saved: [u8]) -> Bool {
  record = bytes.try_decode<Record>(saved) else return false
  for change in record.changes { scene.apply(change) }
  true
}

fn log_name(scene_name: Name) -> Text { "scene-{Text(scene_name).percent_encode()}" }

// Returns whether either of the log's two files has anything in it.
fn has_files(folder: Path, name: Str) -> Bool {
  ["0", "1"].any(suffix => {
    found = io.stat("{folder}/{name}.{suffix}") catch e { fail e.error() }
    found is some(file) and file.size > 0
  })
}

// Another command has the log for only a moment, so this tries again for about ten seconds.
fn when_free<T>(attempt: fn() -> T fails error.Error) -> T fails error.Error {
  backoff.retry(
    attempt,
    e => e.cause is :busy,
    max_attempts: 140,
    first_delay: 2ms,
    max_delay: 100ms,
  )
}

// Replays the scene's log, without writing anything. A scene that has no log is empty.
pub fn load(folder: Path, scene_name: Name) -> Scene {
  claim never uses files except [files.read]

  name = log_name(scene_name)
  if not has_files(folder, name) { return Scene.new() }

  when_free(() => {
    var scene = Scene.new()
    wal.read(folder, name, saved => replay(edit scene, saved))
    scene
  })
}

// Saves all of the changes, or fails if one is refused. They're on disk when this returns.
pub fn commit(folder: Path, scene_name: Name, changes: [Change]) {
  // What's saved is these changes, as one record, once the scene has accepted them.
  claim before wal.BlockingLog.append(_, saved) {
    bytes.try_decode<Record>(saved) is some(record) and record.changes == changes
  }

  claim before wal.BlockingLog.append(_, _) { last Scene.after returned _ }
  claim wal.BlockingLog.append.calls.size <= 1
  claim if succeeds { wal.BlockingLog.append returned _ }

  // Opening a log creates it, which a command that will be refused shouldn't do.
  name = log_name(scene_name)
  if not has_files(folder, name) { _ = Scene.new().after(changes) }

  var scene = Scene.new()
  var log = when_free(() => {
    scene = Scene.new()
    wal.open_blocking(folder, name, saved => replay(edit scene, saved))
  })

  _ = scene.after(changes)
  log.append(bytes.encode(Record { changes }))
}

# cuts

A script supervisor logs which hand holds each prop at each script line of each take. An editor asks
where two takes match on every tracked prop, so that a cut there would go unnoticed. The record is
kept in a folder, in a write-ahead log for each scene, and survives crashes and dead batteries.

## Running it
Build it with `stet release -o out/cuts`, and put out/ on your PATH. This logs takes 1 and 2 of scene
12 in the folder `shoot`:

    cuts shoot log 12 1 1 cup=left letter=on:desk
    cuts shoot log 12 1 5 cup=right
    cuts shoot log 12 2 1 cup=left letter=on:desk
    cuts shoot log 12 2 7 cup=both
    cuts shoot correct 12 2 7 cup=right
    cuts shoot compare 12 1 2

A prop stays where it was last logged, so the last command prints:

    1-4    match
    5-6    differ  cup (right / left)
    7-end  match

| After `cuts FOLDER` | What it does |
|-|-|
| `log SCENE TAKE LINE PROP=HOLD...` | Adds entries. It won't replace one that says something else. |
| `correct SCENE TAKE LINE PROP=HOLD...` | Replaces entries that are on that line. |
| `retract SCENE TAKE LINE PROP` | Removes an entry, such as one on the wrong line. |
| `show SCENE [TAKE]` | Lists the entries. |
| `compare SCENE TAKE TAKE` | Lists the spans that match, and the props that differ on the other lines. |

A HOLD is `left`, `right`, `both` or `on:SURFACE`. A prop is tracked if any take of the scene has an
entry for it, and it doesn't match until both takes have logged it.

A change is confirmed once its `logged`, `corrected` or `retracted` line is printed. If you didn't
see that line, run the command again. The exit code is 1 if the change was refused or there's no such
scene or take, 2 for a mistyped command, 3 if the record can't be read or written, and 4 if the
output can't be written.

## What's proved
- A prop is where its most recent entry in that take put it.
- Every tracked prop is in the same place in both takes on every line of a matching span.
- The spans run in order from line 1, with no gap or overlap, and each is as long as it can be.
- Each of the other spans names all the tracked props that differ on its lines, and no others.
- A change sets or removes its own entry and no other, and `log` never alters an existing one.
- Saving a command's changes succeeds only after the log has accepted them, as one record that
  decodes to those same changes.

## What's only tested
- That replay rebuilds every confirmed entry and correction. The tests try a kill, a power cut and a
  failing disk at each file operation of each kind of write, and run commands at the same time.
- Reading the command line, the spelling of names, and printing the results.
- Size. With 40,000 entries in one scene, logging or comparing takes about 15 ms. Other scenes add
  nothing to that.

Damage is checked for whenever a log is read, and stops the command. But a log that has lost its end,
as in a copy that was interrupted, looks like a crash, and opens without its last entries.

# cuts

A script supervisor logs which hand holds each prop at each script line of each take. An editor asks
where two takes match on every tracked prop, so that a cut there would go unnoticed, or for the
fewest such cuts from one take to another. The record is kept in a folder, in a write-ahead log for
each scene, and survives crashes and dead batteries.

## Running it
Build it with `stet release -o out/cuts`, and put out/ on your PATH. This logs takes 1 and 2 of scene
12 in the folder `shoot`:

    cuts shoot log 12 1 1 cup=left letter=on:desk
    cuts shoot log 12 1 5 cup=right
    cuts shoot log 12 2 1 cup=left letter=on:desk
    cuts shoot log 12 2 7 cup=both
    cuts shoot correct 12 2 7 cup=right
    cuts shoot compare 12 1 2

A prop stays where it was last logged, so the last command prints:

    1-4    match
    5-6    differ  cup (right / left)
    7-end  match

| After `cuts FOLDER` | What it does |
|-|-|
| `log SCENE TAKE LINE PROP=HOLD...` | Adds entries. It won't replace one that says something else. |
| `correct SCENE TAKE LINE PROP=HOLD...` | Replaces entries that are on that line. |
| `retract SCENE TAKE LINE PROP` | Removes an entry, such as one on the wrong line. |
| `rename SCENE OLD NEW` | Turns each entry for the prop OLD into one for NEW, in every take. |
| `shot SCENE TAKE FIRST LAST` | Sets the lines that a take covers. LAST may be `end`. |
| `show SCENE [TAKE]` | Lists the entries, and then their takes' ranges. |
| `compare SCENE TAKE TAKE` | Lists the spans that match, and the props that differ on the other lines. |
| `route SCENE TAKE LINE TAKE LINE` | Lists the fewest cuts from the first take and line to the second. |

A HOLD is `left`, `right`, `both` or `on:SURFACE`. Separate entries with spaces. A surface that has `=`
or ends in a comma is a mistyped command, but other commas are fine, as in `'hat=on:desk, top drawer'`.

**Other stray marks between entries aren't caught,** so read the confirmation. `hat=on:desk ,key=right`
logs a prop named `,key`, and leaves the key where it was. `hat=on:desk; key=right` puts the hat on
`desk;`, and a comma that isn't ASCII, such as `，`, does likewise.

**Four invisible characters are caught:** U+00AD, U+200B, U+2060 and U+FEFF, which can come in with
pasted text. A name that has one is a mistyped command anywhere in `log`, as a surface in `correct`, and
as NEW in `rename`, and the message gives its code. Elsewhere such a name is read as it's typed, so that
old entries can be found and put right. **Other invisible characters still count,** so a name that has
one is another scene, take, prop or surface, though its confirmation looks right.

A prop is tracked if any take of the scene has an entry for it. One that just one of the two takes has
logged by a line differs there. One that neither has logged yet is left out, so it doesn't stop a match,
and a note after the rows says that it wasn't checked:

    1-end  match
    note: letter is not logged in either take before line 18
    note: mug is not logged in either take

Lines before the first entry of any prop in either take never match.

**If one prop was logged under two names, rename it.** `cuts shoot rename 12 mgu mug` counts the entries
that `mgu` had:

    renamed scene 12: mgu to mug, 2 entries

If the scene already tracks `mug`, the two become one prop, and renaming it back won't part them. So notes
follow, with each entry that `mgu` had, in `show`'s order, and any that `mug` had on the same line:

    note: mug was already tracked, so the two are now one prop
    note: take 1, line 4 was mgu=left
    note: take 2, line 1 was mgu=left and mug=left

To part them, `log` each of those `mgu` entries again, and `retract` `mug` on each line whose note doesn't
name it. Keep the notes, since they're printed only once. If an older record has a name that `log` now
refuses, that entry has to be logged without the character at fault.

If both props have an entry on the same line of a take, with different holds, the whole rename is refused
and names that line. Correct or retract one of the two, and run it again.

**Give a range to a take that broke off, or that started mid-scene.** Without one it covers `1-end`, and
can match on lines that were never shot. Log one of its entries first. After `cuts shoot shot 12 1 1 6`,
take 1 can only be logged on lines 1 to 6, and the first comparison above prints:

    1-4    match
    5-6    differ  cup (right / left)
    7-end  unshot  take 1

Another `shot` replaces the range, unless that would leave an entry outside, and `1 end` removes it.

When two takes never match, others may bridge them. `cuts shoot route 12 1 2 3 20` gets from take 1 on
line 2 to take 3 on line 20. It prints a row for each cut, which can be made on any of the row's lines,
and then the props that were left out:

    2-6    take 1 to take 2
    15-20  take 2 to take 3
    note: letter is not checked from take 1 to take 2

A change is confirmed once its `logged`, `corrected`, `retracted`, `renamed` or `shot` line is printed.
If you didn't see that line, run the command again. A `retract` or a `rename` that had been saved is then
refused, as its entries are gone. The exit code is 1 if the change was refused, there's no such scene,
take or route, or a route's line is outside its take's range. It's 2 for a mistyped command, 3 if the
record can't be read or written, and 4 if the output can't be written.

Records from before there was a `shot` command open as they did, with no ranges. But once this version
has written to a scene, those earlier versions can't open it, so update every machine that reads it.

**Check a copy of the folder before you rely on it,** since one that was interrupted can open without its
last entries, and with no warning. In a good copy, `show` prints the same for each scene in both folders:

    cuts shoot show 12 > original.txt
    cuts backup show 12 | diff original.txt -

**If one of a scene's two files is missing** and the other isn't empty, every command on that scene exits
with 3, names the missing file and changes nothing. Copy both again. If the original is gone, you can
open what's left. Put a copy of it somewhere safe, and create an empty file under the missing name:

    (umask 077; touch backup/scene-12.1)
    cuts backup show 12

Check what that lists, since the last entries and corrections may be gone, and nothing will warn you
again. If it says that the log is damaged, the file that's left isn't enough to open the scene.

**A scene with `~` in its name can end up with two logs,** since the first release named its files as in
scene-12~.0, and later ones as in scene-12%7E.0. Every command on that scene then exits with 3, names
both logs and changes nothing. Move one log's two files out of the folder, and keep them. Each log may
have changes that the other lacks, so run `show` in both folders before you choose.

## What's proved
**Matching**
- On each line of a take, a prop is where its entry on that line put it, or else its nearest earlier one.
- A line is in a matching span exactly when both takes cover it, either has logged some prop by then,
  and each such prop is in the same place in both takes.
- A line is unshot exactly when it's outside a take's range. Its span names each take that lacks it
  once, in the order given.
- The spans run in order from line 1, with no gap or overlap, and each is as long as it can be.
- A span that differs names all the tracked props that differ on its lines, and no others, once each
  and in order of name. A prop that's left out isn't named. The two places beside each prop, as in
  `cup (right / left)`, are only tested.
- Each tracked prop that's left out on a line that both takes cover has one note, and no other prop has
  any. The notes are in order of name, and each gives the first line on which either take has its prop,
  if there is one.

**Routes**
- A route's cuts lead from the first take to the second. Each row is a whole matching span of its two
  takes, trimmed to the lines that you asked for, and so is inside both takes' ranges.
- Each row's lines all come after those of the row before, so any choice of lines is in order.
- If there's a route, one is found, and none has fewer cuts.
- A row has one note for each tracked prop that's left out on any of its lines, in order of name, and
  no others.

**The record**
- A change sets or removes its own entry and no other, and `log` never alters an existing one.
- A `rename` gives NEW each of OLD's entries, with the same take, line and hold, and leaves none under
  OLD. NEW keeps its own entries and gains no others, and no third prop changes. It's saved in its own
  scene's log alone, and its confirmation counts the entries that OLD had.
- If NEW had an entry, a `rename` prints one note for each of OLD's entries, with its take, line and
  hold and NEW's hold on that line. Those and the scene that's left give every entry as it was before.
  Any other `rename` prints no notes.
- A `shot` sets its own take's range, and changes no entry and no other range. No other command changes
  a range, and none leaves an entry outside its take's range.
- A change is checked against what its scene's log holds, and is refused in just these cases:
  - A `log` is outside its take's range, or would replace an entry that says something else.
  - A `correct` or a `retract` finds no entry.
  - A `rename` finds no entry for OLD, or finds OLD and NEW with different holds on one line of a take.
  - A `shot` would leave an entry outside, or is for a take with neither an entry nor a range.
- A command that's refused or mistyped saves no change.
- A change is confirmed only after its scene's log has accepted it, in one record with the rest of its
  command. The tool changes its files only by opening a log and adding to it.
- No two scenes' logs have the same name, and a new log is never named as if it were a copy of another.
- If the log gives back its records in order, replay rebuilds exactly the entries and ranges that the
  commands made, and so every prop's state. It skips no record and no change.

**The commands**
- A command saves or reads the scene, takes, lines, props and holds that it was given, provided that
  each typed word is read correctly. `compare` and `route` start from the takes in the order typed.
- No `log` or `correct` saves a surface that has `=` or ends in a comma. A `rename` keeps one that an
  older record has.
- No `log` saves a name that has one of the four invisible characters, no `correct` saves such a
  surface, and no `rename` has such a NEW.
- `compare` has one row for each span, with its lines and either `match`, all of its differences or the
  takes that lack it, and then a line for each note. `route` has one row for each cut, and then each
  row's notes. `show` has a row for each entry that was asked for and for nothing else, and then the
  range of each of their takes that has one. A confirmation names the change that was saved.
- Nothing else goes to standard output, apart from the help.
- The tool's own code doesn't panic, unless it runs out of memory or stack, and comparing and
  finding a route both end.

## What's only tested
The proofs stop at the log's files, at the words of the command line, and at the cells of a table.
- Surviving a crash: that the log gives back each record that it accepted, in order. That's the job of
  the library server/wal, as is keeping other writers out. The tests try a kill, a power cut and a
  failing disk at each file operation of each kind of write, run commands at the same time, and replay
  a log from the first release.
- Finding a scene's log, or telling that it has none yet, and waiting for another writer.
- Telling that a scene has two logs or lacks a file, and that no crash or other command makes it seem to.
- That one scene's files don't get in the way of another's, and that a name fits in a file name.
- Reading the typed words: splitting up the command line, that `left` is read as the left hand, which
  spellings are the same name, and that a well-formed command isn't taken for a mistyped one.
- Lining up the cells of a table, that `show` is sorted and has no row or range twice, and the error
  messages and their exit codes, including which line a refused `rename` names.
- That a merge's notes are in `show`'s order, and that following them does part the two props.
- Which of the routes with the fewest cuts is chosen. On random scenes, it has to be the one that
  trying every route picks.
- The tool as a whole. Generated days of logging, correcting, renaming and setting ranges, with power
  cuts, have to print what a slow, plain model does.
- Size. With 40,000 entries in one scene, logging or comparing takes about 20 ms. Other scenes add
  nothing to that. A route through 50 takes and 5,000 entries took at most 0.3 s in the scenes tried.

## What's checked as it runs
Damage is checked for whenever a log is read. It stops the command with 3, and the message names the
scene's two files. Keep them somewhere safe, and restore a copy of both.

But a log that has lost its end, as in a copy that was interrupted, looks like a crash, and opens without
its last entries. So can damage to the last record, if a crash came just after it was saved, or in the
scene's next write, however much later that was. `show` and `compare` give no warning of either, and
`compare` may then report a match that a lost correction had ruled out.

# cuts

`cuts` is a command-line tool that tells a film's editor where two takes can be cut together without a
prop jumping from one place to another. On set, the script supervisor logs which hand holds each prop at
each script line of each take. The editor then asks on which lines two takes match, or how to get from
one take to another in the fewest cuts. The record is kept in a folder, and it survives crashes and dead
batteries.

Build the tool with `stet release -o out/cuts`, and put out/ on your PATH. You can then run all the
examples below, in order, from an empty folder.

## Everyday work
### Log two takes, and compare them
An entry says where a prop is from one line of a take onward. Each command starts with the record's
folder, which is `shoot` here, and `log` goes on with the scene, the take, the line and the entries.
These commands log takes 1 and 2 of scene 12, correct a mistake and compare the two:

```sh
cuts shoot log 12 1 1 cup=left letter=on:desk
cuts shoot log 12 1 5 cup=right
cuts shoot log 12 2 1 cup=left letter=on:desk
cuts shoot log 12 2 7 cup=both
cuts shoot correct 12 2 7 cup=right
cuts shoot compare 12 1 2
```

A prop stays where it was last logged, so the last command says that a cut is safe anywhere but on lines
5 and 6:

```text
1-4    match
5-6    differ  cup (right / left)
7-end  match
```

These are all the commands. A HOLD is `left`, `right`, `both` or `on:SURFACE`, and entries are separated
by spaces.

| After `cuts FOLDER` | What it does |
|-|-|
| `log SCENE TAKE LINE PROP=HOLD...` | It adds entries, and won't replace one that says something else. |
| `correct SCENE TAKE LINE PROP=HOLD...` | It replaces entries that are on that line. |
| `retract SCENE TAKE LINE PROP` | It removes an entry, such as one on the wrong line. |
| `rename SCENE OLD NEW` | It turns each entry for the prop OLD into one for NEW, in every take. |
| `shot SCENE TAKE FIRST LAST` | It sets the lines that a take covers. LAST may be `end`. |
| `show SCENE [TAKE]` | It lists the entries, and then their takes' ranges. |
| `compare SCENE TAKE TAKE` | It lists the spans that match, and the props that differ on the other lines. |
| `route SCENE TAKE LINE TAKE LINE` | It lists the fewest cuts from the first take and line to the second. |

### Props that come in later
A prop is tracked if any take of the scene has an entry for it. If just one of the two takes has logged
it by a line, it differs there. If neither has logged it yet, it's left out, so it doesn't stop a match,
and a note says that it wasn't checked:

```sh
cuts shoot log 12 2 15 mug=left
cuts shoot compare 12 1 2
```

```text
1-4     match
5-6     differ  cup (right / left)
7-14    match
15-end  differ  mug (not logged / left)
note: mug is not logged in either take before line 15
```

The note gives no line if neither take ever logs the prop. Lines before the first entry of any prop in
either take never match.

### Takes that cover part of a scene
Give a range to a take that broke off, or that started mid-scene. Without one it covers `1-end`, and can
match on lines that were never shot. Log one of its entries first. This says that take 1 broke off after
line 6, so it can now be logged only on lines 1 to 6:

```sh
cuts shoot shot 12 1 1 6
cuts shoot compare 12 1 2
```

```text
1-4    match
5-6    differ  cup (right / left)
7-end  unshot  take 1
note: mug is not logged in either take before line 15
```

Another `shot` replaces the range, unless that would leave an entry outside, and `1 end` removes it.

### Routes through other takes
When two takes never match, others may bridge them. Here take 3 picks the scene up on line 15, and the
editor wants to get from take 1 on line 2 to take 3 on line 20:

```sh
cuts shoot log 12 3 15 cup=right letter=on:desk mug=left
cuts shoot shot 12 3 15 end
cuts shoot route 12 1 2 3 20
```

Each row is a cut, which can be made on any of the row's lines. The notes name the props that were left
out.

```text
2-4    take 1 to take 2
15-20  take 2 to take 3
note: mug is not checked from take 1 to take 2
```

### One prop under two names
If a prop's name was mistyped, rename it:

```sh
cuts shoot log 12 2 18 mgu=right
cuts shoot log 12 3 15 mgu=left
cuts shoot rename 12 mgu mug
```

```text
renamed scene 12: mgu to mug, 2 entries
note: mug was already tracked, so the two are now one prop
note: take 2, line 18 was mgu=right
note: take 3, line 15 was mgu=left and mug=left
```

The first line counts the entries that `mgu` had. The notes follow only if the scene already tracked
`mug`, since the two are then one prop, and renaming it back won't part them. They list each entry that
`mgu` had, in `show`'s order, with any that `mug` had on the same line.

Keep the notes, since they're printed only once. To part the props, `log` each of those `mgu` entries
again, and `retract` `mug` on each line whose note doesn't name it. If an older record has a name that
`log` now refuses, that entry has to be logged without the character at fault.

If both props have an entry on the same line of a take, with different holds, the whole rename is refused
and names that line. Correct or retract one of the two, and run it again.

### Knowing that a change was saved
A change is confirmed once its `logged`, `corrected`, `retracted`, `renamed` or `shot` line is printed.
If you didn't see that line, run the command again. A `retract` or a `rename` that had been saved is then
refused, as its entries are gone.

| Exit code | What it means |
|-|-|
| 1 | The change was refused, there's no such scene, take or route, or a route's line is outside its take's range. |
| 2 | The command was mistyped. |
| 3 | The record can't be read or written. |
| 4 | The output can't be written. |

## Typing mistakes
A surface that has `=` or ends in a comma is a mistyped command, since it has probably run into the next
entry. Other commas are fine, as in `'hat=on:desk, top drawer'`.

**Other stray marks between entries aren't caught,** so read the confirmation. `hat=on:desk ,key=right`
logs a prop named `,key`, and leaves the key where it was. `'hat=on:desk;' key=right` puts the hat on
`desk;`, and a comma that isn't ASCII, such as `，`, does likewise.

**Four invisible characters are caught.** They are U+00AD, U+200B, U+2060 and U+FEFF, which can come in
with pasted text. A name that has one is a mistyped command anywhere in `log`, as a surface in `correct`,
and as NEW in `rename`, and the message gives its code. Elsewhere such a name is read as it's typed, so
that old entries can be found and put right. To move the entries of a scene or a take that has such a
name, log them again under a name without that character, and retract them under the old one.

**Other invisible characters still count,** so a name that has one is another scene, take, prop or
surface, though its confirmation looks right.

## Copies, damage and older records
Each scene is kept in a log of two files, such as scene-12.0 and scene-12.1. Only the user who created
them can read them. Always copy both.

**Check a copy before you rely on it.** In a good copy, `show` prints the same for each scene in both
folders, so this prints nothing:

```sh
cp -R shoot backup
cuts shoot show 12 > original.txt
cuts backup show 12 | diff original.txt -
```

**Damage is checked for whenever a log is read.** It stops the command with 3, and the message names the
scene's two files. Keep them somewhere safe, and restore a copy of both.

**Some losses look like a crash, and get no warning** from `show` or `compare`. A log that has lost its
end, as in a copy that was interrupted, opens without its last entries. So can a log whose last record is
damaged, if a crash came just after it was saved, or in the scene's next write, however much later that
was. `compare` may then report a match that a lost correction had ruled out.

**If one of a scene's two files is missing** and the other isn't empty, every command on that scene exits
with 3, names the missing file and changes nothing. Copy both again. If the original is gone, you can
open what's left. Put a copy of it somewhere safe, and create an empty file under the missing name. If
the backup had lost scene-12.1, you would run:

```sh
(umask 077; touch backup/scene-12.1)
cuts backup show 12
```

Check what that lists, since the last entries and corrections may be gone, and nothing will warn you
again. If it says that the log is damaged, the file that's left isn't enough to open the scene.

**A scene with `~` in its name can end up with two logs,** since the first release named its files as in
scene-12~.0, and later ones as in scene-12%7E.0. Every command on that scene then exits with 3, names
both logs and changes nothing. Move one log's two files out of the folder, and keep them. Each log may
have changes that the other lacks, so run `show` in both folders before you choose.

**Update every machine that reads the record.** Records from before there was a `shot` command still
open, with no ranges. But once this version has written to a scene, those earlier versions can't open it.

## What's proved
The compiler proves each of these statements for every input.

**Matching**
- On each line of a take, a prop is where its entry on that line put it, or else its nearest earlier one.
- A line is in a matching span exactly when both takes cover it, either has logged some prop by then,
  and each such prop is in the same place in both takes.
- A line is unshot exactly when it's outside a take's range. Its span names each take that lacks it
  once, in the order given.
- The spans run in order from line 1, with no gap or overlap, and each is as long as it can be.
- A span that differs names all the tracked props that differ on its lines, and no others, once each
  and in order of name. A prop that's left out isn't named. The two places beside each prop, as in
  `cup (right / left)`, are only tested.
- Each tracked prop that's left out on a line that both takes cover has one note, and no other prop has
  any. The notes are in order of name, and each gives the first line on which either take has its prop,
  if there is one.

**Routes**
- A route's cuts lead from the first take to the second. Each row is a whole matching span of its two
  takes, trimmed to the lines that you asked for, and so is inside both takes' ranges.
- Each row's lines all come after those of the row before, so any choice of lines is in order.
- If there's a route, one is found, and none has fewer cuts.
- A row has one note for each tracked prop that's left out on any of its lines, in order of name, and
  no others.

**The record**
- A change sets or removes its own entry and no other, and `log` never alters an existing one.
- A `rename` gives NEW each of OLD's entries, with the same take, line and hold, and leaves none under
  OLD. NEW keeps its own entries and gains no others, and no third prop changes. It's saved in its own
  scene's log alone, and its confirmation counts the entries that OLD had.
- If NEW had an entry, a `rename` prints one note for each of OLD's entries, with its take, line and
  hold and NEW's hold on that line. Those and the scene that's left give every entry as it was before.
  Any other `rename` prints no notes.
- A `shot` sets its own take's range, and changes no entry and no other range. No other command changes
  a range, and none leaves an entry outside its take's range.
- A change is checked against what its scene's log holds, and is refused in just these cases:
  - A `log` is outside its take's range, or would replace an entry that says something else.
  - A `correct` or a `retract` finds no entry.
  - A `rename` finds no entry for OLD, or finds OLD and NEW with different holds on one line of a take.
  - A `shot` would leave an entry outside, or is for a take with neither an entry nor a range.
- A command that's refused or mistyped saves no change.
- A change is confirmed only after its scene's log has accepted it, in one record with the rest of its
  command. The tool changes its files only by opening a log and adding to it.
- No two scenes' logs have the same name, and a new log is never named as if it were a copy of another.
- If the log gives back its records in order, replay rebuilds exactly the entries and ranges that the
  commands made, and so every prop's state. It skips no record and no change.

**The commands**
- A command saves or reads the scene, takes, lines, props and holds that it was given, provided that
  each typed word is read correctly. `compare` and `route` start from the takes in the order typed.
- No `log` or `correct` saves a surface that has `=` or ends in a comma. A `rename` keeps one that an
  older record has.
- No `log` saves a name that has one of the four invisible characters, no `correct` saves such a
  surface, and no `rename` has such a NEW.
- `compare` has one row for each span, with its lines and either `match`, all of its differences or the
  takes that lack it, and then a line for each note. `route` has one row for each cut, and then each
  row's notes. `show` has one row for each entry that was asked for and no others, and then the
  range of each of their takes that has one. A confirmation names the change that was saved.
- Nothing else goes to standard output, apart from the help.
- The tool's own code doesn't panic, unless it runs out of memory or stack, and comparing and
  finding a route both end.

## What's only tested
The proofs stop at the log's files, at the words of the command line, and at the cells of a table. Tests
cover the rest.
- Surviving a crash depends on the log giving back each record that it accepted, in order. That's the job
  of the library server/wal, as is keeping other writers out. The tests try a kill, a power cut and a
  failing disk at each file operation of each kind of write, run commands at the same time, and replay
  a log from the first release.
- The tests check that a command finds its scene's log, or tells that there's none yet, and that it waits
  for another writer.
- They check that it notices damage, two logs or a missing file, and that no crash or other command makes
  a scene seem to have two logs or lack a file.
- They check that one scene's files don't get in the way of another's, and that a name fits in a file name.
- They check how the typed words are read: how the command line is split up, that `left` is the left hand,
  which spellings are the same name, and that a well-formed command isn't taken for a mistyped one.
- They check that a table's cells line up, and that `show` is sorted and has no range twice.
- They check the error messages and their exit codes, including which of two mistakes is reported, and
  which line a refused `rename` names.
- They check that a merge's notes are in `show`'s order, and that following them does part the two props.
- If several routes have the fewest cuts, the one that's chosen on random scenes has to be the one that
  trying every route picks.
- On generated days of logging, correcting, renaming and setting ranges, with power cuts, the whole tool
  has to print what a slow, plain model does.
- Speed is only measured. With 40,000 entries in one scene, logging or comparing takes about 20 ms, and
  other scenes add nothing to that. A route through 50 takes and 5,000 entries took at most 0.3 s in the
  scenes tried.

# Notes

## Rules that must always hold
1. If I'm told that a span matches, then on each of its lines every tracked prop is in the same place
   in both takes, or else neither take has logged it yet and a note says so. For every other line that
   both takes cover, I'm told all the props that differ, and no others.
2. A span is as long as it can be. Spans come in order and never overlap.
3. A prop stays where its most recent entry in that take put it, whatever order I logged the lines
   in.
4. A change touches only what it names, and I never overwrite an entry by accident. An entry or a
   correction changes nothing but its own prop, take and line. A range changes no entry. A rename
   changes no other scene, and no prop but those two.
5. Once a change of any kind is confirmed, no crash or dead battery loses or alters it. A command that
   wasn't confirmed is saved whole or not at all.
6. No entry lies outside its take's range, and no match or cut is offered on a line outside either
   take's range.
7. Whichever line I pick from each row of a route, the cuts are in order and each is a match. If a
   route exists I get one, and none has fewer cuts.
8. Once a rename is confirmed, no take of that scene has an entry left under the old name. If it merged
   two props, what it prints is enough to put both back as they were, except that a name that `log` now
   refuses goes back without the character at fault.
9. No command answers from, or writes to, a scene that has two logs or lacks one of its files. No crash,
   or command running at the same time, makes a scene seem to lack a file.

## Other rules
- Scenes, takes, props and surfaces are names. Case, extra spaces and the way an accent was typed
  don't count, and names are printed in lower case. `3` and `03` are different takes. Case follows
  Unicode's general rules, so `ß` is `ss`, and the Turkish `ı` isn't `I`. Every other character
  counts.
- A scene or a take that already has U+00AD, U+200B, U+2060 or U+FEFF in its name takes no more `log`
  commands, not even one that repeats an entry.
- A name can't be blank or have control characters, and a prop's can't have `=`.
- A surface ends in a comma even if spaces follow that comma. An entry that already has such a surface,
  or one with `=`, is shown and compared, and can be corrected or retracted.
- A scene's name has to fit in 246 bytes of a file name, as it's escaped below. That's 246 letters
  from a to z, 41 Russian ones or 27 Chinese characters. A longer one is a mistyped command.
- Lines are whole numbers from 1, and can be logged in any order.
- A command can't name one prop twice. If one of its entries is refused, none is saved.
- A `shot` that would leave entries outside its range names the earliest one's line.
- Only the LAST of `shot` can be `end`, in any case. That's the same as line 9223372036854775807.
- Where a rename's two props have entries on the same line of a take, and the holds are the same, they
  become one entry. If they differ on several lines, the refusal names the first that `show` lists, with
  both holds.
- Repeating a `log`, a `correct` or a `shot` succeeds, unless the `shot` removed the range of a take with
  no entries.
- A take whose entries were all retracted is unknown again, and such a prop is no longer tracked. The
  take keeps its range, which `show` leaves out, but which still limits `log`.
- Differing lines share a row while the same props are in the same places, and unshot lines while the
  same takes lack them. A prop's two places are in the order that the takes were given.
- On lines that both takes cover, but before the first entry in either, the row names every tracked
  prop, as `not logged` in both. Nothing is left out there, so a prop that comes in with that first
  entry has no note.
- In `compare`, a prop that's left out gets its note even if every such line differs anyway. The note
  gives the prop's first line even if the other take doesn't cover that line.
- Among routes with the fewest cuts, `route` chooses the one whose first row starts earliest, then the
  one whose first row cuts to the take that `show` lists first, and likewise for each later row.
- `route` reports a mistyped command first, then an unknown take, and then a line outside its take's
  range. It checks all three before it says `no cut is needed`.
- A scene's first entry prints a notice on standard error that its log was created.
- In a log's file names, each byte of the scene's name is written as %XX, apart from a to z, digits, `-`,
  `.` and `_`.
- A log that the first release named with a `~` is still used. While scene-12~.0 is there, scene 12 can't
  be started, so rename it and scene-12~.1 with `%7E` for the `~`, unless those names are taken. Ignore
  the error's advice to empty the folder.
- A scene has a log under a spelling if either of its two files has anything in it. So an empty file,
  as a crash in a scene's first write can leave, isn't a log, and the scene can be started.
- If a scene has two logs, and one of them lacks a file too, the message is the one about two logs.
- Corrected and retracted entries, and a renamed prop's old name, stay in the log's files, though no
  command shows them.
- A write waits about ten seconds for another write to the same scene, and then exits with 3.
- `show`, `compare` and `route` write nothing, and don't wait for a write. So they may see a change that
  hasn't been confirmed yet, and that then fails.
- Don't keep another record in a subfolder named `from`, which server/wal uses. A scene that's logged
  there can't be started in the folder above.
- Don't move or replace the folder during a write. The change may be confirmed, and be only in the
  folder that was moved away.

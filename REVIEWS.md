# Reviews

## 2027-01-07, at c9dd8bc
**No bug found.**

What was tried, on the built tool:
- 90,000 random commands of all eight kinds, against a model written for this review. They included
  ranges, merging renames, the highest line, and ties between routes of up to three cuts. Every output
  and exit code agreed.
- Odd operands, such as `../x`, `-x`, `help`, `+2`, invalid UTF-8 and a scene's name of 246 and 247 bytes.
  In 32,000 names with cased or accented letters, the printed name always read back as the same name.
- A kill, an I/O error or a full disk at each file operation of a first `log` and of a `rename`, in about
  1,300 runs. Each was saved whole or not at all, and running it again finished the job.
- Three loggers, two renamers and three readers at once, with 800 kills. No confirmed entry was lost, and
  no reader saw half a command.
- A log cut short, zeroed or damaged at each byte of its records, or missing a file. Also links, one
  record inside another, a held lock, closed or full output, and a rename in an older record.
- Size. The slowest command took 1.3 s, for a route among 1,000 takes.

### For the owner to decide
README.md or NOTES.md names each of these gaps, and each could hurt a user. The worst come first.
1. **A copy that was cut short can report a false match.** Log `cup=left` on line 1 of takes 1 and 2,
   correct take 2's to `cup=right`, and cut scene-12.0 to 140 bytes. `compare 12 1 2` prints `1-end  match`
   and exits with 0. The next write warns about a partial record, but `show` and `compare` don't.
   Should they?
2. **A rename into the wrong prop can't be undone.** If `cap` and `cup` share no line, `rename 12 cap cup`
   merges them. In the scene tried, `1-end  differ` then became `2-end  match`. The confirmation doesn't
   say that `cup` already had entries, and no command shows which were `cap`'s. Should it say so?
3. **A confirmed entry can miss the folder, if that's replaced during the write.** A `log` was held at
   its sync while the folder was swapped for a copy. It printed `logged`, and `show` lacked the entry.
4. **`compare` can report a change that's never saved.** While a `correct` waited on a sync that then
   failed, `compare` printed `1-7    match`. Before and after, those lines differed.
5. **A stray mark or an invisible character starts another prop.** `log 12 1 3 hat=on:desk ,key=right`
   leaves the key where it was, so takes that really match differ from line 3. So does `cup` with a
   zero-width space after it, and there the confirmation looks right.

The open question in NOTES.md, on a rename whose two props clash on a line, is still the owner's.

## 2027-01-07, at 6ce3deb
**One bug found.** It needs a scene with `~` in its name, and a log from the first release.

### Bug: a scene with a log under each spelling of `~` hides confirmed changes, with no warning
Here `first` is the tool built at ac5114d, and `cuts` is today's. The `mv` is what NOTES.md advises.

    first shoot log '12~' 1 1 cup=left
    first shoot log '12~' 2 1 cup=left
    mkdir backup; cp shoot/* backup/
    for i in 0 1; do mv "shoot/scene-12~.$i" "shoot/scene-12%7E.$i"; done
    cuts shoot correct '12~' 2 1 cup=right
    cp shoot/* backup/
    cuts backup compare '12~' 1 2

- **The right answer** is `1-end  differ  cup (left / right)`, as in `shoot`, or else an error that the
  scene has two logs. The correction was confirmed, and the backup has all of it (rules 1 and 6).
- **The program** prints `1-end  match`, and exits with 0. README.md's check of a copy would show that
  something's wrong. But after `cp backup/* shoot/`, `shoot` gives the false match too, and its later
  entries go into the stale log, so that neither log has them all.

It also happens with no copying. Log takes 1 and 2 of scene `12~b` with `cuts`, and then run
`first shoot log '12~b' 3 1 cup=left`, which is confirmed. `cuts shoot show '12~b'` now lists take 3
alone, and exits with 0. It should list every confirmed entry, or fail. In both cases, the hidden changes
are still in the `%7E` files.

### What else was tried, on the built tool
- A second fault while recovering from a crash: a kill, an interrupt, an I/O error or a full disk at each
  file operation of `correct`, `retract`, `shot` and `rename`, in about 2,000 runs. Each was saved whole
  or not at all, and as its exit code said.
- `show` paused at each system call on its log while other commands wrote, crashed and recovered, in
  2,760 runs. It always printed a state that the scene had been in. Likewise `log` against a clashing
  `log`, in 350 runs, where just one was ever saved.
- A log that has moved to its `.1` file after a crash, then cut short or damaged at each byte, missing a
  file, or paired with a file from another time. Also a torn record under the longest scene names.
- Records written by four earlier versions, and those versions run on today's records.
- About 30 odd folders, such as `..`, an empty name, a dangling link and one that isn't UTF-8.
- Size. Three hard shapes of 50 takes and 5,000 entries each took under 0.3 s to route, one of them after
  20,000 corrections. A rename in a log of 40 MB took 0.6 s. The slowest command took 3.3 s, to compare
  4,950 props that each come in on a line of their own.

### For the owner to decide
The five gaps above still stand. This one is wider than README.md says:

6. **Damage to the last confirmed record can give a false match.** README.md allows that "if a crash came
   just after it was saved". But a crash in the next write does as well, however much later. Correct take
   2's cup from `left` to `right`, kill the next `log` at its third `fsync`, and flip a bit in the
   correction. `compare` prints `1-end  match`, and exits with 0. Without the kill, it reports the damage.

# Reviews

## 2027-01-07, at c9dd8bc
**No bug found.**

What was tried, on the built tool:
- 90,000 random commands of all eight kinds, against a model written for this review. They included
  ranges, merging renames, the highest line, and ties between routes of up to three cuts. Every output
  and exit code agreed.
- Odd operands, such as `../x`, `-x`, `help`, `+2`, invalid UTF-8 and a scene's name of 246 and 247 bytes.
  In 32,000 names with cased or accented letters, the printed name always read back as the same name.
- A kill, an I/O error or a full disk at each file operation of a first `log` and of a `rename`, in about
  1,300 runs. Each was saved whole or not at all, and running it again finished the job.
- Three loggers, two renamers and three readers at once, with 800 kills. No confirmed entry was lost, and
  no reader saw half a command.
- A log cut short, zeroed or damaged at each byte of its records, or missing a file. Also links, one
  record inside another, a held lock, closed or full output, and a rename in an older record.
- Size. The slowest command took 1.3 s, for a route among 1,000 takes.

### For the owner to decide
README.md or NOTES.md names each of these gaps, and each could hurt a user. The worst come first.
1. **A copy that was cut short can report a false match.** Log `cup=left` on line 1 of takes 1 and 2,
   correct take 2's to `cup=right`, and cut scene-12.0 to 140 bytes. `compare 12 1 2` prints `1-end  match`
   and exits with 0. The next write warns about a partial record, but `show` and `compare` don't.
   Should they?
2. **A rename into the wrong prop can't be undone.** If `cap` and `cup` share no line, `rename 12 cap cup`
   merges them. In the scene tried, `1-end  differ` then became `2-end  match`. The confirmation doesn't
   say that `cup` already had entries, and no command shows which were `cap`'s. Should it say so?
3. **A confirmed entry can miss the folder, if that's replaced during the write.** A `log` was held at
   its sync while the folder was swapped for a copy. It printed `logged`, and `show` lacked the entry.
4. **`compare` can report a change that's never saved.** While a `correct` waited on a sync that then
   failed, `compare` printed `1-7    match`. Before and after, those lines differed.
5. **A stray mark or an invisible character starts another prop.** `log 12 1 3 hat=on:desk ,key=right`
   leaves the key where it was, so takes that really match differ from line 3. So does `cup` with a
   zero-width space after it, and there the confirmation looks right.

The open question in NOTES.md, on a rename whose two props clash on a line, is still the owner's.

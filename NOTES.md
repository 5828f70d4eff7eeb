# Notes

## Rules that must always hold
1. A query lists exactly the cues that overlap its period, at their times after every change so far.
   In either format, it changes no cue and makes no revision.
2. A shift moves every cue that starts in its range by the same amount, and no other cue. It never
   loses or repeats a cue, or changes its length or its text.
3. Each cue that overlaps a kept stretch is there exactly once after a recut, with its id and text,
   wholly inside its stretch's new place. So cues that didn't overlap before never overlap after.
4. A dry run tells me exactly what the recut of that revision does.
5. In SubRip, each cue is just one block, whatever its text. The only lines of times are the cues'
   own, one for each, and they're right to the millisecond.
6. A change rewrites few pages. A shift writes those at its edges, and where moved cues land among
   unmoved ones. A recut's grow with its stretches and trimmed cues, and hardly with the cues that
   it moves or removes. Removing a cue with a short text takes few, however many share its start.
7. If a change is killed, or the power or the disk fails, I find all of it or none of it.
8. A change that was acknowledged is never lost or applied twice, even if others edit at once.
9. A change or an input that's refused changes no cue, and uses up no id and no revision.
10. A damaged file gives me an error, and never a wrong answer.
11. If `check` exits with 0 and gives no warning, both copies of the header are whole.
12. A command that's refused, or finds damage, never harms a file that isn't an index. README.md
    says which files count as one.

## Other rules
### Cues and times
- Ids count up from 1, and an id is never given out again.
- Two cues may have the same times and text. A text is any UTF-8, of any length, and may be empty.
- A shift that selects no cues still makes a revision.
- The last time is 10^15 seconds, so that sums can't overflow. A shift or a recut that would take a
  cue past it is refused, though a stretch's new place may reach past it.
- A cue that an earlier version added with `end` as its END ends at the last time. So a shift that
  would move it later is refused, until it's removed.
- `remove` finds a cue by the range of ids that each branch records. Where ids are far from the
  order of the times, it may read much of the file.

### Input
- A comma may stand for a time's decimal point. `end` isn't after a FROM that's the last time.
- Empty lines are skipped, but they count in the line numbers that errors give.
- A byte order mark at the start of the input is skipped. If it's all that there is, it counts as a
  line with no ending. A missing ending is reported ahead of anything else that's wrong in its line.

### Recuts
- Only the word `end` makes a stretch endless, and the last time written out doesn't.
- An edit list is judged before the file is opened. Its first malformed line is reported ahead of
  any overlap, and an overlap in the old film ahead of one in the new.
- A recut reads every page of what it removes, in order to free the pages of long texts. So damage
  there stops it with 3.
- A dry run refuses what the recut would, and works on a read-only index, as a query does. But it
  may miss damage in the free list, and in the neighboring pages that a recut rebalances.

### Output
- In SubRip, a line is blank if it's empty or has only spaces, tabs and form feeds. A CR LF or a
  lone CR is a line break. A cue with nothing to show has its block, with one empty line as its
  text.
- Hours have two digits, or more if needed. A query that finds no cues prints nothing.
- If their output is lost, as on a full disk, `query`, `status`, `check`, a dry run and the help say
  so and exit with 3. So does a `check` whose warning is lost. A closed pipe ends them quietly.

### The file
- FILE is a regular file, or a link to one. A pipe, a socket or a device is refused with 3, without
  waiting for it. A link is resolved, so that the folder that's synced is the one that holds the
  file.
- A file has fewer than 2^32 pages, which is 16 TiB. Freed pages are reused, but the file doesn't
  shrink. What a killed change left after the last page stays until a change goes ahead.

### Crashes
- A query, `status`, `check` and a dry run write only to finish a commit that stopped between the
  header's two copies. A reader who may not write the file only syncs it.
- In just two cases, a query may show an unacknowledged change that's later taken back whole. One
  is a reader who may not write the file, after a commit's sync failed, and then a power cut. The
  other is a commit that stopped during its last sync, and then two power cuts, the second while the
  commit is being finished.
- The revision that a refused change reports is as safe as one that was acknowledged.

### Damage
- If one copy of the header is damaged, the other is used. Only `check` warns, and it leaves the
  file as it is. Two whole copies that differ give no warning, and nor does a check that finds other
  damage. The warning has FILE byte for byte, where an error would escape its control characters.
- A header that the disk can't read stops the command with 3, even if the other copy is whole.
- A file that's shorter than its header says can't be changed, and fails `check`. A query still
  answers if the pages that it needs are there, and it has no commit to finish.

# Notes

## Open questions about the spec
None.

## Rules that must always hold
1. A query lists exactly the cues that overlap its period, at their times after every change so far.
2. A shift moves every cue that starts in its range by the same amount, and no other cue. It never
   loses or repeats a cue, or changes its length or its text.
3. If a change is killed, or the power or the disk fails, I find all of it or none of it.
4. A change that was acknowledged is never lost or applied twice, even if others edit at once.
5. A change or an input that's refused changes no cue, and uses up no id and no revision.
6. Moving a long stretch rewrites few pages: those at its edges, and those where moved cues land
   among unmoved ones.
7. A damaged file gives me an error, and never a wrong answer.
8. If `check` exits with 0 and gives no warning, both copies of the header are whole.
9. Each cue that overlaps a kept stretch is there exactly once after a recut, with its id and text,
   wholly inside its stretch's new place. So cues that didn't overlap before never overlap after.
10. A dry run tells me exactly what the recut of that revision does.
11. The pages that a recut writes grow with its stretches and trimmed cues, and hardly with the cues
    that it moves or removes.
12. The times in SubRip output are right to the millisecond.
13. Asking for SubRip changes no cue and makes no revision.
14. Each cue is just one block of SubRip, whatever its text.
15. A command that's refused, or finds damage, never harms a file that isn't an index. README.md
    says which files count as one.
16. The only lines of times in SubRip output are the cues' own, one for each.
17. Removing a cue with a short text writes few pages, however many cues share its start.

## Other rules
### Settled by the owner
- A shift that would take a cue before zero is refused whole.
- Cues, periods and a shift's range include their start and not their end. So a cue must end after
  it starts, and one that only touches a period doesn't overlap it.
- A safe retry needs `--if-revision`, since the same shift twice is a fair request.
- In just two cases, a query may show an unacknowledged change that's later taken back whole. One
  is a reader who may not write the file, after a commit's sync failed, and then a power cut. The
  other is a commit that stopped during its last sync, and then two power cuts, the second while the
  commit is being finished.
- A header that the disk can't read stops the command with 3, even if the other copy is whole.
- A removed cue's text may stay in the file.
- A query goes on where the disk has no sync.
- If FILE is a link, it's resolved, so that the folder that's synced is the one that holds the file.
- `-h` asks for help, even in the place of a cue's text, unless it comes after `--`.
- A recut that drops very long texts may write more than 100 pages, since the free list takes a page
  for each 1,020 that are freed.
- A dry run may miss damage in pages that it doesn't read, which the recut then meets. Those are the
  free list, and the neighboring pages that a recut rebalances.
- `--srt` leaves out a text's lines that are empty or have only spaces, tabs and form feeds, and no
  others. A CR LF or a lone CR is a line break, and is written as LF. A cue whose text is empty or
  all blank still has its numbered block, with one empty line as its text.
- `--if-revision` vouches neither for the edit list, nor for a file that was put back from a backup.
- A change goes to the file that it opened, even if that's renamed meanwhile.
- Queries that keep coming may hold off a change. A long wait gives a notice on standard error.
- No command drops a damaged page.

### The rest
- Ids count up from 1. A cue keeps its id through shifts, and an id is never given out again.
- Two cues may have the same times and text. A text is any UTF-8, of any length, and may be empty.
- Every change that succeeds makes a new revision, even a shift that selects no cues.
- The last time is 10^15 seconds, so that sums can't overflow. A shift that would take a cue past
  it is refused. A file has fewer than 2^32 pages, which is 16 TiB.
- A cue that an earlier version added with `end` as its END ends at the last time. So a shift that
  would move it later is refused, until it's removed.
- A stretch's new place may reach past the last time, so long as no kept cue does. Only the word
  `end` makes a stretch endless, and the last time written out doesn't. As in `shift`, `end` isn't
  after a FROM that's the last time.
- An edit list is judged before the file is opened. Its first malformed line is reported ahead of
  any overlap, and an overlap in the old film ahead of one in the new. Empty lines are counted.
- A comma may stand for a time's decimal point. An import skips empty lines, and accepts CR LF.
- A byte order mark at the start of the input is skipped. If it's all that there is, it counts as a
  line with no ending. A missing ending is reported ahead of anything else that's wrong in its line.
- FILE is a regular file, or a link to one. A pipe, a socket or a device is refused with 3, without
  waiting for it.
- A command waits for as long as another has the file locked. Queries share the lock.
- A query doesn't show a change that a power cut could still take back, but for the two cases above.
  If it finds a commit that stopped between the header's two copies, it finishes that first, and so
  do `status`, `check` and a dry run. That's the only time that they write. A reader who may not
  write the file only syncs it. On a disk that has no sync they just answer, and a change fails.
- The revision that a refused change reports is as safe as one that was acknowledged.
- A file that's shorter than its header says can't be changed, and fails `check`. A query still
  answers if the pages that it needs are there, and it has no commit to finish.
- Freed pages are reused, but the file doesn't shrink. What a killed change left after the last page
  stays until a change goes ahead.
- If one copy of the header is damaged, the other is used, and only `check` warns. Two whole copies
  that differ give no warning, and nor does a check that finds other damage. The warning has FILE
  byte for byte, where an error would escape its control characters.
- `remove` finds a cue by the range of ids that each branch records. Where ids are far from the
  order of the times, it may read much of the file, though it still writes only a few pages.
- A recut reads every page of what it removes, in order to free the pages of long texts. So damage
  there stops it with 3.

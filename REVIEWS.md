# Reviews

## 2027-01-06, at 6f04328 (after `--srt`)
I found one minor bug, and no lost cue, wrong time or panic.

### Bug: a removal can rewrite the whole tree
```sh
cuetree ties init
seq 0 99999 | awk '{ print $1 % 1000 "\t2000\tx" }' | cuetree ties import
printf '1000\tend\t0\n' | cuetree ties recut  # Now every cue starts at 0.
cuetree ties remove 50000
```
- **The right answer** writes a few pages. NOTES.md says that `remove` may read much of the file,
  "though it still writes only a few pages".
- **The program** prints `revision 3: removed cue 50000, wrote 699 pages`, as many as the recut of
  all 100,000 cues wrote. `remove 50001` then writes 699 again. Shifts alone can lead there too:
  with 10,000 cues at 100 starts shifted onto one start, a removal wrote 73 pages, and the import 72.
- It's minor, since the cues are right, it took 30 ms, and it needs very many cues with one start.

### For the owner to decide
I saw each of these. The first two bear on the open questions in NOTES.md. I had no player to try.
1. **A text can pass for another cue.** The imported text `x\n9\n00:00:07,000 --> 00:00:08,000\ny`
   comes out of `--srt` as those four lines. A lenient player may show `y` at 0:07.
2. **Which lines are blank?** `--srt` drops a text's empty lines without a warning, and those of
   spaces, tabs and form feeds. It keeps a line of just a vertical tab, which C counts as ASCII
   whitespace, or of U+3000, the ideographic space. A player that takes those for blank would end
   the cue there.
3. **An edit list that's cut short removes cues, and there's no undo.** After a dry run of a
   two-line list said `remove 0`, I gave `recut --if-revision 1` only the first line, as when a
   pipe's writer dies. It removed the second stretch's cue. The revision doesn't vouch for the list.
4. **Queries that keep coming hold off a change.** Beside eight loops that each queried a million
   cues, a shift waited for 22 s, nearly as long as they ran. With four loops it waited for 2 s.

### What I tried
- 2,800 random imports, removals, shifts and recuts against a separate model, comparing queries,
  SubRip, dry runs, counts and `check`. They had many ties, huge times, texts at the page limits,
  and NULs, returns and byte order marks in texts.
- A kill, an I/O error or a full disk at each write and sync of four kinds of change, each followed
  by a retry with `--if-revision` (156 runs). Each change was whole or absent, and then made once.
- 900 files that were cut short, or had a bit flipped or a page misplaced. `--srt` gave the right
  answer or exit code 3, and changed no byte.
- Four editors beside four readers, links, the program piped into itself, closed and nonblocking
  streams, output that's cut off, and texts and offsets that look like options.
- A million cues, a million stretches and a text of 75 MB. No command took 2 s by itself.
- Replacing the file during a change. After `mv`, the change isn't acknowledged and the new file is
  sound. `cp` ignores the lock, so the change can be acknowledged in a file that then fails `check`.
- Three gaps that the owner has settled, which are as NOTES.md says: a removed text stays in the
  file, `-h` as a text asks for help, and a dry run misses damage that the recut meets.

I didn't try power cuts, or a reader who may not write the file.

## 2027-01-06, at a539079 (a second look)
I looked where the review above didn't, and found two bugs, both rare. I saw no wrong time or panic.

### Bug: a refused change can destroy a file that isn't an index
```sh
cuetree film init; cuetree film add 1 2 x
head -c 3000 /dev/zero > notes; seq 200000 > script
tar cf film.tar notes film script
cuetree film.tar shift 0 end 1  # A slip for `film`.
```
- **The right answer** is to exit with 3 and leave the archive as it is. With `notes` left out, the
  program does that, and says "it isn't a cue index".
- **The program** says "page 1 has a bad checksum" and exits with 3, but has cut film.tar from
  1,310,720 bytes to 12,288, without saying so. `script` is gone from it, and so are the archived
  index's cues. A shift that's refused for a wrong `--if-revision` cuts it too. Beforehand,
  `cuetree film.tar status` prints `revision 1: 1 cue in 1 page` and exits with 0.
- It needs an index that begins just 4,096 bytes into the other file. Here that means a `notes` of
  2,561 to 3,072 bytes.

### Bug: after a kill, a query fails on a writable disk that has no sync
I had no such disk, so strace gives the answer that the program takes for one.
```sh
cuetree k init; cuetree k add 1 2 x
strace -o /dev/null -e inject=fsync:signal=KILL:when=3 cuetree k shift 0 end 5
strace -o /dev/null -e inject=fsync:error=EINVAL cuetree k query 0 end
```
- **The right answer** lists the cue. NOTES.md has it as settled that "a query goes on where the
  disk has no sync". It does go on if there was no kill, or if the file may not be written.
- **The program** says "the path or the operation is invalid" and exits with 3, on each try. So do
  `status` and `check`.
- It's minor. Nothing is lost, and the file would have to be copied to such a disk after the kill.

### For the owner to decide
I saw each of these.
1. **An import that's cut short is acknowledged, with half a text.** I killed the query in
   README.md's recipe for copying an index. The import added 13,083 of 100,000 cues and exited
   with 0. The last one read `Do not o`, since a last line needs no line ending.
2. **A revision's number can come twice, if a backup is put back.** A dry run of revision 2 said
   `remove 0`. I restored revision 1 and shifted it. Then `recut --if-revision 2` was accepted, and
   removed the only cue.
3. **A change follows a file that's renamed.** While a shift waited for the lock, I ran
   `mv -b new film`. The shift was acknowledged, but it's in the backup `film~`, and not in `film`.
4. **A damaged page can't be dropped.** Both `remove` and `recut` stop at it with 3, and the error
   doesn't say which times it holds. To save the other cues, one has to find by trial the periods
   that `query` still answers.
5. **A long wait for the lock gives odd advice** on standard error, which README.md doesn't mention.
   It says to "end the run that has it", which may be another editor's, and speaks of WASI.

### What I tried
- 3,000 power cuts, in runs of 50 on one file. I recorded the built program's writes and syncs, and
  dropped, tore or garbled what wasn't synced. Each file passed `check`, with every change whole or
  absent, and no acknowledged one lost. In 16, a second cut took back a commit that was being
  finished, as NOTES.md allows. No real power was cut.
- Injected faults: a reader who may not write, failed reads of the file and of standard input, no
  locks, and a kill at each step of `init`. Also a limit on file size, eight `init`s at once, and an
  acknowledgment into a closed pipe.
- 5,000 shifts, recuts and removals on one tall tree of 40,000 cues, against a model. None wrote
  over 17 pages, and the file grew by 27%.
- A million cues in six awkward orders, and texts of two million escapes. No command took 1 s.
- Odd ids, revisions, offsets, line endings and misplaced options. Files named like commands, or
  with 255 bytes, or not in UTF-8. Chains of links, linked folders and a deleted working folder.

I didn't try a real player.

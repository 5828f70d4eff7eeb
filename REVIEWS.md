# Reviews

## 2027-01-06, at 6f04328 (after `--srt`)
I found one minor bug, and no lost cue, wrong time or panic.

### Bug: a removal can rewrite the whole tree
```sh
cuetree ties init
seq 0 99999 | awk '{ print $1 % 1000 "\t2000\tx" }' | cuetree ties import
printf '1000\tend\t0\n' | cuetree ties recut  # Now every cue starts at 0.
cuetree ties remove 50000
```
- **The right answer** writes a few pages. NOTES.md says that `remove` may read much of the file,
  "though it still writes only a few pages".
- **The program** prints `revision 3: removed cue 50000, wrote 699 pages`, as many as the recut of
  all 100,000 cues wrote. `remove 50001` then writes 699 again. Shifts alone can lead there too:
  with 10,000 cues at 100 starts shifted onto one start, a removal wrote 73 pages, and the import 72.
- It's minor, since the cues are right, it took 30 ms, and it needs very many cues with one start.

### For the owner to decide
I saw each of these. The first two bear on the open questions in NOTES.md. I had no player to try.
1. **A text can pass for another cue.** The imported text `x\n9\n00:00:07,000 --> 00:00:08,000\ny`
   comes out of `--srt` as those four lines. A lenient player may show `y` at 0:07.
2. **Which lines are blank?** `--srt` drops a text's empty lines without a warning, and those of
   spaces, tabs and form feeds. It keeps a line of just a vertical tab, which C counts as ASCII
   whitespace, or of U+3000, the ideographic space. A player that takes those for blank would end
   the cue there.
3. **An edit list that's cut short removes cues, and there's no undo.** After a dry run of a
   two-line list said `remove 0`, I gave `recut --if-revision 1` only the first line, as when a
   pipe's writer dies. It removed the second stretch's cue. The revision doesn't vouch for the list.
4. **Queries that keep coming hold off a change.** Beside eight loops that each queried a million
   cues, a shift waited for 22 s, nearly as long as they ran. With four loops it waited for 2 s.

### What I tried
- 2,800 random imports, removals, shifts and recuts against a separate model, comparing queries,
  SubRip, dry runs, counts and `check`. They had many ties, huge times, texts at the page limits,
  and NULs, returns and byte order marks in texts.
- A kill, an I/O error or a full disk at each write and sync of four kinds of change, each followed
  by a retry with `--if-revision` (156 runs). Each change was whole or absent, and then made once.
- 900 files that were cut short, or had a bit flipped or a page misplaced. `--srt` gave the right
  answer or exit code 3, and changed no byte.
- Four editors beside four readers, links, the program piped into itself, closed and nonblocking
  streams, output that's cut off, and texts and offsets that look like options.
- A million cues, a million stretches and a text of 75 MB. No command took 2 s by itself.
- Replacing the file during a change. After `mv`, the change isn't acknowledged and the new file is
  sound. `cp` ignores the lock, so the change can be acknowledged in a file that then fails `check`.
- Three gaps that the owner has settled, which are as NOTES.md says: a removed text stays in the
  file, `-h` as a text asks for help, and a dry run misses damage that the recut meets.

I didn't try power cuts, or a reader who may not write the file.

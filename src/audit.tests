import system { FakeDisk }
import ./fields { Damaged }
import ./times { Period }

with Fs, Disk, FileInfo, FileControl = FakeDisk.new()

type Mistake = leaked_page | freed_root | repeated_id

// Saves two cues, with a mistake that no checksum could show, and audits the file.
fn check_after(mistake: Mistake?) {
  pager.create("file", 512, [])
  var change = pager.begin("file"), two_cues = Tree {}
  cue = Cue { id: 1, period: Period { start: 0, end: 1 }, text: :in_leaf("") }
  two_cues.add(edit change, [cue, Cue { ..cue, id: if mistake == :repeated_id { 1 } else { 2 } }])
  if mistake == :leaked_page { _ = change.write([]) }
  if mistake == :freed_root and two_cues.root is some(root) { change.release(root.page) }
  _ = change.commit([])
  check(pager.open("file"), two_cues, 3)
}

test "a sound file passes" { check_after(none) }

test "each kind of mistake is named" {
  (mistake, problem) = each(
    (Mistake.leaked_page, "page 2 is neither used nor free"),
    (Mistake.freed_root, "page 1 has two uses"),
    (Mistake.repeated_id, "id 1 is given out twice"),
  )
  check_after(mistake) catch Damaged(e) {
    expect e.problem == problem
    return
  }

  panic("the mistake wasn't noticed")
}

import system { FakeDisk }
import ./fields { Damaged }
import ./times { Period }

with Fs, Disk, FileInfo, FileControl = FakeDisk.new()

type Mistake = leaked_page | freed_root | repeated_id | future_id | nearly_empty_page

// Saves two cues, with a mistake that no checksum could show, and audits the file.
fn check_after(mistake: Mistake?) {
  pager.create("file", 512, [])
  var change = pager.begin("file"), two_cues = Tree {}
  cue = Cue { id: 1, period: Period { start: 0, end: 1 }, text: :in_leaf("") }
  id = match mistake {
    some(:repeated_id) => 1
    some(:future_id) => 3
    else => 2
  }

  two_cues.add(edit change, [cue, Cue { ..cue, id }])
  if mistake == :nearly_empty_page and two_cues.root is some(leaf) {
    two_cues.root = branches.put_together(edit change, [:branch(leaf)])
  }

  if mistake == :leaked_page { _ = change.write([]) }
  if mistake == :freed_root and two_cues.root is some(root) { change.release(root.page) }
  _ = change.commit([])
  check(pager.open("file"), two_cues, 3)
}

test "a sound file passes" { check_after(none) }

test "each kind of mistake is named" {
  (mistake, problem) = each(
    (Mistake.leaked_page, "page 2 is neither used nor free"),
    (Mistake.freed_root, "page 1 has two uses"),
    (Mistake.repeated_id, "id 1 is given out twice"),
    (Mistake.future_id, "id 3 is given out twice"),
    (Mistake.nearly_empty_page, "page 1 is too empty"),
  )
  check_after(mistake) catch Damaged(e) {
    expect e.problem == problem
    return
  }

  panic("the mistake wasn't noticed")
}

test "a page that was never committed is past the end" {
  pager.create("file", 512, [])
  var change = pager.begin("file"), one_cue = Tree {}
  one_cue.add(edit change, [Cue { id: 1, period: Period { start: 0, end: 1 }, text: :in_leaf("") }])
  expect check(change.base, one_cue, 2) fails Damaged { problem: "page 1 is past the end" }
}

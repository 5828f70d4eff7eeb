import system { FakeDisk }
import ./pieces { Cue }
import ./times { Period }

with Fs, Disk, FileInfo, FileControl = FakeDisk.new()

fn small_pages() -> Transaction {
  pager.create("file", 512, [])
  pager.begin("file")
}

// Cues whose ids and starts count up from `first`, with texts of many sizes.
fn numbered_cues(first: Int, count: Size) -> List<Piece> {
  List.filled_by(count, index => {
    id = first + index
    period = Period { start: id, end: id + 5 }
    Piece.cue(Cue { id, period, text: :in_leaf("x".repeat(id * 7 % 59)) })
  })
}

// Returns the cues under a branch. Reading them checks that the leaves are all at one depth.
fn cues_if_balanced(change: Transaction, branch: Branch, is_root: Bool = true) -> List<Piece> {
  children = branches.children(change.base, branch)
  expect is_root or children.sum(child => child.stored_size()) >= 170
  if branch.height == 1 { return children }

  expect children.size >= 2
  var cues = List<Piece>()
  for child in children {
    if child is :branch(below) { cues.append(cues_if_balanced(change, below, false)) }
  }

  cues
}

test "no pieces make no tree" {
  var change = small_pages()
  expect build(edit change, []) is none
}

test "any number of cues make a balanced tree" {
  var change = small_pages()
  cues = numbered_cues(1, each(1..150))
  root = build(edit change, cues) else panic("there are cues")
  expect cues_if_balanced(change, root) == cues
}

test "trees of different heights are joined into a balanced one" {
  var change = small_pages(), parts = List<Piece>(), cue_count = 0
  for count in [each(1, 12, 70, 500), each(1, 12, 70, 500), each(1, 12, 70, 500)] {
    root = build(edit change, numbered_cues(cue_count + 1, count)) else panic("there are cues")
    parts.append(branches.take_apart(edit change, root))
    cue_count += count
  }

  root = build(edit change, parts) else panic("there are cues")
  expect cues_if_balanced(change, root) == numbered_cues(1, cue_count)
}

// Reads a whole index, to see that it's sound.
import ./branches
import ./builder
import ./fields { PageNumber, damaged }
import ./pager { Snapshot }
import ./pieces { Branch, Cue }
import ./spans { CueId }
import ./tree { Tree }

type Audit { next_id: CueId, pages: Set<Int> = Set(), ids: Set<Int> = Set() }

// Fails unless the tree is balanced, each cue has an id of its own, and each page has just one use.
// Checksums, spans, heights and order are checked as for any other read.
pub fn check(snapshot: Snapshot, tree: Tree, next_id: CueId) {
  snapshot.check_size()
  var audit = Audit { next_id }
  if tree.root is some(root) { audit.visit_branch(snapshot, root, min_fill: 0) }
  audit.visit_free_list(snapshot)
  for number in 1..=snapshot.header.page_count {
    if not audit.pages.has(number) { fail damaged("page {number} is neither used nor free") }
  }
}

fn Audit.mark(edit self, snapshot: Snapshot, number: PageNumber) {
  if number > snapshot.header.page_count { fail damaged("page {number} is past the end") }
  if @pages.has(number) { fail damaged("page {number} has two uses") }
  @pages.add(number)
}

fn Audit.visit_branch(edit self, snapshot: Snapshot, branch: Branch, min_fill: Int) {
  @mark(snapshot, branch.page.number)
  children = branches.children(snapshot, branch)
  if children.sum(child => child.stored_size()) < min_fill {
    fail damaged("page {branch.page.number} is too empty")
  }

  for child in children {
    match child {
      :cue(cue) => @visit_cue(snapshot, cue)
      :branch(below) => @visit_branch(snapshot, below, builder.min_fill(snapshot.header.page_size))
    }
  }
}

fn Audit.visit_cue(edit self, snapshot: Snapshot, cue: Cue) {
  if cue.id >= @next_id or @ids.has(cue.id) { fail damaged("id {cue.id} is given out twice") }
  @ids.add(cue.id)
  for page in cue.text.pages(snapshot) { @mark(snapshot, page.number) }
}

fn Audit.visit_free_list(edit self, snapshot: Snapshot) {
  var next = snapshot.header.free_list
  while next is some(page) {
    @mark(snapshot, page.number)
    part = snapshot.read_free_list(page)
    for number in part.free { @mark(snapshot, number) }
    next = part.next
  }
}

// The interval tree: a B+ tree of cues in order of their starts.
//
// A change takes apart as few branches as it can, rearranges the resulting run of pieces, and hands
// it to the builder. A run is a list of pieces in order, whose heights may differ.
import ./branches
import ./builder
import ./pager { Snapshot, Transaction }
import ./pieces { Branch, Cue, Piece }
import ./spans { CueId, Filter, Selection }
import ./times { Offset, Period }

// The root is none if there are no cues.
pub data Tree { root: Branch? = none }

pub fn Tree.count(self) -> Size { @root?.span.count else 0 }

// Returns the cues that match, in order of their starts.
pub fn Tree.search(self, snapshot: Snapshot, filter: Filter) -> List<Cue> {
  var found = List<Cue>()
  if @root is some(root) { search_in(snapshot, :branch(root), filter, edit found) }
  found
}

fn search_in(snapshot: Snapshot, take piece: Piece, filter: Filter, edit found: List<Cue>) {
  if not filter.may_match(piece.span()) { return }
  match take piece {
    :cue(cue) => found.push(cue)
    :branch(branch) => for child in take branches.children(snapshot, branch) {
      search_in(snapshot, child, filter, edit found)
    }
  }
}

pub fn Tree.add(edit self, edit change: Transaction, take cues: List<Cue>) {
  cues.sort_by_int(cue => cue.period.start)
  var added = List<Piece>()
  for cue in take cues { added.push(:cue(cue)) }
  existing = @take_apart(edit change)
  merged = merge(edit change, existing, added)
  @root = builder.build(edit change, merged)
}

pub data NoSuchCue { id: CueId }

pub fn Tree.remove(edit self, edit change: Transaction, id: CueId) {
  // Ids aren't in order, so a search may try many branches. Knowing the start spares the cut from
  // rewriting them all.
  [cue] = @search(change.base, :with_id(id)) else fail NoSuchCue { id }
  starts = Period { start: cue.period.start, end: cue.period.start + 1 }
  whole = @take_apart(edit change)
  Cut { selected, rest } = cut(edit change, whole, Selection { starts, id })
  if selected != [:cue(cue)] { panic("the cut must find just the cue that the search did") }
  for page in cue.text.pages(change.base) { change.release(page) }
  @root = builder.build(edit change, rest)
}

// A shift would have moved a cue before zero, or past the last time.
pub data OutOfTime {}

// Moves the cues that start in a range, and returns how many there were.
pub fn Tree.shift(edit self, edit change: Transaction, starts: Period, offset: Offset) -> Int {
  whole = @take_apart(edit change)
  Cut { selected, rest } = cut(edit change, whole, Selection { starts })
  count = selected.sum(piece => piece.span().count)
  moved = pieces.all_shifted(selected, offset) else fail OutOfTime {}
  merged = merge(edit change, rest, moved)
  @root = builder.build(edit change, merged)
  count
}

fn Tree.take_apart(self, edit change: Transaction) -> List<Piece> {
  root = @root else return []
  branches.take_apart(edit change, root)
}

data Cut { selected: List<Piece>, rest: List<Piece> }

// Divides a run in two. Only the branches that straddle an edge of the selection are taken apart.
fn cut(edit change: Transaction, take run: List<Piece>, selection: Selection) -> Cut {
  run.reverse()
  var selected = List<Piece>(), rest = List<Piece>()
  while run.last()?.span() is some(span) {
    match selection.share_of(span) {
      :all => selected.push(pop_next(edit run))
      :nothing => rest.push(pop_next(edit run))
      :unknown => expand_next(edit change, edit run)
    }
  }

  Cut { selected, rest }
}

// Merges two runs. A branch is taken apart only if the other run has a start strictly inside it, so
// a stretch that lands in a gap stays whole, however far it has come.
fn merge(edit change: Transaction, take left: List<Piece>, take right: List<Piece>) -> List<Piece> {
  // From here on, each run's next piece is its last.
  left.reverse()
  right.reverse()
  var merged = List<Piece>()
  while left.last()?.span() is some(a) and right.last()?.span() is some(b) {
    if a.precedes(b) {
      merged.push(pop_next(edit left))
    } else if b.precedes(a) {
      merged.push(pop_next(edit right))
    } else if a.first_start <= b.first_start {
      expand_next(edit change, edit left)
    } else {
      expand_next(edit change, edit right)
    }
  }

  while left.pop() is some(piece) { merged.push(piece) }
  while right.pop() is some(piece) { merged.push(piece) }
  merged
}

fn pop_next(edit reversed_run: List<Piece>) -> Piece {
  reversed_run.pop() else panic("the run has a next piece")
}

// Replaces the next piece by its children.
fn expand_next(edit change: Transaction, edit reversed_run: List<Piece>) {
  :branch(branch) = pop_next(edit reversed_run) else panic("only a branch has to be divided")
  var children = branches.take_apart(edit change, branch)
  children.reverse()
  reversed_run.append(children)
}

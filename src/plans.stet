// What a recut will do to a tree, worked out by reading alone. A recut carries its plan out, and a
// dry run shows the same plan.
import ./branches
import ./edits { EditList }
import ./fields { PageRef }
import ./pager { Snapshot }
import ./pieces { Branch, Cue, Piece }
import ./times { Offset, Period }
import ./tree { OutOfTime }

pub data Plan {
  kept: List<Piece> = [],   // at their new times, but in their old order
  trimmed: List<Cue> = [],  // those of the kept cues that lose a part, as they are now
  removed: List<Piece> = [],
  opened: List<PageRef> = [],  // the pages whose pieces were shared out among those lists
}

pub data Counts { kept: Int, trimmed: Int, removed: Int }

pub fn Plan.counts(self) -> Counts {
  Counts {
    kept: @kept.sum(piece => piece.span().count),
    trimmed: @trimmed.size,
    removed: @removed.sum(piece => piece.span().count),
  }
}

// Fails if a kept cue would end past the last time.
pub fn Plan.of(snapshot: Snapshot, root: Branch?, list: EditList) -> Plan {
  var plan = Plan {}

  // The root is never kept whole, since its page may be too empty to go under another.
  if root is some(branch) { plan.open(snapshot, branch, list) }
  plan
}

fn Plan.open(edit self, snapshot: Snapshot, branch: Branch, list: EditList) {
  @opened.push(branch.page)
  children = branches.children(snapshot, branch)
  for child in take children { @add(snapshot, child, list) }
}

// A branch is opened only if the edge of a stretch falls inside its span.
fn Plan.add(edit self, snapshot: Snapshot, take piece: Piece, list: EditList) {
  extent = Period { start: piece.span().first_start, end: piece.span().last_end }
  home = list.home_of(extent) else return @removed.push(piece)
  inside = home.trim(extent)
  if inside == extent { return @keep(piece, home.offset()) }

  match take piece {
    :branch(branch) => @open(snapshot, branch, list)
    :cue(cue) => {
      @keep(:cue(Cue { ..cue, period: inside }), home.offset())
      @trimmed.push(cue)
    }
  }
}

fn Plan.keep(edit self, take piece: Piece, offset: Offset) {
  @kept.push(piece.shifted(offset) else fail OutOfTime {})
}

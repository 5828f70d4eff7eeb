// The interval tree: a B+ tree of cues in order of their starts.
//
// A change takes apart as few branches as it can, rearranges the resulting run of pieces, and hands
// it to the builder.
import ./branches
import ./builder
import ./edits { EditList }
import ./fields { PageNumber }
import ./model { Entry, Pages, same_cues, same_pages }
import ./pager { Snapshot, Transaction }
import ./pieces { Branch, Cue, Piece }
import ./plans { Counts, Plan }
import ./runs { Cut }
import ./spans { CueId }
import ./times { Offset, OutOfTime, Period }

// The root is none if there are no cues.
pub data Tree { root: Branch? = none }

pub fn Tree.count(self) -> Size { @root?.span.count else 0 }

pub fn Tree.check_root(self, snapshot: Snapshot) {
  if @root is some(root) { _ = branches.children(snapshot, root) }
}

pub spec fn Tree.as_run(self) -> [Piece] { builder.as_run(@root) }

// How many times the tree holds a cue, with every pending shift applied.
pub spec fn Tree.copies(self, pages: Pages, cue: Entry) -> Int {
  if @root is some(root) { pages.copies(:branch(root), cue) } else { 0 }
}

// Returns the cues that overlap a period, in order of their starts.
pub fn Tree.search(self, snapshot: Snapshot, period: Period) -> List<Cue> {
  // Every cue that overlaps it is listed as often as the tree holds it, and nothing else is.
  claim every pages: Pages, cue: Entry {
    if succeeds and pages.agree() {
      pages.copies_among(result, cue) == if cue.overlaps(period) { @copies(pages, cue) } else { 0 }
    }
  }

  var found = List<Cue>()
  if @root is some(root) { branches.search(snapshot, :branch(root), period, edit found) }
  found
}

pub fn Tree.add(edit self, edit change: Transaction, take cues: List<Cue>) {
  claim if succeeds {
    same_cues(@as_run(), (old self).as_run() + as_pieces(old cues))
  }

  claim if succeeds {
    same_pages(change, @as_run(), old change, (old self).as_run() + as_pieces(old cues))
  }

  added = sorted_run(cues)
  existing = @take_apart(edit change)
  merged = runs.merge(edit change, existing, added)
  @root = builder.build(edit change, merged)
}

pub spec fn as_pieces(cues: [Cue]) -> [Piece] { cues.map(cue => Piece.cue(cue)) }

fn sorted_run(take cues: List<Cue>) -> List<Piece> {
  claim pieces.in_order(result) and is_permutation(result, as_pieces(old cues))

  cues.sort_by_int(cue => cue.period.start)
  spec sorted = cues
  var run = List<Piece>()
  for cue in take cues { run.push(:cue(cue)) }
  prove run == as_pieces(sorted)
  run
}

pub data NoSuchCue { id: CueId }

pub fn Tree.remove(edit self, edit change: Transaction, id: CueId) {
  claim every pages: Pages, cue: Entry {
    if succeeds and pages.agree() {
      @copies(pages, cue) == if cue.id == id { 0 } else { (old self).copies(pages, cue) }
    }
  }

  claim if succeeds {
    same_pages(change, @as_run(), old change, (old self).as_run())
  }

  root = @root else fail NoSuchCue { id }
  rest = without(edit change, :branch(root), id) else fail NoSuchCue { id }
  @root = builder.build(edit change, rest)
}

// What's left of a piece once a cue is taken out of it, or none if it doesn't hold that cue. Ids
// aren't in order, so many branches may have to be read. Only those above the cue are taken apart.
fn without(edit change: Transaction, piece: Piece, id: CueId) -> List<Piece>? {
  claim every pages: Pages, cue: Entry {
    if succeeds and pages.agree() {
      pages.copies_in(result else [piece], cue)
        == if cue.id == id { 0 } else { pages.copies(piece, cue) }
    }
  }

  claim if succeeds { same_pages(change, result else [piece], old change, [piece]) }
  claim if succeeds and result is some(rest) {
    pieces.in_order(rest) and every each in rest { spans.encloses(piece.span(), each.span()) }
  }

  if not piece.span().may_hold(id) { return none }
  match piece {
    :cue(cue) => {
      cue.text.release(edit change)
      []
    }
    :branch(branch) => {
      children = branches.children(change.base, branch)
      spec all = children
      var rest = List<Piece>(), is_found = false
      rest.reserve(children.size)
      for at, child in take children {
        invariant is_found or rest == all[..at]
        invariant same_pages(change, rest, old change, all[..at])
        invariant every pages: Pages, cue: Entry {
          if pages.agree() {
            pages.copies_in(rest, cue)
              == if cue.id == id { 0 } else { pages.copies_in(all[..at], cue) }
          }
        }

        invariant pieces.in_order(rest)
        invariant every each in rest { spans.encloses(branch.span, each.span()) }
        invariant every each in rest {
          every later in at..all.size { each.span().last_start <= all[later].span().first_start }
        }

        if without(edit change, child, id) is some(left) {
          rest.append(left)
          is_found = true
        } else {
          rest.push(child)
        }
      }

      if not is_found { return none }
      change.release(branch.page)
      rest
    }
  }
}

// Moves the cues that start in a range, and returns how many there were.
pub fn Tree.shift(edit self, edit change: Transaction, starts: Period, offset: Offset) -> Int {
  // The cues that are now at some times are those that stayed there, and those that were moved
  // there.
  claim every pages: Pages, cue: Entry {
    if succeeds and pages.agree() {
      origin = cue.moved(-offset)
      stayed = if starts.start <= cue.start < starts.end {
        0
      } else {
        (old self).copies(pages, cue)
      }

      arrived = if starts.start <= origin.start < starts.end {
        (old self).copies(pages, origin)
      } else {
        0
      }

      @copies(pages, cue) == stayed + arrived
    }
  }

  claim if succeeds {
    same_pages(change, @as_run(), old change, (old self).as_run())
  }

  whole = @take_apart(edit change)
  Cut { selected, rest } = runs.cut(edit change, whole, starts)
  count = selected.sum(piece => piece.span().count)
  spec unmoved = selected
  moved = pieces.all_shifted(selected, offset) else fail OutOfTime {}
  prove every pages: Pages, cue: Entry {
    pages.copies_in(moved, cue) == pages.copies_in(unmoved, cue.moved(-offset))
  } by {
    model.moving_all_moves_cues(pages, unmoved, moved, offset, cue)
  }

  prove every pages: Pages, number: PageNumber {
    pages.uses_in(moved, number) == pages.uses_in(unmoved, number)
  } by {
    model.moving_keeps_pages(pages, unmoved, moved, offset, number)
  }

  merged = runs.merge(edit change, rest, moved)
  @root = builder.build(edit change, merged)
  count
}

// Keeps the cues that overlap the list's stretches, each trimmed to its stretch and moved with it.
pub fn Tree.recut(edit self, edit change: Transaction, list: EditList) -> Counts {
  claim every pages: Pages, cue: Entry {
    if succeeds and pages.agree() {
      @copies(pages, cue) == pages.copies_recut((old self).as_run(), list, cue)
    }
  }

  claim if succeeds {
    same_pages(change, @as_run(), old change, (old self).as_run())
  }

  plan = Plan.of(change.base, @root, list)
  counts = plan.counts()
  @root = plan.carry_out(edit change)
  counts
}

fn Tree.take_apart(self, edit change: Transaction) -> List<Piece> {
  claim if succeeds { pieces.in_order(result) and same_cues(result, @as_run()) }
  claim if succeeds { same_pages(change, result, old change, @as_run()) }

  root = @root else return []
  branches.take_apart(edit change, root)
}

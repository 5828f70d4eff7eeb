// What a recut will do to a tree, worked out by reading alone. A recut carries its plan out, and a
// dry run shows the same plan.
import ./branches
import ./builder
import ./edits { EditList, Stretch }
import ./fields { PageNumber, PageRef }
import ./model { Entry, Pages }
import ./pager { Snapshot, Transaction }
import ./pieces { Branch, Cue, Piece }
import ./times { Offset, OutOfTime, Period }

pub data Plan {
  kept: List<Piece> = [],   // at their new times, but in their old order
  trimmed: List<Cue> = [],  // those of the kept cues that lose a part, as they are now
  removed: List<Piece> = [],
  opened: List<PageRef> = [],  // the pages whose pieces were shared out among those lists
}

// Whether the plan has gained the cues of a run since it was as `before`, each as the list says.
pub spec fn Plan.adds_cues(self, before: Plan, run: [Piece], list: EditList) -> Bool {
  every pages: Pages, cue: Entry {
    if pages.agree() {
      had = pages.copies_in(run, cue)
      pages.copies_in(@kept, cue) - pages.copies_in(before.kept, cue)
          == pages.copies_recut(run, list, cue)
        and pages.copies_among(@trimmed, cue) - pages.copies_among(before.trimmed, cue)
          == (if cue.is_trimmed(list) { had } else { 0 })
        and pages.copies_in(@removed, cue) - pages.copies_in(before.removed, cue)
          == (if cue.recut(list) is none { had } else { 0 })
    }
  }
}

pub spec fn Plan.uses(self, pages: Pages, number: PageNumber) -> Int {
  pages.uses_in(@kept, number)
    + pages.uses_in(@removed, number)
    + @opened.count(page => page.number == number)
}

// The same for the run's pages.
pub spec fn Plan.adds_pages(self, before: Plan, run: [Piece]) -> Bool {
  every pages: Pages, number: PageNumber {
    if pages.agree() {
      @uses(pages, number) == before.uses(pages, number) + pages.uses_in(run, number)
    }
  }
}

spec fn has_owner(cue: Cue, list: EditList) -> Bool {
  list.owner(cue.period.start, cue.period.end) is not none
}

spec fn miss_every_stretch(run: [Piece], list: EditList) -> Bool {
  every piece in run {
    list.owner(piece.span().first_start, piece.span().last_end) is none
  }
}

// Whether it tells trimmed cues from removed ones as the list does.
pub spec fn Plan.follows(self, list: EditList) -> Bool {
  (every cue in @trimmed { has_owner(cue, list) }) and miss_every_stretch(@removed, list)
}

pub data Counts { kept: Int, trimmed: Int, removed: Int }

pub fn Plan.counts(self) -> Counts {
  Counts {
    kept: @kept.sum(piece => piece.span().count),
    trimmed: @trimmed.size,
    removed: @removed.sum(piece => piece.span().count),
  }
}

// ## Making it

// Fails if a kept cue would end past the last time.
pub fn Plan.of(snapshot: Snapshot, root: Branch?, list: EditList) -> Plan {
  claim if succeeds { result.adds_cues(Plan {}, builder.as_run(root), list) }
  claim if succeeds { result.adds_pages(Plan {}, builder.as_run(root)) }
  claim if succeeds { result.follows(list) }

  var plan = Plan {}

  // The root is never kept whole, since its page may be too empty to go under another.
  if root is some(branch) { plan.open(snapshot, branch, list) }
  plan
}

fn Plan.open(edit self, snapshot: Snapshot, branch: Branch, list: EditList) {
  claim if succeeds { @adds_cues(old self, [:branch(branch)], list) }
  claim if succeeds { @adds_pages(old self, [:branch(branch)]) }
  claim if succeeds and (old self).follows(list) { @follows(list) }

  children = branches.children(snapshot, branch)
  spec all = children
  prove every pages: Pages, cue: Entry {
    if pages.agree() {
      pages.copies_recut(all, list, cue) == pages.copies_recut([:branch(branch)], list, cue)
    }
  } by {
    model.same_cues_are_recut_alike(pages, all, [:branch(branch)], list, cue)
  }

  for at, child in take children {
    invariant @adds_cues(old self, all[..at], list)
    invariant @adds_pages(old self, all[..at])

    @add(snapshot, child, list)
  }

  @opened.push(branch.page)
}

// A branch is opened only if the edge of a stretch falls inside its span.
fn Plan.add(edit self, snapshot: Snapshot, take piece: Piece, list: EditList) {
  claim if succeeds { @adds_cues(old self, [old piece], list) }
  claim if succeeds { @adds_pages(old self, [old piece]) }
  claim if succeeds and (old self).follows(list) { @follows(list) }

  proof judged_with_its_piece(piece, list)
  extent = Period { start: piece.span().first_start, end: piece.span().last_end }
  home = list.home_of(extent) else return @removed.push(piece)
  inside = home.trim(extent)
  if inside == extent { return @keep(piece, home.offset()) }

  match take piece {
    :branch(branch) => @open(snapshot, branch, list)
    :cue(cue) => {
      proof model.a_cue_is_recut_alone(cue, list)
      prove every pages: Pages {
        pages.entry_of(cue).is_trimmed(list)
          and pages.entry_of(cue).recut(list)
            == pages.entry_of(Cue { ..cue, period: inside }).moved(home.offset())
      }

      @keep(:cue(Cue { ..cue, period: inside }), home.offset())
      @trimmed.push(cue)
    }
  }
}

fn Plan.keep(edit self, take piece: Piece, offset: Offset) {
  claim every pages: Pages, cue: Entry {
    if succeeds {
      pages.copies_in(@kept, cue)
        == pages.copies_in(old @kept, cue) + pages.copies(old piece, cue.moved(-offset))
    }
  }

  claim if succeeds { @adds_pages(old self, [old piece]) }

  @kept.push(piece.shifted(offset) else fail OutOfTime {})
}

// ## Carrying it out

// Builds the new tree, and returns its root.
pub fn Plan.carry_out(take self, edit change: Transaction) -> Branch? {
  claim if succeeds { model.same_cues(builder.as_run(result), old @kept) }
  claim every pages: Pages, number: PageNumber {
    if succeeds and pages.agree() {
      change.times_spare(pages, number) + pages.uses_in(builder.as_run(result), number)
        == (old change).times_spare(pages, number) + (old self).uses(pages, number)
    }
  }

  @release_unused(edit change)
  builder.build(edit change, in_new_order(take @kept))
}

// Gives up every page of the old tree but those beneath the kept pieces.
fn Plan.release_unused(self, edit change: Transaction) {
  claim every pages: Pages, number: PageNumber {
    if succeeds and pages.agree() {
      change.times_spare(pages, number) + pages.uses_in(@kept, number)
        == (old change).times_spare(pages, number) + @uses(pages, number)
    }
  }

  branches.discard(edit change, @removed)
  spec discarded = change
  for at, page in @opened {
    invariant every pages: Pages, number: PageNumber {
      change.times_spare(pages, number)
        == discarded.times_spare(pages, number) + @opened[..at].count(done => done.number == number)
    }

    change.release(page)
  }
}

// Nothing has to be merged. Stretches don't overlap, and the sort keeps each one's pieces in order.
fn in_new_order(take kept: List<Piece>) -> List<Piece> {
  claim pieces.in_order(result) and is_permutation(result, old kept)

  kept.sort_by_int(piece => piece.span().first_start)
  if not kept.is_empty() and pieces.span_of(kept) is none { panic("stretches must not interleave") }
  kept
}

// ## Showing it

pub type Loss = trimmed | removed

// A cue that's lost is removed if no stretch owns it, and trimmed if one does.
pub spec fn Loss.fits(self, period: Period, list: EditList) -> Bool {
  (self == :removed) == (list.owner(period.start, period.end) is none)
}

pub spec fn cues_in(losses: [(Loss, Cue)]) -> [Cue] { losses.map(each => each.1) }

// The cues that it trims or removes, as they are now.
pub fn Plan.losses(take self, snapshot: Snapshot) -> List<(Loss, Cue)> {
  claim every pages: Pages, cue: Entry {
    if succeeds and pages.agree() {
      pages.copies_among(cues_in(result), cue)
        == pages.copies_among(old @trimmed, cue) + pages.copies_in(old @removed, cue)
    }
  }

  claim every list: EditList {
    if succeeds and (old self).follows(list) {
      every each in result { each.0.fits(each.1.period, list) }
    }
  }

  Plan { trimmed, removed, .. } = take self
  var losses = List<(Loss, Cue)>()
  add_losses(edit losses, :trimmed, trimmed)
  add_losses(edit losses, :removed, cues_beneath(snapshot, removed))
  losses
}

fn add_losses(edit losses: List<(Loss, Cue)>, loss: Loss, take cues: List<Cue>) {
  claim losses == old losses + (old cues).map(cue => (loss, cue))

  losses.reserve(cues.size)
  for cue in take cues { losses.push((loss, cue)) }
}

fn cues_beneath(snapshot: Snapshot, take run: List<Piece>) -> List<Cue> {
  claim every pages: Pages, cue: Entry {
    if succeeds and pages.agree() {
      pages.copies_among(result, cue) == pages.copies_in(old run, cue)
    }
  }

  claim every list: EditList {
    if succeeds and miss_every_stretch(old run, list) {
      every cue in result { not has_owner(cue, list) }
    }
  }

  var found = List<Cue>()
  for at, piece in take run {
    invariant every pages: Pages, cue: Entry {
      if pages.agree() {
        pages.copies_among(found, cue) == pages.copies_in((old run)[..at], cue)
      }
    }

    proof removed_with_its_piece(piece)
    branches.search(snapshot, piece, times.all_time, edit found)
  }

  found
}

// ## Lemmas

// If a piece is outside every stretch, or wholly inside one, so is every cue beneath it.
proof fn judged_with_its_piece(piece: Piece, list: EditList) {
  spec (start, end) = (piece.span().first_start, piece.span().last_end)
  claim every pages: Pages, cue: Entry {
    if list.owner(start, end) is none {
      pages.copies_recut([piece], list, cue) == 0
        and (pages.copies(piece, cue) == 0 or cue.recut(list) is none)
    }
  } by {
    cues_share_its_owner(pages, piece, list)
    model.recut_from_one_origin(pages, [piece], list, cue, cue)
  }

  claim every pages: Pages, cue: Entry, home: Stretch {
    if list.owner(start, end) == home and home.holds(start, end) {
      pages.copies_recut([piece], list, cue) == pages.copies(piece, cue.moved(-home.offset()))
        and (pages.copies(piece, cue) == 0 or cue.recut(list) == cue.moved(home.offset()))
    }
  } by {
    cues_share_its_owner(pages, piece, list)
    model.recut_from_one_origin(pages, [piece], list, cue.moved(-home.offset()), cue)
  }
}

// A cue within a removed piece has no owner either. Unlike the lemma above, this needs no `Pages`.
proof fn removed_with_its_piece(piece: Piece) {
  spec (start, end) = (piece.span().first_start, piece.span().last_end)
  claim every list: EditList, cue: Cue {
    if list.owner(start, end) is none and cue.is_within(piece.span()) { not has_owner(cue, list) }
  } by {
    edits.a_part_has_the_same_owner(list, start, end, cue.period.start, cue.period.end)
  }
}

proof fn cues_share_its_owner(pages: Pages, piece: Piece, list: EditList) {
  spec (start, end) = (piece.span().first_start, piece.span().last_end)

  require if list.owner(start, end) is some(home) { home.holds(start, end) }

  claim every cue: Entry {
    if pages.copies(piece, cue) != 0 {
      start <= cue.start < cue.end <= end
        and list.owner(cue.start, cue.end) == list.owner(start, end)
    }
  } by {
    // A piece holds no cue outside its span.
    model.cues_are_in_their_span(pages, piece, cue)
    edits.a_part_has_the_same_owner(list, start, end, cue.start, cue.end)
  }
}

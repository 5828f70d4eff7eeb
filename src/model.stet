// The words that claims use for what a tree holds. Nothing here is built into the program.
//
// A proof can't see the disk. So a claim is about any `Pages` that agree with all that the call has
// read and written. The real file's pages do, as they are once the call ends, since the file is
// locked and a change writes a page only once, and only if it was free.
import ./branches
import ./edits { EditList }
import ./fields { PageNumber, PageRef }
import ./header { Header }
import ./pager { Transaction }
import ./pieces { Cue, Piece }
import ./spans
import ./texts { StoredText }
import ./times { Period }

// What's in a file's pages, once they're decoded.
pub spec data Pages {
  tree: SpecMap<PageRef, List<Piece>>,
  texts: SpecMap<PageRef, List<u8>>,           // from this page of a text to its end
  free: SpecMap<PageRef, List<PageNumber>>,    // from this page of the free list to its end
  chains: SpecMap<PageRef, List<PageNumber>>,  // the pages that either takes up, from this one on
}

pub spec fn Pages.pieces(self, page: PageRef) -> [Piece] { @tree.get(page) else [] }

pub spec fn Pages.text_from(self, first: PageRef?) -> [u8] {
  if first is some(page) { @texts.get(page) else [] } else { [] }
}

pub spec fn Pages.text(self, stored: StoredText) -> [u8] {
  match stored {
    :in_leaf(text) => text.bytes
    :chained(page) => @text_from(page)
  }
}

pub spec fn Pages.chain_from(self, first: PageRef?) -> [PageNumber] {
  if first is some(page) { @chains.get(page) else [] } else { [] }
}

spec fn Pages.links(self, page: PageRef, next: PageRef?) -> Bool {
  @chain_from(page) == [page.number] + @chain_from(next)
}

spec fn Pages.has_part(self, page: PageRef, next: PageRef?, part: [u8]) -> Bool {
  @links(page, next) and @text_from(page) == part + @text_from(next)
}

pub spec fn Pages.free_from(self, first: PageRef?) -> [PageNumber] {
  if first is some(page) { @free.get(page) else [] } else { [] }
}

spec fn Pages.has_free_part(self, page: PageRef, next: PageRef?, part: [PageNumber]) -> Bool {
  @links(page, next) and @free_from(page) == part + @free_from(next)
}

// How many times a revision offers a page for writing: in its free list, or by ending before it.
pub spec fn Pages.times_free(self, revision: Header, number: PageNumber) -> Int {
  @free_from(revision.free_list).count_of(number) + Int(number > revision.page_count)
}

// How many times a revision lists a page as one that the index has no use for. That includes the
// pages that hold the free list itself.
pub spec fn Pages.times_spare(self, revision: Header, number: PageNumber) -> Int {
  @times_free(revision, number) + @chain_from(revision.free_list).count_of(number)
}

// Whether every page that has been read or written so far is as it is here.
pub spec fn Pages.agree(self) -> Bool {
  (every branches.read_page(_, page) returned stored { @pieces(page) == stored })
    and (every branches.write_page(_, stored) returned page { @pieces(page) == stored })
    and (every texts.read_part(_, page) returned link { @has_part(page, link.next, link.payload) })
    and (every texts.write_part(_, next, part) returned page { @has_part(page, next, part) })
    and (every Transaction.write_free_part(_, _, next, part) returned page {
      @has_free_part(page, next, part)
    })
    and (every pager.Snapshot.read_free_list(_, page) returned part {
      @has_free_part(page, part.next, part.free)
    })
}

// A cue, as a query should show it.
pub spec data Entry { id: Int, start: Int, end: Int, text: List<u8> }

pub spec fn entry(id: Int, period: Period, text: [u8]) -> Entry {
  Entry { id, start: period.start, end: period.end, text }
}

pub spec fn Pages.entry_of(self, cue: Cue) -> Entry { entry(cue.id, cue.period, @text(cue.text)) }

pub spec fn Entry.moved(self, offset: Int) -> Entry {
  Entry { ..self, start: @start + offset, end: @end + offset }
}

pub spec fn Entry.overlaps(self, period: Period) -> Bool { spans.overlaps(period, @start, @end) }

// How many times a piece holds a cue, with every pending shift applied. A cue that's outside its
// branch's span could be missed by a query, so it counts as lost.
pub spec fn Pages.copies(self, piece: Piece, cue: Entry) -> Int {
  opaque
  @copies_within(Int(piece.height()), piece, cue)
}

spec fn Pages.copies_within(self, levels: Int, piece: Piece, cue: Entry) -> Int {
  decreases max(levels, 0)
  claim result >= 0

  match piece {
    :cue(stored) => Int(@entry_of(stored) == cue)
    :branch(branch) if levels > 0 and spans.covers(branch.span, cue.id, cue.start, cue.end) => {
      @pieces(branch.page)
        .sum(child => @copies_within(levels - 1, child, cue.moved(-branch.pending_shift)))
    }
    :branch(_) => 0
  }
}

pub spec fn Pages.copies_in(self, run: [Piece], cue: Entry) -> Int {
  run.sum(piece => @copies(piece, cue))
}

pub spec fn Pages.copies_among(self, cues: [Cue], cue: Entry) -> Int {
  cues.count(listed => @entry_of(listed) == cue)
}

// Whether two runs hold just the same cues, at the same times.
pub spec fn same_cues(one: [Piece], other: [Piece]) -> Bool {
  every pages: Pages, cue: Entry {
    if pages.agree() { pages.copies_in(one, cue) == pages.copies_in(other, cue) }
  }
}

// How many times a piece uses a page, for itself or for anything beneath it.
pub spec fn Pages.uses(self, piece: Piece, number: PageNumber) -> Int {
  opaque
  @uses_within(Int(piece.height()), piece, number)
}

spec fn Pages.uses_within(self, levels: Int, piece: Piece, number: PageNumber) -> Int {
  decreases max(levels, 0)
  claim result >= 0

  match piece {
    :cue(cue) => @text_uses(cue.text, number)
    :branch(branch) if levels > 0 => {
      Int(branch.page.number == number)
        + @pieces(branch.page).sum(child => @uses_within(levels - 1, child, number))
    }
    :branch(_) => 0
  }
}

pub spec fn Pages.text_uses(self, text: StoredText, number: PageNumber) -> Int {
  @chain_from(text.first_page()).count_of(number)
}

pub spec fn Pages.uses_in(self, run: [Piece], number: PageNumber) -> Int {
  run.sum(piece => @uses(piece, number))
}

// Whether a branch uses just its own page, and the pages that these pieces use.
pub spec fn has_pages_of(branch: pieces.Branch, children: [Piece]) -> Bool {
  every pages: Pages, number: PageNumber {
    if pages.agree() {
      pages.uses(:branch(branch), number)
        == Int(branch.page.number == number) + pages.uses_in(children, number)
    }
  }
}

// Whether a change that has traded one run for another has accounted for every page: those that
// only the old run used are now spare, and those that only the new one uses no longer are.
pub spec fn same_pages(
  change: Transaction,
  run: [Piece],
  old_change: Transaction,
  old_run: [Piece],
) -> Bool {
  every pages: Pages, number: PageNumber {
    if pages.agree() {
      change.times_spare(pages, number) + pages.uses_in(run, number)
        == old_change.times_spare(pages, number) + pages.uses_in(old_run, number)
    }
  }
}

pub proof fn cues_are_in_their_span(pages: Pages, piece: Piece, cue: Entry) {
  claim pages.copies(piece, cue) == 0 or spans.covers(piece.span(), cue.id, cue.start, cue.end)
}

// Noting a shift on a piece moves every cue beneath it.
pub proof fn moving_moves_cues(pages: Pages, before: Piece, after: Piece, offset: Int, cue: Entry) {
  require pieces.is_moved(before, after, offset)
  claim pages.copies(after, cue) == pages.copies(before, cue.moved(-offset))
}

pub proof fn moving_all_moves_cues(
  pages: Pages,
  before: [Piece],
  after: [Piece],
  offset: Int,
  cue: Entry,
) {
  require pieces.are_moved(before, after, offset)
  claim pages.copies_in(after, cue) == pages.copies_in(before, cue.moved(-offset))

  if before.size > 0 {
    last = before.size - 1
    moving_moves_cues(pages, before[last], after[last], offset, cue)
    moving_all_moves_cues(pages, before[..last], after[..last], offset, cue)
  }
}

// A branch holds just the cues of its page's pieces, once they're given its pending shift.
pub proof fn branch_holds_its_children(
  pages: Pages,
  branch: pieces.Branch,
  children: [Piece],
  cue: Entry,
) {
  require pieces.are_moved(pages.pieces(branch.page), children, branch.pending_shift)
  require every child in children {
    child.height() == branch.height - 1 and spans.encloses(branch.span, child.span())
  }

  claim pages.copies(:branch(branch), cue) == pages.copies_in(children, cue)

  stored = pages.pieces(branch.page)
  moving_all_moves_cues(pages, stored, children, branch.pending_shift, cue)
  prove every at in 0..stored.size { stored[at].height() == branch.height - 1 }
}

pub proof fn moving_keeps_pages(
  pages: Pages,
  before: [Piece],
  after: [Piece],
  offset: Int,
  number: PageNumber,
) {
  require pieces.are_moved(before, after, offset)
  claim pages.uses_in(after, number) == pages.uses_in(before, number)

  if before.size > 0 {
    last = before.size - 1
    moving_keeps_pages(pages, before[..last], after[..last], offset, number)
  }
}

pub proof fn branch_uses_its_page(branch: pieces.Branch, children: [Piece]) {
  require pieces.have_height(children, branch.height - 1)
  claim every pages: Pages, number: PageNumber {
    if pieces.are_moved(pages.pieces(branch.page), children, branch.pending_shift) {
      pages.uses(:branch(branch), number)
        == Int(branch.page.number == number) + pages.uses_in(children, number)
    }
  }
}

// ## Recuts

// The cues that a piece holds, as a list. Trimming can't be undone, so the cues that a recut makes
// have to be counted by going through the old ones.
pub spec fn Pages.entries(self, piece: Piece) -> List<Entry> {
  opaque
  @entries_within(Int(piece.height()), piece)
}

spec fn Pages.entries_within(self, levels: Int, piece: Piece) -> List<Entry> {
  decreases max(levels, 0)

  match piece {
    :cue(stored) => [@entry_of(stored)]
    :branch(branch) if levels > 0 => {
      @pieces(branch.page)
        .flat_map(child => @entries_within(levels - 1, child))
        .map(cue => cue.moved(branch.pending_shift))
        .filter(cue => spans.covers(branch.span, cue.id, cue.start, cue.end))
    }
    :branch(_) => []
  }
}

pub spec fn Pages.entries_in(self, run: [Piece]) -> List<Entry> {
  run.flat_map(piece => @entries(piece))
}

// What a recut makes of a cue. It's none if the cue is removed.
pub spec fn Entry.recut(self, list: EditList) -> Entry? {
  home = try list.owner(@start, @end)
  inside = Entry { ..self, start: max(@start, home.source.start), end: min(@end, home.source.end) }
  inside.moved(home.at - home.source.start)
}

// How many of a run's cues a recut turns into this one.
pub spec fn Pages.copies_recut(self, run: [Piece], list: EditList, cue: Entry) -> Int {
  @entries_in(run).count(origin => origin.recut(list) == cue)
}

pub spec fn Entry.is_trimmed(self, list: EditList) -> Bool {
  @recut(list) is some(kept) and kept.end - kept.start < @end - @start
}

proof fn entries_within_are_copies(pages: Pages, levels: Int, piece: Piece, cue: Entry) {
  decreases max(levels, 0)
  claim pages.entries_within(levels, piece).count_of(cue) == pages.copies_within(levels, piece, cue)

  if piece is :branch(branch) and levels > 0 {
    stored = cue.moved(-branch.pending_shift)
    prove every child in pages.pieces(branch.page) {
      pages.entries_within(levels - 1, child).count_of(stored)
        == pages.copies_within(levels - 1, child, stored)
    } by {
      entries_within_are_copies(pages, levels - 1, child, stored)
    }

    below = pages.pieces(branch.page).flat_map(child => pages.entries_within(levels - 1, child))
    counts_add_up(pages, levels - 1, pages.pieces(branch.page), stored)
    moving_keeps_counts(below, branch.pending_shift, cue)
  }
}

proof fn counts_add_up(pages: Pages, levels: Int, run: [Piece], cue: Entry) {
  require every piece in run {
    pages.entries_within(levels, piece).count_of(cue) == pages.copies_within(levels, piece, cue)
  }

  claim run.flat_map(piece => pages.entries_within(levels, piece)).count_of(cue)
    == run.sum(piece => pages.copies_within(levels, piece, cue))

  if run.size > 0 { counts_add_up(pages, levels, run[..run.size - 1], cue) }
}

proof fn moving_keeps_counts(cues: [Entry], offset: Int, cue: Entry) {
  claim cues.map(each => each.moved(offset)).count_of(cue) == cues.count_of(cue.moved(-offset))
}

// The two ways of saying what a run holds agree.
pub proof fn entries_are_copies(pages: Pages, run: [Piece], cue: Entry) {
  claim pages.entries_in(run).count_of(cue) == pages.copies_in(run, cue)

  if run.last() is some(last) {
    entries_within_are_copies(pages, Int(last.height()), last, cue)
    entries_are_copies(pages, run[..run.size - 1], cue)
  }
}

pub proof fn same_cues_are_recut_alike(
  pages: Pages,
  one: [Piece],
  other: [Piece],
  list: EditList,
  cue: Entry,
) {
  require every each: Entry { pages.copies_in(one, each) == pages.copies_in(other, each) }
  claim pages.copies_recut(one, list, cue) == pages.copies_recut(other, list, cue)

  prove every each: Entry {
    pages.entries_in(one).count_of(each) == pages.entries_in(other).count_of(each)
  } by {
    entries_are_copies(pages, one, each)
    entries_are_copies(pages, other, each)  // So both sides are the number of copies.
  }

  prove is_permutation(pages.entries_in(one), pages.entries_in(other))
}

// If only one of a run's cues could become this one, it's enough to count that.
pub proof fn recut_from_one_origin(
  pages: Pages,
  run: [Piece],
  list: EditList,
  origin: Entry,
  cue: Entry,
) {
  require every other: Entry {
    if pages.copies_in(run, other) > 0 and other.recut(list) == cue { other == origin }
  }

  claim pages.copies_recut(run, list, cue)
    == if origin.recut(list) == cue { pages.copies_in(run, origin) } else { 0 }

  entries_are_copies(pages, run, origin)
  prove every other in pages.entries_in(run) { pages.copies_in(run, other) > 0 }
}

// One of the run's cues that a recut turns into this one, if there's any.
pub spec fn Pages.origin(self, run: [Piece], list: EditList, cue: Entry) -> Entry {
  opaque
  @entries_in(run).first_where(origin => origin.recut(list) == cue) else cue
}

pub proof fn a_recut_makes_up_no_cue(pages: Pages, run: [Piece], list: EditList, cue: Entry) {
  spec origin = pages.origin(run, list, cue)
  claim origin.id == cue.id
  claim if pages.copies_recut(run, list, cue) != 0 {
    pages.copies_in(run, origin) > 0 and origin.recut(list) == cue
  }

  entries_are_copies(pages, run, origin)
}

pub proof fn a_cue_is_recut_alone(stored: Cue, list: EditList) {
  claim every pages: Pages, cue: Entry {
    pages.copies_recut([:cue(stored)], list, cue) == Int(pages.entry_of(stored).recut(list) == cue)
  }
}

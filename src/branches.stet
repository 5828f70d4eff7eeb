// Going from a branch to the pieces in its page, and back.
import ./fields { PageNumber, PageRef, damaged }
import ./model { Entry, Pages, same_cues, same_pages }
import ./pager { Snapshot, Transaction }
import ./pieces { Branch, Cue, Piece, are_moved, cue_count, have_height, in_order }
import ./spans
import ./times { Period }

// Whether these pieces can stand in a run in place of the branch.
pub spec fn can_replace(contents: [Piece], branch: Branch) -> Bool {
  in_order(contents)
    and cue_count(contents) == branch.span.count
    and (every piece in contents { spans.encloses(branch.span, piece.span()) })
    and have_height(contents, branch.height - 1)
}

// The pieces in a branch's page, with its pending shift pushed down to them. This is the only way
// that the tree is read, so no caller ever sees a stale time.
pub fn children(snapshot: Snapshot, branch: Branch) -> List<Piece> {
  claim if succeeds {
    can_replace(result, branch) and same_cues(result, [:branch(branch)])
  }

  claim if succeeds { model.has_pages_of(branch, result) }
  claim if succeeds {
    any read_page(_, page) returned stored {
      page == branch.page and are_moved(stored, result, branch.pending_shift)
    }
  }

  contents = pushed_down(read_page(snapshot, branch.page), branch)
    else fail damaged("page {branch.page.number} doesn't match its branch")
  prove every pages: Pages, cue: Entry {
    if pages.agree() {
      pages.copies(:branch(branch), cue) == pages.copies_in(contents, cue)
    }
  } by {
    model.branch_holds_its_children(pages, branch, contents, cue)
  }

  proof model.branch_uses_its_page(branch, contents)
  contents
}

// It's none unless the pieces are just what the branch says.
fn pushed_down(take stored: List<Piece>, branch: Branch) -> List<Piece>? {
  claim if result is some(contents) {
    can_replace(contents, branch) and are_moved(old stored, contents, branch.pending_shift)
  }

  if stored.any(piece => piece.height() != branch.height - 1) { return none }
  shifted = try pieces.all_shifted(stored, branch.pending_shift)
  if pieces.span_of(shifted) != branch.span { return none }
  shifted
}

// Adds to `found` the cues beneath a piece that overlap a period.
pub fn search(snapshot: Snapshot, take piece: Piece, period: Period, edit found: List<Cue>) {
  claim every pages: Pages, cue: Entry {
    if succeeds and pages.agree() {
      pages.copies_among(found, cue) - pages.copies_among(old found, cue)
        == if cue.overlaps(period) { pages.copies(old piece, cue) } else { 0 }
    }
  }

  claim every cue in found { (old found).has(cue) or cue.is_within((old piece).span()) }

  if not piece.span().may_overlap(period) { return }
  match take piece {
    :cue(cue) => found.push(cue)
    :branch(branch) => {
      contents = children(snapshot, branch)
      spec all = contents
      for at, child in take contents {
        invariant every pages: Pages, cue: Entry {
          if pages.agree() {
            pages.copies_among(found, cue) - pages.copies_among(old found, cue)
              == if cue.overlaps(period) { pages.copies_in(all[..at], cue) } else { 0 }
          }
        }

        invariant every cue in found { (old found).has(cue) or cue.is_within(branch.span) }

        search(snapshot, child, period, edit found)
      }
    }
  }
}

// Trades a branch for its children, which the caller has to put back in the tree.
pub fn take_apart(edit change: Transaction, branch: Branch) -> List<Piece> {
  claim if succeeds {
    can_replace(result, branch) and same_cues(result, [:branch(branch)])
  }

  claim if succeeds { same_pages(change, result, old change, [:branch(branch)]) }

  change.release(branch.page)
  children(change.base, branch)
}

// Gives up every page beneath some pieces. Leaves are read too, since only they know of long texts.
pub fn discard(edit change: Transaction, run: [Piece]) {
  claim if succeeds { same_pages(change, [], old change, run) }

  for at, piece in run {
    invariant same_pages(change, [], old change, run[..at])

    match piece {
      :cue(cue) => cue.text.release(edit change)
      :branch(branch) => {
        contents = take_apart(edit change, branch)
        discard(edit change, contents)
      }
    }
  }
}

// Writes one or more pieces of the same height to a new page.
pub fn put_together(edit change: Transaction, contents: [Piece]) -> Branch {
  proved require contents.is_empty() or have_height(contents, Int(contents[0].height()))
  claim if succeeds {
    can_replace(contents, result) and result.pending_shift == 0 and not contents.is_empty()
  }

  claim if succeeds { same_cues(contents, [:branch(result)]) }
  claim if succeeds { same_pages(change, [:branch(result)], old change, contents) }

  span = pieces.span_of(contents) else panic("a page's pieces must be in order")
  page = write_page(edit change, contents)
  branch = Branch { page, height: contents[0].height() + 1, pending_shift: 0, span }
  prove every pages: Pages, cue: Entry {
    if pages.agree() {
      pages.copies(:branch(branch), cue) == pages.copies_in(contents, cue)
    }
  } by {
    model.branch_holds_its_children(pages, branch, contents, cue)
  }

  proof model.branch_uses_its_page(branch, contents)
  branch
}

fn read_page(snapshot: Snapshot, page: PageRef) -> List<Piece> {
  pieces.decode(snapshot.read(page))
}

fn write_page(edit change: Transaction, contents: [Piece]) -> PageRef {
  // Whatever is written reads back.
  claim if succeeds { pieces.fit_layout(contents) }

  proof pieces.what_fits_a_page_fits_the_layout(contents)
  change.write(pieces.encode(contents))
}

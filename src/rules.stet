// The rules that the index's claims are stated in, and what follows from them.
part of index

// ## The cues in a revision

spec fn contents_of(revision: Header) -> Contents {
  decode_contents(revision.root) catch _ { Contents {} }
}

// How many times a revision holds a cue, at its times after every shift so far.
spec fn copies(pages: Pages, revision: Header, cue: Entry) -> Int {
  contents_of(revision).tree.copies(pages, cue)
}

spec fn times_listed(found: [FoundCue], cue: Entry) -> Int {
  found.count(each => model.entry(each.id, each.period, each.text.bytes) == cue)
}

spec fn is_by_start_and_id(found: [FoundCue]) -> Bool {
  every at in 1..found.size {
    (found[at - 1].period.start, found[at - 1].id) <= (found[at].period.start, found[at].id)
  }
}

// ## What a request does to them

// How many copies of a cue there should be once a request is carried out.
spec fn copies_after(request: Request, pages: Pages, before: Contents, cue: Entry) -> Int {
  had = before.tree.copies(pages, cue)
  match request {
    :add(cues) => had + Int(is_added(cues, before.next_id, cue))
    :remove(id) => if cue.id == id { 0 } else { had }
    :shift(starts, offset) => {
      origin = cue.moved(-offset)
      stayed = if starts.start <= cue.start < starts.end { 0 } else { had }
      arrived = if starts.start <= origin.start < starts.end {
        before.tree.copies(pages, origin)
      } else {
        0
      }

      stayed + arrived
    }
    :recut(list) => pages.copies_recut(before.tree.as_run(), list, cue)
  }
}

spec fn is_added(cues: [NewCue], first_id: Int, cue: Entry) -> Bool {
  cues.get(cue.id - first_id) is some(new)
    and model.entry(cue.id, new.period, new.text.bytes) == cue
}

spec fn ids_needed(request: Request) -> Int {
  if request is :add(cues) { cues.size } else { 0 }
}

spec fn is_carried_out(request: Request, before: Contents, after: Contents) -> Bool {
  after.next_id == before.next_id + ids_needed(request) and every pages: Pages, cue: Entry {
    if pages.agree() {
      after.tree.copies(pages, cue) == copies_after(request, pages, before, cue)
    }
  }
}

// No shift makes a cue vanish: it's there afterward, with the same id, text and length.
pub proof fn no_cue_is_lost(
  pages: Pages,
  before: Contents,
  starts: Period,
  offset: Offset,
  cue: Entry,
) {
  spec shift = Request.shift(starts, offset)
  spec had = before.tree.copies(pages, cue)
  claim copies_after(shift, pages, before, cue) >= had
    or copies_after(shift, pages, before, cue.moved(offset)) >= had
}

spec fn has_distinct_ids(pages: Pages, contents: Contents) -> Bool {
  (every cue: Entry {
    contents.tree.copies(pages, cue) <= Int(cue.id < contents.next_id)
  })
    and every one: Entry, other: Entry {
      if one.id == other.id and one != other {
        contents.tree.copies(pages, one) == 0 or contents.tree.copies(pages, other) == 0
      }
    }
}

// No request leaves a cue in two places, or gives a new cue an id that was given before.
pub proof fn no_cue_is_repeated(pages: Pages, request: Request, before: Contents, after: Contents) {
  require has_distinct_ids(pages, before)
  require after.next_id == before.next_id + ids_needed(request)
  require every cue: Entry {
    after.tree.copies(pages, cue) == copies_after(request, pages, before, cue)
  }

  claim has_distinct_ids(pages, after)

  if request is :recut(list) { no_cue_is_split(pages, list, before, after) }
}

proof fn no_cue_is_split(pages: Pages, list: EditList, before: Contents, after: Contents) {
  spec run = before.tree.as_run()

  require has_distinct_ids(pages, before) and after.next_id == before.next_id
  require every cue: Entry {
    after.tree.copies(pages, cue) == pages.copies_recut(run, list, cue)
  }

  claim has_distinct_ids(pages, after)

  prove every cue: Entry {
    origin = pages.origin(run, list, cue)
    if after.tree.copies(pages, cue) != 0 {
      after.tree.copies(pages, cue) == 1
        and before.tree.copies(pages, origin) == 1
        and origin.id == cue.id
        and origin.recut(list) == cue
    }
  } by {
    model.a_recut_makes_up_no_cue(pages, run, list, cue)
    if after.tree.copies(pages, cue) != 0 {
      a_cue_is_recut_once(pages, list, before, pages.origin(run, list, cue), cue)
    }
  }
}

proof fn a_cue_is_recut_once(
  pages: Pages,
  list: EditList,
  before: Contents,
  origin: Entry,
  cue: Entry,
) {
  require has_distinct_ids(pages, before)
  require before.tree.copies(pages, origin) > 0 and origin.recut(list) == cue
  claim pages.copies_recut(before.tree.as_run(), list, cue) == 1

  model.recut_from_one_origin(pages, before.tree.as_run(), list, origin, cue)
}

// A cue that overlaps any kept stretch is there once afterward, with its id and text, wholly inside
// its stretch's new place.
pub proof fn no_kept_cue_is_lost(pages: Pages, list: EditList, before: Contents, cue: Entry) {
  require has_distinct_ids(pages, before) and before.tree.copies(pages, cue) > 0
  require any stretch in list.stretches {
    max(cue.start, stretch.source.start) < min(cue.end, stretch.source.end)
  }

  claim cue.recut(list) is some(kept)
    and copies_after(:recut(list), pages, before, kept) == 1
    and (kept.id, kept.text) == (cue.id, cue.text)
    and list.owner(cue.start, cue.end) is some(home)
    and home.at <= kept.start < kept.end <= home.at + (home.source.end - home.source.start)

  edits.what_overlaps_has_an_owner(list, cue.start, cue.end)
  if cue.recut(list) is some(moved) { a_cue_is_recut_once(pages, list, before, cue, moved) }
}

// Cues that didn't overlap before a recut never overlap after it.
pub proof fn a_recut_makes_no_collision(list: EditList, one: Entry, other: Entry) {
  require one.end <= other.start
  claim if one.recut(list) is some(a) and other.recut(list) is some(b) {
    a.end <= b.start or b.end <= a.start
  }
}

// ## What a dry run says of them

spec fn are_labeled(losses: [(Loss, FoundCue)], list: EditList) -> Bool {
  every each in losses { each.0.fits(each.1.period, list) }
}

spec fn cues_of(losses: [(Loss, FoundCue)]) -> [FoundCue] { losses.map(each => each.1) }

// ## The pages of a revision

// How many times a revision's tree or texts use a page.
spec fn uses(pages: Pages, revision: Header, number: PageNumber) -> Int {
  pages.uses_in(contents_of(revision).tree.as_run(), number)
}

// Whether each page has just one job: in the tree, in a text, in the free list or as a free page.
spec fn has_one_job(pages: Pages, revision: Header, number: PageNumber) -> Bool {
  uses(pages, revision, number) + pages.times_spare(revision, number) == 1
}

// A change writes only pages that are free in its base (see `Transaction`). Such a page is none of
// those that the base needs, so a change that's cut short leaves the base whole.
pub proof fn a_free_page_is_not_in_use(pages: Pages, revision: Header, number: PageNumber) {
  require has_one_job(pages, revision, number), pages.times_free(revision, number) > 0
  claim uses(pages, revision, number) == 0 and not pages.chain_from(revision.free_list).has(number)
  claim pages.times_free(revision, number) == 1
}

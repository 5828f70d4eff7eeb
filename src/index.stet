// The storage engine's interface: a file of cues that can be changed and queried.
part rules

import io
import ./audit
import ./edits { EditList }
import ./fields { PageNumber, damaged, int_size }
import ./header { Header, PageSize, Root }
import ./model { Entry, Pages, same_pages }
import ./pager { Receipt, Snapshot, Transaction }
import ./pieces { Cue }
import ./plans { Counts, Loss, Plan }
import ./spans { CueId }
import ./texts
import ./times { Offset, OutOfTime, Period }
import ./tree { Tree }

pub data NewCue { period: Period, text: Text }
pub data FoundCue { id: CueId, period: Period, text: Text }

// The part of the header that belongs to the index. An id is never given out twice.
data Contents { next_id: CueId = 1, tree: Tree = Tree {} }

fn Contents.encode(self) -> Root {
  claim decode_contents(result) == self

  var out = List<u8>()
  fields.put_int(edit out, @next_id)
  out + pieces.encode(if @tree.root is some(root) { [:branch(root)] } else { [] })
}

fn decode_contents(root: Root) -> Contents {
  if root.le64(0) is some(number) and CueId.of(number) is some(next_id) {
    top = pieces.decode(root[int_size..])
    if top.is_empty() { return Contents { next_id } }
    if top is [:branch(branch)] { return Contents { next_id, tree: Tree { root: branch } } }
  }

  fail damaged("its header is malformed")
}

// Tests use smaller pages, so that a few cues make a tall tree.
pub fn create(path: Path, page_size: PageSize = 4096) {
  // A new index has no cues, and all its pages are free.
  claim before pager.create(_, size, root) {
    first = Header { page_size: size, root }
    every pages: Pages, cue: Entry, number: PageNumber {
      copies(pages, first, cue) == 0 and has_one_job(pages, first, number)
    }
  }

  pager.create(path, page_size, Contents {}.encode())
}

// Returns the cues that overlap a period, by start and then by id.
pub fn query(path: Path, period: Period) -> List<FoundCue> {
  // Each cue that overlaps the period is listed as often as the file holds it, and no other is.
  claim if succeeds {
    any pager.open(opened) returned snapshot {
      opened == path and every pages: Pages, cue: Entry {
        if pages.agree() {
          overlaps = max(cue.start, period.start) < min(cue.end, period.end)
          times_listed(result, cue)
            == if overlaps { copies(pages, snapshot.header, cue) } else { 0 }
        }
      }
    }
  }

  claim if succeeds { is_by_start_and_id(result) }

  snapshot = pager.open(path)
  var cues = decode_contents(snapshot.header.root).tree.search(snapshot, period)
  cues.sort_by(cue => (cue.period.start, cue.id))
  with_texts(snapshot, cues)
}

fn with_texts(snapshot: Snapshot, take cues: List<Cue>) -> List<FoundCue> {
  claim every pages: Pages, cue: Entry {
    if succeeds and pages.agree() {
      times_listed(result, cue) == pages.copies_among(old cues, cue)
    }
  }

  claim if succeeds {
    result.size == (old cues).size and every at, each in result {
      each.id == (old cues)[at].id and each.period == (old cues)[at].period
    }
  }

  var found = List<FoundCue>()
  for at, next in take cues {
    invariant every pages: Pages, cue: Entry {
      if pages.agree() {
        times_listed(found, cue) == pages.copies_among((old cues)[..at], cue)
      }
    }

    found.push(with_text(snapshot, next))
  }

  found
}

fn with_text(snapshot: Snapshot, cue: Cue) -> FoundCue {
  FoundCue { id: cue.id, period: cue.period, text: cue.text.load(snapshot) }
}

pub data Status { revision: Size, cue_count: Size, page_count: Size, has_damaged_header: Bool }

fn status_of(snapshot: Snapshot) -> Status {
  cue_count = decode_contents(snapshot.header.root).tree.count()
  Status {
    revision: snapshot.header.revision,
    cue_count,
    page_count: snapshot.header.page_count,
    has_damaged_header: snapshot.has_damaged_header(),
  }
}

// Reads only the header.
pub fn status(path: Path) -> Status { status_of(pager.open(path)) }

// Reads every page that's in use, and fails if anything is amiss but one copy of the header.
pub fn check(path: Path) -> Status {
  snapshot = pager.open(path)
  contents = decode_contents(snapshot.header.root)
  audit.check(snapshot, contents.tree, contents.next_id)
  status_of(snapshot)
}

pub type Request =
  | add(List<NewCue>)
  | remove(CueId)
  | shift(starts: Period, offset: Offset)
  | recut(EditList)

// Added cues get consecutive ids, in the order that they were given.
pub type Effect =
  | added(first_id: CueId, count: Size)
  | removed(CueId)
  | moved(count: Int)
  | recut(Counts)

pub data Acknowledgment { effect: Effect, receipt: Receipt }

pub data WrongRevision { expected: Size, actual: Size }

fn check_revision(actual: Size, if_revision: Size?) {
  if if_revision is some(expected) and expected != actual {
    fail WrongRevision { expected, actual }
  }
}

// The losses are in a query's order, with the times that the cues have now.
pub data Preview { revision: Size, counts: Counts, losses: List<(Loss, FoundCue)> }

// Says what a recut would do, or fails as it would. It uses the file as a query does.
pub fn preview(path: Path, list: EditList, if_revision: Size? = none) -> Preview {
  // It lists each cue that a recut of this revision trims or removes, and no other.
  claim if succeeds {
    any pager.open(opened) returned snapshot {
      opened == path
        and result.revision == snapshot.header.revision
        and every pages: Pages, cue: Entry {
          if pages.agree() {
            is_loss = cue.recut(list) is none or cue.is_trimmed(list)
            times_listed(cues_of(result.losses), cue)
              == if is_loss { copies(pages, snapshot.header, cue) } else { 0 }
          }
        }
    }
  }

  claim if succeeds {
    are_labeled(result.losses, list) and is_by_start_and_id(cues_of(result.losses))
  }

  claim if succeeds and if_revision is some(expected) { result.revision == expected }

  snapshot = pager.open(path)
  check_revision(snapshot.header.revision, if_revision)
  plan = Plan.of(snapshot, decode_contents(snapshot.header.root).tree.root, list)
  counts = plan.counts()
  var lost = plan.losses(snapshot)
  lost.sort_by(((_, cue)) => (cue.period.start, cue.id))
  Preview { revision: snapshot.header.revision, counts, losses: losses_with_texts(snapshot, lost) }
}

// Unlike `map`, this drops each cue as it goes, so the texts aren't held twice.
fn losses_with_texts(snapshot: Snapshot, take losses: List<(Loss, Cue)>) -> List<(Loss, FoundCue)> {
  claim every pages: Pages, cue: Entry {
    if succeeds and pages.agree() {
      times_listed(cues_of(result), cue) == pages.copies_among(plans.cues_in(old losses), cue)
    }
  }

  claim if succeeds {
    result.size == (old losses).size and every at, each in result {
      (loss, cue) = (old losses)[at]
      each.0 == loss and each.1.id == cue.id and each.1.period == cue.period
    }
  }

  var found = List<(Loss, FoundCue)>()
  for at, (loss, next) in take losses {
    invariant every pages: Pages, cue: Entry {
      if pages.agree() {
        times_listed(cues_of(found), cue)
          == pages.copies_among(plans.cues_in((old losses)[..at]), cue)
      }
    }

    found.push((loss, with_text(snapshot, next)))
  }

  found
}

// Makes all of a change or none of it. Once this returns, the change survives a power cut. Every
// change adds one to the revision, so a request that names one takes effect at most once, however
// often it's retried.
pub fn apply(path: Path, take request: Request, if_revision: Size? = none) -> Acknowledgment {
  claim Transaction.commit.calls.size <= 1
  claim if succeeds { Transaction.commit returned _ }
  claim before Transaction.commit(committed, _) {
    if if_revision is some(expected) { committed.base.header.revision == expected }
  }

  claim if fails WrongRevision | tree.NoSuchCue | OutOfTime { Transaction.commit never called }

  // The file may be someone else's, so a refused change neither cuts it nor writes a page.
  claim if fails WrongRevision | tree.NoSuchCue | OutOfTime {
    Transaction.write_to never called and io.File.resize never called
  }

  // The revision that's committed has the last one's cues, changed just as the request says.
  claim before pager.publish(_, next) {
    any pager.begin(opened) returned begun {
      opened == path and is_carried_out(request, contents_of(begun.base.header), contents_of(next))
    }
  }

  // It leaks no page, and never lists one as free that it uses.
  claim before pager.publish(_, next) {
    any pager.begin(_) returned begun {
      every pages: Pages, number: PageNumber {
        if pages.agree() and has_one_job(pages, begun.base.header, number) {
          has_one_job(pages, next, number)
        }
      }
    }
  }

  var change = pager.begin(path)
  check_revision(change.base.header.revision, if_revision)
  var contents = decode_contents(change.base.header.root)

  // A header whose pages aren't there is found out before anything is written, even a long text.
  contents.tree.check_root(change.base)

  // These steps tie the two headers to the contents, which keeps the proof short.
  spec base = change.base.header
  prove contents == contents_of(base)
  effect = contents.carry_out(edit change, request)
  prove is_carried_out(old request, contents_of(base), contents)
  root = contents.encode()
  prove every next: Header {
    if next.root == root { contents_of(next) == contents }
  }

  Acknowledgment { effect, receipt: change.commit(root) }
}

fn Contents.carry_out(edit self, edit change: Transaction, take request: Request) -> Effect {
  claim if fails tree.NoSuchCue | OutOfTime {
    Transaction.write_to never called and io.File.resize never called
  }

  claim if succeeds { is_carried_out(old request, old self, self) }
  claim if succeeds {
    same_pages(change, @tree.as_run(), old change, (old @tree).as_run())
  }

  match take request {
    :add(cues) => @add(edit change, cues)
    :remove(id) => {
      @tree.remove(edit change, id)
      :removed(id)
    }
    :shift(starts, offset) => :moved(@tree.shift(edit change, starts, offset))
    :recut(list) => :recut(@tree.recut(edit change, list))
  }
}

fn Contents.add(edit self, edit change: Transaction, take cues: List<NewCue>) -> Effect {
  claim if succeeds { is_carried_out(:add(old cues), old self, self) }
  claim if succeeds {
    same_pages(change, @tree.as_run(), old change, (old @tree).as_run())
  }

  claim if succeeds { result == :added(old @next_id, (old cues).size) }

  effect = Effect.added(@next_id, cues.size)
  max_in_leaf = pieces.max_text_in_leaf(change.page_size())
  var stored = List<Cue>()
  for at, new in take cues {
    invariant @next_id == old @next_id + at
    invariant same_pages(change, tree.as_pieces(stored), old change, [])
    invariant every pages: Pages, cue: Entry {
      if pages.agree() {
        pages.copies_in(tree.as_pieces(stored), cue)
          == Int(is_added((old cues)[..at], old @next_id, cue))
      }
    }

    text = texts.store(edit change, take new.text, max_in_leaf)
    stored.push(Cue { id: @next_id, period: new.period, text })
    @next_id += 1
  }

  @tree.add(edit change, stored)
  effect
}

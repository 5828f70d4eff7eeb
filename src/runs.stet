// Cutting and merging runs. A run is a list of pieces in order, whose heights may differ.
import ./branches
import ./model { Entry, Pages, same_cues, same_pages }
import ./pager { Transaction }
import ./pieces { Piece, cue_count, in_order }
import ./spans { Share, Span }
import ./times { Period }

pub data Cut { selected: List<Piece>, rest: List<Piece> }

// Divides a run in two, by whether its cues start in a period. Only the branches that straddle an
// edge of the period are taken apart.
pub fn cut(edit change: Transaction, take run: List<Piece>, starts: Period) -> Cut {
  proved require in_order(run)
  claim if succeeds {
    cue_count(result.selected) + cue_count(result.rest) == cue_count(old run)
  }

  claim if succeeds { in_order(result.selected) and in_order(result.rest) }
  claim if succeeds {
    result.selected.all(piece => piece.span().share_in(starts) == :all)
  }

  claim if succeeds {
    result.rest.all(piece => piece.span().share_in(starts) == :nothing)
  }

  // Each cue ends up on one side, and that's the side that its start says.
  claim every pages: Pages, cue: Entry {
    if succeeds and pages.agree() {
      copies = pages.copies_in(old run, cue)
      is_selected = spans.selects(starts, cue.start)
      pages.copies_in(result.selected, cue) == (if is_selected { copies } else { 0 })
        and pages.copies_in(result.rest, cue) == (if is_selected { 0 } else { copies })
    }
  }

  claim if succeeds {
    same_pages(change, result.selected + result.rest, old change, old run)
  }

  var input = Queue.of(run), selected = List<Piece>(), rest = List<Piece>()
  while input.next_span() is some(span) {
    invariant cue_count(selected) + cue_count(rest) + input.count() == cue_count(old run)
    invariant comes_before(selected, input) and comes_before(rest, input)
    invariant same_cues(selected + rest + input.reversed, old run)
    invariant same_pages(change, selected + rest + input.reversed, old change, old run)

    match span.share_in(starts) {
      :all => input.move_next(edit selected)
      :nothing => input.move_next(edit rest)
      :unknown => input.expand_next(edit change)
    }
  }

  proof judged_with_its_run(selected, starts, :all)
  proof judged_with_its_run(rest, starts, :nothing)
  Cut { selected, rest }
}

// If every piece in a run has the same share in a period, that's true of every cue beneath them.
proof fn judged_with_its_run(run: [Piece], starts: Period, share: Share) {
  require share != :unknown, every piece in run { piece.span().share_in(starts) == share }
  claim every pages: Pages, cue: Entry {
    if spans.selects(starts, cue.start) != (share == :all) { pages.copies_in(run, cue) == 0 }
  } by {
    // A piece is judged by its span, and holds no cue outside that.
    prove every piece in run { pages.copies(piece, cue) == 0 } by {
      model.cues_are_in_their_span(pages, piece, cue)
    }
  }
}

// Merges two runs. A branch is taken apart only if the other run has a start inside it, so a
// stretch that lands in a gap stays whole, however far it has come.
pub fn merge(
  edit change: Transaction,
  take one: List<Piece>,
  take other: List<Piece>,
) -> List<Piece> {
  proved require in_order(one) and in_order(other)
  claim if succeeds {
    cue_count(result) == cue_count(old one) + cue_count(old other)
  }

  claim if succeeds { in_order(result) and same_cues(result, old one + old other) }
  claim if succeeds { same_pages(change, result, old change, old one + old other) }

  var left = Queue.of(one), right = Queue.of(other), merged = List<Piece>()
  loop {
    invariant cue_count(merged) + left.count() + right.count()
      == cue_count(old one) + cue_count(old other)
    invariant comes_before(merged, left) and comes_before(merged, right)
    invariant same_cues(merged + left.reversed + right.reversed, old one + old other)
    invariant same_pages(
      change,
      merged + left.reversed + right.reversed,
      old change,
      old one + old other,
    )

    match (left.next_span(), right.next_span()) {
      (none, none) => return merged
      (some(_), none) => left.move_next(edit merged)
      (none, some(_)) => right.move_next(edit merged)
      (some(a), some(b)) if a.precedes(b) => left.move_next(edit merged)
      (some(a), some(b)) if b.precedes(a) => right.move_next(edit merged)
      (some(a), some(b)) if a.first_start <= b.first_start => left.expand_next(edit change)
      (some(_), some(_)) => right.expand_next(edit change)
    }
  }
}

// What's left of a run. It's reversed, so that its next piece is cheap to remove or replace.
type Queue { reversed: List<Piece> }
  claim every earlier in 0..@reversed.size {
    every later in 0..earlier {
      @reversed[earlier].span().last_start <= @reversed[later].span().first_start
    }
  }

spec fn Queue.count(self) -> Int { cue_count(@reversed) }

spec fn Queue.first_start(self) -> Int { @next_span()?.first_start else times.max_time }

// Whether the pieces are in order, and would stay so with the queue's after them.
spec fn comes_before(done: [Piece], queue: Queue) -> Bool {
  in_order(done) and every piece in done { piece.span().last_start <= queue.first_start() }
}

fn Queue.of(take run: List<Piece>) -> Queue {
  proved require in_order(run)
  claim result.count() == cue_count(old run) and result.reversed == (old run).reversed()

  run.reverse()
  Queue { reversed: run }
}

fn Queue.next_span(self) -> Span? { @reversed.last()?.span() }

fn Queue.move_next(edit self, edit to: List<Piece>) {
  piece = @reversed.pop() else panic("the run has a next piece")
  to.push(piece)
}

// Replaces the next piece by its children.
fn Queue.expand_next(edit self, edit change: Transaction) {
  claim if succeeds {
    @count() == (old self).count() and @first_start() >= (old self).first_start()
  }

  claim if succeeds { same_cues(@reversed, old @reversed) }
  claim if succeeds { same_pages(change, @reversed, old change, old @reversed) }

  some(:branch(branch)) = @reversed.pop() else panic("only a branch has to be divided")
  var children = branches.take_apart(edit change, branch)
  children.reverse()
  @reversed.append(children)
}

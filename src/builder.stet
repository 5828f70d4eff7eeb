// Builds a balanced tree from pieces of any heights that arrive in order. Every change to the tree
// ends here, so this is the only code that balances it.
//
// All leaves are at the same depth, and every page but the root is at least a third full. A branch
// is kept whole unless the pieces next to it are too few to make a page of their own.
import ./branches
import ./fields { PageNumber }
import ./header { PageSize }
import ./model { Entry, Pages, same_cues, same_pages }
import ./pager { Transaction }
import ./pieces { Branch, Piece, have_height }

pub fn min_fill(page_size: PageSize) -> Int { pieces.capacity(page_size) / 3 }

// Pieces of one height that have no page yet, and the room that they need.
type Level { waiting: List<Piece> = [], size: Int = 0 }
  claim @size == @waiting.sum(piece => piece.stored_size())

fn Level.push(edit self, take piece: Piece) {
  @size += piece.stored_size()
  @waiting.push(piece)
}

fn Level.put_first(edit self, take earlier: List<Piece>) {
  claim @waiting == old earlier + old @waiting

  @size += earlier.sum(piece => piece.stored_size())
  later = replace(edit @waiting, earlier)
  @waiting.append(later)
}

fn Level.pop(edit self) -> Piece? {
  piece = try @waiting.pop()
  @size -= piece.stored_size()
  piece
}

fn Level.is_too_small(self, page_size: PageSize) -> Bool { 0 < @size < min_fill(page_size) }

// Removes the pieces for one page. It takes no more than half of those that need several pages, so
// that enough are left for the last.
fn Level.take_page(edit self, capacity: Size) -> List<Piece> {
  claim result + @waiting == old @waiting

  limit = if @size <= capacity { @size } else { min(capacity, @size / 2) }
  var count = 0, taken = 0
  for piece in @waiting {
    if taken + piece.stored_size() > limit { break }
    (count, taken) = (count + 1, taken + piece.stored_size())
  }

  @size -= taken
  rest = @waiting.split_off(count)
  replace(edit @waiting, rest)
}

// `levels` is indexed by height. The pieces at a higher level come before those at a lower one.
type Builder { levels: List<Level> = [] }
  claim every height, level in @levels { have_height(level.waiting, height) }

spec fn Builder.copies(self, pages: Pages, cue: Entry) -> Int {
  @levels.sum(level => pages.copies_in(level.waiting, cue))
}

spec fn Builder.uses(self, pages: Pages, number: PageNumber) -> Int {
  @levels.sum(level => pages.uses_in(level.waiting, number))
}

// Whether it has just the cues that it had and those that were added, and has accounted for every
// page. This is `same_cues` and `same_pages`, for all its levels together.
spec fn Builder.holds(
  self,
  before: Builder,
  added: [Piece],
  change: Transaction,
  old_change: Transaction,
) -> Bool {
  (every pages: Pages, cue: Entry {
    if pages.agree() {
      @copies(pages, cue) == before.copies(pages, cue) + pages.copies_in(added, cue)
    }
  })
    and every pages: Pages, number: PageNumber {
      if pages.agree() {
        change.times_spare(pages, number) + @uses(pages, number)
          == old_change.times_spare(pages, number)
            + before.uses(pages, number)
            + pages.uses_in(added, number)
      }
    }
}

// Whether the levels below a height are as they were.
spec fn Builder.is_same_below(self, before: Builder, height: Int) -> Bool {
  @levels.size >= before.levels.size and every lower in 0..min(height, before.levels.size) {
    @levels[lower].size == before.levels[lower].size
  }
}

pub spec fn as_run(root: Branch?) -> [Piece] {
  if root is some(branch) { [:branch(branch)] } else { [] }
}

// Returns the root, or none if there are no pieces. No piece may be an earlier tree's root, whose
// page could be nearly empty.
pub fn build(edit change: Transaction, take run: List<Piece>) -> Branch? {
  proved require pieces.in_order(run)
  claim if succeeds { same_cues(as_run(result), old run) }
  claim if succeeds { same_pages(change, as_run(result), old change, old run) }

  var builder = Builder {}
  for at, piece in take run {
    invariant builder.holds(Builder {}, (old run)[..at], change, old change)

    builder.add(edit change, piece)
  }

  builder.finish(edit change)
}

fn Builder.add(edit self, edit change: Transaction, take piece: Piece) {
  claim if succeeds { @holds(old self, [old piece], change, old change) }

  if piece is :branch(branch) and not @clear_below(edit change, branch.height) {
    children = branches.take_apart(edit change, branch)
    spec all = children
    spec (cleared, released) = (self, change)
    for at, child in take children {
      invariant @holds(cleared, all[..at], change, released)

      @add(edit change, child)
    }

    return
  }

  @append(edit change, piece)
}

// Writes out the levels below a height. Returns false if it comes to one that's too small.
fn Builder.clear_below(edit self, edit change: Transaction, height: u8) -> Bool {
  claim if succeeds { @holds(old self, [], change, old change) }

  @levels.grow_to(height, Level {})
  for lower in 0..Int(height) {
    if @levels[lower].is_too_small(change.page_size()) { return false }
    @write_level(edit change, lower)
  }

  true
}

fn Builder.append(edit self, edit change: Transaction, take piece: Piece) {
  claim if succeeds {
    @holds(old self, [old piece], change, old change)
      and @is_same_below(old self, Int((old piece).height()))
  }

  height = Int(piece.height())
  @levels.grow_to(height + 1, Level {})
  @levels[height].push(piece)
  if @levels[height].size >= 2 * pieces.capacity(change.page_size()) {
    @write_page(edit change, height)
  }
}

fn Builder.write_level(edit self, edit change: Transaction, height: Size) {
  claim if succeeds {
    @holds(old self, [], change, old change) and @is_same_below(old self, height)
  }

  claim if succeeds { height < @levels.size and @levels[height].size <= 0 }

  while @levels[height].size > 0 { @write_page(edit change, height) }
}

fn Builder.write_page(edit self, edit change: Transaction, height: Size) {
  claim if succeeds {
    @holds(old self, [], change, old change) and @is_same_below(old self, height)
  }

  contents = @levels[height].take_page(pieces.capacity(change.page_size()))
  branch = branches.put_together(edit change, contents)

  // The new branch goes in the level above, so no lower one changes.
  prove branch.height == height + 1
  @append(edit change, :branch(branch))
}

fn Builder.finish(edit self, edit change: Transaction) -> Branch? {
  claim every pages: Pages, cue: Entry {
    if succeeds and pages.agree() {
      pages.copies_in(as_run(result), cue) == (old self).copies(pages, cue)
    }
  }

  claim every pages: Pages, number: PageNumber {
    if succeeds and pages.agree() {
      change.times_spare(pages, number) + pages.uses_in(as_run(result), number)
        == (old change).times_spare(pages, number) + (old self).uses(pages, number)
    }
  }

  var height = 0
  while height < @levels.size {
    invariant @holds(old self, [], change, old change)
    invariant height <= @levels.size and every lower in 0..height { @levels[lower].size <= 0 }

    if @levels[height].is_too_small(change.page_size()) { @borrow(edit change, height) }
    prove every lower in 0..height { @levels[lower].size <= 0 }
    if @next_above(height) is none and @levels[height].waiting is [:branch(root)] {
      proof only_one_level(self, height)
      return root
    }

    @write_level(edit change, height)
    height += 1
  }

  none
}

// The nearest level above this one that has any pieces.
fn Builder.next_above(self, height: Size) -> Size? {
  claim if result is none {
    every above in height + 1..@levels.size { @levels[above].size <= 0 }
  }

  for above in height + 1..@levels.size {
    if @levels[above].size > 0 { return above }
  }

  none
}

// Adds to a level the contents of the page that comes just before it, if there is one.
fn Builder.borrow(edit self, edit change: Transaction, height: Size) {
  claim if succeeds {
    @holds(old self, [], change, old change) and @is_same_below(old self, height)
  }

  nearest = @next_above(height) else return
  for above in reverse height + 1..=nearest {
    invariant @holds(old self, [], change, old change) and @is_same_below(old self, height)

    some(:branch(branch)) = @levels[above].pop() else panic("a level above a leaf holds branches")
    children = branches.take_apart(edit change, branch)
    @levels[above - 1].put_first(children)
  }
}

proof fn only_one_level(builder: Builder, height: Int) {
  require 0 <= height < builder.levels.size
  require every other, level in builder.levels { other == height or level.size <= 0 }

  spec run = builder.levels[height].waiting
  claim every pages: Pages, cue: Entry { builder.copies(pages, cue) == pages.copies_in(run, cue) }
  claim every pages: Pages, number: PageNumber {
    builder.uses(pages, number) == pages.uses_in(run, number)
  }
}

// Builds a balanced tree from pieces of any heights that arrive in order. Every change to the tree
// ends here, so this is the only code that balances it.
//
// All leaves are at the same depth, and every page but the root is at least a third full. A branch
// is kept whole unless the pieces next to it are too few to make a page of their own.
import ./branches
import ./header { PageSize }
import ./model { Entry, Pages, same_cues }
import ./pager { Transaction }
import ./pieces { Branch, Piece, have_height }

pub fn min_fill(page_size: PageSize) -> Int { pieces.capacity(page_size) / 3 }

// Pieces of one height that have no page yet, and the room that they need.
type Level { waiting: List<Piece> = [], size: Int = 0 }
  claim @size == @waiting.sum(piece => piece.stored_size())

fn Level.push(edit self, take piece: Piece) {
  @size += piece.stored_size()
  @waiting.push(piece)
}

fn Level.put_first(edit self, take earlier: List<Piece>) {
  claim @waiting == old earlier + old @waiting

  @size += earlier.sum(piece => piece.stored_size())
  later = replace(edit @waiting, earlier)
  @waiting.append(later)
}

fn Level.pop(edit self) -> Piece? {
  piece = try @waiting.pop()
  @size -= piece.stored_size()
  piece
}

fn Level.is_too_small(self, page_size: PageSize) -> Bool { 0 < @size < min_fill(page_size) }

// Removes the pieces for one page. It takes no more than half of those that need several pages, so
// that enough are left for the last.
fn Level.take_page(edit self, capacity: Size) -> List<Piece> {
  claim result + @waiting == old @waiting

  limit = if @size <= capacity { @size } else { min(capacity, @size / 2) }
  var count = 0, taken = 0
  for piece in @waiting {
    if taken + piece.stored_size() > limit { break }
    (count, taken) = (count + 1, taken + piece.stored_size())
  }

  @size -= taken
  rest = @waiting.split_off(count)
  replace(edit @waiting, rest)
}

// `levels` is indexed by height. The pieces at a higher level come before those at a lower one.
type Builder { levels: List<Level> = [] }
  claim every height, level in @levels { have_height(level.waiting, height) }

spec fn Builder.copies(self, pages: Pages, cue: Entry) -> Int {
  @levels.sum(level => pages.copies_in(level.waiting, cue))
}

// Whether it holds just what it did before, and the added pieces' cues.
spec fn Builder.holds(self, before: Builder, added: [Piece]) -> Bool {
  every pages: Pages, cue: Entry {
    if pages.agree() {
      @copies(pages, cue) == before.copies(pages, cue) + pages.copies_in(added, cue)
    }
  }
}

// Whether the levels below a height are as they were.
spec fn Builder.is_same_below(self, before: Builder, height: Int) -> Bool {
  @levels.size >= before.levels.size
    and every lower in 0..min(height, before.levels.size) { @levels[lower] == before.levels[lower] }
}

pub spec fn as_run(root: Branch?) -> [Piece] {
  if root is some(branch) { [:branch(branch)] } else { [] }
}

// Returns the root, or none if there are no pieces. No piece may be an earlier tree's root, whose
// page could be nearly empty.
pub fn build(edit change: Transaction, take run: List<Piece>) -> Branch? {
  proved require pieces.in_order(run)
  claim if succeeds { same_cues(as_run(result), old run) }

  var builder = Builder {}
  for at, piece in take run {
    invariant builder.holds(Builder {}, (old run)[..at])

    builder.add(edit change, piece)
  }

  builder.finish(edit change)
}

fn Builder.add(edit self, edit change: Transaction, take piece: Piece) {
  claim if succeeds { @holds(old self, [old piece]) }

  if piece is :branch(branch) and not @clear_below(edit change, branch.height) {
    children = branches.take_apart(edit change, branch)
    spec all = children
    for at, child in take children {
      invariant @holds(old self, all[..at])

      @add(edit change, child)
    }

    return
  }

  @append(edit change, piece)
}

// Writes out the levels below a height. Returns false if it comes to one that's too small.
fn Builder.clear_below(edit self, edit change: Transaction, height: u8) -> Bool {
  claim if succeeds { @holds(old self, []) }

  @levels.grow_to(height, Level {})
  for lower in 0..Int(height) {
    invariant @holds(old self, [])

    if @levels[lower].is_too_small(change.page_size()) { return false }
    @write_level(edit change, lower)
  }

  true
}

fn Builder.append(edit self, edit change: Transaction, take piece: Piece) {
  claim if succeeds {
    @holds(old self, [old piece]) and @is_same_below(old self, Int((old piece).height()))
  }

  height = Int(piece.height())
  @levels.grow_to(height + 1, Level {})
  @levels[height].push(piece)
  if @levels[height].size >= 2 * pieces.capacity(change.page_size()) {
    @write_page(edit change, height)
  }
}

fn Builder.write_level(edit self, edit change: Transaction, height: Size) {
  claim if succeeds { @holds(old self, []) and @is_same_below(old self, height) }
  claim if succeeds { height < @levels.size and @levels[height].waiting.is_empty() }

  while @levels[height].size > 0 {
    invariant @holds(old self, []) and @is_same_below(old self, height)

    @write_page(edit change, height)
  }
}

fn Builder.write_page(edit self, edit change: Transaction, height: Size) {
  claim if succeeds { @holds(old self, []) and @is_same_below(old self, height) }

  contents = @levels[height].take_page(pieces.capacity(change.page_size()))
  branch = branches.put_together(edit change, contents)
  @append(edit change, :branch(branch))
}

fn Builder.finish(edit self, edit change: Transaction) -> Branch? {
  claim every pages: Pages, cue: Entry {
    if succeeds and pages.agree() {
      pages.copies_in(as_run(result), cue) == (old self).copies(pages, cue)
    }
  }

  var height = 0
  while height < @levels.size {
    invariant @holds(old self, [])
    invariant height <= @levels.size
      and every lower in 0..height { @levels[lower].waiting.is_empty() }

    if @levels[height].is_too_small(change.page_size()) { @borrow(edit change, height) }
    if @next_above(height) is none and @levels[height].waiting is [:branch(root)] {
      prove every pages: Pages, cue: Entry {
        @copies(pages, cue) == pages.copies(:branch(root), cue)
      } by {
        only_one_level(self, height, pages, cue)
      }

      return root
    }

    @write_level(edit change, height)
    height += 1
  }

  none
}

// The nearest level above this one that has any pieces.
fn Builder.next_above(self, height: Size) -> Size? {
  claim if result is none {
    every above in height + 1..@levels.size { @levels[above].waiting.is_empty() }
  }

  for above in height + 1..@levels.size {
    if @levels[above].size > 0 { return above }
  }

  none
}

// Adds to a level the contents of the page that comes just before it, if there is one.
fn Builder.borrow(edit self, edit change: Transaction, height: Size) {
  claim if succeeds { @holds(old self, []) and @is_same_below(old self, height) }

  nearest = @next_above(height) else return
  for above in reverse height + 1..=nearest {
    invariant @holds(old self, []) and @is_same_below(old self, height)

    some(:branch(branch)) = @levels[above].pop() else panic("a level above a leaf holds branches")
    children = branches.take_apart(edit change, branch)
    @levels[above - 1].put_first(children)
  }
}

proof fn only_one_level(builder: Builder, height: Int, pages: Pages, cue: Entry) {
  require 0 <= height < builder.levels.size
  require every other, level in builder.levels { other == height or level.waiting.is_empty() }
  claim builder.copies(pages, cue) == pages.copies_in(builder.levels[height].waiting, cue)
}

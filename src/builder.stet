// Builds a balanced tree from pieces of any heights that arrive in order. Every change to the tree
// ends here, so this is the only code that balances it.
//
// All leaves are at the same depth, and every page but the root is at least a third full. A branch
// is kept whole unless the pieces next to it are too few to make a page of their own.
import ./branches
import ./header { PageSize }
import ./pager { Transaction }
import ./pieces { Branch, Piece }

pub fn min_fill(page_size: PageSize) -> Int { pieces.capacity(page_size) / 3 }

// Pieces of one height that have no page yet, and the room that they need.
type Level { waiting: List<Piece> = [], size: Int = 0 }

fn Level.push(edit self, take piece: Piece) {
  @size += piece.stored_size()
  @waiting.push(piece)
}

fn Level.pop(edit self) -> Piece? {
  piece = try @waiting.pop()
  @size -= piece.stored_size()
  piece
}

fn Level.is_too_small(self, page_size: PageSize) -> Bool { 0 < @size < min_fill(page_size) }

// Removes the pieces for one page. It takes no more than half of those that need several pages, so
// that enough are left for the last.
fn Level.take_page(edit self, capacity: Size) -> List<Piece> {
  limit = if @size <= capacity { @size } else { min(capacity, @size / 2) }
  var count = 0, taken = 0
  for piece in @waiting {
    if taken + piece.stored_size() > limit { break }
    (count, taken) = (count + 1, taken + piece.stored_size())
  }

  @size -= taken
  rest = @waiting.split_off(count)
  replace(edit @waiting, rest)
}

// `levels` is indexed by height. The pieces at a higher level come before those at a lower one.
type Builder { levels: List<Level> = [] }

// Returns the root, or none if there are no pieces. No piece may be an earlier tree's root, whose
// page could be nearly empty.
pub fn build(edit change: Transaction, take run: List<Piece>) -> Branch? {
  proved require pieces.in_order(run)

  var builder = Builder {}
  for piece in take run { builder.add(edit change, piece) }
  builder.finish(edit change)
}

fn Builder.add(edit self, edit change: Transaction, take piece: Piece) {
  if piece is :branch(branch) and not @clear_below(edit change, branch.height) {
    for child in take branches.take_apart(edit change, branch) { @add(edit change, child) }
    return
  }

  @append(edit change, piece)
}

// Writes out the levels below a height. Returns false if it comes to one that's too small.
fn Builder.clear_below(edit self, edit change: Transaction, height: u8) -> Bool {
  @levels.grow_to(height, Level {})
  for lower in 0..Int(height) {
    if @levels[lower].is_too_small(change.page_size()) { return false }
    @write_level(edit change, lower)
  }

  true
}

fn Builder.append(edit self, edit change: Transaction, take piece: Piece) {
  height = Int(piece.height())
  @levels.grow_to(height + 1, Level {})
  @levels[height].push(piece)
  if @levels[height].size >= 2 * pieces.capacity(change.page_size()) {
    @write_page(edit change, height)
  }
}

fn Builder.write_level(edit self, edit change: Transaction, height: Size) {
  while @levels[height].size > 0 { @write_page(edit change, height) }
}

fn Builder.write_page(edit self, edit change: Transaction, height: Size) {
  contents = @levels[height].take_page(pieces.capacity(change.page_size()))
  branch = branches.put_together(edit change, contents)
  @append(edit change, :branch(branch))
}

fn Builder.finish(edit self, edit change: Transaction) -> Branch? {
  var height = 0
  while height < @levels.size {
    if @levels[height].is_too_small(change.page_size()) { @borrow(edit change, height) }
    if @next_above(height) is none and @levels[height].waiting is [:branch(root)] { return root }
    @write_level(edit change, height)
    height += 1
  }

  none
}

// The nearest level above this one that has any pieces.
fn Builder.next_above(self, height: Size) -> Size? {
  for above in height + 1..@levels.size {
    if @levels[above].size > 0 { return above }
  }

  none
}

// Adds to a level the contents of the page that comes just before it, if there is one.
fn Builder.borrow(edit self, edit change: Transaction, height: Size) {
  nearest = @next_above(height) else return
  for above in reverse height + 1..=nearest {
    some(:branch(branch)) = @levels[above].pop() else panic("a level above a leaf holds branches")
    later = replace(edit @levels[above - 1], Level {})
    for piece in take branches.take_apart(edit change, branch) + later.waiting {
      @levels[above - 1].push(piece)
    }
  }
}

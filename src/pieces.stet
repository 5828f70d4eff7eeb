// What the tree is made of, and how it's laid out in a page. A leaf's page holds cues, and any
// other holds branches. Either way they're in order of their starts.
import cursor { Cursor }
import ./fields { PageRef, damaged, int_size, page_ref_size, put_int, read_int }
import ./header { PageSize }
import ./spans { CueId, Span }
import ./texts { StoredText }
import ./times { Offset, Period, Time }

pub data Cue { id: CueId, period: Period, text: StoredText }

pub data Branch {
  page: PageRef,
  height: u8,             // 1 if the page is a leaf
  pending_shift: Offset,  // what has yet to be added to every time in the page
  span: Span,             // includes the pending shift
} where height >= 1

pub type Piece = cue(Cue) | branch(Branch)

pub fn Piece.height(self) -> u8 {
  if self is :branch(branch) { branch.height } else { 0 }
}

pub fn Piece.span(self) -> Span {
  match self {
    :cue(cue) => spans.of_cue(cue.id, cue.period)
    :branch(branch) => branch.span
  }
}

// The number of cues in some pieces.
pub spec fn cue_count(pieces: [Piece]) -> Int { pieces.sum(piece => piece.span().count) }

// Whether the cues in these pieces would be in order of their starts, if they were all listed.
pub spec fn in_order(pieces: [Piece]) -> Bool {
  every later in 0..pieces.size {
    every earlier in 0..later {
      pieces[earlier].span().last_start <= pieces[later].span().first_start
    }
  }
}

pub spec fn have_height(pieces: [Piece], height: Int) -> Bool {
  every piece in pieces { piece.height() == height }
}

// Whether `after` is `before` with its times moved by `offset`, and nothing else changed.
pub spec fn is_moved(before: Piece, after: Piece, offset: Int) -> Bool {
  match (before, after) {
    (:cue(a), :cue(b)) => {
      b.id == a.id
        and b.text == a.text
        and b.period.start == a.period.start + offset
        and b.period.end == a.period.end + offset
    }
    (:branch(a), :branch(b)) => {
      b.page == a.page
        and b.height == a.height
        and b.pending_shift == a.pending_shift + offset
        and b.span.first_start == a.span.first_start + offset
        and b.span.last_start == a.span.last_start + offset
        and b.span.last_end == a.span.last_end + offset
        and b.span.count == a.span.count
        and b.span.lowest_id == a.span.lowest_id
        and b.span.highest_id == a.span.highest_id
    }
    else => false
  }
}

pub spec fn are_moved(before: [Piece], after: [Piece], offset: Int) -> Bool {
  after.size == before.size
    and every at in 0..after.size { is_moved(before[at], after[at], offset) }
}

// A branch only notes the shift, however many cues are beneath it. It's none if a time would go out
// of range.
pub fn Piece.shifted(take self, offset: Offset) -> Piece? {
  claim if result is some(moved) { is_moved(old self, moved, offset) }

  span = try @span().shifted(offset)
  match take self {
    :cue(cue) => :cue(Cue { ..cue, period: Period { start: span.first_start, end: span.last_end } })
    :branch(branch) => {
      pending_shift = try Offset.of(branch.pending_shift + offset)
      :branch(Branch { ..branch, pending_shift, span })
    }
  }
}

pub fn all_shifted(take pieces: List<Piece>, offset: Offset) -> List<Piece>? {
  claim if result is some(moved) { are_moved(old pieces, moved, offset) }

  var shifted = List<Piece>()
  for piece in take pieces { shifted.push(try piece.shifted(offset)) }
  shifted
}

// It's none if there are no pieces, or they're out of order.
pub fn span_of(pieces: [Piece]) -> Span? {
  claim if result is some(whole) {
    whole.count == cue_count(pieces)
      and every piece in pieces { spans.encloses(whole, piece.span()) }
  }

  claim if result is not none { in_order(pieces) }

  var span = (try pieces.first()).span()
  for piece in pieces[1..] { span = try span.followed_by(piece.span()) }
  span
}

// A page has a 16-bit count and then its pieces, each of which begins with its height. Numbers have
// a fixed width, so that a shift never changes what fits in a page.
const count_size = 2
const branch_size = 1 + page_ref_size + 7 * int_size
const cue_size_without_text = 1 + 3 * int_size + 2

// In place of a text's size, this says that a reference to its first page follows.
const chained_mark: u16 = 0xffff

// The room for pieces in a page.
pub fn capacity(page_size: PageSize) -> Size { page_size - count_size }

// No piece takes over a sixth of a page, so a page that overflows can be split about evenly.
pub fn max_text_in_leaf(page_size: PageSize) -> Size {
  capacity(page_size) / 6 - cue_size_without_text
}

pub fn Piece.stored_size(self) -> Int {
  match self {
    :cue(Cue { text: :in_leaf(text), .. }) => cue_size_without_text + text.size
    :cue(Cue { text: :chained(_), .. }) => cue_size_without_text + page_ref_size
    :branch(_) => branch_size
  }
}

pub fn encode(pieces: [Piece]) -> List<u8> {
  var out = List<u8>()
  out.put_le16(u16(pieces.size))
  for piece in pieces {
    out.push(piece.height())
    match piece {
      :cue(cue) => put_cue(edit out, cue)
      :branch(branch) => put_branch(edit out, branch)
    }
  }

  out
}

fn put_cue(edit out: List<u8>, cue: Cue) {
  for number in [cue.id, cue.period.start, cue.period.end] { put_int(edit out, number) }
  match cue.text {
    :in_leaf(text) => {
      out.put_le16(u16(text.size))
      out.extend(text)
    }
    :chained(page) => {
      out.put_le16(chained_mark)
      fields.put_page_ref(edit out, page)
    }
  }
}

fn put_branch(edit out: List<u8>, branch: Branch) {
  Span { count, first_start, last_start, last_end, lowest_id, highest_id } = branch.span
  fields.put_page_ref(edit out, branch.page)
  put_int(edit out, branch.pending_shift)
  for number in [count, first_start, last_start, last_end, lowest_id, highest_id] {
    put_int(edit out, number)
  }
}

pub fn decode(page: [u8]) -> List<Piece> {
  pieces = read_pieces(page) catch cursor.Error(_) { none }
  pieces else fail damaged("a page of the tree is malformed")
}

fn read_pieces(page: [u8]) -> List<Piece>? {
  var input = cursor.new(page), pieces = List<Piece>()
  for _ in 0..input.le16() {
    pieces.push(match input.u8() {
      0 => :cue(try read_cue(edit input))
      height => :branch(try read_branch(edit input, height))
    })
  }

  pieces
}

fn read_cue(edit input: Cursor) -> Cue? {
  id = try CueId.of(read_int(edit input))
  start = try Time.of(read_int(edit input))
  end = try Time.of(read_int(edit input))
  size = input.le16()
  text: StoredText = if size == chained_mark {
    :chained(try fields.read_page_ref(edit input))
  } else {
    :in_leaf(try input.bytes(size).utf8())
  }

  Cue { id, period: try times.period(start, end), text }
}

fn read_branch(edit input: Cursor, height: u8) -> Branch? {
  page = try fields.read_page_ref(edit input)
  pending_shift = try Offset.of(read_int(edit input))
  count = try Size.of(read_int(edit input))
  first_start = try Time.of(read_int(edit input))
  last_start = try Time.of(read_int(edit input))
  last_end = try Time.of(read_int(edit input))
  lowest_id = try CueId.of(read_int(edit input))
  highest_id = try CueId.of(read_int(edit input))
  if not (first_start <= last_start < last_end) { return none }
  span = Span { count, first_start, last_start, last_end, lowest_id, highest_id }
  Branch { page, height, pending_shift, span }
}

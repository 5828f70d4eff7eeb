// What the tree is made of, and how it's laid out in a page. A leaf's page holds cues, and any
// other holds branches. Either way they're in order of their starts.
import cursor { Cursor }
import ./fields {
  PageRef, damaged, int_bytes, int_size, page_ref_bytes, page_ref_size, put_int, read_int,
}
import ./header { PageSize }
import ./spans { CueId, Span }
import ./texts { StoredText }
import ./times { Offset, Period, Time }

pub data Cue { id: CueId, period: Period, text: StoredText }

pub data Branch {
  page: PageRef,
  height: u8,             // 1 if the page is a leaf
  pending_shift: Offset,  // what has yet to be added to every time in the page
  span: Span,             // includes the pending shift
} where height >= 1

pub type Piece = cue(Cue) | branch(Branch)

pub fn Piece.height(self) -> u8 {
  if self is :branch(branch) { branch.height } else { 0 }
}

pub fn Piece.span(self) -> Span {
  match self {
    :cue(cue) => spans.of_cue(cue.id, cue.period)
    :branch(branch) => branch.span
  }
}

pub spec fn Cue.is_within(self, span: Span) -> Bool {
  spans.covers(span, @id, @period.start, @period.end)
}

// The number of cues in some pieces.
pub spec fn cue_count(pieces: [Piece]) -> Int { pieces.sum(piece => piece.span().count) }

// Whether the cues in these pieces would be in order of their starts, if they were all listed.
pub spec fn in_order(pieces: [Piece]) -> Bool {
  every later in 0..pieces.size {
    every earlier in 0..later {
      pieces[earlier].span().last_start <= pieces[later].span().first_start
    }
  }
}

pub spec fn have_height(pieces: [Piece], height: Int) -> Bool {
  every piece in pieces { piece.height() == height }
}

// Whether `after` is `before` with its times moved by `offset`, and nothing else changed.
pub spec fn is_moved(before: Piece, after: Piece, offset: Int) -> Bool {
  match (before, after) {
    (:cue(a), :cue(b)) => {
      b.id == a.id
        and b.text == a.text
        and b.period.start == a.period.start + offset
        and b.period.end == a.period.end + offset
    }
    (:branch(a), :branch(b)) => {
      b.page == a.page
        and b.height == a.height
        and b.pending_shift == a.pending_shift + offset
        and b.span.first_start == a.span.first_start + offset
        and b.span.last_start == a.span.last_start + offset
        and b.span.last_end == a.span.last_end + offset
        and b.span.count == a.span.count
        and b.span.lowest_id == a.span.lowest_id
        and b.span.highest_id == a.span.highest_id
    }
    else => false
  }
}

pub spec fn are_moved(before: [Piece], after: [Piece], offset: Int) -> Bool {
  after.size == before.size
    and every at in 0..after.size { is_moved(before[at], after[at], offset) }
}

// A branch only notes the shift, however many cues are beneath it. It's none if a time would go out
// of range.
pub fn Piece.shifted(take self, offset: Offset) -> Piece? {
  claim if result is some(moved) { is_moved(old self, moved, offset) }

  span = try @span().shifted(offset)
  match take self {
    :cue(cue) => :cue(Cue { ..cue, period: Period { start: span.first_start, end: span.last_end } })
    :branch(branch) => {
      pending_shift = try Offset.of(branch.pending_shift + offset)
      :branch(Branch { ..branch, pending_shift, span })
    }
  }
}

pub fn all_shifted(take pieces: List<Piece>, offset: Offset) -> List<Piece>? {
  claim if result is some(moved) { are_moved(old pieces, moved, offset) }

  var shifted = List<Piece>()
  for piece in take pieces { shifted.push(try piece.shifted(offset)) }
  shifted
}

// It's none if there are no pieces, or they're out of order.
pub fn span_of(pieces: [Piece]) -> Span? {
  claim if result is some(whole) {
    whole.count == cue_count(pieces)
      and every piece in pieces { spans.encloses(whole, piece.span()) }
  }

  claim if result is not none { in_order(pieces) }

  var span = (try pieces.first()).span()
  for piece in pieces[1..] { span = try span.followed_by(piece.span()) }
  span
}

// A page has a 16-bit count and then its pieces, each of which begins with its height. Numbers have
// a fixed width, so that a shift never changes what fits in a page.
const count_size = 2
const branch_size = 1 + page_ref_size + 7 * int_size
const cue_size_without_text = 1 + 3 * int_size + 2

// In place of a text's size, this says that a reference to its first page follows.
const chained_mark: u16 = 0xffff

// The room for pieces in a page.
pub fn capacity(page_size: PageSize) -> Size { page_size - count_size }

// No piece takes over a sixth of a page, so a page that overflows can be split about evenly.
pub fn max_text_in_leaf(page_size: PageSize) -> Size {
  capacity(page_size) / 6 - cue_size_without_text
}

pub fn Piece.stored_size(self) -> Int {
  match self {
    :cue(Cue { text: :in_leaf(text), .. }) => cue_size_without_text + text.size
    :cue(Cue { text: :chained(_), .. }) => cue_size_without_text + page_ref_size
    :branch(_) => branch_size
  }
}

pub spec fn page_bytes(pieces: [Piece]) -> List<u8> {
  u16.wrap(pieces.size).le_bytes() + pieces.flat_map(piece_bytes)
}

spec fn piece_bytes(piece: Piece) -> List<u8> {
  [piece.height()] + match piece {
    :cue(cue) => cue_bytes(cue)
    :branch(branch) => branch_bytes(branch)
  }
}

spec fn cue_bytes(cue: Cue) -> List<u8> {
  int_bytes(cue.id) + int_bytes(cue.period.start) + int_bytes(cue.period.end) + text_bytes(cue.text)
}

spec fn text_bytes(stored: StoredText) -> List<u8> {
  match stored {
    :in_leaf(text) => u16.wrap(text.size).le_bytes() + text.bytes
    :chained(page) => chained_mark.le_bytes() + page_ref_bytes(page)
  }
}

spec fn branch_bytes(branch: Branch) -> List<u8> {
  page_ref_bytes(branch.page) + int_bytes(branch.pending_shift) + span_bytes(branch.span)
}

spec fn span_bytes(span: Span) -> List<u8> {
  int_bytes(span.count)
    + int_bytes(span.first_start)
    + int_bytes(span.last_start)
    + int_bytes(span.last_end)
    + int_bytes(span.lowest_id)
    + int_bytes(span.highest_id)
}

// Whether the 16-bit sizes are enough. They are for anything that fits in a page.
pub spec fn fit_layout(pieces: [Piece]) -> Bool {
  pieces.size <= 0xffff and every piece in pieces { piece_fits(piece) }
}

spec fn piece_fits(piece: Piece) -> Bool {
  if piece is :cue(cue) { text_fits(cue.text) } else { true }
}

spec fn text_fits(stored: StoredText) -> Bool {
  if stored is :in_leaf(text) { text.size < chained_mark } else { true }
}

pub proof fn what_fits_a_page_fits_the_layout(pieces: [Piece]) {
  claim if page_bytes(pieces).size <= 0xffff { fit_layout(pieces) }
  claim pieces.size <= pieces.flat_map(piece_bytes).size

  if pieces.last() is some(last) {
    earlier = pieces[..pieces.size - 1]
    what_fits_a_page_fits_the_layout(earlier)
  }
}

pub fn encode(pieces: [Piece]) -> List<u8> {
  claim result == page_bytes(pieces)

  var out = List<u8>()
  out.put_le16(u16(pieces.size))
  for at, piece in pieces {
    invariant out == u16.wrap(pieces.size).le_bytes() + pieces[..at].flat_map(piece_bytes)

    out.push(piece.height())
    match piece {
      :cue(cue) => put_cue(edit out, cue)
      :branch(branch) => put_branch(edit out, branch)
    }
  }

  out
}

fn put_cue(edit out: List<u8>, cue: Cue) {
  claim out == old out + cue_bytes(cue)

  for number in [cue.id, cue.period.start, cue.period.end] { put_int(edit out, number) }
  match cue.text {
    :in_leaf(text) => {
      out.put_le16(u16(text.size))
      out.extend(text)
    }
    :chained(page) => {
      out.put_le16(chained_mark)
      fields.put_page_ref(edit out, page)
    }
  }
}

fn put_branch(edit out: List<u8>, branch: Branch) {
  claim out == old out + branch_bytes(branch)

  Span { count, first_start, last_start, last_end, lowest_id, highest_id } = branch.span
  fields.put_page_ref(edit out, branch.page)
  put_int(edit out, branch.pending_shift)
  for number in [count, first_start, last_start, last_end, lowest_id, highest_id] {
    put_int(edit out, number)
  }
}

pub fn decode(page: [u8]) -> List<Piece> {
  claim every pieces: List<Piece> {
    if fit_layout(pieces) and page.starts_with(page_bytes(pieces)) { succeeds and result == pieces }
  }

  found = read_pieces(page) catch cursor.Error(_) { none }
  found else fail damaged("a page of the tree is malformed")
}

fn read_pieces(page: [u8]) -> List<Piece>? {
  claim every pieces: List<Piece> {
    if fit_layout(pieces) and page.starts_with(page_bytes(pieces)) { succeeds and result == pieces }
  }

  var input = cursor.new(page), found = List<Piece>()
  count = input.le16()
  for at in 0..Int(count) {
    invariant every pieces: List<Piece> {
      if fit_layout(pieces) and page.starts_with(page_bytes(pieces)) {
        count == pieces.size
          and found == pieces[..at]
          and page == count.le_bytes() + pieces[..at].flat_map(piece_bytes) + input.rest
      }
    }

    found.push(try read_piece(edit input))
  }

  found
}

fn read_piece(edit input: Cursor) -> Piece? {
  claim every piece: Piece {
    if piece_fits(piece) and (old input.rest).starts_with(piece_bytes(piece)) {
      succeeds and result == piece and old input.rest == piece_bytes(piece) + input.rest
    }
  }

  match input.u8() {
    0 => :cue(try read_cue(edit input))
    height => :branch(try read_branch(edit input, height))
  }
}

fn read_cue(edit input: Cursor) -> Cue? {
  claim every cue: Cue {
    if text_fits(cue.text) and (old input.rest).starts_with(cue_bytes(cue)) {
      succeeds and result == cue and old input.rest == cue_bytes(cue) + input.rest
    }
  }

  id = try CueId.of(read_int(edit input))
  start = try Time.of(read_int(edit input))
  end = try Time.of(read_int(edit input))
  text = try read_text(edit input)
  Cue { id, period: try times.period(start, end), text }
}

fn read_text(edit input: Cursor) -> StoredText? {
  claim every text: StoredText {
    if text_fits(text) and (old input.rest).starts_with(text_bytes(text)) {
      succeeds and result == text and old input.rest == text_bytes(text) + input.rest
    }
  }

  size = input.le16()
  if size == chained_mark { return :chained(try fields.read_page_ref(edit input)) }
  :in_leaf(try input.bytes(size).utf8())
}

fn read_branch(edit input: Cursor, height: u8) -> Branch? {
  claim every branch: Branch {
    if branch.height == height and (old input.rest).starts_with(branch_bytes(branch)) {
      succeeds and result == branch and old input.rest == branch_bytes(branch) + input.rest
    }
  }

  page = try fields.read_page_ref(edit input)
  pending_shift = try Offset.of(read_int(edit input))
  Branch { page, height, pending_shift, span: try read_span(edit input) }
}

fn read_span(edit input: Cursor) -> Span? {
  claim every span: Span {
    if (old input.rest).starts_with(span_bytes(span)) {
      succeeds and result == span and old input.rest == span_bytes(span) + input.rest
    }
  }

  count = try Size.of(read_int(edit input))
  first_start = try Time.of(read_int(edit input))
  last_start = try Time.of(read_int(edit input))
  last_end = try Time.of(read_int(edit input))
  lowest_id = try CueId.of(read_int(edit input))
  highest_id = try CueId.of(read_int(edit input))
  if not (first_start <= last_start < last_end) { return none }
  Span { count, first_start, last_start, last_end, lowest_id, highest_id }
}

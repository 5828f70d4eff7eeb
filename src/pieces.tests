import codec
import ./fields { Damaged }

test "pieces read back, and take the room that they say" (pieces: List<Piece>) {
  page = encode(pieces)
  expect page.size == count_size + pieces.sum(piece => piece.stored_size())
  expect decode(page + [0, 0, 0]) == pieces
}

test "any bytes are either pieces or damage" (pieces: List<Piece>, position: u16, byte: u8) {
  var page = encode(pieces)
  page[Int(position) % page.size] = byte
  _ = decode(page) catch Damaged(_) { [] }
}

test "a page that ends early is damaged" { expect decode([1, 0, 0, 7]) fails Damaged { .. } }

test "shifting a branch adds to its pending shift, and leaves its page alone" {
  branch = Branch {
    page: PageRef { number: 7, checksum: 1 },
    height: 2,
    pending_shift: 5,
    span: spans.of_cue(1, Period { start: 100, end: 200 }),
  }

  moved = spans.of_cue(1, Period { start: 70, end: 170 })
  expect Piece.branch(branch).shifted(-30)
    == Piece.branch(Branch { ..branch, pending_shift: -25, span: moved })
  expect Piece.branch(branch).shifted(-101) is none
}

// If this has to change, so does the version in `header.magic`.
test "the layout is the one that existing files have" {
  page = PageRef { number: 8, checksum: 9 }
  cue = Cue { id: 1, period: Period { start: 2, end: 3 }, text: :in_leaf("a") }
  numbers = "0100000000000000" + "0200000000000000" + "0300000000000000"
  expect codec.hex(encode([:cue(cue), :cue(Cue { ..cue, text: :chained(page) })]))
    == "0200" + "00{numbers}010061" + "00{numbers}ffff0800000009000000"

  span = Span { count: 1, first_start: 2, last_start: 3, last_end: 4, lowest_id: 5, highest_id: 6 }
  expect codec.hex(encode([:branch(Branch { page, height: 7, pending_shift: -1, span })]))
    == "0100"
      + "07"
      + "0800000009000000"
      + "ffffffffffffffff"
      + numbers
      + "0400000000000000"
      + "0500000000000000"
      + "0600000000000000"
}

import ./fields { Damaged }

test "pieces read back, and take the room that they say" (pieces: List<Piece>) {
  page = encode(pieces)
  expect page.size == count_size + pieces.sum(piece => piece.stored_size())
  expect decode(page + [0, 0, 0]) == pieces
}

test "any bytes are either pieces or damage" (pieces: List<Piece>, position: u16, byte: u8) {
  var page = encode(pieces)
  page[Int(position) % page.size] = byte
  _ = decode(page) catch Damaged(_) { [] }
}

test "a page that ends early is damaged" { expect decode([1, 0, 0, 7]) fails Damaged { .. } }

test "shifting a branch adds to its pending shift, and leaves its page alone" {
  branch = Branch {
    page: PageRef { number: 7, checksum: 1 },
    height: 2,
    pending_shift: 5,
    span: spans.of_cue(1, Period { start: 100, end: 200 }),
  }

  moved = spans.of_cue(1, Period { start: 70, end: 170 })
  expect Piece.branch(branch).shifted(-30)
    == Piece.branch(Branch { ..branch, pending_shift: -25, span: moved })
  expect Piece.branch(branch).shifted(-101) is none
}

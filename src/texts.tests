import system { FakeDisk }

with Fs, Disk, FileInfo, FileControl = FakeDisk.new()

// A page holds 496 bytes here, so some of the three-byte characters are split between two.
test "a text of any length reads back, and only a long one takes pages" {
  (characters, page_count) = each((0, 0), (20, 0), (21, 1), (165, 1), (166, 2), (496, 3), (497, 4))
  text = "語".repeat(characters)
  pager.create("file", 512, [])
  var change = pager.begin("file")
  stored = store(edit change, text, 60)
  expect stored.pages(change.base).size == page_count
  expect stored.load(change.base) == text
}

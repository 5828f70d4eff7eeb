import cursor
import file_details
import system { FakeDisk }
import tasks
import ./fields { Damaged }
import ./places

with Fs, Disk, FileInfo, FileControl = FakeDisk.new()

// These tests keep one word in one page, which the root points to.
fn save(word: Str) {
  var change = begin("file")
  root = write_word(edit change, word)
  _ = change.commit(root)
}

fn write_word(edit change: Transaction, word: Str) -> Root {
  if word_page(change.base) is some(page) { change.release(page) }
  var root = List<u8>()
  fields.put_page_ref(edit root, change.write(copy word.bytes))
  root
}

fn word_page(snapshot: Snapshot) -> PageRef? {
  var input = cursor.new(snapshot.header.root)
  if input.is_at_end() { none } else { fields.read_page_ref(edit input) }
}

fn load() -> Text { word_in(open("file")) }

fn word_in(snapshot: Snapshot) -> Text {
  page = word_page(snapshot) else return ""
  snapshot.read(page).cut(0).0.utf8_lossy()
}

fn start_with(word: Str) {
  create("file", 4096, [])
  save(word)
}

fn flip_bit(at: Int) { Fs.files["file"][at] ^= 1 }

test "a commit makes the next revision" {
  start_with("one")
  save("two")
  expect load() == "two" and open("file").header.revision == 2
}

test "a change that isn't committed leaves no trace" {
  start_with("one")
  size = io.read("file").size
  var change = begin("file")
  _ = change.write(copy "lost".bytes)
  _ = take change
  expect load() == "one"

  _ = begin("file").commit([])
  expect io.read("file").size == size
}

test "an existing file is never replaced" {
  start_with("one")
  expect create("file", 4096, []) fails io.Error { reason: :exists, .. }
  expect load() == "one"
}

test "a new file has both copies of the header" {
  create("file", 4096, [])
  flip_bit(each(HeaderCopy.all).offset + places.revision_byte)
  expect load() == ""
}

// If this has to change, so does the version in `header.magic`.
test "the layout is the one that existing files have" {
  start_with("one")
  save("two")
  file = io.read("file")
  expect file.size == 8192 + 3 * 4096
  expect file.starts_with("cuetree1") and file[4096..4608] == file[..512]
  expect file[8192..].starts_with("one") and file[8192 + 4096..].starts_with("two")

  // The free list has no next page, and four bytes that name page 1.
  expect [0, 8, 16].map(at => file.load_le64(8192 + 2 * 4096 + at)) == [0, 4, 1]
}

test "a free page's number reads back, unless it isn't in the file" {
  start_with("one")
  var change = begin("file")
  numbers: List<PageNumber> = [1, 0x1_0000, 0x0102_0304, 0xffff_ffff]
  page = change.write_free_part(2, none, numbers)
  expect change.base.read_free_list(page) fails Damaged { problem: "a free page isn't in the file" }

  largest = Snapshot {
    file: io.open("file"),
    header: Header { ..change.base.header, page_count: 0xffff_ffff },
    damaged_copy: none,
  }

  expect largest.read_free_list(page) == FreeListPage { free: numbers, next: none }
}

test "a damaged page is refused" {
  start_with("one")
  flip_bit(first_page_offset + each(0, 4095))
  expect load() fails Damaged { .. }
}

test "pages are reused, so the file stops growing" {
  start_with("0")
  for round in 0..50 { save("{round}") }
  expect open("file").header.page_count <= 4
}

test "a released page isn't reused before the commit" {
  start_with("one")
  var change = begin("file")
  change.release(word_page(change.base) else panic("a word was saved"))
  for _ in 0..5 { _ = change.write(copy "lost".bytes) }
  _ = take change
  expect load() == "one"
}

// A page of the list holds 124 numbers here.
test "a long free list gives back every page once" {
  create("file", 512, [])
  count = each(123, 124, 125, 248, 249, 400)
  var change = begin("file")
  for _ in 0..count { change.release(change.write([])) }
  _ = change.commit([])

  change = begin("file")
  var numbers = List<Int>()
  for _ in 0..count { numbers.push(change.write([]).number) }
  expect numbers.sorted() == List.filled_by(count, index => index + 1)
}

test "changes wait for a reader, so its pages aren't reused under it" {
  start_with("one")
  _ = tasks.all(
    () => {
      snapshot = open("file")
      _ = tasks.sleep(1m)
      expect word_in(snapshot) == "one"
    },
    () => {
      _ = tasks.sleep(1s)
      for word in ["two", "three", "four"] { save(word) }
    },
  )

  expect load() == "four"
}

test "a reader waits for a change, but not for another reader" {
  start_with("one")
  snapshot = open("file")
  expect load() == "one"
  _ = take snapshot

  change = begin("file")
  expect tasks.limit_waits(1m, () => load()) fails io.Error { reason: :busy, .. }
  _ = take change
}

test "a file on a read-only mount is one that may not be written" {
  start_with("one")
  Disk.open.answer_next(:failed(:read_only))
  expect open_if_writable("file") is none
}

test "a failing disk isn't mistaken for a file that may not be written" {
  start_with("one")
  Disk.failing_calls = [0]
  expect open_if_writable("file") fails io.Error { .. }
}

test "a change made through a link survives a power cut, even if the file's maker was killed" {
  for folder in ["films", "links"] { io.make_folders("./{folder}") }
  file_details.make_symlink("../films/file", "links/file")
  Disk.snapshot_at = each(0..8)
  create("films/file", 4096, [])

  with Fs, Disk, FileInfo, FileControl = Disk.at_snapshot() {
    if not io.exists("films/file") { return }
    _ = begin("links/file").commit([])
    Disk.restart(each(0..10))
    expect open("films/file").header.revision == 1
  }
}

// The fixed-width, little-endian fields that every part of the file is made of.
import cursor { Cursor }

// The file doesn't hold what this program wrote there.
pub data Damaged { problem: Text }

pub fn damaged(problem: Str) -> Damaged { Damaged { problem } }

pub const int_size = 8

pub fn put_int(edit out: List<u8>, number: Int) { out.put_le64(u64.wrap(number)) }

pub fn read_int(edit input: Cursor) -> Int { Int.wrap(input.le64()) }

// Page 0 stands for no page.
pub type PageNumber = Int where 1 <= it <= 0xffff_ffff

// A page's checksum is kept by whatever points to it, and not in the page. So a page that's whole,
// but stale or in the wrong place, is caught too.
pub data PageRef { number: PageNumber, checksum: u32 }

pub const page_ref_size = 8

pub fn put_page_ref(edit out: List<u8>, page: PageRef?) {
  out.put_le32(u32(page?.number else 0))
  out.put_le32(page?.checksum else 0)
}

pub fn read_page_ref(edit input: Cursor) -> PageRef? {
  (number, checksum) = (input.le32(), input.le32())
  PageRef { number: try PageNumber.of(number), checksum }
}

test "fields read back" (number: Int, page: PageRef?) {
  var out = List<u8>()
  put_int(edit out, number)
  put_page_ref(edit out, page)
  expect out.size == int_size + page_ref_size

  var input = cursor.new(out)
  expect read_int(edit input) == number
  expect read_page_ref(edit input) == page
}

// The fixed-width, little-endian fields that every part of the file is made of.
import cursor { Cursor }

// The file doesn't hold what this program wrote there.
pub data Damaged { problem: Text }

pub fn damaged(problem: Str) -> Damaged { Damaged { problem } }

pub const int_size = 8

// Each part of the layout has a spec function that gives its bytes. Its writer claims to append
// those, and its reader claims to give back the value if they come next.
pub spec fn int_bytes(number: Int) -> List<u8> { u64.wrap(number).le_bytes() }

pub fn put_int(edit out: List<u8>, number: Int) {
  claim out == old out + int_bytes(number)

  out.put_le64(u64.wrap(number))
}

pub fn read_int(edit input: Cursor) -> Int {
  claim every number: Int {
    if (old input.rest).starts_with(int_bytes(number)) {
      succeeds and result == number and old input.rest == int_bytes(number) + input.rest
    }
  }

  Int.wrap(input.le64())
}

// Page 0 stands for no page.
pub type PageNumber = Int where 1 <= it <= 0xffff_ffff

// A page's checksum is kept by whatever points to it, and not in the page. So a page that's whole,
// but stale or in the wrong place, is caught too.
pub data PageRef { number: PageNumber, checksum: u32 }

pub const page_ref_size = 8

pub spec fn page_ref_bytes(page: PageRef?) -> List<u8> {
  u32(page?.number else 0).le_bytes() + (page?.checksum else 0).le_bytes()
}

pub fn put_page_ref(edit out: List<u8>, page: PageRef?) {
  claim out == old out + page_ref_bytes(page)

  out.put_le32(u32(page?.number else 0))
  out.put_le32(page?.checksum else 0)
}

pub fn read_page_ref(edit input: Cursor) -> PageRef? {
  claim every page: PageRef? {
    if (old input.rest).starts_with(page_ref_bytes(page)) {
      succeeds and result == page and old input.rest == page_ref_bytes(page) + input.rest
    }
  }

  (number, checksum) = (input.le32(), input.le32())
  PageRef { number: try PageNumber.of(number), checksum }
}

test "fields read back" (number: Int, page: PageRef?) {
  var out = List<u8>()
  put_int(edit out, number)
  put_page_ref(edit out, page)
  expect out.size == int_size + page_ref_size

  var input = cursor.new(out)
  expect read_int(edit input) == number
  expect read_page_ref(edit input) == page
}

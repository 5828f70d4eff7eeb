// The header, which says which pages make up the current revision. Writing it commits a change.
import crc
import cursor
import ./fields {
  PageRef, int_bytes, page_ref_bytes, put_int, put_page_ref, read_int, read_page_ref,
}

// The last digit is the version of the file's layout.
pub const magic = "cuetree1"

// A header fits in one disk sector.
pub const header_size = 512
const checked_size = header_size - 4

pub type PageSize = Int where 512 <= it <= 4096
pub type PageCount = Int where 0 <= it <= 0xffff_ffff

// What the pager's user needs in order to find its data. The pager doesn't look inside.
pub type Root = List<u8> where it.size <= 256

pub data Header {
  page_size: PageSize,
  revision: Size = 0,  // the number of changes so far
  page_count: PageCount = 0,
  free_list: PageRef? = none,
  root: Root,
}

spec fn field_bytes(header: Header) -> List<u8> {
  int_bytes(header.page_size)
    + int_bytes(header.revision)
    + int_bytes(header.page_count)
    + page_ref_bytes(header.free_list)
    + int_bytes(header.root.size)
    + header.root
}

pub fn Header.encode(self) -> List<u8> {
  claim result.size == header_size and decode(result) == self

  var out = copy magic.bytes
  put_int(edit out, @page_size)
  put_int(edit out, @revision)
  put_int(edit out, @page_count)
  put_page_ref(edit out, @free_list)
  put_int(edit out, @root.size)
  out.extend(@root)
  out.grow_to(checked_size, 0)
  out.put_le32(crc.crc32(0, out))
  out
}

// Returns none if the bytes are torn or damaged.
pub fn decode(bytes: [u8]) -> Header? {
  checksum = try bytes.le32(checked_size)
  if checksum != crc.crc32(0, bytes[..checked_size]) { return none }
  read_fields(try bytes.strip_prefix(magic)) catch cursor.Error(_) { none }
}

fn read_fields(bytes: [u8]) -> Header? {
  claim every header: Header {
    if bytes.starts_with(field_bytes(header)) { succeeds and result == header }
  }

  var input = cursor.new(bytes)
  page_size = try PageSize.of(read_int(edit input))
  revision = try Size.of(read_int(edit input))
  page_count = try PageCount.of(read_int(edit input))
  free_list = read_page_ref(edit input)
  root_size = read_int(edit input)
  root = try Root.of(copy input.bytes(root_size))
  Header { page_size, revision, page_count, free_list, root }
}

test "a header reads back" (header: Header) {
  expect header.encode().size == header_size
  expect decode(header.encode()) == header
}

test "a header with a wrong byte is refused" {
  var bytes = Header { page_size: 4096, root: [1, 2, 3] }.encode()
  bytes[each(0..header_size)] ^= 1
  expect decode(bytes) is none
}

test "a header of another version is refused, though it's whole" {
  var bytes = copy Header { page_size: 4096, root: [] }.encode()[..checked_size]
  bytes[magic.size - 1] = '2'
  bytes.put_le32(crc.crc32(0, bytes))
  expect decode(bytes) is none
}

// If this has to change, so does the version in `magic`.
test "the layout is the one that existing files have" {
  free_list = PageRef { number: 3, checksum: 4 }
  bytes = Header { page_size: 4096, revision: 1, page_count: 2, free_list, root: [5] }.encode()
  expect bytes.starts_with("cuetree1")
  expect [8, 16, 24, 32, 40, 48].map(at => bytes.load_le64(at)) == [4096, 1, 2, (4 << 32) + 3, 1, 5]
}

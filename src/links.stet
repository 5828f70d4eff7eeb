// A page in a chain, for data that may not fit in one page.
import cursor
import ./fields { PageRef, damaged, int_size, page_ref_size }
import ./header { PageSize }

pub data Link { next: PageRef?, payload: List<u8> }

pub fn capacity(page_size: PageSize) -> Int { page_size - page_ref_size - int_size }

pub spec fn link_bytes(next: PageRef?, payload: [u8]) -> List<u8> {
  fields.page_ref_bytes(next) + fields.int_bytes(payload.size) + payload
}

pub fn encode(next: PageRef?, payload: [u8]) -> List<u8> {
  claim result == link_bytes(next, payload)

  var out = List<u8>()
  fields.put_page_ref(edit out, next)
  fields.put_int(edit out, payload.size)
  out.extend(payload)
  out
}

pub fn decode(page: [u8]) -> Link {
  claim every link: Link {
    if page.starts_with(link_bytes(link.next, link.payload)) { succeeds and result == link }
  }

  read_link(page) catch cursor.Error(_) { fail damaged("a chain's page is malformed") }
}

fn read_link(page: [u8]) -> Link {
  var input = cursor.new(page)
  next = fields.read_page_ref(edit input)
  size = fields.read_int(edit input)
  Link { next, payload: input.bytes(size) }
}

test "a link reads back from a padded page" (link: Link) {
  expect decode(encode(link.next, link.payload) + [0, 0]) == link
}

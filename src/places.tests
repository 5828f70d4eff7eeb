// Places in the file, for the tests that damage it or put it inside another. They're written out,
// and not taken from the pager, since existing files fix them.

pub const primary_header = 0
pub const mirror_header = 4096
pub const first_page = 8192

// Each copy of the header is at the start of a block of its own.
pub const header_size = 512
pub const block_size = 4096

pub const headers: List<Int> = [primary_header, mirror_header]

// Where a header has its revision. Changing that byte breaks the copy's checksum.
pub const revision_byte = 20

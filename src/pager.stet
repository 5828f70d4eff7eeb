// A file of pages that changes all at once or not at all.
//
// A change never overwrites a page of the current revision. It writes new pages, syncs them, and
// then writes a header that points to them. So there's no log to replay, and nothing that recovery
// could apply twice.
//
// The header is kept twice. The primary copy is written and synced first, and then the mirror, so
// one is whole whenever the other is torn, and either is enough to find an acknowledged change.
import crc
import io
import ./fields { PageNumber, PageRef, damaged }
import ./header { Header, PageCount, PageSize, Root, header_size }

// Each copy has a disk block to itself.
table HeaderCopy | offset: Int {
  primary        | 0
  mirror         | 4096
}

const first_page_offset = 8192

// The header was being written when the disk failed, so the change may or may not have been saved.
pub data InDoubt { cause: io.Error }

// One revision of the file, which stays as it is until this is dropped.
pub type Snapshot { file: io.File, pub readonly header: Header }

// A change in progress. Dropping it without a commit leaves the revision as it was.
pub type Transaction { pub readonly base: Snapshot, page_count: PageCount, pages_written: Int = 0 }

// Fails if something already has that name.
pub fn create(path: Path, page_size: PageSize, root: Root) {
  encoded = Header { page_size, root }.encode()
  var contents = List.filled(first_page_offset, u8(0))
  for place in HeaderCopy.all {
    contents[place.offset..place.offset + header_size].copy_from(encoded)
  }

  io.save_new(path, contents)
}

// Waits for any change in progress, and keeps out later ones.
pub fn open(path: Path) -> Snapshot {
  file = io.open(path)
  file.lock(shared: true)
  (primary, mirror) = read_headers(file)
  current = newer(primary, mirror) else fail no_header()

  // A change was cut short. Don't show it while a power cut could still take it back.
  if primary != mirror { file.sync() }
  Snapshot { file, header: current }
}

// Waits for the file's other users, and tidies up after any change that was cut short.
pub fn begin(path: Path) -> Transaction {
  file = io.open_to_write(path, create: false)
  file.lock()
  (primary, mirror) = read_headers(file)
  current = newer(primary, mirror) else fail no_header()
  size = page_offset(current.page_size, current.page_count + 1)
  if file.size() < size { fail damaged("its end is missing") }

  // Whoever made the file may have been killed before its name was synced.
  if current.revision == 0 { io.sync_parent(path) }

  // What was just read may only be in the system's cache, even after a later sync, if an earlier
  // one failed. The primary has to be on the disk before the last revision's pages are reused,
  // which it is if anyone got as far as the mirror. The mirror has to be there before the primary
  // is next written, and the sync of this change's pages sees to that.
  if primary != current or (mirror is not none and mirror != current) {
    write_header(file, :primary, current)
    file.sync()
  }

  write_header(file, :mirror, current)
  if file.size() > size { file.resize(size) }
  Transaction { page_count: current.page_count, base: Snapshot { file, header: current } }
}

fn no_header() -> fields.Damaged {
  damaged("it isn't a cue index, or both its headers are lost")
}

fn read_headers(file: io.File) -> (Header?, Header?) {
  (read_header(file, :primary), read_header(file, :mirror))
}

fn read_header(file: io.File, place: HeaderCopy) -> Header? {
  header.decode(try file.read_exact(place.offset, header_size))
}

fn write_header(file: io.File, place: HeaderCopy, contents: Header) {
  file.write_at(place.offset, contents.encode())
}

fn newer(primary: Header?, mirror: Header?) -> Header? {
  (some(first), some(second)) = (primary, mirror) else return primary else mirror
  if second.revision > first.revision { second } else { first }
}

fn page_offset(page_size: PageSize, number: Int) -> Int {
  first_page_offset + (number - 1) * page_size
}

// Returns the whole page, with the zeros that pad it.
pub fn Snapshot.read(self, page: PageRef) -> List<u8> {
  bytes = @file.read_exact(page_offset(@header.page_size, page.number), @header.page_size)
    else fail damaged("page {page.number} is missing")
  if crc.crc32(0, bytes) != page.checksum { fail damaged("page {page.number} has a bad checksum") }
  bytes
}

pub fn Transaction.page_size(self) -> PageSize { @base.header.page_size }

// Writes a new page, which can be read back through `base` at once.
pub fn Transaction.write(edit self, take contents: List<u8>) -> PageRef {
  number = @allocate()
  @write_to(number, contents)
}

fn Transaction.write_to(edit self, number: PageNumber, take contents: List<u8>) -> PageRef {
  require contents.size <= @page_size()

  contents.grow_to(@page_size(), 0)
  @base.file.write_at(page_offset(@page_size(), number), contents)
  @pages_written += 1
  PageRef { number, checksum: crc.crc32(0, contents) }
}

fn Transaction.allocate(edit self) -> PageNumber {
  number = PageNumber.of(@page_count + 1) else fail @base.file.error(:too_large)
  @page_count = number
  number
}

pub data Receipt { revision: Size, pages_written: Int }

// Makes `root` the next revision. Once this returns, the change survives a power cut.
pub fn Transaction.commit(take self, root: Root) -> Receipt {
  next = Header {
    ..@base.header,
    revision: @base.header.revision + 1,
    page_count: @page_count,
    root,
  }

  @base.file.sync()
  publish(@base.file, next) catch cause { fail InDoubt { cause } }
  Receipt { revision: next.revision, pages_written: @pages_written }
}

fn publish(file: io.File, next: Header) {
  write_header(file, :primary, next)
  file.sync()
  write_header(file, :mirror, next)
  file.sync()
}

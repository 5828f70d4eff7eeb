// A file of pages that changes all at once or not at all.
//
// A change never overwrites a page of the current revision. It writes new pages, syncs them, and
// then writes a header that points to them. So there's no log to replay, and nothing that recovery
// could apply twice.
//
// The header is kept twice. The primary copy is written and synced first, and then the mirror, so
// one is whole whenever the other is torn, and either is enough to find an acknowledged change.
// recovery.stet says what's done about a file that a change left unfinished.
part recovery

import crc
import file_details
import io
import ./fields { PageNumber, PageRef, damaged }
import ./header { Header, PageCount, PageSize, Root, header_size }
import ./links
import ./model { Pages }

// Each copy has a disk block to itself.
table HeaderCopy | offset: Int {
  primary        | 0
  mirror         | 4096
}

const first_page_offset = 8192

// The header was being written when the disk failed, so the change may or may not have been saved.
pub data InDoubt { cause: io.Error }

// One revision of the file, which stays as it is until this is dropped.
pub type Snapshot { file: io.File, pub readonly header: Header, damaged_copy: HeaderCopy? }

pub fn Snapshot.has_damaged_header(self) -> Bool { @damaged_copy is not none }

// A change in progress. Dropping it without a commit leaves the revision as it was.
pub type Transaction {
  pub readonly base: Snapshot,
  page_count: PageCount,
  unread_free_list: PageRef?,
  reusable: List<PageNumber> = [],  // free in the base revision, and not yet written
  released: List<PageNumber> = [],  // free only once this change is committed
  pages_written: Int = 0,
  may_have_tail: Bool = true,  // until `cut_tail` has run
}
  // No page is written while the tail is still to be cut.
  claim if @may_have_tail { @pages_written == 0 }

  // A change starts out able to write just the pages that are free in its base, and no step adds to
  // those. So a page that it releases stays as it is until the commit.
  claim every method {
    @base.header == old @base.header and every pages: Pages, number: PageNumber {
      if pages.agree() {
        @times_writable(pages, number) <= (old self).times_writable(pages, number)
      }
    }
  }

// How many times the change could still be given this page to write.
pub spec fn Transaction.times_writable(self, pages: Pages, number: PageNumber) -> Int {
  @reusable.count_of(number)
    + pages.free_from(@unread_free_list).count_of(number)
    + Int(number > @page_count)
}

// How many times the next revision would list this page as spare, if it were committed now.
pub spec fn Transaction.times_spare(self, pages: Pages, number: PageNumber) -> Int {
  opaque
  @times_writable(pages, number)
    + @released.count_of(number)
    + pages.chain_from(@unread_free_list).count_of(number)
}

spec fn Transaction.may_write(self, number: PageNumber) -> Bool {
  every pages: Pages {
    if pages.agree() { @times_writable(pages, number) > 0 }
  }
}

// Whether the change has used up these pages since it was as `before`, and no others.
pub spec fn Transaction.has_taken(self, before: Transaction, taken: [PageNumber]) -> Bool {
  every pages: Pages, number: PageNumber {
    if pages.agree() {
      uses = taken.count_of(number)
      @times_writable(pages, number) + uses == before.times_writable(pages, number)
        and @times_spare(pages, number) + uses == before.times_spare(pages, number)
    }
  }
}

// Fails if something already has that name.
pub fn create(path: Path, page_size: PageSize, root: Root) {
  encoded = Header { page_size, root }.encode()
  var contents = List.filled(first_page_offset, u8(0))
  for place in HeaderCopy.all {
    contents[place.offset..place.offset + header_size].copy_from(encoded)
  }

  io.save_new(path, contents)
}

// Reading a pipe, or a device such as a terminal, could wait forever.
fn as_regular(take file: io.File) -> io.File {
  match file.stat().kind {
    :file => file
    :folder => fail file.error(:is_folder)
    else => fail file.error(:not_file)
  }
}

fn open_to_change(path: Path) -> io.File { as_regular(io.open_to_write(path, create: false)) }

fn open_if_writable(path: Path) -> io.File? {
  open_to_change(path) catch io.Error { reason: :denied | :read_only, .. } { none }
}

// Waits for the file's other users, and keeps them out.
pub fn begin(path: Path) -> Transaction {
  claim if succeeds { is_latest(result.base.header) }

  // Even a refusal tells its caller what's been saved, so nothing is left unsynced.
  claim if succeeds {
    after io.File.write_at(_, _, _) returned _ { io.File.sync returned _ }
  }

  claim every pages: Pages, number: PageNumber {
    if succeeds {
      result.times_writable(pages, number) == pages.times_free(result.base.header, number)
        and result.times_spare(pages, number) == pages.times_spare(result.base.header, number)
    }
  }

  base = recover(open_to_change(path))

  // Whoever made the file may have been killed before its name was synced.
  if base.header.revision == 0 { io.sync_parent(through_links(path)) }
  Transaction { page_count: base.header.page_count, unread_free_list: base.header.free_list, base }
}

// Some links can be opened but not resolved, such as those in /proc.
fn through_links(path: Path) -> Path {
  file_details.resolve_link(path) catch io.Error { reason: :denied, .. } { path }
}

fn write_header(file: io.File, place: HeaderCopy, contents: Header) {
  claim before io.File.write_at(_, at, bytes) { at + bytes.size <= first_page_offset }

  file.write_at(place.offset, contents.encode())
}

fn page_offset(page_size: PageSize, number: Int) -> Int {
  first_page_offset + (number - 1) * page_size
}

fn size_needed(revision: Header) -> Int { page_offset(revision.page_size, revision.page_count + 1) }

spec fn end_of_pages(contents: Header) -> Int {
  first_page_offset + contents.page_count * contents.page_size
}

// Returns the whole page, with the zeros that pad it.
pub fn Snapshot.read(self, page: PageRef) -> List<u8> {
  bytes = @file.read_exact(page_offset(@header.page_size, page.number), @header.page_size)
    else fail damaged("page {page.number} is missing")
  if crc.crc32(0, bytes) != page.checksum { fail damaged("page {page.number} has a bad checksum") }
  bytes
}

// The free list is a chain of pages that hold page numbers.
pub data FreeListPage { free: List<PageNumber>, next: PageRef? }

const page_number_size = 4

pub fn Snapshot.read_free_list(self, page: PageRef) -> FreeListPage {
  link = links.decode(@read(page))
  var free = List<PageNumber>()
  for at in 0..link.payload.size by page_number_size {
    some(number) = link.payload.le32(at) else fail damaged("the free list is malformed")
    if not (1 <= number <= @header.page_count) { fail damaged("a free page isn't in the file") }
    free.push(number)
  }

  FreeListPage { free, next: link.next }
}

pub fn Transaction.page_size(self) -> PageSize { @base.header.page_size }

// Writes a new page, which can be read back through `base` at once.
pub fn Transaction.write(edit self, take contents: List<u8>) -> PageRef {
  claim before Transaction.write_to(_, number, _) { (old self).may_write(number) }
  claim Transaction.write_to.calls.size <= 1
  claim if succeeds {
    any Transaction.write_to(_, _, bytes) returned page { page == result and bytes == old contents }
  }

  claim if succeeds {
    @has_taken(old self, [result.number]) and (old contents).size <= @page_size()
  }

  number = @allocate()
  @write_to(number, contents)
}

fn Transaction.write_to(edit self, number: PageNumber, take contents: List<u8>) -> PageRef {
  require contents.size <= @page_size()

  // The write covers just this page, and so never a header or a neighbor.
  claim before io.File.write_at(_, at, bytes) {
    size = (old self).base.header.page_size
    at == first_page_offset + (number - 1) * size and bytes.size == size
  }

  claim if succeeds { result.number == number }

  @cut_tail()
  contents.grow_to(@page_size(), 0)
  @base.file.write_at(page_offset(@page_size(), number), contents)
  @pages_written += 1
  PageRef { number, checksum: crc.crc32(0, contents) }
}

// Says that the next revision doesn't use this page. It can still be read until the commit.
pub fn Transaction.release(edit self, page: PageRef) { @released.push(page.number) }

fn Transaction.allocate(edit self) -> PageNumber {
  claim if succeeds { @has_taken(old self, [result]) }

  while @reusable.is_empty() {
    invariant @has_taken(old self, [])

    page = @unread_free_list else break
    FreeListPage { free, next } = @base.read_free_list(page)
    (@reusable, @unread_free_list) = (free, next)
    @release(page)
  }

  if @reusable.pop() is some(number) { return number }
  number = PageNumber.of(@page_count + 1) else fail @base.file.error(:too_large)
  @page_count = number
  number
}

// Puts the pages that are left over in front of the part of the free list that wasn't read.
fn Transaction.write_free_list(edit self) -> PageRef? {
  claim before Transaction.write_to(_, number, _) { (old self).may_write(number) }

  // No page is dropped from the list or put in it twice.
  claim every pages: Pages, number: PageNumber {
    if succeeds and pages.agree() {
      pages.free_from(result).count_of(number)
          + pages.chain_from(result).count_of(number)
          + Int(number > @page_count)
        == (old self).times_spare(pages, number)
    }
  }

  per_page = links.capacity(@page_size()) / page_number_size

  // Taking a page for the list changes what it has to hold, so take them all first.
  var holders = List<PageNumber>()
  while holders.size * per_page < @reusable.size + @released.size {
    invariant @has_taken(old self, holders)

    holders.push(@allocate())
  }

  // Only the first page is partly full, and the next change rewrites that one.
  var free = @reusable + @released, head = @unread_free_list
  for done, holder in holders {
    invariant free.size <= (holders.size - done) * per_page
    invariant every pages: Pages, number: PageNumber {
      if pages.agree() {
        (free + holders[done..] + pages.free_from(head) + pages.chain_from(head)).count_of(number)
            + Int(number > @page_count)
          == (old self).times_spare(pages, number)
      }
    }

    head = @write_free_part(holder, head, free.split_off(max(free.size - per_page, 0)))
  }

  head
}

fn Transaction.write_free_part(
  edit self,
  holder: PageNumber,
  next: PageRef?,
  part: [PageNumber],
) -> PageRef {
  claim if succeeds { result.number == holder }

  var payload = List<u8>()
  for number in part { payload.put_le32(u32(number)) }
  @write_to(holder, links.encode(next, payload))
}

pub data Receipt { revision: Size, pages_written: Int }

// Makes `root` the next revision. Once this returns, the change survives a power cut.
pub fn Transaction.commit(take self, root: Root) -> Receipt {
  // No header points to a page that isn't on the disk, and no receipt to a header that isn't.
  claim before publish(_, _) {
    io.File.sync returned _
      and after io.File.write_at(_, _, _) returned _ { io.File.sync returned _ }
  }

  claim before Transaction.write_to(_, number, _) { (old self).may_write(number) }
  claim before publish(_, next) {
    next.revision == (old self).base.header.revision + 1
      and next.page_size == (old self).page_size()
  }

  claim before publish(_, next) {
    next.root == root and every pages: Pages, number: PageNumber {
      if pages.agree() {
        pages.times_spare(next, number) == (old self).times_spare(pages, number)
      }
    }
  }

  claim before write_header(_, place, written) {
    if written.revision <= (old self).base.header.revision {
      place == :mirror and (old self).base.damaged_copy == :mirror
    }
  }

  claim if succeeds { publish returned _ }
  claim if succeeds { result.revision == (old self).base.header.revision + 1 }
  claim if fails and publish called { fails InDoubt }

  @cut_tail()
  free_list = @write_free_list()
  next = Header {
    ..@base.header,
    revision: @base.header.revision + 1,
    page_count: @page_count,
    free_list,
    root,
  }

  @mend_mirror()
  @base.file.sync()
  publish(@base.file, next) catch cause { fail InDoubt { cause } }
  Receipt { revision: next.revision, pages_written: @pages_written }
}

fn publish(file: io.File, next: Header) {
  // One copy is on the disk before the other is touched.
  claim before write_header(_, _, _) { write_header.calls.size == io.File.sync.calls.size }
  claim if succeeds {
    write_header(_, :primary, next) returned _ and write_header(_, :mirror, next) returned _
  }

  claim if succeeds {
    after io.File.write_at(_, _, _) returned _ { io.File.sync returned _ }
  }

  write_header(file, :primary, next)
  file.sync()
  write_header(file, :mirror, next)
  file.sync()
}

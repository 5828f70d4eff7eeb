// Opening a file that a change may have left unfinished.
part of pager

// Waits for any change in progress, and keeps out later ones.
pub fn open(path: Path) -> Snapshot {
  claim before read_headers(file) { io.File.lock(file) returned _ }
  claim if succeeds {
    io.File.lock(result.file) returned _ and is_latest(result.header)
  }

  // A header that only one copy has is synced before it's shown, if the disk can sync.
  claim if succeeds {
    after read_headers(_) returned (primary, mirror) {
      primary == mirror
        or io.File.sync(result.file) returned _
        or io.File.sync(result.file) failed io.Error { reason: :invalid, .. }
    }
  }

  // A reader never writes to a disk that it hasn't seen to have a sync.
  claim before io.File.write_at(_, _, _) { io.File.sync returned _ }

  file = as_regular(io.open(path))
  file.lock(shared: true)
  (primary, mirror) = read_headers(file)
  current = newer(primary, mirror) else fail no_header()

  // A change may have been cut short. Don't show it while a power cut could still take it back.
  if primary != mirror and sync_if_possible(file) {
    // A sync won't save a header whose first sync failed, so a reader who may write finishes the
    // commit.
    if is_half_committed(primary, mirror) and open_if_writable(path) is some(writable) {
      _ = take file
      return recover(writable)
    }
  }

  Snapshot { file, header: current, damaged_copy: find_damaged_copy(primary, mirror) }
}

// Returns false if the disk has no sync. Nothing that a reader could do would make it safer.
fn sync_if_possible(file: io.File) -> Bool {
  file.sync() catch io.Error { reason: :invalid, .. } { return false }
  true
}

fn find_damaged_copy(primary: Header?, mirror: Header?) -> HeaderCopy? {
  if primary is none { :primary } else if mirror is none { :mirror } else { none }
}

fn is_half_committed(primary: Header?, mirror: Header?) -> Bool {
  primary is some(first) and mirror is some(second) and first.revision > second.revision
}

// Takes the file for itself, and finishes any commit that was cut short.
fn recover(take file: io.File) -> Snapshot {
  claim before read_headers(read) { io.File.lock(read, shared: false) returned _ }
  claim if succeeds {
    io.File.lock(result.file, shared: false) returned _ and is_latest(result.header)
  }

  claim if succeeds {
    io.File.sync(result.file) returned _
      and after io.File.write_at(_, _, _) returned _ { io.File.sync returned _ }
  }

  claim before write_header(_, _, written) { is_latest(written) }

  // A copy of the header is written over only if the other is whole.
  claim before write_header(_, place, _) {
    any read_headers(_) returned (primary, mirror) {
      match place {
        :primary => mirror is not none
        :mirror => primary is not none
      }
    }
  }

  // A commit relies on this, to keep the same rule.
  claim if succeeds and result.damaged_copy == :mirror {
    last read_headers returned (primary, _) and primary == result.header
  }

  // What's read may only be in the system's cache. If the primary were ever made to match the
  // mirror, two equal copies wouldn't show which of them is safe to write over.
  claim before write_header(_, place, written) {
    any read_headers(_) returned (_, mirror) { place == :mirror or mirror != written }
  }

  // A file whose end is missing isn't touched.
  claim before write_header(_, _, written) {
    any io.File.size(_) returned size { size >= end_of_pages(written) }
  }

  claim if succeeds {
    any io.File.size(_) returned size { size >= end_of_pages(result.header) }
  }

  file.lock()
  (primary, mirror) = read_headers(file)
  current = newer(primary, mirror) else fail no_header()
  fail_if_short(file, current)
  var damaged_copy = find_damaged_copy(primary, mirror)

  // A crash never leaves both a torn mirror and a tail. What's in the mirror's place may be someone
  // else's, so it's left for a commit to mend.
  is_suspect = mirror is none and has_tail(file, current)

  // What was just read may only be in the system's cache, even after a later sync, if an earlier
  // one failed. The primary has to be on the disk before the last revision's pages are reused,
  // which it is if anyone got as far as the mirror. The mirror has to be there before the primary
  // is next written, and before a caller is told of this revision. If the mirror is the only good
  // copy, neither is touched, and the next commit mends the primary.
  if primary == current and not is_suspect {
    if mirror is not none and mirror != current {
      write_header(file, :primary, current)
      file.sync()
    }

    write_header(file, :mirror, current)
    damaged_copy = none
  }

  file.sync()
  Snapshot { file, header: current, damaged_copy }
}

// Cuts off what an unfinished change left after the last page. Those bytes could also be someone
// else's, in a file that only looks like an index. So this waits until the change has its first
// thing to write, when it can no longer be refused.
fn Transaction.cut_tail(self) {
  // No page is ever cut off.
  claim before io.File.resize(_, size) {
    size == end_of_pages(@base.header)
      and @pages_written <= 0
      and any io.File.size(_) returned had { had >= size }
  }

  if @pages_written == 0 and has_tail(@base.file, @base.header) {
    @base.file.resize(size_needed(@base.header))
    @base.file.sync()
  }
}

fn has_tail(file: io.File, revision: Header) -> Bool { file.size() > size_needed(revision) }

fn fail_if_short(file: io.File, revision: Header) {
  if file.size() < size_needed(revision) { fail damaged("its end is missing") }
}

pub fn Snapshot.check_size(self) { fail_if_short(@file, @header) }

fn no_header() -> fields.Damaged {
  damaged("it isn't a cue index, or both its headers are lost")
}

fn read_headers(file: io.File) -> (Header?, Header?) {
  primary = read_header(file, HeaderCopy.primary.offset)

  // No page looks like a header. So this is another file, such as an archive, with an index one
  // block into it, whose primary would pass for a mirror.
  if primary is none and read_header(file, first_page_offset) is not none { fail no_header() }
  (primary, read_header(file, HeaderCopy.mirror.offset))
}

fn read_header(file: io.File, offset: Int) -> Header? {
  header.decode(try file.read_exact(offset, header_size))
}

fn newer(primary: Header?, mirror: Header?) -> Header? {
  claim result == primary or result == mirror
  claim every found in [primary, mirror] {
    if found is some(other) { result is some(chosen) and chosen.revision >= other.revision }
  }

  (some(first), some(second)) = (primary, mirror) else return primary else mirror
  if second.revision > first.revision { second } else { first }
}

spec fn is_latest(revision: Header) -> Bool {
  last read_headers returned (primary, mirror) and newer(primary, mirror) == revision
}

// Whether each copy of the header was whole when it was last read, or has been written again.
pub spec fn are_both_headers_whole() -> Bool {
  last read_headers returned (primary, mirror)
    and (primary is not none or write_header(_, :primary) returned _)
    and (mirror is not none or write_header(_, :mirror) returned _)
}

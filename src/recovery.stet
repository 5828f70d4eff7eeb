// The states that a file can be found in, and what's done about each.
//
// - With no whole copy of the header, or with one where page 1 belongs, it isn't an index. Every
//   command refuses it (`read_headers` and `examine`).
// - Otherwise its two copies of the header are in one of the states in the table below, which
//   `open` follows for a reader and `recover` for a change.
// - It may be shorter than its header says. Then it can be read, but not written (`fail_if_short`).
// - It may be longer, which is called having a tail. Readers ignore that, and a change cuts it off
//   once it can no longer be refused (`cut_tail`).
part of pager

// What was just read may only be in the system's cache. If a sync of it has failed, no later sync
// will save it, and so even a copy that looks right is written again.
table State       | before_reading: Precaution | before_changing: Rewrite {
  // This is the usual state. The primary is on the disk, or nobody would have got as far as the
  // mirror. The mirror has to be there too before the primary is next written over, and before a
  // caller is told of this revision.
  matching        | :nothing                   | :mirror

  // A commit stopped between the two copies. Its primary has to be on the disk before the last
  // revision's pages are reused.
  half_committed  | :finish_commit             | :both

  // The mirror is the only good copy, so it isn't touched. The next commit mends the primary.
  primary_damaged | :sync                      | :neither

  // If there's a tail too, the mirror waits for the commit. `mend_mirror` says why.
  mirror_damaged  | :sync                      | :mirror_unless_tail

  // The primary is older than the mirror. No crash leaves that, and it's treated like damage.
  primary_stale   | :sync                      | :neither

  // The copies differ but have the same revision. No crash leaves that, and the primary wins.
  conflicting     | :sync                      | :both
}

// What a reader does so as not to show a change that a power cut could still take back. One who may
// not write the file syncs it in place of finishing a commit, and with no sync neither is done.
type Precaution = nothing | sync | finish_commit

// The copies of the header that a change writes again as it begins. It then syncs in any case.
type Rewrite = neither | mirror | mirror_unless_tail | both

fn State.damaged_copy(self) -> HeaderCopy? {
  if self is :primary_damaged { :primary } else if self is :mirror_damaged { :mirror } else { none }
}

// ## Finding the state

// A copy is none if it's torn or damaged.
data Copies { primary: Header?, mirror: Header? }

data Finding { current: Header, state: State }

fn examine(file: io.File) -> Finding { read_headers(file).finding() else fail no_header() }

fn Copies.finding(self) -> Finding? {
  claim if result is some(found) { found.current == @primary or found.current == @mirror }
  claim every each in [@primary, @mirror] {
    if each is some(whole) {
      result is some(found) and found.current.revision >= whole.revision
    }
  }

  (current, state): (Header, State) = match (@primary, @mirror) {
    (none, none) => return none
    (none, some(mirror)) => (mirror, :primary_damaged)
    (some(primary), none) => (primary, :mirror_damaged)
    (some(primary), some(mirror)) => if primary == mirror {
      (primary, :matching)
    } else if primary.revision > mirror.revision {
      (primary, :half_committed)
    } else if primary.revision < mirror.revision {
      (mirror, :primary_stale)
    } else {
      (primary, :conflicting)
    }
  }

  Finding { current, state }
}

fn read_headers(file: io.File) -> Copies {
  primary = read_header(file, HeaderCopy.primary.offset)

  // No page looks like a header. So this is another file, such as an archive, with an index one
  // block into it, whose primary would pass for a mirror.
  if primary is none and read_header(file, first_page_offset) is not none { fail no_header() }
  Copies { primary, mirror: read_header(file, HeaderCopy.mirror.offset) }
}

fn read_header(file: io.File, offset: Int) -> Header? {
  header.decode(try file.read_exact(offset, header_size))
}

fn no_header() -> fields.Damaged {
  damaged("it isn't a cue index, or both its headers are lost")
}

fn has_tail(file: io.File, revision: Header) -> Bool { file.size() > size_needed(revision) }

fn fail_if_short(file: io.File, revision: Header) {
  if file.size() < size_needed(revision) { fail damaged("its end is missing") }
}

pub fn Snapshot.check_size(self) { fail_if_short(@file, @header) }

// ## As the file is opened

// Waits for any change in progress, and keeps out later ones.
pub fn open(path: Path) -> Snapshot {
  claim before read_headers(file) { io.File.lock(file) returned _ }
  claim if succeeds {
    io.File.lock(result.file) returned _ and is_latest(result.header)
  }

  // A header that only one copy has is synced before it's shown, if the disk can sync.
  claim if succeeds {
    after read_headers(_) returned copies {
      copies.primary == copies.mirror
        or io.File.sync(result.file) returned _
        or io.File.sync(result.file) failed io.Error { reason: :invalid, .. }
    }
  }

  // A reader never writes to a disk that it hasn't seen to have a sync.
  claim before io.File.write_at(_, _, _) { io.File.sync returned _ }

  file = as_regular(io.open(path))
  file.lock(shared: true)
  Finding { current, state } = examine(file)
  match state.before_reading {
    :nothing => {}
    :sync => _ = sync_if_possible(file)
    :finish_commit => if sync_if_possible(file) and open_if_writable(path) is some(writable) {
      _ = take file
      return recover(writable)
    }
  }

  Snapshot { file, header: current, damaged_copy: state.damaged_copy() }
}

// Returns false if the disk has no sync. Nothing that a reader could do would make it safer.
fn sync_if_possible(file: io.File) -> Bool {
  file.sync() catch io.Error { reason: :invalid, .. } { return false }
  true
}

// Takes the file for itself, and finishes any commit that was cut short.
fn recover(take file: io.File) -> Snapshot {
  claim before read_headers(read) { io.File.lock(read, shared: false) returned _ }
  claim if succeeds {
    io.File.lock(result.file, shared: false) returned _ and is_latest(result.header)
  }

  claim if succeeds {
    io.File.sync(result.file) returned _
      and after io.File.write_at(_, _, _) returned _ { io.File.sync returned _ }
  }

  claim before write_header(_, _, written) { is_latest(written) }

  // A copy of the header is written over only if the other is whole.
  claim before write_header(_, place, _) {
    any read_headers(_) returned copies {
      match place {
        :primary => copies.mirror is not none
        :mirror => copies.primary is not none
      }
    }
  }

  // `mend_mirror` relies on this, to keep the same rule.
  claim if succeeds and result.damaged_copy == :mirror {
    last read_headers returned copies and copies.primary == result.header
  }

  // What's read may only be in the system's cache. If the primary were ever made to match the
  // mirror, two equal copies wouldn't show which of them is safe to write over.
  claim before write_header(_, place, written) {
    any read_headers(_) returned copies { place == :mirror or copies.mirror != written }
  }

  // A file whose end is missing isn't touched.
  claim before write_header(_, _, written) {
    any io.File.size(_) returned size { size >= end_of_pages(written) }
  }

  claim if succeeds {
    any io.File.size(_) returned size { size >= end_of_pages(result.header) }
  }

  file.lock()
  Finding { current, state } = examine(file)
  fail_if_short(file, current)
  var damaged_copy = state.damaged_copy()
  match state.before_changing {
    :neither => {}
    :mirror_unless_tail if has_tail(file, current) => {}
    :mirror | :mirror_unless_tail => {
      write_header(file, :mirror, current)
      damaged_copy = none
    }
    :both => {
      write_header(file, :primary, current)
      file.sync()
      write_header(file, :mirror, current)
    }
  }

  file.sync()
  Snapshot { file, header: current, damaged_copy }
}

// ## Once the change can no longer be refused
//
// A tail is usually what an unfinished change left. But it could be someone else's, in a file that
// only looks like an index, and a change that's refused mustn't harm such a file.

// Cuts off the tail, just once. It's called before any page is written, since a new page may go
// where the tail is, and before a commit, since a change may have no page to write.
fn Transaction.cut_tail(edit self) {
  // No page is ever cut off.
  claim before io.File.resize(_, size) {
    size == end_of_pages((old self).base.header)
      and (old self).pages_written <= 0
      and any io.File.size(_) returned had { had >= size }
  }

  if not @may_have_tail { return }
  if has_tail(@base.file, @base.header) {
    @base.file.resize(size_needed(@base.header))
    @base.file.sync()
  }

  @may_have_tail = false
}

// Mends a damaged mirror that `recover` left because of a tail. A power cut can leave an index like
// that, but so can a file that begins with one header and has someone else's bytes in the mirror's
// place. So this waits for as long as it can: until the commit is about to write over the primary,
// which mustn't be the only copy then. The commit's first sync saves it along with the pages.
fn Transaction.mend_mirror(self) {
  if @base.damaged_copy == :mirror { write_header(@base.file, :mirror, @base.header) }
}

// ## The terms that the claims use

spec fn is_latest(revision: Header) -> Bool {
  last read_headers returned copies and copies.finding()?.current == revision
}

// Whether each copy of the header was whole when it was last read, or has been written again.
pub spec fn are_both_headers_whole() -> Bool {
  last read_headers returned copies
    and (copies.primary is not none or write_header(_, :primary) returned _)
    and (copies.mirror is not none or write_header(_, :mirror) returned _)
}

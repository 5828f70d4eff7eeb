// The helpers that save and load a word are in pager.tests.
import file_details
import system { FakeDisk }
import tasks
import ./fields { Damaged }
import ./places

with Fs, Disk, FileInfo, FileControl = FakeDisk.new()

fn make_read_only() { file_details.chmod("file", 0o444) }

test "either copy of the header is enough, and the next change mends the other" {
  start_with("one")
  flip_bit(each(HeaderCopy.all).offset + places.revision_byte)
  expect load() == "one"

  save("two")
  flip_bit(each(HeaderCopy.all).offset + 30)
  expect load() == "two"
}

test "a stale copy of the header doesn't lose a change" {
  start_with("one")
  stale = copy io.read("file")[..header_size]
  save("two")
  at = each(HeaderCopy.all).offset
  Fs.files["file"][at..at + header_size].copy_from(stale)
  expect load() == "two"
  expect begin("file").base.header.revision == 2
}

test "if the copies have the same revision but differ, the primary is used" {
  start_with("one")
  other = Header { ..open("file").header, root: [] }
  write_header(open_to_change("file"), :mirror, other)
  expect load() == "one"

  _ = begin("file")
  flip_bit(HeaderCopy.primary.offset + places.revision_byte)
  expect load() == "one"
}

test "someone else's file is left alone" {
  io.save("file", "precious")
  expect begin("file") fails Damaged { .. }
  expect io.read("file") == "precious".bytes
}

test "a power cut leaves the last acknowledged word or the one after it" {
  start_with("0")
  Disk.garbles_torn_writes = true
  Disk.power_loss_after = each(0..30)
  var acknowledged = 0
  for next in 1..=3 {
    save("{next}") catch _ { break }
    acknowledged = next
  }

  Disk.restart(each(0..10))
  expect ["{acknowledged}", "{acknowledged + 1}"].has(load())
}

test "a change that builds on a failed sync loses nothing in a power cut" {
  start_with("0")
  save("1")
  Disk.syncs_before_failure = each(0..4)
  expect save("2") fails _
  Disk.syncs_before_failure = none

  Disk.garbles_torn_writes = true
  Disk.power_loss_after = each(0..13)
  var possible: List<Text> = ["3"]
  save("3") catch _ { possible = ["1", "2", "3"] }
  Disk.restart(each(0..10))
  expect possible.has(load())
}

// Leaves the file as a change does if it's killed just after it writes the primary header.
fn save_until_primary(word: Str) {
  var change = begin("file")
  root = write_word(edit change, word)
  free_list = change.write_free_list()
  change.base.file.sync()
  Header { page_size, revision, .. } = change.base.header
  next = Header {
    page_size,
    revision: revision + 1,
    page_count: change.page_count,
    free_list,
    root,
  }

  write_header(change.base.file, :primary, next)
}

test "once a killed change has been shown, a power cut doesn't take it back" {
  start_with("one")
  save_until_primary("two")
  if each(false, true) { make_read_only() }
  expect load() == "two"
  Disk.restart(each(0..10))
  expect load() == "two"
}

test "once a change whose sync failed has been shown, a power cut doesn't take it back" {
  start_with("one")
  Disk.syncs_before_failure = each(0..4)
  expect save("two") fails _
  Disk.syncs_before_failure = none
  shown = load()
  Disk.restart(each(0..10))
  expect load() == shown
}

test "once a killed change has been shown, either copy of the header is enough to keep it" {
  start_with("one")
  save_until_primary("two")
  expect load() == "two"
  Disk.restart(each(0..10))
  flip_bit(each(HeaderCopy.all).offset + places.revision_byte)
  expect load() == "two"
}

// Such a disk is often read-only, as a DVD or a squashfs image is.
test "a disk that has no sync can be read, even if the copies of the header differ" {
  start_with("one")
  match each(0..3) {
    0 => save_until_primary("two")
    place => {
      save("two")
      flip_bit(HeaderCopy.all[place - 1].offset + places.revision_byte)
    }
  }

  make_read_only()
  Disk.sync_yielding.answer_next(:failed(:invalid))
  expect load() == "two"
}

test "a killed change is shown on a disk that has no sync, even if it may be written" {
  start_with("one")
  save_until_primary("two")
  Disk.sync_yielding.answer_next(:failed(:invalid))
  expect load() == "two"
}

test "a reader whose sync fails shows nothing" {
  start_with("one")
  save_until_primary("two")
  make_read_only()
  Disk.sync_yielding.answer_next(:failed(each(:other, :full, :read_only)))
  expect load() fails io.Error { .. }
}

test "readers who find a killed change at the same time all show it" {
  start_with("one")
  save_until_primary("two")
  expect simulate(only: [], () => tasks.map_index(3, _ => load())) == ["two", "two", "two"]
}

test "a file whose end is missing is never changed" {
  start_with("one")
  save("two")
  save("three")
  size = io.read("file").size - each(1, 4096)
  Fs.files["file"].truncate(size)
  before = io.read("file")
  expect begin("file") fails Damaged { problem: "its end is missing" }
  expect io.read("file") == before
}

test "a kill and a power cut after a torn primary don't cost the other copy too" {
  start_with("one")
  flip_bit(HeaderCopy.primary.offset + places.revision_byte)
  Disk.snapshot_at = each(0..4)
  save("two")

  with Fs, Disk, FileInfo, FileControl = Disk.at_snapshot() {
    Disk.garbles_torn_writes = true
    Disk.power_loss_after = each(0..4)
    expect save("three") fails _
    Disk.restart(each(0..40))
    expect ["one", "two", "three"].has(load())
  }
}

test "a power cut leaves a whole header, even if the mirror was damaged and there was a tail" {
  start_with("one")
  flip_bit(HeaderCopy.mirror.offset + places.revision_byte)
  Fs.files["file"].extend("left over")
  io.sync("file")
  Disk.garbles_torn_writes = true
  Disk.power_loss_after = each(0..12)
  var possible: List<Text> = ["two"]
  save("two") catch _ { possible = ["one", "two"] }
  Disk.restart(each(0..20))
  expect possible.has(load())
}

// ## Any run of faults

// A disk on which nothing is running, and the last revision that a caller was told is saved.
type Aftermath { disk: FakeDisk, promised: Int }

type Command = change | refused_change | query

// Returns the revision that the command promises, if there is one. Each word is its revision.
fn Command.run(self) -> Int? {
  match self {
    :change => {
      var change = begin("file")
      root = write_word(edit change, "{change.base.header.revision + 1}")
      change.commit(root).revision
    }
    // Its caller learns the revision, and takes it that there's no need to retry.
    :refused_change => begin("file").base.header.revision
    :query => {
      _ = load()
      none
    }
  }
}

type Fault = kill | failed_sync | failed_write

// Runs a command on a copy of the disk, with a fault after `count` operations. Also returns whether
// the command got as far as that.
fn Aftermath.after_command(self, command: Command, fault: Fault, count: Int) -> (Aftermath, Bool) {
  with Fs, Disk, FileInfo, FileControl = @disk.at_snapshot() {
    match fault {
      :kill => Disk.snapshot_at = count
      :failed_sync => Disk.syncs_before_failure = count
      :failed_write => Disk.failing_changes = [count]
    }

    var has_failed = false
    promise = command.run() catch io.Error(_) | InDoubt(_) {
      has_failed = true
      none
    }

    met_fault = has_failed or Disk.has_snapshot()
    promised = if met_fault { @promised } else { promise else @promised }
    (Disk.syncs_before_failure, Disk.failing_changes) = (none, [])
    (Aftermath { disk: Disk.at_snapshot(), promised }, met_fault)
  }
}

// What any command can leave, with any fault at any point, or with none.
fn Aftermath.after_commands(self) -> List<Aftermath> {
  var found = List<Aftermath>()
  for command in Command.all {
    for fault in Fault.all {
      var count = 0
      loop {
        (next, met_fault) = @after_command(command, fault, count)
        found.push(next)
        if not met_fault { break }
        count += 1
      }
    }
  }

  found
}

// Each seed loses, keeps or garbles different writes among those that weren't synced.
fn Aftermath.after_power_cuts(self) -> List<Aftermath> {
  List.filled_by(40, seed => {
    var disk = @disk.at_snapshot()
    disk.garbles_torn_writes = true
    disk.restart(seed)
    Aftermath { disk, promised: @promised }
  })
}

// How far the two copies of the header are behind the newer, and whether that one was promised.
fn Aftermath.headers(self) -> Text {
  contents = @disk.files["file"]
  copies = HeaderCopy.all.map(place => header.decode(contents[place.offset..][..header_size]))
  latest = Copies { primary: copies[0], mirror: copies[1] }.finding()?.current
    else panic("both copies of the header are lost")
  lags = copies.map(found => {
    if found is some(whole) { "{latest.revision - whole.revision}" } else { "torn" }
  })

  "{lags} {latest.revision == @promised}"
}

fn Aftermath.expect_promise_kept(self) {
  with Fs, Disk, FileInfo, FileControl = @disk.at_snapshot() {
    snapshot = open("file")
    expect snapshot.header.revision >= @promised
    expect word_in(snapshot) == "{snapshot.header.revision}"
    expect snapshot.has_damaged_header() == @headers().contains("torn")
  }
}

// This goes on from each new kind of state until there are no more. Kinds are told apart by their
// headers, as they read now and as power cuts would leave them.
test "no run of kills, power cuts and disk failures loses a revision that was promised" {
  set_time_limit(120s)
  start_with("1")
  var seen = Set<List<Text>>()
  var waiting: List<Aftermath> = [Aftermath { disk: Disk.at_snapshot(), promised: 1 }]
  while waiting.pop() is some(state) {
    state.expect_promise_kept()
    cuts = state.after_power_cuts()
    kind =
      [state.headers(), cuts[0].headers()] + Set.of(cuts.map(cut => cut.headers())).keys().sorted()
    if seen.has(kind) { continue }
    seen.add(kind)
    waiting.append(cuts)
    waiting.append(state.after_commands())
  }
}

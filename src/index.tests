import file_details
import random
import system { FakeDisk }
import ./edits { Stretch }
import ./fields { Damaged }
import ./tree { NoSuchCue }

with Fs, Disk, FileInfo, FileControl = FakeDisk.new()

// The spec, as a plain list. Each method takes its step in the real index too, and compares.
type Model { cues: List<FoundCue> = [], next_id: Int = 1 }

fn new_model() -> Model {
  create("film", page_size: 512)
  Model {}
}

fn Model.add(edit self, cues: List<NewCue>) {
  expect apply("film", :add(cues)).effect == :added(@next_id, cues.size)
  for cue in cues {
    @cues.push(FoundCue { id: @next_id, period: cue.period, text: cue.text })
    @next_id += 1
  }
}

fn Model.remove(edit self, id: Int) {
  if @cues.any(cue => cue.id == id) {
    expect apply("film", :remove(id)).effect == :removed(id)
    @cues.retain(cue => cue.id != id)
  } else {
    expect apply("film", :remove(id)) fails NoSuchCue { .. }
  }
}

fn Model.shift(edit self, start: Int, end: Int, offset: Int) {
  request = Request.shift(Period { start, end }, offset)
  selected = @cues.filter(cue => start <= cue.period.start < end)
  if selected.any(cue => cue.period.start + offset < 0) {
    expect apply("film", request) fails OutOfTime {}
    return
  }

  expect apply("film", request).effect == :moved(selected.size)
  for edit cue in @cues {
    if start <= cue.period.start < end {
      cue.period = Period { start: cue.period.start + offset, end: cue.period.end + offset }
    }
  }
}

fn stretch(from: Int, to: Int, at: Int) -> Stretch {
  Stretch { source: Period { start: from, end: to }, at }
}

// Where a stretch ends, along with those that carry on from it.
fn joined_end(first: Stretch, stretches: [Stretch]) -> Int {
  next = stretches.first_where(other => {
    other.source.start == first.source.end
      and other.at - other.source.start == first.at - first.source.start
  })

  if next is some(found) { joined_end(found, stretches) } else { first.source.end }
}

// The part of a cue that's kept, at its new times.
fn recut_period(cue: Period, stretches: [Stretch]) -> Period? {
  var kept: Period? = none, longest = 0
  for first in stretches.sorted_by(other => other.source.start) {
    (start, end) = (max(cue.start, first.source.start), min(cue.end, joined_end(first, stretches)))
    if end - start > longest {
      offset = first.at - first.source.start
      (kept, longest) = (Period { start: start + offset, end: end + offset }, end - start)
    }
  }

  kept
}

fn Model.recut(edit self, stretches: List<Stretch>) {
  var kept = List<FoundCue>(), losses = List<(Loss, FoundCue)>()
  for cue in @cues.sorted_by(cue => (cue.period.start, cue.id)) {
    period = recut_period(cue.period, stretches) else {
      losses.push((:removed, cue))
      continue
    }

    kept.push(FoundCue { ..cue, period })
    if period.end - period.start < cue.period.end - cue.period.start {
      losses.push((:trimmed, cue))
    }
  }

  removed = @cues.size - kept.size
  counts = Counts { kept: kept.size, trimmed: losses.size - removed, removed }
  (list, revision) = (EditList.of(stretches), status("film").revision)
  expect preview("film", list) == Preview { revision, counts, losses }
  expect apply("film", :recut(list), revision).effect == :recut(counts)
  @cues = kept
}

fn Model.query(self, start: Int, end: Int) {
  expected = @cues.filter(cue => max(cue.period.start, start) < min(cue.period.end, end))
  expect query("film", Period { start, end })
    == expected.sorted_by(cue => (cue.period.start, cue.id))
}

fn Model.check(self) { expect check("film").cue_count == @cues.size }

// Most are brief, but a few last for the whole film or have a text that needs its own pages.
fn random_cues(edit rng: random.Rng, count: Size, film_length: Int) -> List<NewCue> {
  var cues = List<NewCue>()
  for _ in 0..count {
    start = rng.below(film_length)
    end = start + 1 + rng.below(if rng.below(20) == 0 { film_length } else { 5 })
    text = "x".repeat(rng.below(if rng.below(20) == 0 { 1200 } else { 60 }))
    cues.push(NewCue { period: Period { start, end }, text })
  }

  cues
}

// Divides the film into shots, drops a few, and swaps a few. Some are given a gap before them.
fn random_stretches(edit rng: random.Rng, count: Size, film_length: Int) -> List<Stretch> {
  var shots = List<Stretch>(), from = 0, at = 0
  while shots.size < count {
    to = from + 1 + rng.below(1 + 2 * film_length / count)
    if rng.below(6) != 0 { shots.push(stretch(from, to, 0)) }
    from = to
  }

  for _ in 0..rng.below(count) { shots.swap(rng.below(count), rng.below(count)) }
  for edit shot in shots {
    if rng.below(4) == 0 { at += rng.below(3) }
    shot.at = at
    at += shot.source.end - shot.source.start
  }

  rng.shuffle(edit shots)
  shots
}

type Step =
  | add(start: u8, length: u8)
  | add_many(count: u8, seed: u8)
  | remove(id: u8)
  | shift(start: u8, length: u8, offset: i8)
  | recut(count: u8, seed: u8)
  | query(start: u8, length: u8)

fn Model.take_step(edit self, step: Step) {
  match step {
    :add(start, length) => {
      @add([NewCue { period: Period { start, end: Int(start) + length + 1 }, text: "one" }])
    }
    :add_many(count, seed) => {
      var rng = random.new(seed)
      @add(random_cues(edit rng, count / 4, 256))
    }
    :remove(id) => @remove(Int(id) + 1)
    :shift(start, length, offset) => @shift(start, Int(start) + length + 1, offset)
    :recut(count, seed) => {
      var rng = random.new(seed)
      @recut(random_stretches(edit rng, 1 + count % 16, 256))
    }
    :query(start, length) => @query(start, Int(start) + length + 1)
  }
}

test "the index agrees with a plain list" (steps: List<Step>) {
  set_time_limit(120s)
  var model = new_model()
  for step in steps {
    model.take_step(step)
    model.check()
    model.query(0, times.max_time)
  }
}

// The shortest film has many cues for each start, so equal starts spread over several pages.
test "a tall tree agrees with a plain list through a long run of changes" {
  set_time_limit(120s)
  film_length = each(8, 300, 100_000)
  var model = new_model(), rng = random.new(each(1, 2))
  model.add(random_cues(edit rng, 600, film_length))
  for _ in 0..300 {
    start = rng.below(film_length)
    end = start + 1 + rng.below(film_length)
    match rng.below(4) {
      0 => model.add(random_cues(edit rng, rng.below(4), film_length))
      1 => model.shift(start, end, rng.below(5) - 2)
      2 => model.remove(1 + rng.below(model.next_id))
      else => model.shift(start, end, rng.below(film_length) - start - 1)
    }

    model.check()
    from = rng.below(film_length)
    model.query(from, from + 1 + rng.below(film_length / 8))
  }

  model.query(0, times.max_time)
}

test "a tall tree agrees with a plain list through a run of recuts" {
  set_time_limit(120s)
  film_length = each(8, 300, 100_000)
  var model = new_model(), rng = random.new(7)
  for round in 0..40 {
    model.add(random_cues(edit rng, 600 - model.cues.size, film_length))
    model.shift(rng.below(film_length), film_length, rng.below(5))
    for _ in 0..2 {
      model.recut(random_stretches(edit rng, 1 + rng.below(1 + round), film_length))
      model.check()
      model.query(0, times.max_time)
    }
  }
}

test "the pages of the cues that a recut removes are used again" {
  var model = new_model(), rng = random.new(8)
  cues = random_cues(edit rng, 600, 1000)
  model.add(cues)
  needed = status("film").page_count
  for _ in 0..3 {
    model.recut([stretch(5000, 6000, 0)])
    model.check()
    model.add(cues)
  }

  expect check("film").page_count <= needed + 4  // The free list takes a few.
}

test "a tall tree can be emptied in any order, and filled again" {
  var model = new_model(), rng = random.new(3)
  model.add(random_cues(edit rng, 300, 1000))
  var ids = model.cues.sorted_by(cue => cue.period.start).map(cue => cue.id)
  match each(0..3) {
    0 => {}
    1 => ids.reverse()
    else => rng.shuffle(edit ids)
  }

  for id in ids {
    model.remove(id)
    model.check()
    model.query(0, times.max_time)
  }

  model.add(random_cues(edit rng, 300, 1000))
  model.query(0, times.max_time)
}

test "damage anywhere in the file gives an error or the right answer" {
  var model = new_model(), rng = random.new(4)
  model.add(random_cues(edit rng, 60, 1000))
  model.shift(300, 700, 150)
  expected = query("film", times.all_time)
  sound = Fs.files["film"]
  var errors = 0
  for at in 0..sound.size by 101 {
    var flipped = copy sound
    flipped[at] ^= 0x10
    for contents in [flipped, copy sound[..at]] {
      Fs.files["film"] = contents
      found = query("film", times.all_time) catch Damaged(_) {
        expect check("film") fails Damaged { .. }
        errors += 1
        continue
      }

      expect found == expected
    }
  }

  expect errors > 0
}

test "a change to a damaged file gives an error or the right result" {
  var model = new_model(), rng = random.new(5)
  model.add(random_cues(edit rng, 60, 1000))
  model.shift(300, 700, 150)
  long_text = model.cues.first_where(cue => cue.text.size > 500) else panic("a few texts are long")
  request = each(
    Request.shift(Period { start: 200, end: 600 }, 75),
    Request.remove(long_text.id),
    Request.recut(EditList.of([stretch(0, 300, 400), stretch(600, 1000, 0)])),
    Request.add(random_cues(edit rng, 10, 1000)),
  )
  sound = Fs.files["film"]
  before = query("film", times.all_time)
  effect = apply("film", request).effect
  after = query("film", times.all_time)

  var refusals = 0
  for at in 0..sound.size by 256 {
    Fs.files["film"] = sound
    Fs.files["film"][at] ^= 0x10
    var expected = after
    expect effect == (apply("film", request).effect catch Damaged(_) {
      expected = before
      refusals += 1
      effect
    })

    found = query("film", times.all_time) catch Damaged(_) { continue }
    expect found == expected
  }

  expect refusals > 0
}

test "a header that has no index in it is damaged, and isn't taken for an empty one" {
  no_id: Root = List.filled(10, u8(0))
  pager.create("film", 512, each(no_id, []))
  expect query("film", times.all_time) fails Damaged { .. }
  expect apply("film", :add([])) fails Damaged { .. }
}

test "a check notices a cue whose id is still to be given out" {
  create("film", page_size: 512)
  var change = pager.begin("film"), contents = Contents {}
  _ = contents.add(edit change, [NewCue { period: times.all_time, text: "" }])
  _ = change.commit(Contents { ..contents, next_id: 1 }.encode())
  expect check("film") fails Damaged { problem: "id 1 is given out twice" }
}

test "a check notices that the end is missing, even if only a free page was there" {
  var model = new_model()
  model.add([NewCue { period: Period { start: 0, end: 1 }, text: "" }])
  model.shift(0, 1, 1)
  model.shift(1, 2, 1)
  model.shift(2, 3, 1)
  size = Fs.files["film"].size - 512
  Fs.files["film"].truncate(size)
  model.query(0, times.max_time)
  expect check("film") fails Damaged { problem: "its end is missing" }
}

// 5,000 cues, one every 10 ms, in over 500 pages on five levels.
fn create_long_film() {
  var model = new_model()
  model.add(List.filled_by(5000, i => {
    NewCue {
      period: Period { start: 100_000 + i * 10, end: 100_008 + i * 10 },
      text: "x".repeat(20),
    }
  }))
}

fn pages_to_shift(start: Int, end: Int, offset: Int) -> Int {
  apply("film", :shift(Period { start, end }, offset)).receipt.pages_written
}

test "moving thousands of cues writes only the pages at the edges" {
  create_long_film()
  expect pages_to_shift(0, times.max_time, 1) == 2  // The root, and the free list.
  expect pages_to_shift(105_000, 145_000, 3) <= 15  // They stay between their neighbors.
  expect pages_to_shift(105_000, 145_000, each(-100_000, 100_000)) <= 25  // They pass others.
}

test "where a stretch lands among other cues, only that part is rewritten" {
  create_long_film()

  // The first 100 of these 2,500 land between unmoved ones, which makes 20 leaves.
  expect pages_to_shift(125_000, 150_000, -1005) <= 45
}

fn pages_to_recut(stretches: List<Stretch>) -> Int {
  apply("film", :recut(EditList.of(stretches))).receipt.pages_written
}

test "a recut of thousands of cues writes only the pages at its cuts" {
  create_long_film()
  shot_by_shot = List.filled_by(1000, n => stretch(n * 201, (n + 1) * 201, n * 201))
  expect pages_to_recut(shot_by_shot) == 2

  (first, second) = (stretch(100_000, 125_005, 50_000), stretch(125_005, 150_000, 0))
  expect pages_to_recut(each([first, second], [first], [second])) <= 25
}

test "adding or removing a cue writes only the pages on its way" {
  create_long_film()
  cue = NewCue { period: Period { start: 125_005, end: 125_006 }, text: "" }
  expect apply("film", :add([cue])).receipt.pages_written <= 11
  expect apply("film", :remove(each(1, 2500, 5000, 5001))).receipt.pages_written <= 11
}

test "removing a cue writes few pages, even if ids are far from the order of the times" {
  var model = new_model(), rng = random.new(6)
  model.add(random_cues(edit rng, 3000, 100_000))
  last = model.cues.filter(cue => 1000 < cue.id < 2000).max_by(cue => cue.period.start)
    else panic("there are cues")
  expect apply("film", :remove(last.id)).receipt.pages_written <= 11
}

test "removing a cue writes few pages, even if a recut gave every cue the same start" {
  var model = new_model()
  model.add(List.filled_by(3000, n => {
    NewCue { period: Period { start: n % 100, end: 200 }, text: "x" }
  }))

  _ = pages_to_recut([stretch(100, 200, 0)])
  expect apply("film", :remove(1500)).receipt.pages_written <= 11
}

type StartCount = Int where 1 <= it <= 20

// The cues are spread over 100 starts, which are then shifted onto a few. That mixes their ids.
test "one cue is removed or added in few pages, however starts and ids fall" (
  start_count: StartCount,
  seed: u8,
) {
  set_time_limit(120s)
  var model = new_model(), rng = random.new(seed)
  model.add(List.filled_by(1000, _ => {
    NewCue { period: Period { start: 100 + rng.below(100), end: 200 }, text: "x" }
  }))

  for start in 100..200 {
    model.shift(start, start + 1, rng.below(start_count) - start)
  }

  for _ in 0..10 {
    // The tree has at most five levels. Each may be rebalanced, and the free list takes a page.
    cue = model.cues.swap_remove(rng.below(model.cues.size))
    expect apply("film", :remove(cue.id)).receipt.pages_written <= 11
    expect apply("film", :add([NewCue { period: cue.period, text: "" }])).receipt.pages_written
      <= 11
  }

  expect check("film").cue_count == 1000
}

test "a query reads only the pages on its way, and writes none" {
  create_long_film()
  _ = pages_to_shift(105_000, 145_000, 3)
  (reads, changes) = (Disk.read_at.calls.size, Disk.changes_tried)
  expect query("film", Period { start: 120_000, end: 120_030 }).size == 4
  expect 0 < Disk.read_at.calls.size - reads <= 10
  expect Disk.changes_tried == changes
}

test "a dry run needs no right to write, and doesn't wait for another reader" {
  create_long_film()
  if each(false, true) { file_details.chmod("film", 0o444) }
  reader = pager.open("film")
  changes = Disk.changes_tried
  expect preview("film", EditList.of([stretch(0, 125_005, 0)])).counts
    == Counts { kept: 2501, trimmed: 1, removed: 2499 }
  expect Disk.changes_tried == changes
  _ = take reader
}

test "once a retry has been refused, power cuts don't take back the first try" {
  set_time_limit(120s)
  var model = new_model()
  model.add([NewCue { period: Period { start: 0, end: 1 }, text: "" }])
  shift = Request.shift(times.all_time, 5)
  Disk.snapshot_at = each(0..10)
  _ = apply("film", shift, if_revision: 1)

  with Fs, Disk, FileInfo, FileControl = Disk.at_snapshot() {
    _ = apply("film", shift, if_revision: 1) catch WrongRevision(_) {}
    Disk.restart(0)

    Disk.garbles_torn_writes = true
    Disk.power_loss_after = each(0..3)
    _ = status("film") catch _ {}
    Disk.restart(each(0..20))
    expect query("film", times.all_time).map(cue => cue.period.start) == [5]
  }
}

// ## A disk that has no sync

type Reading = query | status | check | dry_run

fn Reading.answer(self) -> Text {
  match self {
    :query => "{query("film", times.all_time)}"
    :status => "{status("film")}"
    :check => "{check("film")}"
    :dry_run => "{preview("film", EditList.of([stretch(0, 500, 0)]))}"
  }
}

test "wherever a change was killed, a disk with no sync can be read, but not changed" {
  set_time_limit(120s)
  _ = index_bytes(:one_cue)
  Disk.snapshot_at = each(0..10)
  _ = apply("film", :shift(times.all_time, 5))

  with Fs, Disk, FileInfo, FileControl = Disk.at_snapshot() {
    if each(none, 20, 4116) is some(at) { Fs.files["film"][at] ^= 1 }
    reading = each(Reading.all)
    file_details.chmod("film", 0o444)
    expected = reading.answer()
    file_details.chmod("film", 0o644)

    // Nothing reaches the disk, not even a second sync.
    changes = Disk.changes_tried
    Disk.sync_yielding.answer_next(:failed(:invalid))
    expect reading.answer() == expected
    expect Disk.changes_tried == changes

    Disk.sync_yielding.answer_next(:failed(:invalid))
    expect apply("film", :add([])) fails io.Error { reason: :invalid, .. }
  }
}

// ## Files that aren't indexes

type Past = new | one_cue | emptied | tall

fn index_bytes(past: Past) -> List<u8> {
  var model = new_model(), rng = random.new(9)
  if past != :new {
    model.add(random_cues(edit rng, if past == :tall { 60 } else { 1 }, 1000))
  }

  if past == :emptied { model.remove(1) }
  if past == :tall { model.shift(300, 700, 150) }
  Fs.files["film"]
}

// A long text is written before the cue's place is looked for.
fn long_cue() -> NewCue { NewCue { period: times.all_time, text: "x".repeat(2000) } }

// Each has the revision that it names. Some are refused whatever the index holds.
fn all_kinds_of_request() -> List<(Request, Size?)> {
  [
    (:add([]), none),
    (:add([long_cue()]), none),
    (:add([long_cue()]), 99),
    (:remove(1), none),
    (:remove(99), none),
    (:shift(times.all_time, 1), none),
    (:shift(times.all_time, -5000), none),
    (:recut(EditList.of([stretch(0, 500, 1)])), none),
    (:recut(EditList.of([stretch(0, 5000, times.max_time)])), none),
  ]
}

test "a change that fails never harms a file that has an index somewhere in it" {
  set_time_limit(120s)
  (past, at, lost_header) = (each(Past.all), each(0, 512, 4096, 8192), each(none, 0, 4096))
  var inner = index_bytes(past)
  if lost_header is some(offset) { inner[offset..][..512].fill(0) }
  outer = concat([List.filled(at, each(u8(0), 'a')), inner, "someone's words\n".repeat(1000)])

  for (request, if_revision) in all_kinds_of_request() {
    Fs.files["film"] = outer
    _ = apply("film", request, if_revision) catch _ {
      expect Fs.files["film"].size == outer.size
      expect Fs.files["film"] == outer
      continue
    }

    // These two look just like an index after a crash.
    has_no_cues = past is :new | :emptied
    expect at == 0 or (at == 4096 and lost_header == 4096 and has_no_cues)
  }
}

test "an index recovers from a lost block of its header, with pages left over after its end" {
  var contents = index_bytes(each(Past.all))
  before = query("film", times.all_time)
  size = contents.size
  contents[each(0, 4096)..][..each(512, 4096)].fill(each(u8(0), 'a'))
  Fs.files["film"] = contents + List.filled(each(100, 8192), u8('b'))
  expect query("film", times.all_time) == before

  _ = apply("film", each(Request.add([]), Request.add([long_cue()])))
  after = check("film")
  expect not after.has_damaged_header and after.cue_count >= before.size
  expect size <= Fs.files["film"].size == 8192 + after.page_count * 512
}

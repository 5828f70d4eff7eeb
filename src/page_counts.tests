// How many pages the engine reads, writes and keeps.
import file_details
import random
import system { FakeDisk }
import ./edits { EditList, Stretch }
import ./index { NewCue }
import ./pager
import ./plain_list { new_model, random_cues, stretch }
import ./plans { Counts }
import ./times { Period }

with Fs, Disk, FileInfo, FileControl = FakeDisk.new()

// 5,000 cues, one every 10 ms, in over 500 pages on five levels.
fn create_long_film() {
  var model = new_model()
  model.add(List.filled_by(5000, i => {
    NewCue {
      period: Period { start: 100_000 + i * 10, end: 100_008 + i * 10 },
      text: "x".repeat(20),
    }
  }))
}

// ## Shifts

fn pages_to_shift(start: Int, end: Int, offset: Int) -> Int {
  index.apply("film", :shift(Period { start, end }, offset)).receipt.pages_written
}

test "moving thousands of cues writes only the pages at the edges" {
  create_long_film()
  expect pages_to_shift(0, times.max_time, 1) == 2  // The root, and the free list.
  expect pages_to_shift(105_000, 145_000, 3) <= 15  // They stay between their neighbors.
  expect pages_to_shift(105_000, 145_000, each(-100_000, 100_000)) <= 25  // They pass others.
}

test "where a stretch lands among other cues, only that part is rewritten" {
  create_long_film()

  // The first 100 of these 2,500 land between unmoved ones, which makes 20 leaves.
  expect pages_to_shift(125_000, 150_000, -1005) <= 45
}

// ## Recuts

fn pages_to_recut(stretches: List<Stretch>) -> Int {
  index.apply("film", :recut(EditList.of(stretches))).receipt.pages_written
}

test "a recut of thousands of cues writes only the pages at its cuts" {
  create_long_film()
  shot_by_shot = List.filled_by(1000, n => stretch(n * 201, (n + 1) * 201, n * 201))
  expect pages_to_recut(shot_by_shot) == 2

  (first, second) = (stretch(100_000, 125_005, 50_000), stretch(125_005, 150_000, 0))
  expect pages_to_recut(each([first, second], [first], [second])) <= 25
}

test "the pages of the cues that a recut removes are used again" {
  var model = new_model(), rng = random.new(8)
  cues = random_cues(edit rng, 600, 1000)
  model.add(cues)
  needed = index.status("film").page_count
  for _ in 0..3 {
    model.recut([stretch(5000, 6000, 0)])
    model.check()
    model.add(cues)
  }

  expect index.check("film").page_count <= needed + 4  // The free list takes a few.
}

// ## Adding and removing one cue

test "adding or removing a cue writes only the pages on its way" {
  create_long_film()
  cue = NewCue { period: Period { start: 125_005, end: 125_006 }, text: "" }
  expect index.apply("film", :add([cue])).receipt.pages_written <= 11
  expect index.apply("film", :remove(each(1, 2500, 5000, 5001))).receipt.pages_written <= 11
}

test "removing a cue writes few pages, even if ids are far from the order of the times" {
  var model = new_model(), rng = random.new(6)
  model.add(random_cues(edit rng, 3000, 100_000))
  last = model.cues.filter(cue => 1000 < cue.id < 2000).max_by(cue => cue.period.start)
    else panic("there are cues")
  expect index.apply("film", :remove(last.id)).receipt.pages_written <= 11
}

test "removing a cue writes few pages, even if a recut gave every cue the same start" {
  var model = new_model()
  model.add(List.filled_by(3000, n => {
    NewCue { period: Period { start: n % 100, end: 200 }, text: "x" }
  }))

  _ = pages_to_recut([stretch(100, 200, 0)])
  expect index.apply("film", :remove(1500)).receipt.pages_written <= 11
}

type StartCount = Int where 1 <= it <= 20

// The cues are spread over 100 starts, which are then shifted onto a few. That mixes their ids.
test "one cue is removed or added in few pages, however starts and ids fall" (
  start_count: StartCount,
  seed: u8,
) {
  set_time_limit(120s)
  var model = new_model(), rng = random.new(seed)
  model.add(List.filled_by(1000, _ => {
    NewCue { period: Period { start: 100 + rng.below(100), end: 200 }, text: "x" }
  }))

  for start in 100..200 {
    model.shift(start, start + 1, rng.below(start_count) - start)
  }

  for _ in 0..10 {
    // The tree has at most five levels. Each may be rebalanced, and the free list takes a page.
    cue = model.cues.swap_remove(rng.below(model.cues.size))
    expect index.apply("film", :remove(cue.id)).receipt.pages_written <= 11
    expect index.apply("film", :add([
      NewCue { period: cue.period, text: "" },
    ])).receipt.pages_written <= 11
  }

  expect index.check("film").cue_count == 1000
}

// ## Reading

test "a query reads only the pages on its way, and writes none" {
  create_long_film()
  _ = pages_to_shift(105_000, 145_000, 3)
  (reads, changes) = (Disk.read_at.calls.size, Disk.changes_tried)
  expect index.query("film", Period { start: 120_000, end: 120_030 }).size == 4
  expect 0 < Disk.read_at.calls.size - reads <= 10
  expect Disk.changes_tried == changes
}

test "a dry run needs no right to write, and doesn't wait for another reader" {
  create_long_film()
  if each(false, true) { file_details.chmod("film", 0o444) }
  reader = pager.open("film")
  changes = Disk.changes_tried
  expect index.preview("film", EditList.of([stretch(0, 125_005, 0)])).counts
    == Counts { kept: 2501, trimmed: 1, removed: 2499 }
  expect Disk.changes_tried == changes
  _ = take reader
}

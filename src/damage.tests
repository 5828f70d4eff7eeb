// What the engine does with a file that's damaged, or isn't an index.
import random
import system { FakeDisk }
import ./edits { EditList }
import ./fields { Damaged }
import ./index { NewCue, Request }
import ./places
import ./plain_list { Past, create_film, long_cue, new_model, page_size, random_cues, stretch }
import ./times { Period }

with Fs, Disk, FileInfo, FileControl = FakeDisk.new()

test "damage anywhere in the file gives an error or the right answer" {
  var model = new_model(), rng = random.new(4)
  model.add(random_cues(edit rng, 60, 1000))
  model.shift(300, 700, 150)
  expected = index.query("film", times.all_time)
  sound = Fs.files["film"]
  var errors = 0
  for at in 0..sound.size by 101 {
    var flipped = copy sound
    flipped[at] ^= 0x10
    for contents in [flipped, copy sound[..at]] {
      Fs.files["film"] = contents
      found = index.query("film", times.all_time) catch Damaged(_) {
        expect index.check("film") fails Damaged { .. }
        errors += 1
        continue
      }

      expect found == expected
    }
  }

  expect errors > 0
}

test "a change to a damaged file gives an error or the right result" {
  var model = new_model(), rng = random.new(5)
  model.add(random_cues(edit rng, 60, 1000))
  model.shift(300, 700, 150)
  long_text = model.cues.first_where(cue => cue.text.size > 500) else panic("a few texts are long")
  request = each(
    Request.shift(Period { start: 200, end: 600 }, 75),
    Request.remove(long_text.id),
    Request.recut(EditList.of([stretch(0, 300, 400), stretch(600, 1000, 0)])),
    Request.add(random_cues(edit rng, 10, 1000)),
  )
  sound = Fs.files["film"]
  before = index.query("film", times.all_time)
  effect = index.apply("film", request).effect
  after = index.query("film", times.all_time)

  var refusals = 0
  for at in 0..sound.size by 256 {
    Fs.files["film"] = sound
    Fs.files["film"][at] ^= 0x10
    var expected = after
    expect effect == (index.apply("film", request).effect catch Damaged(_) {
      expected = before
      refusals += 1
      effect
    })

    found = index.query("film", times.all_time) catch Damaged(_) { continue }
    expect found == expected
  }

  expect refusals > 0
}

test "a check notices that the end is missing, even if only a free page was there" {
  var model = new_model()
  model.add([NewCue { period: Period { start: 0, end: 1 }, text: "" }])
  model.shift(0, 1, 1)
  model.shift(1, 2, 1)
  model.shift(2, 3, 1)
  size = Fs.files["film"].size - page_size
  Fs.files["film"].truncate(size)
  model.query(0, times.max_time)
  expect index.check("film") fails Damaged { problem: "its end is missing" }
}

// ## Files that aren't indexes

// Each has the revision that it names. Some are refused whatever the index holds.
fn all_kinds_of_request() -> List<(Request, Size?)> {
  [
    (:add([]), none),
    (:add([long_cue()]), none),
    (:add([long_cue()]), 99),
    (:remove(1), none),
    (:remove(99), none),
    (:shift(times.all_time, 1), none),
    (:shift(times.all_time, -5000), none),
    (:recut(EditList.of([stretch(0, 500, 1)])), none),
    (:recut(EditList.of([stretch(0, 5000, times.max_time)])), none),
  ]
}

test "a change that fails never harms a file that has an index somewhere in it" {
  set_time_limit(120s)
  past = each(Past.all)
  at = each(places.primary_header, places.header_size, places.mirror_header, places.first_page)
  lost_header = each(none, places.primary_header, places.mirror_header)
  create_film(past)
  var inner = copy Fs.files["film"]
  if lost_header is some(offset) { inner[offset..][..places.header_size].fill(0) }
  outer = concat([List.filled(at, each(u8(0), 'a')), inner, "someone's words\n".repeat(1000)])

  for (request, if_revision) in all_kinds_of_request() {
    Fs.files["film"] = outer
    _ = index.apply("film", request, if_revision) catch _ {
      expect Fs.files["film"].size == outer.size
      expect Fs.files["film"] == outer
      continue
    }

    // These two look just like an index after a crash.
    has_no_cues = past is :new | :emptied
    expect at == places.primary_header
      or (at == places.mirror_header and lost_header == places.mirror_header and has_no_cues)
  }
}

// The engine against a plain list. page_counts.tests, damage.tests and crashes.tests have the rest.
import random
import system { FakeDisk }
import ./fields { Damaged }
import ./plain_list { Model, new_model, page_size, random_cues, random_stretches }

with Fs, Disk, FileInfo, FileControl = FakeDisk.new()

type Step =
  | add(start: u8, length: u8)
  | add_many(count: u8, seed: u8)
  | remove(id: u8)
  | shift(start: u8, length: u8, offset: i8)
  | recut(count: u8, seed: u8)
  | query(start: u8, length: u8)

fn Model.take_step(edit self, step: Step) {
  match step {
    :add(start, length) => {
      @add([NewCue { period: Period { start, end: Int(start) + length + 1 }, text: "one" }])
    }
    :add_many(count, seed) => {
      var rng = random.new(seed)
      @add(random_cues(edit rng, count / 4, 256))
    }
    :remove(id) => @remove(Int(id) + 1)
    :shift(start, length, offset) => @shift(start, Int(start) + length + 1, offset)
    :recut(count, seed) => {
      var rng = random.new(seed)
      @recut(random_stretches(edit rng, 1 + count % 16, 256))
    }
    :query(start, length) => @query(start, Int(start) + length + 1)
  }
}

test "the index agrees with a plain list" (steps: List<Step>) {
  set_time_limit(120s)
  var model = new_model()
  for step in steps {
    model.take_step(step)
    model.check()
    model.query(0, times.max_time)
  }
}

// The shortest film has many cues for each start, so equal starts spread over several pages.
test "a tall tree agrees with a plain list through a long run of changes" {
  set_time_limit(120s)
  film_length = each(8, 300, 100_000)
  var model = new_model(), rng = random.new(each(1, 2))
  model.add(random_cues(edit rng, 600, film_length))
  for _ in 0..300 {
    start = rng.below(film_length)
    end = start + 1 + rng.below(film_length)
    match rng.below(4) {
      0 => model.add(random_cues(edit rng, rng.below(4), film_length))
      1 => model.shift(start, end, rng.below(5) - 2)
      2 => model.remove(1 + rng.below(model.next_id))
      else => model.shift(start, end, rng.below(film_length) - start - 1)
    }

    model.check()
    from = rng.below(film_length)
    model.query(from, from + 1 + rng.below(film_length / 8))
  }

  model.query(0, times.max_time)
}

test "a tall tree agrees with a plain list through a run of recuts" {
  set_time_limit(120s)
  film_length = each(8, 300, 100_000)
  var model = new_model(), rng = random.new(7)
  for round in 0..40 {
    model.add(random_cues(edit rng, 600 - model.cues.size, film_length))
    model.shift(rng.below(film_length), film_length, rng.below(5))
    for _ in 0..2 {
      model.recut(random_stretches(edit rng, 1 + rng.below(1 + round), film_length))
      model.check()
      model.query(0, times.max_time)
    }
  }
}

test "a tall tree can be emptied in any order, and filled again" {
  var model = new_model(), rng = random.new(3)
  model.add(random_cues(edit rng, 300, 1000))
  var ids = model.cues.sorted_by(cue => cue.period.start).map(cue => cue.id)
  match each(0..3) {
    0 => {}
    1 => ids.reverse()
    else => rng.shuffle(edit ids)
  }

  for id in ids {
    model.remove(id)
    model.check()
    model.query(0, times.max_time)
  }

  model.add(random_cues(edit rng, 300, 1000))
  model.query(0, times.max_time)
}

// ## What the index keeps in the header

test "a header that has no index in it is damaged, and isn't taken for an empty one" {
  no_id: Root = List.filled(10, u8(0))
  pager.create("film", page_size, each(no_id, []))
  expect query("film", times.all_time) fails Damaged { .. }
  expect apply("film", :add([])) fails Damaged { .. }
}

test "a check notices a cue whose id is still to be given out" {
  create("film", page_size)
  var change = pager.begin("film"), contents = Contents {}
  _ = contents.add(edit change, [NewCue { period: times.all_time, text: "" }])
  _ = change.commit(Contents { ..contents, next_id: 1 }.encode())
  expect check("film") fails Damaged { problem: "id 1 is given out twice" }
}

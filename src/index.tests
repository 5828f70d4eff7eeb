import random
import system { FakeDisk }

with Fs, Disk, FileInfo, FileControl = FakeDisk.new()

// The spec, as a plain list. Each method takes its step in the real index too, and compares.
type Model { cues: List<FoundCue> = [], next_id: Int = 1 }

fn new_model() -> Model {
  create("film", page_size: 512)
  Model {}
}

fn Model.add(edit self, cues: List<NewCue>) {
  expect apply("film", :add(cues)).effect == :added(@next_id, cues.size)
  for cue in cues {
    @cues.push(FoundCue { id: @next_id, period: cue.period, text: cue.text })
    @next_id += 1
  }
}

fn Model.query(self, start: Int, end: Int) {
  expected = @cues.filter(cue => max(cue.period.start, start) < min(cue.period.end, end))
  expect query("film", Period { start, end })
    == expected.sorted_by(cue => (cue.period.start, cue.id))
}

// Most are brief, but a few last for the whole film or have a text that needs its own pages.
fn random_cues(edit rng: random.Rng, count: Size, film_length: Int) -> List<NewCue> {
  var cues = List<NewCue>()
  for _ in 0..count {
    start = rng.below(film_length)
    end = start + 1 + rng.below(if rng.below(20) == 0 { film_length } else { 5 })
    text = "x".repeat(rng.below(if rng.below(20) == 0 { 1200 } else { 60 }))
    cues.push(NewCue { period: Period { start, end }, text })
  }

  cues
}

type Step =
  | add(start: u8, length: u8)
  | add_many(count: u8, seed: u8)
  | query(start: u8, length: u8)

fn Model.take_step(edit self, step: Step) {
  match step {
    :add(start, length) => {
      @add([NewCue { period: Period { start, end: Int(start) + length + 1 }, text: "one" }])
    }
    :add_many(count, seed) => {
      var rng = random.new(seed)
      @add(random_cues(edit rng, count / 4, 256))
    }
    :query(start, length) => @query(start, Int(start) + length + 1)
  }
}

test "the index agrees with a plain list" (steps: List<Step>) {
  var model = new_model()
  for step in steps {
    model.take_step(step)
    model.query(0, times.max_time)
  }
}

// The shortest film has many cues for each start, so equal starts spread over several pages.
test "a tall tree agrees with a plain list through a long run of changes" {
  film_length = each(8, 300, 100_000)
  var model = new_model(), rng = random.new(each(1, 2))
  model.add(random_cues(edit rng, 600, film_length))
  for _ in 0..150 {
    model.add(random_cues(edit rng, rng.below(4), film_length))
    start = rng.below(film_length)
    model.query(start, start + 1 + rng.below(film_length / 8))
  }

  model.query(0, times.max_time)
}

// The slow model that the engine is compared with, and the films that its tests share.
import random
import ./edits { EditList, Stretch }
import ./index { FoundCue, NewCue, Preview, Request }
import ./plans { Counts, Loss }
import ./times { OutOfTime, Period }
import ./tree { NoSuchCue }

// A page holds only a few cues, so that a short film makes a tall tree.
pub const page_size = 512

// The spec, as a plain list. Each method takes its step in the real index too, and compares.
pub data Model { cues: List<FoundCue> = [], next_id: Int = 1 }

pub fn new_model() -> Model {
  index.create("film", page_size)
  Model {}
}

pub fn Model.add(edit self, cues: List<NewCue>) {
  expect index.apply("film", :add(cues)).effect == :added(@next_id, cues.size)
  for cue in cues {
    @cues.push(FoundCue { id: @next_id, period: cue.period, text: cue.text })
    @next_id += 1
  }
}

pub fn Model.remove(edit self, id: Int) {
  if @cues.any(cue => cue.id == id) {
    expect index.apply("film", :remove(id)).effect == :removed(id)
    @cues.retain(cue => cue.id != id)
  } else {
    expect index.apply("film", :remove(id)) fails NoSuchCue { .. }
  }
}

pub fn Model.shift(edit self, start: Int, end: Int, offset: Int) {
  request = Request.shift(Period { start, end }, offset)
  selected = @cues.filter(cue => start <= cue.period.start < end)
  if selected.any(cue => cue.period.start + offset < 0) {
    expect index.apply("film", request) fails OutOfTime {}
    return
  }

  expect index.apply("film", request).effect == :moved(selected.size)
  for edit cue in @cues {
    if start <= cue.period.start < end {
      cue.period = Period { start: cue.period.start + offset, end: cue.period.end + offset }
    }
  }
}

pub fn stretch(from: Int, to: Int, at: Int) -> Stretch {
  Stretch { source: Period { start: from, end: to }, at }
}

// Where a stretch ends, along with those that carry on from it.
fn joined_end(first: Stretch, stretches: [Stretch]) -> Int {
  next = stretches.first_where(other => {
    other.source.start == first.source.end
      and other.at - other.source.start == first.at - first.source.start
  })

  if next is some(found) { joined_end(found, stretches) } else { first.source.end }
}

// The part of a cue that's kept, at its new times.
fn recut_period(cue: Period, stretches: [Stretch]) -> Period? {
  var kept: Period? = none, longest = 0
  for first in stretches.sorted_by(other => other.source.start) {
    (start, end) = (max(cue.start, first.source.start), min(cue.end, joined_end(first, stretches)))
    if end - start > longest {
      offset = first.at - first.source.start
      (kept, longest) = (Period { start: start + offset, end: end + offset }, end - start)
    }
  }

  kept
}

pub fn Model.recut(edit self, stretches: List<Stretch>) {
  var kept = List<FoundCue>(), losses = List<(Loss, FoundCue)>()
  for cue in @cues.sorted_by(cue => (cue.period.start, cue.id)) {
    period = recut_period(cue.period, stretches) else {
      losses.push((:removed, cue))
      continue
    }

    kept.push(FoundCue { ..cue, period })
    if period.end - period.start < cue.period.end - cue.period.start {
      losses.push((:trimmed, cue))
    }
  }

  removed = @cues.size - kept.size
  counts = Counts { kept: kept.size, trimmed: losses.size - removed, removed }
  (list, revision) = (EditList.of(stretches), index.status("film").revision)
  expect index.preview("film", list) == Preview { revision, counts, losses }
  expect index.apply("film", :recut(list), revision).effect == :recut(counts)
  @cues = kept
}

pub fn Model.query(self, start: Int, end: Int) {
  expected = @cues.filter(cue => max(cue.period.start, start) < min(cue.period.end, end))
  expect index.query("film", Period { start, end })
    == expected.sorted_by(cue => (cue.period.start, cue.id))
}

pub fn Model.check(self) { expect index.check("film").cue_count == @cues.size }

// ## Films and edit lists to try

// Most are brief, but a few last for the whole film or have a text that needs its own pages.
pub fn random_cues(edit rng: random.Rng, count: Size, film_length: Int) -> List<NewCue> {
  var cues = List<NewCue>()
  for _ in 0..count {
    start = rng.below(film_length)
    end = start + 1 + rng.below(if rng.below(20) == 0 { film_length } else { 5 })
    text = "x".repeat(rng.below(if rng.below(20) == 0 { 1200 } else { 60 }))
    cues.push(NewCue { period: Period { start, end }, text })
  }

  cues
}

// Divides the film into shots, drops a few, and swaps a few. Some are given a gap before them.
pub fn random_stretches(edit rng: random.Rng, count: Size, film_length: Int) -> List<Stretch> {
  var shots = List<Stretch>(), from = 0, at = 0
  while shots.size < count {
    to = from + 1 + rng.below(1 + 2 * film_length / count)
    if rng.below(6) != 0 { shots.push(stretch(from, to, 0)) }
    from = to
  }

  for _ in 0..rng.below(count) { shots.swap(rng.below(count), rng.below(count)) }
  for edit shot in shots {
    if rng.below(4) == 0 { at += rng.below(3) }
    shot.at = at
    at += shot.source.end - shot.source.start
  }

  rng.shuffle(edit shots)
  shots
}

pub type Past = new | one_cue | emptied | tall

pub fn create_film(past: Past) {
  var model = new_model(), rng = random.new(9)
  if past != :new {
    model.add(random_cues(edit rng, if past == :tall { 60 } else { 1 }, 1000))
  }

  if past == :emptied { model.remove(1) }
  if past == :tall { model.shift(300, 700, 150) }
}

// A long text is written before the cue's place is looked for.
pub fn long_cue() -> NewCue { NewCue { period: times.all_time, text: "x".repeat(2000) } }

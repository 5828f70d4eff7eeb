// An edit list: the stretches of a film that a recut keeps, and where each of them goes.
import ./times { Offset, Period, Time }

pub data Stretch {
  source: Period,  // where it is in the old film
  at: Time,        // where it begins in the new one
  is_endless: Bool = false,
  line: Int = 0,  // where it was listed
}

pub fn Stretch.offset(self) -> Offset { @at - @source.start }

// Whether it's over, in the new film, by the time that the other begins.
fn Stretch.lands_before(self, other: Stretch) -> Bool {
  not @is_endless and @source.end + @offset() <= other.at
}

pub type Film = old_film | new_film
pub type BadList = empty | overlap(film: Film, first_line: Int, second_line: Int)

// The stretches are in the old film's order.
pub type EditList { pub readonly stretches: List<Stretch> }
  claim are_in_old_order(@stretches) and land_apart(@stretches)

spec fn are_in_old_order(stretches: [Stretch]) -> Bool {
  every later in 0..stretches.size {
    every earlier in 0..later {
      stretches[earlier].source.end <= stretches[later].source.start
    }
  }
}

// Whether its new place goes on past this time.
spec fn Stretch.outlasts(self, time: Int) -> Bool {
  @is_endless or time < @at + (@source.end - @source.start)
}

spec fn Stretch.lands_apart(self, other: Stretch) -> Bool {
  not (@outlasts(other.at) and other.outlasts(@at))
}

spec fn land_apart(stretches: [Stretch]) -> Bool {
  every later in 0..stretches.size {
    every earlier in 0..later { stretches[earlier].lands_apart(stretches[later]) }
  }
}

// Whether a moment of the old film is kept, and moved by this much.
spec fn moves(stretches: [Stretch], time: Int, offset: Int) -> Bool {
  any stretch in stretches {
    stretch.source.start <= time < stretch.source.end and stretch.offset() == offset
  }
}

spec fn are_joined(stretches: [Stretch]) -> Bool {
  every next in 1..stretches.size {
    stretches[next - 1].source.end != stretches[next].source.start
      or stretches[next - 1].offset() != stretches[next].offset()
  }
}

// Takes the stretches in any order.
pub fn EditList.of(take stretches: List<Stretch>) -> EditList {
  claim if succeeds { are_joined(result.stretches) }
  claim every time: Int, offset: Int {
    if succeeds {
      moves(result.stretches, time, offset) == moves(old stretches, time, offset)
    }
  }

  if stretches.is_empty() { fail BadList.empty }
  stretches.sort_by_int(stretch => stretch.source.start)
  check_old_film(stretches)
  check_new_film(stretches.sorted_by(stretch => stretch.at))
  EditList { stretches: joined(stretches) }
}

fn check_old_film(sorted: [Stretch]) {
  claim succeeds == are_in_old_order(sorted)

  for next in 1..sorted.size {
    if sorted[next].source.start < sorted[next - 1].source.end {
      fail clash(:old_film, sorted[next - 1], sorted[next])
    }
  }
}

fn check_new_film(sorted: [Stretch]) {
  claim if succeeds { land_apart(sorted) }

  for next in 1..sorted.size {
    invariant every later in 0..min(next, sorted.size) {
      every earlier in 0..later { sorted[earlier].lands_before(sorted[later]) }
    }

    if not sorted[next - 1].lands_before(sorted[next]) {
      fail clash(:new_film, sorted[next - 1], sorted[next])
    }
  }
}

fn clash(film: Film, one: Stretch, other: Stretch) -> BadList {
  :overlap(film, min(one.line, other.line), max(one.line, other.line))
}

// Stretches that touch, and move by the same amount, count as one.
fn joined(sorted: [Stretch]) -> List<Stretch> {
  proved require are_in_old_order(sorted) and land_apart(sorted)
  claim are_in_old_order(result) and land_apart(result) and are_joined(result)
  claim every time: Int, offset: Int { moves(result, time, offset) == moves(sorted, time, offset) }

  var whole = List<Stretch>()
  for done, next in sorted {
    invariant every earlier in whole {
      every later in done..sorted.size {
        earlier.source.end <= sorted[later].source.start and earlier.lands_apart(sorted[later])
      }
    }

    if whole.last() is some(last)
        and last.source.end == next.source.start
        and last.offset() == next.offset() {
      source = Period { start: last.source.start, end: next.source.end }
      whole[whole.size - 1] = Stretch { ..last, source, is_endless: next.is_endless }
    } else {
      whole.push(next)
    }
  }

  whole
}

// How long a period overlaps the stretch in the old film. It's zero or less if it doesn't.
pub fn Stretch.overlap(self, period: Period) -> Int {
  min(@source.end, period.end) - max(@source.start, period.start)
}

// The part of a period that's inside the stretch, which it has to overlap.
pub fn Stretch.trim(self, period: Period) -> Period {
  Period { start: max(@source.start, period.start), end: min(@source.end, period.end) }
}

spec fn Stretch.time_shared(self, start: Int, end: Int) -> Int {
  max(0, min(@source.end, end) - max(@source.start, start))
}

// The stretch that a cue overlaps for longest, or the earliest of those that tie.
pub spec fn EditList.owner(self, start: Int, end: Int) -> Stretch? {
  @stretches.first_where(stretch => {
    stretch.time_shared(start, end) > 0 and every other in @stretches {
      other.time_shared(start, end) <= stretch.time_shared(start, end)
    }
  })
}

// Finds the owner, looking only at the stretches that the period overlaps.
pub fn EditList.home_of(self, period: Period) -> Stretch? {
  claim result == @owner(period.start, period.end)

  first = @stretches.partition_point(stretch => stretch.source.end <= period.start)
  var home: Stretch? = none, longest = 0
  spec var best = 0
  for index in first..@stretches.size {
    invariant longest >= 0
      and every earlier in 0..index { @stretches[earlier].overlap(period) <= longest }
    invariant if home is some(found) {
      0 <= best < index
        and found == @stretches[best]
        and found.overlap(period) == longest
        and longest > 0
        and every earlier in 0..best { @stretches[earlier].overlap(period) < longest }
    } else {
      longest == 0
    }

    stretch = @stretches[index]
    if stretch.source.start >= period.end { break }
    if stretch.overlap(period) > longest {
      (home, longest) = (stretch, stretch.overlap(period))
      spec best = index
    }
  }

  prove every other in @stretches { other.time_shared(period.start, period.end) <= longest }
  home
}

pub spec fn Stretch.holds(self, start: Int, end: Int) -> Bool {
  @source.start <= start and end <= @source.end
}

pub proof fn what_overlaps_has_an_owner(list: EditList, start: Int, end: Int) {
  claim (list.owner(start, end) is none)
    == every stretch in list.stretches { stretch.time_shared(start, end) == 0 }

  if list.stretches.max_by(stretch => stretch.time_shared(start, end)) is some(best) {
    prove list.stretches.has(best)
    prove every other in list.stretches {
      other.time_shared(start, end) <= best.time_shared(start, end)
    }
  }
}

// Unless the edge of a stretch falls inside a period, each part of it has the same owner.
pub proof fn a_part_has_the_same_owner(list: EditList, start: Int, end: Int, from: Int, to: Int) {
  require start <= from < to <= end
  require if list.owner(start, end) is some(home) { home.holds(start, end) }
  claim list.owner(from, to) == list.owner(start, end)

  what_overlaps_has_an_owner(list, start, end)
}

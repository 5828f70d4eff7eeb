// An edit list: the stretches of a film that a recut keeps, and where each of them goes.
import ./times { Offset, Period, Time }

pub data Stretch {
  source: Period,  // where it is in the old film
  at: Time,        // where it begins in the new one
  is_endless: Bool = false,
  line: Int = 0,  // where it was listed
}

pub fn Stretch.offset(self) -> Offset { @at - @source.start }

// Whether it's over, in the new film, by the time that the other begins.
fn Stretch.lands_before(self, other: Stretch) -> Bool {
  not @is_endless and @source.end + @offset() <= other.at
}

pub type Film = old_film | new_film
pub type BadList = empty | overlap(film: Film, first_line: Int, second_line: Int)

// The stretches are in the old film's order.
pub type EditList { pub readonly stretches: List<Stretch> }

// Takes the stretches in any order.
pub fn EditList.of(take stretches: List<Stretch>) -> EditList {
  if stretches.is_empty() { fail BadList.empty }
  stretches.sort_by_int(stretch => stretch.source.start)
  check_old_film(stretches)
  check_new_film(stretches.sorted_by(stretch => stretch.at))
  EditList { stretches: joined(stretches) }
}

fn check_old_film(sorted: [Stretch]) {
  for next in 1..sorted.size {
    if sorted[next].source.start < sorted[next - 1].source.end {
      fail clash(:old_film, sorted[next - 1], sorted[next])
    }
  }
}

fn check_new_film(sorted: [Stretch]) {
  for next in 1..sorted.size {
    if not sorted[next - 1].lands_before(sorted[next]) {
      fail clash(:new_film, sorted[next - 1], sorted[next])
    }
  }
}

fn clash(film: Film, one: Stretch, other: Stretch) -> BadList {
  :overlap(film, min(one.line, other.line), max(one.line, other.line))
}

// Stretches that touch, and move by the same amount, count as one.
fn joined(sorted: [Stretch]) -> List<Stretch> {
  var whole = List<Stretch>()
  for next in sorted {
    if whole.last() is some(last)
        and last.source.end == next.source.start
        and last.offset() == next.offset() {
      source = Period { start: last.source.start, end: next.source.end }
      whole[whole.size - 1] = Stretch { ..last, source, is_endless: next.is_endless }
    } else {
      whole.push(next)
    }
  }

  whole
}

// How long a period overlaps the stretch in the old film. It's zero or less if it doesn't.
pub fn Stretch.overlap(self, period: Period) -> Int {
  min(@source.end, period.end) - max(@source.start, period.start)
}

// The part of a period that's inside the stretch, which it has to overlap.
pub fn Stretch.trim(self, period: Period) -> Period {
  Period { start: max(@source.start, period.start), end: min(@source.end, period.end) }
}

// The stretch that a period overlaps for longest, or the earliest of those that tie.
pub fn EditList.home_of(self, period: Period) -> Stretch? {
  first = @stretches.partition_point(stretch => stretch.source.end <= period.start)
  var home: Stretch? = none, longest = 0
  for index in first..@stretches.size {
    stretch = @stretches[index]
    if stretch.source.start >= period.end { break }
    if stretch.overlap(period) > longest { (home, longest) = (stretch, stretch.overlap(period)) }
  }

  home
}

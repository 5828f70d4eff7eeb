// What a branch records about the cues beneath it, and what can be decided from that alone.
import ./times { Offset, Period, Time }

pub type CueId = Int where it >= 1

pub data Span {
  count: Size,
  first_start: Time,
  last_start: Time,
  last_end: Time,
  lowest_id: CueId,
  highest_id: CueId,
} where first_start <= last_start < last_end

// Whether a cue could be one of those that the span describes.
pub spec fn covers(span: Span, id: Int, start: Int, end: Int) -> Bool {
  span.first_start <= start <= span.last_start
    and start < end <= span.last_end
    and span.lowest_id <= id <= span.highest_id
}

// Whether `outer` covers every cue that `inner` does.
pub spec fn encloses(outer: Span, inner: Span) -> Bool {
  outer.first_start <= inner.first_start
    and inner.last_start <= outer.last_start
    and inner.last_end <= outer.last_end
    and outer.lowest_id <= inner.lowest_id
    and inner.highest_id <= outer.highest_id
}

pub fn of_cue(id: CueId, period: Period) -> Span {
  claim covers(result, id, period.start, period.end) and result.count == 1

  Span {
    count: 1,
    first_start: period.start,
    last_start: period.start,
    last_end: period.end,
    lowest_id: id,
    highest_id: id,
  }
}

// Whether every cue here can be listed before every cue of `other`, in order of their starts.
pub fn Span.precedes(self, other: Span) -> Bool { @last_start <= other.first_start }

// The span of these cues and the next ones. It's none if they're out of order.
pub fn Span.followed_by(self, next: Span) -> Span? {
  claim if result is some(both) {
    encloses(both, self) and encloses(both, next) and both.count == @count + next.count
  }

  if not @precedes(next) { return none }
  Span {
    count: try Size.of(@count + next.count),
    first_start: @first_start,
    last_start: next.last_start,
    last_end: max(@last_end, next.last_end),
    lowest_id: min(@lowest_id, next.lowest_id),
    highest_id: max(@highest_id, next.highest_id),
  }
}

// It's none if a cue would start before zero or end after the last time.
pub fn Span.shifted(self, offset: Offset) -> Span? {
  claim (result is none) == (@first_start + offset < 0 or @last_end + offset > times.max_time)
  claim if result is some(moved) {
    moved.count == @count and every id: Int, start: Int, end: Int {
      covers(moved, id, start + offset, end + offset) == covers(self, id, start, end)
    }
  }

  Span {
    ..self,
    first_start: try Time.of(@first_start + offset),
    last_start: try Time.of(@last_start + offset),
    last_end: try Time.of(@last_end + offset),
  }
}

// A query finds the cues that overlap a period.
pub spec fn overlaps(period: Period, start: Int, end: Int) -> Bool {
  max(start, period.start) < min(end, period.end)
}

// False if none of the cues overlap the period. For the span of one cue, it's exact.
pub fn Span.may_overlap(self, period: Period) -> Bool {
  // A search never skips a branch that has a cue that it wants.
  claim every id: Int, start: Int, end: Int {
    if covers(self, id, start, end) and overlaps(period, start, end) { result }
  }

  @first_start < period.end and period.start < @last_end
}

// False if none of the cues has this id. For the span of one cue, it's exact.
pub fn Span.may_hold(self, id: CueId) -> Bool {
  // A removal never skips the branch that has its cue.
  claim every start: Int, end: Int {
    if covers(self, id, start, end) { result }
  }

  @lowest_id <= id <= @highest_id
}

// A shift selects the cues that start in a period.
pub spec fn selects(starts: Period, start: Int) -> Bool { starts.start <= start < starts.end }

pub type Share = all | nothing | unknown

// How many of a span's cues start in a period. For the span of one cue, it's never unknown.
pub fn Span.share_in(self, starts: Period) -> Share {
  // No cue is moved or left behind by mistake along with its branch.
  claim every id: Int, start: Int, end: Int {
    if covers(self, id, start, end) and result != :unknown {
      selects(starts, start) == (result == :all)
    }
  }

  if @last_start < starts.start or starts.end <= @first_start { return :nothing }
  if starts.has(@first_start) and starts.has(@last_start) { :all } else { :unknown }
}

pub proof fn one_cue_is_judged_exactly(id: CueId, cue: Period, period: Period, wanted: CueId) {
  claim of_cue(id, cue).may_overlap(period) == overlaps(period, cue.start, cue.end)
  claim of_cue(id, cue).may_hold(wanted) == (id == wanted)
  claim of_cue(id, cue).share_in(period) != :unknown
}

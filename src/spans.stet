// What a branch records about the cues beneath it, and what can be decided from that alone.
import ./times { Offset, Period, Time }

pub type CueId = Int where it >= 1

pub data Span {
  count: Size,
  first_start: Time,
  last_start: Time,
  last_end: Time,
  lowest_id: CueId,
  highest_id: CueId,
} where first_start <= last_start < last_end

// Whether a cue could be one of those that the span describes.
pub spec fn covers(span: Span, id: Int, start: Int, end: Int) -> Bool {
  span.first_start <= start <= span.last_start
    and start < end <= span.last_end
    and span.lowest_id <= id <= span.highest_id
}

pub fn of_cue(id: CueId, period: Period) -> Span {
  claim every other: Int, start: Int, end: Int {
    covers(result, other, start, end)
      == (other == id and start == period.start and start < end <= period.end)
  }

  Span {
    count: 1,
    first_start: period.start,
    last_start: period.start,
    last_end: period.end,
    lowest_id: id,
    highest_id: id,
  }
}

// Whether every cue here can be listed before every cue of `other`, in order of their starts.
pub fn Span.precedes(self, other: Span) -> Bool { @last_start <= other.first_start }

// The span of these cues and the next ones. It's none if they're out of order.
pub fn Span.followed_by(self, next: Span) -> Span? {
  if not @precedes(next) { return none }
  Span {
    count: try Size.of(@count + next.count),
    first_start: @first_start,
    last_start: next.last_start,
    last_end: max(@last_end, next.last_end),
    lowest_id: min(@lowest_id, next.lowest_id),
    highest_id: max(@highest_id, next.highest_id),
  }
}

// It's none if a cue would start before zero or end after the last time.
pub fn Span.shifted(self, offset: Offset) -> Span? {
  Span {
    ..self,
    first_start: try Time.of(@first_start + offset),
    last_start: try Time.of(@last_start + offset),
    last_end: try Time.of(@last_end + offset),
  }
}

// What a search looks for.
pub type Filter = overlapping(Period) | with_id(CueId)

// False if none of the cues match. For the span of one cue, it's exact.
pub fn Filter.may_match(self, span: Span) -> Bool {
  match self {
    :overlapping(period) => span.first_start < period.end and period.start < span.last_end
    :with_id(id) => span.lowest_id <= id <= span.highest_id
  }
}

// The cues that a change cuts out: those that start in a period, and if there's an id, have it.
pub data Selection { starts: Period, id: CueId? = none }

pub type Share = all | nothing | unknown

// How many of a span's cues are selected. For the span of one cue, it's never unknown.
pub fn Selection.share_of(self, span: Span) -> Share {
  if span.last_start < @starts.start or @starts.end <= span.first_start { return :nothing }
  if @id is some(id) {
    if id < span.lowest_id or span.highest_id < id { return :nothing }
    if span.lowest_id != span.highest_id { return :unknown }
  }

  if @starts.has(span.first_start) and @starts.has(span.last_start) { :all } else { :unknown }
}

// Times in a film, in milliseconds from its beginning, and how people write them.

// This is about 30 million years. It's here so that the sum of two times fits in an Int.
pub const max_time = 1_000_000_000_000_000_000

pub type Time = Int where 0 <= it <= max_time

// How far a shift moves a cue. A negative offset moves it earlier.
pub type Offset = Int where -max_time <= it <= max_time

// A shift or a recut would have moved a cue before zero, or past the last time.
pub data OutOfTime {}

// The times from `start` up to, but not including, `end`.
pub data Period { start: Time, end: Time } where start < end

pub const all_time = Period { start: 0, end: max_time }

// Returns none unless `end` is after `start`.
pub fn period(start: Time, end: Time) -> Period? {
  if start < end { Period { start, end } } else { none }
}

pub fn Period.has(self, time: Int) -> Bool { @start <= time < @end }

// Reads [[HOURS:]MINUTES:]SECONDS[.FRACTION]. A comma may stand for the point, as in SubRip files.
pub fn parse_time(text: Str) -> Time? {
  (clock, fraction) = if text.has(',') { text.cut(',') } else { text.cut('.') }
  ms = if fraction is some(digits) { try parse_fraction(digits) } else { 0 }
  Time.of(try (try (try parse_seconds(clock)).checked_mul(1000)).checked_add(ms))
}

fn parse_seconds(clock: Str) -> Int? {
  var seconds = 0
  for index, field in clock.split(':').list() {
    number = try Int.of(try field.parse_digits(10))
    if index > 2 or (index > 0 and number >= 60) { return none }
    seconds = try (try seconds.checked_mul(60)).checked_add(number)
  }

  seconds
}

// Returns the milliseconds that one to three decimal places stand for.
fn parse_fraction(digits: Str) -> Int? {
  if not (1 <= digits.size <= 3) { return none }
  Int.of(try digits.pad_end(3, '0').parse_digits(10))
}

// Reads a time that may have a sign.
pub fn parse_offset(text: Str) -> Offset? {
  if text.strip_prefix("-") is some(rest) { return -(try parse_time(rest)) }
  parse_time(text.trim_prefix("+"))
}

pub fn format_time(time: Time, point: Str = ".") -> Text {
  (hours, minutes, seconds) = (time / 3_600_000, time / 60_000 % 60, time / 1000 % 60)
  ms = time % 1000
  "{hours.zero_pad(2)}:{minutes.zero_pad(2)}:{seconds.zero_pad(2)}{point}{ms.zero_pad(3)}"
}

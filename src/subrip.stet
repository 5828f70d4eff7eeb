// Cues as SubRip, the format that players take.
import ./index { FoundCue }
import ./times { Time }

pub fn format(cues: [FoundCue]) -> Text {
  claim result == file_of(cues)

  var out = ""
  for at, cue in cues { out.add(block(at + 1, cue)) }

  out
}

fn block(number: Int, cue: FoundCue) -> Text {
  claim result == block_of(number, cue)

  start = times.format_time(cue.period.start, point: ",")
  end = times.format_time(cue.period.end, point: ",")
  "{number}\n{start} --> {end}\n{shown_text(cue.text)}\n\n"
}

// A blank line would end the block, and SubRip can't escape one, so it's left out. So is the empty
// part between a CR and its LF.
fn shown_text(text: Str) -> Text {
  claim result == lines_of(text).join("\n")

  unified = text.replace("\r", "\n")
  unified.split('\n').filter(line => not line.trim().is_empty()).map(shown_line).join("\n")
}

// Some players start a cue at any line of times, even with no blank line before it.
fn shown_line(line: Str) -> Text {
  claim result == line_of(line)

  if line.bytes.any(byte => byte.is_digit()) { line.replace("-->", "-- >") } else { line }
}

// ## The terms that the claims use

pub spec fn file_of(cues: [FoundCue]) -> [u8] {
  last = cues.last() else return []
  file_of(cues[..cues.size - 1]) + block_of(cues.size, last)
}

spec fn block_of(number: Int, cue: FoundCue) -> [u8] {
  period = timestamp(cue.period.start) + " --> " + timestamp(cue.period.end)
  signed_decimal(number) + "\n" + period + "\n" + lines_of(cue.text).join("\n") + "\n\n"
}

spec fn lines_of(text: Str) -> [[u8]] {
  text.replace("\r", "\n").parts('\n').filter(line => line.trim().size > 0).map(line_of)
}

spec fn line_of(line: [u8]) -> [u8] {
  if any byte in line { '0' <= byte <= '9' } { line.replace("-->", "-- >") } else { line }
}

spec fn timestamp(time: Time) -> [u8] {
  seconds = time / 1000
  clock = zero_padded(seconds / 3600, 2) + ":" + zero_padded(seconds % 3600 / 60, 2)
  clock + ":" + zero_padded(seconds % 60, 2) + "," + zero_padded(time % 1000, 3)
}

// Whether a player reads this as just that time. It counts from the end, since hours may be long.
spec fn reads_as(stamp: [u8], time: Int) -> Bool {
  end = stamp.size
  if end < 12 or stamp[end - 10] != ':' or stamp[end - 7] != ':' or stamp[end - 4] != ',' {
    return false
  }

  stamp[..end - 10].parse_digits(10) is some(hours)
    and stamp[end - 9..end - 7].parse_digits(10) is some(minutes)
    and stamp[end - 6..end - 4].parse_digits(10) is some(seconds)
    and stamp[end - 3..].parse_digits(10) is some(ms)
    and minutes < 60
    and seconds < 60
    and ((hours * 60 + minutes) * 60 + seconds) * 1000 + ms == time
}

// No cue is shown a millisecond early or late.
pub proof fn timestamp_is_exact(time: Time) {
  claim reads_as(timestamp(time), time)

  seconds = time / 1000
  number_reads_back(seconds / 3600, 2)
  number_reads_back(seconds % 3600 / 60, 2)
  number_reads_back(seconds % 60, 2)
  number_reads_back(time % 1000, 3)
}

// No line of a text comes out with both an arrow and a digit, as a line of times has.
pub proof fn no_text_passes_for_times(line: [u8]) {
  claim not line_of(line).contains("-->")
    or every byte in line_of(line) { not ('0' <= byte <= '9') }

  no_arrow_is_left(line)
}

proof fn no_arrow_is_left(line: [u8]) {
  decreases line.size
  claim not line.replace("-->", "-- >").contains("-->")

  if line.find_bytes("-->") is some(at) { no_arrow_is_left(line[at + 3..]) }
}

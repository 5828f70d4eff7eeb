// Cues as SubRip, the format that players take.
import ./index { FoundCue }
import ./times { Time }

pub fn format(cues: [FoundCue]) -> Text {
  claim result == file_of(cues)

  var out = ""
  for at, cue in cues { out.add(block(at + 1, cue)) }

  out
}

fn block(number: Int, cue: FoundCue) -> Text {
  claim result == block_of(number, cue)

  start = times.format_time(cue.period.start, point: ",")
  end = times.format_time(cue.period.end, point: ",")
  "{number}\n{start} --> {end}\n{shown_text(cue.text)}\n\n"
}

// A blank line would end the block, and SubRip can't escape one, so it's left out. So is the empty
// part between a CR and its LF.
fn shown_text(text: Str) -> Text {
  claim result == lines_of(text).join("\n")

  text.replace("\r", "\n").split('\n').filter(line => not line.trim().is_empty()).join("\n")
}

// ## The terms that the claims use

pub spec fn file_of(cues: [FoundCue]) -> [u8] {
  last = cues.last() else return []
  file_of(cues[..cues.size - 1]) + block_of(cues.size, last)
}

spec fn block_of(number: Int, cue: FoundCue) -> [u8] {
  period = timestamp(cue.period.start) + " --> " + timestamp(cue.period.end)
  signed_decimal(number) + "\n" + period + "\n" + lines_of(cue.text).join("\n") + "\n\n"
}

spec fn lines_of(text: Str) -> [[u8]] {
  text.replace("\r", "\n").parts('\n').filter(line => line.trim().size > 0)
}

spec fn timestamp(time: Time) -> [u8] {
  seconds = time / 1000
  clock = zero_padded(seconds / 3600, 2) + ":" + zero_padded(seconds % 3600 / 60, 2)
  clock + ":" + zero_padded(seconds % 60, 2) + "," + zero_padded(time % 1000, 3)
}

// Whether a player reads this as just that time. It counts from the end, since hours may be long.
spec fn reads_as(stamp: [u8], time: Int) -> Bool {
  end = stamp.size
  if end < 12 or stamp[end - 10] != ':' or stamp[end - 7] != ':' or stamp[end - 4] != ',' {
    return false
  }

  stamp[..end - 10].parse_digits(10) is some(hours)
    and stamp[end - 9..end - 7].parse_digits(10) is some(minutes)
    and stamp[end - 6..end - 4].parse_digits(10) is some(seconds)
    and stamp[end - 3..].parse_digits(10) is some(ms)
    and minutes < 60
    and seconds < 60
    and ((hours * 60 + minutes) * 60 + seconds) * 1000 + ms == time
}

// No cue is shown a millisecond early or late.
pub proof fn timestamp_is_exact(time: Time) {
  claim reads_as(timestamp(time), time)

  seconds = time / 1000
  number_reads_back(seconds / 3600, 2)
  number_reads_back(seconds % 3600 / 60, 2)
  number_reads_back(seconds % 60, 2)
  number_reads_back(time % 1000, 3)
}

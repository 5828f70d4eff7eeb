// Cues as SubRip, the format that players take.
import ./index { FoundCue }
import ./times

pub fn format(cues: [FoundCue]) -> Text {
  var out = ""
  for at, cue in cues { out.add(block(at + 1, cue)) }
  out
}

fn block(number: Int, cue: FoundCue) -> Text {
  start = times.format_time(cue.period.start, point: ",")
  end = times.format_time(cue.period.end, point: ",")
  "{number}\n{start} --> {end}\n{cue.text}\n\n"
}

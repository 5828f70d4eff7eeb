// Cues as SubRip, the format that players take.
import ./index { FoundCue }
import ./times

const line_breaks = ascii_set("\r\n")

pub fn format(cues: [FoundCue]) -> Text {
  var out = ""
  for at, cue in cues { out.add(block(at + 1, cue)) }
  out
}

fn block(number: Int, cue: FoundCue) -> Text {
  start = times.format_time(cue.period.start, point: ",")
  end = times.format_time(cue.period.end, point: ",")
  "{number}\n{start} --> {end}\n{shown_text(cue.text)}\n\n"
}

// A blank line would end the block, and SubRip can't escape one, so it's left out. So is the empty
// part between a CR and its LF.
fn shown_text(text: Str) -> Text {
  text.split_in(line_breaks).filter(line => not line.trim().is_empty()).join("\n")
}

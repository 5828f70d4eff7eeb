// Cues as people type and read them: one to a line, with tabs between the fields.
import ./index { FoundCue }
import ./times { Offset, Period, Time }

pub data BadInput { problem: Text }

pub fn read_time(text: Str) -> Time {
  times.parse_time(text) else fail BadInput { problem: "\"{text}\" isn't a time like 1:02:03.456" }
}

pub fn read_offset(text: Str) -> Offset {
  times.parse_offset(text) else fail BadInput { problem: "\"{text}\" isn't an offset like -2.5" }
}

// The word "end" stands for the last time that there is.
pub fn read_period(start: Str, end: Str) -> Period {
  times.period(read_time(start), if end == "end" { times.max_time } else { read_time(end) })
    else fail BadInput { problem: "{end} isn't after {start}" }
}

pub fn put_cue(edit out: Text, cue: FoundCue) {
  (start, end) = (times.format_time(cue.period.start), times.format_time(cue.period.end))
  out.add("{cue.id}\t{start}\t{end}\t{escaped(cue.text)}\n")
}

fn escaped(text: Str) -> Text {
  text.replace("\\", `\\`).replace("\n", `\n`).replace("\r", `\r`).replace("\t", `\t`)
}

test "a cue takes one line, whatever its text" {
  var out = ""
  put_cue(edit out, FoundCue { id: 7, period: Period { start: 1, end: 2 }, text: "a\r\n\tb\\n" })
  expect out == "7\t00:00:00.001\t00:00:00.002\t" + `a\r\n\tb\\n` + "\n"
}

// Cues and stretches as people type and read them: one to a line, with tabs between the fields.
import ./edits { BadList, EditList, Stretch }
import ./index { FoundCue, NewCue }
import ./times { Offset, Period, Time }

pub data BadInput { problem: Text }

pub fn read_time(text: Str) -> Time {
  times.parse_time(text) else fail BadInput { problem: "\"{text}\" isn't a time like 1:02:03.456" }
}

pub fn read_offset(text: Str) -> Offset {
  times.parse_offset(text) else fail BadInput { problem: "\"{text}\" isn't an offset like -2.5" }
}

// Reads FROM and TO, where the word "end" stands for the last time that there is.
pub fn read_range(from: Str, to: Str) -> Period {
  times.period(read_time(from), if to == "end" { times.max_time } else { read_time(to) })
    else fail BadInput { problem: "{to} isn't after {from}" }
}

// Reads START and END. A cue that lasted until "end" could never be moved later.
pub fn read_cue_period(start: Str, end: Str) -> Period {
  if end == "end" {
    fail BadInput { problem: `a cue needs an end time, and "end" isn't one` }
  }

  read_range(start, end)
}

// Whether both of a period's times were spelled out, so that the program made up neither.
pub spec fn is_written_as(period: Period, start: Str, end: Str) -> Bool {
  times.parse_time(start) == period.start and times.parse_time(end) == period.end
}

// Reads START, END and TEXT, which is what `put_cue` writes after the id.
pub fn read_cue(line: [u8]) -> NewCue {
  claim if succeeds {
    line.utf8() is some(text)
      and text.split('\t').list() is [start, end, _]
      and is_written_as(result.period, start, end)
  }

  text = line.utf8() else fail BadInput { problem: "it isn't UTF-8" }
  [start, end, words] = text.split('\t').list()
    else fail BadInput { problem: "expected a start, an end and a text, with tabs between them" }
  NewCue { period: read_cue_period(start, end), text: unescaped(words) }
}

// Reads FROM, TO and AT.
pub fn read_stretch(line: [u8], line_number: Int) -> Stretch {
  text = line.utf8() else fail BadInput { problem: "it isn't UTF-8" }
  [from, to, at] = text.split('\t').list()
    else fail BadInput { problem: "expected FROM, TO and AT, with tabs between them" }
  source = read_range(from, to)
  Stretch { source, at: read_time(at), is_endless: to == "end", line: line_number }
}

pub fn as_edit_list(take stretches: List<Stretch>) -> EditList {
  EditList.of(stretches) catch e { fail BadInput { problem: explain(e) } }
}

fn explain(problem: BadList) -> Text {
  match problem {
    :empty => "the edit list is empty"
    :overlap(:old_film, first, second) => "line {first} and line {second} overlap in the old film"
    :overlap(:new_film, first, second) => "line {first} and line {second} overlap in the new film"
  }
}

pub fn format(cues: [FoundCue]) -> Text {
  var out = ""
  for cue in cues { put_cue(edit out, cue) }
  out
}

pub fn put_cue(edit out: Text, cue: FoundCue) {
  (start, end) = (times.format_time(cue.period.start), times.format_time(cue.period.end))
  out.add("{cue.id}\t{start}\t{end}\t{escaped(cue.text)}\n")
}

fn escaped(text: Str) -> Text {
  text.replace("\\", `\\`).replace("\n", `\n`).replace("\r", `\r`).replace("\t", `\t`)
}

fn unescaped(text: Str) -> Text {
  var out = "", rest = text
  while rest.cut('\\') is (plain, some(escape)) {
    out.add(plain)
    out.push(match escape.get(0) {
      some('\\') => '\\'
      some('n') => '\n'
      some('r') => '\r'
      some('t') => '\t'
      else => fail BadInput { problem: "a backslash has to be followed by n, r, t or another" }
    })

    rest = escape[1..]
  }

  out + rest
}

test "a printed cue reads back" (cue: FoundCue, awkward: List<u8>) {
  text = cue.text + awkward.map(n => ["\\", "n", "\n", "\r", "\t", "é"][n % 6]).join("")
  var out = ""
  put_cue(edit out, FoundCue { ..cue, text })
  expect read_cue(out.trim_prefix("{cue.id}\t").trim_suffix("\n"))
    == NewCue { period: cue.period, text }
}

test "a malformed line is refused" {
  line = each("1\t2", "1\t2\ta\tb", "2\t1\ta", "1\t2\ta\\", "1\t2\t\\é", "1 2 a")
  expect read_cue(line) fails BadInput { .. }
}

test "a cue takes one line, whatever its text" {
  var out = ""
  put_cue(edit out, FoundCue { id: 7, period: Period { start: 1, end: 2 }, text: "a\r\n\tb\\n" })
  expect out == "7\t00:00:00.001\t00:00:00.002\t" + `a\r\n\tb\\n` + "\n"
}

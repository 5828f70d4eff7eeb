// What people type and read: times, the lines of standard input, and each command's answer. A cue
// or a stretch takes one line, with tabs between its fields.
import io
import streams
import system
import ./edits { BadList, EditList, Stretch }
import ./index { Acknowledgment, Effect, FoundCue, NewCue, Preview, Status }
import ./plans { Counts }
import ./times { Offset, Period, Time }

pub data BadInput { problem: Text }

// ## Times

fn read_time(text: Str) -> Time {
  times.parse_time(text) else fail BadInput { problem: "\"{text}\" isn't a time like 1:02:03.456" }
}

pub fn read_offset(text: Str) -> Offset {
  times.parse_offset(text) else fail BadInput { problem: "\"{text}\" isn't an offset like -2.5" }
}

// Reads FROM and TO, where the word "end" stands for the last time that there is.
pub fn read_range(from: Str, to: Str) -> Period {
  times.period(read_time(from), if to == "end" { times.max_time } else { read_time(to) })
    else fail BadInput { problem: "{to} isn't after {from}" }
}

// Reads START and END. A cue that lasted until "end" could never be moved later.
pub fn read_cue_period(start: Str, end: Str) -> Period {
  if end == "end" {
    fail BadInput { problem: `a cue needs an end time, and "end" isn't one` }
  }

  read_range(start, end)
}

// Whether both of a period's times were spelled out, so that the program made up neither.
pub spec fn is_written_as(period: Period, start: Str, end: Str) -> Bool {
  times.parse_time(start) == period.start and times.parse_time(end) == period.end
}

// ## Standard input

const byte_order_mark = "\u{feff}"

// Passes on each line that isn't empty, with its number. A pipe ends in the same way whether its
// writer finished or died, so a line only counts as whole if it has its ending.
fn each_input_line(handle: fn([u8], Int) fails BadInput) {
  var input = streams.LineReader.new(system.no_limit)
  while next_line(edit input) {
    if not input.line_with_ending().ends_with("\n") {
      fail bad_line(
        input.number,
        "its line ending is missing, so the input may have been cut short",
      )
    }

    unmarked = if input.number == 1 { input.line().strip_prefix(byte_order_mark) } else { none }
    line = unmarked else input.line()
    if line.is_empty() { continue }
    handle(line, input.number) catch e { fail bad_line(input.number, e.problem) }
  }
}

fn next_line(edit input: streams.LineReader) -> Bool {
  input.next(() => io.read_stdin_chunk()) catch streams.LineTooLong(_) {
    panic("a line may have any length")
  }
}

fn bad_line(number: Int, problem: Str) -> BadInput {
  BadInput { problem: "line {number}: {problem}" }
}

pub fn read_cues() -> List<NewCue> {
  var cues = List<NewCue>()
  each_input_line((line, _) => cues.push(read_cue(line)))
  cues
}

pub fn read_edit_list() -> EditList {
  var stretches = List<Stretch>()
  each_input_line((line, number) => stretches.push(read_stretch(line, number)))
  EditList.of(stretches) catch e { fail BadInput { problem: explain(e) } }
}

// Reads START, END and TEXT, which is what `put_cue` writes after the id.
fn read_cue(line: [u8]) -> NewCue {
  claim if succeeds {
    line.utf8() is some(text)
      and text.split('\t').list() is [start, end, _]
      and is_written_as(result.period, start, end)
  }

  text = line.utf8() else fail BadInput { problem: "it isn't UTF-8" }
  [start, end, words] = text.split('\t').list()
    else fail BadInput { problem: "expected a start, an end and a text, with tabs between them" }
  NewCue { period: read_cue_period(start, end), text: unescaped(words) }
}

// Reads FROM, TO and AT.
fn read_stretch(line: [u8], line_number: Int) -> Stretch {
  text = line.utf8() else fail BadInput { problem: "it isn't UTF-8" }
  [from, to, at] = text.split('\t').list()
    else fail BadInput { problem: "expected FROM, TO and AT, with tabs between them" }
  source = read_range(from, to)
  Stretch { source, at: read_time(at), is_endless: to == "end", line: line_number }
}

fn explain(problem: BadList) -> Text {
  match problem {
    :empty => "the edit list is empty"
    :overlap(:old_film, first, second) => "line {first} and line {second} overlap in the old film"
    :overlap(:new_film, first, second) => "line {first} and line {second} overlap in the new film"
  }
}

// ## Answers

pub fn format_status(status: Status) -> Text {
  cues = counted(status.cue_count, "cue")
  "revision {status.revision}: {cues} in {counted(status.page_count, "page")}\n"
}

pub fn format_acknowledgment(done: Acknowledgment) -> Text {
  pages = counted(done.receipt.pages_written, "page")
  "revision {done.receipt.revision}: {describe(done.effect)}, wrote {pages}\n"
}

fn describe(effect: Effect) -> Text {
  match effect {
    :added(_, 0) => "added 0 cues"
    :added(id, 1) => "added cue {id}"
    :added(id, count) => "added cues {id} to {id + count - 1}"
    :removed(id) => "removed cue {id}"
    :moved(count) => "moved {counted(count, "cue")}"
    :recut(counts) => {
      "kept {counted(counts.kept, "cue")}, trimmed {counts.trimmed}, removed {counts.removed}"
    }
  }
}

// There are no commas in the number, since programs read these lines too.
fn counted(count: Int, noun: Str) -> Text {
  if count == 1 { "1 {noun}" } else { "{count} {noun}s" }
}

pub fn format_preview(preview: Preview) -> Text {
  Counts { kept, trimmed, removed } = preview.counts
  var out = "revision {preview.revision}: "
  out.add("would keep {counted(kept, "cue")}, trim {trimmed}, remove {removed}\n")
  for (loss, cue) in preview.losses {
    out.add("{loss.name}\t")
    put_cue(edit out, cue)
  }

  out
}

pub fn format_cues(cues: [FoundCue]) -> Text {
  var out = ""
  for cue in cues { put_cue(edit out, cue) }
  out
}

fn put_cue(edit out: Text, cue: FoundCue) {
  (start, end) = (times.format_time(cue.period.start), times.format_time(cue.period.end))
  out.add("{cue.id}\t{start}\t{end}\t{escaped(cue.text)}\n")
}

// ## Escapes

fn escaped(text: Str) -> Text {
  text.replace("\\", `\\`).replace("\n", `\n`).replace("\r", `\r`).replace("\t", `\t`)
}

fn unescaped(text: Str) -> Text {
  var out = "", rest = text
  while rest.cut('\\') is (plain, some(escape)) {
    out.add(plain)
    out.push(match escape.get(0) {
      some('\\') => '\\'
      some('n') => '\n'
      some('r') => '\r'
      some('t') => '\t'
      else => fail BadInput { problem: "a backslash has to be followed by n, r, t or another" }
    })

    rest = escape[1..]
  }

  out + rest
}

test "a printed cue reads back" (cue: FoundCue, awkward: List<u8>) {
  text = cue.text + awkward.map(n => ["\\", "n", "\n", "\r", "\t", "é"][n % 6]).join("")
  var out = ""
  put_cue(edit out, FoundCue { ..cue, text })
  expect read_cue(out.trim_prefix("{cue.id}\t").trim_suffix("\n"))
    == NewCue { period: cue.period, text }
}

test "a malformed line is refused" {
  line = each("1\t2", "1\t2\ta\tb", "2\t1\ta", "1\t2\ta\\", "1\t2\t\\é", "1 2 a")
  expect read_cue(line) fails BadInput { .. }
}

test "a cue takes one line, whatever its text" {
  var out = ""
  put_cue(edit out, FoundCue { id: 7, period: Period { start: 1, end: 2 }, text: "a\r\n\tb\\n" })
  expect out == "7\t00:00:00.001\t00:00:00.002\t" + `a\r\n\tb\\n` + "\n"
}

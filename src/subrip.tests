import ./times { Period }

const heading = "1\n00:00:00,001 --> 00:00:00,002\n"

fn with_text(text: Str) -> Text {
  format([FoundCue { id: 7, period: Period { start: 1, end: 2 }, text }])
}

test "any line break is one LF, and blank lines are left out" {
  text = each("a\nb", "a\r\nb", "a\rb", "a\n\nb", "a\n \t\nb", "\na\r\n\r\nb\n", "a\nb\r")
  expect with_text(text) == "{heading}a\nb\n\n"
}

test "a cue with nothing to show still has its block" {
  expect with_text(each("", " ", "\n", "\r\n\t")) == "{heading}\n\n"
}

test "an arrow is broken just in a line that has a digit from 0 to 9" {
  (text, shown) = each(
    ("0-->", "0-- >"),
    ("--->>9 -->-->", "--- >>9 -- >-- >"),
    ("1\r-->\r\n2 -->", "1\n-->\n2 -- >"),
    ("/ --> : ٣ ３", "/ --> : ٣ ３"),
    ("1 -> 2 --\n> 3", "1 -> 2 --\n> 3"),
  )
  expect with_text(text) == "{heading}{shown}\n\n"
}

test "all else in a text passes through" {
  text = each(" a\t\n\tb ", `C:\new {\an8}<i>&amp;`, "a\n\u{a0}\nb", "\u{feff}a", "2\na --> b")
  expect with_text(text) == "{heading}{text}\n\n"
}

// ## What players make of it

// A period, and the numbers that pick the parts of a text.
type Drawn = (Period, List<u8>)

fn cues_from(drawn: [Drawn], parts: [Text]) -> List<FoundCue> {
  drawn.map(((period, picks)) => {
    FoundCue { id: 7, period, text: picks.map(n => parts[n % parts.size]).join("") }
  })
}

fn period_in(line: Str) -> Period? {
  (start, end) = line.cut_text(" --> ")
  times.period(try times.parse_time(start), try times.parse_time(try end))
}

// Reads as a player does, ending a block at any blank line.
fn blocks_in(file: Str) -> List<List<Text>> {
  var blocks = List<List<Text>>(), is_in_block = false
  for line in file.split('\n') {
    if line.trim().is_empty() {
      is_in_block = false
      continue
    }

    if not is_in_block { blocks.push([]) }
    is_in_block = true
    blocks[blocks.size - 1].push(line)
  }

  blocks
}

const awkward_parts: List<Text> = ["\n", "\r", " ", "\t", "é", "\\", "\n\n{heading}"]

test "a player finds each cue's times and words, and no other cue" (drawn: List<Drawn>) {
  cues = cues_from(drawn, awkward_parts)
  file = format(cues)
  expect not file.has('\r')

  blocks = blocks_in(file)
  expect blocks.size == cues.size
  for at, cue in cues {
    lines = blocks[at]
    expect lines[0] == "{at + 1}"
    expect period_in(lines[1]) == cue.period

    // Each arrow in these texts is in a line of times.
    shown = lines[2..].join("\n")
    expect shown.words().list() == cue.text.replace("-->", "-- >").words().list()
  }
}

const forging_parts: List<Text> = [
  "\n",
  "\r",
  " ",
  "-",
  ">",
  "-->",
  "0",
  "9",
  "x",
  "00:00:07,000",
  heading,
]

// The most lenient player starts a cue at any line that has an arrow and a digit.
test "the only lines of times are the cues' own" (drawn: List<Drawn>) {
  cues = cues_from(drawn, forging_parts)
  found = format(cues).lines().filter(line => {
    line.contains("-->") and "0123456789".bytes.any(digit => line.bytes.has(digit))
  })

  expect found.size == cues.size
  for at, cue in cues { expect period_in(found[at]) == cue.period }
}

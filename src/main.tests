// These tests run the real main on a simulated machine.
import server/scenarios {
  CommandResult, check_all_or_nothing, check_concurrent, power_loss, read_file, read_file_bytes,
  run_command, start_command, write_file,
}
import ./places

// Runs a command that has to succeed, and returns what it prints.
fn output_of(arguments: Str, input: [u8] = []) -> Text {
  result = run_command(arguments, input: input)
  expect (result.exit_code, result.stderr) == (0, "")
  result.stdout
}

fn failure(exit_code: Int, message: Str) -> CommandResult {
  CommandResult { exit_code, stderr: "cuetree: {message}\n" }
}

const out_of_time = "a cue would move before zero, or past the last time"
const no_end_time = `a cue needs an end time, and "end" isn't one`
const not_an_index = "it isn't a cue index, or both its headers are lost"

fn with_empty_film(scene: fn()) {
  scenarios.run(main, autostart: false, () => {
    expect output_of("film init") == ""
    scene()
  })
}

// Three cues, from 10 to 12, from 20 to 22 and from 30 to 32.
fn with_three_cues(scene: fn()) {
  with_empty_film(() => {
    for cue in ["10 12 a", "20 22 b", "30 32 c"] { _ = output_of("film add {cue}") }
    scene()
  })
}

// Thirty cues in several leaves, with a shift pending and some free pages to reuse. The last has a
// text that's longer than a page.
fn with_busy_film(scene: fn()) {
  with_empty_film(() => {
    var input = ""
    for n in 1..=30 {
      input.add("{n * 10}\t{n * 10 + 15}\t{"x".repeat(if n < 30 { 500 } else { 5000 })}\n")
    }

    _ = output_of("film import", input)
    _ = output_of("film shift 0 end 1")
    scene()
  })
}

// The shift moves cues from several pages in among those of others.
table Action | arguments: Str {
  shift      | "film shift 150 280 -95"
  add        | "film add 55 60 new"
  remove     | "film remove 30"
  query      | "film query 0 end"
}

fn film_bytes() -> List<u8> { read_file_bytes("film") else panic("it was just made") }

fn flip_bit(at: Int) {
  var contents = film_bytes()
  contents[at] ^= 1
  write_file("film", contents)
}

// ## Arguments and help

test "bad arguments exit with 2" with scenarios {
  with_empty_film(() => {
    expect run_command("film add 2 2 x") == failure(2, "2 isn't after 2")
    expect run_command("film query soon 2") == failure(2, `"soon" isn't a time like 1:02:03.456`)
    expect run_command("film rewind").exit_code == 2
    expect output_of("--help").contains("usage")
  })
}

test "the help for --if-revision says what it's for in each command" with scenarios {
  (command, purpose) = each(
    ("add", "so that a retry is safe"),
    ("import", "so that a retry is safe"),
    ("remove", "so that a retry is safe"),
    ("shift", "so that a retry is safe"),
    ("recut", "such as a dry run's"),
  )
  with_empty_film(() => {
    expect output_of("film {command} --help")
      .contains("--if-revision N  refuse unless the index is at this revision, {purpose} (")
  })
}

test "the help shows --srt" with scenarios {
  with_empty_film(() => {
    expect output_of(each("--help", "film query --help")).contains("--srt")
  })
}

// ## Adding, removing and finding cues

test "added cues are found by the periods that they overlap" with scenarios {
  with_empty_film(() => {
    expect output_of("film query 0 end") == ""
    expect output_of("film add 1:00 1:02.5 -Later") == "revision 1: added cue 1, wrote 1 page\n"
    expect output_of("film add 1 3 Olá") == "revision 2: added cue 2, wrote 2 pages\n"

    first = "2\t00:00:01.000\t00:00:03.000\tOlá\n"
    second = "1\t00:01:00.000\t00:01:02.500\t-Later\n"
    expect output_of("film query 0 end") == first + second
    expect output_of("film query 2.999 1:00") == first
    expect output_of("film query 3 1:00.001") == second
    expect output_of("film query 3 1:00") == ""
  })
}

test "an import numbers its cues in the order of their lines" with scenarios {
  with_empty_film(() => {
    expect output_of("film import", "5\t6\ttwo\\nlines\r\n\n0:01,5\t2\t\n")
      == "revision 1: added cues 1 to 2, wrote 1 page\n"
    expect output_of("film query 0 end")
      == "2\t00:00:01.500\t00:00:02.000\t\n1\t00:00:05.000\t00:00:06.000\ttwo\\nlines\n"
    expect output_of("film import") == "revision 2: added 0 cues, wrote 2 pages\n"
  })
}

test "imported cues can be shifted, removed and added to, one after another" with scenarios {
  cues = "\u{feff}0:10\t0:12\tStays\n"
    + "0:20\t0:24,5\tPasses it\r\n\n"
    + "0:25\t0:26\tLands on it\n"
    + "0:30\t0:31\t\n"
    + "0:29.999\t0:40\tLast in the range\n"
  with_empty_film(() => {
    expect output_of("film import", cues) == "revision 1: added cues 1 to 5, wrote 1 page\n"
    expect output_of("film shift 0:20 0:30 -15 --if-revision 1")
      == "revision 2: moved 3 cues, wrote 2 pages\n"
    expect run_command("film shift 0 end -5.001") == failure(1, out_of_time)
    expect output_of("film remove 5") == "revision 3: removed cue 5, wrote 2 pages\n"
    expect run_command("film remove 5") == failure(1, "there's no cue 5")
    expect output_of("film add 0:09 0:10 -- -h") == "revision 4: added cue 6, wrote 2 pages\n"
    expect output_of("film query 0:09.5 0:30.001").lines() == [
      "6\t00:00:09.000\t00:00:10.000\t-h",
      "1\t00:00:10.000\t00:00:12.000\tStays",
      "3\t00:00:10.000\t00:00:11.000\tLands on it",
      "4\t00:00:30.000\t00:00:31.000\t",
    ]
  })
}

test "a cue keeps its id through a shift, and the id isn't given out again" with scenarios {
  with_three_cues(() => {
    _ = output_of("film shift 30 end -25")
    expect output_of("film remove 3") == "revision 5: removed cue 3, wrote 2 pages\n"
    expect output_of("film query 0 10") == ""
    expect run_command("film remove 3") == failure(1, "there's no cue 3")
    expect run_command("film remove 0").exit_code == 2
    expect output_of("film add 1 2 d").contains("added cue 4")
  })
}

test "a cue can't last until the word end, and so block a shift" with scenarios {
  with_empty_film(() => {
    expect output_of("film add 0:10 0:12 One") == "revision 1: added cue 1, wrote 1 page\n"
    expect run_command("film add 0:05 end Logo") == failure(2, no_end_time)

    input = "0:20\t0:22\tTwo\n0:05\tend\tLogo\n0:30\t0:32\tThree\n"
    expect run_command("film import", input: input) == failure(2, "line 2: {no_end_time}")
    expect output_of("film check") == "revision 1: 1 cue in 1 page\n"

    expect output_of("film add 0:05 1:30:00 end") == "revision 2: added cue 2, wrote 2 pages\n"
    expect output_of("film shift 0 end 1") == "revision 3: moved 2 cues, wrote 2 pages\n"
    expect output_of("film query 0 end")
      == "2\t00:00:06.000\t01:30:01.000\tend\n1\t00:00:11.000\t00:00:13.000\tOne\n"
  })
}

test "status and check show the revision and the size" with scenarios {
  with_three_cues(() => {
    expect output_of("film {each("status", "check")}") == "revision 3: 3 cues in 4 pages\n"
  })
}

// ## Shifts

test "a shifted cue can pass one, and land on another" with scenarios {
  with_three_cues(() => {
    expect output_of("film shift 10 20 +20.5") == "revision 4: moved 1 cue, wrote 2 pages\n"
    expect output_of("film query 0 20") == ""
    expect output_of("film query 31 32")
      == "3\t00:00:30.000\t00:00:32.000\tc\n1\t00:00:30.500\t00:00:32.500\ta\n"

    expect output_of("film shift 30 end -0:30") == "revision 5: moved 2 cues, wrote 2 pages\n"
    expect output_of("film query 2 21")
      == "1\t00:00:00.500\t00:00:02.500\ta\n2\t00:00:20.000\t00:00:22.000\tb\n"
  })
}

test "a shift that would move any cue out of time moves none" with scenarios {
  with_three_cues(() => {
    before = output_of("film query 0 end")
    expect run_command("film shift 0 end {each("-10.001", "999999999999968.001")}")
      == failure(1, out_of_time)
    expect output_of("film query 0 end") == before
  })
}

test "a cue may end at the last time that there is, and the word end reaches it" with scenarios {
  with_empty_film(() => {
    _ = output_of("film add 999999999999999.999 277777777777:46:40 last")
    expect output_of("film query 0 end")
      == "1\t277777777777:46:39.999\t277777777777:46:40.000\tlast\n"
    expect run_command("film shift 0 end 0.001") == failure(1, out_of_time)
    expect output_of("film shift 0 end -999999999999999").contains("moved 1 cue")
    expect output_of("film query 0 end") == "1\t00:00:00.999\t00:00:01.000\tlast\n"
  })
}

// ## Recuts

const reel_cues = "0:01\t0:03\tTitle\n"
  + "0:09\t0:11\tAcross two shots\n"
  + "0:18\t0:23\tRuns into the cut\n"
  + "0:20\t0:30\tOnly\\ntouches\n"
  + "0:29\t0:32\tRuns out of the cut\n"
  + "0:39\t0:43\tMostly in the later\n"
  + "0:38\t0:42\tA tie\n"
  + "1:00\t1:02\tCredits\n"

const reel_edits =
  "0:40\t0:50\t0:20\n0:10\t0:20\t0:10\r\n\n0:50\tend\t0:45,5\n0:30\t0:40\t0:32\n0\t0:10\t0\n"

const recut_commands: List<Text> = ["film recut", "film recut --dry-run"]

fn with_reel(scene: fn()) {
  with_empty_film(() => {
    expect output_of("film import", reel_cues) == "revision 1: added cues 1 to 8, wrote 1 page\n"
    scene()
  })
}

test "a recut moves, trims and removes cues as one change" with scenarios {
  with_reel(() => {
    expect output_of("film recut --if-revision 1", reel_edits)
      == "revision 2: kept 7 cues, trimmed 4, removed 1, wrote 2 pages\n"
    expect run_command("film recut --if-revision 1", input: reel_edits)
      == failure(1, "the index is at revision 2, not 1")
    expect output_of("film query 0 end").lines() == [
      "1\t00:00:01.000\t00:00:03.000\tTitle",
      "2\t00:00:09.000\t00:00:11.000\tAcross two shots",
      "3\t00:00:18.000\t00:00:20.000\tRuns into the cut",
      "6\t00:00:20.000\t00:00:23.000\tMostly in the later",
      "5\t00:00:32.000\t00:00:34.000\tRuns out of the cut",
      "7\t00:00:40.000\t00:00:42.000\tA tie",
      "8\t00:00:55.500\t00:00:57.500\tCredits",
    ]
  })
}

test "a dry run lists what a recut would trim and remove, and changes nothing" with scenarios {
  with_reel(() => {
    before = film_bytes()
    expect output_of("film recut --dry-run", reel_edits)
      == "revision 1: would keep 7 cues, trim 4, remove 1\n"
        + "trimmed\t3\t00:00:18.000\t00:00:23.000\tRuns into the cut\n"
        + "removed\t4\t00:00:20.000\t00:00:30.000\tOnly\\ntouches\n"
        + "trimmed\t5\t00:00:29.000\t00:00:32.000\tRuns out of the cut\n"
        + "trimmed\t7\t00:00:38.000\t00:00:42.000\tA tie\n"
        + "trimmed\t6\t00:00:39.000\t00:00:43.000\tMostly in the later\n"
    expect run_command("film recut --dry-run --if-revision 2", input: reel_edits)
      == failure(1, "the index is at revision 1, not 2")
    expect film_bytes() == before

    _ = output_of("film recut", "0\t5\t0\n")
    expect output_of("film recut --if-revision 2 --dry-run", reel_edits)
      == "revision 2: would keep 1 cue, trim 0, remove 0\n"
  })
}

test "a recut makes a revision and gives all three counts, whatever it changes" with scenarios {
  with_three_cues(() => {
    expect output_of("film recut", "0\tend\t0\n")
      == "revision 4: kept 3 cues, trimmed 0, removed 0, wrote 2 pages\n"
    expect output_of("film recut", "20.5\t21\t0\n")
      == "revision 5: kept 1 cue, trimmed 1, removed 2, wrote 2 pages\n"
    expect output_of("film query 0 end") == "2\t00:00:00.000\t00:00:00.500\tb\n"
    expect output_of("film recut", "1\tend\t0\n")
      == "revision 6: kept 0 cues, trimmed 0, removed 1, wrote 1 page\n"
    expect output_of("film recut", "1\tend\t0\n")
      == "revision 7: kept 0 cues, trimmed 0, removed 0, wrote 0 pages\n"
    expect output_of("film add 1 2 d").contains("added cue 4")
  })
}

test "a recut is refused just if a kept cue would end past the last time" with scenarios {
  with_three_cues(() => {
    before = film_bytes()
    expect run_command(each(recut_commands), input: "0\t15\t0\n30\t31\t999999999999999.001\n")
      == failure(1, out_of_time)
    expect film_bytes() == before

    // A cue fits once it's trimmed, and a stretch needn't fit if its cues do.
    list = each("30\t31\t999999999999999\n", "31\tend\t999999999999999\n")
    expect output_of("film recut", list).contains("kept 1 cue, trimmed 1, removed 2")
    expect output_of("film query 0 end") == "3\t277777777777:46:39.000\t277777777777:46:40.000\tc\n"
  })
}

// ## SubRip

const talk_cues = "0:20\t0:22\tA friend.\n"
  + "0:10\t0:12.5\tWho goes there?\n"
  + "0:30\t0:33.007\t- Pass.\\n- <i>Gracias, señor.</i>\n"
  + "0:20\t0:21\tOpen C:\\\\new\n"
  + "100:00:00\t100:00:01\tThe end\n"

fn with_talk(scene: fn()) {
  with_empty_film(() => {
    expect output_of("film import", talk_cues) == "revision 1: added cues 1 to 5, wrote 1 page\n"
    scene()
  })
}

test "SubRip numbers each answer's cues from 1, and changes nothing" with scenarios {
  with_talk(() => {
    before = film_bytes()
    expect output_of("film query 0 end --srt")
      == "1\n00:00:10,000 --> 00:00:12,500\nWho goes there?\n\n"
        + "2\n00:00:20,000 --> 00:00:22,000\nA friend.\n\n"
        + "3\n00:00:20,000 --> 00:00:21,000\nOpen C:\\new\n\n"
        + "4\n00:00:30,000 --> 00:00:33,007\n- Pass.\n- <i>Gracias, señor.</i>\n\n"
        + "5\n100:00:00,000 --> 100:00:01,000\nThe end\n\n"
    expect output_of("film query 0:21 0:31 --srt")
      == "1\n00:00:20,000 --> 00:00:22,000\nA friend.\n\n"
        + "2\n00:00:30,000 --> 00:00:33,007\n- Pass.\n- <i>Gracias, señor.</i>\n\n"
    expect output_of("film query 0:12.5 0:20 --srt") == ""
    expect run_command("film query 0:20 0:10 --srt") == failure(2, "0:10 isn't after 0:20")
    expect film_bytes() == before
  })
}

test "SubRip has the times that a recut gave" with scenarios {
  with_talk(() => {
    expect output_of("film recut", "0:31\t0:40\t0\n0\t0:15\t0:09\n")
      == "revision 2: kept 2 cues, trimmed 1, removed 3, wrote 2 pages\n"
    expect output_of("film query 0 end --srt")
      == "1\n00:00:00,000 --> 00:00:02,007\n- Pass.\n- <i>Gracias, señor.</i>\n\n"
        + "2\n00:00:19,000 --> 00:00:21,500\nWho goes there?\n\n"
  })
}

test "SubRip is right to the last millisecond that there is" with scenarios {
  with_empty_film(() => {
    _ = output_of("film add 999999999999999.999 1000000000000000 last")
    expect output_of("film query 0 end --srt")
      == "1\n277777777777:46:39,999 --> 277777777777:46:40,000\nlast\n\n"
  })
}

test "in SubRip, a text can't pass for another cue" with scenarios {
  forged = `x\n9\n00:00:07,000 --> 00:00:08,000\ny`
  signs = `EXIT -->\nGates ---> 4-->6`
  with_empty_film(() => {
    _ = output_of("film import", "1\t2\t{forged}\n3\t4\tDo not open.\n5\t6\t{signs}\r\n")
    expect output_of("film query 0 end --srt")
      == "1\n00:00:01,000 --> 00:00:02,000\nx\n9\n00:00:07,000 -- > 00:00:08,000\ny\n\n"
        + "2\n00:00:03,000 --> 00:00:04,000\nDo not open.\n\n"
        + "3\n00:00:05,000 --> 00:00:06,000\nEXIT -->\nGates --- > 4-- >6\n\n"

    _ = output_of("film recut --if-revision 1", "0\t2\t0\n3\tend\t100\n")
    expect output_of("film query 0 end")
      == "1\t00:00:01.000\t00:00:02.000\t{forged}\n"
        + "2\t00:01:40.000\t00:01:41.000\tDo not open.\n"
        + "3\t00:01:42.000\t00:01:43.000\t{signs}\n"
  })
}

// ## Input that's malformed or cut short

test "an import with a bad line adds nothing" with scenarios {
  with_empty_film(() => {
    expect run_command("film import", input: "1\t2\ta\n4\t3\tb\n")
      == failure(2, "line 2: 3 isn't after 4")
    expect output_of("film status") == "revision 0: 0 cues in 0 pages\n"
  })
}

test "a bad edit list exits with 2, and names its lines" with scenarios {
  command = each(recut_commands)
  with_reel(() => {
    before = film_bytes()
    for (list, problem) in [
      ("", "the edit list is empty"),
      ("\n", "the edit list is empty"),
      ("0\t1\t0\n\n2\t3\n", "line 3: expected FROM, TO and AT, with tabs between them"),
      ("0\t1\t0\t\n", "line 1: expected FROM, TO and AT, with tabs between them"),
      ("2\t2\t0\n", "line 1: 2 isn't after 2"),
      ("end\tend\t0\n", `line 1: "end" isn't a time like 1:02:03.456`),
      ("0\t1\tend\n", `line 1: "end" isn't a time like 1:02:03.456`),
      ("0\t1\t-1\n", `line 1: "-1" isn't a time like 1:02:03.456`),
      ("5\t9\t5\n0\t6\t0\n", "line 1 and line 2 overlap in the old film"),
      ("0\t0:20\t0\n\n0:30\tend\t0:19.999\n", "line 1 and line 3 overlap in the new film"),
      ("0\t5\t0\n5\t9\t5\n20\t21\t7\n", "line 2 and line 3 overlap in the new film"),
      ("9\tend\t0\n0\t1\t999999999999999\n", "line 1 and line 2 overlap in the new film"),
    ] {
      expect run_command(command, input: list) == failure(2, problem)
    }

    expect film_bytes() == before
  })
}

fn cut_short(line_number: Int) -> CommandResult {
  failure(2, "line {line_number}: its line ending is missing, so the input may have been cut short")
}

test "half a text isn't imported, and half a time isn't used in a recut" with scenarios {
  with_three_cues(() => {
    before = film_bytes()
    expect run_command("film import", input: "1\t2\tStop.\n3\t4\tDo not o") == cut_short(2)
    expect run_command("film recut", input: "0\t2\t0\n3\tend\t10") == cut_short(2)
    expect run_command("film recut --dry-run", input: "0\t2\t0\r\n\r\n3\tend\t100") == cut_short(3)
    expect film_bytes() == before
  })
}

const whole_cues = "\u{feff}1\t2\tOlá\r\n\r\n3\t45\ta\\nb\n\n"
const whole_edits = "\u{feff}0\t25\t0\r\n\r\n30\tend\t100\n\n"

test "wherever input is cut, it's refused unless that's just after a line ending" with scenarios {
  set_time_limit(120s)
  (command, whole) = each(
    ("film import", whole_cues),
    ("film recut", whole_edits),
    ("film recut --dry-run", whole_edits),
  )
  with_three_cues(() => {
    for size in 1..=whole.size {
      (input, before) = (whole.bytes[..size], film_bytes())
      if input.ends_with("\n") {
        _ = output_of(command, input)
      } else {
        expect run_command(command, input: input)
          == cut_short(1 + input.count(byte => byte == '\n'))
        expect film_bytes() == before
      }
    }
  })
}

test "a bad line is reported ahead of a later one that's cut short" with scenarios {
  with_empty_film(() => {
    expect run_command(each("film import", "film recut"), input: "2\t1\t0\n3")
      == failure(2, "line 1: 1 isn't after 2")
  })
}

// ## Acknowledgments and retries

test "a change that can't be acknowledged exits with 4" with scenarios {
  with_empty_film(() => {
    process = start_command("film add 1 2 x")
    process.close_output()
    expect process.wait_for_exit(1m) == 4
    expect process.stderr().starts_with("cuetree: saved revision 1, but")
  })
}

test "a change that names its revision is made only once" with scenarios {
  with_three_cues(() => {
    command = "film {each("shift 0 end 1", "add 1 2 d", "remove 1", "import")} --if-revision 3"
    expect output_of(command).starts_with("revision 4:")
    after = output_of("film query 0 end")
    expect run_command(command) == failure(1, "the index is at revision 4, not 3")
    expect output_of("film query 0 end") == after
  })
}

test "whatever fails, a retried shift is applied exactly once, and lasts" with scenarios {
  set_time_limit(120s)
  with_busy_film(() => {
    write_file("control", film_bytes())
    _ = output_of("control shift 150 280 -95")

    command = "film shift 150 280 -95 --if-revision 2"
    first = simulate(() => run_command(command))
    retry = run_command(command)
    if first.exit_code == 0 or retry.exit_code != 0 {
      expect retry == failure(1, "the index is at revision 3, not 2")
    }

    // Only 4 says that the change may have been saved.
    if 1 <= first.exit_code <= 3 { expect retry.exit_code == 0 }

    power_loss()
    expect output_of("film query 0 end") == output_of("control query 0 end")
    expect output_of("film check") == output_of("control check")
  })
}

// ## Faults, and commands that run at once

const reads: List<Text> = ["film query 0 end", "film check"]

// This swaps two parts of the busy film, trims cues, and removes the one with the long text.
const busy_edits = "0\t125\t200\n125\t215\t0\n"

test "whatever fails, an index is made whole or not at all" with scenarios {
  set_time_limit(120s)
  scenarios.run(main, autostart: false, () => {
    simulate(() => { _ = run_command("film init") })
    if read_file_bytes("film") is none { _ = output_of("film init") }
    _ = output_of("film add 1 2 a")
    power_loss()
    expect output_of("film check") == "revision 1: 1 cue in 1 page\n"
  })
}

test "whatever fails, a change is made whole or not at all" with scenarios {
  set_time_limit(120s)
  action = each(Action.shift, Action.add, Action.remove)
  with_busy_film(() => check_all_or_nothing(action.arguments, reads: reads))
}

test "whatever fails, an import is made whole or not at all" with scenarios {
  set_time_limit(120s)
  input = "5\t6\t{"y".repeat(9000)}\n205\t206\tshort\n"
  with_busy_film(() => check_all_or_nothing("film import", input: input, reads: reads))
}

test "whatever fails, a recut is made whole or not at all" with scenarios {
  set_time_limit(120s)
  with_busy_film(() => check_all_or_nothing("film recut", input: busy_edits, reads: reads))
}

test "two commands at once act as if one ran after the other" with scenarios {
  set_time_limit(120s)
  (first, second) = (each(Action.all), each(Action.all))
  with_busy_film(() => check_concurrent(first.arguments, second.arguments, reads: reads))
}

test "a recut and another command at once act as if one ran after the other" with scenarios {
  set_time_limit(120s)
  other = each(
    Action.shift.arguments,
    Action.query.arguments,
    "film recut --if-revision 2",
    "film recut --dry-run",
  )
  (first, second) = each(("film recut", other), (other, "film recut"))
  with_busy_film(() => {
    check_concurrent(first, second, reads: reads, first_input: busy_edits, second_input: busy_edits)
  })
}

// ## Damaged files

test "a check finds damage that a status doesn't read" with scenarios {
  with_empty_film(() => {
    _ = output_of("film add 1 2 a")
    flip_bit(places.first_page)
    expect output_of("film status") == "revision 1: 1 cue in 1 page\n"
    expect run_command("film {each("check", "query 0 end", "query 0 end --srt")}")
      == failure(3, "film is damaged: page 1 has a bad checksum")
  })
}

test "a change to a file whose end is missing exits with 3, and writes nothing" with scenarios {
  with_busy_film(() => {
    whole = film_bytes()
    cut = whole[..whole.size - places.block_size]
    write_file("film", cut)
    expect run_command(each(Action.shift, Action.add, Action.remove).arguments)
      == failure(3, "film is damaged: its end is missing")
    expect read_file_bytes("film") == copy cut
  })
}

const header_warning =
  "cuetree: film: one copy of the header is damaged, and the next change will mend it\n"

test "a check warns of a damaged copy of the header, until any change mends it" with scenarios {
  with_three_cues(() => {
    flip_bit(each(places.headers) + places.revision_byte)
    before = film_bytes()
    usual = output_of("film status")
    _ = output_of("film query 0 end")
    expect run_command("film check") == CommandResult { stdout: usual, stderr: header_warning }
    expect film_bytes() == before

    _ = output_of("film {each("shift 0 end 1", "shift 0 1 0", "add 1 2 d", "remove 1", "import")}")
    expect output_of("film check").starts_with("revision 4:")
  })
}

// What may have become of one copy of the header. A stale one is whole, but a revision behind.
type Fate = current | stale | zeroed | flipped(at: HeaderByte)
type HeaderByte = Int where 0 <= it < places.header_size

test "a check passes in silence just when both copies are whole" (fates: [Fate; 2]) with scenarios {
  set_time_limit(120s)
  with_empty_film(() => {
    stale = copy film_bytes()[..places.header_size]
    _ = output_of("film add 1 2 a")
    var contents = film_bytes()
    for which, fate in fates {
      edit header = contents[places.headers[which]..][..places.header_size]
      match fate {
        :current => {}
        :stale => header.copy_from(stale)
        :zeroed => header.fill(0)
        :flipped(at) => header[at] ^= 1
      }
    }

    write_file("film", contents)
    result = run_command("film check")
    match fates.count(fate => fate is :zeroed | :flipped(_)) {
      0 => expect result == CommandResult { stdout: output_of("film status") }
      1 => {
        expect result == CommandResult { stdout: output_of("film status"), stderr: header_warning }
        expect film_bytes() == contents
      }
      else => {
        expect result == failure(3, "film is damaged: {not_an_index}")
      }
    }
  })
}

test "a check that finds other damage doesn't say that a change will mend it" with scenarios {
  with_empty_film(() => {
    _ = output_of("film add 1 2 a")
    flip_bit(each(places.headers) + places.revision_byte)
    flip_bit(places.first_page)
    expect run_command("film check") == failure(3, "film is damaged: page 1 has a bad checksum")
  })
}

// ## Files that aren't indexes

test "trouble with the file exits with 3" with scenarios {
  with_empty_film(() => {
    expect run_command("film init") == failure(3, "film: it already exists")
    expect run_command("typo add 1 2 x") == failure(3, "typo: no such file or folder")
    expect read_file("typo") is none

    write_file("notes", "precious")
    expect run_command("notes add 1 2 x") == failure(3, "notes is damaged: {not_an_index}")
    expect read_file("notes") == "precious"
  })
}

test "a missing file or a folder is named as it was typed" with scenarios {
  command = each("query 0 end", "query 0 end --srt", "status", "check", "add 1 2 x")
  with_empty_film(() => {
    write_file("folder/notes", "")
    expect run_command("typo {command}") == failure(3, "typo: no such file or folder")
    expect run_command("folder {command}") == failure(3, "folder: it's a folder")
  })
}

// This is laid out as `tar cf film.tar notes film script` does it, for 3,000 zeros of notes.
fn archive_of(film: [u8]) -> List<u8> {
  notes = "notes".pad_end(512, '\0') + "\0".repeat(3072)
  concat([notes, "film".pad_end(512, '\0'), film, "script".pad_end(512, '\0'), "1\n".repeat(9000)])
}

test "an archive that holds an index 4,096 bytes in is refused, and left as it is" with scenarios {
  with_empty_film(() => {
    if each(true, false) { _ = output_of("film add 1 2 x") }
    archive = archive_of(film_bytes())
    write_file("film.tar", archive)
    command = each("shift 0 end 1", "shift 0 end 1 --if-revision 9", "add 1 2 y", "status")
    result = run_command("film.tar {command}")
    expect read_file_bytes("film.tar")?.size == archive.size
    expect read_file_bytes("film.tar") == archive
    expect result == failure(3, "film.tar is damaged: {not_an_index}")
  })
}

// The command that drives the storage engine: its options, and its exit codes.
import cli
import io
import system
import unix { Stderr }
import ./edits { EditList }
import ./fields { Damaged }
import ./index { Acknowledgment, NewCue, Request, WrongRevision }
import ./lines { BadInput }
import ./pager { InDoubt }
import ./spans { CueId }
import ./subrip
import ./times { OutOfTime }
import ./tree { NoSuchCue }

// Nothing is acknowledged before it's committed.
claim before acknowledge(_) { pager.Transaction.commit returned _ }

// Output is only written by calls that fail if it's lost. `cli.read` is told not to print.
claim never uses Stdout except [io.with_stdout, io.write_stdout, report_usage, cli.read]

// Input is only read by the function that notices if it's cut short.
claim never uses Stdin except [lines.each_input_line]

// The file is only used under its lock, and only changed by whoever has that to itself.
claim before io.File.read_exact(_, _, _) { io.File.lock returned _ }
claim before io.File.write_at(_, _, _) { io.File.lock(shared: false) returned _ }
claim never uses io.File.unlock

// The file is only changed by way of functions whose claims say where they may write.
claim never uses io.File.resize except [pager.Transaction.cut_tail]

claim never uses files except [
  files.read,
  io.save_new,
  io.open_to_write,
  io.File.lock,
  io.File.resize,
  io.File.sync,
  io.sync_parent,
  pager.write_header,
  pager.Transaction.write,
  pager.Transaction.write_free_list,
]

// Keeps subtitle cues in a file. A time is [[HOURS:]MINUTES:]SECONDS[.FRACTION]. A period includes
// its start but not its end. In shift, recut and query, TO may be the word "end". With --srt, a
// query answers as SubRip.
data Options { file: cli.File, command: Command }

type Command =
  | init  // make an empty index
  | add(start: Text, end: Text, text: cli.AnyText, Condition)  // add a cue
  | import(Condition)  // add the cues on standard input
  | remove(id: CueId, Condition)  // remove a cue
  | shift(from: Text, to: Text, offset: Text, Condition)  // move the cues that start in a period
  | recut(RecutOptions)  // keep and move the stretches on standard input: FROM, TO and AT
  | query(from: Text, to: Text, QueryOptions)  // list the cues that overlap a period
  | status  // show the revision and the size
  | check  // show them after checking every page

data Condition {
  if_revision: Size?,  // refuse unless the index is at this revision, so that a retry is safe
}

// This has an `if_revision` of its own, and not a Condition, because its help reads differently.
data RecutOptions {
  dry_run: Bool,       // change nothing, and list the cues that would be trimmed or removed
  if_revision: Size?,  // refuse unless the index is at this revision, such as a dry run's
}

data QueryOptions {
  srt: Bool,  // give the answer as SubRip, which players take
}

Options is cli.Cli { file as "FILE", command as "COMMAND" }
Condition is cli.Cli { if_revision as "--if-revision N" }
RecutOptions is cli.Cli { dry_run as "--dry-run", if_revision as "--if-revision N" }
QueryOptions is cli.Cli { srt as "--srt" }

table Exit       | code: u8 {
  refused        | 1
  bad_input      | 2
  file_trouble   | 3
  // This is the only failure after which the index may have changed.
  unacknowledged | 4
}

// A change was saved, but the caller couldn't be told.
data LostAcknowledgment { revision: Size, cause: io.Error }

fn run(path: Path, command: Command) {
  // An added cue has the times that were typed.
  claim before index.apply(_, request, _) {
    if command is :add(start, end, _, _) {
      request is :add([cue]) and lines.is_written_as(cue.period, start, end)
    }
  }

  // Bad input never reaches the index, so it uses up no id and no revision.
  claim if fails BadInput(_) { index.apply never called }

  // A dry run makes no revision.
  claim if command is :recut(RecutOptions { dry_run: true, .. }) {
    pager.Transaction.commit never called
  }

  // Nor does a query, in either format.
  claim if command is :query(_, _, _) { pager.Transaction.commit never called }

  // This ties main's claim about `index.check` to the command.
  claim if succeeds and command is :check { index.check(path) returned _ }

  match command {
    :init => index.create(path)
    :add(start, end, text, condition) => {
      cue = NewCue { period: lines.read_cue_period(start, end), text: as_typed(text) }
      change(path, :add([cue]), condition.if_revision)
    }
    :import(condition) => change(path, :add(lines.read_cues()), condition.if_revision)
    :remove(id, condition) => change(path, :remove(id), condition.if_revision)
    :shift(from, to, offset, condition) => {
      request = Request.shift(lines.read_range(from, to), lines.read_offset(offset))
      change(path, request, condition.if_revision)
    }
    :recut(options) => recut(path, lines.read_edit_list(), options)
    :query(from, to, options) => query(path, lines.read_range(from, to), options)
    :status => show(lines.format_status(index.status(path)))
    :check => check(path)
  }
}

fn check(path: Path) {
  status = index.check(path)
  show(lines.format_status(status))
  if status.has_damaged_header {
    warn("{path}: one copy of the header is damaged, and the next change will mend it")
  }
}

// This fails if the warning is lost, since silence would say that all is well.
fn warn(message: Str) {
  if Stderr.write(system.raw_name_bytes("cuetree: {message}\n")) is :failed(reason) {
    fail io.Error { path: "standard error", reason }
  }
}

fn show(answer: Str) { io.with_stdout(print => print(answer)) }

fn as_typed(argument: cli.AnyText) -> Text {
  system.raw_name_bytes(argument.text()).into_text()
    else fail BadInput { problem: "the text isn't UTF-8" }
}

// The file is unlocked before anything is printed, so a slow reader holds nobody up.
fn query(path: Path, period: times.Period, options: QueryOptions) {
  // It writes no page, and makes no revision.
  claim pager.Transaction.write never called and pager.publish never called

  // The SubRip that's printed has just the cues that were found, in their order.
  claim if succeeds and options.srt {
    any index.query(opened, asked) returned found {
      opened == path and asked == period and io.printed() == subrip.file_of(found)
    }
  }

  cues = index.query(path, period)
  show(if options.srt { subrip.format(cues) } else { lines.format_cues(cues) })
}

fn recut(path: Path, take list: EditList, options: RecutOptions) {
  if options.dry_run {
    show(lines.format_preview(index.preview(path, list, options.if_revision)))
  } else {
    change(path, :recut(list), options.if_revision)
  }
}

fn change(path: Path, take request: Request, if_revision: Size?) {
  acknowledge(index.apply(path, request, if_revision))
}

fn acknowledge(done: Acknowledgment) {
  io.write_stdout(lines.format_acknowledgment(done)) catch cause {
    fail LostAcknowledgment { revision: done.receipt.revision, cause }
  }
}

fn report(exit: Exit, message: Str) -> u8 {
  io.report(exit.code, "cuetree: {system.unquoted_line(message)}")
}

// Shows the help, or what's wrong with the arguments.
fn report_usage(stop: cli.Error) -> u8 {
  var code: u8 = 0
  io.with_stdout(_ => { code = cli.report(stop) }) catch e {
    return report(:file_trouble, e.unquoted())
  }

  code
}

fn main() -> u8 {
  // A check never passes in silence while the file hangs on one copy of its header.
  claim if result == 0 {
    index.check never called or Stderr.write returned :done or pager.are_both_headers_whole()
  }

  options = cli.read<Options>("cuetree", prints_help: false) catch e { return report_usage(e) }
  run(options.file.path(), options.command) catch failure {
    return match failure {
      WrongRevision(e) => report(:refused, "the index is at revision {e.actual}, not {e.expected}")
      NoSuchCue(e) => report(:refused, "there's no cue {e.id}")
      OutOfTime(_) => report(:refused, "a cue would move before zero, or past the last time")
      BadInput(e) => report(:bad_input, e.problem)
      io.Error(e) => report(:file_trouble, e.unquoted())
      Damaged(e) => report(:file_trouble, "{options.file.text()} is damaged: {e.problem}")
      InDoubt(e) => {
        report(:unacknowledged, "the change may or may not be saved: {e.cause.unquoted()}")
      }
      LostAcknowledgment(e) => {
        report(:unacknowledged, "saved revision {e.revision}, but: {e.cause.unquoted()}")
      }
    }
  }

  0
}

// calldesk SETUP [FEED] [--resume N]
//
// Drives a Desk from a feed that has one JSON event on each line, and prints the presenters'
// script.
import calldesk { Desk, Event, Setup, Subject }
import cli
import io
import json
import system

// Prints what may be said on air about each race and the chamber, as a feed of events changes it.
data Options {
  setup: cli.File,     // the chamber, its races and the team's rules, as JSON
  feed: cli.File?,     // one JSON event on each line (standard input if it's left out)
  resume: LineCount?,  // restart: apply the feed's first N lines, and then print how things stand
}

Options is cli.Cli { setup as "SETUP", feed as "FEED", resume as "--resume N" }

type LineCount = Int where it >= 0

const exit_refused: u8 = 1
const exit_bad_input: u8 = 2
const exit_unwritten: u8 = 3

type Unwritten { cause: io.Error }

type BadRestart = feed_ends_before(Int)

BadRestart is Shown {
  fn text(self) -> Text {
    match self {
      :feed_ends_before(line) => "the feed ends before line {line}"
    }
  }
}

fn main() -> u8 {
  options = cli.read<Options>("calldesk") catch e { return cli.report(e) }
  var desk = Desk.new(json.decode_strict<Setup>(io.read(options.setup.path()))) catch e {
    return report(exit_bad_input, "setup: {e}")
  }

  run(edit desk, options.feed, options.resume) catch e {
    match e {
      io.Error(cause) => report(exit_bad_input, "feed: {cause}")
      BadRestart(reason) => report(exit_bad_input, "the restart is refused: {reason}")
      Unwritten(lost) => report(exit_unwritten, "the script can't be written: {lost.cause}")
    }
  }
}

fn run(edit desk: Desk, feed: cli.File?, resume: LineCount?) -> u8 {
  // Words are only written by a call that reports a failure, and the desk takes no more events
  // after one.
  claim never uses Console except [io.write_stdout]
  claim before Desk.apply { io.write_stdout never failed }
  claim if succeeds { write never failed }

  var reader = io.reader_or_stdin(feed?.path()), refused = List<Int>()
  if resume is some(last) {
    refused = replay(edit desk, edit reader, last)
    print_script("Resumed after line {last}", desk, desk.subjects(), refused: refused)
  } else {
    print_script("At the start", desk, desk.subjects())
  }

  has_refused = follow(edit desk, reader, resume else 0)
  print_script("At the end", desk, desk.subjects())
  if has_refused or not refused.is_empty() { exit_refused } else { 0 }
}

// Applies the feed's lines up to the last one of an earlier run, and returns those it refused.
fn replay(edit desk: Desk, edit reader: io.Reader, last: LineCount) -> List<Int> {
  // What was said then may have been withdrawn since, so none of it is printed again.
  claim io.write_stdout never called

  var refused = List<Int>()
  for line_number in 1..=last {
    line = reader.read_line() else fail BadRestart.feed_ends_before(last)
    if take_line(edit desk, line_number, line) is none { refused.push(line_number) }
  }

  refused
}

// A bad line mustn't take the desk off the air, so it's reported and the feed goes on. Returns
// whether there was one.
fn follow(edit desk: Desk, take reader: io.Reader, lines_read: LineCount) -> Bool {
  // No words are lost in silence. Whatever an event changes is written.
  claim if succeeds {
    after Desk.apply returned changed {
      changed.is_empty() or print_script(subjects: changed) returned _
    }
  }

  // Nor is a line lost in silence.
  claim if succeeds {
    after take_line(line_number: refused) returned none { print_notice(refused) returned _ }
  }

  var has_refused = false, line_number = lines_read, tally_words = calldesk.about(desk, :tally)
  reader.each_line(line => {
    line_number += 1
    changed = take_line(edit desk, line_number, line) else {
      has_refused = true
      print_notice(line_number)
      return
    }

    // Certifying a projected race changes the tally, but gives presenters nothing new to say of it.
    var repeated: Subject? = none
    if changed.has(:tally) {
      previous = replace(edit tally_words, calldesk.about(desk, :tally))
      if previous == tally_words { repeated = :tally }
    }

    if not changed.is_empty() {
      print_script("After line {line_number}", desk, changed, repeated)
    }
  })

  has_refused
}

// Returns the subjects that the line changed. If it's refused, this reports why and returns none.
fn take_line(edit desk: Desk, line_number: Int, line: [u8]) -> List<Subject>? {
  claim (result is none) == (apply_line failed _)

  apply_line(edit desk, line) catch e {
    // The JSON reader sees one line at a time, so the line number that it may give is always 1.
    reason = "{e}"
    _ = report(exit_refused, "line {line_number} is refused: {reason.trim_prefix("line 1: ")}")
    return none
  }
}

fn apply_line(edit desk: Desk, line: [u8]) -> List<Subject> {
  if line.trim().is_empty() { return [] }
  desk.apply(json.decode_strict<Event>(line))
}

// This has none of the line's text, which a presenter could take for words that they may use.
fn notice(line_number: Int) -> Text {
  "NOT FOR AIR: Line {line_number} was refused, and changed nothing.\n"
}

fn print_notice(line_number: Int) {
  claim if succeeds { io.write_stdout returned _ }

  write("== After line {line_number}\n{notice(line_number)}")
}

fn print_script(
  heading: Str,
  desk: Desk,
  subjects: [Subject],
  skipped: Subject? = none,
  refused: [Int] = [],
) {
  claim if succeeds { io.write_stdout returned _ }

  var script = "== {heading}\n"
  for line_number in refused { script.add(notice(line_number)) }
  for subject in subjects {
    if subject == skipped { continue }
    words = calldesk.about(desk, subject)
    if words.correction is some(correction) { script.add("CORRECTION OWED: {correction}\n") }
    script.add("{words.permitted}\n")
  }

  write(script)
}

fn write(script: Str) {
  io.write_stdout(script) catch e { fail Unwritten { cause: e } }
}

fn report(exit_code: u8, message: Str) -> u8 {
  io.report(exit_code, "calldesk: {system.unquoted_line(message)}")
}

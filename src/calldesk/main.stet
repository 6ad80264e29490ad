// calldesk SETUP [FEED] [--resume N [--was OLD_SETUP]]
//
// Drives a Desk from a feed that has one JSON event on each line, and prints the presenters'
// script.
import calldesk { Desk, Event, Setup, Subject, Wording }
import cli
import io
import json
import system
import ./script { Unwritten }

// Prints what may be said on air about each race and the chamber, as a feed of events changes it.
data Options {
  setup: cli.File,  // the chamber, its races and the team's rules, as JSON
  feed: cli.File?,  // one JSON event on each line (standard input if it's left out)
  resume: LineCount?,  // restart: apply the feed's first N lines, and then print how things stand
  was: cli.File?,  // refuse the restart if it would change what those lines did under this setup
} where was is none or resume is not none, "--was needs --resume"

Options is cli.Cli {
  setup as "SETUP", feed as "FEED", resume as "--resume N", was as "--was OLD_SETUP"
}

type LineCount = Int where it >= 0

const exit_refused: u8 = 1
const exit_bad_input: u8 = 2
const exit_unwritten: u8 = 3

// Why a restart is refused. Each case holds a line's number.
type BadRestart =
  | feed_ends_before(Int)
  | newly_accepted(Int)
  | newly_refused(Int)
  | script_differs(Int)

BadRestart is Shown {
  fn text(self) -> Text {
    match self {
      :feed_ends_before(line) => "the feed ends before line {line}"
      :newly_accepted(line) =>
        "line {line} is refused under the old setup, and accepted under the new one"
      :newly_refused(line) =>
        "line {line} is accepted under the old setup, and refused under the new one"
      :script_differs(line) => "the script after line {line} differs between the two setups"
    }
  }
}

fn main() -> u8 {
  options = cli.read<Options>("calldesk") catch e { return cli.report(e) }
  var desk = read_desk(options.setup.path()) catch e { return report(exit_bad_input, "setup: {e}") }
  old_desk = options.was.map(file => read_desk(file.path())) catch e {
    return report(exit_bad_input, "old setup: {e}")
  }

  run(edit desk, options.feed, options.resume, old_desk) catch e {
    match e {
      io.Error(cause) => report(exit_bad_input, "feed: {cause}")
      BadRestart(reason) => report(exit_bad_input, "the restart is refused: {reason}")
      Unwritten(lost) => report(exit_unwritten, "the script can't be written: {lost.cause}")
    }
  }
}

fn read_desk(setup: Path) -> Desk { Desk.new(json.decode_strict<Setup>(io.read(setup))) }

fn run(edit desk: Desk, feed: cli.File?, resume: LineCount?, take old_desk: Desk?) -> u8 {
  // Words are only written by a call that reports a failure, and the desk takes no more events
  // after one.
  claim never uses Console except [io.write_stdout]
  claim before Desk.apply { io.write_stdout never failed }
  claim if succeeds { script.write never failed }

  var reader = io.reader_or_stdin(feed?.path()), refused = List<Int>()
  if resume is some(last) {
    refused = replay(edit desk, edit reader, last, old_desk)
    script.print_resumed(last, refused, desk)
  } else {
    script.print_start(desk)
  }

  has_refused = follow(edit desk, reader, resume else 0)
  script.print_end(desk)
  if has_refused or not refused.is_empty() { exit_refused } else { 0 }
}

// Applies the feed's lines up to the last one of an earlier run, and returns those it refused.
// Given a desk with that run's setup, it fails unless the lines do the same on both.
fn replay(
  edit desk: Desk,
  edit reader: io.Reader,
  last: LineCount,
  take old_desk: Desk?,
) -> List<Int> {
  // What was said then may have been withdrawn since, so none of it is printed again.
  claim io.write_stdout never called

  var refused = List<Int>()
  for line_number in 1..=last {
    line = reader.read_line() else fail BadRestart.feed_ends_before(last)
    is_refused = take_line(edit desk, line_number, line) is none
    if is_refused { refused.push(line_number) }
    if edit old_desk is some(earlier) {
      var was_refused = false
      _ = apply_line(edit earlier, line) catch _ { was_refused = true }
      if was_refused and not is_refused { fail BadRestart.newly_accepted(line_number) }
      if is_refused and not was_refused { fail BadRestart.newly_refused(line_number) }
    }
  }

  if old_desk is some(earlier) and script.all_words(earlier) != script.all_words(desk) {
    fail BadRestart.script_differs(last)
  }

  refused
}

// A bad line mustn't take the desk off the air, so it's reported and the feed goes on. Returns
// whether there was one.
fn follow(edit desk: Desk, take reader: io.Reader, lines_read: LineCount) -> Bool {
  // No words are lost in silence. Whatever an event changes is written.
  claim if succeeds {
    after Desk.apply returned changed {
      changed.is_empty() or script.print_changes(changed: changed) returned _
    }
  }

  // Nor is a line lost in silence.
  claim if succeeds {
    after take_line(line_number: refused) returned none { script.print_notice(refused) returned _ }
  }

  var has_refused = false, line_number = lines_read, last_tally = calldesk.about(desk, :tally)
  reader.each_line(line => {
    line_number += 1
    changed = take_line(edit desk, line_number, line) else {
      has_refused = true
      script.print_notice(line_number)
      return
    }

    if not changed.is_empty() {
      script.print_changes(line_number, desk, changed, edit last_tally)
    }
  })

  has_refused
}

// Returns the subjects that the line changed. If it's refused, this reports why and returns none.
fn take_line(edit desk: Desk, line_number: Int, line: [u8]) -> List<Subject>? {
  claim (result is none) == (apply_line failed _)

  apply_line(edit desk, line) catch e {
    // The JSON reader sees one line at a time, so the line number that it may give is always 1.
    reason = "{e}"
    _ = report(exit_refused, "line {line_number} is refused: {reason.trim_prefix("line 1: ")}")
    return none
  }
}

fn apply_line(edit desk: Desk, line: [u8]) -> List<Subject> {
  claim if succeeds { json.decode_strict never failed and Desk.apply never failed }

  if line.trim().is_empty() { return [] }
  desk.apply(json.decode_strict<Event>(line))
}

fn report(exit_code: u8, message: Str) -> u8 {
  io.report(exit_code, "calldesk: {system.unquoted_line(message)}")
}

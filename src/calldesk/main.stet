// calldesk SETUP [FEED] [--resume N [--was OLD_SETUP]]
//
// Drives a Desk from a feed that has one JSON event on each line, and prints the presenters'
// script.
import calldesk { Desk, Setup }
import cli
import io
import json
import ./night { Night }
import ./reports { exit_bad_input, exit_refused, exit_unwritten, report }
import ./restart { BadRestart, LineCount }
import ./script { Unwritten }

// Prints what may be said on air about each race and the chamber, as a feed of events changes it.
data Options {
  setup: cli.File,  // the chamber, its races and the team's rules, as JSON
  feed: cli.File?,  // one JSON event on each line (standard input if it's left out)
  resume: LineCount?,  // restart: apply the feed's first N lines, and then print how things stand
  was: cli.File?,  // refuse the restart if it would change what those lines did under this setup
} where was is none or resume is not none, "--was needs --resume"

Options is cli.Cli {
  setup as "SETUP", feed as "FEED", resume as "--resume N", was as "--was OLD_SETUP"
}

fn main() -> u8 {
  options = cli.read<Options>("calldesk") catch e { return cli.report(e) }
  desk = read_desk(options.setup.path()) catch e { return report(exit_bad_input, "setup: {e}") }
  old_desk = options.was.map(file => read_desk(file.path())) catch e {
    return report(exit_bad_input, "old setup: {e}")
  }

  run(desk, options.feed, options.resume, old_desk) catch e {
    match e {
      io.Error(cause) => report(exit_bad_input, "feed: {cause}")
      BadRestart(reason) => report(exit_bad_input, "the restart is refused: {reason}")
      Unwritten(lost) => report(exit_unwritten, "the script can't be written: {lost.cause}")
    }
  }
}

fn read_desk(setup: Path) -> Desk { Desk.new(json.decode_strict<Setup>(io.read(setup))) }

fn run(take desk: Desk, feed: cli.File?, resume: LineCount?, take old_desk: Desk?) -> u8 {
  // Words are only written by a call that reports a failure, and the desk takes no more events
  // after one.
  claim never uses Console except [io.write_stdout]
  claim before Desk.apply { io.write_stdout never failed }
  claim if succeeds { script.write never failed }

  var reader = io.reader_or_stdin(feed?.path()), night = Night.new(desk)
  if resume is some(last) {
    restart.catch_up(edit night, edit reader, last, old_desk)
    script.print_resumed(last, night.refused_lines, night.desk)
  } else {
    script.print_start(night.desk)
  }

  follow(edit night, reader, resume else 0)
  script.print_end(night.desk)
  if night.refused_lines.is_empty() { 0 } else { exit_refused }
}

// Answers each of the remaining lines as it arrives.
fn follow(edit night: Night, take reader: io.Reader, lines_read: LineCount) {
  // No words are lost in silence. Whatever an event changes is written.
  claim if succeeds {
    after Desk.apply returned changed {
      changed.is_empty() or script.print_changes(changed: changed) returned _
    }
  }

  // Nor is a line lost in silence.
  claim if succeeds {
    after Night.apply_or_report(line_number: refused) returned none {
      script.print_notice(refused) returned _
    }
  }

  var line_number = lines_read, last_tally = calldesk.about(night.desk, :tally)
  reader.each_line(line => {
    line_number += 1
    match night.apply_or_report(line_number, line) {
      none => script.print_notice(line_number)
      some([]) => {}
      some(changed) => script.print_changes(line_number, night.desk, changed, edit last_tally)
    }
  })
}

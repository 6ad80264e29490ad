// Catches up with an earlier run, and refuses a setup that would change what that run did.
import calldesk { Desk }
import io
import ./night { Night, apply_or_fail }
import ./script

pub type LineCount = Int where it >= 0

// Why a restart is refused. Each case holds a line's number.
pub type BadRestart =
  | feed_ends_before(Int)
  | newly_accepted(Int)
  | newly_refused(Int)
  | script_differs(Int)

pub BadRestart is Shown {
  fn text(self) -> Text {
    match self {
      :feed_ends_before(line) => "the feed ends before line {line}"
      :newly_accepted(line) =>
        "line {line} is refused under the old setup, and accepted under the new one"
      :newly_refused(line) =>
        "line {line} is accepted under the old setup, and refused under the new one"
      :script_differs(line) => "the script after line {line} differs between the two setups"
    }
  }
}

// Applies the feed's lines up to the last one of an earlier run. Given a desk with that run's
// setup, it fails unless the lines do the same on both.
pub fn catch_up(edit night: Night, edit reader: io.Reader, last: LineCount, take old_desk: Desk?) {
  // What was said then may have been withdrawn since, so none of it is printed again.
  claim io.write_stdout never called

  replay(edit night, edit reader, last, (line_number, line, is_refused) => {
    if edit old_desk is some(earlier) { compare_line(edit earlier, line_number, line, is_refused) }
  })

  if old_desk is some(earlier) and script.all_words(earlier) != script.all_words(night.desk) {
    fail BadRestart.script_differs(last)
  }
}

// Tells `after_line` whether each line was refused, before the next is read.
fn replay<E>(
  edit night: Night,
  edit reader: io.Reader,
  last: LineCount,
  after_line: fn(Int, [u8], Bool) fails E,
) {
  for line_number in 1..=last {
    line = reader.read_line() else fail BadRestart.feed_ends_before(last)
    after_line(line_number, line, night.apply_or_report(line_number, line) is none)
  }
}

// Fails unless the old setup accepts or refuses the line as the new one did.
fn compare_line(edit old_desk: Desk, line_number: Int, line: [u8], is_refused: Bool) {
  var was_refused = false
  _ = apply_or_fail(edit old_desk, line) catch _ { was_refused = true }
  if was_refused and not is_refused { fail BadRestart.newly_accepted(line_number) }
  if is_refused and not was_refused { fail BadRestart.newly_refused(line_number) }
}

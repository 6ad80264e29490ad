// Applies the feed's lines to a desk, whether they're replayed or live.
import calldesk { Desk, Event, Subject }
import json
import ./reports { exit_refused, report }

pub type Night { pub readonly desk: Desk, pub readonly refused_lines: List<Int> }

pub fn Night.new(take desk: Desk) -> Night { Night { desk, refused_lines: [] } }

// Returns the subjects that the line changed. A bad line mustn't take the desk off the air, so this
// records it, reports why it's refused and returns none.
pub fn Night.apply_or_report(edit self, line_number: Int, line: [u8]) -> List<Subject>? {
  claim (result is none) == (apply_or_fail failed _)

  apply_or_fail(edit @desk, line) catch e {
    @refused_lines.push(line_number)

    // The JSON reader sees one line at a time, so the line number that it may give is always 1.
    reason = "{e}"
    _ = report(exit_refused, "line {line_number} is refused: {reason.trim_prefix("line 1: ")}")
    return none
  }
}

pub fn apply_or_fail(edit desk: Desk, line: [u8]) -> List<Subject> {
  claim if succeeds { json.decode_strict never failed and Desk.apply never failed }

  if line.trim().is_empty() { return [] }
  desk.apply(json.decode_strict<Event>(line))
}

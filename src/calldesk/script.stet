// Writes the presenters' script to standard output.
import calldesk { Desk, Subject, Wording }
import io

pub data Unwritten { cause: io.Error }

pub fn all_words(desk: Desk) -> List<Wording> {
  desk.subjects().map(subject => calldesk.about(desk, subject))
}

pub fn print_start(desk: Desk) { write("At the start", whole_script(desk)) }
pub fn print_end(desk: Desk) { write("At the end", whole_script(desk)) }

pub fn print_resumed(last: Int, refused_lines: [Int], desk: Desk) {
  write("Resumed after line {last}", refused_lines.map(notice).join("") + whole_script(desk))
}

pub fn print_notice(line_number: Int) {
  claim if succeeds { io.write_stdout returned _ }

  write_after(line_number, notice(line_number))
}

// Certifying a projected race changes the tally, but gives presenters nothing new to say of it. So
// the tally is only printed if its words differ from `last_tally`, which this keeps up to date.
pub fn print_changes(line_number: Int, desk: Desk, changed: [Subject], edit last_tally: Wording) {
  claim if succeeds { io.write_stdout returned _ }

  var body = ""
  for subject in changed {
    words = calldesk.about(desk, subject)
    if subject is :tally {
      if words == last_tally { continue }
      last_tally = words
    }

    add_words(edit body, words)
  }

  write_after(line_number, body)
}

fn whole_script(desk: Desk) -> Text {
  var body = ""
  for words in all_words(desk) { add_words(edit body, words) }
  body
}

fn add_words(edit body: Text, words: Wording) {
  if words.correction is some(correction) { body.add("CORRECTION OWED: {correction}\n") }
  body.add("{words.permitted}\n")
}

// This has none of the line's text, which a presenter could take for words that they may use.
fn notice(line_number: Int) -> Text {
  "NOT FOR AIR: Line {line_number} was refused, and changed nothing.\n"
}

fn write_after(line_number: Int, body: Str) { write("After line {line_number}", body) }

pub fn write(heading: Str, body: Str) {
  io.write_stdout("== {heading}\n{body}") catch e { fail Unwritten { cause: e } }
}

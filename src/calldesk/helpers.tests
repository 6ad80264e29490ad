// The feeds, and the pieces of a script, that the command's tests share.
import random

pub const demo_night: Str = embed "../../demo/night.jsonl"
pub const demo_script: Str = embed "../../demo/script.txt"
pub const close_night: Str = embed "../../demo/close-night.jsonl"
pub const close_script: Str = embed "../../demo/close-script.txt"

pub const cut_short = `{"type":"retract","ra`
pub const boyd_wins = "We project that Boyd (Meadow) will win North.\n"

pub table BadLine | text: Str                             | reason: Str {
  not_json        | `x`                                   | "must be JSON, but has a syntax error at byte 0"
  race            | `{"type":"retract","race":"N\nS","analyst":"Ed"}` | `there's no race "N\nS"`
  order           | `{"type":"end_review","race":"North","analyst":"Ed"}` | "the race isn't under review"
  nothing_owed    | `{"type":"control_correction_aired"}` | "no correction is owed"
  negative        | `{"type":"count","race":"North","district":"Port","votes":{"Ames":-1,"Boyd":2}}` | `"votes.*": must be at least 0`
  twice           | `{"type":"count","race":"North","district":"Port","votes":{"Ames":1,"Ames":2}}` | `"votes.*": appears twice`
  misspelled      | `{"type":"estimate","race":"North","district":"Port","uncounted":1,"districts":2}` | "districts isn't allowed here. Did you mean district?"
  district        | `{"type":"estimate","race":"North","district":"Valley","uncounted":0}` | `that race has no district "Valley"`
  candidate       | `{"type":"sign_off","race":"North","analyst":"Ed","candidate":"Cruz"}` | `that race has no candidate "Cruz"`
  analyst         | `{"type":"retract","race":"North","analyst":"Zed"}` | `"Zed" isn't on the roster`
  partial         | `{"type":"count","race":"North","district":"Port","votes":{"Ames":1},"uncounted":0}` | `the count leaves out "Boyd"`
  no_estimate     | `{"type":"estimate","race":"North","district":"Port"}` | `"uncounted": is needed`
  below_zero      | `{"type":"estimate","race":"North","district":"Port","uncounted":-1}` | `"uncounted": must be at least 0`
  no_offset       | `{"type":"clock","now":"2026-11-03T21:00:00"}` | `"now": must be a date and time, such as 2026-01-02T03:04:05Z`
  wrong_year      | `{"type":"clock","now":"2027-11-03T20:05:00-05:00"}` | "the clock can't go more than 12 hours past an open district's closing time without jump"
  wrong_zone      | `{"type":"polls_close","race":"North","district":"Hills","at":"2026-11-03T22:00:00Z"}` | `a closing time can't be brought forward without "earlier": true`
}

pub fn joined(lines: [Text]) -> Text { lines.map(line => "{line}\n").join("") }

pub fn notice_of(line: Int) -> Text {
  "NOT FOR AIR: Line {line} was refused, and changed nothing.\n"
}

pub fn refusal_of(line: Int) -> Text { "== After line {line}\n{notice_of(line)}" }

pub fn opening() -> Text { demo_script.cut_text("== After").0 }

pub fn ending(output: Str) -> Str {
  output.cut_text("== At the end\n").1 else panic("a script has an end")
}

// What a script has under this line's heading, with the heading.
pub fn printed_after(line: Int, output: Str) -> Text {
  heading = "== After line {line}\n"
  rest = output.cut_text(heading).1 else return ""
  heading + rest.cut_text("== ").0
}

// One of the demo's nights, with some lines lost, and others that are blank, wrong, damaged or out
// of their order.
pub fn untidy_night(edit rng: random.Rng) -> List<Text> {
  any_line = "{demo_night}{close_night}".lines()
  var lines = List<Text>()
  for line in if rng.below(2) == 0 { demo_night.lines() } else { close_night.lines() } {
    match rng.below(16) {
      0 => continue
      1 => lines.push(" ".repeat(rng.below(2)))
      2 => lines.push(BadLine.all[rng.below(BadLine.all.size)].text)
      3 => lines.push(line[..rng.below(line.size)])
      4 | 5 => lines.push(any_line[rng.below(any_line.size)])
      else => {}
    }

    lines.push(line)
  }

  lines
}

// These tests run the real main on a simulated machine.
import random
import server/scenarios { CommandResult, becomes_true, run_command, start_command, write_file }
import ../samples { demo_setup, demo_setup_json }

const night: Str = embed "../../demo/night.jsonl"
const script: Str = embed "../../demo/script.txt"
const close_night: Str = embed "../../demo/close-night.jsonl"
const close_script: Str = embed "../../demo/close-script.txt"

fn with_tool(scene: fn()) {
  scenarios.run(main, autostart: false, () => {
    write_file("setup", demo_setup_json)
    write_file("night", night)
    scene()
  })
}

fn joined(lines: [Text]) -> Text { lines.map(line => "{line}\n").join("") }

fn notice_of(line: Int) -> Text {
  "NOT FOR AIR: Line {line} was refused, and changed nothing.\n"
}

fn refusal_of(line: Int) -> Text { "== After line {line}\n{notice_of(line)}" }

fn opening() -> Text { script.cut_text("== After").0 }

fn ending(output: Str) -> Str {
  output.cut_text("== At the end\n").1 else panic("a script has an end")
}

test "the demo's night, from a file or from standard input" with scenarios {
  with_tool(() => {
    expect run_command("setup night") == CommandResult { stdout: script }
    expect run_command("setup", input: night.replace("\n", "\r\n") + "\n \n")
      == CommandResult { stdout: script }
  })
}

test "the demo's close night" with scenarios {
  with_tool(() => {
    expect run_command("setup", input: close_night) == CommandResult { stdout: close_script }
  })
}

// One of the close night's lines, sent after another.
table Mistimed  | line: Int | follows: Int | reason: Str {
  early_recount | 12        | 0            | "the race has polls open"
  uncounted     | 8         | 5            | "the race has uncounted votes"
  behind        | 15        | 9            | "another candidate is ahead of that one"
  twice         | 10        | 10           | "that analyst already has a confirmation in that race"
  withdrawn     | 11        | 11           | "that analyst has no confirmation to withdraw"
  in_recount    | 15        | 13           | "the race has a recount under way"
  no_recount    | 14        | 14           | "the race has no recount under way"
  stale_count   | 5         | 16           | "the race is certified, and can only be retracted"
}

test "a refused recount, confirmation or stale count says which condition failed" with scenarios {
  slip = each(Mistimed.all)
  lines = close_night.lines()
  before = lines[..slip.follows].map(line => "{line}\n").join("")
  with_tool(() => {
    clean = run_command("setup", input: before).stdout
    expect run_command("setup", input: before + lines[slip.line - 1]) == CommandResult {
      exit_code: 1,
      stdout: clean.replace("== At the end", "{refusal_of(slip.follows + 1)}== At the end"),
      stderr: "calldesk: line {slip.follows + 1} is refused: {slip.reason}\n",
    }
  })
}

table BadLine  | text: Str                             | reason: Str {
  not_json     | `x`                                   | "must be JSON, but has a syntax error at byte 0"
  race         | `{"type":"retract","race":"N\nS","analyst":"Ed"}` | `there's no race "N\nS"`
  order        | `{"type":"end_review","race":"North","analyst":"Ed"}` | "the race isn't under review"
  nothing_owed | `{"type":"control_correction_aired"}` | "no correction is owed"
  negative     | `{"type":"count","race":"North","district":"Port","votes":{"Ames":-1,"Boyd":2}}` | `"votes.*": must be at least 0`
  twice        | `{"type":"count","race":"North","district":"Port","votes":{"Ames":1,"Ames":2}}` | `"votes.*": appears twice`
  misspelled   | `{"type":"estimate","race":"North","district":"Port","uncounted":1,"districts":2}` | "districts isn't allowed here. Did you mean district?"
  district     | `{"type":"estimate","race":"North","district":"Valley","uncounted":0}` | `that race has no district "Valley"`
  candidate    | `{"type":"sign_off","race":"North","analyst":"Ed","candidate":"Cruz"}` | `that race has no candidate "Cruz"`
  analyst      | `{"type":"retract","race":"North","analyst":"Zed"}` | `"Zed" isn't on the roster`
  partial      | `{"type":"count","race":"North","district":"Port","votes":{"Ames":1},"uncounted":0}` | `the count leaves out "Boyd"`
  no_estimate  | `{"type":"estimate","race":"North","district":"Port"}` | `"uncounted": is needed`
  below_zero   | `{"type":"estimate","race":"North","district":"Port","uncounted":-1}` | `"uncounted": must be at least 0`
  no_offset    | `{"type":"clock","now":"2026-11-03T21:00:00"}` | `"now": must be a date and time, such as 2026-01-02T03:04:05Z`
  wrong_year   | `{"type":"clock","now":"2027-11-03T20:05:00-05:00"}` | "the clock can't go more than 12 hours past an open district's closing time without jump"
  wrong_zone   | `{"type":"polls_close","race":"North","district":"Hills","at":"2026-11-03T22:00:00Z"}` | `a closing time can't be brought forward without "earlier": true`
}

test "a bad line is reported, and the feed goes on without it" with scenarios {
  bad = each(BadLine.all)
  with_tool(() => {
    clean = run_command("setup", input: "\n{night}").stdout
    expect run_command("setup", input: "{bad.text}\n{night}") == CommandResult {
      exit_code: 1,
      stdout: "{opening()}{refusal_of(1)}{clean.trim_prefix(opening())}",
      stderr: "calldesk: line 1 is refused: {bad.reason}\n",
    }
  })
}

test "a sign-off under a misspelled role is reported, with the role" with scenarios {
  with_tool(() => {
    write_file(
      "setup",
      demo_setup_json.replace(`"Bo", "role": "analyst"`, `"Bo", "role": "analist"`),
    )
    run = run_command("setup night")
    expect run.exit_code == 1
    expect run.stderr
      == "calldesk: line 12 is refused: that race's policy doesn't ask for the role \"analist\"\n"
  })
}

test "a correction that wasn't aired is still owed at the end" with scenarios {
  with_tool(() => {
    output = run_command("setup", input: night.lines()[..7].join("\n")).stdout
    expect ending(output).count("CORRECTION OWED: ") == 2
  })
}

test "certifying a projected race prints no tally, since its words are the same" with scenarios {
  confirm = `{"type":"confirm","race":"North","analyst":"Ann","candidate":"Boyd"}`
  with_tool(() => {
    run = run_command("setup", input: "{night}{confirm}\n{confirm.replace("Ann", "Ed")}\n")
    expect run.stdout.contains(
      "== After line 18\nBoyd (Meadow) has won North. The result is certified.\n== At the end"
    )
  })
}

test "it stops, and says why, when the script's reader goes away" with scenarios {
  with_tool(() => {
    command = start_command("setup")
    expect becomes_true(1s, () => command.stdout().contains("At the start"))
    command.close_output()
    command.type_text(night)
    expect command.wait_for_exit(1s) == 3
    expect command.stderr()
      == "calldesk: the script can't be written: \"standard output\": it's closed\n"
  })
}

test "it stops if a notice can't be written" with scenarios {
  with_tool(() => {
    command = start_command("setup")
    expect becomes_true(1s, () => command.stdout().contains("At the start"))
    command.close_output()
    command.type_text("x\nx\n")
    expect command.wait_for_exit(1s) == 3
    expect command.stderr().lines() == [
      "calldesk: line 1 is refused: {BadLine.not_json.reason}",
      "calldesk: the script can't be written: \"standard output\": it's closed",
    ]
  })
}

test "nothing is printed without a good setup and a feed" with scenarios {
  with_tool(() => {
    write_file("wrong", demo_setup_json.replace(`"seats": 5`, `"seats": 6`))
    expect run_command("wrong night") == CommandResult {
      exit_code: 2,
      stderr: "calldesk: setup: the holdovers and the races don't add up to the chamber's seats\n",
    }

    expect run_command("x night")
      == CommandResult { exit_code: 2, stderr: "calldesk: setup: \"x\": no such file or folder\n" }
    expect run_command("setup x")
      == CommandResult { exit_code: 2, stderr: "calldesk: feed: \"x\": no such file or folder\n" }
  })
}

// Each of these would loosen the team's rules, if it were skipped, rounded or given a default.
table BadSetup | good: Str                  | bad: Str                              | reason: Str {
  misspelled   | `"lead_points": 3`         | `"lead_point": 3`                     | `"policy.lean": line 15: lead_point isn't allowed here. Did you mean lead_points?`
  too_precise  | `"lead_points": 3`         | `"lead_points": 3.004`                | `"policy.lean.lead_points": must have at most 2 digits after the point`
  no_expected  | `, "expected_votes": 4000` | ""                                    | `"races[0].districts[1].expected_votes": is needed`
  no_keep      | `"keep": {"lead_points": 0.5, "lead_over_uncounted": 50},` | ""    | `"policy.keep": is needed`
  over_100     | `"lean":`                  | `"too_close": 100.01, "lean":`        | `"policy.too_close": must be 0 to 100`
  role_twice   | `"analyst": 1,`            | `"analyst": 2, "analyst": 1,`         | `"policy.sign_offs.*, line 18": appears twice`
  not_a_flag   | `"role": "editor"`         | `"role": "editor", "any_role": "yes"` | `"analysts[2].any_role": must be true or false`
}

test "a rule that's misspelled, missing or ambiguous stops the desk from starting" with scenarios {
  slip = each(BadSetup.all)
  with_tool(() => {
    write_file("wrong", demo_setup_json.replace(slip.good, slip.bad))
    expect run_command("wrong night")
      == CommandResult { exit_code: 2, stderr: "calldesk: setup: {slip.reason}\n" }
  })
}

table Split   | meadow: Str                           | controller: Str {
  plain       | `"holdovers": 2`                      | "no party"
  tie_breaker | `"holdovers": 2, "breaks_ties": true` | "Meadow"
  label       | `"holdovers": 2, "breaks_ties": true, "can_control": false` | "no party"
}

test "an even split goes on air as the setup file says" with scenarios {
  split = each(Split.all)
  setup = demo_setup_json
    .replace(`"seats": 5`, `"seats": 8`)
    .replace(`"holdovers": 2`, `"holdovers": 4`)
    .replace(`"holdovers": 1`, split.meadow)
  with_tool(() => {
    write_file("setup", setup)
    expect run_command("setup night").stdout.lines().last_items(2) == [
      "Seats in the Senate, held over or projected: Harbor 4, Meadow 4, Independent 0. Total: 8.",
      "We project that {split.controller} will control the Senate.",
    ]
  })
}

test "a damaged setup or feed never crashes it" (position: u16, new_byte: u8, is_setup: Bool)
    with scenarios {
  var damaged = if is_setup { copy demo_setup_json } else { copy night.bytes }
  damaged[Int(position) % damaged.size] = new_byte
  with_tool(() => {
    write_file(if is_setup { "setup" } else { "night" }, damaged)
    expect run_command("setup night").exit_code <= if is_setup { 2 } else { 1 }
  })
}

// Boyd is projected in North.
const call: List<Text> = [
  `{"type":"clock","now":"2026-11-03T21:00:00-05:00"}`,
  `{"type":"count","race":"North","district":"Port","votes":{"Ames":2000,"Boyd":8000},"uncounted":0}`,
  `{"type":"sign_off","race":"North","analyst":"Ann","candidate":"Boyd"}`,
  `{"type":"sign_off","race":"North","analyst":"Ed","candidate":"Boyd"}`,
]

const cut_short = `{"type":"retract","ra`
const boyd_wins = "We project that Boyd (Meadow) will win North.\n"

test "a retraction that's cut short shows in the script at once" with scenarios {
  with_tool(() => {
    command = start_command("setup")
    command.type_text(joined(call + [cut_short]))
    expect becomes_true(1s, () => command.stdout().ends_with(refusal_of(5)))

    run = run_command("setup", input: joined(call) + cut_short)
    expect run.exit_code == 1
    expect run.stdout.contains("{refusal_of(5)}== At the end\n{boyd_wins}")
  })
}

test "a mistyped extension shows in the script, and holds back no call" with scenarios {
  extension =
    `{"type":"polls_close","race":"North","district":"Hills","at":"2026-11-03T23:00-05:00"}`
  input = joined(call).replace("T21:00", "T20:00") + joined([extension, call[0]])
  with_tool(() => {
    expect run_command("setup", input: input).stdout
      .contains("{refusal_of(5)}== After line 6\n{boyd_wins}")
  })
}

// One of the demo's nights, with some lines lost, and others that are blank, wrong, damaged or out
// of their order.
fn untidy_night(edit rng: random.Rng) -> List<Text> {
  any_line = "{night}{close_night}".lines()
  var lines = List<Text>()
  for line in if rng.below(2) == 0 { night.lines() } else { close_night.lines() } {
    match rng.below(16) {
      0 => continue
      1 => lines.push(" ".repeat(rng.below(2)))
      2 => lines.push(BadLine.all[rng.below(BadLine.all.size)].text)
      3 => lines.push(line[..rng.below(line.size)])
      4 | 5 => lines.push(any_line[rng.below(any_line.size)])
      else => {}
    }

    lines.push(line)
  }

  lines
}

// The numbers of the lines that the library refuses.
fn refused_lines(setup: Setup, lines: [Text]) -> List<Int> {
  var desk = Desk.new(setup), refused = List<Int>()
  for at, line in lines {
    if not line.is_blank() {
      _ = samples.feed(edit desk, line) catch _ { refused.push(at + 1) }
    }
  }

  refused
}

// What a script has under this line's heading, with the heading.
fn words_after(line: Int, output: Str) -> Text {
  heading = "== After line {line}\n"
  rest = output.cut_text(heading).1 else return ""
  heading + rest.cut_text("== ").0
}

test "the script has a notice in place of each refused line, and nothing else of it" (seed: u64)
    with scenarios {
  var rng = random.new(seed)
  lines = untidy_night(edit rng)
  refused = refused_lines(demo_setup(), lines)
  var blanked = copy lines
  for line in refused { blanked[line - 1] = "" }
  with_tool(() => {
    clean = run_command("setup", input: joined(blanked)).stdout
    var expected = opening()
    for line in 1..=lines.size {
      expected.add(if refused.has(line) { refusal_of(line) } else { words_after(line, clean) })
    }

    run = run_command("setup", input: joined(lines))
    expect run.stdout == "{expected}== At the end\n{ending(clean)}"
    expect run.stderr.lines().size == refused.size
    expect run.exit_code == if refused.is_empty() { 0 } else { 1 }
  })
}

const retraction: List<Text> = [
  `{"type":"retract","race":"North","analyst":"Ed"}`,
  `{"type":"correction_aired","race":"North"}`,
]

const under_review = """
  North is under review, and counts for no party.
  South is too early to call.
  Seats in the Senate, held over or projected: Harbor 2, Meadow 1, Independent 0. Too early: 1. Under review: 1. Total: 5.
  It is too early to say who will control the Senate.

  """

test "a restart doesn't print a withdrawn projection again" with scenarios {
  with_tool(() => {
    expect run_command("setup --resume 6", input: joined(call + retraction)) == CommandResult {
      stdout: "== Resumed after line 6\n{under_review}== At the end\n{under_review}",
    }
  })
}

test "a restart begins with the correction that's still owed" with scenarios {
  with_tool(() => {
    expect run_command("setup --resume 5", input: joined(call + retraction)) == CommandResult {
      stdout: """
        == Resumed after line 5
        CORRECTION OWED: Earlier we projected that Boyd (Meadow) would win North. We have withdrawn that projection, because our decision desk called for a review.
        {under_review}== After line 6
        North is under review, and counts for no party.
        == At the end
        {under_review}
        """,
    }
  })
}

test "a restart prints no script if the feed ends too soon" with scenarios {
  with_tool(() => {
    expect run_command("setup --resume 7", input: joined(call + retraction)) == CommandResult {
      exit_code: 2,
      stderr: "calldesk: the restart is refused: the feed ends before line 7\n",
    }
  })
}

test "a restart begins with a notice of each line that was refused" with scenarios {
  with_tool(() => {
    run = run_command("setup --resume 5", input: joined(call) + cut_short)
    expect run.stdout.starts_with("== Resumed after line 5\n{notice_of(5)}{boyd_wins}")
    expect run.exit_code == 1
  })
}

test "a restart prints nothing before its last old line, and doesn't wait for another"
    with scenarios {
  last = each("", "x", retraction[0])
  with_tool(() => {
    command = start_command("setup --resume 5")
    command.type_text(joined(call))
    expect not becomes_true(1s, () => not command.stdout().is_empty())
    command.type_text("{last}\n")
    expect becomes_true(1s, () => command.stdout().ends_with("who will control the Senate.\n"))
  })
}

test "a restart after no lines doesn't wait for the first" with scenarios {
  with_tool(() => {
    command = start_command("setup --resume 0")
    resumed = opening().replace("At the start", "Resumed after line 0")
    expect becomes_true(1s, () => command.stdout() == resumed)
  })
}

test "the line to resume after is a whole number from 0" with scenarios {
  with_tool(() => {
    run = run_command("setup night --resume={each("-1", "1.5", "x", "")}")
    expect run.exit_code == 2 and run.stdout.is_empty() and run.stderr.contains("--resume")
  })
}

// What a restart has to print, going by runs that weren't interrupted: the script as it stood after
// the last old line, and then just what the later lines print.
fn resumed_run(setup_file: Str, lines: [Text], last: Size) -> CommandResult {
  before = run_command(setup_file, input: joined(lines[..last])).stdout
  whole = run_command(setup_file, input: joined(lines))
  notices = List.filled_by(last, at => notice_of(at + 1)).filter(text => before.contains(text))
  later = whole.stdout[before.cut_text("== At the end").0.size..]
  CommandResult {
    ..whole,
    stdout: "== Resumed after line {last}\n{notices.join("")}{ending(before)}{later}",
  }
}

test "a restart after any line prints what stands then, and goes on as if it hadn't stopped" (
  seed: u64,
) with scenarios {
  var rng = random.new(seed)
  lines = untidy_night(edit rng)
  last = rng.below(lines.size + 1)
  with_tool(() => {
    expect run_command("setup --resume {last}", input: joined(lines))
      == resumed_run("setup", lines, last)
  })
}

test "a restart doesn't repeat a tally whose words are the same" with scenarios {
  lines: List<Text> = close_night.lines().map(line => copy line)
  with_tool(() => {
    expect run_command("setup --resume 8", input: close_night) == resumed_run("setup", lines, 8)
  })
}

test "a byte-order mark is only dropped from line 1, wherever a restart falls" with scenarios {
  lines: List<Text> = ["\u{feff}", "\u{feff}", "\u{feff}"]
  last = each(0..4)
  with_tool(() => {
    expect run_command("setup --resume {last}", input: joined(lines))
      == resumed_run("setup", lines, last)
  })
}

const ed = `{"name": "Ed", "role": "editor"}`
const script_differs = "differs between the two setups"

fn with_analyst(analyst: Str) -> List<u8> { demo_setup_json.replace(ed, "{ed}, {analyst}") }
fn signed_by(name: Str) -> Text { call[3].replace("Ed", name) }

fn refused_restart(reason: Str) -> CommandResult {
  CommandResult { exit_code: 2, stderr: "calldesk: the restart is refused: {reason}\n" }
}

test "a restart can't lose a projection to a stricter policy" with scenarios {
  with_tool(() => {
    write_file("new", demo_setup_json.replace(`"analyst": 1`, `"analyst": 2`))
    expect run_command("new --resume 4 --was setup", input: joined(call))
      == refused_restart("the script after line 4 {script_differs}")
  })
}

test "a restart can add someone to the roster" with scenarios {
  with_tool(() => {
    write_file("new", with_analyst(`{"name": "Flo", "role": "editor"}`))
    run = run_command("new --resume 3 --was setup", input: joined(call[..3]) + signed_by("Flo"))
    expect run.stdout.starts_with("== Resumed after line 3\nNorth is leaning to Boyd")
    expect run.stdout.contains("== After line 4\n{boyd_wins}") and run.exit_code == 0
  })
}

test "a new stand-in's sign-off only counts if it's sent after the restart" with scenarios {
  restart = "new --resume 4 --was old"
  with_tool(() => {
    write_file("old", with_analyst(`{"name": "Sam", "role": "chief"}`))
    write_file("new", with_analyst(`{"name": "Sam", "role": "chief", "any_role": true}`))
    expect run_command(restart, input: joined(call[..3]) + signed_by("Sam"))
      == refused_restart("line 4 is refused under the old setup, and accepted under the new one")

    run = run_command(restart, input: joined(call[..3]) + "\n" + signed_by("Sam"))
    expect run.stdout.contains("== After line 5\n{boyd_wins}") and run.exit_code == 0
  })
}

test "an old setup has to be good, and to come with a line to resume after" with scenarios {
  with_tool(() => {
    write_file("wrong", demo_setup_json.replace(`"seats": 5`, `"seats": 6`))
    expect run_command("setup night --resume 0 --was wrong") == CommandResult {
      exit_code: 2,
      stderr: "calldesk: old setup: the holdovers and the races don't add up to the chamber's seats\n",
    }

    expect run_command("setup night --resume 0 --was x") == CommandResult {
      exit_code: 2,
      stderr: "calldesk: old setup: \"x\": no such file or folder\n",
    }

    expect run_command("setup night --was setup")
      == CommandResult { exit_code: 2, stderr: "calldesk: --was needs --resume (see --help)\n" }
  })
}

table SetupEdit | was: Str                     | now: Str {
  more_analysts | `"analyst": 1`               | `"analyst": 2`
  no_editor     | `"analyst": 1, "editor": 1`  | `"analyst": 1`
  other_role    | `"Bo", "role": "analyst"`    | `"Bo", "role": "chief"`
  stand_in      | `"Ann", "role": "analyst"`   | `"Ann", "role": "analyst", "any_role": true`
  wider_lean    | `"lead_points": 3`           | `"lead_points": 30`
  wider_call    | `"lead_over_uncounted": 100` | `"lead_over_uncounted": 200`
  later_close   | "T21:00"                     | "T22:00"
  more_expected | "4000"                       | "7000"
  other_party   | `"Boyd", "party": "Meadow"`  | `"Boyd", "party": "Independent"`
  no_control    | `"holdovers": 2`             | `"holdovers": 2, "can_control": false`
}

// Restarts a night with an edited setup, and returns the exit code.
fn check_restart(change: SetupEdit, is_undone: Bool, lines: [Text], last: Size) -> Int {
  write_file("edited", demo_setup_json.replace(change.was, change.now))
  (from, to) = if is_undone { ("edited", "setup") } else { ("setup", "edited") }
  aired = run_command(from, input: joined(lines[..last])).stdout
  replayed = run_command(to, input: joined(lines[..last])).stdout
  disputed = List
    .filled_by(last, at => at + 1)
    .first_where(line => aired.contains(notice_of(line)) != replayed.contains(notice_of(line)))

  run = run_command("{to} --resume {last} --was {from}", input: joined(lines))
  if disputed is none and ending(aired) == ending(replayed) {
    expect run == resumed_run(to, lines, last)
    return run.exit_code
  }

  reason = match disputed {
    some(line) if aired.contains(notice_of(line)) =>
      "line {line} is refused under the old setup, and accepted under the new one"
    some(line) => "line {line} is accepted under the old setup, and refused under the new one"
    none => "the script after line {last} {script_differs}"
  }

  expect run.exit_code == 2 and run.stdout.is_empty()
  expect run.stderr.ends_with(refused_restart(reason).stderr)
  run.exit_code
}

test "a restart with another setup goes on exactly if the night so far is the same under both" (
  change: SetupEdit,
  is_undone: Bool,
  seed: u64,
) with scenarios {
  var rng = random.new(seed)
  lines = untidy_night(edit rng)
  last = rng.below(lines.size + 1)
  with_tool(() => _ = check_restart(change, is_undone, lines, last))
}

test "a restart can't lose or gain an owed correction, a certified result or control"
    with scenarios {
  (change, feed, last) = each(
    (SetupEdit.later_close, night, 7),
    (SetupEdit.more_analysts, close_night, 9),
    (SetupEdit.no_control, night, 6),
  )
  lines: List<Text> = feed.lines().map(line => copy line)
  is_undone = each(false, true)
  with_tool(() => expect check_restart(change, is_undone, lines, last) == 2)
}

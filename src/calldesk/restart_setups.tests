// Restarting with an edited setup, which --was compares with the old one.
import json
import random
import server/scenarios { CommandResult, run_command, write_file }
import ../feed_lines { sign_off }
import ../samples { boyd_projected, clear_lead, demo_setup, demo_setup_json, with_analyst }
import ./helpers { boyd_wins, close_night, demo_night, ending, joined, notice_of, untidy_night }
import ./main { with_tool }
import ./restart { resumed_run }

const ann_signed: List<Text> = clear_lead + [sign_off("North", "Ann", "Boyd")]
const script_differs = "differs between the two setups"

table SetupEdit | was: Str                     | now: Str {
  more_analysts | `"analyst": 1`               | `"analyst": 2`
  no_editor     | `"analyst": 1, "editor": 1`  | `"analyst": 1`
  other_role    | `"Bo", "role": "analyst"`    | `"Bo", "role": "chief"`
  stand_in      | `"Ann", "role": "analyst"`   | `"Ann", "role": "analyst", "any_role": true`
  wider_lean    | `"lead_points": 3`           | `"lead_points": 30`
  wider_call    | `"lead_over_uncounted": 100` | `"lead_over_uncounted": 200`
  later_close   | "T21:00"                     | "T22:00"
  more_expected | "4000"                       | "7000"
  other_party   | `"Boyd", "party": "Meadow"`  | `"Boyd", "party": "Independent"`
  no_control    | `"holdovers": 2`             | `"holdovers": 2, "can_control": false`
}

fn refused_restart(reason: Str) -> CommandResult {
  CommandResult { exit_code: 2, stderr: "calldesk: the restart is refused: {reason}\n" }
}

// Restarts a night with an edited setup, and returns the exit code.
fn check_restart(change: SetupEdit, is_undone: Bool, lines: [Text], last: Size) -> Int {
  write_file("edited", demo_setup_json.replace(change.was, change.now))
  (from, to) = if is_undone { ("edited", "setup") } else { ("setup", "edited") }
  aired = run_command(from, input: joined(lines[..last])).stdout
  replayed = run_command(to, input: joined(lines[..last])).stdout
  disputed = List
    .filled_by(last, at => at + 1)
    .first_where(line => aired.contains(notice_of(line)) != replayed.contains(notice_of(line)))

  run = run_command("{to} --resume {last} --was {from}", input: joined(lines))
  if disputed is none and ending(aired) == ending(replayed) {
    expect run == resumed_run(to, lines, last)
    return run.exit_code
  }

  reason = match disputed {
    some(line) if aired.contains(notice_of(line)) =>
      "line {line} is refused under the old setup, and accepted under the new one"
    some(line) => "line {line} is accepted under the old setup, and refused under the new one"
    none => "the script after line {last} {script_differs}"
  }

  expect run.exit_code == 2 and run.stdout.is_empty()
  expect run.stderr.ends_with(refused_restart(reason).stderr)
  run.exit_code
}

test "a restart can't lose a projection to a stricter policy" with scenarios {
  with_tool(() => {
    write_file("new", demo_setup_json.replace(`"analyst": 1`, `"analyst": 2`))
    expect run_command("new --resume 4 --was setup", input: joined(boyd_projected))
      == refused_restart("the script after line 4 {script_differs}")
  })
}

test "a restart can't put the races in another order" with scenarios {
  var reordered = demo_setup()
  reordered.races.reverse()
  with_tool(() => {
    write_file("new", json.encode(reordered))
    expect run_command("new --resume 4 --was setup", input: joined(boyd_projected))
      == refused_restart("the script after line 4 {script_differs}")
  })
}

test "a restart goes on if both setups refuse a line, and gives the new one's reason"
    with scenarios {
  lines = ann_signed + [sign_off("North", "Sam", "Boyd")]
  with_tool(() => {
    write_file("new", with_analyst(`{"name": "Sam", "role": "chief"}`))
    run = run_command("new --resume 4 --was setup", input: joined(lines))
    expect run.stdout.starts_with("== Resumed after line 4\n{notice_of(4)}North is leaning to Boyd")
    expect run.exit_code == 1
    expect run.stderr
      == "calldesk: line 4 is refused: that race's policy doesn't ask for the role \"chief\"\n"
  })
}

test "a restart can add someone to the roster" with scenarios {
  with_tool(() => {
    write_file("new", with_analyst(`{"name": "Flo", "role": "editor"}`))
    run = run_command(
      "new --resume 3 --was setup",
      input: joined(ann_signed) + sign_off("North", "Flo", "Boyd"),
    )
    expect run.stdout.starts_with("== Resumed after line 3\nNorth is leaning to Boyd")
    expect run.stdout.contains("== After line 4\n{boyd_wins}") and run.exit_code == 0
  })
}

test "a new stand-in's sign-off only counts if it's sent after the restart" with scenarios {
  restart = "new --resume 4 --was old"
  sam_signs = sign_off("North", "Sam", "Boyd")
  with_tool(() => {
    write_file("old", with_analyst(`{"name": "Sam", "role": "chief"}`))
    write_file("new", with_analyst(`{"name": "Sam", "role": "chief", "any_role": true}`))
    expect run_command(restart, input: joined(ann_signed) + sam_signs)
      == refused_restart("line 4 is refused under the old setup, and accepted under the new one")

    run = run_command(restart, input: joined(ann_signed) + "\n" + sam_signs)
    expect run.stdout.contains("== After line 5\n{boyd_wins}") and run.exit_code == 0
  })
}

test "an old setup has to be good, and to come with a line to resume after" with scenarios {
  with_tool(() => {
    write_file("wrong", demo_setup_json.replace(`"seats": 5`, `"seats": 6`))
    expect run_command("setup night --resume 0 --was wrong") == CommandResult {
      exit_code: 2,
      stderr: "calldesk: old setup: the holdovers and the races don't add up to the chamber's seats\n",
    }

    expect run_command("setup night --resume 0 --was x") == CommandResult {
      exit_code: 2,
      stderr: "calldesk: old setup: \"x\": no such file or folder\n",
    }

    expect run_command("setup night --was setup")
      == CommandResult { exit_code: 2, stderr: "calldesk: --was needs --resume (see --help)\n" }
  })
}

test "a restart with another setup goes on exactly if the night so far is the same under both" (
  change: SetupEdit,
  is_undone: Bool,
  seed: u64,
) with scenarios {
  var rng = random.new(seed)
  lines = untidy_night(edit rng)
  last = rng.below(lines.size + 1)
  with_tool(() => _ = check_restart(change, is_undone, lines, last))
}

test "a restart can't lose or gain an owed correction, a certified result or control"
    with scenarios {
  (change, feed, last) = each(
    (SetupEdit.later_close, demo_night, 7),
    (SetupEdit.more_analysts, close_night, 9),
    (SetupEdit.no_control, demo_night, 6),
  )
  lines: List<Text> = feed.lines().map(line => copy line)
  is_undone = each(false, true)
  with_tool(() => expect check_restart(change, is_undone, lines, last) == 2)
}

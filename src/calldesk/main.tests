// A whole night, a setup that's wrong and a script that can't be written.
import server/scenarios { CommandResult, becomes_true, run_command, start_command, write_file }
import ../feed_lines { clock, confirm, control_correction_aired, count_port, recount, retract }
import ../samples { both_sign_off, boyd_projected, demo_setup_json, with_analyst }
import ./helpers {
  BadLine, close_night, close_script, demo_night, demo_script, ending, joined, printed_after,
}

// Each of these would loosen the team's rules, if it were skipped, rounded or given a default.
table BadSetup | good: Str                  | bad: Str                              | reason: Str {
  misspelled   | `"lead_points": 3`         | `"lead_point": 3`                     | `"policy.lean": line 15: lead_point isn't allowed here. Did you mean lead_points?`
  too_precise  | `"lead_points": 3`         | `"lead_points": 3.004`                | `"policy.lean.lead_points": must have at most 2 digits after the point`
  no_expected  | `, "expected_votes": 4000` | ""                                    | `"races[0].districts[1].expected_votes": is needed`
  no_keep      | `"keep": {"lead_points": 0.5, "lead_over_uncounted": 50},` | ""    | `"policy.keep": is needed`
  over_100     | `"lean":`                  | `"too_close": 100.01, "lean":`        | `"policy.too_close": must be 0 to 100`
  role_twice   | `"analyst": 1,`            | `"analyst": 2, "analyst": 1,`         | `"policy.sign_offs.*, line 18": appears twice`
  not_a_flag   | `"role": "editor"`         | `"role": "editor", "any_role": "yes"` | `"analysts[2].any_role": must be true or false`
}

table Split   | meadow: Str                           | controller: Str {
  plain       | `"holdovers": 2`                      | "no party"
  tie_breaker | `"holdovers": 2, "breaks_ties": true` | "Meadow"
  label       | `"holdovers": 2, "breaks_ties": true, "can_control": false` | "no party"
}

// Runs the real main on a simulated machine, which has the demo's files.
pub fn with_tool(scene: fn()) {
  scenarios.run(main, autostart: false, () => {
    write_file("setup", demo_setup_json)
    write_file("night", demo_night)
    scene()
  })
}

test "the demo's night, from a file or from standard input" with scenarios {
  with_tool(() => {
    expect run_command("setup night") == CommandResult { stdout: demo_script }
    expect run_command("setup", input: demo_night.replace("\n", "\r\n") + "\n \n")
      == CommandResult { stdout: demo_script }
  })
}

test "the demo's close night" with scenarios {
  with_tool(() => {
    expect run_command("setup", input: close_night) == CommandResult { stdout: close_script }
  })
}

test "a correction that wasn't aired is still owed at the end" with scenarios {
  with_tool(() => {
    output = run_command("setup", input: demo_night.lines()[..7].join("\n")).stdout
    expect ending(output).count("CORRECTION OWED: ") == 2
  })
}

test "a recount during a review prints the correction that's still owed again" with scenarios {
  lines = boyd_projected + [retract("North", "Ed"), recount("North")]
  with_tool(() => {
    expect printed_after(6, run_command("setup", input: joined(lines)).stdout).lines() == [
      "== After line 6",
      "CORRECTION OWED: Earlier we projected that Boyd (Meadow) would win North. We have withdrawn that projection, because our decision desk called for a review.",
      "North is under review, and counts for no party. A recount is under way.",
    ]
  })
}

test "the correction about control can be aired before its race's" with scenarios {
  lines = [clock("21:00"), count_port(8000, 2000)]
    + both_sign_off("North", "Ames")
    + [retract("North", "Ed"), control_correction_aired()]
  with_tool(() => {
    run = run_command("setup", input: joined(lines))
    expect printed_after(5, run.stdout).count("CORRECTION OWED") == 2
    expect printed_after(6, run.stdout)
      == "== After line 6\nIt is too early to say who will control the Senate.\n"
    expect ending(run.stdout).lines().filter(line => line.starts_with("CORRECTION OWED")) == [
      "CORRECTION OWED: Earlier we projected that Ames (Harbor) would win North. We have withdrawn that projection, because our decision desk called for a review.",
    ]
    expect run.exit_code == 0
  })
}

test "control that the holdovers settle is projected from the start" with scenarios {
  setup =
    demo_setup_json.replace(`"seats": 5`, `"seats": 7`).replace(`"holdovers": 2`, `"holdovers": 4`)
  words = joined([
    "North is too early to call.",
    "South is too early to call.",
    "Seats in the Senate, held over or projected: Harbor 4, Meadow 1, Independent 0. Too early: 2. Total: 7.",
    "We project that Harbor will control the Senate.",
  ])
  with_tool(() => {
    write_file("setup", setup)
    expect run_command("setup", input: "")
      == CommandResult { stdout: "== At the start\n{words}== At the end\n{words}" }
  })
}

test "certifying a projected race prints no tally, since its words are the same" with scenarios {
  confirmations = joined([confirm("North", "Ann", "Boyd"), confirm("North", "Ed", "Boyd")])
  with_tool(() => {
    run = run_command("setup", input: demo_night + confirmations)
    expect run.stdout.contains(
      "== After line 18\nBoyd (Meadow) has won North. The result is certified.\n== At the end"
    )
  })
}

test "an even split goes on air as the setup file says" with scenarios {
  split = each(Split.all)
  setup = demo_setup_json
    .replace(`"seats": 5`, `"seats": 8`)
    .replace(`"holdovers": 2`, `"holdovers": 4`)
    .replace(`"holdovers": 1`, split.meadow)
  with_tool(() => {
    write_file("setup", setup)
    expect run_command("setup night").stdout.lines().last_items(2) == [
      "Seats in the Senate, held over or projected: Harbor 4, Meadow 4, Independent 0. Total: 8.",
      "We project that {split.controller} will control the Senate.",
    ]
  })
}

test "nothing is printed without a good setup and a feed" with scenarios {
  with_tool(() => {
    write_file("wrong", demo_setup_json.replace(`"seats": 5`, `"seats": 6`))
    expect run_command("wrong night") == CommandResult {
      exit_code: 2,
      stderr: "calldesk: setup: the holdovers and the races don't add up to the chamber's seats\n",
    }

    expect run_command("x night")
      == CommandResult { exit_code: 2, stderr: "calldesk: setup: \"x\": no such file or folder\n" }
    expect run_command("setup x")
      == CommandResult { exit_code: 2, stderr: "calldesk: feed: \"x\": no such file or folder\n" }
  })
}

test "a rule that's misspelled, missing or ambiguous stops the desk from starting" with scenarios {
  slip = each(BadSetup.all)
  with_tool(() => {
    write_file("wrong", demo_setup_json.replace(slip.good, slip.bad))
    expect run_command("wrong night")
      == CommandResult { exit_code: 2, stderr: "calldesk: setup: {slip.reason}\n" }
  })
}

test "a roster that's too small is refused for the first role that its stand-in leaves short"
    with scenarios {
  (first, second) = each(("lawyer", "producer"), ("producer", "lawyer"))
  setup = with_analyst(`{"name": "Sam", "role": "chief", "any_role": true}`)
    .replace(`"analyst": 1, "editor": 1`, "\"{first}\": 1, \"{second}\": 1")
  with_tool(() => {
    write_file("wrong", setup)
    expect run_command("wrong night") == CommandResult {
      exit_code: 2,
      stderr: "calldesk: setup: too few people have the role \"{second}\" to sign off\n",
    }
  })
}

test "a damaged setup or feed never crashes it" (position: u16, new_byte: u8, is_setup: Bool)
    with scenarios {
  var damaged = if is_setup { copy demo_setup_json } else { copy demo_night.bytes }
  damaged[Int(position) % damaged.size] = new_byte
  with_tool(() => {
    write_file(if is_setup { "setup" } else { "night" }, damaged)
    expect run_command("setup night").exit_code <= if is_setup { 2 } else { 1 }
  })
}

test "it stops, and says why, when the script's reader goes away" with scenarios {
  with_tool(() => {
    command = start_command("setup")
    expect becomes_true(1s, () => command.stdout().contains("At the start"))
    command.close_output()
    command.type_text(demo_night)
    expect command.wait_for_exit(1s) == 3
    expect command.stderr()
      == "calldesk: the script can't be written: \"standard output\": it's closed\n"
  })
}

test "it stops if a notice can't be written" with scenarios {
  with_tool(() => {
    command = start_command("setup")
    expect becomes_true(1s, () => command.stdout().contains("At the start"))
    command.close_output()
    command.type_text("x\nx\n")
    expect command.wait_for_exit(1s) == 3
    expect command.stderr().lines() == [
      "calldesk: line 1 is refused: {BadLine.not_json.reason}",
      "calldesk: the script can't be written: \"standard output\": it's closed",
    ]
  })
}

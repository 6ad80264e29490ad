// What the command prints, and reports, for a line that it refuses.
import calldesk { Desk, Setup }
import random
import server/scenarios { CommandResult, becomes_true, run_command, start_command, write_file }
import ../feed_lines { clock, confirm, count_valley, polls_close }
import ../samples { boyd_projected, demo_setup, demo_setup_json, feed }
import ./helpers {
  BadLine, boyd_wins, close_night, cut_short, demo_night, ending, joined, opening, printed_after,
  refusal_of, untidy_night,
}
import ./main { with_tool }

// One of the close night's lines, sent after another.
table Mistimed  | line: Int | follows: Int | reason: Str {
  early_recount | 12        | 0            | "the race has polls open"
  uncounted     | 8         | 5            | "the race has uncounted votes"
  behind        | 15        | 9            | "another candidate is ahead of that one"
  twice         | 10        | 10           | "that analyst already has a confirmation in that race"
  withdrawn     | 11        | 11           | "that analyst has no confirmation to withdraw"
  in_recount    | 15        | 13           | "the race has a recount under way"
  no_recount    | 14        | 14           | "the race has no recount under way"
  stale_count   | 5         | 16           | "the race is certified, and can only be retracted"
}

// The numbers of the lines that the library refuses.
fn refused_lines(setup: Setup, lines: [Text]) -> List<Int> {
  var desk = Desk.new(setup), refused = List<Int>()
  for at, line in lines {
    if not line.is_blank() {
      _ = feed(edit desk, line) catch _ { refused.push(at + 1) }
    }
  }

  refused
}

test "a bad line is reported, and the feed goes on without it" with scenarios {
  bad = each(BadLine.all)
  with_tool(() => {
    clean = run_command("setup", input: "\n{demo_night}").stdout
    expect run_command("setup", input: "{bad.text}\n{demo_night}") == CommandResult {
      exit_code: 1,
      stdout: "{opening()}{refusal_of(1)}{clean.trim_prefix(opening())}",
      stderr: "calldesk: line 1 is refused: {bad.reason}\n",
    }
  })
}

test "a refused recount, confirmation or stale count says which condition failed" with scenarios {
  slip = each(Mistimed.all)
  lines = close_night.lines()
  before = lines[..slip.follows].map(line => "{line}\n").join("")
  with_tool(() => {
    clean = run_command("setup", input: before).stdout
    expect run_command("setup", input: before + lines[slip.line - 1]) == CommandResult {
      exit_code: 1,
      stdout: clean.replace("== At the end", "{refusal_of(slip.follows + 1)}== At the end"),
      stderr: "calldesk: line {slip.follows + 1} is refused: {slip.reason}\n",
    }
  })
}

test "an unknown name or a missing flag is the reason given, even in a certified race"
    with scenarios {
  earlier_close = "2026-11-03T19:00:00-05:00"
  lines = [
    clock("21:00"),
    count_valley(6000, 5000, 0),
    confirm("South", "Ann", "Cruz"),
    confirm("South", "Ed", "Cruz"),
    confirm("South", "Zed", "Cruz"),
    polls_close("South", "Valley", earlier_close),
    polls_close("South", "Valley", earlier_close, earlier: true),
  ]
  with_tool(() => {
    run = run_command("setup", input: joined(lines))
    expect printed_after(4, run.stdout).contains("Cruz (Harbor) has won South.")
    for line in 5..=7 { expect printed_after(line, run.stdout) == refusal_of(line) }
    expect run.exit_code == 1
    expect run.stderr.lines() == [
      `calldesk: line 5 is refused: "Zed" isn't on the roster`,
      `calldesk: line 6 is refused: a closing time can't be brought forward without "earlier": true`,
      "calldesk: line 7 is refused: the race is certified, and can only be retracted",
    ]
  })
}

test "a sign-off under a misspelled role is reported, with the role" with scenarios {
  with_tool(() => {
    write_file(
      "setup",
      demo_setup_json.replace(`"Bo", "role": "analyst"`, `"Bo", "role": "analist"`),
    )
    run = run_command("setup night")
    expect run.exit_code == 1
    expect run.stderr
      == "calldesk: line 12 is refused: that race's policy doesn't ask for the role \"analist\"\n"
  })
}

test "a retraction that's cut short shows in the script at once" with scenarios {
  with_tool(() => {
    command = start_command("setup")
    command.type_text(joined(boyd_projected + [cut_short]))
    expect becomes_true(1s, () => command.stdout().ends_with(refusal_of(5)))

    run = run_command("setup", input: joined(boyd_projected) + cut_short)
    expect run.exit_code == 1
    expect run.stdout.contains("{refusal_of(5)}== At the end\n{boyd_wins}")
  })
}

test "a mistyped extension shows in the script, and holds back no call" with scenarios {
  extension = polls_close("North", "Hills", "2026-11-03T23:00-05:00")
  input = joined(boyd_projected).replace("T21:00", "T20:00") + joined([extension, clock("21:00")])
  with_tool(() => {
    expect run_command("setup", input: input).stdout
      .contains("{refusal_of(5)}== After line 6\n{boyd_wins}")
  })
}

test "the script has a notice in place of each refused line, and nothing else of it" (seed: u64)
    with scenarios {
  var rng = random.new(seed)
  lines = untidy_night(edit rng)
  refused = refused_lines(demo_setup(), lines)
  var blanked = copy lines
  for line in refused { blanked[line - 1] = "" }
  with_tool(() => {
    clean = run_command("setup", input: joined(blanked)).stdout
    var expected = opening()
    for line in 1..=lines.size {
      expected.add(if refused.has(line) { refusal_of(line) } else { printed_after(line, clean) })
    }

    run = run_command("setup", input: joined(lines))
    expect run.stdout == "{expected}== At the end\n{ending(clean)}"
    expect run.stderr.lines().size == refused.size
    expect run.exit_code == if refused.is_empty() { 0 } else { 1 }
  })
}

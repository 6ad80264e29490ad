// Restarting with --resume. restart_setups.tests has those with --was.
import random
import server/scenarios { CommandResult, becomes_true, run_command, start_command }
import ../feed_lines { correction_aired, retract }
import ../samples { boyd_projected }
import ./helpers {
  boyd_wins, close_night, cut_short, ending, joined, notice_of, opening, untidy_night,
}
import ./main { with_tool }

const retraction: List<Text> = [retract("North", "Ed"), correction_aired("North")]

const under_review = """
  North is under review, and counts for no party.
  South is too early to call.
  Seats in the Senate, held over or projected: Harbor 2, Meadow 1, Independent 0. Too early: 1. Under review: 1. Total: 5.
  It is too early to say who will control the Senate.

  """

// What a restart has to print, going by runs that weren't interrupted: the script as it stood after
// the last old line, and then just what the later lines print.
pub fn resumed_run(setup_file: Str, lines: [Text], last: Size) -> CommandResult {
  before = run_command(setup_file, input: joined(lines[..last])).stdout
  whole = run_command(setup_file, input: joined(lines))
  notices = List.filled_by(last, at => notice_of(at + 1)).filter(text => before.contains(text))
  later = whole.stdout[before.cut_text("== At the end").0.size..]
  CommandResult {
    ..whole,
    stdout: "== Resumed after line {last}\n{notices.join("")}{ending(before)}{later}",
  }
}

test "a restart doesn't print a withdrawn projection again" with scenarios {
  with_tool(() => {
    expect run_command("setup --resume 6", input: joined(boyd_projected + retraction))
      == CommandResult {
        stdout: "== Resumed after line 6\n{under_review}== At the end\n{under_review}",
      }
  })
}

test "a restart begins with the correction that's still owed" with scenarios {
  with_tool(() => {
    expect run_command("setup --resume 5", input: joined(boyd_projected + retraction))
      == CommandResult {
        stdout: """
          == Resumed after line 5
          CORRECTION OWED: Earlier we projected that Boyd (Meadow) would win North. We have withdrawn that projection, because our decision desk called for a review.
          {under_review}== After line 6
          North is under review, and counts for no party.
          == At the end
          {under_review}
          """,
      }
  })
}

test "a restart prints no script if the feed ends too soon" with scenarios {
  with_tool(() => {
    expect run_command("setup --resume 7", input: joined(boyd_projected + retraction))
      == CommandResult {
        exit_code: 2,
        stderr: "calldesk: the restart is refused: the feed ends before line 7\n",
      }
  })
}

test "a restart begins with a notice of each line that was refused" with scenarios {
  with_tool(() => {
    run = run_command("setup --resume 5", input: joined(boyd_projected) + cut_short)
    expect run.stdout.starts_with("== Resumed after line 5\n{notice_of(5)}{boyd_wins}")
    expect run.exit_code == 1
  })
}

test "a restart prints nothing before its last old line, and doesn't wait for another"
    with scenarios {
  last = each("", "x", retraction[0])
  with_tool(() => {
    command = start_command("setup --resume 5")
    command.type_text(joined(boyd_projected))
    expect not becomes_true(1s, () => not command.stdout().is_empty())
    command.type_text("{last}\n")
    expect becomes_true(1s, () => command.stdout().ends_with("who will control the Senate.\n"))
  })
}

test "a restart after no lines doesn't wait for the first" with scenarios {
  with_tool(() => {
    command = start_command("setup --resume 0")
    resumed = opening().replace("At the start", "Resumed after line 0")
    expect becomes_true(1s, () => command.stdout() == resumed)
  })
}

test "the line to resume after is a whole number from 0" with scenarios {
  with_tool(() => {
    run = run_command("setup night --resume={each("-1", "1.5", "x", "")}")
    expect run.exit_code == 2 and run.stdout.is_empty() and run.stderr.contains("--resume")
  })
}

test "a restart after any line prints what stands then, and goes on as if it hadn't stopped" (
  seed: u64,
) with scenarios {
  var rng = random.new(seed)
  lines = untidy_night(edit rng)
  last = rng.below(lines.size + 1)
  with_tool(() => {
    expect run_command("setup --resume {last}", input: joined(lines))
      == resumed_run("setup", lines, last)
  })
}

test "a restart doesn't repeat a tally whose words are the same" with scenarios {
  lines: List<Text> = close_night.lines().map(line => copy line)
  with_tool(() => {
    expect run_command("setup --resume 8", input: close_night) == resumed_run("setup", lines, 8)
  })
}

test "a byte-order mark is only dropped from line 1, wherever a restart falls" with scenarios {
  lines: List<Text> = ["\u{feff}", "\u{feff}", "\u{feff}"]
  last = each(0..4)
  with_tool(() => {
    expect run_command("setup --resume {last}", input: joined(lines))
      == resumed_run("setup", lines, last)
  })
}

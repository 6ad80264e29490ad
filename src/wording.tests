import ./feed_lines {
  clock, count_port, count_valley, estimate, polls_close, retract, withdraw_sign_off,
}
import ./samples { ames_before_close, both_sign_off, demo_setup, desk_after, feed }

fn script(desk: Desk) -> List<Wording> { desk.subjects().map(subject => about(desk, subject)) }

test "nothing gives the leader away while polls are open" {
  expect script(desk_after(ames_before_close)) == script(Desk.new(demo_setup()))
  expect script(desk_after(ames_before_close)).map(wording => wording.permitted) == [
    "North is too early to call.",
    "South is too early to call.",
    "Seats in the Senate, held over or projected: Harbor 2, Meadow 1, Independent 0. Too early: 2. Total: 5.",
    "It is too early to say who will control the Senate.",
  ]
}

test "a projection, a lean and control" {
  var desk = desk_after(ames_before_close)
  _ = feed(edit desk, clock("21:00"))
  _ = feed(edit desk, count_valley(1, 2, 9000, uncounted: none))
  expect script(desk).map(wording => wording.permitted) == [
    "We project that Ames (Harbor) will win North.",
    "South is leaning to Eng (Independent). That is not a projection.",
    "Seats in the Senate, held over or projected: Harbor 3, Meadow 1, Independent 0. Leaning: Independent 1. Total: 5.",
    "We project that Harbor will control the Senate.",
  ]
}

table Setback | event: Str                         | because: Str {
  estimate    | estimate("North", "Hills", 12_000) | "the vote figures changed"
  extension   | polls_close("North", "Port", "2026-11-04T03:00:00Z") | "voting there had not ended"
  withdrawal  | withdraw_sign_off("North", "Ed")   | "it lost the approval that we require"
  retraction  | retract("North", "Bo")             | "our decision desk called for a review"
}

test "a correction says what was projected, and why it's withdrawn" {
  setback = each(Setback.all)
  var desk = desk_after(ames_before_close)
  _ = feed(edit desk, clock("21:00"))
  _ = feed(edit desk, setback.event)
  expect about(desk, :race(0)) == Wording {
    permitted: "North is under review, and counts for no party.",
    correction: "Earlier we projected that Ames (Harbor) would win North. We have withdrawn that projection, because {setback.because}.",
  }

  expect about(desk, :tally).permitted
    .ends_with("Harbor 2, Meadow 1, Independent 0. Too early: 1. Under review: 1. Total: 5.")
  expect about(desk, :control) == Wording {
    permitted: "Control of the Senate is under review.",
    correction: "Earlier we projected that Harbor would control the Senate. We have withdrawn that projection, because a race that it relied on went under review.",
  }
}

test "the words name the right party, wherever the setup lists it" {
  var demo = demo_setup()
  demo.parties.swap(0, each(1, 2))
  var desk = desk_after([clock("21:00"), count_port(8000, 0)], demo)
  expect about(desk, :race(0)).permitted.contains("leaning to Ames (Harbor)")
  expect about(desk, :tally).permitted.contains("Leaning: Harbor 1.")

  for line in both_sign_off("North", "Ames") { _ = feed(edit desk, line) }
  expect about(desk, :control).permitted == "We project that Harbor will control the Senate."
  for seats in ["Harbor 3", "Meadow 1", "Independent 0"] {
    expect about(desk, :tally).permitted.contains(seats)
  }

  _ = feed(edit desk, retract("North", "Bo"))
  expect (about(desk, :race(0)).correction else "").contains("that Ames (Harbor) would win North.")
  expect (about(desk, :control).correction else "").contains("that Harbor would control")
}

test "a chamber that nobody can win" {
  var demo = demo_setup()
  demo.parties[2].holdovers = 3
  demo.seats = 8
  expect about(Desk.new(demo), :control).permitted
    == "We project that no party will control the Senate."
}

// When a race is certified, and what can undo that.
import ../events { Refusal }
import ../feed_lines {
  clock, confirm, control_correction_aired, correction_aired, count_valley, end_recount, end_review,
  estimate, polls_close, recount, retract, sign_off, withdraw_confirmation, withdraw_sign_off,
}
import ../samples { about_control, about_south, close_race, desk_after, feed, words_after }
import ./phrases { control_too_close, diaz_has_won, meadow_controls, seats, south_too_close }

const diaz_certified: List<Text> =
  close_race + ["Ann", "Bo", "Ed"].map(analyst => confirm("South", analyst, "Diaz"))

test "a race is certified once each role has confirmed its winner" {
  var desk = desk_after(close_race)
  for analyst in ["Ann", "Bo"] {
    expect words_after(edit desk, confirm("South", analyst, "Diaz")) == []
  }

  expect feed(edit desk, confirm("South", "Ed", "Cruz")) fails :not_allowed(:candidate_behind)
  expect words_after(edit desk, confirm("South", "Ed", "Diaz"))
    == [diaz_has_won, "{seats} Harbor 2, Meadow 3, Independent 0. Total: 5.", meadow_controls]
}

test "a winner who is declared without a count can be confirmed" {
  var desk = desk_after([clock("21:00")])
  _ = feed(edit desk, estimate("South", "Valley", 0))
  expect words_after(edit desk, confirm("South", "Ann", "Cruz")) == []
  expect words_after(edit desk, confirm("South", "Ed", "Cruz"))
    .has("Cruz (Harbor) has won South. The result is certified.")
}

test "a certified race refuses every line but a retraction" {
  var desk = desk_after(diaz_certified)
  line = each(
    count_valley(9, 0, 0, uncounted: none),
    estimate("South", "Valley", 0),
    polls_close("South", "Valley", "2026-11-03T22:00:00-05:00"),
    recount("South"),
    end_recount("South"),
    confirm("South", "Bo", "Diaz"),
    withdraw_confirmation("South", "Bo"),
    sign_off("South", "Bo", "Diaz"),
    withdraw_sign_off("South", "Bo"),
    end_review("South", "Bo"),
    correction_aired("South"),
  )
  expect feed(edit desk, line) fails :not_allowed(:certified)
  expect about_south(desk) == diaz_has_won
}

test "retracting a certified result owes a correction, and its confirmations are gone" {
  var desk = desk_after(diaz_certified)
  expect words_after(edit desk, retract("South", "Ed")) == [
    "Earlier we reported that Diaz (Meadow) had won South. We have withdrawn that report, because our decision desk called for a review.",
    "South is under review, and counts for no party.",
    "{seats} Harbor 2, Meadow 2, Independent 0. Under review: 1. Total: 5.",
    "Earlier we projected that Meadow would control the Senate. We have withdrawn that projection, because a race that it relied on went under review.",
    "Control of the Senate is under review.",
  ]

  _ = feed(edit desk, correction_aired("South"))
  _ = feed(edit desk, control_correction_aired())
  _ = feed(edit desk, end_review("South", "Ed"))
  expect words_after(edit desk, confirm("South", "Ed", "Diaz")) == []
  expect about_south(desk) == south_too_close and about_control(desk) == control_too_close
}

test "a tie can be certified, and the result stands until its own polls reopen" {
  var desk = desk_after(close_race)
  _ = feed(edit desk, count_valley(5510, 5510, 980))
  expect words_after(edit desk, confirm("South", "Ann", "Cruz")) == []
  expect words_after(edit desk, confirm("South", "Ed", "Diaz")) == []
  expect feed(edit desk, confirm("South", "Ed", "Cruz")) fails :not_allowed(:already_confirmed)
  expect words_after(edit desk, withdraw_confirmation("South", "Ed")) == []
  expect words_after(edit desk, confirm("South", "Ed", "Cruz")) == [
    "Cruz (Harbor) has won South. The result is certified.",
    "{seats} Harbor 3, Meadow 2, Independent 0. Total: 5.",
    "We project that Harbor will control the Senate.",
  ]

  var still_closed = copy desk
  _ = feed(edit still_closed, clock("20:00", set_back: true))
  expect about_south(still_closed) == about_south(desk)
  expect words_after(edit desk, clock("19:00", set_back: true))
      .filter(line => line.starts_with("Earlier"))
    == [
      "Earlier we projected that Boyd (Meadow) would win North. We have withdrawn that projection, because voting there had not ended.",
      "Earlier we reported that Cruz (Harbor) had won South. We have withdrawn that report, because voting there had not ended.",
      "Earlier we projected that Harbor would control the Senate. We have withdrawn that projection, because a race that it relied on went under review.",
    ]
}

test "certifying a projection owes no correction, and moves its seat in the tally" {
  var desk = desk_after(close_race)
  _ = feed(edit desk, recount("South"))
  _ = feed(edit desk, count_valley(5000, 6020, 980))
  for analyst in ["Ann", "Ed"] { _ = feed(edit desk, sign_off("South", analyst, "Diaz")) }
  expect feed(edit desk, confirm("South", "Ann", "Diaz")) fails :not_allowed(:recounting)
  expect words_after(edit desk, end_recount("South")).has(meadow_controls)

  expect words_after(edit desk, confirm("South", "Ann", "Diaz")) == []
  expect words_after(edit desk, confirm("South", "Ed", "Diaz"))
    == [diaz_has_won, "{seats} Harbor 2, Meadow 3, Independent 0. Total: 5."]
  meadow = desk.chamber.tally().parties[1]
  expect (meadow.certified, meadow.projected) == (1, 1)
}

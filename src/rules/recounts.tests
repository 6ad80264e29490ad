// What a recount holds back, and what it leaves alone.
import ../events { Refusal }
import ../feed_lines {
  clock, correction_aired, count_port, count_valley, end_recount, end_review, recount, sign_off,
}
import ../samples { close_race, desk_after, feed, words_after }
import ./phrases {
  control_too_early, meadow_controls, recounting, seats, south_too_close, south_too_early,
}

test "a recount holds a projection back until it ends" {
  var desk = desk_after(close_race)
  expect feed(edit desk, end_recount("South")) fails :not_allowed(:not_recounting)
  expect words_after(edit desk, recount("South")) == ["{south_too_close} {recounting}"]
  expect words_after(edit desk, count_valley(5000, 6020, 980)) == []
  for analyst in ["Ann", "Ed"] {
    expect words_after(edit desk, sign_off("South", analyst, "Diaz")) == []
  }

  expect feed(edit desk, recount("South")) fails :not_allowed(:recounting)
  expect words_after(edit desk, end_recount("South")) == [
    "We project that Diaz (Meadow) will win South.",
    "{seats} Harbor 2, Meadow 3, Independent 0. Total: 5.",
    meadow_controls,
  ]
}

test "a projection stands or falls as usual in a recount, which outlasts the review" {
  var desk = desk_after(close_race)
  expect words_after(edit desk, recount("North"))
    == ["We project that Boyd (Meadow) will win North. {recounting}"]
  expect words_after(edit desk, count_port(5000, 5000)) == [
    "Earlier we projected that Boyd (Meadow) would win North. We have withdrawn that projection, because the vote figures changed.",
    "North is under review, and counts for no party. {recounting}",
    "{seats} Harbor 2, Meadow 1, Independent 0. Too close: 1. Under review: 1. Total: 5.",
    control_too_early,
  ]

  _ = feed(edit desk, correction_aired("North"))
  expect words_after(edit desk, end_review("North", "Ed"))
    .has("North is too close to call. {recounting}")
  expect words_after(edit desk, end_recount("North")).has("North is too early to call.")
}

test "a recount takes a lean away, and goes on if the polls reopen" {
  var desk = desk_after(close_race)
  leaning = "South is leaning to Diaz (Meadow). That is not a projection."
  expect words_after(edit desk, count_valley(5000, 6020, 980)).has(leaning)
  expect words_after(edit desk, recount("South")).has("{south_too_close} {recounting}")
  expect words_after(edit desk, clock("19:00", set_back: true))
    .has("{south_too_early} {recounting}")
  expect words_after(edit desk, clock("20:00")).has("{south_too_close} {recounting}")
  expect words_after(edit desk, end_recount("South")).has(leaning)
}

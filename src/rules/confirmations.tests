// When a confirmation can be given, and when it lapses.
import ../events { Refusal }
import ../feed_lines {
  clock, confirm, count_port, count_valley, end_recount, end_review, estimate, recount, retract,
  sign_off, withdraw_confirmation, withdraw_sign_off,
}
import ../race
import ../samples { about_control, about_south, close_race, desk_after, feed, words_after }
import ./phrases { control_too_early, diaz_has_won, south_too_close, south_too_early }

table Doubt    | raised_by: Str                 | ended_by: Str                 | refusal: race.Refusal {
  polls_reopen | clock("19:00", set_back: true) | clock("21:00")                | :polls_open
  review       | retract("South", "Ed")         | end_review("South", "Ed")     | :under_review
  recount      | recount("South")               | end_recount("South")          | :recounting
  more_votes   | estimate("South", "Valley", 1) | count_valley(5500, 5520, 980) | :votes_uncounted
  overtaken    | count_valley(980, 5520, 5521)  | count_valley(5500, 5520, 980) | :candidate_behind
}

test "an analyst has one confirmation in a race, which needs no margin and can be taken back" {
  var desk = desk_after(close_race)
  expect feed(edit desk, withdraw_confirmation("South", "Ann")) fails :not_allowed(:not_confirmed)
  expect words_after(edit desk, confirm("South", "Ann", "Diaz")) == []
  expect feed(edit desk, confirm("South", "Ann", "Diaz")) fails :not_allowed(:already_confirmed)
  expect feed(edit desk, withdraw_sign_off("South", "Ann")) fails :not_allowed(:not_signed)
  expect words_after(edit desk, confirm("South", "Bo", "Diaz")) == []
  expect words_after(edit desk, withdraw_confirmation("South", "Ann")) == []
  expect desk.races[1].confirmations.keys() == ["Bo"]
}

test "a confirmation lapses for good once it couldn't be given" {
  var desk = desk_after(close_race)
  _ = feed(edit desk, confirm("South", "Ann", "Diaz"))
  doubt = each(Doubt.all)
  _ = feed(edit desk, doubt.raised_by)

  var refused: Refusal? = none
  _ = feed(edit desk, confirm("South", "Ed", "Diaz")) catch Refusal(reason) { refused = reason }
  expect refused == Refusal.not_allowed(doubt.refusal)

  _ = feed(edit desk, doubt.ended_by)
  expect words_after(edit desk, confirm("South", "Ed", "Diaz")) == []
  expect desk.races[1].confirmations.keys() == ["Ed"]
}

test "a count that breaks a tie takes away the confirmations of both candidates" {
  var desk = desk_after(close_race)
  _ = feed(edit desk, count_valley(5510, 5510, 980))
  _ = feed(edit desk, confirm("South", "Ann", "Diaz"))
  _ = feed(edit desk, confirm("South", "Bo", "Cruz"))
  expect desk.races[1].confirmations.keys() == ["Ann", "Bo"]
  _ = feed(edit desk, count_valley(5509, 5511, 980))
  expect desk.races[1].confirmations.is_empty()
}

test "a confirmation that was given before any count doesn't certify the first one" {
  var desk = desk_after([clock("21:00")])
  _ = feed(edit desk, estimate("South", "Valley", 0))
  _ = feed(edit desk, confirm("South", "Ann", "Cruz"))
  _ = feed(edit desk, count_valley(10, 5, 0))
  expect words_after(edit desk, confirm("South", "Ed", "Cruz")) == []
  expect about_south(desk) == "South is leaning to Cruz (Harbor). That is not a projection."

  _ = feed(edit desk, count_valley(5000, 6000, 0))
  expect words_after(edit desk, confirm("South", "Ann", "Diaz")) == []
  expect words_after(edit desk, confirm("South", "Ed", "Diaz")).has(diaz_has_won)
}

test "a confirmation lapses for good when anyone's votes change" {
  var desk = desk_after(close_race)
  _ = feed(edit desk, confirm("South", "Ann", "Diaz"))
  _ = feed(edit desk, count_valley(5500, 5520, 981))
  _ = feed(edit desk, count_valley(5500, 5520, 980))
  expect words_after(edit desk, confirm("South", "Ed", "Diaz")) == []
  expect words_after(edit desk, confirm("South", "Ann", "Diaz")).has(diaz_has_won)
}

test "a confirmation outlasts the same count, an estimate of 0 and another race's count" {
  var desk = desk_after([clock("21:00")])
  _ = feed(edit desk, count_valley(5500, 5520, 980))
  _ = feed(edit desk, confirm("South", "Ann", "Diaz"))
  _ = feed(edit desk, count_valley(5500, 5520, 980))
  _ = feed(edit desk, estimate("South", "Valley", 0))
  _ = feed(edit desk, count_port(2000, 8000))
  expect words_after(edit desk, confirm("South", "Ed", "Diaz")).has(diaz_has_won)
}

test "a first count of no votes changes nobody's votes" {
  var desk = desk_after([clock("21:00")])
  _ = feed(edit desk, estimate("South", "Valley", 0))
  _ = feed(edit desk, confirm("South", "Ann", "Diaz"))
  _ = feed(edit desk, count_valley(0, 0, 0))
  expect words_after(edit desk, confirm("South", "Ed", "Diaz")).has(diaz_has_won)
}

test "a count that ends a confirmation leaves the sign-offs standing" {
  var desk = desk_after(close_race)
  _ = feed(edit desk, count_valley(5000, 6020, 980))
  _ = feed(edit desk, sign_off("South", "Ann", "Diaz"))
  _ = feed(edit desk, confirm("South", "Ann", "Diaz"))
  _ = feed(edit desk, count_valley(5001, 6019, 980))
  expect desk.races[1].confirmations.is_empty()
  expect words_after(edit desk, sign_off("South", "Ed", "Diaz"))
    .has("We project that Diaz (Meadow) will win South.")
}

test "a shortfall of one vote means that the result has to be confirmed again" {
  var desk = desk_after(close_race)
  _ = feed(edit desk, confirm("South", "Ann", "Diaz"))
  _ = feed(edit desk, count_valley(5500, 5520, 979, uncounted: none))
  expect about_south(desk) == south_too_early and about_control(desk) == control_too_early
  expect feed(edit desk, confirm("South", "Ed", "Diaz")) fails :not_allowed(:votes_uncounted)
  expect words_after(edit desk, count_valley(5500, 5520, 980)).has(south_too_close)
  expect words_after(edit desk, confirm("South", "Ed", "Diaz")) == []
  expect words_after(edit desk, confirm("South", "Ann", "Diaz")).has(diaz_has_won)
}

test "confirmations and sign-offs never count for each other" {
  var desk = desk_after(close_race)
  _ = feed(edit desk, count_valley(5000, 6020, 980))
  expect words_after(edit desk, sign_off("South", "Ann", "Diaz")) == []
  expect words_after(edit desk, confirm("South", "Ed", "Diaz")) == []
  expect words_after(edit desk, sign_off("South", "Bo", "Diaz")) == []
}

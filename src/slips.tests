// One slip in the feed mustn't call a race. Each test starts from the demo's setup.
import ./desk { Desk }
import ./events { Count, Decision, Estimate, Refusal, SignOff }
import ./feed_lines { clock }
import ./figures { Votes }
import ./policy { Policy }
import ./samples { ames_before_close, demo_setup, desk_after, feed }
import ./wording

// Times are at -05:00. `flags` is more JSON members, each after a comma.
fn set_clock(edit desk: Desk, now: Str, flags: Str = "") {
  _ = feed(
    edit desk,
    `{"type":"clock","now":"NOW-05:00"FLAGS}`.replace("NOW", now).replace("FLAGS", flags),
  )
}

test "a clock with a mistyped year is refused, and the night goes on" {
  var desk = desk_after(ames_before_close)
  flags = each("", `,"set_back":true`, `,"jump":false`)
  expect set_clock(edit desk, "2027-11-03T20:05:00", flags) fails Refusal.clock_jumped
  expect desk.races[0].status == :too_early
  set_clock(edit desk, "2026-11-03T21:00:00", each("", `,"jump":true`, `,"jump":false`))
  expect desk.races[0].status == :projected(0)
}

test "the first clock can be a jump" {
  var desk = Desk.new(demo_setup())
  expect set_clock(edit desk, "2026-11-04T08:00:01") fails Refusal.clock_jumped
  set_clock(edit desk, "2026-11-04T08:00:01", `,"jump":true`)
  expect desk.races.all(race => race.polls.are_closed())
}

test "exactly 12 hours is no jump, and counting can then go on for days" {
  var desk = Desk.new(demo_setup())
  set_clock(edit desk, "2026-11-04T08:00:00")
  set_clock(edit desk, "2026-11-20T12:00:00")
  expect desk.races.all(race => race.polls.are_closed())
}

test "only the districts that were still open can make a clock a jump" {
  var desk = Desk.new(demo_setup())
  set_clock(edit desk, "2026-11-03T20:00:00")
  expect set_clock(edit desk, "2026-11-04T09:00:01") fails Refusal.clock_jumped
  set_clock(edit desk, "2026-11-04T09:00:00")
}

test "jump doesn't set the clock back, and polls that reopen need it again" {
  var desk = desk_after(ames_before_close)
  set_clock(edit desk, "2027-11-03T20:05:00", `,"jump":true`)
  expect set_clock(edit desk, "2026-11-03T20:05:00", `,"jump":true`) fails Refusal.clock_went_back
  set_clock(edit desk, "2026-11-03T20:05:00", `,"jump":true,"set_back":true`)
  expect set_clock(edit desk, "2027-11-03T20:05:00") fails Refusal.clock_jumped
}

fn move_hills(edit desk: Desk, at: Str, flags: Str = "") {
  line = `{"type":"polls_close","race":"North","district":"Hills","at":"AT"FLAGS}`
  _ = feed(edit desk, line.replace("AT", at).replace("FLAGS", flags))
}

test "a closing time is only brought forward on purpose" {
  var desk = desk_after(ames_before_close)
  flags = each("", `,"earlier":false`)
  expect move_hills(edit desk, "2026-11-03T22:00:00Z", flags) fails Refusal.closes_earlier
  move_hills(edit desk, "2026-11-04T02:00:00Z", flags)  // the instant that it already has
  expect desk.races[0].status == :too_early
  move_hills(edit desk, "2026-11-03T20:00:00-05:00", `,"earlier":true`)
  expect desk.races[0].status == :projected(0)
}

test "an extension needs no flag, and both refusals then go by the new time" {
  var desk = desk_after(ames_before_close)
  move_hills(edit desk, "2026-11-03T22:00:00-05:00", each("", `,"earlier":true`))
  expect move_hills(edit desk, "2026-11-03T21:59:59-05:00") fails Refusal.closes_earlier
  expect set_clock(edit desk, "2026-11-04T10:00:01") fails Refusal.clock_jumped
  set_clock(edit desk, "2026-11-04T10:00:00")
}

fn desk_after_close() -> Desk {
  var desk = Desk.new(demo_setup())
  _ = feed(edit desk, clock("21:00"))
  desk
}

// Returns how many of South's votes are then uncounted.
fn count_valley(
  edit desk: Desk,
  cruz: Votes,
  diaz: Votes,
  eng: Votes,
  uncounted: Votes? = none,
) -> i128 {
  votes = Map<Text, Votes>.of_pairs([("Cruz", cruz), ("Diaz", diaz), ("Eng", eng)])
  _ = desk.apply(:count(Count { race: "South", district: "Valley", votes, uncounted }))
  desk.races[1].figures.uncounted
}

fn sign_off(edit desk: Desk, analyst: Str, race: Str, candidate: Str) {
  _ = desk.apply(:sign_off(SignOff { race, analyst, candidate }))
}

test "the votes that a count loses are uncounted until they come back" {
  var desk = desk_after_close()
  expect count_valley(edit desk, 5000, 6000, 1000, uncounted: 0) == 0
  expect desk.races[1].status == :leaning(1)

  expect count_valley(edit desk, 8, 2, 0) == 11_990
  expect desk.races[1].status == :too_early
  expect sign_off(edit desk, "Ann", "South", "Cruz") fails Refusal.not_allowed(:margin_not_met)
  expect count_valley(edit desk, 8, 2, 0) == 11_990

  expect count_valley(edit desk, 5000, 6000, 1000) == 0
  expect desk.races[1].status == :leaning(1)
}

test "a shortfall counts against keeping a projection" {
  var desk = desk_after_close()
  expect count_valley(edit desk, 5000, 6000, 1000, uncounted: 0) == 0
  for analyst in ["Ann", "Ed"] { sign_off(edit desk, analyst, "South", "Diaz") }
  expect desk.races[1].status == :projected(1)

  expect count_valley(edit desk, 4000, 5000, 1001) == 1999
  expect desk.races[1].status == :projected(1)
  expect count_valley(edit desk, 4000, 5000, 1000) == 2000
  expect wording.about(desk, :race(1)) == wording.Wording {
    permitted: "South is under review, and counts for no party.",
    correction: "Earlier we projected that Diaz (Meadow) would win South. We have withdrawn that projection, because the vote figures changed.",
  }
}

test "a shortfall is from the count at the last estimate, and not from the highest" {
  var desk = desk_after_close()
  expect count_valley(edit desk, 2500, 3200, 300, uncounted: 6000) == 6000
  expect count_valley(edit desk, 2500, 32_000, 300) == 6000
  expect count_valley(edit desk, 2500, 3200, 300) == 6000
  expect count_valley(edit desk, 8, 2, 0) == 11_990

  _ = desk.apply(:estimate(Estimate { race: "South", district: "Valley", uncounted: 0 }))
  expect desk.races[1].figures.uncounted == 0 and desk.races[1].status == :leaning(0)
  expect count_valley(edit desk, 6, 2, 0) == 2
}

test "a lower count that brings its own estimate is believed, even if that's the same figure" {
  var desk = desk_after_close()
  expect count_valley(edit desk, 5000, 6000, 1000, uncounted: 0) == 0
  expect count_valley(edit desk, 8, 2, 0, uncounted: 0) == 0
  expect desk.races[1].status == :leaning(0)
}

test "a sign-off needs a role that its own race asks for, but a review doesn't" {
  var demo = demo_setup()
  demo.analysts[1].role = "analist"
  demo.races[1].policy = Policy { ..demo.policy, sign_offs: Map.of_pairs([("analist", 1)]) }
  var desk = Desk.new(demo)
  set_clock(edit desk, "2026-11-03T20:00:00")
  _ = feed(
    edit desk,
    `{"type":"count","race":"North","district":"Port","votes":{"Ames":8000,"Boyd":2000},"uncounted":0}`,
  )

  expect sign_off(edit desk, "Bo", "North", "Ames") fails Refusal.role_not_asked_for("analist")
  _ = desk.apply(:retract(Decision { race: "North", analyst: "Bo" }))
  expect sign_off(edit desk, "Bo", "North", "Boyd") fails Refusal.role_not_asked_for("analist")
  _ = desk.apply(:end_review(Decision { race: "North", analyst: "Bo" }))

  expect count_valley(edit desk, 5000, 6000, 1000, uncounted: 0) == 0
  expect sign_off(edit desk, "Ann", "South", "Diaz") fails Refusal.role_not_asked_for("analyst")
  sign_off(edit desk, "Bo", "South", "Diaz")
  expect desk.races[1].status == :projected(1)
}

import ./figures { Votes }
import ./samples { demo_setup, desk_before_close, feed, last_close }

test "the seats have to add up" {
  expect Desk.new(Setup { ..demo_setup(), seats: each(4, 6) }) fails :seats_do_not_add_up
}

test "a projection moves the tally and control, and a retraction takes both back" {
  var desk = desk_before_close()
  expect feed(edit desk, last_close) == [:race(0), :tally, :control]
  expect desk.chamber.control == :projected(:controlled_by(0))

  expect feed(edit desk, `{"type":"retract","race":"North","analyst":"Bo"}`)
    == [:race(0), :tally, :control]
  expect desk.chamber.seats == [:under_review, :too_early]
  expect desk.chamber.control == :correction_owed(:controlled_by(0))

  expect feed(edit desk, `{"type":"correction_aired","race":"North"}`) == [:race(0)]
  expect feed(edit desk, `{"type":"control_correction_aired"}`) == [:control]
  expect desk.chamber.control == :undecided
}

test "a clock that ran ahead can be set back, but only on purpose" {
  var desk = desk_before_close()
  _ = feed(edit desk, `{"type":"clock","now":"9999-01-01T00:00:00Z","jump":true}`)
  expect feed(edit desk, last_close) fails Refusal.clock_went_back
  _ = feed(edit desk, `{"type":"clock","now":"2026-11-03T20:30:00-05:00","set_back":true}`)
  expect desk.races[0].status is :under_review(some(owed)) and owed.cause == :polls_open
}

test "only people on the roster make decisions" {
  var desk = desk_before_close()
  kind = each("withdraw_sign_off", "retract", "end_review")
  expect feed(
    edit desk,
    `{"type":"KIND","race":"North","analyst":"Zed"}`.replace("KIND", kind),
  ) fails Refusal.unknown_analyst("Zed")
  expect feed(
    edit desk,
    `{"type":"sign_off","race":"North","analyst":"ann","candidate":"Ames"}`,
  ) fails Refusal.unknown_analyst("ann")
}

test "a race can have a policy of its own" {
  var demo = demo_setup()
  own = policy.Policy { ..demo.policy, sign_offs: Map.of_pairs([("analyst", 2)]) }
  demo.races[1].policy = own
  expect Desk.new(demo).races.map(race => race.policy) == [demo.policy, own]
}

fn project_ames_and_diaz(edit desk: Desk) {
  for line in [
    `{"type":"count","race":"North","district":"Port","votes":{"Ames":8000,"Boyd":0},"uncounted":0}`,
    `{"type":"sign_off","race":"North","analyst":"Ann","candidate":"Ames"}`,
    `{"type":"sign_off","race":"North","analyst":"Ed","candidate":"Ames"}`,
    `{"type":"count","race":"South","district":"Valley","votes":{"Cruz":0,"Diaz":9,"Eng":0},"uncounted":0}`,
    `{"type":"sign_off","race":"South","analyst":"Ann","candidate":"Diaz"}`,
    `{"type":"sign_off","race":"South","analyst":"Ed","candidate":"Diaz"}`,
    last_close,
  ] {
    _ = feed(edit desk, line)
  }
}

test "an even split goes to the party that the setup says breaks ties" {
  var demo = Setup { ..demo_setup(), seats: 6 }
  demo.parties[1].holdovers = 2
  tie_breaker = each(0, 1)
  demo.parties[tie_breaker].breaks_ties = true

  var desk = Desk.new(demo)
  project_ames_and_diaz(edit desk)
  expect desk.chamber.seats == [:projected(0), :projected(1)]
  expect desk.chamber.control == :projected(:controlled_by(tie_breaker))
}

test "a lead has to cover the votes that the setup expects of a district that hasn't reported" {
  (district, expected_elsewhere) = each(("Hills", 10_000), ("Port", 4000))
  lead: Votes = expected_elsewhere + each(0, 1)
  votes = Map<Text, Votes>.of_pairs([("Ames", lead), ("Boyd", 0)])
  var desk = Desk.new(demo_setup())
  _ = desk.apply(:count(events.Count { race: "North", district, votes, uncounted: 0 }))

  sign_off = `{"type":"sign_off","race":"North","analyst":"Ann","candidate":"Ames"}`
  if lead > expected_elsewhere {
    expect feed(edit desk, sign_off) == []
  } else {
    expect feed(edit desk, sign_off) fails Refusal.not_allowed(:margin_not_met)
  }
}

test "airing one race's correction leaves the other's owed" {
  var desk = Desk.new(demo_setup())
  project_ames_and_diaz(edit desk)
  for race in ["North", "South"] { _ = desk.apply(:retract(Decision { race, analyst: "Ed" })) }

  aired = each(0, 1)
  expect desk.apply(:correction_aired(events.Aired { race: desk.ballots[aired].name }))
    == [:race(aired)]
  expect desk.races[aired].status is :under_review(none)
  expect desk.races[1 - aired].status is :under_review(some(_))
  expect desk.chamber.control is :correction_owed(_)
}

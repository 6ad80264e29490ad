import ./feed_lines {
  clock, control_correction_aired, correction_aired, count_port, count_valley, retract, sign_off,
}
import ./figures { Votes }
import ./samples { ames_before_close, both_sign_off, demo_setup, desk_after, feed }

const ames_and_diaz_projected: List<Text> = [count_port(8000, 0)]
  + both_sign_off("North", "Ames")
  + [count_valley(0, 9, 0)]
  + both_sign_off("South", "Diaz")
  + [clock("21:00")]

test "the seats have to add up" {
  expect Desk.new(Setup { ..demo_setup(), seats: each(4, 6) }) fails :seats_do_not_add_up
}

test "a projection moves the tally and control, and a retraction takes both back" {
  var desk = desk_after(ames_before_close)
  expect feed(edit desk, clock("21:00")) == [:race(0), :tally, :control]
  expect desk.chamber.control == :projected(:controlled_by(0))

  expect feed(edit desk, retract("North", "Bo")) == [:race(0), :tally, :control]
  expect desk.chamber.seats == [:under_review, :too_early]
  expect desk.chamber.control == :correction_owed(:controlled_by(0))

  expect feed(edit desk, correction_aired("North")) == [:race(0)]
  expect feed(edit desk, control_correction_aired()) == [:control]
  expect desk.chamber.control == :undecided
}

test "a race can have a policy of its own" {
  var demo = demo_setup()
  own = policy.Policy { ..demo.policy, sign_offs: Map.of_pairs([("analyst", 2)]) }
  demo.races[1].policy = own
  expect Desk.new(demo).races.map(race => race.policy) == [demo.policy, own]
}

test "an even split goes to the party that the setup says breaks ties" {
  var demo = Setup { ..demo_setup(), seats: 6 }
  demo.parties[1].holdovers = 2
  tie_breaker = each(0, 1)
  demo.parties[tie_breaker].breaks_ties = true

  desk = desk_after(ames_and_diaz_projected, demo)
  expect desk.chamber.seats == [:projected(0), :projected(1)]
  expect desk.chamber.control == :projected(:controlled_by(tie_breaker))
}

test "a lead has to cover the votes that the setup expects of a district that hasn't reported" {
  (district, expected_elsewhere) = each(("Hills", 10_000), ("Port", 4000))
  lead: Votes = expected_elsewhere + each(0, 1)
  votes = Map<Text, Votes>.of_pairs([("Ames", lead), ("Boyd", 0)])
  var desk = Desk.new(demo_setup())
  _ = desk.apply(:count(events.Count { race: "North", district, votes, uncounted: 0 }))

  line = sign_off("North", "Ann", "Ames")
  if lead > expected_elsewhere {
    expect feed(edit desk, line) == []
  } else {
    expect feed(edit desk, line) fails Refusal.not_allowed(:margin_not_met)
  }
}

test "airing one race's correction leaves the other's owed" {
  var desk = desk_after(ames_and_diaz_projected)
  for race in ["North", "South"] { _ = feed(edit desk, retract(race, "Ed")) }

  aired = each(0, 1)
  expect feed(edit desk, correction_aired(desk.ballots[aired].name)) == [:race(aired)]
  expect desk.races[aired].status is :under_review(none)
  expect desk.races[1 - aired].status is :under_review(some(_))
  expect desk.chamber.control is :correction_owed(_)
}

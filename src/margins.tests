fn met(margin: Margin, count: [Votes], uncounted: Votes = 0) -> Candidate? {
  var votes = Figures.new(count.size, [uncounted])
  votes.replace_count(0, count)
  margin.met_by(votes)
}

test "a tie is no lead, even under a margin that asks for nothing" {
  expect met(Margin {}, [0, 0]) is none
  expect met(Margin {}, [3, 7, 7]) is none
  expect met(Margin {}, [3, 7, 8]) == 2
}

test "the lead is over the nearest rival" {
  expect met(Margin { lead_votes: 10 }, [5, 60, 50]) == 1
  expect met(Margin { lead_votes: 10 }, [5, 60, 51]) is none
}

test "points are a share of everyone's votes, and aren't rounded" {
  expect met(Margin { lead_points: 0.5 }, [4525, 4475, 1000]) == 0
  expect met(Margin { lead_points: 0.5 }, [4525, 4475, 1001]) is none
}

test "a lead that the uncounted votes could tie doesn't cover them" {
  expect met(Margin { lead_over_uncounted: 100 }, [150, 100], 49) == 0
  expect met(Margin { lead_over_uncounted: 100 }, [150, 100], 50) is none
  expect met(Margin { lead_over_uncounted: 125 }, [150, 100], 39) == 0
  expect met(Margin { lead_over_uncounted: 125 }, [150, 100], 40) is none
}

test "enough of the expected vote has to be counted" {
  expect met(Margin { counted: 25 }, [20, 5], 75) == 0
  expect met(Margin { counted: 25 }, [20, 5], 76) is none
}

test "an unopposed candidate needs no votes" {
  expect met(Margin { lead_votes: 10, counted: 50 }, [0], 900) == 0
}

test "the largest figures don't overflow" {
  most = Int.max_value()
  margin = Margin { lead_votes: most, lead_points: 100, lead_over_uncounted: 99, counted: 50 }
  expect met(margin, [most, 0], most) == 0
}

test "a percentage in a margin is from 0 to 100" {
  member = each("lead_points", "counted")
  expect json.decode_strict<Margin>("\{\"{member}\": {each("0", "100")}}") succeeds
  expect json.decode_strict<Margin>("\{\"{member}\": {each("-0.01", "100.01")}}") fails _
}

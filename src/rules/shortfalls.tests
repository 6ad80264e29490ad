// The votes that a district's count has lost since its estimate are uncounted.
import ../desk { Desk }
import ../events { Refusal }
import ../feed_lines { clock, count_valley, estimate, sign_off }
import ../samples { desk_after, feed }
import ../wording

// Returns how many of South's votes are then uncounted.
fn uncounted_after(edit desk: Desk, line: Str) -> i128 {
  _ = feed(edit desk, line)
  desk.races[1].figures.uncounted
}

test "the votes that a count loses are uncounted until they come back" {
  var desk = desk_after([clock("21:00")])
  expect uncounted_after(edit desk, count_valley(5000, 6000, 1000, uncounted: 0)) == 0
  expect desk.races[1].status == :leaning(1)

  expect uncounted_after(edit desk, count_valley(8, 2, 0, uncounted: none)) == 11_990
  expect desk.races[1].status == :too_early
  expect feed(edit desk, sign_off("South", "Ann", "Cruz")) fails :not_allowed(:margin_not_met)
  expect uncounted_after(edit desk, count_valley(8, 2, 0, uncounted: none)) == 11_990

  expect uncounted_after(edit desk, count_valley(5000, 6000, 1000, uncounted: none)) == 0
  expect desk.races[1].status == :leaning(1)
}

test "a shortfall counts against keeping a projection" {
  var desk = desk_after([clock("21:00")])
  expect uncounted_after(edit desk, count_valley(5000, 6000, 1000, uncounted: 0)) == 0
  for analyst in ["Ann", "Ed"] { _ = feed(edit desk, sign_off("South", analyst, "Diaz")) }
  expect desk.races[1].status == :projected(1)

  expect uncounted_after(edit desk, count_valley(4000, 5000, 1001, uncounted: none)) == 1999
  expect desk.races[1].status == :projected(1)
  expect uncounted_after(edit desk, count_valley(4000, 5000, 1000, uncounted: none)) == 2000
  expect wording.about(desk, :race(1)) == wording.Wording {
    permitted: "South is under review, and counts for no party.",
    correction: "Earlier we projected that Diaz (Meadow) would win South. We have withdrawn that projection, because the vote figures changed.",
  }
}

test "a shortfall is from the count at the last estimate, and not from the highest" {
  var desk = desk_after([clock("21:00")])
  expect uncounted_after(edit desk, count_valley(2500, 3200, 300, uncounted: 6000)) == 6000
  expect uncounted_after(edit desk, count_valley(2500, 32_000, 300, uncounted: none)) == 6000
  expect uncounted_after(edit desk, count_valley(2500, 3200, 300, uncounted: none)) == 6000
  expect uncounted_after(edit desk, count_valley(8, 2, 0, uncounted: none)) == 11_990

  _ = feed(edit desk, estimate("South", "Valley", 0))
  expect desk.races[1].figures.uncounted == 0 and desk.races[1].status == :leaning(0)
  expect uncounted_after(edit desk, count_valley(6, 2, 0, uncounted: none)) == 2
}

test "a lower count that brings its own estimate is believed, even if that's the same figure" {
  var desk = desk_after([clock("21:00")])
  expect uncounted_after(edit desk, count_valley(5000, 6000, 1000, uncounted: 0)) == 0
  expect uncounted_after(edit desk, count_valley(8, 2, 0, uncounted: 0)) == 0
  expect desk.races[1].status == :leaning(0)
}

const red = Party { name: "Red", holdovers: 1 }
const blue = Party { name: "Blue", holdovers: 1 }

fn chamber_with(parties: [Party], seats: [Seat]) -> Chamber {
  require every seat in seats {
    if seat is :leaning(party) | :projected(party) | :certified(party) { party < parties.size }
  }

  size = parties.sum(party => party.holdovers) + seats.size
  var chamber = Chamber.of(size, copy parties, seats.size) else panic("the seats add up")
  chamber.update(copy seats)
  chamber
}

test "the holdovers and the races have to fill the chamber" {
  expect Chamber.of(each(4, 6), [red, blue], 3) is none
}

test "each seat is in one category" {
  seats: List<Seat> = [:projected(0), :leaning(1), :leaning(1), :under_review, :too_early]
  expect chamber_with([red, blue], seats).tally() == Tally {
    parties: [
      PartySeats { holdovers: 1, projected: 1, leaning: 0 },
      PartySeats { holdovers: 1, projected: 0, leaning: 2 },
    ],
    too_early: 1,
    under_review: 1,
  }
}

test "only holdovers and projected seats give control" {
  last: Seat = each(Seat.leaning(0), Seat.under_review, Seat.too_early)
  expect chamber_with([red, blue], [:projected(0), :projected(1), last]).control == :undecided
  expect chamber_with([red, blue], [:projected(0), :projected(0), last]).control
    == :projected(:controlled_by(0))
}

test "an even split goes to the party that breaks ties, or else to nobody" {
  split: List<Seat> = [:projected(0), :projected(1)]
  expect chamber_with([red, blue], split).control == :projected(:no_control)
  expect chamber_with([red, Party { ..blue, breaks_ties: true }], split).control
    == :projected(:controlled_by(1))
}

test "independents never control the chamber" {
  others = Party { name: "Independent", can_control: false }
  expect chamber_with([red, others], [:projected(1), :projected(1)]).control
    == :projected(:no_control)
}

test "control that's withdrawn isn't projected again until the correction is aired" {
  var chamber = chamber_with([red, blue], [:projected(0)])
  expect not chamber.correction_aired()
  chamber.update([:under_review])
  chamber.update([:projected(1)])
  expect chamber.control == :correction_owed(:controlled_by(0))
  expect chamber.correction_aired()
  expect chamber.control == :projected(:controlled_by(1))
}

test "control is too close only while every race that it waits on is" {
  expect chamber_with([red, blue], [:projected(0), :too_close, :too_close]).control == :too_close
  last: Seat = each(Seat.leaning(0), Seat.under_review, Seat.too_early)
  expect chamber_with([red, blue], [:projected(0), :too_close, last]).control == :undecided
  expect chamber_with([red, blue], [:projected(0), :projected(0), :too_close]).control
    == :projected(:controlled_by(0))
}

test "a correction about control is aired before control is too close" {
  var chamber = chamber_with([red, blue], [:projected(0)])
  chamber.update([:under_review])
  chamber.update([:too_close])
  expect chamber.control == :correction_owed(:controlled_by(0))
  expect chamber.correction_aired()
  expect chamber.control == :too_close
}

test "a certified seat has its own category, and counts for control as a projected one does" {
  expect chamber_with([red, blue], [:certified(1), :projected(1), :too_close]).tally() == Tally {
    parties: [
      PartySeats { holdovers: 1, certified: 0, projected: 0, leaning: 0 },
      PartySeats { holdovers: 1, certified: 1, projected: 1, leaning: 0 },
    ],
    too_early: 0,
    too_close: 1,
    under_review: 0,
  }

  expect chamber_with([red, blue], [:certified(1), :projected(1)]).control
    == :projected(:controlled_by(1))
  expect chamber_with([red, blue], [:certified(0), :projected(1)]).control
    == :projected(:no_control)
  expect chamber_with([red, blue], [:certified(0), :too_close]).control == :too_close
}

// The seat tally, and what may be said about control of the chamber.
import json { Json }

// Parties are numbered from 0, in the order that the chamber lists them.
pub type PartyNumber = Size

pub data Party {
  name: Text,
  holdovers: Size = 0,        // its seats that aren't up for election
  can_control: Bool = true,   // false for a label, such as Independent, that isn't a party
  breaks_ties: Bool = false,  // whether exactly half of the seats gives it control
}

pub Party is Json

// How a race counts in the tally. One that's too close or under review has no party to count for.
pub type Seat =
  | too_early
  | too_close
  | leaning(PartyNumber)
  | projected(PartyNumber)
  | certified(PartyNumber)
  | under_review

pub data PartySeats { holdovers: Size, certified: Size = 0, projected: Size, leaning: Size }

pub data Tally {
  parties: List<PartySeats>,
  too_early: Size,
  too_close: Size = 0,
  under_review: Size,
}

pub type Outcome = controlled_by(PartyNumber) | no_control

pub type Control =
  | undecided
  | too_close  // It's undecided, and only waits on races that are too close.
  | projected(Outcome)
  | correction_owed(Outcome)  // This projection was withdrawn, and viewers haven't been told yet.

pub type Chamber {
  pub readonly size: Size,
  pub readonly parties: List<Party>,
  pub readonly seats: List<Seat>,  // for each race
  pub readonly control: Control,
}
  claim @parties.sum(party => party.holdovers) + @seats.size == @size
  claim every seat in @seats { is_known(seat, @parties.size) }
  claim if @control is :projected(outcome) { is_certain(outcome, @size, @parties, @seats) }
  claim if @control is :undecided | :too_close {
    every outcome: Outcome { not is_certain(outcome, @size, @parties, @seats) }
      and (@control is :too_close) == are_called_or_too_close(@seats)
  }

spec fn are_called_or_too_close(seats: [Seat]) -> Bool {
  every seat in seats { seat is :projected(_) | :certified(_) | :too_close }
}

pub spec fn is_known(seat: Seat, parties: Int) -> Bool {
  if seat is :leaning(party) | :projected(party) | :certified(party) {
    party < parties
  } else {
    true
  }
}

// Whether the outcome holds however the seats that aren't projected or certified turn out.
pub spec fn is_certain(outcome: Outcome, size: Int, parties: [Party], seats: [Seat]) -> Bool {
  open = seats.count(seat => seat is not :projected(_) | :certified(_))
  match outcome {
    :controlled_by(number) =>
      number < parties.size and would_control(parties[number], called_for(number, seats), size)
    :no_control => every number, party in parties {
      not would_control(party, called_for(number, seats) + open, size)
    }
  }
}

spec fn called_for(number: Int, seats: [Seat]) -> Int {
  seats.count(seat => seat is :projected(party) | :certified(party) and party == number)
}

spec fn would_control(party: Party, won: Int, size: Int) -> Bool {
  held = party.holdovers + won
  party.can_control and (held > size - held or (held == size - held and party.breaks_ties))
}

// The desk never has to choose between outcomes, so the order of the parties can't decide control.
pub proof fn only_one_outcome_is_certain(chamber: Chamber, one: Outcome, other: Outcome) {
  require chamber.parties.count(party => party.breaks_ties) <= 1
  require is_certain(one, chamber.size, chamber.parties, chamber.seats)
  require is_certain(other, chamber.size, chamber.parties, chamber.seats)
  claim one == other
}

// Returns none unless the holdovers and the races fill the chamber exactly.
pub fn Chamber.of(size: Size, take parties: List<Party>, races: Size) -> Chamber? {
  claim (result is not none) == ((old parties).sum(party => party.holdovers) + races == size)
  claim if result is some(made) {
    made.size == size
      and made.parties == old parties
      and made.seats.size == races
      and every seat in made.seats { seat is :too_early }
  }

  if parties.sum(party => i128(party.holdovers)) + races != size { return none }
  seats = List<Seat>.filled(races, :too_early)
  Chamber { size, control: fresh_control(size, parties, seats), parties, seats }
}

// Takes every seat at once, so that races that change together can't show a control between them.
pub fn Chamber.update(edit self, take seats: List<Seat>) {
  proved require seats.size == @seats.size and every seat in seats { is_known(seat, @parties.size) }
  claim @seats == old seats and @parties == old @parties and @size == old @size

  // A projection stands while it's certain, and otherwise becomes a correction, which stays owed.
  claim match old @control {
    :projected(outcome) => @control
      == if is_certain(outcome, @size, @parties, @seats) {
        :projected(outcome)
      } else {
        :correction_owed(outcome)
      }
    :correction_owed(_) => @control == old @control
    :undecided | :too_close => @control is not :correction_owed(_)
  }

  @seats = seats
  match @control {
    :undecided | :too_close => @control = fresh_control(@size, @parties, @seats)
    :projected(outcome) => if not holds(outcome, @size, @parties, @seats) {
      @control = :correction_owed(outcome)
    }
    :correction_owed(_) => {}
  }
}

// Returns false if no correction was owed.
pub fn Chamber.correction_aired(edit self) -> Bool {
  claim result == (old @control is :correction_owed(_))
  claim @control is not :correction_owed(_) and (result or @control == old @control)
  claim self == Chamber { ..old self, control: @control }

  if @control is not :correction_owed(_) { return false }
  @control = fresh_control(@size, @parties, @seats)
  true
}

pub fn Chamber.tally(self) -> Tally {
  claim result.parties.sum(row => row.holdovers + row.certified + row.projected + row.leaning)
      + result.too_early
      + result.too_close
      + result.under_review
    == @size
  claim result.parties.size == @parties.size
  claim every number, row in result.parties {
    row.holdovers == @parties[number].holdovers
      and row.certified == @seats.count(seat => seat == :certified(number))
      and row.projected == @seats.count(seat => seat == :projected(number))
      and row.leaning == @seats.count(seat => seat == :leaning(number))
  }

  claim result.too_early == @seats.count(seat => seat is :too_early)
  claim result.too_close == @seats.count(seat => seat is :too_close)
  claim result.under_review == @seats.count(seat => seat is :under_review)

  var parties =
    @parties.map(party => PartySeats { holdovers: party.holdovers, projected: 0, leaning: 0 })
  var too_early: Size = 0, too_close: Size = 0, under_review: Size = 0
  for at, seat in @seats {
    invariant parties.sum(row => row.holdovers + row.certified + row.projected + row.leaning)
        + too_early
        + too_close
        + under_review
      == @parties.sum(party => party.holdovers) + at

    match seat {
      :too_early => too_early += 1
      :too_close => too_close += 1
      :leaning(party) => parties[party].leaning += 1
      :projected(party) => parties[party].projected += 1
      :certified(party) => parties[party].certified += 1
      :under_review => under_review += 1
    }
  }

  Tally { parties, too_early, too_close, under_review }
}

fn fresh_control(size: Size, parties: [Party], seats: [Seat]) -> Control {
  claim match result {
    :projected(outcome) => is_certain(outcome, size, parties, seats)
    :undecided | :too_close => every outcome: Outcome {
      not is_certain(outcome, size, parties, seats)
    } and (result is :too_close) == are_called_or_too_close(seats)
    :correction_owed(_) => false
  }

  for number in 0..parties.size {
    invariant every earlier in 0..number {
      not is_certain(:controlled_by(earlier), size, parties, seats)
    }

    if holds(:controlled_by(number), size, parties, seats) {
      return :projected(:controlled_by(number))
    }
  }

  if holds(:no_control, size, parties, seats) { return :projected(:no_control) }
  if seats.all(seat => seat is :projected(_) | :certified(_) | :too_close) {
    :too_close
  } else {
    :undecided
  }
}

fn holds(outcome: Outcome, size: Size, parties: [Party], seats: [Seat]) -> Bool {
  claim result == is_certain(outcome, size, parties, seats)

  match outcome {
    :controlled_by(number) =>
      parties.get(number) is some(party) and party.is_in_control(won_by(number, seats), size)
    :no_control => {
      open = seats.count(seat => seat is not :projected(_) | :certified(_))
      for number, party in parties {
        if party.is_in_control(won_by(number, seats) + open, size) { return false }
      }

      true
    }
  }
}

fn won_by(party: PartyNumber, seats: [Seat]) -> Size {
  seats.count(seat => seat == :projected(party) or seat == :certified(party))
}

fn Party.is_in_control(self, won: Int, size: Size) -> Bool {
  needed = if @breaks_ties { size.ceil_div(2) } else { size / 2 + 1 }
  @can_control and @holdovers + won >= needed
}

// The words that a presenter may use. They quote no vote counts, so a corrected count that leaves a
// race's status alone makes nothing that was said untrue.
import ./ballot { Ballot }
import ./chamber { Outcome, Party }
import ./desk { Desk, RaceNumber, Subject }
import ./figures { Candidate }
import ./race { Cause }

pub data Wording {
  permitted: Text,
  correction: Text? = none,  // has to be read on air
}

pub fn about(desk: Desk, subject: Subject) -> Wording {
  // A correction is given exactly while one is owed.
  claim (result.correction is not none) == match subject {
    :race(number) => desk.races[number].status is :under_review(some(_))
    :tally => false
    :control => desk.chamber.control is :correction_owed(_)
  }

  // A race's words end with this during its recount, and at no other time.
  spec ending = if subject is :race(number) and desk.races[number].is_recounting {
    " A recount is under way."
  } else {
    ""
  }

  // While a race has polls open, or is too early or under review, the permitted words name nobody.
  claim if subject is :race(number)
      and (not desk.races[number].polls.are_closed()
        or desk.races[number].status is :too_early | :under_review(_)) {
    name = desk.ballots[number].name
    result.permitted == "{name} is too early to call.{ending}"
      or result.permitted == "{name} is under review, and counts for no party.{ending}"
  }

  // Nor do they while it's too close.
  claim if subject is :race(number) and desk.races[number].status is :too_close {
    result.permitted == "{desk.ballots[number].name} is too close to call.{ending}"
  }

  // The words for a projection name its winner, with their own party and race.
  claim if subject is :race(number) and desk.races[number].status is :projected(winner) {
    ballot = desk.ballots[number]
    nominee = ballot.nominees[winner]
    party = desk.chamber.parties[nominee.party]
    result.permitted
      == "We project that {nominee.name} ({party.name}) will win {ballot.name}.{ending}"
  }

  // Only a certified race's words say that someone has won.
  claim if subject is :race(number) and desk.races[number].status is :certified(winner) {
    ballot = desk.ballots[number]
    nominee = ballot.nominees[winner]
    party = desk.chamber.parties[nominee.party]
    result.permitted
      == "{nominee.name} ({party.name}) has won {ballot.name}. The result is certified."
  }

  // The words for a lean say that it isn't a projection. They and a correction name the right
  // person.
  claim if subject is :race(number) and desk.races[number].status is :leaning(leader) {
    ballot = desk.ballots[number]
    nominee = ballot.nominees[leader]
    party = desk.chamber.parties[nominee.party]
    result.permitted
      == "{ballot.name} is leaning to {nominee.name} ({party.name}). That is not a projection."
  }

  claim if subject is :race(number) and desk.races[number].status is :under_review(some(owed)) {
    ballot = desk.ballots[number]
    nominee = ballot.nominees[owed.candidate]
    party = desk.chamber.parties[nominee.party]
    named = "{nominee.name} ({party.name})"
    result.correction
      == if owed.was_certified {
        "Earlier we reported that {named} had won {ballot.name}. We have withdrawn that report, because {reason(owed.cause)}."
      } else {
        "Earlier we projected that {named} would win {ballot.name}. We have withdrawn that projection, because {reason(owed.cause)}."
      }
  }

  // The words only give control to a party while it's projected to have it.
  claim if subject is :control {
    name = desk.chamber_name
    result.permitted == match desk.chamber.control {
      :projected(:controlled_by(party)) =>
        "We project that {desk.chamber.parties[party].name} will control {name}."
      :projected(:no_control) => "We project that no party will control {name}."
      :undecided => "It is too early to say who will control {name}."
      :too_close => "Control of {name} is too close to call."
      :correction_owed(_) => "Control of {name} is under review."
    }
  }

  match subject {
    :race(number) => about_race(desk, number)
    :tally => Wording { permitted: tally_text(desk) }
    :control => about_control(desk)
  }
}

fn about_race(desk: Desk, number: RaceNumber) -> Wording {
  ballot = desk.ballots[number]
  parties = desk.chamber.parties
  var words = match desk.races[number].status {
    :too_early => Wording { permitted: "{ballot.name} is too early to call." }
    :too_close => Wording { permitted: "{ballot.name} is too close to call." }
    :leaning(leader) => Wording {
      permitted: "{ballot.name} is leaning to {title(ballot, parties, leader)}. That is not a projection.",
    }
    :projected(winner) => Wording {
      permitted: "We project that {title(ballot, parties, winner)} will win {ballot.name}.",
    }
    :certified(winner) => Wording {
      permitted: "{title(ballot, parties, winner)} has won {ballot.name}. The result is certified.",
    }
    :under_review(owed) => Wording {
      permitted: "{ballot.name} is under review, and counts for no party.",
      correction: owed.map(correction => {
        named = title(ballot, parties, correction.candidate)
        because = reason(correction.cause)
        if correction.was_certified {
          "Earlier we reported that {named} had won {ballot.name}. We have withdrawn that report, because {because}."
        } else {
          withdrawal("{named} would win {ballot.name}", because)
        }
      }),
    }
  }

  if desk.races[number].is_recounting { words.permitted.add(" A recount is under way.") }
  words
}

fn title(ballot: Ballot, parties: [Party], candidate: Candidate) -> Text {
  nominee = ballot.nominees[candidate]
  "{nominee.name} ({parties[nominee.party].name})"
}

// These are in the past tense, so that they're still true if the correction waits for airtime.
table reason(cause: Cause) -> Str {
  :votes_changed      => "the vote figures changed"
  :polls_open         => "voting there had not ended"
  :sign_off_withdrawn => "it lost the approval that we require"
  :retracted          => "our decision desk called for a review"
}

fn withdrawal(claimed: Str, because: Str) -> Text {
  "Earlier we projected that {claimed}. We have withdrawn that projection, because {because}."
}

fn about_control(desk: Desk) -> Wording {
  name = desk.chamber_name
  match desk.chamber.control {
    :undecided => Wording { permitted: "It is too early to say who will control {name}." }
    :too_close => Wording { permitted: "Control of {name} is too close to call." }
    :projected(outcome) => Wording {
      permitted: "We project that {controller(desk, outcome)} will control {name}.",
    }
    :correction_owed(outcome) => Wording {
      permitted: "Control of {name} is under review.",
      correction: withdrawal(
        "{controller(desk, outcome)} would control {name}",
        "a race that it relied on went under review",
      ),
    }
  }
}

fn controller(desk: Desk, outcome: Outcome) -> Str {
  match outcome {
    :controlled_by(party) => desk.chamber.parties[party].name
    :no_control => "no party"
  }
}

fn tally_text(desk: Desk) -> Text {
  tally = desk.chamber.tally()
  var held = List<Text>(), leaning = List<Text>()
  for number, seats in tally.parties {
    party = desk.chamber.parties[number].name
    held.push("{party} {seats.holdovers + seats.certified + seats.projected}")
    if seats.leaning > 0 { leaning.push("{party} {seats.leaning}") }
  }

  var text = "Seats in {desk.chamber_name}, held over or projected: {held.join(", ")}."
  if not leaning.is_empty() { text.add(" Leaning: {leaning.join(", ")}.") }
  if tally.too_early > 0 { text.add(" Too early: {tally.too_early}.") }
  if tally.too_close > 0 { text.add(" Too close: {tally.too_close}.") }
  if tally.under_review > 0 { text.add(" Under review: {tally.under_review}.") }
  text + " Total: {desk.chamber.size}."
}

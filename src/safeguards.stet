// The harm that no event may do to a race, for the claims on Desk.apply. `was` is the race before
// the event, and `race` is the same race after it.
//
// Most of this follows from effects.stet, and is said again on purpose. That file gives the exact
// rules, so a wrong rule could be written both there and in the code. These would then fail.
import ./ballot { Ballot }
import ./effects
import ./events { Event }
import ./race { Race }

// A new projection meets `project`, and never comes straight out of a review, or in a recount.
pub spec fn projection_is_earned(was: Race, race: Race) -> Bool {
  :projected(winner) = race.status else return true
  race.status == was.status
    or (was.status.is_uncalled()
      and not race.is_recounting
      and race.supports(winner, race.policy.project))
}

// No projection is dropped without a correction, and no correction without being aired.
pub spec fn no_correction_is_lost(event: Event, ballot: Ballot, was: Race, race: Race) -> Bool {
  race.status == was.status or match was.status {
    :projected(winner) => race.status == :certified(winner)
      or (race.status is :under_review(some(owed)) and owed.candidate == winner)
    :under_review(some(_)) => event is :correction_aired(aired) and aired.race == ballot.name
    else => true
  }
}

// A certified race keeps its figures, and keeps its winner unless a correction is owed for them.
pub spec fn certified_result_stands(was: Race, race: Race) -> Bool {
  :certified(winner) = was.status else return true
  identical(race.figures, was.figures)
    and (race.status == was.status
      or (race.status is :under_review(some(owed))
        and owed.candidate == winner
        and owed.was_certified))
}

// No confirmation is carried over to other votes, so everyone whose confirmation certifies a race
// gave it on the votes that stand.
pub spec fn confirmations_are_current(was: Race, race: Race) -> Bool {
  race.confirmations.is_empty() or race.figures.totals == was.figures.totals
}

// Without `earlier`, no event brings a closing time forward.
pub spec fn closes_earlier_only_on_purpose(event: Event, was: Race, race: Race) -> Bool {
  (event is :polls_close(closing) and closing.earlier)
    or (race.polls.closes.size == was.polls.closes.size
      and every district, due in was.polls.closes { race.polls.closes[district] >= due })
}

// Without `jump`, no event closes a district's polls more than 12 hours after they were due to.
pub spec fn jumps_only_on_purpose(event: Event, was: Race, race: Race) -> Bool {
  (event is :clock(reading) and reading.jump)
    or not (race.polls.now is some(now) and effects.closes_late(was, now))
}

// When one race accepts an event, and what that does to it, for the claims on Desk.apply. `was` is
// the race before the event, and `race` is the same race after it. These go by the names that the
// event uses, and share no code with the desk's lookups, so that a slip in those can't agree with
// itself.
import ./ballot { Ballot }
import ./events { Event }
import ./race { Race, Ruling }

// Whether an event that names this race has to be accepted.
pub spec fn is_valid(
  event: Event,
  ballot: Ballot,
  was: Race,
  roles: Map<Text, Text>,
  any_role: Set<Text>,
) -> Bool {
  if was.status is :certified(_) and event is not :retract(_) { return false }
  match event {
    :polls_close(sent) => ballot.districts.get(sent.district) is some(district)
      and (sent.earlier or sent.at >= was.polls.closes[district])
    :count(sent) => ballot.districts.has(sent.district) and ballot.is_listed_in(sent.votes)
    :estimate(sent) => ballot.districts.has(sent.district)
    :sign_off(sent) => roles.get(sent.analyst) is some(role)
      and (was.policy.sign_offs.has(role) or any_role.has(sent.analyst))
      and any candidate, nominee in ballot.nominees {
        nominee.name == sent.candidate and was.takes_sign_off(sent.analyst, candidate)
      }
    :withdraw_sign_off(sent) => was.sign_offs.has(sent.analyst)
    :confirm(sent) => roles.get(sent.analyst) is some(role)
      and (was.policy.sign_offs.has(role) or any_role.has(sent.analyst))
      and not was.confirmations.has(sent.analyst)
      and any candidate, nominee in ballot.nominees {
        nominee.name == sent.candidate and was.is_final_for(candidate)
      }
    :withdraw_confirmation(sent) => was.confirmations.has(sent.analyst)
    :retract(sent) => roles.has(sent.analyst) and was.status is not :under_review(_)
    :end_review(sent) => roles.has(sent.analyst) and was.status is :under_review(none)
    :recount(_) => was.polls.are_closed() and not was.is_recounting
    :end_recount(_) => was.is_recounting
    :correction_aired(_) => was.status is :under_review(some(_))
    :clock(_) | :control_correction_aired => false
  }
}

// Whether this time is more than 12 hours past the closing time of a district whose polls were
// open.
pub spec fn closes_late(was: Race, now: Moment) -> Bool {
  any due in was.polls.closes {
    now - due > 12h and not (was.polls.now is some(before) and due <= before)
  }
}

// Whether every part of the race is just as an accepted event has to leave it.
pub spec fn race_follows(event: Event, ballot: Ballot, was: Race, race: Race) -> Bool {
  counts_follow(event, ballot, was, race)
    and estimates_follow(event, ballot, was, race)
    and baselines_follow(event, ballot, was, race)
    and closes_follow(event, ballot, was, race)
    and sign_offs_are_genuine(event, ballot, was, race)
    and signers_follow(event, ballot, was, race)
    and confirmations_are_genuine(event, ballot, was, race)
    and confirmers_follow(event, ballot, was, race)
    and recount_follows(event, ballot, was, race)
    and status_follows(event, ballot, was, race)
}

// A count replaces its own district's, and leaves the others alone. So does an estimate, or a
// closing time.
spec fn counts_follow(event: Event, ballot: Ballot, was: Race, race: Race) -> Bool {
  race.figures.counts.size == was.figures.counts.size
    and every district, count in race.figures.counts {
      if event is :count(sent) and is_named(ballot, district, sent.race, sent.district) {
        count.size == ballot.nominees.size and every candidate, nominee in ballot.nominees {
          sent.votes.get(nominee.name) == count[candidate]
        }
      } else {
        count == was.figures.counts[district]
      }
    }
}

spec fn estimates_follow(event: Event, ballot: Ballot, was: Race, race: Race) -> Bool {
  race.figures.estimates.size == was.figures.estimates.size
    and every district, left in race.figures.estimates {
      previous = was.figures.estimates[district]
      left == match event {
        :estimate(sent) if is_named(ballot, district, sent.race, sent.district) => sent.uncounted
        :count(sent) if is_named(ballot, district, sent.race, sent.district) =>
          sent.uncounted else previous
        else => previous
      }
    }
}

// An estimate belongs to the count that stood when it was given, or to the one that it came with.
spec fn baselines_follow(event: Event, ballot: Ballot, was: Race, race: Race) -> Bool {
  race.figures.baselines.size == was.figures.baselines.size
    and every district, baseline in race.figures.baselines {
      baseline == match event {
        :estimate(sent) if is_named(ballot, district, sent.race, sent.district) =>
          was.figures.counts[district].sum()
        :count(sent)
          if is_named(ballot, district, sent.race, sent.district) and sent.uncounted is not none =>
            race.figures.counts[district].sum()
        else => was.figures.baselines[district]
      }
    }
}

spec fn closes_follow(event: Event, ballot: Ballot, was: Race, race: Race) -> Bool {
  race.polls.closes.size == was.polls.closes.size and every district, close in race.polls.closes {
    if event is :polls_close(sent) and is_named(ballot, district, sent.race, sent.district) {
      close == sent.at
    } else {
      close == was.polls.closes[district]
    }
  }
}

// A new sign-off only comes from its own analyst's event, for this race and that candidate.
spec fn sign_offs_are_genuine(event: Event, ballot: Ballot, was: Race, race: Race) -> Bool {
  every analyst, given in race.sign_offs {
    if event is :sign_off(sent) and sent.race == ballot.name and sent.analyst == analyst {
      given.candidate < ballot.nominees.size
        and ballot.nominees[given.candidate].name == sent.candidate
    } else {
      was.sign_offs.get(analyst) == given
    }
  }
}

// A sign-off is recorded, and stands until its analyst withdraws it or it lapses.
spec fn signers_follow(event: Event, ballot: Ballot, was: Race, race: Race) -> Bool {
  every analyst: Text {
    race.sign_offs.has(analyst) == match event {
      :sign_off(sent) if sent.race == ballot.name and sent.analyst == analyst => true
      :withdraw_sign_off(sent) if sent.race == ballot.name and sent.analyst == analyst => false
      else => was.sign_offs.get(analyst) is some(given) and race.upholds(given)
    }
  }
}

// A new confirmation only comes from its own analyst's event, for this race and that candidate.
spec fn confirmations_are_genuine(event: Event, ballot: Ballot, was: Race, race: Race) -> Bool {
  every analyst, given in race.confirmations {
    if event is :confirm(sent) and sent.race == ballot.name and sent.analyst == analyst {
      given.candidate < ballot.nominees.size
        and ballot.nominees[given.candidate].name == sent.candidate
    } else {
      was.confirmations.get(analyst) == given
    }
  }
}

// A confirmation is recorded, and stands until its analyst withdraws it or it lapses.
spec fn confirmers_follow(event: Event, ballot: Ballot, was: Race, race: Race) -> Bool {
  every analyst: Text {
    race.confirmations.has(analyst) == match event {
      :confirm(sent) if sent.race == ballot.name and sent.analyst == analyst => true
      :withdraw_confirmation(sent) if sent.race == ballot.name and sent.analyst == analyst => false
      else => was.confirmations.get(analyst) is some(given)
        and race.is_final_for(given.candidate)
        and race.figures.totals == was.figures.totals
    }
  }
}

spec fn recount_follows(event: Event, ballot: Ballot, was: Race, race: Race) -> Bool {
  race.is_recounting == match event {
    :recount(sent) if sent.race == ballot.name => true
    :end_recount(sent) if sent.race == ballot.name => false
    else => was.is_recounting
  }
}

spec fn status_follows(event: Event, ballot: Ballot, was: Race, race: Race) -> Bool {
  ruling: Ruling? = match event {
    :confirm(sent) if sent.race == ballot.name => :confirm
    :retract(sent) if sent.race == ballot.name => :retract
    :correction_aired(sent) if sent.race == ballot.name => :correction_aired
    :end_review(sent) if sent.race == ballot.name => :end_review
    else => none
  }

  race.follows(was.status, ruling)
}

// Whether an event's names for a race and a district mean this district of this ballot.
spec fn is_named(ballot: Ballot, district: Int, race_name: Str, district_name: Str) -> Bool {
  ballot.name == race_name
    and ballot.districts.get(district_name) is some(number)
    and number == district
}

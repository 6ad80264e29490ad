// When a race accepts an update, and what that does to each part of it, for the claims on
// Race.apply. `was` is the race before the update.
part of race

spec fn Race.accepts(self, update: Update) -> Bool {
  match update {
    :clock(_) => true
    _ if @status is :certified(_) => update is :retract
    :polls_close(_, _) | :count(_, _, _) | :estimate(_, _) => true
    :sign_off(analyst, given) => @takes_sign_off(analyst, given.candidate)
    :withdraw_sign_off(analyst) => @sign_offs.has(analyst)
    :confirm(analyst, given) => @is_final_for(given.candidate) and not @confirmations.has(analyst)
    :withdraw_confirmation(analyst) => @confirmations.has(analyst)
    :retract => @status is not :under_review(_)
    :correction_aired => @status is :under_review(some(_))
    :end_review => @status is :under_review(none)
    :recount => @polls.are_closed() and not @is_recounting
    :end_recount => @is_recounting
  }
}

// Whether the race's status is the one that has to come after `before`, given how the rest of the
// race stands now. The claims on Race settle whether it's then too early, too close or leaning.
internal spec fn Race.follows(self, before: Status, ruling: Ruling?) -> Bool {
  match (before, ruling) {
    (:too_early | :too_close | :leaning(_), some(:retract)) => @status is :under_review(none)
    (:too_early | :too_close | :leaning(_), some(:confirm)) if @status is :certified(_) => true
    (:too_early | :too_close | :leaning(_), _) => @status is not :under_review(_)
      and every candidate: Candidate {
        (@status == :projected(candidate))
          == (not @is_recounting and @supports(candidate, @policy.project))
      }
    (:projected(_), some(:retract)) => @owes(before, :retracted)
    (:projected(winner), some(:confirm)) if @status is :certified(confirmed) => confirmed == winner
    (:projected(winner), _) if @supports(winner, @policy.keep) => @status == before
    (:projected(_), _) if not @polls.are_closed() => @owes(before, :polls_open)
    (:projected(winner), _) if not margins.meets(@figures, @policy.keep, winner) =>
      @owes(before, :votes_changed)
    (:projected(_), _) => @owes(before, :sign_off_withdrawn)
    (:certified(_), some(:retract)) => @owes(before, :retracted)
    (:certified(_), _) if @polls.are_closed() => @status == before
    (:certified(_), _) => @owes(before, :polls_open)
    (:under_review(some(_)), some(:correction_aired)) => @status is :under_review(none)
    (:under_review(none), some(:end_review)) => @status.is_uncalled()
    (:under_review(_), _) => @status == before
  }
}

// The updates that move a race by themselves, whatever its votes and sign-offs are.
pub spec type Ruling = confirm | retract | correction_aired | end_review

spec fn ruling_in(update: Update) -> Ruling? {
  match update {
    :confirm(_, _) => :confirm
    :retract => :retract
    :correction_aired => :correction_aired
    :end_review => :end_review
    else => none
  }
}

// Whether a correction is owed for just this projection or certified result.
spec fn Race.owes(self, withdrawn: Status, cause: Cause) -> Bool {
  :under_review(some(owed)) = @status else return false
  owed.cause == cause
    and withdrawn
      == if owed.was_certified { :certified(owed.candidate) } else { :projected(owed.candidate) }
}

// Nothing else starts or ends a recount.
spec fn Race.recount_follows(self, was: Race, update: Update) -> Bool {
  @is_recounting == match update {
    :recount => true
    :end_recount => false
    else => was.is_recounting
  }
}

// A sign-off only comes from its own analyst's update, and stands until they withdraw it or it's no
// longer upheld.
spec fn Race.sign_offs_follow(self, was: Race, update: Update) -> Bool {
  every analyst: Text {
    @sign_offs.get(analyst) == match update {
      :sign_off(named, given) if named == analyst => given
      :withdraw_sign_off(named) if named == analyst => none
      _ if was.sign_offs.get(analyst) is some(given) and @upholds(given) => given
      else => none
    }
  }
}

// The same goes for a confirmation, which stands for just as long as the result is final and the
// votes stay as they were.
spec fn Race.confirmations_follow(self, was: Race, update: Update) -> Bool {
  if @figures.totals != was.figures.totals { return @confirmations.is_empty() }
  every analyst: Text {
    @confirmations.get(analyst) == match update {
      :confirm(named, given) if named == analyst => given
      :withdraw_confirmation(named) if named == analyst => none
      _ if was.confirmations.get(analyst) is some(given) and @is_final_for(given.candidate) => given
      else => none
    }
  }
}

// A count goes to the district that it names, and nothing else changes the votes.
spec fn Race.counts_follow(self, was: Race, update: Update) -> Bool {
  (update is :count(_, _, _) or identical(@figures.totals, was.figures.totals))
    and @figures.counts.size == was.figures.counts.size
    and every district, count in @figures.counts {
      if update is :count(named, sent, _) and named == district {
        count == sent
      } else {
        count == was.figures.counts[district]
      }
    }
}

// So does an estimate, whose baseline is the count that the district then has.
spec fn Race.estimates_follow(self, was: Race, update: Update) -> Bool {
  @figures.estimates.size == was.figures.estimates.size
    and every district, left in @figures.estimates {
      baseline = @figures.baselines[district]
      if update is :estimate(named, sent) | :count(named, _, some(sent)) and named == district {
        left == sent and baseline == @figures.counts[district].sum()
      } else {
        left == was.figures.estimates[district] and baseline == was.figures.baselines[district]
      }
    }
}

// Only the clock sets the time, and only a district's own update moves its closing time.
spec fn Race.polls_follow(self, was: Race, update: Update) -> Bool {
  @polls.now == if update is :clock(now) { some(now) } else { was.polls.now }
    and @polls.closes.size == was.polls.closes.size
    and every district, close in @polls.closes {
      if update is :polls_close(named, moved) and named == district {
        close == moved
      } else {
        close == was.polls.closes[district]
      }
    }
}

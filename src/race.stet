// One race, and how it moves among too early, too close, leaning, projected, certified and under
// review.
import ./figures { Candidate, District, Figures, Votes }
import ./margins { Margin }
import ./policy { Approval, Approvals, Policy, add_approval, lapse_unless, withdraw_approval }
import ./polls { Polls }

part race_updates

pub type Status =
  | too_early
  | too_close
  | leaning(Candidate)
  | projected(Candidate)
  | certified(Candidate)
  | under_review(owed: Correction?)

pub spec fn Status.is_uncalled(self) -> Bool { self is :too_early | :too_close | :leaning(_) }

// A projection or a certified result that was withdrawn, which viewers haven't been told about yet.
pub data Correction { candidate: Candidate, cause: Cause, was_certified: Bool = false }

pub type Cause = votes_changed | polls_open | sign_off_withdrawn | retracted

pub type Update =
  | clock(Moment)
  | polls_close(District, Moment)
  | count(District, count: List<Votes>, uncounted: Votes?)
  | estimate(District, uncounted: Votes)
  | sign_off(analyst: Text, Approval)
  | withdraw_sign_off(analyst: Text)
  | confirm(analyst: Text, Approval)
  | withdraw_confirmation(analyst: Text)
  | retract
  | correction_aired
  | end_review
  | recount
  | end_recount

pub table Refusal    | message: Str {
  under_review       | "the race is under review"
  not_under_review   | "the race isn't under review"
  margin_not_met     | "that candidate doesn't meet the margin for a projection"
  already_signed     | "that analyst has already signed off"
  not_signed         | "that analyst has no sign-off to withdraw"
  correction_owed    | "the correction has to be aired first"
  no_correction_owed | "no correction is owed"
  polls_open         | "the race has polls open"
  recounting         | "the race has a recount under way"
  not_recounting     | "the race has no recount under way"
  votes_uncounted    | "the race has uncounted votes"
  candidate_behind   | "another candidate is ahead of that one"
  already_confirmed  | "that analyst already has a confirmation in that race"
  not_confirmed      | "that analyst has no confirmation to withdraw"
  certified          | "the race is certified, and can only be retracted"
}

pub type Race {
  pub readonly policy: Policy,
  pub readonly figures: Figures,
  pub readonly polls: Polls,
  pub readonly sign_offs: Approvals,
  pub readonly confirmations: Approvals,
  pub readonly is_recounting: Bool,
  pub readonly status: Status,
}
  claim if @status is :leaning(leader) {
    @polls.are_closed() and not @is_recounting and margins.meets(@figures, @policy.lean, leader)
  }
  claim if @status is :projected(winner) {
    @polls.are_closed()
      and @policy.is_approved(@sign_offs, winner)
      and margins.meets(@figures, @policy.keep, winner)
  }

  // A race is certified exactly when a candidate has the required confirmations.
  claim if @status is :certified(winner) { @is_final_for(winner) }
  claim every candidate: Candidate {
    (@status == :certified(candidate)) == @policy.is_approved(@confirmations, candidate)
  }

  // With no lean or projection, it's too close exactly when its polls have closed, and it has a
  // recount, or enough counted and nobody as far ahead as `lean` asks.
  claim if @status is :too_early | :too_close {
    (@status is :too_close)
      == (@polls.are_closed()
        and (@is_recounting
          or (margins.has_counted(@figures, @policy.too_close) and every candidate: Candidate {
            not margins.has_lead(@figures, @policy.lean, candidate)
          })))
  }

  // Only a recount holds a race back once it has what a lean or a projection needs.
  claim if @status is :too_early | :too_close and @polls.are_closed() and not @is_recounting {
    every candidate: Candidate { not margins.meets(@figures, @policy.lean, candidate) }
  }
  claim if @status.is_uncalled() and not @is_recounting {
    every candidate: Candidate {
      not (@polls.are_closed()
        and @policy.is_approved(@sign_offs, candidate)
        and margins.meets(@figures, @policy.project, candidate))
    }
  }

  // No sign-off outlasts a review, or its candidate's lead.
  claim if @status is :under_review(_) { @sign_offs.is_empty() }
  claim every _, given in @sign_offs { margins.meets(@figures, @policy.keep, given.candidate) }

  // No confirmation outlasts what it needed.
  claim every _, given in @confirmations { @is_final_for(given.candidate) }

// Whether an official result could name this candidate now. Officials may settle a tie by lot.
pub spec fn Race.is_final_for(self, candidate: Int) -> Bool {
  is_final(@status, @figures, @polls, @is_recounting, candidate)
}

spec fn is_final(
  status: Status,
  figures: Figures,
  polls: Polls,
  is_recounting: Bool,
  candidate: Int,
) -> Bool {
  polls.are_closed()
    and status is not :under_review(_)
    and not is_recounting
    and figures.uncounted == 0
    and 0 <= candidate < figures.totals.size
    and every votes in figures.totals { votes <= figures.totals[candidate] }
}

// Whether the polls have closed, and the candidate has both the sign-offs and this margin.
pub spec fn Race.supports(self, candidate: Candidate, margin: Margin) -> Bool {
  @polls.are_closed()
    and @policy.is_approved(@sign_offs, candidate)
    and margins.meets(@figures, margin, candidate)
}

// Whether the update is for one of the race's districts, with a figure for each of its candidates.
internal spec fn Race.fits(self, update: Update) -> Bool {
  match update {
    :polls_close(district, _) => district < @polls.closes.size
    :count(district, count, _) =>
      district < @figures.counts.size and count.size == @figures.totals.size
    :estimate(district, _) => district < @figures.estimates.size
    :confirm(_, given) => given.candidate < @figures.totals.size
    else => true
  }
}

pub spec fn Race.takes_sign_off(self, analyst: Str, candidate: Int) -> Bool {
  @status is not :under_review(_)
    and not @sign_offs.has(analyst)
    and margins.meets(@figures, @policy.project, candidate)
}

// A sign-off lapses in a review, or when its candidate falls below `keep`.
pub spec fn Race.upholds(self, given: Approval) -> Bool {
  @status is not :under_review(_) and margins.meets(@figures, @policy.keep, given.candidate)
}

pub fn Race.new(
  take policy: Policy,
  take figures: Figures,
  take closes: polls.ClosingTimes,
) -> Race {
  Race {
    policy,
    figures,
    polls: Polls.new(closes),
    sign_offs: Map(),
    confirmations: Map(),
    is_recounting: false,
    status: :too_early,
  }
}

// This is the only way to change a race.
internal fn Race.apply(edit self, update: Update) fails Refusal {
  proved require @fits(update)
  claim succeeds == (old self).accepts(update)
  claim if fails { identical(self, old self) }

  // There's one claim for each part of the race.
  claim identical(@policy, old @policy)
  claim if succeeds { @counts_follow(old self, update) }
  claim if succeeds { @estimates_follow(old self, update) }
  claim if succeeds { @polls_follow(old self, update) }
  claim if succeeds { @sign_offs_follow(old self, update) }
  claim if succeeds { @confirmations_follow(old self, update) }
  claim if succeeds { @recount_follows(old self, update) }
  claim if succeeds { @follows(old @status, ruling_in(update)) }

  if @refusal(update) is some(reason) { fail reason }
  changes_votes = update is :count(district, count, _) and count != @figures.counts[district]
  match update {
    :clock(now) => @polls.set_clock(now)
    :polls_close(district, close) => @polls.reschedule(district, close)
    :count(district, count, uncounted) => {
      @figures.replace_count(district, count)
      if uncounted is some(left) { @figures.replace_estimate(district, left) }
    }
    :estimate(district, uncounted) => @figures.replace_estimate(district, uncounted)
    :sign_off(analyst, given) => {
      // This step proves that a new sign-off doesn't lapse at once.
      proof margins.easier_margin_is_met(@policy.keep, @policy.project, @figures, given.candidate)
      add_approval(edit @sign_offs, analyst, given)
    }
    :withdraw_sign_off(analyst) => withdraw_approval(edit @sign_offs, analyst)
    :confirm(analyst, given) => {
      add_approval(edit @confirmations, analyst, given)
      if @policy.is_approved(@confirmations, given.candidate) {
        @status = :certified(given.candidate)
      }
    }
    :withdraw_confirmation(analyst) => withdraw_approval(edit @confirmations, analyst)
    :retract => @status = :under_review(correction_for(@status, :retracted))
    :correction_aired => @status = :under_review(none)
    :end_review => @status = :too_early
    :recount => @is_recounting = true
    :end_recount => @is_recounting = false
  }

  // A sign-off lapses with the lead that it was given on, and doesn't come back if the lead does.
  ahead = @policy.keep.met_by(@figures)
  lapse_unless(edit @sign_offs, candidate => candidate == ahead)

  @status = next_status(@status, @policy, @figures, @polls, @sign_offs, @is_recounting)
  if @status is :under_review(_) { @sign_offs.clear() }

  // A confirmation lapses for good once the votes that its analyst saw change, or it couldn't be
  // given.
  lapse_unless(edit @confirmations, candidate => {
    not changes_votes
      and why_not_final(@status, @figures, @polls, @is_recounting, candidate) is none
  })
}

fn Race.refusal(self, update: Update) -> Refusal? {
  claim (result is none) == @accepts(update)

  match update {
    :clock(_) => none
    _ if @status is :certified(_) and update is not :retract => :certified
    :polls_close(_, _) | :count(_, _, _) | :estimate(_, _) => none
    :sign_off(_, _) | :retract if @status is :under_review(_) => :under_review
    :sign_off(analyst, _) if @sign_offs.has(analyst) => :already_signed
    :sign_off(_, given) if @policy.project.met_by(@figures) != given.candidate => :margin_not_met
    :sign_off(_, _) | :retract => none
    :withdraw_sign_off(analyst) => if @sign_offs.has(analyst) { none } else { :not_signed }
    :confirm(analyst, _) if @confirmations.has(analyst) => :already_confirmed
    :confirm(_, given) => why_not_final(@status, @figures, @polls, @is_recounting, given.candidate)
    :withdraw_confirmation(analyst) => if @confirmations.has(analyst) {
      none
    } else {
      :not_confirmed
    }
    :correction_aired => if @status is :under_review(some(_)) { none } else { :no_correction_owed }
    :end_review => match @status {
      :under_review(none) => none
      :under_review(some(_)) => :correction_owed
      :too_early | :too_close | :leaning(_) | :projected(_) | :certified(_) => :not_under_review
    }
    :recount if not @polls.are_closed() => :polls_open
    :recount => if @is_recounting { :recounting } else { none }
    :end_recount => if @is_recounting { none } else { :not_recounting }
  }
}

// What stops the candidate from being confirmed, if anything does.
fn why_not_final(
  status: Status,
  figures: Figures,
  polls: Polls,
  is_recounting: Bool,
  candidate: Candidate,
) -> Refusal? {
  require candidate < figures.totals.size
  claim (result is none) == is_final(status, figures, polls, is_recounting, candidate)

  if not polls.are_closed() { return :polls_open }
  if status is :under_review(_) { return :under_review }
  if is_recounting { return :recounting }
  if figures.uncounted != 0 { return :votes_uncounted }
  own_votes = figures.totals[candidate]
  if figures.totals.any(votes => votes > own_votes) { :candidate_behind } else { none }
}

fn correction_for(status: Status, cause: Cause) -> Correction? {
  :projected(candidate) | :certified(candidate) = status else return none
  Correction { candidate, cause, was_certified: status is :certified(_) }
}

fn next_status(
  status: Status,
  policy: Policy,
  figures: Figures,
  polls: Polls,
  sign_offs: Approvals,
  is_recounting: Bool,
) -> Status {
  match status {
    :under_review(_) => status
    :certified(_) if polls.are_closed() => status
    :certified(_) => :under_review(correction_for(status, :polls_open))
    :projected(winner) => {
      cause: Cause = if not polls.are_closed() {
        :polls_open
      } else if policy.keep.met_by(figures) != winner {
        :votes_changed
      } else if not policy.is_approved(sign_offs, winner) {
        :sign_off_withdrawn
      } else {
        return status
      }

      :under_review(correction_for(status, cause))
    }
    :too_early | :too_close | :leaning(_) => {
      if not polls.are_closed() { return :too_early }
      if is_recounting { return :too_close }
      if policy.project.met_by(figures) is some(winner) and policy.is_approved(sign_offs, winner) {
        return :projected(winner)
      }

      if policy.lean.met_by(figures) is some(leader) { return :leaning(leader) }
      if is_too_close(policy, figures) { :too_close } else { :too_early }
    }
  }
}

// A race can miss `lean` just because too many votes are left, even in a landslide. Calling that
// too close would be untrue, so the lead itself has to be narrow.
fn is_too_close(policy: Policy, figures: Figures) -> Bool {
  margins.count_reaches(figures, policy.too_close)
    and not policy.lean.is_lead_met_by_anyone(figures)
}

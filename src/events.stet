// What can be fed to the desk, and why it may be refused. Events name things as the setup does.
import json { Json }
import ./figures { Votes }
import ./polls
import ./race

// In JSON, the member "type" says which case an event is.
pub type Event =
  | clock(ClockReading)
  | polls_close(ClosingTime)
  | count(Count)
  | estimate(Estimate)
  | sign_off(SignOff)
  | withdraw_sign_off(Decision)
  | retract(Decision)
  | end_review(Decision)
  | confirm(Confirmation)
  | withdraw_confirmation(Decision)
  | recount(Recount)
  | end_recount(Recount)
  | correction_aired(Aired)
  | control_correction_aired

pub Event is Json { tag = :member("type") }

pub spec fn Event.is_about(self, race_name: Str) -> Bool {
  match self {
    :clock(_) | :control_correction_aired => false
    :polls_close(closing) => closing.race == race_name
    :count(count) => count.race == race_name
    :estimate(estimate) => estimate.race == race_name
    :sign_off(signed) => signed.race == race_name
    :withdraw_sign_off(decision) | :retract(decision) | :end_review(decision) =>
      decision.race == race_name
    :confirm(confirmed) => confirmed.race == race_name
    :withdraw_confirmation(decision) => decision.race == race_name
    :recount(recount) | :end_recount(recount) => recount.race == race_name
    :correction_aired(aired) => aired.race == race_name
  }
}

// Setting the clock back can withdraw projections, and a jump far past a closing time can make them
// while people are still voting, so each has to be asked for.
pub data ClockReading { now: Moment, set_back: Bool = false, jump: Bool = false }

// Bringing a closing time forward can close the polls at once, so it has to be asked for.
pub data ClosingTime { race: Text, district: Text, at: Moment, earlier: Bool = false }

// `votes` is the district's whole count so far, by candidate. `uncounted` replaces its estimate.
pub data Count { race: Text, district: Text, votes: Map<Text, Votes>, uncounted: Votes? = none }

pub data Estimate { race: Text, district: Text, uncounted: Votes }
pub data SignOff { race: Text, analyst: Text, candidate: Text }
pub data Decision { race: Text, analyst: Text }
pub data Recount { race: Text }
pub data Aired { race: Text }

// The analyst has seen the final, official result.
pub data Confirmation { race: Text, analyst: Text, candidate: Text }

pub type Refusal =
  | unknown_race(Text)
  | unknown_district(Text)
  | unknown_candidate(Text)
  | unknown_analyst(Text)
  | missing_candidate(Text)
  | clock_went_back
  | clock_jumped
  | closes_earlier
  | role_not_asked_for(Text)
  | not_allowed(race.Refusal)

pub Refusal is Shown {
  fn text(self) -> Text {
    match self {
      :unknown_race(name) => "there's no race {json.quote(name)}"
      :unknown_district(name) => "that race has no district {json.quote(name)}"
      :unknown_candidate(name) => "that race has no candidate {json.quote(name)}"
      :unknown_analyst(name) => "{json.quote(name)} isn't on the roster"
      :missing_candidate(name) => "the count leaves out {json.quote(name)}"
      :clock_went_back => "the clock can't go back without set_back"
      :clock_jumped => "the clock can't go more than {polls.jump_hours} hours past an open district's closing time without jump"
      :closes_earlier => `a closing time can't be brought forward without "earlier": true`
      :role_not_asked_for(role) => "that race's policy doesn't ask for the role {json.quote(role)}"
      :not_allowed(reason) => reason.message
    }
  }
}

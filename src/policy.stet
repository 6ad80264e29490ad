// What the team asks for before a race is called: margins, and sign-offs.
import json { Json }
import ./figures { Candidate }
import ./margins { Margin, Percent }

pub type Headcount = Int where it >= 1

// How many people in each role have to sign off.
pub type Quorum = Map<Text, Headcount> where it.size > 0, "has to ask for at least one sign-off"

pub data Policy {
  lean: Margin,     // to say that a race is leaning
  project: Margin,  // to sign off on a race, and to project it
  keep: Margin,     // for sign-offs and a projection to stand afterward
  sign_offs: Quorum,
  too_close: Percent = 100,  // With this much counted, a race is too close and not too early.
} where keep.asks_no_more_than(project), "keep can't ask for more than project does"

pub Policy is Json

pub data SignOff { role: Text, candidate: Candidate }

// The key is the analyst's name, so one person can never supply two sign-offs.
pub type SignOffs = Map<Text, SignOff>

pub fn Policy.is_signed_off(self, sign_offs: SignOffs, candidate: Candidate) -> Bool {
  claim result == every role, needed in @sign_offs {
    sign_offs.values().count(given => given.role == role and given.candidate == candidate) >= needed
  }

  // No policy lets a race through with nobody behind it.
  claim if result {
    sign_offs.values().any(given => given.candidate == candidate)
  }

  @sign_offs.all((role, needed) => {
    sign_offs.count((_, given) => given.role == role and given.candidate == candidate) >= needed
  })
}

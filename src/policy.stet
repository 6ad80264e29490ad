// What the team asks for before a race is called: margins, and sign-offs.
import json { Json }
import ./figures { Candidate }
import ./margins { Margin, Percent }

pub type Headcount = Int where it >= 1

// How many people in each role have to sign off.
pub type Quorum = Map<Text, Headcount> where it.size > 0, "has to ask for at least one sign-off"

pub data Policy {
  lean: Margin,     // to say that a race is leaning
  project: Margin,  // to sign off on a race, and to project it
  keep: Margin,     // for sign-offs and a projection to stand afterward
  sign_offs: Quorum,
  too_close: Percent = 100,  // With this much counted, a race is too close and not too early.
} where keep.asks_no_more_than(project), "keep can't ask for more than project does"

pub Policy is Json

// `role` is the analyst's own. With `any_role` they're a stand-in, who counts where they're needed.
pub data SignOff { role: Text, candidate: Candidate, any_role: Bool = false }

// The key is the analyst's name, so one person can never supply two sign-offs.
pub type SignOffs = Map<Text, SignOff>

pub fn Policy.is_signed_off(self, sign_offs: SignOffs, candidate: Candidate) -> Bool {
  claim result == (vacancies(@sign_offs, sign_offs, candidate) <= stand_ins(sign_offs, candidate))

  // With no stand-ins, each role needs its full number of its own people.
  claim if every _, given in sign_offs { not given.any_role } {
    result == every role, needed in @sign_offs {
      sign_offs.values().count(given => given.role == role and given.candidate == candidate)
        >= needed
    }
  }

  // No policy lets a race through with nobody behind it.
  claim if result {
    sign_offs.values().any(given => given.candidate == candidate)
  }

  @unfilled_role(sign_offs, candidate) is none
}

// The first role that's still short once the stand-ins have filled what they can. They aren't
// counted in their own roles first, since they may be needed elsewhere.
pub fn Policy.unfilled_role(self, sign_offs: SignOffs, candidate: Candidate) -> Str? {
  var spare = sign_offs.count((_, given) => given.stands_in_for(candidate))
  for role, needed in @sign_offs {
    spare -= max(needed - sign_offs.count((_, given) => given.is_only_in(role, candidate)), 0)
    if spare < 0 { return role }
  }

  none
}

fn SignOff.stands_in_for(self, candidate: Candidate) -> Bool {
  @any_role and @candidate == candidate
}

fn SignOff.is_only_in(self, role: Str, candidate: Candidate) -> Bool {
  not @any_role and @role == role and @candidate == candidate
}

// How many places are left by the people who can only count in their own roles.
spec fn vacancies(quorum: Quorum, sign_offs: SignOffs, candidate: Candidate) -> Int {
  quorum.entry_list().sum(asked => max(asked.value - regulars(sign_offs, asked.key, candidate), 0))
}

spec fn regulars(sign_offs: SignOffs, role: Str, candidate: Candidate) -> Int {
  sign_offs.values()
    .count(given => not given.any_role and given.role == role and given.candidate == candidate)
}

spec fn stand_ins(sign_offs: SignOffs, candidate: Candidate) -> Int {
  sign_offs.values().count(given => given.any_role and given.candidate == candidate)
}

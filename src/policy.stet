// What the team asks for before a race is called: margins, and approvals.
import json { Json }
import ./figures { Candidate }
import ./margins { Margin, Percent }

part approvals, policy_proofs

pub type Headcount = Int where it >= 1

// How many people in each role have to sign off on a projection, or to confirm a result.
pub type Quorum = Map<Text, Headcount> where it.size > 0, "has to ask for at least one sign-off"

pub data Policy {
  lean: Margin,     // to say that a race is leaning
  project: Margin,  // to sign off on a race, and to project it
  keep: Margin,     // for sign-offs and a projection to stand afterward
  sign_offs: Quorum,
  too_close: Percent = 100,  // With this much counted, a narrow race is too close, not too early.
} where keep.asks_no_more_than(project), "keep can't ask for more than project does"

pub Policy is Json

pub fn Policy.is_approved(self, approvals: Approvals, candidate: Candidate) -> Bool {
  claim result
    == (vacancies(@sign_offs.entry_list(), approvals, candidate) <= stand_ins(approvals, candidate))

  // With no stand-ins, each role needs its full number of its own people.
  claim if every _, given in approvals { not given.any_role } {
    result == every role, needed in @sign_offs {
      approvals.values().count(given => given.role == role and given.candidate == candidate)
        >= needed
    }
  }

  // Nobody fills two places, and nobody but a stand-in makes up for another role.
  claim if result {
    approvals.values().count(given => given.candidate == candidate) >= @sign_offs.values().sum()
  }

  claim if result {
    every role, needed in @sign_offs {
      approvals.values()
          .count(given => given.candidate == candidate and (given.role == role or given.any_role))
        >= needed
    }
  }

  // No policy lets a race through with nobody behind it.
  claim if result {
    approvals.values().any(given => given.candidate == candidate)
  }

  proof nobody_fills_two_places(@sign_offs.entry_list(), approvals, candidate)
  proof each_role_is_covered(@sign_offs, approvals, candidate)
  @unfilled_role(approvals, candidate) is none
}

// Programs that use the library may call `is_approved` by this name.
pub fn Policy.is_signed_off(self, sign_offs: Approvals, candidate: Candidate) -> Bool {
  @is_approved(sign_offs, candidate)
}

// Maps are equal when they have the same entries, in any order.
pub proof fn order_is_ignored(
  policy: Policy,
  first: Approvals,
  second: Approvals,
  candidate: Candidate,
) {
  require first == second
  claim policy.is_approved(first, candidate) == policy.is_approved(second, candidate)

  permutation_of_equal_maps(first, second)
  prove every role: Text {
    regulars(first, role, candidate) == regulars(second, role, candidate)
  }

  // Each has as many people of every kind as the other.
  more_is_enough(policy, first, second, candidate)

  // So the same holds the other way round.
  more_is_enough(policy, second, first, candidate)
}

// The first role that the candidate's approvals leave short. They may be confirmations too, but
// programs that use the library may label them `sign_offs`.
pub fn Policy.unfilled_role(self, sign_offs: Approvals, candidate: Candidate) -> Str? {
  claim (result is none)
    == (vacancies(@sign_offs.entry_list(), sign_offs, candidate) <= stand_ins(sign_offs, candidate))

  @first_short_role(
    sign_offs.count((_, given) => given.stands_in_for(candidate)),
    role => sign_offs.count((_, given) => given.is_only_in(role, candidate)),
  )
}

// The first role that's still short once the stand-ins have filled what they can. `regulars_in`
// counts a role's other people. It leaves out stand-ins, since they may be needed elsewhere.
internal fn Policy.first_short_role(
  self,
  stand_in_count: Size,
  regulars_in: fn(Str) -> Size,
) -> Str? {
  claim (result is none)
    == (@sign_offs.entry_list().sum(asked => max(asked.value - regulars_in(asked.key), 0))
      <= stand_in_count)

  var spare = stand_in_count
  for role, needed in @sign_offs {
    invariant stand_in_count - spare
      == @sign_offs.entry_list()[..@sign_offs.size - _rest.size()]
        .sum(asked => max(asked.value - regulars_in(asked.key), 0))

    missing = max(needed - regulars_in(role), 0)
    if missing > spare { return role }
    spare -= missing
  }

  none
}

// How many places are left by the people who can only count in their own roles.
spec fn vacancies(
  quorum: [MapEntry<Text, Headcount>],
  approvals: Approvals,
  candidate: Candidate,
) -> Int {
  quorum.sum(asked => max(asked.value - regulars(approvals, asked.key, candidate), 0))
}

spec fn regulars(approvals: Approvals, role: Str, candidate: Candidate) -> Int {
  approvals.values()
    .count(given => not given.any_role and given.role == role and given.candidate == candidate)
}

spec fn stand_ins(approvals: Approvals, candidate: Candidate) -> Int {
  approvals.values().count(given => given.any_role and given.candidate == candidate)
}

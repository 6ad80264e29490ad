// Sign-offs and confirmations, which are counted alike but never for each other.
part of policy

// One analyst's backing for a candidate: a sign-off on a projection, or a confirmation of a result.
// `role` is the analyst's own. With `any_role` they're a stand-in, who counts where they're needed.
pub data Approval { role: Text, candidate: Candidate, any_role: Bool = false }

// The key is the analyst's name, so one person can never supply two approvals.
pub type Approvals = Map<Text, Approval>

fn Approval.stands_in_for(self, candidate: Candidate) -> Bool {
  @any_role and @candidate == candidate
}

fn Approval.is_only_in(self, role: Str, candidate: Candidate) -> Bool {
  not @any_role and @role == role and @candidate == candidate
}

// A race changes its approvals by these three. Each claims what that does to `is_approved`, which
// the proof of Race.apply needs.
internal fn add_approval(edit approvals: Approvals, analyst: Str, given: Approval) {
  proved require not approvals.has(analyst)
  claim every name: Text {
    approvals.get(name) == if name == analyst { given } else { (old approvals).get(name) }
  }

  claim every policy: Policy, candidate: Candidate {
    if policy.is_approved(old approvals, candidate) { policy.is_approved(approvals, candidate) }
  } by {
    more_is_enough(policy, old approvals, approvals, candidate)
  }

  claim every policy: Policy, other: Candidate {
    if other != given.candidate and policy.is_approved(approvals, other) {
      policy.is_approved(old approvals, other)
    }
  } by {
    more_is_enough(policy, approvals, old approvals, other)
  }

  approvals[analyst] = given
}

internal fn withdraw_approval(edit approvals: Approvals, analyst: Str) {
  claim every name: Text {
    approvals.get(name) == if name == analyst { none } else { (old approvals).get(name) }
  }

  claim every policy: Policy, candidate: Candidate {
    if policy.is_approved(approvals, candidate) { policy.is_approved(old approvals, candidate) }
  } by {
    more_is_enough(policy, approvals, old approvals, candidate)
  }

  _ = approvals.swap_remove(analyst)
}

internal fn lapse_unless(edit approvals: Approvals, is_upheld: fn(Candidate) -> Bool) {
  claim every name: Text {
    approvals.get(name)
      == if (old approvals).get(name) is some(given) and is_upheld(given.candidate) {
        given
      } else {
        none
      }
  }

  claim every policy: Policy, candidate: Candidate {
    policy.is_approved(approvals, candidate)
      == (policy.is_approved(old approvals, candidate) and is_upheld(candidate))
  } by {
    more_is_enough(policy, approvals, old approvals, candidate)
    if policy.is_approved(old approvals, candidate) and is_upheld(candidate) {
      more_is_enough(policy, old approvals, approvals, candidate)
    }
  }

  approvals.retain((_, given) => is_upheld(given.candidate))
}

// Lemmas about counting approvals.
part of policy

proof fn nobody_fills_two_places(
  quorum: [MapEntry<Text, Headcount>],
  approvals: Approvals,
  candidate: Candidate,
) {
  require every at, asked in quorum {
    every earlier in 0..at { quorum[earlier].key != asked.key }
  }

  claim quorum.sum(asked => asked.value)
      - vacancies(quorum, approvals, candidate)
      + stand_ins(approvals, candidate)
    <= approvals.values().count(
      given => given.candidate == candidate
        and (given.any_role or quorum.any(asked => asked.key == given.role))
    )

  if quorum.size > 0 {
    nobody_fills_two_places(quorum[..quorum.size - 1], approvals, candidate)
  }
}

proof fn each_role_is_covered(quorum: Quorum, approvals: Approvals, candidate: Candidate) {
  claim every role, needed in quorum {
    needed - vacancies(quorum.entry_list(), approvals, candidate) + stand_ins(approvals, candidate)
      <= approvals.values()
        .count(given => given.candidate == candidate and (given.role == role or given.any_role))
  } by {
    counts_add_up(
      approvals.values(),
      given => given.any_role and given.candidate == candidate,
      given => not given.any_role and given.role == role and given.candidate == candidate,
      given => given.candidate == candidate and (given.role == role or given.any_role),
    )
  }
}

proof fn counts_add_up(
  people: [Approval],
  first: fn(Approval) -> Bool,
  second: fn(Approval) -> Bool,
  either: fn(Approval) -> Bool,
) {
  require every given in people { Int(first(given)) + Int(second(given)) <= Int(either(given)) }
  claim people.count(first) + people.count(second) <= people.count(either)
}

// Approvals are enough if they have as many people of each kind as others that are.
proof fn more_is_enough(policy: Policy, fewer: Approvals, more: Approvals, candidate: Candidate) {
  require stand_ins(fewer, candidate) <= stand_ins(more, candidate)
  require every role: Text {
    regulars(fewer, role, candidate) <= regulars(more, role, candidate)
  }

  claim if policy.is_approved(fewer, candidate) { policy.is_approved(more, candidate) }
}

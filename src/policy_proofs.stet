// Lemmas about counting sign-offs.
part of policy

proof fn nobody_fills_two_places(
  quorum: [MapEntry<Text, Headcount>],
  sign_offs: SignOffs,
  candidate: Candidate,
) {
  require every at, asked in quorum {
    every earlier in 0..at { quorum[earlier].key != asked.key }
  }

  claim quorum.sum(asked => asked.value)
      - vacancies(quorum, sign_offs, candidate)
      + stand_ins(sign_offs, candidate)
    <= sign_offs.values().count(
      given => given.candidate == candidate
        and (given.any_role or quorum.any(asked => asked.key == given.role))
    )

  if quorum.size > 0 {
    nobody_fills_two_places(quorum[..quorum.size - 1], sign_offs, candidate)
  }
}

proof fn each_role_is_covered(quorum: Quorum, sign_offs: SignOffs, candidate: Candidate) {
  claim every role, needed in quorum {
    needed - vacancies(quorum.entry_list(), sign_offs, candidate) + stand_ins(sign_offs, candidate)
      <= sign_offs.values()
        .count(given => given.candidate == candidate and (given.role == role or given.any_role))
  } by {
    counts_add_up(
      sign_offs.values(),
      given => given.any_role and given.candidate == candidate,
      given => not given.any_role and given.role == role and given.candidate == candidate,
      given => given.candidate == candidate and (given.role == role or given.any_role),
    )
  }
}

proof fn counts_add_up(
  people: [SignOff],
  first: fn(SignOff) -> Bool,
  second: fn(SignOff) -> Bool,
  either: fn(SignOff) -> Bool,
) {
  require every given in people { Int(first(given)) + Int(second(given)) <= Int(either(given)) }
  claim people.count(first) + people.count(second) <= people.count(either)
}

// Sign-offs are enough if they have as many people of each kind as others that are.
pub proof fn more_is_enough(policy: Policy, fewer: SignOffs, more: SignOffs, candidate: Candidate) {
  require stand_ins(fewer, candidate) <= stand_ins(more, candidate)
  require every role: Text {
    regulars(fewer, role, candidate) <= regulars(more, role, candidate)
  }

  claim if policy.is_signed_off(fewer, candidate) { policy.is_signed_off(more, candidate) }
}

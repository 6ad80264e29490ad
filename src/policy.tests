import random

fn asking_for(take quorum: Quorum) -> Policy {
  any_lead = Margin {}
  Policy { lean: any_lead, project: any_lead, keep: any_lead, sign_offs: quorum }
}

// Sam and Sue are stand-ins.
fn is_enough(given: [(Str, Str, Candidate)]) -> Bool {
  policy = asking_for(Map.of_pairs([("analyst", 2), ("editor", 1)]))
  var approvals = Map<Text, Approval>()
  for (name, role, candidate) in given {
    approvals[name] = Approval { role, candidate, any_role: name is "Sam" | "Sue" }
  }

  policy.is_approved(approvals, 0)
}

test "each role needs its own number of people, all for the same candidate" {
  expect is_enough([("Ann", "analyst", 0), ("Bo", "analyst", 0), ("Ed", "editor", 0)])
  expect not is_enough([("Ann", "analyst", 0), ("Ann", "analyst", 0), ("Ed", "editor", 0)])
  expect not is_enough([("Ann", "analyst", 0), ("Bo", "analyst", 0), ("Cy", "analyst", 0)])
  expect not is_enough([("Ann", "analyst", 0), ("Bo", "analyst", 1), ("Ed", "editor", 0)])
  expect not is_enough([])
}

test "a stand-in fills one place, for their own candidate" {
  expect is_enough([("Ann", "analyst", 0), ("Bo", "analyst", 0), ("Sam", "chief", 0)])
  expect is_enough([("Ann", "analyst", 0), ("Sam", "chief", 0), ("Sue", "chief", 0)])
  expect not is_enough([("Ann", "analyst", 0), ("Sam", each("chief", "analyst", "editor"), 0)])
  expect not is_enough([("Ann", "analyst", 0), ("Bo", "analyst", 0), ("Sam", "chief", 1)])
}

test "a spare editor only makes up for an analyst if one of the editors is a stand-in" {
  expect is_enough([("Sam", "editor", 0), ("Ed", "editor", 0), ("Ann", "analyst", 0)])
  expect not is_enough([("Sam", "editor", 0), ("Ed", "editor", 0), ("Flo", "editor", 0)])
}

// Tries every way of giving each place to a different person.
fn can_fill(places: [Text], people: [Approval]) -> Bool {
  role = places.first() else return true
  for at, person in people {
    if person.candidate != 0 or not (person.any_role or person.role == role) { continue }
    if can_fill(places[1..], people[..at] + people[at + 1..]) { return true }
  }

  false
}

test "sign-offs are enough exactly when each place can go to a different person" (seed: u64) {
  roles: List<Text> = ["analyst", "editor", "lawyer", "chief"]
  var rng = random.new(seed), quorum = Map<Text, Headcount>(), places = List<Text>()
  for role in roles[..1 + rng.below(3)] {
    quorum[role] = 1 + rng.below(2)
    places.grow_by(quorum[role], role)
  }

  policy = asking_for(quorum)
  var approvals = Map<Text, Approval>()
  for _ in 0..50 {
    approvals["{rng.below(8)}"] = Approval {
      role: roles[rng.below(4)],
      candidate: if rng.below(5) == 0 { 1 } else { 0 },
      any_role: rng.below(3) == 0,
    }

    expect policy.is_approved(approvals, 0) == can_fill(places, approvals.values())
  }
}

test "the largest headcounts don't overflow" {
  most: Headcount = Int.max_value()
  policy = asking_for(Map.of_pairs([("analyst", most), ("editor", most)]))
  expect not policy.is_approved(Map(), 0)
}

fn problem_with(keep: Str, sign_offs: Str) -> Text {
  text = `{"lean": {}, "project": {"lead_points": 2.5}, "keep": KEEP, "sign_offs": SIGN_OFFS}`
  _ = json.decode_strict<Policy>(
    text.replace("KEEP", keep).replace("SIGN_OFFS", sign_offs)
  ) catch e {
    return "{e}"
  }

  "none"
}

test "a policy needs a sign-off, and can't drop a projection as soon as it's made" {
  expect problem_with(`{"lead_points": 2.5}`, `{"editor": 1}`) == "none"
  expect problem_with(`{"lead_points": 2.51}`, `{"editor": 1}`).contains("keep can't ask for more")
  expect problem_with(`{"lead_votes": 1}`, `{"editor": 1}`).contains("keep can't ask for more")
  expect problem_with(`{"counted": 0.01}`, `{"editor": 1}`).contains("keep can't ask for more")
  expect problem_with(`{"lead_over_uncounted": 1}`, `{"editor": 1}`)
    .contains("keep can't ask for more")
  expect problem_with(`{}`, `{}`).contains("at least one sign-off")
  expect problem_with(`{}`, `{"editor": 0}`).contains("must be at least 1")
}

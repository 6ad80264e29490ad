fn is_enough(given: [(Str, Str, Candidate)]) -> Bool {
  any_lead = Margin {}
  quorum = Map<Text, Headcount>.of_pairs([("analyst", 2), ("editor", 1)])
  policy = Policy { lean: any_lead, project: any_lead, keep: any_lead, sign_offs: quorum }
  var sign_offs = Map<Text, SignOff>()
  for (name, role, candidate) in given { sign_offs[name] = SignOff { role, candidate } }
  policy.is_signed_off(sign_offs, 0)
}

test "each role needs its own number of people, all for the same candidate" {
  expect is_enough([("Ann", "analyst", 0), ("Bo", "analyst", 0), ("Ed", "editor", 0)])
  expect not is_enough([("Ann", "analyst", 0), ("Ann", "analyst", 0), ("Ed", "editor", 0)])
  expect not is_enough([("Ann", "analyst", 0), ("Bo", "analyst", 0), ("Cy", "analyst", 0)])
  expect not is_enough([("Ann", "analyst", 0), ("Bo", "analyst", 1), ("Ed", "editor", 0)])
  expect not is_enough([])
}

fn problem_with(keep: Str, sign_offs: Str) -> Text {
  text = `{"lean": {}, "project": {"lead_points": 2.5}, "keep": KEEP, "sign_offs": SIGN_OFFS}`
  _ = json.decode_strict<Policy>(
    text.replace("KEEP", keep).replace("SIGN_OFFS", sign_offs)
  ) catch e {
    return "{e}"
  }

  "none"
}

test "a policy needs a sign-off, and can't drop a projection as soon as it's made" {
  expect problem_with(`{"lead_points": 2.5}`, `{"editor": 1}`) == "none"
  expect problem_with(`{"lead_points": 2.51}`, `{"editor": 1}`).contains("keep can't ask for more")
  expect problem_with(`{"lead_votes": 1}`, `{"editor": 1}`).contains("keep can't ask for more")
  expect problem_with(`{"counted": 0.01}`, `{"editor": 1}`).contains("keep can't ask for more")
  expect problem_with(`{"lead_over_uncounted": 1}`, `{"editor": 1}`)
    .contains("keep can't ask for more")
  expect problem_with(`{}`, `{}`).contains("at least one sign-off")
  expect problem_with(`{}`, `{"editor": 0}`).contains("must be at least 1")
}

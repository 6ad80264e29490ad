fn hour(n: Int) -> Moment { Moment.epoch() + 1h * n }

// Its two districts close at 20 and 21. It leans at a lead of 10, is projected at 100 with two
// sign-offs, and stays so down to 50.
fn new_race() -> Race {
  policy = Policy {
    lean: Margin { lead_votes: 10 },
    project: Margin { lead_votes: 100 },
    keep: Margin { lead_votes: 50 },
    sign_offs: Map.of_pairs([("analyst", 2)]),
  }

  Race.new(policy, Figures.new(2, [500, 500]), [hour(20), hour(21)])
}

fn Race.count(edit self, first: Votes, second: Votes) { @apply(:count(0, [first, second], none)) }

fn Race.sign(edit self, analyst: Str, candidate: Candidate = 0) {
  @apply(:sign_off(analyst, Approval { role: "analyst", candidate }))
}

fn projected_race() -> Race {
  var race = new_race()
  race.apply(:clock(hour(21)))
  race.count(200, 100)
  race.sign("Ann")
  race.sign("Bo")
  expect race.status == :projected(0)
  race
}

fn owing(cause: Cause) -> Status { :under_review(Correction { candidate: 0, cause }) }

test "a race that's signed off is too early until its last polls close" {
  var race = new_race()
  race.count(200, 100)
  race.sign("Ann")
  race.sign("Bo")
  race.apply(:clock(hour(20)))
  expect race.status == :too_early
  race.apply(:clock(hour(21)))
  expect race.status == :projected(0)
}

test "a lean follows the votes, and owes no correction" {
  var race = new_race()
  race.apply(:clock(hour(21)))
  race.count(900, 0)
  expect race.status == :leaning(0)
  race.count(900, 891)
  expect race.status == :too_early
  race.count(900, 910)
  expect race.status == :leaning(1)
}

test "a sign-off needs the margin, and one person can't give two" {
  var race = new_race()
  race.apply(:clock(hour(21)))
  race.count(199, 100)
  expect race.sign("Ann") fails :margin_not_met
  race.count(200, 100)
  expect race.sign("Ann", 1) fails :margin_not_met
  race.sign("Ann")
  expect race.sign("Ann") fails :already_signed
  expect race.status == :leaning(0)
}

test "a sign-off lapses with the lead, and doesn't come back with it" {
  var race = new_race()
  race.apply(:clock(hour(21)))
  race.count(200, 100)
  race.sign("Ann")
  race.count(200, 151)
  race.count(300, 151)
  race.sign("Bo")
  expect race.status == :leaning(0)
  expect race.apply(:withdraw_sign_off("Ann")) fails :not_signed
}

test "a withdrawn sign-off no longer counts, and can be given again" {
  var race = new_race()
  race.apply(:clock(hour(21)))
  race.count(200, 100)
  race.sign("Ann")
  race.apply(:withdraw_sign_off("Ann"))
  race.sign("Bo")
  expect race.sign_offs.keys() == ["Bo"] and race.status == :leaning(0)
  race.sign("Ann")
  expect race.status == :projected(0)
}

test "a district's estimate leaves the other's alone" {
  var race = new_race()
  race.apply(each(Update.estimate(1, 7), Update.count(1, [3, 2], 7)))
  race.count(200, 100)
  expect race.figures.estimates == [500, 7]
}

test "a projection stands down to the keep margin" {
  var race = projected_race()
  race.count(200, 150)
  expect race.status == :projected(0)
  race.count(200, 151)
  expect race.status == owing(:votes_changed)
}

test "a projection stands while enough sign-offs do" {
  var race = projected_race()
  race.sign("Cy")
  race.apply(:withdraw_sign_off("Ann"))
  expect race.status == :projected(0)
  race.apply(:withdraw_sign_off("Bo"))
  expect race.status == owing(:sign_off_withdrawn)
}

test "a projection is withdrawn if polls turn out to be open" {
  var race = projected_race()
  race.apply(each(Update.polls_close(0, hour(22)), Update.clock(hour(20))))
  expect race.status == owing(:polls_open)
}

test "a review ends only after its correction, and then needs new sign-offs" {
  var race = projected_race()
  expect race.apply(:end_review) fails :not_under_review
  race.apply(:retract)
  race.count(900, 100)
  expect race.apply(:retract) fails :under_review
  expect race.sign("Cy") fails :under_review
  expect race.apply(:end_review) fails :correction_owed
  expect race.status == owing(:retracted)

  race.apply(:correction_aired)
  race.apply(:end_review)
  expect race.status == :leaning(0)
  race.sign("Ann")
  race.sign("Bo")
  expect race.status == :projected(0)
}

test "a race that wasn't projected goes under review with no correction" {
  var race = new_race()
  race.apply(:retract)
  expect race.status == :under_review(none)
  expect race.apply(:correction_aired) fails :no_correction_owed
}

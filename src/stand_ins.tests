// Standing in for any role. Each test starts from the demo's setup, with Sam added to its roster.
import json
import time
import ./desk { Desk }
import ./events { ClockReading, Confirmation, Count, Decision, Event, Refusal, SignOff }
import ./figures { Votes }
import ./policy { Policy }
import ./samples { demo_setup_json }
import ./setup { Setup }
import ./wording

const boyd_leads = "North is leaning to Boyd (Meadow). That is not a projection."
const tally = "Seats in the Senate, held over or projected: Harbor 2, Meadow 2, Independent 0. Too early: 1. Total: 5."
const boyd_is_projected: List<Text> = ["We project that Boyd (Meadow) will win North.", tally]
const diaz_has_won: List<Text> = ["Diaz (Meadow) has won South. The result is certified.", tally]

fn with_sam(members: Str = `"role": "chief", "any_role": true`) -> Setup {
  ed = `{"name": "Ed", "role": "editor"}`
  json.decode_strict<Setup>(demo_setup_json.replace(ed, "{ed}, \{\"name\": \"Sam\", {members}}"))
}

// Returns the words of each subject that the event changed.
fn Desk.send(edit self, event: Event) -> List<Text> {
  var said = List<Text>()
  for subject in @apply(event) {
    words = wording.about(self, subject)
    if words.correction is some(correction) { said.push(correction) }
    said.push(words.permitted)
  }

  said
}

fn Desk.clock(edit self, hour: Int) -> List<Text> {
  now = time.parse("2026-11-03T{hour}:00:00-05:00") else panic("the hour has two digits")
  @send(:clock(ClockReading { now }))
}

fn Desk.port(edit self, ames: Votes, boyd: Votes) {
  votes = Map<Text, Votes>.of_pairs([("Ames", ames), ("Boyd", boyd)])
  _ = @apply(:count(Count { race: "North", district: "Port", votes, uncounted: 0 }))
}

fn Desk.valley(edit self, cruz: Votes, diaz: Votes, eng: Votes) {
  votes = Map<Text, Votes>.of_pairs([("Cruz", cruz), ("Diaz", diaz), ("Eng", eng)])
  _ = @apply(:count(Count { race: "South", district: "Valley", votes, uncounted: 0 }))
}

fn Desk.sign_off(
  edit self,
  analyst: Str,
  candidate: Str = "Boyd",
  race: Str = "North",
) -> List<Text> {
  @send(:sign_off(SignOff { race, analyst, candidate }))
}

fn Desk.withdraw(edit self, analyst: Str) -> List<Text> {
  @send(:withdraw_sign_off(Decision { race: "North", analyst }))
}

fn Desk.confirm(edit self, analyst: Str, candidate: Str) -> List<Text> {
  @send(:confirm(Confirmation { race: "South", analyst, candidate }))
}

fn Desk.north(self) -> Text { wording.about(self, :race(0)).permitted }

fn clear_lead(team: Setup) -> Desk {
  var desk = Desk.new(team)
  _ = desk.clock(21)
  desk.port(2000, 8000)
  desk
}

test "the desk shows who can stand in, and their own role" {
  desk = Desk.new(with_sam())
  expect desk.any_role.keys() == ["Sam"] and desk.roles["Sam"] == "chief"
}

test "a stand-in fills whichever role is missing, before or after the other sign-off" {
  var desk = clear_lead(with_sam())
  other = each("Ann", "Ed")
  (first, second) = each((other, "Sam"), ("Sam", other))
  expect desk.sign_off(first) == []
  expect desk.sign_off(second) == boyd_is_projected
}

test "a stand-in can't call a race alone" {
  var desk = clear_lead(with_sam())
  expect desk.sign_off("Sam") == []
  expect desk.sign_off("Sam") fails Refusal.not_allowed(:already_signed)
  expect desk.north() == boyd_leads
}

test "without the flag, a chief is refused for their role" {
  var desk = clear_lead(with_sam(each(`"role": "chief", "any_role": false`, `"role": "chief"`)))
  for analyst in ["Ann", "Bo"] { expect desk.sign_off(analyst) == [] }
  expect desk.sign_off("Sam") fails Refusal.role_not_asked_for("chief")
  expect desk.north() == boyd_leads and desk.any_role.is_empty()
}

test "a stand-in takes the place of whoever withdraws, until they withdraw too" {
  var desk = clear_lead(with_sam())
  for analyst in ["Ann", "Ed", "Sam"] { _ = desk.sign_off(analyst) }
  expect desk.withdraw(each("Ed", "Ann")) == []
  expect desk.withdraw("Sam")[0]
    == "Earlier we projected that Boyd (Meadow) would win North. We have withdrawn that projection, because it lost the approval that we require."
}

test "a stand-in leaves their own role to someone who can fill no other" {
  var team = with_sam(`"role": "editor", "any_role": true`)
  team.policy.sign_offs = Map.of_pairs([("analyst", 2), ("editor", 1)])
  var desk = clear_lead(team)
  for analyst in ["Sam", "Ed"] { expect desk.sign_off(analyst) == [] }
  expect desk.sign_off("Ann") == boyd_is_projected
}

test "a stand-in's confirmation counts, and their lines are refused on the votes as usual" {
  var desk = Desk.new(with_sam())
  _ = desk.clock(21)
  desk.valley(5500, 5520, 980)
  expect desk.confirm("Ed", "Diaz") == []
  expect desk.sign_off("Sam", "Diaz", "South") fails Refusal.not_allowed(:margin_not_met)
  expect desk.confirm("Sam", "Cruz") fails Refusal.not_allowed(:candidate_behind)
  expect desk.confirm("Sam", "Diaz") == diaz_has_won
}

test "in a tie, a stand-in only counts for the candidate that they confirmed" {
  var desk = Desk.new(with_sam())
  _ = desk.clock(21)
  desk.valley(5510, 5510, 980)
  expect desk.confirm("Sam", "Cruz") == []
  expect desk.confirm("Ann", "Diaz") == []
  expect desk.confirm("Ed", "Diaz") == diaz_has_won
}

fn signed_off_before_close() -> Desk {
  var desk = Desk.new(with_sam())
  _ = desk.clock(20)
  desk.port(2000, 8000)
  for analyst in ["Ann", "Sam"] { expect desk.sign_off(analyst) == [] }
  desk
}

test "a stand-in's sign-off waits for the last polls to close" {
  var desk = signed_off_before_close()
  expect desk.north() == "North is too early to call."
  expect desk.clock(21) == boyd_is_projected
}

test "a stand-in's sign-off lapses with the lead" {
  var desk = signed_off_before_close()
  desk.port(5000, 5000)
  desk.port(2000, 8000)
  expect desk.races[0].sign_offs.is_empty()
  expect desk.clock(21).has(boyd_leads)
}

test "a team with a stand-in can start the night without an editor" {
  var team = with_sam()
  team.analysts.retain(analyst => analyst.name != "Ed")
  var desk = clear_lead(team)
  expect desk.sign_off("Bo") == []
  expect desk.sign_off("Sam") == boyd_is_projected

  team.analysts[2].any_role = false
  expect Desk.new(team) fails :too_few_analysts("editor")
}

test "the roster's stand-in fills one gap in each policy, and no more" {
  var team = with_sam()
  team.analysts[3].role = each("chief", "analyst", "editor")
  team.policy.sign_offs = Map.of_pairs([("analyst", 3), ("editor", 1)])
  team.races[0].policy = Policy { ..team.policy, sign_offs: Map.of_pairs([("lawyer", 1)]) }
  expect Desk.new(team) succeeds

  two_short = Policy { ..team.policy, sign_offs: Map.of_pairs([("analyst", 3), ("editor", 2)]) }
  if each(true, false) { team.policy = two_short } else { team.races[1].policy = two_short }
  expect Desk.new(team) fails :too_few_analysts("editor")
}

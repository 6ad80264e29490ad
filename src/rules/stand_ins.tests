// Standing in for any role. Each test starts from the demo's setup, with Sam added to its roster.
import json
import ../desk { Desk }
import ../feed_lines { clock, confirm, count_port, count_valley, sign_off, withdraw_sign_off }
import ../policy { Policy }
import ../samples { about_north, clear_lead, desk_after, feed, with_analyst, words_after }
import ../setup { Setup }
import ./phrases { diaz_has_won, seats }

const boyd_leads = "North is leaning to Boyd (Meadow). That is not a projection."
const tally = "{seats} Harbor 2, Meadow 2, Independent 0. Too early: 1. Total: 5."
const boyd_is_projected: List<Text> = ["We project that Boyd (Meadow) will win North.", tally]

fn with_sam(members: Str = `"role": "chief", "any_role": true`) -> Setup {
  json.decode_strict<Setup>(with_analyst("\{\"name\": \"Sam\", {members}}"))
}

fn signed_off_before_close() -> Desk {
  var desk = desk_after([clock("20:00"), count_port(2000, 8000)], with_sam())
  for analyst in ["Ann", "Sam"] {
    expect words_after(edit desk, sign_off("North", analyst, "Boyd")) == []
  }

  desk
}

test "the desk shows who can stand in, and their own role" {
  desk = Desk.new(with_sam())
  expect desk.any_role.keys() == ["Sam"] and desk.roles["Sam"] == "chief"
}

test "a stand-in fills whichever role is missing, before or after the other sign-off" {
  var desk = desk_after(clear_lead, with_sam())
  other = each("Ann", "Ed")
  (first, second) = each((other, "Sam"), ("Sam", other))
  expect words_after(edit desk, sign_off("North", first, "Boyd")) == []
  expect words_after(edit desk, sign_off("North", second, "Boyd")) == boyd_is_projected
}

test "a stand-in can't call a race alone" {
  var desk = desk_after(clear_lead, with_sam())
  expect words_after(edit desk, sign_off("North", "Sam", "Boyd")) == []
  expect feed(edit desk, sign_off("North", "Sam", "Boyd")) fails :not_allowed(:already_signed)
  expect about_north(desk) == boyd_leads
}

test "without the flag, a chief is refused for their role" {
  team = with_sam(each(`"role": "chief", "any_role": false`, `"role": "chief"`))
  var desk = desk_after(clear_lead, team)
  for analyst in ["Ann", "Bo"] {
    expect words_after(edit desk, sign_off("North", analyst, "Boyd")) == []
  }

  expect feed(edit desk, sign_off("North", "Sam", "Boyd")) fails :role_not_asked_for("chief")
  expect about_north(desk) == boyd_leads and desk.any_role.is_empty()
}

test "a stand-in takes the place of whoever withdraws, until they withdraw too" {
  var desk = desk_after(clear_lead, with_sam())
  for analyst in ["Ann", "Ed", "Sam"] { _ = feed(edit desk, sign_off("North", analyst, "Boyd")) }
  expect words_after(edit desk, withdraw_sign_off("North", each("Ed", "Ann"))) == []
  expect words_after(edit desk, withdraw_sign_off("North", "Sam"))[0]
    == "Earlier we projected that Boyd (Meadow) would win North. We have withdrawn that projection, because it lost the approval that we require."
}

test "a stand-in leaves their own role to someone who can fill no other" {
  var team = with_sam(`"role": "editor", "any_role": true`)
  team.policy.sign_offs = Map.of_pairs([("analyst", 2), ("editor", 1)])
  var desk = desk_after(clear_lead, team)
  for analyst in ["Sam", "Ed"] {
    expect words_after(edit desk, sign_off("North", analyst, "Boyd")) == []
  }

  expect words_after(edit desk, sign_off("North", "Ann", "Boyd")) == boyd_is_projected
}

test "a stand-in's confirmation counts, and their lines are refused on the votes as usual" {
  var desk = desk_after([clock("21:00"), count_valley(5500, 5520, 980)], with_sam())
  expect words_after(edit desk, confirm("South", "Ed", "Diaz")) == []
  expect feed(edit desk, sign_off("South", "Sam", "Diaz")) fails :not_allowed(:margin_not_met)
  expect feed(edit desk, confirm("South", "Sam", "Cruz")) fails :not_allowed(:candidate_behind)
  expect words_after(edit desk, confirm("South", "Sam", "Diaz")) == [diaz_has_won, tally]
}

test "in a tie, a stand-in only counts for the candidate that they confirmed" {
  var desk = desk_after([clock("21:00"), count_valley(5510, 5510, 980)], with_sam())
  expect words_after(edit desk, confirm("South", "Sam", "Cruz")) == []
  expect words_after(edit desk, confirm("South", "Ann", "Diaz")) == []
  expect words_after(edit desk, confirm("South", "Ed", "Diaz")) == [diaz_has_won, tally]
}

test "a stand-in's sign-off waits for the last polls to close" {
  var desk = signed_off_before_close()
  expect about_north(desk) == "North is too early to call."
  expect words_after(edit desk, clock("21:00")) == boyd_is_projected
}

test "a stand-in's sign-off lapses with the lead" {
  var desk = signed_off_before_close()
  _ = feed(edit desk, count_port(5000, 5000))
  _ = feed(edit desk, count_port(2000, 8000))
  expect desk.races[0].sign_offs.is_empty()
  expect words_after(edit desk, clock("21:00")).has(boyd_leads)
}

test "a team with a stand-in can start the night without an editor" {
  var team = with_sam()
  team.analysts.retain(analyst => analyst.name != "Ed")
  var desk = desk_after(clear_lead, team)
  expect words_after(edit desk, sign_off("North", "Bo", "Boyd")) == []
  expect words_after(edit desk, sign_off("North", "Sam", "Boyd")) == boyd_is_projected

  team.analysts[2].any_role = false
  expect Desk.new(team) fails :too_few_analysts("editor")
}

test "the roster's stand-in fills one gap in each policy, and no more" {
  var team = with_sam()
  team.analysts[3].role = each("chief", "analyst", "editor")
  team.policy.sign_offs = Map.of_pairs([("analyst", 3), ("editor", 1)])
  team.races[0].policy = Policy { ..team.policy, sign_offs: Map.of_pairs([("lawyer", 1)]) }
  expect Desk.new(team) succeeds

  two_short = Policy { ..team.policy, sign_offs: Map.of_pairs([("analyst", 3), ("editor", 2)]) }
  if each(true, false) { team.policy = two_short } else { team.races[1].policy = two_short }
  expect Desk.new(team) fails :too_few_analysts("editor")
}

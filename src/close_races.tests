// Seeing a close race through. Each test starts from the demo's setup, and reads the words that
// each line of the feed changes.
import json
import ./desk { Desk }
import ./events { Refusal }
import ./figures { Votes }
import ./samples { demo_setup, demo_setup_json, feed }
import ./setup { Setup }
import ./wording

const south_too_early = "South is too early to call."
const south_too_close = "South is too close to call."
const control_too_early = "It is too early to say who will control the Senate."
const control_too_close = "Control of the Senate is too close to call."
const recounting = "A recount is under way."
const meadow_controls = "We project that Meadow will control the Senate."
const diaz_has_won = "Diaz (Meadow) has won South. The result is certified."
const seats = "Seats in the Senate, held over or projected:"

// Feeds one line, given as its members with ' for ". Returns the words of each subject it changed.
fn Desk.send(edit self, members: Str) -> List<Text> {
  var said = List<Text>()
  for subject in feed(edit self, "\{{members}}".replace("'", "\"")) {
    words = wording.about(self, subject)
    if words.correction is some(correction) { said.push(correction) }
    said.push(words.permitted)
  }

  said
}

fn Desk.clock(edit self, time: Str) -> List<Text> {
  @send("'type':'clock','now':'2026-11-03T{time}:00-05:00','set_back':true")
}

fn Desk.port(edit self, ames: Votes, boyd: Votes) -> List<Text> {
  votes = "\{'Ames':{ames},'Boyd':{boyd}}"
  @send("'type':'count','race':'North','district':'Port','votes':{votes},'uncounted':0")
}

fn Desk.valley(
  edit self,
  cruz: Votes,
  diaz: Votes,
  eng: Votes,
  uncounted: Votes? = 0,
) -> List<Text> {
  votes = "\{'Cruz':{cruz},'Diaz':{diaz},'Eng':{eng}}"
  estimate = uncounted.map(left => ",'uncounted':{left}") else ""
  @send("'type':'count','race':'South','district':'Valley','votes':{votes}{estimate}")
}

fn Desk.estimate_valley(edit self, uncounted: Votes) -> List<Text> {
  @send("'type':'estimate','race':'South','district':'Valley','uncounted':{uncounted}")
}

fn Desk.sign_off(edit self, analyst: Str, candidate: Str, race: Str = "South") -> List<Text> {
  @send("'type':'sign_off','race':'{race}','analyst':'{analyst}','candidate':'{candidate}'")
}

fn Desk.confirm(edit self, analyst: Str, candidate: Str) -> List<Text> {
  @send("'type':'confirm','race':'South','analyst':'{analyst}','candidate':'{candidate}'")
}

fn Desk.tell(edit self, kind: Str, race: Str = "South") -> List<Text> {
  @send("'type':'{kind}','race':'{race}'")
}

fn Desk.decide(edit self, analyst: Str, kind: Str, race: Str = "South") -> List<Text> {
  @send("'type':'{kind}','race':'{race}','analyst':'{analyst}'")
}

fn Desk.south(self) -> Text { wording.about(self, :race(1)).permitted }
fn Desk.control(self) -> Text { wording.about(self, :control).permitted }

const demo_lean = `"lead_points": 3, "counted": 25`

fn desk_too_close_at(percent: Str, lean: Str = demo_lean) -> Desk {
  text = demo_setup_json
    .replace(`"lean":`, "\"too_close\": {percent}, \"lean\":")
    .replace(demo_lean, lean)
  Desk.new(json.decode_strict<Setup>(text))
}

test "a close race is too early until its last vote is counted" {
  var desk = Desk.new(demo_setup())
  _ = desk.clock("21:00")
  expect desk.valley(5500, 5520, 979, uncounted: 1) == []
  expect desk.south() == south_too_early
  expect desk.valley(5500, 5520, 980) == [
    south_too_close,
    "{seats} Harbor 2, Meadow 1, Independent 0. Too early: 1. Too close: 1. Total: 5.",
  ]
  expect desk.control() == control_too_early
}

test "a policy can call a race too close sooner, once its polls have closed" {
  var desk = desk_too_close_at("90")
  expect desk.valley(4500, 4500, 0, uncounted: 1000) == []
  expect desk.tell("recount") fails Refusal.not_allowed(:polls_open)
  expect desk.clock("20:00").has(south_too_close)
  expect desk.estimate_valley(1001).has(south_too_early)
}

test "a race isn't too close until some vote is counted" {
  var desk = desk_too_close_at(each("0", "100"))
  expect desk.clock("20:00") == []
  expect desk.valley(0, 0, 0) == []
  expect desk.valley(1, 1, 0).has(south_too_close)
}

test "a landslide that can't lean yet is too early, and not too close, except in a recount" {
  var desk = desk_too_close_at("50", lean: `"lead_points": 3, "counted": 75`)
  _ = desk.clock("21:00")
  expect desk.valley(5900, 100, 0, uncounted: 6000) == []
  expect desk.south() == south_too_early

  close_tally = "{seats} Harbor 2, Meadow 1, Independent 0. Too early: 1. Too close: 1. Total: 5."
  expect desk.valley(3089, 2911, 0, uncounted: 6000) == [south_too_close, close_tally]
  expect desk.valley(3090, 2910, 0, uncounted: 6000)
    == [south_too_early, "{seats} Harbor 2, Meadow 1, Independent 0. Too early: 2. Total: 5."]
  expect desk.tell("recount") == ["{south_too_close} {recounting}", close_tally]
}

test "a lead is measured by lean's votes too, whatever is left to count, and control follows" {
  var desk = desk_too_close_at("50", lean: `"lead_votes": 100, "lead_over_uncounted": 100`)
  _ = desk.clock("21:00")
  _ = desk.port(2000, 8000)
  for analyst in ["Ann", "Ed"] { _ = desk.sign_off(analyst, "Boyd", "North") }
  expect desk.valley(1, 3000, 3099, uncounted: 6000).has(control_too_close)
  expect desk.valley(1, 3000, 3100, uncounted: 6000).has(control_too_early)
}

test "a tie is too close, even if lean asks for no lead" {
  var desk = desk_too_close_at("50", lean: `"counted": 75`)
  _ = desk.clock("21:00")
  expect desk.valley(0, 3000, 3000, uncounted: 6000).has(south_too_close)
  expect desk.valley(0, 3000, 3001, uncounted: 6000).has(south_too_early)
}

test "one uncounted vote isn't lost among the largest counts" {
  var desk = Desk.new(demo_setup())
  _ = desk.clock("21:00")
  most = Int.max_value()
  expect desk.valley(most, most, most, uncounted: 1) == []
  expect desk.estimate_valley(0).has(south_too_close)
}

// Boyd is projected in North, and Diaz leads South by 20 votes, with none left to count.
fn close_night(bo_role: Str = "analyst") -> Desk {
  var demo = demo_setup()
  demo.analysts[1].role = bo_role
  var desk = Desk.new(demo)
  _ = desk.clock("21:00")
  _ = desk.port(2000, 8000)
  for analyst in ["Ann", "Ed"] { _ = desk.sign_off(analyst, "Boyd", "North") }
  _ = desk.valley(5500, 5520, 980)
  desk
}

test "control is too close to call while it waits on a race that is" {
  var desk = close_night()
  expect desk.control() == control_too_close
  expect desk.estimate_valley(1).has(control_too_early)
  expect desk.estimate_valley(0).has(control_too_close)
}

test "a recount holds a projection back until it ends" {
  var desk = close_night()
  expect desk.tell("end_recount") fails Refusal.not_allowed(:not_recounting)
  expect desk.tell("recount") == ["{south_too_close} {recounting}"]
  expect desk.valley(5000, 6020, 980) == []
  for analyst in ["Ann", "Ed"] { expect desk.sign_off(analyst, "Diaz") == [] }
  expect desk.tell("recount") fails Refusal.not_allowed(:recounting)
  expect desk.tell("end_recount") == [
    "We project that Diaz (Meadow) will win South.",
    "{seats} Harbor 2, Meadow 3, Independent 0. Total: 5.",
    meadow_controls,
  ]
}

test "a projection stands or falls as usual in a recount, which outlasts the review" {
  var desk = close_night()
  expect desk.tell("recount", "North")
    == ["We project that Boyd (Meadow) will win North. {recounting}"]
  expect desk.port(5000, 5000) == [
    "Earlier we projected that Boyd (Meadow) would win North. We have withdrawn that projection, because the vote figures changed.",
    "North is under review, and counts for no party. {recounting}",
    "{seats} Harbor 2, Meadow 1, Independent 0. Too close: 1. Under review: 1. Total: 5.",
    control_too_early,
  ]

  _ = desk.tell("correction_aired", "North")
  expect desk.decide("Ed", "end_review", "North").has("North is too close to call. {recounting}")
  expect desk.tell("end_recount", "North").has("North is too early to call.")
}

test "a recount takes a lean away, and goes on if the polls reopen" {
  var desk = close_night()
  leaning = "South is leaning to Diaz (Meadow). That is not a projection."
  expect desk.valley(5000, 6020, 980).has(leaning)
  expect desk.tell("recount").has("{south_too_close} {recounting}")
  expect desk.clock("19:00").has("{south_too_early} {recounting}")
  expect desk.clock("20:00").has("{south_too_close} {recounting}")
  expect desk.tell("end_recount").has(leaning)
}

test "an analyst has one confirmation in a race, which needs no margin and can be taken back" {
  var desk = close_night()
  expect desk.decide("Ann", "withdraw_confirmation") fails Refusal.not_allowed(:not_confirmed)
  expect desk.confirm("Ann", "Diaz") == []
  expect desk.confirm("Ann", "Diaz") fails Refusal.not_allowed(:already_confirmed)
  expect desk.decide("Ann", "withdraw_sign_off") fails Refusal.not_allowed(:not_signed)
  expect desk.confirm("Bo", "Diaz") == []
  expect desk.decide("Ann", "withdraw_confirmation") == []
  expect desk.races[1].confirmations.keys() == ["Bo"]
}

test "a confirmation needs someone on the roster, in a role that the race asks for" {
  var desk = close_night(bo_role: "producer")
  expect desk.confirm("Bo", "Diaz") fails Refusal.role_not_asked_for("producer")
  expect desk.confirm("Zed", "Diaz") fails Refusal.unknown_analyst("Zed")
  expect desk.decide("Zed", "withdraw_confirmation") fails Refusal.unknown_analyst("Zed")
  expect desk.confirm("Ann", "Boyd") fails Refusal.unknown_candidate("Boyd")
}

type Doubt = polls_reopen | review | recount | more_votes | overtaken

test "a confirmation lapses for good once it couldn't be given" {
  var desk = close_night()
  _ = desk.confirm("Ann", "Diaz")
  doubt = each(Doubt.all)
  (_, refusal) = match doubt {
    :polls_reopen => (desk.clock("19:00"), Refusal.not_allowed(:polls_open))
    :review => (desk.decide("Ed", "retract"), Refusal.not_allowed(:under_review))
    :recount => (desk.tell("recount"), Refusal.not_allowed(:recounting))
    :more_votes => (desk.estimate_valley(1), Refusal.not_allowed(:votes_uncounted))
    :overtaken => (desk.valley(980, 5520, 5521), Refusal.not_allowed(:candidate_behind))
  }

  var refused: Refusal? = none
  _ = desk.confirm("Ed", "Diaz") catch Refusal(reason) { refused = reason }
  expect refused == refusal
  _ = match doubt {
    :polls_reopen => desk.clock("21:00")
    :review => desk.decide("Ed", "end_review")
    :recount => desk.tell("end_recount")
    :more_votes | :overtaken => desk.valley(5500, 5520, 980)
  }

  expect desk.confirm("Ed", "Diaz") == []
  expect desk.races[1].confirmations.keys() == ["Ed"]
}

test "a count that breaks a tie takes away the confirmations of both candidates" {
  var desk = close_night()
  _ = desk.valley(5510, 5510, 980)
  _ = desk.confirm("Ann", "Diaz")
  _ = desk.confirm("Bo", "Cruz")
  expect desk.races[1].confirmations.keys() == ["Ann", "Bo"]
  _ = desk.valley(5509, 5511, 980)
  expect desk.races[1].confirmations.is_empty()
}

test "a confirmation that was given before any count doesn't certify the first one" {
  var desk = Desk.new(demo_setup())
  _ = desk.clock("21:00")
  _ = desk.estimate_valley(0)
  _ = desk.confirm("Ann", "Cruz")
  _ = desk.valley(10, 5, 0)
  expect desk.confirm("Ed", "Cruz") == []
  expect desk.south() == "South is leaning to Cruz (Harbor). That is not a projection."

  _ = desk.valley(5000, 6000, 0)
  expect desk.confirm("Ann", "Diaz") == []
  expect desk.confirm("Ed", "Diaz").has(diaz_has_won)
}

test "a confirmation lapses for good when anyone's votes change" {
  var desk = close_night()
  _ = desk.confirm("Ann", "Diaz")
  _ = desk.valley(5500, 5520, 981)
  _ = desk.valley(5500, 5520, 980)
  expect desk.confirm("Ed", "Diaz") == []
  expect desk.confirm("Ann", "Diaz").has(diaz_has_won)
}

test "a confirmation outlasts the same count, an estimate of 0 and another race's count" {
  var desk = Desk.new(demo_setup())
  _ = desk.clock("21:00")
  _ = desk.valley(5500, 5520, 980)
  _ = desk.confirm("Ann", "Diaz")
  _ = desk.valley(5500, 5520, 980)
  _ = desk.estimate_valley(0)
  _ = desk.port(2000, 8000)
  expect desk.confirm("Ed", "Diaz").has(diaz_has_won)
}

test "a first count of no votes changes nobody's votes" {
  var desk = Desk.new(demo_setup())
  _ = desk.clock("21:00")
  _ = desk.estimate_valley(0)
  _ = desk.confirm("Ann", "Diaz")
  _ = desk.valley(0, 0, 0)
  expect desk.confirm("Ed", "Diaz").has(diaz_has_won)
}

test "a count that ends a confirmation leaves the sign-offs standing" {
  var desk = close_night()
  _ = desk.valley(5000, 6020, 980)
  _ = desk.sign_off("Ann", "Diaz")
  _ = desk.confirm("Ann", "Diaz")
  _ = desk.valley(5001, 6019, 980)
  expect desk.races[1].confirmations.is_empty()
  expect desk.sign_off("Ed", "Diaz").has("We project that Diaz (Meadow) will win South.")
}

fn certified_night() -> Desk {
  var desk = close_night()
  for analyst in ["Ann", "Bo", "Ed"] { _ = desk.confirm(analyst, "Diaz") }
  desk
}

test "a race is certified once each role has confirmed its winner" {
  var desk = close_night()
  for analyst in ["Ann", "Bo"] { expect desk.confirm(analyst, "Diaz") == [] }
  expect desk.confirm("Ed", "Cruz") fails Refusal.not_allowed(:candidate_behind)
  expect desk.confirm("Ed", "Diaz")
    == [diaz_has_won, "{seats} Harbor 2, Meadow 3, Independent 0. Total: 5.", meadow_controls]
}

test "a winner who is declared without a count can be confirmed" {
  var desk = Desk.new(demo_setup())
  _ = desk.clock("21:00")
  _ = desk.estimate_valley(0)
  expect desk.confirm("Ann", "Cruz") == []
  expect desk.confirm("Ed", "Cruz").has("Cruz (Harbor) has won South. The result is certified.")
}

test "a certified race refuses every line but a retraction" {
  var desk = certified_night()
  line = each(
    "'count','district':'Valley','votes':\{'Cruz':9,'Diaz':0,'Eng':0}",
    "'estimate','district':'Valley','uncounted':0",
    "'polls_close','district':'Valley','at':'2026-11-03T22:00:00-05:00'",
    "'recount'",
    "'end_recount'",
    "'confirm','analyst':'Bo','candidate':'Diaz'",
    "'withdraw_confirmation','analyst':'Bo'",
    "'sign_off','analyst':'Bo','candidate':'Diaz'",
    "'withdraw_sign_off','analyst':'Bo'",
    "'end_review','analyst':'Bo'",
    "'correction_aired'",
  )
  expect desk.send("'race':'South','type':{line}") fails Refusal.not_allowed(:certified)
  expect desk.south() == diaz_has_won
}

test "retracting a certified result owes a correction, and its confirmations are gone" {
  var desk = certified_night()
  expect desk.decide("Ed", "retract") == [
    "Earlier we reported that Diaz (Meadow) had won South. We have withdrawn that report, because our decision desk called for a review.",
    "South is under review, and counts for no party.",
    "{seats} Harbor 2, Meadow 2, Independent 0. Under review: 1. Total: 5.",
    "Earlier we projected that Meadow would control the Senate. We have withdrawn that projection, because a race that it relied on went under review.",
    "Control of the Senate is under review.",
  ]

  _ = desk.tell("correction_aired")
  _ = desk.send("'type':'control_correction_aired'")
  _ = desk.decide("Ed", "end_review")
  expect desk.confirm("Ed", "Diaz") == []
  expect desk.south() == south_too_close and desk.control() == control_too_close
}

test "a shortfall of one vote means that the result has to be confirmed again" {
  var desk = close_night()
  _ = desk.confirm("Ann", "Diaz")
  _ = desk.valley(5500, 5520, 979, uncounted: none)
  expect desk.south() == south_too_early and desk.control() == control_too_early
  expect desk.confirm("Ed", "Diaz") fails Refusal.not_allowed(:votes_uncounted)
  expect desk.valley(5500, 5520, 980).has(south_too_close)
  expect desk.confirm("Ed", "Diaz") == []
  expect desk.confirm("Ann", "Diaz").has(diaz_has_won)
}

test "a tie can be certified, and the result stands until its own polls reopen" {
  var desk = close_night()
  _ = desk.valley(5510, 5510, 980)
  expect desk.confirm("Ann", "Cruz") == []
  expect desk.confirm("Ed", "Diaz") == []
  expect desk.confirm("Ed", "Cruz") fails Refusal.not_allowed(:already_confirmed)
  expect desk.decide("Ed", "withdraw_confirmation") == []
  expect desk.confirm("Ed", "Cruz") == [
    "Cruz (Harbor) has won South. The result is certified.",
    "{seats} Harbor 3, Meadow 2, Independent 0. Total: 5.",
    "We project that Harbor will control the Senate.",
  ]

  var still_closed = copy desk
  _ = still_closed.clock("20:00")
  expect still_closed.south() == desk.south()
  expect desk.clock("19:00").filter(line => line.starts_with("Earlier")) == [
    "Earlier we projected that Boyd (Meadow) would win North. We have withdrawn that projection, because voting there had not ended.",
    "Earlier we reported that Cruz (Harbor) had won South. We have withdrawn that report, because voting there had not ended.",
    "Earlier we projected that Harbor would control the Senate. We have withdrawn that projection, because a race that it relied on went under review.",
  ]
}

test "certifying a projection owes no correction, and moves its seat in the tally" {
  var desk = close_night()
  _ = desk.tell("recount")
  _ = desk.valley(5000, 6020, 980)
  for analyst in ["Ann", "Ed"] { _ = desk.sign_off(analyst, "Diaz") }
  expect desk.confirm("Ann", "Diaz") fails Refusal.not_allowed(:recounting)
  expect desk.tell("end_recount").has(meadow_controls)

  expect desk.confirm("Ann", "Diaz") == []
  expect desk.confirm("Ed", "Diaz")
    == [diaz_has_won, "{seats} Harbor 2, Meadow 3, Independent 0. Total: 5."]
  meadow = desk.chamber.tally().parties[1]
  expect (meadow.certified, meadow.projected) == (1, 1)
}

test "confirmations and sign-offs never count for each other" {
  var desk = close_night()
  _ = desk.valley(5000, 6020, 980)
  expect desk.sign_off("Ann", "Diaz") == []
  expect desk.confirm("Ed", "Diaz") == []
  expect desk.sign_off("Bo", "Diaz") == []
}

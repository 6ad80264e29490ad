// Runs long random nights through a Desk and through a slow model, which keeps no totals and calls
// none of the library's rules.
import json
import random
import ./desk { Desk, Subject }
import ./events { Event }
import ./figures { Votes }
import ./margins { Percent }
import ./setup { Setup }
import ./wording

// Three races and one Red holdover fill four seats. Candidate 0 is Red, and candidate 1 is Blue.
const parties: List<Text> = ["Red", "Blue"]
const staff: List<Text> = ["Ann", "Bo", "Cy", "Ed"]  // Ed is the editor.

fn hour(n: Int) -> Moment { Moment.epoch() + 1h * n }

// The desk for a model that has seen no events.
fn new_desk(model: Model) -> Desk {
  race = `
    {"name": "NAME",
    "candidates": [{"name": "0", "party": "Red"}, {"name": "1", "party": "Blue"}],
    "districts": [{"name": "0", "polls_close": "1970-01-01T02:00:00Z", "expected_votes": 40},
                  {"name": "1", "polls_close": "1970-01-01T01:00:00Z", "expected_votes": 40}]}
    `
  text = `
    {"chamber": "it", "seats": 4, "races": [RACES],
    "parties": [{"name": "Red", "holdovers": 1}, {"name": "Blue"}],
    "analysts": [{"name": "Ann", "role": "analyst"}, {"name": "Bo", "role": "analyst"},
                 {"name": "Cy", "role": "analyst"}, {"name": "Ed", "role": "editor"}],
    "policy": {"lean": {"lead_points": 10, "counted": 50}, "keep": {"lead_over_uncounted": 50},
               "project": {"lead_votes": 20, "lead_over_uncounted": 100},
               "sign_offs": {"analyst": 2, "editor": 1}}}
    `
  races = ["0", "1", "2"].map(name => race.replace("NAME", name))
  var setup = json.decode_strict<Setup>(text.replace("RACES", races.join(",")))
  setup.policy.too_close = json.decode<Percent>("{model.too_close}")
  if model.tie_breaker is some(who) { setup.parties[who].breaks_ties = true }
  for edit analyst in setup.analysts { analyst.any_role = model.stand_ins.has(analyst.name) }
  for number, modeled in model.races {
    for place in 0..2 {
      edit district = setup.races[number].districts[place]
      district.expected_votes = modeled.uncounted[place]
      district.polls_close = hour(modeled.closes[place])
    }
  }

  Desk.new(setup)
}

type ModelRace {
  votes: List<List<Int>> = [[0, 0], [0, 0]],
  uncounted: List<Int> = [40, 40],
  votes_at_estimate: List<List<Int>> = [[], []],
  closes: List<Int> = [2, 1],
  signed: List<(Text, Int)> = [],
  confirmed: List<(Text, Int)> = [],
  totals_seen: Map<Text, List<Int>> = Map(),  // by each analyst, when they last confirmed
  winner: Int? = none,
  is_certified: Bool = false,
  is_under_review: Bool = false,
  is_recounting: Bool = false,
  owed: Int? = none,
  was_certified: Bool = false,
}

fn ModelRace.left(self) -> Int {
  falls = [0, 1].map(place => @votes_at_estimate[place].sum() - @votes[place].sum())
  @uncounted.sum() + falls.filter(fall => fall > 0).sum()
}

fn ModelRace.estimate(edit self, place: Int, left: Int) {
  @uncounted[place] = left
  @votes_at_estimate[place] = @votes[place]
}

fn ModelRace.totals(self) -> List<Int> { [0, 1].map(who => @votes.sum(count => count[who])) }
fn ModelRace.lead(self, who: Int) -> Int { @votes.sum(count => count[who] - count[1 - who]) }
fn ModelRace.can_keep(self, who: Int) -> Bool { @lead(who) * 2 > @left() }

fn ModelRace.can_project(self, who: Int) -> Bool { @lead(who) >= 20 and @lead(who) > @left() }

fn ModelRace.is_closed(self, now: Int) -> Bool { @closes.all(close => close <= now) }
fn ModelRace.has_signed(self, name: Str) -> Bool { @signed.any(given => given.0 == name) }

// Tries each backer as the editor, and looks for two analysts among the others.
fn is_approved(given: [(Text, Int)], who: Int, stand_ins: [Text]) -> Bool {
  backers = staff.filter(name => given.has((name, who)))
  backers.any(editor => {
    (editor == "Ed" or stand_ins.has(editor))
      and backers.count(other => other != editor and (other != "Ed" or stand_ins.has(other))) >= 2
  })
}

fn ModelRace.leans_to(self, who: Int, now: Int) -> Bool {
  counted = @votes.sum(count => count.sum())
  if @is_recounting { return false }
  @is_closed(now) and @lead(who) > 0 and @lead(who) * 10 >= counted and counted >= @left()
}

fn ModelRace.is_too_close(self, now: Int, percent: Int) -> Bool {
  counted = @votes.sum(count => count.sum())
  if @is_recounting { return @is_closed(now) }
  if [0, 1].any(who => @lead(who) > 0 and @lead(who) * 10 >= counted) { return false }
  @is_closed(now) and counted > 0 and 100 * counted / (counted + @left()) >= percent
}

fn ModelRace.can_confirm(self, who: Int, now: Int) -> Bool {
  @is_closed(now) and not (@is_under_review or @is_recounting) and @left() == 0 and @lead(who) >= 0
}

fn ModelRace.has_confirmed(self, name: Str) -> Bool { @confirmed.any(given => given.0 == name) }

fn ModelRace.start_review(edit self) {
  @owed = @winner.take()
  @was_certified = replace(edit @is_certified, false)
  @is_under_review = true
  @signed.clear()
  @confirmed.clear()
}

fn ModelRace.settle(edit self, now: Int, stand_ins: [Text]) {
  @signed = @signed.filter(given => @can_keep(given.1))
  @confirmed =
    @confirmed.filter(given => @can_confirm(given.1, now) and @totals_seen[given.0] == @totals())
  for who in 0..2 {
    if is_approved(@confirmed, who, stand_ins) {
      @winner = who
      @is_certified = true
    }
  }

  if @winner is some(who) {
    is_backed = @is_certified or (@can_keep(who) and is_approved(@signed, who, stand_ins))
    if not (@is_closed(now) and is_backed) { @start_review() }
    return
  }

  if @is_recounting { return }
  for who in 0..2 {
    if @is_closed(now) and @can_project(who) and is_approved(@signed, who, stand_ins) {
      @winner = who
    }
  }
}

type Model {
  races: List<ModelRace> = List.filled(3, ModelRace {}),
  tie_breaker: Int? = none,
  favorite: Int? = none,  // gets more votes in every count
  too_close: Int = 100,
  runs_late: Bool = false,     // whether it also draws the late kinds of event
  stand_ins: List<Text> = [],  // the staff who have any_role
  now: Int = 0,
  control: Text? = none,
  control_owed: Text? = none,
}

// Its districts differ, so that a desk can't mix up their figures and still agree with it.
fn varied_model(seed: u64) -> Model {
  var model = Model {}, rng = random.new(seed)
  if rng.below(3) > 0 { model.tie_breaker = rng.below(2) }
  for edit race in model.races {
    race.uncounted = [10 * rng.below(6), 10 * rng.below(6)]
    race.closes = [1 + rng.below(4), 1 + rng.below(4)]
  }

  model.too_close = 25 * rng.below(5)
  model
}

fn Model.settle(edit self) {
  now = @now
  for edit race in @races { race.settle(now, @stand_ins) }

  red = 1 + @races.count(race => race.winner == 0)
  blue = @races.count(race => race.winner == 1)
  outcome: Text? = match (red, blue) {
    (3 | 4, _) => "Red"
    (_, 3) => "Blue"
    (2, _) if @tie_breaker == 0 => "Red"
    (_, 2) if @tie_breaker == 1 => "Blue"
    (2, 2) => "no party"
    else => none
  }

  if @control is not none and @control != outcome { @control_owed = @control.take() }
  if @control_owed is none { @control = outcome }
}

// How often each kind of event is drawn, compared with the others. The late ones settle a close
// race, and are only drawn on a night that runs late.
table Kind                 | weight: Int | is_late: Bool {
  clock                    | 2           | false
  polls_close              | 1           | false
  count                    | 6           | false
  estimate                 | 2           | false
  withdraw_sign_off        | 1           | false
  retract                  | 1           | false
  end_review               | 5           | false
  correction_aired         | 5           | false
  control_correction_aired | 1           | false
  sign_off                 | 36          | false
  recount                  | 1           | true
  end_recount              | 3           | true
  estimate_of_zero         | 3           | true
  withdraw_confirmation    | 2           | true
  confirm                  | 31          | true
}

fn draw_kind(edit rng: random.Rng, runs_late: Bool) -> Kind {
  kinds = Kind.all.filter(kind => runs_late or not kind.is_late)
  var drawn = rng.below(kinds.sum(kind => kind.weight))
  for kind in kinds {
    if drawn < kind.weight { return kind }
    drawn -= kind.weight
  }

  panic("the draw is below the sum of the weights")
}

// Draws an event and applies it to the model. Returns it, and whether it should be accepted.
fn Model.step(edit self, edit rng: random.Rng) -> (Event, Bool) {
  number = rng.below(3)
  before = @races[number]
  (event, is_accepted) = @step_in(number, edit rng)
  if before.is_certified and event is not :clock(_) | :control_correction_aired | :retract(_) {
    @races[number] = before
    return (event, false)
  }

  (event, is_accepted)
}

fn Model.step_in(edit self, number: Int, edit rng: random.Rng) -> (Event, Bool) {
  place = rng.below(2)
  race_name = "{number}"
  district = "{place}"
  analyst = staff[rng.below(4)]
  decision = events.Decision { race: race_name, analyst }
  edit race = @races[number]
  match draw_kind(edit rng, @runs_late) {
    :clock => {
      now = rng.below(8) + if rng.below(4) == 0 { 12 } else { 0 }
      (set_back, jump) = (rng.below(3) == 0, rng.below(3) == 0)
      is_far = @races.any(other => other.closes.any(close => close > @now and now > close + 12))
      is_accepted = (set_back or now >= @now) and (jump or not is_far)
      if is_accepted { @now = now }
      (:clock(events.ClockReading { now: hour(now), set_back, jump }), is_accepted)
    }
    :polls_close => {
      (close, earlier) = (1 + rng.below(4), rng.below(2) == 0)
      is_accepted = earlier or close >= race.closes[place]
      if is_accepted { race.closes[place] = close }
      (
        :polls_close(events.ClosingTime { race: race_name, district, at: hour(close), earlier }),
        is_accepted,
      )
    }
    :count => {
      race.votes[place] = [10 * rng.below(6), 10 * rng.below(6)]
      if @favorite is some(who) { race.votes[place][who] += 20 }
      uncounted: Votes? = if rng.below(2) == 0 { 0 } else { none }
      if uncounted is some(left) { race.estimate(place, left) }
      var votes = Map<Text, Votes>()
      for who in reverse 0..2 { votes["{who}"] = race.votes[place][who] }
      (:count(events.Count { race: race_name, district, votes, uncounted }), true)
    }
    :estimate => {
      race.estimate(place, 10 * rng.below(3))
      (
        :estimate(events.Estimate { race: race_name, district, uncounted: race.uncounted[place] }),
        true,
      )
    }
    :withdraw_sign_off => {
      is_accepted = race.has_signed(analyst)
      race.signed.retain(given => given.0 != analyst)
      (:withdraw_sign_off(decision), is_accepted)
    }
    :retract => {
      is_accepted = not race.is_under_review
      if is_accepted { race.start_review() }
      (:retract(decision), is_accepted)
    }
    :end_review => {
      is_accepted = race.is_under_review and race.owed is none
      if is_accepted { race.is_under_review = false }
      (:end_review(decision), is_accepted)
    }
    :correction_aired =>
      (:correction_aired(events.Aired { race: race_name }), race.owed.take() is not none)
    :control_correction_aired => (:control_correction_aired, @control_owed.take() is not none)
    :sign_off => {
      who = rng.below(2)
      is_accepted =
        not race.is_under_review and not race.has_signed(analyst) and race.can_project(who)
      if is_accepted { race.signed.push((analyst, who)) }
      (:sign_off(events.SignOff { race: race_name, analyst, candidate: "{who}" }), is_accepted)
    }
    :recount => {
      is_accepted = race.is_closed(@now) and not race.is_recounting
      if is_accepted { race.is_recounting = true }
      (:recount(events.Recount { race: race_name }), is_accepted)
    }
    :end_recount =>
      (:end_recount(events.Recount { race: race_name }), replace(edit race.is_recounting, false))
    :estimate_of_zero => {
      race.estimate(place, 0)
      (:estimate(events.Estimate { race: race_name, district, uncounted: 0 }), true)
    }
    :withdraw_confirmation => {
      is_accepted = race.has_confirmed(analyst)
      race.confirmed.retain(given => given.0 != analyst)
      (:withdraw_confirmation(decision), is_accepted)
    }
    :confirm => {
      who = rng.below(2)
      is_accepted = race.can_confirm(who, @now) and not race.has_confirmed(analyst)
      if is_accepted {
        race.confirmed.push((analyst, who))
        race.totals_seen[analyst] = race.totals()
      }

      (:confirm(events.Confirmation { race: race_name, analyst, candidate: "{who}" }), is_accepted)
    }
  }
}

// Each subject's permitted wording, and what its correction has to say was claimed.
fn Model.script(self) -> List<(Text, Text?)> {
  var script = List<(Text, Text?)>(), held = [1, 0], leans = [0, 0]
  var early = 0, close = 0, reviewed = 0
  for number, race in @races {
    var words = if race.winner is some(who) {
      held[who] += 1
      if race.is_certified {
        "{who} ({parties[who]}) has won {number}. The result is certified."
      } else {
        "We project that {who} ({parties[who]}) will win {number}."
      }
    } else if race.is_under_review {
      reviewed += 1
      "{number} is under review, and counts for no party."
    } else if [0, 1].find_where(who => race.leans_to(who, @now)) is some(leader) {
      leans[leader] += 1
      "{number} is leaning to {leader} ({parties[leader]}). That is not a projection."
    } else if race.is_too_close(@now, @too_close) {
      close += 1
      "{number} is too close to call."
    } else {
      early += 1
      "{number} is too early to call."
    }

    if race.is_recounting { words.add(" A recount is under way.") }
    verb = if race.was_certified { "had won" } else { "would win" }
    script.push((words, race.owed.map(who => "that {who} ({parties[who]}) {verb} {number}.")))
  }

  var tally = "Seats in it, held over or projected: Red {held[0]}, Blue {held[1]}."
  match (leans[0], leans[1]) {
    (0, 0) => {}
    (red, 0) => tally.add(" Leaning: Red {red}.")
    (0, blue) => tally.add(" Leaning: Blue {blue}.")
    (red, blue) => tally.add(" Leaning: Red {red}, Blue {blue}.")
  }

  if early > 0 { tally.add(" Too early: {early}.") }
  if close > 0 { tally.add(" Too close: {close}.") }
  if reviewed > 0 { tally.add(" Under review: {reviewed}.") }
  script.push(("{tally} Total: 4.", none))

  var control = "It is too early to say who will control it."
  if held.sum() + close == 4 { control = "Control of it is too close to call." }
  if @control is some(who) { control = "We project that {who} will control it." }
  if @control_owed is not none { control = "Control of it is under review." }
  script.push((control, @control_owed.map(who => "that {who} would control")))
  script
}

// Returns all the wording that the night produced.
fn run_night(take start: Model, seed: u64, steps: Int) -> Set<Text> {
  var desk = new_desk(start), model = start, rng = random.new(seed), said = Set<Text>()
  for _ in 0..steps {
    certified_before = model.races.count(race => race.is_certified)
    (event, should_be_accepted) = model.step(edit rng)
    model.settle()

    before = desk.subjects().map(subject => wording.about(desk, subject))
    var is_accepted = true
    changed = desk.apply(event) catch _ {
      is_accepted = false
      List<Subject>()
    }

    expect is_accepted == should_be_accepted
    for number, race in desk.races {
      expect race.figures.uncounted == model.races[number].left()
      expect race.confirmations.size == model.races[number].confirmed.size
    }

    // Certifying a projected seat changes the tally, but not its words.
    has_moved_seat = model.races.count(race => race.is_certified) != certified_before
    expected = model.script()
    for at, subject in desk.subjects() {
      words = wording.about(desk, subject)
      (permitted, withdrawn) = expected[at]
      expect words.permitted == permitted
      expect (words.correction is none) == (withdrawn is none)
      expect (words.correction else "").contains(withdrawn else "")
      expect changed.has(subject) == (words != before[at] or (subject is :tally and has_moved_seat))
      said.add(words.correction else words.permitted)
    }
  }

  said
}

test "a desk says what the model does" (seed: u64) { _ = run_night(Model {}, seed, 300) }

test "it does so whatever the districts expect, and whoever breaks ties" (
  setup_seed: u64,
  seed: u64,
) {
  _ = run_night(varied_model(setup_seed), seed, 300)
}

test "it does so on a night that runs late" (setup_seed: u64, seed: u64) {
  _ = run_night(Model { ..varied_model(setup_seed), runs_late: true }, seed, 600)
}

test "it does so whoever can stand in" (is_stand_in: [Bool; 4], setup_seed: u64, seed: u64) {
  var model = Model { ..varied_model(setup_seed), runs_late: true }
  for at, name in staff {
    if is_stand_in[at] { model.stand_ins.push(name) }
  }

  _ = run_night(model, seed, 600)
}

test "with a party to break ties, a long night never leaves nobody in control" {
  who = each(0, 1)
  said = run_night(Model { tie_breaker: who }, 1, 10_000)
  expect said.has("We project that {parties[who]} will control it.")
  expect not said.any(line => line.contains("no party will"))
}

test "a long night reaches every outcome, and every cause of a correction" {
  // Blue needs all three races, which an even night seldom gives it.
  said = run_night(Model {}, 1, 30_000).union(run_night(Model { favorite: 1 }, 1, 10_000))
  for phrase in [
    "Red will control",
    "Blue will control",
    "no party will control",
    "Control of it is too close",
    "Red would control",
    "Blue would control",
    "no party would control",
    "figures changed",
    "had not ended",
    "lost the approval",
    "called for a review",
  ] {
    expect said.any(line => line.contains(phrase))
  }
}

test "a long night that runs late reaches each of the words for recounts and certified results" {
  said = run_night(Model { runs_late: true }, 1, 30_000)
  for phrase in [
    "too early to call. A recount",
    "too close to call. A recount",
    "will win 0. A recount",
    "no party. A recount",
    "(Red) has won",
    "(Blue) has won",
    "that report, because voting there",
    "that report, because our decision desk",
  ] {
    expect said.any(line => line.contains(phrase))
  }
}

// The library's entry point. A Desk folds events into the state of every race and of the chamber.
import ./ballot { Ballot }
import ./chamber { Chamber, Seat }
import ./effects
import ./events { Decision, Event, Refusal }
import ./figures { Figures }
import ./margins
import ./policy { Approval, Approvals, Policy }
import ./race { Race, Status, Update }
import ./safeguards
import ./setup { Problem, RaceSetup, Setup }

// Races are numbered from 0, in the order that the setup lists them.
pub type RaceNumber = Size

// Something that a presenter may talk about.
pub type Subject = race(RaceNumber) | tally | control

pub type Desk {
  pub readonly chamber_name: Text,
  pub readonly chamber: Chamber,
  pub readonly ballots: List<Ballot>,  // for each race
  pub readonly races: List<Race>,
  pub readonly roles: Map<Text, Text>,  // for each analyst on the roster
  pub readonly any_role: Set<Text>,     // the analysts who can stand in for any role
  pub readonly now: Moment?,
  race_numbers: Map<Text, RaceNumber>,
}
  claim @ballots.size == @races.size and @chamber.seats.size == @races.size
  claim @chamber.parties.count(party => party.breaks_ties) <= 1
  claim every ballot in @ballots {
    every nominee in ballot.nominees { nominee.party < @chamber.parties.size }
  }

  // Each race has figures and closing times for just the candidates and districts on its ballot.
  claim every number, race in @races { fits(race, @ballots[number]) }

  // Each race is found by its own name, and by no other.
  claim every number, ballot in @ballots { @race_numbers.get(ballot.name) == number }
  claim every name, number in @race_numbers {
    number < @ballots.size and @ballots[number].name == name
  }

  // The chamber counts every race as it stands now, and one that's under review for no party.
  claim every number, race in @races {
    counts_as(@ballots[number], race.status, @chamber.seats[number])
  }

  // Every race goes by the desk's clock, and by approvals from its roster.
  claim every race in @races { race.polls.now == @now }
  claim every race in @races {
    are_from_roster(race.sign_offs, race.policy, @roles, @any_role)
  }
  claim every race in @races {
    are_from_roster(race.confirmations, race.policy, @roles, @any_role)
  }

// Whether each approval is in its analyst's real role, and can count under this policy.
spec fn are_from_roster(
  approvals: Approvals,
  policy: Policy,
  roles: Map<Text, Text>,
  any_role: Set<Text>,
) -> Bool {
  every analyst, given in approvals {
    roles.get(analyst) == given.role
      and any_role.has(analyst) == given.any_role
      and (given.any_role or policy.sign_offs.has(given.role))
  }
}

spec fn fits(race: Race, ballot: Ballot) -> Bool {
  race.figures.totals.size == ballot.nominees.size
    and race.figures.counts.size == ballot.districts.size
    and race.polls.closes.size == ballot.districts.size
}

spec fn counts_as(ballot: Ballot, status: Status, seat: Seat) -> Bool {
  match status {
    :too_early => seat is :too_early
    :too_close => seat is :too_close
    :leaning(leader) => seat is :leaning(party) and ballot.nominees.get(leader)?.party == party
    :projected(winner) => seat is :projected(party) and ballot.nominees.get(winner)?.party == party
    :certified(winner) => seat is :certified(party) and ballot.nominees.get(winner)?.party == party
    :under_review(_) => seat is :under_review
  }
}

// Whether the race is as the setup describes it, with nothing counted or decided yet.
spec fn starts_as(race: Race, given: RaceSetup, team_policy: Policy) -> Bool {
  identical(race.policy, given.policy else team_policy)
    and race.figures.estimates == given.districts.map(district => district.expected_votes)
    and race.polls.closes == given.districts.map(district => district.polls_close)
    and race.figures.totals.size == given.candidates.size
    and every total in race.figures.totals { total == 0 }
    and every baseline in race.figures.baselines { baseline == 0 }
    and race.sign_offs.is_empty()
    and race.confirmations.is_empty()
    and not race.is_recounting
    and race.status is :too_early
}

pub fn Desk.new(setup: Setup) -> Desk fails Problem {
  // The desk starts with the setup's chamber, races and roster, and nothing else.
  claim if succeeds {
    result.chamber_name == setup.chamber
      and result.chamber.size == setup.seats
      and result.chamber.parties == setup.parties
      and result.chamber.control is not :correction_owed(_)
      and result.now is none
  }

  claim if succeeds {
    result.races.size == setup.races.size and every number, given in setup.races {
      result.ballots[number].is_for(given, setup.parties)
        and starts_as(result.races[number], given, setup.policy)
    }
  }

  claim if succeeds {
    every analyst in setup.analysts { result.roles.get(analyst.name) == analyst.role }
      and every name, _ in result.roles { setup.analysts.any(analyst => analyst.name == name) }
  }

  claim if succeeds {
    every analyst in setup.analysts { result.any_role.has(analyst.name) == analyst.any_role }
      and every name in result.any_role { result.roles.has(name) }
  }

  setup.check()
  chamber = Chamber.of(setup.seats, setup.parties, setup.races.size) else fail :seats_do_not_add_up

  var ballots = List<Ballot>(), races = List<Race>(), race_numbers = Map<Text, RaceNumber>()
  for number, race in setup.races {
    invariant every made in races { made.sign_offs.is_empty() and made.confirmations.is_empty() }
    invariant every at, made in ballots { made.is_for(setup.races[at], setup.parties) }
    invariant every at, made in races { starts_as(made, setup.races[at], setup.policy) }
    invariant every at, made in ballots { race_numbers.get(made.name) == at }
    invariant every name, at in race_numbers { at < ballots.size and ballots[at].name == name }

    figures =
      Figures.new(race.candidates.size, race.districts.map(district => district.expected_votes))
    closes = race.districts.map(district => district.polls_close)
    ballots.push(Ballot.new(race, setup.parties))
    races.push(Race.new(race.policy else setup.policy, figures, closes))
    race_numbers[race.name] = number
  }

  roles = Map<Text, Text>.of(setup.analysts, analyst => (analyst.name, analyst.role))
  any_role =
    Set<Text>.of(setup.analysts.filter(analyst => analyst.any_role).map(analyst => analyst.name))
  Desk {
    chamber_name: setup.chamber,
    chamber,
    ballots,
    races,
    roles,
    any_role,
    now: none,
    race_numbers,
  }
}

// Every subject, in the order of a full script.
pub fn Desk.subjects(self) -> List<Subject> {
  List<Subject>.filled_by(@races.size, number => :race(number)) + [:tally, :control]
}

// Applies one event, and returns the subjects whose state it changed.
pub fn Desk.apply(edit self, event: Event) -> List<Subject> fails Refusal {
  claim if fails { identical(self, old self) }
  claim @races.size == (old @races).size

  // No event crashes the desk. These could only overflow with more figures than memory holds.
  claim never panics except [
    prelude.Slice.sum,
    margins.Margin.is_wide_enough,
    margins.Margin.covers_uncounted,
    margins.is_share_counted,
  ]

  // An event is accepted exactly when it's valid.
  claim match event {
    :clock(reading) => fails
      == ((old @now is some(now) and reading.now < now and not reading.set_back)
        or (not reading.jump and any was in old @races { effects.closes_late(was, reading.now) }))
    :control_correction_aired => succeeds == (old @chamber.control is :correction_owed(_))
    else => fails or @ballots.any(ballot => event.is_about(ballot.name))
  }

  claim every number, was in old @races {
    if event.is_about(@ballots[number].name) {
      succeeds == effects.is_valid(event, @ballots[number], was, @roles, @any_role)
    }
  }

  // No event changes the team's names or rules.
  claim identical(@ballots, old @ballots) and identical(@roles, old @roles)
  claim identical(@any_role, old @any_role)
  claim @chamber_name == old @chamber_name
    and @chamber.parties == old @chamber.parties
    and @chamber.size == old @chamber.size
  claim every number, was in old @races { identical(@races[number].policy, was.policy) }

  // Only the clock reaches a race without naming it.
  claim every number, was in old @races {
    identical(@races[number], was) or event is :clock(_) or event.is_about(@ballots[number].name)
  }

  // The clock and every race change just as the event says.
  claim if succeeds and event is :clock(reading) { @now == reading.now } else { @now == old @now }
  claim if succeeds {
    every number, was in old @races {
      effects.race_follows(event, @ballots[number], was, @races[number])
    }
  }

  // These stay as a check on those rules, though they mostly follow from them.
  claim every number, was in old @races {
    race = @races[number]
    safeguards.projection_is_earned(was, race)
      and safeguards.no_correction_is_lost(event, @ballots[number], was, race)
      and safeguards.certified_result_stands(was, race)
      and safeguards.confirmations_are_current(was, race)
      and safeguards.closes_earlier_only_on_purpose(event, was, race)
      and safeguards.jumps_only_on_purpose(event, was, race)
  }

  // Control is only withdrawn once it's in doubt, and its correction is owed until it's aired.
  claim match old @chamber.control {
    :projected(outcome)
      if chamber.is_certain(outcome, @chamber.size, @chamber.parties, @chamber.seats) =>
        @chamber.control == :projected(outcome)
    :projected(outcome) => @chamber.control == :correction_owed(outcome)
    :correction_owed(outcome) if event is not :control_correction_aired =>
      @chamber.control == :correction_owed(outcome)
    :correction_owed(_) | :undecided | :too_close => @chamber.control is not :correction_owed(_)
  }

  // Every change to a race, the tally or control is reported.
  claim if succeeds {
    every number, race in @races {
      was = (old @races)[number]
      (race.status == was.status and race.is_recounting == was.is_recounting)
        or result.has(:race(number))
    }
  }

  claim if succeeds {
    @chamber.tally() == (old @chamber).tally() or result.has(:tally)
  }

  claim if succeeds {
    @chamber.control == old @chamber.control or result.has(:control)
  }

  control_before = @chamber.control
  var changed = List<Subject>()
  match @resolve(event) {
    :set_clock(now) => {
      @now = now
      for number in 0..@races.size {
        // This is for the proof of `race_follows`.
        invariant every at, was in old @races {
          if at < number {
            effects.race_follows(event, @ballots[at], was, @races[at])
          } else {
            identical(@races[at], was)
          }
        }

        is_changed = update_race(edit @races[number], :clock(now)) catch _ {
          panic("a race never refuses the clock")
        }

        if is_changed { changed.push(:race(number)) }
      }
    }
    :update(number, update) => {
      // The two steps here settle the claims for this one race. The proof for all of them needs
      // that.
      prove every at, ballot in @ballots { event.is_about(ballot.name) == (at == number) }
      is_changed = update_race(edit @races[number], update) catch e { fail Refusal.not_allowed(e) }
      prove effects.race_follows(event, @ballots[number], (old @races)[number], @races[number])
      if is_changed { changed.push(:race(number)) }
    }
    :air_control_correction => if not @chamber.correction_aired() {
      fail :not_allowed(:no_correction_owed)
    }
  }

  if not changed.is_empty() {
    tally_before = @chamber.tally()
    @chamber.update(seats_for(@ballots, @races))
    if @chamber.tally() != tally_before { changed.push(:tally) }
  }

  if @chamber.control != control_before { changed.push(:control) }
  changed
}

fn seats_for(ballots: [Ballot], races: [Race]) -> List<Seat> {
  proved require ballots.size == races.size
    and every number, race in races { fits(race, ballots[number]) }
  claim result.size == races.size
  claim every number, race in races { counts_as(ballots[number], race.status, result[number]) }

  var seats = List<Seat>()
  for number, race in races { seats.push(ballots[number].seat(race.status)) }
  seats
}

// Returns whether the race's status changed, or its recount began or ended.
fn update_race(edit race: Race, update: Update) -> Bool {
  proved require race.fits(update)

  before = (race.status, race.is_recounting)
  race.apply(update)
  (race.status, race.is_recounting) != before
}

// An event whose names have been looked up.
type Action = set_clock(Moment) | update(RaceNumber, Update) | air_control_correction

fn Desk.resolve(self, event: Event) -> Action fails Refusal {
  match event {
    :clock(reading) => {
      if @now is some(now) and reading.now < now and not reading.set_back { fail :clock_went_back }
      if not reading.jump and @races.any(race => race.polls.is_jump(reading.now)) {
        fail :clock_jumped
      }

      :set_clock(reading.now)
    }
    :polls_close(closing) => {
      number = @race_number(closing.race)
      district = @ballots[number].district(closing.district)
      due = @races[number].polls.closes[district]
      if closing.at < due and not closing.earlier { fail :closes_earlier }
      :update(number, :polls_close(district, closing.at))
    }
    :count(count) => {
      number = @race_number(count.race)
      ballot = @ballots[number]
      :update(
        number,
        :count(ballot.district(count.district), ballot.count(count.votes), count.uncounted),
      )
    }
    :estimate(estimate) => {
      number = @race_number(estimate.race)
      :update(number, :estimate(@ballots[number].district(estimate.district), estimate.uncounted))
    }
    :sign_off(signed) => {
      number = @race_number(signed.race)
      given = @approval(number, signed.analyst, signed.candidate)
      :update(number, :sign_off(signed.analyst, given))
    }
    :withdraw_sign_off(decision) =>
      :update(@decided_race(decision), :withdraw_sign_off(decision.analyst))
    :confirm(confirmed) => {
      number = @race_number(confirmed.race)
      given = @approval(number, confirmed.analyst, confirmed.candidate)
      :update(number, :confirm(confirmed.analyst, given))
    }
    :withdraw_confirmation(decision) =>
      :update(@decided_race(decision), :withdraw_confirmation(decision.analyst))
    :retract(decision) => :update(@decided_race(decision), :retract)
    :end_review(decision) => :update(@decided_race(decision), :end_review)
    :recount(recount) => :update(@race_number(recount.race), :recount)
    :end_recount(recount) => :update(@race_number(recount.race), :end_recount)
    :correction_aired(aired) => :update(@race_number(aired.race), :correction_aired)
    :control_correction_aired => :air_control_correction
  }
}

pub fn Desk.race_number(self, name: Str) -> RaceNumber fails Refusal {
  @race_numbers.get(name) else fail :unknown_race(name)
}

fn Desk.role(self, analyst: Str) -> Text fails Refusal {
  @roles.get(analyst) else fail :unknown_analyst(analyst)
}

// A sign-off or a confirmation, which has to be able to count in a role that its race asks for.
fn Desk.approval(self, number: RaceNumber, analyst: Str, candidate: Str) -> Approval fails Refusal {
  given = Approval {
    role: @role(analyst),
    candidate: @ballots[number].candidate(candidate),
    any_role: @any_role.has(analyst),
  }

  if not given.any_role and not @races[number].policy.sign_offs.has(given.role) {
    fail :role_not_asked_for(given.role)
  }

  given
}

// Only someone on the roster can make a decision.
fn Desk.decided_race(self, decision: Decision) -> RaceNumber fails Refusal {
  number = @race_number(decision.race)
  _ = @role(decision.analyst)
  number
}

// Folds vote counts, estimates and analysts' decisions into what a broadcaster may say about each
// race and about control of the chamber.
//
// Make a Desk from a Setup, `apply` each Event to it, and ask `about` each Subject that changed.

pub module

import ./src/ballot
import ./src/chamber
import ./src/desk as desks
import ./src/events
import ./src/figures
import ./src/margins
import ./src/policy
import ./src/polls
import ./src/race
import ./src/setup
import ./src/wording

pub type Desk = desks.Desk
pub type Subject = desks.Subject
pub type Wording = wording.Wording

// The words that a presenter may use now, and any correction that's owed.
pub fn about(desk: Desk, subject: Subject) -> Wording { wording.about(desk, subject) }

// What the team supplies, and why it may be refused
pub type Setup = setup.Setup
pub type Party = chamber.Party
pub type Analyst = setup.Analyst
pub type RaceSetup = setup.RaceSetup
pub type CandidateSetup = setup.CandidateSetup
pub type DistrictSetup = setup.DistrictSetup
pub type Policy = policy.Policy
pub type Quorum = policy.Quorum
pub type Headcount = policy.Headcount
pub type Margin = margins.Margin
pub type Percent = margins.Percent
pub type Votes = figures.Votes
pub type Problem = setup.Problem

// What's fed in, and why it may be refused
pub type Event = events.Event
pub type ClockReading = events.ClockReading
pub type ClosingTime = events.ClosingTime
pub type Count = events.Count
pub type Estimate = events.Estimate
pub type SignOff = events.SignOff
pub type Confirmation = events.Confirmation
pub type Decision = events.Decision
pub type Recount = events.Recount
pub type Aired = events.Aired
pub type Refusal = events.Refusal
pub type RaceRefusal = race.Refusal

// How each race stands, for graphics
pub type Ballot = ballot.Ballot
pub type Nominee = ballot.Nominee
pub type Race = race.Race
pub type Status = race.Status
pub type Correction = race.Correction
pub type Cause = race.Cause
pub type Figures = figures.Figures
pub type Polls = polls.Polls
pub type ClosingTimes = polls.ClosingTimes
pub type StandingSignOff = policy.Approval
pub type StandingConfirmation = policy.Approval

// How the chamber stands
pub type Chamber = chamber.Chamber
pub type Seat = chamber.Seat
pub type Tally = chamber.Tally
pub type PartySeats = chamber.PartySeats
pub type Control = chamber.Control
pub type Outcome = chamber.Outcome

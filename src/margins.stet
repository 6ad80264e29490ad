// The team's margin rules, and which candidate a race's votes support under one.
import json { Json }
import ./figures { Candidate, Figures, Votes }

pub type Percent = Decimal(2) where 0 <= it <= 100

// How far ahead of every rival a candidate has to be. All four conditions have to hold, and
// whatever they say, a tie is no lead.
pub data Margin {
  lead_votes: Votes = 0,         // the lead is at least this many votes
  lead_points: Percent = 0,      // the lead is at least this percentage of the votes counted
  lead_over_uncounted: u16 = 0,  // the lead is more than this percentage of the votes left
  counted: Percent = 0,          // at least this percentage of all the expected votes is counted
}

pub Margin is Json

// A candidate with no rival meets every margin.
pub spec fn meets(figures: Figures, margin: Margin, candidate: Int) -> Bool {
  counted = figures.totals.sum()
  0 <= candidate < figures.totals.size and every rival, rival_votes in figures.totals {
    lead = figures.totals[candidate] - rival_votes
    rival == candidate
      or (lead > 0
        and lead >= margin.lead_votes
        and lead * 10_000 >= margin.lead_points.units * counted
        and lead * 100 > margin.lead_over_uncounted * figures.uncounted
        and counted * 10_000 >= margin.counted.units * (counted + figures.uncounted))
  }
}

// Returns the candidate who meets this margin, if any does.
pub fn Margin.met_by(self, figures: Figures) -> Candidate? {
  claim every candidate: Candidate { (result == candidate) == meets(figures, self, candidate) }

  // Nobody who is tied or behind is ever named.
  claim if result is some(leader) {
    every rival, votes in figures.totals { rival == leader or votes < figures.totals[leader] }
  }

  counted = figures.counted()
  leader_by(figures, lead => {
    @is_wide_enough(lead, counted)
      and @covers_uncounted(lead, figures.uncounted)
      and is_share_counted(@counted, counted, figures.uncounted)
  })
}

// Whether the candidate is as far ahead as this margin asks, however much is left to count.
pub spec fn has_lead(figures: Figures, margin: Margin, candidate: Int) -> Bool {
  0 <= candidate < figures.totals.size and every rival, rival_votes in figures.totals {
    lead = figures.totals[candidate] - rival_votes
    rival == candidate
      or (lead > 0
        and lead >= margin.lead_votes
        and lead * 10_000 >= margin.lead_points.units * figures.totals.sum())
  }
}

// Whether anyone meets `lead_votes` and `lead_points`, which don't depend on what's left to count.
pub fn Margin.is_lead_met_by_anyone(self, figures: Figures) -> Bool {
  claim result == any candidate: Candidate { has_lead(figures, self, candidate) }

  counted = figures.counted()
  leader_by(figures, lead => @is_wide_enough(lead, counted)) is not none
}

pub spec fn has_counted(figures: Figures, share: Percent) -> Bool {
  counted = figures.totals.sum()
  counted > 0 and counted * 10_000 >= share.units * (counted + figures.uncounted)
}

// Whether some vote is counted, and at least this share of the counted and uncounted votes.
pub fn count_reaches(figures: Figures, share: Percent) -> Bool {
  claim result == has_counted(figures, share)

  counted = figures.counted()
  counted > 0 and is_share_counted(share, counted, figures.uncounted)
}

// The candidate with the most votes, if their lead over every rival is enough.
fn leader_by(figures: Figures, is_enough: fn(i128) -> Bool) -> Candidate? {
  leader = try figures.totals.find_max_by(votes => votes)
  for rival, votes in figures.totals {
    if rival != leader and not is_enough(figures.totals[leader] - votes) { return none }
  }

  leader
}

// This and the next two multiply their percentages out, so that nothing is rounded.
fn Margin.is_wide_enough(self, lead: i128, counted: i128) -> Bool {
  lead > 0 and lead >= @lead_votes and lead * 10_000 >= counted * @lead_points.units
}

fn Margin.covers_uncounted(self, lead: i128, uncounted: i128) -> Bool {
  lead * 100 > uncounted * @lead_over_uncounted
}

fn is_share_counted(share: Percent, counted: i128, uncounted: i128) -> Bool {
  counted * 10_000 >= (counted + uncounted) * share.units
}

pub fn Margin.asks_no_more_than(self, other: Margin) -> Bool {
  @lead_votes <= other.lead_votes
    and @lead_points <= other.lead_points
    and @lead_over_uncounted <= other.lead_over_uncounted
    and @counted <= other.counted
}

// This is why a race can't lose `keep` in the moment that it meets `project`.
pub proof fn easier_margin_is_met(
  easier: Margin,
  harder: Margin,
  figures: Figures,
  candidate: Int,
) {
  require easier.asks_no_more_than(harder)
  claim if meets(figures, harder, candidate) { meets(figures, easier, candidate) }
}

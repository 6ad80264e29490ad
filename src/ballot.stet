// One race's names, and the numbers that they stand for.
import ./chamber { Party, PartyNumber, Seat }
import ./events { Refusal }
import ./figures { Candidate, District, Votes }
import ./race { Status }
import ./setup { Problem, RaceSetup }

pub data Nominee { name: Text, party: PartyNumber }

pub type Ballot {
  pub readonly name: Text,
  pub readonly nominees: List<Nominee>,  // for each candidate
  pub readonly districts: Map<Text, District>,
}
  claim setup.are_distinct(@nominees.map(nominee => nominee.name))
  claim every _, district in @districts { district < @districts.size }

// Whether the ballot has just this race's names, numbered as the setup lists them, and gives each
// candidate their own party.
pub spec fn Ballot.is_for(self, race: RaceSetup, parties: [Party]) -> Bool {
  @name == race.name
    and @nominees.size == race.candidates.size
    and @districts.size == race.districts.size
    and every number, candidate in race.candidates {
      nominee = @nominees[number]
      nominee.name == candidate.name
        and nominee.party < parties.size
        and parties[nominee.party].name == candidate.party
    }
    and every number, district in race.districts { @districts.get(district.name) == number }
    and every name, number in @districts {
      number < race.districts.size and race.districts[number].name == name
    }
}

pub fn Ballot.new(race: RaceSetup, parties: [Party]) -> Ballot fails Problem {
  proved require setup.are_distinct(race.candidates.map(candidate => candidate.name))
  proved require setup.are_distinct(race.districts.map(district => district.name))
  claim if succeeds { result.is_for(race, parties) }
  claim if succeeds {
    every nominee in result.nominees { nominee.party < parties.size }
  }

  var nominees = List<Nominee>(), districts = Map<Text, District>()
  for candidate in race.candidates {
    party = parties.find_where(party => party.name == candidate.party)
      else fail :unknown_party(candidate.party)
    nominees.push(Nominee { name: candidate.name, party })
  }

  for number, district in race.districts { districts[district.name] = number }

  Ballot { name: race.name, nominees, districts }
}

pub fn Ballot.district(self, name: Str) -> District fails Refusal {
  @districts.get(name) else fail :unknown_district(name)
}

pub fn Ballot.candidate(self, name: Str) -> Candidate fails Refusal {
  @nominees.find_where(nominee => nominee.name == name) else fail :unknown_candidate(name)
}

// Whether a count lists all of the race's candidates, and nobody else.
pub spec fn Ballot.is_listed_in(self, votes: Map<Text, Votes>) -> Bool {
  every nominee in @nominees { votes.has(nominee.name) }
    and every name, _ in votes { @nominees.any(nominee => nominee.name == name) }
}

// Puts a count in the candidates' order. It has to list them all, since taking a missing one as 0
// would hand their rival a lead.
pub fn Ballot.count(self, votes: Map<Text, Votes>) -> List<Votes> fails Refusal {
  claim succeeds == @is_listed_in(votes)
  claim if succeeds {
    result.size == @nominees.size
      and every candidate, nominee in @nominees { votes.get(nominee.name) == result[candidate] }
  }

  for name, _ in votes { _ = @candidate(name) }
  @nominees.map(
    nominee => votes.get(nominee.name) else fail Refusal.missing_candidate(nominee.name)
  )
}

pub fn Ballot.seat(self, status: Status) -> Seat {
  require if status is :leaning(candidate) | :projected(candidate) | :certified(candidate) {
    candidate < @nominees.size
  }

  match status {
    :too_early => :too_early
    :too_close => :too_close
    :leaning(candidate) => :leaning(@nominees[candidate].party)
    :projected(candidate) => :projected(@nominees[candidate].party)
    :certified(candidate) => :certified(@nominees[candidate].party)
    :under_review(_) => :under_review
  }
}

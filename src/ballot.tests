import ./samples { demo_setup }

fn south() -> Ballot {
  demo = demo_setup()
  Ballot.new(demo.races[1], demo.parties)
}

fn count(votes: [(Text, Votes)]) -> List<Votes> { south().count(Map.of_pairs(copy votes)) }

test "a count may be in any order, but has to list exactly the race's candidates" {
  expect count([("Eng", 3), ("Cruz", 1), ("Diaz", 2)]) == [1, 2, 3]
  expect count([("Eng", 3), ("Cruz", 1)]) fails :missing_candidate("Diaz")
  expect count([("Eng", 3), ("Cruz", 1), ("Diaz", 2), ("Ames", 0)]) fails :unknown_candidate("Ames")
}

test "another race's district is unknown" {
  expect south().district("Valley") == 0
  expect south().district("Port") fails :unknown_district("Port")
}

test "a candidate's party has to be listed" {
  demo = demo_setup()
  expect Ballot.new(demo.races[1], demo.parties[..2]) fails :unknown_party("Independent")
}

// One race's votes: the latest count and estimate from each district, and their totals.

pub type Votes = Int where it >= 0

// Candidates and districts are numbered from 0, in the order that their race lists them.
pub type Candidate = Size
pub type District = Size

// The totals are kept as counts arrive, so that a count costs the same however many districts there
// are. They're wider than Votes, so that no input can overflow them.
pub type Figures {
  pub readonly counts: List<List<Votes>>,  // for each district, each candidate's votes
  pub readonly estimates: List<Votes>,     // for each district, the votes that are left to count
  pub readonly totals: List<i128>,         // for each candidate
  pub readonly uncounted: i128,
}
  claim @counts.size == @estimates.size
  claim every count in @counts { count.size == @totals.size }

  // The totals hold each district's latest figures exactly once.
  claim every candidate in 0..@totals.size { @totals[candidate] == votes_for(candidate, @counts) }
  claim @uncounted == @estimates.sum()

spec fn votes_for(candidate: Int, counts: [List<Votes>]) -> Int {
  counts.sum(count => count.get(candidate) else 0)
}

// Starts with nothing counted, and the votes that each district is expected to cast.
pub fn Figures.new(candidates: Size, expected: [Votes]) -> Figures {
  claim result.estimates == expected and result.totals.size == candidates
  claim every total in result.totals { total == 0 }

  Figures {
    counts: List.filled(expected.size, List<Votes>.filled(candidates, 0)),
    estimates: copy expected,
    totals: List.filled(candidates, i128(0)),
    uncounted: expected.sum(votes => i128(votes)),
  }
}

pub fn Figures.counted(self) -> i128 { @totals.sum() }

pub fn Figures.replace_count(edit self, district: District, count: [Votes]) {
  require district < @counts.size and count.size == @totals.size
  claim @counts.size == (old @counts).size and @counts[district] == count
  claim every other in 0..@counts.size {
    other == district or @counts[other] == (old @counts)[other]
  }

  claim @estimates == old @estimates and @totals.size == (old @totals).size

  prove every candidate, total in @totals { 0 <= total <= @counts.size * Int.max_value() } by {
    sum_bounds(@counts, row => row.get(candidate) else 0, 0, Int.max_value())
  }

  previous = replace(edit @counts[district], copy count)
  for candidate, votes in count { @totals[candidate] += i128(votes) - previous[candidate] }
}

pub fn Figures.replace_estimate(edit self, district: District, uncounted: Votes) {
  require district < @estimates.size
  claim @estimates.size == (old @estimates).size and @estimates[district] == uncounted
  claim every other in 0..@estimates.size {
    other == district or @estimates[other] == (old @estimates)[other]
  }

  claim @counts == old @counts and @totals == old @totals

  proof sum_bounds(@estimates, votes => votes, 0, Int.max_value())
  @uncounted += i128(uncounted) - @estimates[district]
  @estimates[district] = uncounted
}

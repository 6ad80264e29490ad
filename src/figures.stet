// One race's votes: the latest count and estimate from each district, and their totals.

pub type Votes = Int where it >= 0

// Candidates and districts are numbered from 0, in the order that their race lists them.
pub type Candidate = Size
pub type District = Size

// The totals are kept as counts arrive, so that a count costs the same however many districts there
// are. They're wider than Votes, so that no input can overflow them.
pub type Figures {
  pub readonly counts: List<List<Votes>>,  // for each district, each candidate's votes
  pub readonly estimates: List<Votes>,  // for each district, the votes last said to be left
  pub readonly baselines: List<i128>,  // for each district, the votes counted when that was said
  pub readonly totals: List<i128>,  // for each candidate
  pub readonly uncounted: i128,  // every district's estimate and shortfall
}
  claim @counts.size == @estimates.size and @counts.size == @baselines.size
  claim every count in @counts { count.size == @totals.size }

  // These keep the sum of the shortfalls from overflowing.
  claim @counts.size * @totals.size <= Int.max_value()
  claim every baseline in @baselines { 0 <= baseline <= @totals.size * Int.max_value() }

  // The totals hold each district's latest figures exactly once.
  claim every candidate in 0..@totals.size { @totals[candidate] == votes_for(candidate, @counts) }
  claim @uncounted == range_list(0, @counts.size).sum(district => @left_in(district))

// A district's estimate, and whatever its count has fallen by since that was given.
spec fn Figures.left_in(self, district: Int) -> Int {
  if not (0 <= district < min(@counts.size, min(@estimates.size, @baselines.size))) { return 0 }
  counted = @counts[district].sum()
  baseline = @baselines[district]
  @estimates[district] + if counted < baseline { baseline - counted } else { 0 }
}

spec fn votes_for(candidate: Int, counts: [List<Votes>]) -> Int {
  counts.sum(count => count.get(candidate) else 0)
}

// Starts with nothing counted, and the votes that each district is expected to cast.
pub fn Figures.new(candidates: Size, expected: [Votes]) -> Figures {
  require expected.size * candidates <= Int.max_value()  // No memory could hold more counts.
  claim result.estimates == expected and result.totals.size == candidates
  claim every total in result.totals { total == 0 }
  claim every baseline in result.baselines { baseline == 0 }

  Figures {
    counts: List.filled(expected.size, List<Votes>.filled(candidates, 0)),
    estimates: copy expected,
    baselines: List.filled(expected.size, i128(0)),
    totals: List.filled(candidates, i128(0)),
    uncounted: expected.sum(votes => i128(votes)),
  }
}

pub fn Figures.counted(self) -> i128 { @totals.sum() }

// The district's share of `uncounted`.
pub fn Figures.uncounted_in(self, district: District) -> i128 {
  require district < @counts.size
  claim result == @left_in(district)

  // A higher count never uses up the estimate, and a lower one never makes votes disappear.
  claim result >= @estimates[district]
  claim @counts[district].sum() + result >= @baselines[district] + @estimates[district]

  shortfall(@counts[district], @baselines[district]) + @estimates[district]
}

fn shortfall(count: [Votes], baseline: i128) -> i128 { max(baseline - total_of(count), 0) }

fn total_of(count: [Votes]) -> i128 {
  claim result == count.sum() and 0 <= result <= count.size * Int.max_value()

  proof sum_bounds(count, votes => votes, 0, Int.max_value())
  count.sum(votes => i128(votes))
}

proof fn uncounted_has_room(figures: Figures) {
  claim 0 <= figures.uncounted <= (Int.max_value() + figures.counts.size) * Int.max_value()

  most = (figures.totals.size + 1) * Int.max_value()
  sum_bounds(range_list(0, figures.counts.size), district => figures.left_in(district), 0, most)
}

pub fn Figures.replace_count(edit self, district: District, count: [Votes]) {
  require district < @counts.size and count.size == @totals.size
  claim @counts.size == (old @counts).size and @counts[district] == count
  claim every other in 0..@counts.size {
    other == district or @counts[other] == (old @counts)[other]
  }

  claim @estimates == old @estimates and @totals.size == (old @totals).size
  claim @baselines == old @baselines
  claim (@totals == old @totals) == (count == (old @counts)[district])

  prove every candidate, total in @totals { 0 <= total <= @counts.size * Int.max_value() } by {
    sum_bounds(@counts, row => row.get(candidate) else 0, 0, Int.max_value())
  }

  proof uncounted_has_room(self)
  previous = replace(edit @counts[district], copy count)
  @uncounted += shortfall(count, @baselines[district]) - shortfall(previous, @baselines[district])
  for candidate, votes in count { @totals[candidate] += i128(votes) - previous[candidate] }
}

pub fn Figures.replace_estimate(edit self, district: District, uncounted: Votes) {
  require district < @estimates.size
  claim @estimates.size == (old @estimates).size and @estimates[district] == uncounted
  claim @baselines[district] == @counts[district].sum()
  claim every other in 0..@estimates.size {
    other == district
      or (@estimates[other] == (old @estimates)[other]
        and @baselines[other] == (old @baselines)[other])
  }

  claim @counts == old @counts and @totals == old @totals

  proof uncounted_has_room(self)
  previous = @uncounted_in(district)
  @uncounted += i128(uncounted) - previous
  @estimates[district] = uncounted
  @baselines[district] = total_of(@counts[district])
}

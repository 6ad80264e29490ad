test "a district's new count replaces its previous one, even if it's lower" {
  var figures = Figures.new(2, [500, 500])
  figures.replace_count(0, [100, 40])
  figures.replace_count(1, [5, 7])
  figures.replace_count(0, [90, 60])
  expect figures.totals == [95, 67] and figures.counted() == 162
}

test "a count that's sent twice is counted once" {
  var figures = Figures.new(2, [500])
  for _ in 0..2 { figures.replace_count(0, [100, 40]) }
  expect figures.totals == [100, 40]
}

test "an estimate stands until it's replaced" {
  var figures = Figures.new(2, [500, 300])
  figures.replace_count(0, [100, 40])
  expect figures.uncounted == 800
  figures.replace_estimate(0, 360)
  expect figures.uncounted == 660
}

test "the largest counts don't overflow" {
  most = Int.max_value()
  var figures = Figures.new(2, [most, most])
  for district in 0..2 { figures.replace_count(district, [most, most]) }
  expect figures.counted() == i128(most) * 4 and figures.uncounted == i128(most) * 2
}

test "one district's higher count doesn't make up for another's shortfall" {
  var figures = Figures.new(2, [500, 500])
  for district in 0..2 {
    figures.replace_count(district, [60, 40])
    figures.replace_estimate(district, 5)
  }

  figures.replace_count(0, [0, 70])
  figures.replace_count(1, [600, 40])
  expect figures.uncounted_in(0) == 35 and figures.uncounted_in(1) == 5 and figures.uncounted == 40
}

test "the expected votes belong to a count of none, so there's no shortfall from them" {
  var figures = Figures.new(2, [500])
  figures.replace_count(0, [100, 40])
  figures.replace_count(0, [1, 0])
  expect figures.uncounted == 500
}

test "the largest shortfalls don't overflow" {
  most = Int.max_value()
  var figures = Figures.new(2, [0, 0])
  for district in 0..2 {
    figures.replace_count(district, [most, most])
    figures.replace_estimate(district, most)
    figures.replace_count(district, [0, 0])
  }

  expect figures.uncounted == i128(most) * 6
}

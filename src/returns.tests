test "a district's new count replaces its previous one, even if it's lower" {
  var returns = Returns.new(2, [500, 500])
  returns.replace_count(0, [100, 40])
  returns.replace_count(1, [5, 7])
  returns.replace_count(0, [90, 60])
  expect returns.totals == [95, 67] and returns.counted() == 162
}

test "a count that's sent twice is counted once" {
  var returns = Returns.new(2, [500])
  for _ in 0..2 { returns.replace_count(0, [100, 40]) }
  expect returns.totals == [100, 40]
}

test "an estimate stands until it's replaced" {
  var returns = Returns.new(2, [500, 300])
  returns.replace_count(0, [100, 40])
  expect returns.uncounted == 800
  returns.replace_estimate(0, 360)
  expect returns.uncounted == 660
}

test "the largest counts don't overflow" {
  most = Int.max_value()
  var returns = Returns.new(2, [most, most])
  for district in 0..2 { returns.replace_count(district, [most, most]) }
  expect returns.counted() == i128(most) * 4 and returns.uncounted == i128(most) * 2
}

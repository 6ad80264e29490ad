fn hour(n: Int) -> Moment { Moment.epoch() + 1h * n }

test "polls are open until the last district's close, in whatever order they're listed" {
  var polls = Polls.new([hour(20), hour(21), hour(19)])
  expect not polls.are_closed()
  polls.set_clock(hour(21) - 1us)
  expect not polls.are_closed()
  polls.set_clock(hour(21))
  expect polls.are_closed()
}

test "a district's hours can be extended, and cut back again" {
  var polls = Polls.new([hour(20), hour(21)])
  polls.set_clock(hour(21))
  polls.reschedule(0, hour(22))
  expect not polls.are_closed()
  polls.reschedule(0, hour(20))
  expect polls.are_closed()
}

test "a jump is measured from the first of the open districts to close" {
  var polls = Polls.new([hour(20), hour(21), hour(19)])
  for due in 19..=21 {
    expect not polls.is_jump(hour(due + 12))
    expect polls.is_jump(hour(due + 12) + 1us)
    polls.set_clock(hour(due) - 1us)
    expect polls.is_jump(hour(due + 12) + 1us)
    polls.set_clock(hour(due))
  }

  expect not polls.is_jump(hour(9999))
}

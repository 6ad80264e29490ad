// One slip in the feed mustn't call a race. Each test starts from the demo's setup.
import ./desk { Desk }
import ./events { Refusal }
import ./samples { demo_setup, desk_before_close, feed }

// Times are at -05:00. `flags` is more JSON members, each after a comma.
fn set_clock(edit desk: Desk, now: Str, flags: Str = "") {
  _ = feed(
    edit desk,
    `{"type":"clock","now":"NOW-05:00"FLAGS}`.replace("NOW", now).replace("FLAGS", flags),
  )
}

test "a clock with a mistyped year is refused, and the night goes on" {
  var desk = desk_before_close()
  flags = each("", `,"set_back":true`, `,"jump":false`)
  expect set_clock(edit desk, "2027-11-03T20:05:00", flags) fails Refusal.clock_jumped
  expect desk.races[0].status == :too_early
  set_clock(edit desk, "2026-11-03T21:00:00", each("", `,"jump":true`, `,"jump":false`))
  expect desk.races[0].status == :projected(0)
}

test "the first clock can be a jump" {
  var desk = Desk.new(demo_setup())
  expect set_clock(edit desk, "2026-11-04T08:00:01") fails Refusal.clock_jumped
  set_clock(edit desk, "2026-11-04T08:00:01", `,"jump":true`)
  expect desk.races.all(race => race.polls.are_closed())
}

test "exactly 12 hours is no jump, and counting can then go on for days" {
  var desk = Desk.new(demo_setup())
  set_clock(edit desk, "2026-11-04T08:00:00")
  set_clock(edit desk, "2026-11-20T12:00:00")
  expect desk.races.all(race => race.polls.are_closed())
}

test "only the districts that were still open can make a clock a jump" {
  var desk = Desk.new(demo_setup())
  set_clock(edit desk, "2026-11-03T20:00:00")
  expect set_clock(edit desk, "2026-11-04T09:00:01") fails Refusal.clock_jumped
  set_clock(edit desk, "2026-11-04T09:00:00")
}

test "jump doesn't set the clock back, and polls that reopen need it again" {
  var desk = desk_before_close()
  set_clock(edit desk, "2027-11-03T20:05:00", `,"jump":true`)
  expect set_clock(edit desk, "2026-11-03T20:05:00", `,"jump":true`) fails Refusal.clock_went_back
  set_clock(edit desk, "2026-11-03T20:05:00", `,"jump":true,"set_back":true`)
  expect set_clock(edit desk, "2027-11-03T20:05:00") fails Refusal.clock_jumped
}

fn move_hills(edit desk: Desk, at: Str, flags: Str = "") {
  line = `{"type":"polls_close","race":"North","district":"Hills","at":"AT"FLAGS}`
  _ = feed(edit desk, line.replace("AT", at).replace("FLAGS", flags))
}

test "a closing time is only brought forward on purpose" {
  var desk = desk_before_close()
  flags = each("", `,"earlier":false`)
  expect move_hills(edit desk, "2026-11-03T22:00:00Z", flags) fails Refusal.closes_earlier
  move_hills(edit desk, "2026-11-04T02:00:00Z", flags)  // the instant that it already has
  expect desk.races[0].status == :too_early
  move_hills(edit desk, "2026-11-03T20:00:00-05:00", `,"earlier":true`)
  expect desk.races[0].status == :projected(0)
}

test "an extension needs no flag, and both refusals then go by the new time" {
  var desk = desk_before_close()
  move_hills(edit desk, "2026-11-03T22:00:00-05:00", each("", `,"earlier":true`))
  expect move_hills(edit desk, "2026-11-03T21:59:59-05:00") fails Refusal.closes_earlier
  expect set_clock(edit desk, "2026-11-04T10:00:01") fails Refusal.clock_jumped
  set_clock(edit desk, "2026-11-04T10:00:00")
}

// When the clock may jump or go back, and when a closing time may move.
import ../desk { Desk }
import ../events { Refusal }
import ../feed_lines { clock, clock_at, polls_close }
import ../samples { ames_before_close, demo_setup, desk_after, feed }

fn hills_close(at: Str, earlier: Bool? = none) -> Text {
  polls_close("North", "Hills", at, earlier)
}

test "a clock with a mistyped year is refused, and the night goes on" {
  var desk = desk_after(ames_before_close)
  now = "2027-11-03T20:05:00-05:00"
  line = each(clock_at(now), clock_at(now, set_back: true), clock_at(now, jump: false))
  expect feed(edit desk, line) fails :clock_jumped
  expect desk.races[0].status == :too_early
  _ = feed(edit desk, clock("21:00", jump: each(none, true, false)))
  expect desk.races[0].status == :projected(0)
}

test "the first clock can be a jump" {
  var desk = Desk.new(demo_setup())
  expect feed(edit desk, clock_at("2026-11-04T08:00:01-05:00")) fails :clock_jumped
  _ = feed(edit desk, clock_at("2026-11-04T08:00:01-05:00", jump: true))
  expect desk.races.all(race => race.polls.are_closed())
}

test "exactly 12 hours is no jump, and counting can then go on for days" {
  var desk = Desk.new(demo_setup())
  _ = feed(edit desk, clock_at("2026-11-04T08:00:00-05:00"))
  _ = feed(edit desk, clock_at("2026-11-20T12:00:00-05:00"))
  expect desk.races.all(race => race.polls.are_closed())
}

test "only the districts that were still open can make a clock a jump" {
  var desk = Desk.new(demo_setup())
  _ = feed(edit desk, clock("20:00"))
  expect feed(edit desk, clock_at("2026-11-04T09:00:01-05:00")) fails :clock_jumped
  _ = feed(edit desk, clock_at("2026-11-04T09:00:00-05:00"))
}

test "a clock that ran ahead can be set back, but only on purpose" {
  var desk = desk_after(ames_before_close)
  _ = feed(edit desk, clock_at("9999-01-01T00:00:00Z", jump: true))
  expect feed(edit desk, clock("21:00")) fails :clock_went_back
  _ = feed(edit desk, clock("20:30", set_back: true))
  expect desk.races[0].status is :under_review(some(owed)) and owed.cause == :polls_open
}

test "jump doesn't set the clock back, and polls that reopen need it again" {
  var desk = desk_after(ames_before_close)
  _ = feed(edit desk, clock_at("2027-11-03T20:05:00-05:00", jump: true))
  expect feed(edit desk, clock("20:05", jump: true)) fails :clock_went_back
  _ = feed(edit desk, clock("20:05", set_back: true, jump: true))
  expect feed(edit desk, clock_at("2027-11-03T20:05:00-05:00")) fails :clock_jumped
}

test "a closing time is only brought forward on purpose" {
  var desk = desk_after(ames_before_close)
  earlier: Bool? = each(none, false)
  expect feed(edit desk, hills_close("2026-11-03T22:00:00Z", earlier)) fails :closes_earlier

  // the instant that it already has
  _ = feed(edit desk, hills_close("2026-11-04T02:00:00Z", earlier))
  expect desk.races[0].status == :too_early
  _ = feed(edit desk, hills_close("2026-11-03T20:00:00-05:00", earlier: true))
  expect desk.races[0].status == :projected(0)
}

test "an extension needs no flag, and both refusals then go by the new time" {
  var desk = desk_after(ames_before_close)
  _ = feed(edit desk, hills_close("2026-11-03T22:00:00-05:00", earlier: each(none, true)))
  expect feed(edit desk, hills_close("2026-11-03T21:59:59-05:00")) fails :closes_earlier
  expect feed(edit desk, clock_at("2026-11-04T10:00:01-05:00")) fails :clock_jumped
  _ = feed(edit desk, clock_at("2026-11-04T10:00:00-05:00"))
}

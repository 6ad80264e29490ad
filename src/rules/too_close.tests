// When a race, or control, is too close to call and not too early.
import json
import ../desk { Desk }
import ../events { Refusal }
import ../feed_lines { clock, count_valley, estimate, recount }
import ../samples {
  about_control, about_south, boyd_projected, close_race, demo_setup_json, desk_after, feed,
  words_after,
}
import ../setup { Setup }
import ./phrases {
  control_too_close, control_too_early, recounting, seats, south_too_close, south_too_early,
}

const demo_lean = `"lead_points": 3, "counted": 25`

fn desk_too_close_at(percent: Str, lean: Str = demo_lean) -> Desk {
  text = demo_setup_json
    .replace(`"lean":`, "\"too_close\": {percent}, \"lean\":")
    .replace(demo_lean, lean)
  Desk.new(json.decode_strict<Setup>(text))
}

test "a close race is too early until its last vote is counted" {
  var desk = desk_after([clock("21:00")])
  expect words_after(edit desk, count_valley(5500, 5520, 979, uncounted: 1)) == []
  expect about_south(desk) == south_too_early
  expect words_after(edit desk, count_valley(5500, 5520, 980)) == [
    south_too_close,
    "{seats} Harbor 2, Meadow 1, Independent 0. Too early: 1. Too close: 1. Total: 5.",
  ]
  expect about_control(desk) == control_too_early
}

test "a policy can call a race too close sooner, once its polls have closed" {
  var desk = desk_too_close_at("90")
  expect words_after(edit desk, count_valley(4500, 4500, 0, uncounted: 1000)) == []
  expect feed(edit desk, recount("South")) fails :not_allowed(:polls_open)
  expect words_after(edit desk, clock("20:00")).has(south_too_close)
  expect words_after(edit desk, estimate("South", "Valley", 1001)).has(south_too_early)
}

test "a race isn't too close until some vote is counted" {
  var desk = desk_too_close_at(each("0", "100"))
  expect words_after(edit desk, clock("20:00")) == []
  expect words_after(edit desk, count_valley(0, 0, 0)) == []
  expect words_after(edit desk, count_valley(1, 1, 0)).has(south_too_close)
}

test "a landslide that can't lean yet is too early, and not too close, except in a recount" {
  var desk = desk_too_close_at("50", lean: `"lead_points": 3, "counted": 75`)
  _ = feed(edit desk, clock("21:00"))
  expect words_after(edit desk, count_valley(5900, 100, 0, uncounted: 6000)) == []
  expect about_south(desk) == south_too_early

  close_tally = "{seats} Harbor 2, Meadow 1, Independent 0. Too early: 1. Too close: 1. Total: 5."
  expect words_after(edit desk, count_valley(3089, 2911, 0, uncounted: 6000))
    == [south_too_close, close_tally]
  expect words_after(edit desk, count_valley(3090, 2910, 0, uncounted: 6000))
    == [south_too_early, "{seats} Harbor 2, Meadow 1, Independent 0. Too early: 2. Total: 5."]
  expect words_after(edit desk, recount("South")) == ["{south_too_close} {recounting}", close_tally]
}

test "a lead is measured by lean's votes too, whatever is left to count, and control follows" {
  var desk = desk_too_close_at("50", lean: `"lead_votes": 100, "lead_over_uncounted": 100`)
  for line in boyd_projected { _ = feed(edit desk, line) }
  expect words_after(edit desk, count_valley(1, 3000, 3099, uncounted: 6000)).has(control_too_close)
  expect words_after(edit desk, count_valley(1, 3000, 3100, uncounted: 6000)).has(control_too_early)
}

test "a tie is too close, even if lean asks for no lead" {
  var desk = desk_too_close_at("50", lean: `"counted": 75`)
  _ = feed(edit desk, clock("21:00"))
  expect words_after(edit desk, count_valley(0, 3000, 3000, uncounted: 6000)).has(south_too_close)
  expect words_after(edit desk, count_valley(0, 3000, 3001, uncounted: 6000)).has(south_too_early)
}

test "one uncounted vote isn't lost among the largest counts" {
  var desk = desk_after([clock("21:00")])
  most = Int.max_value()
  expect words_after(edit desk, count_valley(most, most, most, uncounted: 1)) == []
  expect words_after(edit desk, estimate("South", "Valley", 0)).has(south_too_close)
}

test "control is too close to call while it waits on a race that is" {
  var desk = desk_after(close_race)
  expect about_control(desk) == control_too_close
  expect words_after(edit desk, estimate("South", "Valley", 1)).has(control_too_early)
  expect words_after(edit desk, estimate("South", "Valley", 0)).has(control_too_close)
}

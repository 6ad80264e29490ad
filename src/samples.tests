// What several modules' tests share.
import json
import ./desk { Desk, Subject }
import ./events { Event }
import ./setup { Setup }

pub const demo_setup_json: [u8] = embed "../demo/setup.json"

pub fn demo_setup() -> Setup { json.decode_strict<Setup>(demo_setup_json) }

// Applies an event that's written as JSON.
pub fn feed(edit desk: Desk, line: Str) -> List<Subject> {
  desk.apply(json.decode_strict<Event>(line))
}

// The demo at 20:00, with Ames far ahead in North and signed off, but its last polls still open.
pub fn desk_before_close() -> Desk {
  var desk = Desk.new(demo_setup())
  for line in [
    `{"type":"clock","now":"2026-11-03T20:00:00-05:00"}`,
    `{"type":"count","race":"North","district":"Port","votes":{"Ames":8000,"Boyd":2000},"uncounted":0}`,
    `{"type":"sign_off","race":"North","analyst":"Ann","candidate":"Ames"}`,
    `{"type":"sign_off","race":"North","analyst":"Ed","candidate":"Ames"}`,
  ] {
    _ = feed(edit desk, line)
  }

  desk
}

pub const last_close = `{"type":"clock","now":"2026-11-03T21:00:00-05:00"}`

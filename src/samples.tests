// The setups, the openings of a night and the ways to feed a desk that tests share.
import json
import ./desk { Desk, Subject }
import ./events { Event }
import ./feed_lines { clock, count_port, count_valley, sign_off }
import ./setup { Setup }
import ./wording

pub const demo_setup_json: [u8] = embed "../demo/setup.json"

pub fn demo_setup() -> Setup { json.decode_strict<Setup>(demo_setup_json) }

// The demo's setup, with one more person at the end of its roster.
pub fn with_analyst(analyst_json: Str) -> List<u8> {
  ed = `{"name": "Ed", "role": "editor"}`
  demo_setup_json.replace(ed, "{ed}, {analyst_json}")
}

// The two sign-offs that the demo's policy asks for.
pub fn both_sign_off(race: Str, candidate: Str) -> List<Text> {
  [sign_off(race, "Ann", candidate), sign_off(race, "Ed", candidate)]
}

// Ames is far ahead in North and signed off, but its last polls are open until 21:00.
pub const ames_before_close: List<Text> =
  [clock("20:00"), count_port(8000, 2000)] + both_sign_off("North", "Ames")

// Every poll has closed, and Boyd is far ahead in North.
pub const clear_lead: List<Text> = [clock("21:00"), count_port(2000, 8000)]

pub const boyd_projected: List<Text> = clear_lead + both_sign_off("North", "Boyd")

// After that, Diaz leads South by 20 votes, with none left to count.
pub const close_race: List<Text> = boyd_projected + [count_valley(5500, 5520, 980)]

pub fn desk_after(lines: [Text], setup: Setup? = none) -> Desk {
  var desk = Desk.new(setup else demo_setup())
  for line in lines { _ = feed(edit desk, line) }
  desk
}

// Applies a line of the feed, and returns the subjects that it changed.
pub fn feed(edit desk: Desk, line: Str) -> List<Subject> {
  desk.apply(json.decode_strict<Event>(line))
}

// Applies a line of the feed, and returns the words of each subject that it changed.
pub fn words_after(edit desk: Desk, line: Str) -> List<Text> {
  var said = List<Text>()
  for subject in feed(edit desk, line) {
    words = wording.about(desk, subject)
    if words.correction is some(correction) { said.push(correction) }
    said.push(words.permitted)
  }

  said
}

pub fn about_north(desk: Desk) -> Text { wording.about(desk, :race(0)).permitted }
pub fn about_south(desk: Desk) -> Text { wording.about(desk, :race(1)).permitted }
pub fn about_control(desk: Desk) -> Text { wording.about(desk, :control).permitted }

// Writes the lines of a feed for the demo's setup, for the tests of the library and of the command.

// `members` are JSON, each after a comma, and with ' for ".
fn line_of(kind: Str, members: Str) -> Text { "\{'type':'{kind}'{members}}".replace("'", "\"") }

fn optional_member<T: Shown>(name: Str, value: T?) -> Text {
  if value is some(given) { ",'{name}':{given}" } else { "" }
}

// The time is on election day, as in "21:00".
pub fn clock(time: Str, set_back: Bool? = none, jump: Bool? = none) -> Text {
  clock_at("2026-11-03T{time}:00-05:00", set_back, jump)
}

pub fn clock_at(now: Str, set_back: Bool? = none, jump: Bool? = none) -> Text {
  flags = optional_member("set_back", set_back) + optional_member("jump", jump)
  line_of("clock", ",'now':'{now}'{flags}")
}

pub fn polls_close(race: Str, district: Str, at: Str, earlier: Bool? = none) -> Text {
  flag = optional_member("earlier", earlier)
  line_of("polls_close", ",'race':'{race}','district':'{district}','at':'{at}'{flag}")
}

// Unless a test says otherwise, a count is complete. With `uncounted: none`, it has no estimate.
pub fn count_port(ames: Int, boyd: Int, uncounted: Int? = 0) -> Text {
  count("North", "Port", "'Ames':{ames},'Boyd':{boyd}", uncounted)
}

pub fn count_valley(cruz: Int, diaz: Int, eng: Int, uncounted: Int? = 0) -> Text {
  count("South", "Valley", "'Cruz':{cruz},'Diaz':{diaz},'Eng':{eng}", uncounted)
}

fn count(race: Str, district: Str, votes: Str, uncounted: Int?) -> Text {
  left = optional_member("uncounted", uncounted)
  line_of("count", ",'race':'{race}','district':'{district}','votes':\{{votes}}{left}")
}

pub fn estimate(race: Str, district: Str, uncounted: Int) -> Text {
  line_of("estimate", ",'race':'{race}','district':'{district}','uncounted':{uncounted}")
}

pub fn sign_off(race: Str, analyst: Str, candidate: Str) -> Text {
  line_of("sign_off", ",'race':'{race}','analyst':'{analyst}','candidate':'{candidate}'")
}

pub fn confirm(race: Str, analyst: Str, candidate: Str) -> Text {
  line_of("confirm", ",'race':'{race}','analyst':'{analyst}','candidate':'{candidate}'")
}

fn decision(kind: Str, race: Str, analyst: Str) -> Text {
  line_of(kind, ",'race':'{race}','analyst':'{analyst}'")
}

pub fn withdraw_sign_off(race: Str, analyst: Str) -> Text {
  decision("withdraw_sign_off", race, analyst)
}

pub fn withdraw_confirmation(race: Str, analyst: Str) -> Text {
  decision("withdraw_confirmation", race, analyst)
}

pub fn retract(race: Str, analyst: Str) -> Text { decision("retract", race, analyst) }
pub fn end_review(race: Str, analyst: Str) -> Text { decision("end_review", race, analyst) }
pub fn recount(race: Str) -> Text { line_of("recount", ",'race':'{race}'") }
pub fn end_recount(race: Str) -> Text { line_of("end_recount", ",'race':'{race}'") }
pub fn correction_aired(race: Str) -> Text { line_of("correction_aired", ",'race':'{race}'") }
pub fn control_correction_aired() -> Text { line_of("control_correction_aired", "") }

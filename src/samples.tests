// What several modules' tests share.
import json
import ./setup { Setup }

pub const demo_setup_json: [u8] = embed "../demo/setup.json"

pub fn demo_setup() -> Setup { json.decode_strict<Setup>(demo_setup_json) }

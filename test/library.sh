#!/bin/sh
# Adds the library to a project of its own, as a user would, and runs the README's program there.
set -eu

library=$PWD
work=$(mktemp -d)
trap 'rm -rf "$work"' EXIT
cd "$work"

stet new . tool empty
stet add "$library" news/calldesk
rm -f src/*.tests
sed -n '/^```stet$/,/^```$/p' "$library/README.md" | grep -v '^```' > src/main.stet
stet run src/main.stet < "$library/demo/setup.json" > out

diff - out <<'END'
North is under review, and counts for no party.
Seats in the Senate, held over or projected: Harbor 2, Meadow 1, Independent 0. Too early: 1. Under review: 1. Total: 5.
END

# A caller can also reach the methods of the library's types, and label their arguments.
cat > src/main.stet <<'END'
import io
import json
import news/calldesk { Desk, Setup, StandingConfirmation, StandingSignOff }

fn main() {
  race = Desk.new(json.decode_strict<Setup>(io.read_stdin())).races[0]
  var given = Map<Text, StandingSignOff>()
  given["Ann"] = StandingSignOff { role: "analyst", candidate: 1 }
  Console.print(race.policy.unfilled_role(sign_offs: given, candidate: 1) else "none")
  given["Sam"] = StandingConfirmation { role: "chief", candidate: 1, any_role: true }
  Console.print("{race.policy.is_signed_off(sign_offs: given, candidate: 1)}")
  Console.print("{race.policy.lean.is_lead_met_by_anyone(figures: race.figures)}")
}
END
stet run src/main.stet < "$library/demo/setup.json" > out

diff - out <<'END'
editor
true
false
END

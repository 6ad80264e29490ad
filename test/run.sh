#!/bin/sh
# Checks that the built program answers a live feed at once, while the feed is still open.
set -eu

cat > setup.json <<'END'
{"chamber": "the Council", "seats": 1, "parties": [{"name": "Harbor"}],
 "analysts": [{"name": "Ed", "role": "editor"}],
 "policy": {"lean": {}, "project": {}, "keep": {}, "sign_offs": {"editor": 1}},
 "races": [{"name": "North", "candidates": [{"name": "Ames", "party": "Harbor"}],
   "districts": [{"name": "Port", "polls_close": "2026-11-03T20:00:00Z", "expected_votes": 9}]}]}
END

mkfifo feed
"$PROGRAM" setup.json < feed > out &
desk=$!
exec 3> feed

# Sends an event, and waits up to 20 seconds for the words that it should bring.
expect_after() {
  echo "$1" >&3
  for _ in $(seq 200); do
    if grep -qF -- "$2" out; then return; fi
    sleep 0.1
  done
  echo "expected '$2', but got: $(cat out)"
  exit 1
}

expect_after '{"type":"clock","now":"2026-11-03T20:00:00Z"}' 'North is leaning to Ames'
expect_after '{"type":"sign_off","race":"North","analyst":"Ed","candidate":"Ames"}' 'Ames (Harbor) will win'
expect_after '{"type":"retract","race":"North","analyst":"Ed"}' 'CORRECTION OWED'
exec 3>&-
wait "$desk"

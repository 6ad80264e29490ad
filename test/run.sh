#!/bin/sh
# Checks that the built program answers a live feed at once, while the feed is still open, and that
# it stops at once if it can't.
set -eu

work=$(mktemp -d)
trap 'rm -rf "$work"' EXIT
stet build src/calldesk/main.stet -o "$work/calldesk"
cd "$work"

cat > setup.json <<'END'
{"chamber": "the Council", "seats": 1, "parties": [{"name": "Harbor"}],
 "analysts": [{"name": "Ed", "role": "editor"}],
 "policy": {"lean": {}, "project": {}, "keep": {}, "sign_offs": {"editor": 1}},
 "races": [{"name": "North", "candidates": [{"name": "Ames", "party": "Harbor"}],
   "districts": [{"name": "Port", "polls_close": "2026-11-03T20:00:00Z", "expected_votes": 9}]}]}
END

mkfifo feed
./calldesk setup.json < feed > out &
desk=$!
exec 3> feed

# Sends an event, and waits up to 20 seconds for the words that it should bring.
expect_after() {
  echo "$1" >&3
  for _ in $(seq 200); do
    if grep -qF -- "$2" out; then return; fi
    sleep 0.1
  done
  echo "expected '$2', but got: $(cat out)"
  exit 1
}

expect_after '{"type":"clock","now":"2026-11-03T20:00:00Z"}' 'North is leaning to Ames'
expect_after '{"type":"sign_off","race":"North","analyst":"Ed","candidate":"Ames"}' 'Ames (Harbor) will win'
expect_after '{"type":"retract","race":"North","analyst":"Ed"}' 'CORRECTION OWED'
exec 3>&-
wait "$desk"

# A restart answers at its last old line, even one that's too short to hold a byte-order mark.
./calldesk setup.json --resume 1 < feed > out &
desk=$!
exec 3> feed
expect_after '' '== Resumed after line 1'
expect_after '{"type":"retract","ra' 'NOT FOR AIR: Line 2 was refused'
exec 3>&-
status=0
wait "$desk" || status=$?
test "$status" = 1

# Here the output has room for the start of the night, but not for all of it.
(
  ulimit -f 1
  trap '' XFSZ
  status=0
  ./calldesk setup.json < feed > out 2> errors || status=$?
  echo "$status" > status
) &
exec 3> feed
cat >&3 <<'END'
{"type":"clock","now":"2026-11-03T20:00:00Z"}
{"type":"sign_off","race":"North","analyst":"Ed","candidate":"Ames"}
{"type":"retract","race":"North","analyst":"Ed"}
END

for _ in $(seq 200); do
  if test -s status; then break; fi
  sleep 0.1
done
test -s status || { echo "the script was cut short, but the desk went on: $(cat out)"; exit 1; }
test "$(cat status)" = 3
grep -qF "calldesk: the script can't be written" errors

#!/bin/sh
# Runs a national night through the built program: 650 races of 300 districts, each of which reports
# five times, which makes nearly a million counts. Every race is projected, and then ten are retracted.
set -eu

work=$(mktemp -d)
trap 'rm -rf "$work"' EXIT
stet build src/calldesk/main.stet -o "$work/calldesk"
cd "$work"

awk 'BEGIN {
  margin = "{\"lead_over_uncounted\": 100}"
  print "{\"chamber\": \"the House\", \"seats\": 650,"
  print "\"parties\": [{\"name\": \"Red\"}, {\"name\": \"Blue\"}],"
  print "\"analysts\": [{\"name\": \"Ed\", \"role\": \"editor\"}],"
  print "\"policy\": {\"lean\": {}, \"project\": " margin ", \"keep\": " margin ","
  print "\"sign_offs\": {\"editor\": 1}}, \"races\": ["
  for (race = 0; race < 650; race++) {
    printf "%s{\"name\": \"R%d\", \"candidates\": [", race ? "," : "", race
    print "{\"name\": \"A\", \"party\": \"Red\"}, {\"name\": \"B\", \"party\": \"Blue\"}], \"districts\": ["
    for (district = 0; district < 300; district++) {
      printf "%s{\"name\": \"D%d\", ", district ? "," : "", district
      print "\"polls_close\": \"2026-11-03T20:00:00Z\", \"expected_votes\": 500}"
    }
    print "]}"
  }
  print "]}"
}' > setup.json

awk 'BEGIN {
  for (round = 1; round <= 5; round++) for (district = 0; district < 300; district++) {
    printf "{\"type\":\"clock\",\"now\":\"2026-11-04T%02d:%02d:%02dZ\"}\n", round, district / 60, district % 60
    for (race = 0; race < 650; race++) {
      a = round * (race < 330 ? 60 : 40)
      printf "{\"type\":\"count\",\"race\":\"R%d\",\"district\":\"D%d\",", race, district
      printf "\"votes\":{\"A\":%d,\"B\":%d},\"uncounted\":%d}\n", a, round * 100 - a, 500 - round * 100
    }
  }
  for (race = 0; race < 650; race++) {
    printf "{\"type\":\"sign_off\",\"race\":\"R%d\",\"analyst\":\"Ed\",", race
    printf "\"candidate\":\"%s\"}\n", race < 330 ? "A" : "B"
  }
  for (race = 0; race < 10; race++) printf "{\"type\":\"retract\",\"race\":\"R%d\",\"analyst\":\"Ed\"}\n", race
}' > feed.jsonl

./calldesk setup.json feed.jsonl > out
sed -n '/^== At the end/,$p' out > ending
grep -qxF 'Seats in the House, held over or projected: Red 320, Blue 320. Under review: 10. Total: 650.' ending
grep -qF 'Earlier we projected that Red would control the House.' ending
test "$(grep -c '^CORRECTION OWED' ending)" = 11

# The same night runs late. The reviews end, and every race is recounted and then certified.
awk 'BEGIN {
  print "{\"type\":\"control_correction_aired\"}"
  for (race = 0; race < 650; race++) {
    if (race < 10) {
      printf "{\"type\":\"correction_aired\",\"race\":\"R%d\"}\n", race
      printf "{\"type\":\"end_review\",\"race\":\"R%d\",\"analyst\":\"Ed\"}\n", race
    }
    printf "{\"type\":\"recount\",\"race\":\"R%d\"}\n", race
    printf "{\"type\":\"end_recount\",\"race\":\"R%d\"}\n", race
    printf "{\"type\":\"confirm\",\"race\":\"R%d\",\"analyst\":\"Ed\",", race
    printf "\"candidate\":\"%s\"}\n", race < 330 ? "A" : "B"
  }
}' >> feed.jsonl

./calldesk setup.json feed.jsonl > out
sed -n '/^== At the end/,$p' out > ending
grep -qxF 'Seats in the House, held over or projected: Red 330, Blue 320. Total: 650.' ending
grep -qxF 'We project that Red will control the House.' ending
test "$(grep -c 'The result is certified.$' ending)" = 650

# With no editor on the roster, a chief who stands in gives the same script.
sed 's/"role": "editor"/"role": "chief", "any_role": true/' setup.json > no-editor.json
grep -qF any_role no-editor.json
./calldesk no-editor.json feed.jsonl > stand-in-out
cmp out stand-in-out

# So a restart can change to that roster, after any line, and prints only how the night stands.
lines=$(($(wc -l < feed.jsonl)))
./calldesk no-editor.json feed.jsonl --resume "$lines" --was setup.json > resumed
{ echo "== Resumed after line $lines"; sed 1d ending; cat ending; } | cmp - resumed

#!/bin/sh
# Adds the library to a project of its own, as a user would, and runs the README's program there.
set -eu

library=$PWD
work=$(mktemp -d)
trap 'rm -rf "$work"' EXIT
cd "$work"

stet new . tool empty
stet add "$library" news/calldesk
rm -f src/*.tests
sed -n '/^```stet$/,/^```$/p' "$library/README.md" | grep -v '^```' > src/main.stet
stet run src/main.stet < "$library/demo/setup.json" > out

diff - out <<'END'
North is under review, and counts for no party.
Seats in the Senate, held over or projected: Harbor 2, Meadow 1, Independent 0. Too early: 1. Under review: 1. Total: 5.
END

#!/bin/sh
# Checks that the README's first example shows the demo's setup, and prints just what it says.
set -eu

work=$(mktemp -d)
trap 'rm -rf "$work"' EXIT

block() { sed -n "/^\`\`\`$1\$/,/^\`\`\`\$/p" README.md | grep -v '^```'; }

block json | diff - demo/setup.json

# The first command is the build, whose messages aren't part of the script.
block sh | sed "s|tmp/calldesk|$work/calldesk|; 1s/\$/ >\&2/" > "$work/example.sh"
sh -e "$work/example.sh" > "$work/out"
block text | diff - "$work/out"

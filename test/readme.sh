#!/bin/sh
# Runs README.md's example, and checks that it prints and logs what's shown there.
set -e

blocks() { awk -v kind="$1" '/^```/ { is_in = ($0 == "```" kind); next } is_in' README.md; }

mkdir -p tmp/readme

# Inside its own project, the package goes by its bare name.
blocks stet | sed 's|local/safecells|safecells|' > tmp/readme/main.stet
stet build tmp/readme/main.stet --dev -o tmp/readme/example
tmp/readme/example > tmp/readme/printed 2> tmp/readme/logged
blocks text > tmp/readme/shown
cat tmp/readme/printed tmp/readme/logged | diff tmp/readme/shown -

#!/bin/sh
# Runs README.md's first example with the built program, and expects the output that it shows.
set -eu

cd "$(dirname "$0")/.."
scratch=$(mktemp -d)
trap 'rm -rf "$scratch"' EXIT

first_block() {
  awk -v fence='```'"$1" '$0 == fence { on = 1; next } on && $0 == "```" { exit } on' README.md
}

first_block sh | sed -e '/^stet build/d' -e 's|^tmp/handback|"$PROGRAM"|' > "$scratch/example"
sh -e "$scratch/example" > "$scratch/printed"
grep -q '^Packing list$' "$scratch/printed"
first_block text | diff - "$scratch/printed"

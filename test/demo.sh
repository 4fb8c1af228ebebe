#!/bin/sh
# Runs README.md's example twice, and compares what it prints with what's shown there. It runs in an
# empty folder.
set -eu
project=$(dirname "$0")/..

# block KIND: prints README.md's block of that kind.
block() { sed -n '/^```'"$1"'$/,/^```$/p' "$project/README.md" | grep -v '^```'; }

mkdir tmp demo
ln -s "$PROGRAM" tmp/main
cp "$project/demo/helper" "$project/demo/events.jsonl" demo
block sh > example
block text > shown
for _ in 1 2; do
  sh -e example > printed 2>&1
  diff shown printed
done

#!/bin/sh
# Checks that the built package gives the plain version's answers, and the same ones on any number
# of real threads. Other tests run its parallel loops on just one.
set -eu

work=$(mktemp -d)
trap 'rm -rf "$work"' EXIT
stet build tests/built/answers.stet -o "$work/answers"

STET_CORES=1 "$work/answers" > "$work/alone"
cat "$work/alone"
grep -qx 'the same as the plain version: true' "$work/alone"

for cores in 2 3 4 4 16; do
  echo "on $cores cores"
  STET_CORES=$cores "$work/answers" > "$work/together"
  diff "$work/alone" "$work/together"
done

#!/bin/sh
# Runs a minute of flicker through the built package, which is many times faster than a test.
set -eu

work=$(mktemp -d)
trap 'rm -rf "$work"' EXIT
stet build tests/built/flicker.stet -o "$work/flicker"
"$work/flicker"

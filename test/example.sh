#!/bin/sh
# Checks that README.md's example runs in a new project, and prints what README.md says.
set -eu

package=$(pwd)
work=$(mktemp -d)
trap 'rm -rf "$work"' EXIT

# Prints what's in README.md's fenced block of some kind.
block() {
  awk -v fence='```'"$1" '/^```/ { inside = ($0 == fence); next } inside' "$package/README.md"
}

stet new "$work/example" tool empty
cd "$work/example"
stet add "$package" vision/corners
block stet > src/main.stet
stet run > "$work/printed"
block text | diff - "$work/printed"

#!/bin/sh
# Runs README.md's example as it says to, and compares the output with what it shows.
set -eu

package=$PWD
work=$(mktemp -d)
trap 'rm -rf "$work"' EXIT
cd "$work"

# Prints README.md's code block in the language that's given.
block() {
  sed -n '/^```'"$1"'$/,/^```$/p' "$package/README.md" | sed '/^```/d'
}

stet new . tool empty
stet add "$package" local/adaptive
block stet >src/main.stet
printed=$(stet run)
test -n "$printed"
test "$printed" = "$(block text)"

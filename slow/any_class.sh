#!/bin/sh
# Checks that the claims hold for an importer's own class type.
#
# `stet prove` only covers the types that this project uses. `stet publish` also proves each claim
# for a type of which nothing is known, but only warns if it can't. So this publishes a copy to a
# folder that's thrown away, and reads the verdict.
#
# It takes over a minute, so the gate doesn't run it. Run it from the project's top after any change
# to the code or its claims.
set -eu

work=$(mktemp -d)
trap 'rm -rf "$work"' EXIT
mkdir "$work/adaptive"
cp ./*.stet "$work/adaptive"
if [ -d proofs ]; then cp -R proofs "$work/adaptive"; fi
cd "$work/adaptive"

stet publish "$work/site" adaptive 1 >"$work/log" 2>&1 || { cat "$work/log"; exit 1; }

# An `allow` would let a claim off, and leave the verdict as it is.
if ! grep -q 'will assume its claims' "$work/log" || grep 'not-assumed' "$work/log" ./*.stet; then
  cat "$work/log"
  echo 'A claim is not proved for every class type.'
  exit 1
fi

#!/bin/sh
# Adds the package to a new program as README.md says. The program has a class type of its own, and
# has to be able to prove that it can rely on the limiter.
set -eu

package=$PWD
work=$(mktemp -d)
trap 'rm -rf "$work"' EXIT
cd "$work"
stet new . tool empty
stet add "$package" local/adaptive

cat >src/main.stet <<'END'
import local/adaptive { Bounds, Limiter, Permit, Share }

data Tenant { name: Text, region: u8? }
type Traffic = checkout | api(Tenant)

fn finish(edit limiter: Limiter<Traffic>, permit: Permit, now: MonotonicTime) {
  claim never panics
  claim limiter.limit() <= old limiter.max_limit() and not limiter.is_held(permit)

  limiter.release(permit, now, :succeeded)
}

fn main() {
  class = Traffic.api(Tenant { name: "acme", region: none })
  var limiter = Limiter<Traffic>.new(Bounds { min: 10, max: 200 }, [Share { class, percent: 30 }])
  finish(edit limiter, limiter.acquire(class, Clock.monotonic()), Clock.monotonic())
  Console.print("{limiter.reserved_for(class)} reserved, {limiter.in_flight()} in flight")
}
END

stet prove
test "$(stet run)" = '3 reserved, 0 in flight'

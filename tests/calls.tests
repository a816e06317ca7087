// Helpers for the tests that drive a limiter one call at a time.

import adaptive { Limiter, Outcome, Permit }

pub type Traffic = checkout | export | report | search | unlisted

// Every request is granted at this moment, which leaves room for a release to be timed before it.
pub const start = MonotonicTime.distant_past() + 1h

// Takes permits until the class is refused.
pub fn take_all<Class: Key + Copy + Owned>(
  edit limiter: Limiter<Class>,
  class: Class,
) -> List<Permit> {
  var permits = List<Permit>()
  loop {
    permits.push(limiter.acquire(class, start) catch _ { return permits })
  }
}

// A limiter and each class's permits, oldest first.
pub data Gateway { limiter: Limiter<Traffic>, held: Map<Traffic, Deque<Permit>> = Map() }

// Takes permits until the class holds `most` or is refused, and returns how many it holds.
pub fn Gateway.top_up(edit self, class: Traffic, most: Int = 1000) -> ignorable Int {
  edit held = @held.get_or_insert(class, Deque())
  while held.size < most {
    held.push_back(@limiter.acquire(class, start) catch _ { break })
  }

  held.size
}

pub fn Gateway.finish(
  edit self,
  class: Traffic,
  outcome: Outcome = :succeeded,
  latency: Duration = 10ms,
) -> ignorable Permit {
  permit = @held[class].pop_front() else panic("the class holds a permit")
  expect @limiter.release(permit, start + latency, outcome)
  permit
}

// Has `count` requests succeed, and tops the class up before each.
pub fn Gateway.serve(edit self, class: Traffic, count: Int, kept_at: Int = 1000) {
  for _ in 0..count {
    @top_up(class, kept_at)
    @finish(class)
  }
}

// Serves a class, and returns the number of each success that changed the limit, with the new
// limit.
pub fn Gateway.serve_and_list_changes(edit self, class: Traffic, count: Int) -> List<(Int, Int)> {
  var changes = List<(Int, Int)>()
  for number in 1..=count {
    limit = @limiter.limit()
    @serve(class, 1)
    if @limiter.limit() != limit { changes.push((number, @limiter.limit())) }
  }

  changes
}

pub fn Gateway.ignore_all(edit self, class: Traffic) {
  while not @held[class].is_empty() { @finish(class, :ignored) }
}

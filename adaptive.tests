type Traffic = checkout | browse | bulk

const start = MonotonicTime.distant_past()

test "permits are granted up to the limit, and a release makes room" {
  var limiter = Limiter<Traffic>.new(2)
  first = limiter.acquire(:browse, start)
  _ = limiter.acquire(:bulk, start)
  expect limiter.acquire(:checkout, start) fails :at_limit
  expect limiter.release(first)
  _ = limiter.acquire(:checkout, start)
  expect limiter.in_flight() == 2
}

test "a repeated release doesn't free the permit that took its place" {
  var limiter = Limiter<Traffic>.new(1)
  first = limiter.acquire(:browse, start)
  expect limiter.release(first)
  second = limiter.acquire(:browse, start)
  expect not limiter.release(first)
  expect limiter.is_held(second) and limiter.in_flight() == 1
}

test "a permit that another limiter granted at another time is ignored" {
  var ours = Limiter<Traffic>.new(1), theirs = Limiter<Traffic>.new(1)
  _ = ours.acquire(:browse, start)
  expect not ours.release(theirs.acquire(:browse, start + 1us))
  expect ours.in_flight() == 1
}

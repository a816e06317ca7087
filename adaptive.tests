type Traffic = checkout | browse | bulk

const start = MonotonicTime.distant_past()

fn fixed(limit: Int) -> Bounds { Bounds { min: limit, max: limit } }

test "permits are granted up to the limit, and a release makes room" {
  var limiter = Limiter<Traffic>.new(fixed(2))
  first = limiter.acquire(:browse, start)
  _ = limiter.acquire(:bulk, start)
  expect limiter.acquire(:checkout, start) fails :at_limit
  expect limiter.release(first, :succeeded)
  _ = limiter.acquire(:checkout, start)
  expect limiter.in_flight() == 2
}

test "a repeated release doesn't free the permit that took its place" {
  var limiter = Limiter<Traffic>.new(fixed(1))
  first = limiter.acquire(:browse, start)
  expect limiter.release(first, :succeeded)
  second = limiter.acquire(:browse, start)
  expect not limiter.release(first, :succeeded)
  expect limiter.is_held(second) and limiter.in_flight() == 1
}

test "a permit that another limiter granted at another time is ignored" {
  var ours = Limiter<Traffic>.new(fixed(1)), theirs = Limiter<Traffic>.new(fixed(1))
  _ = ours.acquire(:browse, start)
  expect not ours.release(theirs.acquire(:browse, start + 1us), :succeeded)
  expect ours.in_flight() == 1
}

fn share(class: Traffic, percent: Int) -> Share<Traffic> { Share { class, percent } }

// Takes permits until the class is refused.
fn take_all(edit limiter: Limiter<Traffic>, class: Traffic) -> List<Permit> {
  var permits = List<Permit>()
  loop {
    permits.push(limiter.acquire(class, start) catch _ { return permits })
  }
}

test "a flood of one class leaves the others their reservations" {
  var limiter = Limiter<Traffic>.new(fixed(10), [share(:checkout, 30), share(:browse, 20)])
  expect take_all(edit limiter, :bulk).size == 5
  expect limiter.acquire(:bulk, start) fails :reserved_for_others
  expect take_all(edit limiter, :browse).size == 2
  expect take_all(edit limiter, :checkout).size == 3
  expect limiter.acquire(:checkout, start) fails :at_limit
}

test "a class can go beyond its share, into the permits that nobody reserved" {
  var limiter = Limiter<Traffic>.new(fixed(10), [share(:checkout, 30), share(:browse, 20)])
  expect take_all(edit limiter, :checkout).size == 8
}

test "a reserved permit that's released goes back to its class" {
  var limiter = Limiter<Traffic>.new(fixed(4), [share(:checkout, 50)])
  _ = take_all(edit limiter, :bulk)
  limiter.release(take_all(edit limiter, :checkout)[0], :succeeded)
  expect limiter.acquire(:bulk, start) fails :reserved_for_others
  expect take_all(edit limiter, :checkout).size == 1
}

test "shares are rounded down, and any class can have what's left over" {
  var limiter = Limiter<Traffic>.new(fixed(5), [share(:checkout, 90), share(:browse, 10)])
  expect Traffic.all.map(class => limiter.reserved_for(class)) == [4, 0, 0]
  expect take_all(edit limiter, :browse).size == 1
}

test "shares that can't be honored are refused" {
  expect Limiter<Traffic>.new(fixed(9), [share(:bulk, -1)]) fails :negative_share
  expect Limiter<Traffic>.new(fixed(9), [share(:bulk, 1), share(:bulk, 1)]) fails :repeated_class
  expect Limiter<Traffic>.new(fixed(9), [
    share(:bulk, 1),
    share(:browse, each(100, Int.max_value())),
  ]) fails :shares_over_100
}

test "bounds that contradict each other are refused" {
  expect Limiter<Traffic>.new(Bounds { min: each(-1, 0, 6), max: 5 }) fails :bad_bounds
  expect Limiter<Traffic>.new(Bounds { min: 2, max: 5, initial: each(1, 6) }) fails :bad_bounds
}

test "failures cut the limit by a tenth each, down to its minimum" {
  var limiter = Limiter<Traffic>.new(Bounds { min: 8, max: 20, initial: 14 })
  for expected in [12, 10, 9, 8, 8] {
    limiter.release(limiter.acquire(:browse, start), :failed)
    expect limiter.limit() == expected
  }
}

test "requests that fail together cut the limit once" {
  var limiter = Limiter<Traffic>.new(Bounds { min: 1, max: 100, initial: 100 })
  for permit in take_all(edit limiter, :bulk) { limiter.release(permit, :failed) }
  expect limiter.limit() == 90
}

test "a cut revokes nothing, and nobody is admitted until enough work finishes" {
  var limiter =
    Limiter<Traffic>.new(Bounds { min: 1, max: 30, initial: 30 }, [share(:checkout, 50)])
  permits = take_all(edit limiter, :bulk) + take_all(edit limiter, :checkout)
  limiter.release(permits[29], :failed)
  expect limiter.limit() == 27 and limiter.in_flight() == 29
  expect permits[..29].all(permit => limiter.is_held(permit))
  for permit in permits[26..29] {
    expect limiter.acquire(:checkout, start) fails :at_limit
    limiter.release(permit, :ignored)
  }

  expect limiter.acquire(:bulk, start) fails :reserved_for_others
  expect take_all(edit limiter, :checkout).size == 1
}

test "the largest limit can be shared and cut" {
  most = Int.max_value()
  var limiter =
    Limiter<Traffic>.new(Bounds { min: 1, max: most, initial: most }, [share(:bulk, 100)])
  expect limiter.reserved_for(:bulk) == most
  limiter.release(limiter.acquire(:bulk, start), :failed)
  expect limiter.limit() == 8_301_034_833_169_298_226
}

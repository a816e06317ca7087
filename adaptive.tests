type Traffic = checkout | browse | bulk

const start = MonotonicTime.distant_past()

test "permits are granted up to the limit, and a release makes room" {
  var limiter = Limiter<Traffic>.new(2)
  first = limiter.acquire(:browse, start)
  _ = limiter.acquire(:bulk, start)
  expect limiter.acquire(:checkout, start) fails :at_limit
  expect limiter.release(first)
  _ = limiter.acquire(:checkout, start)
  expect limiter.in_flight() == 2
}

test "a repeated release doesn't free the permit that took its place" {
  var limiter = Limiter<Traffic>.new(1)
  first = limiter.acquire(:browse, start)
  expect limiter.release(first)
  second = limiter.acquire(:browse, start)
  expect not limiter.release(first)
  expect limiter.is_held(second) and limiter.in_flight() == 1
}

test "a permit that another limiter granted at another time is ignored" {
  var ours = Limiter<Traffic>.new(1), theirs = Limiter<Traffic>.new(1)
  _ = ours.acquire(:browse, start)
  expect not ours.release(theirs.acquire(:browse, start + 1us))
  expect ours.in_flight() == 1
}

fn share(class: Traffic, percent: Int) -> Share<Traffic> { Share { class, percent } }

// Takes permits until the class is refused.
fn take_all(edit limiter: Limiter<Traffic>, class: Traffic) -> List<Permit> {
  var permits = List<Permit>()
  loop {
    permits.push(limiter.acquire(class, start) catch _ { return permits })
  }
}

test "a flood of one class leaves the others their reservations" {
  var limiter = Limiter<Traffic>.new(10, [share(:checkout, 30), share(:browse, 20)])
  expect take_all(edit limiter, :bulk).size == 5
  expect limiter.acquire(:bulk, start) fails :reserved_for_others
  expect take_all(edit limiter, :browse).size == 2
  expect take_all(edit limiter, :checkout).size == 3
  expect limiter.acquire(:checkout, start) fails :at_limit
}

test "a class can go beyond its share, into the permits that nobody reserved" {
  var limiter = Limiter<Traffic>.new(10, [share(:checkout, 30), share(:browse, 20)])
  expect take_all(edit limiter, :checkout).size == 8
}

test "a reserved permit that's released goes back to its class" {
  var limiter = Limiter<Traffic>.new(4, [share(:checkout, 50)])
  _ = take_all(edit limiter, :bulk)
  limiter.release(take_all(edit limiter, :checkout)[0])
  expect limiter.acquire(:bulk, start) fails :reserved_for_others
  expect take_all(edit limiter, :checkout).size == 1
}

test "shares are rounded down, and any class can have what's left over" {
  var limiter = Limiter<Traffic>.new(5, [share(:checkout, 90), share(:browse, 10)])
  expect Traffic.all.map(class => limiter.reserved_for(class)) == [4, 0, 0]
  expect take_all(edit limiter, :browse).size == 1
}

test "shares that can't be honored are refused" {
  expect Limiter<Traffic>.new(9, [share(:bulk, -1)]) fails :negative_share
  expect Limiter<Traffic>.new(9, [share(:bulk, 1), share(:bulk, 1)]) fails :repeated_class
  expect Limiter<Traffic>.new(9, [
    share(:bulk, 1),
    share(:browse, each(100, Int.max_value())),
  ]) fails :shares_over_100
}

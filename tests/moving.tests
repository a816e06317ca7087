// Moves permits between classes, one call at a time.

import adaptive { Bounds, Limiter, Outcome, Permit, Share }
import ./calls { Traffic, start, take_all }

// Exports are paced, and searches aren't listed.
fn gateway(reports: Int = 0) -> Limiter<Traffic> {
  shares: List<Share<Traffic>> = [
    Share { class: :checkout, percent: 30 },
    Share { class: :export, percent: 0, is_paced: true },
    Share { class: :report, percent: reports },
  ]

  Limiter.new(Bounds { min: 10, max: 100, initial: 100 }, shares)
}

fn finish(edit limiter: Limiter<Traffic>, permit: Permit, outcome: Outcome = :succeeded) {
  expect limiter.release(permit, start + 10ms, outcome)
}

test "a moved permit fills its new class's reservation, and makes room for its old class" {
  var limiter = gateway()
  searches = take_all(edit limiter, :search)
  expect searches.size == 70
  expect limiter.acquire(:search, start) fails :reserved_for_others
  expect limiter.move(searches[0], :checkout)
  expect limiter.in_flight() == 70
  expect take_all(edit limiter, :search).size == 1
  expect limiter.acquire(:search, start) fails :reserved_for_others
  expect take_all(edit limiter, :checkout).size == 29
  expect limiter.acquire(:checkout, start) fails :at_limit
}

test "a permit that leaves a paced class makes room there once, and not again at its release" {
  var limiter = gateway()
  exports = take_all(edit limiter, :export)
  expect exports.size == 10
  expect limiter.acquire(:export, start) fails :at_allowance
  expect limiter.move(exports[0], :report)
  expect take_all(edit limiter, :export).size == 1
  expect limiter.acquire(:export, start) fails :at_allowance
  finish(edit limiter, exports[0], :ignored)
  expect limiter.acquire(:export, start) fails :at_allowance
}

test "a move works at the limit and after a cut, and the request still shares that cut" {
  var limiter = gateway()
  searches = take_all(edit limiter, :search)
  checkouts = take_all(edit limiter, :checkout)
  expect searches.size == 70 and checkouts.size == 30
  expect limiter.move(searches[0], :report)
  expect limiter.move(searches[0], :export)
  expect limiter.in_flight() == 100 and limiter.limit() == 100
  finish(edit limiter, checkouts[0], :failed)
  expect limiter.in_flight() == 99 and limiter.limit() == 90
  expect limiter.move(searches[1], :report)
  finish(edit limiter, searches[0], :failed)
  expect limiter.limit() == 90
}

test "a copy releases a moved permit, which then can't be moved" {
  var limiter = gateway()
  permit = limiter.acquire(:search, start)
  kept = copy permit
  expect limiter.move(permit, :search)
  expect limiter.move(permit, :checkout)
  finish(edit limiter, kept)
  expect not limiter.release(permit, start + 10ms, :failed)
  expect not limiter.move(permit, :report)
  expect not limiter.move(permit, :checkout)
  expect limiter.in_flight() == 0 and limiter.limit() == 100
}

// Has `count` exports succeed. Before each, searches are moved in to top the exports up to five.
fn serve_moved_exports(edit limiter: Limiter<Traffic>, edit exports: List<Permit>, count: Int) {
  for _ in 0..count {
    while exports.size < 5 {
      permit = limiter.acquire(:search, start)
      expect limiter.move(permit, :export)
      exports.push(permit)
    }

    finish(edit limiter, exports.remove(0))
  }
}

test "a moved request's success counts for its new class" {
  var limiter = gateway(), exports = List<Permit>()
  serve_moved_exports(edit limiter, edit exports, 9)
  expect limiter.allowance_for(:export) == 10
  serve_moved_exports(edit limiter, edit exports, 1)
  expect limiter.allowance_for(:export) == 13
}

test "a moved request's success doesn't count for its old class" {
  var limiter = gateway(), exports = List<Permit>()
  for _ in 0..100 {
    exports.append(take_all(edit limiter, :export))
    oldest = exports.remove(0)
    expect limiter.move(oldest, :search)
    finish(edit limiter, oldest)
  }

  expect limiter.allowance_for(:export) == 10
}

test "a moved request's failure starts its new class's count again, and not its old one's" {
  (from, to, allowance) =
    each((Traffic.search, Traffic.export, 10), (Traffic.export, Traffic.search, 13))
  var limiter = gateway(), exports = List<Permit>()
  serve_moved_exports(edit limiter, edit exports, 9)
  doomed = limiter.acquire(from, start)
  expect limiter.move(doomed, to)
  finish(edit limiter, doomed, :failed)
  serve_moved_exports(edit limiter, edit exports, 1)
  expect limiter.limit() == 90 and limiter.allowance_for(:export) == allowance
}

// Runs 200 searches one at a time, which each succeed in `class` after `latency`. This returns the
// lowest limit that it sees.
fn serve_in_turn(
  edit limiter: Limiter<Traffic>,
  edit now: MonotonicTime,
  class: Traffic,
  latency: Duration,
) -> Int {
  var lowest = limiter.limit()
  for _ in 0..200 {
    permit = limiter.acquire(:search, now)
    expect limiter.move(permit, class)
    now += latency
    expect limiter.release(permit, now, :succeeded)
    lowest = min(lowest, limiter.limit())
  }

  lowest
}

test "a moved request's whole latency is judged with its new class's" {
  var limiter = gateway(), now = start
  expect serve_in_turn(edit limiter, edit now, :search, 10ms) == 100
  expect serve_in_turn(edit limiter, edit now, :report, 1s) == 100
  expect serve_in_turn(edit limiter, edit now, :report, 3s) == 10
}

test "the same reports cut the limit if they stay among the unlisted classes" {
  var limiter = gateway(), now = start
  expect serve_in_turn(edit limiter, edit now, :search, 10ms) == 100
  expect serve_in_turn(edit limiter, edit now, each(Traffic.search, Traffic.unlisted), 1s) == 10
}

test "a class that's moved to late is learned at the pace of its own load, and not of everyone's" {
  var limiter = gateway()
  finish(edit limiter, limiter.acquire(:search, start))
  _ = List.filled_by(60, _ => limiter.acquire(:search, start))

  // Two run together. The first 50 set the baseline, and a round has as many as are in flight.
  var running = List<Permit>(), count = 0
  while limiter.limit() == 100 {
    while running.size < 2 { running.push(limiter.acquire(:search, start)) }
    oldest = running.remove(0)
    expect limiter.move(oldest, :report)
    limiter.release(oldest, start + if count < 50 { 10ms } else { 1s }, :succeeded)
    count += 1
  }

  expect count == 50 + 62
}

test "a move can't take a paced class beyond its allowance" {
  var limiter = gateway()
  exports = take_all(edit limiter, :export)
  permit = limiter.acquire(each(Traffic.search, Traffic.checkout, Traffic.report), start)
  expect not limiter.move(permit, :export)
  expect limiter.is_held(permit) and limiter.in_flight() == 11
  expect limiter.move(exports[0], :export)
  finish(edit limiter, exports[0], :ignored)
  expect limiter.move(permit, :export)
  expect limiter.acquire(:export, start) fails :at_allowance
}

test "a move can't take a permit that its old class has reserved" {
  class = each(Traffic.search, Traffic.report, Traffic.export)
  var limiter = gateway()
  searches = take_all(edit limiter, :search)
  checkout = limiter.acquire(:checkout, start)
  expect not limiter.move(checkout, class)
  expect take_all(edit limiter, :checkout).size == 29
  expect not limiter.move(checkout, class)

  // A permit that nobody has reserved can take its place.
  finish(edit limiter, searches[0])
  expect limiter.move(checkout, class)
  expect limiter.acquire(:search, start) fails :reserved_for_others
  expect take_all(edit limiter, :checkout).size == 1
}

test "if the shares come to 100%, even a lone permit can move only to another reservation" {
  shares: List<Share<Traffic>> = [
    Share { class: :checkout, percent: 30 },
    Share { class: :search, percent: 70 },
    Share { class: :report, percent: 0 },
  ]

  var limiter = Limiter<Traffic>.new(Bounds { min: 10, max: 100, initial: 100 }, shares)
  permit = limiter.acquire(:search, start)
  expect not limiter.move(permit, :report)
  expect not limiter.move(permit, :unlisted)
  expect limiter.move(permit, :checkout)
}

test "a class can give up just what it holds beyond its share, however full the limiter is" {
  var limiter = gateway()
  searches = take_all(edit limiter, :search)
  checkouts = take_all(edit limiter, :checkout)
  finish(edit limiter, searches[0], :failed)
  expect limiter.reserved_for(:checkout) == 27
  for checkout in checkouts[..3] { expect limiter.move(checkout, :search) }
  expect not limiter.move(checkouts[3], :search)
}

test "a permit can move from one reservation to another, even if they don't all fit" {
  var limiter = gateway(reports: 2)
  searches = take_all(edit limiter, :search)
  checkouts = List.filled_by(20, _ => limiter.acquire(:checkout, start))
  finish(edit limiter, searches[0], :failed)
  expect limiter.reserved_for(:report) == 1
  expect limiter.move(checkouts[0], :report)
  expect not limiter.move(checkouts[1], :report)
}

// A limiter in front of a simulated service, which has a clock, a queue and workers. Each file that
// imports this adds its own callers, and says how long their work takes.

import adaptive { Bounds, Limiter, Outcome, Permit, Share }
import ./dice { Dice }

// A class is only a name, until a test lists it or gives it work of its own.
pub type Traffic = lookup | search | checkout | export | report | idle

// Requests are numbered from 0 as they're granted. `outcome` is how this one will be released.
pub data Request {
  permit: Permit,
  class: Traffic,
  number: Int,
  granted: MonotonicTime,
  outcome: Outcome = :succeeded,
}

// The order of requests that end at the same moment. No test is about that, but like the dice it's
// part of the run that a seed replays.
pub type Ties = oldest_first | heap_order

pub data Running { request: Request, ends: MonotonicTime, rank: Int, has_worker: Bool }

fn ends_first(a: Running, b: Running) -> Bool {
  if a.ends == b.ends { a.rank < b.rank } else { a.ends < b.ends }
}

// `ended` and `total_latency` leave out the requests that were ignored.
pub data Counts { asked: Int = 0, refused: Int = 0, ended: Int = 0, total_latency: Duration = 0s }

pub fn Counts.mean_latency(self) -> Duration { @total_latency / @ended }

// What has happened since `begin_report`.
pub data Report {
  lowest_limit: Int,
  cuts: Int = 0,  // How often the limit fell, for any reason.
  all: Counts = Counts {},
  checkouts: Counts = Counts {},
  longest_stop: Duration = 0s,  // The longest time in which no checkout was admitted.
  span: Duration = 0s,
  held: Duration = 0s,     // The time of every permit in use, added up.
  offered: Duration = 0s,  // The same for every permit within the limit.
  worked: Duration = 0s,   // The same for every busy worker.
}

// These are means over time.
pub fn Report.in_flight(self) -> F64 { @held.float_seconds() / @span.float_seconds() }

pub fn Report.mean_limit(self) -> F64 { @offered.float_seconds() / @span.float_seconds() }

pub fn Report.busy_workers(self) -> F64 { @worked.float_seconds() / @span.float_seconds() }

pub const start = MonotonicTime.distant_past()

// Enough workers that nothing queues.
pub const plenty = 1_000_000

pub data World {
  limiter: Limiter<Traffic>,
  dice: Dice,
  ties: Ties,
  report: Report,
  now: MonotonicTime = start,
  queue: Deque<Request> = Deque(),
  running: Heap<Running> = Heap(),
  workers: Int = plenty,
  working: Int = 0,  // This can exceed `workers` just after some are lost.
  asked: Int = 0,
  granted: Int = 0,
  exports: Int = 0,  // How many are in flight.
  last_checkout: MonotonicTime = start,
}

pub fn World.new(bounds: Bounds, shares: [Share<Traffic>], take dice: Dice, ties: Ties) -> World {
  limiter = Limiter<Traffic>.new(bounds, shares)
  World { report: Report { lowest_limit: limiter.limit() }, limiter, dice, ties }
}

pub fn World.begin_report(edit self) { @report = Report { lowest_limit: @limiter.limit() } }

// Asks for a permit. The caller has to queue, start or release the request.
pub fn World.ask(edit self, class: Traffic) -> Request? {
  @asked += 1
  @report.all.asked += 1
  if class is :checkout { @report.checkouts.asked += 1 }
  permit = @limiter.acquire(class, @now) catch _ {
    @report.all.refused += 1
    if class is :checkout { @report.checkouts.refused += 1 }
    return none
  }

  if class is :checkout { @last_checkout = @now }
  if class is :export { @exports += 1 }
  @granted += 1
  Request { permit, class, number: @granted - 1, granted: @now }
}

// Asks for a permit and queues the request. This returns whether it was admitted.
pub fn World.enqueue(edit self, class: Traffic) -> ignorable Bool {
  @queue.push_back(@ask(class) else return false)
  true
}

// Gives each free worker the next request in the queue.
pub fn World.fill_workers(edit self, workers: Int, work_for: fn(edit Dice, Traffic) -> Duration) {
  @workers = workers
  while @working < workers and @queue.pop_front() is some(request) {
    @start(request, work_for(edit @dice, request.class), has_worker: true)
    @working += 1
  }
}

// Starts a request at once, whatever is in the queue.
pub fn World.start(edit self, request: Request, work: Duration, has_worker: Bool = false) {
  rank = if @ties is :oldest_first { request.number } else { 0 }
  @running.push(Running { request, ends: @now + work, rank, has_worker }, ends_first)
}

// Whether a request will have ended by then.
pub fn World.has_end_by(self, time: MonotonicTime) -> Bool {
  @running.peek() is some(first) and first.ends <= time
}

// Moves the clock on. No request may end before then.
pub fn World.wait_until(edit self, time: MonotonicTime) {
  if time == @now { return }
  span = time - @now
  @report.span += span
  @report.held += span * @limiter.in_flight()
  @report.offered += span * @limiter.limit()
  @report.worked += span * min(@working, @workers)
  @now = time
}

// Waits for the next request to end, and returns it for the caller to release.
pub fn World.end_next(edit self) -> Request {
  done = @running.pop(ends_first) else panic("an idle limiter always admits something")
  @wait_until(done.ends)
  if done.has_worker { @working -= 1 }
  done.request
}

pub fn World.release(edit self, request: Request) {
  limit = @limiter.limit()
  @limiter.release(request.permit, @now, request.outcome)
  if @limiter.limit() < limit {
    @report.cuts += 1
    @report.lowest_limit = min(@report.lowest_limit, @limiter.limit())
  }

  if request.class is :export { @exports -= 1 }
  @report.longest_stop = max(@report.longest_stop, @now - @last_checkout)
  if request.outcome is :ignored { return }
  @report.all.note_end(@now - request.granted)
  if request.class is :checkout { @report.checkouts.note_end(@now - request.granted) }
}

fn Counts.note_end(edit self, latency: Duration) {
  @ended += 1
  @total_latency += latency
}

// Waits for the next request to end, and releases it.
pub fn World.finish_next(edit self) { @release(@end_next()) }

// Releases the next request if it ends by the deadline. If not, this waits until then and returns
// false.
pub fn World.finish_by(edit self, deadline: MonotonicTime) -> ignorable Bool {
  has_end = @has_end_by(deadline)
  if has_end { @finish_next() } else { @wait_until(deadline) }
  has_end
}

// Picks one number in so many, or none at all.
pub fn is_picked(number: Int, one_in: Int?) -> Bool {
  one_in is some(period) and number % period == 0
}

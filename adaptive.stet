// An adaptive concurrency limiter. Ask it for a permit before each request, and return the permit
// when the request ends.
//
// It never waits and never reads a clock, so the caller passes in the time.

pub module

// A panic in a limiter that tasks share would end the whole process.
must only panic explicitly

part allowances

import ./cohort { Cohort }
import ./estimate { Estimate }
import ./limit { Limit }
import ./pace { Pace }
import ./probe { LongRequests }
import ./sample { Sample }
import ./success { Success }

// The right to run one request. It can be copied, since only its first release counts.
//
// The number is unique within one limiter. The time is part of a permit's identity too, so that
// another limiter is unlikely to mistake it for one of its own.
pub type Permit { number: Int, granted_at: MonotonicTime }

Permit is Equal

// How a request ended.
// - `succeeded`: the service did the work.
// - `failed`: the service showed a sign of overload, such as a timeout or a 503.
// - `ignored`: the request says nothing about the service's load, as when its caller canceled it.
pub type Outcome = succeeded | failed | ignored

// The range that the limit stays in. It starts at `initial`, or else at `min`.
pub data Bounds { min: Int, max: Int, initial: Int? = none }

// Reserves a percentage of the limit for one class, rounded down to whole permits. A class that
// `is_paced` is also held to an allowance, which it has to earn with its own successes.
pub data Share<Class> { class: Class, percent: Int, is_paced: Bool = false }

// Why a limiter couldn't be made.
pub type SetupError = bad_bounds | negative_share | repeated_class | shares_over_100

SetupError is Shown {
  fn text(self) -> Text {
    match self {
      :bad_bounds => "the bounds must have 1 <= min <= initial <= max"
      :negative_share => "a share can't be negative"
      :repeated_class => "a class can have only one share"
      :shares_over_100 => "the shares add up to more than 100 percent"
    }
  }
}

// Why a request wasn't admitted.
pub type Refusal = at_limit | reserved_for_others | at_allowance

Refusal is Shown {
  fn text(self) -> Text {
    match self {
      :at_limit => "the concurrency limit has been reached"
      :reserved_for_others => "the remaining permits are reserved for other classes"
      :at_allowance => "the class is paced, and already holds its allowance"
    }
  }
}

type Percent = Int where 0 <= it <= 100

// What's kept for each class that has a share.
type Lane { percent: Percent, held: Size = 0, pace: Pace? = none, cohort: Cohort = Cohort.new() }

// Keep one in a variable, or make a port from it for tasks or cores to share. Class is your own
// type.
pub port type Limiter<Class: Key + Copy + Owned> {
  estimate: Estimate<Class?>,  // It knows each request by its `kind_of`.
  lanes: Map<Class, Lane>,
  paced_count: Size,                    // How many of the lanes are paced.
  holders: Map<Permit, Class> = Map(),  // The permits that are in flight.
  next_number: Int = 0,
  first_since_backoff: Int = 0,  // Permits numbered below this predate the last cut for a failure.
  was_full: Bool = false,        // A release has found every permit in use since the last success.
}
  claim every permit, _ in @holders { permit.number < @next_number }
  claim @first_since_backoff <= @next_number
  claim every class, lane in @lanes { lane.held == @holders.values().count(each => each == class) }
  claim @lanes.values().sum(lane => lane.percent) <= 100
  claim @paced_count == @lanes.values().count(lane => lane.pace is not none)
  claim every _, lane in @lanes { lane.covers_reservation(@limit()) }
  claim 1 <= @min_limit() <= @limit() <= @max_limit()
  claim every pub method {
    @min_limit() == old @min_limit()
      and @max_limit() == old @max_limit()
      and @has_shares_of(old self)
  }
  // Only a change of the limit can leave a reservation without room.
  claim every pub method {
    if (old self).reservations_fit() and @limit() == old @limit() { @reservations_fit() }
  }

// Makes a limiter. A class that isn't listed has no reservation, but can use the permits that
// nobody has reserved.
pub fn Limiter.new(bounds: Bounds, shares: [Share<Class>] = []) -> Limiter<Class> fails SetupError {
  spec are_bounds_valid = 1 <= bounds.min <= (bounds.initial else bounds.min) <= bounds.max
  spec is_any_negative = any share in shares { share.percent < 0 }
  spec is_over_100 = total_percent(shares) > 100

  claim never panics

  // Settings are refused only for one of four faults, and the error names one that they have.
  claim succeeds
    == (are_bounds_valid and not (is_any_negative or repeats_a_class(shares) or is_over_100))

  claim (fails :bad_bounds) == not are_bounds_valid
  claim if fails :negative_share { is_any_negative }
  claim if fails :repeated_class { repeats_a_class(shares) }
  claim if fails :shares_over_100 { is_over_100 }

  claim if succeeds {
    result.min_limit() == bounds.min and result.max_limit() == bounds.max
  }

  claim if succeeds {
    result.limit() == (bounds.initial else bounds.min) and result.in_flight() == 0
  }

  claim if succeeds {
    every share in shares { result.percent_of(share.class) == share.percent }
  }

  claim if succeeds {
    every class: Class {
      result.percent_of(class) == 0 or any share in shares { share.class == class }
    }
  }

  // Just the classes that are marked have an allowance, and the initial limit only affects it
  // through the reservation.
  claim if succeeds {
    every share in shares {
      result.allowance_for(share.class)
        == if share.is_paced {
          some(max(bounds.min, result.reserved_for(share.class)))
        } else {
          none
        }
    }
  }

  claim if succeeds {
    every class: Class {
      result.allowance_for(class) is none or any share in shares { share.class == class }
    }
  }

  initial = bounds.initial else bounds.min
  if not 1 <= bounds.min <= initial <= bounds.max { fail :bad_bounds }

  var lanes = Map<Class, Lane>(), unreserved: Percent = 100
  for at, share in shares {
    invariant lanes.values().sum(lane => lane.percent) == 100 - unreserved
    invariant every done in shares[..at] { lanes.get(done.class)?.percent == done.percent }
    invariant every _, lane in lanes { lane.covers_reservation(initial) }
    invariant every done in shares[..at] {
      lanes.get(done.class)?.pace?.allowance
        == if done.is_paced { some(max(bounds.min, initial * done.percent / 100)) } else { none }
    }

    invariant total_percent(shares[..at]) == 100 - unreserved
    invariant every class, _ in lanes {
      any earlier in 0..at { shares[earlier].class == class }
    }

    if share.percent < 0 { fail :negative_share }
    if lanes.has(share.class) { fail :repeated_class }
    if share.percent > unreserved { fail :shares_over_100 }
    var lane = Lane { percent: share.percent }
    if share.is_paced {
      lane.pace = Pace.new(max(bounds.min, lane.reserved(initial)))
    }

    lanes[share.class] = lane
    unreserved -= share.percent
  }

  paced_count = lanes.count((_, lane) => lane.pace is not none)
  Limiter { estimate: Estimate.new(Limit.new(bounds.min, bounds.max, initial)), lanes, paced_count }
}

// Grants a permit for one request, or fails at once. Release every permit that you're granted.
pub fn Limiter.acquire(edit self, class: Class, now: MonotonicTime) -> Permit fails Refusal {
  spec before = old self
  spec has_room = before.in_flight() < before.limit()
  spec is_within_share = before.held_by(class) < before.reserved_for(class)
  spec has_permit =
    has_room and (is_within_share or before.in_flight() + before.owed() < before.limit())
  spec is_at_allowance = before.allowance_for(class) is some(most) and before.held_by(class) >= most

  claim never panics except [out_of_permit_numbers]

  // A class within its share only needs a free permit. Any other needs one that isn't reserved, and
  // if it's paced, to hold less than its allowance.
  claim succeeds == (has_permit and (is_within_share or not is_at_allowance))

  // A refusal blames the limit exactly when that's been reached, and the allowance only if nothing
  // else is in the way.
  claim (fails :at_limit) == not has_room
  claim (fails :reserved_for_others) == (has_room and not has_permit)
  claim (fails :at_allowance) == (has_permit and is_at_allowance)

  // Pacing never refuses a class that isn't paced, or one that's within its share.
  claim if fails :at_allowance { @is_paced(class) and not is_within_share }

  claim if succeeds { @is_held(result) and not before.is_held(result) }
  claim if succeeds { @in_flight() == before.in_flight() + 1 } else { identical(self, before) }

  claim if succeeds {
    @class_of(result) == some(class) and result.granted_at == now
  }

  claim if succeeds { @held_by(class) == before.held_by(class) + 1 }
  claim @limit() == before.limit()

  // No allowance moves, and no permit is granted beyond one.
  claim every each: Class { @allowance_for(each) == before.allowance_for(each) }
  claim if succeeds and @allowance_for(class) is some(most) { @held_by(class) <= most }

  // No other permit is granted, revoked or moved to another class.
  claim every other: Permit {
    (succeeds and other == result) or @class_of(other) == before.class_of(other)
  }

  claim every other: Class { other == class or @held_by(other) == before.held_by(other) }

  if @refusal(class) is some(reason) { fail reason }
  permit = Permit { number: @next_number, granted_at: now }
  @next_number = @next_number.checked_add(1) else out_of_permit_numbers()
  @holders[permit] = class
  if edit @lanes.get(class) is some(lane) { lane.held += 1 }
  permit
}

// This has a function of its own, so that `acquire` can claim that it never panics otherwise.
fn out_of_permit_numbers() -> never { panic("a limiter can't grant more than 2^63 - 1 permits") }

fn Limiter.refusal(self, class: Class) -> Refusal? {
  if @in_flight() >= @limit() { return :at_limit }
  lane = @lanes.get(class)
  if lane is some(own) and own.unused(@limit()) > 0 { return none }
  if not @has_unreserved_permit() { return :reserved_for_others }
  if lane is some(own) and own.is_at_allowance() { :at_allowance } else { none }
}

fn Lane.is_at_allowance(self) -> Bool { @pace is some(pace) and @held >= pace.allowance }

// Whether a permit would still be free if every class filled its reservation.
fn Limiter.has_unreserved_permit(self) -> Bool {
  claim result == (@in_flight() + @owed() < @limit())

  var free = @limit() - @in_flight()
  for at in 0..@lanes.size {
    invariant free == @limit() - @in_flight() - owed_to(@lanes.values()[..at], @limit())

    if free <= 0 { return false }
    free -= @lanes.value_at(at).unused(@limit())
  }

  free > 0
}

fn Lane.unused(self, limit: Int) -> Int {
  require limit >= 0
  claim result == max(limit * @percent / 100 - @held, 0)

  max(@reserved(limit) - @held, 0)
}

// Rounding down keeps the reservations within the limit. It's inline because `acquire` calls it for
// each class.
inline fn Lane.reserved(self, limit: Int) -> Int {
  require limit >= 0
  claim result == limit * @percent / 100

  limit.mul_div(@percent, 100, :floor) else never
}

// Moves a permit in flight to another class, and returns whether it's now in that class. It stays
// where it is if it would take a paced class beyond its allowance, or take away a permit that its
// old class has reserved. If the answer is no, nothing has changed.
pub fn Limiter.move(edit self, permit: Permit, class: Class) -> Bool {
  spec before = old self
  spec from = before.class_of(permit)
  spec is_moved = result and from != some(class)
  spec is_within_share = before.held_by(class) < before.reserved_for(class)
  spec is_at_allowance = before.allowance_for(class) is some(most) and before.held_by(class) >= most
  spec is_spare = from is some(each) and before.held_by(each) > before.reserved_for(each)
  spec has_unreserved_permit = before.in_flight() + before.owed() < before.limit()

  claim never panics
  claim result == (@class_of(permit) == some(class))

  // A class within its share takes any permit. Any other has to be below its allowance, and the old
  // class has to be able to do without the permit, or to replace it.
  claim result
    == (from == some(class)
      or (before.is_held(permit)
        and (is_within_share or (not is_at_allowance and (is_spare or has_unreserved_permit)))))

  claim is_moved or identical(self, before)
  claim identical(@estimate, before.estimate) and @in_flight() == before.in_flight()
  claim every each: Class { @allowance_for(each) == before.allowance_for(each) }

  // No other permit is granted, revoked or moved.
  claim every other: Permit {
    other == permit or @class_of(other) == before.class_of(other)
  }

  // The new class holds one more, the old one holds one fewer, and the others hold what they did.
  claim if is_moved {
    every each: Class {
      @held_by(each) - before.held_by(each)
        == if each == class { 1 } else if from == some(each) { -1 } else { 0 }
    }
  }

  // It takes no class beyond its allowance, and never makes the reservations harder to fit.
  claim if is_moved and @allowance_for(class) is some(most) { @held_by(class) <= most }
  claim @owed() <= before.owed() or @reservations_fit()

  old_class = @holders.get(permit) else return false
  if old_class == class { return true }
  if not @may_move(old_class, class) { return false }
  if edit @lanes.get(old_class) is some(lane) { lane.held -= 1 }

  // Leaving a reservation adds one to what's owed, and joining one takes one off.
  prove owed_to(@lanes.values(), before.limit()) == before.owed() + if is_spare { 0 } else { 1 }
  if edit @lanes.get(class) is some(lane) {
    lane.held += 1
    lane.cohort.note_move(permit.number)
  }

  @holders[permit] = class
  prove @owed()
    == before.owed() + (if is_spare { 0 } else { 1 }) - (if is_within_share { 1 } else { 0 })
  true
}

// A permit that leaves one reservation and fills no other leaves a gap, which only a free permit
// that nobody has reserved can cover.
fn Limiter.may_move(self, from: Class, to: Class) -> Bool {
  if @lanes.get(to) is some(lane) {
    if lane.unused(@limit()) > 0 { return true }
    if lane.is_at_allowance() { return false }
  }

  is_reserved = @lanes.get(from) is some(lane) and lane.held <= lane.reserved(@limit())
  not is_reserved or @has_unreserved_permit()
}

// Takes a permit back, and learns from its latency and outcome. If the permit isn't in flight, this
// changes nothing and returns false.
pub fn Limiter.release(
  edit self,
  permit: Permit,
  now: MonotonicTime,
  outcome: Outcome,
) -> ignorable Bool {
  claim never panics
  claim result == (old self).is_held(permit) and not @is_held(permit)
  claim if result { @in_flight() == old @in_flight() - 1 } else { identical(self, old self) }

  // No other permit is granted, revoked or moved to another class.
  claim every other: Permit {
    other == permit or @class_of(other) == (old self).class_of(other)
  }

  // The permit's class holds one fewer, and the others hold what they did.
  claim every class: Class {
    @held_by(class)
      == (old self).held_by(class) - if (old self).class_of(permit) == some(class) { 1 } else { 0 }
  }

  // A failure cuts the limit, unless its request was already running at the last such cut.
  claim if result and outcome is :failed and permit.number >= old @first_since_backoff {
    @limit() < old @limit() or @limit() == @min_limit()
  }

  // The limit rises only on a success, and never while most permits sit unused.
  claim if @limit() > old @limit() {
    outcome is :succeeded and old @limit() - old @in_flight() <= old @in_flight()
  }

  claim if outcome is :ignored { identical(@estimate, old @estimate) }

  // An allowance rises above its reservation only when a request of its own succeeds, with at least
  // half of it in use. It then stays within the room.
  claim every class: Class {
    if (old self).allowance_for(class) is some(before)
        and @allowance_for(class) is some(after)
        and after > max(before, @reserved_for(class)) {
      (old self).class_of(permit) == some(class)
        and outcome is :succeeded
        and 2 * (old self).held_by(class) >= before
        and after <= @room_for(class)
    }
  }

  // An allowance falls only with the limit, and then to its room. It always does so for a failure.
  claim every class: Class {
    if (old self).allowance_for(class) is some(before)
        and @allowance_for(class) is some(after)
        and (after < before or (outcome is :failed and @limit() < old @limit())) {
      @limit() < old @limit()
        and after == max(min(before, @room_for(class)), max(@reserved_for(class), 1))
    }
  }

  is_full = @in_flight() >= @limit()
  class = @holders.swap_remove(permit) else return false
  if is_full { @was_full = true }
  if edit @lanes.get(class) is some(lane) {
    lane.held -= 1
    lane.cohort.note_release(permit.number, @next_number, @holders.size, lane.held)
  }

  match outcome {
    // If the caller's times are out of order, the real latency is unknown.
    :succeeded => if now >= permit.granted_at {
      @learn_from_success(class, @success_of(class, permit, now))
      @was_full = false
    }
    :failed => @learn_from_failure(class, permit)
    :ignored => {}
  }

  true
}

// Describes a request that has succeeded, once its permit has been freed.
fn Limiter.success_of(self, class: Class, permit: Permit, now: MonotonicTime) -> Success<Class?> {
  lane = @lanes.get(class)
  Success {
    kind: kind_of(class, lane),
    latency: now - permit.granted_at,
    now,
    in_flight: @holders.size + 1,
    peers: lane?.peers() else @in_flight(),
    was_full: @was_full,
    is_last_of_share: lane is some(own) and own.held == 0 and own.reserved(@limit()) > 0,
  }
}

// A listed class has a lane, and is a kind of its own. The unlisted ones are one kind, none.
fn kind_of<Class: Key + Copy + Owned>(class: Class, lane: read Lane?) -> Class? {
  if lane is none { none } else { class }
}

// How many of the class's requests run together, counting those that are moved to it late.
fn Lane.peers(self) -> Size { @cohort.peers(@held) }

// Moves the limit, and then counts the success if its class is paced. This is inline because it's
// on the path of every success.
inline fn Limiter.learn_from_success(edit self, class: Class, success: Success<Class?>) {
  claim @min_limit() == old @min_limit() and @max_limit() == old @max_limit()
  claim if @limit() > old @limit() { 2 * success.in_flight >= old @limit() }
  claim if @limit() == old @limit() { @owed() == old @owed() }
  claim every each: Class { @lanes.has(each) == (old @lanes).has(each) }
  claim every each, lane in @lanes {
    lane.follows_success(
      (old @lanes)[each],
      @room_for(each),
      @limit(),
      has_fallen: @limit() < old @limit(),
      is_own: each == class,
    )
  }

  allowance: Int? = if @paced_count > 0 { @allowance_for(class) } else { none }
  is_cut = @move_limit(success)
  if allowance is none { return }

  // A success that lowered its own allowance ran under the old one, and says nothing for the new.
  if is_cut and @allowance_for(class) != allowance { return }
  @count_success(class)
}

// Moves the limit for a success, and the allowances with it. This returns whether latency cut it.
fn Limiter.move_limit(edit self, success: Success<Class?>) -> Bool {
  claim @min_limit() == old @min_limit() and @max_limit() == old @max_limit()
  claim if @limit() > old @limit() { 2 * success.in_flight >= old @limit() }
  claim if result { @limit() < old @limit() }
  claim if @limit() == old @limit() { @owed() == old @owed() }
  claim every each: Class { @lanes.has(each) == (old @lanes).has(each) }
  claim every each, lane in @lanes {
    lane.is_adjusted((old @lanes)[each], @room_for(each), @limit(), is_cut: result)
  }

  before = @limit()
  is_cut = @estimate.note_success(
    success,
    recent => find_long(@holders, @lanes, @next_number, recent, success.now),
  )

  // Until the allowances cover the new reservations, the Limiter's claims don't hold, and none of
  // its methods may be called. So this reads the field, and the helpers are given only fields.
  after = @estimate.limit.value
  if @paced_count > 0 and after != before {
    adjust_allowances(edit @lanes, after, @paced_count, is_cut)
  }

  is_cut
}

// This takes a step for each permit in flight, which the many successes before a probe pay for.
fn find_long<Class: Key + Copy + Owned>(
  holders: Map<Permit, Class>,
  lanes: Map<Class, Lane>,
  next_number: Int,
  recent: Sample<Class?>,
  now: MonotonicTime,
) -> LongRequests {
  var count: Size = 0, later_grants = 0.0
  for permit, class in holders {
    if recent.is_long(kind_of(class, lanes.get(class)), now - permit.granted_at) {
      count += 1
      later_grants += F64(next_number) - F64(permit.number)
    }
  }

  LongRequests { count, later_grants }
}

// Requests that were running together usually fail for one reason, so they share one cut.
fn Limiter.learn_from_failure(edit self, class: Class, permit: Permit) {
  claim @min_limit() == old @min_limit() and @max_limit() == old @max_limit()
  claim @limit() <= old @limit()
  claim if permit.number >= old @first_since_backoff {
    @limit() < old @limit() or @limit() == @min_limit()
  }

  claim if @limit() == old @limit() { @owed() == old @owed() }
  claim every each: Class { @lanes.has(each) == (old @lanes).has(each) }
  claim every each, lane in @lanes {
    lane.is_adjusted((old @lanes)[each], @room_for(each), @limit(), is_cut: @limit() < old @limit())
  }

  if edit @lanes.get(class) is some(lane) and edit lane.pace is some(pace) { pace.note_failure() }
  @estimate.note_failure()
  if permit.number < @first_since_backoff { return }
  before = @limit()
  @estimate.back_off()
  @first_since_backoff = @next_number

  // As in `move_limit`, no method may be called until the allowances have been adjusted.
  after = @estimate.limit.value
  if @paced_count > 0 and after < before {
    adjust_allowances(edit @lanes, after, @paced_count, is_cut: true)
  }
}

// How many permits may be in flight at once. Just after a cut, more than this may still be.
pub fn Limiter.limit(self) -> Int { @estimate.limit.value }

pub fn Limiter.min_limit(self) -> Int { @estimate.limit.min }

pub fn Limiter.max_limit(self) -> Int { @estimate.limit.max }

// How many permits have been granted and not yet released.
pub fn Limiter.in_flight(self) -> Int { @holders.size }

// Whether a permit was granted by this limiter and hasn't been released.
pub fn Limiter.is_held(self, permit: Permit) -> Bool {
  claim result == (@class_of(permit) is not none)

  @holders.has(permit)
}

// How many permits are reserved for a class at the current limit, whether or not it's using them.
pub fn Limiter.reserved_for(self, class: Class) -> Int {
  claim result == @limit() * @percent_of(class) / 100

  if @lanes.get(class) is some(lane) { lane.reserved(@limit()) } else { 0 }
}

// The most permits that a paced class may hold, or none for any other class. Just after a cut, it
// may still hold more.
pub fn Limiter.allowance_for(self, class: Class) -> Int? { @lanes.get(class)?.pace?.allowance }

// The claims are written in terms of these definitions, which are never compiled.

pub spec fn Limiter.percent_of(self, class: Class) -> Int { @lanes.get(class)?.percent else 0 }

pub spec fn Limiter.has_shares_of(self, other: Limiter<Class>) -> Bool {
  every class: Class {
    @percent_of(class) == other.percent_of(class) and @is_paced(class) == other.is_paced(class)
  }
}

pub spec fn Limiter.is_paced(self, class: Class) -> Bool { @allowance_for(class) is not none }

// The most that a paced class's allowance can grow to, and what a cut lowers it to.
pub spec fn Limiter.room_for(self, class: Class) -> Int {
  paced_count = @lanes.values().count(lane => lane.pace is not none)
  if @lanes.get(class) is some(lane) {
    room_in(@lanes.values(), lane, @limit(), paced_count)
  } else {
    0
  }
}

// Whether a permit is out of use for good, since its number won't be given out again.
pub spec fn Limiter.has_retired(self, permit: Permit) -> Bool {
  permit.number < @next_number and not @is_held(permit)
}

// The class that a permit counts toward, or none if it isn't in flight.
pub spec fn Limiter.class_of(self, permit: Permit) -> Class? { @holders.get(permit) }

// How many of the permits in flight count toward a class.
pub spec fn Limiter.held_by(self, class: Class) -> Int {
  @holders.values().count(each => each == class)
}

// How many more permits the classes would need to fill all of their reservations.
pub spec fn Limiter.owed(self) -> Int { owed_to(@lanes.values(), @limit()) }

// Whether enough permits are free for all of the classes to fill their reservations at once.
pub spec fn Limiter.reservations_fit(self) -> Bool { @in_flight() + @owed() <= @limit() }

// Rounding never reserves more permits than the limit has.
pub proof fn Limiter.reservations_fit_when_idle(self) {
  require @in_flight() == 0
  claim @reservations_fit()

  owed_is_within_shares(@lanes.values(), @limit())
}

proof fn owed_is_within_shares(lanes: [Lane], limit: Int) {
  require limit >= 0
  claim 100 * owed_to(lanes, limit) <= limit * lanes.sum(lane => lane.percent)

  if lanes.size > 0 { owed_is_within_shares(lanes[..lanes.size - 1], limit) }
}

// A negative share doesn't make room for the others.
spec fn total_percent<Class: Key + Copy + Owned>(shares: [Share<Class>]) -> Int {
  shares.sum(share => max(share.percent, 0))
}

spec fn repeats_a_class<Class: Key + Copy + Owned>(shares: [Share<Class>]) -> Bool {
  any later in 0..shares.size {
    any earlier in 0..later { shares[earlier].class == shares[later].class }
  }
}

spec fn owed_to(lanes: [Lane], limit: Int) -> Int {
  claim result >= 0

  lanes.sum(lane => max(limit * lane.percent / 100 - lane.held, 0))
}

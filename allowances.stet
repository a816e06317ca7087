// Fits the allowances of the paced classes to the limit, and to each other.

part of adaptive

// Counts a success toward its class's allowance, once its permit has been freed.
fn Limiter.count_success(edit self, class: Class) {
  claim totals_match(@lanes.values(), old @lanes.values(), @limit()) and @owed() == old @owed()
  claim every other: Class {
    other == class or @lanes.get(other) == (old @lanes).get(other)
  }

  claim @lanes.has(class) == (old @lanes).has(class)
  claim every each: Class { @room_for(each) == (old self).room_for(each) }
  claim if (old @lanes).get(class) is some(before) {
    @lanes[class].is_grown(before, (old self).room_for(class))
  }

  lane = @lanes.get(class) else return
  var pace = lane.pace else return
  if pace.count_success(held: lane.held + 1) {
    room = Pool.new(@lanes, @limit(), @paced_count).room_for(lane)
    prove room == @room_for(class)
    proof room_is_within_limit(@lanes.values(), lane, @limit(), @paced_count)
    pace.grow(Int(room))
  }

  @lanes[class].pace = pace
}

// Brings the allowances into line with a limit that has just moved.
fn adjust_allowances<Class: Key + Copy + Owned>(
  edit lanes: Map<Class, Lane>,
  limit: Int,
  paced_count: Size,
  is_cut: Bool,
) {
  spec before = old lanes

  require limit >= 0 and paced_count > 0
  claim totals_match(lanes.values(), before.values(), limit)
  claim every class: Class { lanes.has(class) == before.has(class) }
  claim every _, lane in lanes { lane.covers_reservation(limit) }
  claim every class, lane in lanes {
    lane.is_adjusted(
      before[class],
      room_in(lanes.values(), lane, limit, paced_count),
      limit,
      is_cut,
    )
  }

  pool = Pool.new(lanes, limit, paced_count)
  for at in 0..lanes.size {
    invariant lanes.keys() == before.keys()
    invariant totals_match(lanes.values(), before.values(), limit)
    invariant every later in at..lanes.size { lanes.value_at(later) == before.value_at(later) }
    invariant every done in 0..at { lanes.value_at(done).covers_reservation(limit) }
    invariant every done in 0..at {
      lanes.value_at(done).is_adjusted(
        before.value_at(done),
        room_in(before.values(), before.value_at(done), limit, paced_count),
        limit,
        is_cut,
      )
    }

    lanes.value_at(at).adjust(pool, is_cut)
  }
}

fn Lane.adjust(edit self, pool: Pool, is_cut: Bool) {
  claim @percent == old @percent and @held == old @held and (@pace is none) == (old @pace is none)
  claim @spec_borrowed(pool.limit) == (old self).spec_borrowed(pool.limit)

  (room, reserved) = (pool.room_for(self), @reserved(pool.limit))
  edit pace = @pace else return
  if is_cut { pace.cut(room) }
  pace.cover(reserved)
}

// The permits that nobody has reserved. The paced classes have `borrowed` some by holding more than
// their reservations, and after a cut that may be more than there are.
type Pool { limit: Int, unreserved: Total, even_part: Total, borrowed: Total } where limit >= 0

// A sum over the classes, which is wide enough that it can't overflow.
type Total = i128 where -(1 << 120) <= it <= 1 << 120

fn Pool.new<Class: Key + Copy + Owned>(
  lanes: Map<Class, Lane>,
  limit: Int,
  paced_count: Size,
) -> Pool {
  require limit >= 0 and paced_count > 0
  claim result.limit == limit and result.unreserved == limit - reserved_by(lanes.values(), limit)
  claim result.even_part == result.unreserved / paced_count
  claim result.borrowed == borrowed_by(lanes.values(), limit)

  var unreserved: i128 = limit, borrowed: i128 = 0
  for at in 0..lanes.size {
    // Each total is that of the lanes so far.
    invariant unreserved == limit - reserved_by(lanes.values()[..at], limit)
      and borrowed == borrowed_by(lanes.values()[..at], limit)

    // No lane adds more than 64 bits' worth, so neither can overflow.
    invariant limit - at * (1 << 63) <= unreserved <= limit and 0 <= borrowed <= at * (1 << 56)

    lane = lanes.value_at(at)
    unreserved -= lane.reserved(limit)
    borrowed += lane.borrowed(limit)
  }

  Pool { limit, unreserved, even_part: unreserved / paced_count, borrowed }
}

// A paced class has room for its reservation, and for what the other paced classes leave of the
// pool, or an even part of it if that's more.
fn Pool.room_for(self, lane: Lane) -> i128 {
  left = @unreserved - (@borrowed - lane.borrowed(@limit))
  lane.reserved(@limit) + max(left, @even_part)
}

// How many permits a paced class holds beyond its reservation.
fn Lane.borrowed(self, limit: Int) -> Int {
  require limit >= 0

  if @pace is none { 0 } else { max(@held - @reserved(limit), 0) }
}

// The rest is only for claims.

spec fn room_in(lanes: [Lane], lane: Lane, limit: Int, paced_count: Int) -> Int {
  unreserved = limit - reserved_by(lanes, limit)
  borrowed_by_others = borrowed_by(lanes, limit) - lane.spec_borrowed(limit)
  limit * lane.percent / 100
    + max(unreserved - borrowed_by_others, unreserved / max(paced_count, 1))
}

// Whether a lane's allowance is what a cut, if there was one, and its reservation make it.
spec fn Lane.is_adjusted(self, before: Lane, room: Int, limit: Int, is_cut: Bool) -> Bool {
  if @percent != before.percent or @held != before.held { return false }
  allowance = before.pace?.allowance else return @pace is none
  after = @pace?.allowance else return false
  lowered = if is_cut { min(allowance, max(room, 1)) } else { allowance }
  after == max(lowered, limit * @percent / 100)
}

proof fn room_is_within_limit(lanes: [Lane], lane: Lane, limit: Int, paced_count: Int) {
  require limit >= 0 and lanes.has(lane) and lanes.sum(each => each.percent) <= 100
  claim 0 <= room_in(lanes, lane, limit, paced_count) <= limit
}

// Whether a lane is as it was, or has earned a rise with the permit that it has just freed.
spec fn Lane.is_grown(self, before: Lane, room: Int) -> Bool {
  if @percent != before.percent or @held != before.held { return false }
  allowance = before.pace?.allowance else return @pace is none
  @pace is some(pace)
    and (pace.allowance == allowance
      or (allowance < pace.allowance <= room and 2 * (@held + 1) >= allowance))
}

// Whether a lane's allowance moved only as a success allows, once that has moved the limit.
spec fn Lane.follows_success(
  self,
  before: Lane,
  room: Int,
  limit: Int,
  has_fallen: Bool,
  is_own: Bool,
) -> Bool {
  if @percent != before.percent or @held != before.held { return false }
  allowance = before.pace?.allowance else return @pace is none
  after = @pace?.allowance else return false
  if after < allowance {
    return has_fallen and after == max(max(room, 1), limit * @percent / 100)
  }

  after <= max(allowance, limit * @percent / 100)
    or (is_own and after <= room and 2 * (@held + 1) >= allowance)
}

// Whether two lists of lanes agree on all that the room and the shares depend on.
spec fn totals_match(a: [Lane], b: [Lane], limit: Int) -> Bool {
  a.sum(lane => lane.percent) == b.sum(lane => lane.percent)
    and a.count(lane => lane.pace is not none) == b.count(lane => lane.pace is not none)
    and reserved_by(a, limit) == reserved_by(b, limit)
    and borrowed_by(a, limit) == borrowed_by(b, limit)
}

spec fn Lane.covers_reservation(self, limit: Int) -> Bool {
  if @pace is some(pace) { pace.allowance >= limit * @percent / 100 } else { true }
}

spec fn reserved_by(lanes: [Lane], limit: Int) -> Int {
  lanes.sum(lane => limit * lane.percent / 100)
}

spec fn borrowed_by(lanes: [Lane], limit: Int) -> Int {
  lanes.sum(lane => lane.spec_borrowed(limit))
}

// What `borrowed` has to return. It's written out again, so that a slip there can't change this.
spec fn Lane.spec_borrowed(self, limit: Int) -> Int {
  if @pace is none { 0 } else { max(@held - limit * @percent / 100, 0) }
}

// Slow work has to earn its permits at its own speed. Otherwise it takes those that quick work has
// earned, and still holds them long after the next cut.

must only panic explicitly

// The most permits that one paced class may hold, and its successes toward the next rise.
pub type Pace { pub readonly allowance: Int, successes: Int = 0 } where 0 <= successes < allowance

pub fn Pace.new(allowance: Int) -> Pace {
  require allowance >= 1

  Pace { allowance }
}

// Keeps the allowance at least as large as the class's reservation.
pub fn Pace.cover(edit self, reserved: Int) { @allowance = max(@allowance, reserved) }

// Lowers the allowance if it's above the room, though never below 1.
pub fn Pace.cut(edit self, room: i128) {
  most = max(room, 1)
  if @allowance > most { self = Pace.new(Int(most)) }
}

// Counts a success, and returns whether that earns a rise. `held` includes that request.
pub fn Pace.count_success(edit self, held: Size) -> Bool {
  // A class that holds far fewer, or more, shows nothing about whether this allowance is safe.
  if not held <= @allowance <= 2 * held { return false }
  @successes = if @successes + 1 < @allowance { @successes + 1 } else { 0 }
  @successes == 0
}

pub fn Pace.note_failure(edit self) { @successes = 0 }

pub fn Pace.grow(edit self, room: Int) {
  if @allowance < room { @allowance += min(@allowance.isqrt(), room - @allowance) }
}

// Slow work has to earn its permits at its own speed. Otherwise it takes those that quick work has
// earned, and still holds them long after the next cut.

must only panic explicitly

// The most permits that one paced class may hold.
pub type Pace { pub readonly allowance: Int } where allowance >= 1

pub fn Pace.new(allowance: Int) -> Pace {
  require allowance >= 1

  Pace { allowance }
}

// Keeps the allowance at least as large as the class's reservation.
pub fn Pace.cover(edit self, reserved: Int) { @allowance = max(@allowance, reserved) }

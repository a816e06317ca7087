// A baseline has to span a few whole batches, since a batch finishes from quickest to slowest. What
// a class holds usually shows how large its batches are, but not if their requests are moved to it
// one by one as they end. So those are counted too.

must only panic explicitly

// The requests that were in flight at one of a class's releases.
pub type Cohort {
  next_number: Int = 0,  // Their permits are numbered below this.
  size: Size = 0,
  held: Size = 0,        // How many of them were in the class then.
  latecomers: Size = 0,  // How many have been moved to it since.
  successors: Size = 0,  // How many newer permits it has released.
}

pub fn Cohort.new() -> Cohort { Cohort {} }

// Counts a permit that's been moved to the class. One that leaves and comes back is counted again,
// so no count is taken beyond the cohort's size.
pub fn Cohort.note_move(edit self, number: Int) {
  if number < @next_number and @latecomers < @size { @latecomers += 1 }
}

// Starts a new cohort once newer permits outnumber the latecomers. Starting at the first would let
// a trickle of other requests hide a batch.
pub fn Cohort.note_release(edit self, number: Int, next_number: Int, in_flight: Size, held: Size) {
  if number < @next_number { return }
  if @successors < @latecomers {
    @successors += 1
  } else {
    self = Cohort { next_number, size: in_flight, held }
  }
}

// How many of the class's requests run together, given how many it holds now.
pub fn Cohort.peers(self, held: Size) -> Size {
  if @latecomers == 0 { held } else { max(held, min(@held + @latecomers, @size)) }
}

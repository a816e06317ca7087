// Compares recent latency with a long-run baseline. A slowdown is a latency divided by its
// baseline, so 1 is normal for quick and slow requests alike.

must only panic explicitly

// How many requests a baseline is first measured over.
const warm_up_size = 50

// About how many requests the long-run average remembers.
const memory_size = 256

// The fewest requests that a round is judged on.
const min_round_size = 30

// The usual latency of one kind of request, in microseconds.
//
// After its warm-up, it follows the long-run average down but never up. If it rose with the
// average, it would come to accept the queue that the limiter is there to prevent.
pub type Baseline { samples: Size = 0, average: F64 = 0.0, usual: F64 = 0.0 }

pub fn Baseline.new() -> Baseline { Baseline {} }

// Learns from a latency and returns its slowdown, or none during the warm-up.
pub fn Baseline.observe(edit self, latency: Duration) -> F64? {
  // A request that's too quick for the clock counts as one tick, so that no baseline is 0.
  micros = F64(max(latency, 1us).micros())
  if @samples < memory_size { @samples += 1 }
  @average += (micros - @average) / F64(@samples)
  if @samples <= warm_up_size {
    @usual = @average
    return none
  }

  if @average < @usual { @usual = @average }
  micros / @usual
}

// What a round of requests showed. `error` is the standard error of the mean `slowdown`, and
// `load` is the mean number of requests in flight.
pub data Reading { slowdown: F64, error: F64, load: F64 }

// The successes since the last reading. A round has as many as were in flight at once, so that it
// lasts about as long as one request.
pub type Round {
  size: Int = 0,
  peak_load: Int = 0,
  load_sum: F64 = 0.0,
  slowdown_sum: F64 = 0.0,
  square_sum: F64 = 0.0,
}

pub fn Round.new() -> Round { Round {} }

// Adds a success. If that completes the round, this returns its reading and starts another.
pub fn Round.add(edit self, slowdown: F64, in_flight: Int) -> Reading? {
  @size += 1
  @peak_load = max(@peak_load, in_flight)
  @load_sum += F64(in_flight)
  @slowdown_sum += slowdown
  @square_sum += slowdown * slowdown
  if @size < max(min_round_size, @peak_load) { return none }
  replace(edit self, Round.new()).reading()
}

fn Round.reading(self) -> Reading {
  size = F64(@size)
  slowdown = @slowdown_sum / size

  // Rounding can leave the variance of equal numbers just below 0.
  variance = max(@square_sum / size - slowdown * slowdown, 0.0)
  Reading { slowdown, error: (variance / (size - 1.0)).sqrt(), load: @load_sum / size }
}

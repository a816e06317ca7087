// Random numbers for the simulations. Many seeds replay an old failure or a worst run, and do so
// only while their file keeps its generator, and draws the same things in the same order.

import random

// `lehmer` is the generator that the owner's cases were written with. It holds its last draw.
pub type Dice = standard(random.Rng) | lehmer(Int)

const lehmer_modulus = 2147483647

pub type LehmerSeed = Int where 1 <= it < lehmer_modulus

pub fn Dice.new(seed: Int) -> Dice { :standard(random.new(seed)) }

fn draw_lehmer(edit last: Int) -> Int {
  last = last * 48271 % lehmer_modulus
  last
}

pub fn Dice.below(edit self, count: Int) -> Int {
  match edit self {
    :standard(rng) => rng.below(count)
    :lehmer(last) => draw_lehmer(edit last) % count
  }
}

// A number above 0, and at most 1.
pub fn Dice.fraction(edit self) -> F64 {
  match edit self {
    :standard(rng) => 1.0 - rng.float()
    :lehmer(last) => F64(draw_lehmer(edit last)) / F64(lehmer_modulus)
  }
}

pub fn Dice.is_one_in(edit self, count: Int) -> Bool { @below(count) == 0 }

// A time that's within 20% of its mean.
pub fn Dice.steady(edit self, mean: Duration) -> Duration { mean * (8000 + @below(4001)) / 10_000 }

pub fn Dice.exponential(edit self, mean: Duration) -> Duration { scaled(mean, -@fraction().ln()) }

pub fn scaled(time: Duration, factor: F64) -> Duration {
  Duration.from_float_seconds(time.float_seconds() * factor) else panic("the time is finite")
}

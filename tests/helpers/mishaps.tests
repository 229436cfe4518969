// What generated tests do to a recording.

import random

// A position among a run's steps, which wraps around at the last.
pub type Position = Int where 0 <= it < 8
pub type Slip = drop(Position) | repeat(Position, Position) | swap(Position, Position)

pub fn Slip.apply<Step: Owned + Copy>(self, edit steps: List<Step>) {
  match self {
    :drop(at) => _ = steps.remove(at % steps.size)
    :repeat(from, to) => steps.insert(to % steps.size, steps[from % steps.size])
    :swap(first, second) => steps.swap(first % steps.size, second % steps.size)
  }
}

// What bytes are overwritten with.
pub type Filling = zeros | ones | noise

// Noise is drawn from `lowest` to `highest`.
pub fn Filling.byte(self, edit rng: random.Rng, lowest: u8 = 0, highest: u8 = 255) -> u8 {
  match self {
    :zeros => 0
    :ones => 255
    :noise => u8(rng.between(lowest, highest))
  }
}

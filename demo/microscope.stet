// A simulated detector, which stands in for a real one in the demo and the benchmark.

import random

pub type Microscope { pub readonly side: Int, rng: random.Rng, faulty_pixels: List<Int> }

pub fn Microscope.new(side: Int, faulty_count: Size) -> Microscope {
  var rng = random.new(2027)
  faulty_pixels = List.filled_by(faulty_count, _ => rng.below(side * side))
  Microscope { side, rng, faulty_pixels }
}

// Half of the electrons land in a bright patch at the center, and the rest land anywhere. About a
// third of them also fire a neighboring pixel or two.
pub fn Microscope.expose(edit self, electron_count: Size) -> List<u16> {
  var counts = List.filled(@side * @side, u16(0))
  for _ in 0..electron_count {
    (margin, span) = if @rng.chance(0.5) { (@side * 3 / 8, @side / 4) } else { (0, @side - 1) }
    pixel = (margin + @rng.below(span)) * @side + margin + @rng.below(span)
    counts[pixel] += 1
    if @rng.chance(0.2) { counts[pixel + 1] += 1 }
    if @rng.chance(0.2) { counts[pixel + @side] += 1 }
  }

  // Some faulty pixels are stuck, and the others are noisy.
  for number, pixel in @faulty_pixels {
    counts[pixel] = if number % 2 == 0 { 0xffff } else { u16(@rng.between(200, 215)) }
  }

  counts
}

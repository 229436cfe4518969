import random

fn trained(width: Side, height: Side, exposures: [List<u16>], hot_percent: Percent = 50) -> Model {
  var trainer = Trainer.new(width, height)
  for exposure in exposures { trainer.add(exposure) }
  trainer.model(hot_percent)
}

// Something that lands on a detector. A position wraps around at the last pixel.
type Mark = pixel(u16, u16) | patch(u16, u8) | noise(u8, u8)

fn exposure_with(width: Side, height: Side, marks: [Mark]) -> List<u16> {
  var exposure = List.filled(width * height, u16(0)), rng = random.new(marks.size)
  for mark in marks {
    match mark {
      :pixel(at, count) => exposure[Int(at) % exposure.size] = count
      :patch(at, cells) => {
        for cell in 0..8 {
          exposure[(Int(at) + cell / 3 * width + cell % 3) % exposure.size] = (cells >> cell) & 1
        }
      }
      :noise(density, count_bits) => {
        for edit count in exposure {
          if rng.below(255) < density { count = u16(rng.below(2 << (count_bits % 16))) }
        }
      }
    }
  }

  exposure
}

type SmallSide = Int where 1 <= it <= 70

test "any exposure comes back from any model" (
  width: SmallSide,
  height: SmallSide,
  samples: [List<Mark>; 3],
  marks: List<Mark>,
  hot_percent: Percent,
) {
  model =
    trained(width, height, samples.map(each => exposure_with(width, height, each)), hot_percent)
  exposure = exposure_with(width, height, marks)
  expect model.decode(model.encode(exposure)) == exposure
}

test "a pixel is hot by how often it fired, and not by how brightly" {
  samples: List<List<u16>> = [[1, 0xffff, 1, 0], [1, 0, 1, 0], [1, 0, 0, 0], [1, 0, 0, 0]]
  expect trained(2, 2, samples).hot_pixels() == [(0, 0), (0, 1)]
  expect trained(2, 2, samples, 51).hot_pixels() == [(0, 0)]
  expect trained(2, 2, samples, 25).hot_pixels() == [(0, 0), (1, 0), (0, 1)]
}

test "hot pixels are those that a plain count finds" (samples: [List<Mark>; 5], percent: Percent) {
  exposures = samples.map(marks => exposure_with(5, 3, marks))
  var expected = List<(Int, Int)>()
  for pixel in 0..15 {
    fired = exposures.count(exposure => exposure[pixel] != 0)
    if fired * 20 >= percent { expected.push((pixel % 5, pixel / 5)) }
  }

  expect trained(5, 3, exposures, percent).hot_pixels() == expected
}

test "a stuck pixel costs one bit" {
  blank = List.filled(64 * 64, u16(0))
  stuck = List.filled_by(64 * 64, pixel => if pixel % 512 == 7 { u16(0xffff - pixel) } else { 0 })
  expect trained(64, 64, [stuck]).encode(stuck).size
    == trained(64, 64, [blank]).encode(blank).size + 1
}

test "an exposure of the wrong size is refused, and isn't learned from" {
  var trainer = Trainer.new(2, 2)
  expect trainer.add([1, 2, 3]) fails WrongSize { expected: 4, actual: 3 }
  expect trainer.model() fails NoExposures {}
  expect trained(2, 1, [[0, 0]]).encode([]) fails WrongSize { expected: 2, actual: 0 }
}

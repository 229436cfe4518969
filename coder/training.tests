import random
import tasks
import ./helpers

// The plain version, which keeps whole exposures and counts every pixel's firings at once.
fn plain_learn(
  grid: Grid,
  exposures: [List<u16>],
  percent: hot.Percent,
) -> (sparse.Scheme, hot.Stream) {
  firings = List.filled_by(grid.pixel_count(), pixel => {
    Size(exposures.count(exposure => exposure[pixel] > 0))
  })

  hot_pixels = hot.find(firings, exposures.size, percent)
  histories = Map.of(hot_pixels, pixel => (pixel, exposures.map(exposure => exposure[pixel])))
  var tally = sparse.Tally.new(grid)
  for exposure in exposures {
    var cold = copy exposure
    for pixel in hot_pixels { cold[pixel] = 0 }
    helpers.each_region(grid, cold, (number, region, edit found) => {
      tally.add(number, edit found, cold[Int(region.first)..], grid)
    })
  }

  (tally.learn(exposures.size), hot.Stream.learn(grid, histories, exposures.size))
}

test "what's learned is what the plain version learns" (seed: Int, percent: hot.Percent) {
  set_time_limit(120s)
  var rng = random.new(seed)
  grid = Grid { width: rng.between(1, 100), height: rng.between(1, 70) }
  density = rng.float().powi(3)
  counts: [u16; 8] = [1, 1, 1, 2, large_count - 1, large_count, large_count + 1, 0xffff]
  exposures = List.filled_by(rng.between(1, 7), _ => {
    List.filled_by(grid.pixel_count(), pixel => {
      fires = rng.chance(if pixel % 211 == 5 { 0.7 } else { density })
      if fires { counts[rng.below(counts.size)] } else { 0 }
    })
  })

  var samples = Samples.new(grid)
  for exposure in exposures { samples.add(exposure) }
  (scheme, hot_stream) = samples.learn(percent)
  (plain_scheme, plain_hot_stream) = plain_learn(grid, exposures, percent)
  expect scheme == plain_scheme and hot_stream == plain_hot_stream
}

test "a region that's full of large counts is kept whole" {
  var samples = Samples.new(Grid { width: 33, height: 32 })
  samples.add(List.filled_by(33 * 32, pixel => u16(0xffff - pixel)))
  (_, hot_stream) = samples.learn(100)
  expect hot_stream.pixels.map(pixel => 0xffff - Int(pixel.usual))
    == List.filled_by(33 * 32, n => n)
}

// Returns the number of hot pixels. It stops the test if learning takes more than this many bytes.
fn learn_within(memory: Size, samples: Samples, percent: hot.Percent) -> Size {
  tasks.isolated(limits: tasks.Limits { memory }, () => samples.learn(percent).1.pixels.size)
}

test "hot pixels that seldom fire take no memory for the exposures in which they don't" {
  set_time_limit(120s)
  grid = Grid { width: 100, height: 32 }
  var samples = Samples.new(grid)
  for number in 0..2000 {
    var exposure = List.filled(grid.pixel_count(), u16(0))
    for y in 0..grid.height { exposure[y * grid.width + number % 100] = 1 }
    samples.add(exposure)
  }

  // The hits take 128 KB, and the exposures 12.8 MB. At 1 percent, every pixel is hot.
  expect learn_within(2 << 20, samples, 50) == 0
  expect learn_within(2 << 20, samples, 1) == grid.pixel_count()
}

test "learning takes memory in proportion to what was kept, at any share" (seed: Int) {
  set_time_limit(120s)
  var rng = random.new(seed)
  grid = Grid { width: rng.between(40, 100), height: rng.between(30, 50) }

  // A pixel fires about once in this many exposures, and the share is on either side of that.
  period = rng.between(1, 100)
  percent = rng.between(1, min(200 / period, 100))
  (exposure_count, hit_count) = (6 * period, grid.pixel_count() / period)
  var samples = Samples.new(grid)
  for _ in 0..exposure_count {
    var exposure = List.filled(grid.pixel_count(), u16(0))
    for _ in 0..hit_count { exposure[rng.below(exposure.size)] += 1 }
    samples.add(exposure)
  }

  // Besides that, the codes take a fixed amount, and so does each hot pixel.
  kept = samples.kept.sum(sample => 2 * sample.words.size)
  hot_count = samples.learn(percent).1.pixels.size
  expect learn_within(4 * kept + 1_500_000 + 200 * hot_count, samples, percent) == hot_count
}

import random
import ./bits { Reader }
import ./canvas { Canvas }
import ./helpers
import ./lookups { Lookups }
import ./unpacking

fn no_hot_places(grid: Grid) -> hot.Places { hot.Stream.learn(grid, Map(), 1).places() }

fn learned_from(grid: Grid, exposures: [List<u16>]) -> Scheme {
  var tally = Tally.new(grid)
  for exposure in exposures {
    helpers.each_region(grid, exposure, (number, region, edit found) => {
      tally.add(number, edit found, exposure[Int(region.first)..], grid)
    })
  }

  tally.learn(exposures.size)
}

fn Scheme.encoded(self, exposure: [u16]) -> List<u8> {
  var writer = Writer.append_to([])
  @code(exposure, no_hot_places(@grid)).write(edit writer)
  writer.finish()
}

fn Scheme.decoded(self, bytes: [u8]) -> List<u16>? {
  var reader = Reader.new(bytes), exposure = List.filled(@grid.pixel_count(), u16(0))
  var buffer = Canvas.blank([], exposure.size)
  is_valid = unpacking.read(self, Lookups.of(self), edit reader, edit buffer, edit exposure)
  if is_valid and reader.is_finished() { exposure } else { none }
}

// The top 32 rows fire at one rate, and the rest at another.
fn two_rates(grid: Grid, top: F64, bottom: F64, edit rng: random.Rng) -> List<u16> {
  List.filled_by(grid.pixel_count(), pixel => {
    u16(rng.chance(if pixel / grid.width < 32 { top } else { bottom }))
  })
}

test "hits come back, whatever was learned" (seed: Int, trained: u8, actual: u8, width: u8) {
  grid = Grid { width: 1 + Int(width) / 3, height: 40 }
  var rng = random.new(seed)
  scheme = learned_from(grid, [two_rates(grid, F64(trained) / 255.0, 0.002, edit rng)])
  var exposure = two_rates(grid, F64(actual) / 255.0, 0.01, edit rng)
  for _ in 0..5 {
    exposure[rng.below(exposure.size)] = u16(rng.below(1 << rng.between(1, 16)))
  }

  expect scheme.decoded(scheme.encoded(exposure)) == exposure
}

test "each region learns its own rate, and the size is near the entropy" {
  grid = Grid { width: 128, height: 96 }
  var rng = random.new(1)
  scheme = learned_from(grid, List.filled_by(30, _ => two_rates(grid, 0.025, 0.0014, edit rng)))

  // The mean gaps are about 44 and 714.
  expect scheme.scales == [4, 4, 4, 4, 8, 8, 8, 8, 8, 8, 8, 8]

  // The entropy is 0.1687 bits for each pixel at the top, and 0.0153 below, or 102 bytes in all.
  var total = 0
  for _ in 0..50 {
    total += scheme.encoded(two_rates(grid, 0.025, 0.0014, edit rng)).size
  }

  expect total < 50 * 108
}

test "a common shape has a shorter code than a rare one, or one that wasn't seen" {
  grid = Grid { width: 16, height: 1 }
  pairs: List<u16> = [1, 1, 0, 1, 1, 0, 1, 1, 0, 1, 1, 0, 1, 1, 1, 0]
  code = learned_from(grid, [pairs]).codes.shapes
  expect (code.field(0b1).width, code.field(0b11).width, code.field(0b1000).width) == (1, 2, 13)
}

test "a cluster that sticks out of the grid is refused" {
  wide = learned_from(Grid { width: 4, height: 2 }, [])
  bytes = wide.encoded([0, 0, 1, 1, 0, 0, 1, 0])
  expect wide.decoded(bytes) is not none
  expect learned_from(Grid { width: 3, height: 2 }, []).decoded(bytes) is none
  expect learned_from(Grid { width: 4, height: 1 }, []).decoded(bytes) is none
}

test "a cluster's count over 65,535 is refused" {
  scheme = column_scheme(1, 10)
  bucket = each(59, 60, 63)
  var writer = Writer.with_room(200)
  writer.put(gaps.hops_field(scheme.codes.tokens, 0, false))
  writer.put(Field { value: 0, width: 10 })
  writer.put(scheme.codes.shapes.field(shapes.counts_flag))
  writer.put(scheme.codes.counts.field(bucket))
  writer.put(Field { value: 0, width: bucket / 4 - 1 })
  writer.put(gaps.hops_field(scheme.codes.tokens, 1, true))

  count = scheme.decoded(writer.finish()).map(exposure => exposure[0])
  if bucket == 59 { expect count == 57_344 } else { expect count is none }
}

// Returns a code in which every symbol but the first twelve takes as many bits as any can.
fn longest_code(symbol_width: prefix.SymbolWidth) -> Code {
  var lengths = List.filled((1 << symbol_width) + 1, u8(0))
  for symbol in 0..12 { lengths[symbol] = u8(symbol + 1) }
  lengths[1 << symbol_width] = 12
  Code.of_lengths(symbol_width, lengths) else panic("the code is complete")
}

test "the longest codes come back, after short gaps and long ones" {
  set_time_limit(120s)
  grid = Grid { width: 1024, height: 1024 }
  codes = Codes { tokens: longest_code(5), shapes: longest_code(11), counts: longest_code(6) }
  scheme = Scheme.new(grid, List.filled(grid.region_count(), each(u8(0), 13, 16)), codes)
  var exposure = List.filled(grid.pixel_count(), u16(0))
  for y in 0..32 {
    for x in 0..32 { exposure[y * 1024 + x] = 0xffff }
  }

  exposure[exposure.size - 2..].fill(0xffff)
  expect scheme.decoded(scheme.encoded(exposure)) == exposure
}

// The tests below go across each limit of the coder's tables and batches, one value at a time.

// Its codes have every length, so each table has some that just fit and some that just don't. It's
// one region wide, so a pixel's index is its slot.
fn column_scheme(height: Int, scale: Scale) -> Scheme {
  grid = Grid { width: region_side, height }
  codes = Codes { tokens: longest_code(5), shapes: longest_code(11), counts: longest_code(6) }
  Scheme.new(grid, List.filled(grid.region_count(), scale), codes)
}

test "every number of hops comes back, to just past those that are listed" {
  set_time_limit(120s)

  // With the longest token and shape, a scale of 5 just fills a field, and one of 6 overfills it.
  (scale, count) = (each(0, 5, 6), each(u16(1), 2))
  var exposure = List<u16>()
  for hops in 0..=listed_hops + 1 {
    exposure.grow_by(hops << scale, 0)
    exposure.push(count)
  }

  exposure.grow_to(exposure.size.round_up(region_side), 0)
  scheme = column_scheme(exposure.size / region_side, u8(scale))
  expect scheme.decoded(scheme.encoded(exposure)) == exposure
}

test "every shape comes back, with counts and without" {
  set_time_limit(120s)
  scheme = column_scheme(4 * shapes.counts_flag, 5)
  is_counted = each(false, true)
  var exposure = List.filled(scheme.grid.pixel_count(), u16(0))
  for shape in 0..shapes.counts_flag {
    shapes.each_pixel(shape, shape * 4 * region_side + 1, scheme.grid, (_, pixel) => {
      exposure[pixel] = if is_counted { u16(1 + (pixel + shape) % 3) } else { 1 }
    })
  }

  expect scheme.decoded(scheme.encoded(exposure)) == exposure
}

test "every count comes back, to just past those that are listed" {
  set_time_limit(120s)
  grid = Grid { width: region_side, height: 64 }
  exposure = List.filled_by(grid.pixel_count(), pixel => {
    if pixel % 2 == 0 and pixel / region_side % 2 == 0 {
      u16(pixel / 64 * 16 + pixel % region_side / 2)
    } else {
      0
    }
  })

  // A model that has seen just one count gives it the shortest code that there is.
  common = each(u16(2), listed_counts - 1, listed_counts, 255, 256)
  scheme = learned_from(grid, [exposure.map(count => if count > 0 { common } else { 0 })])
  expect scheme.decoded(scheme.encoded(exposure)) == exposure
}

test "a group may end just before a batch does, or with it, or just after" {
  set_time_limit(120s)
  grid = Grid { width: region_side, height: 7 * region_side }
  codes = learned_from(grid, []).codes

  // The last four regions are the larger group, and are read either first or second.
  (upper, lower) = each((u8(2), u8(3)), (3, 2))
  scheme = Scheme.new(grid, [upper, upper, upper, lower, lower, lower, lower], codes)
  var exposure = List.filled(grid.pixel_count(), u16(0))
  for cluster in 0..each(255, 256, 257, 512, 513) {
    pixel = cluster / 16 * 2 * region_side + cluster % 16 * 2
    count = u16(1 + cluster % 2 * cluster)
    (exposure[pixel], exposure[3 * region_area + pixel]) = (count, count)
  }

  expect scheme.decoded(scheme.encoded(exposure)) == exposure
}

test "a hit may be in a group's last slot, and not in the one after" {
  scale = each(u8(0), 1, 4, 10, 11)
  (short, long) = (column_scheme(region_side, scale), column_scheme(2 * region_side, scale))
  var exposure = List.filled(region_area, u16(0))
  exposure[region_area - 1] = 1
  expect short.decoded(short.encoded(exposure)) == exposure

  // The hits that follow keep the first one away from the packet's end, where no table is used.
  exposure.grow_by(region_area, 1)
  exposure[region_area - 1] = each(u16(0), 1)
  expect short.decoded(long.encoded(exposure)) is none
}

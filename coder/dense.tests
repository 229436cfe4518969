import random
import ./hits

fn encoded(grid: Grid, exposure: [u16]) -> List<u8> {
  var writer = Writer.append_to([])
  write(grid, exposure, plan(grid, exposure), edit writer)
  writer.finish()
}

fn decoded(grid: Grid, bytes: [u8]) -> List<u16>? {
  var reader = Reader.new(bytes), exposure = List.filled(grid.pixel_count(), u16(0))
  if read(grid, edit reader, edit exposure) and reader.is_finished() { exposure } else { none }
}

fn busy_area(grid: Grid, exposure: [u16]) -> Size {
  var area = 0
  hits.each_region(grid, exposure, (_, region, edit found) => {
    if found.busy_rows() != 0 { area += region.pixel_count() }
  })

  area
}

test "each kind of mode, worked by hand" {
  grid = Grid { width: 3, height: 1 }
  expect encoded(grid, [0, 0, 0]) == [0]
  expect encoded(grid, [0, 1, 0]) == [0b1_10_1_0001]
  expect encoded(grid, [0xffff, 0xffff, 0xffff]) == [0xff, 0xff, 0xff, 0xff, 0xff, 0xff, 0x0f]

  // The faulty pixel is twelve zeros and its count.
  expect encoded(grid, [0xabcd, 0, 0]) == [0b0001, 0, 0xcd, 0xab, 0b11]
}

test "counts of every width come back, in the planned size" {
  grid = Grid { width: each(1, 33, 64), height: each(1, 35) }
  var rng = random.new(1)
  for width in 0..=16 {
    var exposure = List.filled_by(grid.pixel_count(), _ => u16(rng.below(1 << width)))
    if width % 3 == 2 { exposure[rng.below(exposure.size)] = 0xffff }
    bytes = encoded(grid, exposure)
    expect decoded(grid, bytes) == exposure
    bit_count = plan(grid, exposure).bit_count
    expect bytes.size == bit_count.ceil_div(8)
    expect fewest_bits(grid, busy_area(grid, exposure)) <= bit_count
    expect bytes.size <= 2 * exposure.size + (grid.region_count() + 1) / 2
  }
}

test "any row of counts comes back" (first: u16, rest: List<u16>) {
  exposure = [first] + rest
  grid = Grid { width: exposure.size, height: 1 }
  expect decoded(grid, encoded(grid, exposure)) == exposure
}

test "a code for a count over 65,535 is refused" {
  // Mode 14 keeps 13 bits, so seven zeros stand for 57,344 and eight for 65,536.
  grid = Grid { width: 1, height: 1 }
  expect decoded(grid, [14, 0b1000, 0, 0]) == [57_344]
  expect decoded(grid, [14, 0b1_0000, 0, 0]) is none
}

import random
import ./helpers

fn encoded(grid: Grid, exposure: [u16]) -> List<u8> {
  var writer = Writer.append_to([])
  write(grid, exposure, plan(grid, exposure), edit writer)
  writer.finish()
}

fn decoded(grid: Grid, bytes: [u8]) -> List<u16>? {
  var reader = Reader.new(bytes), exposure = List.filled(grid.pixel_count(), u16(9))
  if read(grid, edit reader, edit exposure) and reader.is_finished() { exposure } else { none }
}

fn busy_area(grid: Grid, exposure: [u16]) -> Size {
  var area = 0
  helpers.each_region(grid, exposure, (_, region, edit found) => {
    if found.busy_rows() != 0 { area += region.pixel_count() }
  })

  area
}

test "each kind of mode, worked by hand" {
  grid = Grid { width: 3, height: 1 }
  expect encoded(grid, [0, 0, 0]) == [0]
  expect encoded(grid, [0, 1, 0]) == [0b1_10_1_0001]
  expect encoded(grid, [0xffff, 0xffff, 0xffff]) == [0xff, 0xff, 0xff, 0xff, 0xff, 0xff, 0x0f]

  // The faulty pixel is twelve zeros and its count.
  expect encoded(grid, [0xabcd, 0, 0]) == [0b0001, 0, 0xcd, 0xab, 0b11]
}

test "counts of every width come back, in the planned size" {
  grid = Grid { width: each(1, 33, 64), height: each(1, 35) }
  var rng = random.new(1)
  for width in 0..=16 {
    var exposure = List.filled_by(grid.pixel_count(), _ => u16(rng.below(1 << width)))
    if width % 3 == 2 { exposure[rng.below(exposure.size)] = 0xffff }
    bytes = encoded(grid, exposure)
    expect decoded(grid, bytes) == exposure
    bit_count = plan(grid, exposure).bit_count
    expect bytes.size == bit_count.ceil_div(8)
    expect fewest_bits(grid, busy_area(grid, exposure)) <= bit_count
    expect bytes.size <= 2 * exposure.size + (grid.region_count() + 1) / 2
  }
}

test "any row of counts comes back" (first: u16, rest: List<u16>) {
  exposure = [first] + rest
  grid = Grid { width: exposure.size, height: 1 }
  expect decoded(grid, encoded(grid, exposure)) == exposure
}

test "a code for a count over 65,535 is refused" {
  // Mode 14 keeps 13 bits, so seven zeros stand for 57,344 and eight for 65,536.
  grid = Grid { width: 1, height: 1 }
  expect decoded(grid, [14, 0b1000, 0, 0]) == [57_344]
  expect decoded(grid, [14, 0b1_0000, 0, 0]) is none
}

test "a count over 65,535 is refused in either half of a pair, and after the last pair" {
  (at, zeros) = (each(0..3), each(7, 8))
  var writer = Writer.with_room(100), counts = List.filled(3, u16(0))
  writer.put(Field { value: 14, width: mode_width })
  for pixel in 0..3 {
    run = if pixel == at { zeros } else { 0 }
    writer.put(Field { value: u64(1) << run, width: run + 14 })
  }

  counts[at] = 57_344
  found = decoded(Grid { width: 3, height: 1 }, writer.finish())
  if zeros == 7 { expect found == counts } else { expect found is none }
}

// The plain versions, which take one count at a time.
fn plain_encoded(grid: Grid, exposure: [u16]) -> List<u8> {
  var writer = Writer.with_room(20 * exposure.size + 4)
  for number in 0..grid.region_count() {
    counts = pixels_of(grid, number).map(pixel => exposure[pixel])
    var choices = List<(Int, List<Field>)>()
    if counts.all(count => count == 0) { choices.push((empty_mode, [])) }
    for kept in 0..=13 {
      choices.push((kept + 1, counts.map(count => rice_code(count, kept))))
    }

    choices.push((raw_mode, counts.map(count => Field { value: count, width: 16 })))
    (mode, fields) =
      choices.min_by(choice => choice.1.sum(field => Int(field.width))) else panic("there's one")
    writer.put(Field { value: u64(mode), width: 4 })
    for field in fields { writer.put(field) }
  }

  writer.finish()
}

fn plain_decoded(grid: Grid, bytes: [u8]) -> List<u16>? {
  var reader = Reader.new(bytes), exposure = List.filled(grid.pixel_count(), u16(0))
  for number in 0..grid.region_count() {
    mode = Int(reader.next(4))
    if mode == empty_mode { continue }
    for pixel in pixels_of(grid, number) {
      word = reader.peek()
      (count, width) = if mode == raw_mode {
        (word & 0xffff, 16)
      } else {
        read_rice_code(word, mode - 1)
      }

      exposure[pixel] = try u16.of(count)
      reader.skip(width)
    }
  }

  if reader.is_finished() { exposure } else { none }
}

fn pixels_of(grid: Grid, number: Size) -> List<Int> {
  region = grid.region(number)
  List.filled_by(region.pixel_count(), at => {
    Int(region.first) + at / Int(region.width) * grid.width + at % Int(region.width)
  })
}

test "crowded and forged regions code as the plain version's do" (seed: Int) {
  set_time_limit(120s)
  var rng = random.new(seed)
  grid = Grid { width: rng.between(1, 70), height: rng.between(1, 40) }
  (density, bright_share) = (rng.float(), rng.float().powi(4))

  // Counts near 12 are on both sides of the escape, and a few together overfill a field.
  exposure = List.filled_by(grid.pixel_count(), _ => {
    if rng.chance(0.002) { return 0xffff }
    u16(if rng.chance(bright_share) { rng.between(8, 13) } else { Int(rng.chance(density)) })
  })

  var bytes = encoded(grid, exposure)
  expect bytes == plain_encoded(grid, exposure) and decoded(grid, bytes) == exposure
  for _ in 0..5 {
    bytes.swap(rng.below(bytes.size), rng.below(bytes.size))
    expect decoded(grid, bytes) == plain_decoded(grid, bytes)
  }
}

test "a run of unary codes may just fill a field, or just overfill it" {
  grid = Grid { width: 32, height: 32 }
  var exposure = List.filled(region_area, u16(0))
  exposure[16..20].copy_from([11, 11, 11, each(6, 7, 8, 11, 12)])
  bytes = encoded(grid, exposure)
  expect bytes[0] & 15 == unary_mode
  expect bytes == plain_encoded(grid, exposure) and decoded(grid, bytes) == exposure
}

test "of two modes that tie, the lower is chosen" {
  // A count of 1 takes two bits in modes 1 and 2, and one of 16,384 takes 16 in modes 14 and 15.
  grid = Grid { width: 1, height: 1 }
  expect plan(grid, [1]).modes == [1] and plan(grid, [16_384]).modes == [14]
}

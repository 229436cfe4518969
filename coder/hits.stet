// Finds a region's hits, as a bitmap.

import masks
import ./grid { Grid, Region, RegionSide, Side, is_inside, is_numbered, region_area, region_side }

// Two spare rows, which are always empty, keep every cluster's window inside the bitmap.
const row_count = region_side + 2

// A word for each row of a region, whose lowest bit is the leftmost pixel. `fired` has the pixels
// whose count isn't 0, and `multiple` those whose count is over 1.
pub data RegionHits { fired: [u32; row_count], multiple: [u32; row_count] }

pub const no_hits = RegionHits { fired: [0; row_count], multiple: [0; row_count] }

// `place` is y * 32 + x.
pub spec fn RegionHits.has(self, place: Int) -> Bool {
  0 <= place < region_area and has_bit(@fired[place / region_side], place % region_side)
}

pub spec fn RegionHits.is_multiple(self, place: Int) -> Bool {
  0 <= place < region_area and has_bit(@multiple[place / region_side], place % region_side)
}

pub spec fn RegionHits.has_spare_rows(self) -> Bool {
  @fired[region_side] == 0 and @fired[region_side + 1] == 0
}

// Whether these are just the hits in a region's counts.
pub spec fn RegionHits.are_of(self, tile: [u16]) -> Bool {
  tile.size == region_area and @has_spare_rows() and every place in 0..region_area {
    @has(place) == (tile[place] > 0) and if @has(place) { @is_multiple(place) == (tile[place] > 1) }
  }
}

// Whether a row's first few bits are those of the counts from `start` on, and it has no others.
spec fn RegionHits.has_row(self, y: Int, pixels: [u16], start: Int, width: Int) -> Bool {
  0 <= y < region_side
    and 0 <= start
    and start + width <= pixels.size
    and every x in 0..region_side {
      has_bit(@fired[y], x) == (x < width and pixels[start + x] > 0)
        and has_bit(@multiple[y], x) == (x < width and pixels[start + x] > 1)
    }
}

// Goes through an exposure's regions in order.
//
// Going a region at a time lets memory keep delivering while the caller works on the hits. The scan
// stays one region ahead of the caller, so that neither has to wait for the other to finish.
pub data Scanner {
  ahead: Lookahead,
  both: [RegionHits; 2],
  next: Region,
  column: Size = 0,
  down: Size = 0,
}

// Whether the region with this number is the one that was scanned last.
pub spec fn Scanner.is_at(self, grid: Grid, exposure: [u16], number: Size) -> Bool {
  if number >= grid.region_count() { return true }
  @column < grid.regions_across()
    and @down * grid.regions_across() + @column == number
    and @next == grid.region(number)
    and @both[number % 2].are_of(grid.tile(@next, exposure))
}

pub inline fn Scanner.new(grid: Grid, exposure: [u16]) -> Scanner {
  require exposure.size == grid.pixel_count()
  claim result.is_at(grid, exposure, 0)

  var scanner = Scanner { ahead: Lookahead.of(grid), both: [no_hits; 2], next: grid.region(0) }
  scanner.both[0].scan(grid, scanner.next, exposure, scanner.ahead, 0)
  scanner
}

// Returns the region that has this number, whose hits are then `both[number % 2]`.
pub inline fn Scanner.advance(edit self, grid: Grid, exposure: [u16], number: Size) -> Region {
  proved require exposure.size == grid.pixel_count() and number < grid.region_count()
  proved require @is_at(grid, exposure, number)
  claim result == grid.region(number) and @both[number % 2].are_of(grid.tile(result, exposure))
  claim @is_at(grid, exposure, number + 1)

  region = @next
  if number + 1 < grid.region_count() {
    (@column, @down) = if @column + 1 < grid.regions_across() {
      (@column + 1, @down)
    } else {
      (0, @down + 1)
    }

    @next = grid.region_at(@column * region_side, @down * region_side)
    @both[(number + 1) % 2].scan(grid, @next, exposure, @ahead, @column)
  }

  region
}

// The 32 cache lines to prefetch while a region is scanned. Each is some way past the region's
// first pixel: its own offset, plus `start`, plus `gain` for each region to the left.
//
// The processor's own prefetcher follows one stream in each page, and is fastest with several
// streams. In a wide exposure, a band's rows are those streams. In a narrow one they share pages,
// so the next band is fetched whole instead, as a few long strands.
pub data Lookahead { offsets: [u32; region_side], start: u32, gain: u32 }

fn Lookahead.of(grid: Grid) -> Lookahead {
  var offsets = [u32(0); region_side]
  if grid.width >= 2048 {
    for y, edit offset in offsets { offset = u32(y * grid.width) }
    return Lookahead { offsets, start: 3 * region_side, gain: 0 }
  }

  band = region_side * grid.width
  for line, edit offset in offsets {
    offset = u32(line % strands * (band / strands) + line / strands * region_side)
  }

  Lookahead { offsets, start: u32(band), gain: region_area / strands - region_side }
}

const strands = 4

inline fn RegionHits.scan(
  edit self,
  grid: Grid,
  region: Region,
  exposure: [u16],
  ahead: Lookahead,
  column: Size,
) {
  proved require grid.holds(region) and exposure.size == grid.pixel_count()
  proved require column < grid.regions_across()
  claim never panics
  claim @are_of(grid.tile(region, exposure))

  proof is_inside(grid, region, Int(region.width) - 1, Int(region.height) - 1)
  pixels = exposure[Int(region.first)..]
  if (Int(region.height) - 1) * grid.width + region_side <= pixels.size {
    distance = Int(ahead.start) + column * Int(ahead.gain)
    @scan_rows(pixels, grid.width, region.height, distance, ahead.offsets)
  } else {
    @scan_by_pixel(grid, region, exposure)
  }

  if region.pixel_count() < region_area { @trim(region) }
  @fired[region_side..].fill(0)
}

// Its callers aren't `simd`, or it would be inlined there and lose its version for AVX-512.
simd fn RegionHits.scan_rows(
  edit self,
  pixels: [u16],
  stride: Side,
  height: RegionSide,
  distance: Size,
  offsets: [u32; region_side],
) {
  require (Int(height) - 1) * stride + region_side <= pixels.size
  claim every y in 0..Int(height) { @has_row(y, pixels, y * stride, region_side) }

  var start = 0
  for y in 0..Int(height) {
    // With the `require`, this shows that each row's loads are in range.
    invariant start == y * stride

    pixels.prefetch(distance + Int(offsets[y]))
    var counts = [u16(0); region_side]
    for x in 0..region_side { counts[x] = pixels[start + x] }
    @fired[y] = masks.bitmask_x32(x => counts[x] != 0)
    @multiple[y] = masks.bitmask_x32(x => counts[x] > 1)
    start += stride
  }
}

// Clears what's outside a region at the edge, since a narrow one's rows run on into the next.
fn RegionHits.trim(edit self, region: Region) {
  claim every place in 0..region_area {
    @has(place)
        == ((old self).has(place)
          and place % region_side < region.width
          and place / region_side < region.height)
      and if @has(place) { @is_multiple(place) == (old self).is_multiple(place) }
  }

  columns = u32.max_value() >> (region_side - Int(region.width))
  for y in 0..region_side {
    @fired[y] &= columns
    @multiple[y] &= columns
  }

  @fired[Int(region.height)..].fill(0)
  @multiple[Int(region.height)..].fill(0)
}

// This is for a region so near the exposure's end that its last row has no 32 counts to load.
fn RegionHits.scan_by_pixel(edit self, grid: Grid, region: Region, exposure: [u16]) {
  claim every y in 0..Int(region.height) {
    @has_row(y, exposure, Int(region.first) + y * grid.width, region.width)
  }

  for y in 0..Int(region.height) {
    start = Int(region.first) + y * grid.width
    counts = exposure[start..start + Int(region.width)]
    @fired[y] = masks.bitmask_x32(x => x < counts.size and counts[x] > 0)
    @multiple[y] = masks.bitmask_x32(x => x < counts.size and counts[x] > 1)
  }
}

pub inline fn RegionHits.add(edit self, place: Size, count: u16) {
  require place < region_area

  @fired[place / region_side] |= u32(1) << (place % region_side)
  @multiple[place / region_side] |= u32(count > 1) << (place % region_side)
}

// Takes a pixel out of `fired`, and returns whether it was there.
pub inline fn RegionHits.remove(edit self, place: Size) -> ignorable Bool {
  require place < region_area
  claim result == (old self).has(place) and @multiple == old @multiple
  claim @has_spare_rows() == (old self).has_spare_rows()
  claim every other in 0..region_area { @has(other) == ((old self).has(other) and other != place) }

  bit = @fired[place / region_side] & u32(1) << (place % region_side)
  @fired[place / region_side] ^= bit
  bit != 0
}

// Takes the first hit out of `fired`, and returns its x and y. `busy` has a bit for each row with a
// hit.
pub inline fn RegionHits.take_first(edit self, edit busy: u32) -> (Size, Size) {
  proved require busy != 0 and @are_busy(busy)
  spec taken = result.1 * region_side + result.0
  claim result.0 < region_side and (old self).has(taken) and @are_busy(busy)
  claim every place in 0..taken { not (old self).has(place) }
  claim every place in 0..region_area { @has(place) == ((old self).has(place) and place != taken) }

  y = busy.trailing_zeros()
  row = @fired[y]
  rest = u32(masks.clear_first_set_bit(row))
  @fired[y] = rest
  busy ^= u32(rest == 0) << y
  (row.trailing_zeros(), y)
}

pub spec fn RegionHits.are_busy(self, rows: u32) -> Bool {
  every y in 0..region_side { has_bit(rows, y) == (@fired[y] != 0) }
}

pub spec fn RegionHits.first_hit(self) -> Int {
  require @busy_rows() != 0
  claim @has(result)

  y = @busy_rows().trailing_zeros()
  prove has_bit(@busy_rows(), y)
  y * region_side + @fired[y].trailing_zeros()
}

// Returns a bit for each row that has a hit.
pub inline fn RegionHits.busy_rows(self) -> u32 {
  claim @are_busy(result)

  masks.bitmask_x32(y => @fired[y] != 0)
}

// Finds an exposure's hits, as a bitmap for each region.

import masks
import ./grid { Grid, region_side }

// A word for each row of a region, whose lowest bit is the leftmost pixel. `fired` has the pixels
// whose count isn't 0, and `multiple` those whose count is over 1.
pub data RegionHits { fired: [u32; region_side], multiple: [u32; region_side] }

// The processor's own prefetching stops at each page's end, so the scan asks for a page ahead.
const prefetch_distance = 2048

const no_hits = RegionHits { fired: [0; region_side], multiple: [0; region_side] }

// Reads the exposure once and in order, with no branch that depends on its counts.
pub simd fn scan(grid: Grid, exposure: [u16]) -> List<RegionHits> {
  require exposure.size == grid.pixel_count()

  var regions = List<RegionHits>()
  regions.reserve_exact(grid.region_count())
  whole_words = grid.width / region_side
  for y in 0..grid.height {
    line = y % region_side
    if line == 0 { regions.grow_by(grid.regions_across(), no_hits) }
    edit band = regions.last_items(grid.regions_across())
    row = exposure[y * grid.width..(y + 1) * grid.width]
    for word in 0..whole_words {
      exposure.prefetch(y * grid.width + word * region_side + prefetch_distance)
      counts = row[word * region_side..(word + 1) * region_side]

      // These are negated because vectors test for equality in fewer instructions.
      band[word].fired[line] = ~masks.bitmask_x32(x => counts[x] == 0)
      band[word].multiple[line] = ~masks.bitmask_x32(x => counts[x] >> 1 == 0)
    }

    for x, count in row[whole_words * region_side..] {
      band[whole_words].fired[line] |= u32(count > 0) << x
      band[whole_words].multiple[line] |= u32(count > 1) << x
    }
  }

  regions
}

// Returns a bit for each row that has a hit.
pub inline fn RegionHits.busy_rows(self) -> u32 { masks.bitmask_x32(y => @fired[y] != 0) }

test "each pixel has its own bit" {
  grid = Grid { width: each(1, 32, 70), height: each(1, 33) }
  counts: [u16; 7] = [0, 1, 2, 0, 256, 0x8000, 0xffff]
  exposure = List.filled_by(grid.pixel_count(), pixel => counts[(pixel + 1) % 7])
  var expected = List.filled(grid.region_count(), no_hits)
  for pixel, count in exposure {
    (x, y) = (pixel % grid.width, pixel / grid.width)
    edit region = expected[y / 32 * grid.regions_across() + x / 32]
    if count > 0 { region.fired[y % 32] |= u32(1) << (x % 32) }
    if count > 1 { region.multiple[y % 32] |= u32(1) << (x % 32) }
  }

  expect scan(grid, exposure) == expected
}

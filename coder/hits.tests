import ./helpers

test "each pixel has its own bit" {
  grid = Grid { width: each(1, 32, 70, 2050), height: each(1, 33, 64) }
  counts: [u16; 7] = [0, 1, 2, 0, 256, 0x8000, 0xffff]
  exposure = List.filled_by(grid.pixel_count(), pixel => counts[(pixel + 1) % 7])
  var expected = List.filled(grid.region_count(), no_hits)
  for pixel, count in exposure {
    (x, y) = (pixel % grid.width, pixel / grid.width)
    edit region = expected[y / 32 * grid.regions_across() + x / 32]
    if count > 0 { region.fired[y % 32] |= u32(1) << (x % 32) }
    if count > 1 { region.multiple[y % 32] |= u32(1) << (x % 32) }
  }

  var found = List<RegionHits>()
  helpers.each_region(grid, exposure, (_, _, edit hits) => found.push(hits))
  expect found == expected
}

import random
import ./helpers

const one_region = Grid { width: 32, height: 32 }

// Each character of the picture is a pixel's count, or a dot for none.
fn clusters_in(picture: [Str]) -> List<(Int, Int)> {
  exposure = picture.flat_map(row => row.bytes.map(c => u16(c.to_digit(10) else 0)))
  clusters_of(Grid { width: picture[0].size, height: picture.size }, exposure)
}

fn clusters_of(grid: Grid, exposure: [u16]) -> List<(Int, Int)> {
  var found = List<(Int, Int)>()
  helpers.each_region(grid, exposure, (_, _, edit region_hits) => {
    take_clusters(edit region_hits, (anchor, shape) => found.push((anchor, shape)))
  })

  found
}

test "hits that touch are one cluster, and others aren't" {
  expect clusters_in(["...", "..."]) == []
  expect clusters_in(["1.1", "...", "1.."]) == [(0, lone_hit), (2, lone_hit), (64, lone_hit)]
  expect clusters_in(["11", "11"]) == [(0, 0b1_1001)]
  expect clusters_in([".1", "1."]) == [(1, 0b100)]
  expect clusters_in(["1.1", ".1."]) == [(0, 0b1_0010)]
}

test "a long streak is cut into small shapes" {
  expect clusters_in(["1111"]) == [(0, 0b11), (3, lone_hit)]
  expect clusters_in(["1", "1", "1", "1"]) == [(0, 0b1000_1000), (96, lone_hit)]
}

test "only the cluster with a count over 1 has counts" {
  expect clusters_in(["1.12"]) == [(0, lone_hit), (2, counts_flag + 1)]
  expect clusters_in(["1.9"]) == [(0, lone_hit), (2, counts_flag)]
}

test "every hit is in exactly one cluster" (seed: Int, density: u8) {
  var rng = random.new(seed)
  exposure = List.filled_by(region_area, _ => u16(rng.below(255) < density))
  var covered = List.filled(region_area, u16(0)), previous = -1
  for (anchor, shape) in clusters_of(one_region, exposure) {
    expect anchor > previous and reach_of(shape).fits(anchor, one_region.region(0))
    each_pixel(shape, anchor, one_region, (_, pixel) => covered[pixel] += 1)
    previous = anchor
  }

  expect covered == exposure
}

test "a shape fits exactly where all of its cells do" {
  region = Region { first: 0, width: 4, height: 3 }
  (x, y) = (each(0..6), each(0..4))
  for shape in 0..1 << shape_width {
    var is_inside = true
    each_pixel(shape, y * 32 + x, one_region, (_, pixel) => {
      is_inside = is_inside and pixel % 32 < region.width and pixel / 32 < region.height
    })

    expect reach_of(shape).fits(y * region_side + x, region) == is_inside
  }
}

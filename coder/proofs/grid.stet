part of grid

// Where a region's pixel is in the grid.
pub proof fn is_inside(grid: Grid, region: Region, x: Int, y: Int) {
  require grid.holds(region), 0 <= x < region.width, 0 <= y < region.height

  spec pixel = Int(region.first) + y * grid.width + x
  claim 0 <= pixel < grid.pixel_count()
  claim pixel / grid.width == Int(region.first) / grid.width + y
  claim pixel % grid.width == Int(region.first) % grid.width + x
}

// Each pixel is in exactly one region.
pub proof fn has_one_region(grid: Grid, pixel: Int, number: Int) {
  require 0 <= pixel < grid.pixel_count(), 0 <= number < grid.region_count()
  claim 0 <= grid.number_at(pixel) < grid.region_count()
  claim grid.is_in(grid.region(number), pixel) == (grid.number_at(pixel) == number)
}

// The pixels of one of a region's rows are next to each other.
pub proof fn is_in_row(grid: Grid, region: Region, y: Int, pixel: Int) {
  require grid.holds(region), 0 <= y < region.height, 0 <= pixel

  spec start = Int(region.first) + y * grid.width
  claim (start <= pixel < start + region.width)
    == (grid.is_in(region, pixel) and grid.y_in(region, pixel) == y)
  claim pixel
    == Int(region.first) + grid.y_in(region, pixel) * grid.width + grid.x_in(region, pixel)
}

pub proof fn rows_have_pixel(
  grid: Grid,
  region: Region,
  exposure: [u16],
  row_count: Int,
  x: Int,
  y: Int,
) {
  require grid.holds(region), exposure.size == grid.pixel_count()
  require 0 <= x < region.width, 0 <= y < row_count <= region.height
  decreases row_count
  claim y * region.width + x < row_count * region.width
  claim exposure.get(Int(region.first) + y * grid.width + x)
    == grid.rows_of(region, exposure, row_count)[y * region.width + x]

  if y < row_count - 1 { rows_have_pixel(grid, region, exposure, row_count - 1, x, y) }
}

pub proof fn is_numbered(grid: Grid, column: Int, down: Int) {
  spec number = down * grid.regions_across() + column

  require 0 <= column < grid.regions_across(), 0 <= down, number < grid.region_count()

  claim column * region_side < grid.width and down * region_side < grid.height
  claim grid.region_at(column * region_side, down * region_side) == grid.region(number)
}

pub proof fn has_count(grid: Grid, number: Int, exposure: [u16], place: Int) {
  require 0 <= number < grid.region_count(), exposure.size == grid.pixel_count()
  require 0 <= place, grid.count_at(grid.region(number), exposure, place) > 0
  claim not grid.counts_in(number, exposure).all(count => count == 0)

  region = grid.region(number)
  rows_have_pixel(grid, region, exposure, region.height, place % region_side, place / region_side)
}

// The regions have as many pixels as the grid.
pub proof fn has_whole_area(grid: Grid) {
  claim grid.area_of(grid.region_count()) == grid.pixel_count()

  bands_have_area(grid, grid.regions_down())
}

proof fn bands_have_area(grid: Grid, down: Int) {
  require 0 <= down <= grid.regions_down()
  decreases down
  claim grid.area_of(down * grid.regions_across())
    == min(down * region_side, grid.height) * grid.width

  if down > 0 {
    bands_have_area(grid, down - 1)
    band_has_area(grid, down - 1, grid.regions_across())
  }
}

proof fn band_has_area(grid: Grid, down: Int, column: Int) {
  require 0 <= down < grid.regions_down(), 0 <= column <= grid.regions_across()
  decreases column

  spec first = down * grid.regions_across()
  claim first + column <= grid.region_count()
  claim grid.area_of(first + column)
    == grid.area_of(first)
      + min(column * region_side, grid.width) * min(region_side, grid.height - down * region_side)

  if column > 0 {
    band_has_area(grid, down, column - 1)
    is_numbered(grid, column - 1, down)
  }
}

pub proof fn goes_down(grid: Grid, number: Int) {
  require 0 <= number, number + 1 < grid.region_count()
  claim grid.band_end(grid.region(number)) <= grid.band_end(grid.region(number + 1))
}

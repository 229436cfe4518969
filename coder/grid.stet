// A detector's pixels, and the square regions that they're divided into.
//
// Regions are numbered row by row, as pixels are. Those at the right and bottom edges may be
// smaller than the rest.

part proofs/grid

// A row of a region is one 32-bit word of a bitmap, and one cache line of counts.
pub const region_side = 32
pub const region_area = region_side * region_side

// The limit lets a pixel's index fit in 32 bits.
pub type Side = Int where 1 <= it <= 65_536
pub type RegionSide = u8 where 1 <= it <= region_side

// A pixel's position in its region, which is y * 32 + x even in a narrow one.
pub type Place = Int where 0 <= it < region_area

pub data Grid { width: Side, height: Side }

// `first` is the index of the region's top left pixel.
pub data Region { first: u32, width: RegionSide, height: RegionSide }

pub fn Grid.pixel_count(self) -> Size { @width * @height }
pub fn Grid.regions_across(self) -> Side { (@width + region_side - 1) / region_side }
pub fn Grid.regions_down(self) -> Side { (@height + region_side - 1) / region_side }
pub fn Grid.region_count(self) -> Size { @regions_across() * @regions_down() }

// Whether all of a region's pixels are the grid's.
pub spec fn Grid.holds(self, region: Region) -> Bool {
  Int(region.first) % @width + region.width <= @width
    and Int(region.first) / @width + region.height <= @height
}

pub fn Grid.region(self, number: Size) -> Region {
  require number < @region_count()
  claim never panics
  claim @holds(result)

  @region_at(number % @regions_across() * region_side, number / @regions_across() * region_side)
}

pub inline fn Grid.region_at(self, left: Int, top: Int) -> Region {
  proved require 0 <= left < @width and 0 <= top < @height
  claim never panics
  claim Int(result.first) % @width == left and Int(result.first) / @width == top

  Region {
    first: u32(top * @width + left),
    width: u8(min(region_side, @width - left)),
    height: u8(min(region_side, @height - top)),
  }
}

// Returns the first pixel after the rows that a region is in.
pub fn Grid.band_end(self, region: Region) -> Size {
  claim if @holds(region) { result <= @pixel_count() }

  (Int(region.first) / @width + Int(region.height)) * @width
}

pub fn Region.pixel_count(self) -> Size { Int(@width) * Int(@height) }

// A region's first few rows of counts, end to end.
pub spec fn Grid.rows_of(self, region: Region, exposure: [u16], row_count: Int) -> [u16] {
  require @holds(region), exposure.size == @pixel_count(), 0 <= row_count <= region.height
  decreases row_count
  claim result.size == row_count * region.width

  if row_count == 0 { return [] }
  proof is_inside(self, region, Int(region.width) - 1, row_count - 1)
  start = Int(region.first) + (row_count - 1) * @width
  @rows_of(region, exposure, row_count - 1) + exposure[start..start + region.width]
}

// All the counts of the region that has this number.
pub spec fn Grid.counts_in(self, number: Int, exposure: [u16]) -> [u16] {
  require 0 <= number < @region_count(), exposure.size == @pixel_count()
  claim result.size == @region(number).pixel_count()

  @rows_of(@region(number), exposure, @region(number).height)
}

// The number of pixels in the first few regions, and in those of them that aren't empty.
pub spec fn Grid.area_of(self, count: Int) -> Int {
  require 0 <= count <= @region_count()

  if count == 0 { 0 } else { @area_of(count - 1) + @region(count - 1).pixel_count() }
}

pub spec fn Grid.busy_area_of(self, count: Int, exposure: [u16]) -> Int {
  require 0 <= count <= @region_count(), exposure.size == @pixel_count()

  if count == 0 { return 0 }
  counts = @counts_in(count - 1, exposure)
  @busy_area_of(count - 1, exposure) + if counts.all(each => each == 0) { 0 } else { counts.size }
}

// A region's counts, in rows of 32 even if it's smaller. What's outside it is 0.
pub spec fn Grid.tile(self, region: Region, exposure: [u16]) -> [u16] {
  opaque

  claim result.size == region_area
  claim every place in 0..region_area { result[place] == @count_at(region, exposure, place) }

  range_list(0, region_area).map(place => @count_at(region, exposure, place))
}

pub inline fn Grid.pixel_at(self, region: Region, place: Place) -> Int {
  Int(region.first) + @offset_of(place)
}

pub inline fn Grid.offset_of(self, place: Place) -> Int {
  place / region_side * @width + place % region_side
}

pub spec fn Grid.count_at(self, region: Region, exposure: [u16], place: Int) -> u16 {
  (x, y) = (place % region_side, place / region_side)
  if x >= region.width or y >= region.height { return 0 }
  exposure.get(Int(region.first) + y * @width + x) else 0
}

// A pixel's column and row, counted from a region's first.
pub spec fn Grid.x_in(self, region: Region, pixel: Int) -> Int {
  pixel % @width - Int(region.first) % @width
}

pub spec fn Grid.y_in(self, region: Region, pixel: Int) -> Int {
  pixel / @width - Int(region.first) / @width
}

pub spec fn Grid.is_in(self, region: Region, pixel: Int) -> Bool {
  0 <= @x_in(region, pixel) < region.width and 0 <= @y_in(region, pixel) < region.height
}

// The number of the region that a pixel is in.
pub spec fn Grid.number_at(self, pixel: Int) -> Int {
  opaque
  pixel / @width / region_side * @regions_across() + pixel % @width / region_side
}

test "the regions cover each pixel once" {
  grid = Grid { width: each(1, 31, 32, 33, 70), height: each(1, 32, 65) }
  var visits = List.filled(grid.pixel_count(), 0)
  for number in 0..grid.region_count() {
    region = grid.region(number)
    for y in 0..region.height {
      for x in 0..region.width { visits[Int(region.first) + y * grid.width + x] += 1 }
    }
  }

  expect visits.all(count => count == 1)
}

test "the largest grid's last region" {
  grid = Grid { width: 65_536, height: 65_536 }
  expect grid.region(2048 * 2048 - 1) == Region { first: 0xffe0_ffe0, width: 32, height: 32 }
}

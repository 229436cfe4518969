import ./grid { Grid, Region }
import ./hits { RegionHits, Scanner }

// Calls `visit` with each region's number, the region and its hits, in order.
pub fn each_region(grid: Grid, exposure: [u16], visit: fn(Int, Region, edit RegionHits)) {
  var scanner = Scanner.new(grid, exposure)
  for number in 0..grid.region_count() {
    region = scanner.advance(grid, exposure, number)
    visit(number, region, edit scanner.both[number % 2])
  }
}

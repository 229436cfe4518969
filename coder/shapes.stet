// Groups a region's adjacent hits into small clusters.
//
// A cluster's anchor is the first hit, in reading order, that's in no earlier cluster. The rest of
// it is the hits in this window that are joined to the anchor, by sides or corners:
//
//      .   1   2   3      The anchor is cell 1. Cell 0 comes before it, so it's never free.
//      4   5   6   7
//      8   9  10  11
//
// A larger patch of hits becomes several clusters, as does one that crosses a region's edge.

import masks
import ./grid { Grid, Region, region_area, region_side }
import ./hits { RegionHits }

pub const shape_width = 11
pub const max_cells = 11

// The low ten bits are cells 2 to 11. The top bit says that some cell's count is over 1.
pub type Shape = Int where 0 <= it < 1 << shape_width

// One pixel with a count of 1.
pub const lone_hit: Shape = 0

// A pixel's position in its region, which is y * 32 + x even in a narrow one.
pub type Place = Int where 0 <= it < region_area

const anchor_cell = 0b10
const counts_flag = 1 << 10

pub inline fn has_counts(shape: Shape) -> Bool { shape >= counts_flag }

// Returns a bit for each of the shape's cells.
pub inline fn cells_of(shape: Shape) -> u32 { u32(shape % counts_flag) << 2 | anchor_cell }

// Calls `visit` with the index of each cell's pixel, in order.
pub inline fn each_pixel(shape: Shape, anchor_pixel: Int, grid: Grid, visit: fn(Int)) {
  var cells: u64 = cells_of(shape)
  while cells != 0 {
    cell = cells.trailing_zeros()
    visit(anchor_pixel + cell / 4 * grid.width + cell % 4 - 1)
    cells = masks.clear_first_set_bit(cells)
  }
}

// Whether every cell is inside the region.
pub inline fn fits(shape: Shape, anchor: Place, region: Region) -> Bool {
  (x, y) = (anchor % region_side, anchor / region_side)
  cells = u64(cells_of(shape))
  columns = (cells | cells >> 4 | cells >> 8) & 15
  right = x - 1 + columns.bit_width()
  bottom = y + (cells.bit_width() + 3) / 4
  ((x > 0) | (columns & 1 == 0)) & (right <= region.width) & (bottom <= region.height)
}

// Calls `visit` with each cluster's anchor and shape, in order. Empty rows are never looked at.
pub inline fn each_cluster(region: RegionHits, visit: fn(Place, Shape)) {
  var busy: u64 = region.busy_rows()
  if busy == 0 { return }

  // A spare column on the left and two spare rows keep every window inside these.
  var free = [u64(0); region_side + 2], multiple = [u64(0); region_side + 2]
  for y in 0..region_side {
    free[y] = u64(region.fired[y]) << 1
    multiple[y] = u64(region.multiple[y]) << 1
  }

  while busy != 0 {
    y = busy.trailing_zeros()
    x = free[y].trailing_zeros() - 1
    cells = u64(joined[Int(window(free, x, y) >> 2)])
    for row in 0..3 {
      rest = free[y + row] ^ (((cells >> (4 * row)) & 15) <<% x)
      free[y + row] = rest
      busy &= ~(u64(rest == 0) <<% (y + row))
    }

    flag = if window(multiple, x, y) & cells != 0 { counts_flag } else { 0 }
    visit(y * region_side + x, Int(cells >> 2) + flag)
  }
}

inline fn window(rows: [u64; region_side + 2], x: Int, y: Int) -> u64 {
  ((rows[y] >> x) & 15) | ((rows[y + 1] >> x) & 15) << 4 | ((rows[y + 2] >> x) & 15) << 8
}

// For each pattern of hits in cells 2 to 11, the cells that are joined to the anchor.
const joined = joined_table()

fn joined_table() -> [u16; counts_flag] {
  var entries = [u16(0); counts_flag]
  for shape in 0..counts_flag { entries[shape] = joined_cells(cells_of(shape)) }
  entries
}

fn joined_cells(cells: u32) -> u16 {
  var reached: u32 = anchor_cell
  for _ in 1..max_cells {
    widened = reached | (reached & 0x777) << 1 | (reached & 0xeee) >> 1
    reached = (widened | widened << 4 | widened >> 4) & cells
  }

  u16(reached)
}

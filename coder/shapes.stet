// Groups a region's adjacent hits into small clusters.
//
// A cluster's anchor is the first hit, in reading order, that's in no earlier cluster. The rest of
// it is the hits in this window that are joined to the anchor, by sides or corners:
//
//      .   1   2   3      The anchor is cell 1. Cell 0 comes before it, so it's never free.
//      4   5   6   7
//      8   9  10  11
//
// A larger patch of hits becomes several clusters, as does one that crosses a region's edge.

part proofs/shapes

import masks
import ./bits
import ./grid { Grid, Place, Region, is_inside, region_area, region_side }
import ./hits { RegionHits }

pub const shape_width = 11
pub const max_cells = 11

// The low ten bits are cells 2 to 11. The top bit says that some cell's count is over 1.
pub type Shape = Int where 0 <= it < 1 << shape_width

// One pixel with a count of 1.
pub const lone_hit: Shape = 0

const anchor_cell = 0b10
pub const counts_flag = 1 << 10

pub inline fn has_counts(shape: Shape) -> Bool { shape >= counts_flag }

// Returns a bit for each of the shape's cells.
pub inline fn cells_of(shape: Shape) -> u32 { u32(shape % counts_flag) << 2 | anchor_cell }

pub inline fn cell_count(shape: Shape) -> Int {
  claim 1 <= result <= max_cells

  cells_of(shape).count_ones()
}

// The shape's cell of this rank, counting from 0 for the anchor.
pub spec fn cell_at(shape: Shape, rank: Int) -> Int {
  opaque

  require 0 <= rank < cell_count(shape)
  claim 1 <= result <= 11 and has_bit(cells_of(shape), result)
  claim if rank == 0 { result == 1 }

  proof has_cell_at(shape, rank)

  cells_from(shape, rank).trailing_zeros()
}

// How far that cell's pixel is from the anchor's, in rows of this width.
pub spec fn offset_at(shape: Shape, rank: Int, width: Int) -> Int {
  require 0 <= rank < cell_count(shape)

  cell_at(shape, rank) / 4 * width + cell_at(shape, rank) % 4 - 1
}

pub spec fn is_within(grid: Grid, anchor: Int, shape: Shape, exposure: [u16]) -> Bool {
  every rank in 0..cell_count(shape) {
    0 <= anchor + offset_at(shape, rank, grid.width) < exposure.size
  }
}

// Calls `visit` with each cell's rank and the index of its pixel, in order.
pub inline fn each_pixel(shape: Shape, anchor_pixel: Int, grid: Grid, visit: fn(Int, Int)) {
  var cells: u64 = cells_of(shape)
  for rank in 0..cell_count(shape) {
    invariant cells == cells_from(shape, rank)

    cell = cells.trailing_zeros()
    prove cell == cell_at(shape, rank) by { unfold cell_at(shape, rank) }
    visit(rank, anchor_pixel + cell / 4 * grid.width + cell % 4 - 1)
    cells = masks.clear_first_set_bit(cells)
  }
}

// How many columns a shape has to the left of its anchor, and how many columns and rows it has from
// its anchor on.
pub data Reach { left: u8, right: u8, down: u8 }

pub fn reach_of(shape: Shape) -> Reach {
  claim never panics

  cells = u64(cells_of(shape))
  columns = (cells | cells >> 4 | cells >> 8) & 15
  Reach {
    left: u8(columns & 1),
    right: u8(columns.bit_width() - 1),
    down: u8((cells.bit_width() + 3) / 4),
  }
}

// Whether every cell is inside the region.
pub inline fn Reach.fits(self, anchor: Place, region: Region) -> Bool {
  (x, y) = (anchor % region_side, anchor / region_side)
  x >= @left and x + @right <= region.width and y + @down <= region.height
}

// Whether a cluster has the pixel at this place.
pub spec fn covers(anchor: Place, shape: Shape, place: Int) -> Bool {
  (column, row) =
    (place % region_side - anchor % region_side + 1, place / region_side - anchor / region_side)
  0 <= column < 4 and 0 <= row < 3 and has_bit(cells_of(shape), 4 * row + column)
}

// Whether each of a cluster's cells is one of the hits, and has a count of 1 unless the shape says
// that it has counts.
pub spec fn is_among(anchor: Place, shape: Shape, hits: RegionHits) -> Bool {
  every cell in 0..12 {
    place = anchor + cell / 4 * region_side + cell % 4 - 1
    if has_bit(cells_of(shape), cell) {
      0 <= anchor % region_side + cell % 4 - 1 < region_side
        and hits.has(place)
        and (has_counts(shape) or not hits.is_multiple(place))
    }
  }
}

// Takes each cluster out of `hits.fired`, in order, and calls `visit` with its anchor and shape.
pub inline fn take_clusters(edit hits: RegionHits, visit: fn(Place, Shape)) {
  proved require hits.has_spare_rows()

  var busy = hits.busy_rows()
  while busy != 0 {
    decreases hits_before(hits, region_area)

    spec before = hits
    (anchor, shape) = take_cluster(edit hits, edit busy)
    proof takes_cells(before, hits, anchor, shape, cell_count(shape) - 1)
    visit(anchor, shape)
  }
}

// Takes the first cluster out of `hits.fired`, and returns its anchor and shape. `busy` has a bit
// for each row with a hit, so empty rows are never looked at. Nothing here branches on a shape.
pub inline fn take_cluster(edit hits: RegionHits, edit busy: u32) -> (Place, Shape) {
  proved require busy != 0 and hits.has_spare_rows() and hits.are_busy(busy)
  claim never panics
  claim hits.has_spare_rows() and hits.are_busy(busy) and hits.multiple == old hits.multiple

  // The anchor is the first hit that was left.
  claim every place in 0..result.0 { not (old hits).has(place) }

  // The cluster has only hits, and just those are taken. So each hit ends up in exactly one.
  claim is_among(result.0, result.1, old hits)
  claim every place in 0..region_area {
    hits.has(place) == ((old hits).has(place) and not covers(result.0, result.1, place))
  }

  y = busy.trailing_zeros()
  (top, middle, bottom) = (hits.fired[y], hits.fired[y + 1], hits.fired[y + 2])

  // A busy row has a hit, so the mask changes nothing.
  x = top.trailing_zeros() & 31
  cells = u64(joined[Int(pattern_at(x, top, middle, bottom))])
  (first, second, third) = rows_of(cells, x)
  (hits.fired[y], hits.fired[y + 1], hits.fired[y + 2]) =
    (top ^ first, middle ^ second, bottom ^ third)
  emptied = u32(top == first) + 2 * u32(middle == second) + 4 * u32(bottom == third)
  busy &= ~(emptied <<% y)

  multiple = hits.multiple[y] & first | hits.multiple[y + 1] & second | hits.multiple[y + 2] & third
  shape = Int(if multiple != 0 { cells + counts_flag } else { cells })
  proof took_cluster(old hits, hits, old busy, busy, x, y, cells, shape)
  (y * region_side + x, shape)
}

// Returns the hits in cells 2 to 11, for an anchor in column x of the top row.
inline fn pattern_at(x: Int, top: u32, middle: u32, bottom: u32) -> u64 {
  (u64(top >> 1) >> x) & 0x3 | (u64(middle) << 3 >> x) & 0x3c | (u64(bottom) << 7 >> x) & 0x3c0
}

// Returns the three rows that have the anchor and these cells. Only a hit is joined, so no cell is
// shifted out of its row.
inline fn rows_of(cells: u64, x: Int) -> (u32, u32, u32) {
  (
    u32.wrap((2 * (cells & 0x3) + 1) << x),
    u32.wrap((cells & 0x3c) << x >> 3),
    u32.wrap((cells & 0x3c0) << x >> 7),
  )
}

type PlainShape = u16 where it < counts_flag

// For each pattern of hits in cells 2 to 11, those that are joined to the anchor. It's kept small,
// since an exposure that streams past pushes it out of the nearest cache.
const joined: JoinedTable = joined_table()

// The build tests this, and proofs rely on it.
type JoinedTable = [PlainShape; counts_flag]
  where every pattern in 0..counts_flag { Int(it[pattern]) & pattern == it[pattern] }

fn joined_table() -> [PlainShape; counts_flag] {
  var entries: [PlainShape; counts_flag] = [0; counts_flag]
  for pattern in 0..counts_flag { entries[pattern] = joined_cells(cells_of(pattern)) >> 2 }
  entries
}

fn joined_cells(cells: u32) -> u16 {
  var reached: u32 = anchor_cell
  for _ in 1..max_cells {
    widened = reached | (reached & 0x777) << 1 | (reached & 0xeee) >> 1
    reached = (widened | widened << 4 | widened >> 4) & cells
  }

  u16(reached)
}

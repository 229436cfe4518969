part of shapes

// The shape's cells, without the first few.
spec fn cells_from(shape: Shape, rank: Int) -> u64 {
  decreases rank
  claim result & ~u64(cells_of(shape)) == 0

  if rank <= 0 { return cells_of(shape) }
  masks.clear_first_set_bit(cells_from(shape, rank - 1))
}

proof fn one_cell_fewer(cells: u64) {
  require 0 < cells < 4096
  claim masks.clear_first_set_bit(cells).count_ones() == cells.count_ones() - 1 by bits
}

proof fn cells_left(shape: Shape, rank: Int) {
  require 0 <= rank <= cell_count(shape)
  decreases rank
  claim cells_from(shape, rank).count_ones() == cell_count(shape) - rank

  if rank > 0 {
    cells_left(shape, rank - 1)
    one_cell_fewer(cells_from(shape, rank - 1))
  }
}

proof fn has_cell_at(shape: Shape, rank: Int) {
  require 0 <= rank < cell_count(shape)

  spec cell = cells_from(shape, rank).trailing_zeros()
  claim 1 <= cell <= 11 and has_bit(cells_of(shape), cell)
  claim if rank == 0 { cell == 1 }

  cells_left(shape, rank)
}

spec fn row_at(rows: (u32, u32, u32), row: Int) -> u32 {
  if row == 0 { rows.0 } else if row == 1 { rows.1 } else if row == 2 { rows.2 } else { 0 }
}

proof fn rows_have_cells(cells: u64, x: Int, row: Int, column: Int) {
  require cells < counts_flag, 0 <= x < region_side, 0 <= row < 3, 0 <= column < region_side
  claim has_bit(row_at(rows_of(cells, x), row), column)
    == (0 <= column - x + 1 < 4
      and has_bit(cells << 2 | anchor_cell, 4 * row + column - x + 1)) by bits
}

proof fn rows_are_hits(cells: u64, x: Int, top: u32, middle: u32, bottom: u32) {
  require 0 <= x < region_side, has_bit(top, x), cells & pattern_at(x, top, middle, bottom) == cells

  spec rows = rows_of(cells, x)
  claim rows.0 & top == rows.0 and rows.1 & middle == rows.1 and rows.2 & bottom == rows.2 by bits
  claim every cell in 0..12 {
    if has_bit(cells << 2 | anchor_cell, cell) { 0 <= x + cell % 4 - 1 < region_side }
  } by bits
}

proof fn takes_bits(row: u32, taken: u32, other: u32, at: Int) {
  require taken & row == taken, 0 <= at < region_side
  claim has_bit(row ^ taken, at) == (has_bit(row, at) and not has_bit(taken, at)) by bits
  claim if has_bit(taken, at) {
    has_bit(row, at) and row != 0 and (other & taken != 0 or not has_bit(other, at))
  } by bits
}

proof fn stays_busy(busy: u32, y: Int, first: Bool, second: Bool, third: Bool, row: Int) {
  require 0 <= y < region_side, 0 <= row < region_side
  claim has_bit(busy & ~((u32(first) + 2 * u32(second) + 4 * u32(third)) <<% y), row)
    == (has_bit(busy, row)
      and not (row == y and first or row == y + 1 and second or row == y + 2 and third)) by bits
}

// What `take_cluster` does to its three rows.
proof fn took_cluster(
  before: RegionHits,
  after: RegionHits,
  was_busy: u32,
  busy: u32,
  x: Int,
  y: Int,
  cells: u64,
  shape: Shape,
) {
  require was_busy != 0,
    before.has_spare_rows(),
    before.are_busy(was_busy),
    y == was_busy.trailing_zeros()

  spec top = before.fired[y]
  spec middle = before.fired[y + 1]
  spec bottom = before.fired[y + 2]

  require x == top.trailing_zeros() & 31, cells & pattern_at(x, top, middle, bottom) == cells

  spec rows = rows_of(cells, x)

  require every row in 0..region_side + 2 {
    after.fired[row] == before.fired[row] ^ row_at(rows, row - y)
  }

  require busy
    == was_busy
      & ~((u32(top == rows.0) + 2 * u32(middle == rows.1) + 4 * u32(bottom == rows.2)) <<% y)
  require shape
    == cells
      + if before.multiple[y] & rows.0 | before.multiple[y + 1] & rows.1
            | before.multiple[y + 2] & rows.2
          != 0 {
            counts_flag
          } else {
            0
          }

  spec anchor = y * region_side + x
  claim after.has_spare_rows() and after.are_busy(busy)
  claim every place in 0..anchor { not before.has(place) }
  claim is_among(anchor, shape, before)
  claim every place in 0..region_area {
    after.has(place) == (before.has(place) and not covers(anchor, shape, place))
  }

  prove has_bit(was_busy, y) and top != 0 and x == top.trailing_zeros() and has_bit(top, x)
  prove every row in 0..y { not has_bit(was_busy, row) }
  prove every column in 0..x { not has_bit(top, column) }
  prove cells < counts_flag and cells_of(shape) == cells << 2 | anchor_cell
  rows_are_hits(cells, x, top, middle, bottom)
  prove every row in 0..region_side + 2 {
    (after.fired[row] == 0)
      == (before.fired[row] == 0 or before.fired[row] == row_at(rows, row - y))
  } by {
    prove row_at(rows, row - y) & before.fired[row] == row_at(rows, row - y)
  }

  prove every row in 0..region_side { has_bit(busy, row) == (after.fired[row] != 0) } by {
    stays_busy(was_busy, y, top == rows.0, middle == rows.1, bottom == rows.2, row)
  }

  prove every place in 0..region_area {
    after.has(place) == (before.has(place) and not covers(anchor, shape, place))
  } by {
    row = place / region_side - y
    if 0 <= row < 3 {
      rows_have_cells(cells, x, row, place % region_side)
      takes_bits(before.fired[y + row], row_at(rows, row), 0, place % region_side)
    }
  }

  prove every cell in 0..12 {
    if has_bit(cells_of(shape), cell) {
      before.has(anchor + cell / 4 * region_side + cell % 4 - 1)
        and (has_counts(shape)
          or not before.is_multiple(anchor + cell / 4 * region_side + cell % 4 - 1))
    }
  } by {
    row = cell / 4
    column = x + cell % 4 - 1
    rows_have_cells(cells, x, row, column)
    takes_bits(before.fired[y + row], row_at(rows, row), before.multiple[y + row], column)
    prove has_counts(shape) or before.multiple[y + row] & row_at(rows, row) == 0
  }
}

pub proof fn ignores_counts(shape: Shape, rank: Int) {
  require 0 <= rank < cell_count(shape)
  claim cell_at(shape, rank) == cell_at(shape % counts_flag, rank)

  prove every at in 0..rank + 1 { cells_from(shape, at) == cells_from(shape % counts_flag, at) }
}

// Each pixel of a shape that fits is in the region.
pub proof fn fits_inside(shape: Shape, anchor: Place, region: Region, rank: Int) {
  require reach_of(shape).fits(anchor, region), 0 <= rank < cell_count(shape)
  claim 0 <= anchor % region_side + cell_at(shape, rank) % 4 - 1 < region.width
  claim anchor / region_side + cell_at(shape, rank) / 4 < region.height

  reaches_cell(shape, cell_at(shape, rank))
}

proof fn reaches_cell(shape: Shape, cell: Int) {
  require has_bit(cells_of(shape), cell)

  spec reach = reach_of(shape)
  claim 1 - reach.left <= cell % 4 <= reach.right and cell / 4 < reach.down by bits
}

pub proof fn has_anchor(anchor: Place, shape: Shape, hits: RegionHits) {
  require is_among(anchor, shape, hits)
  claim hits.has(anchor) and covers(anchor, shape, anchor)
}

// A shape fits if each of its cells is in the region.
pub proof fn fits_if_inside(shape: Shape, anchor: Place, region: Region) {
  require every cell in 0..12 {
    if has_bit(cells_of(shape), cell) {
      0 <= anchor % region_side + cell % 4 - 1 < region.width
        and anchor / region_side + cell / 4 < region.height
    }
  }

  claim reach_of(shape).fits(anchor, region) by bits
}

// Each of a shape's cells has a rank.
pub spec fn rank_of(shape: Shape, cell: Int, from: Int) -> Int {
  require 0 <= from <= cell_count(shape), has_bit(cells_from(shape, from), cell)
  decreases cell_count(shape) - from
  claim 0 <= result < cell_count(shape) and cell_at(shape, result) == cell

  proof cells_left(shape, from)
  prove from < cell_count(shape)
  proof unfold cell_at(shape, from)

  if cells_from(shape, from).trailing_zeros() == cell {
    from
  } else {
    rank_of(shape, cell, from + 1)
  }
}

pub proof fn pixels_are_inside(grid: Grid, region: Region, place: Place, shape: Shape) {
  require grid.holds(region), reach_of(shape).fits(place, region)
  claim 0 <= grid.pixel_at(region, place) < grid.pixel_count()

  claim every rank in 0..cell_count(shape) {
    0
      <= grid.pixel_at(region, place) + offset_at(shape, rank, grid.width)
      < grid.band_end(region)
      <= grid.pixel_count()
  } by {
    pixel_is_inside(grid, region, place, shape, rank)
  }
}

proof fn pixel_is_inside(grid: Grid, region: Region, place: Place, shape: Shape, rank: Int) {
  require grid.holds(region), reach_of(shape).fits(place, region), 0 <= rank < cell_count(shape)
  claim 0
    <= grid.pixel_at(region, place) + offset_at(shape, rank, grid.width)
    < grid.band_end(region)
    <= grid.pixel_count()

  fits_inside(shape, place, region, rank)
}

// ## How many hits are left, which says how much room their codes could need

pub spec fn hits_before(hits: RegionHits, end: Int) -> Int {
  decreases end
  claim result >= 0

  if end <= 0 { 0 } else { hits_before(hits, end - 1) + Int(hits.has(end - 1)) }
}

pub proof fn busy_rows_have_all(hits: RegionHits, busy: u32, rows: Int) {
  require hits.are_busy(busy), 0 <= rows <= region_side
  decreases rows
  claim hits_before(hits, rows * region_side) <= region_side * bits.lowest(busy, rows).count_ones()

  if rows > 0 {
    y = rows - 1
    busy_rows_have_all(hits, busy, y)
    prove every x in 0..region_side + 1 {
      hits_before(hits, y * region_side + x)
        <= hits_before(hits, y * region_side) + x * Int(has_bit(busy, y))
    }

    one_more_row(busy, y)
  }
}

proof fn one_more_row(busy: u32, y: Int) {
  require 0 <= y < region_side
  claim bits.lowest(busy, y + 1).count_ones()
    == bits.lowest(busy, y).count_ones() + Int(has_bit(busy, y))
}

proof fn cells_ascend(shape: Shape, rank: Int) {
  require 0 < rank < cell_count(shape)
  claim cell_at(shape, rank - 1) < cell_at(shape, rank)
}

proof fn stay_taken(before: RegionHits, after: RegionHits, start: Int, end: Int) {
  require start <= end,
    every place in 0..region_area {
      if after.has(place) { before.has(place) }
    }

  decreases end - start
  claim hits_before(before, end) - hits_before(after, end)
    >= hits_before(before, start) - hits_before(after, start)

  if start < end { stay_taken(before, after, start, end - 1) }
}

// Taking a cluster takes a hit for each of its cells from this rank back.
pub proof fn takes_cells(
  before: RegionHits,
  after: RegionHits,
  anchor: Place,
  shape: Shape,
  rank: Int,
) {
  require 0 <= rank < cell_count(shape), is_among(anchor, shape, before)
  require every place in 0..region_area {
    after.has(place) == (before.has(place) and not covers(anchor, shape, place))
  }

  decreases rank

  spec own = anchor + offset_at(shape, rank, region_side)
  claim hits_before(before, own + 1) - hits_before(after, own + 1) > rank
  claim hits_before(before, region_area) - hits_before(after, region_area) > rank

  prove before.has(own) and covers(anchor, shape, own)
  if rank > 0 {
    takes_cells(before, after, anchor, shape, rank - 1)
    cells_ascend(shape, rank)
  }

  stay_taken(
    before,
    after,
    if rank > 0 { anchor + offset_at(shape, rank - 1, region_side) + 1 } else { 0 },
    own,
  )
  stay_taken(before, after, own + 1, region_area)
}

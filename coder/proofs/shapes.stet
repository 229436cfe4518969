part of shapes

// The shape's cells, without the first few.
spec fn cells_from(shape: Shape, rank: Int) -> u64 {
  decreases rank
  claim result & ~u64(cells_of(shape)) == 0

  if rank <= 0 { return cells_of(shape) }
  masks.clear_first_set_bit(cells_from(shape, rank - 1))
}

proof fn one_cell_fewer(cells: u64) {
  require 0 < cells < 4096
  claim masks.clear_first_set_bit(cells).count_ones() == cells.count_ones() - 1 by bits
}

proof fn cells_left(shape: Shape, rank: Int) {
  require 0 <= rank <= cell_count(shape)
  decreases rank
  claim cells_from(shape, rank).count_ones() == cell_count(shape) - rank

  if rank > 0 {
    cells_left(shape, rank - 1)
    one_cell_fewer(cells_from(shape, rank - 1))
  }
}

proof fn has_cell_at(shape: Shape, rank: Int) {
  require 0 <= rank < cell_count(shape)

  spec cell = cells_from(shape, rank).trailing_zeros()
  claim 1 <= cell <= 11 and has_bit(cells_of(shape), cell)
  claim if rank == 0 { cell == 1 }

  cells_left(shape, rank)
}

part of lookups

// A listed token is the one that its code reads, from any word that starts in the same way.
pub proof fn token_is_right(tables: Lookups, scheme: Scheme, word: u64, other: u64) {
  require tables.is_for(scheme), bits.lowest(word, token_bits) == bits.lowest(other, token_bits)

  spec token = tables.token(word)
  claim if token.width != 0 {
    token.width <= token_bits
      and token.hops < gaps.many_hops
      and (token.shape_mask == 0 or token.shape_mask == (2 << shape_bits) - 1)
      and scheme.codes.tokens.read(other)
        == (2 * Int(token.hops) + Int(token.shape_mask != 0), Int(token.width))
  }

  index = bits.lowest(word, token_bits)
  if token.width != 0 { prefix.ignores_later_bits(scheme.codes.tokens, index, other) }
}

// So is a listed shape.
pub proof fn shape_is_right(tables: Lookups, scheme: Scheme, token: Token, word: u64) {
  require tables.is_for(scheme), token.shape_mask == 0 or token.shape_mask == (2 << shape_bits) - 1

  spec entry = tables.shape_entry(token, word)
  claim if entry.cell_count != 0 {
    entry.cell_count == shapes.cell_count(Int(entry.shape))
      and (Int(entry.shape), Int(entry.width))
        == if token.shape_mask == 0 { (0, 0) } else { scheme.codes.shapes.read(word) }
  }

  index = bits.lowest(word, shape_bits)
  if token.shape_mask != 0 {
    prove (word | 1 << shape_bits) & u64(token.shape_mask) == (1 << shape_bits) + index
    if entry.cell_count != 0 { prefix.ignores_later_bits(scheme.codes.shapes, index, word) }
  }
}

// So are the listed counts, whatever the word has after its first byte.
pub proof fn counts_are_right(tables: Lookups, scheme: Scheme, word: u64) {
  require tables.is_for(scheme)

  spec listed = tables.next_counts(word)
  claim listed.is_start_of(word, scheme.codes.counts)

  index = bits.lowest(word, count_bits)
  prove listed.is_start_of(index, scheme.codes.counts)
  prove every cell in 0..short_cells {
    start = if cell == 0 { 0 } else { Int(listed.ends[cell - 1]) }
    if listed.ends[cell] != 0 {
      numbers.first_in(scheme.codes.counts, word >> start)
        == numbers.first_in(scheme.codes.counts, index >> start)
    }
  } by {
    from = if cell == 0 { 0 } else { Int(listed.ends[cell - 1]) }
    if listed.ends[cell] != 0 {
      bits.agree_in_part(index, word, count_bits, from, listed.ends[cell] - from)
      numbers.ignores_later_bits(scheme.codes.counts, index >> from, word >> from)
    }
  }
}

pub proof fn stamp_is_right(tables: Lookups, scheme: Scheme, shape: Shape) {
  require tables.is_for(scheme)
  claim tables.stamp(shape).is_for(shape, scheme.grid)

  plain = shape % counts_flag
  prove every rank in 0..shapes.cell_count(shape) {
    shapes.cell_at(shape, rank) == shapes.cell_at(plain, rank)
  } by {
    shapes.ignores_counts(shape, rank)
  }
}

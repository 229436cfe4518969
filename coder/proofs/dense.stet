part of dense

proof fn one_more_code(counts: [u16], at: Int, mode: Mode) {
  require 0 <= at < counts.size
  claim codes_of(counts[..at + 1], mode) == codes_of(counts[..at], mode) + code_of(counts[at], mode)
}

proof fn fits_in_codes(counts: [u16], count: Int, mode: Mode) {
  require 0 <= count <= counts.size
  claim codes_of(counts[..count], mode).size <= codes_of(counts, mode).size
}

proof fn fits_in_plan(grid: Grid, exposure: [u16], modes: [Mode], count: Int) {
  require exposure.size == grid.pixel_count(), 0 <= count <= modes.size <= grid.region_count()
  decreases modes.size
  claim bits_of(grid, exposure, modes[..count]).size <= bits_of(grid, exposure, modes).size

  if count < modes.size { fits_in_plan(grid, exposure, modes[..modes.size - 1], count) }
}

proof fn small_codes_are_unary(counts: [u16]) {
  require counts.all(count => count < escape_zeros)
  decreases counts.size
  claim codes_of(counts, unary_mode) == unary.codes(counts)

  if counts.last() is some(last) { small_codes_are_unary(counts[..counts.size - 1]) }
}

proof fn plain_sizes(counts: [u16]) {
  claim codes_of(counts, empty_mode) == []
  claim codes_of(counts, raw_mode).size == count_width * counts.size
  claim every mode in 1..raw_mode { codes_of(counts, mode).size >= mode * counts.size }
}

proof fn takes_at_least(counts: [u16], mode: Mode) {
  decreases counts.size
  claim codes_of(counts, mode).size >= mode * counts.size

  if counts.size > 0 { takes_at_least(counts[..counts.size - 1], mode) }
}

// Once a mode keeps all but the highest bit of every count, no later Rice code is shorter.
proof fn more_kept_bits_cost_more(counts: [u16], limit: u16) {
  require limit > 0, every count in counts { count <= limit }

  spec width = u64(limit).bit_width()
  claim every mode in width + 1..raw_mode {
    codes_of(counts, width).size <= codes_of(counts, mode).size
  } by {
    takes_at_most(counts, limit, width)
    takes_at_least(counts, mode)
  }
}

proof fn takes_at_most(counts: [u16], limit: u16, mode: Mode) {
  require 0 < mode < raw_mode, limit >> mode == 0, every count in counts { count <= limit }
  decreases counts.size
  claim codes_of(counts, mode).size <= (mode + 1) * counts.size

  if counts.last() is some(last) { takes_at_most(counts[..counts.size - 1], limit, mode) }
}

// If `start` was at the codes of `size` counts, then `found` are the first of them, `position` is
// just after those, and the reader hasn't given up.
spec fn has_read(
  start: Reader,
  mode: Mode,
  size: Int,
  found: [u16],
  position: Int,
  is_valid: Bool,
) -> Bool {
  opaque
  found.size <= size and every counts: List<u16> {
    if counts.size == size and can_code(counts, mode) and start.is_at(codes_of(counts, mode)) {
      is_valid
        and found == counts[..found.size]
        and position == start.position + codes_of(found, mode).size
    }
  }
}

proof fn read_empty(start: Reader, found: [u16]) {
  require found.all(count => count == 0)
  claim has_read(start, empty_mode, found.size, found, start.position, true)
}

// The number whose code starts the word, and that code's width.
spec fn first_in(word: u64, mode: Mode) -> (u64, Int) {
  if 0 < mode < raw_mode {
    read_rice_code(word, mode - 1)
  } else {
    (bits.lowest(word, count_width), count_width)
  }
}

proof fn rice_code_reads_back(count: u16, kept: KeptBits, word: u64) {
  require rice_code(count, kept).starts(word)
  claim read_rice_code(word, kept) == (u64(count), rice_code(count, kept).width)

  if count >> kept < escape_zeros {
    short_code_reads_back(count, kept, word)
  } else {
    escape_reads_back(count, kept, word)
  }
}

proof fn escape_reads_back(count: u16, kept: KeptBits, word: u64) {
  require bits.lowest(word, longest_code) == u64(count) << escape_zeros
  claim read_rice_code(word, kept) == (u64(count), longest_code)

  prove word.trailing_zeros() >= escape_zeros by bits
}

proof fn short_code_reads_back(count: u16, kept: KeptBits, word: u64) {
  spec zeros = Int(count >> kept)

  require zeros < escape_zeros
  require bits.lowest(word, zeros + 1 + kept) == (bits.lowest(count, kept) * 2 + 1) << zeros

  claim read_rice_code(word, kept) == (u64(count), zeros + 1 + kept)

  unary_then_bits(word, zeros, bits.lowest(count, kept), kept)
  prove (u64(zeros) << kept) | bits.lowest(count, kept) == count by bits
}

proof fn unary_then_bits(word: u64, zeros: Int, low: u64, kept: KeptBits) {
  require 0 <= zeros < escape_zeros, low >> kept == 0, low < 1 << 13
  require bits.lowest(word, zeros + 1 + kept) == (low * 2 + 1) << zeros
  claim word.trailing_zeros() == zeros by { cases zeros }
  claim bits.lowest(word >> (zeros + 1), kept) == low
}

proof fn code_reads_back(bytes: [u8], position: Int, count: u16, mode: Mode, word: u64) {
  require mode != empty_mode, bits.has_bits(bytes, position, code_of(count, mode))
  require low_bits.word_matches(word, bytes, position, 0, longest_code)
  claim first_in(word, mode) == (u64(count), code_of(count, mode).size)

  bits.starts_word(field_of(count, mode), bytes, position, word, longest_code)
  if mode != raw_mode { rice_code_reads_back(count, mode - 1, word) }
}

proof fn read_one(
  start: Reader,
  mode: Mode,
  size: Int,
  found: [u16],
  position: Int,
  is_valid: Bool,
  word: u64,
) {
  require mode != empty_mode,
    found.size < size,
    has_read(start, mode, size, found, position, is_valid)
  require low_bits.word_matches(word, start.bytes, position, 0, longest_code)

  spec number = first_in(word, mode).0
  spec width = first_in(word, mode).1
  claim has_read(
    start,
    mode,
    size,
    found + [u16.wrap(number)],
    position + width,
    is_valid and number <= 0xffff,
  )

  prove every counts: List<u16> {
    if counts.size == size and start.is_at(codes_of(counts, mode)) {
      is_valid
        and number <= 0xffff
        and found + [u16.wrap(number)] == counts[..found.size + 1]
        and position + width == start.position + codes_of(counts[..found.size + 1], mode).size
    }
  } by {
    prove found == counts[..found.size]
    code_reads_back(start.bytes, position, counts[found.size], mode, word)
  }
}

proof fn read_pair(
  start: Reader,
  kept: KeptBits,
  size: Int,
  found: [u16],
  position: Int,
  used_bits: u64,
  word: u64,
) {
  require found.size + 2 <= size,
    has_read(start, kept + 1, size, found, position, used_bits <= 0xffff)
  require low_bits.word_matches(word, start.bytes, position, 0, bits.max_field)

  spec first = read_rice_code(word, kept)
  spec second = read_rice_code(word >> first.1, kept)
  claim has_read(
    start,
    kept + 1,
    size,
    found + [u16.wrap(first.0)] + [u16.wrap(second.0)],
    position + first.1 + second.1,
    used_bits | (first.0 | second.0) <= 0xffff,
  )

  is_valid = used_bits <= 0xffff and first.0 <= 0xffff
  read_one(start, kept + 1, size, found, position, used_bits <= 0xffff, word)
  read_one(
    start,
    kept + 1,
    size,
    found + [u16.wrap(first.0)],
    position + first.1,
    is_valid,
    word >> first.1,
  )
}

// Any counts whose codes come next are the next counts.
proof fn read_more(start: Reader, mode: Mode, size: Int, found: [u16], position: Int, more: [u16]) {
  require mode != empty_mode, found.size + more.size <= size
  require has_read(start, mode, size, found, position, true)
  require bits.has_bits(start.bytes, position, codes_of(more, mode))
  decreases more.size
  claim has_read(start, mode, size, found + more, position + codes_of(more, mode).size, true)

  if more.last() is some(last) {
    rest = more[..more.size - 1]
    at = position + codes_of(rest, mode).size
    read_more(start, mode, size, found, position, rest)
    low_bits.word_at_matches(start.bytes, at)
    code_reads_back(start.bytes, at, last, mode, low_bits.word_at(start.bytes, at))
    read_one(start, mode, size, found + rest, at, true, low_bits.word_at(start.bytes, at))
  }
}

proof fn split_codes_are_next(reader: Reader, word: u64, plain: u64, more: [u16], excess: [u16]) {
  spec width = plain.bit_width()

  require reader.is_shown_by(word, bits.max_field), width <= bits.max_field
  require plain == bits.lowest(word, width), unary.has_no_long_run(plain)
  require unary.codes(more + excess) == bits.low_bits_of(plain, width)

  claim reader.is_at(codes_of(more, unary_mode))
  claim codes_of(more, unary_mode).size == width - excess.sum(count => Int(count) + 1)
  claim 0 <= excess.sum(count => Int(count) + 1) <= width

  unary.are_under_limit(plain, 0, more + excess)
  small_codes_are_unary(more)
  unary.codes_size(excess)
}

spec fn is_region_next(reader: Reader, counts: [u16], mode: Mode) -> Bool {
  can_code(counts, mode)
    and reader.is_at(Field { value: u64(mode), width: mode_width }.bits())
    and bits.has_bits(reader.bytes, reader.position + mode_width, codes_of(counts, mode))
}

proof fn has_region(start: Reader, grid: Grid, sent: [u16], modes: [Mode], number: Int) {
  require sent.size == grid.pixel_count(), 0 <= number < modes.size <= grid.region_count()
  require start.is_at(bits_of(grid, sent, modes))
  decreases modes.size

  spec at = start.position + bits_of(grid, sent, modes[..number]).size
  spec codes = codes_of(grid.counts_in(number, sent), modes[number])
  claim bits.has_bits(
    start.bytes,
    at,
    Field { value: u64(modes[number]), width: mode_width }.bits(),
  )
  claim bits.has_bits(start.bytes, at + mode_width, codes)
  claim start.position + bits_of(grid, sent, modes[..number + 1]).size
    == at + mode_width + codes.size

  last = modes.size - 1
  if number < last { has_region(start, grid, sent, modes[..last], number) }
}

// Whether `after` is `before`, with the region's first few rows taken from the buffer.
spec fn has_rows(
  grid: Grid,
  region: Region,
  buffer: [u16],
  row_count: Int,
  before: [u16],
  after: [u16],
) -> Bool {
  after.size == before.size and every pixel in 0..after.size {
    if grid.is_in(region, pixel) and grid.y_in(region, pixel) < row_count {
      buffer.get(grid.y_in(region, pixel) * region.width + grid.x_in(region, pixel)) == after[pixel]
    } else {
      after[pixel] == before[pixel]
    }
  }
}

// Whether the first few regions are as they were sent.
spec fn has_regions(grid: Grid, exposure: [u16], sent: [u16], count: Int) -> Bool {
  exposure.size == sent.size and every pixel in 0..sent.size {
    if 0 <= grid.number_at(pixel) < count { exposure[pixel] == sent[pixel] }
  }
}

proof fn one_more_region(
  grid: Grid,
  before: [u16],
  after: [u16],
  buffer: [u16],
  sent: [u16],
  number: Int,
) {
  require 0 <= number < grid.region_count(),
    sent.size == grid.pixel_count(),
    has_regions(grid, before, sent, number)

  spec region = grid.region(number)

  require has_rows(grid, region, buffer, region.height, before, after)
  require region.pixel_count() <= buffer.size,
    buffer[..region.pixel_count()] == grid.counts_in(number, sent)

  claim has_regions(grid, after, sent, number + 1)

  prove every pixel in 0..sent.size {
    if 0 <= grid.number_at(pixel) <= number { after[pixel] == sent[pixel] }
  } by {
    if grid.is_in(region, pixel) {
      rows_have_pixel(
        grid,
        region,
        sent,
        region.height,
        grid.x_in(region, pixel),
        grid.y_in(region, pixel),
      )
    }
  }
}

proof fn has_read_all(grid: Grid, sent: [u16], exposure: [u16]) {
  require sent.size == grid.pixel_count()
  claim if has_regions(grid, exposure, sent, grid.region_count()) { exposure == sent }
}

proof fn has_size_limits(grid: Grid, exposure: [u16], modes: [Mode]) {
  require exposure.size == grid.pixel_count(), modes.size <= grid.region_count()
  require every number, mode in modes { is_cheapest(grid.counts_in(number, exposure), mode) }
  decreases modes.size

  spec size = bits_of(grid, exposure, modes).size - mode_width * modes.size
  claim grid.busy_area_of(modes.size, exposure) <= size <= count_width * grid.area_of(modes.size)

  if modes.last() is some(mode) {
    counts = grid.counts_in(modes.size - 1, exposure)
    has_size_limits(grid, exposure, modes[..modes.size - 1])
    plain_sizes(counts)
  }
}

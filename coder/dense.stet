// Dense coding, which has a code for every pixel of each region that isn't empty. It needs no
// model.
//
// Each region has a mode, which is whichever makes it smallest: empty, raw, or a Rice code that
// keeps some number of each count's low bits as they are.

part proofs/dense

import cursor/low_bits
import ./bits { Field, Reader, Writer, has_added }
import ./grid {
  Grid, Region, has_one_region, has_whole_area, is_in_row, is_inside, rows_have_pixel, region_area,
  region_side,
}
import ./unary

const mode_width = 4
const empty_mode = 0
const unary_mode = 1
const raw_mode = 15

// Modes 1 to 14 are Rice codes, which keep one bit fewer than the mode's number.
pub type Mode = Int where 0 <= it <= raw_mode
type KeptBits = Int where 0 <= it <= 13

// A Rice code with this many zeros is followed by a raw count. So one faulty pixel costs 28 bits,
// and doesn't make its whole region expensive.
const escape_zeros = unary.limit
const count_width = 16
const longest_code = escape_zeros + count_width

// Even a forged region has no more bits than this.
const max_region_width = mode_width + bits.max_field * region_area

// Reading a region may store a field's worth of counts past its end.
const read_room = region_area + bits.max_field

// What FORMAT.md has for a count, for a region's counts, and for the first few regions.
spec fn code_of(count: u16, mode: Mode) -> [Int] {
  if mode == empty_mode { return [] }
  if mode == raw_mode { return Field { value: count, width: count_width }.bits() }
  rice_code(count, mode - 1).bits()
}

spec fn codes_of(counts: [u16], mode: Mode) -> [Int] {
  counts.flat_map(count => code_of(count, mode))
}

pub spec fn bits_of(grid: Grid, exposure: [u16], modes: [Mode]) -> [Int] {
  require exposure.size == grid.pixel_count(), modes.size <= grid.region_count()

  mode = modes.last() else return []
  bits_of(grid, exposure, modes[..modes.size - 1])
    + Field { value: u64(mode), width: mode_width }.bits()
    + codes_of(grid.counts_in(modes.size - 1, exposure), mode)
}

spec fn can_code(counts: [u16], mode: Mode) -> Bool {
  mode != empty_mode or counts.all(count => count == 0)
}

pub spec fn can_use(grid: Grid, exposure: [u16], modes: [Mode]) -> Bool {
  exposure.size == grid.pixel_count()
    and modes.size == grid.region_count()
    and every number, mode in modes { can_code(grid.counts_in(number, exposure), mode) }
}

spec fn is_cheapest(counts: [u16], mode: Mode) -> Bool {
  can_code(counts, mode) and every other: Mode {
    if can_code(counts, other) { codes_of(counts, mode).size <= codes_of(counts, other).size }
  }
}

// Whether the plan has each region's cheapest mode, and the size that those give.
pub spec fn Plan.is_for(self, grid: Grid, exposure: [u16]) -> Bool {
  exposure.size == grid.pixel_count()
    and @modes.size == grid.region_count()
    and @bit_count == bits_of(grid, exposure, @modes).size
    and every number, mode in @modes { is_cheapest(grid.counts_in(number, exposure), mode) }
}

// The regions' modes, and the exact number of bits that writing with them takes.
pub type Plan { pub readonly modes: List<Mode>, pub readonly bit_count: Size }

pub simd fn plan(grid: Grid, exposure: [u16]) -> Plan {
  require exposure.size == grid.pixel_count()
  claim never panics
  claim result.is_for(grid, exposure)
  claim result.bit_count <= mode_width * grid.region_count() + count_width * grid.pixel_count() by {
    has_size_limits(grid, exposure, result.modes)
    has_whole_area(grid)
  }

  var modes = List<Mode>(), bit_count = 0, buffer = [u16(0); region_area]
  for number in 0..grid.region_count() {
    invariant modes.size == number and bit_count == bits_of(grid, exposure, modes).size

    // A region's mode doesn't affect the others' sizes, so each is chosen alone.
    invariant every at, mode in modes { is_cheapest(grid.counts_in(at, exposure), mode) }

    region = grid.region(number)
    gather(grid, region, exposure, edit buffer)
    (mode, cost) = cheapest_mode(buffer[..region.pixel_count()])
    modes.push(mode)
    bit_count += mode_width + cost
  }

  Plan { modes, bit_count }
}

// Returns a number of bits that dense coding is sure to take, given that regions with this many
// pixels in all aren't empty. That settles a nearly empty exposure without reading it again.
pub fn fewest_bits(grid: Grid, busy_area: Size) -> Size {
  claim every exposure: List<u16>, chosen: Plan {
    if chosen.is_for(grid, exposure)
        and busy_area <= grid.busy_area_of(grid.region_count(), exposure) {
      result <= chosen.bit_count
    }
  } by {
    if chosen.is_for(grid, exposure) { has_size_limits(grid, exposure, chosen.modes) }
  }

  mode_width * grid.region_count() + busy_area
}

pub simd fn write(grid: Grid, exposure: [u16], chosen: Plan, edit writer: Writer) {
  proved require chosen.is_for(grid, exposure)
  claim never panics
  claim writer.bits() == (old writer).bits() + bits_of(grid, exposure, chosen.modes)

  writer.make_room(chosen.bit_count)
  var buffer = [u16(0); region_area]
  for number, mode in chosen.modes {
    invariant writer.bits() == (old writer).bits() + bits_of(grid, exposure, chosen.modes[..number])
    invariant writer.room()
      >= chosen.bit_count - bits_of(grid, exposure, chosen.modes[..number]).size

    proof fits_in_plan(grid, exposure, chosen.modes, number + 1)
    writer.put(Field { value: u64(mode), width: mode_width })
    if mode == empty_mode { continue }

    region = grid.region(number)
    gather(grid, region, exposure, edit buffer)
    counts = buffer[..region.pixel_count()]
    if mode == raw_mode {
      write_codes(counts, raw_mode, edit writer)
    } else if mode == unary_mode and counts.size == region_area {
      write_unary(buffer, edit writer)
    } else {
      write_codes(counts, mode, edit writer)
    }
  }
}

// Writes a full region in the Rice code that keeps no bits, 16 counts at a time where they fit.
inline fn write_unary(counts: [u16; region_area], edit writer: Writer) {
  proved require writer.room() >= codes_of(counts, unary_mode).size
  claim never panics
  claim has_added(old writer, writer, codes_of(counts, unary_mode))

  runs = unary.join(counts)
  for run in 0..unary.run_count {
    invariant has_added(old writer, writer, codes_of(counts[..run * unary.run_size], unary_mode))

    proof unfold unary.is_joined(
      counts[run * 16..(run + 1) * 16],
      runs.values[run],
      runs.widths[run],
    )
    proof fits_in_codes(counts, (run + 1) * 16, unary_mode)
    if runs.widths[run] <= bits.max_field {
      proof small_codes_are_unary(counts[run * 16..(run + 1) * 16])
      writer.put(Field { value: runs.values[run], width: Int(runs.widths[run]) })
    } else {
      write_codes(counts.chunk(run, unary.run_size), unary_mode, edit writer)
    }
  }
}

// Overwrites the whole exposure. Returns false if a code stands for a count that's too large.
pub simd fn read(grid: Grid, edit reader: Reader, edit exposure: [u16]) -> Bool {
  require exposure.size == grid.pixel_count()
  proved require reader.position <= 8
  claim never panics
  claim reader.bytes == old reader.bytes and reader.position < 1 << 53

  // Whatever was written comes back, in any modes that can code it.
  claim every sent: List<u16>, modes: List<Mode> {
    if are_next(old reader, grid, sent, modes) {
      result
        and exposure == sent
        and reader.position == old reader.position + bits_of(grid, sent, modes).size
    }
  } by {
    if are_next(old reader, grid, sent, modes) { has_read_all(grid, sent, exposure) }
  }

  var buffer = [u16(0); read_room]
  for number in 0..grid.region_count() {
    invariant reader.position <= 8 + number * max_region_width
    invariant every sent: List<u16>, modes: List<Mode> {
      if are_next(old reader, grid, sent, modes) {
        has_regions(grid, exposure, sent, number)
          and reader.position == old reader.position + bits_of(grid, sent, modes[..number]).size
      }
    }

    spec before = (reader, exposure)
    region = grid.region(number)
    is_valid = read_region(region.pixel_count(), edit reader, edit buffer)
    prove every sent: List<u16>, modes: List<Mode> {
      if are_next(old reader, grid, sent, modes) {
        is_valid
          and buffer[..region.pixel_count()] == grid.counts_in(number, sent)
          and reader.position == old reader.position + bits_of(grid, sent, modes[..number + 1]).size
      }
    } by {
      has_region(old reader, grid, sent, modes, number)
    }

    if not is_valid { return false }
    scatter(grid, region, buffer, edit exposure)
    prove every sent: List<u16>, modes: List<Mode> {
      if are_next(old reader, grid, sent, modes) { has_regions(grid, exposure, sent, number + 1) }
    } by {
      one_more_region(grid, before.1, exposure, buffer, sent, number)
    }
  }

  true
}

// Whether a reader is at the dense coding of an exposure.
pub spec fn are_next(reader: Reader, grid: Grid, sent: [u16], modes: [Mode]) -> Bool {
  can_use(grid, sent, modes) and reader.is_at(bits_of(grid, sent, modes))
}

// Reads a region's mode, and then its counts into the start of the buffer.
inline fn read_region(size: Size, edit reader: Reader, edit buffer: [u16; read_room]) -> Bool {
  require size <= region_area
  proved require reader.position < 1 << 50
  claim never panics
  claim reader.bytes == old reader.bytes
    and reader.position <= old reader.position + max_region_width
  claim every counts: List<u16>, mode: Mode {
    if counts.size == size and is_region_next(old reader, counts, mode) {
      result
        and buffer[..size] == counts
        and reader.position == old reader.position + mode_width + codes_of(counts, mode).size
    }
  }

  found_mode = Int(reader.next(mode_width))
  spec start = reader
  var is_valid = true
  if found_mode == empty_mode {
    buffer[..size].fill(0)
    proof read_empty(start, buffer[..size])
  } else if found_mode == unary_mode {
    read_unary(size, edit reader, edit buffer)
  } else if found_mode == raw_mode {
    read_raw(edit reader, edit buffer[..size])
  } else {
    is_valid = read_codes(edit reader, edit buffer[..size], found_mode - 1)
  }

  is_valid
}

inline fn read_raw(edit reader: Reader, edit counts: [u16]) {
  proved require counts.size <= region_area and reader.position < 1 << 51
  claim never panics
  claim reader.bytes == old reader.bytes
    and reader.position == old reader.position + count_width * counts.size
  claim has_read(old reader, raw_mode, counts.size, counts, reader.position, true)

  for at in 0..counts.size {
    spec found = counts[..at]
    proof read_one(old reader, raw_mode, counts.size, found, reader.position, true, reader.peek())
    counts[at] = u16(reader.next(count_width))
  }
}

// Reads a region in which every count is that many zeros and a one, as most crowded regions are.
inline fn read_unary(size: Size, edit reader: Reader, edit buffer: [u16; read_room]) {
  require size <= region_area
  proved require reader.position < 1 << 51
  claim never panics
  claim reader.bytes == old reader.bytes
    and reader.position <= old reader.position + bits.max_field * size
  claim has_read(old reader, unary_mode, size, buffer[..size], reader.position, true)

  var found = 0
  while found < size {
    invariant reader.position <= old reader.position + bits.max_field * min(found, size)
    invariant has_read(
      old reader,
      unary_mode,
      size,
      buffer[..min(found, size)],
      reader.position,
      true,
    )
    decreases size - found

    spec before = buffer[..found]
    word = bits.lowest(reader.peek(), bits.max_field)
    plain = unary.within_limit(word)
    if plain == 0 {
      proof read_one(old reader, unary_mode, size, before, reader.position, true, word)
      (count, width) = read_rice_code(word, 0)
      buffer[found] = u16(count)
      found += 1
      reader.skip(width)
    } else {
      found += unary.split(plain, edit buffer[found..found + bits.max_field])
      var width = plain.bit_width()

      // The last word may run on into the next region.
      spec more = buffer[before.size..min(found, size)]
      spec excess = buffer[min(found, size)..found]
      prove buffer[before.size..found] == more + excess
        and buffer[..min(found, size)] == before + more
      proof split_codes_are_next(reader, word, plain, more, excess)
      proof read_more(old reader, unary_mode, size, before, reader.position, more)
      if found > size { width -= buffer[size..found].sum(count => Int(count) + 1) }
      reader.skip(width)
    }
  }
}

// Calls `visit` for each of a region's rows, with its y, its place in the exposure, and its width.
// That's a constant if it's full, so a copy needs no call.
inline fn each_row(grid: Grid, region: Region, visit: fn(Int, Size, Size)) {
  for y in 0..Int(region.height) {
    start = Int(region.first) + y * grid.width
    if region.width == region_side {
      visit(y, start, region_side)
    } else {
      visit(y, start, Int(region.width))
    }
  }
}

// Copies a region's rows to the start of the buffer, end to end.
inline fn gather(grid: Grid, region: Region, exposure: [u16], edit buffer: [u16; region_area]) {
  proved require grid.holds(region) and exposure.size == grid.pixel_count()
  claim never panics
  claim buffer[..region.pixel_count()] == grid.rows_of(region, exposure, region.height)

  each_row(grid, region, (y, start, width) => {
    buffer[y * width..y * width + width].copy_from(exposure[start..start + width])
  })
}

// Copies a region's rows back from the buffer.
inline fn scatter(grid: Grid, region: Region, buffer: [u16; read_room], edit exposure: [u16]) {
  proved require grid.holds(region) and exposure.size == grid.pixel_count()
  claim never panics
  claim has_rows(grid, region, buffer, region.height, old exposure, exposure)

  each_row(grid, region, (y, start, width) => {
    exposure[start..start + width].copy_from(buffer[y * width..y * width + width])
  })
}

// Returns the lowest mode that takes the fewest bits for these counts, and that number of bits.
simd fn cheapest_mode(counts: [u16]) -> (Mode, Int) {
  require counts.size <= region_area
  claim never panics
  claim is_cheapest(counts, result.0) and result.1 == codes_of(counts, result.0).size
  claim 0 <= result.1 <= count_width * counts.size

  proof plain_sizes(counts)
  var used_bits: u16 = 0
  for at, count in counts {
    invariant used_bits == 0 or any earlier in counts[..at] { earlier != 0 }

    used_bits |= count
  }

  if used_bits == 0 { return (empty_mode, 0) }

  var best: Mode = raw_mode, best_cost = count_width * counts.size + 1
  for kept in 0..min(u64(used_bits).bit_width(), raw_mode - 1) {
    invariant best != empty_mode and 0 <= best_cost <= count_width * counts.size + 1
    invariant min(best_cost, count_width * counts.size) == codes_of(counts, best).size
    invariant every mode in 1..kept + 1 { best_cost <= codes_of(counts, mode).size }

    // Every count takes more bits than are kept, so no later mode can do better either.
    if (kept + 1) * counts.size >= best_cost { break }

    // This can't wrap, since a region's codes take at most 28 * 1,024 bits.
    var cost: u16 = 0
    for at, count in counts {
      invariant cost == codes_of(counts[..at], kept + 1).size <= longest_code * at

      zeros = count >> kept
      cost = cost +% if zeros < escape_zeros { zeros + u16(kept + 1) } else { longest_code }
    }

    if cost < best_cost { (best, best_cost) = (kept + 1, cost) }
  }

  proof more_kept_bits_cost_more(counts, used_bits)
  (best, min(best_cost, count_width * counts.size))
}

inline fn rice_code(count: u16, kept: KeptBits) -> Field {
  claim never panics
  claim result.width
    == if count >> kept < escape_zeros { Int(count >> kept) + 1 + kept } else { longest_code }
  claim result.width <= longest_code and result.is_clean()
  claim read_rice_code(result.value, kept) == (u64(count), result.width) by {
    if count >> kept < escape_zeros { short_code_reads_back(count, kept, result.value) }
  }

  zeros = Int(count >> kept)
  if zeros >= escape_zeros {
    return Field { value: u64(count) << escape_zeros, width: longest_code }
  }

  Field { value: (bits.lowest(count, kept) * 2 + 1) << zeros, width: zeros + 1 + kept }
}

// Returns the number whose code starts the word, and the code's width.
inline fn read_rice_code(word: u64, kept: KeptBits) -> (u64, Int) {
  claim never panics
  claim 1 <= result.1 <= longest_code

  zeros = word.trailing_zeros()
  if zeros >= escape_zeros {
    return (bits.lowest(word >> escape_zeros, count_width), longest_code)
  }

  ((u64(zeros) << kept) | bits.lowest(word >> (zeros + 1), kept), zeros + 1 + kept)
}

// Two codes always fit in one field, so this and read_codes go a pair at a time.
inline fn write_codes(counts: [u16], mode: Mode, edit writer: Writer) {
  proved require mode != empty_mode and writer.room() >= codes_of(counts, mode).size
  claim never panics
  claim has_added(old writer, writer, codes_of(counts, mode))

  for pair in 0..counts.size / 2 {
    invariant has_added(old writer, writer, codes_of(counts[..2 * pair], mode))

    proof one_more_code(counts, 2 * pair, mode)
    proof one_more_code(counts, 2 * pair + 1, mode)
    proof fits_in_codes(counts, 2 * pair + 2, mode)
    writer.put(field_of(counts[2 * pair], mode).followed_by(field_of(counts[2 * pair + 1], mode)))
  }

  if counts.size % 2 == 1 {
    proof one_more_code(counts, counts.size - 1, mode)
    writer.put(field_of(counts[counts.size - 1], mode))
  }
}

inline fn field_of(count: u16, mode: Mode) -> Field {
  if mode == raw_mode {
    Field { value: count, width: count_width }
  } else {
    rice_code(count, mode - 1)
  }
}

inline fn read_codes(edit reader: Reader, edit counts: [u16], kept: KeptBits) -> Bool {
  proved require counts.size <= region_area and reader.position < 1 << 51
  claim never panics
  claim reader.bytes == old reader.bytes
    and reader.position <= old reader.position + longest_code * counts.size
  claim has_read(old reader, kept + 1, counts.size, counts, reader.position, result)

  var used_bits: u64 = 0
  for pair in 0..counts.size / 2 {
    invariant reader.bytes == old reader.bytes
      and reader.position <= old reader.position + longest_code * 2 * pair
    invariant has_read(
      old reader,
      kept + 1,
      counts.size,
      counts[..2 * pair],
      reader.position,
      used_bits <= 0xffff,
    )

    word = reader.peek()
    (first, first_width) = read_rice_code(word, kept)
    (second, second_width) = read_rice_code(word >> first_width, kept)
    spec found = counts[..2 * pair]
    proof read_pair(old reader, kept, counts.size, found, reader.position, used_bits, word)
    reader.skip(first_width + second_width)
    used_bits |= first | second
    counts[2 * pair] = u16.wrap(first)
    counts[2 * pair + 1] = u16.wrap(second)
  }

  if counts.size % 2 == 1 {
    (last, width) = read_rice_code(reader.peek(), kept)
    spec found = counts[..counts.size - 1]
    proof read_one(
      old reader,
      kept + 1,
      counts.size,
      found,
      reader.position,
      used_bits <= 0xffff,
      reader.peek(),
    )
    reader.skip(width)
    used_bits |= last
    counts[counts.size - 1] = u16.wrap(last)
  }

  used_bits <= 0xffff
}

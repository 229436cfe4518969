// Dense coding, which has a code for every pixel of each region that isn't empty. It needs no
// model.
//
// Each region has a mode, which is whichever makes it smallest: empty, raw, or a Rice code that
// keeps some number of each count's low bits as they are.

import ./bits { Field, Reader, Writer }
import ./grid { Grid, Region, region_area, region_side }
import ./unary

const mode_width = 4
const empty_mode = 0
const unary_mode = 1
const raw_mode = 15

// Modes 1 to 14 are Rice codes, which keep one bit fewer than the mode's number.
type Mode = Int where 0 <= it <= raw_mode
type KeptBits = Int where 0 <= it <= 13

// A Rice code with this many zeros is followed by a raw count. So one faulty pixel costs 28 bits,
// and doesn't make its whole region expensive.
const escape_zeros = unary.limit
const count_width = 16
const longest_code = escape_zeros + count_width

// Reading a region may store a field's worth of counts past its end.
const read_room = region_area + bits.max_field

// The regions' modes, and the exact number of bits that writing with them takes.
pub type Plan { modes: List<Mode>, pub readonly bit_count: Size }

pub simd fn plan(grid: Grid, exposure: [u16]) -> Plan {
  var modes = List<Mode>(), bit_count = 0, buffer = [u16(0); region_area]
  for number in 0..grid.region_count() {
    region = grid.region(number)
    gather(grid, region, exposure, edit buffer)
    (mode, cost) = cheapest_mode(buffer[..region.pixel_count()])
    modes.push(mode)
    bit_count += mode_width + cost
  }

  Plan { modes, bit_count }
}

// Returns a number of bits that dense coding is sure to take, given that regions with this many
// pixels in all aren't empty. That settles a nearly empty exposure without reading it again.
pub fn fewest_bits(grid: Grid, busy_area: Size) -> Size {
  mode_width * grid.region_count() + busy_area
}

pub simd fn write(grid: Grid, exposure: [u16], chosen: Plan, edit writer: Writer) {
  writer.make_room(chosen.bit_count)
  var buffer = [u16(0); region_area]
  for number, mode in chosen.modes {
    writer.put(Field { value: u64(mode), width: mode_width })
    if mode == empty_mode { continue }

    region = grid.region(number)
    gather(grid, region, exposure, edit buffer)
    counts = buffer[..region.pixel_count()]
    if mode == raw_mode {
      write_codes(counts, edit writer, count => Field { value: count, width: count_width })
    } else if mode == unary_mode and counts.size == region_area {
      write_unary(buffer, edit writer)
    } else {
      write_codes(counts, edit writer, count => rice_code(count, mode - 1))
    }
  }
}

// Writes a full region in the Rice code that keeps no bits, 16 counts at a time where they fit.
inline fn write_unary(counts: [u16; region_area], edit writer: Writer) {
  runs = unary.join(counts)
  for run in 0..unary.run_count {
    proof unfold unary.is_joined(
      counts[run * 16..(run + 1) * 16],
      runs.values[run],
      runs.widths[run],
    )
    if runs.widths[run] <= bits.max_field {
      writer.put(Field { value: runs.values[run], width: Int(runs.widths[run]) })
    } else {
      write_codes(counts.chunk(run, unary.run_size), edit writer, count => rice_code(count, 0))
    }
  }
}

// Overwrites the whole exposure. Returns false if a code stands for a count that's too large.
pub simd fn read(grid: Grid, edit reader: Reader, edit exposure: [u16]) -> Bool {
  var buffer = [u16(0); read_room]
  for number in 0..grid.region_count() {
    mode = Int(reader.next(mode_width))
    region = grid.region(number)
    size = region.pixel_count()
    if mode == empty_mode {
      buffer[..size].fill(0)
    } else if mode == unary_mode {
      read_unary(size, edit reader, edit buffer)
    } else if mode == raw_mode {
      for edit count in buffer[..size] { count = u16(reader.next(count_width)) }
    } else if not read_codes(edit reader, edit buffer[..size], mode - 1) {
      return false
    }

    each_row(grid, region, (at, start, width) => {
      exposure[start..start + width].copy_from(buffer[at..at + width])
    })
  }

  true
}

// Reads a region in which every count is that many zeros and a one, as most crowded regions are.
inline fn read_unary(size: Size, edit reader: Reader, edit buffer: [u16; read_room]) {
  require size <= region_area

  var found = 0
  while found < size {
    word = bits.lowest(reader.peek(), bits.max_field)
    plain = unary.within_limit(word)
    if plain == 0 {
      (count, width) = read_rice_code(word, 0)
      buffer[found] = u16(count)
      found += 1
      reader.skip(width)
    } else {
      found += unary.split(plain, edit buffer[found..found + bits.max_field])
      var width = plain.bit_width()

      // The last word may run on into the next region.
      if found > size { width -= buffer[size..found].sum(count => Int(count) + 1) }
      reader.skip(width)
    }
  }
}

// Calls `visit` for each of a region's rows, with its place in a buffer that has them end to end,
// its place in the exposure, and its width. That's a constant if it's full, so a copy needs no
// call.
inline fn each_row(grid: Grid, region: Region, visit: fn(Size, Size, Size)) {
  for y in 0..Int(region.height) {
    start = Int(region.first) + y * grid.width
    if region.width == region_side {
      visit(y * region_side, start, region_side)
    } else {
      visit(y * Int(region.width), start, Int(region.width))
    }
  }
}

// Copies a region's rows to the start of the buffer, end to end.
inline fn gather(grid: Grid, region: Region, exposure: [u16], edit buffer: [u16; region_area]) {
  each_row(grid, region, (at, start, width) => {
    buffer[at..at + width].copy_from(exposure[start..start + width])
  })
}

// Returns the lowest mode that takes the fewest bits for these counts, and that number of bits.
simd fn cheapest_mode(counts: [u16]) -> (Mode, Int) {
  require counts.size <= region_area

  var used_bits: u16 = 0
  for count in counts { used_bits |= count }
  if used_bits == 0 { return (empty_mode, 0) }

  var best: Mode = raw_mode, best_cost = count_width * counts.size + 1
  for kept in 0..min(u64(used_bits).bit_width(), raw_mode - 1) {
    // Every count takes more bits than are kept, so no later mode can do better either.
    if (kept + 1) * counts.size >= best_cost { break }

    // This can't wrap, since a region's codes take at most 28 * 1,024 bits.
    var cost: u16 = 0
    for count in counts {
      zeros = count >> kept
      cost = cost +% if zeros < escape_zeros { zeros + u16(kept + 1) } else { longest_code }
    }

    if cost < best_cost { (best, best_cost) = (kept + 1, cost) }
  }

  (best, min(best_cost, count_width * counts.size))
}

inline fn rice_code(count: u16, kept: KeptBits) -> Field {
  claim result.width <= longest_code and result.is_clean()
  claim read_rice_code(result.value, kept) == (u64(count), result.width)

  zeros = Int(count >> kept)
  if zeros >= escape_zeros {
    return Field { value: u64(count) << escape_zeros, width: longest_code }
  }

  Field { value: (bits.lowest(count, kept) * 2 + 1) << zeros, width: zeros + 1 + kept }
}

// Returns the number whose code starts the word, and the code's width.
inline fn read_rice_code(word: u64, kept: KeptBits) -> (u64, Int) {
  zeros = word.trailing_zeros()
  if zeros >= escape_zeros {
    return (bits.lowest(word >> escape_zeros, count_width), longest_code)
  }

  ((u64(zeros) << kept) | bits.lowest(word >> (zeros + 1), kept), zeros + 1 + kept)
}

// Two codes always fit in one field, so this and read_codes go a pair at a time.
inline fn write_codes(counts: [u16], edit writer: Writer, code_of: fn(u16) -> Field) {
  for pair in 0..counts.size / 2 {
    writer.put(code_of(counts[2 * pair]).followed_by(code_of(counts[2 * pair + 1])))
  }

  if counts.size % 2 == 1 { writer.put(code_of(counts[counts.size - 1])) }
}

inline fn read_codes(edit reader: Reader, edit counts: [u16], kept: KeptBits) -> Bool {
  var used_bits: u64 = 0
  for pair in 0..counts.size / 2 {
    word = reader.peek()
    (first, first_width) = read_rice_code(word, kept)
    (second, second_width) = read_rice_code(word >> first_width, kept)
    reader.skip(first_width + second_width)
    used_bits |= first | second
    counts[2 * pair] = u16.wrap(first)
    counts[2 * pair + 1] = u16.wrap(second)
  }

  if counts.size % 2 == 1 {
    (last, width) = read_rice_code(reader.peek(), kept)
    reader.skip(width)
    used_bits |= last
    counts[counts.size - 1] = u16.wrap(last)
  }

  used_bits <= 0xffff
}

// Dense coding, which has a code for every pixel of each region that isn't empty. It needs no
// model.
//
// Each region has a mode, which is whichever makes it smallest: empty, raw, or a Rice code that
// keeps some number of each count's low bits as they are.

import ./bits { Field, Reader, Writer }
import ./grid { Grid, Region, region_area }

const mode_width = 4
const empty_mode = 0
const raw_mode = 15

// Modes 1 to 14 are Rice codes, which keep one bit fewer than the mode's number.
type Mode = Int where 0 <= it <= raw_mode
type KeptBits = Int where 0 <= it <= 13

// A Rice code with this many zeros is followed by a raw count. So one faulty pixel costs 28 bits,
// and doesn't make its whole region expensive.
const escape_zeros = 12
const count_width = 16
const longest_code = escape_zeros + count_width

// The regions' modes, and the exact number of bits that writing with them takes.
pub type Plan { modes: List<Mode>, pub readonly bit_count: Size }

pub fn plan(grid: Grid, exposure: [u16]) -> Plan {
  var modes = List<Mode>(), bit_count = 0, buffer = [u16(0); region_area]
  for number in 0..grid.region_count() {
    region = grid.region(number)
    gather(grid, region, exposure, edit buffer)
    (mode, cost) = cheapest_mode(buffer[..region.pixel_count()])
    modes.push(mode)
    bit_count += mode_width + cost
  }

  Plan { modes, bit_count }
}

// Returns a number of bits that dense coding is sure to take, given that regions with this many
// pixels in all aren't empty. That settles a nearly empty exposure without reading it again.
pub fn fewest_bits(grid: Grid, busy_area: Size) -> Size {
  mode_width * grid.region_count() + busy_area
}

pub fn write(grid: Grid, exposure: [u16], chosen: Plan, edit writer: Writer) {
  writer.make_room(chosen.bit_count)
  var buffer = [u16(0); region_area]
  for number, mode in chosen.modes {
    writer.put(Field { value: u64(mode), width: mode_width })
    if mode == empty_mode { continue }

    region = grid.region(number)
    gather(grid, region, exposure, edit buffer)
    counts = buffer[..region.pixel_count()]
    if mode == raw_mode {
      write_codes(counts, edit writer, count => Field { value: count, width: count_width })
    } else {
      write_codes(counts, edit writer, count => rice_code(count, mode - 1))
    }
  }
}

// Reads into an exposure of zeros. Returns false if a code stands for a count that's too large.
pub fn read(grid: Grid, edit reader: Reader, edit exposure: [u16]) -> Bool {
  var buffer = [u16(0); region_area]
  for number in 0..grid.region_count() {
    mode = Int(reader.next(mode_width))
    if mode == empty_mode { continue }

    region = grid.region(number)
    edit counts = buffer[..region.pixel_count()]
    fits = if mode == raw_mode {
      read_codes(edit reader, edit counts, word => (bits.lowest(word, count_width), count_width))
    } else {
      read_codes(edit reader, edit counts, word => read_rice_code(word, mode - 1))
    }

    if not fits { return false }
    for y in 0..Int(region.height) {
      start = Int(region.first) + y * grid.width
      exposure[start..start + region.width].copy_from(counts.chunk(y, Int(region.width)))
    }
  }

  true
}

// Copies a region's rows to the start of the buffer, end to end.
fn gather(grid: Grid, region: Region, exposure: [u16], edit buffer: [u16; region_area]) {
  for y in 0..Int(region.height) {
    start = Int(region.first) + y * grid.width
    buffer.chunk(y, Int(region.width)).copy_from(exposure[start..start + region.width])
  }
}

// Returns the lowest mode that takes the fewest bits for these counts, and that number of bits.
simd fn cheapest_mode(counts: [u16]) -> (Mode, Int) {
  require counts.size <= region_area

  var used_bits: u16 = 0
  for count in counts { used_bits |= count }
  if used_bits == 0 { return (empty_mode, 0) }

  var best: Mode = raw_mode, best_cost = count_width * counts.size + 1
  for kept in 0..min(u64(used_bits).bit_width(), raw_mode - 1) {
    // This can't wrap, since a region's codes take at most 28 * 1,024 bits.
    var cost: u16 = 0
    for count in counts {
      zeros = count >> kept
      cost = cost +% if zeros < escape_zeros { zeros + u16(kept + 1) } else { longest_code }
    }

    if cost < best_cost { (best, best_cost) = (kept + 1, cost) }
  }

  (best, min(best_cost, count_width * counts.size))
}

inline fn rice_code(count: u16, kept: KeptBits) -> Field {
  claim result.width <= longest_code
  claim read_rice_code(result.value, kept) == (u64(count), result.width)

  zeros = Int(count >> kept)
  if zeros >= escape_zeros {
    return Field { value: u64(count) << escape_zeros, width: longest_code }
  }

  Field { value: (bits.lowest(count, kept) * 2 + 1) << zeros, width: zeros + 1 + kept }
}

// Returns the number whose code starts the word, and the code's width.
inline fn read_rice_code(word: u64, kept: KeptBits) -> (u64, Int) {
  zeros = word.trailing_zeros()
  if zeros >= escape_zeros {
    return (bits.lowest(word >> escape_zeros, count_width), longest_code)
  }

  ((u64(zeros) << kept) | bits.lowest(word >> (zeros + 1), kept), zeros + 1 + kept)
}

// Two codes always fit in one field, so this and read_codes go a pair at a time.
inline fn write_codes(counts: [u16], edit writer: Writer, code_of: fn(u16) -> Field) {
  for pair in 0..counts.size / 2 {
    writer.put(code_of(counts[2 * pair]).followed_by(code_of(counts[2 * pair + 1])))
  }

  if counts.size % 2 == 1 { writer.put(code_of(counts[counts.size - 1])) }
}

inline fn read_codes(edit reader: Reader, edit counts: [u16], read: fn(u64) -> (u64, Int)) -> Bool {
  var used_bits: u64 = 0
  for pair in 0..counts.size / 2 {
    word = reader.peek()
    (first, first_width) = read(word)
    (second, second_width) = read(word >> first_width)
    reader.skip(first_width + second_width)
    used_bits |= first | second
    counts[2 * pair] = u16.wrap(first)
    counts[2 * pair + 1] = u16.wrap(second)
  }

  if counts.size % 2 == 1 {
    (last, width) = read(reader.peek())
    reader.skip(width)
    used_bits |= last
    counts[counts.size - 1] = u16.wrap(last)
  }

  used_bits <= 0xffff
}

// Writes and reads many unary codes at once. A count's code is that many zeros, and then a one.

part proofs/unary

import ./bits
import ./grid { region_area }

// A count has to be under this, since this many zeros mean something else.
pub const limit = 12

pub const run_size = 16
pub const run_count = region_area / run_size

// Codes that are joined end to end. A value means nothing if its width is over `bits.max_field`.
pub data Joined<n> { values: [u64; n], widths: [u64; n] }

pub spec fn zeros(count: Int) -> [Int] {
  opaque

  require count >= 0
  claim result.size == count and every bit in result { bit == 0 }

  range_list(0, count).map(_ => 0)
}

pub spec fn codes(counts: [u16]) -> [Int] { counts.flat_map(count => zeros(count) + [1]) }

// Whether a value and a width are these counts' codes, unless they're too wide for a field.
pub spec fn is_joined(counts: [u16], value: u64, width: u64) -> Bool {
  opaque
  width <= 32 * counts.size
    and if width <= bits.max_field {
      value >> Int(width) == 0
        and counts.all(count => count < limit)
        and bits.low_bits_of(value, width) == codes(counts)
    }
}

// Joins the codes of each run of counts. A run with a count that isn't under the limit is too wide.
pub simd fn join(counts: [u16; region_area]) -> Joined<run_count> {
  claim never panics
  claim every run in 0..run_count {
    is_joined(counts[run * run_size..(run + 1) * run_size], result.values[run], result.widths[run])
  }

  var values = [u32(0); region_area / 2], widths = [u32(0); region_area / 2]
  for pair in 0..region_area / 2 {
    (first, second) = (u32(counts[2 * pair]), u32(counts[2 * pair + 1]))
    values[pair] = u32(1) <<% Int(first & 31) | u32(2) <<% Int((first + second) & 31)
    widths[pair] = if max(first, second) < limit { first + second + 2 } else { bits.max_field + 1 }
    proof two_are_joined(counts[2 * pair..2 * pair + 2], values[pair], widths[pair])
  }

  fours = join_pairs<4 * run_count>(at => (u64(values[at]), u64(widths[at])))
  prove every at in 0..4 * run_count {
    is_joined(counts[4 * at..4 * at + 4], fours.values[at], fours.widths[at])
  } by {
    halves_are_joined(
      counts,
      4 * at,
      2,
      (values[2 * at], widths[2 * at]),
      (values[2 * at + 1], widths[2 * at + 1]),
    )
  }

  eights = join_pairs<2 * run_count>(at => (fours.values[at], fours.widths[at]))
  prove every at in 0..2 * run_count {
    is_joined(counts[8 * at..8 * at + 8], eights.values[at], eights.widths[at])
  } by {
    halves_are_joined(counts, 8 * at, 4, fours.at(2 * at), fours.at(2 * at + 1))
  }

  runs = join_pairs<run_count>(at => (eights.values[at], eights.widths[at]))
  prove every at in 0..run_count {
    is_joined(counts[16 * at..16 * at + 16], runs.values[at], runs.widths[at])
  } by {
    halves_are_joined(counts, 16 * at, 8, eights.at(2 * at), eights.at(2 * at + 1))
  }

  runs
}

inline fn join_pairs<n>(code_at: fn(Int) -> (u64, u64)) -> Joined<n> {
  claim every pair in 0..n {
    result.at(pair) == joined_pair(code_at(2 * pair), code_at(2 * pair + 1))
  }

  var joined = Joined<n> { values: [0; n], widths: [0; n] }
  for pair in 0..n {
    (joined.values[pair], joined.widths[pair]) =
      joined_pair(code_at(2 * pair), code_at(2 * pair + 1))
  }

  joined
}

// A shift only wraps in a code that's too wide, and no width is over 512.
inline fn joined_pair(first: (u64, u64), second: (u64, u64)) -> (u64, u64) {
  (first.0 | second.0 <<% Int(first.1 & 63), first.1 +% second.1)
}

// Returns the word's bits below its first run of `limit` zeros.
pub inline fn within_limit(word: u64) -> u64 {
  claim if word >> bits.max_field == 0 {
    result >> bits.max_field == 0 and result == bits.lowest(word, result.bit_width())
  } by bits

  claim has_no_long_run(result) by bits

  two = ~word & ~word >> 1
  four = two & two >> 2
  twelve = four & four >> 4 & four >> 8
  word & (twelve -% 1) & ~twelve
}

// Stores the counts of the codes in a field, and returns how many there are. The rest of `counts`
// is left with anything.
pub inline fn split(field: u64, edit counts: [u16]) -> Size {
  require counts.size == bits.max_field
  proved require field >> bits.max_field == 0
  claim never panics
  claim result <= counts.size
    and codes(counts[..result]) == bits.low_bits_of(field, field.bit_width())

  var found = 0, run: u16 = 0
  for at in 0..bits.max_field / 8 {
    invariant 0 <= found and found + run <= 8 * at
    invariant codes(counts[..found]) + zeros(run) == bits.low_bits_of(field, 8 * at)

    spec before = counts
    byte = u8.wrap(field >> (8 * at))
    entry = by_byte[byte]
    for k in 0..8 { counts[found + k] = entry[k] }
    counts[found] = entry[0] + run
    proof split_byte(field, at, before[..found], run, counts[..found + byte.count_ones()])
    found += byte.count_ones()
    run = run * u16(byte == 0) + u16(byte.leading_zeros())
  }

  proof ends_at_last_one(field, counts[..found], run)
  found
}

// For each byte, the number of zeros before each of its ones.
const by_byte: ByteTable = by_byte_table()

// The build tests this, and proofs rely on it.
type ByteTable = [[u16; 8]; 256] where every byte in 0..256 { is_entry_for(u8(byte), it[byte]) }

fn by_byte_table() -> [[u16; 8]; 256] {
  var entries = [[u16(0); 8]; 256]
  for byte, edit counts in entries {
    var found = 0
    for bit in 0..8 {
      if (byte >> bit) & 1 == 1 { found += 1 } else { counts[found] += 1 }
    }
  }

  entries
}

test within_limit {
  0                        => 0
  0b1000_0000_0000         => 0b1000_0000_0000
  0b1_0000_0000_0000       => 0
  0b11_0000_0000_0000_0101 => 0b101
  u64.max_value()          => u64.max_value()
}

// Writes and reads many unary codes at once. A count's code is that many zeros, and then a one.

import ./bits
import ./grid { region_area }

// A count has to be under this, since this many zeros mean something else.
pub const limit = 12

pub const run_size = 16
pub const run_count = region_area / run_size

// Codes that are joined end to end. A value means nothing if its width is over `bits.max_field`.
pub data Joined<n> { values: [u64; n], widths: [u64; n] }

pub spec fn is_clean(value: u64, width: u64) -> Bool {
  width > bits.max_field or value >> Int(width) == 0
}

// Joins the codes of each run of counts. A run with a count that isn't under the limit is too wide.
pub simd fn join(counts: [u16; region_area]) -> Joined<run_count> {
  claim every run in 0..run_count { is_clean(result.values[run], result.widths[run]) }

  var values = [u32(0); region_area / 2], widths = [u32(0); region_area / 2]
  for pair in 0..region_area / 2 {
    invariant every at in 0..pair { widths[at] <= 57 and is_clean(values[at], widths[at]) }

    (first, second) = (u32(counts[2 * pair]), u32(counts[2 * pair + 1]))
    values[pair] = u32(1) <<% Int(first & 31) | u32(2) <<% Int((first + second) & 31)
    widths[pair] = if max(first, second) < limit { first + second + 2 } else { bits.max_field + 1 }
  }

  fours = join_pairs<4 * run_count>(at => (u64(values[at]), u64(widths[at])))
  eights = join_pairs<2 * run_count>(at => (fours.values[at], fours.widths[at]))
  join_pairs<run_count>(at => (eights.values[at], eights.widths[at]))
}

// A shift only wraps in a code that's too wide, and no width reaches 512.
inline fn join_pairs<n>(code_at: fn(Int) -> (u64, u64)) -> Joined<n> {
  claim every pair in 0..n {
    (result.values[pair], result.widths[pair])
      == joined_pair(code_at(2 * pair), code_at(2 * pair + 1))
  }

  var joined = Joined<n> { values: [0; n], widths: [0; n] }
  for pair in 0..n {
    (joined.values[pair], joined.widths[pair]) =
      joined_pair(code_at(2 * pair), code_at(2 * pair + 1))
  }

  joined
}

inline fn joined_pair(first: (u64, u64), second: (u64, u64)) -> (u64, u64) {
  claim if first.1 < 512
      and second.1 < 512
      and is_clean(first.0, first.1)
      and is_clean(second.0, second.1) {
    result.1 == first.1 + second.1 and is_clean(result.0, result.1)
  } by bits

  (first.0 | second.0 <<% Int(first.1 & 63), first.1 +% second.1)
}

// Returns the word's bits below its first run of `limit` zeros.
pub inline fn within_limit(word: u64) -> u64 {
  two = ~word & ~word >> 1
  four = two & two >> 2
  twelve = four & four >> 4 & four >> 8
  word & (twelve -% 1) & ~twelve
}

// Stores the counts of the codes in a field, and returns how many there are. The rest of `counts`
// is left with anything.
pub inline fn split(field: u64, edit counts: [u16]) -> Size {
  require counts.size == bits.max_field

  var found = 0, zeros: u16 = 0
  for at in 0..bits.max_field / 8 {
    byte = u8.wrap(field >> (8 * at))
    entry = by_byte[byte]
    for k in 0..8 { counts[found + k] = entry[k] }
    counts[found] = entry[0] + zeros
    found += byte.count_ones()
    zeros = zeros * u16(byte == 0) + u16(byte.leading_zeros())
  }

  found
}

// For each byte, the number of zeros before each of its ones.
const by_byte = by_byte_table()

fn by_byte_table() -> [[u16; 8]; 256] {
  var entries = [[u16(0); 8]; 256]
  for byte, edit counts in entries {
    var found = 0
    for bit in 0..8 {
      if (byte >> bit) & 1 == 1 { found += 1 } else { counts[found] += 1 }
    }
  }

  entries
}

test within_limit {
  0                        => 0
  0b1000_0000_0000         => 0b1000_0000_0000
  0b1_0000_0000_0000       => 0
  0b11_0000_0000_0000_0101 => 0b101
  u64.max_value()          => u64.max_value()
}

part of unary

spec fn Joined.at(self, at: Int) -> (u64, u64) {
  require 0 <= at < n

  (@values[at], @widths[at])
}

pub proof fn codes_join(first: [u16], second: [u16]) {
  claim codes(first + second) == codes(first) + codes(second)
}

pub proof fn one_code(count: u16) {
  require count < 32
  claim codes([count]) == bits.low_bits_of(u64(1) << count, count + 1)
}

pub proof fn codes_size(counts: [u16]) {
  claim codes(counts).size == counts.sum(count => Int(count) + 1) >= counts.size
}

proof fn two_are_joined(counts: [u16], value: u32, width: u32) {
  require counts.size == 2

  spec first = u32(counts[0])
  spec second = u32(counts[1])

  require value == u32(1) <<% Int(first & 31) | u32(2) <<% Int((first + second) & 31)
  require width == if max(first, second) < limit { first + second + 2 } else { bits.max_field + 1 }

  claim is_joined(counts, value, width)

  if max(first, second) < limit {
    one_code(counts[0])
    one_code(counts[1])
    codes_join([counts[0]], [counts[1]])
    prove u64(value) == u64(1) << counts[0] | (u64(1) << counts[1]) <<% (counts[0] + 1) by bits
    bits.joined_words(u64(1) << counts[0], counts[0] + 1, u64(1) << counts[1], counts[1] + 1)
  }
}

proof fn halves_are_joined(
  counts: [u16],
  at: Int,
  half: Int,
  first: (u64, u64),
  second: (u64, u64),
) {
  require 0 <= at, 0 <= half <= run_size, at + 2 * half <= counts.size

  spec left = counts[at..at + half]
  spec right = counts[at + half..at + 2 * half]

  require is_joined(left, first.0, first.1), is_joined(right, second.0, second.1)

  spec joined = joined_pair(first, second)
  claim is_joined(counts[at..at + 2 * half], joined.0, joined.1)

  if joined.1 <= bits.max_field { bits.joined_words(first.0, first.1, second.0, second.1) }
}

// Whether fewer than `limit` zeros come before each of the word's ones.
pub spec fn has_no_long_run(word: u64) -> Bool {
  every at in 0..64 { word >> at == 0 or bits.lowest(word >> at, limit) != 0 }
}

// So the codes in such a word are all for counts that are under the limit.
pub proof fn are_under_limit(word: u64, at: Int, counts: [u16]) {
  require has_no_long_run(word), 0 <= at, at + codes(counts).size <= bits.max_field
  require every bit in 0..codes(counts).size { codes(counts)[bit] == Int(has_bit(word, at + bit)) }
  decreases counts.size
  claim counts.all(count => count < limit)

  if counts.size > 0 {
    first = Int(counts[0])
    prove counts == [counts[0]] + counts[1..]
    if first >= limit { long_run(word, at, first) }

    are_under_limit(word, at + first + 1, counts[1..])
  }
}

proof fn long_run(word: u64, at: Int, count: Int) {
  require 0 <= at, limit <= count, at + count < 64, has_bit(word, at + count)
  require every bit in 0..limit { not has_bit(word, at + bit) }
  claim word >> at != 0 and bits.lowest(word >> at, limit) == 0 by bits
}

// Whether the entry has the codes that are in the byte.
fn is_entry_for(byte: u8, entry: [u16; 8]) -> Bool {
  claim if result {
    entry[0] <= 8
      and codes(entry[..byte.count_ones()]) + zeros(byte.leading_zeros())
        == bits.low_bits_of(byte, 8)
  }

  var width = 0, value: u64 = 0
  for at in 0..byte.count_ones() {
    invariant 0 <= width <= 8 and value >> width == 0
    invariant codes(entry[..at]) == bits.low_bits_of(value, width)

    count = entry[at]
    if width + count >= 8 { return false }

    value |= (u64(1) << count) <<% width
    width += Int(count) + 1
  }

  entry[0] <= 8 and value == byte and width + byte.leading_zeros() == 8
}

proof fn entry_is_right(byte: u8) {
  claim by_byte[byte][0] <= 8
  claim codes(by_byte[byte][..byte.count_ones()]) + zeros(byte.leading_zeros())
    == bits.low_bits_of(byte, 8)
}

// One pass of `split`'s loop.
proof fn split_byte(field: u64, at: Int, before: [u16], run: u16, after: [u16]) {
  require 0 <= at < 7, run <= 8 * at, codes(before) + zeros(run) == bits.low_bits_of(field, 8 * at)

  spec byte = u8.wrap(field >> (8 * at))
  spec entry = by_byte[byte]

  require after.size == before.size + byte.count_ones(), after[..before.size] == before
  require every k in 0..byte.count_ones() {
    after[before.size + k] == entry[k] + if k == 0 { run } else { 0 }
  }

  claim codes(after) + zeros(if byte == 0 { run + 8 } else { byte.leading_zeros() })
    == bits.low_bits_of(field, 8 * at + 8)

  entry_is_right(byte)
  bits.split_word(field, 8 * at, 8)
  prove every bit in 0..8 { has_bit(field >> (8 * at), bit) == has_bit(byte, bit) }
  prove bits.low_bits_of(field >> (8 * at), 8) == bits.low_bits_of(byte, 8)
  if byte == 0 {
    prove after == before and entry[..0] == []
    prove zeros(run + 8) == zeros(run) + zeros(8)
  } else {
    rest = entry[1..byte.count_ones()]
    first = after[before.size]
    prove after == before + [first] + rest
    prove entry[..byte.count_ones()] == [entry[0]] + rest
    prove zeros(first) == zeros(run) + zeros(entry[0])
    prove codes(after) == codes(before) + zeros(first) + [1] + codes(rest)
    prove codes(entry[..byte.count_ones()]) == zeros(entry[0]) + [1] + codes(rest)
  }
}

proof fn ends_at_last_one(field: u64, counts: [u16], run: Int) {
  require field >> bits.max_field == 0, run >= 0
  require codes(counts) + zeros(run) == bits.low_bits_of(field, bits.max_field)
  claim codes(counts) == bits.low_bits_of(field, field.bit_width())

  size = codes(counts).size
  if counts.size > 0 {
    codes_join(counts[..counts.size - 1], [counts[counts.size - 1]])
    prove field.bit_width() >= size
  }

  if field != 0 {
    prove has_bit(field, field.bit_width() - 1) and field.bit_width() <= bits.max_field by bits
  }
}

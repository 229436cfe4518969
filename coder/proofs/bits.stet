part of bits

pub spec fn low_bits_of(word: u64, count: Int) -> [Int] {
  opaque

  require count >= 0
  claim result.size == count
  claim every at in 0..count { result[at] == Int(has_bit(word, at)) }

  range_list(0, count).map(at => Int(has_bit(word, at)))
}

spec fn bits_of(bytes: [u8]) -> [Int] {
  opaque

  claim result.size == 8 * bytes.size
  claim every at in 0..8 * bytes.size { result[at] == low_bits.bit_at(bytes, at) }

  range_list(0, 8 * bytes.size).map(at => low_bits.bit_at(bytes, at))
}

pub proof fn joined_words(low: u64, low_width: Int, high: u64, high_width: Int) {
  require 0 <= low_width, 0 <= high_width, low_width + high_width < 64
  require low >> low_width == 0, high >> high_width == 0
  claim (low | high <<% low_width) >> (low_width + high_width) == 0 by bits
  claim low_bits_of(low | high <<% low_width, low_width + high_width)
    == low_bits_of(low, low_width) + low_bits_of(high, high_width)
}

proof fn joined_bits(first: Field, second: Field, joined: Field) {
  require first.is_clean(), second.is_clean(), joined.width == first.width + second.width
  require joined.value == first.value | second.value <<% first.width
  claim joined.is_clean() and joined.bits() == first.bits() + second.bits()

  joined_words(first.value, first.width, second.value, second.width)
}

pub proof fn split_word(word: u64, low_width: Int, high_width: Int) {
  require 0 <= low_width < 64, 0 <= high_width <= 64
  claim low_bits_of(word, low_width + high_width)
    == low_bits_of(word, low_width) + low_bits_of(word >> low_width, high_width)
}

// Some bytes that were stored as a word have that word's bits.
proof fn stored_bits(bytes: [u8], at: Int, word: u64, count: Int) {
  require has_le64(bytes, at, word), 0 <= count <= 8
  claim bits_of(bytes[..at + count]) == bits_of(bytes[..at]) + low_bits_of(word, 8 * count)

  low_bits.stored_word_matches(word, bytes, at)
}

proof fn flushed_bits(before: [u8], after: [u8], at: Int, word: u64, count: Int) {
  require has_le64(after, at, word), at <= before.size, after[..at] == before[..at]
  require 0 <= count < 64
  claim bits_of(after[..at + (count >> 3)]) + low_bits_of(word >> (count & 56), count & 7)
    == bits_of(before[..at]) + low_bits_of(word, count)

  stored_bits(after, at, word, count >> 3)
}

proof fn one_more_byte(bytes: [u8], at: Int) {
  require 0 <= at < bytes.size
  claim bits_of(bytes[..at + 1]) == bits_of(bytes[..at]) + low_bits_of(bytes[at], 8)
}

// One pass of `Writer.append`'s first loop.
proof fn copied_word(
  before: [u8],
  after: [u8],
  at: Int,
  carry: u64,
  shift: Int,
  source: [u8],
  from: Int,
) {
  require 0 <= shift < 8, carry >> shift == 0, 0 <= from, from + 8 <= source.size

  spec next = source.load_le64(from)

  require has_le64(after, at, carry | next <<% shift),
    at <= before.size,
    after[..at] == before[..at]

  claim (next >> 1 >> (63 - shift)) >> shift == 0
  claim bits_of(after[..at + 8]) + low_bits_of(next >> 1 >> (63 - shift), shift)
    == bits_of(before[..at]) + low_bits_of(carry, shift) + low_bits_of(next, 64)
  claim bits_of(source[..from + 8]) == bits_of(source[..from]) + low_bits_of(next, 64)

  stored_bits(after, at, carry | next <<% shift, 8)
  stored_bits(source, from, next, 8)
}

pub proof fn lowest_twice(word: u64, width: Width, fewer: Width) {
  require fewer <= width
  claim lowest(lowest(word, width), fewer) == lowest(word, fewer) by bits
}

pub proof fn agree_in_part(word: u64, other: u64, width: Width, start: Width, part: Width) {
  require lowest(word, width) == lowest(other, width), start + part <= width
  claim lowest(word >> start, part) == lowest(other >> start, part) by bits
}

// Bits that were joined are found one after the other.
pub proof fn has_both(bytes: [u8], position: Int, first: [Int], second: [Int]) {
  require has_bits(bytes, position, first + second)
  claim has_bits(bytes, position, first) and has_bits(bytes, position + first.size, second)
}

// A field that the bytes have at some position starts a word that was loaded from there.
pub proof fn starts_word(field: Field, bytes: [u8], position: Int, word: u64, count: Int) {
  require low_bits.word_matches(word, bytes, position, 0, count), field.width <= count
  claim if field.is_clean() and has_bits(bytes, position, field.bits()) { field.starts(word) }

  if field.is_clean() and has_bits(bytes, position, field.bits()) {
    low_bits.field_is_number(word, bytes, position, 0, field.width)
    low_bits.field_is_number(field.value, bytes, position, 0, field.width)
  }
}

pub proof fn both_start(first: Field, second: Field, word: u64) {
  require first.is_clean(), second.is_clean(), first.width + second.width <= max_field
  require first.followed_by(second).starts(word)
  claim first.starts(word) by bits
  claim second.starts(word >> first.width) by bits
}

pub proof fn keeps_lowest(word: u64, bytes: [u8], position: Int, width: Width) {
  require low_bits.word_matches(word, bytes, position, 0, width)
  claim low_bits.word_matches(lowest(word, width), bytes, position, 0, width)
}

// Writes 16-bit numbers with a prefix code.
//
// The code is for a number's bucket, which gives its three highest bits and their place. Its lower
// bits follow as they are. So the numbers below 8 each have a bucket of their own.

import ./bits { Field, Reader }
import ./prefix { Code }

pub const bucket_width = 6

// The most bits that a number can take.
pub const max_width = prefix.max_width + 13

pub type NumberCode = Code where it.symbol_width == bucket_width

type Bucket = Int where 0 <= it < 1 << bucket_width

pub inline fn bucket_of(number: u16) -> Bucket {
  claim never panics
  claim result < 60

  // A reader finds the number from its bucket and the bits that follow.
  claim bucket_start(result) + bits.lowest(number, low_width(result)) == number

  dropped = u64(number | 7).bit_width() - 3
  dropped * 4 + Int(number >> dropped)
}

inline fn low_width(bucket: Bucket) -> bits.Width { max(bucket / 4 - 1, 0) }

inline fn bucket_start(bucket: Bucket) -> u64 {
  u64(bucket - 4 * low_width(bucket)) << low_width(bucket)
}

pub inline fn field(code: NumberCode, number: u16) -> Field {
  claim never panics
  claim result.is_clean() and 1 <= result.width <= max_width

  bucket = bucket_of(number)
  width = low_width(bucket)
  code.field(bucket).followed_by(Field { value: bits.lowest(number, width), width })
}

// Returns none for one of the last four buckets, whose numbers would be too large.
pub inline fn read(code: NumberCode, edit reader: Reader) -> u16? {
  claim reader.bytes == old reader.bytes
  claim old reader.position < reader.position <= old reader.position + 32

  // Every number reads back, with any code.
  claim every number: u16 {
    if (old reader).is_at(field(code, number).bits()) {
      result == number and reader.position == old reader.position + field(code, number).width
    }
  } by {
    bits.starts_word(
      field(code, number),
      reader.bytes,
      old reader.position,
      (old reader).peek(),
      bits.max_field,
    )
    if field(code, number).starts((old reader).peek()) {
      reads_back(code, number, (old reader).peek())
    }
  }

  (number, width) = first_in(code, reader.peek())
  reader.skip(width)
  u16.of(number)
}

// Returns the number that starts the word, and how many bits it takes.
pub inline fn first_in(code: NumberCode, word: u64) -> (u64, Int) {
  claim never panics
  claim 1 <= result.1 <= 32

  (bucket, width) = code.read(word)
  (bucket_start(bucket) + bits.lowest(word >> width, low_width(bucket)), width + low_width(bucket))
}

// What's read depends only on the bits that it takes.
pub proof fn ignores_later_bits(code: NumberCode, word: u64, other: u64) {
  spec width = first_in(code, word).1

  require bits.lowest(word, width) == bits.lowest(other, width)

  claim first_in(code, other) == first_in(code, word)

  (bucket, bucket_bits) = code.read(word)
  bits.agree_in_part(word, other, width, 0, bucket_bits)
  bits.agree_in_part(word, other, width, bucket_bits, low_width(bucket))
  prefix.ignores_later_bits(code, word, other)
}

pub proof fn reads_back(code: NumberCode, number: u16, word: u64) {
  require field(code, number).starts(word)
  claim first_in(code, word) == (u64(number), field(code, number).width)

  bucket = bucket_of(number)
  width = low_width(bucket)
  bits.both_start(code.field(bucket), Field { value: bits.lowest(number, width), width }, word)
  prefix.reads_back(code, bucket, word)
}

test bucket_of {
  0      => 0
  7      => 7
  8      => 8
  9      => 8
  16     => 12
  0xffff => 59
}

test "every number reads back, with its own code or the escape" {
  code: NumberCode = Code.learn(bucket_width, List.filled_by(64, bucket => bucket % 3))
  var writer = bits.Writer.append_to([])
  writer.make_room(max_width << 16)
  for number in 0..=0xffff { writer.put(field(code, u16(number))) }
  writer.put(code.field(60))

  bytes = writer.finish()
  var reader = Reader.new(bytes)
  for number in 0..=0xffff { expect read(code, edit reader) == u16(number) }
  expect read(code, edit reader) is none
}

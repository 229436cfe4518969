// Writes 16-bit numbers with a prefix code.
//
// The code is for a number's bucket, which gives its three highest bits and their place. Its lower
// bits follow as they are. So the numbers below 8 each have a bucket of their own.

import ./bits { Field, Reader }
import ./prefix { Code }

pub const bucket_width = 6

// The most bits that a number can take.
pub const max_width = prefix.max_width + 13

type Bucket = Int where 0 <= it < 1 << bucket_width

pub inline fn bucket_of(number: u16) -> Bucket {
  // A reader finds the number from its bucket and the bits that follow.
  claim bucket_start(result) + bits.lowest(number, low_width(result)) == number

  dropped = u64(number | 7).bit_width() - 3
  dropped * 4 + Int(number >> dropped)
}

inline fn low_width(bucket: Bucket) -> bits.Width { max(bucket / 4 - 1, 0) }

inline fn bucket_start(bucket: Bucket) -> u64 {
  u64(bucket - 4 * low_width(bucket)) << low_width(bucket)
}

pub inline fn field(code: Code, number: u16) -> Field {
  claim result.is_clean()

  bucket = bucket_of(number)
  width = low_width(bucket)
  code.field(bucket).followed_by(Field { value: bits.lowest(number, width), width })
}

// Returns none for one of the last four buckets, whose numbers would be too large.
pub inline fn read(code: Code, edit reader: Reader) -> u16? {
  word = reader.peek()
  (bucket, width) = code.read(word)
  reader.skip(width + low_width(bucket))
  u16.of(bucket_start(bucket) + bits.lowest(word >> width, low_width(bucket)))
}

test bucket_of {
  0      => 0
  7      => 7
  8      => 8
  9      => 8
  16     => 12
  0xffff => 59
}

test "every number reads back, with its own code or the escape" {
  code = Code.learn(bucket_width, List.filled_by(64, bucket => bucket % 3))
  var writer = bits.Writer.append_to([])
  writer.make_room(max_width << 16)
  for number in 0..=0xffff { writer.put(field(code, u16(number))) }
  writer.put(code.field(60))

  bytes = writer.finish()
  var reader = Reader.new(bytes)
  for number in 0..=0xffff { expect read(code, edit reader) == u16(number) }
  expect read(code, edit reader) is none
}

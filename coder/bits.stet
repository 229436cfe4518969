// Writes and reads bits, starting from the lowest bit of each byte.
//
// These differ from cursor/low_bits' own types in testing for the end once for many fields, and not
// at each one: a writer makes room first, and a reader is asked afterward whether it overran.

import cursor/low_bits

// The most bits that one `put` writes, and the fewest that one `peek` shows.
pub const max_field = 56

pub type Width = Int where 0 <= it <= max_field

// The lowest `width` bits of `value`. Its other bits are zeros.
pub data Field { value: u64, width: Width }

// A field of up to 28 bits, which takes half the room in a table.
pub data ShortField { value: u32, width: ShortWidth }

type ShortWidth = u32 where it <= max_field / 2

pub fn Field.shortened(self) -> ShortField { ShortField { value: u32(@value), width: u32(@width) } }
pub inline fn ShortField.field(self) -> Field { Field { value: @value, width: @width } }

pub const nothing = Field { value: 0, width: 0 }

pub inline fn Field.followed_by(self, next: Field) -> Field {
  Field { value: @value | (next.value <<% @width), width: @width + next.width }
}

pub inline fn lowest(word: u64, width: Width) -> u64 { word & ((u64(1) << width) - 1) }

// The first `at` bytes are finished, and `pending` more bits wait in `word`.
pub type Writer { bytes: List<u8>, at: Size, word: u64 = 0, pending: Pending = 0 }

type Pending = Int where 0 <= it < 8

pub fn Writer.append_to(take bytes: List<u8>) -> Writer { Writer { at: bytes.size, bytes } }

// Returns a writer that allocates just once, if it's given no more than this many bits.
pub fn Writer.with_room(bit_count: Size) -> Writer {
  Writer { bytes: List.filled(bit_count / 8 + 17, u8(0)), at: 0 }
}

// Makes room for this many more bits. Every `put` has to be covered by an earlier call.
pub inline fn Writer.make_room(edit self, bit_count: Size) {
  // A `put` stores a whole word, however few of its bytes it finishes.
  needed = @at + bit_count / 8 + 16
  if @bytes.size < needed { @bytes.grow_to(needed + @at / 8, 0) }
}

pub inline fn Writer.put(edit self, field: Field) {
  word = @word | (field.value <<% @pending)
  count = @pending + field.width
  @bytes.store_le64(@at, word)
  @at += count >> 3
  @word = word >> (count & 56)
  @pending = count & 7
}

// Writes all the bits that another writer has.
pub simd fn Writer.append(edit self, other: Writer) {
  @make_room(other.bit_count())
  whole = other.at / 8
  (shift, start) = (@pending, @at)
  var carry = @word
  for word in 0..whole {
    next = other.bytes.load_le64(8 * word)
    @bytes.store_le64(start + 8 * word, carry | next <<% shift)
    carry = next >> 1 >> (63 - shift)
  }

  (@at, @word) = (start + 8 * whole, carry)
  for byte in other.bytes[8 * whole..other.at] { @put(Field { value: byte, width: 8 }) }
  @put(Field { value: other.word, width: other.pending })
}

pub inline fn Writer.bit_count(self) -> Size { 8 * @at + @pending }

// The number of bytes so far, including one that's partly written.
pub inline fn Writer.size(self) -> Int { @at + Int(@pending > 0) }

// Returns the bytes, the last of which is padded with zeros.
pub fn Writer.finish(take self) -> List<u8> {
  size = @size()
  var bytes = take @bytes
  bytes.truncate(size)
  bytes
}

// Past the end of its bytes, a reader sees zeros.
pub type Reader { pub readonly bytes: [u8], pub readonly position: Size = 0 }

pub fn Reader.new(bytes: [u8]) -> Reader { Reader { bytes } }

pub inline fn Reader.peek(self) -> u64 { low_bits.peek_at(@bytes, @position) }
pub inline fn Reader.skip(edit self, bit_count: Size) { @position += bit_count }

pub inline fn Reader.next(edit self, width: Width) -> u64 {
  value = lowest(@peek(), width)
  @skip(width)
  value
}

pub inline fn Reader.has_overrun(self) -> Bool { @position > 8 * @bytes.size }

// Whether the reader has used all of its bytes and no more, apart from a writer's padding.
pub fn Reader.is_finished(self) -> Bool { (@position + 7) / 8 == @bytes.size and @peek() == 0 }

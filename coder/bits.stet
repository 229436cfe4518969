// Writes and reads bits, starting from the lowest bit of each byte.
//
// These differ from cursor/low_bits' own types in testing for the end once for many fields, and not
// at each one: a writer makes room first, and a reader is asked afterward whether it overran.

part proofs/bits

import cursor/low_bits

// The most bits that one `put` writes, and the fewest that one `peek` shows.
pub const max_field = 56

pub type Width = Int where 0 <= it <= max_field

// The lowest `width` bits of `value`. Its other bits are zeros.
pub data Field { value: u64, width: Width }

pub spec fn Field.is_clean(self) -> Bool { @value >> @width == 0 }

// Whether the field is the word's lowest bits.
pub spec fn Field.starts(self, word: u64) -> Bool { lowest(word, @width) == @value }

// Claims describe what's written as a list of zeros and ones.
pub spec fn Field.bits(self) -> [Int] {
  claim result.size == @width

  low_bits_of(@value, @width)
}

// Whether the bytes have these bits, from this position on.
pub spec fn has_bits(bytes: [u8], position: Int, bits: [Int]) -> Bool {
  opaque
  every at in 0..bits.size { low_bits.bit_at(bytes, position + at) == bits[at] }
}

// A field of up to 28 bits, which takes half the room in a table.
pub data ShortField { value: u32, width: ShortWidth } where value >> Int(width) == 0

type ShortWidth = u32 where it <= max_field / 2

pub fn Field.shortened(self) -> ShortField { ShortField { value: u32(@value), width: u32(@width) } }
pub inline fn ShortField.field(self) -> Field { Field { value: @value, width: @width } }

pub const nothing = Field { value: 0, width: 0 }

pub inline fn Field.followed_by(self, next: Field) -> Field {
  require @width + next.width <= max_field
  claim never panics
  claim result.width == @width + next.width
  claim if @is_clean() and next.is_clean() {
    result.is_clean() and result.bits() == @bits() + next.bits()
  } by {
    joined_bits(self, next, result)
  }

  Field { value: @value | (next.value <<% @width), width: @width + next.width }
}

pub inline fn lowest(word: u64, width: Width) -> u64 { word & ((u64(1) << width) - 1) }

// The first `at` bytes are finished, and `pending` more bits wait in `word`.
pub type Writer { bytes: List<u8>, at: Size, word: u64 = 0, pending: Pending = 0 }
  claim @at <= @bytes.size and @word >> @pending == 0

// All that has been written.
pub spec fn Writer.bits(self) -> [Int] {
  claim result.size == 8 * @at + @pending

  bits_of(@bytes[..@at]) + Field { value: @word, width: @pending }.bits()
}

type Pending = Int where 0 <= it < 8

// How many more bits can be put. A `put` stores a whole word, however few of its bytes it finishes.
pub spec fn Writer.room(self) -> Int { 8 * (@bytes.size - 8 - @at) - @pending }

// Whether a writer has had just these bits put in the room that it had.
pub spec fn has_added(before: Writer, after: Writer, bits: [Int]) -> Bool {
  after.bits() == before.bits() + bits and after.room() == before.room() - bits.size
}

pub fn Writer.append_to(take bytes: List<u8>) -> Writer {
  claim if bytes.is_empty() { result.bits() == [] }

  Writer { at: bytes.size, bytes }
}

// Returns a writer that allocates just once, if it's given no more than this many bits.
pub fn Writer.with_room(bit_count: Size) -> Writer {
  claim result.bits() == [] and result.room() > bit_count

  Writer { bytes: List.filled(bit_count / 8 + 17, u8(0)), at: 0 }
}

// Makes room for this many more bits. Every `put` has to be covered by an earlier call.
pub inline fn Writer.make_room(edit self, bit_count: Size) {
  claim never panics
  claim @bits() == (old self).bits() and @room() >= bit_count

  needed = @at + bit_count / 8 + 16
  if @bytes.size < needed { @bytes.grow_to(needed + @at / 8, 0) }
}

pub inline fn Writer.put(edit self, field: Field) {
  proved require field.is_clean() and @room() >= field.width
  claim never panics
  claim has_added(old self, self, field.bits())

  word = @word | (field.value <<% @pending)
  count = @pending + field.width
  @bytes.store_le64(@at, word)
  @at += count >> 3
  @word = word >> (count & 56)
  @pending = count & 7
  proof flushed_bits(old @bytes, @bytes, old @at, word, count)
  proof joined_words(old @word, old @pending, field.value, field.width)
}

// Writes all the bits that another writer has.
pub simd fn Writer.append(edit self, other: Writer) {
  claim never panics
  claim @bits() == (old self).bits() + other.bits()

  @make_room(other.bit_count())
  whole = other.at / 8
  (shift, start) = (@pending, @at)
  var carry = @word
  for word in 0..whole {
    invariant bits_of(@bytes[..start + 8 * word]) + low_bits_of(carry, shift)
      == (old self).bits() + bits_of(other.bytes[..8 * word])

    next = other.bytes.load_le64(8 * word)
    spec before = @bytes
    @bytes.store_le64(start + 8 * word, carry | next <<% shift)
    proof copied_word(before, @bytes, start + 8 * word, carry, shift, other.bytes, 8 * word)
    carry = next >> 1 >> (63 - shift)
  }

  (@at, @word) = (start + 8 * whole, carry)
  for at in 8 * whole..other.at {
    invariant @bits() == (old self).bits() + bits_of(other.bytes[..at])

    @put(Field { value: other.bytes[at], width: 8 })
    proof one_more_byte(other.bytes, at)
  }

  @put(Field { value: other.word, width: other.pending })
}

pub inline fn Writer.bit_count(self) -> Size {
  claim result == @bits().size

  8 * @at + @pending
}

// Returns the bytes, the last of which is padded with zeros.
pub fn Writer.finish(take self) -> List<u8> {
  claim result.size == (@bits().size + 7) / 8
  claim is_padded(result, @bits())

  var bytes = take @bytes
  bytes.truncate(@at)
  if @pending > 0 { bytes.push(u8(@word)) }
  bytes
}

// Whether the bytes have these bits, and then only the zeros that fill the last byte.
pub spec fn is_padded(bytes: [u8], bits: [Int]) -> Bool {
  has_bits(bytes, 0, bits) and is_padding_from(bytes, bits.size)
}

pub spec fn is_padding_from(bytes: [u8], position: Int) -> Bool {
  bytes.size == (position + 7) / 8
    and every at in position..8 * bytes.size { low_bits.bit_at(bytes, at) == 0 }
}

// Past the end of its bytes, a reader sees zeros.
pub type Reader { pub readonly bytes: [u8], pub readonly position: Size = 0 }

pub fn Reader.new(bytes: [u8]) -> Reader { Reader { bytes } }

// Whether these bits come next.
pub spec fn Reader.is_at(self, bits: [Int]) -> Bool { has_bits(@bytes, @position, bits) }

pub inline fn Reader.peek(self) -> u64 {
  claim @is_shown_by(result, max_field)

  low_bits.peek_at(@bytes, @position)
}

pub inline fn Reader.skip(edit self, bit_count: Size) { @position += bit_count }

// Whether a word's lowest bits, this many of them, are those that come next.
pub spec fn Reader.is_shown_by(self, word: u64, count: Int) -> Bool {
  low_bits.word_matches(word, @bytes, @position, 0, count)
}

pub inline fn Reader.next(edit self, width: Width) -> u64 {
  claim @position == old @position + width and @bytes == old @bytes
  claim result >> width == 0 and result == lowest((old self).peek(), width)

  // A field that was written here is what's read.
  claim every value: u64 {
    if value >> width == 0 and (old self).is_at(Field { value, width }.bits()) { result == value }
  } by {
    starts_word(Field { value, width }, @bytes, old @position, (old self).peek(), max_field)
  }

  value = lowest(@peek(), width)
  @skip(width)
  value
}

pub inline fn Reader.has_overrun(self) -> Bool { @position > 8 * @bytes.size }

// Whether the reader has used all of its bytes and no more, apart from a writer's padding.
pub fn Reader.is_finished(self) -> Bool {
  claim if is_padding_from(@bytes, @position) { result }

  (@position + 7) / 8 == @bytes.size and @peek() == 0
}

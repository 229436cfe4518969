// Codes the gaps between clusters.
//
// A region's rate gives it a scale. A gap is some whole hops of 2^scale pixels, and a remainder
// that's written as it is. A hop is always about the same share of the mean gap, so one prefix
// code suits every scale. Its symbol, a token, also says whether the cluster is a lone hit. That
// way a detector that sees little else pays a fraction of a bit for each shape, and not a whole
// bit.

import cursor/low_bits
import ./bits { Field, Reader, Writer }
import ./prefix { Code }

pub const token_width = 5

// At this scale or below, a token, a remainder and a shape fit in one field.
pub const max_scale = 16

pub type Scale = u8 where it <= max_scale
pub type TokenCode = Code where it.symbol_width == token_width

// The largest grid has this many slots.
pub const max_hops = 1 << 32

// A token for this many hops means this many or more. It's followed by a width, and then that many
// bits that say how many more.
pub const many_hops = 15
const width_width = 5

// The most bits that a gap can take.
pub const max_width = prefix.max_width + width_width + 31 + max_scale

// Returns the scale at which a mean gap is 2 to 4 hops, or the nearest that there is.
pub fn scale_for(mean_gap: Size) -> Scale {
  claim if 2 <= mean_gap < 4 << max_scale { 2 << Int(result) <= mean_gap < 4 << Int(result) }

  u8((u64(mean_gap).bit_width() - 2).clamp(0, max_scale))
}

// Returns the tokens' code for clusters that fall at random, of which this many were lone hits.
pub fn learn_tokens(lone_count: Size, cluster_count: Size) -> Code {
  require lone_count <= cluster_count
  claim result.is_canonical()

  // With about 3 hops to a gap, 3 in 10 of the gaps that reach a hop end in it.
  lone_share = (lone_count + 1) * 1024 / (cluster_count + 2)
  var weights = List<Size>(), reaching = 1 << 20
  for hops in 0..=many_hops {
    ending = if hops == many_hops { reaching } else { reaching * 3 / 10 }
    weights.push(ending * lone_share)
    weights.push(ending * (1024 - lone_share))
    reaching -= ending
  }

  Code.learn(token_width, weights)
}

// Returns all that's written for a number of hops.
pub fn hops_field(tokens: TokenCode, hops: Size, is_lone: Bool) -> Field {
  require hops <= max_hops
  claim never panics
  claim result.is_clean() and 1 <= result.width
  claim if hops < 128 { result.width <= bits.max_field / 2 }

  token = tokens.field(2 * min(hops, many_hops) + Int(not is_lone))
  if hops < many_hops { return token }

  // The highest bit of this number isn't written, since the width implies it.
  excess = u64(hops - many_hops + 1)
  width = excess.bit_width() - 1
  token
    .followed_by(Field { value: u64(width), width: width_width })
    .followed_by(Field { value: bits.lowest(excess, width), width })
}

// `rest` has at least the next 39 bits, which the reader hasn't passed yet.
pub data Hops { count: Size, is_lone: Bool, rest: u64 }

pub inline fn read_hops(tokens: TokenCode, edit reader: Reader) -> Hops {
  claim reader.bytes == old reader.bytes and reader.is_shown_by(result.rest, 39)
  claim old reader.position < reader.position <= old reader.position + bits.max_field
  claim result.count < 2 * max_hops

  // Every number of hops reads back, with any code.
  claim every hops in 0..max_hops + 1, is_lone: Bool {
    if (old reader).is_at(hops_field(tokens, hops, is_lone).bits()) {
      result.count == hops
        and result.is_lone == is_lone
        and reader.position == old reader.position + hops_field(tokens, hops, is_lone).width
    }
  } by {
    has_parts(tokens, hops, is_lone, old reader)
  }

  word = reader.peek()
  (token, width) = tokens.read(word)
  reader.skip(width)
  is_lone = token & 1 == 0
  if token >> 1 < many_hops {
    return Hops { count: token >> 1, is_lone, rest: word >> width }
  }

  excess_width = Int(reader.next(width_width))
  excess = (1 << excess_width) + Int(reader.next(excess_width))
  Hops { count: many_hops - 1 + excess, is_lone, rest: reader.peek() }
}

// A token that was written at some position reads back from a word that was loaded from there.
pub proof fn token_reads_back(
  tokens: TokenCode,
  hops: Size,
  is_lone: Bool,
  bytes: [u8],
  position: Int,
  word: u64,
) {
  require hops <= max_hops, bits.has_bits(bytes, position, hops_field(tokens, hops, is_lone).bits())
  require low_bits.word_matches(word, bytes, position, 0, bits.max_field)
  claim tokens.read(word).0 == 2 * min(hops, many_hops) + Int(not is_lone)
  claim if hops < many_hops {
    tokens.read(word).1 == hops_field(tokens, hops, is_lone).width
  }

  symbol = 2 * min(hops, many_hops) + Int(not is_lone)
  token = tokens.field(symbol)
  all = hops_field(tokens, hops, is_lone).bits()
  prove all == token.bits() + all[token.width..]
  bits.has_both(bytes, position, token.bits(), all[token.width..])
  bits.starts_word(token, bytes, position, word, bits.max_field)
  prefix.reads_back(tokens, symbol, word)
}

// What a reader finds where some hops were written.
proof fn has_parts(tokens: TokenCode, hops: Size, is_lone: Bool, reader: Reader) {
  require hops <= max_hops

  spec symbol = 2 * min(hops, many_hops) + Int(not is_lone)
  spec token = tokens.field(symbol)
  spec excess = u64(max(hops - many_hops + 1, 1))
  spec width = excess.bit_width() - 1
  spec prefix_bits = Field { value: u64(width), width: width_width }.bits()
  spec excess_bits = Field { value: bits.lowest(excess, width), width }.bits()
  claim 0 <= width < 32 and (1 << width) + bits.lowest(excess, width) == excess
  claim if reader.is_at(hops_field(tokens, hops, is_lone).bits()) {
    tokens.read(reader.peek()) == (symbol, token.width)
      and if hops >= many_hops {
        bits.has_bits(reader.bytes, reader.position + token.width, prefix_bits)
          and bits.has_bits(reader.bytes, reader.position + token.width + width_width, excess_bits)
      }
  }

  if reader.is_at(hops_field(tokens, hops, is_lone).bits()) {
    if hops >= many_hops {
      bits.has_both(reader.bytes, reader.position, token.bits() + prefix_bits, excess_bits)
      bits.has_both(reader.bytes, reader.position, token.bits(), prefix_bits)
    }

    bits.starts_word(token, reader.bytes, reader.position, reader.peek(), bits.max_field)
    prefix.reads_back(tokens, symbol, reader.peek())
  }
}

test scale_for {
  0       => 0
  3       => 0
  4       => 1
  1000    => 8
  1 << 40 => 16
}

test "hops read back, up to the most that a grid has" {
  tokens = learn_tokens(each(0, 500, 1000), 1000)
  (count, is_lone) = (each(0, 14, 15, 16, 17, 1000, 1 << 32), each(true, false))
  rest = Field { value: 0x55_5555_5555, width: 39 }
  var writer = Writer.append_to([])
  writer.make_room(max_width + rest.width)
  writer.put(hops_field(tokens, count, is_lone))
  writer.put(rest)

  bytes = writer.finish()
  var reader = Reader.new(bytes)
  expect read_hops(tokens, edit reader) == Hops { count, is_lone, rest: rest.value }
  reader.skip(rest.width)
  expect reader.is_finished()
}

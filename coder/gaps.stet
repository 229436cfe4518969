// Codes the gaps between clusters.
//
// A region's rate gives it a scale. A gap is some whole steps of 2^scale pixels, and a remainder
// that's written as it is. A step is always about the same share of the mean gap, so one prefix
// code suits every scale. Its symbol, a token, also says whether the cluster is a lone hit. That
// way a detector that sees little else pays a fraction of a bit for each shape, and not a whole
// bit.

import cursor/low_bits
import ./bits { Field, Reader, Writer }
import ./prefix { Code }

pub const token_width = 5

// At this scale or below, a token, a remainder and a shape fit in one field.
pub const max_scale = 16

pub type Scale = u8 where it <= max_scale
pub type TokenCode = Code where it.symbol_width == token_width

// The largest grid has this many slots.
pub const max_steps = 1 << 32

// A token for this many steps means this many or more. It's followed by a width, and then that many
// bits that say how many more.
pub const many_steps = 15
const width_width = 5

// The most bits that a gap can take.
pub const max_width = prefix.max_width + width_width + 31 + max_scale

// Returns the scale at which a mean gap is 2 to 4 steps, or the nearest that there is.
pub fn scale_for(mean_gap: Size) -> Scale {
  claim if 2 <= mean_gap < 4 << max_scale { 2 << Int(result) <= mean_gap < 4 << Int(result) }

  u8((u64(mean_gap).bit_width() - 2).clamp(0, max_scale))
}

// Returns the tokens' code for clusters that fall at random, of which this many were lone hits.
pub fn learn_tokens(lone_count: Size, cluster_count: Size) -> Code {
  require lone_count <= cluster_count
  claim result.is_canonical()

  // With about 3 steps to a gap, 3 in 10 of the gaps that reach a step end in it.
  lone_share = (lone_count + 1) * 1024 / (cluster_count + 2)
  var weights = List<Size>(), reaching = 1 << 20
  for steps in 0..=many_steps {
    ending = if steps == many_steps { reaching } else { reaching * 3 / 10 }
    weights.push(ending * lone_share)
    weights.push(ending * (1024 - lone_share))
    reaching -= ending
  }

  Code.learn(token_width, weights)
}

// Returns all that's written for a number of steps.
pub fn steps_field(tokens: TokenCode, steps: Size, is_lone: Bool) -> Field {
  require steps <= max_steps
  claim never panics
  claim result.is_clean() and 1 <= result.width
  claim if steps < 128 { result.width <= bits.max_field / 2 }

  token = tokens.field(2 * min(steps, many_steps) + Int(not is_lone))
  if steps < many_steps { return token }

  // The highest bit of this number isn't written, since the width implies it.
  excess = u64(steps - many_steps + 1)
  width = excess.bit_width() - 1
  token
    .followed_by(Field { value: u64(width), width: width_width })
    .followed_by(Field { value: bits.lowest(excess, width), width })
}

// `rest` has at least the next 39 bits, which the reader hasn't passed yet.
pub data Steps { count: Size, is_lone: Bool, rest: u64 }

pub inline fn read_steps(tokens: TokenCode, edit reader: Reader) -> Steps {
  claim reader.bytes == old reader.bytes and reader.is_shown_by(result.rest, 39)
  claim old reader.position < reader.position <= old reader.position + bits.max_field
  claim result.count < 2 * max_steps

  // Every number of steps reads back, with any code.
  claim every steps in 0..max_steps + 1, is_lone: Bool {
    if (old reader).is_at(steps_field(tokens, steps, is_lone).bits()) {
      result.count == steps
        and result.is_lone == is_lone
        and reader.position == old reader.position + steps_field(tokens, steps, is_lone).width
    }
  } by {
    has_parts(tokens, steps, is_lone, old reader)
  }

  word = reader.peek()
  (token, width) = tokens.read(word)
  reader.skip(width)
  is_lone = token & 1 == 0
  if token >> 1 < many_steps {
    return Steps { count: token >> 1, is_lone, rest: word >> width }
  }

  excess_width = Int(reader.next(width_width))
  excess = (1 << excess_width) + Int(reader.next(excess_width))
  Steps { count: many_steps - 1 + excess, is_lone, rest: reader.peek() }
}

// A token that was written at some position reads back from a word that was loaded from there.
pub proof fn token_reads_back(
  tokens: TokenCode,
  steps: Size,
  is_lone: Bool,
  bytes: [u8],
  position: Int,
  word: u64,
) {
  require steps <= max_steps,
    bits.has_bits(bytes, position, steps_field(tokens, steps, is_lone).bits())
  require low_bits.word_matches(word, bytes, position, 0, bits.max_field)
  claim tokens.read(word).0 == 2 * min(steps, many_steps) + Int(not is_lone)
  claim if steps < many_steps {
    tokens.read(word).1 == steps_field(tokens, steps, is_lone).width
  }

  symbol = 2 * min(steps, many_steps) + Int(not is_lone)
  token = tokens.field(symbol)
  all = steps_field(tokens, steps, is_lone).bits()
  prove all == token.bits() + all[token.width..]
  bits.has_both(bytes, position, token.bits(), all[token.width..])
  bits.starts_word(token, bytes, position, word, bits.max_field)
  prefix.reads_back(tokens, symbol, word)
}

// What a reader finds where some steps were written.
proof fn has_parts(tokens: TokenCode, steps: Size, is_lone: Bool, reader: Reader) {
  require steps <= max_steps

  spec symbol = 2 * min(steps, many_steps) + Int(not is_lone)
  spec token = tokens.field(symbol)
  spec excess = u64(max(steps - many_steps + 1, 1))
  spec width = excess.bit_width() - 1
  spec prefix_bits = Field { value: u64(width), width: width_width }.bits()
  spec excess_bits = Field { value: bits.lowest(excess, width), width }.bits()
  claim 0 <= width < 32 and (1 << width) + bits.lowest(excess, width) == excess
  claim if reader.is_at(steps_field(tokens, steps, is_lone).bits()) {
    tokens.read(reader.peek()) == (symbol, token.width)
      and if steps >= many_steps {
        bits.has_bits(reader.bytes, reader.position + token.width, prefix_bits)
          and bits.has_bits(reader.bytes, reader.position + token.width + width_width, excess_bits)
      }
  }

  if reader.is_at(steps_field(tokens, steps, is_lone).bits()) {
    if steps >= many_steps {
      bits.has_both(reader.bytes, reader.position, token.bits() + prefix_bits, excess_bits)
      bits.has_both(reader.bytes, reader.position, token.bits(), prefix_bits)
    }

    bits.starts_word(token, reader.bytes, reader.position, reader.peek(), bits.max_field)
    prefix.reads_back(tokens, symbol, reader.peek())
  }
}

test scale_for {
  0       => 0
  3       => 0
  4       => 1
  1000    => 8
  1 << 40 => 16
}

test "steps read back, up to the most that a grid has" {
  tokens = learn_tokens(each(0, 500, 1000), 1000)
  (count, is_lone) = (each(0, 14, 15, 16, 17, 1000, 1 << 32), each(true, false))
  rest = Field { value: 0x55_5555_5555, width: 39 }
  var writer = Writer.append_to([])
  writer.make_room(max_width + rest.width)
  writer.put(steps_field(tokens, count, is_lone))
  writer.put(rest)

  bytes = writer.finish()
  var reader = Reader.new(bytes)
  expect read_steps(tokens, edit reader) == Steps { count, is_lone, rest: rest.value }
  reader.skip(rest.width)
  expect reader.is_finished()
}

// Prefix codes that give common symbols the shortest codes.
//
// A code is for the symbols that fit in some number of bits. One that's too rare to have a code of
// its own is written as an escape code and then those bits, so every symbol can always be written.

import ./bits { Field }

// One lookup in a table of this many bits reads any code.
const max_length = 12
const max_symbol_width = 11

// The most bits that a symbol can take.
pub const max_width = max_length + max_symbol_width

pub type SymbolWidth = Int where 1 <= it <= max_symbol_width
type Length = u8 where it <= max_length

pub type Code {
  symbol_width: SymbolWidth,

  // The length of each symbol's own code, or 0 if it has none, and then the length of the escape.
  pub readonly lengths: List<u8>,

  // What to write for each symbol.
  fields: List<Field>,

  // For each value of the next bits, the symbol whose code they start with, times 16, plus that
  // code's length. The escape counts as the symbol after the last.
  lookup: Box<[u16; 1 << max_length]>,
}
  claim every field in @fields { field.is_clean() }

// Returns the best code for symbols that were seen this many times.
pub fn Code.learn(symbol_width: SymbolWidth, weights: [Size]) -> Code {
  require weights.size == 1 << symbol_width

  // The commonest symbol always passes this test, and if nothing was seen then all of them do.
  total = weights.sum()
  var leaves = List<(Int, Int)>(), escape_weight = 0
  for symbol, weight in weights {
    if weight >= total.ceil_div(1 << max_symbol_width) {
      leaves.push((max(weight, 1), symbol))
    } else {
      escape_weight += weight
    }
  }

  leaves.push((escape_weight, weights.size))
  leaves.sort()
  var lengths = List.filled(weights.size + 1, u8(0))
  for rank, length in best_lengths(leaves.map(leaf => leaf.0)) { lengths[leaves[rank].1] = length }
  Code.of_lengths(symbol_width, lengths) else panic("package-merge makes a complete code")
}

// Returns the canonical code with these lengths. It's none unless there's an escape, and every
// string of bits starts with exactly one code.
pub fn Code.of_lengths(symbol_width: SymbolWidth, lengths: [u8]) -> Code? {
  escape = 1 << symbol_width
  if lengths.size != escape + 1 or lengths[escape] == 0 { return none }
  if lengths.any(length => length > max_length) { return none }
  space = lengths.sum(length => if length == 0 { 0 } else { 1 << (max_length - Int(length)) })
  if space != 1 << max_length { return none }

  var fields = List.filled(lengths.size, bits.nothing)
  var lookup = Box.of([u16(0); 1 << max_length]), next: u64 = 0
  for length in 1..=max_length {
    invariant every field in fields { field.is_clean() }

    next *= 2
    for symbol in 0..lengths.size {
      invariant every field in fields { field.is_clean() }

      if lengths[symbol] != length { continue }

      // A code is written starting from its highest bit.
      value = next.reverse_bits() >> (64 - length)
      fields[symbol] = Field { value, width: length }
      for at in Int(value)..1 << max_length by 1 << length {
        lookup[at] = u16(symbol * 16 + length)
      }

      next += 1
    }
  }

  escape_field = fields.remove(escape)
  for symbol in 0..escape {
    invariant every field in fields { field.is_clean() }

    if lengths[symbol] == 0 {
      fields[symbol] = escape_field.followed_by(Field { value: u64(symbol), width: symbol_width })
    }
  }

  Code { symbol_width, lengths, fields, lookup }
}

pub inline fn Code.field(self, symbol: Int) -> Field { @fields[symbol] }

// Returns the symbol that starts the word, and how many bits it takes.
pub inline fn Code.read(self, word: u64) -> (Int, Int) {
  entry = Int(@lookup[Int(bits.lowest(word, max_length))])
  (symbol, length) = (entry >> 4, entry & 15)
  if symbol < @fields.size { return (symbol, length) }

  (Int(bits.lowest(word >> length, @symbol_width)), length + @symbol_width)
}

// Returns the lengths that take the fewest bits in all, by Larmore and Hirschberg's package-merge.
fn best_lengths(weights: [Int]) -> List<Length> {
  require 2 <= weights.size <= 1 << max_length, weights.is_sorted()

  // Each level has the weights, and the items of the level before in pairs, from lightest up.
  leaves = weights.map(weight => Item { weight, is_pair: false })
  var levels: List<List<Item>> = [leaves]
  for level in 1..max_length {
    below = levels[level - 1]
    pairs = List.filled_by(below.size / 2, i => {
      Item { weight: below[2 * i].weight + below[2 * i + 1].weight, is_pair: true }
    })

    levels.push((leaves + pairs).sorted_by(item => item.weight))
  }

  // A symbol's length is the number of levels in which it's among the items that are used.
  var lengths = List<Length>(), used = 2 * weights.size - 2
  lengths.grow_by(weights.size, 0)
  for items in reverse levels {
    pair_count = items[..used].count(item => item.is_pair)
    for rank in 0..used - pair_count { lengths[rank] += 1 }
    used = 2 * pair_count
  }

  lengths
}

data Item { weight: Int, is_pair: Bool }

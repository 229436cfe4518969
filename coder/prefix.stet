// Prefix codes that give common symbols the shortest codes.
//
// A code is for the symbols that fit in some number of bits. One that's too rare to have a code of
// its own is written as an escape code and then those bits, so every symbol can always be written.

part proofs/prefix

import ./bits { Field }

// One lookup in a table of this many bits reads any code.
const max_length = 12
const lookup_size = 1 << max_length
const max_symbol_width = 11

// The most bits that a symbol can take.
pub const max_width = max_length + max_symbol_width

pub type SymbolWidth = Int where 1 <= it <= max_symbol_width
type Length = u8 where it <= max_length

pub type Code {
  pub readonly symbol_width: SymbolWidth,

  // The length of each symbol's own code, or 0 if it has none, and then the length of the escape.
  pub readonly lengths: List<u8>,

  // What to write for each symbol.
  fields: List<Field>,

  // For each value of the next bits, the symbol whose code they start with, times 16, plus that
  // code's length. The escape counts as the symbol after the last.
  lookup: Box<[u16; lookup_size]>,
}
  claim @fields.size == 1 << @symbol_width and @lengths.size == @fields.size + 1
  claim every length in @lengths { length <= max_length }
  claim is_prefix_table(@lookup)
  claim every symbol in 0..@fields.size {
    is_code_of(symbol, @fields[symbol], @lookup, @symbol_width)
  }

// Whether it's the code that its lengths make, so that those are all that has to be saved.
pub spec fn Code.is_canonical(self) -> Bool { Code.of_lengths(@symbol_width, @lengths) == self }

// Whether no symbol has a longer code than one that has less weight.
pub spec fn Code.follows(self, weights: [Int]) -> Bool {
  weights.size == 1 << @symbol_width
    and every commoner in 0..weights.size, rarer in 0..weights.size {
      if weights[commoner] > weights[rarer] { @field(commoner).width <= @field(rarer).width }
    }
}

// Returns the best code for symbols that were seen this many times.
pub fn Code.learn(symbol_width: SymbolWidth, weights: [Size]) -> Code {
  require weights.size == 1 << symbol_width
  claim result.symbol_width == symbol_width and result.is_canonical()

  // An escape and 11 bits are as long as any code, so then a commoner symbol's is never longer.
  claim if symbol_width == max_symbol_width { result.follows(weights) }

  // The commonest symbol always passes this test, and if nothing was seen then all of them do.
  least = weights.sum().ceil_div(1 << max_symbol_width)
  var leaves = List<(Int, Int)>(), escape_weight = 0
  for symbol, weight in weights {
    invariant are_leaves(leaves, weights, least, symbol)

    if weight >= least { leaves.push((max(weight, 1), symbol)) } else { escape_weight += weight }
  }

  leaves.push((escape_weight, weights.size))
  leaves.sort()
  var lengths = List.filled(weights.size + 1, u8(0))
  best = best_lengths(leaves.map(leaf => leaf.0))
  for rank, length in best {
    invariant lengths.size == weights.size + 1 and have_lengths(leaves[..rank], best, lengths)

    lengths[leaves[rank].1] = length
  }

  proof lengths_follow(leaves, best, lengths, weights, least)
  Code.of_lengths(symbol_width, lengths) else panic("package-merge makes a complete code")
}

// Returns the canonical code with these lengths. It's none unless there's an escape, and every
// string of bits starts with exactly one code.
pub fn Code.of_lengths(symbol_width: SymbolWidth, lengths: [u8]) -> Code? {
  claim never panics
  claim terminates
  claim if result is some(code) {
    code.symbol_width == symbol_width and code.lengths == lengths
  }

  claim if result is some(code) {
    lengths[1 << symbol_width] > 0 and every symbol in 0..1 << symbol_width {
      code.field(symbol).width
        == if lengths[symbol] > 0 {
          Int(lengths[symbol])
        } else {
          lengths[1 << symbol_width] + symbol_width
        }
    }
  }

  escape = 1 << symbol_width
  if lengths.size != escape + 1 or lengths[escape] == 0 { return none }
  if lengths.any(length => length > max_length) { return none }

  // Each code takes the next share of the strings of `max_length` bits, in their sorted order.
  var fields = List.filled(lengths.size, bits.nothing)
  var lookup = Box.of([u16(0); lookup_size]), used = 0
  for length in 1..max_length + 1 {
    for symbol in 0..lengths.size {
      invariant is_partly_assigned(lengths, fields, lookup, used, length, symbol)

      if lengths[symbol] != length { continue }
      if used == lookup_size { return none }

      proof next_code_fits(used, length)
      spec before = (fields, lookup)
      fields[symbol] = Field { value: reversed(used), width: length }
      fill_lookup(fields[symbol], u16(symbol * 16 + length), edit lookup)
      proof assigned_one(lengths, before.0, before.1, fields, lookup, used, length, symbol)
      used += lookup_size >> length
    }

    proof assigned_length(lengths, fields, lookup, used, length)
  }

  if used != lookup_size { return none }
  proof assigned_all(lengths, fields, lookup)
  escape_field = fields.remove(escape)
  for symbol in 0..escape {
    if lengths[symbol] == 0 {
      fields[symbol] = escape_field.followed_by(Field { value: u64(symbol), width: symbol_width })
    }
  }

  prove every symbol in 0..escape { is_code_of(symbol, fields[symbol], lookup, symbol_width) } by {
    if lengths[symbol] == 0 {
      escaped_reads_back(symbol, escape_field, lookup, symbol_width)
    }
  }

  Code { symbol_width, lengths, fields, lookup }
}

// A code is written starting from its highest bit.
inline fn reversed(string: Int) -> u64 {
  require 0 <= string < lookup_size

  u64(string).reverse_bits() >> (64 - max_length)
}

// Stores the entry for each string of bits that starts with the code.
fn fill_lookup(code: Field, entry: u16, edit lookup: [u16; lookup_size]) {
  proved require code.is_clean() and code.width <= max_length
  claim never panics
  claim terminates
  claim every at in 0..lookup_size {
    lookup[at] == if code.starts(u64(at)) { entry } else { (old lookup)[at] }
  }

  for rest in 0..lookup_size >> code.width {
    invariant every at in 0..lookup_size {
      lookup[at]
        == if code.starts(u64(at)) and at >> code.width < rest { entry } else { (old lookup)[at] }
    }

    lookup[Int(code.value) | rest << code.width] = entry
    proof only_string(code, rest)
  }
}

pub inline fn Code.field(self, symbol: Int) -> Field {
  require 0 <= symbol < 1 << @symbol_width
  claim never panics
  claim result.is_clean() and 1 <= result.width <= max_length + @symbol_width
  claim @read(result.value) == (symbol, result.width)

  @fields[symbol]
}

// Returns the symbol that starts the word, and how many bits it takes.
pub inline fn Code.read(self, word: u64) -> (Int, Int) {
  claim never panics
  claim 0 <= result.0 < 1 << @symbol_width and 1 <= result.1 <= max_length + @symbol_width
  claim result == symbol_at(word, @lookup, @symbol_width)

  entry = Int(@lookup[Int(bits.lowest(word, max_length))])
  (symbol, length) = (entry >> 4, entry & 15)
  if symbol < @fields.size { return (symbol, length) }

  (Int(bits.lowest(word >> length, @symbol_width)), length + @symbol_width)
}

// What's read depends only on the bits that it takes. So a shorter table can stand in for `read`.
pub proof fn ignores_later_bits(code: Code, word: u64, other: u64) {
  require bits.lowest(word, code.read(word).1) == bits.lowest(other, code.read(word).1)
  claim code.read(other) == code.read(word)

  same_symbol_at(word, other, code.lookup, code.symbol_width)
}

// With any code, trained or loaded, a symbol reads back whatever follows it.
pub proof fn reads_back(code: Code, symbol: Int, word: u64) {
  require 0 <= symbol < 1 << code.symbol_width, code.field(symbol).starts(word)
  claim code.read(word) == (symbol, code.field(symbol).width)

  ignores_later_bits(code, code.field(symbol).value, word)
}

// Returns the lengths that take the fewest bits in all, by Larmore and Hirschberg's package-merge.
fn best_lengths(weights: [Int]) -> List<Length> {
  require 2 <= weights.size <= 1 << max_length, weights.is_sorted()
  claim result.size == weights.size and never_grow(result)

  // Each level has the weights, and the items of the level before in pairs, from lightest up.
  leaves = weights.map(weight => Item { weight, is_pair: false })
  var levels: List<List<Item>> = [leaves]
  for level in 1..max_length - 1 {
    below = levels[level - 1]
    pairs = List.filled_by(below.size / 2, i => {
      Item { weight: below[2 * i].weight + below[2 * i + 1].weight, is_pair: true }
    })

    levels.push((leaves + pairs).sorted_by(item => item.weight))
  }

  // A symbol's length is the number of levels in which it's among the items that are used. One more
  // level would use every symbol, and two pairs fewer than that, so it isn't built.
  var lengths = List<Length>(), used = 2 * (weights.size - 2)
  lengths.grow_by(weights.size, 1)
  for items in reverse levels {
    pair_count = items[..used].count(item => item.is_pair)
    for rank in 0..used - pair_count { lengths[rank] += 1 }

    used = 2 * pair_count
  }

  lengths
}

data Item { weight: Int, is_pair: Bool }

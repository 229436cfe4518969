part of prefix

spec fn entry_at(word: u64, lookup: [u16; lookup_size]) -> Int {
  Int(lookup[Int(bits.lowest(word, max_length))])
}

spec fn symbol_at(word: u64, lookup: [u16; lookup_size], symbol_width: SymbolWidth) -> (Int, Int) {
  entry = entry_at(word, lookup)
  if entry / 16 < 1 << symbol_width { return (entry / 16, entry % 16) }
  (Int(bits.lowest(word >> (entry % 16), symbol_width)), entry % 16 + symbol_width)
}

// Strings that agree for the length of an entry's code have the same entry.
spec fn is_prefix_table(lookup: [u16; lookup_size]) -> Bool {
  (every at in 0..lookup_size { 1 <= lookup[at] % 16 <= max_length }) and is_consistent(lookup)
}

spec fn is_consistent(lookup: [u16; lookup_size]) -> Bool {
  opaque
  every at in 0..lookup_size {
    every other in 0..lookup_size {
      if bits.lowest(u64(at), lookup[at] % 16) == bits.lowest(u64(other), lookup[at] % 16) {
        lookup[other] == lookup[at]
      }
    }
  }
}

spec fn is_code_of(
  symbol: Int,
  field: Field,
  lookup: [u16; lookup_size],
  symbol_width: SymbolWidth,
) -> Bool {
  field.is_clean() and symbol_at(field.value, lookup, symbol_width) == (symbol, field.width)
}

proof fn same_symbol_at(
  word: u64,
  other: u64,
  lookup: [u16; lookup_size],
  symbol_width: SymbolWidth,
) {
  spec width = symbol_at(word, lookup, symbol_width).1

  require is_prefix_table(lookup), bits.lowest(word, width) == bits.lowest(other, width)

  claim symbol_at(other, lookup, symbol_width) == symbol_at(word, lookup, symbol_width)

  length = entry_at(word, lookup) % 16
  bits.agree_in_part(word, other, width, 0, length)
  bits.lowest_twice(word, max_length, length)
  bits.lowest_twice(other, max_length, length)
  if width > length { bits.agree_in_part(word, other, width, length, symbol_width) }
}

proof fn escaped_reads_back(
  symbol: Int,
  escape: Field,
  lookup: [u16; lookup_size],
  symbol_width: SymbolWidth,
) {
  require is_prefix_table(lookup), 0 <= symbol < 1 << symbol_width
  require escape.is_clean(), escape.width <= max_length
  require entry_at(escape.value, lookup) == (16 << symbol_width) + escape.width

  spec field = escape.followed_by(Field { value: u64(symbol), width: symbol_width })
  claim is_code_of(symbol, field, lookup, symbol_width)

  prove bits.lowest(field.value, escape.width) == bits.lowest(escape.value, escape.width) by bits
  prove bits.lowest(field.value >> escape.width, symbol_width) == symbol by bits
  bits.lowest_twice(field.value, max_length, escape.width)
}

// Whether `Code.of_lengths` has passed a symbol, when it's at `length` and `next`.
spec fn is_assigned(lengths: [u8], symbol: Int, length: Int, next: Int) -> Bool {
  0 <= symbol < lengths.size
    and (0 < lengths[symbol] < length or (lengths[symbol] == length and symbol < next))
}

// Where a string of bits comes in sorted order.
spec fn rank_of(at: Int) -> Int {
  opaque

  require 0 <= at < lookup_size
  claim 0 <= result < lookup_size

  Int(reversed(at))
}

// The first `used` strings have the entry of a code that they start with, and of no other.
spec fn is_partly_assigned(
  lengths: [u8],
  fields: [Field],
  lookup: [u16; lookup_size],
  used: Int,
  length: Int,
  next: Int,
) -> Bool {
  fields.size == lengths.size
    and 0 <= used <= lookup_size
    and 1 <= length <= max_length + 1
    and used % max(lookup_size >> length, 1) == 0
    and has_entries(lengths, fields, lookup, used, length, next)
    and has_codes(lengths, fields, lookup, used, length, next)
}

spec fn has_entries(
  lengths: [u8],
  fields: [Field],
  lookup: [u16; lookup_size],
  used: Int,
  length: Int,
  next: Int,
) -> Bool {
  require fields.size == lengths.size

  every at in 0..lookup_size {
    if rank_of(at) < used {
      is_assigned(lengths, lookup[at] / 16, length, next)
        and fields[lookup[at] / 16].starts(u64(at))
    }
  }
}

spec fn has_codes(
  lengths: [u8],
  fields: [Field],
  lookup: [u16; lookup_size],
  used: Int,
  length: Int,
  next: Int,
) -> Bool {
  require fields.size == lengths.size

  every symbol in 0..lengths.size {
    if is_assigned(lengths, symbol, length, next) {
      fields[symbol].is_clean()
        and fields[symbol].width == lengths[symbol]
        and lengths[symbol] <= max_length
        and every at in 0..lookup_size {
          if fields[symbol].starts(u64(at)) {
            rank_of(at) < used and lookup[at] == symbol * 16 + lengths[symbol]
          }
        }
    }
  }
}

proof fn code_takes_next_strings(used: Int, length: Int, at: Int) {
  require 0 <= used < lookup_size, 1 <= length <= max_length, 0 <= at < lookup_size
  require used % (lookup_size >> length) == 0
  claim Field { value: reversed(used), width: length }.starts(u64(at))
    == (used <= rank_of(at) < used + (lookup_size >> length))

  prove used & ((lookup_size >> length) - 1) == 0 by { cases length }
  prove (bits.lowest(u64(at), length) == reversed(used))
    == (used <= reversed(at) < used + (lookup_size >> length)) by bits
}

proof fn next_code_fits(used: Int, length: Int) {
  require 0 <= used < lookup_size, 1 <= length <= max_length, used % (lookup_size >> length) == 0
  claim reversed(used) >> length == 0
  claim used + (lookup_size >> length) <= lookup_size
  claim (used + (lookup_size >> length)) % (lookup_size >> length) == 0
}

proof fn assigned_one(
  lengths: [u8],
  old_fields: [Field],
  old_lookup: [u16; lookup_size],
  fields: [Field],
  lookup: [u16; lookup_size],
  used: Int,
  length: Int,
  symbol: Int,
) {
  require is_partly_assigned(lengths, old_fields, old_lookup, used, length, symbol)
  require used < lookup_size,
    length <= max_length,
    0 <= symbol < lengths.size,
    lengths[symbol] == length
  require fields == old_fields.with_item_at(symbol, Field { value: reversed(used), width: length })
  require every at in 0..lookup_size {
    lookup[at]
      == if fields[symbol].starts(u64(at)) { symbol * 16 + length } else { Int(old_lookup[at]) }
  }

  claim is_partly_assigned(
    lengths,
    fields,
    lookup,
    used + (lookup_size >> length),
    length,
    symbol + 1,
  )

  next_code_fits(used, length)
  prove every at in 0..lookup_size {
    fields[symbol].starts(u64(at)) == (used <= rank_of(at) < used + (lookup_size >> length))
  } by {
    code_takes_next_strings(used, length, at)
  }
}

proof fn assigned_length(
  lengths: [u8],
  fields: [Field],
  lookup: [u16; lookup_size],
  used: Int,
  length: Int,
) {
  require is_partly_assigned(lengths, fields, lookup, used, length, lengths.size),
    length <= max_length
  claim is_partly_assigned(lengths, fields, lookup, used, length + 1, 0)
}

proof fn assigned_all(lengths: [u8], fields: [Field], lookup: [u16; lookup_size]) {
  require is_partly_assigned(lengths, fields, lookup, lookup_size, max_length + 1, 0)
  require every length in lengths { length <= max_length }
  claim is_prefix_table(lookup)
  claim every symbol in 0..lengths.size {
    if lengths[symbol] > 0 {
      fields[symbol].is_clean()
        and fields[symbol].width == lengths[symbol]
        and entry_at(fields[symbol].value, lookup) == symbol * 16 + lengths[symbol]
    }
  } by {
    prove fields[symbol].value < lookup_size
      and bits.lowest(fields[symbol].value, max_length) == fields[symbol].value
      and fields[symbol].starts(fields[symbol].value)
  }
}

proof fn only_string(code: Field, rest: Int) {
  require code.is_clean(), code.width <= max_length, 0 <= rest < lookup_size >> code.width
  claim every at in 0..lookup_size {
    (code.starts(u64(at)) and at >> code.width == rest)
      == (at == Int(code.value) | rest << code.width)
  }
}

// ## Why a commoner symbol's code is never longer

spec fn never_grow(lengths: [u8]) -> Bool {
  every later in 0..lengths.size, at in 0..later + 1 { 1 <= lengths[later] <= lengths[at] }
}

// Whether each of the first few symbols has a leaf just if its weight is at least `least`.
spec fn are_leaves(leaves: [(Int, Int)], weights: [Int], least: Int, count: Int) -> Bool {
  count <= weights.size
    and (every (weight, symbol) in leaves {
      symbol == weights.size
        or (0 <= symbol < count and weights[symbol] >= least and weight == max(weights[symbol], 1))
    })
    and every symbol in 0..count {
      if weights[symbol] >= least { leaves.has((max(weights[symbol], 1), symbol)) }
    }
}

// Whether each symbol has the best length for one of its leaves, or 0 if it has none.
spec fn have_lengths(leaves: [(Int, Int)], best: [u8], lengths: [u8]) -> Bool {
  leaves.size <= best.size
    and (every (_, symbol) in leaves { lengths.get(symbol) is some(length) and length > 0 })
    and every symbol, length in lengths {
      length == 0 or any rank, leaf in leaves { leaf.1 == symbol and best[rank] == length }
    }
}

proof fn lengths_follow(
  leaves: [(Int, Int)],
  best: [u8],
  lengths: [u8],
  weights: [Size],
  least: Int,
) {
  require are_leaves(leaves, weights, least, weights.size),
    have_lengths(leaves, best, lengths),
    never_grow(best)
  require lengths.size > weights.size, least == weights.sum().ceil_div(1 << max_symbol_width)
  require every later in 0..leaves.size, at in 0..later { leaves[at].0 <= leaves[later].0 }
  claim every commoner in 0..weights.size, rarer in 0..weights.size {
    if weights[commoner] > weights[rarer] and lengths[rarer] > 0 {
      0 < lengths[commoner] <= lengths[rarer]
    }
  }
}

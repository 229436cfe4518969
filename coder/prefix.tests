import random

fn code_for(symbol_width: SymbolWidth, first_weights: [Size]) -> Code {
  var weights = copy first_weights
  weights.grow_to(1 << symbol_width, 0)
  Code.learn(symbol_width, weights)
}

fn reads_every_symbol(code: Code) -> Bool {
  for symbol, field in code.fields {
    for after in [u64(0), u64.max_value()] {
      if code.read(field.value | (after <<% field.width)) != (symbol, field.width) { return false }
    }
  }

  true
}

test "a code, worked by hand" {
  code = code_for(2, [2, 9, 0, 4])
  expect code.lengths == [3, 1, 0, 2, 3]
  expect code.fields.map(field => (field.value, field.width))
    == [(0b011, 3), (0b0, 1), (0b10_111, 5), (0b01, 2)]
}

test "every symbol reads back, and a commoner one is never longer" (seen: List<u32>) {
  weights: List<Size> = seen.first_items(64).map(weight => Size(weight))
  code = code_for(max_symbol_width, weights)
  expect reads_every_symbol(code)
  for a, commoner in weights {
    for b, rarer in weights {
      if commoner > rarer { expect code.field(a).width <= code.field(b).width }
    }
  }
}

test "nothing seen, one symbol seen, and all seen alike" {
  expect reads_every_symbol(code_for(max_symbol_width, []))
  expect code_for(max_symbol_width, [0, 1]).field(1).width == 1
  expect reads_every_symbol(code_for(max_symbol_width, List.filled(2048, 7)))
}

// No claim rules out the panic in `Code.learn`, so this gives it ties, zeros and whole alphabets.
test "any weights make a complete code" (seed: Int) {
  set_time_limit(120s)
  var rng = random.new(seed)
  symbol_width = [5, 6, max_symbol_width][rng.below(3)]
  (least, widest, seen_share) = (rng.below(3), rng.between(0, 40), rng.float().powi(3))
  weights = List.filled_by(1 << symbol_width, _ => {
    Size(least + if rng.chance(seen_share) { rng.below(1 << rng.between(0, widest)) } else { 0 })
  })

  expect reads_every_symbol(Code.learn(symbol_width, weights))
}

test "lengths are Huffman's, up to the limit" {
  expect best_lengths([1, 1, 2, 4, 8]) == [4, 4, 3, 2, 1]
  expect best_lengths([5, 5, 5, 6]) == [2, 2, 2, 2]

  // Huffman's code for these would have 13 bits.
  expect best_lengths([1] + List.filled_by(13, i => 3.pow(i)))
    == [12, 12, 12, 12, 10, 9, 8, 7, 6, 5, 4, 3, 2, 1]
}

test "lengths that don't make a complete code with an escape are refused" {
  expect Code.of_lengths(1, [1, 2, 2]) is not none
  expect Code.of_lengths(1, [1, 1, 0]) is none
  expect Code.of_lengths(1, [1, 1, 1]) is none
  expect Code.of_lengths(1, [2, 2, 2]) is none
  expect Code.of_lengths(1, [1, 13, 1]) is none
  expect Code.of_lengths(1, [1, 1]) is none
}

// The plain version of package-merge, which builds the last level too.
fn plain_lengths(weights: [Int]) -> List<Length> {
  leaves = weights.map(weight => Item { weight, is_pair: false })
  var levels: List<List<Item>> = [leaves]
  for level in 1..max_length {
    below = levels[level - 1]
    pairs = List.filled_by(below.size / 2, i => {
      Item { weight: below[2 * i].weight + below[2 * i + 1].weight, is_pair: true }
    })

    levels.push((leaves + pairs).sorted_by(item => item.weight))
  }

  var lengths = List<Length>(), used = 2 * weights.size - 2
  lengths.grow_by(weights.size, 0)
  for items in reverse levels {
    pair_count = items[..used].count(item => item.is_pair)
    for rank in 0..used - pair_count { lengths[rank] += 1 }
    used = 2 * pair_count
  }

  lengths
}

test "lengths are the plain version's" (seed: Int) {
  var rng = random.new(seed)
  (count, widest) = (rng.between(2, if rng.chance(0.05) { 2049 } else { 30 }), rng.between(1, 30))
  weights = List.filled_by(count, _ => rng.below(1 << rng.between(0, widest))).sorted()
  expect best_lengths(weights) == plain_lengths(weights)
}

// A slow and obvious encoder, written from FORMAT.md. It uses nothing of the package but a saved
// model's bytes. A round trip would still pass if the encoder and decoder shared a mistake, or if
// training counted wrongly.

import crc
import cursor { Cursor }
import electrons
import random

type Bits = List<Int>

fn bits_of(number: Int, width: Int) -> Bits { List.filled_by(width, bit => (number >> bit) & 1) }

// Returns each symbol's bits.
fn read_code(symbol_width: Int, edit input: Cursor) -> List<Bits> {
  escape = 1 << symbol_width
  var lengths = input.bytes(escape / 2).flat_map(byte => [Int(byte) % 16, Int(byte) / 16].list())
  lengths.push(input.u8())

  var codes = Map<Int, Bits>(), used = 0
  for symbol in lengths.sorted_indexes((a, b) => a < b) {
    length = lengths[symbol]
    if length == 0 { continue }
    codes[symbol] = bits_of(used >> (12 - length), length).reversed()
    used += 1 << (12 - length)
  }

  List.filled_by(escape, symbol => {
    if lengths[symbol] > 0 { codes[symbol] } else { codes[escape] + bits_of(symbol, symbol_width) }
  })
}

fn dropped_from(number: Int) -> Int {
  var dropped = 0
  while number >> dropped >= 8 { dropped += 1 }
  dropped
}

fn symbol_of(number: Int) -> Int { 4 * dropped_from(number) + (number >> dropped_from(number)) }

fn number_bits(code: [Bits], number: Int) -> Bits {
  code[symbol_of(number)] + bits_of(number, dropped_from(number))
}

fn hot_number(count: Int, usual: Int) -> Int {
  difference = (count - usual + 32_768).floor_mod(65_536) - 32_768
  if difference >= 0 { 2 * difference } else { -2 * difference - 1 }
}

data Plain {
  width: Int,
  height: Int,
  scales: List<u8>,
  usual_counts: Map<Int, Int>,
  tokens: List<Bits>,
  shapes: List<Bits>,
  counts: List<Bits>,
  hot: List<Bits>,
  fingerprint: u32,
}

fn read_model(bytes: [u8]) -> Plain {
  var input = cursor.new(bytes[5..]), usual_counts = Map<Int, Int>()
  width = Int(input.le32())
  height = Int(input.le32())
  scales = copy input.bytes(width.ceil_div(32) * height.ceil_div(32))
  for _ in 0..input.varint_size() {
    (x, y, usual) = (Int(input.le16()), Int(input.le16()), Int(input.le16()))
    usual_counts[y * width + x] = usual
  }

  tokens = read_code(5, edit input)
  shapes = read_code(11, edit input)
  counts = read_code(6, edit input)
  hot = read_code(6, edit input)
  Plain {
    width,
    height,
    scales,
    usual_counts,
    tokens,
    shapes,
    counts,
    hot,
    fingerprint: input.le32(),
  }
}

// Returns the index of each of a region's pixels, by its x and y in the region.
fn Plain.pixels_of(self, region: Int) -> Map<(Int, Int), Int> {
  (left, top) = (region % @width.ceil_div(32) * 32, region / @width.ceil_div(32) * 32)
  var pixels = Map<(Int, Int), Int>()
  for y in top..min(top + 32, @height) {
    for x in left..min(left + 32, @width) { pixels[(x - left, y - top)] = y * @width + x }
  }

  pixels
}

fn Plain.hop_bits(self, hops: Int, shape: Int) -> Bits {
  token = @tokens[2 * min(hops, 15) + Int(shape != 0)]
  if hops < 15 { return token }
  highest = (hops - 14).to_radix(2, 1).size - 1
  token + bits_of(highest, 5) + bits_of(hops - 14, highest)
}

const window = [(1, 0), (2, 0), (-1, 1), (0, 1), (1, 1), (2, 1), (-1, 2), (0, 2), (1, 2), (2, 2)]

// Removes the cluster at this anchor from the free hits, and returns its shape and its counts.
fn take_cluster(x: Int, y: Int, edit free: Map<(Int, Int), Int>) -> (Int, List<Int>) {
  var joined: List<(Int, Int)> = [(0, 0)]
  for _ in window {
    for (right, down) in window {
      touches = joined.any(cell => (cell.0 - right).abs() <= 1 and (cell.1 - down).abs() <= 1)
      if touches and free.has((x + right, y + down)) { joined.push_unique((right, down)) }
    }
  }

  var shape = 0, counts = List<Int>()
  for cell in joined.sorted_by(cell => (cell.1, cell.0)) {
    if window.find(cell) is some(bit) { shape += 1 << bit }
    counts.push(free.swap_remove((x + cell.0, y + cell.1)) else panic("a joined cell is free"))
  }

  (if counts.any(count => count > 1) { shape + 1024 } else { shape }, counts)
}

// Returns each cluster's anchor, shape and counts.
fn Plain.clusters_in(self, region: Int, exposure: [u16]) -> List<(Int, Int, List<Int>)> {
  var free = @pixels_of(region), clusters = List<(Int, Int, List<Int>)>()
  free.retain((_, pixel) => exposure[pixel] > 0 and not @usual_counts.has(pixel))
  for place in free.keys() { free[place] = exposure[free[place]] }
  for (x, y) in free.keys() {
    if not free.has((x, y)) { continue }
    (shape, counts) = take_cluster(x, y, edit free)
    clusters.push((32 * y + x, shape, counts))
  }

  clusters
}

fn Plain.sparse_bits(self, exposure: [u16]) -> Bits {
  var out: Bits = [0]
  for pixel, usual in @usual_counts { out += number_bits(@hot, hot_number(exposure[pixel], usual)) }

  for scale in Set.of(@scales.sorted()) {
    var first_slot = 0, last_anchor = -1
    for region, its_scale in @scales {
      if its_scale != scale { continue }
      for (anchor, shape, counts) in @clusters_in(region, exposure) {
        gap = first_slot + anchor - last_anchor - 1
        last_anchor += gap + 1
        out += @hop_bits(gap >> scale, shape) + bits_of(gap, scale)
        if shape != 0 { out += @shapes[shape] }
        if shape >= 1024 { out += counts.flat_map(count => number_bits(@counts, count)) }
      }

      first_slot += 1024
    }

    out += @hop_bits((first_slot - last_anchor - 1).ceil_div(1 << scale), 0)
  }

  out
}

fn count_bits(count: Int, mode: Int) -> Bits {
  if mode == 15 { return bits_of(count, 16) }
  zeros = count >> (mode - 1)
  if zeros >= 12 { return List.filled(12, 0) + bits_of(count, 16) }
  List.filled(zeros, 0) + [1] + bits_of(count, mode - 1)
}

fn Plain.dense_bits(self, exposure: [u16]) -> Bits {
  var out: Bits = [1]
  for region in 0..@scales.size {
    counts = @pixels_of(region).map((_, pixel) => Int(exposure[pixel]))
    var choices = List<Bits>()
    if counts.all(count => count == 0) { choices.push(bits_of(0, 4)) }
    for mode in 1..=15 {
      choices.push(bits_of(mode, 4) + counts.flat_map(count => count_bits(count, mode)))
    }

    out += choices.sorted_by(choice => choice.size)[0]
  }

  out
}

fn Plain.packet_of(self, bits: Bits) -> List<u8> {
  var bytes = List.filled(bits.size.ceil_div(8), u8(0))
  for at, bit in bits { bytes[at / 8] += u8(bit << (at % 8)) }
  concat([bytes, crc.crc32c(@fingerprint, bytes).le_bytes()])
}

// The hits thin out from the top row down. A few pixels always fire.
fn exposure_of(
  width: Int,
  height: Int,
  density: F64,
  count_width: Int,
  edit rng: random.Rng,
) -> List<u16> {
  List.filled_by(width * height, pixel => {
    fires = pixel % 701 == 3 or rng.chance(density / F64(1 + pixel / width / 8))
    if not fires { 0 } else if rng.chance(0.6) { 1 } else { u16(rng.below(1 << count_width)) }
  })
}

fn matches_plain_version(
  width: Int,
  height: Int,
  trained: F64,
  actual: F64,
  count_width: Int,
  seed: Int,
) -> Bool {
  var rng = random.new(seed), trainer = electrons.Trainer.new(width, height)
  for _ in 0..6 {
    trainer.add(exposure_of(width, height, trained, 3, edit rng))
  }

  model = trainer.model()
  exposure = exposure_of(width, height, actual, count_width, edit rng)

  plain = read_model(model.to_bytes())
  sparse = plain.packet_of(plain.sparse_bits(exposure))
  dense = plain.packet_of(plain.dense_bits(exposure))
  model.decode(sparse) == exposure
    and model.decode(dense) == exposure
    and model.encode(exposure) == if dense.size < sparse.size { dense } else { sparse }
}

test "packets are the plain version's, from empty to full" {
  set_time_limit(120s)
  expect matches_plain_version(70, 40, each(0.01, 0.3), each(0.0, 0.02, 0.4, 1.0), each(1, 16), 1)
}

test "generated packets are the plain version's" (seed: Int) {
  set_time_limit(120s)
  var rng = random.new(seed)
  (width, height) = (rng.between(1, 70), rng.between(1, 40))
  (trained, actual) = (rng.float().powi(4), rng.float().powi(3))
  expect matches_plain_version(width, height, trained, actual, rng.between(1, 16), seed)
}

// How often each thing is in some training exposures.
data Seen { by_region: List<Int>, shapes: List<Int>, counts: List<Int>, hot: List<Int> }

fn Plain.seen_in(self, exposures: [List<u16>]) -> Seen {
  var seen = Seen {
    by_region: List.filled(@scales.size, 0),
    shapes: List.filled(2048, 0),
    counts: List.filled(64, 0),
    hot: List.filled(64, 0),
  }

  for exposure in exposures {
    for pixel, usual in @usual_counts {
      seen.hot[symbol_of(hot_number(exposure[pixel], usual))] += 1
    }

    for region in 0..@scales.size {
      for (_, shape, counts) in @clusters_in(region, exposure) {
        seen.by_region[region] += 1
        seen.shapes[shape] += 1
        if shape < 1024 { continue }
        for count in counts { seen.counts[symbol_of(count)] += 1 }
      }
    }
  }

  seen
}

// Whether a commoner symbol's code is never longer, among those seen at least `least` times.
fn follows(code: [Bits], seen: [Int], least: Int) -> Bool {
  symbols = List.filled_by(code.size, symbol => (-seen[symbol], code[symbol].size))
  symbols.filter(each => -each.0 >= least).sorted().map(each => each.1).is_sorted()
}

test "a saved model has what a plain count of its exposures finds" (seed: Int) {
  set_time_limit(120s)
  var rng = random.new(seed)
  (width, height, percent) = (rng.between(1, 70), rng.between(1, 40), rng.between(1, 100))
  (density, count_width) = (rng.float().powi(3), rng.between(1, 16))
  exposures = List.filled_by(rng.between(1, 6), _ => {
    exposure_of(width, height, density, count_width, edit rng)
  })

  var trainer = electrons.Trainer.new(width, height)
  for exposure in exposures { trainer.add(exposure) }
  plain = read_model(trainer.model(percent).to_bytes())

  var medians = Map<Int, Int>()
  for pixel in 0..width * height {
    counts = exposures.map(exposure => Int(exposure[pixel])).sorted()
    if counts.count(count => count > 0) * 100 >= percent * counts.size {
      medians[pixel] = counts[counts.size / 2]
    }
  }

  expect plain.usual_counts == medians

  // A hop is from a quarter to half of the mean gap, with one gap of the whole detector's added.
  seen = plain.seen_in(exposures)
  slots = exposures.size * 1024
  overall_gap = slots * plain.scales.size / (seen.by_region.sum() + 1)
  for region, scale in plain.scales {
    hops = ((slots + overall_gap) / (seen.by_region[region] + 1)) >> scale
    expect (hops >= 2 or scale == 0) and (hops < 4 or scale == 16)
  }

  expect follows(plain.shapes[1..], seen.shapes[1..], 0)
  expect follows(plain.tokens[..2], [seen.shapes[0], seen.shapes[1..].sum()], 0)

  // A very rare number is an escape and 6 bits, which may be less than another's own code.
  expect follows(plain.counts, seen.counts, seen.counts.sum() / 2048 + 1)
  expect follows(plain.hot, seen.hot, seen.hot.sum() / 2048 + 1)
}

import random
import ./bits { Writer }
import ./hot
import ./training

// The plain version, which reads and draws one cluster at a time, into zeros and hot pixels.
fn plain_read(scheme: Scheme, edit reader: Reader, edit exposure: [u16]) -> Bool {
  for group in scheme.groups {
    if group.members.is_empty() { continue }
    scale = Int(group.scale)
    var next_slot = 0
    loop {
      hops = gaps.read_hops(scheme.codes.tokens, edit reader)
      hopped_to = next_slot + (hops.count << scale)
      if hopped_to >= group.slot_count() { break }

      slot = hopped_to + Int(bits.lowest(hops.rest, scale))
      next_slot = slot + 1
      (shape, shape_width) = if hops.is_lone {
        (shapes.lone_hit, 0)
      } else {
        scheme.codes.shapes.read(hops.rest >> scale)
      }

      reader.skip(scale + shape_width)
      region = group.members.get(slot / region_area) else return false
      anchor = slot % region_area
      if not shapes.reach_of(shape).fits(anchor, region) { return false }

      var counts_fit = true
      shapes.each_pixel(shape, scheme.grid.pixel_at(region, anchor), scheme.grid, (_, pixel) => {
        count = if shapes.has_counts(shape) {
          numbers.read(scheme.codes.counts, edit reader)
        } else {
          1
        }

        if count is some(found) { exposure[pixel] = found } else { counts_fit = false }
      })

      if not counts_fit { return false }
    }
  }

  true
}

// Each region has one of three rates. Most counts are 1, and some are of any width.
fn exposure_of(grid: Grid, rates: [F64], edit rng: random.Rng) -> List<u16> {
  List.filled_by(grid.pixel_count(), pixel => {
    if not rng.chance(rates[(pixel % grid.width / 32 + pixel / grid.width / 32) % rates.size]) {
      return 0
    }

    if rng.chance(0.8) { 1 } else { u16(rng.between(1, (1 << rng.between(1, 4).pow(2)) - 1)) }
  })
}

test "real and forged bits read as the plain version's do, whatever the buffer held" (seed: Int) {
  set_time_limit(120s)
  var rng = random.new(seed)
  grid = Grid { width: rng.between(1, 130), height: rng.between(1, 70) }
  rates = List.filled_by(3, _ => rng.float().powi(3))
  no_places = hot.Stream.learn(grid, Map(), 1).places()
  var samples = training.Samples.new(grid)
  samples.add(exposure_of(grid, rates, edit rng))
  samples.add(exposure_of(grid, [0.0], edit rng))
  (scheme, _) = samples.learn(100)
  tables = Lookups.of(scheme)

  dose = rng.choice([0.02, 1.0, 1.0, 3.0]) else panic("there are choices")
  exposure = exposure_of(grid, rates.map(rate => min(rate * dose, 1.0)), edit rng)
  var writer = Writer.append_to([])
  scheme.code(exposure, no_places).write(edit writer)
  real = writer.finish()

  // A cluster may land on one of these, as only a forged one could with a real model.
  var hot_hits = List<hot.Hit>(), background = List.filled(exposure.size, u16(0))
  for pixel in 0..exposure.size by 97 {
    hot_hits.push(hot.Hit { pixel: u32(pixel), count: 7 })
    background[pixel] = 7
  }

  for flips in [0, 1, 1, 1, 1, 1, 2, 9] {
    var bytes = copy real
    for _ in 0..flips { bytes[rng.below(bytes.size)] ^= u8(1) << rng.below(8) }
    var expected = copy background, plain_reader = Reader.new(bytes)
    is_valid = plain_read(scheme, edit plain_reader, edit expected) and plain_reader.is_finished()
    expect is_valid or flips > 0

    is_blank = rng.chance(0.5)
    var found = List.filled(exposure.size, u16(not is_blank)), reader = Reader.new(bytes)
    var buffer = if is_blank {
      Canvas.blank(hot_hits, found.size)
    } else {
      Canvas.reused(hot_hits, found.size, rng.below(200))
    }

    expect (read(scheme, tables, edit reader, edit buffer, edit found) and reader.is_finished())
      == is_valid
    if is_valid { expect found == expected }
  }
}

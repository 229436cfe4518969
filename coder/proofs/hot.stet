part of hot

proof fn has_count(stream: Stream, counts: [u16], rank: Int, reader: Reader) {
  require 0 <= rank < counts.size <= stream.pixels.size, reader.is_at(stream.bits(counts))
  decreases counts.size
  claim bits.has_bits(
    reader.bytes,
    reader.position + stream.bits(counts[..rank]).size,
    numbers.field(stream.code, distance(counts[rank], stream.pixels[rank].usual)).bits(),
  )

  last = counts.size - 1
  if rank < last { has_count(stream, counts[..last], rank, reader) }
}

spec fn count_below(regions: [Int], number: Int) -> Int {
  claim 0 <= result <= regions.size

  regions.count(region => region < number)
}

proof fn one_more_region(regions: [Int], number: Int) {
  claim count_below(regions, number + 1) == count_below(regions, number) + regions.count_of(number)
}

proof fn are_few(stream: Stream) {
  claim every rank, pixel in stream.pixels {
    rank <= pixel.index(stream.grid) < stream.grid.pixel_count()
  }

  claim stream.pixels.size <= 1 << 32
}

spec fn regions_of(stream: Stream) -> [Int] {
  opaque

  claim result.size == stream.pixels.size
  claim every rank, pixel in stream.pixels { result[rank] == pixel.region_number(stream.grid) }

  stream.pixels.map(pixel => pixel.region_number(stream.grid))
}

// Where the entry for the pixel of this rank goes.
spec fn slot_of(regions: [Int], rank: Int) -> Int {
  require 0 <= rank < regions.size

  count_below(regions, regions[rank]) + regions[..rank].count_of(regions[rank])
}

// Whether the pixels from this rank on have their entries.
spec fn has_entries(stream: Stream, entries: [Entry], first: Int) -> Bool {
  0 <= first
    and entries.size == stream.pixels.size <= 1 << 32
    and every rank in first..stream.pixels.size {
      entries.get(slot_of(regions_of(stream), rank))
        == entry_of(stream.grid, stream.pixels[rank], rank)
    }
}

// The rank of a region's nth hot pixel.
spec fn rank_at(regions: [Int], number: Int, nth: Int) -> Int {
  require 0 <= nth < regions.count_of(number)
  decreases regions.size
  claim 0 <= result < regions.size
    and regions[result] == number
    and regions[..result].count_of(number) == nth

  earlier = regions[..regions.size - 1]
  if nth < earlier.count_of(number) { rank_at(earlier, number, nth) } else { earlier.size }
}

proof fn has_slots(regions: [Int], number: Int) {
  claim count_below(regions, number + 1) == count_below(regions, number) + regions.count_of(number)
  claim every rank in 0..regions.size {
    if regions[rank] == number {
      count_below(regions, number) <= slot_of(regions, rank) < count_below(regions, number + 1)
    }
  }
}

proof fn slot_is_inside(regions: [Int], rank: Int) {
  require 0 <= rank < regions.size
  claim count_below(regions, regions[rank])
    <= slot_of(regions, rank)
    < count_below(regions, regions[rank] + 1)
}

proof fn has_own_slot(regions: [Int], rank: Int) {
  require 0 <= rank < regions.size
  claim every other in 0..regions.size {
    if other != rank { slot_of(regions, other) != slot_of(regions, rank) }
  } by {
    slots_differ(regions, min(rank, other), max(rank, other))
  }
}

proof fn slots_differ(regions: [Int], first: Int, second: Int) {
  require 0 <= first < second < regions.size
  claim slot_of(regions, first) != slot_of(regions, second)

  slot_is_inside(regions, first)
  low = min(regions[first], regions[second])
  high = max(regions[first], regions[second])
  if low < high {
    prove count_below(regions, low + 1) <= count_below(regions, high)
  }

  prove regions[..second] == regions[..first] + [regions[first]] + regions[first + 1..second]
}

// A hot pixel's entry says where it is in its region.
pub proof fn is_placed(grid: Grid, pixel: HotPixel) {
  require pixel.x < grid.width, pixel.y < grid.height

  spec region = grid.region(pixel.region_number(grid))
  spec entry = entry_of(grid, pixel, 0)
  claim 0 <= pixel.region_number(grid) < grid.region_count()
  claim region.first + entry.offset == pixel.index(grid) == grid.pixel_at(region, entry.place)
}

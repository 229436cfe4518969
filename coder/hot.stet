// The separate stream for hot pixels, which are those that fire constantly.
//
// It has a number for each hot pixel, which is how far its count is from its usual one. So a pixel
// that's stuck at one count takes as little as a bit, and no position is ever written.

part proofs/hot

import ./bits { Reader, Writer }
import ./grid { Grid, Region, is_numbered, region_area, region_side }
import ./hits { RegionHits }
import ./numbers
import ./prefix { Code }

pub type Percent = Int where 1 <= it <= 100

pub data HotPixel { x: u16, y: u16, usual: u16 }

// The pixels are in the grid and in order, so none is there twice.
pub data Stream { grid: Grid, pixels: List<HotPixel>, code: numbers.NumberCode }
  where are_in_order(grid, pixels)

pub spec fn Stream.has(self, index: Int) -> Bool {
  any pixel in @pixels { pixel.index(@grid) == index }
}

// Whether these are the exposure's counts, for the hot pixels that are in the first few regions.
pub spec fn Stream.has_counts(self, counts: [u16], exposure: [u16], region_count: Int) -> Bool {
  counts.size == @pixels.size and every rank, pixel in @pixels {
    if pixel.region_number(@grid) < region_count {
      exposure.get(pixel.index(@grid)) == counts[rank]
    }
  }
}

pub fn are_in_order(grid: Grid, pixels: [HotPixel]) -> Bool {
  claim never panics
  claim result
    == ((every pixel in pixels { pixel.x < grid.width and pixel.y < grid.height })
      and every rank in 1..pixels.size { pixels[rank - 1].index(grid) < pixels[rank].index(grid) })

  for rank, pixel in pixels {
    if pixel.x >= grid.width or pixel.y >= grid.height { return false }
    if rank > 0 and pixels[rank - 1].index(grid) >= pixel.index(grid) { return false }
  }

  true
}

// Returns the pixels that fired in at least this share of the exposures, given how many of them
// each pixel fired in.
pub fn find(firings: [Size], exposure_count: Size, percent: Percent) -> List<Int> {
  require exposure_count > 0
  claim every pixel in 0..firings.size {
    result.has(pixel) == (firings[pixel] * 100 >= percent * exposure_count)
  }

  // Whatever the share, a pixel that always fired is hot, and one that never did isn't.
  claim every pixel in 0..firings.size {
    if firings[pixel] == exposure_count { result.has(pixel) }
  }

  claim every pixel in result { 0 <= pixel < firings.size and firings[pixel] > 0 }

  fewest = (percent * exposure_count).ceil_div(100)
  var found = List<Int>()
  for pixel, fired in firings {
    if fired >= fewest { found.push(pixel) }
  }

  found
}

// Learns from each hot pixel's index, and its counts in the training exposures. Neither has to be
// in order. A history may leave out the exposures in which its pixel didn't fire.
pub fn Stream.learn(grid: Grid, histories: Map<Int, List<u16>>, exposure_count: Size) -> Stream {
  claim result.grid == grid and result.code.is_canonical()
  claim every index: Int { result.has(index) == histories.has(index) }

  var pixels = List<HotPixel>(), weights = List<Size>()
  weights.grow_by(1 << numbers.bucket_width, 0)
  for index, counts in histories {
    invariant every other: Int {
      (any pixel in pixels { pixel.index(grid) == other })
        == (histories.has(other) and not _rest.has(other))
    }

    zero_count = Size(exposure_count - counts.size)
    middle = exposure_count / 2
    median = if middle < zero_count { 0 } else { counts.sorted()[middle - zero_count] }
    pixels.push(HotPixel { x: u16(index % grid.width), y: u16(index / grid.width), usual: median })
    weights[numbers.bucket_of(distance(0, median))] += zero_count
    for count in counts { weights[numbers.bucket_of(distance(count, median))] += 1 }
  }

  pixels.sort_by_int(pixel => pixel.index(grid))
  Stream { grid, pixels, code: Code.learn(numbers.bucket_width, weights) }
}

// Where the hot pixels are in each region. Those of region n are from `starts[n]` to
// `starts[n + 1]`.
pub type Places { starts: List<Size>, entries: List<Entry>, pub readonly stream: ProofOnly<Stream> }
  claim @starts.size == @stream.grid.region_count() + 1 and @entries.size == @stream.pixels.size
  claim every number, start in @starts { start == count_below(regions_of(@stream), number) }
  claim has_entries(@stream, @entries, 0)

// `rank` is the pixel's position in the stream, and `offset` is how far it is from its region's
// first.
data Entry { rank: u32, offset: u32, place: Place }

type Place = u16 where it < region_area

pub fn Stream.places(self) -> Places {
  claim never panics
  claim terminates
  claim result.stream == self

  proof are_few(self)
  prove every pixel in @pixels { 0 <= pixel.region_number(@grid) < @grid.region_count() }

  // Each start begins as its region's end, and moves back as the region's entries are placed.
  var starts: List<Size> = List.filled(@grid.region_count() + 1, 0)
  spec regions = regions_of(self)
  for rank, pixel in @pixels {
    invariant every at in 0..starts.size { starts[at] == regions[..rank].count_of(at) }

    starts[pixel.region_number(@grid)] += 1
  }

  prove count_below(regions, 0) == 0
  for number in 1..starts.size {
    invariant every at in 0..starts.size {
      starts[at] == regions.count_of(at) + if at < number { count_below(regions, at) } else { 0 }
    }

    proof one_more_region(regions, number - 1)
    starts[number] += starts[number - 1]
  }

  var entries = List.filled(@pixels.size, Entry { rank: 0, offset: 0, place: 0 })
  for rank, pixel in reverse @pixels {
    invariant every at in 0..starts.size {
      starts[at] == count_below(regions, at) + regions[..rank].count_of(at)
    }

    invariant has_entries(self, entries, rank)

    proof has_own_slot(regions, rank)
    prove regions[..rank].count_of(regions[rank]) + 1
      == regions[..rank + 1].count_of(regions[rank])
      <= regions.count_of(regions[rank])
    edit start = starts[pixel.region_number(@grid)]
    start -= 1
    entries[start] = entry_of(@grid, pixel, rank)
  }

  Places { starts, entries, stream: proof_only(self) }
}

inline fn entry_of(grid: Grid, pixel: HotPixel, rank: Size) -> Entry {
  require rank < 1 << 32

  (x, y) = (Int(pixel.x) % region_side, Int(pixel.y) % region_side)
  Entry { rank: u32(rank), offset: u32(y * grid.width + x), place: u16(y * region_side + x) }
}

pub fn Places.size(self) -> Size { @entries.size }

// Takes a region's hot pixels out of `hits.fired`, so that no cluster has one, and stores their
// counts in the stream's order while they're in the cache. `pixels` starts at the region's first.
pub inline fn Places.take_out(
  self,
  number: Size,
  pixels: [u16],
  edit hits: RegionHits,
  edit counts: [u16],
) {
  spec region = @stream.grid.region(number)
  proved require number < @stream.grid.region_count() and counts.size == @stream.pixels.size
  proved require region.first + pixels.size == @stream.grid.pixel_count()
  claim never panics
  claim hits.multiple == old hits.multiple and hits.has_spare_rows() == (old hits).has_spare_rows()

  // Every hot pixel is taken out, and nothing else is.
  claim every pixel in @stream.pixels {
    if pixel.region_number(@stream.grid) == number { not hits.has(pixel.place()) }
  }

  claim has_all_but_hot(@stream, region, old hits, hits)
  claim every rank, pixel in @stream.pixels {
    if pixel.region_number(@stream.grid) == number {
      pixels.get(pixel.index(@stream.grid) - region.first) == counts[rank]
    } else {
      counts[rank] == (old counts)[rank]
    }
  }

  spec regions = regions_of(@stream)
  proof has_slots(regions, number)
  for at, entry in @entries[@starts[number]..@starts[number + 1]] {
    invariant hits.multiple == old hits.multiple
      and hits.has_spare_rows() == (old hits).has_spare_rows()
    invariant has_all_but_hot(@stream, region, old hits, hits)
    invariant every rank, pixel in @stream.pixels {
      if regions[rank] == number and slot_of(regions, rank) < @starts[number] + at {
        pixels.get(pixel.index(@stream.grid) - region.first) == counts[rank]
          and not hits.has(pixel.place())
      } else {
        counts[rank] == (old counts)[rank]
      }
    }

    spec found = rank_at(regions, number, at)
    proof has_own_slot(regions, found)
    proof is_placed(@stream.grid, @stream.pixels[found])
    prove entry == entry_of(@stream.grid, @stream.pixels[found], found)
    hits.remove(entry.place)
    counts[entry.rank] = pixels[entry.offset]
  }
}

pub spec fn has_all_but_hot(
  stream: Stream,
  region: Region,
  before: RegionHits,
  after: RegionHits,
) -> Bool {
  every place in 0..region_area {
    if after.has(place) {
      before.has(place)
    } else {
      not before.has(place) or stream.has(stream.grid.pixel_at(region, place))
    }
  }
}

// What's written for the counts of the first few hot pixels.
pub spec fn Stream.bits(self, counts: [u16]) -> [Int] {
  require counts.size <= @pixels.size

  last = counts.last() else return []
  @bits(counts[..counts.size - 1])
    + numbers.field(@code, distance(last, @pixels[counts.size - 1].usual)).bits()
}

// Writes the hot pixels' counts, which are in order.
pub simd fn Stream.write(self, counts: [u16], edit writer: Writer) {
  require counts.size == @pixels.size
  claim never panics
  claim writer.bits() == (old writer).bits() + @bits(counts)

  writer.make_room(@pixels.size * numbers.max_width)
  for rank, pixel in @pixels {
    invariant writer.room() >= (@pixels.size - rank) * numbers.max_width

    writer.put(numbers.field(@code, distance(counts[rank], pixel.usual)))
  }
}

pub data Hit { pixel: u32, count: u16 }

// Returns each hot pixel's count, in order, or none if a number is too large.
pub simd fn Stream.read(self, edit reader: Reader) -> List<Hit>? {
  proved require reader.position <= 8
  claim never panics
  claim reader.bytes == old reader.bytes and reader.position < 1 << 40

  claim if result is some(found) {
    found.size == @pixels.size
      and every rank, hit in found { hit.pixel == @pixels[rank].index(@grid) }
  }

  // Each hot pixel gets back the count that was written for it.
  claim every counts: List<u16> {
    if counts.size == @pixels.size and (old reader).is_at(@bits(counts)) {
      result is some(found)
        and found.map(hit => hit.count) == counts
        and reader.position == old reader.position + @bits(counts).size
    }
  }

  proof are_few(self)
  var found = List<Hit>()
  found.reserve_exact(@pixels.size)
  for rank, pixel in @pixels {
    invariant reader.position <= 8 + 32 * rank
    invariant every counts: List<u16> {
      if counts.size == @pixels.size and (old reader).is_at(@bits(counts)) {
        found.map(hit => hit.count) == counts[..rank]
          and reader.position == old reader.position + @bits(counts[..rank]).size
      }
    }

    prove every counts: List<u16> {
      if counts.size == @pixels.size and (old reader).is_at(@bits(counts)) {
        reader.is_at(numbers.field(@code, distance(counts[rank], pixel.usual)).bits())
      }
    } by {
      has_count(self, counts, rank, old reader)
    }

    number = try numbers.read(@code, edit reader)
    found.push(Hit { pixel: u32(pixel.index(@grid)), count: count_at(number, pixel.usual) })
  }

  found
}

pub inline fn HotPixel.region_number(self, grid: Grid) -> Int {
  Int(@y) / region_side * grid.regions_across() + Int(@x) / region_side
}

spec fn HotPixel.place(self) -> Int { @y % region_side * region_side + @x % region_side }

pub inline fn HotPixel.index(self, grid: Grid) -> Int { Int(@y) * grid.width + Int(@x) }

// The differences 0, -1, 1, -2… are 0, 1, 2, 3…. They wrap, so that any of them fits in 16 bits.
inline fn distance(count: u16, usual: u16) -> u16 {
  claim count_at(result, usual) == count by bits

  difference = count -% usual
  (difference <<% 1) ^ (u16(0) -% (difference >> 15))
}

inline fn count_at(number: u16, usual: u16) -> u16 {
  usual +% ((number >> 1) ^ (u16(0) -% (number & 1)))
}

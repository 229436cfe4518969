// Learns from training exposures.
//
// Clusters leave out the hot pixels, which aren't known until every exposure has been seen. So this
// keeps each exposure's hits, and goes over them again at the end. That's done a region at a time,
// for all the exposures, so nothing needs to be as large as the detector.

part proofs/training

import ./grid {
  Grid, Place, Region, has_one_region, is_in_row, is_inside, region_area, region_side,
}
import ./hits { RegionHits }
import ./hot
import ./sparse

// An exposure is kept as a *record* for each region, after that record's size. A record has a word
// for each hit, which is its count times 1,024, plus its place. For a large count, the word has
// `large_count`, and the next word is the count.
pub type Samples { pub readonly grid: Grid, kept: List<Sample> = [] }
  claim every sample in @kept { sample.has_records(@grid, @grid.region_count()) }

// Proofs also keep the exposure, and where each region's words start.
data Sample { words: List<u16>, exposure: ProofOnly<List<u16>>, starts: ProofOnly<List<Size>> }

const large_count = 63
const max_record_size = 2 * region_area

// A region, as an exposure of its own.
const one_region = Grid { width: region_side, height: region_side }

// The exposures that have been added.
pub spec fn Samples.exposures(self) -> [List<u16>] { @kept.map(sample => sample.exposure) }

// Whether a pixel's count was over 0 in at least this share of the exposures.
pub spec fn fires_often(exposures: [List<u16>], pixel: Int, percent: Int) -> Bool {
  exposures.count(exposure => exposure.get(pixel) is some(count) and count > 0) * 100
    >= percent * exposures.size
}

pub fn Samples.new(grid: Grid) -> Samples {
  claim result.grid == grid and result.exposures() == []

  Samples { grid }
}

pub fn Samples.is_empty(self) -> Bool { @kept.is_empty() }

pub fn Samples.add(edit self, exposure: [u16]) {
  require exposure.size == @grid.pixel_count()
  claim @grid == old @grid and @exposures() == (old self).exposures() + [exposure]

  @kept.push(sample_of(@grid, exposure))
}

fn sample_of(grid: Grid, exposure: [u16]) -> Sample {
  require exposure.size == grid.pixel_count()
  claim result.exposure == exposure and result.has_records(grid, grid.region_count())

  var sample = Sample { words: [], exposure: proof_only(exposure), starts: proof_only([0]) }
  var scanner = hits.Scanner.new(grid, exposure), record = [u16(0); max_record_size]
  for number in 0..grid.region_count() {
    invariant scanner.is_at(grid, exposure, number)

    region = scanner.advance(grid, exposure, number)
    size = write_record(edit scanner.both[number % 2], grid, region, exposure, edit record)
    sample.words.push(u16(size))
    sample.words.extend(record[..size])
    sample.starts = proof_only(sample.starts + [sample.words.size])
  }

  sample.words.shrink_to_fit()
  sample
}

// Takes the hits out of `found.fired`, and returns the record's size.
simd fn write_record(
  edit found: RegionHits,
  grid: Grid,
  region: Region,
  exposure: [u16],
  edit record: [u16; max_record_size],
) -> Size {
  proved require found.are_of(grid.tile(region, exposure))
  claim result <= max_record_size and is_record_of(record[..result], grid, region, exposure)

  pixels = exposure[Int(region.first)..]
  var busy = found.busy_rows(), size = 0
  while busy != 0 {
    // A hit takes at most two words, so those that are left have room.
    invariant every place in 0..region_area {
      if found.has(place) { size <= 2 * place }
    }

    invariant every place in 0..region_area {
      firings_in(record[..size], place) + Int(found.has(place)) == Int((old found).has(place))
    }

    spec before = record[..size]
    (x, y) = found.take_first(edit busy)
    count = pixels[y * grid.width + x]
    word = min(count, large_count) * region_area + u16(y * region_side + x)
    (record[size], record[size + 1]) = (word, count)
    size += 1 + Int(count >= large_count)
    proof has_one_more_hit(before, record[..size], word, count)
  }

  size
}

// Returns the place and count of the hit at this position in a record, and where the next one is.
inline fn hit_at(record: [u16], at: Size) -> (Place, u16, Size) {
  word = record[at]
  (place, count) = (Int(word % region_area), word / region_area)
  if count == large_count { (place, record[at + 1], at + 2) } else { (place, count, at + 1) }
}

// A pixel is hot if it fired in at least this share of the exposures.
pub simd fn Samples.learn(self, percent: hot.Percent) -> (sparse.Scheme, hot.Stream) {
  require not @is_empty()
  claim result.0.grid == @grid and result.1.grid == @grid
  claim result.0.is_canonical() and result.1.code.is_canonical()
  claim every pixel in 0..@grid.pixel_count() {
    result.1.has(pixel) == fires_often(@exposures(), pixel, percent)
  } by {
    has_one_region(@grid, pixel, 0)
  }

  var tally = sparse.Tally.new(@grid), histories = Map<Int, List<u16>>()
  var starts = List.filled(@kept.size, 0), records = List<[u16]>()
  var counts = [u16(0); region_area]
  for number in 0..@grid.region_count() {
    invariant every at, sample in @kept { starts[at] == sample.starts[number] }

    // The pixels with a history are just the hot ones of the regions so far.
    invariant has_hot_pixels(self, percent, histories, number)

    region = @grid.region(number)
    records.clear()
    for at, sample in @kept {
      start = starts[at] + 1
      starts[at] = start + Int(sample.words[start - 1])
      proof have_more_firings(records, @kept[..at], sample, @grid, number)
      if starts[at] > start { records.push(sample.words[start..starts[at]]) }
    }

    hot_places = if records.is_empty() {
      List<Int>()
    } else {
      find_hot(records, @kept.size, percent)
    }

    hot_counts = tally_region(records, hot_places, number, edit counts, edit tally)
    spec before = histories
    add_histories(@grid, region, hot_places, hot_counts, edit histories)
    proof has_one_more_region(self, percent, before, histories, number, records, hot_places)
  }

  (tally.learn(@kept.size), hot.Stream.learn(@grid, histories, @kept.size))
}

// Returns the places of a region's hot pixels, given its records that aren't empty.
fn find_hot(records: [[u16]], exposure_count: Size, percent: hot.Percent) -> List<Int> {
  require exposure_count > 0
  claim are_hot(result, records, exposure_count, percent)

  var firings: [Size; region_area] = [0; region_area]
  for done, record in records {
    var at = 0
    while at < record.size {
      invariant every place in 0..region_area {
        firings[place] + firings_in(record[at..], place)
          == total_firings(records[..done], place) + firings_in(record, place)
      }

      (found, _, next) = hit_at(record, at)
      firings[found] += 1
      at = next
    }
  }

  hot.find(firings, exposure_count, percent)
}

// Adds a region's clusters to the tally, and returns each hot pixel's counts that aren't 0.
// `counts` is scratch space.
inline fn tally_region(
  records: [[u16]],
  hot_places: [Int],
  number: Size,
  edit counts: [u16; region_area],
  edit tally: sparse.Tally,
) -> List<List<u16>> {
  claim tally.grid == old tally.grid

  var hot_counts = hot_places.map(_ => List<u16>())
  for record in records {
    var found = hits.no_hits, at = 0
    while at < record.size {
      (place, count, next) = hit_at(record, at)
      found.add(place, count)
      counts[place] = count
      at = next
    }

    for which, place in hot_places {
      if found.remove(place) { hot_counts[which].push(counts[place]) }
    }

    tally.add(number, edit found, counts, one_region)
  }

  hot_counts
}

inline fn add_histories(
  grid: Grid,
  region: Region,
  hot_places: [Int],
  take hot_counts: List<List<u16>>,
  edit histories: Map<Int, List<u16>>,
) {
  proved require every place in hot_places { 0 <= place < region_area }
  claim every pixel: Int {
    histories.has(pixel)
      == ((old histories).has(pixel)
        or any place in hot_places { grid.pixel_at(region, place) == pixel })
  }

  for which, place in hot_places {
    histories[grid.pixel_at(region, place)] = replace(edit hot_counts[which], [])
  }
}

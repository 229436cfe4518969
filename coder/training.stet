// Learns from training exposures.
//
// Clusters leave out the hot pixels, which aren't known until every exposure has been seen. So this
// keeps each exposure's hits, and goes over them again at the end. That's done a region at a time,
// for all the exposures, so nothing needs to be as large as the detector.

import masks
import ./grid { Grid, Place, region_area, region_side }
import ./hits { RegionHits }
import ./hot
import ./sparse

// An exposure is kept as a *record* for each region, after that record's size. A record has a word
// for each hit, which is its count times 1,024, plus its place. For a large count, the word has
// `large_count`, and the next word is the count.
pub type Samples { pub readonly grid: Grid, exposures: List<List<u16>> = [] }

const large_count = 63
const max_record_size = 2 * region_area

// A region, as an exposure of its own.
const one_region = Grid { width: region_side, height: region_side }

pub fn Samples.new(grid: Grid) -> Samples { Samples { grid } }

pub fn Samples.is_empty(self) -> Bool { @exposures.is_empty() }

pub fn Samples.add(edit self, exposure: [u16]) {
  require exposure.size == @grid.pixel_count()

  grid = @grid
  var words = List<u16>(), record = [u16(0); max_record_size]
  hits.each_region(grid, exposure, (_, region, edit found) => {
    size = write_record(edit found, exposure[Int(region.first)..], grid, edit record)
    words.push(u16(size))
    words.extend(record[..size])
  })

  words.shrink_to_fit()
  @exposures.push(words)
}

// Takes the hits out of `found.fired`, and returns the record's size. `pixels` starts at the
// region's first pixel.
simd fn write_record(
  edit found: RegionHits,
  pixels: [u16],
  grid: Grid,
  edit record: [u16; max_record_size],
) -> Size {
  var busy = found.busy_rows(), size = 0
  while busy != 0 {
    y = busy.trailing_zeros()
    row = found.fired[y]
    x = row.trailing_zeros()
    rest = u32(masks.clear_first_set_bit(row))
    found.fired[y] = rest
    busy ^= u32(rest == 0) << y

    count = pixels[y * grid.width + x]
    record[size] = min(count, large_count) * region_area + u16(y * region_side + x)
    record[size + 1] = count
    size += 1 + Int(count >= large_count)
  }

  size
}

inline fn each_hit(record: [u16], visit: fn(Place, u16)) {
  var at = 0
  while at < record.size {
    word = record[at]
    var count = word / region_area
    if count == large_count {
      at += 1
      count = record[at]
    }

    visit(Int(word % region_area), count)
    at += 1
  }
}

// A pixel is hot if it fired in at least this share of the exposures.
pub simd fn Samples.learn(self, percent: hot.Percent) -> (sparse.Scheme, hot.Stream) {
  require not @is_empty()
  claim result.0.grid == @grid and result.1.grid == @grid
  claim result.0.is_canonical() and result.1.code.is_canonical()

  var tally = sparse.Tally.new(@grid), histories = Map<Int, List<u16>>()
  var starts = List.filled(@exposures.size, 0), records = List<[u16]>()
  var counts = [u16(0); region_area]
  for number in 0..@grid.region_count() {
    records.clear()
    for exposure, words in @exposures {
      start = starts[exposure] + 1
      starts[exposure] = start + Int(words[start - 1])
      if starts[exposure] > start { records.push(words[start..starts[exposure]]) }
    }

    if records.is_empty() { continue }
    hot_places = find_hot(records, @exposures.size, percent)
    var hot_counts = hot_places.map(_ => List.filled(@exposures.size, u16(0)))
    for at, record in records {
      var found = hits.no_hits
      each_hit(record, (place, count) => {
        found.add(place, count)
        counts[place] = count
      })

      for which, place in hot_places {
        if found.remove(place) { hot_counts[which][at] = counts[place] }
      }

      tally.add(number, edit found, counts, one_region)
    }

    region = @grid.region(number)
    for which, history in take hot_counts {
      histories[@grid.pixel_at(region, hot_places[which])] = history
    }
  }

  (tally.learn(@exposures.size), hot.Stream.learn(@grid, histories))
}

// Returns the places of a region's hot pixels, given its records that aren't empty.
fn find_hot(records: [[u16]], exposure_count: Size, percent: hot.Percent) -> List<Int> {
  require exposure_count > 0

  var firings: [Size; region_area] = [0; region_area]
  for record in records { each_hit(record, (place, _) => firings[place] += 1) }
  hot.find(firings, exposure_count, percent)
}

// Why the firings that are counted in the records are those of the exposures.

part of training

spec fn hit_size(word: u16) -> Int {
  if word / region_area == large_count { 2 } else { 1 }
}

// Whether a record doesn't end in the middle of a hit.
spec fn is_whole(record: [u16]) -> Bool {
  decreases record.size

  word = record.first() else return true
  hit_size(word) <= record.size and is_whole(record[hit_size(word)..])
}

// How many of a record's hits are at this place.
spec fn firings_in(record: [u16], place: Int) -> Int {
  decreases record.size
  claim result >= 0

  word = record.first() else return 0
  Int(word % region_area == place) + firings_in(record[min(hit_size(word), record.size)..], place)
}

spec fn total_firings(records: [[u16]], place: Int) -> Int {
  records.sum(record => firings_in(record, place))
}

spec fn is_record_of(record: [u16], grid: Grid, region: Region, exposure: [u16]) -> Bool {
  every place in 0..region_area {
    firings_in(record, place) == Int(grid.count_at(region, exposure, place) > 0)
  }
}

proof fn has_one_more_hit(before: [u16], after: [u16], word: u16, count: u16) {
  spec hit = [word, count][..hit_size(word)]

  require is_whole(before), after == before + hit

  claim is_whole(after)
  claim every place in 0..region_area {
    firings_in(after, place) == firings_in(before, place) + Int(word % region_area == place)
  }
}

// Whether the words are the records of the exposure's first few regions.
spec fn Sample.has_records(self, grid: Grid, count: Int) -> Bool {
  0 <= count <= grid.region_count()
    and @starts.size == count + 1
    and @starts[0] == 0
    and @starts[count] == @words.size
    and every number in 0..count { @has_record(grid, number) }
}

spec fn Sample.has_record(self, grid: Grid, number: Int) -> Bool {
  require 0 <= number < min(@starts.size - 1, grid.region_count())

  (start, end) = (@starts[number], @starts[number + 1])
  start < end <= @words.size
    and @words[start] == end - start - 1
    and is_record_of(@words[start + 1..end], grid, grid.region(number), @exposure)
}

spec fn firings_of(samples: [Sample], grid: Grid, region: Region, place: Int) -> Int {
  samples.count(sample => grid.count_at(region, sample.exposure, place) > 0)
}

spec fn have_firings(records: [[u16]], samples: [Sample], grid: Grid, region: Region) -> Bool {
  every place in 0..region_area {
    total_firings(records, place) == firings_of(samples, grid, region, place)
  }
}

proof fn have_more_firings(
  records: [[u16]],
  samples: [Sample],
  sample: Sample,
  grid: Grid,
  number: Int,
) {
  require 0 <= number < grid.region_count(), sample.has_records(grid, grid.region_count())
  require have_firings(records, samples, grid, grid.region(number))

  spec start = sample.starts[number] + 1
  spec end = sample.starts[number + 1]
  claim sample.has_record(grid, number)
  claim have_firings(
    if end > start { records + [sample.words[start..end]] } else { records },
    samples + [sample],
    grid,
    grid.region(number),
  )
}

spec fn are_hot(places: [Int], records: [[u16]], exposure_count: Int, percent: Int) -> Bool {
  (every place in places { 0 <= place < region_area }) and every place in 0..region_area {
    places.has(place) == (total_firings(records, place) * 100 >= percent * exposure_count)
  }
}

// Whether a pixel has a history just if it fires often, and is in the first few regions.
spec fn has_hot_pixels(
  samples: Samples,
  percent: Int,
  histories: Map<Int, List<u16>>,
  count: Int,
) -> Bool {
  every pixel in 0..samples.grid.pixel_count() {
    histories.has(pixel)
      == (samples.grid.number_at(pixel) < count
        and fires_often(samples.exposures(), pixel, percent))
  }
}

// A place that's outside its region never fires, and any other fires as its pixel does.
proof fn fires_as_pixel(samples: [Sample], grid: Grid, region: Region, place: Place) {
  decreases samples.size
  claim firings_of(samples, grid, region, place)
    == if place % region_side < region.width and place / region_side < region.height {
      samples
        .map(sample => sample.exposure)
        .count(exposure => exposure.get(grid.pixel_at(region, place)) is some(count) and count > 0)
    } else {
      0
    }

  if samples.size > 0 {
    fires_as_pixel(samples[..samples.size - 1], grid, region, place)
  }
}

proof fn has_one_more_region(
  samples: Samples,
  percent: hot.Percent,
  before: Map<Int, List<u16>>,
  after: Map<Int, List<u16>>,
  number: Int,
  records: [[u16]],
  places: [Int],
) {
  spec grid = samples.grid

  require 0 <= number < grid.region_count(),
    samples.kept.size > 0,
    has_hot_pixels(samples, percent, before, number)

  spec region = grid.region(number)

  require have_firings(records, samples.kept, grid, region),
    are_hot(places, records, samples.kept.size, percent)
  require every pixel: Int {
    after.has(pixel)
      == (before.has(pixel) or any place in places { grid.pixel_at(region, place) == pixel })
  }

  claim has_hot_pixels(samples, percent, after, number + 1)

  prove every place in places {
    grid.is_in(region, grid.pixel_at(region, place))
      and fires_often(samples.exposures(), grid.pixel_at(region, place), percent)
  } by {
    fires_as_pixel(samples.kept, grid, region, place)
    prove places.has(place) and total_firings(records, place) > 0
  }

  prove every pixel in 0..grid.pixel_count() {
    after.has(pixel)
      == (grid.number_at(pixel) <= number and fires_often(samples.exposures(), pixel, percent))
  } by {
    if grid.is_in(region, pixel) {
      own = grid.y_in(region, pixel) * region_side + grid.x_in(region, pixel)
      is_in_row(grid, region, 0, pixel)
      fires_as_pixel(samples.kept, grid, region, own)
      prove places.has(own) == fires_often(samples.exposures(), pixel, percent)
    }
  }
}

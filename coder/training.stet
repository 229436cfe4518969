// Learns from training exposures.
//
// Clusters leave out the hot pixels, which aren't known until every exposure has been seen. So this
// keeps each exposure's hits, and goes over them again at the end.

import ./grid { Grid }
import ./hot
import ./sparse

data Hit { pixel: u32, count: u16 }

pub type Samples { pub readonly grid: Grid, exposures: List<List<Hit>> = [] }

pub fn Samples.new(grid: Grid) -> Samples { Samples { grid } }

pub fn Samples.is_empty(self) -> Bool { @exposures.is_empty() }

pub fn Samples.add(edit self, exposure: [u16]) {
  require exposure.size == @grid.pixel_count()

  var found = List<Hit>()
  for pixel, count in exposure {
    if count > 0 { found.push(Hit { pixel: u32(pixel), count }) }
  }

  found.shrink_to_fit()
  @exposures.push(found)
}

pub fn Samples.learn_hot(self, percent: hot.Percent) -> hot.Stream {
  require not @is_empty()

  var firings = List<Size>()
  firings.grow_by(@grid.pixel_count(), 0)
  for exposure in @exposures {
    for hit in exposure { firings[hit.pixel] += 1 }
  }

  hot_pixels = hot.find(firings, @exposures.size, percent)
  var histories = Map.of(hot_pixels, pixel => (pixel, List.filled(@exposures.size, u16(0))))
  for number, exposure in @exposures {
    for hit in exposure {
      if edit histories.get(Int(hit.pixel)) is some(counts) { counts[number] = hit.count }
    }
  }

  hot.Stream.learn(@grid, histories)
}

pub fn Samples.learn_sparse(self, hot_stream: hot.Stream) -> sparse.Scheme {
  hot_places = hot_stream.places()
  var tally = sparse.Tally.new(@grid), counts = List.filled(@grid.pixel_count(), u16(0))
  for exposure in @exposures {
    for hit in exposure { counts[hit.pixel] = hit.count }
    tally.add(counts, hot_places)
    for hit in exposure { counts[hit.pixel] = 0 }
  }

  tally.learn()
}

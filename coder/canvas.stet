// Gets a decoder's buffer ready for clusters, from the top down.
//
// Clearing a buffer takes longer than reading a packet, but waits for memory and not for the
// processor. So the two are done together, and a band's clusters are drawn while it's in the cache.

import ./hot

// The number of pixels in a cache line, and how far ahead of the clearing to prefetch.
const line_size = 32
const prefetch_distance = 1024

// The first `cleared` pixels no longer hold what the buffer came with, and the first `hot_drawn` of
// the hot pixels have been drawn. `pace` is the number of lines to clear for each cluster.
pub type Canvas {
  pub readonly hot_hits: [hot.Hit],
  pub readonly cleared: Size,
  pace: Pace,
  pub readonly hot_drawn: Size = 0,
}

// What a buffer will hold once the rest of it is cleared.
pub spec fn Canvas.view(self, exposure: [u16]) -> [u16] {
  opaque

  claim result.size == exposure.size
  claim every pixel, count in result {
    count == if pixel < @cleared { exposure[pixel] } else { 0 }
  }

  range_list(0, exposure.size).map(pixel => if pixel < @cleared { exposure[pixel] } else { 0 })
}

// Whether the only change is that some pixels now have the counts that were sent.
pub spec fn improves(sent: [u16], before: [u16], after: [u16]) -> Bool {
  sent.size == before.size == after.size
    and every pixel, count in after { count == before[pixel] or count == sent[pixel] }
}

pub spec fn has_hits(exposure: [u16], hits: [hot.Hit]) -> Bool {
  every hit in hits { exposure.get(hit.pixel) == hit.count }
}

// Whether each pixel is 0 or has the count that was sent, as the hot pixels so far do.
pub spec fn Canvas.is_part_of(self, exposure: [u16], sent: [u16]) -> Bool {
  view = @view(exposure)
  view.size == sent.size
    and (every pixel, count in view { count == 0 or count == sent[pixel] })
    and @hot_drawn <= @hot_hits.size
    and has_hits(view, @hot_hits[..@hot_drawn])
}

pub spec fn Canvas.looks_like(self, exposure: [u16], other: Canvas, other_exposure: [u16]) -> Bool {
  @hot_hits == other.hot_hits
    and @hot_drawn == other.hot_drawn
    and @view(exposure) == other.view(other_exposure)
}

const max_pace = 16

type Pace = Int where 0 <= it <= max_pace

// For a buffer of zeros.
pub fn Canvas.blank(hot_hits: [hot.Hit], pixel_count: Size) -> Canvas {
  Canvas { hot_hits, cleared: pixel_count, pace: 0 }
}

// For a buffer that may hold anything. The packet's size only affects the speed.
pub fn Canvas.reused(hot_hits: [hot.Hit], pixel_count: Size, packet_size: Size) -> Canvas {
  // A cluster takes about 12 bits.
  likely_clusters = packet_size * 2 / 3 + 1
  Canvas { hot_hits, cleared: 0, pace: min(pixel_count / line_size / likely_clusters, max_pace) }
}

pub inline fn Canvas.is_cleared(self, exposure: [u16]) -> Bool { @cleared == exposure.size }

// Does one cluster's share of the clearing.
pub inline fn Canvas.clear_more(edit self, edit exposure: [u16]) {
  claim never panics
  claim @looks_like(exposure, old self, old exposure)

  if @cleared + @pace * line_size <= exposure.size { @clear_lines(@pace, edit exposure) }
}

// Leaves the pixels before `end` with only zeros, hot pixels and the clusters drawn so far.
pub simd fn Canvas.prepare(edit self, end: Size, edit exposure: [u16]) {
  require end <= exposure.size
  claim never panics
  claim @hot_hits == old @hot_hits and @cleared >= end
  claim @hot_hits.get(@hot_drawn) is none or @hot_hits[@hot_drawn].pixel >= end
  claim every sent: List<u16> {
    if has_hits(sent, @hot_hits) and (old self).is_part_of(old exposure, sent) {
      @is_part_of(exposure, sent) and improves(sent, (old self).view(old exposure), @view(exposure))
    }
  }

  if @cleared < end {
    @clear_lines((end - @cleared) / line_size, edit exposure)
    exposure[@cleared..end].fill(0)
    @cleared = end
  }

  while @hot_hits.get(@hot_drawn) is some(hit) and hit.pixel < end {
    exposure[hit.pixel] = hit.count
    @hot_drawn += 1
  }
}

// With the prefetch, this is a fifth faster than `fill` on a buffer that's too large for the cache.
inline fn Canvas.clear_lines(edit self, line_count: Size, edit exposure: [u16]) {
  proved require @cleared + line_count * line_size <= exposure.size
  claim never panics
  claim @cleared == old @cleared + line_count * line_size
    and @looks_like(exposure, old self, old exposure)

  edit pixels = exposure[@cleared..@cleared + line_count * line_size]
  for line in 0..line_count {
    pixels.prefetch(line * line_size + prefetch_distance)
    for x in 0..line_size { pixels[line * line_size + x] = 0 }
  }

  @cleared += line_count * line_size
}

test "a buffer is cleared just once, and gets its hot pixels" (ends: List<u8>, packet_size: u8) {
  hot_hits = [hot.Hit { pixel: 0, count: 5 }, hot.Hit { pixel: 100, count: 6 }]
  var exposure = List.filled(255, u16(9)), expected = List.filled(255, u16(0))
  (expected[0], expected[100]) = (5, 6)
  var buffer = Canvas.reused(hot_hits, exposure.size, packet_size % 16)
  for end in ends {
    buffer.clear_more(edit exposure)
    buffer.prepare(end, edit exposure)
    expect exposure[..end] == expected[..end]
    if end > 0 { (exposure[end - 1], expected[end - 1]) = (1, 1) }
  }

  buffer.prepare(exposure.size, edit exposure)
  expect exposure == expected
}

// Decodes sparse coding.
//
// Each cluster's code starts where the last one's ended, so reading is one long chain of table
// lookups. It's kept short by leaving the rest to a second loop, which draws a batch of clusters.

part proofs/reading, proofs/drawing, proofs/unpacking

import cursor/low_bits
import ./bits { Field, Reader }
import ./canvas { Canvas }
import ./gaps { Scale }
import ./grid { Grid, Place, Region, region_area, region_side }
import ./hot
import ./layout { Layout }
import ./lookups { Lookups, ShortCounts, ShortShape, Stamp, Token, short_cells }
import ./numbers
import ./prefix
import ./shapes { Shape }
import ./sparse { Codes, Group, Scheme }

// A cluster whose counts are `elsewhere` has them in its batch's `long_counts`.
data Cluster { slot: u32, shape: ShortShape, counts: ShortCounts }

const ones: ShortCounts = [1; short_cells]
const elsewhere: ShortCounts = [0; short_cells]
const batch_size = 256

// The first `size` clusters have been read, and the next one's gap starts at `next_slot`.
data Batch {
  clusters: [Cluster; batch_size] = [Cluster { slot: 0, shape: 0, counts: elsewhere }; batch_size],
  size: BatchSize = 0,
  long_counts: List<u16> = [],
  next_slot: Size = 0,
}

type BatchSize = Int where 0 <= it <= batch_size

// How reading stopped. A group is invalid if a cluster is past its slots, a count is too large or
// the bits run out.
type Outcome = more | ended | invalid

// Returns false if a cluster is outside its region, a count is too large or the bits run out.
pub fn read(
  scheme: Scheme,
  tables: Lookups,
  edit reader: Reader,
  edit buffer: Canvas,
  edit exposure: [u16],
) -> Bool {
  proved require tables.is_for(scheme) and exposure.size == scheme.grid.pixel_count()
  proved require reader.position < max_position
  proved require buffer.hot_drawn == 0 and buffer.view(exposure).all(count => count == 0)
  claim never panics
  claim reader.bytes == old reader.bytes and reader.position < max_position

  // If a layout was written here, it reads all of that, and draws it.
  claim every sent: Layout {
    if is_written(scheme, reader.bytes, old reader.position, sent) {
      result
        and reader.position == old reader.position + sent.bits(scheme, scheme.groups.size).size
        and is_drawn(scheme.grid, old buffer.hot_hits, sent.clusters(scheme.groups.size), exposure)
    }
  }

  // Drawing a group prepares the buffer as far down as it goes. That's best left to the largest
  // group, so the batches of those before it wait until the end.
  largest = scheme.groups.find_max_by(group => group.members.size) else never
  var batch = Batch {}, waiting = List<(Size, Batch)>()
  spec var earlier: List<layout.Cluster> = []
  for number, group in scheme.groups {
    // The reader only moves on through the same bytes, and never far enough to overflow.
    invariant reader.bytes == old reader.bytes and reader.position < max_position
    invariant can_wait(scheme, waiting) and buffer.hot_hits == old buffer.hot_hits

    // The groups so far have been read, and each of their clusters is drawn or is waiting.
    invariant has_groups(scheme, old reader, number, earlier, reader.position)
    invariant shows(scheme.grid, buffer, exposure, late_clusters(scheme, waiting), earlier)

    if group.members.is_empty() {
      proof skips_group(scheme, old reader, number, earlier, reader.position)
      continue
    }

    batch.next_slot = 0
    spec source = source_of(scheme, group, reader)
    spec start = batch.point(reader)
    spec var found: List<layout.Cluster> = []
    loop {
      // `found` has this group's clusters, as far as the reader has got.
      invariant leads(source, start, found, batch.point(reader), :more)
      invariant shows(
        scheme.grid,
        buffer,
        exposure,
        late_clusters(scheme, waiting),
        earlier + found,
      )
      decreases group.slot_count() - batch.next_slot

      spec before = (batch.point(reader), earlier + found)
      outcome = batch.refill(scheme, tables, group, edit reader, edit buffer, edit exposure)
      spec more = batch.unpacked(group)
      proof {
        leads_further(source, start, found, before.0, more, batch.point(reader), outcome)
        follows_layout(
          scheme,
          old reader,
          number,
          earlier,
          start,
          found,
          more,
          batch.point(reader),
          outcome,
        )
      }

      spec found = found + more
      if outcome == :invalid { return false }
      if batch.size == 0 { break }
      if number < largest {
        proof shows_later(scheme, buffer, exposure, waiting, before.1, number, batch)
        waiting.push((number, batch))
      } else {
        spec unprepared = (buffer, exposure)
        last = group.members[Int(batch.clusters[batch.size - 1].slot) / region_area]
        buffer.prepare(scheme.grid.band_end(last), edit exposure)
        spec prepared = exposure
        if not batch.draw(scheme, tables, group, edit exposure) { return false }
        proof {
          spec late = late_clusters(scheme, waiting)
          shows_prepared(scheme.grid, unprepared.0, unprepared.1, buffer, prepared, late, before.1)
          are_above(scheme, number, batch)
          shows_drawn(scheme.grid, buffer, prepared, exposure, late, before.1, more)
        }
      }

      if outcome == :ended { break }
    }

    spec earlier = earlier + found
  }

  spec unfinished = (buffer, exposure)
  buffer.prepare(exposure.size, edit exposure)
  proof shows_prepared(
    scheme.grid,
    unfinished.0,
    unfinished.1,
    buffer,
    exposure,
    late_clusters(scheme, waiting),
    earlier,
  )
  proof has_all_groups(scheme, old reader, earlier, reader.position)
  for at, (number, late) in waiting {
    // Only the batches from this one on are still to be drawn.
    invariant shows(scheme.grid, buffer, exposure, late_clusters(scheme, waiting[at..]), earlier)

    spec before = exposure
    is_inside_regions = late.draw(scheme, tables, scheme.groups[number], edit exposure)
    proof shows_late(scheme, buffer, before, exposure, waiting[at..], earlier, is_inside_regions)
    if not is_inside_regions { return false }
  }

  proof shows_all(scheme.grid, buffer, exposure, earlier)
  true
}

// Whether the bytes have a layout at this position, whose clusters are all inside their regions.
pub spec fn is_written(scheme: Scheme, bytes: [u8], position: Int, sent: Layout) -> Bool {
  opaque

  claim if result { sent.groups.size == scheme.groups.size }

  sent.groups.size == scheme.groups.size
    and (every scale, group in scheme.groups {
      layout.are_in_group(group.members, sent.groups[scale]) and all_fit(sent.groups[scale])
    })
    and bits.has_bits(bytes, position, sent.bits(scheme, scheme.groups.size))
    and position + sent.bits(scheme, scheme.groups.size).size <= 8 * bytes.size
}

// Whether the buffer agrees with any exposure that has these hot pixels and clusters: it has them
// too, and each other pixel is either the same or 0.
pub spec fn is_drawn(
  grid: Grid,
  hot_hits: [hot.Hit],
  clusters: [layout.Cluster],
  exposure: [u16],
) -> Bool {
  opaque
  every sent: List<u16> {
    if sent.size == exposure.size
        and canvas.has_hits(sent, hot_hits)
        and all_true(grid, clusters, sent) {
      canvas.has_hits(exposure, hot_hits)
        and all_true(grid, clusters, exposure)
        and every pixel, count in exposure { count == 0 or count == sent[pixel] }
    }
  }
}

// Reads the next clusters, until the batch is full or the group ends.
simd fn Batch.refill(
  edit self,
  scheme: Scheme,
  tables: Lookups,
  group: Group,
  edit reader: Reader,
  edit buffer: Canvas,
  edit exposure: [u16],
) -> Outcome {
  proved require tables.is_for(scheme) and is_group_of(scheme, group)
  proved require reader.position < max_position and @next_slot <= group.slot_count()
  spec source = source_of(scheme, group, old reader)
  spec start = (old self).point(old reader)
  claim never panics
  claim reader.bytes == old reader.bytes and reader.position < max_position
  claim result == :invalid
    or (@is_sound() and old @next_slot + @size <= @next_slot <= group.slot_count())
  claim if result == :more { @size == batch_size }
  claim buffer.looks_like(exposure, old buffer, old exposure)

  // If clusters were written here, it reads just those, and finds where they end.
  claim leads(source, start, @unpacked(group), @point(reader), result)

  @size = 0
  @long_counts.clear()
  loop {
    // Whichever path read them, the batch has the clusters that were written from `start` to here.
    invariant leads(source, start, @unpacked(group), @point(reader), :more)
    decreases batch_size - @size

    @read_listed(scheme, tables, group, edit reader, edit buffer, edit exposure, proof_only(start))
    if @size == batch_size { return :more }

    spec before = (@unpacked(group), @point(reader))
    outcome = @read_one(scheme, group, edit reader)
    proof leads_on(source, start, before.0, before.1, @unpacked(group), @point(reader), outcome)
    if outcome != :more { return outcome }
  }
}

// Reads one cluster without the tables, or else the group's end.
inline fn Batch.read_one(edit self, scheme: Scheme, group: Group, edit reader: Reader) -> Outcome {
  proved require is_group_of(scheme, group) and @is_sound() and @size < batch_size
  proved require reader.position < max_position and @next_slot <= group.slot_count()
  spec source = source_of(scheme, group, old reader)
  spec start = (old self).point(old reader)
  claim never panics
  claim reader.bytes == old reader.bytes and reader.position < max_position
  claim result == :invalid or (@is_sound() and @next_slot <= group.slot_count())
  claim if result == :more { @size == old @size + 1 and @next_slot > old @next_slot }
  claim if result == :ended { self == old self }
  claim takes_in_next(
    source,
    start,
    (old self).unpacked(group),
    @unpacked(group),
    @point(reader),
    result,
  )

  if reader.has_overrun() { return :invalid }
  (outcome, slot, shape) = read_head(scheme, group, @next_slot, edit reader)
  if outcome != :more { return outcome }

  cell_count = shapes.cell_count(shape)
  is_short = cell_count <= short_cells and not shapes.has_counts(shape)
  if shapes.has_counts(shape) {
    if not read_counts(scheme.codes, cell_count, edit reader, edit @long_counts) { return :invalid }
  } else if not is_short {
    @long_counts.grow_by(cell_count, 1)
  }

  counts = if is_short { ones } else { elsewhere }
  @clusters[@size] = Cluster { slot: u32(slot), shape: u16(shape), counts }
  proof unpacks_one_more(old @clusters, @clusters, @size, old @long_counts, @long_counts, group)
  (@size, @next_slot) = (@size + 1, slot + 1)
  :more
}

// Reads a cluster's gap and shape, and returns its slot and that shape.
inline fn read_head(
  scheme: Scheme,
  group: Group,
  next_slot: Size,
  edit reader: Reader,
) -> (Outcome, Size, Shape) {
  proved require is_group_of(scheme, group)
    and next_slot <= group.slot_count()
    and not reader.has_overrun()
  spec source = source_of(scheme, group, old reader)
  spec start = Point { position: old reader.position, next_slot }
  claim never panics
  claim reader.bytes == old reader.bytes and reader.position <= old reader.position + 128
  claim if result.0 == :more { next_slot <= result.1 < group.slot_count() }
  claim if is_end(source, start) {
    result.0 == :ended and reader.position == after_end(source, start)
  }

  claim every sent: layout.Cluster {
    if is_next(source, start, sent) {
      result.0 == :more
        and result.1 == sent.slot
        and result.2 == sent.shape
        and reader.position == counts_start(source, start, sent)
    }
  }

  scale = Int(group.scale)
  hops = gaps.read_hops(scheme.codes.tokens, edit reader)
  proof passes_end(source, start)
  prove every sent: layout.Cluster {
    if is_next(source, start, sent) {
      hops.count == gap_of(start, sent) >> scale
        and hops.is_lone == (sent.shape == shapes.lone_hit)
        and reader.position == remainder_start(source, start, sent)
        and next_slot + (hops.count << scale) + bits.lowest(reader.peek(), scale) == sent.slot
        and (hops.is_lone
          or scheme.codes.shapes.read(hops.rest >> scale)
            == (sent.shape, layout.shape_field(scheme.codes, sent.shape).width))
    }
  } by {
    rest_reads_back(source, start, sent, reader.peek())
    rest_reads_back(source, start, sent, hops.rest)
  }

  hopped_to = next_slot + (hops.count << scale)
  if hopped_to >= group.slot_count() { return (:ended, 0, 0) }
  slot = hopped_to + Int(reader.next(scale))
  if slot >= group.slot_count() { return (:invalid, 0, 0) }
  if hops.is_lone { return (:more, slot, shapes.lone_hit) }

  (shape, width) = scheme.codes.shapes.read(hops.rest >> scale)
  reader.skip(width)
  (:more, slot, shape)
}

// Adds this many counts to the list. Returns false if one is too large.
inline fn read_counts(
  codes: Codes,
  size: Size,
  edit reader: Reader,
  edit found: List<u16>,
) -> Bool {
  proved require size <= shapes.max_cells and reader.position < max_position
  proved require found.size <= batch_size * shapes.max_cells
  claim never panics
  claim reader.bytes == old reader.bytes and reader.position <= old reader.position + 32 * size
  claim if result {
    found.size == old found.size + size and (old found).is_prefix_of(found)
  }

  claim every sent: List<u16> {
    if sent.size == size and (old reader).is_at(layout.counts_bits(codes, sent)) {
      result
        and found == old found + sent
        and reader.position == old reader.position + layout.counts_bits(codes, sent).size
    }
  }

  for rank in 0..size {
    invariant reader.bytes == old reader.bytes
      and reader.position <= old reader.position + 32 * rank
    invariant every sent: List<u16> {
      if sent.size == size and (old reader).is_at(layout.counts_bits(codes, sent)) {
        found == old found + sent[..rank]
          and reader.position == old reader.position + layout.counts_bits(codes, sent[..rank]).size
      }
    }

    prove every sent: List<u16> {
      if sent.size == size and (old reader).is_at(layout.counts_bits(codes, sent)) {
        reader.is_at(numbers.field(codes.counts, sent[rank]).bits())
      }
    } by {
      has_count(codes, reader.bytes, old reader.position, sent, rank)
    }

    found.push(numbers.read(codes.counts, edit reader) else return false)
  }

  true
}

// Reads clusters for as long as the tables list them, and gets the buffer ready meanwhile. It
// leaves the last few bytes, and anything wrong, to its caller. `start` is where the batch began.
inline fn Batch.read_listed(
  edit self,
  scheme: Scheme,
  tables: Lookups,
  group: Group,
  edit reader: Reader,
  edit buffer: Canvas,
  edit exposure: [u16],
  start: ProofOnly<Point>,
) {
  spec source = source_of(scheme, group, old reader)
  proved require tables.is_for(scheme) and is_group_of(scheme, group) and @is_sound()
  proved require reader.position < max_position and @next_slot <= group.slot_count()
  proved require leads(source, start, @unpacked(group), @point(reader), :more)
  claim never panics
  claim reader.bytes == old reader.bytes and reader.position < max_position
  claim @is_sound() and @size >= old @size and buffer.looks_like(exposure, old buffer, old exposure)
  claim old @next_slot + @size - old @size <= @next_slot <= group.slot_count()
  claim leads(source, start, @unpacked(group), @point(reader), :more)

  (bytes, slot_count) = (reader.bytes, group.slot_count())
  var next_byte = reader.position / 8, word: u64 = 0, held = 0
  if next_byte + 8 > bytes.size { return }
  low_bits.refill(bytes, edit next_byte, edit word, edit held)
  proof low_bits.shift_keeps_buffer(word, bytes, 8 * next_byte - held, held, reader.position % 8)
  word >>= reader.position % 8
  held -= reader.position % 8

  var size = @size, next_slot = @next_slot
  while size < batch_size and next_byte + 8 <= bytes.size {
    spec here = Point { position: 8 * next_byte - held, next_slot }

    invariant reader.position <= here.position
      and low_bits.is_buffer_at(word, bytes, here.position, held)
    invariant @size <= size <= batch_size and are_sound(@clusters[..size], @long_counts, next_slot)
    decreases batch_size - size

    // A listed cluster leaves enough bits for a token, so this needn't wait for the refill.
    token = tables.token(word)
    spec before = (here, @clusters, word, held)
    low_bits.refill(bytes, edit next_byte, edit word, edit held)
    proof has_same_token(tables, bytes, before.0.position, before.2, before.3, word, held)
    listed = first_listed(scheme, tables, token, group.scale, word) else break
    slot = next_slot + listed.gap
    if slot >= slot_count { break }

    @clusters[size] = Cluster { slot: u32(slot), shape: listed.shape, counts: listed.counts }
    proof {
      listed_leads_on(
        scheme,
        tables,
        source,
        start,
        unpacked(before.1[..size], @long_counts, group),
        before.0,
        word,
        listed,
      )
      low_bits.shift_keeps_buffer(word, bytes, before.0.position, held, listed.width)
    }

    (size, next_slot, word, held) = (size + 1, slot + 1, listed.rest, held - listed.width)
    if buffer.is_cleared(exposure) {
      region = group.members[slot / region_area]
      exposure.prefetch(scheme.grid.pixel_at(region, slot % region_area))
    } else {
      buffer.clear_more(edit exposure)
    }
  }

  (@size, @next_slot) = (size, next_slot)
  reader.skip(8 * next_byte - held - reader.position)
}

// A cluster that takes `width` bits of a word, and leaves `rest`.
data Listed { gap: Size, shape: ShortShape, counts: ShortCounts, width: Size, rest: u64 }

// Returns the cluster that starts the word, if the tables list all of it.
inline fn first_listed(
  scheme: Scheme,
  tables: Lookups,
  token: Token,
  scale: Scale,
  word: u64,
) -> Listed? {
  proved require tables.is_for(scheme) and token == tables.token(word)
  claim never panics
  claim if result is some(listed) {
    listed.counts[0] != 0
      and shapes.cell_count(Int(listed.shape)) <= short_cells
      and listed.gap < 1 << 32
      and listed.width <= 43
      and listed.rest == word >> listed.width
  }

  proof lookups.token_is_right(tables, scheme, word, word)
  if token.width == 0 { return none }
  gap = (Int(token.hops) << Int(scale)) + Int(bits.lowest(word >> Int(token.width), scale))
  var rest = word >> Int(scale) >> Int(token.width)
  entry = tables.shape_entry(token, rest)
  proof lookups.shape_is_right(tables, scheme, token, rest)
  if entry.cell_count == 0 { return none }

  var width = Int(token.width) + scale + Int(entry.width), counts = ones
  rest >>= Int(entry.width)
  prove rest == word >> width by bits
  if shapes.has_counts(Int(entry.shape)) {
    listed = tables.next_counts(rest)
    proof lookups.counts_are_right(tables, scheme, rest)
    counts_width = Int(listed.ends[entry.cell_count - 1])
    if counts_width == 0 { return none }
    counts = listed.counts
    width += counts_width
    rest >>= counts_width
  }

  Listed { gap, shape: entry.shape, counts, width, rest }
}

// Returns false if a cluster is outside its region.
simd fn Batch.draw(
  self,
  scheme: Scheme,
  tables: Lookups,
  group: Group,
  edit exposure: [u16],
) -> Bool {
  proved require tables.is_for(scheme) and is_group_of(scheme, group)
  proved require @is_sound() and @next_slot <= group.slot_count()
  proved require exposure.size == scheme.grid.pixel_count()
  spec clusters = @unpacked(group)
  claim never panics
  claim result == all_fit(clusters)
  claim if result { adds(scheme.grid, old exposure, exposure, clusters) }

  (grid, members) = (scheme.grid, group.members[..])
  var long_at = 0
  for at, cluster in @clusters[..@size] {
    invariant long_at == long_total(@clusters[..at])
    invariant all_fit(clusters[..at]) and adds(grid, old exposure, exposure, clusters[..at])

    proof unpacks_at(@clusters[..@size], @long_counts, group, at)
    shape = Int(cluster.shape)
    (region, place) = (members[Int(cluster.slot) / region_area], Int(cluster.slot) % region_area)
    stamp = tables.stamp(shape)
    proof lookups.stamp_is_right(tables, scheme, shape)
    if not stamp.reach.fits(place, region) { return false }

    anchor = grid.pixel_at(region, place)
    proof shapes.pixels_are_inside(grid, region, place, shape)
    spec before = exposure
    if cluster.counts[0] == 0 {
      counts = @long_counts[long_at..long_at + shapes.cell_count(shape)]
      draw_long(grid, anchor, shape, counts, edit exposure)
      long_at += counts.size
    } else {
      draw_short(grid, anchor, shape, stamp, cluster.counts, edit exposure)
    }

    proof adds_one_more(grid, old exposure, before, exposure, clusters[..at], clusters[at])
  }

  true
}

inline fn draw_long(grid: Grid, anchor: Int, shape: Shape, counts: [u16], edit exposure: [u16]) {
  proved require shapes.is_within(grid, anchor, shape, exposure)
    and counts.size == shapes.cell_count(shape)
  claim never panics
  claim has_cells(grid, anchor, shape, counts, old exposure, exposure, counts.size)

  shapes.each_pixel(shape, anchor, grid, (rank, pixel) => {
    invariant has_cells(grid, anchor, shape, counts, old exposure, exposure, rank)

    exposure[pixel] = counts[rank]
  })
}

// Every short shape takes the same four stores. The anchor's is last, and covers the spare ones.
inline fn draw_short(
  grid: Grid,
  anchor: Int,
  shape: Shape,
  stamp: Stamp,
  counts: ShortCounts,
  edit exposure: [u16],
) {
  proved require shapes.is_within(grid, anchor, shape, exposure) and stamp.is_for(shape, grid)
  proved require shapes.cell_count(shape) <= short_cells
  claim never panics
  claim has_cells(
    grid,
    anchor,
    shape,
    widened(counts, shape),
    old exposure,
    exposure,
    shapes.cell_count(shape),
  )

  prove shapes.offset_at(shape, 0, grid.width) == 0
  exposure.prefetch(anchor)
  exposure[anchor + Int(stamp.offsets[0])] = counts[1]
  exposure[anchor + Int(stamp.offsets[1])] = counts[2]
  exposure[anchor + Int(stamp.offsets[2])] = counts[3]
  exposure[anchor] = counts[0]
}

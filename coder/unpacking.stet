// Decodes sparse coding.
//
// Each cluster's code starts where the last one's ended, so reading is one long chain of table
// lookups. It's kept short by leaving the rest to a second loop, which draws a batch of clusters.

import cursor/low_bits
import ./bits { Reader }
import ./canvas { Canvas }
import ./gaps
import ./grid { Grid, Region, region_area }
import ./lookups { Lookups, ShortCounts, ShortShape, short_cells }
import ./numbers
import ./shapes
import ./sparse { Group, Scheme }

// A cluster whose counts are `elsewhere` has them in its batch's `long_counts`.
data Cluster { slot: u32, shape: ShortShape, counts: ShortCounts }

const ones: ShortCounts = [1; short_cells]
const elsewhere: ShortCounts = [0; short_cells]
const batch_size = 256

// The first `size` clusters have been read, and the next one's gap starts at `next_slot`.
data Batch {
  clusters: [Cluster; batch_size] = [Cluster { slot: 0, shape: 0, counts: elsewhere }; batch_size],
  size: BatchSize = 0,
  long_counts: List<u16> = [],
  next_slot: Size = 0,
}

type BatchSize = Int where 0 <= it <= batch_size

// Returns false if a cluster is outside its region, a count is too large or the bits run out.
pub fn read(
  scheme: Scheme,
  tables: Lookups,
  edit reader: Reader,
  edit buffer: Canvas,
  edit exposure: [u16],
) -> Bool {
  // Drawing a group prepares the buffer as far down as it goes. That's best left to the largest
  // group, so the batches of those before it wait until the end.
  grid = scheme.grid
  largest = scheme.groups.find_max_by(group => group.members.size) else panic("a grid has a region")
  var batch = Batch {}, waiting = List<(Size, Batch)>()
  for number, group in scheme.groups {
    batch.next_slot = 0
    loop {
      if not batch.refill(scheme, tables, group, edit reader, edit buffer, edit exposure) {
        return false
      }

      last = batch.clusters[..batch.size].last() else break
      if number < largest {
        waiting.push((number, batch))
      } else {
        buffer.prepare(grid.band_end(group.members[Int(last.slot) / region_area]), edit exposure)
        if not batch.draw(tables, grid, group.members, edit exposure) { return false }
      }

      if batch.size < batch_size { break }
    }
  }

  buffer.prepare(exposure.size, edit exposure)
  waiting.all(
    ((number, late)) => late.draw(tables, grid, scheme.groups[number].members, edit exposure)
  )
}

// Reads the next clusters, until the batch is full or the group ends. Returns false if one is past
// the group's slots, a count is too large or the bits run out.
simd fn Batch.refill(
  edit self,
  scheme: Scheme,
  tables: Lookups,
  group: Group,
  edit reader: Reader,
  edit buffer: Canvas,
  edit exposure: [u16],
) -> Bool {
  (grid, codes) = (scheme.grid, scheme.codes)
  @size = 0
  @long_counts.clear()
  loop {
    @read_listed(tables, group, edit reader, slot => {
      if buffer.is_cleared(exposure) {
        region = group.members[slot / region_area]
        exposure.prefetch(sparse.pixel_at(grid, region, slot % region_area))
      } else {
        buffer.clear_more(edit exposure)
      }
    })

    if @size == batch_size { return true }
    if reader.has_overrun() { return false }

    steps = gaps.read_steps(codes.tokens, edit reader)
    stepped_to = @next_slot + (steps.count << Int(group.scale))
    if stepped_to >= group.slot_count() { return true }

    slot = stepped_to + Int(reader.next(Int(group.scale)))
    if slot >= group.slot_count() { return false }
    @next_slot = slot + 1
    (shape, width) = if steps.is_lone {
      (shapes.lone_hit, 0)
    } else {
      codes.shapes.read(steps.rest >> Int(group.scale))
    }

    reader.skip(width)
    cell_count = shapes.cell_count(shape)
    is_short = cell_count <= short_cells and not shapes.has_counts(shape)
    counts = if is_short { ones } else { elsewhere }
    @clusters[@size] = Cluster { slot: u32(slot), shape: u16(shape), counts }
    @size += 1
    if is_short { continue }

    for _ in 0..cell_count {
      count = if shapes.has_counts(shape) { numbers.read(codes.counts, edit reader) } else { 1 }
      @long_counts.push(count else return false)
    }
  }
}

// Reads clusters for as long as the tables list them, and calls `meanwhile` with each one's slot.
// It leaves the last few bytes, and anything wrong, to its caller.
inline fn Batch.read_listed(
  edit self,
  tables: Lookups,
  group: Group,
  edit reader: Reader,
  meanwhile: fn(Size),
) {
  (bytes, scale, slot_count) = (reader.bytes, Int(group.scale), group.slot_count())
  var next_byte = reader.position / 8, word: u64 = 0, held = 0
  if next_byte + 8 > bytes.size { return }
  low_bits.refill(bytes, edit next_byte, edit word, edit held)
  word >>= reader.position % 8
  held -= reader.position % 8

  var size = @size, next_slot = @next_slot
  while size < batch_size and next_byte + 8 <= bytes.size {
    // A listed cluster leaves enough bits for a token, so this needn't wait for the refill.
    token = tables.token(word)
    low_bits.refill(bytes, edit next_byte, edit word, edit held)
    if token.width == 0 { break }

    remainder = bits.lowest(word >> Int(token.width), scale)
    slot = next_slot + (Int(token.steps) << scale) + Int(remainder)
    var rest = word >> scale >> Int(token.width)
    code = tables.shape_code(token, rest)
    if code.cell_count == 0 or slot >= slot_count { break }

    var width = Int(token.width) + scale + Int(code.width), counts = ones
    rest >>= Int(code.width)
    if shapes.has_counts(Int(code.shape)) {
      listed = tables.next_counts(rest)
      counts_width = Int(listed.ends[code.cell_count - 1])
      if counts_width == 0 { break }
      counts = listed.counts
      width += counts_width
      rest >>= counts_width
    }

    @clusters[size] = Cluster { slot: u32(slot), shape: code.shape, counts }
    (size, next_slot, word, held) = (size + 1, slot + 1, rest, held - width)
    meanwhile(slot)
  }

  (@size, @next_slot) = (size, next_slot)
  reader.skip(8 * next_byte - held - reader.position)
}

// Returns false if a cluster is outside its region.
simd fn Batch.draw(
  self,
  tables: Lookups,
  grid: Grid,
  members: [Region],
  edit exposure: [u16],
) -> Bool {
  var long_at = 0
  for cluster in @clusters[..@size] {
    (region, place) = (members[Int(cluster.slot) / region_area], Int(cluster.slot) % region_area)
    stamp = tables.stamp(Int(cluster.shape))
    if not stamp.reach.fits(place, region) { return false }

    anchor = sparse.pixel_at(grid, region, place)
    if cluster.counts[0] == 0 {
      shapes.each_pixel(Int(cluster.shape), anchor, grid, (rank, pixel) => {
        exposure[pixel] = @long_counts[long_at + rank]
      })

      long_at += shapes.cell_count(Int(cluster.shape))
      continue
    }

    // Every short shape takes the same four stores. The anchor's is last, and covers the spare
    // ones.
    exposure.prefetch(anchor)
    for cell, offset in stamp.offsets { exposure[anchor + Int(offset)] = cluster.counts[cell + 1] }
    exposure[anchor] = cluster.counts[0]
  }

  true
}

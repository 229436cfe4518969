// Decodes sparse coding.
//
// Each cluster's code starts where the last one's ended, so reading is one long chain of table
// lookups. It's kept short by leaving the rest to a second loop, which draws a batch of clusters.

part proofs/unpacking

import cursor/low_bits
import ./bits { Reader }
import ./canvas { Canvas }
import ./gaps
import ./grid { Grid, Place, Region, is_inside, region_area, region_side }
import ./lookups { Lookups, ShortCounts, ShortShape, short_cells }
import ./numbers
import ./shapes
import ./sparse { Group, Scheme }

// A cluster whose counts are `elsewhere` has them in its batch's `long_counts`.
data Cluster { slot: u32, shape: ShortShape, counts: ShortCounts }

const ones: ShortCounts = [1; short_cells]
const elsewhere: ShortCounts = [0; short_cells]
const batch_size = 256

// The first `size` clusters have been read, and the next one's gap starts at `next_slot`.
data Batch {
  clusters: [Cluster; batch_size] = [Cluster { slot: 0, shape: 0, counts: elsewhere }; batch_size],
  size: BatchSize = 0,
  long_counts: List<u16> = [],
  next_slot: Size = 0,
}

type BatchSize = Int where 0 <= it <= batch_size

// Returns false if a cluster is outside its region, a count is too large or the bits run out.
pub fn read(
  scheme: Scheme,
  tables: Lookups,
  edit reader: Reader,
  edit buffer: Canvas,
  edit exposure: [u16],
) -> Bool {
  proved require tables.is_for(scheme) and exposure.size == scheme.grid.pixel_count()
  proved require reader.position < max_position
  claim never panics
  claim reader.bytes == old reader.bytes and reader.position < max_position

  // Drawing a group prepares the buffer as far down as it goes. That's best left to the largest
  // group, so the batches of those before it wait until the end.
  grid = scheme.grid
  largest = scheme.groups.find_max_by(group => group.members.size) else never
  var batch = Batch {}, waiting = List<(Size, Batch)>()
  for number, group in scheme.groups {
    invariant reader.bytes == old reader.bytes and reader.position < max_position
    invariant are_sound(scheme, waiting)

    if group.members.is_empty() { continue }
    batch.next_slot = 0
    loop {
      invariant reader.bytes == old reader.bytes and reader.position < max_position
      invariant are_sound(scheme, waiting) and batch.next_slot <= group.slot_count()
      decreases group.slot_count() - batch.next_slot

      if not batch.refill(scheme, tables, group, edit reader, edit buffer, edit exposure) {
        return false
      }

      last = batch.clusters[..batch.size].last() else break
      if number < largest {
        waiting.push((number, batch))
      } else {
        buffer.prepare(grid.band_end(group.members[Int(last.slot) / region_area]), edit exposure)
        if not batch.draw(scheme, tables, group, edit exposure) { return false }
      }

      if batch.size < batch_size { break }
    }
  }

  buffer.prepare(exposure.size, edit exposure)
  for (number, late) in waiting {
    if not late.draw(scheme, tables, scheme.groups[number], edit exposure) { return false }
  }

  true
}

// Reads the next clusters, until the batch is full or the group ends. Returns false if one is past
// the group's slots, a count is too large or the bits run out.
simd fn Batch.refill(
  edit self,
  scheme: Scheme,
  tables: Lookups,
  group: Group,
  edit reader: Reader,
  edit buffer: Canvas,
  edit exposure: [u16],
) -> Bool {
  proved require tables.is_for(scheme) and is_group_of(scheme, group)
  proved require reader.position < max_position and @next_slot <= group.slot_count()
  claim never panics
  claim reader.bytes == old reader.bytes and reader.position < max_position
  claim if result {
    @is_sound(group) and old @next_slot + @size <= @next_slot <= group.slot_count()
  }

  codes = scheme.codes
  @size = 0
  @long_counts.clear()
  loop {
    invariant reader.bytes == old reader.bytes and reader.position < max_position
    invariant @is_sound(group) and old @next_slot + @size <= @next_slot <= group.slot_count()
    decreases batch_size - @size

    @read_listed(scheme, tables, group, edit reader, edit buffer, edit exposure)
    if @size == batch_size { return true }
    if reader.has_overrun() { return false }

    steps = gaps.read_steps(codes.tokens, edit reader)
    stepped_to = @next_slot + (steps.count << Int(group.scale))
    if stepped_to >= group.slot_count() { return true }

    slot = stepped_to + Int(reader.next(Int(group.scale)))
    if slot >= group.slot_count() { return false }
    @next_slot = slot + 1
    (shape, width) = if steps.is_lone {
      (shapes.lone_hit, 0)
    } else {
      codes.shapes.read(steps.rest >> Int(group.scale))
    }

    reader.skip(width)
    cell_count = shapes.cell_count(shape)
    is_short = cell_count <= short_cells and not shapes.has_counts(shape)
    counts = if is_short { ones } else { elsewhere }
    spec earlier = @clusters[..@size]
    @clusters[@size] = Cluster { slot: u32(slot), shape: u16(shape), counts }
    prove @clusters[..@size + 1] == earlier + [@clusters[@size]]
    @size += 1
    if is_short { continue }

    spec before = @long_counts
    for rank in 0..cell_count {
      invariant reader.bytes == old reader.bytes
        and reader.position <= 8 * reader.bytes.size + 128 + 32 * rank
      invariant @long_counts.size == before.size + rank

      count = if shapes.has_counts(shape) { numbers.read(codes.counts, edit reader) } else { 1 }
      @long_counts.push(count else return false)
    }
  }
}

// Reads clusters for as long as the tables list them, and gets the buffer ready meanwhile. It
// leaves the last few bytes, and anything wrong, to its caller.
inline fn Batch.read_listed(
  edit self,
  scheme: Scheme,
  tables: Lookups,
  group: Group,
  edit reader: Reader,
  edit buffer: Canvas,
  edit exposure: [u16],
) {
  proved require tables.is_for(scheme) and is_group_of(scheme, group) and @is_sound(group)
  proved require reader.position < max_position and @next_slot <= group.slot_count()
  claim never panics
  claim reader.bytes == old reader.bytes and reader.position < max_position
  claim @is_sound(group) and @size >= old @size
  claim old @next_slot + @size - old @size <= @next_slot <= group.slot_count()

  (bytes, scale, slot_count) = (reader.bytes, Int(group.scale), group.slot_count())
  var next_byte = reader.position / 8, word: u64 = 0, held = 0
  if next_byte + 8 > bytes.size { return }
  low_bits.refill(bytes, edit next_byte, edit word, edit held)
  word >>= reader.position % 8
  held -= reader.position % 8

  var size = @size, next_slot = @next_slot
  while size < batch_size and next_byte + 8 <= bytes.size {
    invariant 0 <= held < 64
      and 0 <= next_byte <= bytes.size
      and reader.position <= 8 * next_byte - held
    invariant @size <= size <= batch_size and are_within(@clusters[..size], @long_counts, group)
    invariant @next_slot + size - @size <= next_slot <= slot_count
    decreases batch_size - size

    // A listed cluster leaves enough bits for a token, so this needn't wait for the refill.
    token = tables.token(word)
    proof lookups.token_is_right(tables, scheme, word, word)
    low_bits.refill(bytes, edit next_byte, edit word, edit held)
    if token.width == 0 { break }

    remainder = bits.lowest(word >> Int(token.width), scale)
    slot = next_slot + (Int(token.steps) << scale) + Int(remainder)
    var rest = word >> scale >> Int(token.width)
    code = tables.shape_code(token, rest)
    if code.cell_count == 0 or slot >= slot_count { break }

    var width = Int(token.width) + scale + Int(code.width), counts = ones
    rest >>= Int(code.width)
    if shapes.has_counts(Int(code.shape)) {
      listed = tables.next_counts(rest)
      proof lookups.counts_are_right(tables, scheme, rest)
      counts_width = Int(listed.ends[code.cell_count - 1])
      if counts_width == 0 { break }
      counts = listed.counts
      width += counts_width
      rest >>= counts_width
    }

    spec before = @clusters[..size]
    @clusters[size] = Cluster { slot: u32(slot), shape: code.shape, counts }
    prove counts[0] != 0 and @clusters[..size + 1] == before + [@clusters[size]]
    (size, next_slot, word, held) = (size + 1, slot + 1, rest, held - width)
    if buffer.is_cleared(exposure) {
      region = group.members[slot / region_area]
      exposure.prefetch(scheme.grid.pixel_at(region, slot % region_area))
    } else {
      buffer.clear_more(edit exposure)
    }
  }

  (@size, @next_slot) = (size, next_slot)
  reader.skip(8 * next_byte - held - reader.position)
}

// Returns false if a cluster is outside its region.
simd fn Batch.draw(
  self,
  scheme: Scheme,
  tables: Lookups,
  group: Group,
  edit exposure: [u16],
) -> Bool {
  proved require tables.is_for(scheme) and is_group_of(scheme, group) and @is_sound(group)
  proved require exposure.size == scheme.grid.pixel_count()
  claim never panics

  (grid, members) = (scheme.grid, group.members[..])
  var long_at = 0
  for at, cluster in @clusters[..@size] {
    invariant long_at == long_total(@clusters[..at])

    proof has_long_counts(@clusters[..@size], at)
    proof lookups.stamp_is_right(tables, scheme, Int(cluster.shape))
    (region, place) = (members[Int(cluster.slot) / region_area], Int(cluster.slot) % region_area)
    stamp = tables.stamp(Int(cluster.shape))
    if not stamp.reach.fits(place, region) { return false }

    anchor = grid.pixel_at(region, place)
    proof pixels_are_inside(grid, region, place, Int(cluster.shape))
    if cluster.counts[0] == 0 {
      shapes.each_pixel(Int(cluster.shape), anchor, grid, (rank, pixel) => {
        exposure[pixel] = @long_counts[long_at + rank]
      })

      long_at += shapes.cell_count(Int(cluster.shape))
      continue
    }

    // Every short shape takes the same four stores. The anchor's is last, and covers the spare
    // ones.
    exposure.prefetch(anchor)
    for cell, offset in stamp.offsets { exposure[anchor + Int(offset)] = cluster.counts[cell + 1] }
    exposure[anchor] = cluster.counts[0]
  }

  true
}

// Why a batch gets the clusters that were written.

part of unpacking

// What a group is read from, and how far the reading has got.
spec data Source { codes: Codes, group: Group, bytes: List<u8> }
spec data Point { position: Int, next_slot: Int }

// The clusters that a group has left, and the position after its end.
spec data Remaining { clusters: List<layout.Cluster>, end: Int }

spec fn source_of(scheme: Scheme, group: Group, reader: Reader) -> Source {
  Source { codes: scheme.codes, group, bytes: reader.bytes }
}

spec fn Batch.point(self, reader: Reader) -> Point {
  Point { position: reader.position, next_slot: @next_slot }
}

// ## Where a cluster's parts are

spec fn gap_of(at: Point, sent: layout.Cluster) -> u32 {
  u32.wrap(sent.slot - at.next_slot.clamp(0, gaps.max_hops))
}

spec fn hops_of(source: Source, at: Point, sent: layout.Cluster) -> Field {
  gaps.hops_field(
    source.codes.tokens,
    Int(gap_of(at, sent) >> Int(source.group.scale)),
    sent.shape == shapes.lone_hit,
  )
}

spec fn remainder_of(source: Source, at: Point, sent: layout.Cluster) -> Field {
  Field { value: bits.lowest(gap_of(at, sent), source.group.scale), width: source.group.scale }
}

spec fn written_counts(source: Source, sent: layout.Cluster) -> [Int] {
  if shapes.has_counts(sent.shape) { layout.counts_bits(source.codes, sent.counts) } else { [] }
}

spec fn remainder_start(source: Source, at: Point, sent: layout.Cluster) -> Int {
  at.position + hops_of(source, at, sent).width
}

spec fn counts_start(source: Source, at: Point, sent: layout.Cluster) -> Int {
  remainder_start(source, at, sent)
    + source.group.scale
    + layout.shape_field(source.codes, sent.shape).width
}

spec fn after(source: Source, at: Point, sent: layout.Cluster) -> Point {
  Point {
    position: counts_start(source, at, sent) + written_counts(source, sent).size,
    next_slot: sent.slot + 1,
  }
}

// Whether this cluster was written at this point.
spec fn is_next(source: Source, at: Point, sent: layout.Cluster) -> Bool {
  remainder = remainder_start(source, at, sent)
  0 <= at.next_slot <= sent.slot
    and at.position <= 8 * source.bytes.size
    and source.group.members.get(Int(sent.slot) / region_area) == sent.region
    and sent.counts.size == shapes.cell_count(sent.shape)
    and (shapes.has_counts(sent.shape) or sent.counts.all(count => count == 1))
    and bits.has_bits(source.bytes, at.position, hops_of(source, at, sent).bits())
    and bits.has_bits(source.bytes, remainder, remainder_of(source, at, sent).bits())
    and bits.has_bits(
      source.bytes,
      remainder + source.group.scale,
      layout.shape_field(source.codes, sent.shape).bits(),
    )
    and bits.has_bits(source.bytes, counts_start(source, at, sent), written_counts(source, sent))
}

spec fn end_hops(source: Source, at: Point) -> Int {
  opaque

  claim 0 <= result <= gaps.max_hops

  left = (source.group.members.size * region_area - at.next_slot).clamp(0, gaps.max_hops)
  left.ceil_div(1 << Int(source.group.scale))
}

spec fn end_of(source: Source, at: Point) -> Field {
  gaps.hops_field(source.codes.tokens, end_hops(source, at), true)
}

spec fn is_end(source: Source, at: Point) -> Bool {
  at.position <= 8 * source.bytes.size
    and bits.has_bits(source.bytes, at.position, end_of(source, at).bits())
}

spec fn after_end(source: Source, at: Point) -> Int { at.position + end_of(source, at).width }

proof fn passes_end(source: Source, at: Point) {
  require 0 <= at.next_slot, source.group.members.size <= 1 << 22
  claim at.next_slot + (end_hops(source, at) << Int(source.group.scale))
    >= source.group.members.size * region_area
}

// The remainder and the shape read back from a word that was loaded after the hops.
proof fn rest_reads_back(source: Source, at: Point, sent: layout.Cluster, word: u64) {
  spec scale = Int(source.group.scale)

  require is_next(source, at, sent),
    low_bits.word_matches(word, source.bytes, remainder_start(source, at, sent), 0, 39)

  claim at.next_slot + (Int(gap_of(at, sent) >> scale) << scale) + bits.lowest(word, scale)
    == sent.slot
  claim sent.shape == shapes.lone_hit
    or source.codes.shapes.read(word >> scale)
      == (sent.shape, layout.shape_field(source.codes, sent.shape).width)

  start = remainder_start(source, at, sent)
  bits.starts_word(remainder_of(source, at, sent), source.bytes, start, word, 39)
  splits_gap(gap_of(at, sent), source.group.scale)
  if sent.shape != shapes.lone_hit {
    low_bits.right_shift_matches(word, source.bytes, start, 39, scale)
    prefix.reads_back(source.codes.shapes, sent.shape, word >> scale)
  }
}

proof fn splits_gap(gap: u32, scale: Scale) {
  claim (Int(gap >> Int(scale)) << Int(scale)) + bits.lowest(gap, scale) == gap
}

proof fn has_count(codes: Codes, bytes: [u8], position: Int, counts: [u16], rank: Int) {
  require 0 <= rank < counts.size, bits.has_bits(bytes, position, layout.counts_bits(codes, counts))

  spec earlier = layout.counts_bits(codes, counts[..rank])
  spec field = numbers.field(codes.counts, counts[rank])
  claim bits.has_bits(bytes, position + earlier.size, field.bits())
  claim layout.counts_bits(codes, counts[..rank + 1]) == earlier + field.bits()
}

// ## Runs of clusters

// Whether these clusters were written from this point on, and then the group's end.
spec fn are_next(source: Source, at: Point, clusters: [layout.Cluster], end: Int) -> Bool {
  opaque

  decreases clusters.size

  first = clusters.first() else return is_end(source, at) and after_end(source, at) == end
  is_next(source, at, first) and are_next(source, after(source, at, first), clusters[1..], end)
}

// If a group's clusters were written at `from`, then `found` are the first of them. The rest are at
// `to`, or if there are none and the outcome is `:ended`, that's after the group.
spec fn leads(
  source: Source,
  from: Point,
  found: [layout.Cluster],
  to: Point,
  outcome: Outcome,
) -> Bool {
  opaque
  every sent: Remaining {
    if are_next(source, from, sent.clusters, sent.end) { has_led(source, sent, found, to, outcome) }
  }
}

spec fn has_led(
  source: Source,
  sent: Remaining,
  found: [layout.Cluster],
  to: Point,
  outcome: Outcome,
) -> Bool {
  match outcome {
    :more => found.is_prefix_of(sent.clusters)
      and are_next(source, to, sent.clusters[found.size..], sent.end)
    :ended => found == sent.clusters and to.position == sent.end
    :invalid => false
  }
}

// Whether going from `before` to `found` takes in the cluster or the end that's at `from`.
spec fn takes_in_next(
  source: Source,
  from: Point,
  before: [layout.Cluster],
  found: [layout.Cluster],
  to: Point,
  outcome: Outcome,
) -> Bool {
  (if is_end(source, from) {
    outcome == :ended and found == before and to.position == after_end(source, from)
  } else {
    true
  })
    and every sent: layout.Cluster {
      if is_next(source, from, sent) {
        outcome == :more and found == before + [sent] and to == after(source, from, sent)
      }
    }
}

proof fn leads_on(
  source: Source,
  start: Point,
  before: [layout.Cluster],
  from: Point,
  found: [layout.Cluster],
  to: Point,
  outcome: Outcome,
) {
  require leads(source, start, before, from, :more),
    takes_in_next(source, from, before, found, to, outcome)
  claim leads(source, start, found, to, outcome)

  prove every sent: Remaining {
    if are_next(source, start, sent.clusters, sent.end) {
      has_led(source, sent, found, to, outcome)
    }
  } by {
    rest = sent.clusters[before.size..]
    unfold are_next(source, from, rest, sent.end)
    if rest.size > 0 {
      prove is_next(source, from, rest[0]) and found == before + [rest[0]]
    }
  }
}

proof fn leads_further(
  source: Source,
  start: Point,
  found: [layout.Cluster],
  from: Point,
  more: [layout.Cluster],
  to: Point,
  outcome: Outcome,
) {
  require leads(source, start, found, from, :more), leads(source, from, more, to, outcome)
  claim leads(source, start, found + more, to, outcome)
}

proof fn leads_to(
  source: Source,
  from: Point,
  found: [layout.Cluster],
  to: Point,
  outcome: Outcome,
  sent: Remaining,
) {
  require leads(source, from, found, to, outcome), are_next(source, from, sent.clusters, sent.end)
  claim has_led(source, sent, found, to, outcome)
}

// ## Whole layouts

spec fn point_at(source: Source, position: Int, clusters: [layout.Cluster]) -> Point {
  Point {
    position: position + layout.clusters_bits(source.codes, source.group.scale, clusters).size,
    next_slot: layout.end_of(clusters),
  }
}

// The first few clusters of a group come before the rest.
proof fn clusters_are_next(
  source: Source,
  position: Int,
  clusters: [layout.Cluster],
  count: Int,
  end: Int,
) {
  require 0 <= count <= clusters.size, layout.are_in_group(source.group.members, clusters)
  require bits.has_bits(
    source.bytes,
    position,
    layout.clusters_bits(source.codes, source.group.scale, clusters[..count]),
  )
  require point_at(source, position, clusters[..count]).position <= 8 * source.bytes.size
  require are_next(source, point_at(source, position, clusters[..count]), clusters[count..], end)
  decreases count
  claim are_next(source, Point { position, next_slot: 0 }, clusters, end)

  if count > 0 {
    sent = clusters[count - 1]
    at = point_at(source, position, clusters[..count - 1])
    own = layout.cluster_bits(
      source.codes,
      source.group.scale,
      gap_of(at, sent),
      sent.shape,
      sent.counts,
    )
    bits.has_both(
      source.bytes,
      position,
      layout.clusters_bits(source.codes, source.group.scale, clusters[..count - 1]),
      own,
    )
    clusters_are_next(source, position, clusters, count - 1, end)
  }
}

proof fn group_is_next(source: Source, position: Int, clusters: [layout.Cluster]) {
  spec written = layout.group_bits(source.codes, source.group, clusters)

  require not source.group.members.is_empty(), layout.are_in_group(source.group.members, clusters)
  require bits.has_bits(source.bytes, position, written),
    position + written.size <= 8 * source.bytes.size

  claim are_next(source, Point { position, next_slot: 0 }, clusters, position + written.size)

  clusters_are_next(source, position, clusters, clusters.size, position + written.size)
}

proof fn has_group(scheme: Scheme, reader: Reader, sent: Layout, number: Int, count: Int) {
  require 0 <= number < count <= sent.groups.size == scheme.groups.size,
    reader.is_at(sent.bits(scheme, count))
  decreases count
  claim bits.has_bits(
    reader.bytes,
    reader.position + sent.bits(scheme, number).size,
    layout.group_bits(scheme.codes, scheme.groups[number], sent.groups[number]),
  )
  claim sent.bits(scheme, number + 1).size <= sent.bits(scheme, count).size

  if number < count - 1 { has_group(scheme, reader, sent, number, count - 1) }
}

// If a layout was written at `start`, these are the clusters of its first few groups, and
// `position` is after them.
spec fn has_groups(
  scheme: Scheme,
  start: Reader,
  count: Int,
  clusters: [layout.Cluster],
  position: Int,
) -> Bool {
  0 <= count <= scheme.groups.size and every sent: Layout {
    if is_written(scheme, start.bytes, start.position, sent) {
      clusters == sent.clusters(count)
        and position == start.position + sent.bits(scheme, count).size
    }
  }
}

proof fn skips_group(
  scheme: Scheme,
  start: Reader,
  number: Int,
  earlier: [layout.Cluster],
  position: Int,
) {
  require has_groups(scheme, start, number, earlier, position),
    number < scheme.groups.size,
    scheme.groups[number].members.is_empty()
  claim has_groups(scheme, start, number + 1, earlier, position)

  prove every sent: Layout {
    if is_written(scheme, start.bytes, start.position, sent) {
      sent.groups[number].size == 0
        and layout.group_bits(scheme.codes, scheme.groups[number], sent.groups[number]) == []
    }
  } by {
    prove layout.are_in_group([], sent.groups[number])
  }
}

proof fn follows_layout(
  scheme: Scheme,
  start: Reader,
  number: Int,
  earlier: [layout.Cluster],
  from: Point,
  found: [layout.Cluster],
  more: [layout.Cluster],
  to: Point,
  outcome: Outcome,
) {
  require has_groups(scheme, start, number, earlier, from.position), from.next_slot == 0
  require number < scheme.groups.size, not scheme.groups[number].members.is_empty()

  spec source = source_of(scheme, scheme.groups[number], start)

  require leads(source, from, found + more, to, outcome)

  claim every sent: Layout {
    if is_written(scheme, start.bytes, start.position, sent) {
      outcome != :invalid and all_fit(more)
    }
  }

  claim if outcome == :ended {
    has_groups(scheme, start, number + 1, earlier + (found + more), to.position)
  }

  prove every sent: Layout {
    if is_written(scheme, start.bytes, start.position, sent) {
      outcome != :invalid
        and all_fit(more)
        and if outcome == :ended {
          found + more == sent.groups[number]
            and to.position == start.position + sent.bits(scheme, number + 1).size
        }
    }
  } by {
    has_group(scheme, start, sent, number, scheme.groups.size)
    group_is_next(source, from.position, sent.groups[number])
    leads_to(source, from, found + more, to, outcome, Remaining {
      clusters: sent.groups[number],
      end: start.position + sent.bits(scheme, number + 1).size,
    })
  }
}

proof fn has_all_groups(scheme: Scheme, start: Reader, clusters: [layout.Cluster], position: Int) {
  require has_groups(scheme, start, scheme.groups.size, clusters, position)
  claim every sent: Layout {
    if is_written(scheme, start.bytes, start.position, sent) { all_fit(clusters) }
  } by {
    prove every count in 0..scheme.groups.size + 1 { all_fit(sent.clusters(count)) }
  }
}

// ## What a batch stands for

spec fn widened(counts: ShortCounts, shape: Shape) -> [u16] {
  range_list(0, shapes.cell_count(shape)).map(rank => u16(counts.get(rank) else 0))
}

spec fn unpack(
  slot: u32,
  shape: Shape,
  counts: ShortCounts,
  long_counts: [u16],
  group: Group,
) -> layout.Cluster {
  region = group.members.get(Int(slot) / region_area) else Region { first: 0, width: 1, height: 1 }
  layout.Cluster {
    region,
    slot,
    shape,
    counts: if counts[0] == 0 { long_counts } else { widened(counts, shape) },
  }
}

spec fn unpacked(clusters: [Cluster], long_counts: [u16], group: Group) -> [layout.Cluster] {
  opaque

  claim result.size == clusters.size

  last = clusters.last() else return []
  earlier = clusters[..clusters.size - 1]
  split = min(long_total(earlier), long_counts.size)
  unpacked(earlier, long_counts[..split], group)
    + [unpack(last.slot, Int(last.shape), last.counts, long_counts[split..], group)]
}

spec fn Batch.unpacked(self, group: Group) -> [layout.Cluster] {
  unpacked(@clusters[..@size], @long_counts, group)
}

proof fn unpacks_one_more(
  before: [Cluster],
  clusters: [Cluster],
  size: Int,
  long_before: [u16],
  long_counts: [u16],
  group: Group,
) {
  require 0 <= size < clusters.size == before.size, clusters[..size] == before[..size]
  require long_before.size == long_total(before[..size]), long_before.is_prefix_of(long_counts)

  spec last = clusters[size]
  claim long_total(clusters[..size + 1]) == long_before.size + long_total([last])
  claim unpacked(clusters[..size + 1], long_counts, group)
    == unpacked(before[..size], long_before, group)
      + [unpack(last.slot, Int(last.shape), last.counts, long_counts[long_before.size..], group)]
}

proof fn unpacks_at(clusters: [Cluster], long_counts: [u16], group: Group, at: Int) {
  require 0 <= at < clusters.size, long_counts.size == long_total(clusters)
  decreases clusters.size

  spec cluster = clusters[at]
  claim long_total(clusters[..at]) <= long_total(clusters[..at + 1]) <= long_counts.size
  claim unpacked(clusters, long_counts, group)[at] == unpack(
    cluster.slot,
    Int(cluster.shape),
    cluster.counts,
    long_counts[long_total(clusters[..at])..long_total(clusters[..at + 1])],
    group,
  )

  earlier = clusters[..clusters.size - 1]
  if at < earlier.size {
    unpacks_at(earlier, long_counts[..long_total(earlier)], group, at)
  }
}

// ## The tables

proof fn has_same_token(
  tables: Lookups,
  bytes: [u8],
  position: Int,
  early: u64,
  early_held: Int,
  word: u64,
  held: Int,
) {
  require low_bits.is_buffer_at(early, bytes, position, early_held),
    early_held >= lookups.token_bits
  require low_bits.is_buffer_at(word, bytes, position, held), held >= bits.max_field
  claim tables.token(early) == tables.token(word)
  claim low_bits.word_matches(word, bytes, position, 0, bits.max_field)

  low_bits.buffer_has_number(early, bytes, position, early_held, lookups.token_bits)
  low_bits.buffer_has_number(word, bytes, position, held, lookups.token_bits)
}

// A cluster that the tables list is the one that was written.
proof fn listed_leads_on(
  scheme: Scheme,
  tables: Lookups,
  source: Source,
  start: Point,
  before: [layout.Cluster],
  from: Point,
  word: u64,
  listed: Listed,
) {
  require tables.is_for(scheme), source.codes == scheme.codes, source.group.members.size <= 1 << 22
  require low_bits.word_matches(word, source.bytes, from.position, 0, bits.max_field)
  require first_listed(scheme, tables, tables.token(word), source.group.scale, word) == listed

  spec slot = from.next_slot + listed.gap

  require 0 <= from.next_slot,
    slot < source.group.members.size * region_area,
    leads(source, start, before, from, :more)

  spec found = unpack(u32(slot), Int(listed.shape), listed.counts, [], source.group)
  spec to = Point { position: from.position + listed.width, next_slot: slot + 1 }
  claim leads(source, start, before + [found], to, :more)

  lookups.token_is_right(tables, scheme, word, word)
  if is_end(source, from) {
    gaps.token_reads_back(
      scheme.codes.tokens,
      end_hops(source, from),
      true,
      source.bytes,
      from.position,
      word,
    )
    prove false
  }

  prove every sent: layout.Cluster {
    if is_next(source, from, sent) { found == sent and to == after(source, from, sent) }
  } by {
    listed_is_sent(scheme, tables, source, from, word, listed, sent)
  }

  leads_on(source, start, before, from, before + [found], to, :more)
}

proof fn listed_is_sent(
  scheme: Scheme,
  tables: Lookups,
  source: Source,
  at: Point,
  word: u64,
  listed: Listed,
  sent: layout.Cluster,
) {
  require tables.is_for(scheme), source.codes == scheme.codes, is_next(source, at, sent)
  require low_bits.word_matches(word, source.bytes, at.position, 0, bits.max_field)
  require first_listed(scheme, tables, tables.token(word), source.group.scale, word) == listed
  claim at.next_slot + listed.gap == sent.slot and listed.shape == sent.shape
  claim at.position + listed.width == after(source, at, sent).position
  claim sent.counts.size <= short_cells
    and every rank, count in sent.counts { listed.counts[rank] == count }

  scale = Int(source.group.scale)
  token = tables.token(word)
  lookups.token_is_right(tables, scheme, word, word)
  gaps.token_reads_back(
    scheme.codes.tokens,
    Int(gap_of(at, sent) >> scale),
    sent.shape == shapes.lone_hit,
    source.bytes,
    at.position,
    word,
  )
  prove token.hops == gap_of(at, sent) >> scale and token.width == hops_of(source, at, sent).width
  rest_reads_back(source, at, sent, word >> Int(token.width))

  rest = word >> scale >> Int(token.width)
  prove rest == word >> Int(token.width) >> scale by bits
  entry = tables.shape_entry(token, rest)
  lookups.shape_is_right(tables, scheme, token, rest)
  prove entry.shape == sent.shape
    and entry.width == layout.shape_field(source.codes, sent.shape).width
  if shapes.has_counts(sent.shape) {
    start = counts_start(source, at, sent)
    low_bits.field_is_number(rest >> Int(entry.width), source.bytes, start, 0, lookups.count_bits)
    low_bits.number_is_in_word(source.bytes, start, 0, lookups.count_bits)
    lookups.counts_are_right(tables, scheme, low_bits.word_at(source.bytes, start))
    counts_are_sent(
      source,
      start,
      tables.next_counts(rest >> Int(entry.width)),
      sent.counts,
      sent.counts.size,
    )
  }
}

proof fn counts_are_sent(
  source: Source,
  position: Int,
  listed: lookups.Counts,
  counts: [u16],
  size: Int,
) {
  spec word = low_bits.word_at(source.bytes, position)

  require 1 <= size <= min(counts.size, short_cells),
    listed.ends[size - 1] != 0,
    listed.is_start_of(word, source.codes.counts)
  require bits.has_bits(source.bytes, position, layout.counts_bits(source.codes, counts))
  decreases size

  claim every rank in 0..size { listed.counts[rank] == counts[rank] }
  claim listed.ends[size - 1] == layout.counts_bits(source.codes, counts[..size]).size

  if size > 1 { counts_are_sent(source, position, listed, counts, size - 1) }
  start = layout.counts_bits(source.codes, counts[..size - 1]).size
  has_count(source.codes, source.bytes, position, counts, size - 1)
  low_bits.word_at_matches(source.bytes, position)
  bits.starts_word(
    numbers.field(source.codes.counts, counts[size - 1]),
    source.bytes,
    position + start,
    word >> start,
    56,
  )
  numbers.reads_back(source.codes.counts, counts[size - 1], word >> start)
}

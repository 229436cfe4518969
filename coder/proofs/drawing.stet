// Why the buffer ends up with the clusters that were read.

part of unpacking

pub spec fn all_fit(clusters: [layout.Cluster]) -> Bool {
  every cluster in clusters {
    shapes.reach_of(cluster.shape).fits(cluster.anchor(), cluster.region)
  }
}

pub spec fn all_true(grid: Grid, clusters: [layout.Cluster], exposure: [u16]) -> Bool {
  every cluster in clusters { cluster.is_true_of(grid, exposure) }
}

// ## One batch

// For any exposure that has these counts, `after` is `before` with its first few cells drawn.
spec fn has_cells(
  grid: Grid,
  anchor: Int,
  shape: Shape,
  counts: [u16],
  before: [u16],
  after: [u16],
  count: Int,
) -> Bool {
  count <= shapes.cell_count(shape) and every sent: List<u16> {
    if sent.size == before.size and counts == layout.counts_at(grid, sent, anchor, shape) {
      canvas.improves(sent, before, after) and every rank in 0..count {
        after.get(anchor + shapes.offset_at(shape, rank, grid.width)) == counts[rank]
      }
    }
  }
}

// For any exposure that has these clusters, `after` is `before` with them drawn.
spec fn adds(grid: Grid, before: [u16], after: [u16], clusters: [layout.Cluster]) -> Bool {
  opaque
  every sent: List<u16> {
    if sent.size == before.size and all_true(grid, clusters, sent) {
      canvas.improves(sent, before, after) and all_true(grid, clusters, after)
    }
  }
}

proof fn all_stay_true(
  grid: Grid,
  clusters: [layout.Cluster],
  sent: [u16],
  before: [u16],
  after: [u16],
) {
  require canvas.improves(sent, before, after), all_true(grid, clusters, sent)
  claim every cluster in clusters {
    if cluster.is_true_of(grid, before) { cluster.is_true_of(grid, after) }
  }
}

pub proof fn true_of_both(
  grid: Grid,
  first: [layout.Cluster],
  second: [layout.Cluster],
  exposure: [u16],
) {
  claim all_true(grid, first + second, exposure)
    == (all_true(grid, first, exposure) and all_true(grid, second, exposure))
}

proof fn adds_one_more(
  grid: Grid,
  first: [u16],
  before: [u16],
  after: [u16],
  clusters: [layout.Cluster],
  cluster: layout.Cluster,
) {
  spec anchor = grid.pixel_at(cluster.region, cluster.anchor())

  require adds(grid, first, before, clusters), first.size == before.size
  require has_cells(
    grid,
    anchor,
    cluster.shape,
    cluster.counts,
    before,
    after,
    shapes.cell_count(cluster.shape),
  )

  claim adds(grid, first, after, clusters + [cluster])

  prove every sent: List<u16> {
    if sent.size == first.size and all_true(grid, clusters + [cluster], sent) {
      canvas.improves(sent, first, after) and all_true(grid, clusters + [cluster], after)
    }
  } by {
    all_stay_true(grid, clusters, sent, before, after)
  }
}

// ## The whole buffer

spec fn late_clusters(scheme: Scheme, waiting: [(Size, Batch)]) -> [layout.Cluster] {
  waiting.flat_map(((number, batch)) => batch.unpacked(scheme.groups[min(number, gaps.max_scale)]))
}

// Whether the buffer is part of the exposure that was sent, and has each of these clusters that
// isn't `late`.
spec fn shows_for(
  grid: Grid,
  buffer: Canvas,
  exposure: [u16],
  late: [layout.Cluster],
  clusters: [layout.Cluster],
  sent: [u16],
) -> Bool {
  buffer.is_part_of(exposure, sent) and every cluster in clusters {
    late.has(cluster) or cluster.is_true_of(grid, buffer.view(exposure))
  }
}

spec fn could_be_sent(grid: Grid, buffer: Canvas, clusters: [layout.Cluster], sent: [u16]) -> Bool {
  sent.size == grid.pixel_count()
    and canvas.has_hits(sent, buffer.hot_hits)
    and all_true(grid, clusters, sent)
}

// The same, for any exposure that has these clusters and the hot pixels.
spec fn shows(
  grid: Grid,
  buffer: Canvas,
  exposure: [u16],
  late: [layout.Cluster],
  clusters: [layout.Cluster],
) -> Bool {
  opaque
  (every cluster in late { clusters.has(cluster) }) and every sent: List<u16> {
    if could_be_sent(grid, buffer, clusters, sent) {
      shows_for(grid, buffer, exposure, late, clusters, sent)
    }
  }
}

proof fn shows_prepared(
  grid: Grid,
  earlier: Canvas,
  before: [u16],
  buffer: Canvas,
  exposure: [u16],
  late: [layout.Cluster],
  clusters: [layout.Cluster],
) {
  require shows(grid, earlier, before, late, clusters), buffer.hot_hits == earlier.hot_hits
  require every sent: List<u16> {
    if canvas.has_hits(sent, buffer.hot_hits) and earlier.is_part_of(before, sent) {
      buffer.is_part_of(exposure, sent)
        and canvas.improves(sent, earlier.view(before), buffer.view(exposure))
    }
  }

  claim shows(grid, buffer, exposure, late, clusters)
}

proof fn shows_later(
  scheme: Scheme,
  buffer: Canvas,
  exposure: [u16],
  waiting: [(Size, Batch)],
  clusters: [layout.Cluster],
  number: Size,
  batch: Batch,
) {
  spec late = late_clusters(scheme, waiting)

  require number < scheme.groups.size, shows(scheme.grid, buffer, exposure, late, clusters)

  spec more = batch.unpacked(scheme.groups[number])
  claim shows(
    scheme.grid,
    buffer,
    exposure,
    late_clusters(scheme, waiting + [(number, batch)]),
    clusters + more,
  )

  prove late_clusters(scheme, waiting + [(number, batch)]) == late + more
}

spec fn are_cleared(grid: Grid, clusters: [layout.Cluster], end: Int) -> Bool {
  every cluster in clusters {
    grid.holds(cluster.region) and grid.band_end(cluster.region) <= end
  }
}

// A batch ends no further down than its last cluster.
proof fn are_above(scheme: Scheme, number: Int, batch: Batch) {
  require 0 <= number < scheme.groups.size, batch.is_sound(), batch.size > 0

  spec group = scheme.groups[number]
  spec last = Int(batch.clusters[batch.size - 1].slot) / region_area

  require batch.next_slot <= group.members.size * region_area

  claim are_cleared(scheme.grid, batch.unpacked(group), scheme.grid.band_end(group.members[last]))

  prove every at, cluster in batch.unpacked(group) {
    scheme.grid.holds(cluster.region)
      and scheme.grid.band_end(cluster.region) <= scheme.grid.band_end(group.members[last])
  } by {
    unpacks_at(batch.clusters[..batch.size], batch.long_counts, group, at)
    sparse.members_go_down(
      scheme.grid,
      scheme.scales,
      number,
      Int(batch.clusters[at].slot) / region_area,
      last,
    )
  }
}

proof fn is_in_view(grid: Grid, buffer: Canvas, exposure: [u16], cluster: layout.Cluster) {
  require cluster.is_true_of(grid, exposure),
    grid.holds(cluster.region),
    grid.band_end(cluster.region) <= buffer.cleared
  claim cluster.is_true_of(grid, buffer.view(exposure))

  shapes.pixels_are_inside(grid, cluster.region, cluster.anchor(), cluster.shape)
}

// Drawing some of the clusters that were sent loses nothing that the buffer showed.
proof fn draws_more(
  grid: Grid,
  buffer: Canvas,
  before: [u16],
  after: [u16],
  clusters: [layout.Cluster],
  more: [layout.Cluster],
  sent: List<u16>,
) {
  require could_be_sent(grid, buffer, clusters, sent),
    all_true(grid, more, sent),
    sent.size <= 1 << 32
  require buffer.is_part_of(before, sent),
    adds(grid, before, after, more),
    are_cleared(grid, more, buffer.cleared)
  claim buffer.is_part_of(after, sent) and all_true(grid, more, buffer.view(after))
  claim every cluster in clusters {
    if cluster.is_true_of(grid, buffer.view(before)) {
      cluster.is_true_of(grid, buffer.view(after))
    }
  }

  all_stay_true(grid, clusters, sent, buffer.view(before), buffer.view(after))
  prove every cluster in more { cluster.is_true_of(grid, buffer.view(after)) } by {
    is_in_view(grid, buffer, after, cluster)
  }
}

proof fn shows_drawn(
  grid: Grid,
  buffer: Canvas,
  before: [u16],
  after: [u16],
  late: [layout.Cluster],
  clusters: [layout.Cluster],
  more: [layout.Cluster],
) {
  require shows(grid, buffer, before, late, clusters),
    adds(grid, before, after, more),
    are_cleared(grid, more, buffer.cleared)
  claim shows(grid, buffer, after, late, clusters + more)

  prove every sent: List<u16> {
    if could_be_sent(grid, buffer, clusters + more, sent) {
      shows_for(grid, buffer, after, late, clusters + more, sent)
    }
  } by {
    draws_more(grid, buffer, before, after, clusters, more, sent)
  }
}

// The first batch that waited is drawn, and no longer late.
proof fn shows_late(
  scheme: Scheme,
  buffer: Canvas,
  before: [u16],
  after: [u16],
  waiting: [(Size, Batch)],
  clusters: [layout.Cluster],
  fits: Bool,
) {
  require waiting.size > 0, can_wait(scheme, waiting), buffer.cleared >= scheme.grid.pixel_count()

  spec more = waiting[0].1.unpacked(scheme.groups[waiting[0].0])
  spec late = late_clusters(scheme, waiting[1..])

  require shows(scheme.grid, buffer, before, late_clusters(scheme, waiting), clusters)
  require if fits { adds(scheme.grid, before, after, more) }

  claim if all_fit(clusters) { all_fit(more) }
  claim if fits { shows(scheme.grid, buffer, after, late, clusters) }

  prove late_clusters(scheme, waiting) == more + late
  unfold shows(scheme.grid, buffer, before, more + late, clusters)

  if fits {
    if more.size > 0 { are_above(scheme, waiting[0].0, waiting[0].1) }
    prove every sent: List<u16> {
      if could_be_sent(scheme.grid, buffer, clusters, sent) {
        shows_for(scheme.grid, buffer, after, late, clusters, sent)
      }
    } by {
      draws_more(scheme.grid, buffer, before, after, clusters, more, sent)
    }
  }
}

proof fn shows_all(grid: Grid, buffer: Canvas, exposure: [u16], clusters: [layout.Cluster]) {
  require shows(grid, buffer, exposure, [], clusters),
    buffer.cleared >= exposure.size == grid.pixel_count()
  require buffer.hot_hits.get(buffer.hot_drawn) is none
    or buffer.hot_hits[buffer.hot_drawn].pixel >= exposure.size
  claim is_drawn(grid, buffer.hot_hits, clusters, exposure)
}

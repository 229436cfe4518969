part of sparse

const max_regions = gaps.max_hops / region_area

// Whether these are some of a region's hits.
spec fn are_among(found: RegionHits, grid: Grid, region: Region, exposure: [u16]) -> Bool {
  found.has_spare_rows() and every place in 0..region_area {
    count = grid.count_at(region, exposure, place)
    if found.has(place) { count > 0 and found.is_multiple(place) == (count > 1) }
  }
}

spec fn Part.has_clusters(self, scheme: Scheme, scale: Scale, exposure: [u16]) -> Bool {
  @writer.bits() == layout.clusters_bits(scheme.codes, scale, @clusters)
    and layout.are_true_of(scheme.grid, @members, @clusters, exposure)
}

spec fn Part.is_for(self, scheme: Scheme, scale: Scale, exposure: [u16]) -> Bool {
  @has_clusters(scheme, scale, exposure)
    and @passed == @members.size * region_area - layout.end_of(@clusters)
}

// Whether `after` has the clusters of `before`, and others with each hit that isn't `left`.
spec fn have_taken(
  before: [Cluster],
  after: [Cluster],
  region: Region,
  found: RegionHits,
  left: RegionHits,
) -> Bool {
  before.is_prefix_of(after) and every place in 0..region_area {
    if found.has(place) { left.has(place) or layout.have_place(after, region, place) }
  }
}

spec fn cluster_at(
  grid: Grid,
  exposure: [u16],
  region: Region,
  slot: u32,
  shape: Shape,
) -> Cluster {
  counts = layout.counts_at(grid, exposure, grid.pixel_at(region, Int(slot) % region_area), shape)
  Cluster { region, slot, shape, counts }
}

proof fn adds_cluster(
  grid: Grid,
  members: [Region],
  clusters: [Cluster],
  cluster: Cluster,
  found: RegionHits,
  exposure: [u16],
) {
  require layout.are_true_of(grid, members, clusters, exposure),
    layout.end_of(clusters) <= cluster.slot
  require members.get(Int(cluster.slot) / region_area) == cluster.region
  require cluster == cluster_at(grid, exposure, cluster.region, cluster.slot, cluster.shape)
  require are_among(found, grid, cluster.region, exposure),
    shapes.is_among(cluster.anchor(), cluster.shape, found)
  claim layout.are_true_of(grid, members, clusters + [cluster], exposure)
  claim shapes.reach_of(cluster.shape).fits(cluster.anchor(), cluster.region)

  anchor = cluster.anchor()

  shapes.fits_if_inside(cluster.shape, anchor, cluster.region)
  prove every rank in 0..cluster.counts.size {
    shapes.has_counts(cluster.shape) or cluster.counts[rank] == 1
  } by {
    cell_is_hit(
      grid,
      cluster.region,
      anchor,
      cluster.shape,
      shapes.cell_at(cluster.shape, rank),
      found,
      exposure,
    )
  }
}

proof fn cell_is_hit(
  grid: Grid,
  region: Region,
  anchor: Place,
  shape: Shape,
  cell: Int,
  found: RegionHits,
  exposure: [u16],
) {
  require are_among(found, grid, region, exposure), shapes.is_among(anchor, shape, found)
  require 0 <= cell < 12, has_bit(shapes.cells_of(shape), cell)
  claim 0 <= anchor % region_side + cell % 4 - 1 < region.width
    and anchor / region_side + cell / 4 < region.height
  claim shapes.has_counts(shape)
    or exposure.get(grid.pixel_at(region, anchor) + cell / 4 * grid.width + cell % 4 - 1) == 1
}

// Whether the parts have all the hits of the first few regions.
spec fn have_regions(
  scheme: Scheme,
  hot_stream: hot.Stream,
  parts: [Part],
  exposure: [u16],
  count: Int,
) -> Bool {
  opaque

  claim if result { parts.size == gaps.max_scale + 1 }

  parts.size == gaps.max_scale + 1
    and 0 <= count <= scheme.scales.size
    and every scale, part in parts {
      part.members == members_of(scheme.grid, scheme.scales[..count], scale)
        and part.is_for(scheme, u8(scale), exposure)
        and layout.have_every_hit(hot_stream, part.members, part.clusters, exposure)
    }
}

proof fn parts_start(scheme: Scheme, hot_stream: hot.Stream, parts: [Part], exposure: [u16]) {
  require parts.size == gaps.max_scale + 1
  require every part in parts {
    part.writer.bits() == [] and part.passed == 0 and part.members == [] and part.clusters == []
  }

  claim have_regions(scheme, hot_stream, parts, exposure, 0)
}

proof fn region_starts(
  scheme: Scheme,
  hot_stream: hot.Stream,
  parts: [Part],
  exposure: [u16],
  number: Int,
  scanned: RegionHits,
  found: RegionHits,
) {
  require 0 <= number < scheme.scales.size, exposure.size == scheme.grid.pixel_count()

  spec region = scheme.grid.region(number)
  spec scale = scheme.scales[number]

  require have_regions(scheme, hot_stream, parts, exposure, number),
    scanned.are_of(scheme.grid.tile(region, exposure))
  require found.has_spare_rows(),
    found.multiple == scanned.multiple,
    hot.has_all_but_hot(hot_stream, region, scanned, found)

  claim are_among(found, scheme.grid, region, exposure)
  claim parts[scale].is_for(scheme, scale, exposure) and parts[scale].members.size < max_regions
  claim if found.busy_rows() != 0 {
    not scheme.grid.counts_in(number, exposure).all(count => count == 0)
  }

  if found.busy_rows() != 0 { has_count(scheme.grid, number, exposure, found.first_hit()) }
}

proof fn region_ends(
  scheme: Scheme,
  hot_stream: hot.Stream,
  before: [Part],
  after: [Part],
  exposure: [u16],
  number: Int,
  scanned: RegionHits,
  found: RegionHits,
) {
  require 0 <= number < scheme.scales.size, hot_stream.grid == scheme.grid

  spec region = scheme.grid.region(number)
  spec scale = scheme.scales[number]

  require have_regions(scheme, hot_stream, before, exposure, number),
    scanned.are_of(scheme.grid.tile(region, exposure))
  require hot.has_all_but_hot(hot_stream, region, scanned, found)
  require after.size == before.size,
    every at in 0..after.size { at == scale or after[at] == before[at] }
  require after[scale].is_for(scheme, scale, exposure),
    after[scale].members == before[scale].members + [region]
  require have_taken(before[scale].clusters, after[scale].clusters, region, found, hits.no_hits)

  claim have_regions(scheme, hot_stream, after, exposure, number + 1)

  has_more_hits(
    hot_stream,
    before[scale].members,
    region,
    before[scale].clusters,
    after[scale].clusters,
    exposure,
  )
}

proof fn has_more_hits(
  hot_stream: hot.Stream,
  members: [Region],
  region: Region,
  before: [Cluster],
  after: [Cluster],
  exposure: [u16],
) {
  require layout.have_every_hit(hot_stream, members, before, exposure), before.is_prefix_of(after)
  require every place in 0..region_area {
    hot_stream.grid.count_at(region, exposure, place) == 0
      or hot_stream.has(hot_stream.grid.pixel_at(region, place))
      or layout.have_place(after, region, place)
  }

  claim layout.have_every_hit(hot_stream, members + [region], after, exposure)
}

proof fn parts_end(scheme: Scheme, hot_stream: hot.Stream, parts: [Part], exposure: [u16]) {
  require have_regions(scheme, hot_stream, parts, exposure, scheme.scales.size)
  claim every scale, part in parts {
    part.members == scheme.groups[scale].members
      and part.members.size <= max_regions
      and part.is_for(scheme, u8(scale), exposure)
      and layout.have_every_hit(hot_stream, part.members, part.clusters, exposure)
      and if part.members.is_empty() { part.clusters == [] }
  }
}

proof fn parts_have_bits(scheme: Scheme, coded: Coded, count: Int) {
  require coded.parts.size == scheme.groups.size, 0 <= count <= coded.parts.size
  require every at, part in coded.parts {
    part.writer.bits() == layout.group_bits(scheme.codes, scheme.groups[at], part.clusters)
  }

  decreases count
  claim bits_in(coded.parts[..count]) == coded.layout().bits(scheme, count)

  if count > 0 { parts_have_bits(scheme, coded, count - 1) }
}

// A group's regions are in order from the top down.
pub proof fn members_go_down(grid: Grid, scales: [Scale], scale: Int, first: Int, second: Int) {
  spec members = members_of(grid, scales, scale)

  require scales.size <= grid.region_count(), 0 <= first <= second < members.size
  decreases scales.size

  claim grid.band_end(members[first])
    <= grid.band_end(members[second])
    <= grid.band_end(grid.region(scales.size - 1))

  earlier = scales[..scales.size - 1]
  size = members_of(grid, earlier, scale).size
  if first < size {
    members_go_down(grid, earlier, scale, first, min(second, size - 1))
    goes_down(grid, scales.size - 2)
  }
}

// Each region is in the group for its scale.
pub proof fn is_member(grid: Grid, scales: [Scale], number: Int) {
  require 0 <= number < scales.size <= grid.region_count()
  decreases scales.size
  claim members_of(grid, scales, scales[number]).has(grid.region(number))

  if number < scales.size - 1 { is_member(grid, scales[..scales.size - 1], number) }
}

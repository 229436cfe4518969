// What FORMAT.md says of sparse coding, for claims to use. None of this is built into a program.
//
// The encoder claims to write the bits of some layout that's true of its exposure. The decoder
// claims to restore an exposure from the bits of any such layout. So neither claim depends on how
// the hits were grouped.

import ./bits { Field }
import ./gaps { Scale }
import ./grid { Grid, Place, Region, region_area }
import ./hot
import ./numbers
import ./shapes { Shape }
import ./sparse { Codes, Group, Scheme }

// Each group's clusters, by its scale.
pub spec data Layout { groups: List<List<Cluster>> }

// It has a count for each of its cells.
pub spec data Cluster { region: Region, slot: u32, shape: Shape, counts: List<u16> }

pub spec fn Cluster.anchor(self) -> Place { Int(@slot) % region_area }

// Where the gap after these clusters starts.
pub spec fn end_of(clusters: [Cluster]) -> Int {
  claim 0 <= result <= gaps.max_hops

  if clusters.last() is some(last) { Int(last.slot) + 1 } else { 0 }
}

// ## The bits

pub spec fn shape_field(codes: Codes, shape: Shape) -> Field {
  if shape == shapes.lone_hit { bits.nothing } else { codes.shapes.field(shape) }
}

pub spec fn counts_bits(codes: Codes, counts: [u16]) -> [Int] {
  counts.flat_map(count => numbers.field(codes.counts, count).bits())
}

pub spec fn cluster_bits(
  codes: Codes,
  scale: Scale,
  gap: u32,
  shape: Shape,
  counts: [u16],
) -> [Int] {
  opaque
  gaps.hops_field(codes.tokens, Int(gap >> Int(scale)), shape == shapes.lone_hit).bits()
    + Field { value: bits.lowest(gap, scale), width: scale }.bits()
    + shape_field(codes, shape).bits()
    + counts_bits(codes, if shapes.has_counts(shape) { counts } else { [] })
}

pub spec fn clusters_bits(codes: Codes, scale: Scale, clusters: [Cluster]) -> [Int] {
  last = clusters.last() else return []
  earlier = clusters[..clusters.size - 1]
  gap = u32.wrap(last.slot - end_of(earlier))
  clusters_bits(codes, scale, earlier) + cluster_bits(codes, scale, gap, last.shape, last.counts)
}

// A group ends with the fewest hops that pass the slots that are left.
pub spec fn end_field(codes: Codes, group: Group, clusters: [Cluster]) -> Field {
  left = (group.members.size * region_area - end_of(clusters)).clamp(0, gaps.max_hops)
  gaps.hops_field(codes.tokens, left.ceil_div(1 << Int(group.scale)), true)
}

pub spec fn group_bits(codes: Codes, group: Group, clusters: [Cluster]) -> [Int] {
  opaque
  if group.members.is_empty() { return [] }
  clusters_bits(codes, group.scale, clusters) + end_field(codes, group, clusters).bits()
}

// The bits of the first few groups.
pub spec fn Layout.bits(self, scheme: Scheme, count: Int) -> [Int] {
  require 0 <= count <= min(@groups.size, scheme.groups.size)
  decreases count

  if count == 0 { return [] }
  @bits(scheme, count - 1) + group_bits(scheme.codes, scheme.groups[count - 1], @groups[count - 1])
}

// ## What they mean

// The clusters of the first few groups.
pub spec fn Layout.clusters(self, count: Int) -> [Cluster] {
  require 0 <= count <= @groups.size
  decreases count

  if count == 0 { [] } else { @clusters(count - 1) + @groups[count - 1] }
}

// Whether the clusters are in order in a group's slots, and each has the counts that its shape
// says.
pub spec fn are_in_group(members: [Region], clusters: [Cluster]) -> Bool {
  every at, cluster in clusters {
    members.get(Int(cluster.slot) / region_area) == cluster.region
      and (at == 0 or clusters[at - 1].slot < cluster.slot)
      and cluster.counts.size == shapes.cell_count(cluster.shape)
      and (shapes.has_counts(cluster.shape) or cluster.counts.all(count => count == 1))
  }
}

// Whether a cluster is inside its region, and has the exposure's counts.
pub spec fn Cluster.is_true_of(self, grid: Grid, exposure: [u16]) -> Bool {
  opaque
  shapes.reach_of(@shape).fits(@anchor(), @region)
    and @counts == counts_at(grid, exposure, grid.pixel_at(@region, @anchor()), @shape)
}

// The counts in a shape's cells.
pub spec fn counts_at(grid: Grid, exposure: [u16], anchor_pixel: Int, shape: Shape) -> [u16] {
  opaque

  claim result.size == shapes.cell_count(shape)
  claim every rank, count in result {
    count == (exposure.get(anchor_pixel + shapes.offset_at(shape, rank, grid.width)) else 0)
  }

  range_list(0, shapes.cell_count(shape)).map(rank => {
    exposure.get(anchor_pixel + shapes.offset_at(shape, rank, grid.width)) else 0
  })
}

pub spec fn have_place(clusters: [Cluster], region: Region, place: Int) -> Bool {
  any cluster in clusters {
    cluster.region == region and shapes.covers(cluster.anchor(), cluster.shape, place)
  }
}

// Whether each hit in these regions is a hot pixel, or is in one of the clusters.
pub spec fn have_every_hit(
  hot_stream: hot.Stream,
  members: [Region],
  clusters: [Cluster],
  exposure: [u16],
) -> Bool {
  opaque
  every region in members {
    every place in 0..region_area {
      hot_stream.grid.count_at(region, exposure, place) == 0
        or hot_stream.has(hot_stream.grid.pixel_at(region, place))
        or have_place(clusters, region, place)
    }
  }
}

pub spec fn are_true_of(
  grid: Grid,
  members: [Region],
  clusters: [Cluster],
  exposure: [u16],
) -> Bool {
  opaque
  are_in_group(members, clusters)
    and every cluster in clusters { cluster.is_true_of(grid, exposure) }
}

// Whether it has only the exposure's own counts, and leaves out nothing but zeros and hot pixels.
pub spec fn Layout.is_true_of(
  self,
  scheme: Scheme,
  hot_stream: hot.Stream,
  exposure: [u16],
) -> Bool {
  exposure.size == scheme.grid.pixel_count()
    and @groups.size == scheme.groups.size
    and every scale, group in scheme.groups {
      are_true_of(scheme.grid, group.members, @groups[scale], exposure)
        and have_every_hit(hot_stream, group.members, @groups[scale], exposure)
    }
}

// Sparse coding, which has a gap and a shape for each cluster of hits.
//
// The regions that have the same scale form a group, and their places are numbered end to end as
// its slots. So a gap runs on from one region to the next that has a similar rate, and an empty
// region costs nothing.

part proofs/sparse

import ./bits { Field, ShortField, Writer }
import ./gaps { Scale }
import ./grid { Grid, Place, Region, goes_down, has_count, is_inside, region_area, region_side }
import ./hits { RegionHits }
import ./hot
import ./layout { Cluster, Layout }
import ./numbers
import ./prefix { Code }
import ./shapes { Shape }

// What was learned: a scale for each region, and the codes.
pub type Scheme {
  pub readonly grid: Grid,
  pub readonly scales: List<Scale>,
  pub readonly codes: Codes,
  pub readonly groups: List<Group>,
  fields: Box<Fields>,
}
  claim @scales.size == @grid.region_count() and @groups.size == gaps.max_scale + 1
  claim every scale, group in @groups {
    group.scale == scale and group.members == members_of(@grid, @scales, scale)
  }
  claim @fields.are_for(@codes)

// Whether it follows from its grid, its scales and the lengths of its codes.
pub spec fn Scheme.is_canonical(self) -> Bool {
  Scheme.new(@grid, @scales, @codes) == self and @codes.are_canonical()
}

pub spec fn Codes.are_canonical(self) -> Bool {
  @tokens.is_canonical() and @shapes.is_canonical() and @counts.is_canonical()
}

// Those of the first few regions that have this scale.
pub spec fn members_of(grid: Grid, scales: [Scale], scale: Int) -> [Region] {
  require scales.size <= grid.region_count()
  claim result.size <= scales.size and every region in result { grid.holds(region) }

  last = scales.last() else return []
  earlier = members_of(grid, scales[..scales.size - 1], scale)
  if last == scale { earlier + [grid.region(scales.size - 1)] } else { earlier }
}

pub data Codes { tokens: gaps.TokenCode, shapes: ShapeCode, counts: numbers.NumberCode }

pub type ShapeCode = Code where it.symbol_width == shapes.shape_width

// There's a group for each scale. Nothing is written for one that has no members.
pub data Group { scale: Scale, members: List<Region> }

// What to write, worked out ahead for every shape and for the common hops and counts. `hops` has
// two for each number, of which a lone hit's is the first.
data Fields {
  hops: [ShortField; 2 * listed_hops],
  shapes: [ShortField; 1 << shapes.shape_width],
  counts: [ShortField; listed_counts],
}

spec fn Fields.are_for(self, codes: Codes) -> Bool {
  (every at, each in @hops {
    each.field() == gaps.hops_field(codes.tokens, at / 2, at % 2 == 0)
  })
    and (every shape, each in @shapes { each.field() == layout.shape_field(codes, shape) })
    and every count, each in @counts { each.field() == numbers.field(codes.counts, u16(count)) }
}

const listed_hops = 128
const listed_counts = 64

// Even a hit that's a cluster of its own takes no more than this.
const max_hit_width = gaps.max_width + prefix.max_width + numbers.max_width

pub fn Scheme.new(grid: Grid, take scales: List<Scale>, take codes: Codes) -> Scheme {
  require scales.size == grid.region_count()
  claim never panics
  claim terminates
  claim result.grid == grid and result.scales == scales and result.codes == codes

  var groups = List.filled_by(gaps.max_scale + 1, scale => Group { scale: u8(scale), members: [] })
  for number, scale in scales { groups[scale].members.push(grid.region(number)) }

  Scheme { grid, scales, groups, fields: fields_of(codes), codes }
}

fn fields_of(codes: Codes) -> Box<Fields> {
  claim never panics
  claim result.are_for(codes)

  var fields = Box.of(Fields {
    hops: [bits.nothing.shortened(); 2 * listed_hops],
    shapes: [bits.nothing.shortened(); 1 << shapes.shape_width],
    counts: [bits.nothing.shortened(); listed_counts],
  })

  for at, edit field in fields.hops {
    field = gaps.hops_field(codes.tokens, at / 2, at % 2 == 0).shortened()
  }

  for shape in 1..1 << shapes.shape_width {
    fields.shapes[shape] = codes.shapes.field(shape).shortened()
  }

  for count, edit field in fields.counts {
    field = numbers.field(codes.counts, u16(count)).shortened()
  }

  fields
}

// An exposure's clusters, with each group's bits kept apart, and its hot pixels' counts.
// `busy_area` is the number of pixels in the regions that have a cluster.
pub type Coded {
  parts: List<Part>,
  pub readonly hot_counts: List<u16>,
  pub readonly busy_area: Size,
}
  claim @parts.size == gaps.max_scale + 1 and @busy_area <= 1 << 32

// `passed` is the number of slots since the group's last anchor. Proofs also keep the regions and
// the clusters that it has had so far.
data Part {
  writer: Writer = Writer.append_to([]),
  passed: Size = 0,
  members: ProofOnly<List<Region>> = proof_only([]),
  clusters: ProofOnly<List<Cluster>> = proof_only([]),
}

pub spec fn Coded.layout(self) -> Layout { Layout { groups: @parts.map(part => part.clusters) } }

pub spec fn Coded.bits(self) -> [Int] { bits_in(@parts) }

spec fn bits_in(parts: [Part]) -> [Int] { parts.flat_map(part => part.writer.bits()) }

pub fn Coded.bit_count(self) -> Size {
  claim never panics
  claim result == @bits().size and result < 20 << 51

  var total = 0
  for at, part in @parts {
    invariant total == bits_in(@parts[..at]).size and total <= at * ((1 << 51) + 8)

    total += part.writer.bit_count()
  }

  total
}

pub fn Coded.write(self, edit writer: Writer) {
  claim writer.bits() == (old writer).bits() + @bits()

  for part in @parts {
    if part.writer.bit_count() > 0 { writer.append(part.writer) }
  }
}

// Codes every hit but the hot pixels. It reads the exposure once, and writes all the groups at
// once.
pub fn Scheme.code(self, exposure: [u16], hot_places: hot.Places) -> Coded {
  require exposure.size == @grid.pixel_count()
  proved require hot_places.stream.grid == @grid
  spec hot_stream = hot_places.stream
  claim never panics
  claim result.layout().is_true_of(self, hot_stream, exposure)
  claim result.bits() == result.layout().bits(self, @groups.size) by {
    parts_have_bits(self, result, @groups.size)
  }

  claim hot_stream.has_counts(result.hot_counts, exposure, @grid.region_count())
  claim result.busy_area <= @grid.busy_area_of(@grid.region_count(), exposure)

  var parts = List.filled_by(gaps.max_scale + 1, _ => Part {})
  var hot_counts = List.filled(hot_places.size(), u16(0)), busy_area = 0
  proof parts_start(self, hot_stream, parts, exposure)
  var scanner = hits.Scanner.new(@grid, exposure)
  for number in 0..@grid.region_count() {
    invariant scanner.is_at(@grid, exposure, number)
    invariant have_regions(self, hot_stream, parts, exposure, number)
    invariant hot_stream.has_counts(hot_counts, exposure, number)
    invariant busy_area <= min(@grid.busy_area_of(number, exposure), number * region_area)

    region = scanner.advance(@grid, exposure, number)
    edit found = scanner.both[number % 2]
    spec scanned = found
    proof is_inside(@grid, region, 0, 0)
    hot_places.take_out(number, exposure[Int(region.first)..], edit found, edit hot_counts)
    spec before = (parts, found)
    scale = @scales[number]
    proof region_starts(self, hot_stream, parts, exposure, number, scanned, found)
    if @code_region(edit found, scale, region, exposure, edit parts[scale]) {
      busy_area += region.pixel_count()
    }

    proof region_ends(self, hot_stream, before.0, parts, exposure, number, scanned, before.1)
  }

  // A group ends with enough hops to pass its last slot.
  spec open = parts
  proof parts_end(self, hot_stream, open, exposure)
  for scale, group in @groups {
    invariant parts.size == open.size
    invariant every at, part in parts {
      part.clusters == open[at].clusters
        and if at < scale {
          part.writer.bits() == layout.group_bits(@codes, @groups[at], part.clusters)
        } else {
          part == open[at]
        }
    }

    proof unfold layout.group_bits(@codes, group, open[scale].clusters)
    if group.members.is_empty() { continue }
    edit part = parts[scale]
    part.writer.make_room(gaps.max_width)
    hops = part.passed.ceil_div(1 << Int(group.scale))
    part.writer.put(gaps.hops_field(@codes.tokens, hops, true))
  }

  Coded { parts, hot_counts, busy_area }
}

// Returns false if the region has no cluster.
simd fn Scheme.code_region(
  self,
  edit found: RegionHits,
  scale: Scale,
  region: Region,
  exposure: [u16],
  edit part: Part,
) -> Bool {
  proved require are_among(found, @grid, region, exposure)
  proved require part.is_for(self, scale, exposure) and part.members.size < max_regions
  proved require @grid.holds(region) and exposure.size == @grid.pixel_count()
  claim never panics
  claim result == ((old found).busy_rows() != 0)
  claim part.is_for(self, scale, exposure) and part.members == old part.members + [region]
  claim have_taken(old part.clusters, part.clusters, region, old found, hits.no_hits)

  part.members = proof_only(part.members + [region])
  var busy = found.busy_rows()
  if busy == 0 {
    part.passed += region_area
    return false
  }

  part.writer.make_room(busy.count_ones() * region_side * max_hit_width)
  proof shapes.busy_rows_have_all(found, busy, region_side)
  spec first_slot = old part.members.size * region_area
  var next_place = -part.passed
  while busy != 0 {
    invariant are_among(found, @grid, region, exposure) and found.are_busy(busy)
    invariant first_slot + next_place == layout.end_of(part.clusters) and next_place <= region_area
    invariant every place in 0..next_place { not found.has(place) }
    invariant have_taken(old part.clusters, part.clusters, region, old found, found)
    invariant part.writer.room() >= shapes.hits_before(found, region_area) * max_hit_width
    decreases region_area - next_place

    spec before = found
    (anchor, shape) = shapes.take_cluster(edit found, edit busy)
    prove before.has(anchor) and shapes.covers(anchor, shape, anchor) by {
      shapes.has_anchor(anchor, shape, before)
    }

    spec cluster = cluster_at(@grid, exposure, region, u32(first_slot + anchor), shape)
    proof adds_cluster(@grid, part.members, part.clusters, cluster, before, exposure)
    proof shapes.pixels_are_inside(@grid, region, anchor, shape)
    proof shapes.takes_cells(before, found, anchor, shape, shapes.cell_count(shape) - 1)
    gap = u64(anchor - next_place)
    @write_cluster(scale, gap, shape, region, anchor, exposure, edit part.writer)
    next_place = anchor + 1
    part.clusters = proof_only(part.clusters + [cluster])
  }

  part.passed = region_area - next_place
  true
}

inline fn Scheme.write_cluster(
  self,
  group_scale: Scale,
  gap: u64,
  shape: Shape,
  region: Region,
  anchor: Place,
  exposure: [u16],
  edit writer: Writer,
) {
  spec anchor_pixel = @grid.pixel_at(region, anchor)
  proved require gap < gaps.max_hops and shapes.is_within(@grid, anchor_pixel, shape, exposure)
  proved require writer.room() >= shapes.cell_count(shape) * max_hit_width
  claim never panics
  claim writer.room() >= (old writer).room() - shapes.cell_count(shape) * max_hit_width
  spec counts = layout.counts_at(@grid, exposure, anchor_pixel, shape)
  claim writer.bits()
    == (old writer).bits() + layout.cluster_bits(@codes, group_scale, u32(gap), shape, counts)

  scale = Int(group_scale)
  hops = gap >> scale
  remainder = Field { value: bits.lowest(gap, scale), width: scale }
  rest = remainder.followed_by(@fields.shapes[shape].field())
  token = @fields.hops[2 * Int(hops % listed_hops) + Int(shape != shapes.lone_hit)]
  if hops < listed_hops and Int(token.width) + rest.width <= bits.max_field {
    writer.put(token.field().followed_by(rest))
  } else {
    writer.put(gaps.hops_field(@codes.tokens, Int(hops), shape == shapes.lone_hit))
    writer.put(rest)
  }

  spec head = writer.bits()
  prove head
    == (old writer).bits()
      + gaps.hops_field(@codes.tokens, Int(hops), shape == shapes.lone_hit).bits()
      + remainder.bits()
      + layout.shape_field(@codes, shape).bits()
  if shapes.has_counts(shape) {
    shapes.each_pixel(shape, @grid.pixel_at(region, anchor), @grid, (rank, pixel) => {
      invariant writer.bits() == head + layout.counts_bits(@codes, counts[..rank])
      invariant writer.room()
        >= (old writer).room() - gaps.max_width - prefix.max_width - rank * numbers.max_width

      writer.put(@count_field(exposure[pixel]))
    })
  }

  proof unfold layout.cluster_bits(@codes, group_scale, u32(gap), shape, counts)
}

inline fn Scheme.count_field(self, count: u16) -> Field {
  claim result == numbers.field(@codes.counts, count)

  if count < listed_counts { return @fields.counts[count].field() }
  numbers.field(@codes.counts, count)
}

pub fn Group.slot_count(self) -> Size { @members.size * region_area }

// What has been seen in the training exposures so far.
pub type Tally {
  pub readonly grid: Grid,
  clusters_by_region: List<Size>,
  clusters_by_shape: List<Size>,
  counts_by_bucket: List<Size>,
}

pub fn Tally.new(grid: Grid) -> Tally {
  Tally {
    grid,
    clusters_by_region: List.filled(grid.region_count(), 0),
    clusters_by_shape: List.filled(1 << shapes.shape_width, 0),
    counts_by_bucket: List.filled(1 << numbers.bucket_width, 0),
  }
}

// Takes the clusters out of a region's hits. Its counts are in `pixels`, from the first one on, in
// rows as wide as `pixel_grid`'s.
pub simd fn Tally.add(
  edit self,
  number: Size,
  edit found: RegionHits,
  pixels: [u16],
  pixel_grid: Grid,
) {
  proved require found.has_spare_rows()

  var cluster_count = 0
  shapes.take_clusters(edit found, (anchor, shape) => {
    cluster_count += 1
    @clusters_by_shape[shape] += 1
    if shapes.has_counts(shape) {
      shapes.each_pixel(shape, pixel_grid.offset_of(anchor), pixel_grid, (_, pixel) => {
        @counts_by_bucket[numbers.bucket_of(pixels[pixel])] += 1
      })
    }
  })

  @clusters_by_region[number] += cluster_count
}

pub fn Tally.learn(self, exposure_count: Size) -> Scheme {
  claim result.grid == @grid and result.is_canonical()

  // No shape has a longer code than one that was seen less often.
  claim every commoner in 1..1 << shapes.shape_width, rarer in 1..1 << shapes.shape_width {
    if @clusters_by_shape[commoner] > @clusters_by_shape[rarer] {
      result.codes.shapes.field(commoner).width <= result.codes.shapes.field(rarer).width
    }
  }

  cluster_count = @clusters_by_region.sum()
  slots_seen = exposure_count * region_area
  overall_gap = slots_seen * @grid.region_count() / (cluster_count + 1)

  // Each region is given one more cluster, after the whole detector's mean gap. So one that saw few
  // hits stays near the overall rate, and one that saw many has its own.
  scales = @clusters_by_region.map(seen => gaps.scale_for((slots_seen + overall_gap) / (seen + 1)))

  // A lone hit is told by its token, and needs no shape code.
  var shape_weights = copy @clusters_by_shape
  lone_count = replace(edit shape_weights[shapes.lone_hit], 0)
  Scheme.new(@grid, scales, Codes {
    tokens: gaps.learn_tokens(lone_count, cluster_count),
    shapes: Code.learn(shapes.shape_width, shape_weights),
    counts: Code.learn(numbers.bucket_width, @counts_by_bucket),
  })
}

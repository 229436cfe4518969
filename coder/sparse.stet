// Sparse coding, which has a gap and a shape for each cluster of hits.
//
// The regions that have the same scale form a group, and their places are numbered end to end as
// its slots. So a gap runs on from one region to the next that has a similar rate, and an empty
// region costs nothing.

import ./bits { Field, Reader, Writer }
import ./gaps { Scale }
import ./grid { Grid, Region, region_area, region_side }
import ./hits { RegionHits }
import ./numbers
import ./prefix { Code }
import ./shapes { Shape }

// What was learned: a scale for each region, and the codes.
pub type Scheme {
  pub readonly grid: Grid,
  pub readonly scales: List<Scale>,
  pub readonly codes: Codes,
  groups: List<Group>,
}

pub data Codes { tokens: Code, shapes: Code, counts: Code }

data Group { scale: Scale, members: List<Member> }
data Member { number: Size, region: Region }

const max_cluster_width = gaps.max_width + prefix.max_width + shapes.max_cells * numbers.max_width

pub fn Scheme.new(grid: Grid, take scales: List<Scale>, take codes: Codes) -> Scheme {
  require scales.size == grid.region_count()

  var groups = List.filled_by(gaps.max_scale + 1, scale => Group { scale, members: [] })
  for number, scale in scales {
    groups[scale].members.push(Member { number, region: grid.region(number) })
  }

  groups.retain(group => not group.members.is_empty())
  Scheme { grid, scales, codes, groups }
}

// Writes the hits in `regions`, whose counts are in `exposure`.
pub simd fn Scheme.write(self, regions: [RegionHits], exposure: [u16], edit writer: Writer) {
  for group in @groups {
    scale = group.scale
    var next_slot = 0
    for position, member in group.members {
      // A group's regions are scattered, so the processor can't guess which comes next.
      if group.members.get(position + 4) is some(later) { regions.prefetch(later.number) }
      shapes.each_cluster(regions[member.number], (anchor, shape) => {
        slot = position * region_area + anchor
        gap = slot - next_slot
        next_slot = slot + 1

        is_lone = shape == shapes.lone_hit
        remainder = Field { value: bits.lowest(u64(gap), scale), width: scale }
        shape_field = @codes.shapes.field(shape).unless(is_lone)
        writer.make_room(max_cluster_width)
        rest = remainder.followed_by(shape_field)
        gaps.write_steps(@codes.tokens, gap >> scale, is_lone, rest, edit writer)
        if shapes.has_counts(shape) {
          shapes.each_pixel(shape, pixel_at(@grid, member.region, anchor), @grid, pixel => {
            writer.put(numbers.field(@codes.counts, exposure[pixel]))
          })
        }
      })
    }

    // The group ends with enough steps to pass its last slot.
    steps = (group.slot_count() - next_slot).ceil_div(1 << scale)
    writer.make_room(gaps.max_width)
    gaps.write_steps(@codes.tokens, steps, true, bits.nothing, edit writer)
  }
}

// Reads into an exposure of zeros. Returns false if a cluster is outside its region, or if a count
// is too large.
pub simd fn Scheme.read(self, edit reader: Reader, edit exposure: [u16]) -> Bool {
  for group in @groups {
    scale = group.scale
    var next_slot = 0
    loop {
      steps = gaps.read_steps(@codes.tokens, edit reader)
      stepped_to = next_slot + (steps.count << scale)
      if stepped_to >= group.slot_count() { break }

      slot = stepped_to + Int(bits.lowest(steps.rest, scale))
      next_slot = slot + 1
      (shape, shape_width) = if steps.is_lone {
        (shapes.lone_hit, 0)
      } else {
        @codes.shapes.read(steps.rest >> scale)
      }

      reader.skip(scale + shape_width)
      member = group.members.get(slot / region_area) else return false
      anchor = slot % region_area
      if not shapes.fits(shape, anchor, member.region) { return false }

      var counts_fit = true
      shapes.each_pixel(shape, pixel_at(@grid, member.region, anchor), @grid, pixel => {
        count = if shapes.has_counts(shape) { numbers.read(@codes.counts, edit reader) } else { 1 }
        if count is some(found) { exposure[pixel] = found } else { counts_fit = false }
      })

      if not counts_fit { return false }
    }
  }

  true
}

fn Group.slot_count(self) -> Int { @members.size * region_area }

inline fn pixel_at(grid: Grid, region: Region, place: shapes.Place) -> Int {
  Int(region.first) + place / region_side * grid.width + place % region_side
}

// What has been seen in the training exposures so far.
pub type Tally {
  grid: Grid,
  exposure_count: Size = 0,
  clusters_by_region: List<Size>,
  clusters_by_shape: List<Size>,
  counts_by_bucket: List<Size>,
}

pub fn Tally.new(grid: Grid) -> Tally {
  Tally {
    grid,
    clusters_by_region: List.filled(grid.region_count(), 0),
    clusters_by_shape: List.filled(1 << shapes.shape_width, 0),
    counts_by_bucket: List.filled(1 << numbers.bucket_width, 0),
  }
}

pub simd fn Tally.add(edit self, regions: [RegionHits], exposure: [u16]) {
  @exposure_count += 1
  grid = @grid
  for number, region in regions {
    shapes.each_cluster(region, (anchor, shape) => {
      @clusters_by_region[number] += 1
      @clusters_by_shape[shape] += 1
      if shapes.has_counts(shape) {
        shapes.each_pixel(shape, pixel_at(grid, grid.region(number), anchor), grid, pixel => {
          @counts_by_bucket[numbers.bucket_of(exposure[pixel])] += 1
        })
      }
    })
  }
}

pub fn Tally.learn(self) -> Scheme {
  cluster_count = @clusters_by_region.sum()
  slots_seen = @exposure_count * region_area
  overall_gap = slots_seen * @grid.region_count() / (cluster_count + 1)

  // Each region is given one more cluster, after the whole detector's mean gap. So one that saw few
  // hits stays near the overall rate, and one that saw many has its own.
  scales = @clusters_by_region.map(seen => gaps.scale_for((slots_seen + overall_gap) / (seen + 1)))

  // A lone hit is told by its token, and needs no shape code.
  var shape_weights = copy @clusters_by_shape
  lone_count = replace(edit shape_weights[shapes.lone_hit], 0)
  Scheme.new(@grid, scales, Codes {
    tokens: gaps.learn_tokens(lone_count, cluster_count),
    shapes: Code.learn(shapes.shape_width, shape_weights),
    counts: Code.learn(numbers.bucket_width, @counts_by_bucket),
  })
}

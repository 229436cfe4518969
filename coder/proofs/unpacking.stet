part of unpacking

// A reader only goes a little past the end of its bytes, so its position can't overflow.
const max_position = 1 << 53

spec fn is_group_of(scheme: Scheme, group: Group) -> Bool {
  group.members.size <= 1 << 22 and every region in group.members { scheme.grid.holds(region) }
}

// How many of a batch's long counts these clusters have.
spec fn long_total(clusters: [Cluster]) -> Int {
  claim 0 <= result <= clusters.size * shapes.max_cells

  clusters.sum(cluster => if cluster.counts[0] == 0 {
    shapes.cell_count(Int(cluster.shape))
  } else {
    0
  })
}

spec fn are_sound(clusters: [Cluster], long_counts: [u16], next_slot: Int) -> Bool {
  long_counts.size == long_total(clusters)
    and (every cluster in clusters {
      cluster.slot < next_slot
        and (cluster.counts[0] == 0 or shapes.cell_count(Int(cluster.shape)) <= short_cells)
    })
    and if clusters.last() is some(last) { last.slot + 1 == next_slot }
}

// Whether a batch is safe to draw, whatever bits it was read from.
spec fn Batch.is_sound(self) -> Bool { are_sound(@clusters[..@size], @long_counts, @next_slot) }

spec fn can_wait(scheme: Scheme, waiting: [(Size, Batch)]) -> Bool {
  every (number, batch) in waiting {
    number < scheme.groups.size
      and batch.is_sound()
      and batch.next_slot <= scheme.groups[number].members.size * region_area
  }
}

// Why a packet decodes to the exposure that it was made from.

part of electrons

proof fn starts_with_coding(packet: [u8], written: [Int]) {
  require written.size > 0,
    packet.size >= checksum.size,
    bits.is_padded(packet[..packet.size - checksum.size], written)
  claim packet.size > checksum.size and packet[0] & 1 == written[0]
}

proof fn codes_densely(model: Model, packet: [u8], exposure: [u16], modes: List<dense.Mode>) {
  require dense.can_use(model.scheme.grid, exposure, modes),
    model.has_just_bits(packet, model.dense_bits(exposure, modes))
  claim model.is_coding_of(packet, exposure)
}

proof fn codes_sparsely(
  model: Model,
  packet: [u8],
  exposure: [u16],
  hot_counts: List<u16>,
  clusters: Layout,
) {
  require model.is_sparse_coding(packet, exposure, hot_counts, clusters)
  claim model.is_coding_of(packet, exposure)
}

proof fn is_sound(model: Model, packet: [u8], sent: [u16]) {
  claim if model.is_coding_of(packet, sent) {
    model.has_checksum(packet) and sent.size == model.scheme.grid.pixel_count()
  }
}

// Whether a reader is at a hot stream, a layout and the padding.
spec fn Model.is_sparse_next(
  self,
  reader: Reader,
  sent: [u16],
  hot_counts: [u16],
  clusters: Layout,
) -> Bool {
  if not @hot_stream.has_counts(hot_counts, sent, @scheme.grid.region_count()) { return false }
  start = reader.position + @hot_stream.bits(hot_counts).size
  clusters.is_true_of(@scheme, @hot_stream, sent)
    and reader.is_at(@hot_stream.bits(hot_counts))
    and unpacking.is_written(@scheme, reader.bytes, start, clusters)
    and bits.is_padding_from(reader.bytes, start + clusters.bits(@scheme, @scheme.groups.size).size)
}

// What follows a packet's first bit.
proof fn starts_reading(model: Model, packet: [u8], reader: Reader) {
  require packet.size >= checksum.size,
    reader.bytes == packet[..packet.size - checksum.size],
    reader.position == coding_width
  claim every sent: List<u16>, modes: List<dense.Mode> {
    if model.is_dense_coding(packet, sent, modes) {
      coding_of(reader.bytes) == :dense
        and dense.are_next(reader, model.scheme.grid, sent, modes)
        and bits.is_padding_from(
          reader.bytes,
          coding_width + dense.bits_of(model.scheme.grid, sent, modes).size,
        )
    }
  } by {
    bits.has_both(reader.bytes, 0, [1], dense.bits_of(model.scheme.grid, sent, modes))
  }

  claim every sent: List<u16>, hot_counts: List<u16>, clusters: Layout {
    if model.is_sparse_coding(packet, sent, hot_counts, clusters) {
      coding_of(reader.bytes) == :sparse
        and model.is_sparse_next(reader, sent, hot_counts, clusters)
    }
  } by {
    hot_bits = model.hot_stream.bits(hot_counts)
    cluster_bits = clusters.bits(model.scheme, model.scheme.groups.size)
    starts_with_coding(packet, [0] + hot_bits + cluster_bits)
    groups_are_true(model, clusters, sent)
  }
}

proof fn groups_are_true(model: Model, clusters: Layout, sent: [u16]) {
  require clusters.is_true_of(model.scheme, model.hot_stream, sent)
  claim every scale, group in model.scheme.groups {
    layout.are_in_group(group.members, clusters.groups[scale])
      and unpacking.all_fit(clusters.groups[scale])
      and unpacking.all_true(model.scheme.grid, clusters.groups[scale], sent)
  } by {
    unfold layout.are_true_of(model.scheme.grid, group.members, clusters.groups[scale], sent)
  }
}

proof fn true_of_each_group(detector: Grid, clusters: Layout, count: Int, exposure: [u16]) {
  require 0 <= count <= clusters.groups.size
  decreases count
  claim unpacking.all_true(detector, clusters.clusters(count), exposure)
    == every scale in 0..count {
      unpacking.all_true(detector, clusters.groups[scale], exposure)
    }

  if count > 0 { true_of_each_group(detector, clusters, count - 1, exposure) }
}

// A buffer that has a true layout and the hot pixels, and otherwise zeros, is the exposure.
proof fn is_restored(
  model: Model,
  sent: List<u16>,
  hot_hits: [hot.Hit],
  clusters: Layout,
  exposure: [u16],
) {
  spec detector = model.scheme.grid
  spec count = model.scheme.groups.size

  require clusters.is_true_of(model.scheme, model.hot_stream, sent), exposure.size == sent.size
  require hot_hits.size == model.hot_stream.pixels.size
  require every rank, hit in hot_hits {
    hit.pixel == model.hot_stream.pixels[rank].index(detector) and sent.get(hit.pixel) == hit.count
  }

  require unpacking.is_drawn(detector, hot_hits, clusters.clusters(count), exposure)

  claim exposure == sent

  groups_are_true(model, clusters, sent)
  true_of_each_group(detector, clusters, count, sent)
  unfold unpacking.is_drawn(detector, hot_hits, clusters.clusters(count), exposure)
  prove every pixel in 0..sent.size { exposure[pixel] == sent[pixel] } by {
    if sent[pixel] != 0 and not model.hot_stream.has(pixel) {
      hit_is_restored(model, sent, clusters, exposure, pixel)
    }
  }
}

proof fn hit_is_restored(model: Model, sent: [u16], clusters: Layout, exposure: [u16], pixel: Int) {
  spec detector = model.scheme.grid

  require clusters.is_true_of(model.scheme, model.hot_stream, sent),
    0 <= pixel < sent.size == exposure.size
  require sent[pixel] != 0, not model.hot_stream.has(pixel)
  require every group in clusters.groups { unpacking.all_true(detector, group, exposure) }

  claim exposure[pixel] == sent[pixel]

  grid.has_one_region(detector, pixel, 0)
  number = detector.number_at(pixel)
  grid.has_one_region(detector, pixel, number)
  region = detector.region(number)
  grid.is_in_row(detector, region, 0, pixel)
  place = detector.y_in(region, pixel) * grid.region_side + detector.x_in(region, pixel)
  prove detector.pixel_at(region, place) == pixel and detector.count_at(region, sent, place) != 0

  scale = model.scheme.scales[number]
  sparse.is_member(detector, model.scheme.scales, number)
  groups_are_true(model, clusters, sent)
  unfold layout.have_every_hit(
    model.hot_stream,
    model.scheme.groups[scale].members,
    clusters.groups[scale],
    sent,
  )
  prove layout.have_place(clusters.groups[scale], region, place)
  prove every cluster in clusters.groups[scale] {
    if cluster.region == region and shapes.covers(cluster.anchor(), cluster.shape, place) {
      exposure[pixel] == sent[pixel]
    }
  } by {
    cell_is_restored(detector, cluster, place, sent, exposure)
  }
}

proof fn cell_is_restored(
  detector: Grid,
  cluster: layout.Cluster,
  place: grid.Place,
  sent: [u16],
  exposure: [u16],
) {
  spec pixel = detector.pixel_at(cluster.region, place)

  require cluster.is_true_of(detector, sent), cluster.is_true_of(detector, exposure)
  require shapes.covers(cluster.anchor(), cluster.shape, place), pixel < sent.size == exposure.size

  claim exposure[pixel] == sent[pixel]

  anchor = cluster.anchor()
  cell = 4 * (place / 32 - anchor / 32) + place % 32 - anchor % 32 + 1
  rank = shapes.rank_of(cluster.shape, cell, 0)
  prove detector.pixel_at(cluster.region, anchor)
      + shapes.offset_at(cluster.shape, rank, detector.width)
    == pixel
}

part of hot

proof fn has_count(stream: Stream, counts: [u16], rank: Int, reader: Reader) {
  require 0 <= rank < counts.size <= stream.pixels.size, reader.is_at(stream.bits(counts))
  decreases counts.size
  claim bits.has_bits(
    reader.bytes,
    reader.position + stream.bits(counts[..rank]).size,
    numbers.field(stream.code, distance(counts[rank], stream.pixels[rank].usual)).bits(),
  )

  last = counts.size - 1
  field = numbers.field(stream.code, distance(counts[last], stream.pixels[last].usual))
  bits.has_both(reader.bytes, reader.position, stream.bits(counts[..last]), field.bits())
  if rank < last { has_count(stream, counts[..last], rank, reader) }
}

spec fn count_below(regions: [Int], number: Int) -> Int {
  claim 0 <= result <= regions.size

  regions.count(region => region < number)
}

proof fn one_more_region(regions: [Int], number: Int) {
  claim count_below(regions, number + 1) == count_below(regions, number) + regions.count_of(number)
}

proof fn are_few(stream: Stream) {
  claim every rank, pixel in stream.pixels {
    rank <= pixel.index(stream.grid) < stream.grid.pixel_count()
  }

  claim stream.pixels.size <= 1 << 32

  prove every rank in 0..stream.pixels.size {
    rank <= stream.pixels[rank].index(stream.grid) < stream.grid.pixel_count()
  }
}

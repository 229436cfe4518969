// A lossless coder for nearly empty electron microscope exposures.
//
//     var trainer = electrons.Trainer.new(width, height)
//     for exposure in samples { trainer.add(exposure) }
//     model = trainer.model()
//     packet = model.encode(exposure)
//     restored = model.decode(packet)
//
// An exposure is each pixel's count, row by row from the top left. To keep a whole run as one
// recording, write it with a `Recorder`, and read it with `Recording.open`. After a crash, go on
// with `Recorder.resume`.

pub module

part recorder, recording, resuming, proofs/packets, proofs/recordings

import crc
import ./coder/bits { Field, Reader, Writer }
import ./coder/canvas { Canvas }
import ./coder/checksum
import ./coder/dense
import ./coder/grid { Grid }
import ./coder/hot
import ./coder/layout { Layout }
import ./coder/lookups { Lookups }
import ./coder/model_file
import ./coder/shapes
import ./coder/sparse
import ./coder/training
import ./coder/unpacking
import ./recordings/filler
import ./recordings/pairs
import ./recordings/search
import ./recordings/steps { Step }
import ./recordings/switches

// A width or a height, from 1 to 65,536 pixels.
pub type Side = grid.Side

// From 1 to 100.
pub type Percent = hot.Percent

// How a packet is coded, which its first bit says.
pub type Coding = sparse | dense

const coding_width = 1

// An exposure doesn't have one count for each of the detector's pixels.
pub data WrongSize { expected: Size, actual: Size }

WrongSize is Shown {
  fn text(self) -> Text {
    "the exposure has {@actual} pixels, and the detector has {@expected}"
  }
}

pub data NoExposures {}

NoExposures is Shown {
  fn text(self) -> Text { "a model needs at least one training exposure" }
}

// Why `Model.from_bytes` refused: `:not_a_model`, `:unknown_version(n)` or `:damaged`.
pub type BadModel = model_file.BadModel

// `:wrong_checksum` means that a packet is damaged, or was made with another model. `:malformed`
// means that its checksum is right, but no encoder would have written it.
pub type BadPacket = wrong_checksum | malformed

BadPacket is Shown {
  fn text(self) -> Text {
    match self {
      :wrong_checksum => "the packet is damaged, or was made with another model"
      :malformed => "the packet doesn't follow the format"
    }
  }
}

// Collects training exposures. It keeps only their hits, at about 2 bytes each.
pub type Trainer { samples: training.Samples }

// The exposures that it has been given, which only claims can see.
pub spec fn Trainer.exposures(self) -> [List<u16>] { @samples.exposures() }

pub fn Trainer.new(width: Side, height: Side) -> Trainer {
  claim result.exposures() == [] and result.samples.grid == Grid { width, height }

  Trainer { samples: training.Samples.new(Grid { width, height }) }
}

pub fn Trainer.add(edit self, exposure: [u16]) fails WrongSize {
  claim never panics
  claim terminates
  claim fails == (exposure.size != @samples.grid.pixel_count())
    and @samples.grid == old @samples.grid
  claim @exposures()
    == if succeeds { (old self).exposures() + [exposure] } else { (old self).exposures() }

  check_size(@samples.grid, exposure)
  @samples.add(exposure)
}

// Returns a model of the exposures so far. A pixel is hot, or constantly firing, if its count was
// over 0 in at least `hot_percent` percent of them.
pub fn Trainer.model(self, hot_percent: Percent = 50) -> Model fails NoExposures {
  claim terminates
  claim fails == @exposures().is_empty()
  claim if succeeds { result.scheme.grid == @samples.grid }
  claim if succeeds {
    every y in 0..result.height(), x in 0..result.width() {
      result.hot_pixels().has((x, y))
        == training.fires_often(@exposures(), y * result.width() + x, hot_percent)
    }
  }

  if @samples.is_empty() { fail NoExposures {} }
  (scheme, hot_stream) = @samples.learn(hot_percent)
  model_of(scheme, hot_stream)
}

// What an encoder and a decoder share. It never changes, so many threads can use one at once.
pub type Model {
  scheme: sparse.Scheme,
  hot_stream: hot.Stream,
  hot_places: hot.Places,
  tables: Box<Lookups>,

  // Each packet's checksum starts from this, which ties it to the model at no cost in size.
  fingerprint: u32,
}
  // All of it follows from what's saved.
  claim model_file.can_save(@scheme, @hot_stream)
  claim @tables == Lookups.of(@scheme) and @hot_places == @hot_stream.places()
  claim @fingerprint == model_file.fingerprint(@scheme, @hot_stream)

fn model_of(take scheme: sparse.Scheme, take hot_stream: hot.Stream) -> Model {
  proved require model_file.can_save(scheme, hot_stream)
  claim result.scheme == scheme and result.hot_stream == hot_stream

  fingerprint = model_file.fingerprint(scheme, hot_stream)
  Model {
    tables: Lookups.of(scheme),
    hot_places: hot_stream.places(),
    scheme,
    hot_stream,
    fingerprint,
  }
}

pub fn Model.to_bytes(self) -> List<u8> {
  claim never panics
  claim terminates
  claim @is_saved_as(result)

  model_file.save(@scheme, @hot_stream)
}

spec fn Model.is_saved_as(self, bytes: [u8]) -> Bool {
  model_file.is_file_of(bytes, @scheme, @hot_stream)
}

pub fn Model.from_bytes(bytes: [u8]) -> Model fails BadModel {
  // Any bytes at all get a model or an error.
  claim never panics
  claim terminates
  claim if succeeds { model_file.has_checksum(bytes) }

  // Just what `to_bytes` writes is loaded, so a model's fingerprint is always its file's checksum.
  claim if succeeds {
    result.is_saved_as(bytes) and bytes.le32(bytes.size - checksum.size) == result.fingerprint
  }

  claim every model: Model {
    if model.is_saved_as(bytes) { succeeds and identical(result, model) }
  }

  (scheme, hot_stream) = model_file.load(bytes)
  model_of(scheme, hot_stream)
}

pub fn Model.width(self) -> Side { @scheme.grid.width }
pub fn Model.height(self) -> Side { @scheme.grid.height }

// Returns the x and y of each constantly firing pixel, row by row.
pub fn Model.hot_pixels(self) -> List<(Int, Int)> {
  claim never panics
  claim every (x, y) in result { 0 <= x < @width() and 0 <= y < @height() }
  claim every at in 1..result.size {
    result[at - 1].1 * @width() + result[at - 1].0 < result[at].1 * @width() + result[at].0
  }

  claim every y in 0..@height(), x in 0..@width() {
    result.has((x, y)) == @hot_stream.has(y * @width() + x)
  }

  @hot_stream.pixels.map(pixel => (Int(pixel.x), Int(pixel.y)))
}

// Returns a packet from which this model alone can restore the exposure. It's coded densely if
// that makes it smaller.
pub fn Model.encode(self, exposure: [u16]) -> List<u8> fails WrongSize {
  claim never panics
  claim terminates
  claim fails == (exposure.size != @width() * @height())
  claim if succeeds { @is_coding_of(result, exposure) }

  // Despite the shortcuts, it's the smaller of the two codings, and is sparse if they tie.
  spec sparse_size = packet_size(@sparse_coding(exposure).bits())
  spec dense_size = packet_size(@dense_bits(exposure, dense.plan(@scheme.grid, exposure).modes))
  claim if succeeds { result.size == min(sparse_size, dense_size) }
  claim if succeeds { (coding_of(result) == :dense) == (dense_size < sparse_size) }

  // It's never larger than the raw counts, plus half a byte for each region, plus 5 bytes.
  claim if succeeds {
    result.size <= 2 * exposure.size + @width().ceil_div(32) * @height().ceil_div(32) / 2 + 5
  }

  detector = @scheme.grid
  check_size(detector, exposure)
  coded = @sparse_coding(exposure)

  // Dense coding has to save a whole byte.
  bit_limit = 8 * (coded.bit_count().ceil_div(8) - 1) - coding_width
  if dense.fewest_bits(detector, coded.clusters.busy_area) <= bit_limit {
    plan = dense.plan(detector, exposure)
    if plan.bit_count <= bit_limit { return @dense_packet(plan, exposure) }
  }

  packet = @sparse_packet(coded)
  proof codes_sparsely(self, packet, exposure, coded.clusters.hot_counts, coded.clusters.layout())
  packet
}

// The pieces of a sparse packet, which are only joined if it's the smaller.
type SparseCoding { hot_bits: Writer, clusters: sparse.Coded }

spec fn SparseCoding.bits(self) -> [Int] { [0] + @hot_bits.bits() + @clusters.bits() }

fn SparseCoding.bit_count(self) -> Size {
  claim result == @bits().size

  coding_width + @hot_bits.bit_count() + @clusters.bit_count()
}

fn Model.sparse_coding(self, exposure: [u16]) -> SparseCoding {
  require exposure.size == @scheme.grid.pixel_count()
  spec found = result.clusters
  claim never panics
  claim terminates
  claim found.layout().is_true_of(@scheme, @hot_stream, exposure)
  claim @hot_stream.has_counts(found.hot_counts, exposure, @scheme.grid.region_count())
  claim result.bits()
    == [0] + @hot_stream.bits(found.hot_counts) + found.layout().bits(@scheme, @scheme.groups.size)
  claim found.busy_area <= @scheme.grid.busy_area_of(@scheme.grid.region_count(), exposure)

  clusters = @scheme.code(exposure, @hot_places)
  var hot_bits = Writer.append_to([])
  @hot_stream.write(clusters.hot_counts, edit hot_bits)
  SparseCoding { hot_bits, clusters }
}

fn Model.sparse_packet(self, coded: SparseCoding) -> List<u8> {
  claim @has_just_bits(result, coded.bits())
  claim coding_of(result) == :sparse by { starts_with_coding(result, coded.bits()) }

  var writer = start_packet(:sparse, coded.bit_count())
  writer.append(coded.hot_bits)
  coded.clusters.write(edit writer)
  @finish_packet(writer)
}

spec fn Model.dense_bits(self, exposure: [u16], modes: [dense.Mode]) -> [Int] {
  require exposure.size == @scheme.grid.pixel_count(), modes.size == @scheme.grid.region_count()

  [1] + dense.bits_of(@scheme.grid, exposure, modes)
}

fn Model.dense_packet(self, plan: dense.Plan, exposure: [u16]) -> List<u8> {
  proved require plan.is_for(@scheme.grid, exposure) and plan.bit_count < 1 << 40
  claim @has_just_bits(result, @dense_bits(exposure, plan.modes))
  claim @is_coding_of(result, exposure) by { codes_densely(self, result, exposure, plan.modes) }
  claim coding_of(result) == :dense by {
    starts_with_coding(result, @dense_bits(exposure, plan.modes))
  }

  var writer = start_packet(:dense, coding_width + plan.bit_count)
  dense.write(@scheme.grid, exposure, plan, edit writer)
  @finish_packet(writer)
}

// A writer's spare bytes hold the checksum, so a packet is allocated once, at nearly its own size.
fn start_packet(coding: Coding, bit_count: Size) -> Writer {
  claim never panics
  claim result.bits() == [Int(coding == :dense)]

  var writer = Writer.with_room(bit_count)
  writer.put(Field { value: u64(coding == :dense), width: coding_width })
  writer
}

fn Model.finish_packet(self, take writer: Writer) -> List<u8> {
  claim @has_just_bits(result, writer.bits())

  var packet = writer.finish()
  checksum.append(@fingerprint, edit packet)
  packet
}

// Returns how a packet says that it's coded, or none if it's empty. It doesn't check the packet.
pub fn coding_of(packet: [u8]) -> Coding? {
  first = try packet.first()
  if first & 1 == 1 { :dense } else { :sparse }
}

pub fn Model.decode(self, packet: [u8]) -> List<u16> fails BadPacket {
  // Any bytes at all get an exposure or an error, with any model.
  claim never panics
  claim terminates
  claim if succeeds {
    @has_checksum(packet) and result.size == @width() * @height()
  }

  claim every sent: List<u16> {
    if @is_coding_of(packet, sent) { succeeds and result == sent }
  }

  @check_checksum(packet)
  var exposure = List.filled(@scheme.grid.pixel_count(), u16(0))
  @read_packet(packet, edit exposure, is_blank: true)
  exposure
}

// Decodes into a buffer that's reused, whatever it held. If this fails with `:malformed`, the
// buffer may have been partly written. Any other failure leaves it alone.
pub fn Model.decode_into(self, packet: [u8], edit exposure: [u16]) fails BadPacket | WrongSize {
  claim never panics
  claim terminates
  claim if succeeds { @has_checksum(packet) }
  claim if not @has_checksum(packet) { exposure == old exposure }
  claim if exposure.size != @width() * @height() { fails WrongSize and exposure == old exposure }
  claim every sent: List<u16> {
    if @is_coding_of(packet, sent) and exposure.size == sent.size { succeeds and exposure == sent }
  } by {
    is_sound(self, packet, sent)
  }

  check_size(@scheme.grid, exposure)
  @check_checksum(packet)
  @read_packet(packet, edit exposure, is_blank: false)
}

// This and the next two spell out FORMAT.md's checksum of 4 bytes, so that they share no mistake
// with coder/checksum.stet.
spec fn Model.has_checksum(self, packet: [u8]) -> Bool {
  packet.size >= 4
    and packet.le32(packet.size - 4) == crc.crc32c(@fingerprint, packet[..packet.size - 4])
}

// Whether a packet is just these bits, the zeros that fill a byte, and the checksum.
spec fn Model.has_just_bits(self, packet: [u8], written: [Int]) -> Bool {
  @has_checksum(packet) and bits.is_padded(packet[..packet.size - 4], written)
}

spec fn packet_size(written: [Int]) -> Int { written.size.ceil_div(8) + 4 }

// Whether a packet is one of this exposure's codings, as FORMAT.md describes them.
spec fn Model.is_coding_of(self, packet: [u8], exposure: [u16]) -> Bool {
  opaque
  (any modes: List<dense.Mode> { @is_dense_coding(packet, exposure, modes) })
    or any hot_counts: List<u16>, clusters: Layout {
      @is_sparse_coding(packet, exposure, hot_counts, clusters)
    }
}

spec fn Model.is_dense_coding(self, packet: [u8], exposure: [u16], modes: [dense.Mode]) -> Bool {
  opaque
  dense.can_use(@scheme.grid, exposure, modes)
    and @has_just_bits(packet, @dense_bits(exposure, modes))
}

spec fn Model.is_sparse_coding(
  self,
  packet: [u8],
  exposure: [u16],
  hot_counts: [u16],
  clusters: Layout,
) -> Bool {
  opaque
  @hot_stream.has_counts(hot_counts, exposure, @scheme.grid.region_count())
    and clusters.is_true_of(@scheme, @hot_stream, exposure)
    and @has_just_bits(
      packet,
      [0] + @hot_stream.bits(hot_counts) + clusters.bits(@scheme, @scheme.groups.size),
    )
}

fn Model.check_checksum(self, packet: [u8]) fails BadPacket {
  claim fails == not @has_checksum(packet)

  if not @owns(packet) { fail :wrong_checksum }
}

// Whether a packet's checksum is right for this model.
fn Model.owns(self, packet: [u8]) -> Bool {
  claim result == @has_checksum(packet)

  checksum.is_right(@fingerprint, packet)
}

// `is_blank` says that the exposure has only zeros, and needn't be cleared.
fn Model.read_packet(self, packet: [u8], edit exposure: [u16], is_blank: Bool) fails BadPacket {
  proved require exposure.size == @scheme.grid.pixel_count() and @has_checksum(packet)
  proved require if is_blank { exposure.all(count => count == 0) }
  claim never panics
  claim every sent: List<u16> {
    if @is_coding_of(packet, sent) { succeeds and exposure == sent }
  } by {
    unfold @is_coding_of(packet, sent)
  }

  body = packet[..packet.size - checksum.size]
  var reader = Reader.new(body)
  reader.skip(coding_width)
  proof starts_reading(self, packet, reader)
  coding = coding_of(body) else fail :malformed
  is_valid = match coding {
    :sparse => @read_sparse(edit reader, edit exposure, is_blank)
    :dense => dense.read(@scheme.grid, edit reader, edit exposure)
  }

  if not is_valid or not reader.is_finished() { fail :malformed }
}

fn Model.read_sparse(self, edit reader: Reader, edit exposure: [u16], is_blank: Bool) -> Bool {
  proved require exposure.size == @scheme.grid.pixel_count() and reader.position == coding_width
  proved require if is_blank { exposure.all(count => count == 0) }
  claim never panics
  claim reader.bytes == old reader.bytes and reader.position < 1 << 53
  claim every sent: List<u16>, hot_counts: List<u16>, clusters: Layout {
    if @is_sparse_next(old reader, sent, hot_counts, clusters) {
      result and exposure == sent and bits.is_padding_from(reader.bytes, reader.position)
    }
  }

  hot_hits = @hot_stream.read(edit reader) else return false
  var buffer = if is_blank {
    Canvas.blank(hot_hits, exposure.size)
  } else {
    Canvas.reused(hot_hits, exposure.size, reader.bytes.size)
  }

  is_valid = unpacking.read(@scheme, @tables, edit reader, edit buffer, edit exposure)
  prove every sent: List<u16>, hot_counts: List<u16>, clusters: Layout {
    if @is_sparse_next(old reader, sent, hot_counts, clusters) { is_valid and exposure == sent }
  } by {
    is_restored(self, sent, hot_hits, clusters, exposure)
  }

  is_valid
}

fn check_size(detector: Grid, exposure: [u16]) fails WrongSize {
  claim fails == (exposure.size != detector.pixel_count())

  expected = detector.pixel_count()
  if exposure.size != expected { fail WrongSize { expected, actual: exposure.size } }
}

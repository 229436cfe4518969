import parallel
import random
import ./tests/helpers/common { flipped, trained }
import ./tests/helpers/runs

// Something that lands on a detector. A position wraps around at the last pixel.
type Mark = pixel(u16, u16) | patch(u16, u8) | noise(u8, u8)

fn exposure_with(width: Side, height: Side, marks: [Mark]) -> List<u16> {
  var exposure = List.filled(width * height, u16(0)), rng = random.new(marks.size)
  for mark in marks {
    match mark {
      :pixel(at, count) => exposure[Int(at) % exposure.size] = count
      :patch(at, cells) => {
        for cell in 0..8 {
          exposure[(Int(at) + cell / 3 * width + cell % 3) % exposure.size] = (cells >> cell) & 1
        }
      }
      :noise(density, count_bits) => {
        for edit count in exposure {
          if rng.below(255) < density { count = u16(rng.below(2 << (count_bits % 16))) }
        }
      }
    }
  }

  exposure
}

type SmallSide = Int where 1 <= it <= 70

test "any exposure comes back from any model, or from a saved copy of it" (
  width: SmallSide,
  height: SmallSide,
  samples: [List<Mark>; 3],
  marks: List<Mark>,
  hot_percent: Percent,
) {
  model =
    trained(width, height, samples.map(each => exposure_with(width, height, each)), hot_percent)
  exposure = exposure_with(width, height, marks)
  packet = model.encode(exposure)
  expect model.decode(packet) == exposure

  loaded = Model.from_bytes(model.to_bytes())
  expect loaded.decode(packet) == exposure and loaded.encode(exposure) == packet

  var buffer = List.filled(exposure.size, u16(7))
  loaded.decode_into(packet, edit buffer)
  expect buffer == exposure
}

test "a pixel is hot by how often it fired, and not by how brightly" {
  samples: List<List<u16>> = [[1, 0xffff, 1, 0], [1, 0, 1, 0], [1, 0, 0, 0], [1, 0, 0, 0]]
  expect trained(2, 2, samples).hot_pixels() == [(0, 0), (0, 1)]
  expect trained(2, 2, samples, 51).hot_pixels() == [(0, 0)]
  expect trained(2, 2, samples, 25).hot_pixels() == [(0, 0), (1, 0), (0, 1)]
}

test "hot pixels are those that a plain count finds" (samples: [List<Mark>; 5], percent: Percent) {
  exposures = samples.map(marks => exposure_with(5, 3, marks))
  var expected = List<(Int, Int)>()
  for pixel in 0..15 {
    fired = exposures.count(exposure => exposure[pixel] != 0)
    if fired * 20 >= percent { expected.push((pixel % 5, pixel / 5)) }
  }

  expect trained(5, 3, exposures, percent).hot_pixels() == expected
}

test "a stuck pixel costs one bit" {
  blank = List.filled(64 * 64, u16(0))
  stuck = List.filled_by(64 * 64, pixel => if pixel % 512 == 7 { u16(0xffff - pixel) } else { 0 })
  expect trained(64, 64, [stuck]).encode(stuck).size
    == trained(64, 64, [blank]).encode(blank).size + 1
}

test "an exposure of the wrong size is refused, and isn't learned from" {
  var trainer = Trainer.new(2, 2)
  expect trainer.add([1, 2, 3]) fails WrongSize { expected: 4, actual: 3 }
  expect trainer.model() fails NoExposures {}
  expect trained(2, 1, [[0, 0]]).encode([]) fails WrongSize { expected: 2, actual: 0 }
}

test "training can go on after a model is taken, and doesn't change that model" {
  var trainer = Trainer.new(64, 64)
  for n in 1..=15 { trainer.add(runs.with_hit(100 * n, 1)) }
  early = trainer.model()
  packet = early.encode(runs.exposure(1))

  for n in 16..=30 { trainer.add(runs.with_hit(100 * n, 1)) }
  expect trainer.model().to_bytes() == runs.model_a().to_bytes()
  expect early.decode(packet) == runs.exposure(1)
}

// Returns the sparse packet and the dense one.
fn Model.both_packets(self, exposure: [u16]) -> (List<u8>, List<u8>) {
  plan = dense.plan(@scheme.grid, exposure)
  (@sparse_packet(@sparse_coding(exposure)), @dense_packet(plan, exposure))
}

test "as an exposure fills up, it's dense exactly when that's smaller" {
  (width, height) = each((9, 7), (34, 33))
  model = trained(width, height, [exposure_with(width, height, [:pixel(5, 900)])])
  var rng = random.new(1), margins = Set<Int>()
  for _ in 0..6 {
    var exposure = List.filled(width * height, u16(0))
    for _ in 0..200 {
      exposure[rng.below(exposure.size)] += 1
      (sparse_packet, dense_packet) = model.both_packets(exposure)
      expect model.decode(sparse_packet) == exposure and model.decode(dense_packet) == exposure

      margin = sparse_packet.size - dense_packet.size
      expect model.encode(exposure) == if margin > 0 { dense_packet } else { sparse_packet }
      margins.add(margin)
    }
  }

  // It came through a tie, and a byte's difference each way.
  expect margins.has(-1) and margins.has(0) and margins.has(1)
}

test "an exposure of pure noise is hardly larger than its counts" {
  model = trained(64, 64, [List.filled(64 * 64, u16(0))])
  packet = model.encode(exposure_with(64, 64, [:noise(255, 15)]))
  expect coding_of(packet) == :dense and packet.size == 2 * 64 * 64 + 3 + checksum.size
}

test "an empty packet has no coding" { expect coding_of([]) is none }

// It has two regions with different scales, two hot pixels, and some shapes and counts.
fn sample_model() -> Model {
  trained(40, 6, List.filled_by(4, n => sample_exposure(u16(n))))
}

fn sample_exposure(n: u16) -> List<u16> {
  exposure_with(40, 6, [
    :pixel(3, 0xffff),
    :pixel(239, 20 + n),
    :pixel(10 + n, 1),
    :pixel(20 + n, 300),
    :patch(45 + 4 * n, 0b1_1011),
    :patch(125 + 4 * n, 0b11),
  ])
}

// Adds the checksum that makes these bytes look undamaged.
fn sealed(seed: u32, body: [u8]) -> List<u8> { concat([body, crc.crc32c(seed, body).le_bytes()]) }

fn body_of(packet: [u8]) -> List<u8> { copy packet[..packet.size - checksum.size] }

test "a saved model that's cut short, extended or changed is refused" {
  bytes = sample_model().to_bytes()
  expect Model.from_bytes("P5 40 6") fails :not_a_model
  expect Model.from_bytes(concat(["SECC", [2]])) fails :unknown_version(2)
  expect Model.from_bytes(concat([bytes, [0]])) fails :damaged
  for size in 4..bytes.size { expect Model.from_bytes(bytes[..size]) fails :damaged }
  for at in 5..bytes.size {
    expect Model.from_bytes(flipped(bytes, at, at % 8)) fails :damaged
  }
}

test "an impossible model is refused, even with the right checksum" {
  (at, byte) = each(
    (5, u8(0)),  // The width is 0.
    (7, 1),      // The width is over 65,536.
    (10, 0xff),  // There are fewer scales than regions.
    (13, 17),    // A scale is too large.
    (15, 0xff),  // There are fewer hot pixels than it says.
    (16, 40),    // A hot pixel is right of the grid.
    (24, 6),     // One is below it.
    (28, 0),     // The tokens' code is incomplete.
  )

  model = sample_model()
  var body = model_file.body(model.scheme, model.hot_stream)
  expect Model.from_bytes(sealed(0, body)).hot_pixels() == [(3, 0), (39, 5)]
  body[at] = byte
  expect Model.from_bytes(sealed(0, body)) fails :damaged
}

test "a model's hot pixels have to be in order, with none twice" {
  (first, second, is_in_order) = each(
    ((3, 0), (4, 0), true),
    ((39, 0), (0, 1), true),
    ((3, 0), (3, 0), false),
    ((4, 0), (3, 0), false),
    ((0, 1), (39, 0), false),
  )

  model = sample_model()
  var body = model_file.body(model.scheme, model.hot_stream)
  (body[16], body[18], body[22], body[24]) = (u8(first.0), u8(first.1), u8(second.0), u8(second.1))
  if is_in_order {
    expect Model.from_bytes(sealed(0, body)).hot_pixels() == [first, second]
  } else {
    expect Model.from_bytes(sealed(0, body)) fails :damaged
  }
}

// If it loaded, saving it again would change its fingerprint, and its packets would be refused.
test "a model whose number of hot pixels is padded is refused" {
  model = sample_model()
  body = model_file.body(model.scheme, model.hot_stream)
  expect body[15] == 2
  expect Model.from_bytes(sealed(0, concat([body[..15], [0x82, 0], body[16..]]))) fails :damaged
}

// One that's coded sparsely, and one that's coded densely.
fn sample_exposures() -> [List<u16>; 2] {
  [sample_exposure(9), exposure_with(40, 6, [:noise(200, 1)])]
}

test "a packet that's cut short, extended or has a bit flipped is refused" {
  model = sample_model()
  packets = sample_exposures().map(exposure => model.encode(exposure))
  expect packets.map(packet => coding_of(packet)) == [:sparse, :dense]
  for packet in packets {
    expect model.decode(concat([packet, [0]])) fails :wrong_checksum
    for size in 0..packet.size { expect model.decode(packet[..size]) fails :wrong_checksum }
    for bit in 0..8 * packet.size {
      expect model.decode(flipped(packet, bit: bit)) fails :wrong_checksum
    }
  }
}

test "another model's packet is refused" {
  other = trained(40, 6, [sample_exposure(0)])
  for exposure in sample_exposures() {
    expect sample_model().decode(other.encode(exposure)) fails :wrong_checksum
  }
}

test "a packet of the wrong length is refused, even with the right checksum" {
  model = sample_model()
  for exposure in sample_exposures() {
    body = body_of(model.encode(exposure))
    expect model.decode(sealed(model.fingerprint, concat([body, [0]]))) fails :malformed
    for size in 0..body.size {
      expect model.decode(sealed(model.fingerprint, body[..size])) fails :malformed
    }
  }
}

// A checksum would stop generated damage before it reached the readers, so these put it right.
test "a forged packet can't cause a panic" (changes: List<(u8, u8)>, noise: List<u8>) {
  model = sample_model()
  var bodies = sample_exposures().map(exposure => body_of(model.encode(exposure)))
  for edit body in bodies {
    for (at, byte) in changes { body[Int(at) % body.size] = byte }
  }

  for body in bodies + [noise] {
    exposure = model.decode(sealed(model.fingerprint, body)) catch e {
      expect e == :malformed
      continue
    }

    expect exposure.size == 240
  }
}

test "a hot pixel's number that's too large is refused" {
  model = sample_model()
  var writer = start_packet(:sparse, 100)
  writer.put(model.hot_stream.code.field(60))
  expect model.decode(model.finish_packet(writer)) fails :malformed
}

test "a forged model is refused, or is lossless" (at: u16, byte: u8, is_near_start: Bool) {
  model = sample_model()
  var body = model_file.body(model.scheme, model.hot_stream)
  body[5 + Int(at) % if is_near_start { 23 } else { body.size - 5 }] = byte
  forged = Model.from_bytes(sealed(0, body)) catch e {
    expect e == :damaged
    return
  }

  exposure = exposure_with(forged.width(), forged.height(), [:noise(5, 2)])
  expect forged.decode(forged.encode(exposure)) == exposure
}

test "a buffer is reused for packets in any order" {
  model = sample_model()
  exposures = sample_exposures()
  packets = exposures.map(exposure => model.encode(exposure))
  var buffer = List.filled(240, u16(7))
  for number in [1, 0, 0, 1] {
    model.decode_into(packets[number], edit buffer)
    expect buffer == exposures[number]
  }

  expect model.decode_into(packets[0], edit buffer[1..]) fails WrongSize { .. }
  expect buffer == exposures[1]
}

test "many threads share one model" {
  model = sample_model()
  exposures = List.filled_by(32, n => sample_exposure(u16(n)))
  packets = parallel.map(exposures, exposure => model.encode(exposure))
  expect parallel.map(packets, packet => model.decode(packet)) == exposures
}

test "a model with bytes left over is refused, even with the right checksum" {
  model = sample_model()
  body = model_file.body(model.scheme, model.hot_stream)
  expect Model.from_bytes(sealed(0, concat([body, [0]]))) fails :damaged
}

test "failures say what went wrong" {
  expect "{WrongSize { expected: 4, actual: 3 }}"
    == "the exposure has 3 pixels, and the detector has 4"
  expect "{NoExposures {}}" == "a model needs at least one training exposure"
  expect "{BadPacket.wrong_checksum}" == "the packet is damaged, or was made with another model"
  expect "{BadPacket.malformed}" == "the packet doesn't follow the format"
  expect "{BadModel.not_a_model}" == "the bytes aren't a saved model"
  expect "{BadModel.damaged}" == "the model is damaged"
  expect "{BadModel.unknown_version(2)}" == "the model is of version 2, and only 1 can be read"
}

test "a full recording refuses exposures, and can still be finished" {
  model = sample_model()
  var (recorder, _) = Recorder.start(model)
  recorder.count = max_exposures - 1
  _ = recorder.add(sample_exposure(0))
  expect recorder.add(sample_exposure(0)) fails :full
  expect recorder.add_packet(model.encode(sample_exposure(0))) fails :full
  expect steps.step_at(recorder.finish(), 0)?.number == 4_294_967_295
}

test "a full recording can be resumed and finished, unless it's forged to have an exposure more" {
  model = sample_model()
  var (recorder, bytes) = Recorder.start(model)
  recorder.count = max_exposures - 1
  bytes += recorder.add(sample_exposure(0))

  var (resumed, first_bytes) = Recorder.resume(bytes)
  expect resumed.exposure_count() == 4_294_967_295
  expect resumed.add(sample_exposure(0)) fails :full
  finished = concat([bytes, first_bytes, resumed.finish()])
  expect Recording.open(finished).is_finished()

  bytes += steps.write(:exposure, max_exposures, model.encode(sample_exposure(0)), bytes.size)
  expect Recorder.resume(bytes) fails :full
}

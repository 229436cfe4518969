// A recorder's bytes, and the steps that it refuses.

import crc
import electrons { Closed, Recorder, WrongDetector, WrongSize }
import parallel
import ./helpers/common { flipped, trained }
import ./helpers/runs { blank, exposure, model_a, model_b, outline }
import ./helpers/sample

// Written from FORMAT.md, for a step that isn't long.
fn plain_step(kind: Int, number: u32, payload: [u8], offset: Int) -> List<u8> {
  fields = concat([[0xd7], u32(kind + 8 * payload.size).le_bytes()[..3], number.le_bytes()])
  var digest = crc.crc32c(0, concat([fields, payload.last_items(4)]))
  digest ^= digest >> 16
  digest = digest *% 0x85eb_ca6b
  digest ^= digest >> 13
  digest = digest *% 0xc2b2_ae35
  digest ^= digest >> 16

  var header = concat([fields, u32((Int(digest) + offset) % ((1 << 32) - 5)).le_bytes()])
  if kind != 0 { header.put_le32(digest) }
  header + payload
}

test "a recording's bytes are those of FORMAT.md" {
  (a, b) = (model_a(), model_b())
  packets =
    List.filled_by(5, n => if n < 3 { a.encode(exposure(n)) } else { b.encode(exposure(n)) })
  expect (a.to_bytes().size, b.to_bytes().size) == (1136, 1130)
  expect packets.map(packet => packet.size) == [7, 9, 9, 16, 16]

  var expected = plain_step(1, 0, a.to_bytes(), 0)
  for number, packet in packets {
    if number == 3 { expected += plain_step(2, 3, b.to_bytes(), expected.size) }
    expected += plain_step(0, u32(number), packet, expected.size)
  }

  expected += plain_step(3, 5, [], expected.size)
  expect sample.whole() == expected and expected.size <= 2575
}

test "a refused step leaves the recording as it was" {
  (a, b) = (model_a(), model_b())
  var (recorder, bytes) = Recorder.start(a)
  for number in 0..2 { bytes += recorder.add(exposure(number)) }

  expect recorder.add(blank()[1..]) fails WrongSize { expected: 4096, actual: 4095 }
  expect recorder.switch(trained(32, 128, [blank()])) fails WrongDetector {
    expected: (64, 64),
    actual: (32, 128),
  }

  expect recorder.switch(trained(64, 32, [copy blank()[2048..]])) fails WrongDetector { .. }
  expect recorder.switch(trained(32, 64, [copy blank()[2048..]])) fails WrongDetector { .. }
  expect recorder.add_packet(b.encode(exposure(2))) fails :wrong_checksum
  expect recorder.add_packet([]) fails :wrong_checksum
  packet = a.encode(exposure(2))
  for bit in 0..8 * packet.size {
    expect recorder.add_packet(flipped(packet, bit: bit)) fails :wrong_checksum
  }

  bytes += recorder.add_packet(packet)
  bytes += recorder.switch(b)
  expect recorder.add_packet(a.encode(exposure(3))) fails :wrong_checksum
  for made in parallel.map([3, 4], number => b.encode(exposure(number))) {
    bytes += recorder.add_packet(made)
  }

  bytes += recorder.finish()
  expect bytes == sample.whole() and recorder.exposure_count() == 5
}

test "a packet with a right checksum and no bits is recorded, and reads as damaged" {
  model = model_a()
  saved = model.to_bytes()
  packet = saved.last_items(4)
  expect model.decode(packet) fails :malformed

  var (recorder, file) = Recorder.start(model)
  file += recorder.add(exposure(0))
  file += recorder.add_packet(packet)
  file += recorder.add(exposure(2))
  expect file.size == 1208 and outline(file) == "0x2"

  (resumed, first_bytes) = Recorder.resume(file)
  expect resumed.exposure_count() == 3 and first_bytes.is_empty()
}

test "nothing can follow the finish" {
  model = model_a()
  var (recorder, _) = Recorder.start(model)
  _ = recorder.finish()
  expect recorder.add(exposure(0)) fails :finished
  expect recorder.add_packet(model.encode(exposure(0))) fails :finished
  expect recorder.switch(model) fails :finished
  expect recorder.finish() fails :finished
}

test "a recorder's failures say what went wrong" {
  expect "{Closed.finished}" == "the recording is finished"
  expect "{Closed.full}" == "the recording has 4294967295 exposures, and can't hold more"
  expect "{WrongDetector { expected: (64, 64), actual: (32, 128) }}"
    == "the model is 32 x 128, and the recording is 64 x 64"
}

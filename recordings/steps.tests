import ../tests/helpers/common { flipped }

test "a step reads back, and says how far it has moved" (
  kind: Kind,
  number: u32,
  payload: List<u8>,
  offset: Offset,
  before: List<u8>,
  after: List<u8>,
) {
  written = write(kind, number, payload, offset)
  bytes = concat([before, written, after])
  step = try step_at(bytes, before.size)
  expect step.kind == kind and step.number == number
  expect step.start == before.size and step.end == before.size + written.size
  expect bytes[step.payload_start..step.end] == payload
  expect (offset + step.shift) % modulus == before.size
}

test "a header is 4 bytes longer for a payload of 2 MiB or more" {
  (kind, short_size) = each((Kind.exposure, 12), (:switch, 16))
  (size, extra) = each((0, 0), (0x1f_ffff, 0), (0x20_0000, 4), (0x60_0001, 4))
  bytes = write(kind, 0xffff_ffff, List.filled(size, u8(1)), 0)
  expect bytes.size == short_size + extra + size
  expect step_at(bytes, 0) == Step {
    kind,
    number: 0xffff_ffff,
    start: 0,
    payload_start: bytes.size - size,
    end: bytes.size,
    shift: 0,
  }
}

test "a step that's cut short isn't there" {
  bytes = write(each(Kind.all), 3, "a payload", 0)
  for size in 0..bytes.size { expect step_at(bytes[..size], 0) is none }
}

test "a step isn't in place if a bit of its header or of its payload's checksum is flipped" {
  bytes = write(each(Kind.all), 3, "csum", 0)
  for bit in 0..8 * bytes.size {
    changed = flipped(bytes, bit: bit) + List.filled(100, u8(0))
    expect step_at(changed, 0)?.shift != 0
  }
}

test "a switch's header gives its model's fingerprint, whatever became of the model" (
  number: u32,
  fingerprint: u32,
  before: List<u8>,
) {
  var bytes =
    before + write(:switch, number, concat(["a model", fingerprint.le_bytes()]), before.size)
  bytes[before.size + 16..].fill(7)
  expect switch_at(bytes, before.size)?.fingerprint == fingerprint
  expect switch_at(concat([[0], bytes]), before.size + 1) is none
}

test "the marks are those that a plain search finds" (is_mark: List<Bool>, from: u8) {
  bytes = is_mark.map(it_is => if it_is { u8(mark) } else { 0 })
  offsets = List.filled_by(bytes.size, at => at)
  expect marks(bytes, from).list() == offsets.filter(at => at >= from and is_mark[at])
}

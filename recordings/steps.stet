// Frames the steps of a recording, as FORMAT.md describes.

import ../coder/checksum
import ./digests

// A header has its kind's position in this list.
pub type Kind = exposure | start | switch | finish

// Each step starts with this byte, so that a search can skip most others.
pub const mark = 0xd7

// A header is a row of words. First are its *fields*, then its check, and then its digest unless
// it's an exposure's.
const word_size = 4
const check_size = word_size
const digest_size = word_size
const max_header_size = long_fields_size + check_size + digest_size

// The fields are the first word, the number and, in a long step, the high bits of the payload's
// size.
const number_offset = word_size
const short_fields_size = 2 * word_size
const long_fields_size = 3 * word_size

// From its lowest bit, the first word has the mark, the kind, the flag for a long step, and the low
// bits of the payload's size.
const kind_unit = 1 << 8
const long_flag = 1 << 10
const size_unit = 1 << 11
const short_limit = 1 << 21

// Offsets are kept modulo a prime, so that bytes that have moved by 4 GiB don't seem to be in
// place.
pub const modulus = 0xffff_fffb

pub type Offset = Int where 0 <= it < modulus

// Returns the bytes of a step that's written at this offset. `number` is how many exposures come
// before it.
pub fn write(kind: Kind, number: u32, payload: [u8], offset: Offset) -> List<u8> {
  claim never panics
  claim terminates
  claim result.size == header_size(kind, payload.size) + payload.size
  claim is_step_of(result, kind, number, payload, offset)

  var out = List<u8>()
  out.reserve(max_header_size + payload.size)
  put_fields(kind, number, payload.size, edit out)
  digest = digests.of(out, payload)
  out.put_le32(check_of(digest, offset))
  if kind != :exposure { out.put_le32(digest) }
  out.extend(payload)
  out
}

// This and the next two spell out FORMAT.md's numbers, so that they share no mistake with the
// constants above.
pub spec fn header_size(kind: Kind, payload_size: Int) -> Int {
  (if kind == :exposure { 12 } else { 16 }) + if payload_size < 1 << 21 { 0 } else { 4 }
}

// Whether these bytes are just that step, written at that offset.
pub spec fn is_step_of(written: [u8], kind: Kind, number: Int, payload: [u8], offset: Int) -> Bool {
  size = payload.size
  if written.size != header_size(kind, size) + size or written.size > 1 << 48 { return false }
  fields_end = if size < 1 << 21 { 8 } else { 12 }
  digest = digests.of(written[..fields_end], payload)
  has_fields(written, kind, number, size)
    and written.load_le32(fields_end) == (digest + offset) % modulus
    and (kind == :exposure or written.load_le32(fields_end + 4) == digest)
    and written[header_size(kind, size)..] == payload
}

spec fn has_fields(written: [u8], kind: Kind, number: Int, size: Int) -> Bool {
  is_long = size >= 1 << 21
  written.size >= (if is_long { 12 } else { 8 })
    and written.load_le32(0)
      == mark + 256 * Int(kind) + 1024 * Int(is_long) + 2048 * (size % (1 << 21))
    and written.load_le32(4) == number
    and (not is_long or written.load_le32(8) == size / (1 << 21))
}

// A step is read back whatever is around it, and hasn't moved if it's where it was written.
pub proof fn reads_back(
  bytes: [u8],
  start: Size,
  end: Size,
  kind: Kind,
  number: u32,
  payload: [u8],
) {
  require start <= end <= bytes.size <= 1 << 48,
    is_step_of(bytes[start..end], kind, number, payload, start % modulus)
  claim step_at(bytes, start) is some(step)
    and step.kind == kind
    and step.number == number
    and step.end == end
    and step.shift == 0
    and bytes[step.payload_start..end] == payload
}

// A step is still there if bytes before it are left out, and has moved back that far.
pub proof fn reads_in_tail(bytes: [u8], base: Size, tail: [u8], start: Size) {
  require base <= start, base <= bytes.size <= 1 << 48, bytes[base..] == tail
  claim if step_at(bytes, start) is some(step) {
    step_at(tail, start - base) is some(moved)
      and moved.kind == step.kind
      and (moved.shift + base) % modulus == step.shift
  }
}

fn put_fields(kind: Kind, number: u32, size: Size, edit out: List<u8>) {
  proved require out.is_empty() and size <= 1 << 48
  claim out.size == if size < short_limit { short_fields_size } else { long_fields_size }
  claim has_fields(out, kind, number, size)

  is_long = size >= short_limit
  flag = if is_long { long_flag } else { 0 }
  out.put_le32(u32(mark + kind_unit * Int(kind) + flag + size_unit * (size % short_limit)))
  out.put_le32(number)
  if is_long { out.put_le32(u32(size / short_limit)) }
}

fn check_of(digest: u32, offset: Size) -> u32 { u32((Int(digest) + offset) % modulus) }

// The offsets of the marks from `at` on, which are the only places where a step can start.
pub data Marks { bytes: [u8], at: Size }

pub fn marks(bytes: [u8], from: Size) -> Marks {
  from bytes

  Marks { bytes, at: from }
}

pub Marks is Iterator {
  inline fn next(edit self) -> Size? {
    if @at >= @bytes.size { return none }
    @at += 1 + try @bytes[@at..].find(mark)
    @at - 1
  }
}

// A step's bytes are from `start` to `end`, and end with its payload. `shift` is how far they are
// from where they were written. An exposure whose header is damaged seems to have moved at random.
pub data Step {
  kind: Kind,
  number: u32,
  start: Size,
  payload_start: Size,
  end: Size,
  shift: Offset,
} where start < payload_start <= end

// Returns the step that the bytes at this offset seem to be, if all of it is there.
pub fn step_at(bytes: [u8], start: Size) -> Step? {
  claim never panics
  claim terminates
  claim if result is some(step) {
    step.start == start and step.end <= bytes.size and bytes[start] == mark
  }

  header = try header_at(bytes, start)
  if header.end > bytes.size { return none }
  digest = digests.of(header.fields(bytes), header.payload(bytes))
  if header.kind != :exposure and header.digest(bytes) != digest { return none }

  header.step(shift: (Int(digest) + start - Int(header.check(bytes))).floor_mod(modulus))
}

// What a header's fields say, and so where the rest of its step should be. That needn't be there.
pub data Header {
  kind: Kind,
  number: u32,
  start: Int,
  check_start: Int,
  payload_start: Int,
  end: Int,
}

pub inline fn header_at(bytes: [u8], start: Size) -> Header? {
  word = Int(try bytes.le32(start))
  if word % kind_unit != mark { return none }
  kind = Kind.all[word / kind_unit % Kind.all.size]
  number = try bytes.le32(start + number_offset)
  is_long = word / long_flag % 2 == 1
  var size = word / size_unit
  if is_long {
    size += short_limit * Int(try bytes.le32(start + short_fields_size))
  }

  check_start = start + if is_long { long_fields_size } else { short_fields_size }
  payload_start = check_start + check_size + if kind == :exposure { 0 } else { digest_size }
  Header { kind, number, start, check_start, payload_start, end: payload_start + size }
}

// These four need the bytes to have that part of the step.
inline fn Header.fields(self, bytes: [u8]) -> [u8] {
  from bytes

  bytes[@start..@check_start]
}

inline fn Header.payload(self, bytes: [u8]) -> [u8] {
  from bytes

  bytes[@payload_start..@end]
}

inline fn Header.check(self, bytes: [u8]) -> u32 { bytes.load_le32(@check_start) }
inline fn Header.digest(self, bytes: [u8]) -> u32 { bytes.load_le32(@check_start + check_size) }

inline fn Header.step(self, shift: Offset) -> Step {
  Step {
    kind: @kind,
    number: @number,
    start: @start,
    payload_start: @payload_start,
    end: @end,
    shift,
  }
}

// Returns the true number of the step at this offset, if it would be in place but for one bit of
// its number or its check.
pub fn number_before_flip(bytes: [u8], start: Size) -> u32? {
  claim never panics
  claim terminates

  header = try header_at(bytes, start)
  if header.end > bytes.size { return none }
  payload = header.payload(bytes)
  check = header.check(bytes)
  var fields = copy header.fields(bytes)
  if (check ^ check_of(digests.of(fields, payload), start)).count_ones() == 1 {
    return header.number
  }

  for bit in 0..32 {
    number = header.number ^ (u32(1) << bit)
    fields.store_le32(number_offset, number)
    if check == check_of(digests.of(fields, payload), start) { return number }
  }

  none
}

// A switch, and the fingerprint that its header says the model had.
pub data Switch { step: Step, fingerprint: u32 }
  where step.payload_start + checksum.size <= step.end

// Returns the switch whose header is in place at this offset, whatever its payload holds now.
pub fn switch_at(bytes: [u8], start: Size) -> Switch? {
  claim never panics
  claim terminates
  claim if result is some(Switch { step, .. }) {
    step.start == start and step.payload_start + checksum.size <= step.end <= bytes.size
  }

  header = try header_at(bytes, start)
  if header.kind != :switch { return none }
  if not (header.payload_start + checksum.size <= header.end <= bytes.size) { return none }
  digest = header.digest(bytes)
  if header.check(bytes) != check_of(digest, start) { return none }

  fingerprint = digests.checksum_from(header.fields(bytes), digest)
  Switch { step: header.step(shift: 0), fingerprint }
}

pub fn Step.payload(self, bytes: [u8]) -> [u8] {
  from bytes
  require @end <= bytes.size

  bytes[@payload_start..@end]
}

// How many exposures had been added once it was written.
pub fn Step.count_after(self) -> Size { Int(@number) + Int(@kind == :exposure) }

// Frames the steps of a recording, as FORMAT.md describes.

import crc

// A header has its kind's position in this list.
pub type Kind = exposure | start | switch | finish

// Each step starts with this byte, so that a search can skip most others.
pub const mark = 0xd7

// A header's first word has the mark, the kind, a flag and the low bits of the payload's size. With
// the flag, the size's other bits have a word of their own.
const long_flag = 1 << 10
const short_limit = 1 << 21

// Offsets are kept modulo a prime, so that bytes that have moved by 4 GiB don't seem to be in
// place.
pub const modulus = 0xffff_fffb

pub type Offset = Int where 0 <= it < modulus

// Returns the bytes of a step that's written at this offset. `number` is how many exposures come
// before it.
pub fn write(kind: Kind, number: u32, payload: [u8], offset: Offset) -> List<u8> {
  claim never panics
  claim terminates
  claim result.size == header_size(kind, payload.size) + payload.size
  claim is_step_of(result, kind, number, payload, offset)

  var out = List<u8>()
  out.reserve(24 + payload.size)
  put_fields(kind, number, payload.size, edit out)
  digest = digest_of(out, payload)
  out.put_le32(check_of(digest, offset))
  if kind != :exposure { out.put_le32(digest) }
  out.extend(payload)
  out
}

pub spec fn header_size(kind: Kind, payload_size: Int) -> Int {
  (if kind == :exposure { 12 } else { 16 }) + if payload_size < 1 << 21 { 0 } else { 4 }
}

// Whether these bytes are just that step, written at that offset.
pub spec fn is_step_of(written: [u8], kind: Kind, number: Int, payload: [u8], offset: Int) -> Bool {
  size = payload.size
  if written.size != header_size(kind, size) + size or written.size > 1 << 48 { return false }
  fields_end = if size < 1 << 21 { 8 } else { 12 }
  digest = digest_of(written[..fields_end], payload)
  has_fields(written, kind, number, size)
    and written.load_le32(fields_end) == (digest + offset) % modulus
    and (kind == :exposure or written.load_le32(fields_end + 4) == digest)
    and written[header_size(kind, size)..] == payload
}

spec fn has_fields(written: [u8], kind: Kind, number: Int, size: Int) -> Bool {
  is_long = size >= 1 << 21
  written.size >= (if is_long { 12 } else { 8 })
    and written.load_le32(0)
      == mark + 256 * Int(kind) + 1024 * Int(is_long) + 2048 * (size % (1 << 21))
    and written.load_le32(4) == number
    and (not is_long or written.load_le32(8) == size / (1 << 21))
}

// A step is read back whatever is around it, and hasn't moved if it's where it was written.
pub proof fn reads_back(
  bytes: [u8],
  start: Size,
  end: Size,
  kind: Kind,
  number: u32,
  payload: [u8],
) {
  require start <= end <= bytes.size <= 1 << 48,
    is_step_of(bytes[start..end], kind, number, payload, start % modulus)
  claim step_at(bytes, start) is some(step)
    and step.kind == kind
    and step.number == number
    and step.end == end
    and step.shift == 0
    and bytes[step.payload_start..end] == payload
}

// A step is still there if bytes before it are left out, and has moved back that far.
pub proof fn reads_in_tail(bytes: [u8], base: Size, tail: [u8], start: Size) {
  require base <= start, base <= bytes.size <= 1 << 48, bytes[base..] == tail
  claim if step_at(bytes, start) is some(step) {
    step_at(tail, start - base) is some(moved)
      and moved.kind == step.kind
      and (moved.shift + base) % modulus == step.shift
  }
}

fn put_fields(kind: Kind, number: u32, size: Size, edit out: List<u8>) {
  proved require out.is_empty() and size <= 1 << 48
  claim out.size == if size < 1 << 21 { 8 } else { 12 }
  claim has_fields(out, kind, number, size)

  is_long = size >= short_limit
  flag = if is_long { long_flag } else { 0 }
  out.put_le32(u32(mark + 256 * Int(kind) + flag + 2048 * (size % short_limit)))
  out.put_le32(number)
  if is_long { out.put_le32(u32(size / short_limit)) }
}

// A payload ends with its own checksum, so those four bytes tie all of it to the header. Leaving
// out the rest lets a search test each offset in constant time.
fn digest_of(fields: [u8], payload: [u8]) -> u32 {
  mixed(crc.crc32c(crc.crc32c(0, fields), payload.last_items(4)))
}

fn check_of(digest: u32, offset: Size) -> u32 { u32((Int(digest) + offset) % modulus) }

// MurmurHash3's finalizer. A CRC is linear, so without this the same damage to two headers could
// make them agree on how far they've moved.
fn mixed(word: u32) -> u32 {
  first = (word ^ (word >> 16)) *% 0x85eb_ca6b
  second = (first ^ (first >> 13)) *% 0xc2b2_ae35
  second ^ (second >> 16)
}

// Undoes `digest_of`, and returns the payload's last four bytes.
fn checksum_from(fields: [u8], digest: u32) -> u32 {
  second = (digest ^ (digest >> 16)) *% 0x7ed1_b41d
  first = (second ^ (second >> 13) ^ (second >> 26)) *% 0xa5cb_9243

  // This runs CRC-32C backward, a bit at a time.
  var register = ~(first ^ (first >> 16))
  for _ in 0..32 {
    register = if register >> 31 == 1 {
      ((register ^ 0x82f6_3b78) <<% 1) | 1
    } else {
      register <<% 1
    }
  }

  register ^ ~crc.crc32c(0, fields)
}

// A step's bytes are from `start` to `end`, and end with its payload. `shift` is how far they are
// from where they were written. An exposure whose header is damaged seems to have moved at random.
pub data Step {
  kind: Kind,
  number: u32,
  start: Size,
  payload_start: Size,
  end: Size,
  shift: Offset,
} where start < payload_start <= end

// Returns the step that the bytes at this offset seem to be, if all of it is there.
pub fn step_at(bytes: [u8], start: Size) -> Step? {
  claim never panics
  claim terminates
  claim if result is some(step) {
    step.start == start and step.end <= bytes.size and bytes[start] == mark
  }

  Fields { kind, number, fields_end, payload_start, end } = try fields_at(bytes, start)
  payload = try bytes.slice(payload_start, end)
  digest = digest_of(bytes[start..fields_end], payload)
  if kind != :exposure and bytes.load_le32(fields_end + 4) != digest { return none }

  shift = (Int(digest) + start - Int(bytes.load_le32(fields_end))).floor_mod(modulus)
  Step { kind, number, start, payload_start, end, shift }
}

// What a header says before its check. The rest of the step needn't be there.
pub data Fields { kind: Kind, number: u32, fields_end: Int, payload_start: Int, end: Int }

pub inline fn fields_at(bytes: [u8], start: Size) -> Fields? {
  word = Int(try bytes.le32(start))
  if word % 256 != mark { return none }
  kind = Kind.all[word / 256 % 4]
  number = try bytes.le32(start + 4)
  is_long = word / long_flag % 2 == 1
  size = word / 2048 + if is_long { short_limit * Int(try bytes.le32(start + 8)) } else { 0 }

  fields_end = start + if is_long { 12 } else { 8 }
  payload_start = fields_end + if kind == :exposure { 4 } else { 8 }
  Fields { kind, number, fields_end, payload_start, end: payload_start + size }
}

// Returns an exposure's true number, if it would be in place but for one bit of its number or
// check.
pub fn Step.number_before_flip(self, bytes: [u8]) -> u32? {
  require @end <= bytes.size
  claim never panics
  claim terminates

  var fields = copy try bytes.slice(@start, @payload_start - 4)
  check = try bytes.le32(@payload_start - 4)
  if fields.size < 8 { return none }
  if (check ^ check_of(digest_of(fields, @payload(bytes)), @start)).count_ones() == 1 {
    return @number
  }

  for bit in 0..32 {
    number = @number ^ (u32(1) << bit)
    fields.store_le32(4, number)
    if check == check_of(digest_of(fields, @payload(bytes)), @start) { return number }
  }

  none
}

// A switch, and the fingerprint that its header says the model had.
pub data Switch { step: Step, fingerprint: u32 }

// Returns the switch whose header is in place at this offset, whatever its payload holds now.
pub fn switch_at(bytes: [u8], start: Size) -> Switch? {
  claim never panics
  claim terminates
  claim if result is some(Switch { step, .. }) {
    step.start == start and step.payload_start + 4 <= step.end <= bytes.size
  }

  Fields { kind, number, fields_end, payload_start, end } = try fields_at(bytes, start)
  if kind != :switch or not (payload_start + 4 <= end <= bytes.size) { return none }
  digest = bytes.load_le32(fields_end + 4)
  if bytes.load_le32(fields_end) != check_of(digest, start) { return none }

  step = Step { kind, number, start, payload_start, end, shift: 0 }
  Switch { step, fingerprint: checksum_from(bytes[start..fields_end], digest) }
}

pub fn Step.payload(self, bytes: [u8]) -> [u8] {
  from bytes
  require @end <= bytes.size

  bytes[@payload_start..@end]
}

// How many exposures had been added once it was written.
pub fn Step.count_after(self) -> Size { Int(@number) + Int(@kind == :exposure) }

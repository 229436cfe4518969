// Helpers that tests of every kind share. This isn't a .tests file, so that long_run.stet can
// import it too.

import ../../electrons { Model, Percent, Side, Trainer }

// These are from FORMAT.md, for a step that isn't long. The offsets are from its first byte.
pub const mark = 0xd7
pub const number_offset = 4
pub const check_offset = 8
pub const exposure_header_size = 12

pub fn trained(
  width: Side,
  height: Side,
  exposures: [List<u16>],
  hot_percent: Percent = 50,
) -> Model {
  var trainer = Trainer.new(width, height)
  for exposure in exposures { trainer.add(exposure) }
  trainer.model(hot_percent)
}

// Changes one bit. Bits count from the lowest of the byte at this offset, and run on into the bytes
// after it.
pub fn flip(edit bytes: [u8], at: Int = 0, bit: Int = 0) {
  require 0 <= at + bit / 8 < bytes.size

  bytes[at + bit / 8] ^= u8(1) << (bit % 8)
}

pub fn flipped(bytes: [u8], at: Int = 0, bit: Int = 0) -> List<u8> {
  require 0 <= at + bit / 8 < bytes.size

  var changed = copy bytes
  flip(edit changed, at, bit)
  changed
}

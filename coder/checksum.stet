// The CRC-32C that ends a saved model or a packet.
//
// It's continued from a seed, which for a packet is its model's fingerprint.

import crc

pub const size = 4
pub const model_seed: u32 = 0

pub fn append(seed: u32, edit body: List<u8>) { body.put_le32(crc.crc32c(seed, body)) }

// Returns the checksum that the bytes end with, whether or not it's right.
pub fn stored(bytes: [u8]) -> u32? { bytes.le32(bytes.size - size) }

// Returns the checksum that the bytes should end with.
pub fn expected(seed: u32, bytes: [u8]) -> u32 {
  require bytes.size >= size

  crc.crc32c(seed, bytes[..bytes.size - size])
}

pub fn is_right(seed: u32, bytes: [u8]) -> Bool {
  bytes.size >= size and stored(bytes) == expected(seed, bytes)
}

test "a checksum is right only for its own seed" (seed: u32, other: u32, body: List<u8>) {
  var bytes = copy body
  append(seed, edit bytes)
  expect is_right(seed, bytes) and is_right(other, bytes) == (other == seed)
}

expect not is_right(0, [0, 0, 0]) and stored([0, 0, 0]) is none

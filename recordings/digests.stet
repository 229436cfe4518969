// The digest that ties a step's header to its payload, as FORMAT.md describes.

import crc
import ../coder/checksum

// The factors of MurmurHash3's finalizer, and their inverses modulo 2^32.
const first_factor: u32 = 0x85eb_ca6b
const second_factor: u32 = 0xc2b2_ae35
const first_inverse: u32 = 0xa5cb_9243
const second_inverse: u32 = 0x7ed1_b41d

// CRC-32C's polynomial, with its bits reversed as its register has them.
const polynomial: u32 = 0x82f6_3b78

// A payload ends with its own checksum, which ties all of it to the header's fields. Leaving out
// the rest lets a search test each offset in constant time.
pub fn of(fields: [u8], payload: [u8]) -> u32 {
  mixed(crc.crc32c(crc.crc32c(0, fields), payload.last_items(checksum.size)))
}

// Undoes `of`, and returns the checksum that the payload ended with.
pub fn checksum_from(fields: [u8], digest: u32) -> u32 {
  // A CRC takes in a word by adding it to its register, and then shifting 32 times. This shifts
  // back, and takes away what the fields had left there. A result is its register, inverted.
  var register = ~unmixed(digest)
  for _ in 0..32 {
    register = if register >> 31 == 1 {
      ((register ^ polynomial) <<% 1) | 1
    } else {
      register <<% 1
    }
  }

  register ^ ~crc.crc32c(0, fields)
}

// MurmurHash3's finalizer. A CRC is linear, so without this the same damage to two headers could
// make them agree on how far they've moved.
fn mixed(word: u32) -> u32 {
  first = (word ^ (word >> 16)) *% first_factor
  second = (first ^ (first >> 13)) *% second_factor
  second ^ (second >> 16)
}

// Undoes `mixed`, last line first. To undo `x ^ (x >> n)` takes a shift by each multiple of n.
fn unmixed(digest: u32) -> u32 {
  second = (digest ^ (digest >> 16)) *% second_inverse
  first = (second ^ (second >> 13) ^ (second >> 26)) *% first_inverse
  first ^ (first >> 16)
}

expect first_factor *% first_inverse == 1 and second_factor *% second_inverse == 1

test "a digest gives its payload's checksum back" (fields: List<u8>, word: u32) {
  expect checksum_from(fields, of(fields, concat(["a payload", word.le_bytes()]))) == word
}

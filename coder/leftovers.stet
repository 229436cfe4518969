// Looks among the bytes that opening passed over for signs of something that resuming would lose.

import crc
import ./search
import ./steps { Step }

// Whether two whole exposures lie end to end from this offset on, with numbers of at least `count`.
// `latest` is the fingerprint of the last model before that offset.
pub fn has_uncounted_pair(bytes: [u8], from: Size, count: Size, latest: u32) -> Bool {
  claim never panics
  claim terminates
  claim if from >= bytes.size { not result }

  // Real packets don't overlap, so they need half of this at most. Bytes that only look like
  // headers could otherwise have all that follows them read again and again.
  var allowance = 4 * (bytes.size - from), fingerprint = latest, at = from
  while search.next_step(bytes, at, _ => true) is some(first) {
    at = first.start + 1
    if search.has_model(first) {
      fingerprint = checksum_of(first.payload(bytes)) else fingerprint
    }

    if not is_uncounted(first, count) { continue }
    second = steps.step_at(bytes, first.end) else continue
    if not is_uncounted(second, count) { continue }

    // Steps that were written in a row vouch for each other, even if their model is gone.
    if second.shift == first.shift and second.number == first.count_after() { return true }

    if second.end - first.start > allowance { continue }
    allowance -= second.end - first.start
    if [first, second].all(step => is_packet_of(fingerprint, step.payload(bytes))) { return true }
  }

  false
}

fn is_uncounted(step: Step, count: Size) -> Bool { step.kind == :exposure and step.number >= count }
fn checksum_of(payload: [u8]) -> u32? { payload.le32(payload.size - 4) }

fn is_packet_of(fingerprint: u32, payload: [u8]) -> Bool {
  body = payload.slice(0, payload.size - 4) else return false
  checksum_of(payload) == crc.crc32c(fingerprint, body)
}

// The recording that most tests cut, damage or rearrange, and where its steps and their fields are.
//
// It starts with model A, has exposures 0 to 2, switches to model B, has 3 and 4, and is finished.

import electrons { Recorder }
import ./common { check_offset, exposure_header_size, number_offset }
import ./runs { exposure, model_a, model_b }

// The offsets at which a step and its fields start, and at which it ends. `checksum` is the last
// four bytes of its packet or its model.
pub data Offsets { start: Int, number: Int, check: Int, payload: Int, checksum: Int, end: Int }

pub const start = place(0, 1152, has_digest: true)
pub const e0 = place(start.end, 1171)
pub const e1 = place(e0.end, 1192)
pub const e2 = place(e1.end, 1213)
pub const switch = place(e2.end, 2359, has_digest: true)
pub const e3 = place(switch.end, 2387)
pub const e4 = place(e3.end, 2415)
pub const finish = place(e4.end, 2431, has_digest: true)

// Offsets that are well inside the saved models.
pub const in_model_a = 500
pub const in_model_b = 2000

fn place(from: Int, end: Int, has_digest: Bool = false) -> Offsets {
  Offsets {
    start: from,
    number: from + number_offset,
    check: from + check_offset,
    payload: from + if has_digest { 16 } else { exposure_header_size },
    checksum: end - 4,
    end,
  }
}

// Each step's bytes.
pub fn steps() -> List<List<u8>> {
  var (recorder, first) = Recorder.start(model_a())
  var written: List<List<u8>> = [first]
  for number in 0..5 {
    if number == 3 { written.push(recorder.switch(model_b())) }
    written.push(recorder.add(exposure(number)))
  }

  written.push(recorder.finish())
  written
}

pub fn whole() -> List<u8> { steps().flatten() }
pub fn up_to(size: Int) -> List<u8> { copy whole()[..size] }

// The bytes of one of its steps.
pub fn step(at: Offsets) -> List<u8> { copy whole()[at.start..at.end] }

// The whole of it, with other bytes for one of its steps.
pub fn replacing(at: Offsets, bytes: [u8]) -> List<u8> {
  all = whole()
  concat([all[..at.start], bytes, all[at.end..]])
}

test "the sample's steps are at these places" {
  places = [start, e0, e1, e2, switch, e3, e4, finish]
  expect places.map(at => step(at)) == steps()
  expect whole()[start.payload..start.end] == model_a().to_bytes()
  expect whole()[e4.payload..e4.end] == model_b().encode(exposure(4))
}

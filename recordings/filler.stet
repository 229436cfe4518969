// Chooses the bytes that go between a step that was cut off and the steps of a resumed recording.
//
// A step that lacks only a byte or two could be completed by whatever comes next. It would then
// hide the next step, and take its number or finish the recording.

import ./steps { Offset, Step }

// A step that lacks more than this has all 32 bits of its check still to meet.
pub const size = 4

// No byte is within a bit of both, so a step that was cut off can rule out only one of them.
const choices: [[u8; size]; 2] = [[0; size], [255; size]]

pub fn is_at_end_of(bytes: [u8]) -> Bool { choices.any(filler => bytes.ends_with(filler)) }

// Whether these could all be fillers' bytes, since a crash may cut a filler too.
pub fn could_fill(bytes: [u8]) -> Bool {
  bytes.all(byte => choices.any(filler => filler[0] == byte))
}

// Returns the offset of the first mark that comes right after a filler.
pub fn find_mark_after(bytes: [u8]) -> Size? {
  claim never panics
  claim terminates
  claim if result is some(at) { 0 < at < bytes.size }

  for at in steps.marks(bytes, size) {
    if is_at_end_of(bytes[..at]) { return at }
  }

  none
}

// Returns the bytes to append, given the last step that was found. It's none only for forged
// headers.
pub fn choose(bytes: [u8], last: Step) -> List<u8>? {
  require last.end <= bytes.size
  claim never panics
  claim terminates
  claim if last.end == bytes.size {
    result is some([])
  } else if result is some(filler) {
    filler.size == 4  // This is FORMAT.md's number, so that the claim checks `size`.
  }

  claim every file: List<u8> {
    if result is some(filler) and file == bytes + filler {
      completes_nothing(file, bytes.size, last)
    }
  }

  if last.end == bytes.size { return List<u8>() }
  starts = nearly_whole(bytes, last.end)

  // A step is found if it's in place, or has moved as far as the last or as the one just before it.
  var shifts = Set<Offset>.of([0, last.shift])
  if not starts.is_empty() { shifts.extend(shifts_before_cut(bytes, last.end)) }
  for filler in choices {
    if is_safe(bytes, starts, filler, shifts) { return copy filler[..] }
  }

  none
}

// Whether no header that passes its check starts between the last step and the cut, and ends beyond
// it.
pub spec fn completes_nothing(file: [u8], cut: Size, last: Step) -> Bool {
  every start in last.end..cut {
    if steps.step_at(file, start) is some(step) and step.end > cut {
      not passes(file, start, 0) and not passes(file, start, last.shift)
    }
  }
}

spec fn passes(file: [u8], start: Size, shift: Offset) -> Bool {
  steps.step_at(file, start) is some(step) and (step.kind != :exposure or step.shift == shift)
}

spec fn is_nearly_whole(bytes: [u8], start: Size) -> Bool {
  bytes.get(start) == steps.mark
    and if steps.header_at(bytes, start) is some(header) {
      0 < header.end - bytes.size <= size
    } else {
      true
    }
}

// Returns the start of each header, from this offset on, whose step may end within a filler.
fn nearly_whole(bytes: [u8], from: Size) -> List<Size> {
  claim never panics
  claim terminates
  claim every start in result { result[0] <= start < bytes.size }
  claim every start in from..bytes.size {
    if is_nearly_whole(bytes, start) { result.has(start) }
  }

  var starts = List<Size>()
  for start in steps.marks(bytes, from) {
    may_end = steps.header_at(bytes, start).map(header => 0 < header.end - bytes.size <= size)
    if may_end != false { starts.push(start) }
  }

  starts
}

// Returns how far each step from this offset on has moved, if the next in turn is cut off.
fn shifts_before_cut(bytes: [u8], from: Size) -> List<Offset> {
  claim never panics
  claim terminates

  var shifts = List<Offset>()
  for start in steps.marks(bytes, from) {
    if steps.step_at(bytes, start) is some(step)
        and steps.header_at(bytes, step.end) is some(next)
        and next.number == step.count_after()
        and next.end > bytes.size {
      shifts.push(step.shift)
    }
  }

  shifts
}

// Whether the filler completes none of these steps, even if any one of its bits is flipped later.
fn is_safe(bytes: [u8], starts: [Size], filler: [u8; size], shifts: Set<Offset>) -> Bool {
  claim every file: List<u8>, shift: Offset {
    if result and file == bytes + filler[..] and shifts.has(shift) {
      every start in starts { not passes(file, start, shift) }
    }
  }

  base = starts.first() else return true
  var tail = concat([bytes[base..], filler])
  if has_step(tail, base, starts, shifts) { return false }
  for at in tail.size - size..tail.size {
    for bit in 0..8 {
      tail[at] ^= u8(1) << bit
      if has_step(tail, base, starts, shifts) { return false }
      tail[at] ^= u8(1) << bit
    }
  }

  true
}

// Whether a header at one of these starts passes its check. `tail` is the file from `base` on.
fn has_step(tail: [u8], base: Size, starts: [Size], shifts: Set<Offset>) -> Bool {
  claim every file: List<u8>, start: Size, shift: Offset {
    if not result
        and shifts.has(shift)
        and starts.has(start)
        and base <= start
        and base <= file.size
        and file[base..] == tail {
      not passes(file, start, shift)
    }
  } by {
    steps.reads_in_tail(file, base, tail, start)
  }

  starts.any(start => {
    step = steps.step_at(tail, start - base) else return false
    step.kind != :exposure or shifts.has((step.shift + base) % steps.modulus)
  })
}

// Finds a recording's steps among bytes that may be cut or damaged.

import ./steps { Step }

// Returns the steps that are where they were written, up to the first finish. Damage can't hide
// one, or slip in a copy of a step from anywhere else.
pub fn steps_in_place(bytes: [u8]) -> List<Step> {
  var found = List<Step>(), at = 0
  while next_step(bytes, at, step => step.shift == 0) is some(step) {
    found.push(step)
    if step.kind == :finish { break }
    at = step.end
  }

  found
}

// Returns the first step that's wanted, of those that start at `from` or later.
fn next_step(bytes: [u8], from: Size, is_wanted: fn(Step) -> Bool) -> Step? {
  var at = from
  while at < bytes.size {
    at += try bytes[at..].find(steps.mark)
    if steps.step_at(bytes, at) is some(step) and is_wanted(step) { return step }
    at += 1
  }

  none
}

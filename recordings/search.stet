// Finds a recording's steps among bytes that may be cut or damaged.

import ./filler
import ./steps { Step }

// Returns the recording's steps in the order of their bytes. Only the last can be a finish.
pub fn find_steps(bytes: [u8]) -> List<Step> {
  claim never panics
  claim terminates
  claim every step in result { is_there(bytes, step) }
  claim every start in 0..bytes.size { is_covered(bytes, result, start) }
  claim are_in_order(result)

  // None that has moved comes before one that's in place.
  claim every at, step in result {
    if step.shift == 0 {
      every before in 0..at { result[before].shift == 0 }
    }
  }

  var found = steps_in_place(bytes)
  if found.is_empty() and next_step(bytes, 0, has_model) is some(first) { found.push(first) }
  if found.last() is some(last) and last.kind != :finish { found += moved_steps(bytes, last) }
  found
}

// Returns every start and switch, wherever it was written.
pub fn model_steps(bytes: [u8]) -> List<Step> {
  claim never panics
  claim terminates
  claim every step in result { is_there(bytes, step) }

  var found = List<Step>(), at = 0
  while next_step(bytes, at, has_model) is some(step) {
    found.push(step)
    at = step.end
  }

  found
}

pub spec fn is_there(bytes: [u8], step: Step) -> Bool {
  step.end <= bytes.size and steps.step_at(bytes, step.start) == step
}

spec fn are_in_order(found: [Step]) -> Bool {
  every at in 1..found.size {
    found[at - 1].end <= found[at].start and found[at - 1].kind != :finish
  }
}

// A step that's in place is found, unless it starts inside another that is, or after a finish.
pub spec fn is_covered(bytes: [u8], found: [Step], start: Size) -> Bool {
  steps.step_at(bytes, start)?.shift != 0 or any step in found {
    step.shift == 0 and step.start <= start and (start < step.end or step.kind == :finish)
  }
}

pub fn has_model(step: Step) -> Bool { step.kind is :start | :switch }

// Returns the steps that are where they were written, up to the first finish. Damage can't hide
// one, or slip in a copy of a step from anywhere else.
fn steps_in_place(bytes: [u8]) -> List<Step> {
  claim never panics
  claim terminates
  claim every step in result { is_there(bytes, step) and step.shift == 0 }
  claim every start in 0..bytes.size { is_covered(bytes, result, start) }
  claim are_in_order(result)

  var found = List<Step>(), at = 0
  while next_step(bytes, at, step => step.shift == 0) is some(step) {
    invariant at <= bytes.size and every start in 0..at { is_covered(bytes, found, start) }
    invariant are_in_order(found)
      and every earlier in found { earlier.end <= at and earlier.kind != :finish }

    found.push(step)
    if step.kind == :finish { break }
    at = step.end
  }

  found
}

// Returns the steps after this one, although some were dropped or repeated and the rest have moved.
// That happens between one step and the next. Steps that turn up in the midst of damage, and
// haven't moved as far as those before it, are debris.
//
// A cut exposure is left out, but the search still follows it. Earlier versions resumed after one
// by writing steps that had moved just as far, and those would otherwise be lost.
fn moved_steps(bytes: [u8], last: Step) -> List<Step> {
  claim never panics
  claim terminates
  claim every step in result { is_there(bytes, step) }
  claim are_in_order(result) and every step in result { step.start >= last.end }

  var found = List<Step>(), previous = last, shift = last.shift, at = last.end
  while next_step(bytes, at, step => step.shift == shift or step.start == previous.end)
      is some(step) {
    invariant at >= last.end and are_in_order(found)
    invariant every earlier in found {
      is_there(bytes, earlier)
        and last.end <= earlier.start
        and earlier.end <= at
        and earlier.kind != :finish
    }

    if starts_another_run(previous, step) { break }
    if step.shift == shift or has_moved(bytes, previous, step) {
      if not is_cut_exposure(bytes, step) { found.push(step) }
      if step.kind == :finish { break }
      (shift, at) = (step.shift, step.end)
    } else {
      at = step.start + 1
    }

    previous = step
  }

  found
}

// A start that follows a start was just written twice.
fn starts_another_run(previous: Step, step: Step) -> Bool {
  step.kind == :start and previous.kind != :start
}

// Whether an exposure was cut off, and a filler made up its size. Copies of one that were cut alike
// seem to have moved equally far, so they would pass for whole.
fn is_cut_exposure(bytes: [u8], step: Step) -> Bool {
  require step.end <= bytes.size

  step.kind == :exposure and filler.is_at_end_of(step.payload(bytes))
}

// Whether a step that's out of place is whole. An exposure's header can't show that alone, so the
// next step has to have moved as far, and the numbers have to show that a step is missing or extra.
fn has_moved(bytes: [u8], previous: Step, step: Step) -> Bool {
  if step.kind != :exposure { return true }
  step.number != previous.count_after() and steps.step_at(bytes, step.end)?.shift == step.shift
}

// Returns the first step that's wanted, of those that start at `from` or later.
pub fn next_step(bytes: [u8], from: Size, is_wanted: pure fn(Step) -> Bool) -> Step? {
  claim terminates
  claim if result is some(step) {
    from <= step.start and is_there(bytes, step) and is_wanted(step)
  }

  claim every start in from..(result?.start else bytes.size) {
    if steps.step_at(bytes, start) is some(step) { not is_wanted(step) }
  }

  for start in steps.marks(bytes, from) {
    invariant from <= _rest.at and every passed in from.._rest.at {
      if steps.step_at(bytes, passed) is some(step) { not is_wanted(step) }
    }

    if steps.step_at(bytes, start) is some(step) and is_wanted(step) { return step }
  }

  none
}

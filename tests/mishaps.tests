// Recordings that were damaged, or whose steps slipped, before they were resumed.

import electrons { Recorder, Recording }
import ../coder/steps { modulus, step_at, write }
import ./helpers/common { flip, flipped, trained }
import ./helpers/runs {
  blank, check_offset, exposure, mark, model_a, model_b, outline, resume, steps_of, with_hit,
}
import ./helpers/sample

// The steps that add `exposure` of each next number, up to this count, and then finish.
fn rest_of_run(edit recorder: Recorder, count: Int) -> List<u8> {
  var bytes = List<u8>()
  for number in recorder.exposure_count()..count { bytes += recorder.add(exposure(number)) }
  bytes + recorder.finish()
}

// Opens a finished run of this many exposures, and returns the numbers that are damaged.
fn damaged_numbers(bytes: [u8], count: Int) -> List<Int> {
  recording = Recording.open(bytes)
  expect recording.is_finished() and recording.exposure_count() == count

  var damaged = List<Int>()
  for number in 0..count {
    counts = recording.read(number) catch _ {
      damaged.push(number)
      continue
    }

    expect counts == exposure(number)
  }

  damaged
}

// The sample as far as a switch whose check has a bit flipped, and then an exposure without its
// last byte, which is 0.
fn cut_after_bad_switch(is_to_b: Bool, bit: Int) -> List<u8> {
  var file = sample.up_to(sample.e2.end)
  var recorder = resume(edit file)
  file += recorder.switch(if is_to_b { model_b() } else { model_a() })
  file += recorder.add(with_hit(if is_to_b { 133 } else { 384 }, 1))
  expect file.pop() == 0
  flipped(file, sample.switch.check, bit)
}

test "a run goes on after a switch with a damaged header and a cut exposure" {
  set_time_limit(120s)
  is_to_b = each(true, false)
  for bit in 0..32 {
    var file = cut_after_bad_switch(is_to_b, bit)
    var recorder = resume(edit file)
    expect recorder.exposure_count() == 3

    count = if bit == 0 { 1003 } else { 6 }
    file += recorder.add_packet((if is_to_b { model_b() } else { model_a() }).encode(exposure(3)))
    expect damaged_numbers(file + rest_of_run(edit recorder, count), count) == []
  }
}

test "swapped steps and a cut exposure aren't resumed, since new steps would hide them" {
  steps = steps_of(model_a(), List.filled_by(4, exposure) + [with_hit(384, 1)])
  var file = [0, 1, 3, 4, 2, 5].flat_map(at => steps[at])
  _ = file.pop()
  expect outline(file) == "0x23"
  expect Recorder.resume(file) fails :out_of_step
}

test "what's added after a switch with a damaged header doesn't depend on earlier exposures" {
  set_time_limit(120s)
  var file = sample.up_to(sample.switch.end)
  flip(edit file, sample.switch.check)
  var recorder = resume(edit file)
  expect recorder.exposure_count() == 3

  file += recorder.switch(model_a())
  file += rest_of_run(edit recorder, 1003)
  flip(edit file, sample.e2.start)
  expect damaged_numbers(file, 1003) == [2]
}

test "what's added after copies of earlier steps doesn't depend on them" {
  set_time_limit(120s)
  steps = steps_of(model_a(), List.filled_by(6, exposure))

  // Copies of exposures 1 and 2 have overwritten 4 and 5.
  (kept, copies) = (steps[..5].flatten(), steps[2..4].flatten())
  var file = kept + copies
  expect file.size == steps.flatten().size
  var recorder = resume(edit file)
  expect recorder.exposure_count() == 4

  file += rest_of_run(edit recorder, 1004)
  flip(edit file, kept.size)
  expect damaged_numbers(file, 1004) == []
}

// Each names a step by how far it is from the last.
type Position = Int where 0 <= it < 6

type Mishap =
  | flip(Position, u8)
  | flip_check(Position)
  | copy_over_end(Position, Position)
  | drop(Position)
  | repeat(Position, Position)
  | swap(Position, Position)

type Mishaps = List<Mishap> where it.size <= 3

// Returns an unfinished run after these mishaps. Flips leave each byte's top bit alone.
fn run_after(mishaps: Mishaps, switch_before: Position) -> List<u8> {
  var (recorder, start) = Recorder.start(trained(64, 64, List.filled_by(3, exposure)))
  var steps: List<List<u8>> = [start]
  for number in 0..5 {
    if number == 5 - switch_before { steps.push(recorder.switch(trained(64, 64, [blank()]))) }
    steps.push(recorder.add(exposure(number)))
  }

  if switch_before == 0 { steps.push(recorder.switch(trained(64, 64, [blank()]))) }
  for mishap in mishaps {
    last = steps.size - 1
    match mishap {
      :flip(back, bit) => {
        edit step = steps[last - back % steps.size]
        flip(edit step, bit / 7 % step.size, bit % 7)
      }
      :flip_check(back) => flip(edit steps[last - back % steps.size], check_offset)
      :copy_over_end(from, back) => {
        source = steps[last - from % steps.size..].flatten()
        kept = last - back % steps.size
        for at in kept..=last {
          for offset in 0..steps[at].size {
            steps[at][offset] =
              source[(steps[kept..at].sum(step => step.size) + offset) % source.size]
          }
        }
      }
      :drop(back) => _ = steps.remove(last - back % steps.size)
      :repeat(from, back) =>
        steps.insert(steps.size - back % steps.size, steps[last - from % steps.size])
      :swap(first, second) => steps.swap(last - first % steps.size, last - second % steps.size)
    }
  }

  steps.flatten()
}

test "whatever befell a file that's resumed, it loses nothing, and new steps depend on no old one" (
  mishaps: Mishaps,
  switch_before: Position,
  lost: Position,
) {
  set_time_limit(120s)
  var file = run_after(mishaps, switch_before)
  file.truncate(file.size - lost)
  (before, old_size) = (outline(file), file.size)
  var recorder = resume(edit file) catch _ {
    expect not mishaps.is_empty()
    return
  }

  expect recorder.exposure_count() == before.size and outline(file) == before
  file += recorder.add(exposure(8))
  file += recorder.switch(trained(64, 64, [blank()]))
  file += recorder.add(exposure(9)) + recorder.finish()

  // A number that was damaged may have become readable.
  after = outline(file)
  expect after[before.size..] == "89."
  for number, seen in before.bytes { expect after[number] == seen or seen == 'x' }

  // Each old header is destroyed in turn. Exposure 8 may have its model there.
  for at in 0..old_size {
    if file[at] != mark { continue }
    has_model = file[at + 1] % 4 is 1 | 2
    seen = outline(flipped(file, at, 7))[before.size..]
    expect seen == "89." or (has_model and seen == "x9.")
  }
}

test "a crash while the first bytes give the model again is resumed too" {
  set_time_limit(120s)
  var once = cut_after_bad_switch(true, 0)
  old_size = once.size
  _ = resume(edit once)
  for size in old_size..=once.size {
    if old_size + 24 < size < once.size - 8 { continue }
    var file = copy once[..size]
    var recorder = resume(edit file)
    file += recorder.add_packet(model_b().encode(exposure(3)))
    expect outline(file) == "0123"
  }
}

// An earlier version wrote new steps as if they had moved as far as the last one that it found.
test "exposures that were written out of place still read, and aren't hidden by resuming" {
  var file = sample.up_to(sample.switch.end)
  flip(edit file, sample.switch.check)
  shift = (try step_at(file, sample.switch.start)).shift
  for number in 3..6 {
    offset = (file.size - shift).floor_mod(modulus)
    file += write(:exposure, u32(number), model_b().encode(exposure(number)), offset)
  }

  expect outline(file) == "012345"
  expect Recorder.resume(file) fails :out_of_step
}

test "a cut exposure isn't completed when it and the one before it have moved" {
  steps = steps_of(model_a(), List.filled_by(3, exposure) + [with_hit(384, 1)])
  var file = [0, 1, 3, 4].flat_map(at => steps[at])
  expect file.pop() == 0 and outline(file) == "0"
  expect resume(edit file).exposure_count() == 1 and outline(file) == "0"
}

test "whichever steps come before a cut one, no filler brings it back, even with a bit flipped" {
  set_time_limit(120s)
  steps = steps_of(model_a(), List.filled_by(3, exposure) + [with_hit(384, 1)])

  // There are up to three, each of which is any of the whole exposures.
  for choice in 0..64 {
    middle =
      [choice % 4, choice / 4 % 4, choice / 16].filter(at => at > 0).flat_map(at => steps[at])
    var file = concat([steps[0], middle, steps[4]])
    expect file.pop() == 0
    (before, cut) = (outline(file), file.size)
    _ = resume(edit file) catch :out_of_step { continue }

    expect outline(file) == before
    for bit in 0..8 { expect outline(flipped(file, cut, bit)) == before }
  }
}

// Resuming recordings whose bytes were overwritten. lost_models.tests has those whose latest model
// was hit.

import electrons { Recorder, Recording }
import ../recordings/steps { modulus, step_at, write }
import ./helpers/common { flip, flipped }
import ./helpers/runs { exposure, model_a, model_b, outline, resume, steps_of, with_hit }
import ./helpers/sample

// The steps that add `exposure` of each next number, up to this count, and then finish.
fn rest_of_run(edit recorder: Recorder, count: Int) -> List<u8> {
  var bytes = List<u8>()
  for number in recorder.exposure_count()..count { bytes += recorder.add(exposure(number)) }
  bytes + recorder.finish()
}

// Opens a finished run of this many exposures, and returns the numbers that are damaged.
fn damaged_numbers(bytes: [u8], count: Int) -> List<Int> {
  recording = Recording.open(bytes)
  expect recording.is_finished() and recording.exposure_count() == count

  var damaged = List<Int>()
  for number in 0..count {
    counts = recording.read(number) catch _ {
      damaged.push(number)
      continue
    }

    expect counts == exposure(number)
  }

  damaged
}

// The sample as far as a switch whose check has a bit flipped, and then an exposure without its
// last byte, which is 0.
fn cut_after_bad_switch(is_to_b: Bool, bit: Int) -> List<u8> {
  var file = sample.up_to(sample.e2.end)
  var recorder = resume(edit file)
  file += recorder.switch(if is_to_b { model_b() } else { model_a() })
  file += recorder.add(with_hit(if is_to_b { 133 } else { 384 }, 1))
  expect file.pop() == 0
  flipped(file, sample.switch.check, bit)
}

test "a run goes on after a switch with a damaged header and a cut exposure" {
  set_time_limit(120s)
  is_to_b = each(true, false)
  for bit in 0..32 {
    var file = cut_after_bad_switch(is_to_b, bit)
    var recorder = resume(edit file)
    expect recorder.exposure_count() == 3

    count = if bit == 0 { 1003 } else { 6 }
    file += recorder.add_packet((if is_to_b { model_b() } else { model_a() }).encode(exposure(3)))
    expect damaged_numbers(file + rest_of_run(edit recorder, count), count) == []
  }
}

test "what's added after a switch with a damaged header doesn't depend on earlier exposures" {
  set_time_limit(120s)
  var file = sample.up_to(sample.switch.end)
  flip(edit file, sample.switch.check)
  var recorder = resume(edit file)
  expect recorder.exposure_count() == 3

  file += recorder.switch(model_a())
  file += rest_of_run(edit recorder, 1003)
  flip(edit file, sample.e2.start)
  expect damaged_numbers(file, 1003) == [2]
}

test "what's added after copies of earlier steps doesn't depend on them" {
  set_time_limit(120s)
  steps = steps_of(model_a(), List.filled_by(6, exposure))

  // Copies of exposures 1 and 2 have overwritten 4 and 5.
  (kept, copies) = (steps[..5].flatten(), steps[2..4].flatten())
  var file = kept + copies
  expect file.size == steps.flatten().size
  var recorder = resume(edit file)
  expect recorder.exposure_count() == 4

  file += rest_of_run(edit recorder, 1004)
  flip(edit file, kept.size)
  expect damaged_numbers(file, 1004) == []
}

test "the first bytes give a model again if its switch seems to have moved, and only once" {
  file = flipped(sample.up_to(sample.switch.end), sample.switch.check)
  (recorder, first_bytes) = Recorder.resume(file)
  expect recorder.exposure_count() == 3 and first_bytes.size == 1146
  expect first_bytes == write(:switch, 3, model_b().to_bytes(), file.size)

  (again, more_bytes) = Recorder.resume(file + first_bytes)
  expect again.exposure_count() == 3 and more_bytes.is_empty()
}

test "a crash while the first bytes give the model again is resumed too" {
  set_time_limit(120s)
  var once = cut_after_bad_switch(true, 0)
  old_size = once.size
  _ = resume(edit once)
  for size in old_size..=once.size {
    if old_size + 24 < size < once.size - 8 { continue }
    var file = copy once[..size]
    var recorder = resume(edit file)
    file += recorder.add_packet(model_b().encode(exposure(3)))
    expect outline(file) == "0123"
  }
}

// An earlier version wrote new steps as if they had moved as far as the last one that it found.
test "exposures that were written out of place still read, and aren't hidden by resuming" {
  var file = sample.up_to(sample.switch.end)
  flip(edit file, sample.switch.check)
  shift = (try step_at(file, sample.switch.start)).shift
  for number in 3..6 {
    offset = (file.size - shift).floor_mod(modulus)
    file += write(:exposure, u32(number), model_b().encode(exposure(number)), offset)
  }

  expect outline(file) == "012345"
  expect Recorder.resume(file) fails :out_of_step
}

// Zeros that part of the unfinished sample, resumes it, and adds exposure 9.
fn resumed_after_damage(start: Int, end: Int) -> Text {
  var file = sample.up_to(sample.e4.end)
  file[start..end].fill(0)
  var recorder = resume(edit file)
  outline(file + recorder.add(exposure(9)))
}

test resumed_after_damage {
  0, sample.start.end                    => "xxx349"
  sample.e1.start, sample.e1.end         => "0x2349"
  sample.switch.start, sample.switch.end => "012xx9"  // The latest model is then the start's.
  sample.e4.payload, sample.e4.checksum  => "0123x9"
  sample.e4.start, sample.e4.end         => "01239"  // This looks like a cut.
}

test "last exposures that are damaged still look like a cut" {
  var file = sample.up_to(sample.e4.end)
  flip(edit file, sample.e4.checksum)
  (also, expected) = each((false, "01239."), (true, "0129."))
  if also { flip(edit file, sample.e3.checksum) }

  var recorder = resume(edit file)
  expect outline(concat([file, recorder.add(exposure(9)), recorder.finish()])) == expected
}

test "two last exposures with a flipped bit in each header aren't taken for ones that moved" {
  var file = sample.up_to(sample.e4.end)
  flip(edit file, each(sample.e3.number, sample.e3.check), each(2, 26))
  flip(edit file, each(sample.e4.number, sample.e4.check), each(3, 27))
  expect resume(edit file).exposure_count() == 3
}

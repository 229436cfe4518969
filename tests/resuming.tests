// What resuming gives and refuses, and what it promises of any file that it accepts.

import electrons { NotARecording, Recorder, TooDamaged, WrongDetector, WrongSize }
import ./helpers/common { check_offset, flip, flipped, mark, trained }
import ./helpers/mishaps { Position, Slip }
import ./helpers/runs { blank, exposure, model_a, model_b, outline, resume }
import ./helpers/sample

test "a recording that's resumed between steps has the bytes of one that never stopped" {
  var file = sample.up_to(sample.e1.end)
  var recorder = resume(edit file)
  expect recorder.exposure_count() == 2

  file += recorder.add(exposure(2))
  file += recorder.switch(model_b())
  for number in [3, 4] { file += recorder.add(exposure(number)) }
  file += recorder.finish()
  expect file.size <= 3631 and outline(file) == "01234."
  expect file == sample.whole()
}

test "a resumed recorder has the latest model, and refuses what any other would" {
  var file = sample.up_to(sample.switch.end)
  var recorder = resume(edit file)
  expect recorder.exposure_count() == 3
  expect recorder.add_packet(model_a().encode(exposure(3))) fails :wrong_checksum
  expect recorder.add(blank()[1..]) fails WrongSize { expected: 4096, actual: 4095 }
  expect recorder.switch(trained(32, 128, [blank()])) fails WrongDetector { .. }

  file += recorder.add_packet(model_b().encode(exposure(3)))
  expect outline(file) == "0123"
}

test "a resumed recording can be finished at once" {
  (size, expected) = each((sample.start.end, "."), (sample.e4.end, "01234."))
  var file = sample.up_to(size)
  var recorder = resume(edit file)
  file += recorder.finish()
  expect outline(file) == expected
  expect recorder.add(exposure(0)) fails :finished
}

test "resuming is refused for a finished recording, and for bytes that aren't one" {
  whole = sample.whole()
  expect Recorder.resume(whole) fails :finished
  expect Recorder.resume(whole + List.filled(100, u8(0))) fails :finished
  expect Recorder.resume([]) fails NotARecording {}
  expect Recorder.resume(model_a().to_bytes()) fails NotARecording {}
  expect Recorder.resume(whole[..sample.start.end - 1]) fails NotARecording {}
}

test "a recording can be resumed again and again" {
  var file = sample.up_to(sample.e0.end)
  var first = resume(edit file)
  expect first.exposure_count() == 1
  file += first.add(exposure(1))
  expect resume(edit file).exposure_count() == 2

  var third = resume(edit file)
  expect third.exposure_count() == 2
  file += third.add(exposure(2))
  expect outline(file) == "012"
}

// README.md gives this limit.
test "an old run that wasn't emptied from the file passes for the rest of the new one" {
  var (old_recorder, file) = Recorder.start(model_a())
  for _ in 0..100 { file += old_recorder.add(exposure(1)) }
  var (new_recorder, written) = Recorder.start(model_a())
  for _ in 0..40 { written += new_recorder.add(exposure(2)) }
  file[..written.size].copy_from(written)
  expect resume(edit file).exposure_count() == 100

  file += old_recorder.finish()
  expect outline(file) == "{"2".repeat(40)}{"1".repeat(60)}."
  expect Recorder.resume(file) fails :finished
}

test "the failures of resuming say what went wrong" {
  expect "{TooDamaged.model_lost}" == "the recording's latest model is damaged"
  expect "{TooDamaged.out_of_step}"
    == "the recording has steps out of place, which going on could lose"
}

type Damage = flip(Position, u8) | flip_check(Position) | copy_over_end(Position, Position)
type Mishap = damage(Damage) | slip(Slip)
type Mishaps = List<Mishap> where it.size <= 3
type Few = Int where 0 <= it < 6

// The steps are given from the last to the first. Flips leave each byte's top bit alone.
fn Damage.apply(self, edit steps: [List<u8>]) {
  match self {
    :flip(at, bit) => {
      edit step = steps[at % steps.size]
      flip(edit step, bit / 7 % step.size, bit % 7)
    }
    :flip_check(at) => flip(edit steps[at % steps.size], check_offset)
    :copy_over_end(from, to) => {
      source = steps[..from % steps.size + 1].reversed().flatten()
      var copied = 0
      for at in reverse 0..to % steps.size + 1 {
        for edit byte in steps[at] {
          byte = source[copied % source.size]
          copied += 1
        }
      }
    }
  }
}

// Returns an unfinished run of five exposures after these mishaps. It switches models before the
// last few.
fn run_after(mishaps: Mishaps, after_switch: Few) -> List<u8> {
  var (recorder, start) = Recorder.start(trained(64, 64, List.filled_by(3, exposure)))
  var steps: List<List<u8>> = [start]
  for number in 0..5 - after_switch { steps.push(recorder.add(exposure(number))) }
  steps.push(recorder.switch(trained(64, 64, [blank()])))
  for number in 5 - after_switch..5 { steps.push(recorder.add(exposure(number))) }

  // Generated positions tend to be small, and the last steps matter most to resuming.
  steps.reverse()
  for mishap in mishaps {
    match mishap {
      :damage(damage) => damage.apply(edit steps)
      :slip(slip) => slip.apply(edit steps)
    }
  }

  steps.reversed().flatten()
}

test "whatever befell a file that's resumed, it loses nothing, and new steps depend on no old one" (
  mishaps: Mishaps,
  after_switch: Few,
  lost: Few,
) {
  set_time_limit(120s)
  var file = run_after(mishaps, after_switch)
  file.truncate(file.size - lost)
  (before, old_size) = (outline(file), file.size)
  var recorder = resume(edit file) catch _ {
    expect not mishaps.is_empty()
    return
  }

  expect recorder.exposure_count() == before.size and outline(file) == before
  file += recorder.add(exposure(8))
  file += recorder.switch(trained(64, 64, [blank()]))
  file += recorder.add(exposure(9)) + recorder.finish()

  // A number that was damaged may have become readable.
  after = outline(file)
  expect after[before.size..] == "89."
  for number, seen in before.bytes { expect after[number] == seen or seen == 'x' }

  // Each old header is destroyed in turn. Exposure 8 may have its model there.
  for at in 0..old_size {
    if file[at] != mark { continue }
    has_model = file[at + 1] % 4 is 1 | 2
    seen = outline(flipped(file, at, 7))[before.size..]
    expect seen == "89." or (has_model and seen == "x9.")
  }
}

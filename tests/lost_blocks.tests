// Resuming recordings that lost or gained bytes, so that whole exposures lie beyond what opening
// finds.

import electrons { Recorder, Recording }
import ../recordings/search
import ./helpers/common { trained }
import ./helpers/runs { blank, exposure, model_a, outline }
import ./helpers/sample

test "a run isn't resumed if a copy skipped a block, or a step was begun twice" {
  set_time_limit(120s)
  var (recorder, whole) = Recorder.start(model_a())
  var starts = List<Int>()
  for number in 0..1000 {
    starts.push(whole.size)
    whole += recorder.add(exposure(number))
  }

  whole += recorder.finish()
  expect whole.size == 23_159

  block = 4096
  (end, restart, count) = each((block, 2 * block, 134), (starts[10] + 5, starts[10], 10))
  file = concat([whole[..end], whole[restart..]])
  recording = Recording.open(file)
  expect not recording.is_finished() and recording.exposure_count() == count
  for number in 0..count { expect recording.read(number) == exposure(number) }
  expect Recorder.resume(file) fails :out_of_step
}

test "a run whose first bytes were left out isn't resumed again once two exposures follow" {
  var file = sample.up_to(sample.e2.check)
  var (recorder, first_bytes) = Recorder.resume(file)
  expect recorder.exposure_count() == 2 and first_bytes == [0, 0, 0, 0]

  file += recorder.add(exposure(2))
  expect outline(file) == "01" and Recorder.resume(file).0.exposure_count() == 2

  file += recorder.add(exposure(3)) + recorder.add(exposure(4))
  expect outline(file) == "01"
  expect Recorder.resume(file) fails :out_of_step
}

// Whether two of these steps, of exposures from 0 on, are end to end beyond what opening finds,
// with numbers that it doesn't count.
fn has_uncounted_pair(file: [u8], exposures: [List<u8>]) -> Bool {
  rest = file[found_end(file)..]
  uncounted = exposures[Recording.open(file).exposure_count()..]
  uncounted.any(first => uncounted.any(second => rest.contains(first + second)))
}

fn found_end(file: [u8]) -> Size { search.find_steps(file).last()?.end else panic("it opens") }

type Number = Int where 0 <= it < 5
type Numbers = List<Number> where it.size <= 4

test "in any order, two whole exposures end to end never have their numbers given out again" (
  kept: Number,
  torn: u8,
  has_switch: Bool,
  order: Numbers,
) {
  set_time_limit(120s)
  var (recorder, file) = Recorder.start(trained(64, 64, [blank()]))
  var exposures = List.filled_by(kept, number => recorder.add(exposure(number)))
  file += exposures.flatten()

  // Part of a step may keep opening from following the others.
  exposures.push(recorder.add(exposure(kept)))
  file += exposures[kept][..torn % exposures[kept].size]
  if has_switch { file += recorder.switch(trained(64, 64, [exposure(0)])) }
  for number in kept + 1..kept + 6 { exposures.push(recorder.add(exposure(number))) }
  file += order.flat_map(number => exposures[kept + 1 + number])

  if has_uncounted_pair(file, exposures) { expect Recorder.resume(file) fails :out_of_step }
}

test "a pair is seen even if its switch was passed over, before a step that's in place by chance" {
  var (recorder, file) = Recorder.start(trained(64, 64, [blank()]))
  file += recorder.add(exposure(0))[..2]
  file += recorder.switch(trained(64, 64, [exposure(0)]))
  later = List.filled_by(3, number => recorder.add(exposure(number + 1)))
  file += [0, 0, 2, 1].flat_map(at => later[at])
  expect outline(file) == "xx"
  expect Recorder.resume(file) fails :out_of_step
}

test "a run that lost bytes, and its switch with them, is refused just if such a pair is left" {
  set_time_limit(120s)
  var (recorder, start) = Recorder.start(model_a())
  var exposures = List.filled_by(3, number => recorder.add(exposure(number)))
  before_switch = start + exposures.flatten()
  switch = recorder.switch(trained(64, 64, [blank()]))
  exposures += List.filled_by(3, number => recorder.add(exposure(3 + number)))
  whole = concat([before_switch, switch, exposures[3..].flatten()])

  // The bytes end inside an exposure's header, and go on from up to 90 before the end.
  for end in [sample.e0.start + 1, sample.e0.check, sample.e1.number + 1, sample.e2.number + 1] {
    for restart in whole.size - 90..=whole.size {
      file = concat([whole[..end], whole[restart..]])
      is_refused = {
        _ = Recorder.resume(file)
        false
      } catch :out_of_step {
        true
      }

      expect is_refused == has_uncounted_pair(file, exposures)
    }
  }
}

// Recordings that lost or gained bytes, so that whole exposures lie beyond what opening finds.

import electrons { Recorder, Recording }
import ./runs { exposure, model_a }

test "a run isn't resumed if a copy skipped a block, or a step was begun twice" {
  set_time_limit(120s)
  var (recorder, whole) = Recorder.start(model_a())
  for number in 0..1000 { whole += recorder.add(exposure(number)) }
  whole += recorder.finish()
  expect whole.size == 23_159

  (end, restart, count) = each((4096, 8192, 134), (1363 + 5, 1363, 10))
  file = concat([whole[..end], whole[restart..]])
  recording = Recording.open(file)
  expect not recording.is_finished() and recording.exposure_count() == count
  for number in 0..count { expect recording.read(number) == exposure(number) }
  expect Recorder.resume(file) fails :out_of_step
}

import electrons { NotARecording, Recorder, TooDamaged, WrongDetector, WrongSize }
import ./helpers/common { flip, trained }
import ./helpers/runs { blank, exposure, model_a, model_b, outline, resume }
import ./helpers/sample

test "a recording that's resumed between steps has the bytes of one that never stopped" {
  var file = sample.up_to(sample.e1.end)
  var recorder = resume(edit file)
  expect recorder.exposure_count() == 2

  file += recorder.add(exposure(2))
  file += recorder.switch(model_b())
  for number in [3, 4] { file += recorder.add(exposure(number)) }
  file += recorder.finish()
  expect file.size <= 3631 and outline(file) == "01234."
  expect file == sample.whole()
}

test "a resumed recorder has the latest model, and refuses what any other would" {
  var file = sample.up_to(sample.switch.end)
  var recorder = resume(edit file)
  expect recorder.exposure_count() == 3
  expect recorder.add_packet(model_a().encode(exposure(3))) fails :wrong_checksum
  expect recorder.add(blank()[1..]) fails WrongSize { expected: 4096, actual: 4095 }
  expect recorder.switch(trained(32, 128, [blank()])) fails WrongDetector { .. }

  file += recorder.add_packet(model_b().encode(exposure(3)))
  expect outline(file) == "0123"
}

test "a resumed recording can be finished at once" {
  (size, expected) = each((sample.start.end, "."), (sample.e4.end, "01234."))
  var file = sample.up_to(size)
  var recorder = resume(edit file)
  file += recorder.finish()
  expect outline(file) == expected
  expect recorder.add(exposure(0)) fails :finished
}

test "resuming is refused for a finished recording, and for bytes that aren't one" {
  whole = sample.whole()
  expect Recorder.resume(whole) fails :finished
  expect Recorder.resume(whole + List.filled(100, u8(0))) fails :finished
  expect Recorder.resume([]) fails NotARecording {}
  expect Recorder.resume(model_a().to_bytes()) fails NotARecording {}
  expect Recorder.resume(whole[..sample.start.end - 1]) fails NotARecording {}
}

test "a recording can be resumed again and again" {
  var file = sample.up_to(sample.e0.end)
  var first = resume(edit file)
  expect first.exposure_count() == 1
  file += first.add(exposure(1))
  expect resume(edit file).exposure_count() == 2

  var third = resume(edit file)
  expect third.exposure_count() == 2
  file += third.add(exposure(2))
  expect outline(file) == "012"
}

test "a recording that's cut anywhere goes on from its last whole step" {
  set_time_limit(120s)
  steps = sample.steps()
  whole = steps.flatten()
  packets = [model_a().encode(exposure(9)), model_b().encode(exposure(9))]
  var size = steps[0].size
  for at, kept in ["", "0", "01", "012", "012", "0123", "01234"] {
    for _ in steps[at + 1] {
      var file = copy whole[..size]
      var recorder = resume(edit file)
      expect recorder.exposure_count() == kept.size and outline(file) == kept

      file += recorder.add_packet(packets[Int(at >= 4)])
      file += recorder.finish()
      expect outline(file) == "{kept}9."
      size += 1
    }
  }
}

test "resuming is refused if the latest model is damaged, and not for an earlier one" {
  var file = sample.up_to(sample.e4.end)
  flip(edit file, sample.in_model_b)
  expect outline(file) == "012xx"
  expect Recorder.resume(file) fails :model_lost

  flip(edit file, sample.in_model_b)
  flip(edit file, sample.in_model_a)
  var recorder = resume(edit file)
  file += recorder.add(exposure(5))
  expect outline(file) == "xxx345"
}

// README.md gives this limit.
test "an old run that wasn't emptied from the file passes for the rest of the new one" {
  var (old_recorder, file) = Recorder.start(model_a())
  for _ in 0..100 { file += old_recorder.add(exposure(1)) }
  var (new_recorder, written) = Recorder.start(model_a())
  for _ in 0..40 { written += new_recorder.add(exposure(2)) }
  file[..written.size].copy_from(written)
  expect resume(edit file).exposure_count() == 100

  file += old_recorder.finish()
  expect outline(file) == "{"2".repeat(40)}{"1".repeat(60)}."
  expect Recorder.resume(file) fails :finished
}

test "the failures of resuming say what went wrong" {
  expect "{TooDamaged.model_lost}" == "the recording's latest model is damaged"
  expect "{TooDamaged.out_of_step}"
    == "the recording has steps out of place, which going on could lose"
}

// Resuming recordings that were merely cut off, once or again and again.

import electrons { Recorder, Recording }
import ../recordings/steps { Kind }
import ./helpers/common { trained }
import ./helpers/runs { blank, exposure, model_a, model_b, outline, resume }
import ./helpers/sample

test "a second cut, in the filler or in the step after it, is resumed too" {
  set_time_limit(120s)
  (end, kept) =
    each((sample.e2.end, "01"), (sample.switch.end, "012"), (sample.finish.end, "01234"))
  whole = sample.whole()
  for size in end - 15..end {
    var once = copy whole[..size]
    var first = resume(edit once)
    once += first.add(exposure(8))
    for second_size in size..once.size {
      var file = copy once[..second_size]
      var second = resume(edit file)
      file += second.add(exposure(9))
      expect outline(file) == "{kept}9"
    }
  }
}

// A crash loses that many of the last bytes, which may be a finish's.
type Action = add | switch | crash(u8) | crash_in_finish(u8)
type Actions = List<Action> where it.size <= 24

test "however often a run crashes, it has just the exposures that were written whole" (
  actions: Actions,
) {
  set_time_limit(120s)
  models = [trained(64, 64, [exposure(0), exposure(1), exposure(2)]), trained(64, 64, [blank()])]
  var (recorder, file) = Recorder.start(models[0])
  start_size = file.size

  // Where each exposure's step ends, with its counts, and where each switch ends.
  var added = List<(Int, List<u16>)>(), switches = List<Int>()
  for at, action in actions {
    match action {
      :add => {
        file += recorder.add_packet(models[switches.size % 2].encode(exposure(at)))
        added.push((file.size, exposure(at)))
      }
      :switch => {
        file += recorder.switch(models[(switches.size + 1) % 2])
        switches.push(file.size)
      }
      :crash(lost) | :crash_in_finish(lost) => {
        if action is :crash_in_finish(_) { file += recorder.finish()[..15] }
        file.truncate(max(start_size, file.size - lost))
        added.retain(((end, _)) => end <= file.size)
        switches.retain(end => end <= file.size)
        recorder = resume(edit file)
        expect recorder.exposure_count() == added.size
      }
    }
  }

  file += recorder.finish()
  recording = Recording.open(file)
  expect recording.is_finished() and recording.exposure_count() == added.size
  for number, (_, counts) in added { expect recording.read(number) == counts }
}

test "an exposure that's cut off at the same byte again and again doesn't take a number" {
  var file = sample.up_to(sample.e0.end)
  for _ in 0..4 {
    var recorder = resume(edit file)
    expect recorder.exposure_count() == 1 and outline(file) == "0"
    file += recorder.add(exposure(1))[..17]
  }
}

// Equal steps that are cut alike agree on their checks, where different ones would only by chance.
test "however the same step is cut each time it's tried, the recording is as it was" {
  set_time_limit(120s)
  (size, kept) = each((sample.start.end, ""), (sample.e0.end, "0"))
  (model, kind) = (model_a(), each(Kind.exposure, :switch, :finish))
  var files: List<List<u8>> = [sample.up_to(size)]
  for _ in 0..5 {
    var longer = List<List<u8>>()
    for edit file in files {
      var recorder = resume(edit file)
      expect recorder.exposure_count() == kept.size and outline(file) == kept

      step = match kind {
        :exposure => recorder.add(exposure(1))
        :switch => recorder.switch(model)
        else => recorder.finish()
      }

      for lost in [1, 4, 8, 12] { longer.push(file + step[..step.size - lost]) }
    }

    files = longer
  }
}

test "a recording that's cut anywhere goes on from its last whole step" {
  set_time_limit(120s)
  steps = sample.steps()
  whole = steps.flatten()
  packets = [model_a().encode(exposure(9)), model_b().encode(exposure(9))]
  var size = steps[0].size
  for at, kept in ["", "0", "01", "012", "012", "0123", "01234"] {
    for _ in steps[at + 1] {
      var file = copy whole[..size]
      var recorder = resume(edit file)
      expect recorder.exposure_count() == kept.size and outline(file) == kept

      file += recorder.add_packet(packets[Int(at >= 4)])
      file += recorder.finish()
      expect outline(file) == "{kept}9."
      size += 1
    }
  }
}

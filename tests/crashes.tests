// Recordings that were cut inside a step and resumed, and then cut again or damaged.

import electrons { Recorder, Recording }
import ../coder/steps { Kind }
import ./helpers/common { flipped, trained }
import ./helpers/runs { blank, exposure, model_a, outline, resume, with_hit }
import ./helpers/sample

test "an exposure that lacks its last byte never comes back, whatever that byte is" {
  set_time_limit(120s)
  (started, start) = Recorder.start(model_a())
  var last_bytes = Set<u8>()
  for pixel in 0..4096 {
    var first = copy started
    var file = start + first.add(with_hit(pixel, 1))
    last_byte = try file.pop()
    if last_bytes.has(last_byte) { continue }
    last_bytes.add(last_byte)

    var second = resume(edit file)
    expect outline(file) == ""
    file += second.add(exposure(9))
    expect outline(file) == "9"
  }

  expect last_bytes.size == 256
}

test "a second cut, in the filler or in the step after it, is resumed too" {
  set_time_limit(120s)
  (end, kept) =
    each((sample.e2.end, "01"), (sample.switch.end, "012"), (sample.finish.end, "01234"))
  whole = sample.whole()
  for size in end - 15..end {
    var once = copy whole[..size]
    var first = resume(edit once)
    once += first.add(exposure(8))
    for second_size in size..once.size {
      var file = copy once[..second_size]
      var second = resume(edit file)
      file += second.add(exposure(9))
      expect outline(file) == "{kept}9"
    }
  }
}

test "a flipped bit in a cut step's end or its filler costs nothing, and in the next step only that" {
  set_time_limit(120s)
  (end, kept) =
    each((sample.e2.end, "01"), (sample.switch.end, "012"), (sample.finish.end, "01234"))
  var file = sample.up_to(end - each(1, 2, 5))
  var recorder = resume(edit file)
  new_start = file.size
  file += recorder.add(exposure(8))
  new_end = file.size
  file += recorder.add(exposure(9))

  for bit in 8 * (end - 16)..8 * new_end {
    expected = if bit / 8 < new_start { "{kept}89" } else { "{kept}x9" }
    expect outline(flipped(file, bit: bit)) == expected
  }
}

// Zeros that part of the unfinished sample, resumes it, and adds exposure 9.
fn resumed_after_damage(start: Int, end: Int) -> Text {
  var file = sample.up_to(sample.e4.end)
  file[start..end].fill(0)
  var recorder = resume(edit file)
  outline(file + recorder.add(exposure(9)))
}

test resumed_after_damage {
  0, sample.start.end                    => "xxx349"
  sample.e1.start, sample.e1.end         => "0x2349"
  sample.switch.start, sample.switch.end => "012xx9"  // The latest model is then the start's.
  sample.e4.payload, sample.e4.checksum  => "0123x9"
  sample.e4.start, sample.e4.end         => "01239"  // This looks like a cut.
}

// A crash loses that many of the last bytes, which may be a finish's.
type Action = add | switch | crash(u8) | crash_in_finish(u8)
type Actions = List<Action> where it.size <= 24

test "however often a run crashes, it has just the exposures that were written whole" (
  actions: Actions,
) {
  set_time_limit(120s)
  models = [trained(64, 64, [exposure(0), exposure(1), exposure(2)]), trained(64, 64, [blank()])]
  var (recorder, file) = Recorder.start(models[0])
  start_size = file.size

  // Where each exposure's step ends, with its counts, and where each switch ends.
  var added = List<(Int, List<u16>)>(), switches = List<Int>()
  for at, action in actions {
    match action {
      :add => {
        file += recorder.add_packet(models[switches.size % 2].encode(exposure(at)))
        added.push((file.size, exposure(at)))
      }
      :switch => {
        file += recorder.switch(models[(switches.size + 1) % 2])
        switches.push(file.size)
      }
      :crash(lost) | :crash_in_finish(lost) => {
        if action is :crash_in_finish(_) { file += recorder.finish()[..15] }
        file.truncate(max(start_size, file.size - lost))
        added.retain(((end, _)) => end <= file.size)
        switches.retain(end => end <= file.size)
        recorder = resume(edit file)
        expect recorder.exposure_count() == added.size
      }
    }
  }

  file += recorder.finish()
  recording = Recording.open(file)
  expect recording.is_finished() and recording.exposure_count() == added.size
  for number, (_, counts) in added { expect recording.read(number) == counts }
}

test "an exposure that's cut off at the same byte again and again doesn't take a number" {
  var file = sample.up_to(sample.e0.end)
  for _ in 0..4 {
    var recorder = resume(edit file)
    expect recorder.exposure_count() == 1 and outline(file) == "0"
    file += recorder.add(exposure(1))[..17]
  }
}

// Equal steps that are cut alike agree on their checks, where different ones would only by chance.
test "however the same step is cut each time it's tried, the recording is as it was" {
  set_time_limit(120s)
  (size, kept) = each((sample.start.end, ""), (sample.e0.end, "0"))
  (model, kind) = (model_a(), each(Kind.exposure, :switch, :finish))
  var files: List<List<u8>> = [sample.up_to(size)]
  for _ in 0..5 {
    var longer = List<List<u8>>()
    for edit file in files {
      var recorder = resume(edit file)
      expect recorder.exposure_count() == kept.size and outline(file) == kept

      step = match kind {
        :exposure => recorder.add(exposure(1))
        :switch => recorder.switch(model)
        else => recorder.finish()
      }

      for lost in [1, 4, 8, 12] { longer.push(file + step[..step.size - lost]) }
    }

    files = longer
  }
}

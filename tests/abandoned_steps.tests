// A step that was cut off stays in a resumed file. These test when it can come back.

import electrons { Recorder }
import ./helpers/common { flipped }
import ./helpers/runs { exposure, model_a, outline, resume, with_hit }
import ./helpers/sample

test "an exposure that lacks its last byte never comes back, whatever that byte is" {
  set_time_limit(120s)
  (started, start) = Recorder.start(model_a())
  var last_bytes = Set<u8>()
  for pixel in 0..4096 {
    var first = copy started
    var file = start + first.add(with_hit(pixel, 1))
    last_byte = try file.pop()
    if last_bytes.has(last_byte) { continue }
    last_bytes.add(last_byte)

    var second = resume(edit file)
    expect outline(file) == ""
    file += second.add(exposure(9))
    expect outline(file) == "9"
  }

  expect last_bytes.size == 256
}

test "a flipped bit in a cut step's end or its filler costs nothing, and in the next step only that" {
  set_time_limit(120s)
  (end, kept) =
    each((sample.e2.end, "01"), (sample.switch.end, "012"), (sample.finish.end, "01234"))
  var file = sample.up_to(end - each(1, 2, 5))
  var recorder = resume(edit file)
  new_start = file.size
  file += recorder.add(exposure(8))
  new_end = file.size
  file += recorder.add(exposure(9))

  for bit in 8 * (end - 16)..8 * new_end {
    expected = if bit / 8 < new_start { "{kept}89" } else { "{kept}x9" }
    expect outline(flipped(file, bit: bit)) == expected
  }
}

test "an exposure comes back if damage restores the byte that it lacked, and costs the new one" {
  cut = sample.e1.end - 1
  var file = sample.up_to(cut)
  var recorder = resume(edit file)
  expect recorder.exposure_count() == 1
  file += concat([recorder.add(exposure(4)), recorder.add(exposure(2)), recorder.finish()])
  expect outline(file) == "042."

  expect sample.whole()[cut] == 110
  file[cut] = 110
  expect outline(file) == "0x2."
}

test "a finish comes back if damage restores the byte that it lacked, and costs all after it" {
  cut = sample.finish.end - 1
  var file = sample.up_to(cut)
  var recorder = resume(edit file)
  expect recorder.exposure_count() == 5
  for number in 5..10 { file += recorder.add(exposure(number)) }
  file += recorder.finish()
  expect outline(file) == "0123456789."

  expect sample.whole()[cut] == 245
  file[cut] = 245
  expect outline(file) == "01234."
}

// Recordings whose last switch is damaged, or was cut off.

import electrons { Recorder }
import ./runs { exposure, model_a, outline, resume, sample_up_to }

test "resuming is refused if a bit is flipped in the latest model's last four bytes" {
  var file = sample_up_to(each(2359, 2387, 2415))
  for bit in 8 * 2355..8 * 2359 {
    file[bit / 8] ^= u8(1) << (bit % 8)
    expect Recorder.resume(file) fails :model_lost
    file[bit / 8] ^= u8(1) << (bit % 8)
  }
}

test "a switch that was cut off isn't a damaged model, even once it has been resumed" {
  var file = sample_up_to(each(2351..2359))
  for number in [3, 4] {
    var recorder = resume(edit file)
    expect recorder.exposure_count() == number
    file += recorder.add_packet(model_a().encode(exposure(number)))
  }

  expect outline(file) == "01234"
}

// Resuming recordings whose latest model is damaged, or whose last switch was cut off.

import electrons { Recorder }
import random
import ./helpers/common { flip, flipped, mark, trained }
import ./helpers/mishaps { Filling }
import ./helpers/runs { blank, exposure, model_a, model_b, outline, resume, with_hit }
import ./helpers/sample

test "resuming is refused if a bit is flipped in the latest model's last four bytes" {
  file = sample.up_to(each(sample.switch.end, sample.e3.end, sample.e4.end))
  for bit in 0..32 {
    expect Recorder.resume(flipped(file, sample.switch.checksum, bit)) fails :model_lost
  }
}

test "a switch that was cut off isn't a damaged model, even once it has been resumed" {
  var file = sample.up_to(sample.switch.end - each(1..=8))
  for number in [3, 4] {
    var recorder = resume(edit file)
    expect recorder.exposure_count() == number
    file += recorder.add_packet(model_a().encode(exposure(number)))
  }

  expect outline(file) == "01234"
}

fn is_model_lost(file: [u8]) -> Bool {
  _ = Recorder.resume(file) catch :model_lost { return true }
  false
}

test "a flipped bit stops resuming just if it's in the latest model" {
  set_time_limit(120s)

  // The file ends with the switch, inside the next exposure, or after another.
  file = sample.up_to(each(sample.switch.end, sample.e3.end - 1, sample.e4.end))
  (model_start, model_end) = (sample.switch.payload, sample.switch.end)
  for at in sample.e2.start..file.size {
    for bit in 0..8 {
      // Only some of the bits in the middle of the model are tried.
      if model_start + 4 <= at < model_end - 8 and at % 64 != 8 * bit { continue }
      expect is_model_lost(flipped(file, at, bit)) == (model_start <= at < model_end)
    }
  }
}

type After = nothing | exposures | cut_switch

test "an overwritten model is never passed over, unless a cut could have left those bytes" (
  is_checksum_hit: Bool,
  back: u8,
  length: u8,
  filling: Filling,
  after: After,
) {
  set_time_limit(120s)
  (older, newer) = (trained(64, 64, [exposure(0)]), trained(64, 64, [blank()]))
  var (recorder, whole) = Recorder.start(older)
  whole += recorder.switch(newer)
  end = whole.size - if is_checksum_hit { back % 4 } else { back }
  model_end = whole.size
  if after != :nothing {
    whole += recorder.add(exposure(0)) + recorder.add(exposure(1))
  }

  if after == :cut_switch { whole += recorder.switch(older)[..100] }

  // The noise has no byte that a filler has.
  var file = copy whole, rng = random.new(length)
  for at in end - 1 - length..end { file[at] = filling.byte(edit rng, lowest: 1, highest: 254) }

  // A cut leaves fillers at the end, and no exposures of the new model.
  could_be_cut = filling != :noise and end == model_end and after == :nothing
  expect is_model_lost(file) == (file != whole and not could_be_cut)
}

test "a flip is told from a cut, even if it makes the model end as a filler does" {
  last_byte = each(u8(1), 254)
  var pixel = 0
  while trained(64, 64, [with_hit(pixel, 1)]).to_bytes().last() != last_byte { pixel += 1 }

  var (recorder, file) = Recorder.start(model_a())
  file += recorder.switch(trained(64, 64, [with_hit(pixel, 1)]))
  expect is_model_lost(flipped(file, file.size - 1))
}

test "a flip is told from a cut, even if the model has a filler's bytes and then a mark" {
  model = trained(64, 64, [with_hit(0, mark)])
  expect model.to_bytes().contains([0, 0, 0, 0, mark])

  var (recorder, file) = Recorder.start(model_a())
  file += recorder.switch(model)
  expect is_model_lost(flipped(file, file.size - 1))
}

test "a damaged switch to the same model is refused, as for its other bytes" {
  var (recorder, file) = Recorder.start(model_a())
  file += recorder.switch(model_a())
  flip(edit file, file.size - each(1, 4, 5))
  expect is_model_lost(file + recorder.add(exposure(0)))
}

test "damage to a filler, or to what follows, doesn't make a cut switch the latest model" {
  set_time_limit(120s)
  var file = sample.up_to(sample.switch.end - each(1, 4, 5))
  cut = file.size
  var recorder = resume(edit file)
  file += recorder.add(exposure(3)) + recorder.add(exposure(4))
  for at in cut..file.size { expect not is_model_lost(flipped(file, at)) }
}

test "a model that's damaged doesn't stop resuming once there's a later one" {
  var file = sample.up_to(sample.e4.end)
  var recorder = resume(edit file)
  file += recorder.switch(model_b())
  flip(edit file, sample.switch.end - 1)
  recorder = resume(edit file)
  expect outline(file + recorder.add_packet(model_b().encode(exposure(5)))) == "012xx5"
}

test "resuming is refused if the latest model is damaged, and not for an earlier one" {
  var file = sample.up_to(sample.e4.end)
  flip(edit file, sample.in_model_b)
  expect outline(file) == "012xx"
  expect Recorder.resume(file) fails :model_lost

  flip(edit file, sample.in_model_b)
  flip(edit file, sample.in_model_a)
  var recorder = resume(edit file)
  file += recorder.add(exposure(5))
  expect outline(file) == "xxx345"
}

test "a lost model is the reason that's given, even if exposures are out of place too" {
  whole = sample.whole()
  file = concat([whole[..sample.e3.start + 5], whole[sample.e3.start..sample.e4.end]])
  expect outline(file) == "012"
  expect Recorder.resume(file) fails :out_of_step
  expect Recorder.resume(flipped(file, sample.in_model_b)) fails :model_lost
}

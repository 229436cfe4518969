// Opening and resuming recordings whose steps were dropped, repeated or swapped.

import electrons { NotARecording, Recorder, TooDamaged }
import ./helpers/common { exposure_header_size, flipped }
import ./helpers/mishaps { Slip }
import ./helpers/runs { exposure, model_a, outline, resume, steps_of, with_hit }
import ./helpers/sample

// The sample's steps in this order. S is the start, W is the switch and F is the finish.
fn arranged(order: Str) -> List<u8> {
  steps = sample.steps()
  order.bytes.flat_map(name => steps["S012W34F".find(name) else panic("no such step")])
}

fn outline_of(order: Str) -> Text { outline(arranged(order)) }

test outline_of {
  "S021W34F"  => "0xx34."
  "S02W34F"   => "0x234."
  "S0112W34F" => "01234."
  "S011W34F"  => "01x34."
  "S02W34"    => "0x234"
  "S02W4F"    => "0x2x4."
  "S012W3F"   => "0123x."
  "S01234F"   => "012xx."
  "S012WW34F" => "01234."
  "SS012W34F" => "01234."
  "012W34F"   => "xxx34."
  "W12S34F"   => "xxx"
  "0S12"      => "xxx"
  "S012W3F4"  => "0123x."
  "01234F"    => "refused"
}

test "damage after a slip costs only what it touches" {
  e3_start = arranged("S02W").size
  expect outline(flipped(arranged("S02W34F"), e3_start)) == "0x2x4."
}

test "a recording that has lost its first bytes is read from its switch" {
  expect outline(sample.whole()[each(1, sample.e0.check)..]) == "xxx34."
}

test "another run after a finish that has moved is ignored" {
  var (recorder, other) = Recorder.start(model_a())
  for _ in 0..7 { other += recorder.add(exposure(9)) }
  expect outline(arranged("S02W34F") + other) == "0x234."
  expect outline(arranged("S02W34") + other) == "0x234"
}

test "the same damage to the last headers isn't taken for a slip" {
  steps = steps_of(model_a(), List.filled_by(4, exposure))
  for bit in 0..8 * exposure_header_size {
    damaged = steps[2..].flat_map(step => flipped(step, bit: bit))
    expect outline(steps[..2].flatten() + damaged) == "0"
  }
}

type Slips = List<Slip> where it.size <= 7

fn order_after(slips: Slips) -> Text {
  var order = copy "S012W34F".bytes
  for slip in slips { slip.apply(edit order) }
  order.utf8_lossy()
}

test "however the steps slip, each number gives its own exposure or an error" (slips: Slips) {
  order = order_after(slips)
  found = outline_of(order)
  expect (found == "refused") == not (order.has('S') or order.has('W'))
  if found == "refused" { return }
  for number, seen in found.trim_suffix(".").bytes {
    expect number < 5 and (seen == 'x' or seen == '0' + number)
  }
}

// Resumes those steps, adds exposure 9 and finishes.
fn outline_once_resumed(order: Str) -> Text {
  var file = arranged(order)
  var recorder = resume(edit file)
  outline(concat([file, recorder.add(exposure(9)), recorder.finish()]))
}

test outline_once_resumed {
  "S021W34" => "0xx349."
  "S01201"  => "0129."
  "S01W"    => "01x9."
  "S011"    => "019."
  "SS"      => "9."
  "S01S"    => "019."
}

test "slipped steps aren't resumed if they're finished, or new ones couldn't be read" {
  expect Recorder.resume(arranged("S02W34F")) fails :finished
  expect Recorder.resume(arranged("0S12")) fails :model_lost
}

test "slipped steps aren't resumed if new ones would hide an exposure that has moved" {
  order = each("S02W34", "S0112W34", "012W34", "S02W34S")
  expect Recorder.resume(arranged(order)) fails :out_of_step
}

test "however the steps slip and are cut, resuming loses no exposure, old or new" (
  slips: Slips,
  lost: u8,
) {
  var file = arranged(order_after(slips).replace("F", ""))
  file.truncate(max(0, file.size - lost))
  before = outline(file)
  var recorder = resume(edit file) catch e {
    expect if before == "refused" {
      e is NotARecording(_)
    } else {
      e is TooDamaged(_) and not slips.is_empty()
    }

    return
  }

  expect recorder.exposure_count() == before.size and outline(file) == before
  file += recorder.add(exposure(9))
  expect outline(file) == "{before}9"
  expect outline(file + recorder.finish()) == "{before}9."
}

test "swapped steps and a cut exposure aren't resumed, since new steps would hide them" {
  steps = steps_of(model_a(), List.filled_by(4, exposure) + [with_hit(384, 1)])
  var file = [0, 1, 3, 4, 2, 5].flat_map(at => steps[at])
  _ = file.pop()
  expect outline(file) == "0x23"
  expect Recorder.resume(file) fails :out_of_step
}

test "a cut exposure isn't completed when it and the one before it have moved" {
  steps = steps_of(model_a(), List.filled_by(3, exposure) + [with_hit(384, 1)])
  var file = [0, 1, 3, 4].flat_map(at => steps[at])
  expect file.pop() == 0 and outline(file) == "0"
  expect resume(edit file).exposure_count() == 1 and outline(file) == "0"
}

test "whichever steps come before a cut one, no filler brings it back, even with a bit flipped" {
  set_time_limit(120s)
  steps = steps_of(model_a(), List.filled_by(3, exposure) + [with_hit(384, 1)])

  // There are up to three, each of which is any of the whole exposures.
  for choice in 0..64 {
    middle =
      [choice % 4, choice / 4 % 4, choice / 16].filter(at => at > 0).flat_map(at => steps[at])
    var file = concat([steps[0], middle, steps[4]])
    expect file.pop() == 0
    (before, cut) = (outline(file), file.size)
    _ = resume(edit file) catch :out_of_step { continue }

    expect outline(file) == before
    for bit in 0..8 { expect outline(flipped(file, cut, bit)) == before }
  }
}

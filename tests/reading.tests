// Opening and reading recordings that are whole, or merely cut off.

import electrons { BadExposure, NotARecording, Recorder, Recording, WrongSize }
import parallel
import ./helpers/runs { exposure, model_a, model_b, outline }
import ./helpers/sample

test "exposures are read in any order into one buffer, whatever follows the finish" {
  whole = sample.whole()
  bytes = whole + each([], List.filled(100, u8(0)), whole)
  recording = Recording.open(bytes)
  expect (recording.width(), recording.height()) == (64, 64)
  expect recording.is_finished() and recording.exposure_count() == 5

  var buffer = List.filled(64 * 64, u16(7))
  for number in [4, 0, 3, 1, 2] {
    recording.read_into(number, edit buffer)
    expect buffer == exposure(number) and recording.read(number) == buffer
  }

  for number in [5, -1, 1 << 32, Int.min_value(), Int.max_value()] {
    expect recording.read(number) fails :out_of_range
    expect recording.read_into(number, edit buffer) fails :out_of_range
  }

  expect recording.read_into(0, edit buffer[1..]) fails WrongSize { expected: 4096, actual: 4095 }
  expect buffer == exposure(2)
}

test "a recording can have no exposures, but has to have a model" {
  var (recorder, bytes) = Recorder.start(model_a())
  bytes += recorder.finish()
  expect outline(bytes) == "."
  expect Recording.open([]) fails NotARecording {}
  expect Recording.open(model_a().to_bytes()) fails NotARecording {}
}

test "many threads read one recording" {
  bytes = sample.whole()
  recording = Recording.open(bytes)
  numbers = List.filled_by(64, n => n % 5)
  expect parallel.map(numbers, number => recording.read(number)) == numbers.map(exposure)
}

test "a run can switch back to a model, or twice in a row" {
  (a, b) = (model_a(), model_b())
  var (recorder, bytes) = Recorder.start(a)
  for number, model in [b, a, a, b] {
    bytes += recorder.switch(a)
    bytes += recorder.switch(model)
    bytes += recorder.add(exposure(number))
  }

  expect outline(bytes) == "0123"
}

test "a recording that's cut anywhere has just the exposures that are all there" {
  set_time_limit(120s)
  steps = sample.steps()
  whole = steps.flatten()
  var size = 0
  for at, expected in ["refused", "", "0", "01", "012", "012", "0123", "01234"] {
    for _ in steps[at] {
      expect outline(whole[..size]) == expected
      size += 1
    }
  }

  expect size == whole.size and outline(whole) == "01234."
}

test "a reader's failures say what went wrong" {
  expect "{NotARecording {}}" == "the bytes hold no undamaged start or switch of a recording"
  expect "{BadExposure.out_of_range}" == "the recording has no exposure of that number"
  expect "{BadExposure.damaged}" == "the exposure or its model is damaged"
}

// Opening recordings whose bytes were overwritten, and recordings that hold parts of another run.

import electrons { Model, Recorder, Recording }
import random
import ./helpers/common { exposure_header_size, flip, flipped, trained }
import ./helpers/mishaps { Filling }
import ./helpers/runs { blank, exposure, model_a, model_b, outline, steps_of }
import ./helpers/sample

test "damage to an exposure costs just that one, with or without the finish" {
  own = sample.step(sample.e1)
  var changes: List<List<u8>> = [own.map(_ => u8(0)), own.map(_ => u8(255))]
  for bit in 0..8 * own.size { changes.push(flipped(own, bit: bit)) }

  var bytes = sample.whole()
  for changed in changes {
    bytes[sample.e1.start..sample.e1.end].copy_from(changed)
    expect outline(bytes) == "0x234."
    expect outline(bytes[..sample.finish.start]) == "0x234"
  }
}

test "damage to a model costs just its exposures" {
  (place, expected) = each((sample.start, "xxx34."), (sample.switch, "012xx."))
  own = sample.step(place)
  expect outline(sample.replacing(place, own.map(_ => u8(0)))) == expected

  // These are in the header, and at the start, the middle and the end of the model.
  whole = sample.whole()
  in_header = List.filled_by(5, at => place.start + at)
  for at in in_header + [place.payload, place.start + own.size / 2, place.end - 1] {
    expect outline(flipped(whole, at)) == expected
  }
}

test "a damaged exposure leaves the buffer alone" {
  var bytes = sample.whole(), buffer = exposure(9)
  flip(edit bytes, sample.e0.payload)
  expect Recording.open(bytes).read_into(0, edit buffer) fails :damaged
  expect buffer == exposure(9)
}

test "a recording with no undamaged model is refused" {
  var bytes = sample.whole()
  flip(edit bytes, sample.in_model_a)
  flip(edit bytes, sample.in_model_b)
  expect outline(bytes) == "refused"
}

test "an exposure that's overwritten with another, or with another's packet, is an error" {
  (own, other) = (sample.step(sample.e2), sample.step(sample.e1))
  split = exposure_header_size
  for bytes in [other, own[..split] + other[split..], other[..split] + own[split..]] {
    expect outline(sample.replacing(sample.e2, bytes)) == "01x34."
  }
}

test "a stray copy of the finish doesn't end the recording" {
  (own, finish) = (sample.step(sample.e1), sample.step(sample.finish))
  expect outline(sample.replacing(sample.e1, finish + own[finish.size..])) == "0x234."
}

fn noise() -> List<u16> {
  var rng = random.new(1)
  List.filled_by(64 * 64, _ => u16(rng.below(65_536)))
}

fn inner_recording() -> List<u8> {
  steps_of(model_a(), [exposure(7), exposure(8), exposure(9)]).flatten()
}

// Returns an exposure whose packet contains these bytes.
fn counts_holding(inner: [u8]) -> List<u16> {
  // Noise is written as it is, 5 bits into the packet, and its first region has 32 rows of 32.
  var counts = noise()
  shifted = concat([[0], inner, [0, 0, 0]])
  for word in 0..shifted.size / 2 - 1 {
    counts[word / 32 * 64 + word % 32] = u16.wrap(shifted.load_le32(2 * word) >> 5)
  }

  counts
}

test "a recording that's inside an exposure's counts is never read" {
  inner = inner_recording()
  var steps = steps_of(model_a(), [exposure(0), counts_holding(inner), exposure(2)])
  expect steps[2].contains(inner)
  expect outline(steps[..2].flatten() + steps[2][..4000]) == "0"
  steps[2][..exposure_header_size].fill(0)
  expect outline(steps.flatten()) == "0x2" and outline(steps[..3].flatten()) == "0"
}

test "a recording that's inside an exposure's counts stops resuming only if that exposure is cut" {
  steps = steps_of(model_a(), [exposure(0), counts_holding(inner_recording())])
  expect Recorder.resume(steps.flatten()).0.exposure_count() == 2

  cut = steps[..2].flatten() + steps[2][..4000]
  expect outline(cut) == "0"
  expect Recorder.resume(cut) fails :out_of_step
}

test "another run that's appended after a crash is ignored" {
  other = steps_of(model_a(), List.filled(6, exposure(9))).flatten()
  expect outline(sample.up_to(sample.e1.end) + other) == "01"
  expect outline(sample.up_to(sample.e2.payload + 3) + other) == "01"
}

// The first exposure is large in one run and small in the other, so their numbers are out of step.
fn with_stale_block(other_model: Model) -> List<u8> {
  var steps = steps_of(model_a(), [noise()] + List.filled_by(9, n => exposure(n + 1)))
  stale = steps_of(other_model, List.filled(9, exposure(0))).flatten()
  var bytes = steps.flatten()
  bytes[steps[0].size..stale.size].copy_from(stale[steps[0].size..])
  bytes
}

test "a stale block of an older run with another model costs only what it covers" {
  expect outline(with_stale_block(model_b())) == "x123456789"
}

// Number 0 has only the older run's packet, which is as good as forged (see NOTES.md).
test "a number that two packets claim gives neither" {
  expect outline(with_stale_block(model_a()))[1..] == "xxxxxxxx9"
}

type Action = add | add_blank | switch_to_a | switch_to_b
type Actions = List<Action> where it.size <= 12

// `:own_bytes` copies from the start of one of the recording's steps.
type Source = filling(Filling) | own_bytes(u16)

// It starts this far before a step's end, so that it's as likely to hit an exposure as a model.
data Overwrite { step: u8, back: u8, size: u8, source: Source }

test "overwriting costs only the exposures whose bytes or whose model's bytes changed" (
  actions: Actions,
  is_finished: Bool,
  overwrites: [Overwrite; 2],
) {
  set_time_limit(120s)
  a = trained(64, 64, [exposure(0), exposure(1), exposure(2)])
  b = trained(64, 64, [blank()])
  var (recorder, whole) = Recorder.start(a)

  // For each exposure, its counts, its step and its model's step. Step n ends at `ends[n + 1]`.
  var added = List<(List<u16>, Int, Int)>(), ends: List<Int> = [0, whole.size], model_step = 0
  for at, action in actions {
    if action is :add | :add_blank {
      counts = if action == :add { exposure(at) } else { blank() }
      whole += recorder.add(counts)
      added.push((counts, at + 1, model_step))
    } else {
      whole += recorder.switch(if action == :switch_to_a { a } else { b })
      model_step = at + 1
    }

    ends.push(whole.size)
  }

  if is_finished {
    whole += recorder.finish()
    ends.push(whole.size)
  }

  var bytes = copy whole, rng = random.new(whole.size)
  for overwrite in overwrites {
    start = max(0, ends[Int(overwrite.step) % ends.size] - overwrite.back)
    for at in start..min(start + overwrite.size, bytes.size) {
      bytes[at] = match overwrite.source {
        :filling(filling) => filling.byte(edit rng)
        :own_bytes(step) => whole[(ends[Int(step) % ends.size] + at - start) % whole.size]
      }
    }
  }

  is_intact =
    List.filled_by(ends.size - 1, n => bytes[ends[n]..ends[n + 1]] == whole[ends[n]..ends[n + 1]])
  recording = Recording.open(bytes) catch _ {
    expect not is_intact[0]
    for at, action in actions { expect action is :add | :add_blank or not is_intact[at + 1] }
    return
  }

  expect recording.exposure_count() <= added.size
  if is_finished and is_intact.last() == true {
    expect recording.is_finished() and recording.exposure_count() == added.size
  }

  if not is_finished { expect not recording.is_finished() }

  // A copy of a whole step is as good as the step.
  has_copies = overwrites.any(overwrite => overwrite.source is :own_bytes(_))
  for number, (counts, step, its_model) in added {
    found = recording.read(number) catch _ {
      expect not is_intact[step] or not is_intact[its_model]
      continue
    }

    expect found == counts and (is_intact[step] or has_copies)
  }
}

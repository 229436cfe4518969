import electrons { Model, Recorder, Recording }
import random
import ./helpers/common { flip, flipped, trained }
import ./helpers/runs { blank, exposure, model_a, model_b, outline, sample_steps, steps_of }

// The sample, with other bytes for one of its steps.
fn sample_with(position: Int, bytes: [u8]) -> List<u8> {
  var steps = sample_steps()
  steps[position] = copy bytes
  steps.flatten()
}

test "damage to an exposure costs just that one, with or without the finish" {
  steps = sample_steps()
  (before, own, after) = (steps[..2].flatten(), steps[2], steps[3..7].flatten())
  var changes: List<List<u8>> = [own.map(_ => u8(0)), own.map(_ => u8(255))]
  for bit in 0..8 * own.size { changes.push(flipped(own, bit: bit)) }

  for changed in changes {
    expect outline(concat([before, changed, after, steps[7]])) == "0x234."
    expect outline(concat([before, changed, after])) == "0x234"
  }
}

test "damage to a model costs just its exposures" {
  (position, expected) = each((0, "xxx34."), (4, "012xx."))
  own = sample_steps()[position]
  expect outline(sample_with(position, own.map(_ => u8(0)))) == expected

  // These are in the header, and at the start, the middle and the end of the model.
  for at in [0, 1, 2, 3, 4, 16, 500, own.size - 1] {
    expect outline(sample_with(position, flipped(own, at))) == expected
  }
}

test "a damaged exposure leaves the buffer alone" {
  var bytes = sample_steps().flatten(), buffer = exposure(9)
  flip(edit bytes, 1152 + 12)
  expect Recording.open(bytes).read_into(0, edit buffer) fails :damaged
  expect buffer == exposure(9)
}

test "a recording with no undamaged model is refused" {
  var steps = sample_steps()
  flip(edit steps[0], 500)
  flip(edit steps[4], 500)
  expect outline(steps.flatten()) == "refused"
}

test "an exposure that's overwritten with another, or with another's packet, is an error" {
  steps = sample_steps()
  expect outline(sample_with(3, steps[2])) == "01x34."
  expect outline(sample_with(3, steps[3][..12] + steps[2][12..])) == "01x34."
  expect outline(sample_with(3, steps[2][..12] + steps[3][12..])) == "01x34."
}

test "a stray copy of the finish doesn't end the recording" {
  steps = sample_steps()
  expect outline(sample_with(2, steps[7] + steps[2][steps[7].size..])) == "0x234."
}

fn noise() -> List<u16> {
  var rng = random.new(1)
  List.filled_by(64 * 64, _ => u16(rng.below(65_536)))
}

test "a recording that's inside an exposure's counts is never read" {
  model = model_a()
  inner = steps_of(model, [exposure(7), exposure(8), exposure(9)]).flatten()

  // Noise is written as it is, 5 bits into the packet, and its first region has 32 rows of 32.
  var counts = noise()
  shifted = concat([[0], inner, [0, 0, 0]])
  for word in 0..shifted.size / 2 - 1 {
    counts[word / 32 * 64 + word % 32] = u16.wrap(shifted.load_le32(2 * word) >> 5)
  }

  var steps = steps_of(model, [exposure(0), counts, exposure(2)])
  expect steps[2].contains(inner)
  expect outline(steps[..2].flatten() + steps[2][..4000]) == "0"
  steps[2][..12].fill(0)
  expect outline(steps.flatten()) == "0x2" and outline(steps[..3].flatten()) == "0"
}

test "another run that's appended after a crash is ignored" {
  other = steps_of(model_a(), List.filled(6, exposure(9))).flatten()
  steps = sample_steps()
  expect outline(steps[..3].flatten() + other) == "01"
  expect outline(concat([steps[..3].flatten(), steps[3][..15], other])) == "01"
}

// The first exposure is large in one run and small in the other, so their numbers are out of step.
fn with_stale_block(other_model: Model) -> List<u8> {
  var steps = steps_of(model_a(), [noise()] + List.filled_by(9, n => exposure(n + 1)))
  stale = steps_of(other_model, List.filled(9, exposure(0))).flatten()
  var bytes = steps.flatten()
  bytes[1152..stale.size].copy_from(stale[1152..])
  bytes
}

test "a stale block of an older run with another model costs only what it covers" {
  expect outline(with_stale_block(model_b())) == "x123456789"
}

// Number 0 has only the older run's packet, which is as good as forged (see NOTES.md).
test "a number that two packets claim gives neither" {
  expect outline(with_stale_block(model_a()))[1..] == "xxxxxxxx9"
}

type Action = add | add_blank | switch_to_a | switch_to_b
type Actions = List<Action> where it.size <= 12
type Filling = zeros | ones | noise | own_bytes(u16)

// It starts this far before a step's end, so that it's as likely to hit an exposure as a model.
data Overwrite { step: u8, back: u8, size: u8, filling: Filling }

test "overwriting costs only the exposures whose bytes or whose model's bytes changed" (
  actions: Actions,
  is_finished: Bool,
  overwrites: [Overwrite; 2],
) {
  set_time_limit(120s)
  a = trained(64, 64, [exposure(0), exposure(1), exposure(2)])
  b = trained(64, 64, [blank()])
  var (recorder, whole) = Recorder.start(a)

  // For each exposure, its counts, its step and its model's step. Step n ends at `ends[n + 1]`.
  var added = List<(List<u16>, Int, Int)>(), ends: List<Int> = [0, whole.size], model_step = 0
  for at, action in actions {
    if action is :add | :add_blank {
      counts = if action == :add { exposure(at) } else { blank() }
      whole += recorder.add(counts)
      added.push((counts, at + 1, model_step))
    } else {
      whole += recorder.switch(if action == :switch_to_a { a } else { b })
      model_step = at + 1
    }

    ends.push(whole.size)
  }

  if is_finished {
    whole += recorder.finish()
    ends.push(whole.size)
  }

  var bytes = copy whole, rng = random.new(whole.size)
  for overwrite in overwrites {
    start = max(0, ends[Int(overwrite.step) % ends.size] - overwrite.back)
    for at in start..min(start + overwrite.size, bytes.size) {
      bytes[at] = match overwrite.filling {
        :zeros => 0
        :ones => 255
        :noise => u8(rng.below(256))
        :own_bytes(step) => whole[(ends[Int(step) % ends.size] + at - start) % whole.size]
      }
    }
  }

  is_intact =
    List.filled_by(ends.size - 1, n => bytes[ends[n]..ends[n + 1]] == whole[ends[n]..ends[n + 1]])
  recording = Recording.open(bytes) catch _ {
    expect not is_intact[0]
    for at, action in actions { expect action is :add | :add_blank or not is_intact[at + 1] }
    return
  }

  expect recording.exposure_count() <= added.size
  if is_finished and is_intact.last() == true {
    expect recording.is_finished() and recording.exposure_count() == added.size
  }

  if not is_finished { expect not recording.is_finished() }

  // A copy of a whole step is as good as the step.
  has_copies = overwrites.any(overwrite => overwrite.filling is :own_bytes(_))
  for number, (counts, step, its_model) in added {
    found = recording.read(number) catch _ {
      expect not is_intact[step] or not is_intact[its_model]
      continue
    }

    expect found == counts and (is_intact[step] or has_copies)
  }
}

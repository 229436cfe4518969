// Records a run of a real size, damages it and resumes it, and tries bytes that are made to be
// slow. test/long_run.sh builds and runs it. Directly in test/, it would be run without optimizing.

import electrons { Model, Recorder, Recording, Side }
import random
import ../recordings/steps
import ./helpers/common { exposure_header_size, flip, number_offset, trained }

fn exposure_of(side: Side, hit_count: Int, edit rng: random.Rng) -> List<u16> {
  var counts = List.filled(side * side, u16(0))
  for _ in 0..hit_count { counts[rng.below(counts.size)] += 1 }
  counts
}

fn check_bad_block() {
  var rng = random.new(1)
  exposures = List.filled_by(211, _ => exposure_of(576, 300, edit rng))
  model = trained(576, 576, exposures[..50])
  var (recorder, whole) = Recorder.start(model)
  var ends: List<Int> = [whole.size], loose_size = model.to_bytes().size
  packet_sizes = exposures.map(exposure => model.encode(exposure).size)
  for number in 0..50_000 {
    whole += recorder.add(exposures[number % exposures.size])
    ends.push(whole.size)
    loose_size += packet_sizes[number % exposures.size]
  }

  whole += recorder.finish()
  if whole.size - loose_size > 600_128 { panic("the recording is too large") }

  var bytes = copy whole
  bytes[whole.size / 2..][..4096].fill(0)
  recording = Recording.open(bytes)
  if not recording.is_finished() or recording.exposure_count() != 50_000 {
    panic("the bad block changed the run's length")
  }

  var buffer = List.filled(576 * 576, u16(0)), lost = 0
  for number in 0..50_000 {
    (start, end) = (ends[number], ends[number + 1])
    is_changed = bytes[start..end] != whole[start..end]
    recording.read_into(number, edit buffer) catch electrons.BadExposure(reason) {
      if reason != :damaged or not is_changed { panic("an untouched exposure is lost") }
      lost += 1
      continue
    }

    if is_changed { panic("a damaged exposure was read") }
    if buffer != exposures[number % exposures.size] { panic("an exposure didn't come back") }
  }

  Console.print(
    "{whole.size - loose_size} bytes of headers, and a bad block costs {lost} exposures"
  )
}

fn check_resuming() {
  var rng = random.new(4)
  exposures = List.filled_by(211, _ => exposure_of(576, 300, edit rng))
  var (first, bytes) = Recorder.start(trained(576, 576, exposures[..50]))
  for number in 0..50_000 { bytes += first.add(exposures[number % exposures.size]) }
  time_opening_and_resuming("a long run", bytes)

  skipped = concat([bytes[..1 << 20], bytes[(1 << 20) + 4096..]])
  time_opening_and_resuming("a skipped block", skipped)
  if refusal_of(skipped) != :out_of_step { panic("a run that lost a block is resumed") }

  var (second, first_bytes) = Recorder.resume(bytes)
  if second.exposure_count() != 50_000 { panic("the run is resumed at another number") }
  bytes += first_bytes
  for number in 50_000..51_000 { bytes += second.add(exposures[number % exposures.size]) }
  bytes += second.finish()

  recording = Recording.open(bytes)
  if not recording.is_finished() or recording.exposure_count() != 51_000 {
    panic("the resumed run has another length")
  }

  var buffer = List.filled(576 * 576, u16(0))
  for number in 0..51_000 {
    recording.read_into(number, edit buffer)
    if buffer != exposures[number % exposures.size] { panic("an exposure didn't come back") }
  }
}

fn refusal_of(bytes: [u8]) -> electrons.TooDamaged? {
  _ = Recorder.resume(bytes) catch electrons.TooDamaged(reason) { return reason }
  none
}

fn check_long_model() {
  hot = List.filled(700 * 700, u16(1))
  var (recorder, bytes) = Recorder.start(trained(700, 700, [List.filled(hot.size, u16(0))]))
  switch = recorder.switch(trained(700, 700, [hot]))
  if switch.size < 2 << 20 { panic("the model isn't long") }

  bytes += switch
  var cut = copy bytes[..bytes.size - 2]
  cut += Recorder.resume(cut).1
  if refusal_of(cut) is not none { panic("a long switch that was cut is refused") }
  for bit in 0..2 { flip(edit bytes, bytes.size - 2, bit) }
  if refusal_of(bytes) != :model_lost { panic("a long model that's damaged is passed over") }
}

fn check_long_packet() {
  var rng = random.new(2)
  faint = exposure_of(4096, 1000, edit rng)
  noise = List.filled_by(faint.size, _ => u16(rng.below(65_536)))
  model = trained(4096, 4096, [faint])
  var (recorder, bytes) = Recorder.start(model)
  step = recorder.add(noise)
  if step.size != model.encode(noise).size + 16 { panic("a long packet's header isn't 16 bytes") }

  bytes += step + recorder.add(faint)
  recording = Recording.open(bytes)
  if recording.read(0) != noise or recording.read(1) != faint { panic("a long packet is lost") }

  // Its header will say that it covers the steps that follow.
  bytes.truncate(bytes.size - (1 << 20))
  time_opening_and_resuming("a cut long packet", bytes)
  var (resumed, first_bytes) = Recorder.resume(bytes)
  bytes += concat([first_bytes, resumed.add(faint), resumed.add(noise)])
  reopened = Recording.open(bytes)
  if reopened.read(0) != faint or reopened.read(1) != noise { panic("a cut packet hides others") }
}

// Each would take hours if a search read a payload, or followed a row of headers, from every
// offset.
fn check_slow_bytes() {
  model = trained(1, 1, [[0]])
  (_, start) = Recorder.start(model)
  size = 32 << 20
  time_opening_and_resuming("marks", start + List.filled(size, u8(steps.mark)))

  // Each of these says that it has a megabyte.
  header = copy steps.write(:exposure, 7, List.filled(1 << 20, u8(0)), 0)[..exposure_header_size]
  time_opening_and_resuming("large headers", start + header.repeat(size / exposure_header_size))
  time_opening_and_resuming(
    "repeats",
    start + steps.write(:exposure, 7, [], 0).repeat(size / exposure_header_size),
  )
  time_opening_and_resuming("starts", start.repeat(size / start.size))
  time_opening_and_resuming(
    "bad models",
    steps.write(:switch, 0, "SECC", 0).repeat(size / 20) + start,
  )

  var scattered = copy start, rng = random.new(3)
  packet = model.encode([0])
  while scattered.size < size {
    scattered += steps.write(:exposure, u32(rng.below(1 << 32)), packet, scattered.size)
  }

  time_opening_and_resuming("scattered numbers", scattered)

  // Each of these ends where another starts, so resuming has to look at them as a pair.
  paired = copy steps.write(
    :exposure,
    7,
    List.filled(exposure_header_size << 16, u8(0)),
    0,
  )[..exposure_header_size]
  time_opening_and_resuming("pairs", start + paired.repeat(size / exposure_header_size))

  // Each of these is a whole exposure with a bit of its number flipped, which takes a search to
  // find.
  var flipped = copy start
  while flipped.size < size {
    var step = steps.write(
      :exposure,
      u32(flipped.size / (exposure_header_size + packet.size)),
      packet,
      flipped.size,
    )
    flip(edit step, number_offset, 31)
    flipped += step
  }

  time_opening_and_resuming("flipped numbers", flipped)

  // Each of these is a switch's header that's in place, and says that it has a megabyte.
  var switches = copy start
  switch = copy steps.write(:switch, 0, List.filled(1 << 20, u8(1)), 0)[..16]
  while switches.size < size {
    check = u32((Int(switch.load_le32(12)) + switches.size) % steps.modulus)
    switches += concat([switch[..8], check.le_bytes(), switch[12..]])
  }

  time_opening_and_resuming("damaged switches", switches)

  // Each of these lacks just its last byte, so resuming has to try its filler on them all.
  var waiting = copy start
  while waiting.size < size {
    payload_size = size + 100 - waiting.size - 15
    waiting.put_le32(u32(steps.mark + 1024 + 2048 * (payload_size % (1 << 21))))
    waiting.put_le32(0)
    waiting.put_le32(u32(payload_size >> 21))
  }

  waiting.grow_to(size + 100, 0)
  time_opening_and_resuming("nearly whole steps", waiting)
}

// Panics if either takes too long. Resuming may refuse the bytes.
fn time_opening_and_resuming(name: Str, bytes: [u8]) {
  start = Clock.monotonic()
  count = Recording.open(bytes).exposure_count()
  taken = Clock.monotonic() - start
  if taken > 30s { panic("opening took too long") }

  _ = refusal_of(bytes)
  resuming = Clock.monotonic() - start - taken
  if resuming > 30s { panic("resuming took too long") }
  Console.print("{name}: {count} exposures, {taken.ms()} ms to open and {resuming.ms()} to resume")
}

fn main() {
  check_bad_block()
  check_resuming()
  check_long_model()
  check_long_packet()
  check_slow_bytes()
}

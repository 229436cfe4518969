// Times two simulated runs on one core. Each is trained, encoded exposure by exposure and decoded
// with a saved copy of the model, and then kept as one recording. Name `small` or `large` to time
// just that one.
//
// The sizes and checksums go to standard output, where test/recordings.sh checks them, and the
// times go to standard error.

import crc
import electrons
import random

// A detector, and the exposures that it's made to take.
data SimulatedRun {
  name: Text,
  width: electrons.Side,
  height: electrons.Side,
  faulty_count: Size,
  has_stuck_column: Bool,

  // The share of the electrons that are aimed at a bright disk in the center.
  disk_share: F64,
  electron_range: (Int, Int),

  // One exposure in a hundred has this many electrons instead.
  crowded_range: (Int, Int)?,
  training_count: Size,
  distinct_count: Size,
  exposure_count: Size,
}

const runs = [
  SimulatedRun {
    name: "small",
    width: 576,
    height: 576,
    faulty_count: 36,
    has_stuck_column: false,
    disk_share: 0.6,
    electron_range: (30, 3000),
    crowded_range: (30_000, 200_000),
    training_count: 500,
    distinct_count: 300,
    exposure_count: 50_000,
  },
  SimulatedRun {
    name: "large",
    width: 5760,
    height: 4092,
    faulty_count: 300,
    has_stuck_column: true,
    disk_share: 0.0,
    electron_range: (20_000, 300_000),
    crowded_range: none,
    training_count: 40,
    distinct_count: 10,
    exposure_count: 400,
  },
]

const neighbors = [(1, 0), (0, 1), (1, 1), (-1, 0), (0, -1), (-1, 1), (1, -1), (-1, -1)]

// Fills the buffer with the exposure that has this number.
fn SimulatedRun.expose(self, number: Int, edit counts: [u16]) {
  var rng = random.new(number)
  (fewest, most) = if number % 100 == 99 {
    @crowded_range else @electron_range
  } else {
    @electron_range
  }

  counts.fill(0)
  for _ in 0..rng.between(fewest, most) {
    (x, y) = @landing_place(edit rng)
    counts[y * @width + x] += if rng.chance(0.03) { 2 } else { 1 }
    if rng.below(3) > 0 { continue }
    for _ in 0..rng.between(1, 3) {
      (right, down) = neighbors[rng.below(neighbors.size)]
      if 0 <= x + right < @width and 0 <= y + down < @height {
        counts[(y + down) * @width + x + right] += 1
      }
    }
  }

  // The same pixels are faulty in every exposure. Half are stuck, and half are noisy.
  var faults = random.new(-1)
  for fault in 0..@faulty_count {
    counts[faults.below(counts.size)] = if fault % 2 == 0 { 0xffff } else { u16(rng.below(40)) }
  }

  if @has_stuck_column {
    for y in 0..@height { counts[y * @width + @width / 3] = 4095 }
  }
}

fn SimulatedRun.landing_place(self, edit rng: random.Rng) -> (Int, Int) {
  if not rng.chance(@disk_share) { return (rng.below(@width), rng.below(@height)) }
  radius = @width / 8
  loop {
    (x, y) = (rng.between(-radius, radius), rng.between(-radius, radius))
    if x * x + y * y <= radius * radius { return (@width / 2 + x, @height / 2 + y) }
  }
}

fn SimulatedRun.train(self) -> electrons.Model {
  var trainer = electrons.Trainer.new(@width, @height), adding = 0s
  var counts = List.filled(@width * @height, u16(0))
  for number in 0..@training_count {
    @expose(1000 + number, edit counts)
    start = Clock.monotonic()
    trainer.add(counts)
    adding += Clock.monotonic() - start
  }

  Log.line("{@name}: add {adding.ms()} ms")
  @timed("model", () => trainer.model())
}

fn SimulatedRun.measure(self) {
  model = @train()
  exposures = List.filled_by(@distinct_count, number => {
    var counts = List.filled(@width * @height, u16(0))
    @expose(number, edit counts)
    counts
  })

  packets = @timed("encode", () => {
    List.filled_by(@exposure_count, number => model.encode(exposures[number % exposures.size]))
  })

  saved = model.to_bytes()
  receiver = electrons.Model.from_bytes(saved)
  var buffer = List.filled(@width * @height, u16(0)), sample = 0
  @timed("decode_into", () => {
    for number, packet in packets {
      receiver.decode_into(packet, edit buffer)
      sample += buffer[number]
    }
  })

  @timed("decode", () => {
    for number, packet in packets { sample += receiver.decode(packet)[number] }
  })

  for number, exposure in exposures {
    receiver.decode_into(packets[number], edit buffer)
    if buffer != exposure { panic("an exposure didn't come back") }
  }

  @time_as_one(model, exposures)

  var checksum = crc.crc32(0, saved)
  for packet in packets { checksum = crc.crc32(checksum, packet) }
  size = packets.sum(packet => packet.size)
  Console.print("{@name}: {size} bytes, checksum {checksum}, sample {sample}")
}

// The same work with one recording, in place of loose packets.
fn SimulatedRun.time_as_one(self, model: electrons.Model, exposures: [List<u16>]) {
  var (recorder, bytes) = electrons.Recorder.start(model)
  @timed("record", () => {
    for number in 0..@exposure_count { bytes += recorder.add(exposures[number % exposures.size]) }
  })

  opened = @timed("open", () => electrons.Recording.open(bytes))
  var buffer = List.filled(@width * @height, u16(0))
  @timed("read_into", () => {
    for number in 0..@exposure_count { opened.read_into(number, edit buffer) }
  })

  if buffer != exposures[(@exposure_count - 1) % exposures.size] {
    panic("the run didn't come back")
  }
}

fn SimulatedRun.timed<R, E>(self, step: Str, work: fn() -> R fails E) -> R fails E {
  start = Clock.monotonic()
  answer = work()
  Log.line("{@name}: {step} {(Clock.monotonic() - start).ms()} ms")
  answer
}

fn main() {
  names = Env.args()
  for run in runs {
    if names.is_empty() or names.any(name => name == run.name) { run.measure() }
  }
}

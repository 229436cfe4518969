// Times the coder on one core, on streams of simulated exposures, and checks that they come back.

import electrons
import ./microscope { Microscope }

// A stream goes over its distinct exposures several times. They take over 100 MB, so each one has
// left the core's own caches before it comes round again.
data Load { side: Int, electron_count: Size, distinct: Size, rounds: Size }

const loads = [
  Load { side: 576, electron_count: 30, distinct: 200, rounds: 25 },
  Load { side: 576, electron_count: 300, distinct: 200, rounds: 25 },
  Load { side: 576, electron_count: 3000, distinct: 200, rounds: 25 },
  Load { side: 576, electron_count: 200_000, distinct: 200, rounds: 1 },
  Load { side: 4096, electron_count: 15_000, distinct: 8, rounds: 25 },
  Load { side: 4096, electron_count: 150_000, distinct: 8, rounds: 25 },
]

fn run(load: Load) {
  var detector = Microscope.new(load.side, faulty_count: 12)
  var trainer = electrons.Trainer.new(load.side, load.side)

  // A crowded exposure is the exception, so no model is trained on those.
  training_count = min(load.electron_count, load.side * load.side / 100)
  for _ in 0..20 { trainer.add(detector.expose(training_count)) }
  model = trainer.model()

  exposures = List.filled_by(load.distinct, _ => detector.expose(load.electron_count))
  var packets = List<List<u8>>()
  encoding = rate_of(load, () => packets = exposures.map(exposure => model.encode(exposure)))

  var buffer = List.filled(load.side * load.side, u16(0))
  decoding = rate_of(load, () => {
    for packet in packets { model.decode_into(packet, edit buffer) }
  })

  for number, packet in packets {
    if model.decode(packet) != exposures[number] { panic("an exposure didn't come back") }
  }

  size = packets.sum(packet => packet.size) / packets.size
  Console.print("{load.side} x {load.side}, {load.electron_count} electrons: {size} bytes")
  Console.print("  encode {encoding}\n  decode {decoding}")
}

fn rate_of<E>(load: Load, round: fn() fails E) -> Text fails E {
  start = Clock.monotonic()
  for _ in 0..load.rounds { round() }
  rate = F64(load.distinct * load.rounds) / (Clock.monotonic() - start).float_seconds()
  gigabytes = rate * F64(2 * load.side * load.side) / 1e9
  "{rate.to_fixed(0)} exposures a second, {gigabytes.to_fixed(1)} GB/s"
}

fn main() {
  for load in loads { run(load) }
}

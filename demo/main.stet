// Trains a model on a simulated detector, and sends exposures through it to a second copy.

import electrons
import ./microscope { Microscope }

const side = 576

fn main() {
  var detector = Microscope.new(side, faulty_count: 12)
  var trainer = electrons.Trainer.new(side, side)
  for _ in 0..50 { trainer.add(detector.expose(500)) }
  model = trainer.model()

  // The saved model is all that a decoder needs, besides the packet.
  saved = model.to_bytes()
  receiver = electrons.Model.from_bytes(saved)
  Console.print("The model has {saved.size} bytes, and {model.hot_pixels().size} hot pixels.")
  Console.print("A raw exposure has {2 * side * side} bytes.")

  for electron_count in [0, 50, 500, 5000, 200_000] {
    exposure = detector.expose(electron_count)
    packet = model.encode(exposure)
    if receiver.decode(packet) != exposure { panic("an exposure didn't come back") }

    coding = electrons.coding_of(packet) else panic("a packet is never empty")
    Console.print(
      "{electron_count} electrons: {packet.size} bytes, {coding.name}, restored exactly"
    )
  }
}

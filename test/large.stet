// Codes exposures of a real detector's size, and at the limit of each side.

import electrons
import random

// The last pixel is stuck, since it has the largest x and y.
fn exposure_of(pixel_count: Int, hit_count: Int, edit rng: random.Rng) -> List<u16> {
  var counts = List.filled(pixel_count, u16(0))
  for _ in 0..hit_count { counts[rng.below(pixel_count)] += 1 }
  counts[pixel_count - 1] = 0xffff
  counts
}

fn check(width: electrons.Side, height: electrons.Side) {
  pixel_count = width * height
  var rng = random.new(1), trainer = electrons.Trainer.new(width, height)
  for _ in 0..3 {
    trainer.add(exposure_of(pixel_count, pixel_count / 1000, edit rng))
  }

  model = trainer.model(hot_percent: 100)
  if model.hot_pixels() != [(width - 1, height - 1)] { panic("the wrong pixels are hot") }

  receiver = electrons.Model.from_bytes(model.to_bytes())
  var buffer = List.filled(pixel_count, u16(7))
  for hit_count in [0, 1, pixel_count / 1000, pixel_count / 2] {
    exposure = exposure_of(pixel_count, hit_count, edit rng)
    packet = model.encode(exposure)
    if receiver.decode(packet) != exposure { panic("an exposure didn't come back") }
    receiver.decode_into(packet, edit buffer)
    if buffer != exposure { panic("an exposure didn't come back in a reused buffer") }
    if (electrons.coding_of(packet) == :dense) != (hit_count == pixel_count / 2) {
      panic("only the crowded exposure should be dense")
    }

    Console.print("{width} x {height}, {hit_count} hits: {packet.size} bytes")
  }
}

fn main() {
  check(65_536, 33)
  check(33, 65_536)
  check(5760, 4092)
}

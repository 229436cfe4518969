# electrons
A lossless coder for nearly empty electron microscope exposures, as a Stet package.

It learns a model from training exposures: each region's hit rate, the common shapes of clusters of
hits, and which pixels fire constantly. Each exposure then becomes a packet of gaps and shapes, with
a separate stream for those *hot* pixels. A crowded exposure is coded densely whenever that's
smaller. Any packet can be decoded with the model alone. FORMAT.md describes the bytes.

## Using it
Add it to your program with `stet add PATH lab/electrons`, where PATH is this folder.

```stet
import lab/electrons

// An exposure is a 16-bit count for each pixel, row by row. Pixel 7 of this detector is stuck.
fn exposure_with_hit(at: Int) -> List<u16> {
  var counts = List.filled(64 * 64, u16(0))
  counts[7] = 65_535
  counts[at] = 1
  counts
}

fn main() {
  var trainer = electrons.Trainer.new(64, 64)
  for n in 1..=30 { trainer.add(exposure_with_hit(100 * n)) }
  model = trainer.model()

  exposure = exposure_with_hit(1234)
  packet = model.encode(exposure)

  // Keep the saved model with your packets, since nothing else can decode them.
  receiver = electrons.Model.from_bytes(model.to_bytes())
  is_exact = receiver.decode(packet) == exposure
  Console.print("{packet.size} bytes, exact: {is_exact}, hot: {model.hot_pixels()}")
}
```
That prints `7 bytes, exact: true, hot: [(7, 0)]`.

| Call | What it does |
|-|-|
| `Trainer.new(width, height)` | Starts training. Each side is from 1 to 65,536 |
| `trainer.add(exposure)` | Keeps the exposure's hits, at 2 bytes each (4 for a count over 62), and 2 bytes for each region. Fails with `WrongSize` |
| `trainer.model(hot_percent: 50)` | Learns a model. A pixel is hot if it fired in at least that share of the exposures. Fails with `NoExposures` |
| `model.encode(exposure)` | Returns a packet. Fails with `WrongSize` |
| `model.decode(packet)` | Returns the exposure. Fails with `BadPacket` if the packet is damaged or is another model's |
| `model.decode_into(packet, edit buffer)` | The same, into a buffer that you reuse, which is faster |
| `model.to_bytes()`, `Model.from_bytes(bytes)` | Saves and loads a model. Loading fails with `BadModel` |
| `model.width()`, `height()`, `hot_pixels()` | Say what it was trained on, and what it found |
| `coding_of(packet)` | Says whether a packet is `:sparse` or `:dense` |

- Train on a few dozen exposures or more. A poor model makes packets larger, and never inexact.
- A packet doesn't hold its own length, so store that beside it in a file or a stream.
- A model never changes, so to use every core, write `parallel.map(exposures, e => model.encode(e))`.
- A decoded exposure takes 2,048 bytes for each region, which is one byte of a saved model. So check
  the width and height of a model that you don't trust.

The demo and the benchmarks use a simulated detector:

    stet build demo/main.stet -o tmp/demo && tmp/demo
    stet build demo/bench.stet -o tmp/bench && tmp/bench
    stet build demo/recordings.stet -o tmp/recordings && tmp/recordings

## Size and speed
These are from the benchmarks, on one core of a shared server that reads memory at about 16 GB/s. Its
runs differ by a third or more. Nothing has been measured on a real microscope's data.

| Detector | Electrons | Raw bytes | Packet bytes | Encoded a second | Decoded a second |
|-|-:|-:|-:|-:|-:|
| 576 × 576 | 30 | 663,552 | 70 | 27,000 | 70,000 |
| 576 × 576 | 300 | 663,552 | 473 | 21,000 | 63,000 |
| 576 × 576 | 3,000 | 663,552 | 3,401 | 12,000 | 21,000 |
| 576 × 576, crowded | 200,000 | 663,552 | 68,541 | 800 | 4,000 |
| 4096 × 4096 | 15,000 | 33,554,432 | 22,794 | 420 | 640 |
| 4096 × 4096 | 150,000 | 33,554,432 | 167,702 | 230 | 320 |

A crowded exposure is slower to encode because it's coded sparsely first, to find which is smaller.

Two whole recordings take these times, in seconds. The small one has 50,000 exposures of 576 × 576,
and is trained on 500. The large one has 400 of 5760 × 4092, and is trained on 40.

| Recording | Training | `encode` | `decode_into` | `decode` | Just reading the exposures |
|-|-:|-:|-:|-:|-:|
| Small | 0.03 | 3.0 | 1.3 | 1.6 | 2.0 |
| Large | 0.3 | 1.8 | 1.1 | 2.2 | 1.1 |

## What's proved
- Given how often each pixel fired, exactly those that reach the chosen share are picked as hot.
  Counting the firings is only tested.
- A packet is decoded only if its checksum is right for the model's fingerprint. If it's wrong,
  `decode_into` leaves your buffer alone. A decoded exposure has one count for each pixel.
- Three steps lose nothing, for any count: a hot pixel's difference from its usual count, the split
  of a number into a bucket and low bits, and one pixel's Rice code in dense coding. The faster code
  that stands in for the last two is only tested: the decoder's tables of common counts, and the
  writing and reading of many small dense counts at once.

## What's only tested
- **Whole exposures come back exactly,** with the trained model or a saved copy, on generated
  exposures, on a detector of 5760 × 4092, and at the limit of each side.
- Packets match a plain encoder written from FORMAT.md, byte for byte, and are dense exactly when
  that's smaller.
- Training, and decoding of real and forged packets, give the same answers as plain versions. The two
  recordings give the same model and packets as this package's first version did.
- A commoner shape's code is never longer, and random hits take within 6% of their entropy in a test
  with two rates.
- Damaged packets and models, and another model's packets, are refused. That rests on a 32-bit
  checksum, which misses about one random change in four billion and doesn't stop forgery.
- Forged packets and models cause no panic. Indexes and sums that aren't proved safe are checked at
  run time.

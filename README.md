# electrons
A lossless coder for nearly empty electron microscope exposures, as a Stet package.

It learns a model from training exposures: each region's hit rate, the common shapes of clusters of
hits, and which pixels fire constantly. Each exposure then becomes a packet of gaps and shapes, with
a separate stream for those *hot* pixels. A crowded exposure is coded densely whenever that's
smaller. Any packet can be decoded with the model alone. FORMAT.md describes the bytes.

## Using it
Add it to your program with `stet add PATH lab/electrons`, where PATH is this folder.

```stet
import lab/electrons

// An exposure is a 16-bit count for each pixel, row by row. Pixel 7 of this detector is stuck.
fn exposure_with_hit(at: Int) -> List<u16> {
  var counts = List.filled(64 * 64, u16(0))
  counts[7] = 65_535
  counts[at] = 1
  counts
}

fn main() {
  var trainer = electrons.Trainer.new(64, 64)
  for n in 1..=30 { trainer.add(exposure_with_hit(100 * n)) }
  model = trainer.model()

  exposure = exposure_with_hit(1234)
  packet = model.encode(exposure)

  // Keep the saved model with your packets, since nothing else can decode them.
  receiver = electrons.Model.from_bytes(model.to_bytes())
  is_exact = receiver.decode(packet) == exposure
  Console.print("{packet.size} bytes, exact: {is_exact}, hot: {model.hot_pixels()}")
}
```
That prints `7 bytes, exact: true, hot: [(7, 0)]`.

| Call | What it does |
|-|-|
| `Trainer.new(width, height)` | Starts training. Each side is from 1 to 65,536 |
| `trainer.add(exposure)` | Keeps the exposure's hits, at 2 bytes each (4 for a count over 62), and 2 bytes for each region. Fails with `WrongSize` |
| `trainer.model(hot_percent: 50)` | Learns a model. A pixel is hot if it fired in at least that share of the exposures. Fails with `NoExposures` |
| `model.encode(exposure)` | Returns a packet. Fails with `WrongSize` |
| `model.decode(packet)` | Returns the exposure. Fails with `BadPacket` if the packet is damaged or is another model's |
| `model.decode_into(packet, edit buffer)` | The same, into a buffer that you reuse, which is faster |
| `model.to_bytes()`, `Model.from_bytes(bytes)` | Saves and loads a model. Loading fails with `BadModel` |
| `model.width()`, `height()`, `hot_pixels()` | Say what it was trained on, and what it found |
| `coding_of(packet)` | Says whether a packet is `:sparse` or `:dense` |

- Train on a few dozen exposures or more. A poor model makes packets larger, and never inexact.
- Train on typical exposures. Rates are means, so one crowded exposure can outweigh many faint ones.
- A packet doesn't hold its own length, so store that beside it in a file or a stream.
- A model never changes, so to use every core, write `parallel.map(exposures, e => model.encode(e))`.
- A decoded exposure takes 2,048 bytes for each region, which is one byte of a saved model. So check
  the width and height of a model that you don't trust. A forged packet for such a model can make the
  decoder use over 100 times the packet's size as well, before it's refused.

The demo and the benchmarks use a simulated detector:

    stet build demo/main.stet -o tmp/demo && tmp/demo
    stet build demo/bench.stet -o tmp/bench && tmp/bench
    stet build demo/recordings.stet -o tmp/recordings && tmp/recordings

## Size and speed
These are from the benchmarks, on one core of a shared server that reads memory at about 16 GB/s. Its
runs differ by a third or more. Nothing has been measured on a real microscope's data.

| Detector | Electrons | Raw bytes | Packet bytes | Encoded a second | Decoded a second |
|-|-:|-:|-:|-:|-:|
| 576 × 576 | 30 | 663,552 | 70 | 27,000 | 70,000 |
| 576 × 576 | 300 | 663,552 | 473 | 21,000 | 63,000 |
| 576 × 576 | 3,000 | 663,552 | 3,401 | 12,000 | 21,000 |
| 576 × 576, crowded | 200,000 | 663,552 | 68,541 | 800 | 4,000 |
| 4096 × 4096 | 15,000 | 33,554,432 | 22,794 | 420 | 640 |
| 4096 × 4096 | 150,000 | 33,554,432 | 167,702 | 230 | 320 |

A crowded exposure is slower to encode because it's coded sparsely first, to find which is smaller.

Two whole recordings take these times, in seconds. The small one has 50,000 exposures of 576 × 576,
and is trained on 500. The large one has 400 of 5760 × 4092, and is trained on 40.

| Recording | Training | `encode` | `decode_into` | `decode` | Just reading the exposures |
|-|-:|-:|-:|-:|-:|
| Small | 0.03 | 3.0 | 1.3 | 1.6 | 2.0 |
| Large | 0.3 | 1.8 | 1.1 | 2.2 | 1.1 |

## What's proved
These hold of the code that runs, with its tables and fast paths, for a detector of any size.

- **Every count comes back.** With any model, `encode` accepts every exposure of the right size, and
  `decode` returns just that exposure. So does `decode_into`, whatever its buffer held.
- **A saved model loads as the very same model,** so a receiver needs only that and a packet.
- **Nothing else loads.** Any bytes that `from_bytes` accepts are just what `to_bytes` writes for that
  model, so loading and saving a model never changes its fingerprint.
- **A pixel is hot exactly when it fired often enough.** `hot_pixels` has just those whose count was
  over 0 in at least the chosen share of the exposures that were added.
- **A packet is dense exactly when that takes fewer bytes** than the encoder's sparse coding, where
  dense coding has each region's cheapest mode. That the sparse coding is small is only tested.
- **A packet is never larger** than the raw counts, plus half a byte for each region, plus 5 bytes.
- **No bytes can crash or hang the decoder.** `from_bytes`, `decode` and `decode_into` return a result
  or an error for any bytes, with any model that loads. `encode` and `Trainer.add` do for any
  exposure, and `to_bytes` for any model. This assumes that there's enough memory, and a forged model
  can ask for an exposure of 8 GiB.
- **Nothing is decoded or loaded unless its checksum is right,** which for a packet starts from the
  model's fingerprint. If it's wrong, or the buffer's size is, `decode_into` leaves your buffer alone.
- **A commoner shape's code is never longer,** given how often each shape was seen. Counting the
  shapes, and passing those counts on to make the model's code, are only tested.

The claims are in proved.stet and electrons.stet, apart from the last, which is on `Code.learn` in
coder/prefix.stet. They rely on the claims of `std` and `cursor`, and on two constant tables that the
build checks. The lemmas are in proofs/ and coder/proofs/. To read a file without its claims and
proofs, run `stet doc FILE --code`.

## What's only tested
- **`Trainer.model` doesn't panic,** and takes memory in proportion to the hits and the hot pixels.
  It's proved not to hang, and the rest of what's proved holds when it returns. Its indexes and sums
  are checked at run time, as is that each code is complete and the hot pixels are in order.
- **What else training learns:** the rates, the usual counts and the order of the codes' lengths agree
  with a plain count of the exposures. A mistake there would make packets larger, and never inexact.
  Random hits take within 6% of their entropy in a test with two rates.
- **The bytes are those of FORMAT.md.** The proofs show that the encoder and the decoder agree, and
  leave open which hits form a cluster, which bits each prefix code has, and which of two equal modes
  is picked. Packets match a plain encoder written from FORMAT.md, byte for byte, and the two
  recordings give the same model and packets as this package's first version did.
- **Damaged packets and models, and another model's packets, are refused.** That rests on a 32-bit
  checksum, which misses about one random change in four billion and doesn't stop forgery.
- **A packet that can't be read is refused, even with the right checksum:** one with too few bits or
  too many, a count over 65,535, or a cluster outside its region. Some others that no encoder would
  write are accepted, as NOTES.md says.

The tests also try what's proved: on generated exposures, on a detector of 5760 × 4092, at the limit of
each side, and on both sides of the fast paths' limits.

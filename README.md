# electrons
This Stet package compresses the exposures of an electron microscope without losing anything. It's for
programs that take thousands of brief exposures in which almost every pixel is zero. On a simulated
detector of 576 × 576, an exposure of 300 electrons shrinks from 663,552 bytes to about 470, and one core
encodes about 20,000 of them a second.

You first train a *model* on a few dozen typical exposures. It learns how often each region is hit, which
shapes the hits make, and which faulty, or *hot*, pixels fire constantly. The model then turns any exposure
into a small *packet*, and turns the packet back into exactly the same counts. You can store packets
yourself, or keep a whole run as one *recording*, which survives damage and can be resumed after a crash.

## Compressing an exposure
Make a program and add the package to it, where PATH is this folder:

    stet new camera tool empty
    cd camera
    stet add PATH lab/electrons

Put this in src/main.stet, and run it with `stet run src/main.stet`:

```stet
import lab/electrons

// An exposure is a 16-bit count for each pixel, row by row. Pixel 7 of this detector is stuck.
fn exposure_with_hit(at: Int) -> List<u16> {
  var counts = List.filled(64 * 64, u16(0))
  counts[7] = 65_535
  counts[at] = 1
  counts
}

fn main() {
  var trainer = electrons.Trainer.new(64, 64)
  for n in 1..=30 { trainer.add(exposure_with_hit(100 * n)) }
  model = trainer.model()

  exposure = exposure_with_hit(1234)
  packet = model.encode(exposure)

  // Keep the saved model with your packets, since nothing else can decode them.
  receiver = electrons.Model.from_bytes(model.to_bytes())
  is_exact = receiver.decode(packet) == exposure
  Console.print("{packet.size} bytes, exact: {is_exact}, hot: {model.hot_pixels()}")
}
```
It prints `7 bytes, exact: true, hot: [(7, 0)]`. The exposure's 8,192 bytes became 7 and came back exactly,
and the model found the stuck pixel.

## Keeping a run as a recording
A recording holds its models and its packets, so it needs nothing else to be read. It's written in *steps*:
a start, the exposures, any switches to another model, and a finish. The package does no input or output, so
each step gives you bytes to append to your file. **Start each recording in a new or emptied file,** or an
old run's pictures can pass for the new one's.

Add this function to the program above, and call `record_and_read(model)` at the end of `main`:

```stet
fn record_and_read(model: electrons.Model) {
  // Each step returns bytes to append to your file, for which this list stands in.
  var (recorder, file) = electrons.Recorder.start(model)
  for n in 0..3 { file += recorder.add(exposure_with_hit(1000 + n)) }
  file += recorder.finish()

  file[1180] ^= 1  // This damages exposure 1.

  recording = electrons.Recording.open(file)
  for n in 0..recording.exposure_count() {
    exposure = recording.read(n) catch e {
      Console.print("{n}: {e}")
      continue
    }

    Console.print("{n}: exact: {exposure == exposure_with_hit(1000 + n)}")
  }
}
```
It prints the lines below, since the damage cost only the exposure that it touched.

    0: exact: true
    1: the exposure or its model is damaged
    2: exact: true

## Resuming after a crash
Give `Recorder.resume` the whole file, and append the bytes that it returns before any others. The recorder
then tells you which exposure comes next. Add this function too, and call `crash_and_resume(model)`:

```stet
fn crash_and_resume(model: electrons.Model) {
  var (first, file) = electrons.Recorder.start(model)
  for n in 0..3 { file += first.add(exposure_with_hit(1000 + n)) }
  file.truncate(file.size - 5)  // The program dies while it's writing exposure 2.

  var (recorder, first_bytes) = electrons.Recorder.resume(file)
  file += first_bytes
  next = recorder.exposure_count()
  for n in next..5 { file += recorder.add(exposure_with_hit(1000 + n)) }
  file += recorder.finish()

  recording = electrons.Recording.open(file)
  Console.print("resumed at {next}, and finished with {recording.exposure_count()}")
}
```
It prints `resumed at 2, and finished with 5`.

## What's proved, and what's only tested
Stet's compiler proves these for every input. [The claims in full](#the-claims-in-full) gives their conditions.

- Every count comes back exactly from its packet, with any model, and with a saved copy of that model.
- A pixel is hot exactly when it fired often enough in training.
- An exposure is coded densely, pixel by pixel, exactly when that's smaller than listing its hits. So no
  packet is much larger than the raw counts.
- Given enough memory, no bytes can crash or hang loading a model, decoding a packet, or opening, reading or
  resuming a recording.
- Nothing is decoded or loaded unless its checksum is right.
- A recording gives an exposure only from a packet that was found under that number.

These are only tested. [The tests in full](#the-tests-in-full) says how.

- Training doesn't crash, and the models that it learns make packets small.
- Damaged bytes and another model's packets are refused. That rests on 32-bit checks, which miss about one
  case in four billion, and don't stop deliberate forgery.
- Overwritten bytes cost a recording only the exposures that they touch, or whose model they touch. There's
  one rare exception after resuming.
- A recording that was cut off anywhere can be resumed, and then has every exposure that was written whole,
  and each new one.
- The bytes are those that FORMAT.md describes.

That's all that you need to begin. The rest of this page is for reference.

## The calls
### Models and packets
| Call | What it does |
|-|-|
| `Trainer.new(width, height)` | Starts training. Each side is from 1 to 65,536 |
| `trainer.add(exposure)` | Keeps the exposure's hits, at 2 bytes each (4 for a count over 62), and 2 bytes for each region. Fails with `WrongSize` |
| `trainer.model(hot_percent: 50)` | Learns a model. A pixel is hot if it fired in at least that share of the exposures. Fails with `NoExposures` |
| `model.encode(exposure)` | Returns a packet. Fails with `WrongSize` |
| `model.decode(packet)` | Returns the exposure. Fails with `BadPacket` if the packet is damaged or is another model's |
| `model.decode_into(packet, edit buffer)` | The same, into a buffer that you reuse, which is faster |
| `model.to_bytes()`, `Model.from_bytes(bytes)` | Saves and loads a model. Loading fails with `BadModel` |
| `model.width()`, `height()`, `hot_pixels()` | Say what it was trained on, and what it found |
| `coding_of(packet)` | Says whether a packet is `:sparse` or `:dense` |

- Train on a few dozen exposures or more. A poor model makes packets larger, and never inexact.
- Train on typical exposures. Rates are means, so one crowded exposure can outweigh many faint ones.
- A detector that's only a few pixels wide or high may code larger than a square one.
- A packet doesn't hold its own length, so store that beside it, or use a recording.
- A model never changes, so to use every core, write `parallel.map(exposures, e => model.encode(e))`.
- A decoded exposure takes 2,048 bytes for each region, which is one byte of a saved model. So check
  the width and height of a model that you don't trust. A forged packet for such a model can make the
  decoder use over 100 times the packet's size as well, before it's refused.

### Recordings
| Call | What it does |
|-|-|
| `Recorder.start(model)` | Returns a recorder and the first bytes |
| `recorder.add(exposure)` | Adds the next exposure, numbered from 0. Fails with `WrongSize` |
| `recorder.add_packet(packet)` | The same, from its packet, so that you can encode on every core. Fails with `BadPacket` if the checksum isn't right for the current model |
| `recorder.switch(model)` | Uses that model from here on. Fails with `WrongDetector` for another width or height |
| `recorder.finish()` | Ends the recording. Every later step fails with `Closed`, as does an exposure after 4,294,967,295 |
| `Recording.open(bytes)` | Indexes the bytes, which it borrows. Fails with `NotARecording` if they hold no undamaged start or switch |
| `recording.width()`, `height()`, `exposure_count()`, `is_finished()` | Say what it holds. The count includes damaged exposures |
| `recording.read(number)` | Returns the exposure. Fails with `BadExposure`, which is `:out_of_range` or `:damaged` |
| `recording.read_into(number, edit buffer)` | The same, into a buffer that you reuse. Also fails with `WrongSize` |

- An exposure takes 12 bytes beyond its packet, and each other step takes 16 beyond its model. A packet
  or a model of 2 MiB or more takes 4 more.
- A recording never changes once it's open, so many threads can read it.
- Opening loads each different model, at about 100 KB and 0.1 ms for a small detector. So bytes that
  are all different models take about 100 times their size. Check the width and height of a recording
  that you don't trust before you read it.

### Resuming
| Call | What it does |
|-|-|
| `Recorder.resume(bytes)` | Returns a recorder with the latest model, and the bytes to append first. It keeps none of your bytes |
| `recorder.exposure_count()` | Gives the next exposure's number |

| `resume` fails with | If |
|-|-|
| `NotARecording` | The bytes don't open |
| `Closed.finished` | The recording is finished |
| `TooDamaged.model_lost` | Its latest model is damaged |
| `TooDamaged.out_of_step` | Going on could lose exposures whose steps are out of place, as the limits below say, or its last steps are forged |
| `Closed.full` | It's forged to have more than 4,294,967,295 exposures |

- Pass the whole file, and append the first bytes once, before any step's. Otherwise the new steps aren't
  at their offsets, and can't be read. For the same reason, only one recorder may write to a file.
- If the file ends with a whole step, there are no first bytes, and the recording is the same as if it
  had never stopped. Otherwise there are 4, and the step that was cut off stays in the file, unread.
  If the latest model's step has moved, or seems to have, the first bytes also give that model again.
- Go by `exposure_count`, and not by what you think you wrote. Damage to the last exposures may look like
  a cut, and then their numbers are given out again.

## The limits of recordings
Each step is tied to its offset, so a recording has to start at the beginning of a new or emptied file. It
carries no name for its run, so another recording's steps within it count as forgery, and can give you the
other run's pictures with no error. If you write 40 exposures over an old file of 100 with the same model,
it can open as finished, with 60 of the old pictures, and then you can't resume it. If the old one wasn't
finished, you'd resume at 100.

### Damage and slips
- *Damage* means bytes that are overwritten. It costs only the exposures whose own bytes, or whose model's,
  it touched, with one exception after resuming, which is below.
- A *slip* is a step that's dropped, repeated or swapped. One dropped or repeated step usually costs no other
  exposure, unless it had their model. Swapped steps may cost those between them.
- Bytes that are lost or added inside a step, or several slips, or a slip beside damage, may cost later
  exposures, and look like a cut.

### What resuming promises, and its limits
Once it accepts your file, every exposure that read before still reads, and each one that you add reads back
exactly. Later damage costs a new exposure only if it touches its own bytes or its model's. A recording that
was merely cut off is never refused, however often it has been resumed.

- **An abandoned step can come back,** if later damage or a slip restores just the bytes or the place that it
  lacked. Its number may then give the exposure that was first added under it, or an error, and a switch or a
  finish that comes back may cost later exposures. No single flipped bit brings back a step that was cut off.
- **It all rests on 32-bit checks,** which miss about one case in four billion, and don't stop forgery. A cut
  exposure whose counts were made to spell out steps may be refused.
- **A file with a slip is usually refused,** since new steps would hide any exposure that reads only from a
  step that has moved. So is one that an earlier version resumed after a damaged switch header or copied
  steps. It opens as before, and you go on in a new file.
- **A file that lost a block may open as if it were cut there.** It's refused if two whole exposures lie end to
  end after the last step that opening finds, with numbers that would be given out again. They stay unread,
  since they could be another run's. A lone one's number is given out again. So are those of two that weren't
  written in a row, unless both were made with the last model before them in the file.
- **A damaged latest model is refused, unless that can't be told from a switch that was cut off.** Then resuming
  goes on with the model before. That's so if the model's last bytes became 0 or 255, as resuming leaves them
  after a cut, and no later exposure was made with it. It also goes on with the model before if the switch's
  header is lost, or if the latest exposures were made with that one.

## Size and speed
The demo and the two benchmarks use a simulated detector. Run them from this folder:

    stet build demo/main.stet -o tmp/demo && tmp/demo
    stet build demo/bench.stet -o tmp/bench && tmp/bench
    stet build demo/recordings.stet -o tmp/recordings && tmp/recordings

These numbers are from the benchmarks, on one core of a shared server that reads memory at about 16 GB/s.
Its runs differ by a third or more. Nothing has been measured on a real microscope's data.

| Detector | Electrons | Raw bytes | Packet bytes | Encoded a second | Decoded a second |
|-|-:|-:|-:|-:|-:|
| 576 × 576 | 30 | 663,552 | 70 | 27,000 | 70,000 |
| 576 × 576 | 300 | 663,552 | 473 | 21,000 | 63,000 |
| 576 × 576 | 3,000 | 663,552 | 3,401 | 12,000 | 21,000 |
| 576 × 576, crowded | 200,000 | 663,552 | 68,541 | 800 | 4,000 |
| 4096 × 4096 | 15,000 | 33,554,432 | 22,794 | 420 | 640 |
| 4096 × 4096 | 150,000 | 33,554,432 | 167,702 | 230 | 320 |

A crowded exposure is slower to encode because it's coded sparsely first, to find which is smaller.

Two whole runs take these times, in seconds. The small one has 50,000 exposures of 576 × 576,
and is trained on 500. The large one has 400 of 5760 × 4092, and is trained on 40.

| Run | Training | `encode` | `decode_into` | `decode` | Just reading the exposures |
|-|-:|-:|-:|-:|-:|
| Small | 0.03 | 3.0 | 1.3 | 1.6 | 2.0 |
| Large | 0.3 | 1.8 | 1.1 | 2.2 | 1.1 |

Kept as one recording, they're written and read as fast as that, within the noise. Opening the small
one's 125 MB takes 0.03 seconds, and the slowest bytes that were tried, apart from many different
models, take 0.02 seconds a megabyte. Resuming takes as long as opening, and up to three times as long if
most of the file comes after its last whole step. Bytes that were forged to slow it took up to 0.1 seconds
a megabyte.

## The claims in full
These hold of the code that runs, with its tables and fast paths, for a detector of any size.

- **Every count comes back.** With any model, `encode` accepts every exposure of the right size, and
  `decode` returns just that exposure. So does `decode_into`, whatever its buffer held.
- **A saved model loads as the very same model,** so a receiver needs only that and a packet.
- **Nothing else loads.** Any bytes that `from_bytes` accepts are just what `to_bytes` writes for that
  model, so loading and saving a model never changes its fingerprint.
- **A pixel is hot exactly when it fired often enough.** `hot_pixels` has just those whose count was
  over 0 in at least the chosen share of the exposures that were added.
- **A packet is dense exactly when that takes fewer bytes** than the encoder's sparse coding, where
  dense coding has each region's cheapest mode. That the sparse coding is small is only tested.
- **A packet is never larger** than the raw counts, plus half a byte for each region, plus 5 bytes.
- **No bytes can crash or hang the decoder.** `from_bytes`, `decode` and `decode_into` return a result
  or an error for any bytes, with any model that loads. `encode` and `Trainer.add` do for any
  exposure, and `to_bytes` for any model. This assumes that there's enough memory, and a forged model
  can ask for an exposure of 8 GiB.
- **Nothing is decoded or loaded unless its checksum is right,** which for a packet starts from the
  model's fingerprint. If it's wrong, or the buffer's size is, `decode_into` leaves your buffer alone.
- **A commoner shape's code is never longer,** given how often each shape was seen. Counting the
  shapes, and passing those counts on to make the model's code, are only tested.

These hold of recordings. A step is *in place* if it's at the offset that its header was made for. Steps
aren't in place once bytes before them are dropped or added. Finding steps that aren't in place is only
tested, and can fail.

- **No bytes can crash or hang opening, reading or resuming,** given enough memory, and no step of
  writing can.
- **A step is refused just when it should be, and then changes nothing.** That's for an exposure of the
  wrong size, a packet whose checksum is wrong for the current model, a model of another width or
  height, an exposure when the recording is full, and anything after the finish.
- **Each step has its number and its packet or model,** within 12 bytes an exposure (16 for a packet
  over a megabyte) and 64 for another step. Adding a packet gives the same bytes as adding its exposure.
- **A step whose bytes are untouched and in place is found,** unless earlier bytes pass for a step
  that overlaps it, or for a finish.
- **A number gives only a packet that was found under that number,** and whose checksum is right for
  the last model found before it. If it's the only step found with that number, and the model has the
  recording's width and height, then `read` and `read_into` return exactly the exposure that was encoded.
- **A number is out of range** exactly when it's negative or not below `exposure_count`.
- **A resumed recorder goes on from what opening finds:** with that count, and with the last model found.
  What's proved of each step holds for it too.
- **Its steps are in place, and so is its model,** which is either the last one found or is in the first
  bytes. It's refused unless each number that reads has a step in place too.
- **The 4 bytes that resuming puts after a cut never complete a step that was cut off,** if that's in place
  and after the last one found. That the new steps' bytes don't complete it rests on its 32-bit check, and
  is only tested.
- **A recording whose finish is found is never resumed,** and no other is refused as finished. That the
  reason given is `Closed.finished`, and not `NotARecording`, is only tested.
- **An unfinished recording that ends with a whole step in place can be resumed,** unless its latest model
  is damaged or for another detector, a later switch is damaged or was cut off, or its count is over the
  limit. That one cut inside a step can be resumed is only tested, and so is one with a cut switch.

The claims are in proved.stet, electrons.stet and its parts, and the modules in recordings/. The one on
shapes is on `Code.learn` in coder/prefix.stet. They rely on the claims of `std` and `cursor`, and on two
constant tables that the build checks.

## The tests in full
The following are tested, and not proved.

- **`Trainer.model` doesn't panic,** and takes memory in proportion to the hits and the hot pixels.
  It's proved not to hang, and the rest of what's proved holds when it returns. Its indexes and sums
  are checked at run time, as is that each code is complete and the hot pixels are in order.
- **What else training learns:** the rates, the usual counts and the order of the codes' lengths agree
  with a plain count of the exposures. A mistake there would make packets larger, and never inexact.
  Random hits take within 6% of their entropy in a test with two rates.
- **The bytes are those of FORMAT.md.** The proofs show that the encoder and the decoder agree, and
  leave open which hits form a cluster, which bits each prefix code has, and which of two equal modes
  is picked. Packets match a plain encoder written from FORMAT.md, byte for byte, and the two
  runs give the same model and packets as this package's first version did.
- **Damaged packets and models, and another model's packets, are refused.** That rests on a 32-bit
  checksum, which misses about one random change in four billion and doesn't stop forgery.
- **A packet that can't be read is refused, even with the right checksum:** one with too few bits or
  too many, a count over 65,535, or a cluster outside its region. Some others that no encoder would
  write are accepted, as NOTES.md says.
- **Damage to a recording doesn't pass for a step.** So that it costs only what it touches, and never
  gives another picture, rests on 32-bit checks too. The tests cut a recording at every length, flip
  bits, overwrite it with zeros, noise and its own bytes, and drop, repeat and swap its steps. Another
  recording's steps can pass in the ways that NOTES.md gives. Damage can cost all the later exposures if
  their steps aren't in place.
- **A resumed file opens as one recording,** with every exposure that it had and each new one. The tests
  resume at every length, after repeated crashes, with damage before and after, and with steps dropped,
  repeated and swapped. They also check that no one flipped bit brings back a step that was cut off.
- **Resuming refuses a run that lost a block, and a model whose last four bytes are damaged,** and takes no
  mere cut for either. The tests compare the first with a plain search, and flip and overwrite the second.
- **What opening reports:** the width and height, the count, whether it's finished, and that it's
  refused only for want of a model. So is that it takes time in proportion to the bytes, on 32 MiB that
  are made to be slow. Its memory, and the writer's, were measured by hand.
- **A recording's bytes are those of FORMAT.md,** by a plain writer for steps under 2 MiB.

The tests also try what's proved: on generated exposures, on a detector of 5760 × 4092, at the limit of
each side, and on both sides of the fast paths' limits.

## Working on the package
Check a change with `stet prove --thorough`, and then `stet test --thorough --scripts`. NOTES.md has the rules
that must always hold, and FORMAT.md describes the bytes. To read a file without its claims and proofs, run
`stet doc FILE --code`.

| Where | What's there |
|-|-|
| electrons.stet | What callers import, with training, encoding and decoding |
| recorder.stet, recording.stet, resuming.stet | Its parts that write, read and resume a recording |
| coder/ | The modules for models and packets |
| recordings/ | The modules that frame a recording's steps, find them again, and decide whether resuming is safe |
| proved.stet | The promises that take several calls to state |
| proofs/, coder/proofs/ | The lemmas |
| tests/ | The tests of the whole package, which `stet test` runs. A module's own tests are beside it |
| test/ | The scripts that try it at full size, which only `stet test --scripts` runs |
| demo/ | The demo and the benchmarks |

# Notes

## Rules that must always hold
1. I get back every pixel's count exactly, even from a faulty pixel, and however unlike the training
   exposures mine is. The model alone is enough for any exposure, in any order, and a saved model
   works just as the one that I trained.
2. A pixel is treated as constantly firing because of how often it fired in training, and for no
   other reason.
3. An exposure is coded densely exactly when that's smaller.
4. A shape never has a longer code than one that was rarer in training. (A lone hit isn't a shape,
   and is told by its gap's code.)
5. No bytes can crash or hang loading a model, decoding a packet, or opening, reading or resuming a
   recording.
6. Damaged bytes, steps out of place or the wrong model never get me a wrong picture. Exposure n of a
   recording is exactly the one that I added under that number, or an error.
7. A cut or damage costs me only the exposures whose own bytes, or whose model's bytes, it touched.
   Damage means bytes that are overwritten.
8. The one exception to rules 6 and 7 is an abandoned step, which comes back if later damage or a slip
   restores just the bytes or the place that it lacked. An exposure that comes back may replace or cost
   the new one with its number, and a switch or a finish may cost later ones. No single flipped bit
   brings back a step that was cut off.
9. Writing and resuming only append. I never have to change or remove a byte that's already in my file.
10. Once resuming accepts my file, every exposure that read before still reads, and each one that I add
    reads back exactly. Rule 7 holds for the new ones, whatever befell the file before.
11. A recording that was merely cut off, and has nothing forged in it, is never refused for resuming,
    however often it has been resumed.
12. Files that earlier versions wrote or resumed still give every exposure that they rightly gave.

## Other rules
- One training exposure is enough.
- A region's rate is pulled toward the whole detector's until it has seen a few clusters.
- A model doesn't adapt after training. If the dose or the faulty pixels change, train a new one.
- With a right checksum, a packet that no encoder would write may decode: one with clusters that
  overlap (the later one wins), cover a hot pixel (the cluster wins), aren't joined or have a count of
  0, or with a longer way to write a lone hit or a group's end.
- A recorder's memory doesn't grow with the run, and opening takes memory in proportion to the bytes.
- A recording that's cut off opens as unfinished, with just the exposures whose bytes are all there.
- Bytes after the finish are ignored.
- Another recording's steps can pass for a recording's own if they lie at the very offsets where they
  were written, if they're spliced on exactly at the end of its last good step, or if none of its steps
  is left in place.
- A full recording can be resumed, to switch or finish.

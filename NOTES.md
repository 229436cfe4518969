# Notes

## Open questions about the spec
- **Should a recording carry a name for its run?** The same steps always give the same bytes, so only
  a step's place in the file ties it to its run. Another recording's steps can pass for this one's if
  they lie at the very offsets where they were written, as an older file's stale disk block might, if
  they're spliced on exactly at the end of this one's last good step, or if none of this one's steps is
  left in place. That's treated as forgery. A number that the caller gives each run would expose it.

## Rules that must always hold
1. I get back every pixel's count exactly, even from a faulty pixel, and however unlike the training
   exposures mine is.
2. I can decode any exposure with the model alone, in any order, and a saved model works just as the
   one that I trained.
3. A pixel is treated as constantly firing because of how often it fired in training, and for no
   other reason.
4. An exposure is coded densely exactly when that's smaller.
5. Damaged bytes, or the wrong model, get me an error and not a crash or a wrong picture.
6. A shape never has a longer code than one that was rarer in training. (A lone hit isn't a shape,
   and is told by its gap's code.)
7. Exposure n of a recording is exactly the one that I added under that number, or an error, and
   never another picture.
8. A cut or damage costs me only the exposures whose own bytes, or whose model's bytes, it touched.
9. No bytes can crash or hang opening or reading a recording.

## Other rules
- By default a pixel is hot if it fired in at least half of the training exposures.
- One training exposure is enough, and crowded ones count toward the rates.
- A region's rate is pulled toward the whole detector's until it has seen a few clusters.
- A model doesn't adapt after training. If the dose or the faulty pixels change, train a new one.
- A packet is never larger than the raw counts, plus half a byte for each region, plus 5 bytes.
- With a right checksum, a packet that no encoder would write may decode: one with clusters that
  overlap (the later one wins), cover a hot pixel (the cluster wins), aren't joined or have a count of
  0, or with a longer way to write a lone hit or a group's end.
- Callers check an untrusted model's size themselves, and so an untrusted recording's.
- A recording's earlier bytes never change, and its writer's memory doesn't grow with the run.
- A refused step leaves a recording as it was, and every step after the finish is refused.
- Beyond its packets and saved models, a recording takes at most 12 bytes an exposure (16 for a packet
  over a megabyte), and 64 for each other step. It holds up to 4,294,967,295 exposures.
- A recording that's cut off opens as unfinished, with just the exposures whose bytes are all there.
  Damage to its last steps may look like a cut. Bytes after the finish are ignored.
- Opening is refused only if the bytes hold no undamaged start or switch, and takes time and memory in
  proportion to the bytes.
- If steps' bytes are dropped, repeated or swapped, each number gives its own exposure or an error.

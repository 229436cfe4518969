# Notes

## Open questions about the spec
- **Should a cut exposure whose counts spell out two whole steps be resumed?** It's merely cut, so rule 13
  says yes. But its bytes are just those of a run that lost a block, which has to be refused. Today it
  counts as forgery, and is refused. Counts do that only if they're made to.
- **Is it acceptable to refuse a file that an earlier version resumed out of place?** That version did so
  after a damaged switch header or copied steps. Such a file reads as before, but new steps in place would
  hide those exposures. To go on with it, opening would have to trust moved steps between ones in place.

## Rules that must always hold
1. I get back every pixel's count exactly, even from a faulty pixel, and however unlike the training
   exposures mine is.
2. I can decode any exposure with the model alone, in any order, and a saved model works just as the
   one that I trained.
3. A pixel is treated as constantly firing because of how often it fired in training, and for no
   other reason.
4. An exposure is coded densely exactly when that's smaller.
5. Damaged bytes, or the wrong model, get me an error and not a crash or a wrong picture.
6. A shape never has a longer code than one that was rarer in training. (A lone hit isn't a shape,
   and is told by its gap's code.)
7. Exposure n of a recording is exactly the one that I added under that number, or an error, and
   never another picture. The one exception is an abandoned step, which comes back if later damage or a
   slip restores just the bytes or the place that it lacked. Its number may then give the exposure that
   was first added under it. No single flipped bit brings back a step that was cut off.
8. A cut or damage costs me only the exposures whose own bytes, or whose model's bytes, it touched.
   Damage means bytes that are overwritten. The one exception is rule 7's: an exposure that comes back
   may cost the new one with its number, and a switch or a finish may cost later ones.
9. No bytes can crash or hang opening, reading or resuming a recording.
10. Resuming only appends. I never have to change or remove a byte that's already in my file.
11. A recording that's never resumed has the same bytes as before there was resuming, and is written
    and read as fast.
12. Once resuming accepts my file, every exposure that read before still reads, and each one that I add
    reads back exactly. Rule 8 holds for the new ones, whatever befell the file before.
13. A recording that was merely cut off is never refused, however often it has been resumed.
14. Files that earlier versions wrote or resumed still give every exposure that they rightly gave.

## Other rules
- By default a pixel is hot if it fired in at least half of the training exposures.
- One training exposure is enough, and crowded ones count toward the rates.
- A region's rate is pulled toward the whole detector's until it has seen a few clusters.
- A model doesn't adapt after training. If the dose or the faulty pixels change, train a new one.
- A packet is never larger than the raw counts, plus half a byte for each region, plus 5 bytes.
- With a right checksum, a packet that no encoder would write may decode: one with clusters that
  overlap (the later one wins), cover a hot pixel (the cluster wins), aren't joined or have a count of
  0, or with a longer way to write a lone hit or a group's end.
- Callers check an untrusted model's size themselves, and so an untrusted recording's.
- A recording's earlier bytes never change, and its writer's memory doesn't grow with the run.
- A refused step leaves a recording as it was, and every step after the finish is refused.
- Beyond its packets and saved models, a recording takes at most 12 bytes an exposure (16 for a packet
  over a megabyte), and 64 for each other step. It holds up to 4,294,967,295 exposures.
- A recording that's cut off opens as unfinished, with just the exposures whose bytes are all there.
  Damage to its last steps may look like a cut. Bytes after the finish are ignored.
- Opening is refused only if the bytes hold no undamaged start or switch, and takes time and memory in
  proportion to the bytes.
- If steps' bytes are dropped, repeated or swapped, each number gives its own exposure or an error.
- A recording carries no name for its run. Each is started in a new or emptied file, and another
  recording's steps within it count as forgery. They can pass for its own if they lie at the very offsets
  where they were written, if they're spliced on exactly at the end of its last good step, or if none of
  its steps is left in place.
- A full recording can be resumed, to switch or finish.

# Notes

## Open questions about the spec
- **What rate is "constantly firing"?** The spec gives no number. It's taken as firing in at least
  half of the training exposures, and the caller can choose another share.
- **How large is a count?** It's taken as 0 to 65,535, the 16 bits that counting detectors put out.
- **How fast is "a rapid stream"?** The spec gives no size or rate. The aim here is for one core to
  code a nearly empty exposure about as fast as it can read it from memory.

## Rules that must always hold
1. I get back every pixel's count exactly, even from a faulty pixel, and however unlike the training
   exposures mine is.
2. I can decode any exposure with the model alone, in any order, and a saved model works just as the
   one that I trained.
3. A pixel is treated as constantly firing because of how often it fired in training, and for no
   other reason.
4. An exposure is coded densely exactly when that's smaller.
5. Damaged bytes, or the wrong model, get me an error and not a crash or a wrong picture.
6. A shape never has a longer code than one that was rarer in training. (A lone hit has no shape
   code, and is told by its gap's.)

## Other rules
- With one or two training exposures, every pixel that fired is hot at the default share.
- A region's rate is pulled toward the whole detector's until it has seen a few clusters.
- A model doesn't adapt after training. If the dose or the faulty pixels change, train a new one.
- A packet is never larger than the raw counts, plus half a byte for each region, plus 5 bytes.

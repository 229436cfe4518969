# Notes

## Open questions about the spec
- **What rate is "constantly firing"?** The spec gives no number. It's taken as firing in at least
  half of the training exposures, and the caller can choose another share.
- **How large is a count?** It's taken as 0 to 65,535, the 16 bits that counting detectors put out.
- **How fast is "a rapid stream"?** The spec gives no size or rate. The aim here is for one core to
  code a nearly empty exposure about as fast as it can read it from memory. A crowded one is
  about 30 times slower.
- **Should training refuse too few exposures?** One is enough today. With one or two, every pixel that
  fired is hot at the default share, which can double the packets' size.
- **Should crowded exposures count toward the rates?** They do today, though they'd be coded densely.
  One among 50 exposures of 100 electrons makes the others' packets 60% larger.
- **Should the decoder refuse every packet that no encoder would write?** Today, if the checksum is
  right, it accepts clusters that overlap (the later one wins), cover a hot pixel (the cluster wins),
  aren't joined or have a count of 0, and longer ways to write a lone hit or a group's end. Refusing
  them would expose a faulty encoder, at some cost in speed, and wouldn't stop a forger.
- **Is a lone hit a shape, for "common shapes get short codes"?** Rule 6 leaves it out. If 60% of the
  clusters are pairs and 40% are lone hits, a pair often takes one bit more.

## Rules that must always hold
1. I get back every pixel's count exactly, even from a faulty pixel, and however unlike the training
   exposures mine is.
2. I can decode any exposure with the model alone, in any order, and a saved model works just as the
   one that I trained.
3. A pixel is treated as constantly firing because of how often it fired in training, and for no
   other reason.
4. An exposure is coded densely exactly when that's smaller.
5. Damaged bytes, or the wrong model, get me an error and not a crash or a wrong picture.
6. A shape never has a longer code than one that was rarer in training. (A lone hit has no shape
   code, and is told by its gap's.)

## Other rules
- A region's rate is pulled toward the whole detector's until it has seen a few clusters.
- A model doesn't adapt after training. If the dose or the faulty pixels change, train a new one.
- A packet is never larger than the raw counts, plus half a byte for each region, plus 5 bytes.

# Reviews

## 2027-01-08, at 4b573b2
Two bugs, both in resuming a damaged recording. A, B and R are those of the resuming ticket, and of
tests/runs.tests. En has pixel 7 at 65,535 and pixel 1000 + n at n + 1. To *flip* a byte is `^= 1`.

### Bugs
1. **Two flipped bits, with a resume between them, lose everything written after the resume.**
   - Input: take R's first 2,359 bytes, which end with the switch to B, and flip byte 1,221, in that
     switch's header. Resume, switch to A, add E3 to E1002, and finish. All 1,003 read back. Now flip
     byte 1,192, which is E2's first.
   - Right answer: finished, with 1,003 exposures, of which only number 2 is damaged. Rule 8 says so,
     since neither flip touched E3 to E1002 or their model. That's the answer if both flips come after
     the resume.
   - What it did: it opened as unfinished, with 2 exposures and no error. Resuming again gave out number
     2. A second flip at any of 1,192 to 1,195, 1,213 to 1,220, 1,225 to 1,228 or 2,355 to 2,358 loses
     the same 1,000.
2. **Damage to the latest model's last four bytes resumes with an older model.**
   - Input: take R's first 2,415 bytes, flip any one bit of bytes 2,355 to 2,358, which end saved model
     B, and resume. The switch's header, E3 and E4 are untouched.
   - Right answer: `TooDamaged.model_lost`, as for a flip in any other byte of B. README.md and NOTES.md
     say that a damaged latest model is refused, and make an exception only for a lost header.
   - What it did: it resumed at 5 with model A, with no warning, and refused B's packet of E5. An
     exposure that's added with `add` does read back.

### For the owner to decide
Each was seen, and none is counted as a bug.
- **Should later exposures survive damage beside a dropped or repeated step?** Record E0 to E999 with A,
  finish, and drop E10's step: 999 read. Flip byte 1,341, in E9's header, and it opens as unfinished with
  9. With no damage, dropping the first step after a resumed cut in E10 leaves 10, and so does writing 5
  bytes of E10's step and then all of it. The rule on dropped steps allows errors, but these look like cuts.
- **Should a slip with the first bytes cost the rest of the run?** Resume R's first 1,200 bytes, append the
  first bytes twice or not at all, add 1,000 exposures and finish. It opens as unfinished with 2. README.md
  warns of this, and a caller who leaves them out won't notice until a crash falls inside a step.
- **Is it acceptable that damage can bring back a cut step?** (It's open in NOTES.md.) Plain zeros, as a
  second crash may leave, can do it. After R's first 1,192 bytes, add an exposure with pixel 7 at 65,535
  and pixel 384 at 1, and cut its last byte. Resume, add E2, and zero all from byte 1,210. Number 2 gives
  the abandoned picture, with no error. Or resume R's first 2,430 bytes, add 1,000 exposures, finish, and
  set byte 2,430 to 245. It opens as finished with 5.
- **Should a damaged last exposure's number be given out again?** Flip byte 2,411 of R's first 2,415, and
  resuming gives 4, though five were written whole. NOTES.md says so.
- Already settled or stated, and still so: 40 exposures over an old file of 100 open with the old
  pictures, 11.6 MB of different models take 1.2 GB to open, and a 4 MB model of 65,536 × 65,536 loads.

### Tried, with nothing more found
- 5,000 random runs with 80,439 crashes and resumes, with repeated exposures and models, sides from 1 to
  100, and exposures from empty to full. All were exact, and hot pixels matched a plain count at 8 shares.
- Resuming after every single flipped bit of R, and of its first 2,359 and 2,415 bytes.
- A recording after a copy of itself, one after a cut start, and one with a long tail of zeros.
- Noise as the only training exposure, at 65,536 × 1, 1 × 65,536, 65,536 × 33 and 5760 × 4092, then cut
  and resumed. The last trained in 4.5 s, opened in 0.63 s and resumed in 0.73 s.
- A million training exposures (0.6 s), and a million steps with equal or far-spaced numbers (0.1 s).

## 2027-01-08, again, at 13a5537
Two more bugs, both in resuming a damaged recording. The code is the same as above, and so are A, B, R, En
and *flip*. Xp has pixel 7 at 65,535 and pixel p at 1.

### Bugs
3. **After one flipped bit and a cut, resuming succeeds, and nothing that's written afterward can be read.**
   Unlike bug 1, it takes no damage after the resume, and it can give a wrong picture.
   - Input: write R as far as the switch to B, add X133, and cut its last byte, which leaves 2,383. Flip byte
     1,221. Resume, which gives number 3, and append the first bytes. Add E3 to E1002, and finish.
   - Right answer: finished, with E0 to E1002, as it is with X134 or without the flip. The ticket says that
     the file opens as one recording, and by rule 8 the new steps, which nothing touched, can't be lost.
   - What it did: it opened as unfinished, with 4 exposures, of which number 3 is damaged. Resuming again
     gave out number 4. Any bit of bytes 1,221 to 1,224 does that, and so do 16 of the 4,088 Xp tried.
   - With a switch to A in place of B, and X384, **number 3 gives the abandoned X384**, with no error, and
     not E3. That's against rule 7.
   - Misplaced steps do it too, with no flip. Swap E2's step with the switch, and the same 1,000 are lost. Or
     record E0 to E3 and X384 with A, put the steps in the order 0, 2, 3, 1, 4, and cut the last byte. Resume,
     add E4 to E1003, and finish. Those are all lost, number 4 gives X384, and E2 and E3, which read before
     the resume, no longer do.
   - A milder case: record E0 to E5 and X384 with A, drop E1's and E4's steps, and cut the last byte.
     Resuming is refused as `out_of_step`, though with X385 it goes on and all the new exposures read.
4. **Damage before a resume, and a flip within that same damage after it, lose all the new exposures.** It's
   like bug 1, but has no switch.
   - Input: record E0 to E5 with A, which takes 1,276 bytes. Overwrite the last 42 with bytes 1,171 to 1,212.
     Resume, which gives number 4, add E4 to E1003, and finish. All 1,004 read back. Now flip byte 1,234.
   - Right answer: still finished, with all 1,004, by rule 8. That byte is no exposure's own, nor a model's.
   - What it did: it opened as unfinished, with 4 exposures and no error. A flip at any of 1,213 to 1,216,
     1,234 to 1,237 or 1,255 to 1,258 loses the new exposures too.

### For the owner to decide
Each was seen, and none is counted as a bug.
- **Should a whole, undamaged exposure's number be given out again?** Record E0 to E2 and X384 with A, and
  drop E2's step. It opens with 2, and resuming gives 2. Add E2 to E9 and finish, and all 10 read. If E1's
  step is then repeated, it opens as unfinished with 4, and number 3 gives X384, with no error.
- **Should two slips far apart cost all that's between them?** Record E0 to E999 with A, and finish. Drop
  E600's step and repeat E990's, which is as long, and 390 are damaged. README.md says that such a step
  "usually costs no other exposure".
- **Should a block that a copy skipped cost the rest of the run?** Remove bytes 4,096 to 8,191 of that
  recording, as it was written. It opens as unfinished with 134, and nothing shows that more are there.
- **Is a 32-bit check enough for "a recording that was merely cut off is never refused"?** README.md names
  this gap. I searched for the numbers here, and chance would meet such a case one time in four billion.
  Train on one empty exposure of 1024 × 1024, record 44,893 empty ones, and write 8 bytes of the finish.
  Resume, and write 100 bytes of an exposure whose pixels are 2 below 9,928, and then 1 below 131,072.
  Resuming is now refused as finished.
- **Do very narrow detectors matter?** The same 300 random hits take 355 bytes at 256 × 256, 466 at
  16,384 × 4, and 542 at 65,536 × 1. They're exact in each.

### Tried, with nothing more found
All of it was from a separate program that added the package by `stet add`.
- README.md's three examples, which print what it says.
- A recording of over 4 GiB, cut and resumed at 12 lengths around 2^32. It took 0.7 s to open or to resume.
- Packets of 2 MiB and a byte either side, and a model of 6 MB, cut and resumed at 141 lengths near their ends.
- Training, recording and resuming at 65,536 × 65,536, with a stuck column.
- Training on 40 crowded exposures of 5760 × 4092. The model took 37 s and 4 GB, and saved as 137 MB.
- 60,000 random runs with 782,613 resumes, which mixed cuts and switches with flips, zeros, 255s, noise and
  copies of the file's own bytes, against a plain list of the steps. 31 broke rule 7 or 8. In 27, the file's
  own steps had been copied over it, as in bug 4. In 3, a second flip undid the first after a resume, and in
  1, damage completed a cut step, as NOTES.md says it can.

## 2027-01-08, since those reviews
Bugs 1 to 4 are fixed, and their inputs are in tests/mishaps.tests and tests/lost_models.tests. The owner has
settled the questions above, and README.md and NOTES.md have the answers.

# Reviews

## 2027-01-08, at 4b573b2
Two bugs, both in resuming a damaged recording. A, B and R are those of the resuming ticket, and of
tests/runs.tests. En has pixel 7 at 65,535 and pixel 1000 + n at n + 1. To *flip* a byte is `^= 1`.

### Bugs
1. **Two flipped bits, with a resume between them, lose everything written after the resume.**
   - Input: take R's first 2,359 bytes, which end with the switch to B, and flip byte 1,221, in that
     switch's header. Resume, switch to A, add E3 to E1002, and finish. All 1,003 read back. Now flip
     byte 1,192, which is E2's first.
   - Right answer: finished, with 1,003 exposures, of which only number 2 is damaged. Rule 8 says so,
     since neither flip touched E3 to E1002 or their model. That's the answer if both flips come after
     the resume.
   - What it did: it opened as unfinished, with 2 exposures and no error. Resuming again gave out number
     2. A second flip at any of 1,192 to 1,195, 1,213 to 1,220, 1,225 to 1,228 or 2,355 to 2,358 loses
     the same 1,000.
2. **Damage to the latest model's last four bytes resumes with an older model.**
   - Input: take R's first 2,415 bytes, flip any one bit of bytes 2,355 to 2,358, which end saved model
     B, and resume. The switch's header, E3 and E4 are untouched.
   - Right answer: `TooDamaged.model_lost`, as for a flip in any other byte of B. README.md and NOTES.md
     say that a damaged latest model is refused, and make an exception only for a lost header.
   - What it did: it resumed at 5 with model A, with no warning, and refused B's packet of E5. An
     exposure that's added with `add` does read back.

### For the owner to decide
Each was seen, and none is counted as a bug.
- **Should later exposures survive damage beside a dropped or repeated step?** Record E0 to E999 with A,
  finish, and drop E10's step: 999 read. Flip byte 1,341, in E9's header, and it opens as unfinished with
  9. With no damage, dropping the first step after a resumed cut in E10 leaves 10, and so does writing 5
  bytes of E10's step and then all of it. The rule on dropped steps allows errors, but these look like cuts.
- **Should a slip with the first bytes cost the rest of the run?** Resume R's first 1,200 bytes, append the
  first bytes twice or not at all, add 1,000 exposures and finish. It opens as unfinished with 2. README.md
  warns of this, and a caller who leaves them out won't notice until a crash falls inside a step.
- **Is it acceptable that damage can bring back a cut step?** (It's open in NOTES.md.) Plain zeros, as a
  second crash may leave, can do it. After R's first 1,192 bytes, add an exposure with pixel 7 at 65,535
  and pixel 384 at 1, and cut its last byte. Resume, add E2, and zero all from byte 1,210. Number 2 gives
  the abandoned picture, with no error. Or resume R's first 2,430 bytes, add 1,000 exposures, finish, and
  set byte 2,430 to 245. It opens as finished with 5.
- **Should a damaged last exposure's number be given out again?** Flip byte 2,411 of R's first 2,415, and
  resuming gives 4, though five were written whole. NOTES.md says so.
- Already settled or stated, and still so: 40 exposures over an old file of 100 open with the old
  pictures, 11.6 MB of different models take 1.2 GB to open, and a 4 MB model of 65,536 × 65,536 loads.

### Tried, with nothing more found
- 5,000 random runs with 80,439 crashes and resumes, with repeated exposures and models, sides from 1 to
  100, and exposures from empty to full. All were exact, and hot pixels matched a plain count at 8 shares.
- Resuming after every single flipped bit of R, and of its first 2,359 and 2,415 bytes.
- A recording after a copy of itself, one after a cut start, and one with a long tail of zeros.
- Noise as the only training exposure, at 65,536 × 1, 1 × 65,536, 65,536 × 33 and 5760 × 4092, then cut
  and resumed. The last trained in 4.5 s, opened in 0.63 s and resumed in 0.73 s.
- A million training exposures (0.6 s), and a million steps with equal or far-spaced numbers (0.1 s).

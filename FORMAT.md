# The format, version 1
Bits fill each byte from its lowest, and a number of n bits is written lowest bit first. Numbers of
several bytes are little-endian. The checksum is CRC-32C.

The detector is divided into *regions* of 32 by 32 pixels, which are numbered row by row. Those at
the right and bottom edges may be smaller.

## A model
| Bytes | What |
|-|-|
| 5 | `SECC`, and the version, 1 |
| 4, 4 | The width and the height, each from 1 to 65,536 |
| 1 for each region | Its *scale*, from 0 to 16 |
| LEB128 | The number of hot pixels, in as few bytes as it takes |
| 2, 2, 2 for each | Its x, its y and its usual count. They're in order of y and then x |
| 17, 1025, 33, 33 | The codes for tokens, shapes, counts and hot pixels, whose symbols have 5, 11, 6 and 6 bits |
| 4 | The checksum of all the above, which is the model's *fingerprint* |

A **code** is a length from 0 to 12 for each symbol, two to a byte with the low half first, and then
a byte with the length of the *escape*. They make a complete canonical prefix code, as in DEFLATE,
in which the escape is the last symbol. Each code is written highest bit first. A symbol of length 0
is written as the escape, and then the symbol's own bits.

A **number** of 16 bits is written with a code as follows. Let d be how many low bits must be dropped
to bring it under 8. Write the symbol 4d plus what's left, and then the d bits.

## A packet
A packet is one bit, which is 0 for sparse or 1 for dense, then that coding, then zeros to fill the
last byte. It ends with the checksum of those bytes, continued from the model's fingerprint. An
encoder uses dense coding if that takes fewer bytes.

### Sparse coding
First is the **hot stream**. For each hot pixel, take its count minus its usual count, wrapped to a
signed 16 bits. The differences 0, -1, 1, -2… are written as the numbers 0, 1, 2, 3…, in the hot
pixels' code. For all that follows, hot pixels aren't hits.

Then there's a **group** for each scale that some region has, from the lowest. Pixel (x, y) of a
group's region n, counting from 0, is its *slot* 1024n + 32y + x. Each hit, in order of slots, that
isn't in an earlier cluster is the anchor of a new one. The cluster also has the hits in this window
that are in the same region and in no earlier cluster, and are joined to the anchor through such
hits, by sides or corners.

      anchor  0  1
    2    3    4  5
    6    7    8  9

Its *shape* has those bits, and bit 10 if any of its counts is over 1. Its *gap* is the number of
slots between the last anchor, or the group's start, and its own. A cluster is written as:
1. Its *hops*, which is `gap >> scale`, as the token `2 * min(hops, 15)`, plus 1 unless the shape is
   0. For 15 or more, `hops - 14` follows: the position of its highest bit in 5 bits, and then the
   bits below that.
2. The gap's lowest `scale` bits.
3. The shape, unless it's 0.
4. If the shape has bit 10, each pixel's count as a number, the anchor's first.

A group ends with part 1 alone, as for shape 0, with the fewest hops that pass all its remaining
slots.

### Dense coding
Each region has a mode of 4 bits, and then its counts row by row, including those of hot pixels. An
encoder picks the lowest mode that takes the fewest bits.

| Mode | Each count |
|-|-|
| 0 | Is 0, and isn't written |
| 1 to 14 | With k as the mode minus 1, is `count >> k` zeros, a one, and its lowest k bits. If that would be 12 zeros or more, it's 12 zeros and then its 16 bits |
| 15 | Is its 16 bits |

## A recording
A recording is a row of *steps*: a start, then any exposures and switches, and then perhaps a finish.
Each step is a header and then a *payload*.

| Kind | Step | Payload |
|-|-|-|
| 0 | An exposure | Its packet, made with the model of the latest start or switch |
| 1 | The start | A model |
| 2 | A switch | A model of the same width and height |
| 3 | The finish | Nothing |

| Bits | The header |
|-|-|
| 8 | The *mark*, 0xd7 |
| 2 | The kind |
| 1 | 1 if the step is *long*, which a writer makes it if the payload has 2^21 bytes or more |
| 21 | The low bits of the payload's size in bytes |
| 32 | The step's *number*, which is how many exposures come before it |
| 32, if it's long | The rest of the size |
| 32 | The *check*, which is the digest plus the step's offset in the recording, modulo 2^32 - 5 |
| 32, unless it's an exposure | The digest |

So an exposure's header has 12 bytes, and another step's has 16, or 4 more if the step is long.

For the **digest**, take the checksum of the header's bytes before the check, followed by the
payload's last four bytes, if it has any. Those are the payload's own checksum, which covers the rest
of it. Then mix that as MurmurHash3 does, in 32 bits: `h ^= h >> 16`, `h *= 0x85ebca6b`,
`h ^= h >> 13`, `h *= 0xc2b2ae35`, `h ^= h >> 16`.

### Resuming
A writer that resumes a recording goes on at the file's end, with the next number and the latest model.
It writes each step for its true offset, which hides any earlier ones that have moved, as described below.
So it refuses a recording in which only a step that has moved gives some exposure (`has_moved_exposure`).

If there are any bytes after the last step that's found, it first writes a *filler*, so that a step that
was cut off isn't completed by the next one's bytes. That's four bytes of 0, or of 255 if zeros would
complete a step, either as they are or with any one bit flipped. A reader passes over the cut step and
the filler as it does over damage (`filler.choose`).

If the latest start or switch has moved, the writer then adds a switch to the same model
(`repeat_model_if_moved`).

#### A switch that was passed over
A writer refuses a damaged latest model, even if the switch isn't found because its last four bytes are
wrong. Such a switch's check is still its digest plus its offset, and the digest still gives the fingerprint.
It counts if it comes after the last model that's found, and overlaps no step that's found. The first of these
rules that applies decides whether it's damaged. The names are those in recordings/switches.stet.

1. A later packet shows which model the writer went on with, unless the two are the same (`weigh_packet`). If
   it's right for the last switch that was passed over, that's damaged. If it's right for the model that was
   found, those switches were all cut off.
2. It's damaged if its last four bytes are wrong by just one bit (`is_one_bit_off`).
3. It was cut off if a filler and then a mark lie inside it (`was_resumed_inside`), or if a filler could
   account for its wrong bytes (`ends_in_filler`).
4. It's ignored if it may be the header that's wrong (`may_have_wrong_header`). That's so if the model's other
   bytes don't give the fingerprint, and either its own checksum is right or a byte that isn't a mark follows.
5. Otherwise it's damaged.

#### An uncounted pair
A writer refuses a recording in which two whole exposures lie end to end after the last step that's found,
and neither number is below the count. The names are those in recordings/pairs.stet.

- They're whole if they've moved equally far and their numbers are in a row (`has_moved_together`).
- They're also whole if both packets' checksums are right for the last model before them
  (`has_right_checksums`), unless one flipped bit in each header would put them in place and in a row
  (`has_flipped_headers`). Then they're just damaged.
- So that forged headers can't slow it, the writer checks such packets only up to four times the bytes that
  follow that last step (`Allowance`).

### Finding the steps
A step's check says where it was written, so a reader can work out how far it has *moved*. A header
that's damaged seems to have moved at random. A step that isn't all there, or whose digest is stored
and is wrong, isn't a step. The names below are those in recordings/search.stet.

1. From offset 0, take each step that hasn't moved, and go on from its end (`steps_in_place`). Where
   there's none, try the next byte. Stop at a finish. If that finds nothing, take the first start or
   switch anywhere.
2. Without a finish, steps may have been dropped or repeated. So search again from the last step that
   was taken, for those that have moved as far as the last (`moved_steps`).
   - Also follow the headers that come end to end from there. Among those, take any switch or finish.
     Take an exposure if its number isn't the next in turn, and the step after it has moved just as
     far (`has_moved`).
   - Stop at a finish, or at a start that doesn't follow a start (`starts_another_run`).
   - Then leave out any of these exposures that ends with a filler (`is_cut_exposure`). The search has
     still gone on from it, since earlier versions resumed with steps that had moved as far as it had.

The recording has as many exposures as the highest number among those steps implies. One is damaged
unless its packet's checksum is right for the latest start or switch that was taken before it, and no
such packet under the same number differs.

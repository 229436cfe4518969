// Tables that decode the common tokens, shapes and counts in one lookup each.
//
// They're small because each exposure pushes them out of the nearest cache. A code that's too long
// for them has to be read by its own module.

part proofs/lookups

import ./bits
import ./gaps
import ./grid { Grid }
import ./numbers
import ./prefix
import ./shapes { Reach, Shape, counts_flag }
import ./sparse { Scheme }

// A *short* cluster has at most this many cells, and its counts are from 1 to 255.
pub const short_cells = 4

pub type ShortCounts = [u8; short_cells]
pub type ShortShape = u16 where it < 1 << shapes.shape_width

pub const token_bits = 9
const shape_bits = 10
pub const count_bits = 8

type CodeWidth = u8 where it <= shape_bits

// The width is 0 for a token that isn't listed. The mask is 0 for a lone hit, and otherwise full.
pub data Token { width: CodeWidth = 0, hops: u8 = 0, shape_mask: ShapeMask = 0 }

type ShapeMask = u16 where it < 2 << shape_bits

// What the next bits say of a shape. There are no cells for one that isn't listed.
pub data ShapeEntry { shape: ShortShape = 0, width: CodeWidth = 0, cell_count: CellCount = 0 }

const lone_entry = ShapeEntry { shape: u16(shapes.lone_hit), width: 0, cell_count: 1 }

type CellCount = u8 where it <= short_cells

// The next few counts, and the bits up to the end of each, or 0 for one that isn't listed.
pub data Counts {
  counts: ShortCounts = [0; short_cells],
  ends: [u8; short_cells] = [0; short_cells],
}

// How far a short shape's other pixels are from its anchor. Those that it lacks are at 0.
pub data Stamp { offsets: [u32; short_cells - 1], reach: Reach }

pub type Lookups {
  tokens: [Token; 1 << token_bits],

  // The lone hit is first, and the upper half has the codes.
  shape_entries: [ShapeEntry; 2 << shape_bits],
  counts: [Counts; 1 << count_bits],
  stamps: [Stamp; counts_flag],
}

// Whether these are the scheme's tables. proofs/lookups.stet shows that each one then gives just
// what the code that it stands in for does.
pub spec fn Lookups.is_for(self, scheme: Scheme) -> Bool {
  opaque
  (every at, entry in @tokens { entry == token_at(u64(at), scheme.codes.tokens) })
    and @shape_entries[0] == lone_entry
    and (every at in 0..1 << shape_bits {
      @shape_entries[(1 << shape_bits) + at] == shape_at(u64(at), scheme.codes.shapes)
    })
    and (every at, entry in @counts { entry.is_start_of(u64(at), scheme.codes.counts) })
    and every shape, entry in @stamps { entry.is_for(shape, scheme.grid) }
}

// Whether each count that's listed is the next that `numbers.first_in` finds in the word.
pub spec fn Counts.is_start_of(self, word: u64, code: numbers.NumberCode) -> Bool {
  every cell in 0..short_cells {
    start = if cell == 0 { 0 } else { Int(@ends[cell - 1]) }
    @ends[cell] <= count_bits
      and if @ends[cell] != 0 {
        (cell == 0 or start != 0)
          and start < @ends[cell]
          and @counts[cell] != 0
          and numbers.first_in(code, word >> start) == (u64(@counts[cell]), @ends[cell] - start)
      }
  }
}

pub spec fn Stamp.is_for(self, shape: Shape, grid: Grid) -> Bool {
  @reach == shapes.reach_of(shape) and every rank in 1..short_cells {
    @offsets[rank - 1]
      == if rank < shapes.cell_count(shape) { shapes.offset_at(shape, rank, grid.width) } else { 0 }
  }
}

pub inline fn Lookups.token(self, word: u64) -> Token {
  @tokens[Int(bits.lowest(word, token_bits))]
}

// It has no branch, since whether a hit is alone is hard to predict.
pub inline fn Lookups.shape_entry(self, token: Token, word: u64) -> ShapeEntry {
  @shape_entries[Int((word | 1 << shape_bits) & u64(token.shape_mask))]
}

pub inline fn Lookups.next_counts(self, word: u64) -> Counts {
  @counts[Int(bits.lowest(word, count_bits))]
}

pub inline fn Lookups.stamp(self, shape: Shape) -> Stamp { @stamps[shape % counts_flag] }

pub fn Lookups.of(scheme: Scheme) -> Box<Lookups> {
  claim never panics
  claim terminates
  claim result.is_for(scheme)

  var lookups = Box.of(Lookups {
    tokens: [Token {}; 1 << token_bits],
    shape_entries: [ShapeEntry {}; 2 << shape_bits],
    counts: [Counts {}; 1 << count_bits],
    stamps: [stamp_of(shapes.lone_hit, scheme.grid); counts_flag],
  })

  for word, edit entry in lookups.tokens { entry = token_at(u64(word), scheme.codes.tokens) }
  lookups.shape_entries[0] = lone_entry
  for word, edit entry in lookups.shape_entries[1 << shape_bits..] {
    entry = shape_at(u64(word), scheme.codes.shapes)
  }

  for word, edit entry in lookups.counts { entry = counts_at(u64(word), scheme.codes.counts) }
  for shape, edit entry in lookups.stamps { entry = stamp_of(shape, scheme.grid) }
  lookups
}

fn token_at(word: u64, code: gaps.TokenCode) -> Token {
  claim never panics

  (token, width) = code.read(word)
  if width > token_bits or token / 2 >= gaps.many_hops { return Token {} }
  shape_mask = if token % 2 == 0 { 0 } else { (2 << shape_bits) - 1 }
  Token { width: u8(width), hops: u8(token / 2), shape_mask: u16(shape_mask) }
}

fn shape_at(word: u64, code: sparse.ShapeCode) -> ShapeEntry {
  claim never panics

  (shape, width) = code.read(word)
  cell_count = shapes.cell_count(shape)
  if width > shape_bits or cell_count > short_cells { return ShapeEntry {} }
  ShapeEntry { shape: u16(shape), width: u8(width), cell_count: u8(cell_count) }
}

fn counts_at(word: u64, code: numbers.NumberCode) -> Counts {
  claim never panics
  claim result.is_start_of(word, code)

  var found = Counts {}, end = 0
  for cell in 0..short_cells {
    invariant end == (if cell == 0 { 0 } else { Int(found.ends[cell - 1]) }) and end >= cell

    (count, width) = numbers.first_in(code, word >> end)
    end += width
    if end > count_bits or count is not 1..=255 { break }
    (found.counts[cell], found.ends[cell]) = (u8(count), u8(end))
  }

  found
}

fn stamp_of(shape: Shape, grid: Grid) -> Stamp {
  claim never panics
  claim result.is_for(shape, grid)

  var offsets = [u32(0); short_cells - 1]
  shapes.each_pixel(shape, 0, grid, (rank, pixel) => {
    invariant every other in 1..short_cells {
      offsets[other - 1]
        == if other < rank { shapes.offset_at(shape, other, grid.width) } else { 0 }
    }

    if 0 < rank < short_cells { offsets[rank - 1] = u32(pixel) }
  })

  Stamp { offsets, reach: shapes.reach_of(shape) }
}

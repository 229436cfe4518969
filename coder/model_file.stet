// Saves and loads what was learned.

import crc
import cursor { Cursor }
import leb128
import ./checksum
import ./gaps { Scale }
import ./grid { Grid, Side }
import ./hot { HotPixel }
import ./numbers
import ./prefix { Code, SymbolWidth }
import ./shapes
import ./sparse { Codes, Scheme }

const magic = "SECC"
const version = 1

pub type BadModel = not_a_model | unknown_version(u8) | damaged

BadModel is Shown {
  fn text(self) -> Text {
    match self {
      :not_a_model => "the bytes aren't a saved model"
      :unknown_version(found) => "the model is of version {found}, and only {version} can be read"
      :damaged => "the model is damaged"
    }
  }
}

// Returns the file without the checksum that ends it.
pub fn body(scheme: Scheme, hot_stream: hot.Stream) -> List<u8> {
  claim never panics
  claim result == magic.bytes + [version] + fields_of(scheme, hot_stream)

  var out = concat([magic, [version]])
  out.put_le32(u32(scheme.grid.width))
  out.put_le32(u32(scheme.grid.height))
  put_scales(scheme.scales, edit out)
  put_pixels(hot_stream.pixels, edit out)
  put_code(scheme.codes.tokens, edit out)
  put_code(scheme.codes.shapes, edit out)
  put_code(scheme.codes.counts, edit out)
  put_code(hot_stream.code, edit out)
  out
}

// Returns the checksum that ends the file.
pub fn fingerprint(scheme: Scheme, hot_stream: hot.Stream) -> u32 {
  claim never panics
  claim terminates

  crc.crc32c(checksum.model_seed, body(scheme, hot_stream))
}

pub fn save(scheme: Scheme, hot_stream: hot.Stream) -> List<u8> {
  claim is_file_of(result, scheme, hot_stream)

  var out = body(scheme, hot_stream)
  checksum.append(checksum.model_seed, edit out)
  out
}

pub spec fn is_file_of(bytes: [u8], scheme: Scheme, hot_stream: hot.Stream) -> Bool {
  has_checksum(bytes)
    and bytes[..bytes.size - 4] == magic.bytes + [version] + fields_of(scheme, hot_stream)
}

// This spells out FORMAT.md's rule, so that it shares no mistake with checksum.stet.
pub spec fn has_checksum(bytes: [u8]) -> Bool {
  bytes.size >= 4 and bytes.le32(bytes.size - 4) == crc.crc32c(0, bytes[..bytes.size - 4])
}

// Whether all of a scheme and a stream follows from what a file has of them.
pub spec fn can_save(scheme: Scheme, hot_stream: hot.Stream) -> Bool {
  hot_stream.grid == scheme.grid and scheme.is_canonical() and hot_stream.code.is_canonical()
}

pub fn load(bytes: [u8]) -> (Scheme, hot.Stream) fails BadModel {
  claim never panics
  claim if succeeds {
    is_file_of(bytes, result.0, result.1) and can_save(result.0, result.1)
  }

  claim every scheme: Scheme, hot_stream: hot.Stream {
    if can_save(scheme, hot_stream) and is_file_of(bytes, scheme, hot_stream) {
      succeeds and result.0 == scheme and result.1 == hot_stream
    }
  }

  if not bytes.starts_with(magic) { fail :not_a_model }
  found_version = bytes.get(magic.size) else fail :damaged
  if found_version != version { fail :unknown_version(found_version) }

  fields = bytes.slice(magic.size + 1, bytes.size - checksum.size) else fail :damaged
  if not checksum.is_right(checksum.model_seed, bytes) { fail :damaged }
  read_fields(fields) catch _ { fail :damaged }
}

// Nothing is allocated for a size until the bytes that it describes are known to be there.
fn read_fields(fields: [u8]) -> (Scheme, hot.Stream) {
  claim never panics
  claim if succeeds {
    fields == fields_of(result.0, result.1) and can_save(result.0, result.1)
  }

  claim every scheme: Scheme, hot_stream: hot.Stream {
    if can_save(scheme, hot_stream) and fields == fields_of(scheme, hot_stream) {
      succeeds and result.0 == scheme and result.1 == hot_stream
    }
  }

  var input = cursor.new(fields)
  detector = read_grid(edit input)
  scales = read_scales(detector.region_count(), edit input)
  pixels = read_pixels(edit input)
  prove every scheme: Scheme, hot_stream: hot.Stream {
    if fields == fields_of(scheme, hot_stream) {
      detector == scheme.grid
        and scales == scheme.scales
        and pixels == hot_stream.pixels
        and input.rest == codes_bytes(scheme.codes) + code_bytes(hot_stream.code)
    }
  }

  if not hot.are_in_order(detector, pixels) { fail BadModel.damaged }
  codes = read_codes(edit input)
  hot_code = read_code(numbers.bucket_width, edit input)

  if not input.is_at_end() { fail BadModel.damaged }
  (Scheme.new(detector, scales, codes), hot.Stream { grid: detector, pixels, code: hot_code })
}

// Each part has a spec function that gives its bytes. Its writer claims to append those, and its
// reader claims that if they come next, it returns the same value and moves past them. The reader
// also claims to accept no other bytes.

spec fn fields_of(scheme: Scheme, hot_stream: hot.Stream) -> [u8] {
  grid_bytes(scheme.grid)
    + scheme.scales
    + pixels_bytes(hot_stream.pixels)
    + codes_bytes(scheme.codes)
    + code_bytes(hot_stream.code)
}

spec fn grid_bytes(detector: Grid) -> [u8] {
  side_bytes(detector.width) + side_bytes(detector.height)
}

fn read_grid(edit input: Cursor) -> Grid {
  claim never panics
  claim if succeeds { old input.rest == grid_bytes(result) + input.rest }
  claim every detector: Grid {
    if (old input.rest).starts_with(grid_bytes(detector)) {
      succeeds and result == detector and old input.rest == grid_bytes(detector) + input.rest
    }
  }

  Grid { width: read_side(edit input), height: read_side(edit input) }
}

spec fn side_bytes(side: Side) -> [u8] {
  [u8.wrap(side), u8.wrap(side >> 8), u8.wrap(side >> 16), 0]
}

fn read_side(edit input: Cursor) -> Side {
  claim never panics
  claim if succeeds { old input.rest == side_bytes(result) + input.rest }
  claim every side: Side {
    if (old input.rest).starts_with(side_bytes(side)) {
      succeeds and result == side and old input.rest == side_bytes(side) + input.rest
    }
  }

  Side.of(input.le32()) else fail BadModel.damaged
}

fn put_scales(scales: [Scale], edit out: List<u8>) {
  claim never panics
  claim out == old out + scales

  for scale in scales { out.push(scale) }
}

fn read_scales(count: Size, edit input: Cursor) -> List<Scale> {
  claim never panics
  claim if succeeds { old input.rest == result + input.rest }
  claim if succeeds { result.size == count }
  claim every scales: List<Scale> {
    if scales.size == count and (old input.rest).starts_with(scales) {
      succeeds and result == scales and old input.rest == scales + input.rest
    }
  }

  bytes = input.bytes(count)
  var found = List<Scale>()
  for at, byte in bytes {
    prove every scales: List<Scale> {
      if scales.size == count and (old input.rest).starts_with(scales) {
        byte == scales[at] <= gaps.max_scale
      }
    }

    found.push(Scale.of(byte) else fail BadModel.damaged)
  }

  found
}

spec fn pixel_bytes(pixel: HotPixel) -> [u8] {
  [pixel.x, pixel.y, pixel.usual].flat_map(number => [u8.wrap(number), u8.wrap(number >> 8)])
}

spec fn pixels_bytes(pixels: [HotPixel]) -> [u8] {
  leb128.encoding(pixels.size) + pixels.flat_map(pixel_bytes)
}

fn put_pixels(pixels: [HotPixel], edit out: List<u8>) {
  claim never panics
  claim out == old out + pixels_bytes(pixels)

  leb128.put(edit out, u64(pixels.size))
  for rank, pixel in pixels {
    invariant out == old out + leb128.encoding(pixels.size) + pixels[..rank].flat_map(pixel_bytes)

    out.put_le16(pixel.x)
    out.put_le16(pixel.y)
    out.put_le16(pixel.usual)
  }
}

inline fn read_pixel(edit input: Cursor) -> HotPixel {
  claim never panics
  claim if succeeds { old input.rest == pixel_bytes(result) + input.rest }
  claim every pixel: HotPixel {
    if (old input.rest).starts_with(pixel_bytes(pixel)) {
      succeeds and result == pixel and old input.rest == pixel_bytes(pixel) + input.rest
    }
  }

  HotPixel { x: input.le16(), y: input.le16(), usual: input.le16() }
}

// LEB128 allows padding, but a model would lose that when it's saved, and its fingerprint with it.
fn read_size(edit input: Cursor) -> Size {
  claim never panics
  claim if succeeds { old input.rest == leb128.encoding(result) + input.rest }
  claim every size: Size {
    if (old input.rest).starts_with(leb128.encoding(size)) { succeeds and result == size }
  }

  start = input.rest
  found = input.varint_size()
  var shortest = List<u8>()
  leb128.put(edit shortest, u64(found))
  if not start.starts_with(shortest) { fail BadModel.damaged }
  found
}

fn read_pixels(edit input: Cursor) -> List<HotPixel> {
  claim never panics
  claim if succeeds { old input.rest == pixels_bytes(result) + input.rest }
  claim every pixels: List<HotPixel> {
    if (old input.rest).starts_with(pixels_bytes(pixels)) {
      succeeds and result == pixels and old input.rest == pixels_bytes(pixels) + input.rest
    }
  }

  count = read_size(edit input)
  var found = List<HotPixel>()
  for rank in 0..count {
    invariant old input.rest == leb128.encoding(count) + found.flat_map(pixel_bytes) + input.rest
    invariant every pixels: List<HotPixel> {
      if (old input.rest).starts_with(pixels_bytes(pixels)) {
        count == pixels.size
          and found == pixels[..rank]
          and old input.rest == leb128.encoding(count) + found.flat_map(pixel_bytes) + input.rest
      }
    }

    found.push(read_pixel(edit input))
  }

  found
}

// Two lengths go in each byte. The escape's comes last, in a byte of its own.
spec fn code_bytes(code: Code) -> [u8] {
  opaque

  claim result.size == code.lengths.size / 2 + 1
  claim every at, byte in result {
    byte == code.lengths[2 * at] + 16 * Int(code.lengths.get(2 * at + 1) else 0)
  }

  range_list(0, code.lengths.size / 2 + 1).map(at => pair_at(code, at))
}

inline fn pair_at(code: Code, at: Size) -> u8 {
  require 2 * at < code.lengths.size
  claim never panics

  code.lengths[2 * at] + 16 * (code.lengths.get(2 * at + 1) else 0)
}

fn put_code(code: Code, edit out: List<u8>) {
  claim never panics
  claim out == old out + code_bytes(code)

  for at in 0..code.lengths.size / 2 + 1 { out.push(pair_at(code, at)) }
}

fn read_code(symbol_width: SymbolWidth, edit input: Cursor) -> Code {
  claim never panics
  claim if succeeds { old input.rest == code_bytes(result) + input.rest }
  claim if succeeds {
    result.symbol_width == symbol_width and result.is_canonical()
  }

  claim every code: Code {
    if code.symbol_width == symbol_width
        and code.is_canonical()
        and (old input.rest).starts_with(code_bytes(code)) {
      succeeds and result == code and old input.rest == code_bytes(code) + input.rest
    }
  }

  escape = 1 << symbol_width
  pairs = input.bytes(escape / 2 + 1)
  lengths = List.filled_by(escape + 1, symbol => {
    pair = pairs[symbol / 2]
    if symbol == escape { pair } else if symbol % 2 == 0 { pair % 16 } else { pair / 16 }
  })

  Code.of_lengths(symbol_width, lengths) else fail BadModel.damaged
}

spec fn codes_bytes(codes: Codes) -> [u8] {
  code_bytes(codes.tokens) + code_bytes(codes.shapes) + code_bytes(codes.counts)
}

fn read_codes(edit input: Cursor) -> Codes {
  claim never panics
  claim if succeeds { old input.rest == codes_bytes(result) + input.rest }
  claim if succeeds { result.are_canonical() }
  claim every codes: Codes {
    if codes.are_canonical() and (old input.rest).starts_with(codes_bytes(codes)) {
      succeeds and result == codes and old input.rest == codes_bytes(codes) + input.rest
    }
  }

  Codes {
    tokens: read_code(gaps.token_width, edit input),
    shapes: read_code(shapes.shape_width, edit input),
    counts: read_code(numbers.bucket_width, edit input),
  }
}

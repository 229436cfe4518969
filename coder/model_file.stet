// Saves and loads what was learned.

import crc
import cursor { Cursor }
import leb128
import ./gaps
import ./grid { Grid, Side }
import ./hot { HotPixel }
import ./numbers
import ./prefix { Code, SymbolWidth }
import ./shapes
import ./sparse { Codes, Scheme }

const magic = "SECC"
const version = 1

pub type BadModel = not_a_model | unknown_version(u8) | damaged

BadModel is Shown {
  fn text(self) -> Text {
    match self {
      :not_a_model => "the bytes aren't a saved model"
      :unknown_version(found) => "the model is of version {found}, and only {version} can be read"
      :damaged => "the model is damaged"
    }
  }
}

// Returns the file without the checksum that ends it.
pub fn body(scheme: Scheme, hot_stream: hot.Stream) -> List<u8> {
  var out = concat([magic, [version]])
  out.put_le32(u32(scheme.grid.width))
  out.put_le32(u32(scheme.grid.height))
  for scale in scheme.scales { out.push(scale) }

  leb128.put(edit out, u64(hot_stream.pixels.size))
  for pixel in hot_stream.pixels {
    for number in [pixel.x, pixel.y, pixel.usual] { out.put_le16(number) }
  }

  put_code(scheme.codes.tokens, edit out)
  put_code(scheme.codes.shapes, edit out)
  put_code(scheme.codes.counts, edit out)
  put_code(hot_stream.code, edit out)
  out
}

// Returns the checksum that ends the file.
pub fn checksum(scheme: Scheme, hot_stream: hot.Stream) -> u32 {
  crc.crc32c(0, body(scheme, hot_stream))
}

pub fn save(scheme: Scheme, hot_stream: hot.Stream) -> List<u8> {
  var out = body(scheme, hot_stream)
  out.put_le32(crc.crc32c(0, out))
  out
}

pub fn load(bytes: [u8]) -> (Scheme, hot.Stream) fails BadModel {
  claim never panics
  claim if succeeds { result.0.grid == result.1.grid }

  if not bytes.starts_with(magic) { fail :not_a_model }
  found_version = bytes.get(magic.size) else fail :damaged
  if found_version != version { fail :unknown_version(found_version) }

  end = bytes.size - 4
  fields = bytes.slice(magic.size + 1, end) else fail :damaged
  if bytes.load_le32(end) != crc.crc32c(0, bytes[..end]) { fail :damaged }
  read_fields(fields) catch _ { fail :damaged }
}

// Nothing is allocated for a size until the bytes that it describes are known to be there.
fn read_fields(fields: [u8]) -> (Scheme, hot.Stream) {
  var input = cursor.new(fields)
  width = Side.of(input.le32()) else fail BadModel.damaged
  height = Side.of(input.le32()) else fail BadModel.damaged
  detector = Grid { width, height }
  scales =
    input.bytes(detector.region_count()).map(byte => gaps.Scale.of(byte) else fail BadModel.damaged)

  var pixels = List<HotPixel>()
  for _ in 0..input.varint_size() {
    pixels.push(HotPixel { x: input.le16(), y: input.le16(), usual: input.le16() })
  }

  if not hot.are_in_order(detector, pixels) { fail BadModel.damaged }

  codes = Codes {
    tokens: read_code(gaps.token_width, edit input),
    shapes: read_code(shapes.shape_width, edit input),
    counts: read_code(numbers.bucket_width, edit input),
  }

  hot_code = read_code(numbers.bucket_width, edit input)
  if not input.is_at_end() { fail BadModel.damaged }
  (Scheme.new(detector, scales, codes), hot.Stream { grid: detector, pixels, code: hot_code })
}

// Two lengths go in each byte. The escape's comes last, in a byte of its own.
fn put_code(code: Code, edit out: List<u8>) {
  claim never panics

  for pair in code.lengths.chunks(2) { out.push(pair[0] | (pair.get(1) else 0) << 4) }
}

fn read_code(symbol_width: SymbolWidth, edit input: Cursor) -> Code {
  claim never panics
  claim if succeeds { result.symbol_width == symbol_width }

  var lengths = List<u8>()
  for byte in input.bytes((1 << symbol_width) / 2) { lengths.extend([byte & 15, byte >> 4]) }
  lengths.push(input.u8())
  Code.of_lengths(symbol_width, lengths) else fail BadModel.damaged
}

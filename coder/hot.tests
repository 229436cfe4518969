import ./helpers

const small = Grid { width: 40, height: 2 }

// Pixel 3 is stuck, and pixel 75 wanders.
fn learned() -> Stream {
  var histories = Map<Int, List<u16>>()
  histories[3] = [0xffff, 0xffff, 0xffff, 0xffff, 0xffff]
  histories[75] = [9, 0, 11, 10, 5000]
  Stream.learn(small, histories, 5)
}

test "the share is exact, and a tie is hot" {
  expect find([0, 4, 5, 10], 10, 50) == [2, 3]
  expect find([1, 2, 3], 3, 50) == [1, 2]
  expect find([0, 1], 1, 1) == [1]
  expect find([99, 100], 100, 100) == [1]
}

test "a pixel's usual count is its median, which takes one bit" {
  stream = learned()
  expect stream.pixels
    == [HotPixel { x: 3, y: 0, usual: 0xffff }, HotPixel { x: 35, y: 1, usual: 10 }]
  expect stream.code.field(0).width == 1
}

test "hot pixels' counts come back, usual or not" (first: u16, second: u16) {
  stream = learned()
  var exposure = List.filled(80, u16(0)), writer = Writer.append_to([])
  (exposure[3], exposure[75]) = (first, second)
  stream.write([first, second], edit writer)

  bytes = writer.finish()
  var reader = Reader.new(bytes), decoded = List.filled(80, u16(0))
  found = stream.read(edit reader) else panic("the numbers fit")
  for hit in found { decoded[hit.pixel] = hit.count }
  expect reader.is_finished() and decoded == exposure
}

// Returns each region's rows of hits, and the hot pixels' counts.
fn taken_out(exposure: [u16], hot_places: Places) -> (List<List<u32>>, List<u16>) {
  var regions = List<List<u32>>(), counts = List.filled(hot_places.size(), u16(0))
  helpers.each_region(small, exposure, (number, region, edit found) => {
    hot_places.take_out(number, exposure[Int(region.first)..], edit found, edit counts)
    regions.push(found.fired.list())
  })

  (regions, counts)
}

test "only the hot pixels are taken out of the hits" {
  var exposure = List.filled_by(80, pixel => u16(pixel + 1))
  (rows, counts) = taken_out(exposure, learned().places())
  (exposure[3], exposure[75]) = (0, 0)
  expect rows == taken_out(exposure, Stream.learn(small, Map(), 1).places()).0 and counts == [4, 76]
}

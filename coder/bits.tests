test "fields match the library's writer, and read back" (drawn: List<(u64, Width)>) {
  fields = drawn.map(((word, width)) => Field { value: lowest(word, width), width })
  var writer = Writer.append_to([]), expected = low_bits.Writer.new()
  for field in fields {
    writer.make_room(field.width)
    writer.put(field)
    for bit in 0..field.width { expected.put(Int((field.value >> bit) & 1), 1) }
  }

  bytes = writer.finish()
  expect bytes == expected.finish()

  var reader = Reader.new(bytes)
  for field in fields { expect reader.next(field.width) == field.value }
  expect reader.is_finished()
}

test "a reader is finished only in the last byte, with zeros left" {
  bytes: List<u8> = [0, 0b0100]
  for position in 0..30 {
    expect Reader { bytes, position }.is_finished() == (11 <= position <= 16)
  }
}

test "appending a writer is the same as writing its fields" (
  first: List<(u64, Width)>,
  second: List<(u64, Width)>,
) {
  var joined = writer_of(first)
  joined.append(writer_of(second))
  expect joined.finish() == writer_of(first + second).finish()
}

fn writer_of(drawn: [(u64, Width)]) -> Writer {
  var writer = Writer.with_room(drawn.sum(((_, width)) => Int(width)))
  for (word, width) in drawn { writer.put(Field { value: lowest(word, width), width }) }
  writer
}

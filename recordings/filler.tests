fn first_step(bytes: [u8]) -> Step { steps.step_at(bytes, 0) else panic("it starts with a step") }

test "nothing goes after a whole step, and zeros go after other bytes" {
  start = steps.write(:start, 0, "a model", 0)
  expect choose(start, first_step(start)) == List<u8>()
  expect choose(concat([start, "debris"]), first_step(start)) == List.filled(4, u8(0))
}

test "no cut step is completed by its filler, even with a bit flipped" {
  kind = each(steps.Kind.exposure, :switch, :finish)
  (offset, debris) = each((0, ""), (1000, "an earlier cut"))
  before = concat([steps.write(:start, 0, "a model", offset), debris])
  last = first_step(before)

  // A payload ends in every value. A finish has none, and ends in a digest of its number.
  for value in 0..256 {
    payload = List.filled(if kind == :finish { 0 } else { 6 }, u8(value))
    whole = before + steps.write(kind, u32(value), payload, offset + before.size)
    for missing in 1..=4 {
      cut = whole[..whole.size - missing]
      filler = try choose(cut, last)
      wrong_bits = List.filled_by(missing, at => (filler[at] ^ whole[cut.size + at]).count_ones())
      expect filler.size == 4 and wrong_bits.sum() >= 2
    }
  }
}

test "there's no filler if forged headers wait for both" {
  start = steps.write(:start, 0, "a model", 0)
  outer = steps.write(:exposure, 0, concat([[0; 12], "sum", [0]]), start.size)
  inner = steps.write(:exposure, 0, concat(["sum", [255]]), start.size + 12)
  expect choose(concat([start, outer[..12], inner[..15]]), first_step(start)) is none
}

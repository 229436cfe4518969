part of dense

proof fn codes_join(first: [u16], second: [u16], mode: Mode) {
  claim codes_of(first + second, mode) == codes_of(first, mode) + codes_of(second, mode)
}

proof fn one_more_code(counts: [u16], at: Int, mode: Mode) {
  require 0 <= at < counts.size
  claim codes_of(counts[..at + 1], mode) == codes_of(counts[..at], mode) + code_of(counts[at], mode)
}

proof fn small_codes_are_unary(counts: [u16]) {
  require counts.all(count => count < escape_zeros)
  decreases counts.size
  claim codes_of(counts, unary_mode) == unary.codes(counts)

  if counts.last() is some(last) {
    small_codes_are_unary(counts[..counts.size - 1])
    unary.one_code(last)
    prove rice_code(last, 0) == Field { value: u64(1) << last, width: last + 1 }
    prove counts == counts[..counts.size - 1] + [last]
  }
}

proof fn plain_sizes(counts: [u16]) {
  claim codes_of(counts, empty_mode) == []
  claim codes_of(counts, raw_mode).size == count_width * counts.size
  claim every mode in 1..raw_mode { codes_of(counts, mode).size >= mode * counts.size } by {
    takes_at_least(counts, mode)
  }
}

proof fn takes_at_least(counts: [u16], mode: Mode) {
  decreases counts.size
  claim codes_of(counts, mode).size >= mode * counts.size

  if counts.size > 0 {
    takes_at_least(counts[..counts.size - 1], mode)
    one_more_code(counts, counts.size - 1, mode)
  }
}

// Once a mode keeps all but the highest bit of every count, no later Rice code is shorter.
proof fn more_kept_bits_cost_more(counts: [u16], limit: u16) {
  require limit > 0, every count in counts { count <= limit }

  spec width = u64(limit).bit_width()
  claim every mode in width + 1..raw_mode {
    codes_of(counts, width).size <= codes_of(counts, mode).size
  } by {
    takes_at_most(counts, limit, width)
    takes_at_least(counts, mode)
  }
}

proof fn takes_at_most(counts: [u16], limit: u16, mode: Mode) {
  require 0 < mode < raw_mode, limit >> mode == 0, every count in counts { count <= limit }
  decreases counts.size
  claim codes_of(counts, mode).size <= (mode + 1) * counts.size

  if counts.last() is some(last) {
    takes_at_most(counts[..counts.size - 1], limit, mode)
    one_more_code(counts, counts.size - 1, mode)
    prove last >> (mode - 1) <= 1
  }
}

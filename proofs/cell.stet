// What the operations on words do to each bit, and to the parity of a count.

part of cell

pub proof fn xor_has(a: Bits, b: Bits, at: Int) {
  about has(xor(a, b), at)

  claim has(xor(a, b), at) == (has(a, at) != has(b, at))
}

pub proof fn both_has(a: Bits, b: Bits, at: Int) {
  about has(both(a, b), at)

  claim has(both(a, b), at) == (has(a, at) and has(b, at))
}

pub proof fn either_has(a: Bits, b: Bits, at: Int) {
  about has(either(a, b), at)

  claim has(either(a, b), at) == (has(a, at) or has(b, at))
}

pub proof fn no_bits_are_set() {
  claim every at: Int { not has(no_bits, at) }
  claim not is_odd(no_bits)
}

pub proof fn words_are_equal(a: u64, b: u64) {
  require every at in 0..64 { has_bit(a, at) == has_bit(b, at) }

  claim a == b by bits
}

pub proof fn lane_has(bits: Bits, lane: Int, bit: Int) {
  require 0 <= lane < lanes, 0 <= bit < 64

  claim has(bits, 64 * lane + bit) == has_bit(bits[lane], bit)
}

pub proof fn bits_are_equal(a: Bits, b: Bits) {
  require every at in 0..cell_width { has(a, at) == has(b, at) }

  claim a == b

  prove every lane in 0..lanes { a[lane] == b[lane] } by { words_are_equal(a[lane], b[lane]) }
}

proof fn parity_of_xor(a: u64, b: u64) {
  about has_odd_count(a ^ b)

  claim has_odd_count(a ^ b) == (has_odd_count(a) != has_odd_count(b)) by bits
}

proof fn parity_is_linear_up_to(a: Bits, b: Bits, end: Int) {
  require 0 <= end <= lanes
  decreases end

  claim is_odd_up_to(xor(a, b), end) == (is_odd_up_to(a, end) != is_odd_up_to(b, end))

  if end > 0 {
    parity_is_linear_up_to(a, b, end - 1)
    parity_of_xor(a[end - 1], b[end - 1])
  }
}

pub proof fn parity_is_linear(a: Bits, b: Bits) {
  about is_odd(xor(a, b))

  claim is_odd(xor(a, b)) == (is_odd(a) != is_odd(b))

  parity_is_linear_up_to(a, b, lanes)
}

proof fn parity_of_lanes(bits: Bits) { claim has_odd_count(xor_of_lanes(bits)) == is_odd(bits) }

spec fn are_low_columns(mask: u64, side: Int) -> Bool {
  (side == 32 and mask == 0x0000_0000_ffff_ffff)
    or (side == 16 and mask == 0x0000_ffff_0000_ffff)
    or (side == 8 and mask == 0x00ff_00ff_00ff_00ff)
    or (side == 4 and mask == 0x0f0f_0f0f_0f0f_0f0f)
    or (side == 2 and mask == 0x3333_3333_3333_3333)
    or (side == 1 and mask == 0x5555_5555_5555_5555)
}

// Each bit's row and column have exchanged the binary digits that are set in `digits`.
spec fn is_exchanged(after: Square, before: Square, digits: masks.Lane64) -> Bool {
  opaque

  every row in 0..64 {
    every column in 0..64 { is_exchanged_at(after, before, digits, row, column) }
  }
}

spec fn is_exchanged_at(
  after: Square,
  before: Square,
  digits: masks.Lane64,
  row: masks.Lane64,
  column: masks.Lane64,
) -> Bool {
  has_bit(after[row], column)
    == has_bit(before[mixed(row, column, digits)], mixed(column, row, digits))
}

spec fn mixed(own: masks.Lane64, other: masks.Lane64, digits: masks.Lane64) -> masks.Lane64 {
  opaque

  own ^ ((own ^ other) & digits)
}

proof fn exchange_moves_bit(
  own: u64,
  other: u64,
  row: masks.Lane64,
  column: masks.Lane64,
  side: masks.Lane64,
  mask: u64,
) {
  require are_low_columns(mask, side)

  claim mixed(row, column, side) == row or mixed(row, column, side) == row ^ side by bits
  claim has_bit(exchanged(own, other, row, side, mask), column) == has_bit(
    if mixed(row, column, side) == row { own } else { other },
    mixed(column, row, side),
  ) by bits
}

proof fn digits_mix_in_turn(
  row: masks.Lane64,
  column: masks.Lane64,
  first: masks.Lane64,
  second: masks.Lane64,
) {
  require first & second == 0

  claim mixed(mixed(row, column, second), mixed(column, row, second), first)
    == mixed(row, column, first | second) by bits
  claim mixed(row, column, 63) == column by bits
}

proof fn exchanges_add_up(
  start: Square,
  middle: Square,
  end: Square,
  first: masks.Lane64,
  second: masks.Lane64,
) {
  require is_exchanged(middle, start, first), is_exchanged(end, middle, second), first & second == 0

  about is_exchanged(middle, start, first), is_exchanged(end, middle, second)

  claim is_exchanged(end, start, first | second)

  prove every row in 0..64 {
    every column in 0..64 { is_exchanged_at(end, start, first | second, row, column) }
  } by {
    prove is_exchanged_at(end, middle, second, row, column)
    digits_mix_in_turn(row, column, first, second)
    digits_mix_in_turn(column, row, first, second)
  }
}

proof fn all_digits_transpose(after: Square, before: Square) {
  require is_exchanged(after, before, 63)

  claim every row in 0..64 {
    every column in 0..64 { has_bit(after[row], column) == has_bit(before[column], row) }
  } by {
    prove is_exchanged_at(after, before, 63, row, column)
    digits_mix_in_turn(row, column, 0, 0)
  }
}

pub proof fn sums_regroup(a: Cell, b: Cell, c: Cell) {
  claim a.plus(b).plus(c) == a.plus(b.plus(c))
}

pub proof fn blank_adds_nothing(a: Cell) {
  claim a.plus(blank) == a and blank.plus(a) == a and a.plus(a) == blank
  claim not a.flips(blank) and not blank.flips(a)
}

pub proof fn flip_needs_bits(left: Cell, right: Cell) {
  claim if left.z == no_bits or right.x == no_bits { not left.flips(right) }
}

pub proof fn flip_is_linear(a: Cell, b: Cell, other: Cell) {
  claim a.plus(b).flips(other) == (a.flips(other) != b.flips(other))
  claim other.flips(a.plus(b)) == (other.flips(a) != other.flips(b))

  prove both(xor(a.z, b.z), other.x) == xor(both(a.z, other.x), both(b.z, other.x))
  prove both(other.z, xor(a.x, b.x)) == xor(both(other.z, a.x), both(other.z, b.x))
}

pub proof fn single_has(column: Int, at: Int) {
  require column >= 0

  about has(single(column), at)

  claim has(single(column), at) == (at == column % cell_width)
}

proof fn parity_of_one_bit(bit: masks.Lane64, word: u64) {
  claim has_odd_count((u64(1) << bit) & word) == has_bit(word, bit) by bits
  claim not has_odd_count(0) by bits
}

proof fn single_parity_up_to(column: Int, bits: Bits, end: Int) {
  require column >= 0, 0 <= end <= lanes
  decreases end

  claim is_odd_up_to(both(single(column), bits), end)
    == (column / 64 % lanes < end and has_bit(bits[column / 64 % lanes], column % 64))

  if end > 0 {
    single_parity_up_to(column, bits, end - 1)
    parity_of_one_bit(column % 64, bits[end - 1])
  }
}

pub proof fn single_reads_one_bit(column: Int, bits: Bits) {
  require column >= 0

  claim is_odd(both(single(column), bits)) == has(bits, column % cell_width)

  single_parity_up_to(column, bits, lanes)
}

pub proof fn parity_of_first_lane(left: Cell, right: Cell) {
  require every lane in 1..lanes { left.z[lane] == 0 }

  claim left.flips(right) == ((left.z[0] & right.x[0]).count_ones() % 2 == 1)

  prove both(left.z, right.x) == [left.z[0] & right.x[0], 0, 0, 0, 0, 0, 0, 0]

  parity_of_lanes(both(left.z, right.x))
}

pub proof fn either_is_empty(a: Bits, b: Bits) {
  claim (either(a, b) == no_bits) == (a == no_bits and b == no_bits)
}

pub proof fn lane_is_within(bits: Bits, lane: Int, row_count: Int) {
  require 0 <= lane < lanes, every row in row_count..cell_width { not has(bits, row) }

  claim every row in 64 * lane..64 * lane + 64 {
    has(bits, row) == has_bit(bits[lane], row - 64 * lane)
  }

  claim every bit in 0..64 { not has_bit(bits[lane], bit) or 64 * lane + bit < row_count }
}

pub proof fn single_is_read(column: Int, bits: Bits) {
  require column >= 0

  claim is_odd(both(bits, single(column))) == has(bits, column % cell_width)

  single_reads_one_bit(column, bits)
}

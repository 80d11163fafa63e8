// One row's X and Z bits for 512 qubits. In a `simd fn`, each loop over the lanes is one
// instruction with AVX-512, and two with AVX2.

import masks

part proofs/cell

pub const lanes = 8
pub const cell_width = 64 * lanes

// A bit for each qubit. The first of them has the lowest bit of the first word.
pub type Bits = [u64; lanes]

pub const no_bits: Bits = [0; lanes]

pub data Cell { x: Bits, z: Bits }

pub const blank = Cell { x: no_bits, z: no_bits }

// A row is the operator i^turns X^x Z^z, in which each qubit's X stands to the left of its Z. Four
// turns make none, so the count is free to wrap.
//
// Textbooks read a qubit with both bits set as Y, which is iXZ. Counting that i in the turns lets a
// product find its sign with one mask for each word, and one bit count for the whole row.
pub type Turns = u8

// A table stores its turns reduced, so that the same row is always the same bytes.
pub fn add_turns(edit stored: Turns, more: Turns) { stored = (stored +% more) % 4 }

pub fn lane_of(column: Size) -> Int { column / 64 % lanes }

pub fn bit_of(column: Size) -> u64 { u64(1) << (column % 64) }

// A loop whose body has to meet a `proved require` is written out instead, since the prover would
// ask this function to meet it for any mask.
pub inline fn each_set_bit(mask: u64, visit: fn(Int)) {
  var left = mask
  while left != 0 {
    invariant are_left(left, mask, masks.first_set_bit(left))
    decreases left

    visit(masks.first_set_bit(left))
    left = masks.clear_first_set_bit(left)
  }
}

pub inline fn xor_into(edit bits: Bits, other: Bits) {
  claim bits == xor(old bits, other)

  for lane in 0..lanes { bits[lane] ^= other[lane] }
}

pub inline fn or_into(edit bits: Bits, other: Bits) {
  claim bits == either(old bits, other)

  for lane in 0..lanes { bits[lane] |= other[lane] }
}

internal inline fn toggle_if(edit bits: Bits, at: Size, is_toggled: u8) {
  proved require is_toggled <= 1
  claim every other in 0..cell_width {
    has(bits, other) == (has(old bits, other) != (is_toggled == 1 and other == at % cell_width))
  }

  bits[lane_of(at)] ^= u64(is_toggled) << (at % 64)
}

pub inline fn has_any(bits: Bits) -> Bool {
  claim result == (bits != no_bits)

  busy_lanes(bits) != 0
}

pub inline fn busy_lanes(bits: Bits) -> u64 {
  claim result < 1 << lanes
  claim every lane in 0..lanes { has_bit(result, lane) == (bits[lane] != 0) }

  var busy: u64 = 0
  for lane in 0..lanes {
    busy |= if bits[lane] != 0 { u64(1) << lane } else { 0 }
  }

  busy
}

pub inline fn first_set(bits: Bits) -> Size? {
  claim (result is none) == (bits == no_bits)
  claim if result is some(first) {
    has(bits, first) and every at in 0..first { not has(bits, at) }
  }

  lane = busy_lanes(bits).trailing_zeros()
  64 * lane + (try bits.get(lane)).trailing_zeros()
}

pub inline fn count_set(bits: Bits) -> Int {
  claim 0 <= result <= cell_width

  var count = 0
  for lane in 0..lanes { count += bits[lane].count_ones() }
  count
}

pub inline fn xor_of_lanes(bits: Bits) -> u64 {
  var sum: u64 = 0
  for lane in 0..lanes { sum ^= bits[lane] }
  sum
}

// Returns 1 if an odd number of the bits are set, and otherwise 0.
pub inline fn parity(bits: Bits) -> u8 {
  claim result == Int(is_odd(bits))

  proof parity_of_lanes(bits)
  u8(xor_of_lanes(bits).count_ones() % 2)
}

pub inline fn Cell.prefetch(self) {
  @x.prefetch(0)
  @z.prefetch(0)
}

pub inline fn Cell.xor(edit self, other: Cell) {
  claim self == (old self).plus(other)

  xor_into(edit @x, other.x)
  xor_into(edit @z, other.z)
}

// Replaces these bits with those of their product with `right`, in that order.
//
// Each X on the right has to move past the Z that its qubit has on the left, and each such swap
// flips the sign. Only the parity of their number matters, so their mask is xored into `swaps`.
pub inline fn Cell.multiply(edit self, right: Cell, edit swaps: Bits) {
  claim self == (old self).plus(right)
  claim is_odd(swaps) == (is_odd(old swaps) != (old self).flips(right))

  for lane in 0..lanes { swaps[lane] ^= @z[lane] & right.x[lane] }
  prove swaps == xor(old swaps, both(@z, right.x))
  @xor(right)
}

// 64 rows of 64 bits.
pub type Square = [u64; 64]

pub const empty_square: Square = [0; 64]

// It exchanges the corners of ever smaller squares.
pub inline fn transpose(edit square: Square) {
  claim every row in 0..64 {
    every column in 0..64 {
      has_bit(square[row], column) == has_bit((old square)[column], row)
    }
  }

  exchange_corners(edit square, 32, 0x0000_0000_ffff_ffff)
  exchange_corners(edit square, 16, 0x0000_ffff_0000_ffff)
  exchange_corners(edit square, 8, 0x00ff_00ff_00ff_00ff)
  exchange_corners(edit square, 4, 0x0f0f_0f0f_0f0f_0f0f)
  exchange_corners(edit square, 2, 0x3333_3333_3333_3333)
  exchange_corners(edit square, 1, 0x5555_5555_5555_5555)
  proof all_digits_transpose(square, old square)
}

inline fn exchange_corners(edit square: Square, side: masks.Lane64, low_columns: u64) {
  proved require are_low_columns(low_columns, side)
  claim is_exchanged(square, old square, side)

  before = square
  for row in 0..64 {
    square[row] = exchanged(before[row], before[row ^ side], row, side, low_columns)
  }

  prove every row in 0..64 {
    every column in 0..64 { is_exchanged_at(square, before, side, row, column) }
  } by {
    exchange_moves_bit(before[row], before[row ^ side], row, column, side, low_columns)
  }
}

inline fn exchanged(own: u64, other: u64, row: Int, side: masks.Lane64, low_columns: u64) -> u64 {
  upper = (own & low_columns) | ((other & low_columns) <<% side)
  lower = (own & ~low_columns) | ((other >> side) & low_columns)
  if (row & side) == 0 { upper } else { lower }
}

// The claims are written in these terms.

pub spec fn has(bits: Bits, at: Int) -> Bool {
  opaque

  0 <= at < cell_width and has_bit(bits[at / 64], at % 64)
}

pub spec fn xor(a: Bits, b: Bits) -> Bits {
  opaque

  [
    a[0] ^ b[0],
    a[1] ^ b[1],
    a[2] ^ b[2],
    a[3] ^ b[3],
    a[4] ^ b[4],
    a[5] ^ b[5],
    a[6] ^ b[6],
    a[7] ^ b[7],
  ]
}

pub spec fn both(a: Bits, b: Bits) -> Bits {
  opaque

  [
    a[0] & b[0],
    a[1] & b[1],
    a[2] & b[2],
    a[3] & b[3],
    a[4] & b[4],
    a[5] & b[5],
    a[6] & b[6],
    a[7] & b[7],
  ]
}

pub spec fn either(a: Bits, b: Bits) -> Bits {
  opaque

  [
    a[0] | b[0],
    a[1] | b[1],
    a[2] | b[2],
    a[3] | b[3],
    a[4] | b[4],
    a[5] | b[5],
    a[6] | b[6],
    a[7] | b[7],
  ]
}

// Whether an odd number of the bits are set.
pub spec fn is_odd(bits: Bits) -> Bool {
  opaque

  is_odd_up_to(bits, lanes)
}

spec fn is_odd_up_to(bits: Bits, end: Int) -> Bool {
  0 < end <= lanes and is_odd_up_to(bits, end - 1) != has_odd_count(bits[end - 1])
}

spec fn has_odd_count(word: u64) -> Bool {
  opaque

  word.count_ones() % 2 == 1
}

// The bits of a product.
pub spec fn Cell.plus(self, other: Cell) -> Cell {
  Cell { x: xor(@x, other.x), z: xor(@z, other.z) }
}

// Whether an odd number of qubits have a Z here and an X on the right.
pub spec fn Cell.flips(self, right: Cell) -> Bool { is_odd(both(@z, right.x)) }

// Just the bit that this column has in its cell.
pub spec fn single(column: Int) -> Bits {
  opaque

  var bits = no_bits
  if column >= 0 { bits[column / 64 % lanes] = u64(1) << (column % 64) }
  bits
}

// Whether `each_set_bit` goes straight from having done this many bits to that one.
pub spec fn skips_bits(mask: u64, done: Int, next: Int) -> Bool {
  0 <= done <= next and every bit in done..next { not has_bit(mask, bit) }
}

// Whether these are the mask's bits from `done` on.
pub spec fn are_left(left: u64, mask: u64, done: Int) -> Bool {
  0 <= done <= 64
    and every bit in 0..64 { has_bit(left, bit) == (has_bit(mask, bit) and bit >= done) }
}

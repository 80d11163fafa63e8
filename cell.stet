// One row's X and Z bits for 512 qubits. In a `simd fn`, each loop over the lanes is one
// instruction with AVX-512, and two with AVX2.

import masks

pub const lanes = 8
pub const cell_width = 64 * lanes

// A bit for each qubit. The first of them has the lowest bit of the first word.
pub type Bits = [u64; lanes]

pub const no_bits: Bits = [0; lanes]

pub data Cell { x: Bits, z: Bits }

pub const blank = Cell { x: no_bits, z: no_bits }

// A row is the operator i^turns X^x Z^z, in which each qubit's X stands to the left of its Z. Four
// turns make none, so the count is free to wrap.
//
// Textbooks read a qubit with both bits set as Y, which is iXZ. Counting that i in the turns lets a
// product find its sign with one mask for each word, and one bit count for the whole row.
pub type Turns = u8

// A table stores its turns reduced, so that the same row is always the same bytes.
pub fn add_turns(edit stored: Turns, more: Turns) { stored = (stored +% more) % 4 }

pub fn lane_of(column: Size) -> Int { column / 64 % lanes }

pub fn bit_of(column: Size) -> u64 { u64(1) << (column % 64) }

pub inline fn each_set_bit(mask: u64, visit: fn(masks.Lane64)) {
  var left = mask
  while left != 0 {
    decreases left

    visit(masks.first_set_bit(left))
    left = masks.clear_first_set_bit(left)
  }
}

pub inline fn xor_into(edit bits: Bits, other: Bits) {
  for lane in 0..lanes { bits[lane] ^= other[lane] }
}

pub inline fn or_into(edit bits: Bits, other: Bits) {
  for lane in 0..lanes { bits[lane] |= other[lane] }
}

pub inline fn has_any(bits: Bits) -> Bool { busy_lanes(bits) != 0 }

inline fn busy_lanes(bits: Bits) -> u64 {
  var busy: u64 = 0
  for lane in 0..lanes {
    busy |= if bits[lane] != 0 { u64(1) << lane } else { 0 }
  }

  busy
}

pub inline fn first_set(bits: Bits) -> Size? {
  lane = busy_lanes(bits).trailing_zeros()
  64 * lane + (try bits.get(lane)).trailing_zeros()
}

pub inline fn each_set(bits: Bits, visit: fn(Size)) {
  each_set_bit(busy_lanes(bits), lane => each_set_bit(bits[lane], bit => visit(64 * lane + bit)))
}

pub inline fn count_set(bits: Bits) -> Int {
  var count = 0
  for lane in 0..lanes { count += bits[lane].count_ones() }
  count
}

pub inline fn xor_of_lanes(bits: Bits) -> u64 {
  var sum: u64 = 0
  for lane in 0..lanes { sum ^= bits[lane] }
  sum
}

// Returns 1 if an odd number of the bits are set, and otherwise 0.
pub inline fn parity(bits: Bits) -> u8 { u8(xor_of_lanes(bits).count_ones() % 2) }

pub inline fn Cell.prefetch(self) {
  @x.prefetch(0)
  @z.prefetch(0)
}

pub inline fn Cell.xor(edit self, other: Cell) {
  xor_into(edit @x, other.x)
  xor_into(edit @z, other.z)
}

// Replaces these bits with those of their product with `right`, in that order.
//
// Each X on the right has to move past the Z that its qubit has on the left, and each such swap
// flips the sign. Only the parity of their number matters, so their mask is xored into `swaps`.
pub inline fn Cell.multiply(edit self, right: Cell, edit swaps: Bits) {
  for lane in 0..lanes { swaps[lane] ^= @z[lane] & right.x[lane] }
  @xor(right)
}

// 64 rows of 64 bits.
pub type Square = [u64; 64]

pub const empty_square: Square = [0; 64]

// It exchanges the corners of ever smaller squares.
pub inline fn transpose(edit square: Square) {
  exchange_corners(edit square, 32, 0x0000_0000_ffff_ffff)
  exchange_corners(edit square, 16, 0x0000_ffff_0000_ffff)
  exchange_corners(edit square, 8, 0x00ff_00ff_00ff_00ff)
  exchange_corners(edit square, 4, 0x0f0f_0f0f_0f0f_0f0f)
  exchange_corners(edit square, 2, 0x3333_3333_3333_3333)
  exchange_corners(edit square, 1, 0x5555_5555_5555_5555)
}

inline fn exchange_corners(edit square: Square, side: masks.Lane64, low_columns: u64) {
  before = square
  for row in 0..64 {
    (own, other) = (before[row], before[row ^ side])
    upper = (own & low_columns) | ((other & low_columns) <<% side)
    lower = (own & ~low_columns) | ((other >> side) & low_columns)
    square[row] = if (row & side) == 0 { upper } else { lower }
  }
}

// One row's X and Z bits for 512 qubits. In a `simd fn`, each loop over the lanes is one
// instruction with AVX-512, and two with AVX2.

import masks

pub const lanes = 8
pub const cell_width = 64 * lanes

// A bit for each qubit. The first of them has the lowest bit of the first word.
pub type Bits = [u64; lanes]

pub const no_bits: Bits = [0; lanes]

pub data Cell { x: Bits, z: Bits }

pub const blank = Cell { x: no_bits, z: no_bits }

// A row is the operator i^turns X^x Z^z, in which each qubit's X stands to the left of its Z. Four
// turns make none, so the count is free to wrap.
//
// Textbooks read a qubit with both bits set as Y, which is iXZ. Counting that i in the turns lets a
// product find its sign with one mask for each word, and one bit count for the whole row.
pub type Turns = u8

pub fn lane_of(column: Size) -> Int { column / 64 % lanes }

pub fn bit_of(column: Size) -> u64 { u64(1) << (column % 64) }

pub inline fn each_set_bit(mask: u64, visit: fn(masks.Lane64)) {
  var left = mask
  while left != 0 {
    decreases left

    visit(masks.first_set_bit(left))
    left = masks.clear_first_set_bit(left)
  }
}

pub inline fn xor_into(edit bits: Bits, other: Bits) {
  for lane in 0..lanes { bits[lane] ^= other[lane] }
}

pub inline fn has_any(bits: Bits) -> Bool {
  var all: u64 = 0
  for lane in 0..lanes { all |= bits[lane] }
  all != 0
}

pub inline fn first_set(bits: Bits) -> Size? {
  lane = try bits.find_where(word => word != 0)
  64 * lane + bits[lane].trailing_zeros()
}

pub inline fn xor_of_lanes(bits: Bits) -> u64 {
  var sum: u64 = 0
  for lane in 0..lanes { sum ^= bits[lane] }
  sum
}

// Returns 1 if an odd number of the bits are set, and otherwise 0.
pub inline fn parity(bits: Bits) -> u8 { u8(xor_of_lanes(bits).count_ones() % 2) }

pub inline fn Cell.xor(edit self, other: Cell) {
  xor_into(edit @x, other.x)
  xor_into(edit @z, other.z)
}

// Replaces these bits with those of their product with `right`, in that order.
//
// Each X on the right has to move past the Z that its qubit has on the left, and each such swap
// flips the sign. Only the parity of their number matters, so their mask is xored into `swaps`.
pub inline fn Cell.multiply(edit self, right: Cell, edit swaps: Bits) {
  for lane in 0..lanes { swaps[lane] ^= @z[lane] & right.x[lane] }
  @xor(right)
}

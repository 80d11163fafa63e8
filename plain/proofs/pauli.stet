// A product's sign is linear in each of its factors, and a one-qubit factor reads just one bit of
// the other.

part of pauli

proof fn parity_of_xor(a: u64, b: u64) {
  claim has_odd_count(a ^ b) == (has_odd_count(a) != has_odd_count(b)) by bits
}

proof fn parity_of_masked_xor(a: u64, b: u64, mask: u64) {
  claim has_odd_count((a ^ b) & mask) == (has_odd_count(a & mask) != has_odd_count(b & mask))
  claim has_odd_count(mask & (a ^ b)) == (has_odd_count(mask & a) != has_odd_count(mask & b))

  parity_of_xor(a & mask, b & mask)
}

proof fn sign_is_linear_up_to(sum: [Word], a: [Word], b: [Word], other: [Word], end: Int) {
  require is_xor(sum, a, b)
  decreases end

  claim flips_sign_up_to(sum, other, end)
    == (flips_sign_up_to(a, other, end) != flips_sign_up_to(b, other, end))
  claim flips_sign_up_to(other, sum, end)
    == (flips_sign_up_to(other, a, end) != flips_sign_up_to(other, b, end))

  if 0 < end <= sum.size and end <= other.size {
    sign_is_linear_up_to(sum, a, b, other, end - 1)
    parity_of_masked_xor(a[end - 1].z, b[end - 1].z, other[end - 1].x)
    parity_of_masked_xor(a[end - 1].x, b[end - 1].x, other[end - 1].z)
  }
}

pub proof fn sign_is_linear_on_left(sum: [Word], a: [Word], b: [Word], other: [Word]) {
  require is_xor(sum, a, b)

  about is_xor(sum, a, b), flips_sign(sum, other)

  claim flips_sign(sum, other) == (flips_sign(a, other) != flips_sign(b, other))

  sign_is_linear_up_to(sum, a, b, other, sum.size)
}

pub proof fn sign_is_linear_on_right(sum: [Word], a: [Word], b: [Word], other: [Word]) {
  require is_xor(sum, a, b)

  about is_xor(sum, a, b), flips_sign(other, sum)

  claim flips_sign(other, sum) == (flips_sign(other, a) != flips_sign(other, b))

  sign_is_linear_up_to(sum, a, b, other, other.size)
}

proof fn parity_of_one_bit(qubit: Size, mask: u64) {
  claim has_odd_count(bit_of(qubit) & mask) == ((mask & bit_of(qubit)) != 0) by bits
}

proof fn sign_of_single_up_to(
  single: [Word],
  qubit: Size,
  x: Bool,
  z: Bool,
  other: [Word],
  end: Int,
) {
  require is_single(single, qubit, x, z), other.size == single.size, 0 <= end <= single.size
  decreases end

  spec at = qubit / qubits_per_word

  claim flips_sign_up_to(single, other, end)
    == (z and at < end and (other[at].x & bit_of(qubit)) != 0)
  claim if not x { not flips_sign_up_to(other, single, end) }

  if end > 0 {
    sign_of_single_up_to(single, qubit, x, z, other, end - 1)
    parity_of_one_bit(qubit, other[end - 1].x)
  }
}

pub proof fn sign_of_single(single: [Word], qubit: Size, x: Bool, z: Bool, other: Pauli) {
  require is_single(single, qubit, x, z), other.words.size == single.size

  claim flips_sign(single, other.words) == (z and other.has_x(qubit))
  claim if not x { not flips_sign(other.words, single) }

  sign_of_single_up_to(single, qubit, x, z, other.words, single.size)
}

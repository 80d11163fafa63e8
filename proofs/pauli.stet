// A product's sign is linear in each of its factors.

part of pauli

proof fn parity_of_xor(a: u64, b: u64) {
  claim has_odd_count(a ^ b) == (has_odd_count(a) != has_odd_count(b)) by bits
}

proof fn parity_of_masked_xor(a: u64, b: u64, mask: u64) {
  claim has_odd_count((a ^ b) & mask) == (has_odd_count(a & mask) != has_odd_count(b & mask))
  claim has_odd_count(mask & (a ^ b)) == (has_odd_count(mask & a) != has_odd_count(mask & b))

  prove ((a ^ b) & mask) == ((a & mask) ^ (b & mask)) by bits
  prove (mask & (a ^ b)) == ((mask & a) ^ (mask & b)) by bits

  parity_of_xor(a & mask, b & mask)
  parity_of_xor(mask & a, mask & b)
}

proof fn sign_is_linear_up_to(sum: [Word], a: [Word], b: [Word], other: [Word], end: Int) {
  require is_xor(sum, a, b)
  decreases end

  claim flips_sign_up_to(sum, other, end)
    == (flips_sign_up_to(a, other, end) != flips_sign_up_to(b, other, end))
  claim flips_sign_up_to(other, sum, end)
    == (flips_sign_up_to(other, a, end) != flips_sign_up_to(other, b, end))

  if 0 < end <= sum.size and end <= other.size {
    sign_is_linear_up_to(sum, a, b, other, end - 1)
    parity_of_masked_xor(a[end - 1].z, b[end - 1].z, other[end - 1].x)
    parity_of_masked_xor(a[end - 1].x, b[end - 1].x, other[end - 1].z)
  }
}

pub proof fn sign_is_linear(sum: [Word], a: [Word], b: [Word], other: [Word]) {
  require is_xor(sum, a, b)

  claim flips_sign(sum, other) == (flips_sign(a, other) != flips_sign(b, other))
  claim flips_sign(other, sum) == (flips_sign(other, a) != flips_sign(other, b))

  sign_is_linear_up_to(sum, a, b, other, sum.size)
  sign_is_linear_up_to(sum, a, b, other, other.size)
}

// Why the small tableau's rows stay valid: a product's sign is linear in each of its factors.

part of small

spec fn is_product(product: Row, left: Row, right: Row) -> Bool {
  opaque

  product.bits == left.bits ^ right.bits
    and product.phase()
      == (left.phase() + right.phase() + 2 * Int(flips_sign(left.bits, right.bits))) % 4
}

proof fn sign_is_linear(a: u32, b: u32, other: u32) {
  claim flips_sign(a ^ b, other) == (flips_sign(a, other) != flips_sign(b, other))
  claim flips_sign(other, a ^ b) == (flips_sign(other, a) != flips_sign(other, b))
}

proof fn product_anticommutes(product: Row, left: Row, right: Row) {
  require is_product(product, left, right)

  about is_product(product, left, right)

  claim every other: u32 {
    flips_sign(product.bits, other)
      == (flips_sign(left.bits, other) != flips_sign(right.bits, other))
  }

  claim every other: u32 {
    flips_sign(other, product.bits)
      == (flips_sign(other, left.bits) != flips_sign(other, right.bits))
  } by {
    sign_is_linear(left.bits, right.bits, other)
  }
}

proof fn product_stays_within(product: Row, left: Row, right: Row, count: Count) {
  require is_product(product, left, right),
    is_within(left.bits, count),
    is_within(right.bits, count)

  about is_product(product, left, right), is_within(product.bits, count)

  claim is_within(product.bits, count)
}

proof fn signs_of_singles(i: Qubit, j: Qubit, count: Count) {
  claim not flips_sign(x_on(i), x_on(j)) and not flips_sign(x_on(i), z_on(j)) by bits
  claim not flips_sign(z_on(i), z_on(j)) and flips_sign(z_on(i), x_on(j)) == (i == j) by bits
  claim if i < count { is_within(x_on(i), count) and is_within(z_on(i), count) } by bits
}

proof fn start_is_tableau(all: [Rows]) {
  require all.size <= capacity
  require every i in 0..all.size { all[i] == starting_rows(i) }

  claim is_tableau(all)

  prove every i in 0..all.size {
    every j in 0..all.size {
      is_sound(all[i], all.size) and commute_properly(all[i], all[j], i == j)
    }
  } by {
    signs_of_singles(i, i, all.size)
    signs_of_singles(i, j, all.size)
    signs_of_singles(j, i, all.size)
  }
}

proof fn sign_with_z(bits: u32, pivot: Qubit, count: Count) {
  claim flips_sign(z_on(pivot), bits) == ((bits & x_on(pivot)) != 0) by bits
  claim not flips_sign(bits, z_on(pivot)) by bits
  claim if is_within(bits, count) and (bits & x_on(pivot)) != 0 {
    is_within(z_on(pivot), count)
  } by bits
}

// Whether a row was multiplied by the factor if they anticommute, and left alone if they don't.
spec fn is_rotated(after: Row, before: Row, factor: Row) -> Bool {
  if anticommute(before, factor) { is_product(after, before, factor) } else { after == before }
}

// So one bit of a row says whether it anticommutes with a collapse's factor.
proof fn factor_anticommutes(all: [Rows], qubit: Qubit, pivot: Qubit, outcome: Bit, factor: Row) {
  require all.size <= capacity, is_tableau(all), qubit < all.size, all[qubit].z.has(x_on(pivot))
  require factor.bits == all[qubit].z.bits ^ z_on(pivot),
    factor.phase() == (all[qubit].z.phase() + 2 * outcome) % 4

  claim not is_hermitian(factor) and is_within(factor.bits, all.size)
  claim every i in 0..all.size {
    anticommute(all[i].x, factor) == (all[i].x.has(x_on(pivot)) != (i == qubit))
      and anticommute(all[i].z, factor) == all[i].z.has(x_on(pivot))
  } by {
    sign_with_z(all[i].x.bits, pivot, all.size)
    sign_with_z(all[i].z.bits, pivot, all.size)
  }

  sign_with_z(all[qubit].z.bits, pivot, all.size)
  prove is_product(factor, all[qubit].z, Row { bits: z_on(pivot), turns: u32(2 * outcome) })

  signs_of_singles(pivot, pivot, all.size)
}

proof fn rotation_keeps_tableau(after: [Rows], before: [Rows], factor: Row) {
  require before.size <= capacity, is_tableau(before), after.size == before.size
  require not is_hermitian(factor), is_within(factor.bits, before.size)
  require every i in 0..after.size {
    is_rotated(after[i].x, before[i].x, factor) and is_rotated(after[i].z, before[i].z, factor)
  }

  claim is_tableau(after)
}

proof fn outcome_is_fixed(after: Row, measured: Row, pivot: Qubit, outcome: Bit, factor: Row) {
  require is_hermitian(measured), is_product(after, measured, factor)
  require factor.bits == measured.bits ^ z_on(pivot),
    factor.phase() == (measured.phase() + 2 * outcome) % 4

  claim not after.has(x_mask) and after.phase() == 2 * outcome

  sign_is_linear(measured.bits, z_on(pivot), measured.bits)
  sign_with_z(measured.bits, pivot, capacity)
}

proof fn cnot_keeps_tableau(after: [Rows], before: [Rows], control: Qubit, target: Qubit) {
  require before.size <= capacity, is_tableau(before), after.size == before.size
  require control < before.size, target < before.size, control != target
  require is_product(after[control].x, before[control].x, before[target].x)
  require is_product(after[target].z, before[target].z, before[control].z)
  require every i in 0..after.size {
    (i == control or after[i].x == before[i].x) and (i == target or after[i].z == before[i].z)
  }

  claim is_tableau(after)
}

// Why the starting rows form a tableau, why they still do after a measurement, and why each gate's
// inverse restores them.

part of tableau

proof fn start_is_tableau(x_rows: List<Pauli>, z_rows: List<Pauli>) {
  require has_shape(x_rows, z_rows), x_rows.size <= 1 << 56
  require every i in 0..x_rows.size {
    pauli.is_single(x_rows[i].words, i, true, false)
      and x_rows[i].phase == 0
      and pauli.is_single(z_rows[i].words, i, false, true)
      and z_rows[i].phase == 0
  }

  claim is_tableau(x_rows, z_rows)

  prove every i in 0..x_rows.size {
    every j in 0..x_rows.size {
      not pauli.flips_sign(x_rows[i].words, x_rows[j].words)
        and not pauli.flips_sign(x_rows[i].words, z_rows[j].words)
        and not pauli.flips_sign(z_rows[i].words, z_rows[j].words)
        and pauli.flips_sign(z_rows[i].words, x_rows[j].words) == (i == j)
    }
  } by {
    pauli.sign_of_single(x_rows[i].words, i, true, false, x_rows[j])
    pauli.sign_of_single(x_rows[i].words, i, true, false, z_rows[j])
    pauli.sign_of_single(z_rows[i].words, i, false, true, x_rows[j])
    pauli.sign_of_single(z_rows[j].words, j, false, true, z_rows[i])
  }
}

spec fn are_multiplied(
  after: [Pauli],
  before: [Pauli],
  factor: Pauli,
  pivot: Size,
  exception: Size?,
) -> Bool {
  after.size == before.size and every i in 0..after.size {
    is_multiplied(after[i], before[i], factor, pivot, exception == i)
  }
}

// The same, partway through a chunk of rows whose first is row number `start`.
spec fn is_multiplied_up_to(
  end: Int,
  after: [Pauli],
  before: [Pauli],
  factor: Pauli,
  pivot: Size,
  exception: Size?,
  start: Int,
) -> Bool {
  after.size == before.size and every i in 0..after.size {
    if i < end {
      is_multiplied(after[i], before[i], factor, pivot, exception is some(row) and row == start + i)
    } else {
      after[i] == before[i]
    }
  }
}

spec fn is_multiplied(
  after: Pauli,
  before: Pauli,
  factor: Pauli,
  pivot: Size,
  is_exception: Bool,
) -> Bool {
  pivot / qubits_per_word < before.words.size
    and if before.has_x(pivot) != is_exception {
      is_product(after, before, factor)
    } else {
      after == before
    }
}

// Whether a row was multiplied by the factor if they anticommute, and left alone if they don't.
spec fn is_rotated(after: Pauli, before: Pauli, factor: Pauli) -> Bool {
  if anticommute(before, factor) { is_product(after, before, factor) } else { after == before }
}

proof fn rotation_keeps_tableau(
  xs: [Pauli],
  zs: [Pauli],
  new_xs: [Pauli],
  new_zs: [Pauli],
  factor: Pauli,
) {
  require is_tableau(xs, zs),
    not factor.is_hermitian(),
    new_xs.size == xs.size,
    new_zs.size == xs.size
  require every i in 0..xs.size {
    is_rotated(new_xs[i], xs[i], factor) and is_rotated(new_zs[i], zs[i], factor)
  }

  claim is_tableau(new_xs, new_zs)
}

proof fn collapse_is_sound(
  xs: [Pauli],
  zs: [Pauli],
  new_xs: [Pauli],
  new_zs: [Pauli],
  qubit: Size,
  pivot: Size,
  signed_z: Pauli,
  factor: Pauli,
) {
  require is_tableau(xs, zs), qubit < xs.size, is_product(factor, zs[qubit], signed_z)
  require pauli.is_single(signed_z.words, pivot, false, true), signed_z.phase % 2 == 0
  require zs[qubit].has_x(pivot)
  require are_multiplied(new_xs, xs, factor, pivot, qubit)
  require are_multiplied(new_zs, zs, factor, pivot, none)

  claim is_tableau(new_xs, new_zs)
  claim new_zs[qubit].phase == signed_z.phase
  claim every word in new_zs[qubit].words { word.x == 0 }

  pauli.sign_of_single(signed_z.words, pivot, false, true, zs[qubit])
  pauli.sign_of_single(signed_z.words, pivot, false, true, signed_z)
  prove every i in 0..xs.size {
    is_rotated(new_xs[i], xs[i], factor) and is_rotated(new_zs[i], zs[i], factor)
  } by {
    pauli.sign_of_single(signed_z.words, pivot, false, true, xs[i])
    pauli.sign_of_single(signed_z.words, pivot, false, true, zs[i])

    // So one bit of a row says whether it anticommutes with the factor.
    prove anticommute(xs[i], factor) == (xs[i].has_x(pivot) != (i == qubit))
      and anticommute(zs[i], factor) == zs[i].has_x(pivot)
  }

  rotation_keeps_tableau(xs, zs, new_xs, new_zs, factor)
  prove is_product(new_zs[qubit], zs[qubit], factor)
}

// A row with a real sign is its own inverse.
proof fn second_product_cancels(
  start: [Pauli],
  middle: [Pauli],
  end: [Pauli],
  row: Int,
  factor: Pauli,
  first: Phase,
  second: Phase,
) {
  require factor.is_hermitian(), (first + second) % 4 == 0
  require multiplies_one_row(middle, start, row, factor, first)
  require multiplies_one_row(end, middle, row, factor, second)

  claim end == start

  prove end[row].words == start[row].words
  prove end[row].phase == start[row].phase
}

pub proof fn hadamards_cancel(start: Tableau, middle: Tableau, end: Tableau, qubit: Int) {
  require middle.follows_hadamard(start, qubit), end.follows_hadamard(middle, qubit)

  claim identical(end, start)
}

pub proof fn turns_cancel(
  start: Tableau,
  middle: Tableau,
  end: Tableau,
  qubit: Int,
  first: Phase,
  second: Phase,
) {
  require middle.follows_turn(start, qubit, first), end.follows_turn(middle, qubit, second)
  require first + second == 4

  claim identical(end, start)

  second_product_cancels(
    start.x_rows,
    middle.x_rows,
    end.x_rows,
    qubit,
    start.z_rows[qubit],
    first,
    second,
  )
}

pub proof fn cnots_cancel(
  start: Tableau,
  middle: Tableau,
  end: Tableau,
  control: Int,
  target: Int,
) {
  require middle.follows_cnot(start, control, target), end.follows_cnot(middle, control, target)

  claim identical(end, start)

  (x, z) = (start.x_rows[target], start.z_rows[control])
  second_product_cancels(start.x_rows, middle.x_rows, end.x_rows, control, x, 0, 0)
  second_product_cancels(start.z_rows, middle.z_rows, end.z_rows, target, z, 0, 0)
}

// Why the small tableau does what the model says.

part of small

proof fn flips_are_modeled(left: Row, right: Row) {
  claim model.flips(left.model().cells, right.model().cells) == flips_sign(left.bits, right.bits)

  (a, b) = (left.bits, right.bits)
  cell.parity_of_first_lane(cell_of(a), cell_of(b))
}

proof fn product_is_modeled(product: Row, left: Row, right: Row) {
  require is_product(product, left, right)

  claim product.model() == left.model().times(right.model())

  (a, b) = (left.bits, right.bits)
  flips_are_modeled(left, right)
  prove u64((a ^ b) & x_mask) == u64(a & x_mask) ^ u64(b & x_mask) by bits
  prove u64((a ^ b) >> capacity) == u64(a >> capacity) ^ u64(b >> capacity) by bits
  prove cell_of(a ^ b) == cell_of(a).plus(cell_of(b))
}

proof fn xs_are_modeled(row: Row) { claim row.model().has_no_xs() == not row.has(x_mask) }

proof fn column_is_modeled(row: Row, column: Int) {
  claim row.model().has_x(column) == (0 <= column < capacity and row.has(x_on(column)))
  claim row.model().has_z(column) == (0 <= column < capacity and row.has(z_on(column)))
}

proof fn singles_are_modeled(qubit: Qubit) {
  claim Row { bits: x_on(qubit) }.model() == model.x_on(qubit, 1)
  claim Row { bits: z_on(qubit) }.model() == model.z_on(qubit, 1)
}

proof fn start_is_modeled(all: [Rows]) {
  require all.size <= capacity
  require every i in 0..all.size { all[i] == starting_rows(i) }

  claim model_of(all) == model.start(all.size)

  prove every row in 0..2 * all.size { model_of(all)[row] == model.start(all.size)[row] }
}

proof fn turn_is_modeled(after: [Rows], before: [Rows], qubit: Qubit, phase: Phase, factor: Row) {
  require qubit < before.size,
    after.size == before.size,
    is_product(after[qubit].x, before[qubit].x, factor)
  require factor.bits == before[qubit].z.bits,
    factor.phase() == (before[qubit].z.phase() + phase) % 4
  require every i in 0..after.size {
    (i == qubit or after[i].x == before[i].x) and after[i].z == before[i].z
  }

  spec expected = model.multiplied(model_of(before), 2 * qubit, 2 * qubit + 1, phase)

  claim model_of(after) == expected

  product_is_modeled(after[qubit].x, before[qubit].x, factor)
  model.turn_moves_out(before[qubit].x.model(), before[qubit].z.model(), phase)
  prove factor.model() == before[qubit].z.model().turned(phase)
  prove every row in 0..expected.size { model_of(after)[row] == expected[row] }
}

proof fn cnot_is_modeled(after: [Rows], before: [Rows], control: Qubit, target: Qubit) {
  require control < before.size, target < before.size, control != target, after.size == before.size
  require is_product(after[control].x, before[control].x, before[target].x)
  require is_product(after[target].z, before[target].z, before[control].z)
  require every i in 0..after.size {
    (i == control or after[i].x == before[i].x) and (i == target or after[i].z == before[i].z)
  }

  spec expected = model.after_gate(model_of(before), :cnot(control, target))

  claim model_of(after) == expected

  product_is_modeled(after[control].x, before[control].x, before[target].x)
  product_is_modeled(after[target].z, before[target].z, before[control].z)
  prove every row in 0..expected.size { model_of(after)[row] == expected[row] } by {
    cases row == 2 * control, row == 2 * target + 1
  }
}

spec fn is_negated_if(after: Row, before: Row, is_negated: Bool) -> Bool {
  after.bits == before.bits and after.phase() == (before.phase() + 2 * Int(is_negated)) % 4
}

proof fn term_is_modeled(after: [Rows], before: [Rows], term: Term) {
  require before.size <= capacity,
    is_tableau(before),
    after.size == before.size,
    term.fits(before.size)
  require every i in 0..after.size {
    is_negated_if(after[i].x, before[i].x, i == term.qubit and term.letter.has_z)
      and is_negated_if(after[i].z, before[i].z, i == term.qubit and term.letter.has_x)
  }

  spec expected = model.after_term(model_of(before), term)

  claim is_tableau(after) and model_of(after) == expected

  prove every row in 0..expected.size { model_of(after)[row] == expected[row] }
}

proof fn row_fits(row: Row, count: Count) {
  require is_within(row.bits, count), count > 0

  claim row.model().fits(count)
}

proof fn rows_are_modeled(all: [Rows]) {
  require all.size <= capacity, is_tableau(all)

  spec rows = model_of(all)

  claim model.is_tableau(rows)

  prove every i in 0..rows.size { rows[i].fits(all.size) and rows[i].is_hermitian() } by {
    row_fits(row_at(all, i), all.size)
    flips_are_modeled(row_at(all, i), row_at(all, i))
  }

  prove every i in 0..rows.size {
    every j in 0..rows.size {
      model.anticommute(rows[i], rows[j]) == (j == model.partner_of(i))
    }
  } by {
    flips_are_modeled(row_at(all, i), row_at(all, j))
    flips_are_modeled(row_at(all, j), row_at(all, i))
  }
}

pub proof fn model_is_tableau(table: Small) {
  claim model.is_tableau(table.model()) and table.model().size == 2 * table.qubit_count

  rows_are_modeled(table.rows[..table.qubit_count])
}

proof fn lowest_x_is_pivot(bits: u32, column: Qubit) {
  claim if column < bits.trailing_zeros() { (bits & x_on(column)) == 0 } by bits
}

// A small table's collapse is a lone pending one that's settled at once.
proof fn collapse_is_modeled(
  after: [Rows],
  before: [Rows],
  qubit: Qubit,
  pivot: Qubit,
  outcome: Bit,
  factor: Row,
) {
  require before.size <= capacity,
    is_tableau(before),
    after.size == before.size,
    qubit < before.size
  require pivot == before[qubit].z.bits.trailing_zeros(), before[qubit].z.has(x_on(pivot))
  require factor.bits == before[qubit].z.bits ^ z_on(pivot),
    factor.phase() == (before[qubit].z.phase() + 2 * outcome) % 4
  require every i in 0..after.size {
    is_rotated(after[i].x, before[i].x, factor) and is_rotated(after[i].z, before[i].z, factor)
  }

  claim model.keeps_certainties(model_of(after), model_of(before), qubit)

  (rows, one, z) = (model_of(before), model.identity(1), before[qubit].z)
  start = model.nothing_pending(rows)
  pending = start.and_collapse(qubit, outcome, pivot, one)
  rows_are_modeled(before)
  model.nothing_to_settle(rows)
  model.identity_is_spanned(start, 0)
  model.identity_is_neutral(z.model(), 1)
  model.identity_is_neutral(z.model().turned(2 * outcome), 1)
  prove rows[2 * qubit + 1] == z.model()
  column_is_modeled(z, pivot)
  prove every column in 0..pivot { not z.model().has_x(column) } by {
    column_is_modeled(z, column)
    lowest_x_is_pivot(z.bits, column)
  }

  model.collapse_follows_model(start, qubit, outcome, pivot, one)
  prove factor.model() == pending.factors[0].times(model.z_on(pivot, 1)) by {
    signed = Row { bits: z.bits, turns: u32(factor.phase()) }
    singles_are_modeled(pivot)
    product_is_modeled(factor, signed, Row { bits: z_on(pivot) })
    prove signed.model() == z.model().turned(2 * outcome)
  }

  factor_anticommutes(before, qubit, pivot, outcome, factor)
  prove every row in 0..rows.size { model_of(after)[row] == pending.model()[row] } by {
    (was, now) = (row_at(before, row), row_at(after, row))
    model.lone_collapse(pending, rows[row])
    model.measured_anticommutes(pending, 0, row)
    column_is_modeled(was, pivot)
    prove is_rotated(now, was, factor)
      and anticommute(was, factor) == (was.has(x_on(pivot)) != (row == 2 * qubit))
    if anticommute(was, factor) { product_is_modeled(now, was, factor) }
  }
}

spec fn observable_of(bits: u32, count: Count) -> [Bool] {
  opaque

  claim result.size == 2 * count
  claim every qubit in 0..count {
    result[2 * qubit] == ((bits & x_on(qubit)) != 0)
      and result[2 * qubit + 1] == ((bits & z_on(qubit)) != 0)
  }

  range_list(0, 2 * count).map(
    at => 0 <= at < 2 * capacity
      and (bits & if at % 2 == 0 { x_on(at / 2) } else { z_on(at / 2) }) != 0
  )
}

proof fn qubit_joins_image(
  end: Row,
  middle: Row,
  start: Row,
  all: [Rows],
  bits: u32,
  qubit: Qubit,
) {
  require qubit < all.size <= capacity

  spec (rows, observable) = (model_of(all), observable_of(bits, all.size))

  require start.model() == model.chosen(rows, observable, 0, 2 * qubit, 1)
  require if (bits & x_on(qubit)) != 0 {
    is_product(middle, start, all[qubit].x)
  } else {
    middle == start
  }

  require if (bits & z_on(qubit)) != 0 {
    is_product(end, middle, all[qubit].z)
  } else {
    end == middle
  }

  claim end.model() == model.chosen(rows, observable, 0, 2 * qubit + 2, 1)

  if (bits & x_on(qubit)) != 0 { product_is_modeled(middle, start, all[qubit].x) }
  prove middle.model() == model.chosen(rows, observable, 0, 2 * qubit + 1, 1)
}

proof fn term_joins_product(
  end: Row,
  middle: Row,
  start: Row,
  table: Small,
  terms: [Term],
  done: Int,
) {
  require 0 <= done < terms.size, terms[done].fits(table.qubit_count)

  spec (letter, own) = (terms[done].letter, table.rows[terms[done].qubit])

  require start.model() == model.terms_image(table.model(), terms, done)
  require if letter.has_x { is_product(middle, start, own.x) } else { middle == start }
  require if letter.has_z { is_product(end, middle, own.z) } else { end == middle }

  claim end.model().turned(letter.turns) == model.terms_image(table.model(), terms, done + 1)

  qubit = terms[done].qubit
  model_is_tableau(table)
  prove table.model()[2 * qubit] == own.x.model() and table.model()[2 * qubit + 1] == own.z.model()
  if letter.has_x { product_is_modeled(middle, start, own.x) }
  if letter.has_z { product_is_modeled(end, middle, own.z) }
  model.term_joins_image(table.model(), terms, done)
}

proof fn qubit_bits_are_set(bits: u32, qubit: Qubit, has_x: Bool, has_z: Bool) {
  spec with_x = if has_x { bits | x_on(qubit) } else { bits }
  spec after = if has_z { with_x | z_on(qubit) } else { with_x }

  claim every other in 0..16 {
    ((after & x_on(other)) != 0) == ((bits & x_on(other)) != 0 or (has_x and other == qubit))
      and ((after & z_on(other)) != 0) == ((bits & z_on(other)) != 0 or (has_z and other == qubit))
  } by bits
}

proof fn clear_bits_are_unused(bits: u32, count: Count) {
  claim if every other in 0..16 {
    other < count or ((bits & x_on(other)) == 0 and (bits & z_on(other)) == 0)
  } {
    is_within(bits, count)
  } by bits
}

proof fn stabilizer_is_modeled(all: [Rows], bits: u32, column: Qubit) {
  require all.size <= capacity,
    every qubit in 0..capacity {
      ((bits & x_on(qubit)) != 0) == (qubit < all.size and all[qubit].z.has(x_on(column)))
        and ((bits & z_on(qubit)) != 0) == (qubit < all.size and all[qubit].x.has(x_on(column)))
    }

  spec expected = model.stabilizer(model_of(all), column)

  claim observable_of(bits, all.size) == expected and is_within(bits, all.size)

  clear_bits_are_unused(bits, all.size)
  prove every row in 0..2 * all.size { observable_of(bits, all.size)[row] == expected[row] } by {
    column_is_modeled(row_at(all, model.partner_of(row)), column)
  }
}

spec fn low_ys(bits: u32, count: Count) -> Int {
  (bits & (bits >> capacity) & ~(u32.max_value() <<% count)).count_ones()
}

proof fn next_y_is_counted(bits: u32, qubit: Qubit) {
  claim low_ys(bits, qubit + 1)
    == low_ys(bits, qubit) + Int((bits & x_on(qubit)) != 0 and (bits & z_on(qubit)) != 0) by bits
}

proof fn all_ys_are_low(bits: u32, count: Count) {
  claim if is_within(bits, count) {
    bits & (bits >> capacity) == bits & (bits >> capacity) & ~(u32.max_value() <<% count)
  } by bits
}

proof fn ys_are_counted(bits: u32, qubit_count: Count, count: Count) {
  require count <= qubit_count
  decreases count

  claim model.y_count(observable_of(bits, qubit_count), count) == low_ys(bits, count)

  if count > 0 {
    ys_are_counted(bits, qubit_count, count - 1)
    next_y_is_counted(bits, count - 1)
  }
}

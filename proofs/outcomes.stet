// What the model says of single qubits' outcomes, for the rules in proved.stet.

part of model

// A qubit's two rows anticommute, so they can't both be made of Zs.
pub proof fn hadamard_unsettles(rows: [Pauli], qubit: Int) {
  require is_tableau(rows), 0 <= qubit < rows.size / 2

  claim outcome_of(rows, qubit) is none
    or outcome_of(after_gate(rows, :hadamard(qubit)), qubit) is none

  (x, z) = (rows[2 * qubit], rows[2 * qubit + 1])
  if x.has_no_xs() and z.has_no_xs() { no_xs_flip_nothing(x, z) }
}

pub proof fn cnot_adds(rows: [Pauli], control: Int, target: Int) {
  require is_tableau(rows), Gate.cnot(control, target).fits(rows.size / 2)

  spec after = outcome_of(after_gate(rows, :cnot(control, target)), target)

  claim if outcome_of(rows, control) is some(ours) and outcome_of(rows, target) is some(theirs) {
    after == (ours + theirs) % 2
  }

  claim if (outcome_of(rows, control) is none) != (outcome_of(rows, target) is none) {
    after is none
  }

  (zc, zt) = (rows[2 * control + 1], rows[2 * target + 1])
  cnot_rows(rows, control, target)
  tableau_rows(rows, 2 * target + 1, 2 * control + 1)
  products_commute(zt, zc)
  if zc.has_no_xs() { certain_product(zt, zc, zt.cells.size) }
}

// H S S H is a not gate, so it negates the qubit's Z row.
pub proof fn not_gate_flips(rows: [Pauli], qubit: Int) {
  require is_tableau(rows), 0 <= qubit < rows.size / 2

  spec turned =
    after_gate(after_gate(after_gate(rows, :hadamard(qubit)), :phase(qubit)), :phase(qubit))
  spec after = outcome_of(after_gate(turned, :hadamard(qubit)), qubit)

  claim if outcome_of(rows, qubit) is some(before) { after == 1 - before } else { after is none }

  (x, z) = (rows[2 * qubit], rows[2 * qubit + 1])
  tableau_rows(rows, 2 * qubit, 2 * qubit + 1)
  turn_moves_out(z.times(x), x, 3)
  second_product_cancels(z, x, x.cells.size)
  prove turned[2 * qubit] == z.turned(2)
}

pub proof fn certain_outcome_is_kept(after: [Pauli], before: [Pauli], measured: Int, qubit: Int) {
  require is_tableau(after), is_tableau(before), after.size == before.size, after.size <= 1 << 48
  require keeps_certainties(after, before, measured), 0 <= qubit < after.size / 2

  claim outcome_of(before, qubit) is none or outcome_of(after, qubit) == outcome_of(before, qubit)

  row_is_image(after, 2 * qubit + 1)
  row_is_image(before, 2 * qubit + 1)
}

proof fn certainty_is_kept(after: [Pauli], before: [Pauli], measured: Int, observable: [Bool]) {
  require keeps_certainties(after, before, measured), observable.size <= 1 << 48
  require not is_picked(observable, 2 * measured)

  claim is_kept(image(after, observable), image(before, observable))
}

pub proof fn same_states_have_same_outcome(a: [Pauli], b: [Pauli], qubit: Int) {
  require is_tableau(a), is_tableau(b), is_same_state(a, b), a.size <= 1 << 48

  claim outcome_of(a, qubit) == outcome_of(b, qubit)

  if 0 <= qubit < a.size / 2 {
    row_is_image(b, 2 * qubit + 1)
    same_states_read_alike(a, b, only(2 * qubit + 1, a.size))
  }
}

proof fn sign_moves_out(rows: [Pauli], row: Int, picks: [Bool], to: Int, width: Int) {
  require have_width(rows, width), 0 <= row < rows.size, 0 <= to <= rows.size
  decreases to

  spec after = rows.with_item_at(row, rows[row].turned(2))

  claim chosen(after, picks, 0, to, width) == chosen(rows, picks, 0, to, width)
    .turned(if row < to and is_picked(picks, row) { 2 } else { 0 })

  if to > 0 { sign_moves_out(rows, row, picks, to - 1, width) }
}

// S S negates the observables that have an X on the qubit. One of those is certain exactly when the
// qubit's own Z isn't.
pub proof fn z_gate_shows(rows: [Pauli], qubit: Int) {
  require is_tableau(rows), rows.size <= 1 << 48, 0 <= qubit < rows.size / 2

  spec after = after_gate(after_gate(rows, :phase(qubit)), :phase(qubit))

  claim is_same_state(after, rows) == (outcome_of(rows, qubit) is not none)

  (x, z, width) = (rows[2 * qubit], rows[2 * qubit + 1], width_for(rows.size / 2))
  tableau_has_width(rows)
  tableau_rows(rows, 2 * qubit, 2 * qubit + 1)
  prove after == rows.with_item_at(2 * qubit, x.turned(2)) by {
    turn_moves_out(x.times(z), z, 3)
    second_product_cancels(x, z, width)
    prove after[2 * qubit] == x.turned(2)
  }

  xs_by_column(z)
  if z.has_no_xs() {
    prove every observable: List<Bool> {
      read_alike(image(after, observable), image(rows, observable))
    } by {
      sign_moves_out(rows, 2 * qubit, observable, rows.size, width)
      image_anticommutes(rows, observable, 2 * qubit + 1)
      no_xs_flip_nothing(image(rows, observable), z)
      if image(rows, observable).has_no_xs() { no_xs_flip_nothing(z, image(rows, observable)) }
    }
  } else {
    prove every column in 0..cell_width * width {
      not z.has_x(column) or not is_same_state(after, rows)
    } by {
      picks = stabilizer(rows, column)
      stabilizer_picks(rows, column)
      stabilizer_is_certain(rows, column)
      sign_moves_out(rows, 2 * qubit, picks, rows.size, width)
      if is_same_state(after, rows) { same_states_read_alike(after, rows, picks) }
    }
  }
}

// The observable ZZ on two qubits.
spec fn both_zs(first: Int, second: Int, row_count: Int) -> [Bool] {
  range_list(0, row_count).map(at => at == 2 * first + 1 or at == 2 * second + 1)
}

proof fn both_zs_multiply(rows: [Pauli], first: Int, second: Int) {
  require is_tableau(rows), Gate.cnot(first, second).fits(rows.size / 2)

  claim image(rows, both_zs(first, second, rows.size))
    == rows[2 * second + 1].times(rows[2 * first + 1])

  row_is_image(rows, 2 * second + 1)
  row_joins_image(
    rows,
    only(2 * second + 1, rows.size),
    both_zs(first, second, rows.size),
    2 * first + 1,
  )
}

// The controlled-not makes ZZ certain, and measuring its control leaves it so.
pub proof fn target_follows_control(after: [Pauli], rows: [Pauli], control: Int, target: Int) {
  require is_tableau(after), is_tableau(rows), after.size == rows.size, after.size <= 1 << 48
  require Gate.cnot(control, target).fits(rows.size / 2)
  require keeps_certainties(after, after_gate(rows, :cnot(control, target)), control)

  claim if outcome_of(after, control) is some(measured)
      and outcome_of(rows, target) is some(start) {
    outcome_of(after, target) == (measured + start) % 2
  }

  (zc, zt, width) = (2 * control + 1, 2 * target + 1, width_for(rows.size / 2))
  joined = after_gate(rows, :cnot(control, target))
  gate_keeps_tableau(rows, :cnot(control, target))
  cnot_rows(rows, control, target)
  tableau_rows(after, zc, zt)
  second_product_cancels(rows[zt], rows[zc], width)
  both_zs_multiply(joined, control, target)
  both_zs_multiply(after, control, target)
  certainty_is_kept(after, joined, control, both_zs(control, target, rows.size))
  if after[zc].has_no_xs() { certain_product(after[zt], after[zc], width) }
}

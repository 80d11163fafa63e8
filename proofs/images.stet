// What gates do to the phases of the stabilizers' images.

part of model

pub proof fn tableau_has_width(rows: [Pauli]) {
  require is_tableau(rows)

  claim rows.size % 2 == 0 and have_width(rows, width_for(rows.size / 2))
}

pub proof fn stabilizer_picks(rows: [Pauli], column: Int) {
  require rows.size % 2 == 0

  claim every row in 0..rows.size {
    stabilizer(rows, column)[row] == rows[partner_of(row)].has_x(column)
  }
}

spec fn toggled_if(picks: [Bool], place: Int, is_toggled: Bool) -> [Bool] {
  opaque

  claim result.size == picks.size
  claim every at in 0..picks.size { result[at] == (picks[at] != (is_toggled and at == place)) }

  range_list(0, picks.size).map(at => picks[at] != (is_toggled and at == place))
}

proof fn x_moves_left(rows: [Pauli], picks: [Bool], qubit: Int, is_toggled: Bool) {
  require is_tableau(rows), picks.size == rows.size, 0 <= qubit < rows.size / 2

  spec after = toggled_if(picks, 2 * qubit, is_toggled)

  claim image(rows, picks)
    == if is_toggled { rows[2 * qubit].times(image(rows, after)) } else { image(rows, after) }

  if is_toggled {
    toggles_on_left(rows, after, picks, 2 * qubit, rows.size, width_for(rows.size / 2))
  }
}

proof fn z_moves_right(rows: [Pauli], picks: [Bool], qubit: Int, is_toggled: Bool) {
  require is_tableau(rows), picks.size == rows.size, 0 <= qubit < rows.size / 2

  spec after = toggled_if(picks, 2 * qubit + 1, is_toggled)

  claim image(rows, picks)
    == if is_toggled { image(rows, after).times(rows[2 * qubit + 1]) } else { image(rows, after) }

  if is_toggled {
    toggles_on_right(rows, after, picks, 2 * qubit + 1, rows.size, width_for(rows.size / 2))
  }
}

pub proof fn image_anticommutes(rows: [Pauli], picks: [Bool], row: Int) {
  require is_tableau(rows), 0 <= row < rows.size

  claim anticommute(image(rows, picks), rows[row]) == is_picked(picks, partner_of(row))

  choice_anticommutes(
    rows,
    picks,
    0,
    rows.size,
    rows[row],
    partner_of(row),
    width_for(rows.size / 2),
  )
}

pub spec fn times_if(a: Pauli, b: Pauli, is_taken: Bool) -> Pauli {
  if is_taken { a.times(b) } else { a }
}

spec fn without_qubit(picks: [Bool], qubit: Int) -> [Bool] {
  toggled_if(
    toggled_if(picks, 2 * qubit + 1, is_picked(picks, 2 * qubit + 1)),
    2 * qubit,
    is_picked(picks, 2 * qubit),
  )
}

proof fn qubit_moves_right(rows: [Pauli], picks: [Bool], qubit: Int) {
  require is_tableau(rows), picks.size == rows.size, 0 <= qubit < rows.size / 2

  spec rest = image(rows, without_qubit(picks, qubit))

  claim image(rows, picks) == times_if(
    times_if(rest, rows[2 * qubit], picks[2 * qubit]),
    rows[2 * qubit + 1],
    picks[2 * qubit + 1],
  )

  z_moves_right(rows, picks, qubit, picks[2 * qubit + 1])
  x_moves_left(
    rows,
    toggled_if(picks, 2 * qubit + 1, picks[2 * qubit + 1]),
    qubit,
    picks[2 * qubit],
  )
  image_anticommutes(rows, without_qubit(picks, qubit), 2 * qubit)
  products_commute(rest, rows[2 * qubit])
}

// A gate on one qubit leaves the rest of each stabilizer's image alone.
proof fn qubit_splits_off(after: [Pauli], rows: [Pauli], qubit: Int, column: Int) {
  require is_tableau(rows), is_tableau(after), after.size == rows.size, 0 <= qubit < rows.size / 2
  require every row in 0..rows.size { row / 2 == qubit or after[row] == rows[row] }

  spec rest = image(rows, without_qubit(stabilizer(rows, column), qubit))
  spec (x, z) = (rows[2 * qubit], rows[2 * qubit + 1])
  spec (new_x, new_z) = (after[2 * qubit], after[2 * qubit + 1])

  claim image(rows, stabilizer(rows, column))
    == times_if(times_if(rest, x, z.has_x(column)), z, x.has_x(column))
  claim image(after, stabilizer(after, column))
    == times_if(times_if(rest, new_x, new_z.has_x(column)), new_z, new_x.has_x(column))

  stabilizer_picks(rows, column)
  stabilizer_picks(after, column)
  qubit_moves_right(rows, stabilizer(rows, column), qubit)
  qubit_moves_right(after, stabilizer(after, column), qubit)
  (picks, new_picks) = (
    without_qubit(stabilizer(rows, column), qubit),
    without_qubit(stabilizer(after, column), qubit),
  )
  prove every row in 0..rows.size {
    picks[row] == new_picks[row] and (row / 2 != qubit or not picks[row])
  } by {
    prove partner_of(row) / 2 == row / 2
  }

  same_choice(rows, picks, 0, rows.size, after, new_picks, 0, width_for(rows.size / 2))
}

pub proof fn last_factors_anticommute(a: Pauli, b: Pauli, c: Pauli) {
  require a.cells.size == b.cells.size, b.cells.size == c.cells.size, anticommute(b, c)

  claim a.times(c).times(b).phase == (a.times(b).times(c).phase + 2) % 4

  product_parts(a.times(c), b)
}

proof fn hadamard_carries(rows: [Pauli], qubit: Int, column: Int) {
  require is_tableau(rows), 0 <= qubit < rows.size / 2, qubit <= Int.max_value()

  spec after = after_gate(rows, :hadamard(qubit))

  claim stabilizer_phase(after, column)
    == (stabilizer_phase(rows, column) + gate_turns(rows, :hadamard(qubit), column)) % 4

  qubit_splits_off(after, rows, qubit, column)
  last_factors_anticommute(
    image(rows, without_qubit(stabilizer(rows, column), qubit)),
    rows[2 * qubit],
    rows[2 * qubit + 1],
  )
}

proof fn turn_moves_through(rest: Pauli, x: Pauli, z: Pauli, turns: Int, width: Int) {
  require rest.has_width(width), x.has_width(width), z.has_width(width), z.is_hermitian()

  spec product = rest.times(x.times(z).turned(turns))

  claim product == rest.times(x).times(z).turned(turns)
    and product.times(z) == rest.times(x).turned(turns)

  turn_moves_out(rest, x.times(z), turns)
  products_regroup(rest, x, z)
  turn_moves_out(rest.times(x).times(z), z, turns)
  second_product_cancels(rest.times(x), z, width)
}

proof fn turn_carries(rows: [Pauli], qubit: Int, turns: Int, column: Int) {
  require is_tableau(rows), 0 <= qubit < rows.size / 2, turns == 1 or turns == 3

  spec after = multiplied(rows, 2 * qubit, 2 * qubit + 1, turns)

  claim stabilizer_phase(after, column)
    == (stabilizer_phase(rows, column) + if rows[2 * qubit + 1].has_x(column) { turns } else { 0 })
      % 4

  (x, z) = (rows[2 * qubit], rows[2 * qubit + 1])
  turn_keeps_tableau(rows, qubit, turns)
  qubit_splits_off(after, rows, qubit, column)
  turn_moves_through(
    image(rows, without_qubit(stabilizer(rows, column), qubit)),
    x,
    z,
    turns,
    width_for(rows.size / 2),
  )
  prove after[2 * qubit].has_x(column) == x.times(z).has_x(column)
}

pub proof fn cnot_rows(rows: [Pauli], control: Int, target: Int) {
  require Gate.cnot(control, target).fits(rows.size / 2)

  claim every row in 0..rows.size {
    after_gate(rows, :cnot(control, target))[row]
      == if row == 2 * control {
        rows[row].times(rows[2 * target])
      } else if row == 2 * target + 1 {
        rows[row].times(rows[2 * control + 1])
      } else {
        rows[row]
      }
  }
}

proof fn cnot_carries(rows: [Pauli], control: Int, target: Int, column: Int) {
  require is_tableau(rows), Gate.cnot(control, target).fits(rows.size / 2)

  spec after = after_gate(rows, :cnot(control, target))

  claim image(after, stabilizer(after, column)) == image(rows, stabilizer(rows, column))

  (xc, zc, xt, zt) = (2 * control, 2 * control + 1, 2 * target, 2 * target + 1)
  (picks, new_picks) = (stabilizer(rows, column), stabilizer(after, column))
  gate_keeps_tableau(rows, :cnot(control, target))
  tableau_rows(rows, xc, xt)
  tableau_rows(rows, zc, zt)
  cnot_rows(rows, control, target)
  stabilizer_picks(rows, column)
  stabilizer_picks(after, column)
  product_has_x(rows[xc], rows[xt], column)
  product_has_x(rows[zt], rows[zc], column)
  (has_x, has_z) = (picks[xc], picks[zt])
  prove every row in 0..rows.size {
    new_picks[row] == (picks[row] != ((has_x and row == xt) or (has_z and row == zc)))
  }

  // Taking the control's X and the target's Z out of each image leaves the same product.
  (first, new_first) = (toggled_if(picks, xc, has_x), toggled_if(new_picks, xc, has_x))
  second = toggled_if(first, xt, has_x)
  third = toggled_if(second, zc, has_z)
  (rest, new_rest) = (toggled_if(third, zt, has_z), toggled_if(new_first, zt, has_z))

  same_choice(rows, rest, 0, rows.size, after, new_rest, 0, width_for(rows.size / 2))
  prove image(rows, second) == image(after, new_first) by {
    z_moves_right(rows, second, control, has_z)
    z_moves_right(rows, third, target, has_z)
    z_moves_right(after, new_first, target, has_z)
    products_regroup(image(rows, rest), rows[zt], rows[zc])
  }

  x_moves_left(rows, picks, control, has_x)
  x_moves_left(rows, first, target, has_x)
  x_moves_left(after, new_picks, control, has_x)
  products_regroup(rows[xc], rows[xt], image(rows, second))
}

// What a gate adds to the phase of a stabilizer's image.
pub spec fn gate_turns(rows: [Pauli], gate: Gate, column: Int) -> Int {
  if not gate.fits(rows.size / 2) { return 0 }
  match gate {
    :hadamard(qubit) => if rows[2 * qubit].has_x(column) and rows[2 * qubit + 1].has_x(column) {
      2
    } else {
      0
    }
    :phase(qubit) => if rows[2 * qubit + 1].has_x(column) { 3 } else { 0 }
    :inverse_phase(qubit) => if rows[2 * qubit + 1].has_x(column) { 1 } else { 0 }
    :cnot(_, _) => 0
  }
}

pub proof fn gate_carries(rows: [Pauli], gate: Gate, column: Int) {
  require is_tableau(rows), gate.fits(rows.size / 2)

  claim stabilizer_phase(after_gate(rows, gate), column)
    == (stabilizer_phase(rows, column) + gate_turns(rows, gate, column)) % 4

  if gate is :hadamard(qubit) { hadamard_carries(rows, qubit, column) }
  if gate is :phase(qubit) { turn_carries(rows, qubit, 3, column) }
  if gate is :inverse_phase(qubit) { turn_carries(rows, qubit, 1, column) }
  if gate is :cnot(control, target) { cnot_carries(rows, control, target, column) }
}

pub proof fn starting_phases(qubit_count: Size, column: Int) {
  require column >= 0

  spec rows = start(qubit_count)

  claim stabilizer_phase(rows, column) == 0

  (picks, width) = (stabilizer(rows, column), width_for(qubit_count))
  stabilizer_picks(rows, column)
  prove every row in 0..rows.size { picks[row] == (row == 2 * column + 1) }

  if column < qubit_count {
    none_picked(rows, picks, 0, 0, 2 * column + 1, width)
    none_picked(rows, picks, 0, 2 * column + 2, rows.size, width)
    identity_is_neutral(rows[2 * column + 1], width)
  } else {
    none_picked(rows, picks, 0, 0, rows.size, width)
  }
}

// A row is the image of the observable that picks just that row.
pub proof fn row_is_image(rows: [Pauli], row: Int) {
  require is_tableau(rows), 0 <= row < rows.size

  claim image(rows, only(row, rows.size)) == rows[row]

  (picks, width) = (only(row, rows.size), width_for(rows.size / 2))
  none_picked(rows, picks, 0, 0, row, width)
  none_picked(rows, picks, 0, row + 1, rows.size, width)
  identity_is_neutral(rows[row], width)
}

pub spec fn only(place: Int, count: Int) -> [Bool] { range_list(0, count).map(at => at == place) }

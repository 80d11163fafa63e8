// The algebra of rows, and why gates keep a tableau valid and can be undone.

part of model

pub spec fn is_sum(sum: [Cell], a: [Cell], b: [Cell]) -> Bool {
  opaque

  sum.size == a.size
    and sum.size == b.size
    and every at in 0..sum.size { sum[at] == a[at].plus(b[at]) }
}

pub proof fn product_parts(a: Pauli, b: Pauli) {
  require a.cells.size == b.cells.size

  claim every at in 0..a.cells.size { a.times(b).cells[at] == a.cells[at].plus(b.cells[at]) }
  claim a.times(b).phase == (a.phase + b.phase + 2 * Int(flips(a.cells, b.cells))).floor_mod(4)
}

// How code shows that what it has worked out is a product.
pub proof fn is_the_product(product: Pauli, a: Pauli, b: Pauli, turns: Int) {
  require a.cells.size == b.cells.size, product.cells.size == a.cells.size
  require every at in 0..a.cells.size { product.cells[at] == a.cells[at].plus(b.cells[at]) }
  require product.phase
    == (a.phase + b.phase + turns + 2 * Int(flips_up_to(a.cells, b.cells, a.cells.size))).floor_mod(
      4
    )

  claim product == a.times(b).turned(turns)
  claim if turns == 0 { product == a.times(b) }
}

proof fn flips_are_linear_up_to(sum: [Cell], a: [Cell], b: [Cell], other: [Cell], end: Int) {
  require is_sum(sum, a, b)
  decreases end

  claim flips_up_to(sum, other, end) == (flips_up_to(a, other, end) != flips_up_to(b, other, end))
  claim flips_up_to(other, sum, end) == (flips_up_to(other, a, end) != flips_up_to(other, b, end))

  if 0 < end <= sum.size and end <= other.size {
    flips_are_linear_up_to(sum, a, b, other, end - 1)
    cell.flip_is_linear(a[end - 1], b[end - 1], other[end - 1])
  }
}

pub proof fn flips_are_linear_on_left(a: Pauli, b: Pauli, other: [Cell]) {
  require a.cells.size == b.cells.size

  about flips(a.times(b).cells, other)

  claim flips(a.times(b).cells, other) == (flips(a.cells, other) != flips(b.cells, other))

  flips_are_linear_up_to(a.times(b).cells, a.cells, b.cells, other, a.cells.size)
}

pub proof fn flips_are_linear_on_right(a: Pauli, b: Pauli, other: [Cell]) {
  require a.cells.size == b.cells.size

  about flips(other, a.times(b).cells)

  claim flips(other, a.times(b).cells) == (flips(other, a.cells) != flips(other, b.cells))

  flips_are_linear_up_to(a.times(b).cells, a.cells, b.cells, other, other.size)
}

pub proof fn product_anticommutes(a: Pauli, b: Pauli, other: Pauli) {
  require a.cells.size == b.cells.size

  claim anticommute(a.times(b), other) == (anticommute(a, other) != anticommute(b, other))
  claim anticommute(other, a.times(b)) == (anticommute(other, a) != anticommute(other, b))
}

pub proof fn product_has_x(a: Pauli, b: Pauli, column: Int) {
  require a.cells.size == b.cells.size

  about a.times(b).has_x(column)

  claim a.times(b).has_x(column) == (a.has_x(column) != b.has_x(column))
}

pub proof fn product_has_z(a: Pauli, b: Pauli, column: Int) {
  require a.cells.size == b.cells.size

  about a.times(b).has_z(column)

  claim a.times(b).has_z(column) == (a.has_z(column) != b.has_z(column))
}

pub proof fn product_fits(a: Pauli, b: Pauli, qubit_count: Int) {
  require a.fits(qubit_count), b.fits(qubit_count)

  about a.times(b).acts_within(qubit_count)

  claim a.times(b).acts_within(qubit_count)
}

pub proof fn turn_fits(a: Pauli, turns: Int, qubit_count: Int) {
  require a.fits(qubit_count)

  claim a.turned(turns).fits(qubit_count)
}

pub proof fn products_regroup(a: Pauli, b: Pauli, c: Pauli) {
  require a.cells.size == b.cells.size, b.cells.size == c.cells.size

  claim a.times(b).times(c) == a.times(b.times(c))

  product_parts(a, b)
  product_parts(b, c)
  product_parts(a.times(b), c)
  product_parts(a, b.times(c))
  prove every at in 0..a.cells.size {
    a.times(b).times(c).cells[at] == a.times(b.times(c)).cells[at]
  } by {
    cell.sums_regroup(a.cells[at], b.cells[at], c.cells[at])
  }
}

pub proof fn products_commute(a: Pauli, b: Pauli) {
  require a.cells.size == b.cells.size, not anticommute(a, b)

  claim a.times(b) == b.times(a)
}

pub proof fn turn_moves_out(a: Pauli, b: Pauli, turns: Int) {
  require a.cells.size == b.cells.size

  claim a.turned(turns).times(b) == a.times(b).turned(turns)
  claim a.times(b.turned(turns)) == a.times(b).turned(turns)
}

// Only a Z on the left and an X on the right can flip a sign.
pub proof fn quiet_cells_flip_nothing(left: [Cell], right: [Cell], from: Int, end: Int) {
  require 0 <= from <= end <= left.size, left.size == right.size
  require every at in from..end { left[at].z == no_bits or right[at].x == no_bits }
  decreases end

  claim flips_up_to(left, right, end) == flips_up_to(left, right, from)

  if end > from { quiet_cells_flip_nothing(left, right, from, end - 1) }
}

pub proof fn no_xs_flip_nothing(left: Pauli, right: Pauli) {
  require left.cells.size == right.cells.size, right.has_no_xs()

  claim not flips(left.cells, right.cells)

  quiet_cells_flip_nothing(left.cells, right.cells, 0, left.cells.size)
}

pub proof fn identity_is_neutral(a: Pauli, width: Int) {
  require a.has_width(width)

  claim a.times(identity(width)) == a and identity(width).times(a) == a
  claim not flips(a.cells, identity(width).cells) and not flips(identity(width).cells, a.cells)

  one = identity(width)
  quiet_cells_flip_nothing(a.cells, one.cells, 0, width)
  quiet_cells_flip_nothing(one.cells, a.cells, 0, width)
  product_parts(a, one)
  product_parts(one, a)
  prove every at in 0..width {
    a.times(one).cells[at] == a.cells[at] and one.times(a).cells[at] == a.cells[at]
  }
}

pub proof fn identity_has_no_x(width: Int, column: Int) {
  about identity(width).has_x(column)

  claim not identity(width).has_x(column) and not identity(width).has_z(column)
}

// A row with a real sign is its own inverse.
pub proof fn second_product_cancels(a: Pauli, factor: Pauli, width: Int) {
  require a.has_width(width), factor.has_width(width), factor.is_hermitian()

  claim factor.times(factor) == identity(width)
  claim a.times(factor).times(factor) == a

  product_parts(factor, factor)
  prove every at in 0..width { factor.times(factor).cells[at] == identity(width).cells[at] }

  products_regroup(a, factor, factor)
  identity_is_neutral(a, width)
}

pub proof fn product_is_hermitian(a: Pauli, b: Pauli, width: Int) {
  require a.has_width(width), b.has_width(width)

  claim a.times(b).is_hermitian() == ((a.is_hermitian() == b.is_hermitian()) != anticommute(a, b))
}

pub proof fn xs_by_column(a: Pauli) {
  claim a.has_no_xs() == every column in 0..cell_width * a.cells.size { not a.has_x(column) }

  if every column in 0..cell_width * a.cells.size { not a.has_x(column) } {
    prove every at in 0..a.cells.size { a.cells[at].x == no_bits } by {
      prove every bit in 0..cell_width { has(a.cells[at].x, bit) == has(no_bits, bit) } by {
        prove not a.has_x(cell_width * at + bit)
      }

      cell.bits_are_equal(a.cells[at].x, no_bits)
    }
  }
}

pub proof fn x_is_inside(a: Pauli, column: Int) {
  require a.has_x(column)

  claim 0 <= column < cell_width * a.cells.size and not a.has_no_xs()
}

pub proof fn lone_cell_flips(bits: Cell, place: Int, width: Int, other: Pauli) {
  require 0 <= place < width, other.cells.size == width

  spec lone = alone(bits, place, width)

  claim flips(lone.cells, other.cells) == bits.flips(other.cells[place])
  claim flips(other.cells, lone.cells) == other.cells[place].flips(bits)

  quiet_cells_flip_nothing(lone.cells, other.cells, 0, place)
  quiet_cells_flip_nothing(other.cells, lone.cells, 0, place)
  quiet_cells_flip_nothing(other.cells, lone.cells, place + 1, width)
}

pub proof fn single_flips(column: Int, width: Int, other: Pauli) {
  require column >= 0, column / cell_width < width, other.cells.size == width

  claim flips(z_on(column, width).cells, other.cells) == other.has_x(column)
  claim flips(other.cells, x_on(column, width).cells) == other.has_z(column)
  claim not flips(x_on(column, width).cells, other.cells)
  claim not flips(other.cells, z_on(column, width).cells)

  (x, z) = (Cell { x: single(column), z: no_bits }, Cell { x: no_bits, z: single(column) })
  lone_cell_flips(x, column / cell_width, width, other)
  lone_cell_flips(z, column / cell_width, width, other)
  cell.single_reads_one_bit(column, other.cells[column / cell_width].x)
  cell.single_is_read(column, other.cells[column / cell_width].z)
  cell.flip_needs_bits(x, other.cells[column / cell_width])
}

pub proof fn single_bits(column: Int, width: Int, at: Int) {
  require column >= 0, column / cell_width < width

  claim x_on(column, width).has_x(at) == (at == column) and not x_on(column, width).has_z(at)
  claim z_on(column, width).has_z(at) == (at == column) and not z_on(column, width).has_x(at)
}

pub proof fn start_is_tableau(qubit_count: Size) {
  spec rows = start(qubit_count)

  claim is_tableau(rows)
  claim every qubit in 0..qubit_count { rows[2 * qubit + 1].outcome() == 0 }

  width = width_for(qubit_count)
  prove every i in 0..rows.size { rows[i].fits(qubit_count) and rows[i].phase == 0 }

  prove every i in 0..rows.size {
    every j in 0..rows.size {
      flips(rows[i].cells, rows[j].cells) == (i % 2 == 1 and j == i - 1)
    }
  } by {
    single_flips(i / 2, width, rows[j])
    single_bits(j / 2, width, i / 2)
  }
}

pub proof fn tableau_rows(rows: [Pauli], i: Int, j: Int) {
  require is_tableau(rows), 0 <= i < rows.size, 0 <= j < rows.size

  claim rows.size % 2 == 0 and rows[i].fits(rows.size / 2) and rows[j].fits(rows.size / 2)
  claim rows[i].is_hermitian() and rows[j].is_hermitian()
  claim anticommute(rows[i], rows[j]) == (j == partner_of(i))
}

// Where a row is, once some qubits have had their two rows exchanged.
pub spec fn place_of(row: Int, is_swapped: [Bool]) -> Int {
  opaque

  claim if 0 <= row < 2 * is_swapped.size { 0 <= result < 2 * is_swapped.size }

  if is_swapped.get(row / 2) == true { partner_of(row) } else { row }
}

pub proof fn places_pair_up(i: Int, j: Int, is_swapped: [Bool]) {
  require i >= 0, j >= 0

  claim (place_of(j, is_swapped) == partner_of(place_of(i, is_swapped))) == (j == partner_of(i))
  claim (place_of(i, is_swapped) == place_of(j, is_swapped)) == (i == j)
  claim place_of(place_of(i, is_swapped), is_swapped) == i
}

proof fn turn_keeps_tableau(rows: [Pauli], qubit: Int, turns: Int) {
  require is_tableau(rows), 0 <= qubit < rows.size / 2, turns == 1 or turns == 3

  spec after = multiplied(rows, 2 * qubit, 2 * qubit + 1, turns)

  claim is_tableau(after)

  (x, z) = (rows[2 * qubit], rows[2 * qubit + 1])
  tableau_rows(rows, 2 * qubit, 2 * qubit + 1)
  product_is_hermitian(x, z, x.cells.size)
  turn_fits(x.times(z), turns, rows.size / 2)

  prove every i in 0..rows.size {
    every j in 0..rows.size { anticommute(after[i], after[j]) == (j == partner_of(i)) }
  } by {
    product_anticommutes(x, z, rows[i])
    product_anticommutes(x, z, rows[j])
  }
}

proof fn cnot_keeps_tableau(rows: [Pauli], control: Int, target: Int) {
  require is_tableau(rows),
    0 <= control < rows.size / 2,
    0 <= target < rows.size / 2,
    control != target
  require max(control, target) <= Int.max_value()

  spec after = after_gate(rows, :cnot(control, target))

  claim is_tableau(after)

  (xc, zc, xt, zt) = (2 * control, 2 * control + 1, 2 * target, 2 * target + 1)
  product_is_hermitian(rows[xc], rows[xt], rows[xc].cells.size)
  product_is_hermitian(rows[zt], rows[zc], rows[xc].cells.size)
  prove every i in 0..rows.size {
    after[i]
      == if i == xc {
        rows[xc].times(rows[xt])
      } else if i == zt {
        rows[zt].times(rows[zc])
      } else {
        rows[i]
      }
  }

  prove every i in 0..rows.size {
    every j in 0..rows.size { anticommute(after[i], after[j]) == (j == partner_of(i)) }
  } by {
    tableau_rows(rows, i, j)
    tableau_rows(rows, i, xt)
    tableau_rows(rows, i, zc)
    tableau_rows(rows, xt, j)
    tableau_rows(rows, zc, j)
    tableau_rows(rows, xt, zc)
    product_anticommutes(rows[xc], rows[xt], rows[i])
    product_anticommutes(rows[xc], rows[xt], after[j])
    product_anticommutes(rows[zt], rows[zc], rows[i])
    product_anticommutes(rows[zt], rows[zc], after[j])
    product_anticommutes(rows[xc], rows[xt], rows[zc])
    product_anticommutes(rows[zt], rows[zc], rows[xt])
  }

  prove every i in 0..rows.size { after[i].fits(rows.size / 2) and after[i].is_hermitian() } by {
    product_fits(rows[xc], rows[xt], rows.size / 2)
    product_fits(rows[zt], rows[zc], rows.size / 2)
  }
}

pub proof fn gate_keeps_tableau(rows: [Pauli], gate: Gate) {
  require is_tableau(rows)

  claim is_tableau(after_gate(rows, gate))

  if gate.fits(rows.size / 2) {
    if gate is :phase(qubit) { turn_keeps_tableau(rows, qubit, 3) }
    if gate is :inverse_phase(qubit) { turn_keeps_tableau(rows, qubit, 1) }
    if gate is :cnot(control, target) { cnot_keeps_tableau(rows, control, target) }
  }
}

pub proof fn gates_keep_tableau(rows: [Pauli], circuit: [Gate], count: Int) {
  require is_tableau(rows)
  decreases count

  claim is_tableau(after_gates(rows, circuit, count))
    and is_tableau(after_inverses(rows, circuit, count))

  if 0 < count <= circuit.size {
    gates_keep_tableau(rows, circuit, count - 1)
    gate_keeps_tableau(after_gates(rows, circuit, count - 1), circuit[count - 1])
  }
}

proof fn opposite_turns_cancel(a: Pauli, factor: Pauli, turns: Int, back: Int) {
  require a.has_width(a.cells.size), factor.has_width(a.cells.size), factor.is_hermitian()
  require 0 <= turns < 4, 0 <= back < 4, (turns + back) % 4 == 0

  claim a.times(factor).turned(turns).times(factor).turned(back) == a

  second_product_cancels(a, factor, a.cells.size)
}

pub proof fn inverse_cancels(rows: [Pauli], gate: Gate) {
  require is_tableau(rows)

  spec end = after_gate(after_gate(rows, gate), gate.inverse())

  claim end == rows

  if gate.fits(rows.size / 2) {
    if gate is :phase(qubit) | :inverse_phase(qubit) {
      opposite_turns_cancel(rows[2 * qubit], rows[2 * qubit + 1], 3, 1)
      opposite_turns_cancel(rows[2 * qubit], rows[2 * qubit + 1], 1, 3)
    }

    if gate is :cnot(control, target) {
      opposite_turns_cancel(rows[2 * control], rows[2 * target], 0, 0)
      opposite_turns_cancel(rows[2 * target + 1], rows[2 * control + 1], 0, 0)
    }

    prove every i in 0..rows.size { end[i] == rows[i] }
  }
}

pub proof fn inverses_retrace(rows: [Pauli], circuit: [Gate], count: Int) {
  require is_tableau(rows), 0 <= count <= circuit.size
  decreases count

  claim after_inverses(after_gates(rows, circuit, circuit.size), circuit, count)
    == after_gates(rows, circuit, circuit.size - count)

  if count > 0 {
    inverses_retrace(rows, circuit, count - 1)
    gates_keep_tableau(rows, circuit, circuit.size - count)
    inverse_cancels(after_gates(rows, circuit, circuit.size - count), circuit[circuit.size - count])
  }
}

pub proof fn column_is_in_cell(row: Pauli, stripe: Int, at: Int) {
  require stripe >= 0, 0 <= at < cell_width

  claim row.has_x(cell_width * stripe + at) == has(row.cell(stripe).x, at)
  claim row.has_z(cell_width * stripe + at) == has(row.cell(stripe).z, at)
}

// Why a gate's products in the stripes are the ones that the model asks for.

part of striped

spec fn has_shape(stripes: [Stripe], row_count: Int) -> Bool {
  every stripe in stripes { stripe.size == row_count }
}

spec fn is_row(cells: [Cell], stripes: [Stripe], row: Int) -> Bool {
  cells.size == stripes.size
    and every stripe in 0..stripes.size { cells[stripe] == cell_in(stripes, stripe, row) }
}

spec fn RightSource.has_cells(self, cells: [Cell], stripes: [Stripe]) -> Bool {
  match self {
    :stored(row) => is_row(cells, stripes, row) and every stripe in stripes { row < stripe.size }
    :outside(own) => own == cells and cells.size == stripes.size
  }
}

spec fn is_multiplied_up_to(
  end: Int,
  after: [Stripe],
  before: [Stripe],
  row: Int,
  factor: [Cell],
) -> Bool {
  after.size == before.size and factor.size == before.size and every stripe in 0..after.size {
    after[stripe].size == before[stripe].size and every at in 0..before[stripe].size {
      after[stripe][at]
        == if stripe < end and at == row {
          before[stripe][at].plus(factor[stripe])
        } else {
          before[stripe][at]
        }
    }
  }
}

proof fn row_is_covered(rows: [Pauli], reaches: [Reach], width: Int, row: Int) {
  require are_covered(rows, reaches, width), 0 <= row < rows.size

  claim rows.size == reaches.size
    and rows[row].has_width(width)
    and covers(reaches[row], rows[row].cells)
}

proof fn one_row_is_multiplied(
  stripes: [Stripe],
  turns: [Turns],
  old_stripes: [Stripe],
  old_turns: [Turns],
  row: Int,
  factor: Pauli,
  extra: Int,
) {
  require 0 <= row < old_turns.size,
    turns.size == old_turns.size,
    has_shape(old_stripes, turns.size)
  require is_multiplied_up_to(stripes.size, stripes, old_stripes, row, factor.cells)

  spec left = row_in(old_stripes, old_turns, row)

  require every other in 0..turns.size { other == row or turns[other] == old_turns[other] }
  require turns[row]
    == (
      left.phase
        + factor.phase
        + extra
        + 2 * Int(model.flips_up_to(left.cells, factor.cells, stripes.size))
    ).floor_mod(4)

  spec expected =
    rows_in(old_stripes, old_turns).with_item_at(row, left.times(factor).turned(extra))

  claim rows_in(stripes, turns) == expected
}

proof fn union_includes(a: Reach, b: Reach) {
  claim includes(a | b, b) and every part: Reach {
    if includes(a, part) { includes(a | b, part) }
  }
}

proof fn union_covers_product(a: Pauli, b: Pauli, a_reach: Reach, b_reach: Reach) {
  require a.cells.size == b.cells.size, covers(a_reach, a.cells), covers(b_reach, b.cells)

  claim covers(a_reach | b_reach, a.times(b).cells)
}

proof fn product_is_covered(
  rows: [Pauli],
  reaches: [Reach],
  width: Int,
  row: Int,
  factor: Int,
  turns: Int,
) {
  require are_covered(rows, reaches, width),
    0 <= row < rows.size,
    0 <= factor < rows.size,
    reaches.size == rows.size

  claim are_covered(
    model.multiplied(rows, row, factor, turns),
    reaches.with_item_at(row, reaches[row] | reaches[factor]),
    width,
  )

  union_covers_product(rows[row], rows[factor], reaches[row], reaches[factor])
}

// What `break_down` has done to the stored rows.
spec fn after_actions(rows: [Pauli], is_swapped: [Bool], gate: Gate) -> [Pauli] {
  match gate {
    :hadamard(_) => rows
    :phase(qubit) => model.multiplied(
      rows,
      model.place_of(2 * qubit, is_swapped),
      model.place_of(2 * qubit + 1, is_swapped),
      3,
    )
    :inverse_phase(qubit) => model.multiplied(
      rows,
      model.place_of(2 * qubit, is_swapped),
      model.place_of(2 * qubit + 1, is_swapped),
      1,
    )
    :cnot(control, target) => model.multiplied(
      model.multiplied(
        rows,
        model.place_of(2 * control, is_swapped),
        model.place_of(2 * target, is_swapped),
        0,
      ),
      model.place_of(2 * target + 1, is_swapped),
      model.place_of(2 * control + 1, is_swapped),
      0,
    )
  }
}

spec fn swaps_after(is_swapped: [Bool], gate: Gate) -> [Bool] {
  if gate is :hadamard(qubit) and 0 <= qubit < is_swapped.size {
    is_swapped.with_item_at(qubit, not is_swapped[qubit])
  } else {
    is_swapped
  }
}

proof fn ordered_rows(rows: [Pauli], is_swapped: [Bool]) {
  require rows.size == 2 * is_swapped.size

  claim every row in 0..rows.size {
    in_order(rows, is_swapped)[row] == rows[model.place_of(row, is_swapped)]
  }
}

proof fn product_keeps_order(rows: [Pauli], is_swapped: [Bool], row: Int, factor: Int, turns: Int) {
  require rows.size == 2 * is_swapped.size, 0 <= row < rows.size, 0 <= factor < rows.size

  spec after = model.multiplied(
    rows,
    model.place_of(row, is_swapped),
    model.place_of(factor, is_swapped),
    turns,
  )
  spec expected = model.multiplied(in_order(rows, is_swapped), row, factor, turns)

  claim in_order(after, is_swapped) == expected

  ordered_rows(rows, is_swapped)
}

proof fn actions_make_gate(rows: [Pauli], is_swapped: [Bool], gate: Gate) {
  require rows.size == 2 * is_swapped.size, gate.fits(is_swapped.size)

  claim in_order(after_actions(rows, is_swapped, gate), swaps_after(is_swapped, gate))
    == model.after_gate(in_order(rows, is_swapped), gate)

  if gate is :phase(qubit) {
    product_keeps_order(rows, is_swapped, 2 * qubit, 2 * qubit + 1, 3)
  }

  if gate is :cnot(control, target) {
    product_keeps_order(rows, is_swapped, 2 * control, 2 * target, 0)
    middle = model.multiplied(
      rows,
      model.place_of(2 * control, is_swapped),
      model.place_of(2 * target, is_swapped),
      0,
    )
    product_keeps_order(middle, is_swapped, 2 * target + 1, 2 * control + 1, 0)
  }
}

proof fn skipped_cells_add_nothing(
  left: [Cell],
  right: [Cell],
  reach: Reach,
  done: Int,
  next: Int,
) {
  require left.size == right.size, covers(reach, right), skips(reach, done, next), next <= left.size

  claim model.flips_up_to(left, right, next) == model.flips_up_to(left, right, done)
  claim every stripe in done..next {
    right[stripe] == blank and left[stripe].plus(right[stripe]) == left[stripe]
  } by {
    cell.blank_adds_nothing(left[stripe])
  }
}

spec fn all_fit(circuit: [Gate], qubit_count: Int) -> Bool {
  every gate in circuit { gate.fits(qubit_count) }
}

spec fn after_some(rows: [Pauli], circuit: [Gate], direction: Direction, count: Int) -> [Pauli] {
  match direction {
    :forward => model.after_gates(rows, circuit, count)
    :backward => model.after_inverses(rows, circuit, count)
  }
}

// What an action adds to the known phase of one of a stripe's stabilizers.
spec fn carried_turns(action: Action, x_row: Cell, z_row: Cell, at: Int) -> Int {
  if not cell.has(z_row.x, at) { return 0 }
  if action is :hadamard and cell.has(x_row.x, at) { 2 } else { action.turns }
}

spec fn has_carried(
  after: Phases,
  before: Phases,
  action: Action,
  x_row: Cell,
  z_row: Cell,
) -> Bool {
  opaque

  every at in 0..cell_width {
    after.value(at) == (before.value(at) + carried_turns(action, x_row, z_row, at)) % 4
  }
}

spec fn is_carried_up_to(
  end: Int,
  after: [Phases],
  before: [Phases],
  action: Action,
  x: Pauli,
  z: Pauli,
) -> Bool {
  after.size == before.size and every stripe in 0..after.size {
    if stripe < end {
      has_carried(after[stripe], before[stripe], action, x.cell(stripe), z.cell(stripe))
    } else {
      after[stripe] == before[stripe]
    }
  }
}

spec fn is_carried(
  after: List<Phases>?,
  before: List<Phases>?,
  action: Action,
  x: Pauli,
  z: Pauli,
) -> Bool {
  known = before else return after is none
  after is some(now) and is_carried_up_to(now.size, now, known, action, x, z)
}

proof fn skipped_cells_carry_nothing(
  after: [Phases],
  before: [Phases],
  action: Action,
  x: Pauli,
  z: Pauli,
  reach: Reach,
  done: Int,
  next: Int,
) {
  require is_carried_up_to(done, after, before, action, x, z),
    covers(reach, z.cells),
    skips(reach, done, next),
    next <= z.cells.size,
    after.size == z.cells.size

  claim is_carried_up_to(next, after, before, action, x, z)
}

// The action by which a gate changes the known phases, and its qubit. A CNOT has none.
spec fn carrying_action(gate: Gate) -> (Action, Int)? {
  match gate {
    :hadamard(qubit) => (Action.hadamard, qubit)
    :phase(qubit) => (Action.phase, qubit)
    :inverse_phase(qubit) => (Action.inverse_phase, qubit)
    :cnot(_, _) => none
  }
}

spec fn stored_row(rows: [Pauli], is_swapped: [Bool], row: Int) -> Pauli {
  rows.get(model.place_of(row, is_swapped)) else model.identity(0)
}

spec fn gate_carried(rows: [Pauli], is_swapped: [Bool], gate: Gate, stripe: Int, at: Int) -> Int {
  (action, qubit) = carrying_action(gate) else return 0
  carried_turns(
    action,
    stored_row(rows, is_swapped, 2 * qubit).cell(stripe),
    stored_row(rows, is_swapped, 2 * qubit + 1).cell(stripe),
    at,
  )
}

proof fn carrying_follows_gate(
  rows: [Pauli],
  is_swapped: [Bool],
  gate: Gate,
  stripe: Int,
  at: Int,
) {
  require rows.size == 2 * is_swapped.size,
    gate.fits(is_swapped.size),
    0 <= stripe <= 1 << 48,
    rows.size <= 1 << 48,
    0 <= at < cell_width

  spec ordered = in_order(rows, is_swapped)

  require model.is_tableau(ordered)

  claim model.stabilizer_phase(model.after_gate(ordered, gate), cell_width * stripe + at)
    == (
      model.stabilizer_phase(ordered, cell_width * stripe + at)
        + gate_carried(rows, is_swapped, gate, stripe, at)
    ) % 4

  ordered_rows(rows, is_swapped)
  model.gate_carries(ordered, gate, cell_width * stripe + at)
}

proof fn gate_keeps_known(
  after: List<Phases>?,
  before: List<Phases>?,
  rows: [Pauli],
  is_swapped: [Bool],
  gate: Gate,
) {
  require rows.size == 2 * is_swapped.size, rows.size <= 1 << 48, gate.fits(is_swapped.size)

  spec ordered = in_order(rows, is_swapped)

  require model.is_tableau(ordered), are_known(before, ordered)
  require if carrying_action(gate) is some((action, qubit)) {
    is_carried(
      after,
      before,
      action,
      stored_row(rows, is_swapped, 2 * qubit),
      stored_row(rows, is_swapped, 2 * qubit + 1),
    )
  } else {
    after == before
  }

  claim are_known(after, model.after_gate(ordered, gate))
    and model.is_tableau(model.after_gate(ordered, gate))

  model.gate_keeps_tableau(ordered, gate)
  if after is some(now) and before is some(known) {
    prove every stripe in 0..now.size {
      every at in 0..cell_width {
        now[stripe].value(at)
          == model.stabilizer_phase(model.after_gate(ordered, gate), cell_width * stripe + at)
      }
    } by {
      carrying_follows_gate(rows, is_swapped, gate, stripe, at)
      prove known[stripe].value(at) == model.stabilizer_phase(ordered, cell_width * stripe + at)
      prove now[stripe].value(at)
        == (known[stripe].value(at) + gate_carried(rows, is_swapped, gate, stripe, at)) % 4
    }
  }
}

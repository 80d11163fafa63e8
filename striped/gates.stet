// Applies gates, as products of rows.

part of striped

// What a gate does in the stripes, with a row and a factor. In all but a plain product, those are
// one qubit's X row and its Z row.
//
// H exchanges X and Z, which takes no product. S†XS is -iXZ, and SXS† is +iXZ.
table Action    | turns: Turns {
  product       | 0
  hadamard      | 0
  phase         | 3
  inverse_phase | 1
}

internal simd fn Striped.apply(edit self, gate: Gate) {
  proved require @is_valid(), gate.fits(@qubit_count())
  claim @is_valid() and @qubit_count() == (old self).qubit_count()
  claim @model() == model.after_gate((old self).model(), gate)

  @settle_before_gate()
  proof valid_table_is_ready(self)
  @apply_settled(gate)
  proof settled_table_is_valid(self)
}

internal simd fn Striped.run(edit self, circuit: [Gate]) {
  proved require @is_valid(), every gate in circuit { gate.fits(@qubit_count()) }
  claim @is_valid() and @qubit_count() == (old self).qubit_count()
  claim @model() == model.after_gates((old self).model(), circuit, circuit.size)

  @apply_each(circuit, :forward)
}

internal simd fn Striped.undo(edit self, circuit: [Gate]) {
  proved require @is_valid(), every gate in circuit { gate.fits(@qubit_count()) }
  claim @is_valid() and @qubit_count() == (old self).qubit_count()
  claim @model() == model.after_inverses((old self).model(), circuit, circuit.size)

  @apply_each(circuit, :backward)
}

type Direction = forward | backward

inline fn gate_at(circuit: [Gate], direction: Direction, at: Size) -> Gate {
  require at < circuit.size

  match direction {
    :forward => circuit[at]
    :backward => circuit[circuit.size - 1 - at].inverse()
  }
}

inline fn Striped.apply_each(edit self, circuit: [Gate], direction: Direction) {
  proved require @is_valid(), all_fit(circuit, @qubit_count())
  claim @is_valid() and @qubit_count() == (old self).qubit_count()
  claim @model() == after_some((old self).model(), circuit, direction, circuit.size)

  if circuit.is_empty() { return }
  @settle_before_gate()
  proof valid_table_is_ready(self)
  spec start = @ordered()
  if @is_worth_sharing(circuit.size) {
    @share_among_cores(circuit, direction)
  } else {
    for at in 0..circuit.size {
      invariant @ordered() == after_some(start, circuit, direction, at)

      @apply_settled(gate_at(circuit, direction, at))
    }
  }

  proof settled_table_is_valid(self)
}

inline fn Striped.apply_settled(edit self, gate: Gate) {
  proved require @is_ready(), gate.fits(@qubit_count())
  claim @is_ready() and @qubit_count() == (old self).qubit_count()
  claim @ordered() == model.after_gate((old self).ordered(), gate)

  @break_down(gate, (edit table, action, row, factor) => {
    if action is not :product { table.carry_known(action, row, factor) }
    if action is not :hadamard { table.multiply_row_by_row(row, factor, action.turns) }
  })

  proof actions_make_gate((old self).stored(), old @is_swapped, gate)
  proof gate_keeps_known(
    @known_phases,
    old @known_phases,
    (old self).stored(),
    old @is_swapped,
    gate,
  )
}

inline fn Striped.carry_known(edit self, action: Action, x_row: Size, z_row: Size) {
  proved require @is_covered(), x_row < @turns.size, z_row < @turns.size
  claim is_carried(@known_phases, old @known_phases, action, @stored()[x_row], @stored()[z_row])

  spec (x, z) = (@stored()[x_row], @stored()[z_row])
  proof row_is_covered(@stored(), @reaches, @stripes.size, z_row)
  if edit @known_phases is some(known) {
    spec before = known
    spec var done = 0
    each_stripe(@reaches[z_row], @stripes.size, stripe => {
      invariant skips(@reaches[z_row], done, stripe) and done <= @stripes.size
      invariant is_carried_up_to(done, known, before, action, x, z)

      proof skipped_cells_carry_nothing(known, before, action, x, z, @reaches[z_row], done, stripe)
      carry(edit known[stripe], action, @stripes[stripe][x_row], @stripes[stripe][z_row])
      spec done = stripe + 1
    })

    proof skipped_cells_carry_nothing(
      known,
      before,
      action,
      x,
      z,
      @reaches[z_row],
      done,
      known.size,
    )
  }
}

inline fn Striped.multiply_row_by_row(edit self, row: Size, factor: Size, turns: Turns) {
  proved require @is_covered(), row < @turns.size, factor < @turns.size, row != factor, turns < 4
  claim @is_covered()
  claim @stored() == model.multiplied((old self).stored(), row, factor, turns)

  spec left = row_in(@stripes, @turns, row)
  spec right = row_in(@stripes, @turns, factor)
  flip = multiply_in_table(
    edit @stripes,
    @turns.size,
    row,
    :stored(factor),
    @reaches[factor],
    proof_only(left),
    proof_only(right),
  )
  @note_product(row, factor, turns + 2 * flip)
  proof one_row_is_multiplied(@stripes, @turns, old @stripes, old @turns, row, right, turns)
  proof product_is_covered((old self).stored(), old @reaches, @stripes.size, row, factor, turns)
}

inline fn Striped.break_down(edit self, gate: Gate, act: fn(edit Striped, Action, Size, Size)) {
  match gate {
    :hadamard(qubit) => {
      act(edit self, :hadamard, @x_row(qubit), @z_row(qubit))
      @is_swapped[qubit] = not @is_swapped[qubit]
    }
    :phase(qubit) => act(edit self, :phase, @x_row(qubit), @z_row(qubit))
    :inverse_phase(qubit) => act(edit self, :inverse_phase, @x_row(qubit), @z_row(qubit))

    // An X spreads from the control to the target, and a Z from the target to the control.
    :cnot(control, target) => {
      (target_z, control_z) = (@z_row(target), @z_row(control))
      act(edit self, :product, @x_row(control), @x_row(target))
      act(edit self, :product, target_z, control_z)
    }
  }
}

// Does the part of a product that isn't in the stripes.
inline fn Striped.note_product(edit self, row: Size, factor: Size, extra: Turns) {
  more = @turns[factor] +% extra
  cell.add_turns(edit @turns[row], more)
  @reaches[row] |= @reaches[factor]
}

// Carries a stripe's known phases through an action. H negates each stabilizer that has both an X
// and a Z on the qubit, and S turns each that has an X there.
inline fn carry(edit known: Phases, action: Action, x_row: Cell, z_row: Cell) {
  claim has_carried(known, old known, action, x_row, z_row)

  negates = all_if(action is :hadamard)
  for lane in 0..lanes { known.twos[lane] ^= x_row.x[lane] & z_row.x[lane] & negates }
  prove known.twos
    == if action is :hadamard {
      cell.xor(old known.twos, cell.both(x_row.x, z_row.x))
    } else {
      old known.twos
    }

  known.add(z_row.x, action.turns)
}

// A circuit's gates are hard to predict, so masks stand in for branches on them.
fn all_if(condition: Bool) -> u64 { u64.max_value() * u64(Int(condition)) }

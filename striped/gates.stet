// Applies gates, as products of rows.

part of striped

// What a gate does in the stripes, with a row and a factor. In all but a plain product, those are
// one qubit's X row and its Z row.
//
// H exchanges X and Z, which takes no product. S†XS is -iXZ, and SXS† is +iXZ.
table Action    | turns: Turns {
  product       | 0
  hadamard      | 0
  phase         | 3
  inverse_phase | 1
}

pub simd fn Striped.apply(edit self, gate: Gate) {
  if not @pending.is_empty() { @settle() }
  @apply_settled(gate)
}

pub simd fn Striped.run(edit self, circuit: [Gate]) { @apply_each(circuit.size, at => circuit[at]) }

pub simd fn Striped.undo(edit self, circuit: [Gate]) {
  @apply_each(circuit.size, at => circuit[circuit.size - 1 - at].inverse())
}

inline fn Striped.apply_each(edit self, gate_count: Size, gate_at: fn(Size) -> Gate) {
  if gate_count > 0 and not @pending.is_empty() { @settle() }
  if @is_worth_sharing(gate_count) {
    @share_among_cores(gate_count, gate_at)
  } else {
    for at in 0..gate_count { @apply_settled(gate_at(at)) }
  }
}

inline fn Striped.apply_settled(edit self, gate: Gate) {
  proved require @is_covered(), gate.fits(@qubit_count())
  claim @is_covered()
  claim in_order(@stored(), @is_swapped)
    == model.after_gate(in_order((old self).stored(), old @is_swapped), gate)

  @break_down(gate, (edit table, action, row, factor) => {
    if action is not :product { table.carry_known(action, row, factor) }
    if action is not :hadamard { table.multiply(row, factor, action.turns) }
  })

  proof actions_make_gate((old self).stored(), old @is_swapped, gate)
}

inline fn Striped.carry_known(edit self, action: Action, x_row: Size, z_row: Size) {
  if edit @known_phases is some(known) {
    each_stripe(@reaches[z_row], @stripes.size, stripe => {
      carry(edit known[stripe], action, @stripes[stripe][x_row], @stripes[stripe][z_row])
    })
  }
}

inline fn Striped.multiply(edit self, row: Size, factor: Size, turns: Turns) {
  proved require @is_covered(), row < @turns.size, factor < @turns.size, row != factor, turns < 4
  claim @is_covered()
  claim @stored() == model.multiplied((old self).stored(), row, factor, turns)

  spec left = row_in(@stripes, @turns, row)
  spec right = row_in(@stripes, @turns, factor)
  proof row_is_covered(@stored(), @reaches, @stripes.size, factor)
  flip = multiply_cells(
    edit @stripes,
    @turns.size,
    row,
    factor,
    @reaches[factor],
    proof_only(left),
    proof_only(right),
  )
  @note_product(row, factor, turns + 2 * flip)
  proof one_row_is_multiplied(@stripes, @turns, old @stripes, old @turns, row, right, turns)
  proof product_is_covered((old self).stored(), old @reaches, @stripes.size, row, factor, turns)
}

// Returns 1 if the product's sign flips.
inline fn multiply_cells(
  edit stripes: [Stripe],
  row_count: Size,
  row: Size,
  factor: Size,
  reach: Reach,
  left: ProofOnly<Pauli>,
  right: ProofOnly<Pauli>,
) -> u8 {
  proved require has_shape(stripes, row_count), row < row_count, factor < row_count, row != factor
  proved require is_row(left.cells, stripes, row),
    is_row(right.cells, stripes, factor),
    covers(reach, right.cells)
  claim is_multiplied_up_to(stripes.size, stripes, old stripes, row, right.cells)
  claim result == Int(model.flips_up_to(left.cells, right.cells, stripes.size))

  var swaps = no_bits
  spec var done = 0
  proof cell.no_bits_are_set()
  each_stripe(reach, stripes.size, stripe => {
    invariant skips(reach, done, stripe) and done <= stripes.size
    invariant is_multiplied_up_to(done, stripes, old stripes, row, right.cells)
    invariant cell.is_odd(swaps) == model.flips_up_to(left.cells, right.cells, done)

    proof skipped_cells_add_nothing(left.cells, right.cells, reach, done, stripe)
    edit cells = stripes[stripe][..row_count]
    bits = cells[factor]
    cells[row].multiply(bits, edit swaps)
    spec done = stripe + 1
  })

  proof skipped_cells_add_nothing(left.cells, right.cells, reach, done, stripes.size)
  parity(swaps)
}

inline fn Striped.break_down(edit self, gate: Gate, act: fn(edit Striped, Action, Size, Size)) {
  match gate {
    :hadamard(qubit) => {
      act(edit self, :hadamard, @x_row(qubit), @z_row(qubit))
      @is_swapped[qubit] = not @is_swapped[qubit]
    }
    :phase(qubit) => act(edit self, :phase, @x_row(qubit), @z_row(qubit))
    :inverse_phase(qubit) => act(edit self, :inverse_phase, @x_row(qubit), @z_row(qubit))

    // An X spreads from the control to the target, and a Z from the target to the control.
    :cnot(control, target) => {
      (target_z, control_z) = (@z_row(target), @z_row(control))
      act(edit self, :product, @x_row(control), @x_row(target))
      act(edit self, :product, target_z, control_z)
    }
  }
}

// Does the part of a product that isn't in the stripes.
inline fn Striped.note_product(edit self, row: Size, factor: Size, extra: Turns) {
  more = @turns[factor] +% extra
  cell.add_turns(edit @turns[row], more)
  @reaches[row] |= @reaches[factor]
}

// Carries a stripe's known phases through an action. H negates each stabilizer that has both an X
// and a Z on the qubit, and S turns each that has an X there.
inline fn carry(edit known: Phases, action: Action, x_row: Cell, z_row: Cell) {
  negates = all_if(action is :hadamard)
  for lane in 0..lanes { known.twos[lane] ^= x_row.x[lane] & z_row.x[lane] & negates }
  known.add(z_row.x, action.turns)
}

// A circuit's gates are hard to predict, so masks stand in for branches on them.
fn all_if(condition: Bool) -> u64 { u64.max_value() * u64(Int(condition)) }

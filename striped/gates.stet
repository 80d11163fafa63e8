// Applies gates, as products of rows.

part of striped

// What a gate does in the stripes, with a row and a factor. In all but a plain product, those are
// one qubit's X row and its Z row.
//
// H exchanges X and Z, which takes no product. S†XS is -iXZ, and SXS† is +iXZ.
table Action    | turns: Turns {
  product       | 0
  hadamard      | 0
  phase         | 3
  inverse_phase | 1
}

pub simd fn Striped.apply(edit self, gate: Gate) {
  if not @pending.is_empty() { @settle() }
  @apply_settled(gate)
}

pub simd fn Striped.run(edit self, circuit: [Gate]) { @apply_each(circuit.size, at => circuit[at]) }

pub simd fn Striped.undo(edit self, circuit: [Gate]) {
  @apply_each(circuit.size, at => circuit[circuit.size - 1 - at].inverse())
}

inline fn Striped.apply_each(edit self, gate_count: Size, gate_at: fn(Size) -> Gate) {
  if gate_count > 0 and not @pending.is_empty() { @settle() }
  if @is_worth_sharing(gate_count) {
    @share_among_cores(gate_count, gate_at)
  } else {
    for at in 0..gate_count { @apply_settled(gate_at(at)) }
  }
}

inline fn Striped.apply_settled(edit self, gate: Gate) {
  @break_down(gate, (edit table, action, row, factor) => {
    reach = table.reaches[factor]
    if action is not :product and edit table.known_phases is some(known) {
      each_stripe(reach, table.stripes.size, stripe => {
        carry(edit known[stripe], action, table.stripes[stripe][row], table.stripes[stripe][factor])
      })
    }

    if action is :hadamard { return }
    row_count = table.turns.size
    var swaps = no_bits
    each_stripe(reach, table.stripes.size, stripe => {
      edit cells = table.stripes[stripe][..row_count]
      right = cells[factor]
      cells[row].multiply(right, edit swaps)
    })

    table.note_product(row, factor, action.turns + 2 * parity(swaps))
  })
}

inline fn Striped.break_down(edit self, gate: Gate, act: fn(edit Striped, Action, Int, Int)) {
  match gate {
    :hadamard(qubit) => {
      act(edit self, :hadamard, @x_row(qubit), @z_row(qubit))
      @is_swapped[qubit] = not @is_swapped[qubit]
    }
    :phase(qubit) => act(edit self, :phase, @x_row(qubit), @z_row(qubit))
    :inverse_phase(qubit) => act(edit self, :inverse_phase, @x_row(qubit), @z_row(qubit))

    // An X spreads from the control to the target, and a Z from the target to the control.
    :cnot(control, target) => {
      (target_z, control_z) = (@z_row(target), @z_row(control))
      act(edit self, :product, @x_row(control), @x_row(target))
      act(edit self, :product, target_z, control_z)
    }
  }
}

// Does the part of a product that isn't in the stripes.
inline fn Striped.note_product(edit self, row: Int, factor: Int, extra: Turns) {
  more = @turns[factor] +% extra
  cell.add_turns(edit @turns[row], more)
  @reaches[row] |= @reaches[factor]
}

// Carries a stripe's known phases through an action. H negates each stabilizer that has both an X
// and a Z on the qubit, and S turns each that has an X there.
inline fn carry(edit known: Phases, action: Action, x_row: Cell, z_row: Cell) {
  negates = all_if(action is :hadamard)
  for lane in 0..lanes { known.twos[lane] ^= x_row.x[lane] & z_row.x[lane] & negates }
  known.add(z_row.x, action.turns)
}

// A circuit's gates are hard to predict, so masks stand in for branches on them.
fn all_if(condition: Bool) -> u64 { u64.max_value() * u64(Int(condition)) }

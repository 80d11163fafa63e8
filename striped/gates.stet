// Applies gates, as products of rows.

part of striped

pub simd fn Striped.apply(edit self, gate: Gate) {
  simd512.enable()
  if not @pending.is_empty() { @settle() }
  @break_down(gate, (edit table, row, factor) => {
    var swaps = no_bits
    each_stripe(table.reaches[factor], table.stripes.size, stripe => {
      right = table.stripes[stripe][factor]
      table.stripes[stripe][row].multiply(right, edit swaps)
    })

    table.note_product(row, factor, 2 * parity(swaps))
  })
}

// Does all of a gate but its products, which are left to `multiply(row, factor)`.
inline fn Striped.break_down(edit self, gate: Gate, multiply: fn(edit Striped, Int, Int)) {
  match gate {
    // H exchanges X and Z.
    :hadamard(qubit) => @is_swapped[qubit] = not @is_swapped[qubit]

    // S†XS is -iXZ, and SXS† is +iXZ.
    :phase(qubit) | :inverse_phase(qubit) => {
      x = @x_row(qubit)
      @turns[x] +%= if gate is :phase(_) { 3 } else { 1 }
      multiply(edit self, x, partner(x))
    }

    // An X spreads from the control to the target, and a Z from the target to the control.
    :cnot(control, target) => {
      (control_x, target_x) = (@x_row(control), @x_row(target))
      multiply(edit self, control_x, target_x)
      multiply(edit self, partner(target_x), partner(control_x))
    }
  }
}

// Does the part of a product that isn't in the stripes.
inline fn Striped.note_product(edit self, row: Int, factor: Int, extra: Turns) {
  @turns[row] +%= @turns[factor] +% extra
  @reaches[row] |= @reaches[factor]
}

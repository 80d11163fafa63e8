// Peeks at operators and applies them, by the rows of just the qubits that they act on.

part of striped

internal fn Striped.operator_outcome(self, terms: [Term]) -> Bit? {
  // A measured qubit is now 0 or 1, so an X or a Y on it is undetermined, whatever its stored rows
  // say. Elimination is only right for an operator that commutes with all that was measured.
  if terms.any(term => term.letter.has_x and @is_pending[term.qubit]) { return none }
  if @eliminate(:outside(@product_of(terms))) is :certain(outcome) { outcome } else { none }
}

// Returns U†PU, where U is the stored rows' circuit and P is the product of the terms.
simd fn Striped.product_of(self, terms: [Term]) -> Factor {
  var product = Factor { cells: List.filled(@stripes.size, blank), turns: 0, reach: 0 }
  for term in terms {
    if term.letter.has_x { @multiply_into(edit product, @x_row(term.qubit)) }
    if term.letter.has_z { @multiply_into(edit product, @z_row(term.qubit)) }
    product.turns +%= term.letter.turns
  }

  product
}

inline fn Striped.multiply_into(self, edit product: Factor, row: Size) {
  var swaps = no_bits
  each_stripe(@reaches[row], @stripes.size, stripe => {
    product.cells[stripe].multiply(@stripes[stripe][row], edit swaps)
  })

  product.turns +%= @turns[row] +% 2 * parity(swaps)
  product.reach |= @reaches[row]
}

// A letter negates those of its qubit's X and Z that it anticommutes with.
internal simd fn Striped.apply_term(edit self, term: Term) {
  if not @pending.is_empty() { @settle() }
  if term.letter.has_z { @negate(@x_row(term.qubit)) }
  if term.letter.has_x { @negate(@z_row(term.qubit)) }
}

// S S negates an X row, so this is two such actions, without their products, which would cancel.
inline fn Striped.negate(edit self, row: Size) {
  @carry_known(:phase, row, partner(row))
  @carry_known(:phase, row, partner(row))
  cell.add_turns(edit @turns[row], 2)
}

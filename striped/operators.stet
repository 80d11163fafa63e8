// Peeks at operators, and applies them or a reset's X, by the rows of just the qubits they act on.

part of striped

internal fn Striped.operator_outcome(self, terms: [Term]) -> Bit? {
  proved require @is_valid(), terms_fit(terms, @qubit_count()), are_distinct(terms)
  claim result == model.terms_image(@model(), terms, terms.size).outcome()

  proof stored_product_decides(self, terms)

  // A measured qubit is now 0 or 1, so an X or a Y on it is undetermined, whatever its stored rows
  // say. Elimination is only right for an operator that commutes with all that was measured.
  if terms.any(term => term.letter.has_x and @pending_by_qubit[term.qubit] is not none) {
    return none
  }

  if @eliminate(:outside(@product_of(terms))) is :certain(outcome) { outcome } else { none }
}

// Returns U†PU, where U is the stored rows' circuit and P is the product of the terms.
simd fn Striped.product_of(self, terms: [Term]) -> Factor {
  proved require @is_ready(), terms_fit(terms, @qubit_count())
  claim result.model() == model.terms_image(@ordered(), terms, terms.size)
    and covers(result.reach, result.cells)

  proof ordered_rows(@stored(), @is_swapped)
  var product = Factor { cells: List.filled(@stripes.size, blank), turns: 0, reach: 0 }
  for done, term in terms {
    invariant product.model() == model.terms_image(@ordered(), terms, done)
      and covers(product.reach, product.cells)

    proof model.term_joins_image(@ordered(), terms, done)
    if term.letter.has_x { @multiply_factor_by_row(edit product, @x_row(term.qubit)) }
    if term.letter.has_z { @multiply_factor_by_row(edit product, @z_row(term.qubit)) }
    product.turns +%= term.letter.turns
  }

  product
}

inline fn Striped.multiply_factor_by_row(self, edit product: Factor, row: Size) {
  proved require @is_covered(),
    row < @turns.size,
    product.cells.size == @stripes.size,
    covers(product.reach, product.cells)
  claim product.model() == (old product).model().times(@stored()[row])
    and covers(product.reach, product.cells)

  proof row_is_covered(@stored(), @reaches, @stripes.size, row)
  var swaps = no_bits
  multiply_outside_table(
    edit product.cells,
    @stripes,
    :stored(row),
    @reaches[row],
    edit swaps,
    proof_only(@stored()[row].cells),
  )
  product.turns +%= @turns[row] +% 2 * parity(swaps)
  product.reach |= @reaches[row]
  proof row_joins_product(product, old product, @stored()[row], @reaches[row])
}

// A letter negates those of its qubit's X and Z that it anticommutes with.
internal simd fn Striped.apply_term(edit self, term: Term) {
  proved require @is_valid(), term.fits(@qubit_count())
  claim @is_valid() and @qubit_count() == (old self).qubit_count()
  claim @model() == model.after_term((old self).model(), term)

  @settle_before_gate()
  proof valid_table_is_ready(self)
  if term.letter.has_z { @negate(@x_row(term.qubit)) }
  if term.letter.has_x { @negate(@z_row(term.qubit)) }
  proof model.places_pair_up(2 * term.qubit + 1, 0, @is_swapped)
  proof settled_table_is_valid(self)
}

// Unlike an operator's X, this can leave collapses pending, so that many resets share a pass.
internal simd fn Striped.apply_reset_x(edit self, qubit: Size) {
  proved require @is_valid(), qubit < @qubit_count()
  claim @is_valid() and @qubit_count() == (old self).qubit_count()
  claim @model() == model.negated((old self).model(), 2 * qubit + 1)

  @settle_or_wait_before_reset_x(qubit)
  spec before = self
  @negate(@z_row(qubit))
  proof negation_keeps_collapses(self, before, 2 * qubit + 1)
}

// S S negates an X row, so this is two such actions, without their products, which would cancel.
inline fn Striped.negate(edit self, row: Size) {
  proved require @is_ready(), row < @turns.size
  claim @is_ready()
    and @ordered() == model.negated((old self).ordered(), model.place_of(row, @is_swapped))
  claim (@known_phases is none) == (old @known_phases is none)

  @carry_known(:phase, row, partner(row))
  spec halfway = @known_phases
  @carry_known(:phase, row, partner(row))
  cell.add_turns(edit @turns[row], 2)
  proof row_is_negated(self, old self, row)
  proof negation_keeps_known(@known_phases, halfway, old self, row)
}

// Step 1 of a pass works out which rows take each collapse (takers.stet), and sorts the collapses
// into batches. It only reads the table.

part of striped

// All that's worked out before the table is changed.
type Pass {
  words: List<PivotWord>,
  takers: List<Takers>,
  batches: List<Batch>,
  table: ProofOnly<Striped>,
}

// Up to 64 collapses, and each band's choices among their factors.
type Batch { collapses: List<Size>, bands: List<Choices>, signs: Signs }

fn Striped.plan_pass(self) -> Pass {
  proved require @is_valid()
  claim identical(result.table, self) and result.is_sound()

  words = List.filled_by(@qubit_count().ceil_div(64), word => @pivot_word(word))
  later_pivots = parallel.filled_by(@pending.size, at => @later_pivots(at, words))
  takers = parallel.filled_by(
    @turns.size.ceil_div(band_size),
    band => @takers_in(band, words, later_pivots),
  )
  order = @batch_order(takers)
  batches = parallel.filled_by(
    @pending.size.ceil_div(max_factors),
    batch => @batch_of(copy order.chunk_up_to(batch, max_factors), takers),
  )
  pass = Pass { words, takers, batches, table: proof_only(self) }
  proof pass_is_sound(pass, order)
  pass
}

// The factors commute, so they're sorted to put those that many rows take in the same batches.
simd fn Striped.batch_order(self, takers: [Takers]) -> List<Size> {
  proved require every band in takers { band.of_factor.size == @pending.size }
  claim is_order(result, @pending.size)

  var order: List<Size> = List.filled_by(@pending.size, at => at)
  if @pending.size > max_factors {
    counts =
      List.filled_by(@pending.size, at => takers.sum(band => cell.count_set(band.of_factor[at])))
    order.sort_by_int(at => -counts[at])
  }

  order
}

simd fn Striped.batch_of(self, take collapses: List<Size>, takers: [Takers]) -> Batch {
  proved require @is_valid(),
    collapses.size <= max_factors,
    every at in collapses { at < @pending.size }
  proved require every band in takers { band.of_factor.size == @pending.size }
  claim result.collapses == collapses and @is_batch(result, takers)

  spec factors = @factors_at(collapses)
  proof factors_are_listed(self, collapses)
  bands = parallel.filled_by(takers.size, band => choices_among(collapses, takers[band].of_factor))
  var signs = Signs.new(
    collapses.map(at => @pending[at].factor.turns),
    proof_only(factors),
    proof_only(@stripes.size),
  )
  proof products.signs_start(signs, factors)
  if bands.any(band => band.is_dense()) {
    for stripe in 0..@stripes.size {
      invariant signs.factors == factors
        and signs.width == @stripes.size
        and signs.has_turns_of(factors)
        and signs.has_crossings_of(factors, stripe)

      spec before = signs
      if factors_in(stripe, @pending, collapses, proof_only(self), signs.factors) is some(cells) {
        signs.add_stripe(cells)
        proof products.stripe_is_crossed(signs, before, cells, factors, stripe, @stripes.size)
      } else {
        proof products.blank_stripes_are_crossed(signs, factors, stripe, stripe + 1, @stripes.size)
      }
    }
  }

  Batch { collapses, bands, signs }
}

fn choices_among(collapses: [Size], takers: [Bits]) -> Choices {
  proved require collapses.size <= max_factors, every at in collapses { at < takers.size }
  claim is_choice_among(result, collapses, takers)

  Choices.new(collapses.map(at => takers[at]))
}

// Returns none if none of the chosen collapses' factors has a bit in the stripe.
simd fn factors_in(
  stripe: Size,
  pending: [Collapse],
  chosen: [Size],
  table: ProofOnly<Striped>,
  factors: ProofOnly<List<Pauli>>,
) -> List<Cell>? {
  proved require table.is_valid(), pending == table.pending, stripe < table.stripes.size
  proved require (every at in chosen { at < pending.size }), factors == table.factors_at(chosen)
  claim if result is some(cells) {
    products.are_cells_of(cells, factors, stripe)
  } else {
    products.are_blank_in(factors, stripe)
  }

  proof unreached_factors_are_blank(table, chosen, stripe)
  if not chosen.any(at => is_within(pending[at].factor.reach, stripe)) { return none }

  // A reach can't rule out the stripes past the 64th.
  cells = chosen.map(at => pending[at].factor.cells[stripe])
  if cells.any(bits => has_any(bits.x) or has_any(bits.z)) { cells } else { none }
}

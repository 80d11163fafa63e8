// Measures qubits, and leaves their collapses pending so that many can share a pass over the table.
// waiting.stet says how long they wait.
//
// A collapse takes the measured qubit's Z row P, negated if the outcome is 1, and the lowest column
// in which P has an X, its pivot. It multiplies by P, and then by the pivot's Z, each row that has
// an X there. The one exception is the measured qubit's X row, which is multiplied only if it has
// none.
//
// So after several collapses, a row has been multiplied by the one choice of the measured rows that
// clears its Xs from all of the pivots, and then by the Zs of the same choice of pivots. Gaussian
// elimination finds that choice from the stored row.

part of striped

// Its factor is the measured row, negated if the outcome is 1, times the factors of the earlier
// collapses in `used`. The factor's lowest X is on the pivot, and all factors commute.
//
// `turns` are the measured row's, after that negation. They're kept in place of the outcome, since
// they stay true when a reset negates the stored row.
type Collapse { row: Size, turns: Turns, pivot: Size, used: List<u32>, factor: Factor }

// A row that's outside the table, with a cell for each stripe.
type Factor { cells: List<Cell>, turns: Turns, reach: Reach }

// What elimination starts from: a qubit's Z row, or the product of an operator's rows.
type Subject = stored(Size) | outside(Factor)

// An open outcome has its pivot, and the collapses that clear its row's Xs from the columns before.
type Reading = certain(Bit) | open(Size, List<u32>)

internal fn Striped.certain_outcome(self, qubit: Size) -> Bit? {
  proved require @is_valid(), qubit < @qubit_count()
  claim result == @outcome(qubit)

  if @read_qubit(qubit) is :certain(outcome) { outcome } else { none }
}

internal fn Striped.measure<E>(edit self, qubit: Size, flip_coin: fn() -> Bit fails E) -> Bit
    fails E {
  require qubit < @qubit_count()
  proved require @is_valid()
  claim @is_valid() and @qubit_count() == (old self).qubit_count()
  claim if fails { identical(self, old self) }
  claim if (old self).outcome(qubit) is some(certain) {
    succeeds and result == certain and identical(self, old self)
  }

  claim if succeeds and (old self).outcome(qubit) is none {
    @outcome(qubit) == result and model.keeps_certainties(@model(), (old self).model(), qubit)
  }

  match @read_qubit(qubit) {
    :certain(outcome) => outcome
    :open(pivot, used) => {
      outcome = flip_coin()
      row = @z_row(qubit)
      factor = @factor_of(row, outcome, used)
      turns = (@turns[row] +% u8(2 * outcome)) % 4
      @add_collapse(Collapse { row, turns, pivot, used, factor })
      outcome
    }
  }
}

// Elimination is the slow way, so it's left until the two quick ones have failed.
inline fn Striped.read_qubit(self, qubit: Size) -> Reading {
  proved require @is_valid(), qubit < @qubit_count()
  claim match result {
    :certain(outcome) => @outcome(qubit) == outcome
    :open(pivot, used) => @outcome(qubit) is none and @is_open(@z_row(qubit), pivot, used)
  }

  row = @z_row(qubit)
  proof z_row_is_read(self, qubit)
  if @pending_by_qubit[qubit] is some(at) { return :certain(@outcome_after(@pending[at])) }
  if not @has_xs(row) { return :certain(sign_of(@turns[row])) }
  @eliminate(:stored(row))
}

// Every Z is +1 on |0…0⟩, so a row of Zs alone gives its own sign. With an X in it, it gives either
// answer half of the time.
fn sign_of(turns: Turns) -> Bit { turns / 2 % 2 }

// Returns what the collapse's qubit now holds.
fn Striped.outcome_after(self, collapse: Collapse) -> Bit {
  require collapse.row < @turns.size

  Int(@turns[collapse.row] != collapse.turns)
}

simd fn Striped.has_xs(self, row: Size) -> Bool {
  proved require @is_covered(), row < @turns.size
  claim result == not @stored()[row].has_no_xs()

  spec cells = @stored()[row].cells
  proof row_is_covered(@stored(), @reaches, @stripes.size, row)
  var seen = no_bits
  spec var done = 0
  each_stripe(@reaches[row], @stripes.size, stripe => {
    invariant skips(@reaches[row], done, stripe) and done <= @stripes.size
    invariant (seen == no_bits) == lack_xs(cells, done)

    proof skipped_cells_add_nothing(cells, cells, @reaches[row], done, stripe)
    proof cell.either_is_empty(seen, cells[stripe].x)
    cell.or_into(edit seen, @stripes[stripe][row].x)
    spec done = stripe + 1
  })

  has_any(seen)
}

simd fn Striped.eliminate(self, subject: Subject) -> Reading {
  proved require @is_valid(), @can_eliminate(subject)
  claim match result {
    :certain(outcome) => @subject_outcome(subject) == outcome
    :open(pivot, used) => @subject_outcome(subject) is none
      and if subject is :stored(row) { @is_open(row, pivot, used) }
  }

  spec (start, factors) = (@subject_row(subject), @waiting().factors)
  var used = List<u32>(), swaps = no_bits
  var (reach, turns) = match subject {
    :stored(row) => (@reaches[row], @turns[row])
    :outside(factor) => (factor.reach, factor.turns)
  }

  for stripe, cells in @stripes {
    invariant is_eliminated(start, factors, used, turns, reach, stripe)

    if not is_within(reach, stripe) {
      proof unreached_stripe_is_done(start, factors, used, turns, reach, stripe)
      continue
    }

    bits = match subject {
      :stored(row) => cells[row]
      :outside(factor) => factor.cells[stripe]
    }

    var product = @multiply_used(bits, used, stripe, edit swaps, proof_only(start))
    while cell.first_set(product.x) is some(offset) {
      invariant is_eliminated(start, factors, used, turns, reach, stripe)
      invariant product == times_each(start, factors, used, used.size).cell(stripe)
      decreases cell_width - (cell.first_set(product.x) else cell_width)

      column = stripe * cell_width + offset
      proof first_x_is_found(self, subject, used, turns, reach, stripe, offset)
      at = @pending_by_pivot[column] else return :open(column, used)
      earlier = @pending[at]
      proof factor_clears_column(self, start, used, turns, reach, stripe, offset, at)
      used.push(at)
      product.multiply(earlier.factor.cells[stripe], edit swaps)
      turns +%= earlier.factor.turns
      reach |= earlier.factor.reach
    }
  }

  proof elimination_ends(self, subject, used, turns, reach)
  :certain(sign_of(turns +% 2 * parity(swaps)))
}

// Multiplies one stripe of a row by the factors of those collapses.
inline fn Striped.multiply_used(
  self,
  bits: Cell,
  used: [u32],
  stripe: Size,
  edit swaps: Bits,
  row: ProofOnly<Pauli>,
) -> Cell {
  spec factors = @waiting().factors

  proved require @is_valid(),
    row.has_width(@stripes.size),
    stripe < @stripes.size,
    bits == row.cells[stripe],
    are_below(used, @pending.size)
  proved require cell.is_odd(swaps) == each_flips(row, factors, used, used.size, stripe)
  claim result == times_each(row, factors, used, used.size).cell(stripe)
  claim cell.is_odd(swaps) == each_flips(row, factors, used, used.size, stripe + 1)

  var product = bits
  for done, at in used {
    invariant product == times_each(row, factors, used, done).cell(stripe)
    invariant (cell.is_odd(swaps) != cell.is_odd(old swaps))
      == (each_flips(row, factors, used, done, stripe + 1)
        != each_flips(row, factors, used, done, stripe))

    proof collapse_is_recorded(self, at)
    proof next_factor(row, factors, used, done, stripe)
    product.multiply(@pending[at].factor.cells[stripe], edit swaps)
  }

  product
}

simd fn Striped.factor_of(self, row: Size, outcome: Bit, used: [u32]) -> Factor {
  spec measured = row_in(@stripes, @turns, row).turned(2 * outcome)
  spec factors = @waiting().factors

  proved require @is_valid(), row < @turns.size, are_below(used, @pending.size)
  claim result.model() == times_each(measured, factors, used, used.size)
    and covers(result.reach, result.cells)
  claim includes_all(result.reach, @pending, used, used.size)

  var cells = @cells_of(row), swaps = no_bits
  var reach = @reaches[row], turns = @turns[row] +% u8(2 * outcome)
  for done, at in used {
    invariant Pauli { cells, phase: (turns + 2 * Int(cell.is_odd(swaps))) % 4 }
      == times_each(measured, factors, used, done)

    earlier = @pending[at].factor
    spec before = times_each(measured, factors, used, done)
    proof collapse_is_recorded(self, at)
    proof model.product_parts(before, earlier.model())
    proof union_covers_product(before, earlier.model(), reach, earlier.reach)
    proof union_includes(reach, earlier.reach)
    multiply_outside_table(
      edit cells,
      @stripes,
      :outside(earlier.cells),
      earlier.reach,
      edit swaps,
      proof_only(earlier.cells),
    )
    turns +%= earlier.turns
    reach |= earlier.reach
  }

  Factor { cells, turns: turns +% 2 * parity(swaps), reach }
}

inline fn Striped.cells_of(self, row: Size) -> List<Cell> {
  proved require @is_covered(), row < @turns.size
  claim result == @stored()[row].cells

  spec wanted = @stored()[row].cells
  var cells = List.filled(@stripes.size, blank)
  spec var done = 0
  each_stripe(@reaches[row], @stripes.size, stripe => {
    invariant skips(@reaches[row], done, stripe)
      and done <= @stripes.size
      and cells.size == wanted.size
    invariant every at in 0..cells.size {
      cells[at] == if at < done { wanted[at] } else { blank }
    }

    proof skipped_cells_add_nothing(wanted, wanted, @reaches[row], done, stripe)
    cells[stripe] = @stripes[stripe][row]
    spec done = stripe + 1
  })

  cells
}

fn Striped.add_collapse(edit self, take collapse: Collapse) {
  proved require @is_valid(), @can_add(collapse)
  claim @is_valid() and @qubit_count() == (old self).qubit_count()
  claim @outcome(collapse.row / 2) == (old self).outcome_after(collapse)
  claim model.keeps_certainties(@model(), (old self).model(), collapse.row / 2)

  spec added = collapse
  pivot = collapse.pivot
  proof pending_are_few(self)
  prove pivot < @pending_by_pivot.size by {
    model.open_pivot_is_inside(
      @waiting(),
      collapse.row / 2,
      pivot,
      product_of(@waiting(), collapse.used, collapse.used.size),
    )
  }

  @pending_by_pivot[pivot] = u32(@pending.size)
  @pending_by_qubit[collapse.row / 2] = u32(@pending.size)
  @pending.push(collapse)
  @known_phases = none
  proof collapse_is_added(self, old self, added)
  @settle_or_wait_after_collapse(pivot)
}

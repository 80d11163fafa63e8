// Measures qubits, and leaves their collapses pending so that many can share a pass over the table.
//
// A collapse takes the measured qubit's Z row P, negated if the outcome is 1, and the lowest column
// in which P has an X, its pivot. It multiplies by P, and then by the pivot's Z, each row that has
// an X there. The one exception is the measured qubit's X row, which is multiplied only if it has
// none.
//
// So after several collapses, a row has been multiplied by the one choice of the measured rows that
// clears its Xs from all of the pivots, and then by the Zs of the same choice of pivots. Gaussian
// elimination finds that choice from the stored row.

part of striped

// Its factor is the measured row, negated if the outcome is 1, times the factors of the earlier
// collapses in `used`. The factor's lowest X is on the pivot, and all factors commute.
type Collapse { row: Size, outcome: Bit, pivot: Size, used: List<u32>, factor: Factor }

// A row that's outside the table, with a cell for each stripe.
type Factor { cells: List<Cell>, turns: Turns, reach: Reach }

// An open outcome has its pivot, and the collapses that clear its row's Xs from the columns before.
type Reading = certain(Bit) | open(Size, List<u32>)

pub fn Striped.certain_outcome(self, qubit: Size) -> Bit? {
  row = @z_row(qubit)
  if not @has_xs(row) { return sign_of(@turns[row]) }
  if @eliminate(row) is :certain(outcome) { outcome } else { none }
}

pub fn Striped.measure<E>(edit self, qubit: Size, flip_coin: fn() -> Bit fails E) -> Bit fails E {
  row = @z_row(qubit)
  if not @has_xs(row) { return sign_of(@turns[row]) }
  match @eliminate(row) {
    :certain(outcome) => outcome
    :open(pivot, used) => {
      outcome = flip_coin()
      factor = @factor_of(row, outcome, used)
      @add_collapse(Collapse { row, outcome, pivot, used, factor })
      outcome
    }
  }
}

// Every Z is +1 on |0…0⟩, so a row of Zs alone gives its own sign. With an X in it, it gives either
// answer half of the time.
fn sign_of(turns: Turns) -> Bit { turns / 2 % 2 }

simd fn Striped.has_xs(self, row: Size) -> Bool {
  var seen = no_bits
  each_stripe(@reaches[row], @stripes.size, stripe => {
    cell.or_into(edit seen, @stripes[stripe][row].x)
  })

  has_any(seen)
}

simd fn Striped.eliminate(self, row: Size) -> Reading {
  var used = List<u32>(), reach = @reaches[row], turns = @turns[row], swaps = no_bits
  for stripe, cells in @stripes {
    if not is_within(reach, stripe) { continue }

    var product = cells[row]
    for at in used {
      product.multiply(@pending[at].factor.cells[stripe], edit swaps)
    }

    while cell.first_set(product.x) is some(offset) {
      column = stripe * cell_width + offset
      at = @pending_at[column] else return :open(column, used)
      earlier = @pending[at]
      if earlier.row == row { return :certain(earlier.outcome) }

      used.push(at)
      product.multiply(earlier.factor.cells[stripe], edit swaps)
      turns +%= earlier.factor.turns
      reach |= earlier.factor.reach
    }
  }

  :certain(sign_of(turns +% 2 * parity(swaps)))
}

simd fn Striped.factor_of(self, row: Size, outcome: Bit, used: [u32]) -> Factor {
  var cells = List.filled(@stripes.size, blank), swaps = no_bits
  var reach = @reaches[row], turns = @turns[row] +% u8(2 * outcome)
  each_stripe(reach, @stripes.size, stripe => { cells[stripe] = @stripes[stripe][row] })
  for at in used {
    earlier = @pending[at].factor
    each_stripe(earlier.reach, @stripes.size, stripe => {
      cells[stripe].multiply(earlier.cells[stripe], edit swaps)
    })

    turns +%= earlier.turns
    reach |= earlier.reach
  }

  Factor { cells, turns: turns +% 2 * parity(swaps), reach }
}

// More pending collapses save passes over the table, but they take memory, and make elimination
// slower. These keep both costs to a small share of the table's own.
const min_qubits_per_pending = 8
const max_mean_used = 40

// A pass over a smaller table takes less time than setting up a shared one.
const min_qubits_to_wait = 128

fn Striped.add_collapse(edit self, take collapse: Collapse) {
  @pending_at[collapse.pivot] = u32(@pending.size)
  @pending.push(collapse)
  @known_phases = none
  if not @can_wait() { @settle() }
}

fn Striped.can_wait(self) -> Bool {
  if @qubit_count() < min_qubits_to_wait { return false }
  if @pending.size % max_factors != 0 { return true }
  @pending.size * min_qubits_per_pending < @qubit_count()
    and @pending.sum(collapse => collapse.used.size) <= max_mean_used * @pending.size
}

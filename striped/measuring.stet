// Measures qubits, and applies up to 64 collapses in one pass over the table.
//
// A collapse takes the measured qubit's Z row P, negated if the outcome is 1, and a pivot column in
// which P has an X. It multiplies by P, and then by the pivot's Z, each row that has an X there.
// The one exception is the measured qubit's X row, which is multiplied only if it has none.
//
// So after several collapses, a row has been multiplied by the one choice of the measured rows that
// clears its Xs from all of the pivots, and then by the Zs of the same choice of pivots. That
// choice can be read from the stored row, so the table can wait until a gate needs it.

part of striped

// Bit i of a choice stands for the row of pending collapse i, as it's stored. `clears` is the
// choice whose product has an X on this pivot and on no other.
type Collapse { row: Size, outcome: Bit, pivot: Size, clears: u64 }

// An open outcome has the lowest column in which its row has an X, and that row's choice.
type Reading = certain(Bit) | open(Size, u64)

pub fn Striped.certain_outcome(self, qubit: Size) -> Bit? {
  if @read(qubit) is :certain(outcome) { outcome } else { none }
}

pub fn Striped.measure<E>(edit self, qubit: Size, flip_coin: fn() -> Bit fails E) -> Bit fails E {
  match @read(qubit) {
    :certain(outcome) => outcome
    :open(pivot, choice) => {
      outcome = flip_coin()
      @add_collapse(@z_row(qubit), outcome, pivot, choice)
      outcome
    }
  }
}

fn Striped.x_bit(self, row: Size, column: Size) -> u64 {
  (@stripes[column / cell_width][row].x[lane_of(column)] >> (column % 64)) % 2
}

// Every Z is +1 on |0…0⟩, so a row of Zs alone gives its own sign. With an X in it, it gives either
// answer half of the time.
simd fn Striped.read(self, qubit: Size) -> Reading {
  simd512.enable()
  row = @z_row(qubit)
  var stripe = next_stripe(@reaches[row], 0)
  while stripe < @stripes.size {
    if has_any(@stripes[stripe][row].x) { return @read_through_pending(row) }
    stripe = next_stripe(@reaches[row], stripe + 1)
  }

  :certain(@turns[row] / 2 % 2)
}

simd fn Striped.read_through_pending(self, row: Size) -> Reading {
  simd512.enable()
  hint.no_inline()
  var choice: u64 = 0, reach = @reaches[row], turns = @turns[row]
  for collapse in @pending { choice ^= collapse.clears * @x_bit(row, collapse.pivot) }
  each_set_bit(choice, at => { reach |= @reaches[@pending[at].row] })

  var swaps = no_bits, stripe = next_stripe(reach, 0)
  while stripe < @stripes.size {
    cells = @stripes[stripe][..]
    var product = cells[row]
    each_set_bit(choice, at => product.multiply(cells[@pending[at].row], edit swaps))
    if cell.first_set(product.x) is some(at) { return :open(stripe * cell_width + at, choice) }
    stripe = next_stripe(reach, stripe + 1)
  }

  each_set_bit(choice, at => { turns +%= @signed_turns(@pending[at]) })
  :certain((turns / 2 + parity(swaps)) % 2)
}

fn Striped.signed_turns(self, collapse: Collapse) -> Turns {
  @turns[collapse.row] +% u8(2 * collapse.outcome)
}

simd fn Striped.add_collapse(edit self, row: Size, outcome: Bit, pivot: Size, choice: u64) {
  clears = choice | bit_of(@pending.size)
  var on_pivot: u64 = 0
  for at, earlier in @pending { on_pivot |= @x_bit(earlier.row, pivot) << at }
  for edit earlier in @pending {
    earlier.clears ^= clears * u64((earlier.clears & on_pivot).count_ones() % 2)
  }

  @pending.push(Collapse { row, outcome, pivot, clears })
  if @pending.size == max_factors { @settle() }
}

// Applies the pending collapses to the table.
fn Striped.settle(edit self) {
  hint.no_inline()
  rows = @pending.map(collapse => collapse.row)
  reaches = @pending.map(collapse => @reaches[collapse.row] | reach_of(collapse.pivot / cell_width))
  reach = @joint_reach(rows)
  pivot_words = @pivot_words()
  groups = parallel.filled_by(@turns.size.ceil_div(group_size), at => @choices_of(at, pivot_words))

  var tallies = List.filled(@stripes.size, Tally {})
  edit stripes = @stripes[..]
  parallel.each_index(stripes.size, at => {
    if is_within(reach, at) {
      tallies[at] = settle_stripe(edit stripes[at], at, @pending, groups)
    }
  })

  var rule = TurnRule.new(rows.size, at => @signed_turns(@pending[at]))
  var flips = List.filled(groups.size, u64(0))
  for tally in tallies {
    rule.add_stripe(tally.swaps)
    xor_words(edit flips, tally.flips)
  }

  edit all_turns = @turns[..]
  edit all_reaches = @reaches[..]
  parallel.each_index(groups.size, at => {
    if groups[at].rows == 0 { return }
    rule.apply(edit all_turns.chunk_up_to(at, group_size), groups[at], flips[at])
    widen(edit all_reaches.chunk_up_to(at, group_size), groups[at], reaches)
  })

  @pending.clear()
}

// What one stripe adds to the rows' signs.
type Tally { swaps: Swaps = no_swaps, flips: List<u64> = [] }

fn settle_stripe(
  edit cells: [Cell],
  stripe: Size,
  pending: [Collapse],
  groups: [Choices],
) -> Tally {
  var factors = pending.map(collapse => cells[collapse.row])
  swaps = products.swaps_among(factors)

  // The pivots' Zs come last in the product, so they take no part in its sign.
  for at, collapse in pending {
    if collapse.pivot / cell_width != stripe { continue }
    factors[at].z[lane_of(collapse.pivot)] ^= bit_of(collapse.pivot)
  }

  var flips = List.filled(groups.size, u64(0))
  products.multiply_chosen(edit cells, groups, factors, edit flips)
  Tally { swaps, flips }
}

// The first column of a word of the rows, and a mask of the collapses whose pivots are in it.
type PivotWord { column: Size, collapses: u64 }

// Pivots are the lowest columns available, so most share a word or two.
fn Striped.pivot_words(self) -> List<PivotWord> {
  var words = List<PivotWord>()
  for at, collapse in @pending {
    column = collapse.pivot / 64 * 64
    if edit words.last_where(word => word.column == column) is some(found) {
      found.collapses |= bit_of(at)
    } else {
      words.push(PivotWord { column, collapses: bit_of(at) })
    }
  }

  words
}

simd fn Striped.choices_of(self, group: Size, pivot_words: [PivotWord]) -> Choices {
  simd512.enable()
  var reach: Reach = 0, choices = no_words, words = no_words
  for each in @reaches.chunk_up_to(group, group_size) { reach |= each }
  for word in pivot_words {
    stripe = word.column / cell_width
    if not is_within(reach, stripe) { continue }

    var seen: u64 = 0
    for row, bits in @stripes[stripe].chunk_up_to(group, group_size) {
      words[row] = bits.x[lane_of(word.column)]
      seen |= words[row]
    }

    each_set_bit(word.collapses, at => {
      bit = bit_of(@pending[at].pivot)
      if (seen & bit) != 0 {
        products.xor_where(edit choices, words, bit, @pending[at].clears)
      }
    })
  }

  // A measured qubit's X row may get the opposite sign to the one that single collapses would
  // leave. That amounts to a Z gate on a qubit that's now 0 or 1, which doesn't change the state.
  for collapse in @pending {
    exception = partner(collapse.row)
    if exception / group_size == group { choices[exception % group_size] ^= collapse.clears }
  }

  Choices.new(choices)
}

simd fn widen(edit reaches: [Reach], group: Choices, of_factor: [Reach]) {
  require reaches.size <= group_size

  simd512.enable()
  var common = Reach.max_value()
  for reach in reaches { common &= reach }
  each_set_bit(group.factors, factor => {
    (bit, added) = (bit_of(factor), of_factor[factor] & ~common)
    if added == 0 { return }
    for row, edit reach in reaches {
      reach |= if (group.of_row[row] & bit) != 0 { added } else { 0 }
    }
  })
}

// Why the striped table does what the model says of operators.

part of striped

proof fn row_joins_product(product: Factor, before: Factor, row: Pauli, reach: Reach) {
  require row.has_width(before.cells.size), product.cells.size == row.cells.size
  require covers(before.reach, before.cells),
    covers(reach, row.cells),
    product.reach == before.reach | reach
  require every at in 0..row.cells.size {
    product.cells[at] == before.cells[at].plus(row.cells[at])
  }

  require product.turns % 4
    == (
      before.turns + row.phase + 2 * Int(model.flips_up_to(before.cells, row.cells, row.cells.size))
    ) % 4

  claim product.model() == before.model().times(row) and covers(product.reach, product.cells)

  model.is_the_product(product.model(), before.model(), row, 0)
  union_covers_product(before.model(), row, before.reach, reach)
}

proof fn stored_product_decides(table: Striped, terms: [Term]) {
  require table.is_valid(), terms_fit(terms, table.qubit_count()), are_distinct(terms)

  spec (pending, row) = (table.waiting(), model.terms_image(table.ordered(), terms, terms.size))

  claim table.is_ready()
    and model.terms_image(table.model(), terms, terms.size) == pending.settled(row)
  claim if terms.any(term => term.letter.has_x and table.pending_by_qubit[term.qubit] is not none) {
    not pending.settled(row).has_no_xs()
  } else {
    is_compatible(row, pending)
  }

  pending_parts(table.ordered(), table.pending)
  model.settling_keeps_terms_image(pending, terms, terms.size)
  model.terms_image_fits(table.ordered(), terms, terms.size)
  prove are_indexed_by_qubit(table.pending, table.pending_by_qubit)
  if terms.find_where(term => term.letter.has_x and table.pending_by_qubit[term.qubit] is not none)
      is some(found) {
    qubit = terms[found].qubit
    prove any at in 0..table.pending.size { table.pending[at].row / 2 == qubit }
    if table.pending.find_where(collapse => collapse.row / 2 == qubit) is some(at) {
      model.xs_disturb_measured(pending, terms, at)
    }
  } else {
    prove every at in 0..pending.count() { not model.anticommute(row, pending.measured[at]) } by {
      model.xs_disturb_measured(pending, terms, at)
    }
  }
}

proof fn row_is_negated(table: Striped, before: Striped, row: Int) {
  require before.is_ready(), 0 <= row < before.turns.size
  require table.stripes == before.stripes,
    table.reaches == before.reaches,
    table.is_swapped == before.is_swapped
  require every at in 0..table.turns.size {
    table.turns[at] == if at == row { (before.turns[at] + 2) % 4 } else { before.turns[at] }
  }

  spec expected = model.negated(before.ordered(), model.place_of(row, before.is_swapped))

  claim table.is_covered() and table.ordered() == expected and model.is_tableau(expected)

  prove every at in 0..table.turns.size {
    table.stored()[at] == before.stored()[at].negated_if(at == row)
  }

  ordered_rows(table.stored(), table.is_swapped)
  ordered_rows(before.stored(), before.is_swapped)

  model.negation_keeps_tableau(before.ordered(), model.place_of(row, before.is_swapped))
}

proof fn negation_keeps_known(
  after: List<Phases>?,
  halfway: List<Phases>?,
  before: Striped,
  row: Int,
) {
  require before.is_ready(), 0 <= row < before.turns.size

  spec (own, other) = (before.stored()[row], before.stored()[model.partner_of(row)])
  spec (rows, place) = (before.ordered(), model.place_of(row, before.is_swapped))

  require is_carried(halfway, before.known_phases, :phase, own, other),
    is_carried(after, halfway, :phase, own, other)

  claim are_known(after, model.negated(rows, place))

  prove rows[model.partner_of(place)] == other
  if after is some(now) and halfway is some(middle) and before.known_phases is some(known) {
    prove every stripe in 0..now.size {
      every at in 0..cell_width {
        now[stripe].value(at)
          == model.stabilizer_phase(model.negated(rows, place), cell_width * stripe + at)
      }
    } by {
      column = cell_width * stripe + at
      turns = if other.has_x(column) { 3 } else { 0 }
      model.negation_carries(rows, place, column)
      model.column_is_in_cell(other, stripe, at)
      prove known[stripe].value(at) == model.stabilizer_phase(rows, column)
      prove middle[stripe].value(at) == (known[stripe].value(at) + turns) % 4
      prove now[stripe].value(at) == (middle[stripe].value(at) + turns) % 4
    }
  }
}

proof fn negation_keeps_collapses(table: Striped, before: Striped, row: Int) {
  require before.is_valid(), table.is_ready(), 0 <= row < before.turns.size
  require table.ordered() == model.negated(before.ordered(), row)
  require table.pending == before.pending,
    table.pending_by_pivot == before.pending_by_pivot,
    table.pending_by_qubit == before.pending_by_qubit,
    table.is_swapped == before.is_swapped,
    (table.known_phases is none) == (before.known_phases is none)

  claim table.is_valid() and table.model() == model.negated(before.model(), row)

  after = before.waiting().with_negated(row)
  prove table.waiting() == after

  model.settling_respects_negation(before.waiting(), row)
  prove every at in 0..table.pending.size {
    is_recorded(table.pending[at], at, after, table.is_swapped)
  }
}

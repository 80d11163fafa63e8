// Why the striped table does what the model says of operators.

part of striped

proof fn row_joins_product(product: Factor, before: Factor, row: Pauli, reach: Reach) {
  require row.has_width(before.cells.size), product.cells.size == row.cells.size
  require covers(before.reach, before.cells),
    covers(reach, row.cells),
    product.reach == before.reach | reach
  require every at in 0..row.cells.size {
    product.cells[at] == before.cells[at].plus(row.cells[at])
  }

  require product.turns % 4
    == (
      before.turns + row.phase + 2 * Int(model.flips_up_to(before.cells, row.cells, row.cells.size))
    ) % 4

  claim product.model() == before.model().times(row) and covers(product.reach, product.cells)

  model.is_the_product(product.model(), before.model(), row, 0)
  union_covers_product(before.model(), row, before.reach, reach)
}

proof fn stored_product_decides(table: Striped, terms: [Term]) {
  require table.is_valid(), terms_fit(terms, table.qubit_count()), are_distinct(terms)

  spec (pending, row) = (table.waiting(), model.terms_image(table.ordered(), terms, terms.size))

  claim table.is_ready()
    and model.terms_image(table.model(), terms, terms.size) == pending.settled(row)
  claim if terms.any(term => term.letter.has_x and table.is_pending[term.qubit]) {
    not pending.settled(row).has_no_xs()
  } else {
    is_compatible(row, pending)
  }

  valid_table_is_ready(table)
  pending_parts(table.ordered(), table.pending)
  model.settling_keeps_terms_image(pending, terms, terms.size)
  model.terms_image_fits(table.ordered(), terms, terms.size)
  prove are_marked(table.pending, table.is_pending)
  if terms.find_where(term => term.letter.has_x and table.is_pending[term.qubit]) is some(found) {
    qubit = terms[found].qubit
    prove model.has_x_on(terms, qubit)
    prove any at in 0..table.pending.size { table.pending[at].row / 2 == qubit }
    if table.pending.find_where(collapse => collapse.row / 2 == qubit) is some(at) {
      model.xs_disturb_measured(pending, terms, at)
    }
  } else {
    prove every at in 0..pending.count() { not model.anticommute(row, pending.measured[at]) } by {
      collapse_is_recorded(table, at)
      prove table.is_pending[pending.qubits[at]]
      prove not model.has_x_on(terms, pending.qubits[at])
      model.xs_disturb_measured(pending, terms, at)
    }
  }
}

// Why updating a sample ends, and can't panic. No answer depends on what the samples say.

part of striped

// Whether these bits of that stripe are all in the columns of that many qubits.
spec fn are_inside(xs: Bits, stripe: Int, qubit_count: Int) -> Bool {
  every at in 0..cell_width {
    stripe * cell_width + at < qubit_count or not cell.has(xs, at)
  }
}

spec fn Sample.fits(self, qubit_count: Int, pending_count: Int) -> Bool {
  @row < 2 * qubit_count
    and are_below(@used, pending_count)
    and if @pivot is some(pivot) { are_inside(@xs, pivot / cell_width, qubit_count) }
}

spec fn samples_fit(samples: [Sample], qubit_count: Int, pending_count: Int) -> Bool {
  opaque

  claim result or samples.size > 0

  every sample in samples { sample.fits(qubit_count, pending_count) }
}

proof fn xs_are_inside(row: Pauli, stripe: Int, qubit_count: Int) {
  require row.fits(qubit_count), 0 <= stripe < row.cells.size

  claim are_inside(row.cells[stripe].x, stripe, qubit_count)

  prove every at in 0..cell_width {
    stripe * cell_width + at < qubit_count or not cell.has(row.cells[stripe].x, at)
  } by {
    model.column_is_in_cell(row, stripe, at)
  }
}

proof fn row_is_inside(table: Striped, row: Int, stripe: Int) {
  require table.is_valid(), 0 <= row < table.turns.size, 0 <= stripe < table.stripes.size

  claim are_inside(table.stripes[stripe][row].x, stripe, table.qubit_count())

  ordered_rows(table.stored(), table.is_swapped)
  model.tableau_rows(table.ordered(), model.place_of(row, table.is_swapped), 0)
  xs_are_inside(table.stored()[row], stripe, table.qubit_count())
}

proof fn factor_is_inside(table: Striped, at: Int, stripe: Int) {
  require table.is_valid(), 0 <= at < table.pending.size, 0 <= stripe < table.stripes.size

  spec factor = table.pending[at].factor

  claim stripe < factor.cells.size
    and are_inside(factor.cells[stripe].x, stripe, table.qubit_count())

  model.factor_is_spanned(table.waiting(), at, table.pending.size)
  xs_are_inside(factor.model(), stripe, table.qubit_count())
}

proof fn factor_starts_on_pivot(table: Striped, stripe: Int, offset: Int) {
  require table.is_valid(), 0 <= stripe < table.stripes.size, 0 <= offset < cell_width
  require stripe * cell_width + offset < table.qubit_count()

  claim if table.pending_by_pivot[stripe * cell_width + offset] is some(at) {
    at < table.pending.size
      and stripe < table.pending[at].factor.cells.size
      and is_first_set(table.pending[at].factor.cells[stripe].x, offset)
  }

  if table.pending_by_pivot[stripe * cell_width + offset] is some(at) {
    start_is_in_cell(table.pending[at].factor.model(), stripe, offset)
  }
}

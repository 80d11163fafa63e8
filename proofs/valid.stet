// How the table's fields stand for the model's rows.

part of striped

spec fn reaches_to(reach: Reach, stripe: Int) -> Bool { stripe >= 64 or has_bit(reach, stripe) }

// Whether `each_stripe` goes straight from having done this many stripes to that one.
spec fn skips(reach: Reach, done: Int, next: Int) -> Bool {
  0 <= done <= next and every stripe in done..next { not reaches_to(reach, stripe) }
}

// Whether the reach has all of the stripes in which these cells have bits, and none past the last.
spec fn covers(reach: Reach, cells: [Cell]) -> Bool {
  opaque

  (every stripe in 0..cells.size { reaches_to(reach, stripe) or cells[stripe] == blank })
    and every stripe in cells.size..64 { not has_bit(reach, stripe) }
}

spec fn cell_in(stripes: [Stripe], stripe: Int, row: Int) -> Cell {
  if 0 <= stripe < stripes.size and 0 <= row < stripes[stripe].size {
    stripes[stripe][row]
  } else {
    blank
  }
}

spec fn row_in(stripes: [Stripe], turns: [Turns], row: Int) -> Pauli {
  opaque

  claim result.cells.size == stripes.size and result.phase == (turns.get(row) else 0)
  claim every stripe in 0..stripes.size { result.cells[stripe] == cell_in(stripes, stripe, row) }

  Pauli {
    cells: range_list(0, stripes.size).map(stripe => cell_in(stripes, stripe, row)),
    phase: turns.get(row) else 0,
  }
}

spec fn rows_in(stripes: [Stripe], turns: [Turns]) -> [Pauli] {
  opaque

  claim result.size == turns.size
  claim every row in 0..turns.size { result[row] == row_in(stripes, turns, row) }

  range_list(0, turns.size).map(row => row_in(stripes, turns, row))
}

// The rows as they're stored, without the pending collapses.
spec fn Striped.stored(self) -> [Pauli] { rows_in(@stripes, @turns) }

// Puts each qubit's X row before its Z row, as the model has them.
spec fn in_order(rows: [Pauli], is_swapped: [Bool]) -> [Pauli] {
  opaque

  claim result.size == rows.size

  range_list(0, rows.size)
    .map(row => rows.get(model.place_of(row, is_swapped)) else model.identity(0))
}

// Whether each row has a cell for each stripe, a reduced phase, and a reach that covers it.
spec fn are_covered(rows: [Pauli], reaches: [Reach], width: Int) -> Bool {
  opaque

  rows.size == reaches.size and every row in 0..rows.size {
    rows[row].has_width(width) and covers(reaches[row], rows[row].cells)
  }
}

spec fn Striped.is_covered(self) -> Bool { are_covered(@stored(), @reaches, @stripes.size) }

spec fn Striped.ordered(self) -> [Pauli] { in_order(@stored(), @is_swapped) }

spec fn Factor.model(self) -> Pauli { Pauli { cells: @cells, phase: @turns % 4 } }

spec fn Striped.waiting(self) -> model.Pending { pending_of(@ordered(), @pending) }

spec fn measured_by(collapse: Collapse, rows: [Pauli]) -> Pauli {
  row = rows.get(2 * (collapse.row / 2) + 1) else model.identity(0)
  Pauli { cells: row.cells, phase: collapse.turns }
}

spec fn pending_of(rows: [Pauli], collapses: [Collapse]) -> model.Pending {
  opaque

  claim result.rows == rows and result.count() == collapses.size and result.has_sizes()

  model.Pending {
    rows,
    qubits: collapses.map(collapse => collapse.row / 2),
    pivots: collapses.map(collapse => collapse.pivot),
    measured: collapses.map(collapse => measured_by(collapse, rows)),
    factors: collapses.map(collapse => collapse.factor.model()),
  }
}

// Multiplies by the first `count` of the listed factors, in turn.
spec fn times_each(row: Pauli, factors: [Pauli], listed: [u32], count: Int) -> Pauli {
  decreases count
  claim if row.has_width(row.cells.size) { result.has_width(row.cells.size) }

  if not 0 < count <= listed.size { return row }
  times_each(row, factors, listed, count - 1)
    .times(factors.get(listed[count - 1]) else model.identity(0))
}

spec fn is_recorded(
  collapse: Collapse,
  at: Int,
  pending: model.Pending,
  is_swapped: [Bool],
) -> Bool {
  collapse.row == model.place_of(2 * (collapse.row / 2) + 1, is_swapped)
    and covers(collapse.factor.reach, collapse.factor.cells)
    and (every earlier in collapse.used { earlier < at })
    and collapse.factor.model() == times_each(
      measured_by(collapse, pending.rows),
      pending.factors,
      collapse.used,
      collapse.used.size,
    )
}

spec fn are_recorded(collapses: [Collapse], pending: model.Pending, is_swapped: [Bool]) -> Bool {
  opaque

  every at in 0..collapses.size { is_recorded(collapses[at], at, pending, is_swapped) }
}

spec fn are_indexed_by_pivot(collapses: [Collapse], by_pivot: [u32?]) -> Bool {
  opaque

  (every at in 0..collapses.size {
    collapses[at].pivot < by_pivot.size
      and by_pivot[collapses[at].pivot] is some(found)
      and found == at
  })
    and every column in 0..by_pivot.size {
      if by_pivot[column] is some(at) { at < collapses.size and collapses[at].pivot == column }
    }
}

spec fn are_indexed_by_qubit(collapses: [Collapse], by_qubit: [u32?]) -> Bool {
  opaque

  every qubit in 0..by_qubit.size {
    if by_qubit[qubit] is some(at) {
      at < collapses.size and collapses[at].row / 2 == qubit
    } else {
      not is_measured_from(0, collapses, qubit)
    }
  }
}

spec fn is_measured_from(first: Int, collapses: [Collapse], qubit: Int) -> Bool {
  first >= 0 and any at in first..collapses.size { collapses[at].row / 2 == qubit }
}

spec fn includes(reach: Reach, part: Reach) -> Bool {
  opaque

  every stripe in 0..64 { has_bit(reach, stripe) or not has_bit(part, stripe) }
}

spec fn includes_all(reach: Reach, collapses: [Collapse], listed: [u32], count: Int) -> Bool {
  count <= listed.size and every at in 0..count {
    listed[at] < collapses.size and includes(reach, collapses[listed[at]].factor.reach)
  }
}

// A factor's reach includes those of the factors that it's made of, and so their pivots.
spec fn are_nested(collapses: [Collapse]) -> Bool {
  opaque

  every collapse in collapses {
    includes_all(collapse.factor.reach, collapses, collapse.used, collapse.used.size)
  }
}

spec fn are_known(known_phases: List<Phases>?, rows: [Pauli]) -> Bool {
  opaque

  known = known_phases else return true
  every stripe in 0..known.size {
    every at in 0..cell_width {
      known[stripe].value(at) == model.stabilizer_phase(rows, cell_width * stripe + at)
    }
  }
}

// What gates need of a table, apart from its having no pending collapses.
spec fn Striped.is_ready(self) -> Bool {
  @is_covered() and model.is_tableau(@ordered()) and are_known(@known_phases, @ordered())
}

spec fn Striped.is_settled(self) -> Bool {
  @pending.is_empty()
    and are_indexed_by_pivot([], @pending_by_pivot)
    and are_indexed_by_qubit([], @pending_by_qubit)
}

proof fn table_has_shape(table: Striped) {
  claim has_shape(table.stripes, table.turns.size) and table.turns.size == 2 * table.qubit_count()
  claim table.stripes.size == model.width_for(table.qubit_count())
    and table.stripes.size == table.waiting().width()
}

proof fn settled_table_is_valid(table: Striped) {
  require table.is_settled(), table.is_ready()

  claim table.is_valid() and table.model() == table.ordered()

  model.nothing_to_settle(table.ordered())
}

proof fn valid_table_is_ready(table: Striped) {
  require table.is_valid()

  claim table.is_ready() and table.waiting().is_sound()
  claim if table.pending.is_empty() { table.is_settled() and table.model() == table.ordered() }

  if table.pending.is_empty() { settled_table_is_valid(table) }
}

pub proof fn model_is_tableau(table: Striped) {
  require table.is_valid()

  claim model.is_tableau(table.model()) and table.model().size == 2 * table.qubit_count()

  model.settling_keeps_tableau(table.waiting())
}

spec fn starting_cell(stripe: Int, row: Int) -> Cell {
  if row / 2 / cell_width != stripe { return blank }
  if row % 2 == 0 {
    Cell { x: cell.single(row / 2), z: no_bits }
  } else {
    Cell { x: no_bits, z: cell.single(row / 2) }
  }
}

proof fn new_table_is_valid(table: Striped) {
  require every stripe in 0..table.stripes.size {
    every row in 0..table.turns.size {
      cell_in(table.stripes, stripe, row) == starting_cell(stripe, row)
    }
  }

  require every row in 0..table.turns.size {
    table.turns[row] == 0 and every bit in 0..64 {
      has_bit(table.reaches[row], bit) == (bit == row / 2 / cell_width)
    }
  }

  require table.pending.is_empty(),
    every qubit in 0..table.qubit_count() {
      not table.is_swapped[qubit]
        and table.pending_by_pivot[qubit] is none
        and table.pending_by_qubit[qubit] is none
    }

  require table.known_phases is some(known) and every phases in known { phases == Phases {} }

  spec start = model.start(table.qubit_count())

  claim table.is_valid() and table.model() == start

  table_has_shape(table)
  ordered_rows(table.stored(), table.is_swapped)
  prove every row in 0..start.size {
    table.stored()[row] == start[row] and covers(table.reaches[row], start[row].cells)
  } by {
    prove table.stored()[row].cells == start[row].cells
  }

  prove every row in 0..start.size { table.ordered()[row] == start[row] }

  model.start_is_tableau(table.qubit_count())
  prove every stripe in 0..table.stripes.size {
    every at in 0..cell_width { model.stabilizer_phase(start, cell_width * stripe + at) == 0 }
  } by {
    model.starting_phases(table.qubit_count(), cell_width * stripe + at)
  }

  settled_table_is_valid(table)
}

// Why elimination finds whether a qubit is certain, and why a new collapse keeps the table valid.

part of striped

spec fn Striped.is_z_row(self, row: Int) -> Bool {
  0 <= row < @turns.size and row == model.place_of(2 * (row / 2) + 1, @is_swapped)
}

spec fn Striped.subject_row(self, subject: Subject) -> Pauli {
  match subject {
    :stored(row) => row_in(@stripes, @turns, row)
    :outside(factor) => factor.model()
  }
}

spec fn Striped.subject_outcome(self, subject: Subject) -> Bit? {
  @waiting().settled(@subject_row(subject)).outcome()
}

spec fn Striped.can_eliminate(self, subject: Subject) -> Bool {
  match subject {
    :stored(row) => @is_z_row(row)
    :outside(factor) =>
      covers(factor.reach, factor.cells) and is_compatible(factor.model(), @waiting())
  }
}

// Whether the row commutes with all that was measured.
spec fn is_compatible(row: Pauli, pending: model.Pending) -> Bool {
  row.fits(pending.rows.size / 2)
    and every at in 0..pending.measured.size { not model.anticommute(row, pending.measured[at]) }
}

spec fn are_below(listed: [u32], count: Int) -> Bool {
  every at in 0..listed.size { listed[at] < count }
}

spec fn lack_xs(cells: [Cell], end: Int) -> Bool {
  end <= cells.size and every at in 0..end { cells[at].x == no_bits }
}

spec fn product_of(pending: model.Pending, listed: [u32], count: Int) -> Pauli {
  times_each(model.identity(pending.width()), pending.factors, listed, count)
}

spec fn Striped.is_open(self, row: Int, pivot: Int, used: [u32]) -> Bool {
  are_below(used, @pending.size)
    and @waiting().is_open(row / 2, pivot, product_of(@waiting(), used, used.size))
}

spec fn Striped.can_add(self, collapse: Collapse) -> Bool {
  @is_z_row(collapse.row)
    and collapse.turns == (@turns[collapse.row] + 2 * @outcome_after(collapse)) % 4
    and @is_open(collapse.row, collapse.pivot, collapse.used)
    and covers(collapse.factor.reach, collapse.factor.cells)
    and includes_all(collapse.factor.reach, @pending, collapse.used, collapse.used.size)
    and collapse.factor.model() == times_each(
      row_in(@stripes, @turns, collapse.row).turned(2 * @outcome_after(collapse)),
      @waiting().factors,
      collapse.used,
      collapse.used.size,
    )
}

proof fn pending_parts(rows: [Pauli], collapses: [Collapse]) {
  spec pending = pending_of(rows, collapses)

  claim every at in 0..collapses.size {
    pending.qubits[at] == collapses[at].row / 2
      and pending.pivots[at] == collapses[at].pivot
      and pending.measured[at] == measured_by(collapses[at], rows)
      and pending.factors[at] == collapses[at].factor.model()
  }
}

proof fn collapse_is_recorded(table: Striped, at: Int) {
  require table.is_valid(), 0 <= at < table.pending.size

  spec (collapse, pending) = (table.pending[at], table.waiting())

  claim is_recorded(collapse, at, pending, table.is_swapped) and table.is_z_row(collapse.row)
  claim pending.qubits[at] == collapse.row / 2 and pending.pivots[at] == collapse.pivot
  claim pending.factors[at] == collapse.factor.model()
    and pending.measured[at] == measured_by(collapse, pending.rows)
  claim collapse.factor.cells.size == table.stripes.size
    and pending.factors[at].starts_at(collapse.pivot)
  claim collapse.pivot < table.qubit_count()
    and table.pending_by_pivot[collapse.pivot] is some(found)
    and found == at
}

proof fn pivots_are_indexed(table: Striped, column: Int) {
  require table.is_valid(), 0 <= column < table.qubit_count()

  claim if table.pending_by_pivot[column] is some(at) {
    at < table.pending.size and table.pending[at].pivot == column
  } else {
    not table.waiting().pivots.has(column)
  }
}

proof fn z_row_is_stored(table: Striped, row: Int) {
  require table.is_valid(), table.is_z_row(row)

  spec (stored, pending) = (table.stored()[row], table.waiting())

  claim stored == pending.rows[2 * (row / 2) + 1]
    and stored.fits(table.qubit_count())
    and pending.width() == table.stripes.size
  claim table.outcome(row / 2) == pending.settled(stored).outcome()
  claim pending.is_sound() and model.have_width(pending.factors, table.stripes.size)

  valid_table_is_ready(table)
}

proof fn subject_is_compatible(table: Striped, subject: Subject) {
  require table.is_valid(), table.can_eliminate(subject)

  spec pending = table.waiting()

  claim is_compatible(table.subject_row(subject), pending) and pending.width() == table.stripes.size
  claim pending.is_sound() and model.have_width(pending.factors, table.stripes.size)

  if subject is :stored(row) { z_row_is_stored(table, row) }
}

proof fn z_row_is_read(table: Striped, qubit: Size) {
  require table.is_valid(), qubit < table.qubit_count()

  spec row = model.place_of(2 * qubit + 1, table.is_swapped)

  claim table.is_covered() and table.is_z_row(row) and row / 2 == qubit
  claim if table.stored()[row].has_no_xs() { table.outcome(qubit) == sign_of(table.turns[row]) }
  claim if table.pending_by_qubit[qubit] is some(at) {
    at < table.pending.size
      and table.pending[at].row == row
      and table.outcome(qubit) == table.outcome_after(table.pending[at])
  }

  (stored, pending) = (table.stored()[row], table.waiting())
  z_row_is_stored(table, row)
  if table.pending_by_qubit[qubit] is some(at) { measured_qubit_is_certain(table, at) }
  if stored.has_no_xs() {
    model.identity_is_spanned(pending, pending.count())
    model.identity_is_neutral(stored, pending.width())
    model.settled_is_certain(pending, stored, model.identity(pending.width()))
  }
}

proof fn measured_qubit_is_certain(table: Striped, at: Int) {
  require table.is_valid(), 0 <= at < table.pending.size

  claim table.outcome(table.pending[at].row / 2) == table.outcome_after(table.pending[at])

  model.measured_row_is_certain(table.waiting(), at)
}

proof fn listed_factors_regroup(pending: model.Pending, row: Pauli, listed: [u32], count: Int) {
  require pending.is_sound(),
    row.has_width(pending.width()),
    are_below(listed, pending.count()),
    0 <= count <= listed.size
  decreases count

  claim times_each(row, pending.factors, listed, count)
    == row.times(product_of(pending, listed, count))
  claim pending.spans(product_of(pending, listed, count), pending.count())

  if count == 0 {
    model.identity_is_neutral(row, pending.width())
    model.identity_is_spanned(pending, pending.count())
  } else {
    (before, last) = (product_of(pending, listed, count - 1), pending.factors[listed[count - 1]])
    listed_factors_regroup(pending, row, listed, count - 1)
    model.factor_is_spanned(pending, listed[count - 1], pending.count())
    model.span_is_closed(pending, before, last, pending.count())
    model.products_regroup(row, before, last)
  }
}

// Whether the products in `times_each` flip the sign, going by the stripes before `end`.
spec fn each_flips(row: Pauli, factors: [Pauli], listed: [u32], count: Int, end: Int) -> Bool {
  decreases count
  claim if end == 0 { not result }

  if not 0 < count <= listed.size or listed[count - 1] >= factors.size { return false }
  each_flips(row, factors, listed, count - 1, end) != model.flips_up_to(
    times_each(row, factors, listed, count - 1).cells,
    factors[listed[count - 1]].cells,
    end,
  )
}

proof fn later_factors_are_ignored(
  row: Pauli,
  more: [Pauli],
  factors: [Pauli],
  longer: [u32],
  listed: [u32],
  count: Int,
  end: Int,
) {
  require count <= listed.size <= longer.size,
    factors.size <= more.size,
    are_below(listed, factors.size)
  require every at in 0..listed.size { longer[at] == listed[at] }
  require every at in 0..factors.size { more[at] == factors[at] }
  decreases count

  claim times_each(row, more, longer, count) == times_each(row, factors, listed, count)
  claim each_flips(row, more, longer, count, end) == each_flips(row, factors, listed, count, end)

  if count > 0 {
    later_factors_are_ignored(row, more, factors, longer, listed, count - 1, end)
  }
}

proof fn next_factor(row: Pauli, factors: [Pauli], listed: [u32], count: Int, stripe: Int) {
  require 0 <= count < listed.size, listed[count] < factors.size, 0 <= stripe < row.cells.size
  require row.has_width(row.cells.size), factors[listed[count]].cells.size == row.cells.size

  spec (left, right) =
    (times_each(row, factors, listed, count).cell(stripe), factors[listed[count]].cell(stripe))

  claim times_each(row, factors, listed, count + 1).cell(stripe) == left.plus(right)
  claim (each_flips(row, factors, listed, count + 1, stripe + 1)
      != each_flips(row, factors, listed, count + 1, stripe))
    == ((each_flips(row, factors, listed, count, stripe + 1)
        != each_flips(row, factors, listed, count, stripe))
      != left.flips(right))
}

// The product so far has no Xs before that stripe, and `turns` is its phase but for the flips.
spec fn is_eliminated(
  row: Pauli,
  factors: [Pauli],
  used: [u32],
  turns: Turns,
  reach: Reach,
  stripe: Int,
) -> Bool {
  row.has_width(row.cells.size)
    and are_below(used, factors.size)
    and has_eliminated(row, factors, used, turns, reach, stripe)
}

spec fn has_eliminated(
  row: Pauli,
  factors: [Pauli],
  used: [u32],
  turns: Turns,
  reach: Reach,
  stripe: Int,
) -> Bool {
  opaque

  product = times_each(row, factors, used, used.size)
  lack_xs(product.cells, stripe)
    and covers(reach, product.cells)
    and product.phase
      == (turns + 2 * Int(each_flips(row, factors, used, used.size, row.cells.size))) % 4
    and every at in 0..row.cells.size {
      reaches_to(reach, at)
        or each_flips(row, factors, used, used.size, at + 1)
          == each_flips(row, factors, used, used.size, at)
    }
}

proof fn unreached_stripe_is_done(
  row: Pauli,
  factors: [Pauli],
  used: [u32],
  turns: Turns,
  reach: Reach,
  stripe: Int,
) {
  require is_eliminated(row, factors, used, turns, reach, stripe),
    0 <= stripe < row.cells.size,
    not reaches_to(reach, stripe)

  claim is_eliminated(row, factors, used, turns, reach, stripe + 1)
  claim each_flips(row, factors, used, used.size, stripe + 1)
    == each_flips(row, factors, used, used.size, stripe)
}

spec fn is_first_set(bits: Bits, offset: Int) -> Bool {
  0 <= offset < cell_width
    and cell.has(bits, offset)
    and every at in 0..offset { not cell.has(bits, at) }
}

proof fn start_is_in_cell(row: Pauli, stripe: Int, offset: Int) {
  require 0 <= stripe < row.cells.size, 0 <= offset < cell_width

  claim row.starts_at(cell_width * stripe + offset)
    == (lack_xs(row.cells, stripe) and is_first_set(row.cells[stripe].x, offset))

  if row.starts_at(cell_width * stripe + offset) {
    prove every at in 0..offset { not cell.has(row.cells[stripe].x, at) } by {
      model.column_is_in_cell(row, stripe, at)
    }

    prove every earlier in 0..stripe { row.cells[earlier].x == no_bits } by {
      prove every at in 0..cell_width {
        cell.has(row.cells[earlier].x, at) == cell.has(no_bits, at)
      } by {
        model.column_is_in_cell(row, earlier, at)
      }

      cell.bits_are_equal(row.cells[earlier].x, no_bits)
    }
  }
}

proof fn first_x_is_found(
  table: Striped,
  subject: Subject,
  used: [u32],
  turns: Turns,
  reach: Reach,
  stripe: Int,
  offset: Int,
) {
  require table.is_valid(), table.can_eliminate(subject), 0 <= stripe < table.stripes.size

  spec (start, pending) = (table.subject_row(subject), table.waiting())
  spec column = cell_width * stripe + offset

  require is_eliminated(start, pending.factors, used, turns, reach, stripe)
  require is_first_set(times_each(start, pending.factors, used, used.size).cell(stripe).x, offset)

  claim column < table.qubit_count()
  claim if table.pending_by_pivot[column] is some(at) {
    at < table.pending.size and table.pending[at].pivot == column
  } else {
    table.subject_outcome(subject) is none
      and if subject is :stored(row) { table.is_open(row, column, used) }
  }

  product = product_of(pending, used, used.size)
  subject_is_compatible(table, subject)
  listed_factors_regroup(pending, start, used, used.size)
  start_is_in_cell(start.times(product), stripe, offset)
  model.span_facts(pending, product, pending.count(), pending.count())
  if table.pending_by_pivot[column] is none {
    model.settled_is_open(pending, start, product, column)
  }
}

proof fn factor_clears_column(
  table: Striped,
  row: Pauli,
  used: [u32],
  turns: Turns,
  reach: Reach,
  stripe: Int,
  offset: Int,
  at: u32,
) {
  require table.is_valid(),
    row.has_width(table.stripes.size),
    0 <= stripe < table.stripes.size,
    at < table.pending.size

  spec (factors, factor, longer) = (table.waiting().factors, table.pending[at].factor, used + [at])
  spec bits = times_each(row, factors, used, used.size).cell(stripe)

  require is_eliminated(row, factors, used, turns, reach, stripe), is_first_set(bits.x, offset)
  require table.pending[at].pivot == cell_width * stripe + offset

  claim factor.cells.size == table.stripes.size
  claim is_eliminated(row, factors, longer, turns +% factor.turns, reach | factor.reach, stripe)
  claim times_each(row, factors, longer, longer.size).cell(stripe)
    == bits.plus(factor.cells[stripe])
  claim each_flips(row, factors, longer, longer.size, stripe + 1)
    == (each_flips(row, factors, used, used.size, stripe + 1) != bits.flips(factor.cells[stripe]))
  claim every bit in 0..offset + 1 { not cell.has(bits.plus(factor.cells[stripe]).x, bit) }

  (before, right, width) =
    (times_each(row, factors, used, used.size), factor.model(), table.stripes.size)
  after = times_each(row, factors, longer, longer.size)
  collapse_is_recorded(table, at)
  start_is_in_cell(right, stripe, offset)
  later_factors_are_ignored(row, factors, factors, longer, used, used.size, stripe + 1)
  later_factors_are_ignored(row, factors, factors, longer, used, used.size, width)
  next_factor(row, factors, longer, used.size, stripe)
  prove after == before.times(right)
  model.product_parts(before, right)
  model.quiet_cells_flip_nothing(before.cells, right.cells, 0, stripe)
  union_covers_product(before, right, reach, factor.reach)
  cell.blank_adds_nothing(blank)
  prove lack_xs(after.cells, stripe)

  prove every other in 0..width {
    reaches_to(reach | factor.reach, other)
      or each_flips(row, factors, longer, longer.size, other + 1)
        == each_flips(row, factors, longer, longer.size, other)
  } by {
    later_factors_are_ignored(row, factors, factors, longer, used, used.size, other)
    later_factors_are_ignored(row, factors, factors, longer, used, used.size, other + 1)
    next_factor(row, factors, longer, used.size, other)
  }
}

proof fn elimination_ends(
  table: Striped,
  subject: Subject,
  used: [u32],
  turns: Turns,
  reach: Reach,
) {
  require table.is_valid(), table.can_eliminate(subject)

  spec (start, pending, width) = (table.subject_row(subject), table.waiting(), table.stripes.size)

  require is_eliminated(start, pending.factors, used, turns, reach, width)

  claim table.subject_outcome(subject)
    == sign_of(turns +% u8(2 * Int(each_flips(start, pending.factors, used, used.size, width))))

  subject_is_compatible(table, subject)
  listed_factors_regroup(pending, start, used, used.size)
  model.settled_is_certain(pending, start, product_of(pending, used, used.size))
}

// No two pending collapses have the same pivot.
proof fn pending_are_few(table: Striped) {
  require table.is_valid()

  claim table.pending.size <= table.qubit_count()

  pigeonhole_in_range(table.pending, collapse => collapse.pivot, 0, table.qubit_count())
}

proof fn collapse_is_added(table: Striped, before: Striped, collapse: Collapse) {
  require before.is_valid(),
    before.can_add(collapse),
    table.known_phases is none,
    table.pending == before.pending + [collapse]
  require table.stripes == before.stripes,
    table.turns == before.turns,
    table.reaches == before.reaches,
    table.is_swapped == before.is_swapped
  require every qubit in 0..table.qubit_count() {
    if qubit == collapse.row / 2 {
      table.pending_by_qubit[qubit] is some(at) and at == before.pending.size
    } else {
      table.pending_by_qubit[qubit] == before.pending_by_qubit[qubit]
    }
  }

  require every column in 0..table.qubit_count() {
    if column == collapse.pivot {
      table.pending_by_pivot[column] is some(at) and at == before.pending.size
    } else {
      table.pending_by_pivot[column] == before.pending_by_pivot[column]
    }
  }

  claim table.is_valid() and table.outcome(collapse.row / 2) == before.outcome_after(collapse)
  claim model.keeps_certainties(table.model(), before.model(), collapse.row / 2)

  (pending, qubit, used) = (before.waiting(), collapse.row / 2, collapse.used)
  product = product_of(pending, used, used.size)
  outcome = before.outcome_after(collapse)
  after = pending.and_collapse(qubit, outcome, collapse.pivot, product)
  z_row_is_stored(before, collapse.row)
  prove measured_by(collapse, pending.rows) == before.stored()[collapse.row].turned(2 * outcome)
  listed_factors_regroup(pending, measured_by(collapse, pending.rows), used, used.size)
  model.collapse_follows_model(pending, qubit, outcome, collapse.pivot, product)
  model.open_pivot_is_inside(pending, qubit, collapse.pivot, product)
  prove table.waiting() == after by {
    pending_parts(before.ordered(), table.pending)
    prove table.waiting().pivots == after.pivots
  }

  prove every at in 0..table.pending.size {
    is_recorded(table.pending[at], at, after, table.is_swapped)
  } by {
    each = table.pending[at]
    if at < before.pending.size { collapse_is_recorded(before, at) }
    later_factors_are_ignored(
      measured_by(each, pending.rows),
      after.factors,
      pending.factors,
      each.used,
      each.used,
      each.used.size,
      0,
    )
  }

  prove are_indexed_by_pivot(before.pending, before.pending_by_pivot)
  collapse_is_indexed_by_qubit(
    table.pending_by_qubit, before.pending_by_qubit, before.pending, collapse,
  )
}

proof fn collapse_is_indexed_by_qubit(
  after: [u32?],
  before: [u32?],
  earlier: [Collapse],
  collapse: Collapse,
) {
  require are_indexed_by_qubit(earlier, before), after.size == before.size
  require every qubit in 0..after.size {
    if qubit == collapse.row / 2 {
      after[qubit] is some(at) and at == earlier.size
    } else {
      after[qubit] == before[qubit]
    }
  }

  claim are_indexed_by_qubit(earlier + [collapse], after)
}

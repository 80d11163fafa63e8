// Why settling leaves each row as the model's pending collapses say.

part of striped

spec fn Striped.settled_row(self, row: Int) -> Pauli {
  @waiting().settled(products.row_or_identity(@stored(), row, @stripes.size))
}

spec fn Striped.settled_cell(self, row: Int, stripe: Int) -> Cell { @settled_row(row).cell(stripe) }

spec fn are_settled(rows: [Pauli], table: Striped) -> Bool {
  opaque

  rows.size == table.turns.size
    and every row in 0..rows.size { rows[row] == table.settled_row(row) }
}

proof fn settled_rows_are_valid(table: Striped, before: Striped) {
  require before.is_valid(),
    are_settled(table.stored(), before),
    table.is_covered(),
    table.pending.is_empty()
  require table.is_swapped == before.is_swapped, table.known_phases == before.known_phases
  require every column in 0..table.pending_by_pivot.size { table.pending_by_pivot[column] is none }
  require every qubit in 0..table.pending_by_qubit.size { table.pending_by_qubit[qubit] is none }

  claim table.is_valid() and table.model() == before.model()

  ordered_rows(table.stored(), table.is_swapped)
  prove every row in 0..table.turns.size { table.ordered()[row] == before.model()[row] }

  model_is_tableau(before)
  settled_table_is_valid(table)
}

// A lone collapse.

spec fn is_taker(rows: [Pauli], pivot: Int, exception: Int, row: Int) -> Bool {
  0 <= row < rows.size and rows[row].has_x(pivot) != (row == exception)
}

spec fn are_rotated(
  after: [Pauli],
  before: [Pauli],
  product: Pauli,
  pivot: Int,
  exception: Int,
  end: Int,
) -> Bool {
  opaque

  after.size == before.size and every row in 0..after.size {
    after[row]
      == if row < end and is_taker(before, pivot, exception, row) {
        before[row].times(product)
      } else {
        before[row]
      }
  }
}

proof fn pivot_z_is_added(factor: Factor, plain: Factor, pivot: Int) {
  require plain.model().has_x(pivot),
    covers(plain.reach, plain.cells),
    factor.reach == plain.reach,
    factor.turns == plain.turns,
    factor.cells.size == plain.cells.size
  require every stripe in 0..plain.cells.size {
    factor.cells[stripe].x == plain.cells[stripe].x and every at in 0..cell_width {
      cell.has(factor.cells[stripe].z, at)
        == (cell.has(plain.cells[stripe].z, at)
          != (stripe == pivot / cell_width and at == pivot % cell_width))
    }
  }

  spec (width, z) = (plain.cells.size, model.z_on(pivot, plain.cells.size))

  claim factor.model() == plain.model().times(z) and covers(factor.reach, factor.cells)

  model.single_flips(pivot, width, plain.model())
  cell.no_bits_are_set()
  prove every stripe in 0..width {
    factor.cells[stripe] == plain.cells[stripe].plus(z.cells[stripe])
  } by {
    cell.bits_are_equal(factor.cells[stripe].z, cell.xor(plain.cells[stripe].z, z.cells[stripe].z))
  }

  model.is_the_product(factor.model(), plain.model(), z, 0)
}

spec fn are_takers_from(
  takers: u64,
  rows: [Pauli],
  pivot: Int,
  exception: Int,
  first: Int,
) -> Bool {
  every at in 0..64 {
    has_bit(takers, at) == is_taker(rows, pivot, exception, first + at)
  }
}

proof fn takers_are_rotated(
  table: Striped,
  start: [Pauli],
  product: Pauli,
  pivot: Int,
  exception: Int,
  group: Int,
  takers: u64,
) {
  require are_rotated(table.stored(), start, product, pivot, exception, 64 * group),
    group >= 0,
    0 <= pivot < table.qubit_count(),
    0 <= exception < table.turns.size
  require every at in 0..64 {
    has_bit(takers, at)
      == ((64 * group + at < table.turns.size
          and cell.has(
            cell_in(table.stripes, pivot / cell_width, 64 * group + at).x,
            pivot % cell_width,
          ))
        != (64 * group + at == exception))
  }

  claim are_takers_from(takers, start, pivot, exception, 64 * group)
    and start.size == table.turns.size
}

proof fn idle_rows_are_rotated(
  rows: [Pauli],
  start: [Pauli],
  product: Pauli,
  pivot: Int,
  exception: Int,
  takers: u64,
  first: Int,
  done: Int,
  next: Int,
) {
  require are_rotated(rows, start, product, pivot, exception, first + done),
    are_takers_from(takers, start, pivot, exception, first),
    skips_bits(takers, done, next),
    next <= 64

  claim are_rotated(rows, start, product, pivot, exception, first + next)
}

proof fn factor_is_covered(rows: [Pauli], reaches: [Reach], width: Int, row: Int, factor: Factor) {
  require are_covered(rows, reaches, width),
    0 <= row < rows.size,
    reaches.size == rows.size,
    factor.cells.size == width,
    covers(factor.reach, factor.cells)

  claim are_covered(
    rows.with_item_at(row, rows[row].times(factor.model())),
    reaches.with_item_at(row, reaches[row] | factor.reach),
    width,
  )

  union_covers_product(rows[row], factor.model(), reaches[row], factor.reach)
}

proof fn one_is_settled(table: Striped, before: Striped) {
  require before.is_valid(), before.pending.size == 1

  spec collapse = before.pending[0]
  spec product = collapse.factor.model().times(model.z_on(collapse.pivot, before.stripes.size))

  require are_rotated(
    table.stored(),
    before.stored(),
    product,
    collapse.pivot,
    model.partner_of(collapse.row),
    before.turns.size,
  )

  claim are_settled(table.stored(), before)
  claim every column in 0..before.qubit_count() {
    column == collapse.pivot or before.pending_by_pivot[column] is none
  } by {
    pivots_are_indexed(before, column)
  }

  prove every row in 0..before.turns.size { table.stored()[row] == before.settled_row(row) } by {
    only_partner_anticommutes(before, 0, row)
    model.lone_collapse(before.waiting(), before.stored()[row])
  }
}

// The batches.

spec fn occurs_oddly(order: [Size], count: Int, at: Int) -> Bool {
  decreases count
  claim if 0 <= count <= order.size {
    result == (order[..count].count(each => each == at) % 2 == 1)
  }

  0 < count <= order.size and occurs_oddly(order, count - 1, at) != (order[count - 1] == at)
}

// Whether it lists each of that many collapses once.
spec fn is_order(order: [Size], count: Int) -> Bool {
  order.size == count
    and (every at in order { at < count })
    and every at in 0..count { occurs_oddly(order, count, at) }
}

spec fn Striped.factors_at(self, listed: [Size]) -> [Pauli] {
  opaque

  claim result.size == listed.size

  listed.map(at => if at < @pending.size { @pending[at].factor.model() } else { model.identity(0) })
}

proof fn factors_are_listed(table: Striped, listed: [Size]) {
  require table.is_valid(), every at in listed { at < table.pending.size }

  spec factors = table.factors_at(listed)

  claim every at in 0..listed.size {
    factors[at] == table.pending[listed[at]].factor.model()
      and factors[at] == table.waiting().factors[listed[at]]
      and factors[at].has_width(table.stripes.size)
  }
}

proof fn unreached_factors_are_blank(table: Striped, listed: [Size], stripe: Int) {
  require table.is_valid(),
    every at in listed { at < table.pending.size },
    0 <= stripe < table.stripes.size

  claim every at in 0..listed.size {
    reaches_to(table.pending[listed[at]].factor.reach, stripe)
      or table.pending[listed[at]].factor.model().cell(stripe) == blank
  }
}

spec fn is_choice_among(choices: Choices, collapses: [Size], takers: [Bits]) -> Bool {
  choices.takers.size == collapses.size and every at in 0..collapses.size {
    collapses[at] < takers.size and choices.takers[at] == takers[collapses[at]]
  }
}

spec fn Striped.is_batch(self, batch: Batch, takers: [Takers]) -> Bool {
  batch.collapses.size <= max_factors
    and (every at in batch.collapses { at < @pending.size })
    and batch.signs.factors == @factors_at(batch.collapses)
    and batch.signs.width == @stripes.size
    and batch.bands.size == takers.size
    and every band in 0..takers.size {
      is_choice_among(batch.bands[band], batch.collapses, takers[band].of_factor)
        and batch.signs.suit(batch.bands[band])
    }
}

spec fn Pass.job(self) -> Job {
  opaque

  claim result.starts == @table.stored()
    and result.width == @table.stripes.size
    and result.factors.size == @batches.size
    and result.bands.size == @batches.size
  claim every at in 0..@batches.size {
    result.factors[at] == @batches[at].signs.factors and result.bands[at] == @batches[at].bands
  }

  Job {
    starts: @table.stored(),
    factors: @batches.map(batch => batch.signs.factors),
    bands: @batches.map(batch => batch.bands),
    width: @table.stripes.size,
  }
}

spec fn Pass.clears(self, band: Int, row: Int) -> Bool {
  start = @table.band_row(band, row)
  @job().after(band, row, @batches.size) == start.times(@table.waiting().clearing(start))
}

spec fn Pass.has_parts(self) -> Bool {
  @table.is_valid()
    and @table.are_words(@words)
    and @takers.size == (@table.turns.size + band_size - 1) / band_size
    and (every band in 0..@takers.size { @table.are_takers(@takers[band], band) })
    and every at in 0..@batches.size { @table.is_batch(@batches[at], @takers) }
}

spec fn Pass.is_sound(self) -> Bool {
  opaque

  @has_parts() and @job().is_sound() and every band in 0..@takers.size {
    every row in 0..band_size { @clears(band, row) }
  }
}

spec fn in_turn(picks: [Bool], order: [Size]) -> [Bool] {
  order.map(at => model.is_picked(picks, at))
}

spec fn picked_so_far(picks: [Bool], order: [Size], count: Int) -> [Bool] {
  range_list(0, picks.size).map(at => picks[at] and occurs_oddly(order, count, at))
}

proof fn order_is_free(
  factors: [Pauli],
  sorted: [Pauli],
  picks: [Bool],
  order: [Size],
  count: Int,
  width: Int,
) {
  require model.are_commuting(factors, width),
    picks.size == factors.size,
    sorted.size == order.size,
    0 <= count <= order.size
  require every at in 0..order.size {
    order[at] < factors.size and sorted[at] == factors[order[at]]
  }

  decreases count

  claim model.chosen(sorted, in_turn(picks, order), 0, count, width)
    == model.chosen(factors, picked_so_far(picks, order, count), 0, factors.size, width)

  if count == 0 {
    model.none_picked(factors, picked_so_far(picks, order, 0), 0, 0, factors.size, width)
  } else {
    (was, now) = (picked_so_far(picks, order, count - 1), picked_so_far(picks, order, count))
    order_is_free(factors, sorted, picks, order, count - 1, width)
    prove every at in 0..picks.size {
      (was[at] != now[at]) == (picks[at] and at == order[count - 1])
    }

    if picks[order[count - 1]] {
      model.pick_toggles(factors, was, now, order[count - 1], factors.size, width)
    }
  }
}

proof fn job_is_sound(pass: Pass) {
  require pass.has_parts()

  claim pass.job().is_sound()
}

spec fn Pass.follows(self, order: [Size]) -> Bool {
  @batches.size == (order.size + max_factors - 1) / max_factors and every at in 0..@batches.size {
    @batches[at].collapses
      == order[at * max_factors..min(at * max_factors + max_factors, order.size)]
  }
}

proof fn batch_is_piece(pass: Pass, order: [Size], at: Int, band: Int, row: Int) {
  require pass.has_parts(),
    is_order(order, pass.table.pending.size),
    pass.follows(order),
    0 <= at < pass.batches.size,
    0 <= band < pass.takers.size

  spec picks = in_turn(products.picks_of(pass.takers[band].of_factor, row), order)

  claim pass.job().is_piece(at, band, row, pass.table.factors_at(order), picks)

  (table, batch) = (pass.table, pass.batches[at])
  prove table.is_batch(batch, pass.takers)
}

proof fn pass_clears_row(pass: Pass, order: [Size], band: Int, row: Int) {
  require pass.has_parts(),
    is_order(order, pass.table.pending.size),
    pass.follows(order),
    0 <= band < pass.takers.size,
    0 <= row < band_size

  claim pass.clears(band, row)

  (table, pending) = (pass.table, pass.table.waiting())
  (picks, sorted) = (products.picks_of(pass.takers[band].of_factor, row), table.factors_at(order))
  job_is_sound(pass)
  factors_are_listed(table, order)
  model.factors_commute(pending)
  prove table.are_takers(pass.takers[band], band)
  prove every at in 0..pass.batches.size {
    pass.job().is_piece(at, band, row, sorted, in_turn(picks, order))
  } by {
    batch_is_piece(pass, order, at, band, row)
  }

  products.pieces_add_up(pass.job(), band, row, sorted, in_turn(picks, order), pass.batches.size)
  order_is_free(pending.factors, sorted, picks, order, order.size, pending.width())
  prove picked_so_far(picks, order, order.size) == picks
}

proof fn pass_is_sound(pass: Pass, order: [Size]) {
  require pass.has_parts(), is_order(order, pass.table.pending.size), pass.follows(order)

  claim pass.is_sound()

  job_is_sound(pass)
  prove every band in 0..pass.takers.size {
    every row in 0..band_size { pass.clears(band, row) }
  } by {
    pass_clears_row(pass, order, band, row)
  }
}

spec fn Pass.has_tile(self, row_count: Int, band_count: Int, first: Int, stripe: Int) -> Bool {
  stripe < @table.stripes.size
    and first + band_count <= @takers.size
    and row_count == min(@table.rows_from(first), band_count * band_size)
}

spec fn Pass.has_flips(self, flips: Bits, band: Int, stripe: Int) -> Bool {
  @job().has_flips(flips, band, stripe, @batches.size)
}

spec fn Pass.has_stripe(self, cells: [Cell], flips: [Bits], stripe: Int) -> Bool {
  cells.size == @table.turns.size
    and flips.size == @takers.size
    and (every row in 0..cells.size { cells[row] == @table.settled_cell(row, stripe) })
    and every band in 0..flips.size { @has_flips(flips[band], band, stripe) }
}

// The pivots' Zs.

// The rows that take the collapse whose pivot is that column.
spec fn Striped.owner_takers(self, takers: [Bits], column: Int) -> Bits {
  if 0 <= @owner(column) < takers.size { takers[@owner(column)] } else { no_bits }
}

spec fn Striped.takes_z(self, takers: [Bits], row: Int, column: Int) -> Bool {
  cell.has(@owner_takers(takers, column), row)
}

spec fn are_row_zs(zs: u64, table: Striped, takers: [Bits], row: Int, column: Int) -> Bool {
  opaque

  every bit in 0..64 { has_bit(zs, bit) == table.takes_z(takers, row, column + bit) }
}

spec fn with_zs(bits: Cell, lane: Int, zs: u64) -> Cell {
  var changed = bits
  if 0 <= lane < lanes { changed.z[lane] ^= zs }
  changed
}

spec fn has_word_zs(
  bits: Cell,
  before: Cell,
  table: Striped,
  takers: [Bits],
  row: Int,
  lane: Int,
  column: Int,
) -> Bool {
  0 <= lane < lanes
    and bits.x == before.x
    and (every other in 0..lanes { other == lane or bits.z[other] == before.z[other] })
    and are_row_zs(bits.z[lane] ^ before.z[lane], table, takers, row, column)
}

spec fn have_word_zs(
  rows: [Cell],
  before: [Cell],
  table: Striped,
  takers: [Bits],
  lane: Int,
  column: Int,
  end: Int,
) -> Bool {
  opaque

  rows.size == before.size and every row in 0..rows.size {
    if row < end {
      has_word_zs(rows[row], before[row], table, takers, row, lane, column)
    } else {
      rows[row] == before[row]
    }
  }
}

spec fn has_zs(
  bits: Cell,
  before: Cell,
  table: Striped,
  takers: [Bits],
  row: Int,
  stripe: Int,
  end: Int,
) -> Bool {
  bits.x == before.x and every lane in 0..lanes {
    if lane < end {
      are_row_zs(bits.z[lane] ^ before.z[lane], table, takers, row, stripe * cell_width + 64 * lane)
    } else {
      bits.z[lane] == before.z[lane]
    }
  }
}

spec fn have_zs(
  rows: [Cell],
  before: [Cell],
  table: Striped,
  takers: [Bits],
  stripe: Int,
  end: Int,
) -> Bool {
  rows.size == before.size and every row in 0..rows.size {
    has_zs(rows[row], before[row], table, takers, row, stripe, end)
  }
}

spec fn covers_takers(rows: Bits, table: Striped, takers: [Bits], column: Int, end: Int) -> Bool {
  every each in column..column + end {
    every row in 0..band_size { cell.has(rows, row) or not table.takes_z(takers, row, each) }
  }
}

proof fn group_has_zs(
  rows: [Cell],
  before: [Cell],
  start: [Cell],
  table: Striped,
  takers: [Bits],
  changed: Bits,
  square: Square,
  lane: Int,
  column: Int,
  group: Int,
) {
  require 0 <= lane < lanes,
    0 <= group < lanes,
    have_word_zs(before, start, table, takers, lane, column, 64 * group),
    covers_takers(changed, table, takers, column, 64),
    rows.size == before.size
  require changed[group] == 0 or every row in 0..64 {
    are_row_zs(square[row], table, takers, 64 * group + row, column)
  }

  require every at in 0..rows.size {
    rows[at]
      == if 64 * group <= at < 64 * group + 64 and has_bit(changed[group], at - 64 * group) {
        with_zs(before[at], lane, square[at - 64 * group])
      } else {
        before[at]
      }
  }

  claim have_word_zs(rows, start, table, takers, lane, column, 64 * group + 64)

  prove every row in 64 * group..min(rows.size, 64 * group + 64) {
    has_word_zs(rows[row], start[row], table, takers, row, lane, column)
  }
}

proof fn chosen_zs_have(table: Striped, picks: [Bool], count: Int, column: Int) {
  require table.is_valid(), count <= table.pending.size
  decreases count

  spec pending = table.waiting()

  claim model.chosen(pending.pivot_zs(), picks, 0, count, pending.width()).has_z(column)
    == (table.owner(column) < count and model.is_picked(picks, table.owner(column)))

  if count > 0 {
    chosen_zs_have(table, picks, count - 1, column)
    collapse_is_recorded(table, count - 1)
    if table.owner(column) >= 0 { pivots_are_indexed(table, column) }
    model.single_bits(pending.pivots[count - 1], pending.width(), column)
    model.product_has_z(
      model.chosen(pending.pivot_zs(), picks, 0, count - 1, pending.width()),
      pending.pivot_zs()[count - 1],
      column,
    )
  }
}

proof fn settled_row_parts(table: Striped, band: Int, row: Int) {
  require table.is_valid()

  spec (start, pending, settled) =
    (table.band_row(band, row), table.waiting(), table.settled_row(band * band_size + row))
  spec (cleared, zs) =
    (start.times(pending.clearing(start)), pending.zs_for(pending.clearing(start)))

  claim settled.phase == cleared.phase
    and settled.has_width(table.stripes.size)
    and zs.has_width(table.stripes.size)
  claim every stripe in 0..table.stripes.size {
    settled.cell(stripe) == cleared.cell(stripe).plus(zs.cell(stripe))
      and zs.cell(stripe).x == no_bits
  }

  model.chosen_zs_are_plain(pending, pending.parts(pending.clearing(start)), pending.count())
  model.zs_change_no_sign(cleared, zs, pending.width())
  model.product_parts(cleared, zs)
}

proof fn row_zs_have(table: Striped, takers: Takers, band: Int, row: Int, stripe: Int, at: Int) {
  require table.is_valid(),
    table.are_takers(takers, band),
    0 <= row < band_size,
    stripe >= 0,
    0 <= at < cell_width

  spec pending = table.waiting()
  spec product = pending.clearing(table.band_row(band, row))

  claim cell.has(pending.zs_for(product).cell(stripe).z, at)
    == table.takes_z(takers.of_z, row, cell_width * stripe + at)

  chosen_zs_have(table, pending.parts(product), table.pending.size, cell_width * stripe + at)
}

proof fn row_has_zs(pass: Pass, bits: Cell, before: Cell, band: Int, row: Int, stripe: Int) {
  require pass.is_sound(),
    0 <= band < pass.takers.size,
    0 <= row < band_size,
    0 <= stripe < pass.table.stripes.size
  require before == pass.job().after(band, row, pass.batches.size).cell(stripe),
    has_zs(bits, before, pass.table, pass.takers[band].of_z, row, stripe, lanes)

  claim bits == pass.table.settled_cell(band * band_size + row, stripe)

  (table, pending) = (pass.table, pass.table.waiting())
  zs = pending.zs_for(pending.clearing(table.band_row(band, row))).cell(stripe)
  prove pass.clears(band, row)
  settled_row_parts(table, band, row)
  prove every at in 0..cell_width {
    cell.has(bits.z, at) == cell.has(cell.xor(before.z, zs.z), at)
  } by {
    lane = at / 64
    row_zs_have(table, pass.takers[band], band, row, stripe, at)
    prove are_row_zs(
      bits.z[lane] ^ before.z[lane],
      table,
      pass.takers[band].of_z,
      row,
      stripe * cell_width + 64 * lane,
    )
  }

  cell.bits_are_equal(bits.z, cell.xor(before.z, zs.z))
  cell.blank_adds_nothing(before)
}

proof fn band_has_zs(
  pass: Pass,
  cells: [Cell],
  before: [Cell],
  cleared: [Cell],
  at: Int,
  first: Int,
  stripe: Int,
) {
  spec (start, end) = (at * band_size, min(at * band_size + band_size, cells.size))

  require pass.is_sound(),
    at >= 0,
    first >= 0,
    first + at < pass.takers.size,
    0 <= stripe < pass.table.stripes.size,
    start <= cells.size,
    before.size == cells.size,
    cleared.size == cells.size
  require pass.job().has_cells(cleared, at, first + at, stripe, pass.batches.size),
    every row in start..end { before[row] == cleared[row] }
  require have_zs(
    cells[start..end],
    before[start..end],
    pass.table,
    pass.takers[first + at].of_z,
    stripe,
    lanes,
  )

  claim every row in start..end {
    cells[row] == pass.table.settled_cell(first * band_size + row, stripe)
  } by {
    row_has_zs(pass, cells[row], before[row], first + at, row - start, stripe)
  }
}

// The reaches.

spec fn is_widened(
  reach: Reach,
  before: Reach,
  takers: [Bits],
  factor_reaches: [Reach],
  row: Int,
  end: Int,
) -> Bool {
  opaque

  every stripe in 0..64 {
    has_bit(reach, stripe)
      == (has_bit(before, stripe)
        or (stripe < end
          and gains(products.picks_of(takers, row), factor_reaches, stripe, factor_reaches.size)))
  }
}

spec fn are_widened(
  reaches: [Reach],
  before: [Reach],
  takers: [Bits],
  factor_reaches: [Reach],
  end: Int,
) -> Bool {
  reaches.size == before.size and every row in 0..reaches.size {
    is_widened(reaches[row], before[row], takers, factor_reaches, row, end)
  }
}

spec fn is_gainer(
  gainers: Bits,
  gained: Reach,
  takers: [Bits],
  factor_reaches: [Reach],
  common: Reach,
  count: Int,
  row_count: Int,
  stripe: Int,
  row: Int,
) -> Bool {
  cell.has(gainers, row)
      == (not has_bit(common, stripe)
        and gains(products.picks_of(takers, row), factor_reaches, stripe, count))
    and (not cell.has(gainers, row) or (has_bit(gained, stripe) and row < row_count))
}

spec fn are_gainers(
  gainers: [Bits; 64],
  gained: Reach,
  takers: [Bits],
  factor_reaches: [Reach],
  common: Reach,
  count: Int,
  row_count: Int,
) -> Bool {
  opaque

  every stripe in 0..64 {
    every row in 0..band_size {
      is_gainer(
        gainers[stripe],
        gained,
        takers,
        factor_reaches,
        common,
        count,
        row_count,
        stripe,
        row,
      )
    }
  }
}

proof fn gainers_are_added(
  gainers: [Bits; 64],
  gained: Reach,
  before: [Bits; 64],
  gained_before: Reach,
  takers: [Bits],
  factor_reaches: [Reach],
  common: Reach,
  at: Int,
  row_count: Int,
) {
  require 0 <= at < takers.size,
    takers.size == factor_reaches.size,
    products.stay_within(takers, row_count)
  require are_gainers(before, gained_before, takers, factor_reaches, common, at, row_count)

  spec added = factor_reaches[at] & ~common

  require if added != 0 and takers[at] != no_bits {
    gained == gained_before | added and every stripe in 0..64 {
      gainers[stripe]
        == if has_bit(added, stripe) {
          cell.either(before[stripe], takers[at])
        } else {
          before[stripe]
        }
    }
  } else {
    gained == gained_before and gainers == before
  }

  claim are_gainers(gainers, gained, takers, factor_reaches, common, at + 1, row_count)

  prove every stripe in 0..64 {
    every row in 0..band_size {
      is_gainer(
        gainers[stripe],
        gained,
        takers,
        factor_reaches,
        common,
        at + 1,
        row_count,
        stripe,
        row,
      )
    }
  }
}

proof fn idle_stripes_are_widened(
  reaches: [Reach],
  start: [Reach],
  gainers: [Bits; 64],
  gained: Reach,
  takers: [Bits],
  factor_reaches: [Reach],
  common: Reach,
  done: Int,
  next: Int,
) {
  require are_widened(reaches, start, takers, factor_reaches, done),
    skips_bits(gained, done, next),
    start.size <= band_size,
    every reach in start { includes(reach, common) }
  require are_gainers(
    gainers, gained, takers, factor_reaches, common, factor_reaches.size, start.size,
  )

  claim are_widened(reaches, start, takers, factor_reaches, next)
  claim if next < 64 {
    every row in start.size..band_size { not cell.has(gainers[next], row) }
  }
}

proof fn stripe_is_widened(
  reaches: [Reach],
  before: [Reach],
  start: [Reach],
  gainers: [Bits; 64],
  gained: Reach,
  takers: [Bits],
  factor_reaches: [Reach],
  common: Reach,
  stripe: masks.Lane64,
) {
  require are_widened(before, start, takers, factor_reaches, stripe),
    start.size <= band_size,
    every reach in start { includes(reach, common) },
    reaches.size == start.size
  require are_gainers(
    gainers, gained, takers, factor_reaches, common, factor_reaches.size, start.size,
  )
  require every row in 0..reaches.size {
    reaches[row]
      == if cell.has(gainers[stripe], row) { before[row] | reach_of(stripe) } else { before[row] }
  }

  claim are_widened(reaches, start, takers, factor_reaches, stripe + 1)
}

spec fn Striped.is_finished(self, row: Int, turns: Turns, reach: Reach) -> Bool {
  turns == @settled_row(row).phase and covers(reach, @settled_row(row).cells)
}

proof fn ungained_stripe_is_blank(table: Striped, picks: [Bool], count: Int, stripe: Int) {
  require table.is_valid(),
    count <= table.pending.size,
    0 <= stripe < 64,
    not gains(picks, table.factor_reaches(), stripe, count)
  decreases count

  claim factors_picked(table.waiting(), picks, count).cell(stripe) == blank

  if count > 0 {
    ungained_stripe_is_blank(table, picks, count - 1, stripe)
    collapse_is_recorded(table, count - 1)
    model.product_parts(
      factors_picked(table.waiting(), picks, count - 1),
      table.waiting().factors[count - 1],
    )
    cell.blank_adds_nothing(blank)
  }
}

proof fn gains_stay_inside(table: Striped, picks: [Bool], count: Int, stripe: Int) {
  require table.is_valid(), count <= table.pending.size, stripe >= table.stripes.size
  decreases count

  claim not gains(picks, table.factor_reaches(), stripe, count)

  if count > 0 {
    gains_stay_inside(table, picks, count - 1, stripe)
    collapse_is_recorded(table, count - 1)
  }
}

proof fn ungained_stripe_has_no_zs(
  table: Striped,
  takers: Takers,
  band: Int,
  row: Int,
  stripe: Int,
) {
  spec (pending, picks) = (table.waiting(), products.picks_of(takers.of_factor, row))
  spec zs = pending.zs_for(pending.clearing(table.band_row(band, row))).cell(stripe)

  require table.is_valid(),
    table.are_takers(takers, band),
    0 <= row < band_size,
    0 <= stripe < min(64, table.stripes.size)
  require not gains(picks, table.factor_reaches(), stripe, table.pending.size)

  claim zs == blank

  prove table.is_taken(takers, band, row)
  cell.no_bits_are_set()
  settled_row_parts(table, band, row)
  prove every at in 0..cell_width { cell.has(zs.z, at) == cell.has(no_bits, at) } by {
    column = cell_width * stripe + at
    own = table.owner(column)
    row_zs_have(table, takers, band, row, stripe, at)
    if own >= 0 {
      pivots_are_indexed(table, column)
      collapse_is_recorded(table, own)
      prove pending.factors[own].has_x(column)
      prove has_bit(table.factor_reaches()[own], stripe)
      prove not is_gained(table.factor_reaches()[own], picks, table.factor_reaches())
    }
  }

  cell.bits_are_equal(zs.z, no_bits)
}

proof fn row_is_finished(
  pass: Pass,
  phases: Phases,
  band: Int,
  row: Int,
  turns: Turns,
  reach: Reach,
) {
  spec (table, place) = (pass.table, band * band_size + row)

  require pass.is_sound(),
    0 <= band < pass.takers.size,
    0 <= row < band_size,
    place < table.turns.size
  require pass.job().has_phases(phases, band, table.stripes.size, pass.batches.size),
    turns == (table.turns[place] + phases.value(row)) % 4
  require is_widened(
    reach,
    table.reaches[place],
    pass.takers[band].of_factor,
    table.factor_reaches(),
    row,
    64,
  )

  claim table.is_finished(place, turns, reach)

  (start, picks, settled) = (
    table.band_row(band, row),
    products.picks_of(pass.takers[band].of_factor, row),
    table.settled_row(place),
  )
  prove pass.clears(band, row) and table.is_taken(pass.takers[band], band, row)
  settled_row_parts(table, band, row)
  products.phases_are_done(pass.job(), phases, band, row)
  row_is_covered(table.stored(), table.reaches, table.stripes.size, place)
  model.product_parts(start, table.waiting().clearing(start))
  cell.blank_adds_nothing(blank)
  prove every stripe in 0..table.stripes.size {
    reaches_to(reach, stripe) or settled.cells[stripe] == blank
  } by {
    if not reaches_to(reach, stripe) {
      ungained_stripe_is_blank(table, picks, table.pending.size, stripe)
      ungained_stripe_has_no_zs(table, pass.takers[band], band, row, stripe)
    }
  }

  prove every stripe in table.stripes.size..64 { not has_bit(reach, stripe) } by {
    gains_stay_inside(table, picks, table.pending.size, stripe)
  }
}

proof fn finished_rows_are_settled(table: Striped, pass: Pass, flips: [List<Bits>]) {
  require pass.is_sound(),
    table.turns.size == pass.table.turns.size,
    flips.size == table.stripes.size
  require every stripe in 0..flips.size {
    pass.has_stripe(table.stripes[stripe], flips[stripe], stripe)
  }

  require every row in 0..table.turns.size {
    pass.table.is_finished(row, table.turns[row], table.reaches[row])
  }

  claim table.is_covered() and are_settled(table.stored(), pass.table)

  prove every row in 0..table.turns.size {
    table.stored()[row] == pass.table.settled_row(row)
      and table.stored()[row].has_width(table.stripes.size)
  } by {
    settled_row_parts(pass.table, 0, row)
    prove every stripe in 0..table.stripes.size {
      table.stored()[row].cells[stripe] == pass.table.settled_row(row).cells[stripe]
    } by {
      prove pass.has_stripe(table.stripes[stripe], flips[stripe], stripe)
    }
  }
}

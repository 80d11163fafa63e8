// Applies the pending collapses to the table. Each row is multiplied by the factors that it takes
// (takers.stet), and then by its pivots' Zs.

part of striped

// Up to 64 collapses, and each band's choices among their factors.
type Batch { collapses: List<Size>, bands: List<Choices>, signs: Signs }

// All that's worked out before the table is changed.
type Pass {
  words: List<PivotWord>,
  takers: List<Takers>,
  batches: List<Batch>,
  table: ProofOnly<Striped>,
}

// A core takes this many bands of a stripe through all of the batches, while they're in its cache.
const bands_per_tile = 5

// In a larger table, even one collapse is worth sharing among the cores.
const max_stripes_for_one_core = 6

fn Striped.settle(edit self) {
  proved require @is_valid()
  claim @is_valid() and @pending.is_empty() and @qubit_count() == (old self).qubit_count()
  claim @model() == (old self).model()

  prove are_indexed_by_qubit(@pending, @pending_by_qubit)
  @samples.clear()
  if @pending.size == 1 and @stripes.size <= max_stripes_for_one_core {
    proof collapse_is_recorded(self, 0)
    Collapse { row, pivot, factor, .. } = @pending.remove(0)
    @pending_by_pivot[pivot] = none
    @pending_by_qubit[row / 2] = none
    @settle_one(pivot, partner(row), factor)
    proof one_is_settled(self, old self)
  } else {
    @settle_many()
    for done, collapse in @pending {
      invariant every column in 0..@pending_by_pivot.size {
        @pending_by_pivot[column] is none
          or (@pending_by_pivot[column] == (old @pending_by_pivot)[column]
            and (old self).owner(column) >= done)
      }

      invariant every qubit in 0..@pending_by_qubit.size {
        @pending_by_qubit[qubit] is none or is_measured_from(done, @pending, qubit)
      }

      proof collapse_is_recorded(old self, done)
      prove collapse.pivot < @pending_by_pivot.size and collapse.row / 2 < @pending_by_qubit.size
      @pending_by_pivot[collapse.pivot] = none
      @pending_by_qubit[collapse.row / 2] = none
    }

    @pending.clear()
  }

  proof settled_rows_are_valid(self, old self)
}

simd fn Striped.settle_one(edit self, pivot: Size, exception: Size, take factor: Factor) {
  spec start = (old self).stored()
  spec product = (old factor).model().times(model.z_on(pivot, (old self).stripes.size))

  proved require @is_covered(), pivot < @qubit_count(), exception < @turns.size
  proved require factor.cells.size == @stripes.size,
    covers(factor.reach, factor.cells),
    factor.model().has_x(pivot)
  claim @is_covered() and are_rotated(@stored(), start, product, pivot, exception, start.size)

  spec plain = factor
  cell.toggle_if(edit factor.cells[pivot / cell_width].z, pivot, 1)
  proof pivot_z_is_added(factor, plain, pivot)
  for group in 0..@turns.size.ceil_div(64) {
    invariant @is_covered() and are_rotated(@stored(), start, product, pivot, exception, 64 * group)

    takers = xs_in_column(@stripes[pivot / cell_width].chunk_up_to(group, 64), pivot)
      ^ if exception / 64 == group { bit_of(exception) } else { 0 }
    proof takers_are_rotated(self, start, product, pivot, exception, group, takers)
    spec var done = 0
    var left = takers
    while left != 0 {
      invariant cell.are_left(left, takers, done) and @is_covered()
      invariant are_rotated(@stored(), start, product, pivot, exception, 64 * group + done)
      decreases left

      at = masks.first_set_bit(left)
      left = masks.clear_first_set_bit(left)
      spec before = @stored()
      proof idle_rows_are_rotated(
        before,
        start,
        product,
        pivot,
        exception,
        takers,
        64 * group,
        done,
        at,
      )
      @multiply_row_by_factor(64 * group + at, factor)
      spec done = at + 1
    }
  }
}

// Returns a mask of the cells that have an X in the column.
inline fn xs_in_column(cells: [Cell], column: Size) -> u64 {
  require cells.size <= 64

  claim every at in 0..64 {
    has_bit(result, at) == (at < cells.size and cell.has(cells[at].x, column % cell_width))
  }

  var found: u64 = 0
  for at, bits in cells {
    invariant every done in 0..64 {
      has_bit(found, done) == (done < at and cell.has(cells[done].x, column % cell_width))
    }

    found |= ((bits.x[lane_of(column)] >> (column % 64)) % 2) << at
  }

  found
}

inline fn Striped.multiply_row_by_factor(edit self, row: Size, factor: Factor) {
  proved require @is_covered(),
    row < @turns.size,
    factor.cells.size == @stripes.size,
    covers(factor.reach, factor.cells)
  claim @is_covered()
    and @stored()
      == (old self).stored().with_item_at(row, (old self).stored()[row].times(factor.model()))

  spec left = row_in(@stripes, @turns, row)
  flip = multiply_in_table(
    edit @stripes,
    @turns.size,
    row,
    :outside(factor.cells),
    factor.reach,
    proof_only(left),
    proof_only(factor.model()),
  )
  cell.add_turns(edit @turns[row], factor.turns +% 2 * flip)
  @reaches[row] |= factor.reach
  proof one_row_is_multiplied(@stripes, @turns, old @stripes, old @turns, row, factor.model(), 0)
  proof factor_is_covered((old self).stored(), old @reaches, @stripes.size, row, factor)
}

fn Striped.settle_many(edit self) {
  proved require @is_valid()
  claim @is_covered() and are_settled(@stored(), old self)

  pass = @plan_pass()
  var flips = List.filled(@stripes.size, List<Bits>())
  edit stripes = @stripes[..]
  parallel.each_index(stripes.size, stripe => {
    invariant every at in 0..stripes.size {
      if at < stripe {
        pass.has_stripe(stripes[at], flips[at], at)
      } else {
        stripes[at] == pass.table.stripes[at]
      }
    }

    flips[stripe] = settle_stripe(edit stripes[stripe], stripe, pass, @pending)
  })

  @settle_bands(pass, flips)
}

fn Striped.plan_pass(self) -> Pass {
  proved require @is_valid()
  claim identical(result.table, self) and result.is_sound()

  words = List.filled_by(@qubit_count().ceil_div(64), word => @pivot_word(word))
  later_pivots = parallel.filled_by(@pending.size, at => @later_pivots(at, words))
  takers = parallel.filled_by(
    @turns.size.ceil_div(band_size),
    band => @takers_in(band, words, later_pivots),
  )
  order = @batch_order(takers)
  batches = parallel.filled_by(
    @pending.size.ceil_div(max_factors),
    batch => @batch_of(copy order.chunk_up_to(batch, max_factors), takers),
  )
  pass = Pass { words, takers, batches, table: proof_only(self) }
  proof pass_is_sound(pass, order)
  pass
}

// Returns, for each band, the rows whose signs this stripe flips.
fn settle_stripe(edit cells: [Cell], stripe: Size, pass: Pass, pending: [Collapse]) -> List<Bits> {
  proved require pass.is_sound(),
    pending == pass.table.pending,
    stripe < pass.table.stripes.size,
    cells == pass.table.stripes[stripe]
  claim pass.has_stripe(cells, result, stripe)

  var flips = List.filled(pass.takers.size, no_bits)
  parallel.each_index(flips.size.ceil_div(bands_per_tile), tile => {
    edit tile_cells = cells.chunk_up_to(tile, bands_per_tile * band_size)
    edit tile_flips = flips.chunk_up_to(tile, bands_per_tile)
    settle_tile(edit tile_cells, edit tile_flips, stripe, tile * bands_per_tile, pass, pending)
  })

  flips
}

// Takes one stripe of the bands from `first` through all of the batches.
fn settle_tile(
  edit cells: [Cell],
  edit flips: [Bits],
  stripe: Size,
  first: Size,
  pass: Pass,
  pending: [Collapse],
) {
  proved require pass.is_sound(),
    pending == pass.table.pending,
    pass.has_tile(cells.size, flips.size, first, stripe)
  proved require every row in 0..cells.size {
    cells[row] == cell_in(pass.table.stripes, stripe, first * band_size + row)
  }

  proved require every each in flips { each == no_bits }
  claim every row in first * band_size..first * band_size + cells.size {
    cells[row - first * band_size] == pass.table.settled_cell(row, stripe)
  }

  claim every band in first..first + flips.size {
    pass.has_flips(flips[band - first], band, stripe)
  }

  spec job = pass.job()
  proof products.job_starts(job, cells, flips, first, stripe)
  for done, batch in pass.batches {
    // Each row of the tile has taken its factors from the earlier batches.
    invariant job.is_done(cells, flips, first, stripe, done)

    bands = batch.bands[first..first + flips.size]
    proof products.batch_may_be_idle(job, cells, flips, bands, first, stripe, done)
    if bands.all(band => band.is_empty()) { continue }
    factors =
      factors_in(stripe, pending, batch.collapses, pass.table, batch.signs.factors) else continue
    spec (cells_before, flips_before) = (cells, flips)
    proof products.tile_can_multiply(job, bands, cells.size, first, stripe, done)
    products.multiply_chosen(edit cells, bands, factors, edit flips)
    proof products.batch_is_done(
      job, cells, flips, cells_before, flips_before, bands, factors, first, stripe, done,
    )
  }

  spec cleared = cells
  for at in 0..flips.size {
    invariant every row in 0..cells.size {
      cells[row]
        == if row < at * band_size {
          pass.table.settled_cell(first * band_size + row, stripe)
        } else {
          cleared[row]
        }
    }

    spec before = cells
    add_pivot_zs(
      edit cells.chunk_up_to(at, band_size),
      stripe,
      pass.takers[first + at].of_z,
      pass.words,
      pass.table,
    )
    proof band_has_zs(pass, cells, before, cleared, at, first, stripe)
  }
}

// Finishes the rows' turns and reaches, once their cells are done.
fn Striped.settle_bands(edit self, pass: Pass, flips: [List<Bits>]) {
  proved require pass.is_sound(),
    @pending == pass.table.pending,
    @turns == pass.table.turns,
    @reaches == pass.table.reaches
  proved require flips.size == @stripes.size,
    every stripe in 0..flips.size { pass.has_stripe(@stripes[stripe], flips[stripe], stripe) }
  claim @is_covered() and are_settled(@stored(), pass.table)

  factor_reaches = @pending.map(collapse => collapse.factor.reach)
  edit turns = @turns[..]
  edit reaches = @reaches[..]
  parallel.each_index(pass.takers.size, band => {
    invariant every row in 0..turns.size {
      if row < band * band_size {
        pass.table.is_finished(row, turns[row], reaches[row])
      } else {
        turns[row] == pass.table.turns[row] and reaches[row] == pass.table.reaches[row]
      }
    }

    settle_band(
      edit turns.chunk_up_to(band, band_size),
      edit reaches.chunk_up_to(band, band_size),
      band,
      pass,
      flips,
      factor_reaches,
    )
  })

  proof finished_rows_are_settled(self, pass, flips)
}

fn settle_band(
  edit turns: [Turns],
  edit reaches: [Reach],
  band: Size,
  pass: Pass,
  flips: [List<Bits>],
  factor_reaches: [Reach],
) {
  spec first = band * band_size

  proved require pass.is_sound(),
    band < pass.takers.size,
    factor_reaches == pass.table.factor_reaches()
  proved require turns.size == min(band_size, pass.table.turns.size - first),
    reaches.size == turns.size
  proved require every row in 0..turns.size {
    turns[row] == pass.table.turns[first + row] and reaches[row] == pass.table.reaches[first + row]
  }

  proved require flips.size == pass.table.stripes.size,
    every stripe in 0..flips.size {
      band < flips[stripe].size and pass.has_flips(flips[stripe][band], band, stripe)
    }

  claim every row in first..first + turns.size {
    pass.table.is_finished(row, turns[row - first], reaches[row - first])
  }

  spec job = pass.job()
  var phases = Phases {}
  for stripe, of_stripe in flips {
    spec before = phases
    phases.add(of_stripe[band], 2)
    proof products.flips_are_added(job, phases, before, of_stripe[band], band, stripe, 0)
  }

  for done, batch in pass.batches {
    invariant job.has_phases(phases, band, flips.size, done)

    phases.add_chosen(batch.bands[band], batch.signs)
  }

  phases.add_to(edit turns)
  widen(edit reaches, pass.takers[band].of_factor, factor_reaches)
  prove every row in first..first + turns.size {
    pass.table.is_finished(row, turns[row - first], reaches[row - first])
  } by {
    row_is_finished(pass, phases, band, row - first, turns[row - first], reaches[row - first])
  }
}

// The factors commute, so they're sorted to put those that many rows take in the same batches.
simd fn Striped.batch_order(self, takers: [Takers]) -> List<Size> {
  proved require every band in takers { band.of_factor.size == @pending.size }
  claim is_order(result, @pending.size)

  var order: List<Size> = List.filled_by(@pending.size, at => at)
  if @pending.size > max_factors {
    counts =
      List.filled_by(@pending.size, at => takers.sum(band => cell.count_set(band.of_factor[at])))
    order.sort_by_int(at => -counts[at])
  }

  order
}

simd fn Striped.batch_of(self, take collapses: List<Size>, takers: [Takers]) -> Batch {
  proved require @is_valid(),
    collapses.size <= max_factors,
    every at in collapses { at < @pending.size }
  proved require every band in takers { band.of_factor.size == @pending.size }
  claim result.collapses == collapses and @is_batch(result, takers)

  spec factors = @factors_at(collapses)
  proof factors_are_listed(self, collapses)
  bands = parallel.filled_by(takers.size, band => choices_among(collapses, takers[band].of_factor))
  var signs = Signs.new(
    collapses.map(at => @pending[at].factor.turns),
    proof_only(factors),
    proof_only(@stripes.size),
  )
  proof products.signs_start(signs, factors)
  if bands.any(band => band.is_dense()) {
    for stripe in 0..@stripes.size {
      invariant signs.factors == factors
        and signs.width == @stripes.size
        and signs.has_turns_of(factors)
        and signs.has_crossings_of(factors, stripe)

      spec before = signs
      if factors_in(stripe, @pending, collapses, proof_only(self), signs.factors) is some(cells) {
        signs.add_stripe(cells)
        proof products.stripe_is_crossed(signs, before, cells, factors, stripe, @stripes.size)
      } else {
        proof products.blank_stripes_are_crossed(signs, factors, stripe, stripe + 1, @stripes.size)
      }
    }
  }

  Batch { collapses, bands, signs }
}

fn choices_among(collapses: [Size], takers: [Bits]) -> Choices {
  proved require collapses.size <= max_factors, every at in collapses { at < takers.size }
  claim is_choice_among(result, collapses, takers)

  Choices.new(collapses.map(at => takers[at]))
}

// Returns none if none of the chosen collapses' factors has a bit in the stripe.
simd fn factors_in(
  stripe: Size,
  pending: [Collapse],
  chosen: [Size],
  table: ProofOnly<Striped>,
  factors: ProofOnly<List<Pauli>>,
) -> List<Cell>? {
  proved require table.is_valid(), pending == table.pending, stripe < table.stripes.size
  proved require (every at in chosen { at < pending.size }), factors == table.factors_at(chosen)
  claim if result is some(cells) {
    products.are_cells_of(cells, factors, stripe)
  } else {
    products.are_blank_in(factors, stripe)
  }

  proof unreached_factors_are_blank(table, chosen, stripe)
  if not chosen.any(at => is_within(pending[at].factor.reach, stripe)) { return none }

  // A reach can't rule out the stripes past the 64th.
  cells = chosen.map(at => pending[at].factor.cells[stripe])
  if cells.any(bits => has_any(bits.x) or has_any(bits.z)) { cells } else { none }
}

// These come last in each row's product, so they don't change its sign.
simd fn add_pivot_zs(
  edit rows: [Cell],
  stripe: Size,
  takers: [Bits],
  words: [PivotWord],
  table: ProofOnly<Striped>,
) {
  proved require table.are_words(words),
    takers.size == table.pending.size,
    stripe < table.stripes.size,
    rows.size <= band_size,
    products.stay_within(takers, rows.size)
  claim have_zs(rows, old rows, table, takers, stripe, lanes)

  for lane in 0..lanes {
    invariant have_zs(rows, old rows, table, takers, stripe, lane)

    if words.get(stripe * lanes + lane) is some(word) and word.mask != 0 {
      add_word_zs(edit rows, lane, stripe * cell_width + 64 * lane, word, takers, table)
    }
  }
}

inline fn add_word_zs(
  edit rows: [Cell],
  lane: Size,
  column: Int,
  word: PivotWord,
  takers: [Bits],
  table: ProofOnly<Striped>,
) {
  proved require table.is_word(word, column),
    takers.size == table.pending.size,
    lane < lanes,
    rows.size <= band_size,
    products.stay_within(takers, rows.size)
  claim have_word_zs(rows, old rows, table, takers, lane, column, rows.size)

  changed = word.takers_of_any(takers, column, rows.size, table)
  for group in 0..rows.size.ceil_div(64) {
    spec before = rows
    if changed[group] != 0 {
      square = word.zs_by_row(takers, group, column, table)
      each_set_bit(changed[group], row => {
        invariant every at in 0..rows.size {
          rows[at]
            == if 64 * group <= at < 64 * group + row and has_bit(changed[group], at - 64 * group) {
              with_zs(before[at], lane, square[at - 64 * group])
            } else {
              before[at]
            }
        }

        rows[64 * group + row].z[lane] ^= square[row]
      })

      proof group_has_zs(
        rows,
        before,
        old rows,
        table,
        takers,
        changed,
        square,
        lane,
        column,
        group,
      )
    } else {
      proof group_has_zs(
        rows,
        before,
        old rows,
        table,
        takers,
        changed,
        cell.empty_square,
        lane,
        column,
        group,
      )
    }
  }
}

// Returns the rows that take any of the word's collapses.
inline fn PivotWord.takers_of_any(
  self,
  takers: [Bits],
  _column: Int,
  _row_count: Size,
  table: ProofOnly<Striped>,
) -> Bits {
  proved require table.is_word(self, _column),
    takers.size == table.pending.size,
    products.stay_within(takers, _row_count)
  claim covers_takers(result, table, takers, _column, 64)
    and every row in _row_count..band_size { not cell.has(result, row) }

  var rows = no_bits
  proof cell.no_bits_are_set()
  for done, pivot in @pivots {
    invariant covers_takers(rows, table, takers, _column, @bit_after(done))
      and every row in _row_count..band_size { not cell.has(rows, row) }

    cell.or_into(edit rows, takers[pivot.collapse])
  }

  rows
}

// Returns, for each of a group's 64 rows, the word's pivots whose collapses it takes.
inline fn PivotWord.zs_by_row(
  self,
  takers: [Bits],
  group: Size,
  _column: Int,
  table: ProofOnly<Striped>,
) -> Square {
  proved require table.is_word(self, _column), takers.size == table.pending.size, group < lanes
  claim every row in 0..64 {
    are_row_zs(result[row], table, takers, 64 * group + row, _column)
  }

  var square = cell.empty_square
  for done, pivot in @pivots {
    invariant every bit in 0..64 {
      square[bit]
        == if bit < @bit_after(done) { table.owner_takers(takers, _column + bit)[group] } else { 0 }
    }

    proof next_pivot(table, self, _column, done)
    square[pivot.bit] = takers[pivot.collapse][group]
  }

  cell.transpose(edit square)
  square
}

// Adds each factor's reach to those of the band's rows that took it.
simd fn widen(edit reaches: [Reach], takers: [Bits], factor_reaches: [Reach]) {
  proved require takers.size == factor_reaches.size,
    reaches.size <= band_size,
    products.stay_within(takers, reaches.size)
  claim every row in 0..reaches.size {
    is_widened(reaches[row], (old reaches)[row], takers, factor_reaches, row, 64)
  }

  var common = Reach.max_value(), gained: Reach = 0, gainers = [no_bits; 64]
  for reach in reaches { common &= reach }

  for at, rows in takers {
    added = factor_reaches[at] & ~common
    spec (gainers_before, gained_before) = (gainers, gained)
    if added != 0 and has_any(rows) {
      gained |= added
      add_gainers(edit gainers, added, rows)
    }

    proof gainers_are_added(
      gainers, gained, gainers_before, gained_before, takers, factor_reaches, common, at,
      reaches.size,
    )
  }

  spec var done = 0
  var left = gained
  while left != 0 {
    invariant cell.are_left(left, gained, done)
      and are_widened(reaches, old reaches, takers, factor_reaches, done)
    decreases left

    stripe = masks.first_set_bit(left)
    left = masks.clear_first_set_bit(left)
    proof idle_stripes_are_widened(
      reaches,
      old reaches,
      gainers,
      gained,
      takers,
      factor_reaches,
      common,
      done,
      stripe,
    )
    spec before = reaches
    add_to_reaches(edit reaches, gainers[stripe], reach_of(stripe))
    proof stripe_is_widened(
      reaches,
      before,
      old reaches,
      gainers,
      gained,
      takers,
      factor_reaches,
      common,
      stripe,
    )
    spec done = stripe + 1
  }

  proof idle_stripes_are_widened(
    reaches,
    old reaches,
    gainers,
    gained,
    takers,
    factor_reaches,
    common,
    done,
    64,
  )
}

inline fn add_gainers(edit gainers: [Bits; 64], stripes: Reach, rows: Bits) {
  claim every stripe in 0..64 {
    gainers[stripe]
      == if has_bit(stripes, stripe) {
        cell.either((old gainers)[stripe], rows)
      } else {
        (old gainers)[stripe]
      }
  }

  each_set_bit(stripes, next => {
    invariant every stripe in 0..64 {
      gainers[stripe]
        == if stripe < next and has_bit(stripes, stripe) {
          cell.either((old gainers)[stripe], rows)
        } else {
          (old gainers)[stripe]
        }
    }

    cell.or_into(edit gainers[next], rows)
  })
}

inline fn add_to_reaches(edit reaches: [Reach], rows: Bits, added: Reach) {
  proved require reaches.size <= band_size,
    every row in reaches.size..band_size { not cell.has(rows, row) }
  claim every row in 0..reaches.size {
    reaches[row]
      == if cell.has(rows, row) { (old reaches)[row] | added } else { (old reaches)[row] }
  }

  for lane in 0..lanes {
    invariant every row in 0..reaches.size {
      reaches[row]
        == if row < 64 * lane and cell.has(rows, row) {
          (old reaches)[row] | added
        } else {
          (old reaches)[row]
        }
    }

    proof cell.lane_is_within(rows, lane, reaches.size)
    each_set_bit(rows[lane], bit => {
      invariant every row in 0..reaches.size {
        reaches[row]
          == if row < 64 * lane + bit and cell.has(rows, row) {
            (old reaches)[row] | added
          } else {
            (old reaches)[row]
          }
      }

      reaches[64 * lane + bit] |= added
    })
  }
}

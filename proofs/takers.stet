// Why a band's masks pick, for each row, the one product of factors that clears its pivots.

part of striped

// The pending collapse whose pivot is that column, or -1.
spec fn Striped.owner(self, column: Int) -> Int {
  if 0 <= column < @pending_by_pivot.size and @pending_by_pivot[column] is some(at) {
    Int(at)
  } else {
    -1
  }
}

spec fn Striped.pivot(self, at: Int) -> Int {
  if 0 <= at < @pending.size { @pending[at].pivot } else { -1 }
}

spec fn Striped.band_row(self, band: Int, row: Int) -> Pauli {
  products.row_or_identity(@stored(), band * band_size + row, @stripes.size)
}

spec fn Striped.row_has_x(self, row: Int, column: Int) -> Bool {
  0 <= row < @turns.size and @stored()[row].has_x(column)
}

proof fn band_row_fits(table: Striped, band: Int, row: Int) {
  require table.is_valid()

  claim table.band_row(band, row).has_width(table.stripes.size)
    and table.waiting().width() == table.stripes.size
  claim table.waiting().is_sound()
    and table.waiting().has_sizes()
    and table.waiting().count() == table.pending.size
}

proof fn only_partner_anticommutes(table: Striped, at: Int, row: Int) {
  require table.is_valid(), 0 <= at < table.pending.size

  spec stored = products.row_or_identity(table.stored(), row, table.stripes.size)

  claim model.anticommute(stored, table.waiting().measured[at])
    == (row == model.partner_of(table.pending[at].row))
  claim 0 <= model.partner_of(table.pending[at].row) < table.turns.size

  valid_table_is_ready(table)
  ordered_rows(table.stored(), table.is_swapped)
  if 0 <= row < table.turns.size {
    model.places_pair_up(row, 0, table.is_swapped)
  } else {
    model.identity_is_neutral(table.waiting().measured[at], table.stripes.size)
  }
}

// The words of pivots.

spec fn PivotWord.bit_after(self, count: Int) -> Int {
  if 0 < count <= @pivots.size { @pivots[count - 1].bit + 1 } else { 0 }
}

spec fn Striped.has_no_pivots(self, column: Int, from: Int, to: Int) -> Bool {
  0 <= from <= to and every each in column + from..column + to { @owner(each) < 0 }
}

spec fn Striped.is_next_pivot(self, word: PivotWord, column: Int, at: Int) -> Bool {
  0 <= at < word.pivots.size
    and word.pivots[at].collapse < @pending.size
    and @owner(column + word.pivots[at].bit) == word.pivots[at].collapse
    and @has_no_pivots(column, word.bit_after(at), word.pivots[at].bit)
}

spec fn Striped.is_word_up_to(self, word: PivotWord, column: Int, end: Int) -> Bool {
  opaque

  (every bit in 0..64 {
    has_bit(word.mask, bit) == (bit < end and @owner(column + bit) >= 0)
  })
    and (every at in 0..word.pivots.size { @is_next_pivot(word, column, at) })
    and @has_no_pivots(column, word.bit_after(word.pivots.size), end)
}

spec fn Striped.is_word(self, word: PivotWord, column: Int) -> Bool {
  column >= 0 and @is_word_up_to(word, column, 64)
}

spec fn Striped.are_words(self, words: [PivotWord]) -> Bool {
  words.size == (@qubit_count() + 63) / 64
    and every at in 0..words.size { @is_word(words[at], 64 * at) }
}

proof fn next_pivot(table: Striped, word: PivotWord, column: Int, at: Int) {
  require table.is_word(word, column), 0 <= at < word.pivots.size

  claim table.is_next_pivot(word, column, at)
}

// The later pivots.

// Whether the collapse is among the first `count` that are listed an odd number of times.
spec fn toggles(listed: [u32], count: Int, at: Int) -> Bool {
  decreases count

  0 < count <= listed.size and toggles(listed, count - 1, at) != (listed[count - 1] == at)
}

proof fn later_toggles_are_ignored(longer: [u32], listed: [u32], count: Int, at: Int) {
  require count <= listed.size <= longer.size,
    every each in 0..listed.size { longer[each] == listed[each] }
  decreases count

  claim toggles(longer, count, at) == toggles(listed, count, at)

  if count > 0 { later_toggles_are_ignored(longer, listed, count - 1, at) }
}

spec fn Striped.factor_has_x(self, at: Int, column: Int) -> Bool {
  0 <= at < @pending.size and @pending[at].factor.model().has_x(column)
}

spec fn Striped.are_later_pivots(self, listed: [u32], at: Int, end: Int) -> Bool {
  are_below(listed, @pending.size) and @toggles_later_pivots(listed, at, end)
}

spec fn Striped.toggles_later_pivots(self, listed: [u32], at: Int, end: Int) -> Bool {
  opaque

  every other in 0..@pending.size {
    toggles(listed, listed.size, other)
      == (other != at and @pivot(other) < end and @factor_has_x(at, @pivot(other)))
  }
}

spec fn Striped.are_pivot_xs(self, xs: u64, at: Int, column: Int) -> Bool {
  every bit in 0..64 {
    has_bit(xs, bit) == (@owner(column + bit) >= 0 and @factor_has_x(at, column + bit))
  }
}

proof fn factor_xs_are_masked(table: Striped, at: Int, pivots: PivotWord, word: Int) {
  require 0 <= at < table.pending.size,
    table.is_word(pivots, 64 * word),
    word / lanes < table.pending[at].factor.cells.size

  spec xs = table.pending[at].factor.cells[word / lanes].x[word % lanes] & pivots.mask

  claim table.are_pivot_xs(xs, at, 64 * word)
}

proof fn idle_pivots_are_listed(
  table: Striped,
  listed: [u32],
  at: Int,
  xs: u64,
  column: Int,
  done: Int,
  next: Int,
) {
  require table.is_valid(),
    table.are_later_pivots(listed, at, column + done),
    table.are_pivot_xs(xs, at, column),
    skips_bits(xs, done, next),
    next <= 64

  claim table.are_later_pivots(listed, at, column + next)
}

proof fn later_pivot_is_listed(table: Striped, listed: [u32], before: [u32], at: Int, column: Int) {
  require table.is_valid(),
    0 <= at < table.pending.size,
    table.are_later_pivots(before, at, column),
    table.owner(column) >= 0,
    table.factor_has_x(at, column)
  require listed
    == if column != table.pivot(at) and table.pending_by_pivot[column] is some(other) {
      before + [other]
    } else {
      before
    }

  claim table.are_later_pivots(listed, at, column + 1)

  prove every other in 0..table.pending.size {
    toggles(listed, listed.size, other)
      == (other != at
        and table.pivot(other) < column + 1
        and table.factor_has_x(at, table.pivot(other)))
  } by {
    later_toggles_are_ignored(listed, before, before.size, other)
  }
}

// The stored Xs on the pivots.

spec fn Striped.is_column(self, rows: u64, group: Int, column: Int) -> Bool {
  opaque

  every row in 0..64 { has_bit(rows, row) == @row_has_x(64 * group + row, column) }
}

spec fn Striped.are_xs(self, rows: Bits, at: Int, band: Int) -> Bool {
  opaque

  every row in 0..band_size {
    cell.has(rows, row) == @row_has_x(band * band_size + row, @pivot(at))
  }
}

// The lanes before this one are read, and so is this one for the pivots before `end`.
spec fn Striped.are_read(self, found: [Bits], band: Int, lane: Int, end: Int) -> Bool {
  found.size == @pending.size and @are_all_read(found, band, lane, end)
}

spec fn Striped.is_lane_read(
  self,
  rows: u64,
  at: Int,
  band: Int,
  each: Int,
  lane: Int,
  end: Int,
) -> Bool {
  if each < lane or (each == lane and @pivot(at) < end) {
    @is_column(rows, band * lanes + each, @pivot(at))
  } else {
    rows == 0
  }
}

spec fn Striped.are_all_read(self, found: [Bits], band: Int, lane: Int, end: Int) -> Bool {
  opaque

  every at in 0..found.size {
    every each in 0..lanes { @is_lane_read(found[at][each], at, band, each, lane, end) }
  }
}

proof fn square_has_xs(table: Striped, square: Square, group: Int, word: Int) {
  require group >= 0, word >= 0, word / lanes < table.stripes.size
  require every row in 0..64 {
    square[row] == cell_in(table.stripes, word / lanes, 64 * group + row).x[word % lanes]
  }

  claim every row in 0..64 {
    every bit in 0..64 {
      has_bit(square[row], bit) == table.row_has_x(64 * group + row, 64 * word + bit)
    }
  }
}

spec fn Striped.are_scattered(
  self,
  found: [Bits],
  before: [Bits],
  square: Square,
  lane: Int,
  column: Int,
  end: Int,
) -> Bool {
  found.size == before.size and end <= 64 and every at in 0..found.size {
    every each in 0..lanes {
      found[at][each]
        == if each == lane and column <= @pivot(at) < column + end {
          square[@pivot(at) - column]
        } else {
          before[at][each]
        }
    }
  }
}

proof fn pivot_is_scattered(
  table: Striped,
  found: [Bits],
  before: [Bits],
  start: [Bits],
  square: Square,
  lane: Int,
  column: Int,
  done: Int,
  pivot: Pivot,
) {
  require table.is_valid(),
    start.size == table.pending.size,
    table.are_scattered(before, start, square, lane, column, done),
    found.size == before.size
  require table.has_no_pivots(column, done, pivot.bit),
    table.owner(column + pivot.bit) == pivot.collapse
  require every at in 0..found.size {
    every each in 0..lanes {
      found[at][each]
        == if at == pivot.collapse and each == lane { square[pivot.bit] } else { before[at][each] }
    }
  }

  claim table.are_scattered(found, start, square, lane, column, pivot.bit + 1)
}

proof fn word_is_read(
  table: Striped,
  found: [Bits],
  before: [Bits],
  square: Square,
  band: Int,
  lane: Int,
  column: Int,
) {
  require table.are_read(before, band, lane, column),
    table.are_scattered(found, before, square, lane, column, 64)
  require every bit in 0..64 {
    table.is_column(square[bit], band * lanes + lane, column + bit)
  }

  claim table.are_read(found, band, lane, column + 64)
}

proof fn unreached_rows_lack_xs(table: Striped, reach: Reach, group: Int, word: Int, bit: Int) {
  require table.is_covered(),
    group >= 0,
    word >= 0,
    word / lanes < table.stripes.size,
    0 <= bit < 64,
    not reaches_to(reach, word / lanes)
  require every row in 64 * group..min(64 * group + 64, table.turns.size) {
    includes(reach, table.reaches[row])
  }

  claim table.is_column(0, group, 64 * word + bit)
}

proof fn idle_word_is_read(
  table: Striped,
  found: [Bits],
  word: PivotWord,
  reach: Reach,
  band: Int,
  lane: Int,
  place: Int,
) {
  spec (group, column) = (band * lanes + lane, 64 * place)

  require table.is_valid(),
    table.are_read(found, band, lane, column),
    table.is_word(word, column),
    column < table.qubit_count(),
    group >= 0
  require every row in 64 * group..min(64 * group + 64, table.turns.size) {
    includes(reach, table.reaches[row])
  }

  require word.mask == 0
    or not reaches_to(reach, place / lanes)
    or every bit in 0..64 { table.is_column(0, group, column + bit) }

  claim table.are_read(found, band, lane, column + 64)

  prove every at in 0..found.size {
    every each in 0..lanes {
      table.is_lane_read(found[at][each], at, band, each, lane, column + 64)
    }
  } by {
    if column <= table.pivot(at) < column + 64 {
      if not reaches_to(reach, place / lanes) {
        unreached_rows_lack_xs(table, reach, group, place, table.pivot(at) - column)
      }
    }
  }
}

proof fn reading_ends(table: Striped, found: [Bits], band: Int, lane_count: Int) {
  require table.are_read(found, band, lane_count, 0),
    lane_count == lanes or band * band_size + 64 * lane_count >= table.turns.size

  claim every at in 0..found.size { table.are_xs(found[at], at, band) }
}

// Passing a collapse's takers on to others.

spec fn is_passed_on(takers: [Bits], before: [Bits], from: Int, others: [u32], count: Int) -> Bool {
  takers.size == before.size
    and 0 <= from < before.size
    and are_toggled(takers, before, before[from], others, count)
}

spec fn are_toggled(takers: [Bits], before: [Bits], rows: Bits, others: [u32], count: Int) -> Bool {
  opaque

  takers.size == before.size and every at in 0..takers.size {
    every row in 0..band_size {
      cell.has(takers[at], row)
        == (cell.has(before[at], row) != (cell.has(rows, row) and toggles(others, count, at)))
    }
  }
}

spec fn is_row_passed_on(picks: [Bool], before: [Bool], from: Int, others: [u32]) -> Bool {
  picks.size == before.size and every at in 0..picks.size {
    picks[at]
      == (before[at] != (model.is_picked(before, from) and toggles(others, others.size, at)))
  }
}

// Clearing the pivots, lowest first.

spec fn Striped.has_exception(self, rows: Bits, xs: Bits, at: Int, band: Int) -> Bool {
  0 <= at < @pending.size and every row in 0..band_size {
    cell.has(rows, row)
      == (cell.has(xs, row) != (band * band_size + row == model.partner_of(@pending[at].row)))
  }
}

spec fn picks_before(pending: model.Pending, picks: [Bool], end: Int) -> [Bool] {
  opaque

  claim result.size == pending.pivots.size
  claim every at in 0..result.size {
    result[at] == (model.is_picked(picks, at) and pending.pivots[at] < end)
  }

  range_list(0, pending.pivots.size)
    .map(at => model.is_picked(picks, at) and pending.pivots[at] < end)
}

spec fn factors_picked(pending: model.Pending, picks: [Bool], count: Int) -> Pauli {
  model.chosen(pending.factors, picks, 0, count, pending.width())
}

// The picks before `end` clear their pivots, and each later pick says that its pivot isn't clear
// yet.
spec fn is_row_cleared(pending: model.Pending, row: Pauli, picks: [Bool], end: Int) -> Bool {
  opaque

  product = factors_picked(pending, picks_before(pending, picks, end), pending.count())
  pending.has_sizes() and every at in 0..pending.count() {
    ((row.has_x(pending.pivots[at]) != product.has_x(pending.pivots[at]))
        != model.anticommute(row, pending.measured[at]))
      == (pending.pivots[at] >= end and model.is_picked(picks, at))
  }
}

spec fn Striped.rows_from(self, band: Int) -> Int { @turns.size - band * band_size }

spec fn Striped.are_cleared(self, takers: [Bits], band: Int, end: Int) -> Bool {
  takers.size == @pending.size
    and products.stay_within(takers, @rows_from(band))
    and @are_all_cleared(takers, band, end)
}

spec fn Striped.are_all_cleared(self, takers: [Bits], band: Int, end: Int) -> Bool {
  opaque

  every row in 0..band_size {
    is_row_cleared(@waiting(), @band_row(band, row), products.picks_of(takers, row), end)
  }
}

proof fn clearing_starts(table: Striped, takers: [Bits], xs: [Bits], band: Int) {
  require table.is_valid(),
    takers.size == table.pending.size,
    xs.size == takers.size,
    table.rows_from(band) >= 0
  require every at in 0..xs.size {
    table.are_xs(xs[at], at, band) and table.has_exception(takers[at], xs[at], at, band)
  }

  claim table.are_cleared(takers, band, 0)

  pending = table.waiting()

  prove every row in 0..band_size {
    is_row_cleared(pending, table.band_row(band, row), products.picks_of(takers, row), 0)
  } by {
    (start, picks, one) =
      (table.band_row(band, row), products.picks_of(takers, row), model.identity(pending.width()))
    band_row_fits(table, band, row)
    model.none_picked(
      pending.factors,
      picks_before(pending, picks, 0),
      0,
      0,
      pending.count(),
      pending.width(),
    )
    prove every at in 0..pending.count() {
      not one.has_x(pending.pivots[at])
        and (start.has_x(pending.pivots[at]) != model.anticommute(start, pending.measured[at]))
          == picks[at]
    } by {
      only_partner_anticommutes(table, at, band * band_size + row)
      prove table.are_xs(xs[at], at, band) and table.has_exception(takers[at], xs[at], at, band)
    }
  }
}

proof fn idle_columns_are_cleared(
  table: Striped,
  takers: [Bits],
  band: Int,
  column: Int,
  done: Int,
  next: Int,
) {
  require table.is_valid(),
    table.are_cleared(takers, band, column + done),
    table.has_no_pivots(column, done, next)

  claim table.are_cleared(takers, band, column + next)

  pending = table.waiting()
  prove every at in 0..pending.count() {
    (pending.pivots[at] < column + next) == (pending.pivots[at] < column + done)
  }

  prove every row in 0..band_size {
    is_row_cleared(
      pending,
      table.band_row(band, row),
      products.picks_of(takers, row),
      column + next,
    )
  } by {
    picks = products.picks_of(takers, row)
    prove is_row_cleared(pending, table.band_row(band, row), picks, column + done)
  }
}

proof fn row_pivot_is_cleared(
  pending: model.Pending,
  row: Pauli,
  picks: [Bool],
  before: [Bool],
  later: [u32],
  own: Int,
) {
  require pending.is_sound(),
    pending.has_sizes(),
    0 <= own < pending.count(),
    before.size == pending.count()

  spec (column, factor) = (pending.pivots[own], pending.factors[own])

  require is_row_cleared(pending, row, before, column), is_row_passed_on(picks, before, own, later)
  require every at in 0..pending.count() {
    toggles(later, later.size, at) == (at != own and factor.has_x(pending.pivots[at]))
  }

  claim is_row_cleared(pending, row, picks, column + 1)

  (was, now) = (picks_before(pending, before, column), picks_before(pending, picks, column + 1))
  (old_product, product) =
    (factors_picked(pending, was, pending.count()), factors_picked(pending, now, pending.count()))
  model.factors_commute(pending)

  prove every at in 0..pending.count() { (was[at] != now[at]) == (at == own and before[own]) }
  if before[own] {
    model.pick_toggles(pending.factors, was, now, own, pending.count(), pending.width())
  }

  prove every at in 0..pending.count() {
    ((row.has_x(pending.pivots[at]) != product.has_x(pending.pivots[at]))
        != model.anticommute(row, pending.measured[at]))
      == (pending.pivots[at] >= column + 1 and model.is_picked(picks, at))
  } by {
    model.product_has_x(old_product, factor, pending.pivots[at])
  }
}

proof fn pivot_is_cleared(
  table: Striped,
  takers: [Bits],
  before: [Bits],
  later: [u32],
  band: Int,
  own: Int,
  column: Int,
) {
  require table.is_valid(),
    own >= 0,
    table.owner(column) == own,
    table.are_cleared(before, band, column)
  require table.are_later_pivots(later, own, table.qubit_count()),
    is_passed_on(takers, before, own, later, later.size)

  claim table.are_cleared(takers, band, column + 1)

  pending = table.waiting()
  pivots_are_indexed(table, column)

  prove every row in 0..band_size {
    is_row_cleared(pending, table.band_row(band, row), products.picks_of(takers, row), column + 1)
  } by {
    row_pivot_is_cleared(
      pending,
      table.band_row(band, row),
      products.picks_of(takers, row),
      products.picks_of(before, row),
      later,
      own,
    )
  }
}

// Splitting the factors into measured rows, last first.

spec fn Striped.factor_reaches(self) -> [Reach] { @pending.map(collapse => collapse.factor.reach) }

// Whether any of the first `count` factors that are picked has this stripe in its reach.
spec fn gains(picks: [Bool], reaches: [Reach], stripe: Int, count: Int) -> Bool {
  decreases count

  0 < count <= reaches.size
    and (gains(picks, reaches, stripe, count - 1)
      or (model.is_picked(picks, count - 1) and has_bit(reaches[count - 1], stripe)))
}

spec fn is_gained(reach: Reach, picks: [Bool], reaches: [Reach]) -> Bool {
  opaque

  every stripe in 0..64 {
    not has_bit(reach, stripe) or gains(picks, reaches, stripe, reaches.size)
  }
}

spec fn are_gained(zs: [Bool], picks: [Bool], reaches: [Reach]) -> Bool {
  every at in 0..reaches.size {
    not model.is_picked(zs, at) or is_gained(reaches[at], picks, reaches)
  }
}

// The picks from `first` on stand for measured rows, and those before it still stand for factors.
spec fn is_row_split(pending: model.Pending, zs: [Bool], picks: [Bool], first: Int) -> Bool {
  opaque

  (whole, rest) =
    (factors_picked(pending, picks, pending.count()), factors_picked(pending, zs, first))
  every at in 0..pending.count() {
    pending.parts(whole)[at]
      == ((at >= first and model.is_picked(zs, at)) != pending.parts(rest)[at])
  }
}

spec fn Striped.are_split(self, of_z: [Bits], of_factor: [Bits], band: Int, first: Int) -> Bool {
  of_z.size == @pending.size
    and products.stay_within(of_z, @rows_from(band))
    and @are_all_split(of_z, of_factor, first)
}

spec fn Striped.are_all_split(self, of_z: [Bits], of_factor: [Bits], first: Int) -> Bool {
  opaque

  every row in 0..band_size {
    is_row_split(@waiting(), products.picks_of(of_z, row), products.picks_of(of_factor, row), first)
      and are_gained(
        products.picks_of(of_z, row),
        products.picks_of(of_factor, row),
        @factor_reaches(),
      )
  }
}

proof fn picked_are_gained(picks: [Bool], reaches: [Reach]) {
  claim are_gained(picks, picks, reaches)
}

proof fn splitting_starts(table: Striped, takers: [Bits], band: Int, end: Int) {
  require table.are_cleared(takers, band, end)

  claim table.are_split(takers, takers, band, table.pending.size)

  prove every row in 0..band_size {
    is_row_split(
      table.waiting(),
      products.picks_of(takers, row),
      products.picks_of(takers, row),
      table.pending.size,
    )
      and are_gained(
        products.picks_of(takers, row),
        products.picks_of(takers, row),
        table.factor_reaches(),
      )
  } by {
    picked_are_gained(products.picks_of(takers, row), table.factor_reaches())
  }
}

spec fn toggled(listed: [u32], count: Int, size: Int) -> [Bool] {
  range_list(0, size).map(at => toggles(listed, count, at))
}

proof fn listed_are_picked(pending: model.Pending, listed: [u32], count: Int, end: Int) {
  require pending.is_sound(),
    0 <= end <= pending.count(),
    are_below(listed, end),
    0 <= count <= listed.size
  decreases count

  claim product_of(pending, listed, count)
    == factors_picked(pending, toggled(listed, count, end), end)

  model.factors_commute(pending)
  if count == 0 {
    model.none_picked(pending.factors, toggled(listed, 0, end), 0, 0, end, pending.width())
  } else {
    listed_are_picked(pending, listed, count - 1, end)
    model.pick_toggles(
      pending.factors,
      toggled(listed, count - 1, end),
      toggled(listed, count, end),
      listed[count - 1],
      end,
      pending.width(),
    )
  }
}

proof fn toggled_are_listed(listed: [u32], count: Int, at: Int) {
  require toggles(listed, count, at)
  decreases count

  claim any each in 0..listed.size { listed[each] == at }

  if listed[count - 1] != at { toggled_are_listed(listed, count - 1, at) }
}

proof fn row_factor_is_split(
  pending: model.Pending,
  zs: [Bool],
  before: [Bool],
  picks: [Bool],
  used: [u32],
  own: Int,
) {
  require pending.is_sound(),
    pending.has_sizes(),
    0 <= own < pending.count(),
    before.size == pending.count(),
    are_below(used, own)
  require pending.factors[own]
    == times_each(pending.measured[own], pending.factors, used, used.size)
  require is_row_split(pending, before, picks, own + 1), is_row_passed_on(zs, before, own, used)

  claim is_row_split(pending, zs, picks, own)

  (rest, listed, measured) = (
    factors_picked(pending, before, own),
    product_of(pending, used, used.size),
    pending.measured[own],
  )
  model.factors_commute(pending)
  prove every at in own..pending.count() { zs[at] == before[at] } by {
    if toggles(used, used.size, at) { toggled_are_listed(used, used.size, at) }
  }

  if before[own] {
    listed_factors_regroup(pending, measured, used, used.size)
    listed_are_picked(pending, used, used.size, own)
    model.choices_add(
      pending.factors,
      before,
      toggled(used, used.size, own),
      zs,
      own,
      pending.width(),
    )
    prove factors_picked(pending, zs, own) == rest.times(listed)
    prove factors_picked(pending, before, own + 1) == rest.times(measured.times(listed))
    model.measured_is_spanned(pending, own)
    model.parts_add(pending, rest, listed)
    model.parts_add(pending, measured, listed)
    model.parts_add(pending, rest, measured.times(listed))
  }
}

proof fn used_are_gained(table: Striped, zs: [Bool], before: [Bool], picks: [Bool], own: Int) {
  require table.is_valid(), 0 <= own < table.pending.size, before.size == table.pending.size

  spec (used, reaches) = (table.pending[own].used, table.factor_reaches())

  require are_gained(before, picks, reaches), is_row_passed_on(zs, before, own, used)

  claim are_gained(zs, picks, reaches)

  prove includes_all(reaches[own], table.pending, used, used.size)
  prove every at in 0..reaches.size {
    not model.is_picked(zs, at) or is_gained(reaches[at], picks, reaches)
  } by {
    if zs[at] and not before[at] { toggled_are_listed(used, used.size, at) }
  }
}

proof fn factor_is_split(
  table: Striped,
  of_z: [Bits],
  before: [Bits],
  of_factor: [Bits],
  band: Int,
  own: Int,
) {
  require table.is_valid(),
    0 <= own < table.pending.size,
    table.are_split(before, of_factor, band, own + 1)

  spec used = table.pending[own].used

  require is_passed_on(of_z, before, own, used, used.size)

  claim table.are_split(of_z, of_factor, band, own)

  prove every row in 0..band_size {
    is_row_split(
      table.waiting(),
      products.picks_of(of_z, row),
      products.picks_of(of_factor, row),
      own,
    )
      and are_gained(
        products.picks_of(of_z, row),
        products.picks_of(of_factor, row),
        table.factor_reaches(),
      )
  } by {
    (zs, was, picks) = (
      products.picks_of(of_z, row),
      products.picks_of(before, row),
      products.picks_of(of_factor, row),
    )
    row_factor_is_split(table.waiting(), zs, was, picks, used, own)
    used_are_gained(table, zs, was, picks, own)
  }
}

spec fn Striped.is_taken(self, takers: Takers, band: Int, row: Int) -> Bool {
  (picks, zs) = (products.picks_of(takers.of_factor, row), products.picks_of(takers.of_z, row))
  product = @waiting().clearing(@band_row(band, row))
  factors_picked(@waiting(), picks, @pending.size) == product
    and zs == @waiting().parts(product)
    and are_gained(zs, picks, @factor_reaches())
}

spec fn Striped.are_takers(self, takers: Takers, band: Int) -> Bool {
  takers.of_factor.size == @pending.size
    and takers.of_z.size == @pending.size
    and products.stay_within(takers.of_factor, @rows_from(band))
    and products.stay_within(takers.of_z, @rows_from(band))
    and @are_all_taken(takers, band)
}

spec fn Striped.are_all_taken(self, takers: Takers, band: Int) -> Bool {
  opaque

  every row in 0..band_size { @is_taken(takers, band, row) }
}

proof fn splitting_ends(table: Striped, takers: Takers, band: Int, end: Int) {
  require table.is_valid(),
    table.are_cleared(takers.of_factor, band, end),
    end >= table.qubit_count()
  require table.are_split(takers.of_z, takers.of_factor, band, 0)

  claim table.are_takers(takers, band)

  pending = table.waiting()

  model.choice_is_spanned(pending, [], 0)
  prove every row in 0..band_size { table.is_taken(takers, band, row) } by {
    (picks, zs, start) = (
      products.picks_of(takers.of_factor, row),
      products.picks_of(takers.of_z, row),
      table.band_row(band, row),
    )
    product = factors_picked(pending, picks, pending.count())
    prove is_row_split(pending, zs, picks, 0) and are_gained(zs, picks, table.factor_reaches())
    prove picks_before(pending, picks, end) == picks
    model.factors_span(pending, picks, pending.count())
    model.clearing_is_unique(pending, start, product)
  }
}

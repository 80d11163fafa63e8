// Why each row ends up multiplied by its choice of factors, by single picks or from the tables.

part of products

pub spec fn cell_at(cells: [Cell], at: Int) -> Cell { cells.get(at) else blank }

pub spec fn picks_of(takers: [Bits], row: Int) -> [Bool] {
  opaque

  claim result.size == takers.size
  claim every factor in 0..takers.size { result[factor] == has(takers[factor], row) }

  takers.map(rows => has(rows, row))
}

// Whether only the first `row_count` rows take anything.
pub spec fn stay_within(takers: [Bits], row_count: Int) -> Bool {
  opaque

  every factor in 0..takers.size {
    every row in row_count..band_size { not has(takers[factor], row) }
  }
}

pub spec fn can_multiply(bands: [Choices], row_count: Int, factor_count: Int) -> Bool {
  bands.size == (row_count + band_size - 1) / band_size and every at in 0..bands.size {
    bands[at].takers.size == factor_count
      and stay_within(bands[at].takers, row_count - at * band_size)
  }
}

pub spec fn sum_up_to(factors: [Cell], picks: [Bool], count: Int) -> Cell {
  decreases count

  if count <= 0 { return blank }
  before = sum_up_to(factors, picks, count - 1)
  if model.is_picked(picks, count - 1) { before.plus(cell_at(factors, count - 1)) } else { before }
}

// Whether multiplying the picked factors together flips the sign, in one stripe.
pub spec fn flips_among(factors: [Cell], picks: [Bool], count: Int) -> Bool {
  decreases count

  count > 0
    and flips_among(factors, picks, count - 1)
      != (model.is_picked(picks, count - 1)
        and sum_up_to(factors, picks, count - 1).flips(cell_at(factors, count - 1)))
}

// A dense band leaves out the flips among the factors, which `add_chosen` makes up for.
pub spec fn is_row_done(
  bits: Cell,
  is_flipped: Bool,
  before: Cell,
  picks: [Bool],
  factors: [Cell],
  count: Int,
  is_dense: Bool,
) -> Bool {
  bits == before.plus(sum_up_to(factors, picks, count))
    and is_flipped
      == (before.flips(sum_up_to(factors, picks, count))
        != (not is_dense and flips_among(factors, picks, count)))
}

spec fn is_done_in(
  cells: [Cell],
  flips: Bits,
  old_cells: [Cell],
  old_flips: Bits,
  first: Int,
  takers: [Bits],
  factors: [Cell],
  is_dense: Bool,
) -> Bool {
  opaque

  every row in 0..band_size {
    is_row_done(
      cell_at(cells, first + row),
      has(flips, row) != has(old_flips, row),
      cell_at(old_cells, first + row),
      picks_of(takers, row),
      factors,
      factors.size,
      is_dense,
    )
  }
}

spec fn is_same_in(cells: [Cell], old_cells: [Cell], first: Int) -> Bool {
  opaque

  every row in first..first + band_size { cell_at(cells, row) == cell_at(old_cells, row) }
}

spec fn is_same_outside(cells: [Cell], old_cells: [Cell], first: Int) -> Bool {
  cells.size == old_cells.size and every row in 0..cells.size {
    first <= row < first + band_size or cells[row] == old_cells[row]
  }
}

spec fn is_band_done(
  cells: [Cell],
  flips: Bits,
  old_cells: [Cell],
  old_flips: Bits,
  first: Int,
  takers: [Bits],
  factors: [Cell],
  is_dense: Bool,
) -> Bool {
  is_same_outside(cells, old_cells, first)
    and is_done_in(cells, flips, old_cells, old_flips, first, takers, factors, is_dense)
}

// The bands of one kind before `end` are done, and the others haven't changed.
spec fn is_pass_done(
  cells: [Cell],
  flips: [Bits],
  old_cells: [Cell],
  old_flips: [Bits],
  bands: [Choices],
  factors: [Cell],
  end: Int,
  is_dense: Bool,
) -> Bool {
  cells.size == old_cells.size
    and flips.size == bands.size
    and old_flips.size == bands.size
    and every at in 0..bands.size {
      if at < end and (bands[at].plan is :dense(_)) == is_dense {
        is_done_in(
          cells,
          flips[at],
          old_cells,
          old_flips[at],
          at * band_size,
          bands[at].takers,
          factors,
          is_dense,
        )
      } else {
        flips[at] == old_flips[at] and is_same_in(cells, old_cells, at * band_size)
      }
    }
}

pub spec fn are_multiplied(
  cells: [Cell],
  flips: [Bits],
  old_cells: [Cell],
  old_flips: [Bits],
  bands: [Choices],
  factors: [Cell],
) -> Bool {
  opaque

  flips.size == bands.size and old_flips.size == bands.size and every at in 0..bands.size {
    is_done_in(
      cells,
      flips[at],
      old_cells,
      old_flips[at],
      at * band_size,
      bands[at].takers,
      factors,
      bands[at].plan is :dense(_),
    )
  }
}

proof fn same_cells_are_done(
  cells: [Cell],
  old_cells: [Cell],
  other: [Cell],
  old_other: [Cell],
  flips: Bits,
  old_flips: Bits,
  first: Int,
  takers: [Bits],
  factors: [Cell],
  is_dense: Bool,
) {
  require is_same_in(cells, other, first), is_same_in(old_other, old_cells, first)
  require is_done_in(other, flips, old_other, old_flips, first, takers, factors, is_dense)

  claim is_done_in(cells, flips, old_cells, old_flips, first, takers, factors, is_dense)
}

proof fn band_is_done(
  cells: [Cell],
  flips: [Bits],
  before: [Cell],
  flips_before: [Bits],
  old_cells: [Cell],
  old_flips: [Bits],
  bands: [Choices],
  factors: [Cell],
  done: Int,
  is_dense: Bool,
) {
  require 0 <= done < bands.size, (bands[done].plan is :dense(_)) == is_dense
  require is_pass_done(before, flips_before, old_cells, old_flips, bands, factors, done, is_dense)
  require flips.size == bands.size,
    every at in 0..flips.size { at == done or flips[at] == flips_before[at] }
  require is_band_done(
    cells,
    flips[done],
    before,
    flips_before[done],
    done * band_size,
    bands[done].takers,
    factors,
    is_dense,
  )

  claim is_pass_done(cells, flips, old_cells, old_flips, bands, factors, done + 1, is_dense)

  prove every at in 0..bands.size {
    if at < done + 1 and (bands[at].plan is :dense(_)) == is_dense {
      is_done_in(
        cells,
        flips[at],
        old_cells,
        old_flips[at],
        at * band_size,
        bands[at].takers,
        factors,
        is_dense,
      )
    } else {
      flips[at] == old_flips[at] and is_same_in(cells, old_cells, at * band_size)
    }
  } by {
    first = at * band_size
    if at != done { prove is_same_in(cells, before, first) }
  }
}

proof fn passes_add_up(
  cells: [Cell],
  flips: [Bits],
  middle: [Cell],
  middle_flips: [Bits],
  old_cells: [Cell],
  old_flips: [Bits],
  bands: [Choices],
  factors: [Cell],
) {
  require is_pass_done(
    middle, middle_flips, old_cells, old_flips, bands, factors, bands.size, false,
  )
  require is_pass_done(cells, flips, middle, middle_flips, bands, factors, bands.size, true)

  claim are_multiplied(cells, flips, old_cells, old_flips, bands, factors)

  prove every at in 0..bands.size {
    is_done_in(
      cells,
      flips[at],
      old_cells,
      old_flips[at],
      at * band_size,
      bands[at].takers,
      factors,
      bands[at].plan is :dense(_),
    )
  } by {
    if bands[at].plan is :dense(_) {
      same_cells_are_done(
        cells,
        old_cells,
        cells,
        middle,
        flips[at],
        old_flips[at],
        at * band_size,
        bands[at].takers,
        factors,
        true,
      )
    }
  }
}

pub proof fn unpicked_add_nothing(factors: [Cell], picks: [Bool], from: Int, to: Int) {
  require 0 <= from <= to,
    every at in from..to {
      not model.is_picked(picks, at) or cell_at(factors, at) == blank
    }

  decreases to

  claim sum_up_to(factors, picks, to) == sum_up_to(factors, picks, from)
  claim flips_among(factors, picks, to) == flips_among(factors, picks, from)

  if to > from {
    unpicked_add_nothing(factors, picks, from, to - 1)
    cell.blank_adds_nothing(sum_up_to(factors, picks, from))
  }
}

// The sparse plan.

spec fn takes_any(takers: [Bits], row: Int, count: Int) -> Bool {
  decreases count

  0 < count <= takers.size and (has(takers[count - 1], row) or takes_any(takers, row, count - 1))
}

proof fn takers_are_found(takers: [Bits], row: Int, count: Int) {
  require count <= takers.size
  decreases count

  claim takes_any(takers, row, count) == any factor in 0..count { has(takers[factor], row) }

  if count > 0 { takers_are_found(takers, row, count - 1) }
}

// Picks are in the order of their keys.
spec fn Pick.key(self) -> Int { Int(@factor) * band_size + Int(@row) }

spec fn key_after(picks: [Pick], count: Int) -> Int {
  if 0 < count <= picks.size { picks[count - 1].key() + 1 } else { 0 }
}

spec fn is_taken(takers: [Bits], key: Int) -> Bool {
  opaque

  0 <= key < takers.size * band_size and has(takers[key / band_size], key % band_size)
}

spec fn none_taken(takers: [Bits], from: Int, to: Int) -> Bool {
  opaque

  from <= to and every key in from..to { not is_taken(takers, key) }
}

spec fn is_next_pick(picks: [Pick], takers: [Bits], at: Int) -> Bool {
  0 <= at < picks.size
    and picks[at].row < band_size
    and picks[at].factor < takers.size
    and has(takers[picks[at].factor], picks[at].row)
    and none_taken(takers, key_after(picks, at), picks[at].key())
}

spec fn are_listed(picks: [Pick], takers: [Bits], end: Int) -> Bool {
  opaque

  (every at in 0..picks.size { is_next_pick(picks, takers, at) })
    and none_taken(takers, key_after(picks, picks.size), end)
}

spec fn is_mask_of(choice: u64, picks: [Bool]) -> Bool {
  opaque

  every factor in 0..64 { has_bit(choice, factor) == model.is_picked(picks, factor) }
}

spec fn is_group(group: Group, takers: [Bits], lane: Int) -> Bool {
  opaque

  every bit in 0..64 {
    is_mask_of(group.of_row[bit], picks_of(takers, 64 * lane + bit))
      and has_bit(group.rows, bit) == takes_any(takers, 64 * lane + bit, takers.size)
  }
}

spec fn are_groups(groups: [Group], takers: [Bits]) -> Bool {
  groups.size == lanes and every lane in 0..lanes { is_group(groups[lane], takers, lane) }
}

spec fn is_plan_for(plan: Plan, takers: [Bits]) -> Bool {
  match plan {
    :sparse(picks) => are_listed(picks, takers, takers.size * band_size)
    :dense(groups) => are_groups(groups, takers)
  }
}

proof fn key_is_taken(takers: [Bits], factor: Int, row: Int) {
  require 0 <= factor < takers.size, 0 <= row < band_size

  claim is_taken(takers, factor * band_size + row) == has(takers[factor], row)
}

proof fn idle_lanes_are_listed(picks: [Pick], takers: [Bits], factor: Int, done: Int, next: Int) {
  require 0 <= factor < takers.size,
    0 <= done <= next <= lanes,
    every lane in done..next { takers[factor][lane] == 0 }
  require are_listed(picks, takers, factor * band_size + 64 * done)

  claim are_listed(picks, takers, factor * band_size + 64 * next)
}

proof fn idle_bits_are_listed(
  picks: [Pick],
  takers: [Bits],
  factor: Int,
  lane: Int,
  done: Int,
  next: Int,
) {
  spec first = factor * band_size + 64 * lane

  require 0 <= factor < takers.size,
    0 <= lane < lanes,
    next <= 64,
    skips_bits(takers[factor][lane], done, next)
  require are_listed(picks, takers, first + done)

  claim are_listed(picks, takers, first + next)
}

proof fn pick_is_listed(picks: [Pick], takers: [Bits], pick: Pick) {
  require are_listed(picks, takers, pick.key()),
    pick.row < band_size,
    pick.factor < takers.size,
    has(takers[pick.factor], pick.row)

  spec longer = picks + [pick]

  claim are_listed(longer, takers, pick.key() + 1)
}

// How many of the factors a row has been through, once the picks before that key are done.
spec fn factors_done(key: Int, row: Int) -> Int { (key - row + band_size - 1) / band_size }

spec fn is_picked_up_to(
  key: Int,
  cells: [Cell],
  flips: Bits,
  old_cells: [Cell],
  old_flips: Bits,
  first: Int,
  takers: [Bits],
  factors: [Cell],
) -> Bool {
  opaque

  is_same_outside(cells, old_cells, first) and every row in 0..band_size {
    is_row_done(
      cell_at(cells, first + row),
      has(flips, row) != has(old_flips, row),
      cell_at(old_cells, first + row),
      picks_of(takers, row),
      factors,
      factors_done(key, row),
      false,
    )
  }
}

proof fn picking_starts(cells: [Cell], flips: Bits, first: Int, takers: [Bits], factors: [Cell]) {
  claim is_picked_up_to(0, cells, flips, cells, flips, first, takers, factors)
}

proof fn idle_keys_are_picked(
  done: Int,
  next: Int,
  cells: [Cell],
  flips: Bits,
  old_cells: [Cell],
  old_flips: Bits,
  first: Int,
  takers: [Bits],
  factors: [Cell],
) {
  require is_picked_up_to(done, cells, flips, old_cells, old_flips, first, takers, factors),
    none_taken(takers, done, next),
    done >= 0

  claim is_picked_up_to(next, cells, flips, old_cells, old_flips, first, takers, factors)

  prove every row in 0..band_size {
    is_row_done(
      cell_at(cells, first + row),
      has(flips, row) != has(old_flips, row),
      cell_at(old_cells, first + row),
      picks_of(takers, row),
      factors,
      factors_done(next, row),
      false,
    )
  } by {
    prove every factor in factors_done(done, row)..factors_done(next, row) {
      not model.is_picked(picks_of(takers, row), factor)
    } by {
      prove not is_taken(takers, factor * band_size + row)
    }

    unpicked_add_nothing(
      factors,
      picks_of(takers, row),
      factors_done(done, row),
      factors_done(next, row),
    )
  }
}

proof fn next_pick(
  cells: [Cell],
  flips: Bits,
  old_cells: [Cell],
  old_flips: Bits,
  first: Int,
  takers: [Bits],
  factors: [Cell],
  picks: [Pick],
  at: Int,
) {
  require are_listed(picks, takers, takers.size * band_size),
    0 <= at < picks.size,
    stay_within(takers, cells.size - first)
  require is_picked_up_to(
    key_after(picks, at),
    cells,
    flips,
    old_cells,
    old_flips,
    first,
    takers,
    factors,
  )

  claim is_next_pick(picks, takers, at) and first + picks[at].row < cells.size
  claim is_picked_up_to(picks[at].key(), cells, flips, old_cells, old_flips, first, takers, factors)

  idle_keys_are_picked(
    key_after(picks, at),
    picks[at].key(),
    cells,
    flips,
    old_cells,
    old_flips,
    first,
    takers,
    factors,
  )
}

proof fn pick_is_done(
  cells: [Cell],
  flips: Bits,
  before: [Cell],
  flips_before: Bits,
  old_cells: [Cell],
  old_flips: Bits,
  first: Int,
  takers: [Bits],
  factors: [Cell],
  pick: Pick,
) {
  require is_picked_up_to(
    pick.key(),
    before,
    flips_before,
    old_cells,
    old_flips,
    first,
    takers,
    factors,
  )
  require pick.row < band_size,
    pick.factor < takers.size,
    takers.size == factors.size,
    has(takers[pick.factor], pick.row),
    first >= 0,
    first + pick.row < before.size

  spec (left, right) = (before[first + pick.row], factors[pick.factor])

  require cells == before.with_item_at(first + pick.row, left.plus(right))
  require every row in 0..band_size {
    has(flips, row) == (has(flips_before, row) != (row == pick.row and left.flips(right)))
  }

  claim is_picked_up_to(pick.key() + 1, cells, flips, old_cells, old_flips, first, takers, factors)

  prove every row in 0..band_size {
    is_row_done(
      cell_at(cells, first + row),
      has(flips, row) != has(old_flips, row),
      cell_at(old_cells, first + row),
      picks_of(takers, row),
      factors,
      factors_done(pick.key() + 1, row),
      false,
    )
  } by {
    (start, picks) = (cell_at(old_cells, first + row), picks_of(takers, row))
    prove is_row_done(
      cell_at(before, first + row),
      has(flips_before, row) != has(old_flips, row),
      start,
      picks,
      factors,
      factors_done(pick.key(), row),
      false,
    )
    if row == pick.row {
      sum = sum_up_to(factors, picks, pick.factor)
      prove sum_up_to(factors, picks, pick.factor + 1) == sum.plus(right)
      cell.sums_regroup(start, sum, right)
      cell.flip_is_linear(start, sum, right)
      cell.flip_is_linear(sum, right, start)
    }
  }
}

proof fn picking_ends(
  cells: [Cell],
  flips: Bits,
  old_cells: [Cell],
  old_flips: Bits,
  first: Int,
  takers: [Bits],
  factors: [Cell],
  picks: [Pick],
) {
  require are_listed(picks, takers, takers.size * band_size), takers.size == factors.size
  require is_picked_up_to(
    key_after(picks, picks.size),
    cells,
    flips,
    old_cells,
    old_flips,
    first,
    takers,
    factors,
  )

  claim is_band_done(cells, flips, old_cells, old_flips, first, takers, factors, false)

  idle_keys_are_picked(
    key_after(picks, picks.size),
    takers.size * band_size,
    cells,
    flips,
    old_cells,
    old_flips,
    first,
    takers,
    factors,
  )
}

proof fn sparse_bands_are_empty(cells: [Cell], flips: [Bits], bands: [Choices], factors: [Cell]) {
  require flips.size == bands.size, can_multiply(bands, cells.size, factors.size)
  require every band in bands { band.is_dense() or band.is_empty() }

  claim is_pass_done(cells, flips, cells, flips, bands, factors, bands.size, false)

  prove every at in 0..bands.size {
    bands[at].plan is :dense(_)
      or is_done_in(
        cells,
        flips[at],
        cells,
        flips[at],
        at * band_size,
        bands[at].takers,
        factors,
        false,
      )
  } by {
    if bands[at].plan is :sparse(picks) {
      picking_starts(cells, flips[at], at * band_size, bands[at].takers, factors)
      picking_ends(
        cells,
        flips[at],
        cells,
        flips[at],
        at * band_size,
        bands[at].takers,
        factors,
        picks,
      )
    }
  }
}

pub proof fn empty_band_picks_nothing(band: Choices, row: Int) {
  require band.is_empty(), 0 <= row < band_size

  claim every factor in 0..band.takers.size { not has(band.takers[factor], row) } by {
    key_is_taken(band.takers, factor, row)
  }
}

// The dense plan.

proof fn transposed_is_group(
  group: Group,
  by_factor: Square,
  takers: [Bits],
  rows: Bits,
  lane: Int,
) {
  require takers.size <= max_factors, 0 <= lane < lanes, group.rows == rows[lane]
  require every row in 0..band_size { has(rows, row) == takes_any(takers, row, takers.size) }
  require every factor in 0..64 {
    by_factor[factor] == if factor < takers.size { takers[factor][lane] } else { 0 }
  }

  require every row in 0..64 {
    every factor in 0..64 {
      has_bit(group.of_row[row], factor) == has_bit(by_factor[factor], row)
    }
  }

  claim is_group(group, takers, lane)
}

spec fn entry_at(tables: Tables, entry: Int) -> Bits {
  opaque

  if not 0 <= entry < table_count * table_size { return no_bits }
  at = entry * lanes
  [
    tables[at],
    tables[at + 1],
    tables[at + 2],
    tables[at + 3],
    tables[at + 4],
    tables[at + 5],
    tables[at + 6],
    tables[at + 7],
  ]
}

spec fn entry_in(xs: Tables, zs: Tables, entry: Int) -> Cell {
  Cell { x: entry_at(xs, entry), z: entry_at(zs, entry) }
}

// How many entries a table has, with that many factors.
spec fn two_to(count: Int) -> Int {
  if count <= 0 {
    1
  } else if count == 1 {
    2
  } else if count == 2 {
    4
  } else if count == 3 {
    8
  } else {
    16
  }
}

// The sum of those of a table's factors whose bits are set in the digit.
spec fn digit_sum(factors: [Cell], table: Int, digit: Int) -> Cell {
  decreases digit

  if digit <= 0 { return blank }
  last = if digit >= 8 { 3 } else if digit >= 4 { 2 } else if digit >= 2 { 1 } else { 0 }
  digit_sum(factors, table, digit - two_to(last))
    .plus(cell_at(factors, factors_per_table * table + last))
}

spec fn are_tabled(xs: Tables, zs: Tables, factors: [Cell], count: Int) -> Bool {
  opaque

  every table in 0..table_count {
    every digit in 0..two_to(count - factors_per_table * table) {
      entry_in(xs, zs, table * table_size + digit) == digit_sum(factors, table, digit)
    }
  }
}

spec fn are_extended(
  xs: Tables,
  zs: Tables,
  old_xs: Tables,
  old_zs: Tables,
  factor: Cell,
  first: Int,
  known: Int,
  done: Int,
) -> Bool {
  every entry in 0..table_count * table_size {
    entry_in(xs, zs, entry)
      == if first + known <= entry < first + known + done {
        factor.plus(entry_in(old_xs, old_zs, entry - known))
      } else {
        entry_in(old_xs, old_zs, entry)
      }
  }
}

proof fn tables_grow(
  xs: Tables,
  zs: Tables,
  old_xs: Tables,
  old_zs: Tables,
  factors: [Cell],
  at: Int,
) {
  require 0 <= at < factors.size <= max_factors, are_tabled(old_xs, old_zs, factors, at)

  spec (own, known) = (at / factors_per_table, two_to(at % factors_per_table))

  require are_extended(xs, zs, old_xs, old_zs, factors[at], own * table_size, known, known)

  claim are_tabled(xs, zs, factors, at + 1)

  prove every table in 0..table_count {
    every digit in 0..two_to(at + 1 - factors_per_table * table) {
      entry_in(xs, zs, table * table_size + digit) == digit_sum(factors, table, digit)
    }
  }
}

// The number that the first `count` of a table's bits make.
spec fn low_digit(choice: u64, table: Int, count: Int) -> Int {
  Int(count > 0 and has_bit(choice, 4 * table))
    + 2 * Int(count > 1 and has_bit(choice, 4 * table + 1))
    + 4 * Int(count > 2 and has_bit(choice, 4 * table + 2))
    + 8 * Int(count > 3 and has_bit(choice, 4 * table + 3))
}

spec fn digit_of(choice: u64, table: Int) -> Int {
  opaque

  claim 0 <= result < table_size

  low_digit(choice, table, factors_per_table)
}

proof fn rotation_finds_digit(choice: u64, table: Size) {
  require table < table_count

  claim Int(choice.rotate_left(3).rotate_right(table * factors_per_table) & 120)
    == digit_of(choice, table) * lanes

  prove Int(choice.rotate_left(3).rotate_right(table * factors_per_table) & 120)
    == low_digit(choice, table, 4) * lanes by bits
}

proof fn digit_extends_sum(factors: [Cell], picks: [Bool], choice: u64, table: Int, count: Int) {
  require is_mask_of(choice, picks), 0 <= table < table_count, 0 <= count <= factors_per_table
  decreases count

  spec (first, digit) = (factors_per_table * table, low_digit(choice, table, count))

  claim sum_up_to(factors, picks, first + count)
    == sum_up_to(factors, picks, first).plus(digit_sum(factors, table, digit))

  if count == 0 {
    cell.blank_adds_nothing(sum_up_to(factors, picks, first))
  } else {
    (earlier, last) = (low_digit(choice, table, count - 1), cell_at(factors, first + count - 1))
    digit_extends_sum(factors, picks, choice, table, count - 1)
    prove has_bit(choice, first + count - 1) == model.is_picked(picks, first + count - 1)

    cell.sums_regroup(sum_up_to(factors, picks, first), digit_sum(factors, table, earlier), last)
  }
}

proof fn entry_extends_sum(
  xs: Tables,
  zs: Tables,
  factors: [Cell],
  picks: [Bool],
  choice: u64,
  table: Int,
) {
  require are_tabled(xs, zs, factors, factors.size),
    is_mask_of(choice, picks),
    picks.size == factors.size,
    0 <= table < table_count

  claim sum_up_to(factors, picks, factors_per_table * (table + 1))
    == sum_up_to(factors, picks, factors_per_table * table)
      .plus(entry_in(xs, zs, table * table_size + digit_of(choice, table)))

  digit_extends_sum(factors, picks, choice, table, factors_per_table)
}

spec fn lack_xs(factors: [Cell]) -> Bool {
  every factor in factors { factor.x == no_bits }
}

proof fn sum_lacks_xs(left: Cell, factors: [Cell], picks: [Bool], count: Int) {
  require lack_xs(factors)
  decreases count

  spec sum = sum_up_to(factors, picks, count)

  claim sum.x == no_bits and left.plus(sum).x == left.x and not left.flips(sum)

  if count > 0 { sum_lacks_xs(left, factors, picks, count - 1) }
  cell.blank_adds_nothing(blank)
  cell.blank_adds_nothing(left)
}

spec fn sum_for(takers: [Bits], factors: [Cell], row: Int) -> Cell {
  sum_up_to(factors, picks_of(takers, row), factors.size)
}

// The band's rows in `from..to` have their sums, and no other row has changed.
spec fn are_summed(
  cells: [Cell],
  old_cells: [Cell],
  first: Int,
  takers: [Bits],
  factors: [Cell],
  from: Int,
  to: Int,
) -> Bool {
  opaque

  is_same_outside(cells, old_cells, first) and every row in 0..band_size {
    cell_at(cells, first + row)
      == if from <= row < to {
        cell_at(old_cells, first + row).plus(sum_for(takers, factors, row))
      } else {
        cell_at(old_cells, first + row)
      }
  }
}

spec fn are_flipped(
  flipped: u64,
  old_cells: [Cell],
  first: Int,
  takers: [Bits],
  factors: [Cell],
  from: Int,
  count: Int,
) -> Bool {
  opaque

  every bit in 0..64 {
    has_bit(flipped, bit)
      == (bit < count
        and cell_at(old_cells, first + from + bit).flips(sum_for(takers, factors, from + bit)))
  }
}

proof fn row_has_choice(group: Group, takers: [Bits], word: Int, bit: Int, row_count: Int) {
  require is_group(group, takers, word),
    0 <= word < lanes,
    0 <= bit < 64,
    has_bit(group.rows, bit),
    stay_within(takers, row_count)

  claim is_mask_of(group.of_row[bit], picks_of(takers, 64 * word + bit))
    and 64 * word + bit < row_count

  takers_are_found(takers, 64 * word + bit, takers.size)
}

proof fn idle_rows_are_summed(
  cells: [Cell],
  old_cells: [Cell],
  flipped: u64,
  first: Int,
  takers: [Bits],
  factors: [Cell],
  group: Group,
  word: Int,
  done: Int,
  next: Int,
) {
  require is_group(group, takers, word),
    0 <= word < lanes,
    skips_bits(group.rows, done, next),
    next <= 64,
    takers.size == factors.size
  require are_summed(cells, old_cells, first, takers, factors, 64 * word, 64 * word + done)
  require are_flipped(flipped, old_cells, first, takers, factors, 64 * word, done)

  claim are_summed(cells, old_cells, first, takers, factors, 64 * word, 64 * word + next)
  claim are_flipped(flipped, old_cells, first, takers, factors, 64 * word, next)

  prove every row in 64 * word + done..64 * word + next {
    cell_at(old_cells, first + row).plus(sum_for(takers, factors, row))
        == cell_at(old_cells, first + row)
      and not cell_at(old_cells, first + row).flips(sum_for(takers, factors, row))
  } by {
    takers_are_found(takers, row, takers.size)
    unpicked_add_nothing(factors, picks_of(takers, row), 0, factors.size)
    cell.blank_adds_nothing(cell_at(old_cells, first + row))
  }
}

proof fn row_is_summed(
  cells: [Cell],
  flipped: u64,
  before: [Cell],
  flipped_before: u64,
  old_cells: [Cell],
  first: Int,
  takers: [Bits],
  factors: [Cell],
  from: Int,
  bit: Int,
) {
  spec (row, sum) = (first + from + bit, sum_for(takers, factors, from + bit))

  require first >= 0, from >= 0, 0 <= bit < 64, from + 64 <= band_size, row < before.size
  require are_summed(before, old_cells, first, takers, factors, from, from + bit),
    are_flipped(flipped_before, old_cells, first, takers, factors, from, bit)
  require cells == before.with_item_at(row, before[row].plus(sum))
  require flipped == flipped_before | (u64(Int(before[row].flips(sum))) << bit)

  claim are_summed(cells, old_cells, first, takers, factors, from, from + bit + 1)
  claim are_flipped(flipped, old_cells, first, takers, factors, from, bit + 1)

  prove cell_at(before, first + (from + bit)) == cell_at(old_cells, first + (from + bit))
}

proof fn groups_are_done(
  cells: [Cell],
  flips: Bits,
  old_cells: [Cell],
  old_flips: Bits,
  first: Int,
  takers: [Bits],
  factors: [Cell],
) {
  require are_summed(cells, old_cells, first, takers, factors, 0, band_size)
  require every lane in 0..lanes {
    are_flipped(flips[lane] ^ old_flips[lane], old_cells, first, takers, factors, 64 * lane, 64)
  }

  claim is_band_done(cells, flips, old_cells, old_flips, first, takers, factors, true)

  prove every row in 0..band_size {
    is_row_done(
      cell_at(cells, first + row),
      has(flips, row) != has(old_flips, row),
      cell_at(old_cells, first + row),
      picks_of(takers, row),
      factors,
      factors.size,
      true,
    )
  } by {
    (lane, bit) = (row / 64, row % 64)
    prove has_bit(flips[lane] ^ old_flips[lane], bit)
      == cell_at(old_cells, first + row).flips(sum_for(takers, factors, row))
  }
}

// The factors' own signs.

// The crossings of the factors from `first` on have gained this stripe's.
pub spec fn are_crossed(after: Square, before: Square, factors: [Cell], first: Int) -> Bool {
  opaque

  every i in 0..64 {
    every j in 0..64 {
      has_bit(after[i], j)
        == (has_bit(before[i], j)
          != (first <= i < j < factors.size and factors[i].flips(factors[j])))
    }
  }
}

proof fn factor_is_crossed(
  after: Square,
  before: Square,
  start: Square,
  factors: [Cell],
  with_x: u64,
  at: Int,
) {
  require 0 <= at < factors.size <= 64, are_crossed(before, start, factors, at + 1)
  require every bit in 0..64 {
    has_bit(with_x, bit) == (at < bit < factors.size and factors[bit].x != no_bits)
  }

  require every i in 0..64 { i == at or after[i] == before[i] }
  require every j in 0..64 {
    has_bit(after[at], j)
      == (has_bit(before[at], j)
        != (factors[at].z != no_bits
          and has_bit(with_x, j)
          and factors[at].flips(cell_at(factors, j))))
  }

  claim are_crossed(after, start, factors, at)

  prove every i in 0..64 {
    every j in 0..64 {
      has_bit(after[i], j)
        == (has_bit(start[i], j) != (at <= i < j < factors.size and factors[i].flips(factors[j])))
    }
  }
}

spec fn is_crossing(crossings: u64, factors: [Pauli], factor: Int, end: Int) -> Bool {
  every later in 0..64 {
    has_bit(crossings, later)
      == (0 <= factor < later < factors.size
        and model.flips_up_to(factors[factor].cells, factors[later].cells, end))
  }
}

pub spec fn Signs.has_turns_of(self, factors: [Pauli]) -> Bool {
  @turns.size == factors.size
    and every at in 0..factors.size { @turns[at] % 4 == factors[at].phase }
}

pub spec fn Signs.suit(self, band: Choices) -> Bool {
  model.have_width(@factors, @width)
    and band.takers.size == @factors.size
    and @has_turns_of(@factors)
    and (band.plan is :sparse(_) or @has_crossings_of(@factors, @width))
}

// Whether the stripes before `end` have been added.
pub spec fn Signs.has_crossings_of(self, factors: [Pauli], end: Int) -> Bool {
  opaque

  every factor in 0..64 { is_crossing(@crossings[factor], factors, factor, end) }
}

pub spec fn are_cells_of(cells: [Cell], factors: [Pauli], stripe: Int) -> Bool {
  cells.size == factors.size and every at in 0..cells.size { cells[at] == factors[at].cell(stripe) }
}

pub spec fn are_blank_in(factors: [Pauli], stripe: Int) -> Bool {
  every at in 0..factors.size { factors[at].cell(stripe) == blank }
}

pub proof fn signs_start(signs: Signs, factors: [Pauli]) {
  require signs.crossings == cell.empty_square

  claim signs.has_crossings_of(factors, 0)
}

pub proof fn stripe_is_crossed(
  after: Signs,
  before: Signs,
  cells: [Cell],
  factors: [Pauli],
  stripe: Int,
  width: Int,
) {
  require model.have_width(factors, width),
    0 <= stripe < width,
    are_cells_of(cells, factors, stripe)
  require before.has_crossings_of(factors, stripe),
    are_crossed(after.crossings, before.crossings, cells, 0)

  claim after.has_crossings_of(factors, stripe + 1)
}

pub proof fn blank_stripes_are_crossed(
  signs: Signs,
  factors: [Pauli],
  done: Int,
  next: Int,
  width: Int,
) {
  require model.have_width(factors, width),
    0 <= done <= next <= width,
    signs.has_crossings_of(factors, done)
  require every stripe in done..next { are_blank_in(factors, stripe) }

  claim signs.has_crossings_of(factors, next)

  prove every i in 0..64 {
    every j in 0..64 {
      has_bit(signs.crossings[i], j)
        == (i < j < factors.size and model.flips_up_to(factors[i].cells, factors[j].cells, next))
    }
  } by {
    if i < j < factors.size {
      model.quiet_cells_flip_nothing(factors[i].cells, factors[j].cells, done, next)
    }
  }
}

pub spec fn turn_sum(factors: [Pauli], picks: [Bool], count: Int) -> Int {
  decreases count
  claim result >= 0

  if not 0 < count <= factors.size { return 0 }
  turn_sum(factors, picks, count - 1)
    + if model.is_picked(picks, count - 1) { max(0, factors[count - 1].phase) } else { 0 }
}

// What `add_chosen` adds to a row's phase.
pub spec fn Choices.own_turns(self, factors: [Pauli], row: Int, width: Int) -> Int {
  picks = picks_of(@takers, row)
  if @plan is :dense(_) {
    model.chosen(factors, picks, 0, factors.size, width).phase
  } else {
    turn_sum(factors, picks, factors.size)
  }
}

// In a dense band, what has been added and the phase of the remaining factors' product make up the
// phase of the whole product.
spec fn has_turns_before(
  phases: Phases,
  start: Phases,
  band: Choices,
  factors: [Pauli],
  count: Int,
  width: Int,
) -> Bool {
  opaque

  every row in 0..band_size {
    has_row_turns(
      phases.value(row),
      start.value(row),
      picks_of(band.takers, row),
      factors,
      count,
      width,
      band.plan is :dense(_),
    )
  }
}

spec fn has_row_turns(
  value: Int,
  start: Int,
  picks: [Bool],
  factors: [Pauli],
  count: Int,
  width: Int,
  is_dense: Bool,
) -> Bool {
  if is_dense {
    (value + model.chosen(factors, picks, count, factors.size, width).phase) % 4
      == (start + model.chosen(factors, picks, 0, factors.size, width).phase) % 4
  } else {
    value == (start + turn_sum(factors, picks, count)) % 4
  }
}

// Whether the factor flips the sign of the product of a row's later factors, up to `end`.
spec fn crosses_later(
  takers: [Bits],
  factors: [Pauli],
  factor: Int,
  row: Int,
  end: Int,
  width: Int,
) -> Bool {
  0 <= factor < factors.size
    and model.flips(
      factors[factor].cells,
      model.chosen(factors, picks_of(takers, row), factor + 1, end, width).cells,
    )
}

spec fn are_crossing(
  crossed: Bits,
  takers: [Bits],
  factors: [Pauli],
  factor: Int,
  end: Int,
  width: Int,
) -> Bool {
  opaque

  every row in 0..band_size {
    has(crossed, row) == crosses_later(takers, factors, factor, row, end, width)
  }
}

proof fn crossing_starts(takers: [Bits], factors: [Pauli], factor: Int, width: Int) {
  require model.have_width(factors, width), 0 <= factor < factors.size

  claim are_crossing(no_bits, takers, factors, factor, 0, width)

  model.identity_is_neutral(factors[factor], width)
}

proof fn next_crossing(
  crossed: Bits,
  takers: [Bits],
  factors: [Pauli],
  factor: Int,
  later: Int,
  width: Int,
) {
  require model.have_width(factors, width),
    0 <= factor < factors.size,
    0 <= later < factors.size,
    takers.size == factors.size
  require are_crossing(crossed, takers, factors, factor, later, width)

  spec is_crossed =
    factor < later and model.flips_up_to(factors[factor].cells, factors[later].cells, width)
  spec after = if is_crossed { cell.xor(crossed, takers[later]) } else { crossed }

  claim are_crossing(after, takers, factors, factor, later + 1, width)

  prove every row in 0..band_size {
    has(after, row) == crosses_later(takers, factors, factor, row, later + 1, width)
  } by {
    model.flips_are_linear_on_right(
      model.chosen(factors, picks_of(takers, row), factor + 1, later, width),
      factors[later],
      factors[factor].cells,
    )
  }
}

proof fn crossing_goes_on(
  crossed: Bits,
  takers: [Bits],
  crossings: u64,
  factors: [Pauli],
  factor: Int,
  done: Int,
  next: Int,
  width: Int,
) {
  require model.have_width(factors, width),
    0 <= factor < factors.size,
    takers.size == factors.size <= 64,
    next <= factors.size
  require is_crossing(crossings, factors, factor, width),
    skips_bits(crossings, done, next),
    are_crossing(crossed, takers, factors, factor, done, width)
  decreases next

  claim are_crossing(crossed, takers, factors, factor, next, width)

  if next > done {
    crossing_goes_on(crossed, takers, crossings, factors, factor, done, next - 1, width)
    next_crossing(crossed, takers, factors, factor, next - 1, width)
  }
}

proof fn factor_turns_are_added(
  after: Phases,
  turned: Phases,
  before: Phases,
  start: Phases,
  band: Choices,
  factors: [Pauli],
  factor: Int,
  width: Int,
) {
  require model.have_width(factors, width),
    0 <= factor < factors.size,
    band.takers.size == factors.size
  require has_turns_before(before, start, band, factors, factor, width), after.ones == turned.ones
  require every row in 0..band_size {
    turned.value(row)
      == (before.value(row) + if has(band.takers[factor], row) { factors[factor].phase } else { 0 })
        % 4
  }

  require every row in 0..band_size {
    has(after.twos, row)
      == (has(turned.twos, row)
        != (band.plan is :dense(_)
          and has(band.takers[factor], row)
          and crosses_later(band.takers, factors, factor, row, factors.size, width)))
  }

  claim has_turns_before(after, start, band, factors, factor + 1, width)

  prove every row in 0..band_size {
    has_row_turns(
      after.value(row),
      start.value(row),
      picks_of(band.takers, row),
      factors,
      factor + 1,
      width,
      band.plan is :dense(_),
    )
  } by {
    picks = picks_of(band.takers, row)
    is_flipped = band.plan is :dense(_)
      and has(band.takers[factor], row)
      and crosses_later(band.takers, factors, factor, row, factors.size, width)
    prove has_row_turns(
      before.value(row),
      start.value(row),
      picks,
      factors,
      factor,
      width,
      band.plan is :dense(_),
    )
    prove after.value(row) == (turned.value(row) + 2 * Int(is_flipped)) % 4
    model.first_factor_splits(factors, picks, factor, factors.size, width)
    model.product_parts(
      factors[factor],
      model.chosen(factors, picks, factor + 1, factors.size, width),
    )
  }
}

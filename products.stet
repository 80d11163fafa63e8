// Multiplies each of many rows by its own choice among up to 64 factors, in the factors' order.
//
// Rows are handled in bands of 512, so that one vector has a bit for each row of a band.

import masks
import ./cell {
  Bits, Cell, Square, Turns, bit_of, blank, cell_width, each_set_bit, has_any, lane_of, lanes,
  no_bits, parity, has, skips_bits,
}
import ./model { Pauli }

part proofs/jobs
part proofs/products

pub const max_factors = 64
pub const band_size = cell_width

// Which factors a band's rows take. `takers` has a mask of rows for each factor, and `plan` says
// the same in the form that's quickest to carry out.
pub type Choices { pub readonly takers: List<Bits>, plan: Plan }
  claim @takers.size <= max_factors and is_plan_for(@plan, @takers)

type Plan = sparse(List<Pick>) | dense(List<Group>)
type Pick { row: u16, factor: u16 }

// A mask of factors for each of 64 rows, and a mask of the rows that take any.
type Group { of_row: Square, rows: u64 }

// A trip through the tables costs about as much as this many single products.
const picks_per_trip = 3

// Counts what a band's rows take, to weigh single products against the tables. `Choices.new` takes
// the cheaper way, and `work_for` predicts what that will cost.
type Tally { rows: Bits = no_bits, pick_count: Int = 0 }

// Counts the takers of one more factor.
inline fn Tally.add(edit self, takers: Bits) {
  cell.or_into(edit @rows, takers)
  @pick_count += cell.count_set(takers)
}

// Returns what the tables would cost, in single products: a trip for each row, and filling them.
inline fn Tally.dense_work(self) -> Int { picks_per_trip * cell.count_set(@rows) + max_factors }

pub simd fn Choices.new(take takers: List<Bits>) -> Choices {
  require takers.size <= max_factors

  claim result.takers == takers

  var tally = Tally {}
  for factor, bits in takers {
    // These are the rows that take any of the earlier factors.
    invariant every row in 0..band_size { has(tally.rows, row) == takes_any(takers, row, factor) }

    tally.add(bits)
  }

  if tally.pick_count <= tally.dense_work() {
    var picks = List<Pick>()
    picks.reserve(tally.pick_count)
    for factor in 0..takers.size { list_takers(edit picks, takers, factor) }

    return Choices { takers, plan: :sparse(picks) }
  }

  groups = List.filled_by(lanes, lane => group_of(takers, tally.rows, lane))
  Choices { takers, plan: :dense(groups) }
}

// Returns about how many single products a band costs, if its takers are these cells' Xs.
pub simd fn work_for(cells: [Cell]) -> Size {
  require cells.size <= max_factors

  claim result <= max_factors * band_size

  var tally = Tally {}
  for bits in cells { tally.add(bits.x) }
  min(tally.pick_count, tally.dense_work())
}

inline fn list_takers(edit picks: List<Pick>, takers: [Bits], factor: Size) {
  proved require factor < takers.size <= max_factors, are_listed(picks, takers, factor * band_size)
  claim are_listed(picks, takers, (factor + 1) * band_size)

  bits = takers[factor]
  busy = cell.busy_lanes(bits)
  spec var done = 0
  each_set_bit(busy, lane => {
    invariant skips_bits(busy, done, lane)
      and done <= lanes
      and are_listed(picks, takers, factor * band_size + 64 * done)

    proof idle_lanes_are_listed(picks, takers, factor, done, lane)
    list_lane(edit picks, takers, factor, lane)
    spec done = lane + 1
  })

  proof idle_lanes_are_listed(picks, takers, factor, done, lanes)
}

inline fn list_lane(edit picks: List<Pick>, takers: [Bits], factor: Size, lane: Size) {
  spec first = factor * band_size + 64 * lane

  proved require factor < takers.size <= max_factors, lane < lanes, are_listed(picks, takers, first)
  claim are_listed(picks, takers, first + 64)

  word = takers[factor][lane]
  spec var done = 0
  each_set_bit(word, bit => {
    invariant skips_bits(word, done, bit) and done <= 64 and are_listed(picks, takers, first + done)

    proof idle_bits_are_listed(picks, takers, factor, lane, done, bit)
    pick = Pick { row: u16(64 * lane + bit), factor: u16(factor) }
    proof pick_is_listed(picks, takers, pick)
    picks.push(pick)
    spec done = bit + 1
  })

  proof idle_bits_are_listed(picks, takers, factor, lane, done, 64)
}

inline fn group_of(takers: [Bits], rows: Bits, lane: Size) -> Group {
  proved require takers.size <= max_factors, lane < lanes
  proved require every row in 0..band_size { has(rows, row) == takes_any(takers, row, takers.size) }
  claim is_group(result, takers, lane)

  var square = cell.empty_square
  for factor, bits in takers { square[factor] = bits[lane] }
  spec by_factor = square
  cell.transpose(edit square)
  proof transposed_is_group(
    Group { of_row: square, rows: rows[lane] },
    by_factor,
    takers,
    rows,
    lane,
  )
  Group { of_row: square, rows: rows[lane] }
}

pub fn Choices.is_dense(self) -> Bool { @plan is :dense(_) }

pub fn Choices.is_empty(self) -> Bool { @plan is :sparse(picks) and picks.is_empty() }

// Does the products in one stripe, and toggles the flip of each row whose sign this stripe changes.
// The factors' own turns are left to `Phases.add_chosen`.
internal fn multiply_chosen(
  edit cells: [Cell],
  bands: [Choices],
  factors: [Cell],
  edit flips: [Bits],
) {
  require factors.size <= max_factors, flips.size == bands.size

  proved require can_multiply(bands, cells.size, factors.size)
  claim are_multiplied(cells, flips, old cells, old flips, bands, factors)

  if bands.any(band => not band.is_dense() and not band.is_empty()) {
    multiply_sparse(edit cells, bands, factors, edit flips)
  } else {
    proof sparse_bands_are_empty(cells, flips, bands, factors)
  }

  spec (middle_cells, middle_flips) = (cells, flips)
  if bands.any(band => band.is_dense()) { multiply_dense(edit cells, bands, factors, edit flips) }
  proof passes_add_up(
    cells,
    flips,
    middle_cells,
    middle_flips,
    old cells,
    old flips,
    bands,
    factors,
  )
}

simd fn multiply_sparse(edit cells: [Cell], bands: [Choices], factors: [Cell], edit flips: [Bits]) {
  proved require factors.size <= max_factors,
    flips.size == bands.size,
    can_multiply(bands, cells.size, factors.size)
  claim is_pass_done(
    cells,
    flips,
    old cells,
    old flips,
    bands,
    factors,
    bands.size,
    is_dense: false,
  )

  var present: u64 = 0
  for at, factor in factors {
    invariant every bit in 0..64 {
      has_bit(present, bit) == (bit < at and factors[bit] != blank)
    }

    present |= u64(Int(has_any(factor.x) | has_any(factor.z))) << at
  }

  for at, band in bands {
    invariant is_pass_done(cells, flips, old cells, old flips, bands, factors, at, is_dense: false)

    :sparse(picks) = band.plan else continue
    multiply_picked(
      edit cells,
      at * band_size,
      picks,
      proof_only(band.takers),
      factors,
      present,
      edit flips[at],
    )
  }
}

inline fn multiply_picked(
  edit cells: [Cell],
  first: Size,
  picks: [Pick],
  takers: ProofOnly<List<Bits>>,
  factors: [Cell],
  present: u64,
  edit flipped: Bits,
) {
  proved require takers.size == factors.size <= max_factors,
    are_listed(picks, takers, takers.size * band_size),
    stay_within(takers, cells.size - first)
  proved require every bit in 0..factors.size { has_bit(present, bit) == (factors[bit] != blank) }
  claim is_band_done(
    cells,
    flipped,
    old cells,
    old flipped,
    first,
    takers,
    factors,
    is_dense: false,
  )

  proof picking_starts(cells, flipped, first, takers, factors)
  for at, pick in picks {
    proof next_pick(cells, flipped, old cells, old flipped, first, takers, factors, picks, at)
    spec (cells_before, flipped_before) = (cells, flipped)
    proof cell.blank_adds_nothing(cells[first + pick.row])
    if (present & bit_of(pick.factor)) != 0 {
      var swaps = no_bits
      cells[first + pick.row].multiply(factors[pick.factor], edit swaps)
      cell.toggle_if(edit flipped, pick.row, parity(swaps))
    }

    proof pick_is_done(
      cells,
      flipped,
      cells_before,
      flipped_before,
      old cells,
      old flipped,
      first,
      takers,
      factors,
      pick,
    )
  }

  proof picking_ends(cells, flipped, old cells, old flipped, first, takers, factors, picks)
}

// This is the method of four Russians: with a table of every sum of 4 factors, a row takes 16
// lookups. Larger tables would take fewer, but these 32 KB fit in a core's first cache.
const factors_per_table = 4
const table_size = 1 << factors_per_table
const table_count = max_factors / factors_per_table
const table_words = table_count * table_size * lanes

// They're flat, so that finding an entry takes just a rotation and a mask.
type Tables = [u64; table_words]

const rows_prefetched = 24

simd fn multiply_dense(edit cells: [Cell], bands: [Choices], factors: [Cell], edit flips: [Bits]) {
  require factors.size <= max_factors

  proved require flips.size == bands.size, can_multiply(bands, cells.size, factors.size)
  claim is_pass_done(cells, flips, old cells, old flips, bands, factors, bands.size, is_dense: true)

  var xs: Tables = [0; table_words], zs: Tables = [0; table_words]
  for at in 0..factors.size { add_to_tables(edit xs, edit zs, factors, at) }

  // As a state's qubits are measured in turn, ever more stripes have no Xs in the factors.
  has_xs = factors.any(factor => has_any(factor.x))
  for at, band in bands {
    :dense(groups) = band.plan else continue
    spec (cells_before, flips_before) = (cells, flips)
    multiply_groups(
      edit cells,
      at * band_size,
      groups,
      proof_only(band.takers),
      proof_only(factors),
      xs,
      zs,
      has_xs,
      edit flips[at],
    )
    proof band_is_done(
      cells,
      flips,
      cells_before,
      flips_before,
      old cells,
      old flips,
      bands,
      factors,
      at,
      true,
    )
  }
}

// Adds the factor to each of its table's sums so far.
inline fn add_to_tables(edit xs: Tables, edit zs: Tables, factors: [Cell], at: Size) {
  require at < factors.size <= max_factors

  proved require are_tabled(xs, zs, factors, at)
  claim are_tabled(xs, zs, factors, at + 1)

  first = at / factors_per_table * table_size
  known = 1 << (at % factors_per_table)
  for entry in first..first + known {
    invariant are_extended(xs, zs, old xs, old zs, factors[at], first, known, entry - first)

    var sum = copy factors[at]
    add_entry(edit sum.x, xs, entry)
    add_entry(edit sum.z, zs, entry)
    set_entry(edit xs, entry + known, sum.x)
    set_entry(edit zs, entry + known, sum.z)
  }

  proof tables_grow(xs, zs, old xs, old zs, factors, at)
}

inline fn multiply_groups(
  edit cells: [Cell],
  first: Size,
  groups: [Group],
  takers: ProofOnly<List<Bits>>,
  factors: ProofOnly<List<Cell>>,
  xs: Tables,
  zs: Tables,
  has_xs: Bool,
  edit flips: Bits,
) {
  proved require takers.size == factors.size <= max_factors,
    are_groups(groups, takers),
    stay_within(takers, cells.size - first),
    first < cells.size
  proved require are_tabled(xs, zs, factors, factors.size), has_xs or lack_xs(factors)
  claim is_band_done(cells, flips, old cells, old flips, first, takers, factors, is_dense: true)

  for word, group in groups {
    invariant are_summed(cells, old cells, first, takers, factors, 0, 64 * word)

    groups.prefetch(word + 1)
    flipped = if has_xs {
      multiply_group(edit cells, first, word, group, takers, factors, xs, zs, with_xs: true)
    } else {
      multiply_group(edit cells, first, word, group, takers, factors, xs, zs, with_xs: false)
    }

    flips[word] ^= flipped
  }

  proof groups_are_done(cells, flips, old cells, old flips, first, takers, factors)
}

// Returns a mask of the group's rows whose signs flip.
inline fn multiply_group(
  edit cells: [Cell],
  first: Size,
  word: Size,
  group: Group,
  takers: ProofOnly<List<Bits>>,
  factors: ProofOnly<List<Cell>>,
  xs: Tables,
  zs: Tables,
  with_xs: Bool,
) -> u64 {
  proved require takers.size == factors.size <= max_factors,
    word < lanes,
    is_group(group, takers, word),
    stay_within(takers, cells.size - first),
    first < cells.size
  proved require are_tabled(xs, zs, factors, factors.size), with_xs or lack_xs(factors)
  claim are_summed(cells, old cells, first, takers, factors, 64 * word, 64 * word + 64)
  claim are_flipped(result, old cells, first, takers, factors, 64 * word, 64)

  var flipped: u64 = 0
  spec var done = 0
  var left = group.rows
  while left != 0 {
    invariant cell.are_left(left, group.rows, done)
    invariant are_flipped(flipped, old cells, first, takers, factors, 64 * word, done)
    decreases left

    bit = masks.first_set_bit(left)
    left = masks.clear_first_set_bit(left)
    proof idle_rows_are_summed(
      cells,
      old cells,
      flipped,
      first,
      takers,
      factors,
      group,
      word,
      done,
      bit,
    )
    proof row_has_choice(group, takers, word, bit, cells.size - first)
    spec (cells_before, flipped_before) = (cells, flipped)
    row = first + 64 * word + bit
    if with_xs {
      cells.prefetch(row + rows_prefetched)
      var swaps = no_bits
      cells[row].multiply(
        look_up(xs, zs, group.of_row[bit], factors, takers, 64 * word + bit),
        edit swaps,
      )
      flipped |= u64(parity(swaps)) << bit
    } else {
      if cells.get(row + rows_prefetched) is some(ahead) { ahead.z.prefetch(0) }
      proof sum_lacks_xs(cells[row], factors, picks_of(takers, 64 * word + bit), factors.size)
      cell.xor_into(
        edit cells[row].z,
        look_up(xs, zs, group.of_row[bit], factors, takers, 64 * word + bit).z,
      )
    }

    proof row_is_summed(
      cells,
      flipped,
      cells_before,
      flipped_before,
      old cells,
      first,
      takers,
      factors,
      64 * word,
      bit,
    )
    spec done = bit + 1
  }

  proof idle_rows_are_summed(
    cells,
    old cells,
    flipped,
    first,
    takers,
    factors,
    group,
    word,
    done,
    64,
  )
  flipped
}

// Returns the sum of the factors in the choice.
inline fn look_up(
  xs: Tables,
  zs: Tables,
  choice: u64,
  factors: ProofOnly<List<Cell>>,
  takers: ProofOnly<List<Bits>>,
  _row: Int,
) -> Cell {
  spec picks = picks_of(takers, _row)

  proved require picks.size == factors.size <= max_factors,
    are_tabled(xs, zs, factors, factors.size),
    is_mask_of(choice, picks)
  claim result == sum_up_to(factors, picks, factors.size)

  var sum = blank
  for table in 0..table_count {
    invariant sum == sum_up_to(factors, picks, factors_per_table * table)

    proof entry_extends_sum(xs, zs, factors, picks, choice, table)
    add_chosen_entry(edit sum.x, xs, table, choice)
    add_chosen_entry(edit sum.z, zs, table, choice)
  }

  proof unpicked_add_nothing(factors, picks, factors.size, max_factors)
  sum
}

inline fn add_chosen_entry(edit sum: Bits, tables: Tables, table: Size, choice: u64) {
  require table < table_count

  claim sum == cell.xor(old sum, entry_at(tables, table * table_size + digit_of(choice, table)))

  scaled = choice.rotate_left(lanes.trailing_zeros()).rotate_right(table * factors_per_table)
  entry = Int(scaled & ((table_size - 1) * lanes))
  prove entry == digit_of(choice, table) * lanes by { rotation_finds_digit(choice, table) }
  for lane in 0..lanes {
    sum[lane] ^= tables[table * table_size * lanes + entry + lane]
  }
}

inline fn add_entry(edit sum: Bits, tables: Tables, entry: Size) {
  require entry < table_count * table_size

  claim sum == cell.xor(old sum, entry_at(tables, entry))

  for lane in 0..lanes { sum[lane] ^= tables[entry * lanes + lane] }
}

inline fn set_entry(edit tables: Tables, entry: Size, bits: Bits) {
  require entry < table_count * table_size

  claim every other in 0..table_count * table_size {
    entry_at(tables, other) == if other == entry { bits } else { entry_at(old tables, other) }
  }

  for lane in 0..lanes { tables[entry * lanes + lane] = bits[lane] }
}

// What the factors add to a product's phase by themselves. Bit j of `crossings[i]` says that factor
// j comes after factor i, and that their product's sign flips, which a table's sum leaves out.
pub type Signs {
  pub readonly turns: List<Turns>,
  pub readonly crossings: Square = cell.empty_square,
  pub readonly factors: ProofOnly<List<Pauli>>,
  pub readonly width: ProofOnly<Size>,
}

pub fn Signs.new(
  take turns: List<Turns>,
  take factors: ProofOnly<List<Pauli>>,
  take width: ProofOnly<Size>,
) -> Signs {
  claim result.turns == turns
    and result.crossings == cell.empty_square
    and result.factors == factors
    and result.width == width

  Signs { turns, factors, width }
}

// If any band is dense, call this for each stripe that the factors reach.
pub simd fn Signs.add_stripe(edit self, factors: [Cell]) {
  require factors.size <= max_factors

  claim @turns == old @turns and @factors == old @factors and @width == old @width
  claim are_crossed(@crossings, old @crossings, factors, 0)

  var with_x: u64 = 0
  for at, left in reverse factors {
    spec before = @crossings
    if has_any(left.z) { @crossings[at] ^= crossings_with(left, factors, with_x) }
    proof factor_is_crossed(@crossings, before, old @crossings, factors, with_x, at)
    if has_any(left.x) { with_x |= bit_of(at) }
  }
}

// Returns a mask of the candidates whose product with `left` flips its sign.
inline fn crossings_with(left: Cell, factors: [Cell], candidates: u64) -> u64 {
  proved require every bit in factors.size..64 { not has_bit(candidates, bit) }
  claim every bit in 0..64 {
    has_bit(result, bit) == (has_bit(candidates, bit) and left.flips(cell_at(factors, bit)))
  }

  var crossed: u64 = 0
  each_set_bit(candidates, later => {
    invariant every bit in 0..64 {
      has_bit(crossed, bit)
        == (bit < later and has_bit(candidates, bit) and left.flips(cell_at(factors, bit)))
    }

    var product = left, swaps = no_bits
    product.multiply(factors[later], edit swaps)
    crossed |= u64(parity(swaps)) << later
  })

  crossed
}

// The two bits of a power of i, for each row of a band.
pub data Phases { ones: Bits = no_bits, twos: Bits = no_bits }

pub spec fn Phases.value(self, row: Int) -> Int {
  Int(cell.has(@ones, row)) + 2 * Int(cell.has(@twos, row))
}

pub fn Phases.at(self, row: Size) -> Turns {
  claim result == @value(row % band_size)

  proof cell.lane_has(@ones, lane_of(row), row % 64)
  u8((@ones[lane_of(row)] >> (row % 64)) % 2 + 2 * ((@twos[lane_of(row)] >> (row % 64)) % 2))
}

internal simd fn Phases.add_to(self, edit turns: [Turns]) {
  require turns.size <= band_size

  proved require every each in turns { each < 4 }
  claim every row in 0..turns.size { turns[row] == ((old turns)[row] + @value(row)) % 4 }

  for lane in 0..turns.size.ceil_div(64) {
    invariant every row in 0..turns.size {
      turns[row]
        == if row < 64 * lane { ((old turns)[row] + @value(row)) % 4 } else { (old turns)[row] }
    }

    (ones, twos) = (@ones[lane], @twos[lane])
    if (ones | twos) == 0 { continue }

    var added = [Turns(0); 64]
    for row in 0..64 { added[row] = u8((ones >> row) % 2 + 2 * ((twos >> row) % 2)) }

    for row, edit each in turns.chunk_up_to(lane, 64) { cell.add_turns(edit each, added[row]) }
  }
}

pub inline fn Phases.add(edit self, rows: Bits, turns: Turns) {
  claim every row in 0..band_size {
    @value(row) == ((old self).value(row) + if cell.has(rows, row) { turns } else { 0 }) % 4
  }

  (one, two) = (u64(0) -% u64(turns % 2), u64(0) -% u64(turns / 2 % 2))
  for lane in 0..lanes { @twos[lane] ^= rows[lane] & (two ^ (one & @ones[lane])) }
  for lane in 0..lanes { @ones[lane] ^= rows[lane] & one }
}

internal simd fn Phases.add_chosen(edit self, band: Choices, signs: Signs) {
  spec factors = signs.factors
  spec width = signs.width

  proved require signs.suit(band)
  claim every row in 0..band_size {
    @value(row) == ((old self).value(row) + band.own_turns(factors, row, width)) % 4
  }

  for factor, rows in band.takers {
    spec before = self
    @add(rows, signs.turns[factor])
    spec turned = self
    if band.is_dense() {
      crossed = takers_of_odd_count(
        band.takers,
        signs.crossings[factor],
        signs.factors,
        proof_only(factor),
        signs.width,
      )
      for lane in 0..lanes { @twos[lane] ^= rows[lane] & crossed[lane] }
      prove @twos == cell.xor(turned.twos, cell.both(rows, crossed))
    }

    proof factor_turns_are_added(self, turned, before, old self, band, factors, factor, width)
  }
}

// Returns the rows that take an odd number of the later factors that cross this one.
inline fn takers_of_odd_count(
  takers: [Bits],
  crossings: u64,
  factors: ProofOnly<List<Pauli>>,
  factor: ProofOnly<Size>,
  width: ProofOnly<Size>,
) -> Bits {
  proved require model.have_width(factors, width),
    factor < takers.size,
    takers.size == factors.size <= max_factors,
    is_crossing(crossings, factors, factor, width)
  claim are_crossing(result, takers, factors, factor, takers.size, width)

  var crossed = no_bits
  spec var done = 0
  proof crossing_starts(takers, factors, factor, width)
  each_set_bit(crossings, later => {
    invariant skips_bits(crossings, done, later)
      and done <= takers.size
      and are_crossing(crossed, takers, factors, factor, done, width)

    proof crossing_goes_on(crossed, takers, crossings, factors, factor, done, later, width)
    proof next_crossing(crossed, takers, factors, factor, later, width)
    cell.xor_into(edit crossed, takers[later])
    spec done = later + 1
  })

  proof crossing_goes_on(crossed, takers, crossings, factors, factor, done, takers.size, width)
  crossed
}

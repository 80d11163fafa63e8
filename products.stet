// Multiplies each of many rows by its own choice among up to 64 factors, in the factors' order.
//
// Rows are handled in bands of 512, so that one vector has a bit for each row of a band.

import ./cell {
  Bits, Cell, Square, Turns, bit_of, blank, cell_width, each_set_bit, has_any, lane_of, lanes,
  no_bits, parity,
}

pub const max_factors = 64
pub const band_size = cell_width

// Which factors a band's rows take. `takers` has a mask of rows for each factor, and `plan` says
// the same in the form that's quickest to carry out.
pub type Choices { takers: List<Bits>, plan: Plan }

type Plan = sparse(List<Pick>) | dense(List<Group>)
type Pick { row: u16, factor: u16 }

// A mask of factors for each of 64 rows, and a mask of the rows that take any.
type Group { of_row: Square, rows: u64 }

// A trip through the tables costs about as much as this many single products.
const picks_per_trip = 3

pub simd fn Choices.new(take takers: List<Bits>) -> Choices {
  require takers.size <= max_factors

  var rows = no_bits, pick_count = 0
  for bits in takers {
    cell.or_into(edit rows, bits)
    pick_count += cell.count_set(bits)
  }

  if pick_count <= picks_per_trip * cell.count_set(rows) + max_factors {
    var picks = List<Pick>()
    picks.reserve(pick_count)
    for factor, bits in takers {
      cell.each_set(bits, row => picks.push(Pick { row: u16(row), factor: u16(factor) }))
    }

    return Choices { takers, plan: :sparse(picks) }
  }

  groups = List.filled_by(lanes, lane => {
    var square = cell.empty_square
    for factor, bits in takers { square[factor] = bits[lane] }
    cell.transpose(edit square)
    Group { of_row: square, rows: rows[lane] }
  })

  Choices { takers, plan: :dense(groups) }
}

pub fn Choices.is_dense(self) -> Bool { @plan is :dense(_) }

pub fn Choices.is_empty(self) -> Bool { @plan is :sparse(picks) and picks.is_empty() }

// Does the products in one stripe, and toggles the flip of each row whose sign this stripe changes.
// The factors' own turns are left to `Phases.add_chosen`.
pub fn multiply_chosen(edit cells: [Cell], bands: [Choices], factors: [Cell], edit flips: [Bits]) {
  require factors.size <= max_factors, flips.size == bands.size

  if bands.any(band => not band.is_dense() and not band.is_empty()) {
    multiply_sparse(edit cells, bands, factors, edit flips)
  }

  if bands.any(band => band.is_dense()) { multiply_dense(edit cells, bands, factors, edit flips) }
}

simd fn multiply_sparse(edit cells: [Cell], bands: [Choices], factors: [Cell], edit flips: [Bits]) {
  var present: u64 = 0
  for at, factor in factors {
    present |= u64(Int(has_any(factor.x) | has_any(factor.z))) << at
  }

  for at, band in bands {
    :sparse(picks) = band.plan else continue
    edit rows = cells.chunk_up_to(at, band_size)
    edit flipped = flips[at]
    for pick in picks {
      if (present & bit_of(pick.factor)) == 0 { continue }
      var swaps = no_bits
      rows[pick.row].multiply(factors[pick.factor], edit swaps)
      flipped[lane_of(pick.row)] ^= u64(parity(swaps)) << (pick.row % 64)
    }
  }
}

// This is the method of four Russians: with a table of every sum of 4 factors, a row takes 16
// lookups. Larger tables would take fewer, but these 32 KB fit in a core's first cache.
const factors_per_table = 4
const table_size = 1 << factors_per_table
const table_count = max_factors / factors_per_table
const table_words = table_count * table_size * lanes

// They're flat, so that finding an entry takes just a rotation and a mask.
type Tables = [u64; table_words]

const rows_prefetched = 24

simd fn multiply_dense(edit cells: [Cell], bands: [Choices], factors: [Cell], edit flips: [Bits]) {
  require factors.size <= max_factors

  var xs: Tables = [0; table_words], zs: Tables = [0; table_words]
  for at, factor in factors {
    first = at / factors_per_table * table_size
    known = 1 << (at % factors_per_table)
    for entry in first..first + known {
      var sum = factor
      for lane in 0..lanes { sum.x[lane] ^= xs[entry * lanes + lane] }
      for lane in 0..lanes { sum.z[lane] ^= zs[entry * lanes + lane] }
      for lane in 0..lanes { xs[(entry + known) * lanes + lane] = sum.x[lane] }
      for lane in 0..lanes { zs[(entry + known) * lanes + lane] = sum.z[lane] }
    }
  }

  // As a state's qubits are measured in turn, ever more stripes have no Xs in the factors.
  has_xs = factors.any(factor => has_any(factor.x))
  for at, band in bands {
    :dense(groups) = band.plan else continue
    for word, group in groups {
      first = at * band_size + word * 64
      if not has_xs {
        each_set_bit(group.rows, row => {
          if cells.get(first + row + rows_prefetched) is some(ahead) { ahead.z.prefetch(0) }
          cell.xor_into(edit cells[first + row].z, sum_of(zs, group.of_row[row]))
        })

        continue
      }

      var flipped: u64 = 0
      each_set_bit(group.rows, row => {
        cells.prefetch(first + row + rows_prefetched)
        choice = group.of_row[row]
        var sum = blank, swaps = no_bits
        for table in 0..table_count {
          add_entry(edit sum.x, xs, table, choice)
          add_entry(edit sum.z, zs, table, choice)
        }

        cells[first + row].multiply(sum, edit swaps)
        flipped |= u64(parity(swaps)) << row
      })

      flips[at][word] ^= flipped
    }
  }
}

inline fn sum_of(tables: Tables, choice: u64) -> Bits {
  var sum = no_bits
  for table in 0..table_count { add_entry(edit sum, tables, table, choice) }
  sum
}

inline fn add_entry(edit sum: Bits, tables: Tables, table: Size, choice: u64) {
  require table < table_count

  scaled = choice.rotate_left(lanes.trailing_zeros()).rotate_right(table * factors_per_table)
  entry = Int(scaled & ((table_size - 1) * lanes))
  for lane in 0..lanes {
    sum[lane] ^= tables[table * table_size * lanes + entry + lane]
  }
}

// What the factors add to a product's phase by themselves. Bit j of `crossings[i]` says that factor
// j comes after factor i, and that their product's sign flips, which a table's sum leaves out.
pub type Signs { turns: List<Turns>, crossings: Square = cell.empty_square }

pub fn Signs.new(take turns: List<Turns>) -> Signs { Signs { turns } }

// If any band is dense, call this for each stripe that the factors reach.
pub simd fn Signs.add_stripe(edit self, factors: [Cell]) {
  require factors.size <= max_factors

  var with_x: u64 = 0
  for at, left in reverse factors {
    if has_any(left.z) {
      var crossed: u64 = 0
      each_set_bit(with_x, later => {
        var product = left, swaps = no_bits
        product.multiply(factors[later], edit swaps)
        crossed |= u64(parity(swaps)) << later
      })

      @crossings[at] ^= crossed
    }

    if has_any(left.x) { with_x |= bit_of(at) }
  }
}

// The two bits of a power of i, for each row of a band.
pub data Phases { ones: Bits = no_bits, twos: Bits = no_bits }

pub spec fn Phases.value(self, row: Int) -> Int {
  Int(cell.has(@ones, row)) + 2 * Int(cell.has(@twos, row))
}

pub fn Phases.at(self, row: Size) -> Turns {
  u8((@ones[lane_of(row)] >> (row % 64)) % 2 + 2 * ((@twos[lane_of(row)] >> (row % 64)) % 2))
}

pub simd fn Phases.add_to(self, edit turns: [Turns]) {
  for lane in 0..turns.size.ceil_div(64) {
    (ones, twos) = (@ones[lane], @twos[lane])
    if (ones | twos) == 0 { continue }

    var added = [Turns(0); 64]
    for row in 0..64 { added[row] = u8((ones >> row) % 2 + 2 * ((twos >> row) % 2)) }
    for row, edit each in turns.chunk_up_to(lane, 64) { cell.add_turns(edit each, added[row]) }
  }
}

pub inline fn Phases.add(edit self, rows: Bits, turns: Turns) {
  claim every row in 0..band_size {
    @value(row) == ((old self).value(row) + if cell.has(rows, row) { turns } else { 0 }) % 4
  }

  (one, two) = (u64(0) -% u64(turns % 2), u64(0) -% u64(turns / 2 % 2))
  for lane in 0..lanes { @twos[lane] ^= rows[lane] & (two ^ (one & @ones[lane])) }
  for lane in 0..lanes { @ones[lane] ^= rows[lane] & one }
  prove @ones == cell.xor(old @ones, if turns % 2 == 1 { rows } else { no_bits })
  prove @twos == cell.xor(
    cell.xor(old @twos, if turns / 2 % 2 == 1 { rows } else { no_bits }),
    if turns % 2 == 1 { cell.both(rows, old @ones) } else { no_bits },
  )
  proof cell.no_bits_are_set()
}

pub simd fn Phases.add_chosen(edit self, band: Choices, signs: Signs) {
  for factor, rows in band.takers {
    @add(rows, signs.turns[factor])
    if not band.is_dense() { continue }

    var crossed = no_bits
    each_set_bit(signs.crossings[factor], later => cell.xor_into(edit crossed, band.takers[later]))
    for lane in 0..lanes { @twos[lane] ^= rows[lane] & crossed[lane] }
  }
}

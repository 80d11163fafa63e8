// Multiplies each of many rows by its own choice among up to 64 factors, in the factors' order.
//
// Rows are handled in bands of 512, so that one vector has a bit for each row of a band.

import cpu/simd512
import ./cell {
  Bits, Cell, Square, Turns, bit_of, blank, cell_width, each_set_bit, has_any, lane_of, lanes,
  no_bits, parity,
}

pub const max_factors = 64
pub const band_size = cell_width

// Which factors a band's rows take. `takers` has a mask of rows for each factor, and `plan` says
// the same in the form that's quickest to carry out.
pub type Choices { takers: List<Bits>, plan: Plan }

type Plan = sparse(List<Pick>) | dense(List<Group>)
type Pick { row: u16, factor: u16 }

// A mask of factors for each of 64 rows, and a mask of the rows that take any.
type Group { of_row: Square, rows: u64 }

// A trip through the tables costs about as much as this many single products.
const picks_per_trip = 4

pub simd fn Choices.new(take takers: List<Bits>) -> Choices {
  require takers.size <= max_factors

  simd512.enable()
  var rows = no_bits, pick_count = 0
  for bits in takers {
    cell.or_into(edit rows, bits)
    pick_count += cell.count_set(bits)
  }

  if pick_count <= picks_per_trip * cell.count_set(rows) + max_factors {
    var picks = List<Pick>()
    picks.reserve(pick_count)
    for factor, bits in takers {
      cell.each_set(bits, row => picks.push(Pick { row: u16(row), factor: u16(factor) }))
    }

    return Choices { takers, plan: :sparse(picks) }
  }

  groups = List.filled_by(lanes, lane => {
    var square = cell.empty_square
    for factor, bits in takers { square[factor] = bits[lane] }
    cell.transpose(edit square)
    Group { of_row: square, rows: rows[lane] }
  })

  Choices { takers, plan: :dense(groups) }
}

// Does the products in one stripe, and toggles the flip of each row whose sign this stripe changes.
// The factors' own turns are left to `Phases.add_chosen`.
pub fn multiply_chosen(edit cells: [Cell], bands: [Choices], factors: [Cell], edit flips: [Bits]) {
  require factors.size <= max_factors, flips.size == bands.size

  multiply_sparse(edit cells, bands, factors, edit flips)
  if bands.any(band => band.plan is :dense(_)) {
    multiply_dense(edit cells, bands, factors, edit flips)
  }
}

simd fn multiply_sparse(edit cells: [Cell], bands: [Choices], factors: [Cell], edit flips: [Bits]) {
  simd512.enable()
  for at, band in bands {
    :sparse(picks) = band.plan else continue
    edit rows = cells.chunk_up_to(at, band_size)
    edit flipped = flips[at]
    for pick in picks {
      var swaps = no_bits
      rows[pick.row].multiply(factors[pick.factor], edit swaps)
      flipped[lane_of(pick.row)] ^= u64(parity(swaps)) << (pick.row % 64)
    }
  }
}

// This is the method of four Russians: with a table of every sum of 4 factors, a row takes 16
// lookups. Larger tables would take fewer, but these 32 KB fit in a core's first cache.
const factors_per_table = 4
const table_size = 1 << factors_per_table
const table_count = max_factors / factors_per_table

// A row is multiplied by the sum of this many lookups at a time.
const tables_per_step = 2
const factors_per_step = tables_per_step * factors_per_table

simd fn multiply_dense(edit cells: [Cell], bands: [Choices], factors: [Cell], edit flips: [Bits]) {
  require factors.size <= max_factors

  simd512.enable()

  // With flat tables, finding an entry takes just a rotation and a mask.
  var xs = [u64(0); table_count * table_size * lanes]
  var zs = [u64(0); table_count * table_size * lanes]
  for at, factor in factors {
    first = at / factors_per_table * table_size
    known = 1 << (at % factors_per_table)
    for entry in first..first + known {
      var sum = factor
      for lane in 0..lanes { sum.x[lane] ^= xs[entry * lanes + lane] }
      for lane in 0..lanes { sum.z[lane] ^= zs[entry * lanes + lane] }
      for lane in 0..lanes { xs[(entry + known) * lanes + lane] = sum.x[lane] }
      for lane in 0..lanes { zs[(entry + known) * lanes + lane] = sum.z[lane] }
    }
  }

  crossings = crossings_within_steps(factors)
  for at, band in bands {
    :dense(groups) = band.plan else continue
    for (left, right) in crossings {
      var both = band.takers[left]
      for lane in 0..lanes { both[lane] &= band.takers[right][lane] }
      cell.xor_into(edit flips[at], both)
    }

    for word, group in groups {
      var flipped: u64 = 0
      each_set_bit(group.rows, row => {
        scaled = group.of_row[row].rotate_left(lanes.trailing_zeros())
        var product = cells[at * band_size + word * 64 + row], swaps = no_bits
        for step in 0..table_count / tables_per_step {
          var sum = blank
          for part in 0..tables_per_step {
            table = step * tables_per_step + part
            offset =
              Int(scaled.rotate_right(table * factors_per_table) & ((table_size - 1) * lanes))
            for lane in 0..lanes {
              sum.x[lane] ^= xs[table * table_size * lanes + offset + lane]
            }

            for lane in 0..lanes {
              sum.z[lane] ^= zs[table * table_size * lanes + offset + lane]
            }
          }

          product.multiply(sum, edit swaps)
        }

        cells[at * band_size + word * 64 + row] = product
        flipped |= u64(parity(swaps)) << row
      })

      flips[at][word] ^= flipped
    }
  }
}

// A step's sum leaves out the sign of its own factors' product. Each of these pairs flips that.
inline fn crossings_within_steps(factors: [Cell]) -> List<(Int, Int)> {
  var pairs = List.filled(factors.size * factors_per_step / 2, (0, 0)), count = 0
  for right, factor in factors {
    for left in right - right % factors_per_step..right {
      var product = factors[left], swaps = no_bits
      product.multiply(factor, edit swaps)
      pairs[count] = (left, right)
      count += parity(swaps)
    }
  }

  pairs.truncate(count)
  pairs
}

// The two bits of a power of i, for each row of a band.
pub data Phases { ones: Bits = no_bits, twos: Bits = no_bits }

pub fn Phases.at(self, row: Size) -> Turns {
  u8((@ones[lane_of(row)] >> (row % 64)) % 2 + 2 * ((@twos[lane_of(row)] >> (row % 64)) % 2))
}

pub inline fn Phases.add(edit self, rows: Bits, turns: Turns) {
  (one, two) = (u64(0) -% u64(turns % 2), u64(0) -% u64(turns / 2 % 2))
  for lane in 0..lanes { @twos[lane] ^= rows[lane] & (two ^ (one & @ones[lane])) }
  for lane in 0..lanes { @ones[lane] ^= rows[lane] & one }
}

pub simd fn Phases.add_chosen(edit self, band: Choices, factor_turns: [Turns]) {
  simd512.enable()
  for factor, rows in band.takers { @add(rows, factor_turns[factor]) }
}

// Multiplies each of many rows by its own choice among up to 64 factors, in the factors' order.
//
// The job has two halves. `multiply_chosen` does the bits, in one stripe. A `TurnRule` adds up over
// the stripes, and then gives the turns of the chosen factors' own product.

import masks
import cpu/simd512
import ./cell { Cell, Turns, bit_of, blank, each_set_bit, has_any, lanes, no_bits, parity }

pub const max_factors = 64

// Rows are handled in groups, so that one word has a bit for each.
pub const group_size = 64

// A word for each row of a group.
pub type Words = [u64; group_size]

pub const no_words: Words = [0; group_size]

// Each row of a group has a mask of the factors that it takes.
pub type Choices {
  pub readonly of_row: Words,
  pub readonly rows: u64,     // The rows that take any factor.
  pub readonly factors: u64,  // The factors that any row takes.
  count: Int,
}

pub inline fn Choices.new(of_row: Words) -> Choices {
  var factors: u64 = 0, count = 0
  for choice in of_row { factors |= choice }
  for choice in of_row { count += choice.count_ones() }
  Choices { of_row, rows: masks.bitmask_x64(row => of_row[row] != 0), factors, count }
}

// Makes a group's choices from a mask for each factor, of the rows that take it. That transposes a
// square of bits, by exchanging the corners of ever smaller squares.
pub simd fn Choices.of_takers(takers: [u64; max_factors]) -> Choices {
  simd512.enable()
  var words = takers
  exchange_corners(edit words, 32, 0x0000_0000_ffff_ffff)
  exchange_corners(edit words, 16, 0x0000_ffff_0000_ffff)
  exchange_corners(edit words, 8, 0x00ff_00ff_00ff_00ff)
  exchange_corners(edit words, 4, 0x0f0f_0f0f_0f0f_0f0f)
  exchange_corners(edit words, 2, 0x3333_3333_3333_3333)
  exchange_corners(edit words, 1, 0x5555_5555_5555_5555)
  Choices.new(words)
}

inline fn exchange_corners(edit words: Words, side: masks.Lane64, low_columns: u64) {
  before = words
  for row in 0..group_size {
    (own, other) = (before[row], before[row ^ side])
    upper = (own & low_columns) | ((other & low_columns) <<% side)
    lower = (own & ~low_columns) | ((other >> side) & low_columns)
    words[row] = if (row & side) == 0 { upper } else { lower }
  }
}

// Xors `value` into the sum of each row whose word has `bit`.
pub inline fn xor_where(edit sums: Words, words: Words, bit: u64, value: u64) {
  for row in 0..group_size {
    sums[row] ^= if (words[row] & bit) != 0 { value } else { 0 }
  }
}

// Each group's word in `flips` is toggled for the rows whose sign flips as the factors' Xs move
// past the row's Zs.
pub fn multiply_chosen(edit cells: [Cell], groups: [Choices], factors: [Cell], edit flips: [u64]) {
  require factors.size <= max_factors, flips.size == groups.size

  saving = groups.sum(group => group.count - table_count / 2 * group.rows.count_ones())
  if saving > table_count * table_size {
    multiply_by_tables(edit cells, groups, factors, edit flips)
  } else {
    multiply_singly(edit cells, groups, factors, edit flips)
  }
}

simd fn multiply_singly(edit cells: [Cell], groups: [Choices], factors: [Cell], edit flips: [u64]) {
  simd512.enable()
  multiply_by_sums(edit cells, groups, edit flips, (choice, edit sum) => {
    each_set_bit(choice, factor => sum.xor(factors[factor]))
  })
}

// This is the method of four Russians: with a table of every sum of 4 factors, a row takes 16
// lookups. Larger tables would take fewer, but these 32 KB fit in a core's first cache.
const factors_per_table = 4
const table_size = 1 << factors_per_table
const table_count = max_factors / factors_per_table

simd fn multiply_by_tables(
  edit cells: [Cell],
  groups: [Choices],
  factors: [Cell],
  edit flips: [u64],
) {
  simd512.enable()

  // With flat tables, finding an entry takes just a rotation and a mask.
  var xs = [u64(0); table_count * table_size * lanes]
  var zs = [u64(0); table_count * table_size * lanes]
  for at, factor in factors {
    first = at / factors_per_table * table_size
    known = 1 << (at % factors_per_table)
    for entry in first..first + known {
      var sum = factor
      for lane in 0..lanes { sum.x[lane] ^= xs[entry * lanes + lane] }
      for lane in 0..lanes { sum.z[lane] ^= zs[entry * lanes + lane] }
      for lane in 0..lanes { xs[(entry + known) * lanes + lane] = sum.x[lane] }
      for lane in 0..lanes { zs[(entry + known) * lanes + lane] = sum.z[lane] }
    }
  }

  multiply_by_sums(edit cells, groups, edit flips, (choice, edit sum) => {
    scaled = choice.rotate_left(lanes.trailing_zeros())
    for table in 0..table_count {
      offset = Int(scaled.rotate_right(table * factors_per_table) & ((table_size - 1) * lanes))
      for lane in 0..lanes {
        sum.x[lane] ^= xs[table * table_size * lanes + offset + lane]
      }

      for lane in 0..lanes {
        sum.z[lane] ^= zs[table * table_size * lanes + offset + lane]
      }
    }
  })
}

inline fn multiply_by_sums(
  edit cells: [Cell],
  groups: [Choices],
  edit flips: [u64],
  add_chosen: fn(u64, edit Cell),
) {
  for at, group in groups {
    var flipped: u64 = 0
    each_set_bit(group.rows, row => {
      var sum = blank, swaps = no_bits
      add_chosen(group.of_row[row], edit sum)
      cells[at * group_size + row].multiply(sum, edit swaps)
      flipped |= u64(parity(swaps)) << row
    })

    flips[at] ^= flipped
  }
}

// Bit j of word i says whether factor j comes after factor i, and an odd number of its Xs meet
// factor i's Zs.
pub type Swaps = [u64; max_factors]

pub const no_swaps: Swaps = [0; max_factors]

pub simd fn swaps_among(factors: [Cell]) -> Swaps {
  require factors.size <= max_factors

  simd512.enable()
  var with_x: u64 = 0, all = no_swaps
  for at, left in reverse factors {
    if has_any(left.z) {
      var odd: u64 = 0
      each_set_bit(with_x, later => {
        var swaps = no_bits
        for lane in 0..lanes { swaps[lane] = left.z[lane] & factors[later].x[lane] }
        odd |= u64(parity(swaps)) << later
      })

      all[at] = odd
    }

    if has_any(left.x) { with_x |= bit_of(at) }
  }

  all
}

// `ones` and `twos` are the two bits of each factor's own turns.
pub type TurnRule { ones: u64 = 0, twos: u64 = 0, swaps: Swaps = no_swaps }

pub inline fn TurnRule.new(factor_count: Size, turns_of: fn(Size) -> Turns) -> TurnRule {
  require factor_count <= max_factors

  var rule = TurnRule {}
  for factor in 0..factor_count {
    turns = turns_of(factor)
    rule.ones |= u64(turns % 2) << factor
    rule.twos |= u64(turns / 2 % 2) << factor
  }

  rule
}

pub fn TurnRule.add_stripe(edit self, swaps: Swaps) {
  for factor in 0..max_factors { @swaps[factor] ^= swaps[factor] }
}

// Brings the turns of a group's rows up to date, given its flips from all of the stripes.
pub simd fn TurnRule.apply(self, edit turns: [Turns], group: Choices, flips: u64) {
  require turns.size <= group_size

  simd512.enable()
  var signs = [@twos; group_size]
  each_set_bit(group.factors, factor => {
    xor_where(edit signs, group.of_row, bit_of(factor), @swaps[factor])
  })

  each_set_bit(group.rows, row => {
    choice = group.of_row[row]
    sign = (choice & signs[row]).count_ones() + Int((flips >> row) % 2)
    turns[row] +%= u8((choice & @ones).count_ones() + 2 * sign)
  })
}

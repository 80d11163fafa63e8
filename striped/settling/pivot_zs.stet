// Step 3 of a pass adds the pivots' Zs to a tile's rows, while it's still in the core's cache.

part of striped

inline fn add_tile_zs(edit cells: [Cell], stripe: Size, first: Size, band_count: Size, pass: Pass) {
  proved require pass.is_sound(), pass.has_tile(cells.size, band_count, first, stripe)
  proved require every at in 0..band_count {
    pass.job().has_cells(cells, at, first + at, stripe, pass.batches.size)
  }

  claim every row in first * band_size..first * band_size + cells.size {
    cells[row - first * band_size] == pass.table.settled_cell(row, stripe)
  }

  spec cleared = cells
  for at in 0..band_count {
    invariant every row in 0..cells.size {
      cells[row]
        == if row < at * band_size {
          pass.table.settled_cell(first * band_size + row, stripe)
        } else {
          cleared[row]
        }
    }

    spec before = cells
    add_pivot_zs(
      edit cells.chunk_up_to(at, band_size),
      stripe,
      pass.takers[first + at].of_z,
      pass.words,
      pass.table,
    )
    proof band_has_zs(pass, cells, before, cleared, at, first, stripe)
  }
}

// These come last in each row's product, so they don't change its sign.
simd fn add_pivot_zs(
  edit rows: [Cell],
  stripe: Size,
  takers: [Bits],
  words: [PivotWord],
  table: ProofOnly<Striped>,
) {
  proved require table.are_words(words),
    takers.size == table.pending.size,
    stripe < table.stripes.size,
    rows.size <= band_size,
    products.stay_within(takers, rows.size)
  claim have_zs(rows, old rows, table, takers, stripe, lanes)

  for lane in 0..lanes {
    invariant have_zs(rows, old rows, table, takers, stripe, lane)

    if words.get(stripe * lanes + lane) is some(word) and word.mask != 0 {
      add_word_zs(edit rows, lane, stripe * cell_width + 64 * lane, word, takers, table)
    }
  }
}

inline fn add_word_zs(
  edit rows: [Cell],
  lane: Size,
  column: Int,
  word: PivotWord,
  takers: [Bits],
  table: ProofOnly<Striped>,
) {
  proved require table.is_word(word, column),
    takers.size == table.pending.size,
    lane < lanes,
    rows.size <= band_size,
    products.stay_within(takers, rows.size)
  claim have_word_zs(rows, old rows, table, takers, lane, column, rows.size)

  changed = word.takers_of_any(takers, column, rows.size, table)
  for group in 0..rows.size.ceil_div(64) {
    spec before = rows
    if changed[group] != 0 {
      square = word.zs_by_row(takers, group, column, table)
      each_set_bit(changed[group], row => {
        invariant every at in 0..rows.size {
          rows[at]
            == if 64 * group <= at < 64 * group + row and has_bit(changed[group], at - 64 * group) {
              with_zs(before[at], lane, square[at - 64 * group])
            } else {
              before[at]
            }
        }

        rows[64 * group + row].z[lane] ^= square[row]
      })

      proof group_has_zs(
        rows,
        before,
        old rows,
        table,
        takers,
        changed,
        square,
        lane,
        column,
        group,
      )
    } else {
      proof group_has_zs(
        rows,
        before,
        old rows,
        table,
        takers,
        changed,
        cell.empty_square,
        lane,
        column,
        group,
      )
    }
  }
}

// Returns the rows that take any of the word's collapses.
inline fn PivotWord.takers_of_any(
  self,
  takers: [Bits],
  _column: Int,
  _row_count: Size,
  table: ProofOnly<Striped>,
) -> Bits {
  proved require table.is_word(self, _column),
    takers.size == table.pending.size,
    products.stay_within(takers, _row_count)
  claim covers_takers(result, table, takers, _column, 64)
    and every row in _row_count..band_size { not cell.has(result, row) }

  var rows = no_bits
  proof cell.no_bits_are_set()
  for done, pivot in @pivots {
    invariant covers_takers(rows, table, takers, _column, @bit_after(done))
      and every row in _row_count..band_size { not cell.has(rows, row) }

    cell.or_into(edit rows, takers[pivot.collapse])
  }

  rows
}

// Returns, for each of a group's 64 rows, the word's pivots whose collapses it takes.
inline fn PivotWord.zs_by_row(
  self,
  takers: [Bits],
  group: Size,
  _column: Int,
  table: ProofOnly<Striped>,
) -> Square {
  proved require table.is_word(self, _column), takers.size == table.pending.size, group < lanes
  claim every row in 0..64 {
    are_row_zs(result[row], table, takers, 64 * group + row, _column)
  }

  var square = cell.empty_square
  for done, pivot in @pivots {
    invariant every bit in 0..64 {
      square[bit]
        == if bit < @bit_after(done) { table.owner_takers(takers, _column + bit)[group] } else { 0 }
    }

    proof next_pivot(table, self, _column, done)
    square[pivot.bit] = takers[pivot.collapse][group]
  }

  cell.transpose(edit square)
  square
}

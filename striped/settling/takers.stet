// Works out which rows take each pending collapse. It's the elimination in ../measuring.stet, done
// for a band of 512 rows at once, with a mask of the band's rows for each collapse.

part of striped

// For each collapse, the rows of a band that take its factor, and those that take its pivot's Z.
type Takers { of_factor: List<Bits>, of_z: List<Bits> }

// The collapses whose pivots are in one word of columns, lowest pivot first.
type PivotWord { mask: u64, pivots: List<Pivot> }
type Pivot { collapse: Size, bit: masks.Lane64 }

fn Striped.pivot_word(self, word: Size) -> PivotWord {
  proved require @is_valid(), 64 * word < @qubit_count()
  claim @is_word(result, 64 * word)

  var found = PivotWord { mask: 0, pivots: [] }
  for bit, pending in @pending_by_pivot.chunk_up_to(word, 64) {
    invariant @is_word_up_to(found, 64 * word, bit)

    if pending is some(collapse) {
      found.mask |= u64(1) << bit
      found.pivots.push(Pivot { collapse, bit })
    }
  }

  found
}

// Lists the other collapses on whose pivots this one's factor has an X.
fn Striped.later_pivots(self, at: Size, words: [PivotWord]) -> List<u32> {
  proved require @is_valid(), at < @pending.size, @are_words(words)
  claim @are_later_pivots(result, at, @qubit_count())

  collapse = @pending[at]
  var found = List<u32>()
  for word, pivots in words {
    xs = collapse.factor.cells[word / lanes].x[word % lanes] & pivots.mask
    proof factor_xs_are_masked(self, at, pivots, word)
    spec var done = 0
    each_set_bit(xs, bit => {
      column = 64 * word + bit
      proof idle_pivots_are_listed(self, found, at, xs, 64 * word, done, bit)
      spec before = found
      if column != collapse.pivot and @pending_by_pivot[column] is some(other) { found.push(other) }
      proof later_pivot_is_listed(self, found, before, at, column)
      spec done = bit + 1
    })

    proof idle_pivots_are_listed(self, found, at, xs, 64 * word, done, 64)
  }

  found
}

simd fn Striped.takers_in(
  self,
  band: Size,
  words: [PivotWord],
  later_pivots: [List<u32>],
) -> Takers {
  proved require @is_valid(),
    band * band_size < @turns.size,
    @are_words(words),
    later_pivots.size == @pending.size
  proved require every at in 0..@pending.size {
    @are_later_pivots(later_pivots[at], at, @qubit_count())
  }

  claim @are_takers(result, band)

  var of_factor = @xs_on_pivots(band, words)

  // A measured qubit's X row may get the opposite sign to the one that single collapses would
  // leave. That amounts to a Z gate on a qubit that's now 0 or 1, which doesn't change the state.
  spec xs = of_factor
  for at, collapse in @pending {
    invariant of_factor.size == @pending.size and every other in 0..of_factor.size {
      if other < at {
        @has_exception(of_factor[other], xs[other], other, band)
      } else {
        of_factor[other] == xs[other]
      }
    }

    exception = partner(collapse.row)
    if exception / band_size == band { cell.toggle_if(edit of_factor[at], exception, 1) }
  }

  proof clearing_starts(self, of_factor, xs, band)
  for at, word in words {
    @clear_word(edit of_factor, band, 64 * at, word, later_pivots)
  }

  // A row that takes a factor takes each of the measured rows that it's made of.
  var of_z = copy of_factor
  proof splitting_starts(self, of_factor, band, 64 * words.size)
  for at, collapse in reverse @pending {
    spec before = of_z
    pass_on(edit of_z, at, collapse.used)
    proof factor_is_split(self, of_z, before, of_factor, band, at)
  }

  takers = Takers { of_factor, of_z }
  proof splitting_ends(self, takers, band, 64 * words.size)
  takers
}

inline fn Striped.clear_word(
  self,
  edit takers: [Bits],
  _band: Size,
  _column: Int,
  word: PivotWord,
  later_pivots: [List<u32>],
) {
  proved require @is_valid(),
    @is_word(word, _column),
    @are_cleared(takers, _band, _column),
    later_pivots.size == @pending.size
  proved require every at in 0..@pending.size {
    @are_later_pivots(later_pivots[at], at, @qubit_count())
  }

  claim @are_cleared(takers, _band, _column + 64)

  for done, pivot in word.pivots {
    proof idle_columns_are_cleared(self, takers, _band, _column, word.bit_after(done), pivot.bit)
    spec before = takers
    pass_on(edit takers, pivot.collapse, later_pivots[pivot.collapse])
    proof pivot_is_cleared(
      self,
      takers,
      before,
      later_pivots[pivot.collapse],
      _band,
      pivot.collapse,
      _column + pivot.bit,
    )
  }

  proof idle_columns_are_cleared(self, takers, _band, _column, word.bit_after(word.pivots.size), 64)
}

// Toggles each of the others for the rows that take this collapse.
inline fn pass_on(edit takers: [Bits], from: Size, others: [u32]) {
  proved require from < takers.size, are_below(others, takers.size)
  claim is_passed_on(takers, old takers, from, others, others.size)

  rows = takers[from]
  if not has_any(rows) { return }
  for done, other in others {
    // The others so far have been toggled, once for each time that they're listed.
    invariant is_passed_on(takers, old takers, from, others, done)

    cell.xor_into(edit takers[other], rows)
  }
}

// Returns, for each collapse, the rows of the band that are stored with an X on its pivot.
simd fn Striped.xs_on_pivots(self, band: Size, words: [PivotWord]) -> List<Bits> {
  proved require @is_valid(), band * band_size < @turns.size, @are_words(words)
  claim result.size == @pending.size
    and every at in 0..result.size { @are_xs(result[at], at, band) }

  var found = List.filled(@pending.size, no_bits)
  lane_count = min(lanes, @turns.size.ceil_div(64) - band * lanes)
  for lane in 0..lane_count {
    group = band * lanes + lane
    reach = union_of(@reaches.chunk_up_to(group, 64))
    for at, word in words {
      invariant @are_read(found, band, lane, 64 * at)

      spec before = found
      if word.mask != 0
          and is_within(reach, at / lanes)
          and @xs_by_column(group, at) is some(square) {
        word.scatter(edit found, lane, square, 64 * at, proof_only(self))
        proof word_is_read(self, found, before, square, band, lane, 64 * at)
      } else {
        proof idle_word_is_read(self, found, word, reach, band, lane, at)
      }
    }
  }

  proof reading_ends(self, found, band, lane_count)
  found
}

inline fn union_of(reaches: [Reach]) -> Reach {
  claim every reach in reaches { includes(result, reach) }

  var union: Reach = 0
  for reach in reaches { union |= reach }

  union
}

// Returns, for each of a word's columns, the group's rows that have an X in it, or none if none
// has.
inline fn Striped.xs_by_column(self, group: Size, word: Size) -> Square? {
  proved require 64 * group < @turns.size, 64 * word < @qubit_count()
  claim every bit in 0..64 {
    @is_column(if result is some(square) { square[bit] } else { 0 }, group, 64 * word + bit)
  }

  var square = cell.empty_square, seen: u64 = 0
  cells = @stripes[word / lanes].chunk_up_to(group, 64)
  for row, bits in cells {
    invariant every at in 0..64 {
      square[at] == if at < row { cells[at].x[word % lanes] } else { 0 }
    }

    invariant seen != 0 or every at in 0..64 { square[at] == 0 }

    square[row] = bits.x[word % lanes]
    seen |= square[row]
  }

  proof square_has_xs(self, square, group, word)
  if seen == 0 { return none }
  cell.transpose(edit square)
  square
}

// Gives each of the word's collapses its pivot's mask of rows.
inline fn PivotWord.scatter(
  self,
  edit found: [Bits],
  lane: Size,
  square: Square,
  _column: Int,
  table: ProofOnly<Striped>,
) {
  proved require table.is_valid(),
    table.is_word(self, _column),
    found.size == table.pending.size,
    lane < lanes
  claim table.are_scattered(found, old found, square, lane, _column, 64)

  for done, pivot in @pivots {
    invariant table.are_scattered(found, old found, square, lane, _column, @bit_after(done))

    spec before = found
    found[pivot.collapse][lane] = square[pivot.bit]
    proof pivot_is_scattered(
      table,
      found,
      before,
      old found,
      square,
      lane,
      _column,
      @bit_after(done),
      pivot,
    )
  }
}

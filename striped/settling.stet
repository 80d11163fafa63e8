// Applies the pending collapses to the table. It's the elimination in measuring.stet, done for a
// band of 512 rows at once, with a mask of the band's rows for each collapse.

part of striped

// For each collapse, the rows of a band that take its factor, and those that take its pivot's Z.
type Takers { of_factor: List<Bits>, of_z: List<Bits> }

// The collapses whose pivots are in the word that starts at `column`, lowest pivot first.
type PivotWord { column: Size, pivots: List<Pivot> }
type Pivot { collapse: Size, bit: masks.Lane64 }

// Up to 64 collapses, and each band's choices among their factors.
type Batch { collapses: List<Size>, bands: List<Choices>, signs: Signs }

// A core takes this many bands of a stripe through all of the batches, while they're in its cache.
const bands_per_tile = 5

// In a larger table, even one collapse is worth sharing among the cores.
const max_stripes_for_one_core = 6

fn Striped.settle(edit self) {
  proved require @is_valid()
  claim @is_valid() and @pending.is_empty() and @qubit_count() == (old self).qubit_count()
  claim @model() == (old self).model()

  if @pending.size == 1 and @stripes.size <= max_stripes_for_one_core {
    Collapse { row, pivot, factor, .. } = @pending.remove(0)
    @pending_at[pivot] = none
    @settle_one(pivot, partner(row), factor)
  } else {
    @settle_many()
    for collapse in @pending { @pending_at[collapse.pivot] = none }
    @pending.clear()
  }
}

simd fn Striped.settle_one(edit self, pivot: Size, exception: Size, take factor: Factor) {
  factor.cells[pivot / cell_width].z[lane_of(pivot)] ^= bit_of(pivot)
  for group in 0..@turns.size.ceil_div(64) {
    var takers: u64 = if exception / 64 == group { bit_of(exception) } else { 0 }
    for at, bits in @stripes[pivot / cell_width].chunk_up_to(group, 64) {
      takers ^= ((bits.x[lane_of(pivot)] >> (pivot % 64)) % 2) << at
    }

    each_set_bit(takers, at => {
      row = 64 * group + at
      var swaps = no_bits
      each_stripe(factor.reach, factor.cells.size, stripe => {
        @stripes[stripe][row].multiply(factor.cells[stripe], edit swaps)
      })

      cell.add_turns(edit @turns[row], factor.turns +% 2 * parity(swaps))
      @reaches[row] |= factor.reach
    })
  }
}

fn Striped.settle_many(edit self) {
  words = @pivot_words()
  later_pivots = @later_pivots(words)
  takers = parallel.filled_by(@turns.size.ceil_div(band_size), band => {
    @takers_in(band, words, later_pivots)
  })

  batches = @batches(takers)
  var flips = List.filled(@stripes.size * takers.size, no_bits)
  edit stripes = @stripes[..]
  parallel.each_index(stripes.size, stripe => {
    edit cells = stripes[stripe][..]
    edit stripe_flips = flips.chunk(stripe, takers.size)
    parallel.each_index(takers.size.ceil_div(bands_per_tile), tile => {
      edit tile_cells = cells.chunk_up_to(tile, bands_per_tile * band_size)
      edit tile_flips = stripe_flips.chunk_up_to(tile, bands_per_tile)
      for batch in batches {
        bands = batch.bands.chunk_up_to(tile, bands_per_tile)
        if bands.all(band => band.is_empty()) { continue }
        factors = factors_in(stripe, @pending, batch.collapses) else continue
        products.multiply_chosen(edit tile_cells, bands, factors, edit tile_flips)
      }

      add_pivot_zs(edit tile_cells, stripe, takers.chunk_up_to(tile, bands_per_tile), words)
    })
  })

  factor_reaches = @pending.map(collapse => collapse.factor.reach)
  edit turns = @turns[..]
  edit reaches = @reaches[..]
  parallel.each_index(takers.size, band => {
    var phases = Phases {}
    for at in band..flips.size by takers.size { phases.add(flips[at], 2) }
    for batch in batches { phases.add_chosen(batch.bands[band], batch.signs) }
    phases.add_to(edit turns.chunk_up_to(band, band_size))
    widen(edit reaches.chunk_up_to(band, band_size), takers[band].of_factor, factor_reaches)
  })
}

fn Striped.pivot_words(self) -> List<PivotWord> {
  var order = List.filled_by(@pending.size, at => at), words = List<PivotWord>()
  order.sort_by_int(at => @pending[at].pivot)
  for run in order.chunks_by(at => @pending[at].pivot / 64) {
    pivots = run.map(at => Pivot { collapse: at, bit: @pending[at].pivot % 64 })
    words.push(PivotWord { column: @pending[run[0]].pivot / 64 * 64, pivots })
  }

  words
}

// Lists, for each collapse, the others on whose pivots its factor has an X.
fn Striped.later_pivots(self, words: [PivotWord]) -> List<List<u32>> {
  pivot_masks = words.map(word => word.pivots.sum(pivot => bit_of(pivot.bit)))
  parallel.map(@pending, collapse => {
    var found = List<u32>()
    for at, word in words {
      xs = collapse.factor.cells[word.column / cell_width].x[lane_of(word.column)]
      each_set_bit(xs & pivot_masks[at], bit => {
        column = word.column + bit
        if column != collapse.pivot and @pending_at[column] is some(other) { found.push(other) }
      })
    }

    found
  })
}

simd fn Striped.takers_in(
  self,
  band: Size,
  words: [PivotWord],
  later_pivots: [List<u32>],
) -> Takers {
  var of_factor = @xs_on_pivots(band, words)

  // A measured qubit's X row may get the opposite sign to the one that single collapses would
  // leave. That amounts to a Z gate on a qubit that's now 0 or 1, which doesn't change the state.
  for at, collapse in @pending {
    exception = partner(collapse.row)
    if exception / band_size == band { of_factor[at][lane_of(exception)] ^= bit_of(exception) }
  }

  for word in words {
    for pivot in word.pivots {
      pass_on(edit of_factor, pivot.collapse, later_pivots[pivot.collapse])
    }
  }

  // A row that takes a factor takes each of the measured rows that it's made of.
  var of_z = copy of_factor
  for at, collapse in reverse @pending { pass_on(edit of_z, at, collapse.used) }
  Takers { of_factor, of_z }
}

inline fn pass_on(edit takers: [Bits], from: Size, others: [u32]) {
  rows = takers[from]
  if not has_any(rows) { return }
  for other in others { cell.xor_into(edit takers[other], rows) }
}

// Returns, for each collapse, the rows of the band that are stored with an X on its pivot.
simd fn Striped.xs_on_pivots(self, band: Size, words: [PivotWord]) -> List<Bits> {
  var found = List.filled(@pending.size, no_bits)
  for group in band * lanes..min((band + 1) * lanes, @turns.size.ceil_div(64)) {
    var reach: Reach = 0
    for each in @reaches.chunk_up_to(group, 64) { reach |= each }
    for word in words {
      if not is_within(reach, word.column / cell_width) { continue }

      var square = cell.empty_square, seen: u64 = 0
      for row, bits in @stripes[word.column / cell_width].chunk_up_to(group, 64) {
        square[row] = bits.x[lane_of(word.column)]
        seen |= square[row]
      }

      if seen == 0 { continue }
      cell.transpose(edit square)
      for pivot in word.pivots { found[pivot.collapse][group % lanes] = square[pivot.bit] }
    }
  }

  found
}

// The factors commute, so they're sorted to put those that many rows take in the same batches.
simd fn Striped.batches(self, takers: [Takers]) -> List<Batch> {
  var order: List<Size> = List.filled_by(@pending.size, at => at)
  if @pending.size > max_factors {
    var counts = List.filled(@pending.size, 0)
    for band in takers {
      for at, rows in band.of_factor { counts[at] += cell.count_set(rows) }
    }

    order.sort_by_int(at => -counts[at])
  }

  parallel.filled_by(
    @pending.size.ceil_div(max_factors),
    batch => @batch_of(copy order.chunk_up_to(batch, max_factors), takers),
  )
}

fn Striped.batch_of(self, take collapses: List<Size>, takers: [Takers]) -> Batch {
  bands = parallel.map(takers, band => Choices.new(collapses.map(at => band.of_factor[at])))
  var signs = Signs.new(
    collapses.map(at => @pending[at].factor.turns),
    proof_only([]),
    proof_only(@stripes.size),
  )
  if bands.any(band => band.is_dense()) {
    for stripe in 0..@stripes.size {
      if factors_in(stripe, @pending, collapses) is some(factors) { signs.add_stripe(factors) }
    }
  }

  Batch { collapses, bands, signs }
}

// Returns none if none of the chosen collapses' factors reaches the stripe.
simd fn factors_in(stripe: Size, pending: [Collapse], chosen: [Size]) -> List<Cell>? {
  if not chosen.any(at => is_within(pending[at].factor.reach, stripe)) { return none }
  chosen.map(at => pending[at].factor.cells[stripe])
}

// These come last in each row's product, so they don't change its sign.
simd fn add_pivot_zs(edit cells: [Cell], stripe: Size, takers: [Takers], words: [PivotWord]) {
  first = words.partition_point(word => word.column / cell_width < stripe)
  end = words.partition_point(word => word.column / cell_width <= stripe)
  for band, of_band in takers {
    edit rows = cells.chunk_up_to(band, band_size)
    for word in words[first..end] {
      var changed = no_bits
      for pivot in word.pivots { cell.or_into(edit changed, of_band.of_z[pivot.collapse]) }
      for group in 0..rows.size.ceil_div(64) {
        if changed[group] == 0 { continue }

        var square = cell.empty_square
        for pivot in word.pivots { square[pivot.bit] = of_band.of_z[pivot.collapse][group] }
        cell.transpose(edit square)
        each_set_bit(changed[group], row => {
          rows[64 * group + row].z[lane_of(word.column)] ^= square[row]
        })
      }
    }
  }
}

// Adds each factor's reach to those of the band's rows that took it.
simd fn widen(edit reaches: [Reach], takers: [Bits], factor_reaches: [Reach]) {
  var common = Reach.max_value(), gained: Reach = 0, gainers = [no_bits; 64]
  for reach in reaches { common &= reach }
  for at, rows in takers {
    added = factor_reaches[at] & ~common
    if added == 0 or not has_any(rows) { continue }
    gained |= added
    each_set_bit(added, stripe => cell.or_into(edit gainers[stripe], rows))
  }

  each_set_bit(gained, stripe => {
    cell.each_set(gainers[stripe], row => { reaches[row] |= reach_of(stripe) })
  })
}

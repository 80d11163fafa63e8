// Step 2 of a pass multiplies each row's cells by the factors that it takes. The cores share the
// work in tiles, each of which is a few bands of one stripe.

part of striped

// A core takes this many bands of a stripe through all of the batches, while they're in its cache.
const bands_per_tile = 5

// Returns, for each stripe and band, the rows whose signs it flips.
fn Striped.settle_cells(edit self, pass: Pass) -> List<List<Bits>> {
  proved require pass.is_sound(), identical(pass.table, self)
  claim result.size == @stripes.size and @stripes.size == (old @stripes).size
  claim every stripe in 0..result.size { pass.has_stripe(@stripes[stripe], result[stripe], stripe) }

  var flips = List.filled(@stripes.size, List<Bits>())
  edit stripes = @stripes[..]
  parallel.each_index(stripes.size, stripe => {
    invariant every at in 0..stripes.size {
      if at < stripe {
        pass.has_stripe(stripes[at], flips[at], at)
      } else {
        stripes[at] == pass.table.stripes[at]
      }
    }

    flips[stripe] = settle_stripe(edit stripes[stripe], stripe, pass, @pending)
  })

  flips
}

// Returns, for each band, the rows whose signs this stripe flips.
fn settle_stripe(edit cells: [Cell], stripe: Size, pass: Pass, pending: [Collapse]) -> List<Bits> {
  proved require pass.is_sound(),
    pending == pass.table.pending,
    stripe < pass.table.stripes.size,
    cells == pass.table.stripes[stripe]
  claim pass.has_stripe(cells, result, stripe)

  var flips = List.filled(pass.takers.size, no_bits)
  parallel.each_index(flips.size.ceil_div(bands_per_tile), tile => {
    edit tile_cells = cells.chunk_up_to(tile, bands_per_tile * band_size)
    edit tile_flips = flips.chunk_up_to(tile, bands_per_tile)
    settle_tile(edit tile_cells, edit tile_flips, stripe, tile * bands_per_tile, pass, pending)
  })

  flips
}

// The tile is one stripe of the bands from `first`.
fn settle_tile(
  edit cells: [Cell],
  edit flips: [Bits],
  stripe: Size,
  first: Size,
  pass: Pass,
  pending: [Collapse],
) {
  proved require pass.is_sound(),
    pending == pass.table.pending,
    pass.has_tile(cells.size, flips.size, first, stripe)
  proved require every row in 0..cells.size {
    cells[row] == cell_in(pass.table.stripes, stripe, first * band_size + row)
  }

  proved require every each in flips { each == no_bits }
  claim every row in first * band_size..first * band_size + cells.size {
    cells[row - first * band_size] == pass.table.settled_cell(row, stripe)
  }

  claim every band in first..first + flips.size {
    pass.has_flips(flips[band - first], band, stripe)
  }

  multiply_tile(edit cells, edit flips, stripe, first, pass, pending)
  add_tile_zs(edit cells, stripe, first, flips.size, pass)
}

// Takes the tile through all of the batches.
inline fn multiply_tile(
  edit cells: [Cell],
  edit flips: [Bits],
  stripe: Size,
  first: Size,
  pass: Pass,
  pending: [Collapse],
) {
  proved require pass.is_sound(),
    pending == pass.table.pending,
    pass.has_tile(cells.size, flips.size, first, stripe)
  proved require every row in 0..cells.size {
    cells[row] == cell_in(pass.table.stripes, stripe, first * band_size + row)
  }

  proved require every each in flips { each == no_bits }
  claim pass.job().is_done(cells, flips, first, stripe, pass.batches.size)

  spec job = pass.job()
  proof products.job_starts(job, cells, flips, first, stripe)
  for done, batch in pass.batches {
    // Each row of the tile has taken its factors from the earlier batches.
    invariant job.is_done(cells, flips, first, stripe, done)

    bands = batch.bands[first..first + flips.size]
    proof products.batch_may_be_idle(job, cells, flips, bands, first, stripe, done)
    if bands.all(band => band.is_empty()) { continue }
    factors =
      factors_in(stripe, pending, batch.collapses, pass.table, batch.signs.factors) else continue
    spec (cells_before, flips_before) = (cells, flips)
    proof products.tile_can_multiply(job, bands, cells.size, first, stripe, done)
    products.multiply_chosen(edit cells, bands, factors, edit flips)
    proof products.batch_is_done(
      job, cells, flips, cells_before, flips_before, bands, factors, first, stripe, done,
    )
  }
}

// Step 2 of a pass multiplies each row's cells by the factors that it takes. The cores share the
// work in tiles, each of which is a few bands of one stripe.

part of striped

// A core takes this many bands of a stripe through all of the batches, while they're in its cache.
const bands_per_tile = 5

// Returns, for each band, the rows whose signs this stripe flips.
fn settle_stripe(edit cells: [Cell], stripe: Size, pass: Pass, pending: [Collapse]) -> List<Bits> {
  proved require pass.is_sound(),
    pending == pass.table.pending,
    stripe < pass.table.stripes.size,
    cells == pass.table.stripes[stripe]
  claim pass.has_stripe(cells, result, stripe)

  var flips = List.filled(pass.takers.size, no_bits)
  parallel.each_index(flips.size.ceil_div(bands_per_tile), tile => {
    edit tile_cells = cells.chunk_up_to(tile, bands_per_tile * band_size)
    edit tile_flips = flips.chunk_up_to(tile, bands_per_tile)
    settle_tile(edit tile_cells, edit tile_flips, stripe, tile * bands_per_tile, pass, pending)
  })

  flips
}

// Takes one stripe of the bands from `first` through all of the batches.
fn settle_tile(
  edit cells: [Cell],
  edit flips: [Bits],
  stripe: Size,
  first: Size,
  pass: Pass,
  pending: [Collapse],
) {
  proved require pass.is_sound(),
    pending == pass.table.pending,
    pass.has_tile(cells.size, flips.size, first, stripe)
  proved require every row in 0..cells.size {
    cells[row] == cell_in(pass.table.stripes, stripe, first * band_size + row)
  }

  proved require every each in flips { each == no_bits }
  claim every row in first * band_size..first * band_size + cells.size {
    cells[row - first * band_size] == pass.table.settled_cell(row, stripe)
  }

  claim every band in first..first + flips.size {
    pass.has_flips(flips[band - first], band, stripe)
  }

  spec job = pass.job()
  proof products.job_starts(job, cells, flips, first, stripe)
  for done, batch in pass.batches {
    // Each row of the tile has taken its factors from the earlier batches.
    invariant job.is_done(cells, flips, first, stripe, done)

    bands = batch.bands[first..first + flips.size]
    proof products.batch_may_be_idle(job, cells, flips, bands, first, stripe, done)
    if bands.all(band => band.is_empty()) { continue }
    factors =
      factors_in(stripe, pending, batch.collapses, pass.table, batch.signs.factors) else continue
    spec (cells_before, flips_before) = (cells, flips)
    proof products.tile_can_multiply(job, bands, cells.size, first, stripe, done)
    products.multiply_chosen(edit cells, bands, factors, edit flips)
    proof products.batch_is_done(
      job, cells, flips, cells_before, flips_before, bands, factors, first, stripe, done,
    )
  }

  spec cleared = cells
  for at in 0..flips.size {
    invariant every row in 0..cells.size {
      cells[row]
        == if row < at * band_size {
          pass.table.settled_cell(first * band_size + row, stripe)
        } else {
          cleared[row]
        }
    }

    spec before = cells
    add_pivot_zs(
      edit cells.chunk_up_to(at, band_size),
      stripe,
      pass.takers[first + at].of_z,
      pass.words,
      pass.table,
    )
    proof band_has_zs(pass, cells, before, cleared, at, first, stripe)
  }
}

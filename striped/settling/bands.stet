// Step 4 of a pass gives each row its new turns, a band at a time. A product's sign depends on all
// of its stripes, so this has to wait for every tile.

part of striped

// Finishes the rows' turns and reaches, once their cells are done.
fn Striped.settle_bands(edit self, pass: Pass, flips: [List<Bits>]) {
  proved require pass.is_sound(),
    @pending == pass.table.pending,
    @turns == pass.table.turns,
    @reaches == pass.table.reaches
  proved require flips.size == @stripes.size,
    every stripe in 0..flips.size { pass.has_stripe(@stripes[stripe], flips[stripe], stripe) }
  claim @is_covered() and are_settled(@stored(), pass.table)

  factor_reaches = @pending.map(collapse => collapse.factor.reach)
  edit turns = @turns[..]
  edit reaches = @reaches[..]
  parallel.each_index(pass.takers.size, band => {
    invariant every row in 0..turns.size {
      if row < band * band_size {
        pass.table.is_finished(row, turns[row], reaches[row])
      } else {
        turns[row] == pass.table.turns[row] and reaches[row] == pass.table.reaches[row]
      }
    }

    settle_band(
      edit turns.chunk_up_to(band, band_size),
      edit reaches.chunk_up_to(band, band_size),
      band,
      pass,
      flips,
      factor_reaches,
    )
  })

  proof finished_rows_are_settled(self, pass, flips)
}

fn settle_band(
  edit turns: [Turns],
  edit reaches: [Reach],
  band: Size,
  pass: Pass,
  flips: [List<Bits>],
  factor_reaches: [Reach],
) {
  spec first = band * band_size

  proved require pass.is_sound(),
    band < pass.takers.size,
    factor_reaches == pass.table.factor_reaches()
  proved require turns.size == min(band_size, pass.table.turns.size - first),
    reaches.size == turns.size
  proved require every row in 0..turns.size {
    turns[row] == pass.table.turns[first + row] and reaches[row] == pass.table.reaches[first + row]
  }

  proved require flips.size == pass.table.stripes.size,
    every stripe in 0..flips.size {
      band < flips[stripe].size and pass.has_flips(flips[stripe][band], band, stripe)
    }

  claim every row in first..first + turns.size {
    pass.table.is_finished(row, turns[row - first], reaches[row - first])
  }

  spec job = pass.job()
  var phases = Phases {}
  for stripe, of_stripe in flips {
    spec before = phases
    phases.add(of_stripe[band], 2)
    proof products.flips_are_added(job, phases, before, of_stripe[band], band, stripe, 0)
  }

  for done, batch in pass.batches {
    invariant job.has_phases(phases, band, flips.size, done)

    phases.add_chosen(batch.bands[band], batch.signs)
  }

  phases.add_to(edit turns)
  widen(edit reaches, pass.takers[band].of_factor, factor_reaches)
  prove every row in first..first + turns.size {
    pass.table.is_finished(row, turns[row - first], reaches[row - first])
  } by {
    row_is_finished(pass, phases, band, row - first, turns[row - first], reaches[row - first])
  }
}

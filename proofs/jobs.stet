// Why rows that go through batches of factors, a stripe at a time, end up as the whole products.

part of products

// Each batch has its factors, and each band's choices among them.
pub spec data Job {
  starts: List<Pauli>,
  factors: List<List<Pauli>>,
  bands: List<List<Choices>>,
  width: Int,
}

pub spec fn Job.batch_count(self) -> Int { @factors.size }

pub spec fn Job.band_count(self) -> Int { (@starts.size + band_size - 1) / band_size }

pub spec fn Job.has_batch(self, batch: Int) -> Bool {
  0 <= batch < @factors.size
    and @bands.size == @factors.size
    and model.have_width(@factors[batch], @width)
    and @factors[batch].size <= max_factors
    and can_multiply(@bands[batch], @starts.size, @factors[batch].size)
}

pub spec fn Job.is_sound(self) -> Bool {
  opaque

  model.have_width(@starts, @width)
    and @bands.size == @factors.size
    and every batch in 0..@factors.size { @has_batch(batch) }
}

// The rows that pad the last band stay the identity.
pub spec fn row_or_identity(rows: [Pauli], row: Int, width: Int) -> Pauli {
  if 0 <= row < rows.size { rows[row] } else { model.identity(width) }
}

pub spec fn Job.start(self, band: Int, row: Int) -> Pauli {
  row_or_identity(@starts, band * band_size + row, @width)
}

spec fn Job.has_band(self, batch: Int, band: Int) -> Bool {
  0 <= batch < @factors.size and batch < @bands.size and 0 <= band < @bands[batch].size
}

spec fn Job.picks(self, batch: Int, band: Int, row: Int) -> [Bool] {
  if @has_band(batch, band) { picks_of(@bands[batch][band].takers, row) } else { [] }
}

spec fn Job.product(self, batch: Int, band: Int, row: Int) -> Pauli {
  if not @has_band(batch, band) { return model.identity(@width) }
  model.chosen(@factors[batch], @picks(batch, band, row), 0, @factors[batch].size, @width)
}

// A row, after that many batches.
pub spec fn Job.after(self, band: Int, row: Int, count: Int) -> Pauli {
  decreases count

  if count <= 0 {
    @start(band, row)
  } else {
    @after(band, row, count - 1).times(@product(count - 1, band, row))
  }
}

spec fn Job.turns(self, band: Int, row: Int, count: Int) -> Int {
  decreases count
  claim result >= 0

  if not @has_band(count - 1, band) { return 0 }
  @turns(band, row, count - 1)
    + max(0, @bands[count - 1][band].own_turns(@factors[count - 1], row, @width))
}

// Whether multiplying the picked factors together flips the sign, going by the stripes before
// `end`.
spec fn inner_flips(factors: [Pauli], picks: [Bool], count: Int, end: Int, width: Int) -> Bool {
  decreases count
  claim if end == 0 { not result }

  0 < count <= factors.size
    and inner_flips(factors, picks, count - 1, end, width)
      != (model.is_picked(picks, count - 1)
        and model.flips_up_to(
          model.chosen(factors, picks, 0, count - 1, width).cells,
          factors[count - 1].cells,
          end,
        ))
}

spec fn Job.flips(self, band: Int, row: Int, count: Int, end: Int) -> Bool {
  decreases count
  claim if end == 0 { not result }

  batch = count - 1
  if not @has_band(batch, band) { return false }
  is_inner = @bands[batch][band].plan is :sparse(_)
    and inner_flips(@factors[batch], @picks(batch, band, row), @factors[batch].size, end, @width)
  (@flips(band, row, batch, end) != is_inner)
    != model.flips_up_to(@after(band, row, batch).cells, @product(batch, band, row).cells, end)
}

spec fn Job.flips_in(self, band: Int, row: Int, count: Int, stripe: Int) -> Bool {
  @flips(band, row, count, stripe + 1) != @flips(band, row, count, stripe)
}

pub proof fn job_has_batch(job: Job, batch: Int) {
  require job.is_sound(), 0 <= batch < job.batch_count()

  claim job.has_batch(batch) and job.bands[batch].size == job.band_count()
}

pub proof fn job_keeps_width(job: Job, band: Int, row: Int, count: Int) {
  require job.is_sound()
  decreases count

  claim job.after(band, row, count).has_width(job.width) and job.width >= 0

  if count > 0 { job_keeps_width(job, band, row, count - 1) }
}

proof fn choice_in_stripe(
  factors: [Pauli],
  cells: [Cell],
  picks: [Bool],
  count: Int,
  stripe: Int,
  width: Int,
) {
  require model.have_width(factors, width),
    0 <= stripe < width,
    are_cells_of(cells, factors, stripe),
    0 <= count <= factors.size
  decreases count

  claim model.chosen(factors, picks, 0, count, width).cell(stripe) == sum_up_to(cells, picks, count)
  claim (inner_flips(factors, picks, count, stripe + 1, width)
      != inner_flips(factors, picks, count, stripe, width))
    == flips_among(cells, picks, count)

  if count > 0 {
    before = model.chosen(factors, picks, 0, count - 1, width)
    choice_in_stripe(factors, cells, picks, count - 1, stripe, width)
    model.product_parts(before, factors[count - 1])
  }
}

proof fn choice_has_phase(factors: [Pauli], picks: [Bool], count: Int, width: Int) {
  require model.have_width(factors, width), 0 <= count <= factors.size
  decreases count

  claim model.chosen(factors, picks, 0, count, width).phase
    == (turn_sum(factors, picks, count) + 2 * Int(inner_flips(factors, picks, count, width, width)))
      % 4

  if count > 0 { choice_has_phase(factors, picks, count - 1, width) }
}

proof fn job_has_phase(job: Job, band: Int, row: Int, count: Int) {
  require job.is_sound(), 0 <= band < job.band_count(), 0 <= count <= job.batch_count()
  decreases count

  claim job.after(band, row, count).phase
    == (
      job.start(band, row).phase + job.turns(band, row, count)
        + 2 * Int(job.flips(band, row, count, job.width))
    ) % 4

  job_keeps_width(job, band, row, count - 1)
  if count > 0 {
    job_has_batch(job, count - 1)
    (before, product) = (job.after(band, row, count - 1), job.product(count - 1, band, row))
    (factors, choices) = (job.factors[count - 1], job.bands[count - 1][band])
    is_inner = choices.plan is :sparse(_)
      and inner_flips(factors, picks_of(choices.takers, row), factors.size, job.width, job.width)
    own = choices.own_turns(factors, row, job.width)
    job_has_phase(job, band, row, count - 1)
    choice_has_phase(factors, picks_of(choices.takers, row), factors.size, job.width)
    model.product_parts(before, product)
    prove own >= 0 and product.phase == (own + 2 * Int(is_inner)) % 4
    prove job.turns(band, row, count) == job.turns(band, row, count - 1) + own
    prove job.flips(band, row, count, job.width)
      == ((job.flips(band, row, count - 1, job.width) != is_inner)
        != model.flips(before.cells, product.cells))
    cases job.flips(band, row, count - 1, job.width),
      is_inner,
      model.flips(before.cells, product.cells)
  }
}

// What one batch does to a row, in one stripe.
proof fn batch_in_stripe(job: Job, cells: [Cell], batch: Int, band: Int, row: Int, stripe: Int) {
  require job.is_sound(),
    job.has_band(batch, band),
    0 <= stripe < job.width,
    are_cells_of(cells, job.factors[batch], stripe)

  claim is_row_done(
    job.after(band, row, batch + 1).cell(stripe),
    job.flips_in(band, row, batch + 1, stripe) != job.flips_in(band, row, batch, stripe),
    job.after(band, row, batch).cell(stripe),
    job.picks(batch, band, row),
    cells,
    cells.size,
    job.bands[batch][band].plan is :dense(_),
  )

  (before, product) = (job.after(band, row, batch), job.product(batch, band, row))
  job_keeps_width(job, band, row, batch)
  choice_in_stripe(
    job.factors[batch],
    cells,
    job.picks(batch, band, row),
    cells.size,
    stripe,
    job.width,
  )
  model.product_parts(before, product)
}

// Whether these are one stripe's flips for a band, after that many batches.
pub spec fn Job.has_flips(self, flips: Bits, band: Int, stripe: Int, count: Int) -> Bool {
  opaque

  every row in 0..band_size { has(flips, row) == @flips_in(band, row, count, stripe) }
}

pub spec fn Job.has_cells(
  self,
  cells: [Cell],
  at: Int,
  band: Int,
  stripe: Int,
  count: Int,
) -> Bool {
  opaque

  every row in 0..band_size {
    cell_at(cells, at * band_size + row) == @after(band, row, count).cell(stripe)
  }
}

// Whether these are the cells and flips of some bands in a row, after that many batches.
pub spec fn Job.is_done(
  self,
  cells: [Cell],
  flips: [Bits],
  first: Int,
  stripe: Int,
  count: Int,
) -> Bool {
  every at in 0..flips.size {
    @has_cells(cells, at, first + at, stripe, count)
      and @has_flips(flips[at], first + at, stripe, count)
  }
}

pub spec fn Job.has_tile(self, row_count: Int, band_count: Int, first: Int, stripe: Int) -> Bool {
  @is_sound()
    and 0 <= stripe < @width
    and 0 <= first
    and first + band_count <= @band_count()
    and row_count == min(@starts.size - first * band_size, band_count * band_size)
}

pub proof fn job_starts(job: Job, cells: [Cell], flips: [Bits], first: Int, stripe: Int) {
  require job.has_tile(cells.size, flips.size, first, stripe),
    every each in flips { each == no_bits }
  require every row in 0..cells.size {
    cells[row] == job.starts[first * band_size + row].cell(stripe)
  }

  claim job.is_done(cells, flips, first, stripe, 0)
}

pub proof fn tile_can_multiply(
  job: Job,
  bands: [Choices],
  row_count: Int,
  first: Int,
  stripe: Int,
  batch: Int,
) {
  require job.has_tile(row_count, bands.size, first, stripe),
    job.has_batch(batch),
    bands == job.bands[batch][first..first + bands.size]

  claim can_multiply(bands, row_count, job.factors[batch].size)
}

pub proof fn batch_is_done(
  job: Job,
  cells: [Cell],
  flips: [Bits],
  before: [Cell],
  flips_before: [Bits],
  bands: [Choices],
  factors: [Cell],
  first: Int,
  stripe: Int,
  batch: Int,
) {
  require job.has_tile(cells.size, bands.size, first, stripe),
    job.has_batch(batch),
    bands == job.bands[batch][first..first + bands.size]
  require are_cells_of(factors, job.factors[batch], stripe),
    job.is_done(before, flips_before, first, stripe, batch)
  require are_multiplied(cells, flips, before, flips_before, bands, factors)

  claim job.is_done(cells, flips, first, stripe, batch + 1)

  prove every at in 0..flips.size {
    job.has_cells(cells, at, first + at, stripe, batch + 1)
      and job.has_flips(flips[at], first + at, stripe, batch + 1)
  } by {
    (band, is_dense) = (first + at, bands[at].plan is :dense(_))
    prove every row in 0..band_size {
      cell_at(cells, at * band_size + row) == job.after(band, row, batch + 1).cell(stripe)
        and has(flips[at], row) == job.flips_in(band, row, batch + 1, stripe)
    } by {
      batch_in_stripe(job, factors, batch, band, row, stripe)
      prove is_row_done(
        cell_at(cells, at * band_size + row),
        has(flips[at], row) != has(flips_before[at], row),
        cell_at(before, at * band_size + row),
        picks_of(bands[at].takers, row),
        factors,
        factors.size,
        is_dense,
      )
    }
  }
}

// A batch can be skipped if these bands take nothing from it, or it has no bits in this stripe.
pub proof fn batch_may_be_idle(
  job: Job,
  cells: [Cell],
  flips: [Bits],
  bands: [Choices],
  first: Int,
  stripe: Int,
  batch: Int,
) {
  require job.has_tile(cells.size, bands.size, first, stripe),
    job.has_batch(batch),
    bands == job.bands[batch][first..first + bands.size]
  require flips.size == bands.size, job.is_done(cells, flips, first, stripe, batch)

  spec is_idle = are_blank_in(job.factors[batch], stripe) or every band in bands { band.is_empty() }

  claim if is_idle { job.is_done(cells, flips, first, stripe, batch + 1) }

  factors = job.factors[batch].map(factor => factor.cell(stripe))
  if is_idle {
    prove every at in 0..bands.size {
      is_done_in(
        cells,
        flips[at],
        cells,
        flips[at],
        at * band_size,
        bands[at].takers,
        factors,
        bands[at].plan is :dense(_),
      )
    } by {
      prove every row in 0..band_size {
        is_row_done(
          cell_at(cells, at * band_size + row),
          false,
          cell_at(cells, at * band_size + row),
          picks_of(bands[at].takers, row),
          factors,
          factors.size,
          bands[at].plan is :dense(_),
        )
      } by {
        if bands[at].is_empty() { empty_band_picks_nothing(bands[at], row) }
        unpicked_add_nothing(factors, picks_of(bands[at].takers, row), 0, factors.size)
        cell.blank_adds_nothing(cell_at(cells, at * band_size + row))
      }
    }

    batch_is_done(job, cells, flips, cells, flips, bands, factors, first, stripe, batch)
  }
}

// Whether a band's phases have the flips of the stripes before `end`, and that many batches' turns.
pub spec fn Job.has_phases(self, phases: Phases, band: Int, end: Int, count: Int) -> Bool {
  opaque

  every row in 0..band_size {
    phases.value(row)
      == (@turns(band, row, count) + 2 * Int(@flips(band, row, @batch_count(), end))) % 4
  }
}

pub proof fn flips_are_added(
  job: Job,
  after: Phases,
  before: Phases,
  flips: Bits,
  band: Int,
  stripe: Int,
  count: Int,
) {
  require job.has_phases(before, band, stripe, count),
    job.has_flips(flips, band, stripe, job.batch_count())
  require every row in 0..band_size {
    after.value(row) == (before.value(row) + if has(flips, row) { 2 } else { 0 }) % 4
  }

  claim job.has_phases(after, band, stripe + 1, count)
}

pub proof fn phases_are_done(job: Job, phases: Phases, band: Int, row: Int) {
  require job.is_sound(),
    0 <= band < job.band_count(),
    0 <= row < band_size,
    job.has_phases(phases, band, job.width, job.batch_count())

  claim job.after(band, row, job.batch_count()).phase
    == (job.start(band, row).phase + phases.value(row)) % 4

  job_has_phase(job, band, row, job.batch_count())
}

// Whether the batch is its share of one long list of factors, with a row's picks among them.
pub spec fn Job.is_piece(
  self,
  batch: Int,
  band: Int,
  row: Int,
  all: [Pauli],
  picks: [Bool],
) -> Bool {
  first = batch * max_factors
  @has_band(batch, band)
    and @factors[batch].size == min(max_factors, all.size - first)
    and @bands[batch][band].takers.size == @factors[batch].size
    and every at in 0..@factors[batch].size {
      @factors[batch][at] == all[first + at]
        and has(@bands[batch][band].takers[at], row) == model.is_picked(picks, first + at)
    }
}

pub proof fn pieces_add_up(job: Job, band: Int, row: Int, all: [Pauli], picks: [Bool], count: Int) {
  require job.is_sound(), model.have_width(all, job.width), 0 <= count <= job.batch_count()
  require every batch in 0..count { job.is_piece(batch, band, row, all, picks) }
  decreases count

  spec end = min(count * max_factors, all.size)

  claim job.after(band, row, count)
    == job.start(band, row).times(model.chosen(all, picks, 0, end, job.width))

  if count == 0 {
    model.identity_is_neutral(job.start(band, row), job.width)
  } else {
    first = (count - 1) * max_factors
    pieces_add_up(job, band, row, all, picks, count - 1)
    model.same_choice(
      job.factors[count - 1],
      job.picks(count - 1, band, row),
      0,
      end - first,
      all,
      picks,
      first,
      job.width,
    )
    model.choice_splits(all, picks, 0, first, end, job.width)
    model.products_regroup(
      job.start(band, row),
      model.chosen(all, picks, 0, first, job.width),
      model.chosen(all, picks, first, end, job.width),
    )
  }
}

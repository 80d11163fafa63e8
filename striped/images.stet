// Works out U†PU for thousands of operators P at once, where U is the table's circuit.
//
// That's the product of the X row of each qubit on which P has an X, and the Z row of each on which
// it has a Z. The rows are taken in blocks of 32 qubits, which make 64 factors.

part of striped

// For each block, the rows that each band of 512 operators takes from it.
type Operators { band_count: Size, blocks: List<List<Choices>> }

// Each qubit's X row comes before its Z row.
fn Striped.block_rows(self, block: Size) -> List<Size> {
  require block * max_factors < @turns.size

  claim @are_block_rows(result, block)

  first = block * max_factors
  List.filled_by(min(max_factors, @turns.size - first), at => {
    qubit = (first + at) / 2
    if at % 2 == 0 { @x_row(qubit) } else { @z_row(qubit) }
  })
}

// `work` is about how many products its own table's stabilizers take from it, in one stripe.
type Block { rows: List<Size>, reach: Reach, signs: Signs, work: Size }

fn Striped.blocks(self) -> List<Block> {
  proved require @is_covered()
  claim @are_blocks(result)

  parallel.filled_by(@turns.size.ceil_div(max_factors), block => @block(block))
}

fn Striped.block(self, block: Size) -> Block {
  proved require @is_covered(), block * max_factors < @turns.size
  claim @is_block(result, block)

  rows = @block_rows(block)
  spec factors = @rows_at(rows)
  reaches = rows.map(row => @reaches[row])
  reach = union_of(reaches)
  proof block_is_covered(self, rows, reaches, reach, block)
  var signs =
    Signs.new(rows.map(row => @turns[row]), proof_only(factors), proof_only(@stripes.size))
  var work = 0
  for stripe, cells in @stripes {
    invariant signs.factors == factors
      and signs.width == @stripes.size
      and signs.has_turns_of(factors)
      and signs.has_crossings_of(factors, stripe)

    spec before = signs
    if is_within(reach, stripe) {
      gathered = gather(cells, rows)
      signs.add_stripe(gathered)
      work += products.work_for(gathered)

      // The crossings now count this stripe too.
      proof products.stripe_is_crossed(signs, before, gathered, factors, stripe, @stripes.size)
    } else {
      proof products.blank_stripes_are_crossed(signs, factors, stripe, stripe + 1, @stripes.size)
    }
  }

  Block { rows, reach, signs, work }
}

simd fn gather(cells: [Cell], rows: [Size]) -> List<Cell> {
  proved require every row in rows { row < cells.size }
  claim result.size == rows.size and every at in 0..rows.size { result[at] == cells[rows[at]] }

  rows.map(row => cells[row])
}

// Which operators to make: the stabilizers of some stripes, or 64 probes (stabilizers.stet).
type Source = stripes_from(Size) | probes

// An operator takes a row if it has its bit in the mask for that row's partner.
fn Striped.operators(self, source: Source, band_count: Size) -> Operators {
  proved require @is_covered(), @has_source(source, band_count)
  claim result.band_count == band_count and @are_operators(result, source)

  blocks = parallel.filled_by(
    @turns.size.ceil_div(max_factors),
    block => @block_choices(block, source, band_count),
  )
  Operators { band_count, blocks }
}

fn Striped.block_choices(self, block: Size, source: Source, band_count: Size) -> List<Choices> {
  proved require @is_covered(), @has_source(source, band_count), block * max_factors < @turns.size
  claim result.size == band_count
    and every band in 0..band_count { @are_choices(result[band], block, band, source) }

  rows = @block_rows(block)
  List.filled_by(band_count, band => @band_choices(rows, block, band, source))
}

inline fn Striped.band_choices(
  self,
  rows: [Size],
  _block: Size,
  band: Size,
  source: Source,
) -> Choices {
  proved require @is_covered(), @has_source(source, band + 1), @are_block_rows(rows, _block)
  claim @are_choices(result, _block, band, source)

  match source {
    :stripes_from(first) => Choices.new(rows.map(row => @stripes[first + band][partner(row)].x))
    :probes => Choices.new(rows.map(row => @folded_xs(partner(row))))
  }
}

// Returns the power of i in each image, or none if any of the images has an X.
fn Striped.image_phases(self, operators: Operators, blocks: [Block]) -> List<Phases>? {
  proved require @is_ready(), @are_blocks(blocks), operators.suit(@turns.size)
  claim are_read_off(result, @ordered(), operators)

  of_stripe = parallel.filled_by(@stripes.size, stripe => @image_flips(operators, blocks, stripe))
  for stripe, found in of_stripe {
    invariant every done in 0..stripe { of_stripe[done] is not none }

    proof if found is none { stripe_has_xs(self, operators, blocks, stripe) }
    if found is none { return none }
  }

  phases = parallel.filled_by(
    operators.band_count,
    band => @band_phases(operators, blocks, of_stripe, band),
  )
  proof images_are_read_off(self, operators, blocks, phases)
  phases
}

fn Striped.band_phases(
  self,
  operators: Operators,
  blocks: [Block],
  of_stripe: [List<Bits>?],
  band: Size,
) -> Phases {
  spec job = @image_job(operators, blocks)

  proved require @is_ready(),
    @are_blocks(blocks),
    operators.suit(@turns.size),
    band < operators.band_count,
    of_stripe.size == @stripes.size
  proved require every stripe in 0..of_stripe.size {
    of_stripe[stripe] is some(flips) and are_image_flips(flips, job, stripe)
  }

  claim job.has_phases(result, band, @stripes.size, blocks.size)

  var sum = Phases {}
  for at, block in blocks {
    invariant job.has_phases(sum, band, 0, at)

    sum.add_chosen(operators.blocks[at][band], block.signs)
  }

  for stripe, found in of_stripe {
    spec before = sum
    flips = found else never
    sum.add(flips[band], 2)
    proof products.flips_are_added(job, sum, before, flips[band], band, stripe, blocks.size)
  }

  sum
}

// Returns the images whose signs this stripe flips, or none if any of them has an X in it.
fn Striped.image_flips(self, operators: Operators, blocks: [Block], stripe: Size) -> List<Bits>? {
  spec job = @image_job(operators, blocks)

  proved require @is_ready(),
    @are_blocks(blocks),
    operators.suit(@turns.size),
    stripe < @stripes.size
  claim (result is not none) == lacks_xs_in(job, stripe)
  claim if result is some(flips) { are_image_flips(flips, job, stripe) }

  var images = List.filled(min(operators.band_count * band_size, @qubit_count()), blank)
  var flips = List.filled(operators.band_count, no_bits)
  for at, block in blocks {
    bands = operators.blocks[at]
    proof image_job_has_batch(self, operators, blocks, at)
    proof products.batch_may_be_idle(job, images, flips, bands, 0, stripe, at)
    if not is_within(block.reach, stripe) or bands.all(band => band.is_empty()) { continue }
    factors = gather(@stripes[stripe], block.rows)
    spec (images_before, flips_before) = (images, flips)
    products.multiply_chosen(edit images, bands, factors, edit flips)
    proof products.batch_is_done(
      job,
      images,
      flips,
      images_before,
      flips_before,
      bands,
      factors,
      0,
      stripe,
      at,
    )
  }

  proof images_show_xs(job, images, flips, stripe)
  if images.all(image => image.x == no_bits) { flips } else { none }
}

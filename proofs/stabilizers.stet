// Why the images that are worked out in blocks are the model's, and so decide `==` and the signs
// that `stabilizers()` lists.

part of striped

spec fn Striped.are_block_rows(self, rows: [Size], block: Int) -> Bool {
  block >= 0
    and rows.size == min(max_factors, @turns.size - block * max_factors)
    and every at in 0..rows.size {
      rows[at] == model.place_of(block * max_factors + at, @is_swapped) and rows[at] < @turns.size
    }
}

spec fn Striped.rows_at(self, rows: [Size]) -> [Pauli] {
  opaque

  claim result.size == rows.size
  claim every at in 0..rows.size { result[at] == row_in(@stripes, @turns, rows[at]) }

  rows.map(row => row_in(@stripes, @turns, row))
}

spec fn is_blank_outside(factors: [Pauli], reach: Reach, width: Int) -> Bool {
  every stripe in 0..width {
    reaches_to(reach, stripe) or products.are_blank_in(factors, stripe)
  }
}

spec fn Striped.is_block(self, block: Block, at: Int) -> Bool {
  factors = @rows_at(block.rows)
  @are_block_rows(block.rows, at)
    and block.signs.factors == factors
    and block.signs.width == @stripes.size
    and model.have_width(factors, @stripes.size)
    and block.signs.has_turns_of(factors)
    and block.signs.has_crossings_of(factors, @stripes.size)
    and is_blank_outside(factors, block.reach, @stripes.size)
}

spec fn Striped.are_blocks(self, blocks: [Block]) -> Bool {
  blocks.size == (@turns.size + max_factors - 1) / max_factors
    and every at in 0..blocks.size { @is_block(blocks[at], at) }
}

proof fn block_is_covered(
  table: Striped,
  rows: [Size],
  reaches: [Reach],
  reach: Reach,
  block: Int,
) {
  require table.is_covered(), table.are_block_rows(rows, block), reaches.size == rows.size
  require every at in 0..rows.size {
    reaches[at] == table.reaches[rows[at]] and includes(reach, reaches[at])
  }

  spec factors = table.rows_at(rows)

  claim model.have_width(factors, table.stripes.size)
    and is_blank_outside(factors, reach, table.stripes.size)
}

spec fn Striped.has_source(self, source: Source, band_count: Int) -> Bool {
  match source {
    :stripes_from(first) => band_count > 0 and first + band_count <= @stripes.size
    :probes => band_count == 1 and @stripes.size > 1
  }
}

// Nothing is claimed of which operators the probes are, since any would do.
spec fn Striped.are_choices(self, choices: Choices, block: Int, band: Int, source: Source) -> Bool {
  choices.takers.size == min(max_factors, @turns.size - block * max_factors)
    and if source is :stripes_from(first) {
      every at in 0..choices.takers.size {
        choices.takers[at]
          == cell_in(
            @stripes,
            first + band,
            model.partner_of(model.place_of(block * max_factors + at, @is_swapped)),
          ).x
      }
    }
}

spec fn Striped.are_operators(self, operators: Operators, source: Source) -> Bool {
  operators.blocks.size == (@turns.size + max_factors - 1) / max_factors
    and every block in 0..operators.blocks.size {
      operators.blocks[block].size == operators.band_count
        and every band in 0..operators.band_count {
          @are_choices(operators.blocks[block][band], block, band, source)
        }
    }
}

spec fn Operators.image_count(self, row_count: Int) -> Int {
  min(@band_count * band_size, row_count / 2)
}

// Whether they're operators for a table of that many rows.
spec fn Operators.suit(self, row_count: Int) -> Bool {
  @blocks.size == (row_count + max_factors - 1) / max_factors
    and @band_count == (@image_count(row_count) + band_size - 1) / band_size
    and every block in 0..@blocks.size {
      products.can_multiply(
        @blocks[block],
        @image_count(row_count),
        min(max_factors, row_count - block * max_factors),
      )
    }
}

spec fn Operators.takes(self, band: Int, row: Int, factor: Int) -> Bool {
  (block, at) = (factor / max_factors, factor % max_factors)
  factor >= 0
    and block < @blocks.size
    and 0 <= band < @blocks[block].size
    and at < @blocks[block][band].takers.size
    and cell.has(@blocks[block][band].takers[at], row)
}

spec fn Operators.observable(self, band: Int, row: Int, row_count: Int) -> [Bool] {
  opaque

  claim row_count < 0 or result.size == row_count
  claim every factor in 0..row_count { result[factor] == @takes(band, row, factor) }

  range_list(0, row_count).map(factor => @takes(band, row, factor))
}

spec fn Operators.image(self, rows: [Pauli], band: Int, row: Int) -> Pauli {
  model.image(rows, @observable(band, row, rows.size))
}

spec fn Striped.are_stabilizers(self, operators: Operators, first: Int) -> Bool {
  0 <= first < @stripes.size
    and operators.band_count == min(stripes_per_round, @stripes.size - first)
    and operators.suit(@turns.size)
    and are_columns(operators, @ordered(), first)
}

spec fn are_columns(operators: Operators, rows: [Pauli], first: Int) -> Bool {
  opaque

  every band in 0..operators.band_count {
    every row in 0..band_size {
      operators.observable(band, row, rows.size)
        == model.stabilizer(rows, cell_width * (first + band) + row)
    }
  }
}

proof fn mask_is_column(table: Striped, factor: Int, stripe: Int, row: Int) {
  require table.is_ready(),
    0 <= factor < table.turns.size,
    0 <= stripe < table.stripes.size,
    0 <= row < band_size

  spec (mask, column) = (
    cell_in(table.stripes, stripe, model.partner_of(model.place_of(factor, table.is_swapped))).x,
    cell_width * stripe + row,
  )

  claim cell.has(mask, row) == model.stabilizer(table.ordered(), column)[factor]
  claim column < table.qubit_count() or not cell.has(mask, row)

  other = model.partner_of(factor)
  ordered_rows(table.stored(), table.is_swapped)
  model.places_pair_up(factor, other, table.is_swapped)
}

proof fn operators_suit(table: Striped, operators: Operators, source: Source) {
  require table.is_ready(),
    table.has_source(source, operators.band_count),
    table.are_operators(operators, source)

  claim operators.suit(table.turns.size)
  claim if source is :stripes_from(first) { are_columns(operators, table.ordered(), first) }

  (size, count) = (table.turns.size, operators.image_count(table.turns.size))
  prove every block in 0..operators.blocks.size {
    every band in 0..operators.band_count {
      products.stay_within(operators.blocks[block][band].takers, count - band * band_size)
    }
  } by {
    takers = operators.blocks[block][band].takers
    prove every at in 0..takers.size {
      every row in count - band * band_size..band_size { not cell.has(takers[at], row) }
    } by {
      if source is :stripes_from(first) {
        mask_is_column(table, block * max_factors + at, first + band, row)
      }
    }
  }

  if source is :stripes_from(first) {
    prove every band in 0..operators.band_count {
      every row in 0..band_size {
        operators.observable(band, row, size)
          == model.stabilizer(table.ordered(), cell_width * (first + band) + row)
      }
    } by {
      prove every factor in 0..size {
        operators.observable(band, row, size)[factor]
          == model.stabilizer(table.ordered(), cell_width * (first + band) + row)[factor]
      } by {
        mask_is_column(table, factor, first + band, row)
      }
    }
  }
}

spec fn Striped.image_job(self, operators: Operators, blocks: [Block]) -> Job {
  opaque

  claim result.width == @stripes.size
    and result.bands == operators.blocks
    and result.factors.size == blocks.size
  claim result.starts.size == operators.image_count(@turns.size)
  claim every row in 0..result.starts.size { result.starts[row] == model.identity(@stripes.size) }
  claim every at in 0..blocks.size { result.factors[at] == blocks[at].signs.factors }

  Job {
    starts: range_list(0, operators.image_count(@turns.size))
      .map(_ => model.identity(@stripes.size)),
    factors: blocks.map(block => block.signs.factors),
    bands: operators.blocks,
    width: @stripes.size,
  }
}

proof fn image_job_has_batch(table: Striped, operators: Operators, blocks: [Block], at: Int) {
  require table.are_blocks(blocks), operators.suit(table.turns.size), 0 <= at < blocks.size

  claim table.is_block(blocks[at], at)
    and table.image_job(operators, blocks).has_batch(at)
    and operators.blocks[at].size == operators.band_count
  claim every band in operators.blocks[at] { blocks[at].signs.suit(band) }
}

proof fn job_makes_image(
  table: Striped,
  operators: Operators,
  blocks: [Block],
  band: Int,
  row: Int,
) {
  require table.is_ready(),
    table.are_blocks(blocks),
    operators.suit(table.turns.size),
    0 <= band < operators.band_count

  spec job = table.image_job(operators, blocks)

  claim job.after(band, row, blocks.size) == operators.image(table.ordered(), band, row)
    and job.start(band, row).phase == 0
  claim operators.image(table.ordered(), band, row).has_width(table.stripes.size)

  (rows, picks) = (table.ordered(), operators.observable(band, row, table.turns.size))
  table_has_shape(table)
  model.tableau_has_width(rows)
  ordered_rows(table.stored(), table.is_swapped)
  prove every at in 0..blocks.size { job.is_piece(at, band, row, rows, picks) }

  products.pieces_add_up(job, band, row, rows, picks, blocks.size)
  model.identity_is_neutral(model.image(rows, picks), job.width)
}

spec fn are_image_flips(flips: [Bits], job: Job, stripe: Int) -> Bool {
  flips.size == job.band_count()
    and every band in 0..flips.size { job.has_flips(flips[band], band, stripe, job.batch_count()) }
}

spec fn lacks_xs_in(job: Job, stripe: Int) -> Bool {
  opaque

  every band in 0..job.band_count() {
    every row in 0..band_size {
      job.after(band, row, job.batch_count()).cell(stripe).x == no_bits
    }
  }
}

proof fn images_show_xs(job: Job, images: [Cell], flips: [Bits], stripe: Int) {
  require job.has_tile(images.size, flips.size, 0, stripe),
    flips.size == job.band_count(),
    job.is_done(images, flips, 0, stripe, job.batch_count())

  claim lacks_xs_in(job, stripe) == every image in images { image.x == no_bits }

  if lacks_xs_in(job, stripe) {
    prove every at in 0..images.size { images[at].x == no_bits } by {
      prove job.after(at / band_size, at % band_size, job.batch_count()).cell(stripe).x == no_bits
    }
  }
}

spec fn are_all_certain(rows: [Pauli], operators: Operators) -> Bool {
  opaque

  every band in 0..operators.band_count {
    every row in 0..band_size { operators.image(rows, band, row).has_no_xs() }
  }
}

spec fn are_read_off(found: List<Phases>?, rows: [Pauli], operators: Operators) -> Bool {
  opaque

  phases = found else return not are_all_certain(rows, operators)
  are_all_certain(rows, operators)
    and phases.size == operators.band_count
    and every band in 0..phases.size {
      every row in 0..band_size {
        phases[band].value(row) == operators.image(rows, band, row).phase
      }
    }
}

proof fn stripe_has_xs(table: Striped, operators: Operators, blocks: [Block], stripe: Int) {
  require table.is_ready(),
    table.are_blocks(blocks),
    operators.suit(table.turns.size),
    0 <= stripe < table.stripes.size

  spec job = table.image_job(operators, blocks)

  require not lacks_xs_in(job, stripe)

  claim are_read_off(none, table.ordered(), operators)

  if are_all_certain(table.ordered(), operators) {
    prove every band in 0..job.band_count() {
      every row in 0..band_size {
        job.after(band, row, job.batch_count()).cell(stripe).x == no_bits
      }
    } by {
      job_makes_image(table, operators, blocks, band, row)
      prove operators.image(table.ordered(), band, row).has_no_xs()
    }
  }
}

proof fn images_are_read_off(
  table: Striped,
  operators: Operators,
  blocks: [Block],
  phases: List<Phases>,
) {
  require table.is_ready(),
    table.are_blocks(blocks),
    operators.suit(table.turns.size),
    phases.size == operators.band_count

  spec job = table.image_job(operators, blocks)

  require every stripe in 0..table.stripes.size { lacks_xs_in(job, stripe) }
  require every band in 0..phases.size {
    job.has_phases(phases[band], band, table.stripes.size, blocks.size)
  }

  claim are_read_off(phases, table.ordered(), operators)

  prove every band in 0..phases.size {
    every row in 0..band_size {
      operators.image(table.ordered(), band, row).has_no_xs()
        and phases[band].value(row) == operators.image(table.ordered(), band, row).phase
    }
  } by {
    job_makes_image(table, operators, blocks, band, row)
    products.phases_are_done(job, phases[band], band, row)
    prove every stripe in 0..table.stripes.size {
      job.after(band, row, blocks.size).cells[stripe].x == no_bits
    } by {
      prove lacks_xs_in(job, stripe)
    }
  }
}

proof fn phases_are_equal(a: Phases, b: Phases) {
  require every row in 0..band_size { a.value(row) == b.value(row) }

  claim a == b

  cell.bits_are_equal(a.ones, b.ones)
  cell.bits_are_equal(a.twos, b.twos)
}

proof fn same_states_read_off_alike(
  ours: List<Phases>?,
  theirs: List<Phases>?,
  a: [Pauli],
  b: [Pauli],
  operators: Operators,
) {
  require are_read_off(ours, a, operators),
    are_read_off(theirs, b, operators),
    a.size == b.size,
    a.size <= 1 << 48

  claim if model.is_same_state(a, b) { ours == theirs }

  if model.is_same_state(a, b) {
    if ours is some(left) and theirs is some(right) {
      prove every band in 0..left.size { left[band] == right[band] } by {
        phases_are_equal(left[band], right[band])
      }
    }
  }
}

// Whether these are the phases of the stabilizers' images, for the stripes from `first` on.
spec fn are_phases_from(phases: [Phases], rows: [Pauli], first: Int) -> Bool {
  every band in 0..phases.size {
    every row in 0..band_size {
      phases[band].value(row) == model.stabilizer_phase(rows, cell_width * (first + band) + row)
    }
  }
}

proof fn stabilizers_are_all_certain(table: Striped, operators: Operators, first: Int) {
  require table.is_ready(), table.are_stabilizers(operators, first)

  claim are_all_certain(table.ordered(), operators)
  claim every band in 0..operators.band_count {
    every row in 0..band_size {
      operators.observable(band, row, table.turns.size)
        == model.stabilizer(table.ordered(), cell_width * (first + band) + row)
    }
  }

  prove every band in 0..operators.band_count {
    every row in 0..band_size { operators.image(table.ordered(), band, row).has_no_xs() }
  } by {
    model.stabilizer_is_certain(table.ordered(), cell_width * (first + band) + row)
  }
}

proof fn own_stabilizers_are_certain(
  table: Striped,
  operators: Operators,
  found: List<Phases>?,
  first: Int,
) {
  require table.is_ready(),
    table.are_stabilizers(operators, first),
    are_read_off(found, table.ordered(), operators)

  claim found is some(phases)
    and phases.size == operators.band_count
    and are_phases_from(phases, table.ordered(), first)

  stabilizers_are_all_certain(table, operators, first)
}

proof fn round_decides(
  table: Striped,
  other: [Pauli],
  operators: Operators,
  expected: List<Phases>,
  found: List<Phases>?,
  first: Int,
) {
  spec rows = table.ordered()

  require table.is_ready(),
    table.are_stabilizers(operators, first),
    other.size == table.turns.size,
    are_read_off(found, other, operators)
  require expected.size == operators.band_count, are_phases_from(expected, rows, first)

  claim if found == expected {
    every column in cell_width * first..cell_width * (first + operators.band_count) {
      model.shares_stabilizer(rows, other, column)
    }
  } else {
    not model.is_same_state(rows, other)
  }

  stabilizers_are_all_certain(table, operators, first)
  same_states_read_off_alike(expected, found, rows, other, operators)
  if found == expected {
    prove every column in cell_width * first..cell_width * (first + operators.band_count) {
      model.shares_stabilizer(rows, other, column)
    } by {
      (band, row) = (column / cell_width - first, column % cell_width)
      prove operators.observable(band, row, rows.size) == model.stabilizer(rows, column)
    }
  }
}

spec fn observable_in(xs: [u8], zs: [u8], bit: u8) -> [Bool] {
  opaque

  claim result.size == 2 * xs.size
  claim every qubit in 0..xs.size {
    result[2 * qubit] == ((xs[qubit] & bit) != 0)
      and result[2 * qubit + 1] == (((zs.get(qubit) else 0) & bit) != 0)
  }

  range_list(0, 2 * xs.size)
    .map(at => (((if at % 2 == 0 { xs } else { zs }).get(at / 2) else 0) & bit) != 0)
}

spec fn Striped.x_byte(self, row: Int, word: Int, first: masks.Lane64) -> u8 {
  if word < 0 {
    0
  } else {
    u8.wrap(
      cell_in(@stripes, word / lanes, model.place_of(row, @is_swapped)).x[word % lanes] >> first
    )
  }
}

proof fn bytes_hold_stabilizer(
  table: Striped,
  xs: [u8],
  zs: [u8],
  phases: [Phases],
  word: Int,
  first: masks.Lane64,
  at: masks.Lane64,
) {
  spec column = 64 * word + at

  require word >= 0,
    column < table.qubit_count(),
    first <= at < first + 8,
    xs.size == table.qubit_count(),
    zs.size == xs.size
  require phases.size == table.stripes.size, are_phases_from(phases, table.ordered(), 0)
  require every qubit in 0..xs.size {
    xs[qubit] == table.x_byte(2 * qubit + 1, word, first)
      and zs[qubit] == table.x_byte(2 * qubit, word, first)
  }

  spec (found, expected) =
    (observable_in(xs, zs, u8(1) << (at - first)), model.stabilizer(table.ordered(), column))

  claim found == expected
    and phases[column / band_size].value(column % band_size)
      == model.stabilizer_phase(table.ordered(), column)

  ordered_rows(table.stored(), table.is_swapped)
  prove every row in 0..table.turns.size { found[row] == expected[row] } by {
    other = table.ordered()[model.partner_of(row)]
    prove table.x_byte(model.partner_of(row), word, first)
      == u8.wrap(other.cell(word / lanes).x[word % lanes] >> first)
    prove row == 2 * (row / 2) or row == 2 * (row / 2) + 1
  }
}

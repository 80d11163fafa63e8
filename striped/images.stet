// Works out U†PU for thousands of operators P at once, where U is the table's circuit.
//
// That's the product of the X row of each qubit on which P has an X, and the Z row of each on which
// it has a Z. The rows are taken in blocks of 32 qubits, which make 64 factors.

part of striped

// For each block, the rows that each band of 512 operators takes from it.
type Operators { band_count: Size, blocks: List<List<Choices>> }

// Each qubit's X row comes before its Z row.
fn Striped.block_rows(self, block: Size) -> List<Size> {
  first = block * max_factors
  List.filled_by(min(max_factors, @turns.size - first), at => @x_row((first + at) / 2) ^ (at % 2))
}

type Block { rows: List<Size>, reach: Reach, signs: Signs }

fn Striped.blocks(self) -> List<Block> {
  parallel.filled_by(@turns.size.ceil_div(max_factors), block => @block(block))
}

fn Striped.block(self, block: Size) -> Block {
  rows = @block_rows(block)
  var reach: Reach = 0
  var signs = Signs.new(rows.map(row => @turns[row]), proof_only([]), proof_only(@stripes.size))
  for row in rows { reach |= @reaches[row] }
  each_stripe(reach, @stripes.size, stripe => signs.add_stripe(gather(@stripes[stripe], rows)))
  Block { rows, reach, signs }
}

simd fn gather(cells: [Cell], rows: [Size]) -> List<Cell> { rows.map(row => cells[row]) }

// An operator takes a row if it has its bit in the mask that's given for that row's partner.
fn Striped.operators(self, band_count: Size, mask_of: pure fn(Size, Size) -> Bits) -> Operators {
  blocks = parallel.filled_by(@turns.size.ceil_div(max_factors), block => {
    rows = @block_rows(block)
    List.filled_by(band_count, band => Choices.new(rows.map(row => mask_of(partner(row), band))))
  })

  Operators { band_count, blocks }
}

// Returns the power of i in each image, or none if any of the images has an X.
fn Striped.image_phases(self, operators: Operators, blocks: [Block]) -> List<Phases>? {
  var phases = parallel.filled_by(operators.band_count, band => {
    var sum = Phases {}
    for at, block in blocks { sum.add_chosen(operators.blocks[at][band], block.signs) }
    sum
  })

  of_stripe = parallel.filled_by(@stripes.size, stripe => @image_flips(operators, blocks, stripe))
  for found in of_stripe {
    for band, flips in try found { phases[band].add(flips, 2) }
  }

  phases
}

fn Striped.image_flips(self, operators: Operators, blocks: [Block], stripe: Size) -> List<Bits>? {
  var images = List.filled(min(operators.band_count * band_size, @qubit_count()), blank)
  var flips = List.filled(operators.band_count, no_bits)
  for at, block in blocks {
    bands = operators.blocks[at]
    if not is_within(block.reach, stripe) or bands.all(band => band.is_empty()) { continue }
    products.multiply_chosen(edit images, bands, gather(@stripes[stripe], block.rows), edit flips)
  }

  if images.all(image => image.x == no_bits) { flips } else { none }
}

// Works out U†PU for thousands of operators P at once, where U is the table's circuit.
//
// That's the product of the X row of each qubit on which P has an X, and the Z row of each on which
// it has a Z. The rows are taken in blocks of 32 qubits, which make 64 factors.

part of striped

// For each block, the rows that each group of operators takes from it.
type Operators { group_count: Size, blocks: List<List<Choices>> }

fn Striped.block_count(self) -> Size { @turns.size.ceil_div(max_factors) }

// Each qubit's X row comes before its Z row.
fn Striped.block_rows(self, block: Size) -> List<Size> {
  first = block * max_factors
  List.filled_by(min(max_factors, @turns.size - first), at => @x_row((first + at) / 2) ^ (at % 2))
}

// An operator takes a row if it has its bit in the word that's given for that row's partner.
fn Striped.operators(self, group_count: Size, word_of: pure fn(Size, Size) -> u64) -> Operators {
  blocks = parallel.filled_by(@block_count(), block => {
    rows = @block_rows(block)
    List.filled_by(group_count, group => {
      var words = no_words
      for at, row in rows { words[at] = word_of(partner(row), group) }
      Choices.of_takers(words)
    })
  })

  Operators { group_count, blocks }
}

fn Striped.turn_rules(self) -> List<TurnRule> {
  parallel.filled_by(@block_count(), block => {
    rows = @block_rows(block)
    var rule = TurnRule.new(rows.size, at => @turns[rows[at]])
    each_stripe(@joint_reach(rows), @stripes.size, stripe => {
      rule.add_stripe(products.swaps_among(gather(@stripes[stripe], rows)))
    })

    rule
  })
}

simd fn gather(cells: [Cell], rows: [Size]) -> List<Cell> {
  simd512.enable()
  rows.map(row => cells[row])
}

// Returns the power of i in each image, from 0 to 3, or none if any of the images has an X.
fn Striped.image_phases(self, operators: Operators, rules: [TurnRule]) -> List<Turns>? {
  var flips = List.filled(operators.group_count, u64(0))
  for found in parallel.filled_by(@stripes.size, stripe => @image_flips(operators, stripe)) {
    xor_words(edit flips, try found)
  }

  var phases = List.filled(operators.group_count * group_size, Turns(0))
  phases.parallel_chunks(group_size, (first, edit turns) => {
    group = first / group_size
    for block, rule in rules { rule.apply(edit turns, operators.blocks[block][group], 0) }
    for at, edit each in turns { each = (each +% 2 * u8((flips[group] >> at) % 2)) % 4 }
  })

  phases
}

fn Striped.image_flips(self, operators: Operators, stripe: Size) -> List<u64>? {
  var images = List.filled(operators.group_count * group_size, blank)
  var flips = List.filled(operators.group_count, u64(0))
  for block, groups in operators.blocks {
    rows = @block_rows(block)
    if not is_within(@joint_reach(rows), stripe) { continue }
    products.multiply_chosen(edit images, groups, gather(@stripes[stripe], rows), edit flips)
  }

  if images.any(image => has_any(image.x)) { none } else { flips }
}

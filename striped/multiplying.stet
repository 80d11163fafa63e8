// Multiplies one row by another, in just the stripes that the right one reaches.
//
// There are two walks, because they write to different places. A row in the table has a cell in
// each stripe's list, and a row outside it has one list of its own. Copying either to the other's
// form would cost as much as the product.

part of striped

// Where the right row's cells are. The walks are inline, so each caller's case is chosen when it's
// compiled.
type RightSource = stored(Size) | outside([Cell])

// Returns 1 if the product's sign flips.
inline fn multiply_in_table(
  edit stripes: [Stripe],
  row_count: Size,
  row: Size,
  source: RightSource,
  reach: Reach,
  left: ProofOnly<Pauli>,
  right: ProofOnly<Pauli>,
) -> u8 {
  proved require has_shape(stripes, row_count), row < row_count, is_row(left.cells, stripes, row)
  proved require source.has_cells(right.cells, stripes), covers(reach, right.cells)
  claim is_multiplied_up_to(stripes.size, stripes, old stripes, row, right.cells)
  claim result == Int(model.flips_up_to(left.cells, right.cells, stripes.size))

  // With these bounds, each stripe takes the fewest checks of an index.
  stripe_count = if source is :outside(cells) { cells.size } else { stripes.size }
  var swaps = no_bits
  spec var done = 0
  each_stripe(reach, stripe_count, stripe => {
    invariant skips(reach, done, stripe) and done <= stripes.size
    invariant is_multiplied_up_to(done, stripes, old stripes, row, right.cells)
    invariant cell.is_odd(swaps) == model.flips_up_to(left.cells, right.cells, done)

    proof skipped_cells_add_nothing(left.cells, right.cells, reach, done, stripe)
    bits = match source {
      :stored(other) => stripes[stripe][..row_count][other]
      :outside(cells) => cells[stripe]
    }

    stripes[stripe][row].multiply(bits, edit swaps)
    spec done = stripe + 1
  })

  proof skipped_cells_add_nothing(left.cells, right.cells, reach, done, stripes.size)
  parity(swaps)
}

// It adds to the caller's `swaps`, so that a run of products counts their bits only once.
inline fn multiply_outside_table(
  edit cells: [Cell],
  stripes: [Stripe],
  source: RightSource,
  reach: Reach,
  edit swaps: Bits,
  right: ProofOnly<List<Cell>>,
) {
  proved require cells.size == stripes.size, source.has_cells(right, stripes), covers(reach, right)
  claim every at in 0..cells.size { cells[at] == (old cells)[at].plus(right[at]) }
  claim cell.is_odd(swaps) == (cell.is_odd(old swaps) != model.flips(old cells, right))

  spec var done = 0
  each_stripe(reach, cells.size, stripe => {
    invariant skips(reach, done, stripe) and done <= cells.size
    invariant every at in 0..cells.size {
      cells[at] == if at < done { (old cells)[at].plus(right[at]) } else { (old cells)[at] }
    }

    invariant cell.is_odd(swaps)
      == (cell.is_odd(old swaps) != model.flips_up_to(old cells, right, done))

    proof skipped_cells_add_nothing(old cells, right, reach, done, stripe)
    bits = match source {
      :stored(other) => stripes[stripe][other]
      :outside(theirs) => theirs[stripe]
    }

    cells[stripe].multiply(bits, edit swaps)
    spec done = stripe + 1
  })

  proof skipped_cells_add_nothing(old cells, right, reach, done, cells.size)
}

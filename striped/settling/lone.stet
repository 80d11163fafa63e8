// Settles a lone collapse a row at a time, which is quicker than planning a pass for it.

part of striped

simd fn Striped.settle_one(edit self, pivot: Size, exception: Size, take factor: Factor) {
  spec start = (old self).stored()
  spec product = (old factor).model().times(model.z_on(pivot, (old self).stripes.size))

  proved require @is_covered(), pivot < @qubit_count(), exception < @turns.size
  proved require factor.cells.size == @stripes.size,
    covers(factor.reach, factor.cells),
    factor.model().has_x(pivot)
  claim @is_covered() and are_rotated(@stored(), start, product, pivot, exception, start.size)

  spec plain = factor
  cell.toggle_if(edit factor.cells[pivot / cell_width].z, pivot, 1)
  proof pivot_z_is_added(factor, plain, pivot)
  for group in 0..@turns.size.ceil_div(64) {
    invariant @is_covered() and are_rotated(@stored(), start, product, pivot, exception, 64 * group)

    takers = xs_in_column(@stripes[pivot / cell_width].chunk_up_to(group, 64), pivot)
      ^ if exception / 64 == group { bit_of(exception) } else { 0 }
    proof takers_are_rotated(self, start, product, pivot, exception, group, takers)
    spec var done = 0
    var left = takers
    while left != 0 {
      invariant cell.are_left(left, takers, done) and @is_covered()
      invariant are_rotated(@stored(), start, product, pivot, exception, 64 * group + done)
      decreases left

      at = masks.first_set_bit(left)
      left = masks.clear_first_set_bit(left)
      spec before = @stored()
      proof idle_rows_are_rotated(
        before,
        start,
        product,
        pivot,
        exception,
        takers,
        64 * group,
        done,
        at,
      )
      @multiply_row_by_factor(64 * group + at, factor)
      spec done = at + 1
    }
  }
}

// Returns a mask of the cells that have an X in the column.
inline fn xs_in_column(cells: [Cell], column: Size) -> u64 {
  require cells.size <= 64

  claim every at in 0..64 {
    has_bit(result, at) == (at < cells.size and cell.has(cells[at].x, column % cell_width))
  }

  var found: u64 = 0
  for at, bits in cells {
    invariant every done in 0..64 {
      has_bit(found, done) == (done < at and cell.has(cells[done].x, column % cell_width))
    }

    found |= ((bits.x[lane_of(column)] >> (column % 64)) % 2) << at
  }

  found
}

inline fn Striped.multiply_row_by_factor(edit self, row: Size, factor: Factor) {
  proved require @is_covered(),
    row < @turns.size,
    factor.cells.size == @stripes.size,
    covers(factor.reach, factor.cells)
  claim @is_covered()
    and @stored()
      == (old self).stored().with_item_at(row, (old self).stored()[row].times(factor.model()))

  spec left = row_in(@stripes, @turns, row)
  flip = multiply_in_table(
    edit @stripes,
    @turns.size,
    row,
    :outside(factor.cells),
    factor.reach,
    proof_only(left),
    proof_only(factor.model()),
  )
  cell.add_turns(edit @turns[row], factor.turns +% 2 * flip)
  @reaches[row] |= factor.reach
  proof one_row_is_multiplied(@stripes, @turns, old @stripes, old @turns, row, factor.model(), 0)
  proof factor_is_covered((old self).stored(), old @reaches, @stripes.size, row, factor)
}

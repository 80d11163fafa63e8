// Applies the pending collapses to the table. Each row is multiplied by the factors that it takes,
// and then by its pivots' Zs. measuring.stet says why, and waiting.stet says when.
//
// A lone collapse is applied by itself (settling/lone.stet). Others share one pass, whose steps are
// in settling/ too:
// 1. planning.stet works out what each row takes, before anything changes
// 2. tiles.stet multiplies the cells by the factors
// 3. pivot_zs.stet adds the pivots' Zs to those cells
// 4. bands.stet finishes the rows' turns
// 5. reaches.stet widens their reaches

part of striped

// In a larger table, even one collapse is worth sharing among the cores.
const max_stripes_for_one_core = 6

fn Striped.settle(edit self) {
  proved require @is_valid()
  claim @is_valid() and @pending.is_empty() and @qubit_count() == (old self).qubit_count()
  claim @model() == (old self).model()

  prove are_indexed_by_qubit(@pending, @pending_by_qubit)
  @samples.clear()
  if @pending.size == 1 and @stripes.size <= max_stripes_for_one_core {
    proof collapse_is_recorded(self, 0)
    Collapse { row, pivot, factor, .. } = @pending.remove(0)
    @pending_by_pivot[pivot] = none
    @pending_by_qubit[row / 2] = none
    @settle_one(pivot, partner(row), factor)
    proof one_is_settled(self, old self)
  } else {
    @settle_many()
    for done, collapse in @pending {
      invariant every column in 0..@pending_by_pivot.size {
        @pending_by_pivot[column] is none
          or (@pending_by_pivot[column] == (old @pending_by_pivot)[column]
            and (old self).owner(column) >= done)
      }

      invariant every qubit in 0..@pending_by_qubit.size {
        @pending_by_qubit[qubit] is none or is_measured_from(done, @pending, qubit)
      }

      proof collapse_is_recorded(old self, done)
      prove collapse.pivot < @pending_by_pivot.size and collapse.row / 2 < @pending_by_qubit.size
      @pending_by_pivot[collapse.pivot] = none
      @pending_by_qubit[collapse.row / 2] = none
    }

    @pending.clear()
  }

  proof settled_rows_are_valid(self, old self)
}

// This is the pass. Steps 2 and 3 change the cells, and steps 4 and 5 the rest of each row.
fn Striped.settle_many(edit self) {
  proved require @is_valid()
  claim @is_covered() and are_settled(@stored(), old self)

  pass = @plan_pass()
  flips = @settle_cells(pass)
  @settle_bands(pass, flips)
}

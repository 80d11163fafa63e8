// Estimates what it would cost to read the qubits that the pending collapses have decided.
//
// Such a read takes a product for each collapse that its qubit depends on, where a settled table
// takes none. It mustn't change anything, so it can't end the wait, or even count its products.
// Instead each collapse looks ahead, by keeping up the elimination of a few other qubits' Z rows.
// waiting.stet acts on what they show.

part of striped

// A row's elimination, without its Zs or its sign. It's paused at the `pivot` that measuring the
// qubit would have, and `xs` is what's left in that stripe. A qubit that's certain has no pivot.
type Sample { row: Size, pivot: Size? = none, xs: Bits, used: List<u32> = [], reach: Reach }

// The more collapses wait, the more an overlooked qubit can cost. So each adds a sample, until
// there's one for this many qubits.
const qubits_per_sample = 256

// This is 2³² over the golden ratio. However many samples there are, its multiples spread them
// evenly, and out of step with any pattern in the circuit.
const sample_stride: u32 = 0x9e37_79b9

// Takes in the newest collapse, which has this pivot.
simd fn Striped.update_samples(edit self, pivot: Size) {
  proved require @is_valid()
  claim @is_valid() and identical(self, Striped { ..old self, samples: @samples })

  var samples = replace(edit @samples, [])
  for edit sample in samples {
    if sample.pivot == pivot { @resume(edit sample, pivot / cell_width) }
  }

  if samples.size * qubits_per_sample < @qubit_count() {
    fraction = u32.wrap(samples.size + 1) *% sample_stride
    row = @z_row((Int(fraction) * @qubit_count()) >> 32)
    proof row_is_inside(self, row, 0)
    var sample = Sample { row, xs: @stripes[0][row].x, reach: @reaches[row] }
    @resume(edit sample, 0)
    samples.push(sample)
  }

  @samples = samples
}

// Carries on from the stripe that the sample's `xs` are in.
inline fn Striped.resume(self, edit sample: Sample, first: Size) {
  proved require @is_valid(), sample.fits(@qubit_count(), @pending.size)
  proved require are_inside(sample.xs, first, @qubit_count())
  claim sample.fits(@qubit_count(), @pending.size)

  for stripe in first..@stripes.size {
    invariant are_below(sample.used, @pending.size)
    invariant stripe > first or are_inside(sample.xs, first, @qubit_count())

    if stripe > first {
      if not is_within(sample.reach, stripe) { continue }
      sample.xs = @xs_left(sample, stripe)
    }

    while cell.first_set(sample.xs) is some(offset) {
      invariant are_below(sample.used, @pending.size)
        and are_inside(sample.xs, stripe, @qubit_count())
      decreases cell_width - (cell.first_set(sample.xs) else cell_width)

      proof factor_starts_on_pivot(self, stripe, offset)
      column = stripe * cell_width + offset
      at = @pending_by_pivot[column] else {
        sample.pivot = column
        return
      }

      proof factor_is_inside(self, at, stripe)
      factor = @pending[at].factor
      cell.xor_into(edit sample.xs, factor.cells[stripe].x)
      sample.used.push(at)
      sample.reach |= factor.reach
    }
  }

  sample.pivot = none
}

inline fn Striped.xs_left(self, sample: Sample, stripe: Size) -> Bits {
  proved require @is_valid(), stripe < @stripes.size
  proved require sample.row < @turns.size, are_below(sample.used, @pending.size)
  claim are_inside(result, stripe, @qubit_count())

  proof row_is_inside(self, sample.row, stripe)
  var xs = @stripes[stripe][sample.row].x
  for at in sample.used {
    proof factor_is_inside(self, at, stripe)
    cell.xor_into(edit xs, @pending[at].factor.cells[stripe].x)
  }

  xs
}

// Only a certain measurement counts, since any other gets its own chance to end the wait.
fn Striped.products_to_read(self, sample: Sample) -> Int {
  require sample.row < @turns.size

  if sample.pivot is not none or sample.used.is_empty() { return 0 }
  if @pending_by_qubit[sample.row / 2] is not none { return 0 }

  // Starting an elimination takes about as long as a product.
  1 + sample.used.size
}

// The rule for when the pending collapses stop waiting. No answer depends on it.
//
// The longer they wait, the more of them share one pass over the table. But they take memory, and
// reading a qubit may take a product for each of them. So they're settled at three moments:
// 1. before any gate, or any letter of an operator that's applied
// 2. after a new collapse, if the table is small, if reads have become slow, or if a pass has
//    enough to do
// 3. before a reset's X, if resets have taken about as many products as a pass would
//
// A peek, a certain measurement and a reset of a 0 have to change nothing, so they never end the
// wait. Nor do `==` and `stabilizers()`, which settle a copy.

part of striped

// A pass over a smaller table takes less time than setting up a shared one.
const min_qubits_to_wait = 128

// Past this many, a pass takes no less time for each of them, and can take twice as long.
const max_pending = 1024

// These keep the collapses' memory, and the time to eliminate them, to a small share of the table's
// own.
const min_qubits_per_pending = 8
const max_mean_used = 40

// A pass over the table costs about a product for each qubit, and only about half of resets find a
// 1 and are counted.
const qubits_per_reset_product = 2

inline fn Striped.settle_before_gate(edit self) {
  proved require @is_valid()
  claim @is_valid() and @pending.is_empty() and @qubit_count() == (old self).qubit_count()
  claim @model() == (old self).model()

  if not @pending.is_empty() { @settle() }
}

// The newest collapse has this pivot.
inline fn Striped.settle_or_wait_after_collapse(edit self, pivot: Size) {
  proved require @is_valid()
  claim @is_valid() and @qubit_count() == (old self).qubit_count()
  claim @model() == (old self).model()

  @reset_products = 0
  if @qubit_count() < min_qubits_to_wait { return @settle() }

  @update_samples(pivot)
  if @has_slow_reads() or @has_enough_for_pass() { @settle() }
}

// Whether reading every decided qubit would cost more than a pass over the table, which takes about
// as long as one product for each qubit. The samples stand for all of the qubits (sampling.stet).
fn Striped.has_slow_reads(self) -> Bool {
  @samples.sum(sample => i128(@products_to_read(sample))) >= @samples.size
}

// A pass takes its collapses in batches, so this waits for the last batch to be full.
fn Striped.has_enough_for_pass(self) -> Bool {
  if @pending.size % max_factors != 0 { return false }
  @pending.size >= max_pending
    or @pending.size * min_qubits_per_pending >= @qubit_count()
    or @pending.sum(collapse => i128(collapse.used.size)) > max_mean_used * @pending.size
}

// Reading a qubit that the collapses have decided may have taken a product for each of them, and
// the samples can overlook such qubits. So if no new collapse comes to end the wait, those products
// do.
inline fn Striped.settle_or_wait_before_reset_x(edit self, qubit: Size) {
  proved require @is_valid(), qubit < @qubit_count()
  claim @is_valid() and @qubit_count() == (old self).qubit_count()
  claim @model() == (old self).model()

  if not @pending.is_empty() and @pending_by_qubit[qubit] is none and @has_xs(@z_row(qubit)) {
    limit = @qubit_count() / qubits_per_reset_product
    if @reset_products < limit { @reset_products += @pending.size } else { @settle() }
  }
}

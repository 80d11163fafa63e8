// Applies gates, as products of rows.

part of striped

pub simd fn Striped.apply(edit self, gate: Gate) {
  simd512.enable()
  if not @pending.is_empty() { @settle() }
  @apply_settled(gate)
}

inline fn Striped.apply_settled(edit self, gate: Gate) {
  @break_down(gate, (edit table, row, factor) => {
    var swaps = no_bits
    each_stripe(table.reaches[factor], table.stripes.size, stripe => {
      right = table.stripes[stripe][factor]
      table.stripes[stripe][row].multiply(right, edit swaps)
    })

    table.note_product(row, factor, 2 * parity(swaps))
  })
}

// A product that's yet to be done in the stripes.
type Product { row: u32, factor: u32 }

// Sharing a circuit among the cores moves the table between their caches, and planning it takes
// about as long as a product in a few stripes does. So it only pays if the circuit is long, or the
// rows are dense.
fn Striped.is_worth_sharing(self, gate_count: Size) -> Bool {
  if @stripes.size < 4 or gate_count < @qubit_count() { return false }
  gate_count >= 8 * @qubit_count() or @mean_reach() >= 8
}

// It's estimated from a sample of the rows.
fn Striped.mean_reach(self) -> Int {
  step = 63
  var total = 0
  for row in 0..@reaches.size by step { total += @reaches[row].count_ones() }
  total * step / @reaches.size + max(0, @stripes.size - 64)
}

const products_prefetched = 12

// A longer circuit is planned in pieces, to save memory.
const gates_per_plan = 1 << 16

pub simd fn Striped.run(edit self, circuit: [Gate]) {
  simd512.enable()
  @apply_each(circuit.size, at => circuit[at])
}

pub simd fn Striped.undo(edit self, circuit: [Gate]) {
  simd512.enable()
  @apply_each(circuit.size, at => circuit[circuit.size - 1 - at].inverse())
}

inline fn Striped.apply_each(edit self, gate_count: Size, gate_at: fn(Size) -> Gate) {
  if gate_count > 0 and not @pending.is_empty() { @settle() }
  if not @is_worth_sharing(gate_count) {
    for at in 0..gate_count { @apply_settled(gate_at(at)) }
    return
  }

  var plan = List<Product>(), reaches = List<Reach>()
  plan.reserve(2 * min(gate_count, gates_per_plan))
  reaches.reserve(2 * min(gate_count, gates_per_plan) + 64)
  for first in 0..gate_count by gates_per_plan {
    plan.clear()
    reaches.clear()
    for at in first..min(first + gates_per_plan, gate_count) {
      @break_down(gate_at(at), (edit table, row, factor) => {
        plan.push(Product { row: u32(row), factor: u32(factor) })
        reaches.push(table.reaches[factor])
        table.note_product(row, factor, 0)
      })
    }

    reaches.grow_to(reaches.size.round_up(64), 0)
    @carry_out(plan, reaches)
  }
}

simd fn Striped.carry_out(edit self, plan: [Product], reaches: [Reach]) {
  var flips = List.filled(@stripes.size, List<u8>())
  edit stripes = @stripes[..]
  parallel.each_index(stripes.size, at => {
    flips[at] = carry_out_in_stripe(edit stripes[at], at, plan, reaches)
  })

  for counts in flips { add_flips(edit @turns, counts) }
}

simd fn add_flips(edit turns: [Turns], flips: [u8]) {
  require flips.size == turns.size

  for row, count in flips { turns[row] +%= count +% count }
}

// Returns a count for each row, which is odd if this stripe flips its sign.
simd fn carry_out_in_stripe(
  edit cells: [Cell],
  stripe: Size,
  plan: [Product],
  reaches: [Reach],
) -> List<u8> {
  simd512.enable()
  var flips = List.filled(cells.size, u8(0))
  needed = reach_of(stripe)
  for first in 0..plan.size by 64 {
    some_reaches = reaches[first..first + 64]
    within = masks.bitmask_x64(at => (some_reaches[at] & needed) == needed)
    each_set_bit(within & (u64.max_value() >> max(0, first + 64 - plan.size)), at => {
      ahead = plan[min(first + at + products_prefetched, plan.size - 1)]
      cells[ahead.row].prefetch()
      cells[ahead.factor].prefetch()

      Product { row, factor } = plan[first + at]
      right = cells[factor]
      var swaps = no_bits
      cells[row].multiply(right, edit swaps)
      flips[row] ^= flips[factor] ^ parity(swaps)
    })
  }

  flips
}

// Does all of a gate but its products, which are left to `multiply(row, factor)`.
inline fn Striped.break_down(edit self, gate: Gate, multiply: fn(edit Striped, Int, Int)) {
  match gate {
    // H exchanges X and Z.
    :hadamard(qubit) => @is_swapped[qubit] = not @is_swapped[qubit]

    // S†XS is -iXZ, and SXS† is +iXZ.
    :phase(qubit) | :inverse_phase(qubit) => {
      x = @x_row(qubit)
      @turns[x] +%= if gate is :phase(_) { 3 } else { 1 }
      multiply(edit self, x, @z_row(qubit))
    }

    // An X spreads from the control to the target, and a Z from the target to the control.
    :cnot(control, target) => {
      (control_x, target_x) = (@x_row(control), @x_row(target))
      (control_z, target_z) = (@z_row(control), @z_row(target))
      multiply(edit self, control_x, target_x)
      multiply(edit self, target_z, control_z)
    }
  }
}

// Does the part of a product that isn't in the stripes.
inline fn Striped.note_product(edit self, row: Int, factor: Int, extra: Turns) {
  @turns[row] +%= @turns[factor] +% extra
  @reaches[row] |= @reaches[factor]
}

// The stabilizer tableau of any number of qubits, kept for the inverse of the circuit.
//
// A state is U|0…0⟩ for some circuit U. For each qubit the table has the rows U†XU and U†ZU, which
// say what that qubit's X and Z amount to on the starting state. So a gate only swaps or multiplies
// the rows of its own qubits, and whether a measurement is certain can be read from one row. The
// idea is from Gidney's "Stim: a fast stabilizer circuit simulator" (2021).
//
// The table is stored in stripes of 512 columns. A product of rows never mixes columns, so each
// core can work through a stripe of its own, and a sparse row can skip the stripes that it's not
// in.

import masks
import parallel
import ./cell {
  Bits, Cell, Square, Turns, bit_of, blank, cell_width, each_set_bit, has_any, lane_of, lanes,
  no_bits, parity, skips_bits,
}
import ./model { Pauli }
import ./operators { Term, are_distinct, terms_fit }
import ./products { Choices, Job, Phases, Signs, band_size, max_factors }
import ./stabilizer { Bit, Gate }

part striped/gates
part striped/images
part striped/measuring
part striped/multiplying
part striped/operators
part striped/sampling
part striped/settling
part striped/settling/lone
part striped/settling/planning
part striped/settling/takers
part striped/settling/tiles
part striped/settling/pivot_zs
part striped/settling/bands
part striped/settling/reaches
part striped/sharing
part striped/stabilizers
part striped/waiting
part proofs/gates
part proofs/measuring
part proofs/operators
part proofs/sampling
part proofs/stabilizers
part proofs/settling
part proofs/sharing
part proofs/takers
part proofs/valid

// A cell for each row.
type Stripe = List<Cell>

// A mask of the stripes in which a row may have bits. It says nothing of stripes past the 64th, so
// those are never skipped.
type Reach = u64

// A row's number fits in a u32.
const max_qubits = 1 << 31

// `never panics` doesn't count `out_of_memory()`, so the limit has to be past any machine's memory.
claim max_qubits * max_qubits / 2 >= 1 << 61

// Qubit q has the rows 2q and 2q + 1. Its X row is the first of them, unless they're swapped.
pub type Striped {
  stripes: List<Stripe>,
  turns: List<Turns>,
  reaches: List<Reach>,
  is_swapped: List<Bool>,

  // The collapses that are waiting, and the place in that list of the one that each column is the
  // pivot of, and of the one that measured each qubit.
  pending: List<Collapse> = [],
  pending_by_pivot: List<u32?>,
  pending_by_qubit: List<u32?>,

  // These only help to decide when the wait ends (striped/waiting.stet).
  samples: List<Sample> = [],  // They show when the pending collapses would slow down reads.
  reset_products: Size = 0,    // The most that resets of 1s have taken, since the last collapse.

  // For each stripe, the phases of its unsigned stabilizers' images (stabilizers.stet). They take
  // cubic time to work out, but little to carry through gates. So they're kept until a collapse.
  known_phases: List<Phases>?,
} where turns.size == 2 * is_swapped.size and reaches.size == turns.size
  claim @stripes.size == @is_swapped.size.ceil_div(cell_width)
  claim every stripe in @stripes { stripe.size == @turns.size }
  claim @pending_by_pivot.size == @is_swapped.size and @is_swapped.size <= max_qubits
  claim @pending_by_qubit.size == @is_swapped.size
  claim samples_fit(@samples, @is_swapped.size, @pending.size)
  claim if @known_phases is some(known) { known.size == @stripes.size }

pub fn Striped.new(qubit_count: Size) -> Striped {
  claim result.qubit_count() == qubit_count
  claim result.is_valid() and result.model() == model.start(qubit_count)

  if qubit_count > max_qubits { out_of_memory() }
  table = Striped {
    stripes: parallel.filled_by(
      qubit_count.ceil_div(cell_width),
      at => new_stripe(at, qubit_count),
    ),
    turns: List.filled(2 * qubit_count, Turns(0)),
    reaches: List.filled_by(2 * qubit_count, row => reach_of(row / 2 / cell_width)),
    is_swapped: List.filled(qubit_count, false),
    pending_by_pivot: List.filled(qubit_count, none),
    pending_by_qubit: List.filled(qubit_count, none),
    known_phases: List.filled(qubit_count.ceil_div(cell_width), Phases {}),
  }

  proof new_table_is_valid(table)
  table
}

fn new_stripe(stripe: Size, qubit_count: Size) -> Stripe {
  require stripe * cell_width < qubit_count

  claim result.size == 2 * qubit_count
  claim every row in 0..result.size { result[row] == starting_cell(stripe, row) }

  var cells = List.filled(2 * qubit_count, blank)
  for qubit in stripe * cell_width..min((stripe + 1) * cell_width, qubit_count) {
    cells[2 * qubit].x[lane_of(qubit)] = bit_of(qubit)
    cells[2 * qubit + 1].z[lane_of(qubit)] = bit_of(qubit)
  }

  cells
}

pub fn Striped.qubit_count(self) -> Size { @is_swapped.size }

fn Striped.x_row(self, qubit: Int) -> Size {
  require 0 <= qubit < @qubit_count()

  claim result == model.place_of(2 * qubit, @is_swapped)

  Int(@is_swapped[qubit]) + 2 * qubit
}

fn Striped.z_row(self, qubit: Int) -> Size {
  require 0 <= qubit < @qubit_count()

  claim result == model.place_of(2 * qubit + 1, @is_swapped)

  Int(not @is_swapped[qubit]) + 2 * qubit
}

// Returns the same qubit's other row.
fn partner(row: Int) -> Int {
  claim if row >= 0 { result == model.partner_of(row) }

  row ^ 1
}

fn reach_of(stripe: Size) -> Reach {
  claim every bit in 0..64 { has_bit(result, bit) == (bit == stripe) }

  if stripe < 64 { bit_of(stripe) } else { 0 }
}

inline fn each_stripe(reach: Reach, stripe_count: Size, visit: fn(Int)) {
  each_set_bit(reach, stripe => visit(stripe))
  for stripe in 64..stripe_count { visit(stripe) }
}

fn is_within(reach: Reach, stripe: Size) -> Bool {
  claim result == reaches_to(reach, stripe)

  stripe >= 64 or (reach & bit_of(stripe)) != 0
}

// The tableau that the table stands for, with its pending collapses applied.
pub spec fn Striped.model(self) -> [Pauli] { @waiting().model() }

pub spec fn Striped.outcome(self, qubit: Int) -> Bit? { model.outcome_of(@model(), qubit) }

// What the table's methods rely on, and keep true. proofs/valid.stet has the terms.
pub spec fn Striped.is_valid(self) -> Bool {
  opaque

  @is_covered()
    and @waiting().is_sound()
    and are_recorded(@pending, @waiting(), @is_swapped)
    and are_indexed_by_pivot(@pending, @pending_by_pivot)
    and are_indexed_by_qubit(@pending, @pending_by_qubit)
    and are_nested(@pending)
    and (@known_phases is none or @pending.is_empty())
    and are_known(@known_phases, @ordered())
}

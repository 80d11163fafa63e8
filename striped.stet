// The stabilizer tableau of any number of qubits, kept for the inverse of the circuit.
//
// A state is U|0…0⟩ for some circuit U. For each qubit the table has the rows U†XU and U†ZU, which
// say what that qubit's X and Z amount to on the starting state. So a gate only swaps or multiplies
// the rows of its own qubits, and whether a measurement is certain can be read from one row. The
// idea is from Gidney's "Stim: a fast stabilizer circuit simulator" (2021).
//
// The table is stored in stripes of 512 columns. A product of rows never mixes columns, so each
// core can work through a stripe of its own, and a sparse row can skip the stripes that it's not
// in.

import masks
import parallel
import ./cell {
  Bits, Cell, Turns, bit_of, blank, cell_width, each_set_bit, has_any, lane_of, lanes, no_bits,
  parity,
}
import ./model { Pauli }
import ./products { Choices, Phases, Signs, band_size, max_factors }
import ./stabilizer { Bit, Gate }

part striped/gates
part striped/images
part striped/measuring
part striped/settling
part striped/sharing
part striped/stabilizers
part proofs/gates

// A cell for each row.
type Stripe = List<Cell>

// A mask of the stripes in which a row may have bits. It says nothing of stripes past the 64th, so
// those are never skipped.
type Reach = u64

// Qubit q has the rows 2q and 2q + 1. Its X row is the first of them, unless they're swapped.
pub type Striped {
  stripes: List<Stripe>,
  turns: List<Turns>,
  reaches: List<Reach>,
  is_swapped: List<Bool>,
  pending: List<Collapse> = [],
  pending_at: List<u32?>,  // For each column, the pending collapse whose pivot it is.

  // For each stripe, the phases of its unsigned stabilizers' images (stabilizers.stet). They take
  // cubic time to work out, but little to carry through gates. So they're kept until a collapse.
  known_phases: List<Phases>?,
} where turns.size == 2 * is_swapped.size and reaches.size == turns.size
  claim @stripes.size == @is_swapped.size.ceil_div(cell_width)
  claim every stripe in @stripes { stripe.size == @turns.size }
  claim @pending_at.size == @is_swapped.size
  claim if @known_phases is some(known) { known.size == @stripes.size }

pub fn Striped.new(qubit_count: Size) -> Striped {
  Striped {
    stripes: parallel.filled_by(
      qubit_count.ceil_div(cell_width),
      at => new_stripe(at, qubit_count),
    ),
    turns: List.filled(2 * qubit_count, Turns(0)),
    reaches: List.filled_by(2 * qubit_count, row => reach_of(row / 2 / cell_width)),
    is_swapped: List.filled(qubit_count, false),
    pending_at: List.filled(qubit_count, none),
    known_phases: List.filled(qubit_count.ceil_div(cell_width), Phases {}),
  }
}

fn new_stripe(stripe: Size, qubit_count: Size) -> Stripe {
  var cells = List.filled(2 * qubit_count, blank)
  for qubit in stripe * cell_width..min((stripe + 1) * cell_width, qubit_count) {
    cells[2 * qubit].x[lane_of(qubit)] = bit_of(qubit)
    cells[2 * qubit + 1].z[lane_of(qubit)] = bit_of(qubit)
  }

  cells
}

pub fn Striped.qubit_count(self) -> Size { @is_swapped.size }

fn Striped.x_row(self, qubit: Int) -> Size {
  require 0 <= qubit < @qubit_count()

  claim result == model.place_of(2 * qubit, @is_swapped)

  Int(@is_swapped[qubit]) + 2 * qubit
}

fn Striped.z_row(self, qubit: Int) -> Size {
  require 0 <= qubit < @qubit_count()

  claim result == model.place_of(2 * qubit + 1, @is_swapped)

  Int(not @is_swapped[qubit]) + 2 * qubit
}

// Returns the same qubit's other row.
fn partner(row: Int) -> Int {
  claim if row >= 0 { result == model.partner_of(row) }

  row ^ 1
}

fn reach_of(stripe: Size) -> Reach {
  if stripe < 64 { bit_of(stripe) } else { 0 }
}

inline fn each_stripe(reach: Reach, stripe_count: Size, visit: fn(Int)) {
  each_set_bit(reach, stripe => visit(stripe))
  for stripe in 64..stripe_count { visit(stripe) }
}

fn is_within(reach: Reach, stripe: Size) -> Bool {
  claim result == reaches_to(reach, stripe)

  stripe >= 64 or (reach & bit_of(stripe)) != 0
}

// The claims are written in these terms.

spec fn reaches_to(reach: Reach, stripe: Int) -> Bool { stripe >= 64 or has_bit(reach, stripe) }

// Whether `each_stripe` goes straight from having done this many stripes to that one.
spec fn skips(reach: Reach, done: Int, next: Int) -> Bool {
  0 <= done <= next and every stripe in done..next { not reaches_to(reach, stripe) }
}

// Whether the reach has all of the stripes in which these cells have bits, and none past the last.
spec fn covers(reach: Reach, cells: [Cell]) -> Bool {
  opaque

  (every stripe in 0..cells.size { reaches_to(reach, stripe) or cells[stripe] == blank })
    and every stripe in cells.size..64 { not has_bit(reach, stripe) }
}

spec fn cell_in(stripes: [Stripe], stripe: Int, row: Int) -> Cell {
  if 0 <= stripe < stripes.size and 0 <= row < stripes[stripe].size {
    stripes[stripe][row]
  } else {
    blank
  }
}

spec fn row_in(stripes: [Stripe], turns: [Turns], row: Int) -> Pauli {
  opaque

  claim result.cells.size == stripes.size and result.phase == (turns.get(row) else 0)
  claim every stripe in 0..stripes.size { result.cells[stripe] == cell_in(stripes, stripe, row) }

  Pauli {
    cells: range_list(0, stripes.size).map(stripe => cell_in(stripes, stripe, row)),
    phase: turns.get(row) else 0,
  }
}

spec fn rows_in(stripes: [Stripe], turns: [Turns]) -> [Pauli] {
  opaque

  claim result.size == turns.size
  claim every row in 0..turns.size { result[row] == row_in(stripes, turns, row) }

  range_list(0, turns.size).map(row => row_in(stripes, turns, row))
}

// The rows as they're stored, without the pending collapses.
spec fn Striped.stored(self) -> [Pauli] { rows_in(@stripes, @turns) }

// Puts each qubit's X row before its Z row, as the model has them.
spec fn in_order(rows: [Pauli], is_swapped: [Bool]) -> [Pauli] {
  opaque

  claim result.size == rows.size

  range_list(0, rows.size)
    .map(row => rows.get(model.place_of(row, is_swapped)) else model.identity(0))
}

// Whether each row has a cell for each stripe, a reduced phase, and a reach that covers it.
spec fn are_covered(rows: [Pauli], reaches: [Reach], width: Int) -> Bool {
  opaque

  rows.size == reaches.size and every row in 0..rows.size {
    rows[row].has_width(width) and covers(reaches[row], rows[row].cells)
  }
}

spec fn Striped.is_covered(self) -> Bool { are_covered(@stored(), @reaches, @stripes.size) }

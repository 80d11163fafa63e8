// What a tableau's rows mean. It's only for claims, and shares no code with the tables that it
// describes.
//
// A state is U|0…0⟩ for some circuit U. Its model is a list of operators, in which qubit q has
// U†XU at 2q and U†ZU at 2q + 1.

import ./cell { Cell, blank, cell_width, has, no_bits, single }
import ./operators { Operator, Term, are_distinct, clash_oddly, terms_fit }
import ./stabilizer { Bit, Gate }

part proofs/applying
part proofs/choices
part proofs/equality
part proofs/gathering
part proofs/images
part proofs/outcomes
part proofs/pending
part proofs/model
part proofs/resetting
part proofs/terms

// The operator i^phase X^x Z^z, with a cell for each 512 columns.
pub spec data Pauli { cells: List<Cell>, phase: Int }

pub spec fn Pauli.cell(self, at: Int) -> Cell { @cells.get(at) else blank }

pub spec fn Pauli.has_x(self, column: Int) -> Bool {
  opaque

  column >= 0 and has(@cell(column / cell_width).x, column % cell_width)
}

pub spec fn Pauli.has_z(self, column: Int) -> Bool {
  opaque

  column >= 0 and has(@cell(column / cell_width).z, column % cell_width)
}

pub spec fn Pauli.has_no_xs(self) -> Bool {
  opaque

  every at in 0..@cells.size { @cells[at].x == no_bits }
}

pub spec fn Pauli.has_width(self, width: Int) -> Bool { @cells.size == width and 0 <= @phase < 4 }

pub spec fn identity(width: Int) -> Pauli {
  opaque

  claim width < 0 or result.has_width(width)
  claim result.phase == 0 and every at in 0..result.cells.size { result.cells[at] == blank }

  Pauli { cells: range_list(0, width).map(_ => blank), phase: 0 }
}

pub spec fn x_on(column: Int, width: Int) -> Pauli {
  alone(Cell { x: single(column), z: no_bits }, column / cell_width, width)
}

pub spec fn z_on(column: Int, width: Int) -> Pauli {
  alone(Cell { x: no_bits, z: single(column) }, column / cell_width, width)
}

pub spec fn alone(bits: Cell, place: Int, width: Int) -> Pauli {
  opaque

  claim (width < 0 or result.has_width(width)) and result.phase == 0
  claim every at in 0..width {
    result.cells[at] == if at == place { bits } else { blank }
  }

  Pauli { cells: range_list(0, width).map(at => if at == place { bits } else { blank }), phase: 0 }
}

// Multiplies by a power of i.
pub spec fn Pauli.turned(self, turns: Int) -> Pauli {
  Pauli { cells: @cells, phase: (@phase + turns).floor_mod(4) }
}

pub spec fn Pauli.negated_if(self, is_negated: Bool) -> Pauli {
  if is_negated { @turned(2) } else { self }
}

// Each X on the right moves past any Z that its qubit has on the left, which flips the sign.
pub spec fn Pauli.times(self, right: Pauli) -> Pauli {
  opaque

  claim result.has_width(@cells.size)

  Pauli {
    cells: range_list(0, @cells.size).map(at => @cells[at].plus(right.cell(at))),
    phase: (@phase + right.phase + 2 * Int(flips(@cells, right.cells))).floor_mod(4),
  }
}

// Whether an odd number of qubits have a Z on the left and an X on the right.
pub spec fn flips(left: [Cell], right: [Cell]) -> Bool {
  opaque

  flips_up_to(left, right, left.size)
}

pub spec fn flips_up_to(left: [Cell], right: [Cell], end: Int) -> Bool {
  if end <= 0 or end > left.size or end > right.size { return false }
  flips_up_to(left, right, end - 1) != left[end - 1].flips(right[end - 1])
}

pub spec fn anticommute(a: Pauli, b: Pauli) -> Bool {
  flips(a.cells, b.cells) != flips(b.cells, a.cells)
}

// Whether a textbook would write its sign as + or -, and not as +i or -i.
pub spec fn Pauli.is_hermitian(self) -> Bool { (@phase % 2 == 1) == flips(@cells, @cells) }

// What measuring this operator gives on |0…0⟩. Every Z is +1 there, so a row of Zs gives its own
// sign. With an X in it, it gives either answer half of the time.
pub spec fn Pauli.outcome(self) -> Bit? {
  if not @has_no_xs() { none } else if @phase < 2 { 0 } else { 1 }
}

pub spec fn outcome_of(rows: [Pauli], qubit: Int) -> Bit? {
  if 0 <= qubit < rows.size / 2 { rows[2 * qubit + 1].outcome() } else { none }
}

pub spec fn width_for(qubit_count: Int) -> Int { (qubit_count + cell_width - 1) / cell_width }

// Whether it has no bits but those of that many qubits.
pub spec fn Pauli.acts_within(self, qubit_count: Int) -> Bool {
  opaque

  every column in qubit_count..cell_width * @cells.size {
    not @has_x(column) and not @has_z(column)
  }
}

pub spec fn Pauli.fits(self, qubit_count: Int) -> Bool {
  @has_width(width_for(qubit_count)) and @acts_within(qubit_count)
}

// The same qubit's other row.
pub spec fn partner_of(row: Int) -> Int {
  if row % 2 == 0 { row + 1 } else { row - 1 }
}

// The rows relate to each other as the Xs and Zs that they came from do. Each has a real sign, and
// anticommutes with its own qubit's other row and no others.
pub spec fn is_tableau(rows: [Pauli]) -> Bool {
  opaque

  rows.size % 2 == 0
    and (every i in 0..rows.size { rows[i].fits(rows.size / 2) and rows[i].is_hermitian() })
    and every i in 0..rows.size {
      every j in 0..rows.size { anticommute(rows[i], rows[j]) == (j == partner_of(i)) }
    }
}

// The model of |0…0⟩, whose circuit does nothing.
pub spec fn start(qubit_count: Size) -> [Pauli] {
  range_list(0, 2 * qubit_count).map(row => starting_row(row, qubit_count))
}

pub spec fn starting_row(row: Int, qubit_count: Size) -> Pauli {
  if not 0 <= row < 2 * qubit_count { return identity(0) }
  if row % 2 == 0 {
    x_on(row / 2, width_for(qubit_count))
  } else {
    z_on(row / 2, width_for(qubit_count))
  }
}

// A gate G turns each row U†PU into U†(G†PG)U.
pub spec fn after_gate(rows: [Pauli], gate: Gate) -> [Pauli] {
  opaque

  claim result.size == rows.size

  if not gate.fits(rows.size / 2) { return rows }
  match gate {
    // H exchanges X and Z.
    :hadamard(qubit) =>
      rows.with_item_at(2 * qubit, rows[2 * qubit + 1]).with_item_at(2 * qubit + 1, rows[2 * qubit])

    // S†XS is -iXZ, and SXS† is +iXZ.
    :phase(qubit) => multiplied(rows, 2 * qubit, 2 * qubit + 1, 3)
    :inverse_phase(qubit) => multiplied(rows, 2 * qubit, 2 * qubit + 1, 1)

    // An X spreads from the control to the target, and a Z from the target to the control.
    :cnot(control, target) =>
      multiplied(multiplied(rows, 2 * control, 2 * target, 0), 2 * target + 1, 2 * control + 1, 0)
  }
}

// Multiplies one row by another, and by a power of i.
pub spec fn multiplied(rows: [Pauli], row: Int, factor: Int, turns: Int) -> [Pauli] {
  claim result.size == rows.size

  if not (0 <= row < rows.size and 0 <= factor < rows.size) { return rows }
  rows.with_item_at(row, rows[row].times(rows[factor]).turned(turns))
}

// Applies the circuit's first `count` gates one at a time.
pub spec fn after_gates(rows: [Pauli], circuit: [Gate], count: Int) -> [Pauli] {
  claim result.size == rows.size

  if not 0 < count <= circuit.size { return rows }
  after_gate(after_gates(rows, circuit, count - 1), circuit[count - 1])
}

// Applies the inverses of the circuit's last `count` gates, from the last one back.
pub spec fn after_inverses(rows: [Pauli], circuit: [Gate], count: Int) -> [Pauli] {
  claim result.size == rows.size

  if not 0 < count <= circuit.size { return rows }
  after_gate(after_inverses(rows, circuit, count - 1), circuit[circuit.size - count].inverse())
}

pub spec fn is_picked(picks: [Bool], at: Int) -> Bool { 0 <= at < picks.size and picks[at] }

// The product, in order, of the factors in `from..to` that are picked.
pub spec fn chosen(factors: [Pauli], picks: [Bool], from: Int, to: Int, width: Int) -> Pauli {
  decreases to - from
  claim width < 0 or result.has_width(width)

  if to <= from { return identity(width) }
  before = chosen(factors, picks, from, to - 1, width)
  if is_picked(picks, to - 1) and to <= factors.size {
    before.times(factors[to - 1])
  } else {
    before
  }
}

// An observable is a choice of Xs and Zs, with qubit q's X at 2q and its Z at 2q + 1. Its image
// U†PU is the same choice of the rows.
pub spec fn image(rows: [Pauli], observable: [Bool]) -> Pauli {
  chosen(rows, observable, 0, rows.size, width_for(rows.size / 2))
}

// The observable whose image is a Z on just that column, apart from its phase. It has an X on each
// qubit whose Z row has an X in the column, and a Z on each whose X row has one.
pub spec fn stabilizer(rows: [Pauli], column: Int) -> [Bool] {
  opaque

  claim result.size == rows.size

  range_list(0, rows.size)
    .map(row => rows.get(partner_of(row)) is some(other) and other.has_x(column))
}

pub spec fn stabilizer_phase(rows: [Pauli], column: Int) -> Int {
  image(rows, stabilizer(rows, column)).phase
}

// Whether every observable that was certain is still certain, and has the same value, unless it has
// an X or a Y on the measured qubit. With the outcome, that decides the state after a collapse.
pub spec fn keeps_certainties(after: [Pauli], before: [Pauli], qubit: Int) -> Bool {
  opaque

  every observable: List<Bool> {
    is_picked(observable, 2 * qubit) or is_kept(image(after, observable), image(before, observable))
  }
}

// Whether it's the state after a collapse with that outcome, and then an X if the outcome was 1.
pub spec fn is_reset(after: [Pauli], before: [Pauli], qubit: Int, outcome: Bit) -> Bool {
  collapsed = if outcome == 1 { negated(after, 2 * qubit + 1) } else { after }
  outcome_of(after, qubit) == 0 and keeps_certainties(collapsed, before, qubit)
}

pub spec fn is_kept(after: Pauli, before: Pauli) -> Bool {
  not before.has_no_xs() or (after.has_no_xs() and after.phase == before.phase)
}

// Whether no experiment could tell two states apart: each observable is either undetermined in
// both, or certain in both with the same value.
pub spec fn is_same_state(a: [Pauli], b: [Pauli]) -> Bool {
  opaque

  a.size == b.size
    and every observable: List<Bool> { read_alike(image(a, observable), image(b, observable)) }
}

pub spec fn read_alike(a: Pauli, b: Pauli) -> Bool { is_kept(a, b) and is_kept(b, a) }

// The observable that a line such as "-XIZY" stands for, without its sign.
pub spec fn observable_in(line: [u8]) -> [Bool] {
  range_list(0, 2 * (line.size - 1)).map(at => has_part(line[1 + at / 2], at % 2 == 0))
}

spec fn has_part(letter: u8, is_x: Bool) -> Bool {
  letter == 'Y' or letter == if is_x { 'X' } else { 'Z' }
}

// How many of the first `count` qubits have both an X and a Z.
pub spec fn y_count(observable: [Bool], count: Int) -> Int {
  decreases count
  claim result >= 0

  if count <= 0 { return 0 }
  y_count(observable, count - 1)
    + Int(is_picked(observable, 2 * count - 2) and is_picked(observable, 2 * count - 1))
}

// Whether the line is a sign and a letter for each qubit, whose image is a plain +Z on that column.
// So measuring it is certain to give +1, and no product of the other columns' lines makes it.
pub spec fn spells_stabilizer(line: [u8], rows: [Pauli], column: Int) -> Bool {
  opaque

  if line.size != 1 + rows.size / 2 { return false }

  // Each Y is iXZ.
  turns = y_count(observable_in(line), rows.size / 2) + if line[0] == '-' { 2 } else { 0 }
  line[0] is '+' | '-'
    and (every at in 1..line.size { line[at] is 'I' | 'X' | 'Y' | 'Z' })
    and image(rows, observable_in(line)).turned(turns) == z_on(column, width_for(rows.size / 2))
}

// U†PU for one letter P. Y is iXZ.
pub spec fn term_image(rows: [Pauli], term: Term) -> Pauli {
  if not term.fits(rows.size / 2) { return identity(0) }
  (x, z) = (rows[2 * term.qubit], rows[2 * term.qubit + 1])
  match term.letter {
    :x => x
    :y => x.times(z).turned(1)
    :z => z
  }
}

// U†PU for the product P of the first `count` terms.
pub spec fn terms_image(rows: [Pauli], terms: [Term], count: Int) -> Pauli {
  claim result.has_width(width_for(rows.size / 2))

  if not 0 < count <= terms.size { return identity(width_for(rows.size / 2)) }
  terms_image(rows, terms, count - 1).times(term_image(rows, terms[count - 1]))
}

pub spec fn operator_outcome(rows: [Pauli], operator: Operator) -> Bit? {
  terms_image(rows, operator.terms, operator.terms.size).negated_if(operator.is_negative).outcome()
}

// XZX is -Z, ZXZ is -X, and a Y does both.
pub spec fn after_term(rows: [Pauli], term: Term) -> [Pauli] {
  claim result.size == rows.size

  (x_row, z_row) = (2 * term.qubit, 2 * term.qubit + 1)
  match term.letter {
    :x => negated(rows, z_row)
    :y => negated(negated(rows, x_row), z_row)
    :z => negated(rows, x_row)
  }
}

pub spec fn negated(rows: [Pauli], row: Int) -> [Pauli] {
  claim result.size == rows.size

  if 0 <= row < rows.size { rows.with_item_at(row, rows[row].turned(2)) } else { rows }
}

// Applies the first `count` terms one at a time.
pub spec fn after_terms(rows: [Pauli], terms: [Term], count: Int) -> [Pauli] {
  claim result.size == rows.size

  if not 0 < count <= terms.size { return rows }
  after_term(after_terms(rows, terms, count - 1), terms[count - 1])
}

// Whether every product of terms that commutes with the measured ones, and was certain, is still
// certain and has the same value.
pub spec fn keeps_commuting(after: [Pauli], before: [Pauli], measured: [Term]) -> Bool {
  opaque

  every other: List<Term> {
    if terms_fit(other, before.size / 2) and not clash_oddly(other, other.size, measured) {
      is_kept(terms_image(after, other, other.size), terms_image(before, other, other.size))
    }
  }
}

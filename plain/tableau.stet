// The plain stabilizer tableau, which the tests compare the fast ones with. Like them, it's kept
// for the inverse of the circuit.
//
// A state is U|0…0⟩ for some circuit U. For each qubit the table has the rows U†XU and U†ZU, which
// say what that qubit's X and Z amount to on the starting state. So a gate only swaps or multiplies
// the rows of its own qubits, and whether a measurement is certain can be read from one row. The
// idea is from Gidney's "Stim: a fast stabilizer circuit simulator" (2021).

import masks
import parallel
import ./pauli { Pauli, Phase, anticommute, is_product, qubits_per_word }

part proofs/tableau

pub type Bit = Int where 0 <= it <= 1

pub type Tableau { pub readonly x_rows: List<Pauli>, pub readonly z_rows: List<Pauli> }
  claim is_tableau(@x_rows, @z_rows)

pub fn Tableau.new(qubit_count: Size) -> Tableau {
  x_rows = List.filled_by(qubit_count, qubit => Pauli.x_on(qubit, qubit_count))
  z_rows = List.filled_by(qubit_count, qubit => Pauli.z_on(qubit, qubit_count))
  proof start_is_tableau(x_rows, z_rows)
  Tableau { x_rows, z_rows }
}

pub fn Tableau.qubit_count(self) -> Size { @x_rows.size }

// H exchanges X and Z.
pub fn Tableau.hadamard(edit self, qubit: Size) {
  require qubit < @qubit_count()

  claim @follows_hadamard(old self, qubit)

  swap(edit @x_rows[qubit], edit @z_rows[qubit])
}

// S†XS is -iXZ.
pub fn Tableau.phase(edit self, qubit: Size) {
  require qubit < @qubit_count()

  claim @follows_turn(old self, qubit, 3)

  @turn_x_into_xz(qubit, 3)
}

// SXS† is +iXZ.
pub fn Tableau.inverse_phase(edit self, qubit: Size) {
  require qubit < @qubit_count()

  claim @follows_turn(old self, qubit, 1)

  @turn_x_into_xz(qubit, 1)
}

fn Tableau.turn_x_into_xz(edit self, qubit: Size, phase: Phase) {
  require qubit < @qubit_count(), phase % 2 == 1

  claim @follows_turn(old self, qubit, phase)

  @x_rows[qubit].multiply(@z_rows[qubit])
  @x_rows[qubit].add_phase(phase)
}

// An X spreads from the control to the target, and a Z from the target to the control.
pub fn Tableau.cnot(edit self, control: Size, target: Size) {
  require control < @qubit_count(), target < @qubit_count(), control != target

  claim @follows_cnot(old self, control, target)

  @x_rows.edit_two(control, target, (edit row, edit factor) => row.multiply(factor))
  @z_rows.edit_two(target, control, (edit row, edit factor) => row.multiply(factor))
}

// Every Z is +1 on |0…0⟩, so a row of Zs alone gives its own sign. With an X in it, it gives either
// answer half of the time.
pub fn Tableau.certain_outcome(self, qubit: Size) -> Bit? {
  require qubit < @qubit_count()

  row = @z_rows[qubit]
  if row.first_x() is none { row.phase / 2 } else { none }
}

// Leaves the state that follows a measurement whose outcome wasn't certain.
//
// Call the qubit's Z row P, negated if the outcome is 1. The new state is U(1 + P)|0…0⟩/√2. Take a
// pivot qubit on which P has an X, and let G be P times the pivot's Z. That Z does nothing to
// |0…0⟩, so the state is also UV|0…0⟩ for V = (1 + G)/√2, and this V is unitary. Putting it before U
// multiplies by G each row that anticommutes with G, and leaves the others alone.
pub fn Tableau.collapse(edit self, qubit: Size, outcome: Bit) {
  require qubit < @qubit_count()

  claim @qubit_count() == (old self).qubit_count()
  claim @certain_outcome(qubit) == outcome

  pivot = @z_rows[qubit].first_x() else panic("only an uncertain qubit can collapse")
  var signed_z = Pauli.identity(@qubit_count())
  signed_z.toggle(pivot, x: false, z: true)
  signed_z.add_phase(2 * outcome)
  var factor = copy @z_rows[qubit]
  factor.multiply(signed_z)

  // A row anticommutes with the pivot's Z if it has an X there. The only one that anticommutes with
  // P is the measured qubit's X row.
  multiply_anticommuting(edit @x_rows, factor, pivot, qubit)
  multiply_anticommuting(edit @z_rows, factor, pivot, none)
  proof collapse_is_sound(
    old @x_rows,
    old @z_rows,
    @x_rows,
    @z_rows,
    qubit,
    pivot,
    signed_z,
    factor,
  )
}

// Threads take a megabyte of rows at a time, since less isn't worth waking one for. So a state of
// up to 2,048 qubits is measured on the caller's own thread.
const words_per_chunk = 1 << 16

// Multiplies the rows that have an X on the pivot, apart from the exception, which is multiplied
// only if it has none.
fn multiply_anticommuting(edit rows: [Pauli], factor: Pauli, pivot: Size, exception: Size?) {
  claim are_multiplied(rows, old rows, factor, pivot, exception)

  rows.parallel_chunks(words_per_chunk.ceil_div(factor.words.size), (start, edit chunk) => {
    invariant is_multiplied_up_to(start, rows, old rows, factor, pivot, exception, 0)

    spec before = chunk
    for at, edit row in chunk {
      invariant is_multiplied_up_to(at, chunk, before, factor, pivot, exception, start)

      if row.has_x(pivot) != (exception == start + at) { row.multiply(factor) }
    }
  })
}

// A state has many tableaus, so this asks whether each of its stabilizers is just as certain in the
// other state, and has the same sign there.
pub fn Tableau.is_same_state(self, other: Tableau) -> Bool {
  if @qubit_count() != other.qubit_count() { return false }

  // Undoing a circuit restores the very same rows, so that common case needs no products.
  if self == other { return true }

  groups = List.filled_by(@group_count(), group => group)
  parallel.find_where(groups, group => not @shares_stabilizers(other, group)) is none
}

// Stabilizers are worked out in groups of 64, which are independent of each other.
fn Tableau.group_count(self) -> Size { @qubit_count().ceil_div(qubits_per_word) }

fn Tableau.shares_stabilizers(self, other: Tableau, group: Size) -> Bool {
  theirs = other.stabilizer_images(self, group)
  theirs.all(image => image.first_x() is none)
    and phases_of(theirs) == phases_of(@stabilizer_images(self, group))
}

// Returns the rows UZU†, one for each qubit's Z, which are those of a textbook's tableau.
pub fn Tableau.stabilizers(self) -> List<Pauli> {
  phases = parallel.filled_by(@group_count(), group => phases_of(@stabilizer_images(self, group)))
  parallel.filled_by(@qubit_count(), column => {
    var stabilizer = Pauli.identity(@qubit_count())
    for qubit in 0..@qubit_count() {
      stabilizer.toggle(qubit, x: @z_rows[qubit].has_x(column), z: @x_rows[qubit].has_x(column))
    }

    // The right phase is the one that makes its image a plain +Z.
    stabilizer.add_phase((4 - phases[column / qubits_per_word][column % qubits_per_word]) % 4)
    stabilizer
  })
}

fn phases_of(rows: [Pauli]) -> List<Phase> { rows.map(row => row.phase) }

// Returns U†SU, where U is this tableau's circuit, for each S in a group of 64 of source's
// stabilizers. Each S is taken with phase 0, and any past the last qubit is the identity.
//
// Stabilizer k runs down column k of source's X bits. It has an X on each qubit whose Z row has
// that bit, and a Z on each whose X row has it. Taking a word of columns at once reads each row
// from memory once for all 64.
fn Tableau.stabilizer_images(self, source: Tableau, group: Size) -> List<Pauli> {
  var images = List.filled(qubits_per_word, Pauli.identity(@qubit_count()))
  for qubit in 0..@qubit_count() {
    multiply_chosen(edit images, source.z_rows[qubit].words[group].x, @x_rows[qubit])
    multiply_chosen(edit images, source.x_rows[qubit].words[group].x, @z_rows[qubit])
  }

  images
}

simd fn multiply_chosen(edit rows: [Pauli], chosen: u64, factor: Pauli) {
  var left = chosen
  while left != 0 {
    decreases left

    rows[masks.first_set_bit(left)].multiply(factor)
    left = masks.clear_first_set_bit(left)
  }
}

// The rows relate to each other as the Xs and Zs that they came from do. Each has a real sign, and
// anticommutes with its own qubit's other row and no others.
spec fn is_tableau(x_rows: [Pauli], z_rows: [Pauli]) -> Bool {
  has_shape(x_rows, z_rows)
    and (every i in 0..x_rows.size { x_rows[i].is_hermitian() and z_rows[i].is_hermitian() })
    and every i in 0..x_rows.size {
      every j in 0..x_rows.size { commute_properly(x_rows, z_rows, i, j) }
    }
}

spec fn has_shape(x_rows: [Pauli], z_rows: [Pauli]) -> Bool {
  width = x_rows.size.ceil_div(qubits_per_word)
  z_rows.size == x_rows.size and every i in 0..x_rows.size {
    x_rows[i].words.size == width and z_rows[i].words.size == width
  }
}

spec fn commute_properly(x_rows: [Pauli], z_rows: [Pauli], i: Int, j: Int) -> Bool {
  require 0 <= i < x_rows.size, 0 <= j < x_rows.size, z_rows.size == x_rows.size

  not anticommute(x_rows[i], x_rows[j])
    and not anticommute(z_rows[i], z_rows[j])
    and anticommute(x_rows[i], z_rows[j]) == (i == j)
}

// What each gate does to the rows.

pub spec fn Tableau.follows_hadamard(self, before: Tableau, qubit: Int) -> Bool {
  0 <= qubit < before.qubit_count()
    and @x_rows == before.x_rows.with_item_at(qubit, before.z_rows[qubit])
    and @z_rows == before.z_rows.with_item_at(qubit, before.x_rows[qubit])
}

pub spec fn Tableau.follows_turn(self, before: Tableau, qubit: Int, phase: Phase) -> Bool {
  0 <= qubit < before.qubit_count()
    and multiplies_one_row(@x_rows, before.x_rows, qubit, before.z_rows[qubit], phase)
    and @z_rows == before.z_rows
}

pub spec fn Tableau.follows_cnot(self, before: Tableau, control: Int, target: Int) -> Bool {
  0 <= control < before.qubit_count()
    and 0 <= target < before.qubit_count()
    and control != target
    and multiplies_one_row(@x_rows, before.x_rows, control, before.x_rows[target], 0)
    and multiplies_one_row(@z_rows, before.z_rows, target, before.z_rows[control], 0)
}

spec fn multiplies_one_row(
  after: [Pauli],
  before: [Pauli],
  row: Int,
  factor: Pauli,
  phase: Phase,
) -> Bool {
  after.size == before.size
    and 0 <= row < after.size
    and is_product(after[row], before[row], Pauli { ..factor, phase: (factor.phase + phase) % 4 })
    and every other in 0..after.size { other == row or after[other] == before[other] }
}

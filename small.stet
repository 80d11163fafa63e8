// The tableau of a few qubits, whose rows are one word each. It allocates nothing.
import ./cell { Cell }
import ./model { Pauli }
import ./operators { Term, terms_fit }
import ./stabilizer { Bit }

part proofs/small
part proofs/small_model

pub const capacity = 16

pub type Count = Int where 0 <= it <= capacity
type Phase = Int where 0 <= it < 4  // A power of i.
type Qubit = Int where 0 <= it < capacity

// The operator i^turns X^x Z^z, whose X bits are the low half of `bits`. Four turns make none, so
// the count is free to wrap.
data Row { bits: u32, turns: u32 = 0 }

const x_mask: u32 = (1 << capacity) - 1

fn x_on(qubit: Qubit) -> u32 { u32(1) << qubit }

fn z_on(qubit: Qubit) -> u32 { u32(1) << (capacity + qubit) }

fn Row.has(self, mask: u32) -> Bool { (@bits & mask) != 0 }

fn Row.phase(self) -> Phase { @turns % 4 }

inline fn Row.multiply(edit self, right: Row) {
  claim is_product(self, old self, right)

  swaps = ((@bits >> capacity) & right.bits).count_ones()
  @turns = @turns +% right.turns +% u32(2 * swaps)
  @bits ^= right.bits
}

data Rows { x: Row, z: Row }

pub type Small { pub readonly qubit_count: Count, rows: [Rows; capacity] }
  claim is_tableau(@rows[..@qubit_count])

pub inline fn Small.new(qubit_count: Count) -> Small {
  claim result.qubit_count == qubit_count and result.model() == model.start(qubit_count)

  var rows = [Rows { x: Row { bits: 0 }, z: Row { bits: 0 } }; capacity]
  for qubit in 0..qubit_count { rows[qubit] = starting_rows(qubit) }
  proof start_is_tableau(rows[..qubit_count])
  proof start_is_modeled(rows[..qubit_count])
  Small { qubit_count, rows }
}

fn starting_rows(qubit: Qubit) -> Rows {
  Rows { x: Row { bits: x_on(qubit) }, z: Row { bits: z_on(qubit) } }
}

pub inline fn Small.hadamard(edit self, qubit: Qubit) {
  require qubit < @qubit_count

  claim @model() == model.after_gate((old self).model(), :hadamard(qubit))

  swap(edit @rows[qubit].x, edit @rows[qubit].z)
}

// Replaces the qubit's X with i^phase XZ.
pub inline fn Small.turn(edit self, qubit: Qubit, phase: Phase) {
  require qubit < @qubit_count, phase % 2 == 1

  claim @model() == model.multiplied((old self).model(), 2 * qubit, 2 * qubit + 1, phase)

  z = @rows[qubit].z
  factor = Row { ..z, turns: z.turns +% u32(phase) }
  @rows[qubit].x.multiply(factor)
  proof turn_is_modeled(@rows[..@qubit_count], (old @rows)[..@qubit_count], qubit, phase, factor)
}

pub inline fn Small.cnot(edit self, control: Qubit, target: Qubit) {
  require control < @qubit_count, target < @qubit_count, control != target

  claim @model() == model.after_gate((old self).model(), :cnot(control, target))

  (x, z) = (@rows[target].x, @rows[control].z)
  @rows[control].x.multiply(x)
  @rows[target].z.multiply(z)
  proof cnot_keeps_tableau(@rows[..@qubit_count], (old @rows)[..@qubit_count], control, target)
  proof cnot_is_modeled(@rows[..@qubit_count], (old @rows)[..@qubit_count], control, target)
}

// A letter negates those of its qubit's X and Z that it anticommutes with.
internal fn Small.apply_term(edit self, term: Term) {
  proved require term.fits(@qubit_count)
  claim @model() == model.after_term((old self).model(), term)

  if term.letter.has_z { @rows[term.qubit].x.turns +%= 2 }
  if term.letter.has_x { @rows[term.qubit].z.turns +%= 2 }
  proof term_is_modeled(@rows[..@qubit_count], (old @rows)[..@qubit_count], term)
}

pub inline fn Small.certain_outcome(self, qubit: Qubit) -> Bit? {
  claim if qubit < @qubit_count { result == @model()[2 * qubit + 1].outcome() }

  row = @rows[qubit].z
  proof xs_are_modeled(row)
  if row.has(x_mask) { none } else { row.phase() / 2 }
}

internal fn Small.operator_outcome(self, terms: [Term]) -> Bit? {
  proved require terms_fit(terms, @qubit_count)
  claim result == model.terms_image(@model(), terms, terms.size).outcome()

  var product = Row { bits: 0 }
  for done, term in terms {
    invariant done > 0 or product == Row { bits: 0 }
    invariant @qubit_count == 0 or product.model() == model.terms_image(@model(), terms, done)

    spec start = product
    if term.letter.has_x { product.multiply(@rows[term.qubit].x) }
    spec middle = product
    if term.letter.has_z { product.multiply(@rows[term.qubit].z) }
    proof term_joins_product(product, middle, start, self, terms, done)
    product.turns +%= u32(term.letter.turns)
  }

  if product.has(x_mask) { none } else { product.phase() / 2 }
}

// Leaves the state that follows a measurement whose outcome wasn't certain.
pub inline fn Small.collapse(edit self, qubit: Qubit, outcome: Bit) {
  require qubit < @qubit_count, @certain_outcome(qubit) is none

  claim @certain_outcome(qubit) == outcome
  claim model.keeps_certainties(@model(), (old self).model(), qubit)

  measured = @rows[qubit].z
  pivot: Qubit = measured.bits.trailing_zeros()
  factor = Row { bits: measured.bits ^ z_on(pivot), turns: measured.turns +% u32(2 * outcome) }
  proof factor_anticommutes(@rows[..@qubit_count], qubit, pivot, outcome, factor)
  for at, edit rows in @rows[..@qubit_count] {
    // The prover can find this by itself, but it says what the loop is for.
    invariant every i in 0..@qubit_count {
      if i < at {
        is_rotated(@rows[i].x, (old @rows)[i].x, factor)
          and is_rotated(@rows[i].z, (old @rows)[i].z, factor)
      } else {
        @rows[i] == (old @rows)[i]
      }
    }

    if rows.x.has(x_on(pivot)) != (at == qubit) { rows.x.multiply(factor) }
    if rows.z.has(x_on(pivot)) { rows.z.multiply(factor) }
  }

  proof rotation_keeps_tableau(@rows[..@qubit_count], (old @rows)[..@qubit_count], factor)
  proof outcome_is_fixed(@rows[qubit].z, measured, pivot, outcome, factor)
  proof collapse_is_modeled(
    @rows[..@qubit_count],
    (old @rows)[..@qubit_count],
    qubit,
    pivot,
    outcome,
    factor,
  )
}

// Returns U†PU, where U is this tableau's circuit and P is the operator with those bits.
fn Small.image(self, bits: u32) -> Row {
  spec rows = @model()
  spec observable = observable_of(bits, @qubit_count)

  claim if @qubit_count > 0 { result.model() == model.image(rows, observable) }

  var image = Row { bits: 0 }
  for qubit, own in @rows[..@qubit_count] {
    // It's the product of the rows chosen from the earlier qubits.
    invariant image.model() == model.chosen(rows, observable, 0, 2 * qubit, 1)

    spec start = image
    if (bits & x_on(qubit)) != 0 { image.multiply(own.x) }
    spec middle = image
    if (bits & z_on(qubit)) != 0 { image.multiply(own.z) }
    proof qubit_joins_image(image, middle, start, @rows[..@qubit_count], bits, qubit)
  }

  image
}

// Returns the bits of the operator whose image is a Z on just that column.
fn Small.stabilizer(self, column: Qubit) -> u32 {
  claim observable_of(result, @qubit_count) == model.stabilizer(@model(), column)
  claim is_within(result, @qubit_count)

  var bits: u32 = 0
  for qubit, rows in @rows[..@qubit_count] {
    spec before = bits
    if rows.z.has(x_on(column)) { bits |= x_on(qubit) }
    if rows.x.has(x_on(column)) { bits |= z_on(qubit) }
    proof qubit_bits_are_set(before, qubit, rows.z.has(x_on(column)), rows.x.has(x_on(column)))
  }

  proof stabilizer_is_modeled(@rows[..@qubit_count], bits, column)
  bits
}

pub fn Small.is_same_state(self, other: Small) -> Bool {
  claim result == model.is_same_state(@model(), other.model())

  if @qubit_count != other.qubit_count { return false }
  if self == other { return true }

  proof model_is_tableau(self)
  for column in 0..@qubit_count {
    invariant model.shares_stabilizers(@model(), other.model(), column)

    bits = @stabilizer(column)
    image = other.image(bits)
    proof xs_are_modeled(image)
    proof model.same_states_share(@model(), other.model(), column)
    if image.has(x_mask) or image.phase() != @image(bits).phase() { return false }
  }

  proof model.stabilizers_decide(@model(), other.model())
  true
}

pub fn Small.stabilizers(self) -> List<Text> {
  claim result.size == @qubit_count
  claim every column in 0..result.size {
    model.spells_stabilizer(result[column].bytes, @model(), column)
  }

  List.filled_by(@qubit_count, column => @spell(column))
}

fn Small.spell(self, column: Qubit) -> Text {
  require column < @qubit_count

  claim model.spells_stabilizer(result.bytes, @model(), column)

  bits = @stabilizer(column)
  y_count = (bits & (bits >> capacity)).count_ones()
  proof all_ys_are_low(bits, @qubit_count)
  proof ys_are_counted(bits, @qubit_count, @qubit_count)

  // Each Y takes one factor of i back from the sign.
  var text: Text = if (@image(bits).phase() + y_count) % 4 == 0 { "+" } else { "-" }
  spec sign = text[0]
  for qubit in 0..@qubit_count {
    invariant text.size == 1 + qubit and text[0] == sign

    text.push(letter((bits & x_on(qubit)) != 0, (bits & z_on(qubit)) != 0))
  }

  proof model_is_tableau(self)
  proof model.stabilizer_is_spelled(text.bytes, @model(), column)
  text
}

table letter(has_x: Bool, has_z: Bool) -> u8 {
  false | false => 'I'
  true  | false => 'X'
  true  | true  => 'Y'
  false | true  => 'Z'
}

pub spec fn Small.model(self) -> [Pauli] { model_of(@rows[..@qubit_count]) }

spec fn model_of(all: [Rows]) -> [Pauli] {
  opaque

  claim result.size == 2 * all.size
  claim every row in 0..result.size { result[row] == row_at(all, row).model() }

  range_list(0, 2 * all.size).map(row => row_at(all, row).model())
}

spec fn row_at(all: [Rows], row: Int) -> Row {
  rows = all.get(row / 2) else return Row { bits: 0 }
  if row % 2 == 0 { rows.x } else { rows.z }
}

spec fn Row.model(self) -> Pauli { Pauli { cells: [cell_of(@bits)], phase: @phase() } }

spec fn cell_of(bits: u32) -> Cell {
  opaque

  Cell {
    x: [u64(bits & x_mask), 0, 0, 0, 0, 0, 0, 0],
    z: [u64(bits >> capacity), 0, 0, 0, 0, 0, 0, 0],
  }
}

// Each row has a real sign, and anticommutes with its own qubit's other row and no others.
spec fn is_tableau(all: [Rows]) -> Bool {
  require all.size <= capacity

  (every i in 0..all.size { is_sound(all[i], all.size) }) and every i in 0..all.size {
    every j in 0..all.size { commute_properly(all[i], all[j], i == j) }
  }
}

spec fn is_sound(rows: Rows, qubit_count: Count) -> Bool {
  is_hermitian(rows.x)
    and is_hermitian(rows.z)
    and is_within(rows.x.bits, qubit_count)
    and is_within(rows.z.bits, qubit_count)
}

spec fn commute_properly(a: Rows, b: Rows, is_same_qubit: Bool) -> Bool {
  not anticommute(a.x, b.x) and not anticommute(a.z, b.z) and anticommute(a.x, b.z) == is_same_qubit
}

spec fn is_within(bits: u32, qubit_count: Count) -> Bool {
  opaque

  ((bits | (bits >> capacity)) & x_mask) >> qubit_count == 0
}

spec fn is_hermitian(row: Row) -> Bool { (row.phase() % 2 == 1) == flips_sign(row.bits, row.bits) }

spec fn anticommute(a: Row, b: Row) -> Bool {
  flips_sign(a.bits, b.bits) != flips_sign(b.bits, a.bits)
}

// Whether an odd number of qubits have a Z on the left and an X on the right.
spec fn flips_sign(left: u32, right: u32) -> Bool {
  opaque

  ((left >> capacity) & right).count_ones() % 2 == 1
}

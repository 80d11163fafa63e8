// The tableau of a few qubits, whose rows are one word each. It allocates nothing.
import ./stabilizer { Bit }

pub const capacity = 16

pub type Count = Int where 0 <= it <= capacity
type Phase = Int where 0 <= it < 4  // A power of i.
type Qubit = Int where 0 <= it < capacity

// The operator i^turns X^x Z^z, whose X bits are the low half of `bits`. Four turns make none, so
// the count is free to wrap.
data Row { bits: u32, turns: u32 = 0 }

const x_mask: u32 = (1 << capacity) - 1

fn x_on(qubit: Qubit) -> u32 { u32(1) << qubit }

fn z_on(qubit: Qubit) -> u32 { u32(1) << (capacity + qubit) }

fn Row.has(self, mask: u32) -> Bool { (@bits & mask) != 0 }

fn Row.phase(self) -> Phase { @turns % 4 }

inline fn Row.multiply(edit self, right: Row) {
  swaps = ((@bits >> capacity) & right.bits).count_ones()
  @turns = @turns +% right.turns +% u32(2 * swaps)
  @bits ^= right.bits
}

data Rows { x: Row, z: Row }

pub type Small { pub readonly qubit_count: Count, rows: [Rows; capacity] }
  tested claim every rows in @rows[..@qubit_count] {
    is_within(rows.x, @qubit_count) and is_within(rows.z, @qubit_count)
  }
  tested claim is_tableau(@rows[..@qubit_count])

pub inline fn Small.new(qubit_count: Count) -> Small {
  var rows = [Rows { x: Row { bits: 0 }, z: Row { bits: 0 } }; capacity]
  for qubit in 0..qubit_count {
    (rows[qubit].x.bits, rows[qubit].z.bits) = (x_on(qubit), z_on(qubit))
  }

  Small { qubit_count, rows }
}

pub inline fn Small.hadamard(edit self, qubit: Qubit) {
  require qubit < @qubit_count

  swap(edit @rows[qubit].x, edit @rows[qubit].z)
}

// Replaces the qubit's X with i^phase XZ.
pub inline fn Small.turn(edit self, qubit: Qubit, phase: Phase) {
  require qubit < @qubit_count

  z = @rows[qubit].z
  @rows[qubit].x.multiply(Row { ..z, turns: z.turns +% u32(phase) })
}

pub inline fn Small.cnot(edit self, control: Qubit, target: Qubit) {
  require control < @qubit_count, target < @qubit_count, control != target

  (x, z) = (@rows[target].x, @rows[control].z)
  @rows[control].x.multiply(x)
  @rows[target].z.multiply(z)
}

pub inline fn Small.certain_outcome(self, qubit: Qubit) -> Bit? {
  row = @rows[qubit].z
  if row.has(x_mask) { none } else { row.phase() / 2 }
}

// Leaves the state that follows a measurement whose outcome wasn't certain.
pub inline fn Small.collapse(edit self, qubit: Qubit, outcome: Bit) {
  require qubit < @qubit_count, @certain_outcome(qubit) is none

  measured = @rows[qubit].z
  pivot: Qubit = measured.bits.trailing_zeros()
  factor = Row { bits: measured.bits ^ z_on(pivot), turns: measured.turns +% u32(2 * outcome) }
  for at, edit rows in @rows[..@qubit_count] {
    if rows.x.has(x_on(pivot)) != (at == qubit) { rows.x.multiply(factor) }
    if rows.z.has(x_on(pivot)) { rows.z.multiply(factor) }
  }
}

// Returns U†PU, where U is this tableau's circuit and P is the operator.
fn Small.image(self, operator: Row) -> Row {
  var image = Row { ..operator, bits: 0 }
  for qubit, rows in @rows[..@qubit_count] {
    if operator.has(x_on(qubit)) { image.multiply(rows.x) }
    if operator.has(z_on(qubit)) { image.multiply(rows.z) }
  }

  image
}

// Returns the operator whose image is a plain +Z on that column.
fn Small.stabilizer(self, column: Qubit) -> Row {
  var bits: u32 = 0
  for qubit, rows in @rows[..@qubit_count] {
    if rows.z.has(x_on(column)) { bits |= x_on(qubit) }
    if rows.x.has(x_on(column)) { bits |= z_on(qubit) }
  }

  Row { bits, turns: u32(4 - @image(Row { bits }).phase()) }
}

pub fn Small.is_same_state(self, other: Small) -> Bool {
  if @qubit_count != other.qubit_count { return false }
  if self == other { return true }

  for column in 0..@qubit_count {
    image = other.image(@stabilizer(column))
    if image.has(x_mask) or image.phase() != 0 { return false }
  }

  true
}

pub fn Small.stabilizers(self) -> List<Text> {
  List.filled_by(@qubit_count, column => @stabilizer(column).spell(@qubit_count))
}

fn Row.spell(self, qubit_count: Count) -> Text {
  y_count = (@bits & (@bits >> capacity)).count_ones()

  // Each Y takes one factor of i back from the phase.
  var text: Text = if @phase() == y_count % 4 { "+" } else { "-" }
  for qubit in 0..qubit_count { text.add(letter(@has(x_on(qubit)), @has(z_on(qubit)))) }
  text
}

table letter(has_x: Bool, has_z: Bool) -> Str {
  false | false => "I"
  true  | false => "X"
  true  | true  => "Y"
  false | true  => "Z"
}

spec fn is_within(row: Row, qubit_count: Count) -> Bool {
  ((row.bits | (row.bits >> capacity)) & x_mask) >> qubit_count == 0
}

// Each row has a real sign, and anticommutes with its own qubit's other row and no others.
spec fn is_tableau(all: [Rows]) -> Bool {
  every i in 0..all.size {
    is_hermitian(all[i].x) and is_hermitian(all[i].z) and every j in 0..all.size {
      not anticommute(all[i].x, all[j].x)
        and not anticommute(all[i].z, all[j].z)
        and anticommute(all[i].x, all[j].z) == (i == j)
    }
  }
}

spec fn is_hermitian(row: Row) -> Bool { (row.turns % 2 == 1) == flips_sign(row.bits, row.bits) }

spec fn anticommute(a: Row, b: Row) -> Bool {
  flips_sign(a.bits, b.bits) != flips_sign(b.bits, a.bits)
}

// Whether an odd number of qubits have a Z on the left and an X on the right.
spec fn flips_sign(left: u32, right: u32) -> Bool {
  ((left >> capacity) & right).count_ones() % 2 == 1
}

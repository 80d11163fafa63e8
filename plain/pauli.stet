// Products of Pauli operators, packed at two bits for each qubit. These are a tableau's rows.

part proofs/pauli

pub const qubits_per_word = 64

// A power of i: 0 is +1, 1 is +i, 2 is -1 and 3 is -i.
pub type Phase = Int where 0 <= it < 4

// The X bits and the Z bits of 64 qubits. The first of them has the lowest bit.
pub data Word { x: u64, z: u64 }

// The operator i^phase X^x Z^z, in which each qubit's X stands to the left of its Z.
//
// Textbooks read a qubit with both bits set as Y, which is iXZ. Keeping that i in the phase instead
// lets a product find its sign with one mask for each word, and one bit count for the whole row.
pub data Pauli { words: List<Word>, phase: Phase }

pub fn Pauli.identity(qubit_count: Size) -> Pauli {
  Pauli { words: List.filled(qubit_count.ceil_div(qubits_per_word), Word { x: 0, z: 0 }), phase: 0 }
}

pub fn Pauli.x_on(qubit: Size, qubit_count: Size) -> Pauli {
  require qubit < qubit_count

  claim is_single(result.words, qubit, x: true, z: false)
  claim result.phase == 0 and result.words.size == qubit_count.ceil_div(qubits_per_word)

  var pauli = Pauli.identity(qubit_count)
  pauli.toggle(qubit, x: true, z: false)
  pauli
}

pub fn Pauli.z_on(qubit: Size, qubit_count: Size) -> Pauli {
  require qubit < qubit_count

  claim is_single(result.words, qubit, x: false, z: true)
  claim result.phase == 0 and result.words.size == qubit_count.ceil_div(qubits_per_word)

  var pauli = Pauli.identity(qubit_count)
  pauli.toggle(qubit, x: false, z: true)
  pauli
}

fn bit_of(qubit: Size) -> u64 { u64(1) << (qubit % qubits_per_word) }

// Flips the chosen bits of one qubit, and leaves the phase alone.
pub fn Pauli.toggle(edit self, qubit: Size, x: Bool, z: Bool) {
  edit word = @words[qubit / qubits_per_word]
  word.x ^= if x { bit_of(qubit) } else { 0 }
  word.z ^= if z { bit_of(qubit) } else { 0 }
}

pub fn Pauli.has_x(self, qubit: Size) -> Bool {
  (@words[qubit / qubits_per_word].x & bit_of(qubit)) != 0
}

fn Pauli.has_z(self, qubit: Size) -> Bool {
  (@words[qubit / qubits_per_word].z & bit_of(qubit)) != 0
}

// Returns the lowest qubit whose X bit is set.
pub fn Pauli.first_x(self) -> Size? {
  claim (result is none) == every word in @words { word.x == 0 }
  claim if result is some(qubit) { qubit / qubits_per_word < @words.size and @has_x(qubit) }

  at = try @words.find_where(word => word.x != 0)
  at * qubits_per_word + @words[at].x.trailing_zeros()
}

// Multiplies the operator by i^phase.
pub fn Pauli.add_phase(edit self, phase: Phase) { @phase = (@phase + phase) % 4 }

// Replaces this operator with its product with `right`, in that order.
pub simd fn Pauli.multiply(edit self, right: Pauli) {
  require right.words.size == @words.size

  claim is_product(self, old self, right)

  // Each X on the right has to move past the Z that its qubit has on the left, and each such swap
  // flips the sign. Only the parity of their number matters, which an xor of the masks preserves.
  var swaps: u64 = 0
  for at, factor in right.words {
    invariant has_odd_count(swaps) == flips_sign_up_to(old @words, right.words, at)

    word = @words[at]
    proof parity_of_xor(swaps, word.z & factor.x)
    swaps ^= word.z & factor.x
    @words[at] = Word { x: word.x ^ factor.x, z: word.z ^ factor.z }
  }

  @phase = (@phase + right.phase + 2 * swaps.count_ones()) % 4
}

// Writes the operator as a textbook would, with qubit 0 first, as in "-XIZY".
pub fn Pauli.spell(self, qubit_count: Size) -> Text {
  // Each Y takes one factor of i back from the phase.
  y_count = @words.sum(word => (word.x & word.z).count_ones())
  var text: Text = sign_text((@phase - y_count).floor_mod(4))
  for qubit in 0..qubit_count { text.add(letter(@has_x(qubit), @has_z(qubit))) }
  text
}

table sign_text(phase: Phase) -> Str {
  0 => "+"
  1 => "+i"
  2 => "-"
  3 => "-i"
}

table letter(has_x: Bool, has_z: Bool) -> Str {
  false | false => "I"
  true  | false => "X"
  true  | true  => "Y"
  false | true  => "Z"
}

// The claims are written in these terms.

pub spec fn is_product(product: Pauli, left: Pauli, right: Pauli) -> Bool {
  is_xor(product.words, left.words, right.words)
    and product.phase
      == (left.phase + right.phase + 2 * Int(flips_sign(left.words, right.words))) % 4
}

pub spec fn is_xor(sum: [Word], a: [Word], b: [Word]) -> Bool {
  sum.size == a.size
    and sum.size == b.size
    and every at in 0..sum.size { sum[at] == a[at].xor(b[at]) }
}

// Whether the words have the given bits for one qubit, and no others.
pub spec fn is_single(words: [Word], qubit: Size, x: Bool, z: Bool) -> Bool {
  qubit / qubits_per_word < words.size and every at in 0..words.size {
    words[at].x == (if x and at == qubit / qubits_per_word { bit_of(qubit) } else { 0 })
      and words[at].z == (if z and at == qubit / qubits_per_word { bit_of(qubit) } else { 0 })
  }
}

pub spec fn anticommute(a: Pauli, b: Pauli) -> Bool {
  flips_sign(a.words, b.words) != flips_sign(b.words, a.words)
}

// Whether a textbook would write its sign as + or -, and not as +i or -i.
pub spec fn Pauli.is_hermitian(self) -> Bool { (@phase % 2 == 1) == flips_sign(@words, @words) }

spec fn Word.xor(self, other: Word) -> Word { Word { x: @x ^ other.x, z: @z ^ other.z } }

// Whether an odd number of qubits have a Z on the left and an X on the right.
pub spec fn flips_sign(left: [Word], right: [Word]) -> Bool {
  opaque

  flips_sign_up_to(left, right, left.size)
}

spec fn flips_sign_up_to(left: [Word], right: [Word], end: Int) -> Bool {
  if end <= 0 or end > left.size or end > right.size { return false }
  flips_sign_up_to(left, right, end - 1) != has_odd_count(left[end - 1].z & right[end - 1].x)
}

spec fn has_odd_count(mask: u64) -> Bool { mask.count_ones() % 2 == 1 }

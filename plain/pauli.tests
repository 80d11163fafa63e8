import random

// The plain version has a letter for each qubit, and multiplies them by the textbook's table.
type Letter = i | x | y | z
data PlainPauli { phase: Phase, letters: List<Letter> }

table letter_product(left: Letter, right: Letter) -> (Phase, Letter) {
  :i | _  => (0, right)
  _  | :i => (0, left)
  :x | :y => (1, :z)
  :y | :z => (1, :x)
  :z | :x => (1, :y)
  :y | :x => (3, :z)
  :z | :y => (3, :x)
  :x | :z => (3, :y)
  _  | _  => (0, :i)
}

fn PlainPauli.times(self, right: PlainPauli) -> PlainPauli {
  products = List.filled_by(@letters.size, at => letter_product(@letters[at], right.letters[at]))
  PlainPauli {
    phase: (@phase + right.phase + products.sum(product => Int(product.0))) % 4,
    letters: products.map(product => product.1),
  }
}

fn PlainPauli.spell(self) -> Text {
  letters = @letters.map(item => item.name.upper_ascii()).join("")
  "{["+", "+i", "-", "-i"][@phase]}{letters}"
}

fn PlainPauli.packed(self) -> Pauli {
  var words = List.filled(@letters.size.ceil_div(64), Word { x: 0, z: 0 })
  for at, item in @letters {
    if item is :x | :y { words[at / 64].x |= u64(1) << (at % 64) }
    if item is :z | :y { words[at / 64].z |= u64(1) << (at % 64) }
  }

  Pauli { words, phase: (@phase + @letters.count(item => item == :y)) % 4 }
}

fn expect_same_product(left: PlainPauli, right: PlainPauli) {
  var product = left.packed()
  product.multiply(right.packed())
  expect product.spell(left.letters.size) == left.times(right).spell()
}

expect Pauli.identity(0).spell(0) == "+"
expect Pauli.x_on(1, 3).spell(3) == "+IXI"
expect Pauli.z_on(64, 65).spell(65) == "+{"I".repeat(64)}Z"

test "each pair of letters multiplies by the table, at each bit of a word and just past it" {
  padding = List.filled(each(0..=64), Letter.i)
  expect_same_product(
    PlainPauli { phase: 0, letters: padding + [each(Letter.all)] },
    PlainPauli { phase: 0, letters: padding + [each(Letter.all)] },
  )
}

fn random_pauli(qubit_count: Size, edit rng: random.Rng) -> PlainPauli {
  PlainPauli {
    phase: rng.below(4),
    letters: List.filled_by(qubit_count, _ => Letter.all[rng.below(4)]),
  }
}

test "long rows multiply as they do a letter at a time" (seed: Int) {
  var rng = random.new(seed)
  for qubit_count in [0, 63, 64, 65, 128, rng.below(1500)] {
    left = random_pauli(qubit_count, edit rng)
    expect_same_product(left, random_pauli(qubit_count, edit rng))
  }
}

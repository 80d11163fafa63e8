// Random operators for the tests. They're in a .tests file so that `stet test --thorough` damages
// the text that they give to the package, and not the text that they're given.
import random
import stabilizer { Operator }

// Returns an operator in the full form, with its sign, that acts on up to that many qubits.
pub fn random_operator(qubit_count: Size, weight: Size, edit rng: random.Rng) -> Text {
  var letters = List.filled(qubit_count, "I")
  for _ in 0..weight {
    letters[rng.below(qubit_count)] = ["X", "Y", "Z"][rng.below(3)]
  }

  "{["+", "-"][rng.below(2)]}{letters.join("")}"
}

// Reads such an operator either as it is, or from the short form with its terms in any order.
pub fn in_either_form(full: Str, edit rng: random.Rng) -> Operator {
  var terms = List<Text>()
  for qubit, letter in full.bytes[1..] {
    if letter != 'I' { terms.push("{Char(letter)}{qubit}") }
  }

  if terms.is_empty() or rng.below(2) == 0 { return Operator.parse(full) }
  rng.shuffle(edit terms)
  Operator.parse("{full[..1]}{terms.join(" ")}")
}

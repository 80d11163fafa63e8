// States, random circuits and random operators for the other tests.
import random
import stabilizer { Gate, Operator, State }

pub fn prepared(qubit_count: Size, circuit: [Gate]) -> State {
  var state = State.new(qubit_count)
  state.run(circuit)
  state
}

pub fn random_gate(qubit_count: Size, edit rng: random.Rng) -> Gate {
  qubit = rng.below(qubit_count)
  match rng.below(if qubit_count == 1 { 4 } else { 7 }) {
    0 | 1 => :hadamard(qubit)
    2 => :phase(qubit)
    3 => :inverse_phase(qubit)
    else => :cnot(qubit, (qubit + 1 + rng.below(qubit_count - 1)) % qubit_count)
  }
}

pub fn random_circuit(qubit_count: Size, gate_count: Size, edit rng: random.Rng) -> List<Gate> {
  List.filled_by(gate_count, _ => random_gate(qubit_count, edit rng))
}

// Returns an operator in the full form, with its sign, that acts on up to that many qubits.
pub fn random_operator(qubit_count: Size, weight: Size, edit rng: random.Rng) -> Text {
  var letters = List.filled(qubit_count, "I")
  for _ in 0..weight {
    letters[rng.below(qubit_count)] = ["X", "Y", "Z"][rng.below(3)]
  }

  "{["+", "-"][rng.below(2)]}{letters.join("")}"
}

// Reads such an operator either as it is, or from the short form with its terms in any order.
pub fn in_either_form(full: Str, edit rng: random.Rng) -> Operator {
  var terms = List<Text>()
  for qubit, letter in full.bytes[1..] {
    if letter != 'I' { terms.push("{Char(letter)}{qubit}") }
  }

  if terms.is_empty() or rng.below(2) == 0 { return Operator.parse(full) }
  rng.shuffle(edit terms)
  Operator.parse("{full[..1]}{terms.join(" ")}")
}

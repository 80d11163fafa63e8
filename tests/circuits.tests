// Random circuits for the other tests.
import random
import stabilizer { Gate }

pub fn random_gate(qubit_count: Size, edit rng: random.Rng) -> Gate {
  qubit = rng.below(qubit_count)
  match rng.below(if qubit_count == 1 { 4 } else { 7 }) {
    0 | 1 => :hadamard(qubit)
    2 => :phase(qubit)
    3 => :inverse_phase(qubit)
    else => :cnot(qubit, (qubit + 1 + rng.below(qubit_count - 1)) % qubit_count)
  }
}

pub fn random_circuit(qubit_count: Size, gate_count: Size, edit rng: random.Rng) -> List<Gate> {
  List.filled_by(gate_count, _ => random_gate(qubit_count, edit rng))
}

// Random qubits and circuits for the tests and benchmarks. test/experiments.sh expects the answers
// that its seeds give, so the order of the draws matters.
import random
import stabilizer { Gate }

pub fn other_qubit(qubit: Int, qubit_count: Size, edit rng: random.Rng) -> Int {
  (qubit + 1 + rng.below(qubit_count - 1)) % qubit_count
}

// Returns two different qubits.
pub fn random_pair(qubit_count: Size, edit rng: random.Rng) -> (Int, Int) {
  first = rng.below(qubit_count)
  (first, other_qubit(first, qubit_count, edit rng))
}

pub fn random_gate(qubit_count: Size, edit rng: random.Rng) -> Gate {
  qubit = rng.below(qubit_count)
  match rng.below(if qubit_count == 1 { 4 } else { 7 }) {
    0 | 1 => :hadamard(qubit)
    2 => :phase(qubit)
    3 => :inverse_phase(qubit)
    else => :cnot(qubit, other_qubit(qubit, qubit_count, edit rng))
  }
}

pub fn random_circuit(qubit_count: Size, gate_count: Size, edit rng: random.Rng) -> List<Gate> {
  List.filled_by(gate_count, _ => random_gate(qubit_count, edit rng))
}

// Each layer has two gates for each qubit. Entanglement at least doubles with each layer or two.
pub fn scrambling_circuit(
  qubit_count: Size,
  layer_count: Size,
  edit rng: random.Rng,
) -> List<Gate> {
  var circuit = List<Gate>()
  for _ in 0..layer_count {
    for qubit in 0..qubit_count {
      circuit.push(if rng.below(2) == 0 { :hadamard(qubit) } else { :phase(qubit) })
      circuit.push(:cnot(qubit, other_qubit(qubit, qubit_count, edit rng)))
    }
  }

  circuit
}

// Tries the spec's three promises at full size, on dense rows and real threads.
import random
import stabilizer { Bit, Gate, State }

const qubit_count = 5000

fn check(holds: Bool, rule: Str) {
  if not holds { panic("broken: {rule}") }
}

fn no_coin() -> Bit { panic("the coin was flipped for a certain outcome") }

fn other_qubit(qubit: Int, edit rng: random.Rng) -> Int {
  (qubit + 1 + rng.below(qubit_count - 1)) % qubit_count
}

// This is still |0…0⟩, but each of its rows reaches about half of the qubits.
fn dense_zeros(edit rng: random.Rng) -> State {
  var state = State.new(qubit_count)
  for _ in 0..20 {
    for qubit in 0..qubit_count { state.apply(:cnot(qubit, other_qubit(qubit, edit rng))) }
  }

  state
}

fn try_equality_and_undo(edit rng: random.Rng) {
  var circuit = List<Gate>()
  for _ in 0..30 {
    for qubit in 0..qubit_count {
      circuit.push(if rng.below(2) == 0 { :hadamard(qubit) } else { :phase(qubit) })
      circuit.push(:cnot(qubit, other_qubit(qubit, edit rng)))
    }
  }

  last = qubit_count - 1
  var state = dense_zeros(edit rng), twin = State.new(qubit_count), flipped = State.new(qubit_count)
  flipped.run([:hadamard(last), :phase(last), :phase(last), :hadamard(last)])
  state.run(circuit)
  twin.run(circuit)
  flipped.run(circuit)
  check(state == twin, "the same state is equal, however it was made")
  check(state != flipped, "one flipped qubit makes a different state")

  state.undo(circuit)
  check(state == State.new(qubit_count), "undoing a circuit restores the state")
}

// With H on each of its qubits, |0…0⟩ + |1…1⟩ becomes the sum of all strings of even parity. So
// every outcome is undetermined but the last, which depends on the signs that all of the others
// left.
fn try_measuring(edit rng: random.Rng) {
  var state = dense_zeros(edit rng)
  state.apply(:hadamard(0))
  for qubit in 1..qubit_count { state.apply(:cnot(rng.below(qubit), qubit)) }
  for qubit in 0..qubit_count { state.apply(:hadamard(qubit)) }

  var ones = 0
  for qubit in 1..qubit_count {
    coin = rng.below(2)
    check(state.measure(qubit, () => coin) == coin, "an undetermined outcome is the coin's")
    check(state.measure(qubit, no_coin) == coin, "a second measurement gives the same answer")
    ones += coin
  }

  check(state.measure(0, no_coin) == ones % 2, "the outcomes have even parity")
}

fn main() {
  var rng = random.new(1)
  try_equality_and_undo(edit rng)
  try_measuring(edit rng)
}

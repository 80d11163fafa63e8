// Tries undoing, `==`, measurements, operators and resets against known answers, on 5,000 qubits
// with dense rows, and on real threads.
import random
import stabilizer { Operator, State }
import ../support/checks { check }
import ../support/coins { no_coin }
import ../support/drawn { other_qubit, scrambling_circuit }
import ../support/states { pauli_x }

const qubit_count = 5000
const layer_count = 30

// This is still |0…0⟩, but each of its rows reaches about half of the qubits.
fn dense_zeros(edit rng: random.Rng) -> State {
  var state = State.new(qubit_count)
  for _ in 0..20 {
    for qubit in 0..qubit_count {
      state.apply(:cnot(qubit, other_qubit(qubit, qubit_count, edit rng)))
    }
  }

  state
}

fn try_equality_and_undo(edit rng: random.Rng) {
  circuit = scrambling_circuit(qubit_count, layer_count, edit rng)
  last = qubit_count - 1
  var state = dense_zeros(edit rng), twin = State.new(qubit_count), flipped = State.new(qubit_count)
  flipped.run(pauli_x(last))
  state.run(circuit)
  twin.run(circuit)
  flipped.run(circuit)
  check(state == twin, "the same state is equal, however it was made")
  check(state != flipped, "one flipped qubit makes a different state")

  state.undo(circuit)
  check(state == State.new(qubit_count), "undoing a circuit restores the state")
}

// With H on each of its qubits, |0…0⟩ + |1…1⟩ becomes the sum of all strings of even parity. So
// every outcome is undetermined but the last, which depends on the signs that all of the others
// left.
fn try_measuring(edit rng: random.Rng) {
  var state = dense_zeros(edit rng)
  state.apply(:hadamard(0))
  for qubit in 1..qubit_count { state.apply(:cnot(rng.below(qubit), qubit)) }
  for qubit in 0..qubit_count { state.apply(:hadamard(qubit)) }

  var ones = 0
  for qubit in 1..qubit_count {
    coin = rng.below(2)
    check(state.measure(qubit, () => coin) == coin, "an undetermined outcome is the coin's")
    check(state.measure(qubit, no_coin) == coin, "a second measurement gives the same answer")
    ones += coin
  }

  check(state.measure(0, no_coin) == ones % 2, "the outcomes have even parity")
}

// After a collapse, the stabilizers' signs have to be worked out again. The flipped qubits are 64
// apart, so that their signs cancel in the products that `==` tries first.
fn try_equality_after_measuring(edit rng: random.Rng) {
  var flipped = State.new(qubit_count)
  for qubit in [qubit_count - 65, qubit_count - 1] { flipped.run(pauli_x(qubit)) }
  circuit = scrambling_circuit(qubit_count, layer_count, edit rng)
  var states = [dense_zeros(edit rng), State.new(qubit_count), flipped]
  for edit each in states { each.run(circuit) }
  check(states[2] != states[0], "two flipped qubits make a different state")

  for edit each in states {
    for qubit in 0..3 { _ = each.measure(qubit, () => 1) }
  }

  check(states[0] == states[1], "equal states are still equal after the same outcomes")
  check(states[2] != states[0], "a few measurements don't hide two flipped qubits")
}

// A stabilizer commutes with YY…Y if it has an even number of Xs and Zs. Gathering that many
// letters takes enough gates for the cores to share them.
fn try_operators(edit rng: random.Rng) {
  var state = State.new(qubit_count)
  state.run(scrambling_circuit(qubit_count, layer_count, edit rng))
  for qubit in 0..100 { _ = state.measure(qubit, () => rng.below(2)) }
  lines = state.stabilizers()
  for at in 0..qubit_count by 7 {
    check(state.peek_operator(Operator.parse(lines[at])) == 0, "a stabilizer peeks as 0")
  }

  all_ys = Operator.parse("-" + "Y".repeat(qubit_count))
  check(state.measure_operator(all_ys, () => 1) == 1, "an undetermined outcome is the coin's")
  check(state.measure_operator(all_ys, no_coin) == 1, "a second measurement gives the same answer")
  for at in 0..qubit_count by 7 {
    commutes = lines[at].bytes.count(letter => letter is 'X' | 'Z') % 2 == 0
    found = state.peek_operator(Operator.parse(lines[at]))
    check(if commutes { found == 0 } else { found is none }, "just what commutes keeps its value")
  }
}

fn try_resets(edit rng: random.Rng) {
  var state = State.new(qubit_count)
  state.run(scrambling_circuit(qubit_count, layer_count, edit rng))
  var measured = copy state
  for qubit in 0..qubit_count {
    coin = rng.below(2)
    outcome = measured.measure(qubit, () => coin)
    check(state.reset(qubit, () => coin) == outcome, "a reset finds what a measurement would")
    check(state.reset(qubit, no_coin) == 0, "a reset qubit is 0")
  }

  check(state == State.new(qubit_count), "resetting every qubit leaves a new state")
}

fn main() {
  var rng = random.new(1)
  try_equality_and_undo(edit rng)
  try_measuring(edit rng)
  try_equality_after_measuring(edit rng)
  try_operators(edit rng)
  try_resets(edit rng)
}

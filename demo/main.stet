// Four small experiments to start from.
import stabilizer { Bit, Gate, State }

fn flip_coin() -> Bit { Random.below(2) }

fn describe(state: State) -> Text { state.stabilizers().join(" ") }

fn measure_bell_pair() {
  var pair = State.new(2)
  pair.run([:hadamard(0), :cnot(0, 1)])
  Console.print("A Bell pair has the stabilizers {describe(pair)}.")

  first = pair.measure(0, flip_coin)
  second = pair.measure(1, flip_coin)  // This one is certain, so the coin isn't flipped.
  Console.print("Its qubits measure {first} and {second}, which leaves {describe(pair)}.")
}

fn pauli_z(qubit: Int) -> List<Gate> { [:phase(qubit), :phase(qubit)] }

fn pauli_x(qubit: Int) -> List<Gate> {
  [:hadamard(qubit), :phase(qubit), :phase(qubit), :hadamard(qubit)]
}

fn message(qubit: Int) -> List<Gate> { [:hadamard(qubit), :phase(qubit)] }

// Alice has qubits 0 and 1, and Bob has qubit 2.
fn teleport() {
  var state = State.new(3)
  state.run(message(0))
  state.run([:hadamard(1), :cnot(1, 2), :cnot(0, 1), :hadamard(0)])

  needs_z = state.measure(0, flip_coin)
  needs_x = state.measure(1, flip_coin)
  if needs_x == 1 { state.run(pauli_x(2)) }
  if needs_z == 1 { state.run(pauli_z(2)) }

  // If Bob has the message, undoing its preparation leaves his qubit certain to be 0.
  state.undo(message(2))
  verdict = if state.peek(2) == 0 { "intact" } else { "damaged" }
  Console.print("Alice sends the bits {needs_z}{needs_x}, and her qubit reaches Bob {verdict}.")
}

fn cat_circuit(qubit_count: Size) -> List<Gate> {
  var circuit: List<Gate> = [:hadamard(0)]
  for qubit in 1..qubit_count { circuit.push(:cnot(qubit - 1, qubit)) }
  circuit
}

fn measure_cat(qubit_count: Size) {
  var cat = State.new(qubit_count), ones = 0
  cat.run(cat_circuit(qubit_count))
  for qubit in 0..qubit_count { ones += cat.measure(qubit, flip_coin) }
  Console.print("Of {qubit_count} qubits that are entangled to agree, {ones} measure 1.")
}

fn undo_cat(qubit_count: Size) {
  var cat = State.new(qubit_count)
  cat.run(cat_circuit(qubit_count))
  cat.undo(cat_circuit(qubit_count))
  verdict = if cat == State.new(qubit_count) { "restores" } else { "doesn't restore" }
  Console.print("If nobody looks, undoing their circuit {verdict} the starting state.")
}

fn main() {
  measure_bell_pair()
  teleport()
  measure_cat(5000)
  undo_cat(5000)
}

// Gates and circuits on states whose answers are known, and the qubits that they refuse.
import random
import stabilizer { Gate, QubitError, State }
import ../support/coins { no_coin }
import ../support/drawn { random_circuit }
import ../support/states { prepared }

expect State.new(0).qubit_count() == 0
expect State.new(65).peek(64) == 0
expect prepared(1, [:hadamard(0)]).peek(0) is none
expect prepared(1, [:hadamard(0), :phase(0), :phase(0), :hadamard(0)]).peek(0) == 1
expect prepared(1, [:hadamard(0), :phase(0), :inverse_phase(0), :hadamard(0)]).peek(0) == 0

expect "{QubitError.no_such_qubit(7)}" == "there's no qubit 7"
expect "{QubitError.controls_itself(1)}" == "qubit 1 can't be both the control and the target"

test "a qubit that doesn't exist is refused, even if its word has room for it" {
  var state = State.new(3)
  qubit = each(-1, 3, 64, Int.min_value(), Int.max_value())
  gates: List<Gate> = [
    :hadamard(qubit),
    :phase(qubit),
    :inverse_phase(qubit),
    :cnot(qubit, 0),
    :cnot(0, qubit),
  ]

  for gate in gates {
    expect state.apply(gate) fails :no_such_qubit(named) and named == qubit
  }

  expect state.peek(qubit) fails :no_such_qubit(_)
  expect state.measure(qubit, no_coin) fails :no_such_qubit(_)
  expect state == State.new(3)
}

test "a controlled-not is refused for its missing control before any other fault" {
  var state = State.new(3)
  expect state.apply(:cnot(5, 5)) fails QubitError(error) and "{error}" == "there's no qubit 5"
  expect state.apply(:cnot(7, 9)) fails QubitError(error) and "{error}" == "there's no qubit 7"
}

test "a circuit with a bad gate changes nothing" {
  var state = State.new(2)
  expect state.run([:hadamard(0), :cnot(1, 1)]) fails :controls_itself(1)
  expect state.undo([:phase(2), :hadamard(0)]) fails :no_such_qubit(2)
  expect state == State.new(2)
}

test "a circuit with two bad gates reports the first as it's written, even when it's being undone" {
  qubit_count = each(2, 17, 600)
  var state = State.new(qubit_count)
  circuit: List<Gate> = [:hadamard(0), :cnot(1, 1), :phase(0), :hadamard(qubit_count)]
  expect state.run(circuit) fails :controls_itself(1)
  expect state.undo(circuit) fails :controls_itself(1)
  expect state.run(circuit.reversed()) fails :no_such_qubit(named) and named == qubit_count
  expect state.undo(circuit.reversed()) fails :no_such_qubit(named) and named == qubit_count
}

test "undoing a circuit restores the state, signs and all" (seed: Int) {
  var rng = random.new(seed)
  qubit_count = 1 + rng.below(140)
  var state = prepared(qubit_count, random_circuit(qubit_count, 500, edit rng))
  for _ in 0..5 {
    _ = state.measure(rng.below(qubit_count), () => rng.below(2))
  }

  start = state
  circuit = random_circuit(qubit_count, 500, edit rng)
  state.run(circuit)
  state.undo(circuit)
  expect state == start and state.stabilizers() == start.stabilizers()
}

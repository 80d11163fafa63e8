// `==` and `stabilizers()` on states whose answers are known.
import random
import stabilizer { Gate, State }
import ../support/drawn { random_circuit }
import ../support/states { pauli_x, prepared }

expect State.new(0) == State.new(0)
expect State.new(1) != State.new(2)

test "different circuits can make equal states" {
  expect prepared(1, [:phase(0)]) == State.new(1)
  expect prepared(2, [:cnot(0, 1)]) == State.new(2)
  expect prepared(70, [:hadamard(0), :cnot(0, 69)]) == prepared(70, [:hadamard(69), :cnot(69, 0)])
}

test "a qubit's six states all differ, wherever it is in the row" {
  qubit = each(0, 63, 64, 129)
  (h, s) = (Gate.hadamard(qubit), Gate.phase(qubit))
  circuits: List<List<Gate>> = [[], [h, s, s, h], [h], [h, s, s], [h, s], [h, s, s, s]]
  states = circuits.map(circuit => prepared(130, circuit))
  for i, left in states {
    for j, right in states { expect (left == right) == (i == j) }
  }
}

fn count_reachable_states(qubit_count: Size) -> Size {
  var gates = List<Gate>()
  for qubit in 0..qubit_count {
    gates.extend([:hadamard(qubit), :phase(qubit)])
    for target in 0..qubit { gates.push(:cnot(qubit, target)) }
  }

  var found: List<State> = [State.new(qubit_count)], explored = 0
  while explored < found.size {
    for gate in gates {
      var next = found[explored]
      next.apply(gate)
      if not found.has(next) { found.push(next) }
    }

    explored += 1
  }

  found.size
}

// The counts are from Aaronson and Gottesman, "Improved simulation of stabilizer circuits" (2004).
test count_reachable_states {
  1 => 6
  2 => 60
}

expect State.new(0).stabilizers().is_empty()
expect prepared(2, [:hadamard(0), :cnot(0, 1)]).stabilizers() == ["+XX", "+ZZ"]
expect prepared(2, [:hadamard(0), :phase(0)]).stabilizers() == ["+YI", "+IZ"]
expect prepared(2, [:hadamard(1), :inverse_phase(1)]).stabilizers() == ["+ZI", "-IY"]

test "flipped signs that cancel in the quick probes still make states differ" {
  (qubit_count, is_measured) = (600, each(false, true))
  var rng = random.new(1), flipped = State.new(qubit_count)
  for qubit in [530, 594] { flipped.run(pauli_x(qubit)) }
  circuit = random_circuit(qubit_count, 10 * qubit_count, edit rng)
  var states = [State.new(qubit_count), flipped]
  for edit state in states {
    state.apply(:hadamard(0))
    if is_measured { _ = state.measure(0, () => 1) }
    state.run(circuit)
  }

  expect states[0] != states[1] and states[1] != states[0]
}

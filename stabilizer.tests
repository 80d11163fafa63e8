import random
import ./support/coins { CountingCoin, OutOfCoins, no_coin }
import ./support/drawn { random_circuit }
import ./support/states { pauli_x, prepared }

expect State.new(0).qubit_count() == 0
expect State.new(65).peek(64) == 0
expect prepared(1, [:hadamard(0)]).peek(0) is none
expect prepared(1, [:hadamard(0), :phase(0), :phase(0), :hadamard(0)]).peek(0) == 1
expect prepared(1, [:hadamard(0), :phase(0), :inverse_phase(0), :hadamard(0)]).peek(0) == 0

expect "{QubitError.no_such_qubit(7)}" == "there's no qubit 7"
expect "{QubitError.controls_itself(1)}" == "qubit 1 can't be both the control and the target"

test "a qubit that doesn't exist is refused, even if its word has room for it" {
  var state = State.new(3)
  qubit = each(-1, 3, 64, Int.min_value(), Int.max_value())
  gates: List<Gate> = [
    :hadamard(qubit),
    :phase(qubit),
    :inverse_phase(qubit),
    :cnot(qubit, 0),
    :cnot(0, qubit),
  ]

  for gate in gates {
    expect state.apply(gate) fails :no_such_qubit(named) and named == qubit
  }

  expect state.peek(qubit) fails :no_such_qubit(_)
  expect state.measure(qubit, no_coin) fails :no_such_qubit(_)
  expect state == State.new(3)
}

test "a circuit with a bad gate changes nothing" {
  var state = State.new(2)
  expect state.run([:hadamard(0), :cnot(1, 1)]) fails :controls_itself(1)
  expect state.undo([:phase(2), :hadamard(0)]) fails :no_such_qubit(2)
  expect state == State.new(2)
}

test "a circuit with two bad gates reports the first as it's written, even when it's being undone" {
  qubit_count = each(2, 17, 600)
  var state = State.new(qubit_count)
  circuit: List<Gate> = [:hadamard(0), :cnot(1, 1), :phase(0), :hadamard(qubit_count)]
  expect state.run(circuit) fails :controls_itself(1)
  expect state.undo(circuit) fails :controls_itself(1)
  expect state.run(circuit.reversed()) fails :no_such_qubit(named) and named == qubit_count
  expect state.undo(circuit.reversed()) fails :no_such_qubit(named) and named == qubit_count
}

test "one flip settles both halves of a Bell pair" {
  side: Bit = each(0, 1)
  var state = prepared(130, [:hadamard(3), :cnot(3, 129)]), coin = CountingCoin.new()
  expect state.measure(129, () => coin.flip(side)) == side and coin.flip_count == 1
  expect state.measure(129, no_coin) == side
  expect state.measure(3, no_coin) == side
  expect state.measure(4, no_coin) == 0
}

test "a coin that fails changes nothing" {
  var state = prepared(1, [:hadamard(0)]), sides = List<Bit>()
  expect state.measure(0, () => sides.pop() else fail OutOfCoins {}) fails OutOfCoins {}
  expect state == prepared(1, [:hadamard(0)])
}

expect State.new(0) == State.new(0)
expect State.new(1) != State.new(2)

test "different circuits can make equal states" {
  expect prepared(1, [:phase(0)]) == State.new(1)
  expect prepared(2, [:cnot(0, 1)]) == State.new(2)
  expect prepared(70, [:hadamard(0), :cnot(0, 69)]) == prepared(70, [:hadamard(69), :cnot(69, 0)])
}

test "a qubit's six states all differ, wherever it is in the row" {
  qubit = each(0, 63, 64, 129)
  (h, s) = (Gate.hadamard(qubit), Gate.phase(qubit))
  circuits: List<List<Gate>> = [[], [h, s, s, h], [h], [h, s, s], [h, s], [h, s, s, s]]
  states = circuits.map(circuit => prepared(130, circuit))
  for i, left in states {
    for j, right in states { expect (left == right) == (i == j) }
  }
}

fn count_reachable_states(qubit_count: Size) -> Size {
  var gates = List<Gate>()
  for qubit in 0..qubit_count {
    gates.extend([:hadamard(qubit), :phase(qubit)])
    for target in 0..qubit { gates.push(:cnot(qubit, target)) }
  }

  var found: List<State> = [State.new(qubit_count)], explored = 0
  while explored < found.size {
    for gate in gates {
      var next = found[explored]
      next.apply(gate)
      if not found.has(next) { found.push(next) }
    }

    explored += 1
  }

  found.size
}

// The counts are from Aaronson and Gottesman, "Improved simulation of stabilizer circuits" (2004).
test count_reachable_states {
  1 => 6
  2 => 60
}

test "undoing a circuit restores the state, signs and all" (seed: Int) {
  var rng = random.new(seed)
  qubit_count = 1 + rng.below(140)
  var state = prepared(qubit_count, random_circuit(qubit_count, 500, edit rng))
  for _ in 0..5 {
    _ = state.measure(rng.below(qubit_count), () => rng.below(2))
  }

  start = state
  circuit = random_circuit(qubit_count, 500, edit rng)
  state.run(circuit)
  state.undo(circuit)
  expect state == start and state.stabilizers() == start.stabilizers()
}

expect State.new(0).stabilizers().is_empty()
expect prepared(2, [:hadamard(0), :cnot(0, 1)]).stabilizers() == ["+XX", "+ZZ"]
expect prepared(2, [:hadamard(0), :phase(0)]).stabilizers() == ["+YI", "+IZ"]
expect prepared(2, [:hadamard(1), :inverse_phase(1)]).stabilizers() == ["+ZI", "-IY"]

fn Gate.moved_to(self, places: [Int]) -> Gate {
  match self {
    :hadamard(qubit) => :hadamard(places[qubit])
    :phase(qubit) => :phase(places[qubit])
    :inverse_phase(qubit) => :inverse_phase(places[qubit])
    :cnot(control, target) => :cnot(places[control], places[target])
  }
}

test "qubits behave the same in a state that threads share as they do alone" (seed: Int) {
  qubit_count = 2600
  second_chunk = 1280  // This is where a thread's tile of rows ends.
  places = [0, 700, second_chunk - 1, second_chunk, qubit_count - 1]
  var rng = random.new(seed), small = State.new(places.size), large = State.new(qubit_count)
  for _ in 0..30 {
    circuit = random_circuit(places.size, 6, edit rng)
    small.run(circuit)
    large.run(circuit.map(gate => gate.moved_to(places)))

    (measured, coin) = (rng.below(places.size), rng.below(2))
    expect large.measure(places[measured], () => coin) == small.measure(measured, () => coin)
    for qubit, place in places { expect large.peek(place) == small.peek(qubit) }
  }
}

test "flipped signs that cancel in the quick probes still make states differ" {
  (qubit_count, is_measured) = (600, each(false, true))
  var rng = random.new(1), flipped = State.new(qubit_count)
  for qubit in [530, 594] { flipped.run(pauli_x(qubit)) }
  circuit = random_circuit(qubit_count, 10 * qubit_count, edit rng)
  var states = [State.new(qubit_count), flipped]
  for edit state in states {
    state.apply(:hadamard(0))
    if is_measured { _ = state.measure(0, () => 1) }
    state.run(circuit)
  }

  expect states[0] != states[1] and states[1] != states[0]
}

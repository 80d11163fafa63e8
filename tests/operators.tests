// Operators on states whose answers are known.
import random
import stabilizer { Bit, Gate, Operator, State, WrongSize }
import ./circuits { in_either_form, random_circuit, random_operator }

fn prepared(qubit_count: Size, circuit: [Gate]) -> State {
  var state = State.new(qubit_count)
  state.run(circuit)
  state
}

fn bell() -> State { prepared(2, [:hadamard(0), :cnot(0, 1)]) }

fn peek(state: State, text: Str) -> Bit? { state.peek_operator(Operator.parse(text)) }

fn apply(edit state: State, text: Str) { state.apply_operator(Operator.parse(text)) }

expect peek(bell(), each("XX", "+ZZ", "-YY", "Z1 Z0", "II")) == 0
expect peek(bell(), each("YY", "-II")) == 1
expect peek(bell(), each("ZI", "X1", "XY")) is none
expect peek(State.new(0), "-") == 1 and peek(State.new(0), "+") == 0
expect peek(prepared(1, [:hadamard(0), :phase(0)]), "Y") == 0
expect peek(prepared(1, [:hadamard(0), :inverse_phase(0)]), "Y") == 1

expect "{WrongSize { letter_count: 2, qubit_count: 3 }}"
  == "the operator has 2 letters for 3 qubits"

expect "{WrongSize { letter_count: 0, qubit_count: 1 }}" == "the operator has 0 letters for 1 qubit"

test "a full operator of the wrong size is refused" {
  var state = State.new(3)
  (text, letter_count) = each(("XX", 2), ("XXII", 4), ("-", 0))
  expected = WrongSize { letter_count, qubit_count: 3 }
  expect peek(state, text) fails WrongSize(error) and error == expected
  expect apply(edit state, text) fails WrongSize(error) and error == expected
  expect state.stabilizers() == ["+ZII", "+IZI", "+IIZ"]
}

test "a short operator is refused for its first missing qubit" {
  var state = State.new(3)
  (text, missing) =
    each(("X0 Z7 Y3", 7), ("X0 Y3 Z7", 3), ("X9223372036854775807", Int.max_value()))
  expect peek(state, text) fails :no_such_qubit(qubit) and qubit == missing
  expect apply(edit state, text) fails :no_such_qubit(qubit) and qubit == missing
  expect state.stabilizers() == ["+ZII", "+IZI", "+IIZ"]
}

test "operators see a collapse that's still waiting, on 5,000 qubits" {
  var state = prepared(5000, [:hadamard(0)])
  for qubit in 1..5000 { state.apply(:cnot(qubit - 1, qubit)) }
  all_xs = "X".repeat(5000)
  expect peek(state, all_xs) == 0 and peek(state, "YY" + "X".repeat(4998)) == 1

  expect state.measure(2500, () => 1) == 1
  expect peek(state, "Z0") == 1 and peek(state, "Z4999 Z0") == 0 and peek(state, all_xs) is none
}

test "each listed stabilizer can be read back, and peeks as 0" {
  (qubit_count, gates_per_qubit) = (each(1, 5, 16, 17, 128, 520), each(2, 12))
  var rng = random.new(1), state = State.new(qubit_count)
  for measurement_count in [0, 1, 50] {
    state.run(random_circuit(qubit_count, gates_per_qubit * qubit_count, edit rng))
    for _ in 0..measurement_count {
      _ = state.measure(rng.below(qubit_count), () => rng.below(2))
    }

    for line in state.stabilizers() { expect peek(state, line) == 0 }
  }
}

fn as_gates(full: Str) -> List<Gate> {
  var gates = List<Gate>()
  for qubit, letter in full.bytes[1..] {
    (h, s) = (Gate.hadamard(qubit), Gate.phase(qubit))
    if letter is 'Z' | 'Y' { gates.extend([s, s]) }
    if letter is 'X' | 'Y' { gates.extend([h, s, s, h]) }
  }

  gates
}

// Until its first collapse, a large state carries its stabilizers' signs along.
test "applying an operator does what its gates would, and applying it again undoes that" {
  (qubit_count, weight, measurement_count) = (each(16, 17, 600), each(0, 3, 600), each(0, 20))
  var rng = random.new(1)
  var state = prepared(qubit_count, random_circuit(qubit_count, 10 * qubit_count, edit rng))
  for _ in 0..measurement_count {
    _ = state.measure(rng.below(qubit_count), () => rng.below(2))
  }

  start = state
  text = random_operator(qubit_count, weight, edit rng)
  var expected = copy state
  expected.run(as_gates(text))
  state.apply_operator(in_either_form(text, edit rng))
  expect state == expected and state.stabilizers() == expected.stabilizers()

  state.apply_operator(in_either_form(text, edit rng))
  expect state == start and state.stabilizers() == start.stabilizers()
}

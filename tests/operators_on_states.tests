// Operators on states whose answers are known.
import random
import stabilizer { Bit, Gate, Operator, State, WrongSize }
import ../support/coins { CountingCoin, OutOfCoins, no_coin }
import ../support/drawn { random_circuit }
import ../support/drawn_operators { in_either_form, random_operator }
import ../support/states { cat_state, prepared }

fn bell() -> State { prepared(2, [:hadamard(0), :cnot(0, 1)]) }

fn peek(state: State, text: Str) -> Bit? { state.peek_operator(Operator.parse(text)) }

fn apply(edit state: State, text: Str) { state.apply_operator(Operator.parse(text)) }

// Returns the outcome, and how often the coin was flipped.
fn measure(edit state: State, text: Str, side: Bit) -> (Bit, Int) {
  var coin = CountingCoin.new()
  outcome = state.measure_operator(Operator.parse(text), () => coin.flip(side))
  (outcome, coin.flip_count)
}

fn measure_without_coin(edit state: State, text: Str) -> Bit {
  state.measure_operator(Operator.parse(text), no_coin)
}

expect peek(bell(), each("XX", "+ZZ", "-YY", "Z1 Z0", "II")) == 0
expect peek(bell(), each("YY", "-II")) == 1
expect peek(bell(), each("ZI", "X1", "XY")) is none
expect peek(State.new(0), "-") == 1 and peek(State.new(0), "+") == 0
expect peek(prepared(1, [:hadamard(0), :phase(0)]), "Y") == 0
expect peek(prepared(1, [:hadamard(0), :inverse_phase(0)]), "Y") == 1

expect "{WrongSize { letter_count: 2, qubit_count: 3 }}"
  == "the operator has 2 letters for 3 qubits"

expect "{WrongSize { letter_count: 0, qubit_count: 1 }}" == "the operator has 0 letters for 1 qubit"

test "a full operator of the wrong size is refused" {
  var state = State.new(3)
  (text, letter_count) = each(("XX", 2), ("XXII", 4), ("-", 0))
  expected = WrongSize { letter_count, qubit_count: 3 }
  expect peek(state, text) fails WrongSize(error) and error == expected
  expect measure_without_coin(edit state, text) fails WrongSize(error) and error == expected
  expect apply(edit state, text) fails WrongSize(error) and error == expected
  expect state.stabilizers() == ["+ZII", "+IZI", "+IIZ"]
}

test "a short operator is refused for its first missing qubit" {
  var state = State.new(3)
  (text, missing) =
    each(("X0 Z7 Y3", 7), ("X0 Y3 Z7", 3), ("X9223372036854775807", Int.max_value()))
  expect peek(state, text) fails :no_such_qubit(qubit) and qubit == missing
  expect measure_without_coin(edit state, text) fails :no_such_qubit(qubit) and qubit == missing
  expect apply(edit state, text) fails :no_such_qubit(qubit) and qubit == missing
  expect state.stabilizers() == ["+ZII", "+IZI", "+IIZ"]
}

test "a coin's failure is passed on, and changes nothing" {
  var state = State.new(3)
  expect state.measure_operator(Operator.parse("XYZ"), () => fail OutOfCoins {}) fails OutOfCoins {}
  expect state.stabilizers() == ["+ZII", "+IZI", "+IIZ"]
}

test "measuring XX makes a Bell pair" {
  var state = State.new(2)
  expect measure(edit state, "XX", 0) == (0, 1)
  expect state == bell()
  expect measure_without_coin(edit state, "XX") == 0
  expect measure_without_coin(edit state, "-XX") == 1
}

test "the coin's bit is the answer, whatever the sign" {
  var state = State.new(2)
  expect measure(edit state, "-XX", 0) == (0, 1)
  expect peek(state, "XX") == 1 and peek(state, "ZZ") == 0 and state != bell()
  apply(edit state, "-Z1")
  expect state == bell()
}

test "measuring one half of each of two Bell pairs entangles their other halves" {
  var state = prepared(each(4, 17, 200), [:hadamard(0), :cnot(0, 1), :hadamard(2), :cnot(2, 3)])
  expect measure(edit state, "X1 X2", 1) == (1, 1)
  expect measure(edit state, "Z1 Z2", 0) == (0, 1)
  expect ["X0 X3", "Z0 Z3", "Y0 Y3"].map(text => peek(state, text)) == [1, 0, 0]
  expect state.peek(0) is none
}

test "measuring each X is the same as measuring each qubit between Hadamards" {
  var state = cat_state(200), twin = copy state, coin = CountingCoin.new()
  hadamards = List.filled_by(200, qubit => Gate.hadamard(qubit))
  twin.run(hadamards)
  for qubit in 0..200 {
    expect measure(edit state, "X{qubit}", 1) == (1, Int(qubit < 199))
    expect twin.measure(qubit, () => coin.flip(1)) == 1 and coin.flip_count == min(qubit + 1, 199)
  }

  twin.run(hadamards)
  expect state == twin
}

test "a state of no qubits takes an empty circuit, and measures a sign alone" {
  var state = State.new(0)
  expect state.run([]) succeeds
  expect state.undo([]) succeeds
  expect measure_without_coin(edit state, "-") == 1
  expect measure_without_coin(edit state, "+") == 0
  expect state == State.new(0)
}

test "a Y that measures 1 leaves what a Hadamard and an inverse phase make" {
  var state = State.new(1)
  expect measure(edit state, "Y", 1) == (1, 1)
  expect state == prepared(1, [:hadamard(0), :inverse_phase(0)])
}

test "the five-qubit code finds an error" {
  checks = ["XZZXI", "IXZZX", "XIXZZ", "ZXIXZ"]
  var state = State.new(5)
  for check in checks { expect measure(edit state, check, 0) == (0, 1) }
  expect peek(state, "ZZZZZ") == 0

  encoded = state
  apply(edit state, "Y2")
  expect checks.map(check => measure_without_coin(edit state, check)) == [1, 1, 1, 0]
  expect state != encoded
  apply(edit state, "IIYII")
  expect state == encoded
}

test "measuring Z on one qubit is the same as measuring that qubit" {
  qubit_count = each(16, 17, 200)
  var rng = random.new(1)
  var state = prepared(qubit_count, random_circuit(qubit_count, 10 * qubit_count, edit rng))
  var twin = copy state
  for _ in 0..qubit_count {
    (qubit, coin) = (rng.below(qubit_count), rng.below(2))
    expect peek(state, "Z{qubit}") == twin.peek(qubit)
    expect measure(edit state, "Z{qubit}", coin).0 == twin.measure(qubit, () => coin)
  }

  expect state.stabilizers() == twin.stabilizers()
}

test "operators see a collapse that's still waiting, on 5,000 qubits" {
  var state = cat_state(5000)
  start = state
  all_xs = "X".repeat(5000)
  expect peek(state, all_xs) == 0 and peek(state, "YY" + "X".repeat(4998)) == 1

  expect state.measure(2500, () => 1) == 1
  expect peek(state, "Z0") == 1 and peek(state, "Z4999 Z0") == 0 and peek(state, all_xs) is none
  expect measure(edit state, all_xs, 0) == (0, 1)
  expect state == start
}

test "each listed stabilizer can be read back, and peeks as 0" {
  (qubit_count, gates_per_qubit) = (each(1, 5, 16, 17, 128, 520), each(2, 12))
  var rng = random.new(1), state = State.new(qubit_count)
  for measurement_count in [0, 1, 50] {
    state.run(random_circuit(qubit_count, gates_per_qubit * qubit_count, edit rng))
    for _ in 0..measurement_count {
      _ = state.measure(rng.below(qubit_count), () => rng.below(2))
    }

    for line in state.stabilizers() { expect peek(state, line) == 0 }
  }
}

fn as_gates(full: Str) -> List<Gate> {
  var gates = List<Gate>()
  for qubit, letter in full.bytes[1..] {
    (h, s) = (Gate.hadamard(qubit), Gate.phase(qubit))
    if letter is 'Z' | 'Y' { gates.extend([s, s]) }
    if letter is 'X' | 'Y' { gates.extend([h, s, s, h]) }
  }

  gates
}

// Until its first collapse, a large state carries its stabilizers' signs along.
test "applying an operator does what its gates would, and applying it again undoes that" {
  (qubit_count, weight, measurement_count) = (each(16, 17, 600), each(0, 3, 600), each(0, 20))
  var rng = random.new(1)
  var state = prepared(qubit_count, random_circuit(qubit_count, 10 * qubit_count, edit rng))
  for _ in 0..measurement_count {
    _ = state.measure(rng.below(qubit_count), () => rng.below(2))
  }

  start = state
  text = random_operator(qubit_count, weight, edit rng)
  var expected = copy state
  expected.run(as_gates(text))
  state.apply_operator(in_either_form(text, edit rng))
  expect state == expected and state.stabilizers() == expected.stabilizers()

  state.apply_operator(in_either_form(text, edit rng))
  expect state == start and state.stabilizers() == start.stabilizers()
}

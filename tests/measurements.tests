// Measurements of qubits, on states whose answers are known.
import random
import stabilizer { Bit, Gate, Operator, State }
import ../support/coins { CountingCoin, OutOfCoins, no_coin }
import ../support/drawn { random_circuit }
import ../support/states { parity_outcome, parity_state, prepared }

test "one flip settles both halves of a Bell pair" {
  side: Bit = each(0, 1)
  var state = prepared(130, [:hadamard(3), :cnot(3, 129)]), coin = CountingCoin.new()
  expect state.measure(129, () => coin.flip(side)) == side and coin.flip_count == 1
  expect state.measure(129, no_coin) == side
  expect state.measure(3, no_coin) == side
  expect state.measure(4, no_coin) == 0
}

test "a coin that fails changes nothing" {
  var state = prepared(1, [:hadamard(0)]), sides = List<Bit>()
  expect state.measure(0, () => sides.pop() else fail OutOfCoins {}) fails OutOfCoins {}
  expect state == prepared(1, [:hadamard(0)])
}

test "a copy that's made while a collapse waits goes its own way" {
  var original = prepared(200, [:hadamard(0), :cnot(0, 199), :hadamard(1), :cnot(1, 198)])
  expect original.measure(0, () => 1) == 1
  var copied = copy original
  expect original.measure(1, () => 0) == 0
  expect copied.measure(1, () => 1) == 1
  expect original.peek(199) == 1 and copied.peek(199) == 1
  expect original.peek(198) == 0 and copied.peek(198) == 1
  expect original != copied

  copied.apply_operator(Operator.parse("X1 X198"))
  expect original == copied
}

test "undoing a circuit doesn't undo a measurement" {
  qubit_count = each(2, 17, 200)
  bell: List<Gate> = [:hadamard(0), :cnot(0, 1)]
  var state = prepared(qubit_count, bell)
  expect state.measure(0, () => 1) == 1
  state.undo(bell)
  expect state.peek_operator(Operator.parse("X0")) == 1 and state.peek(1) == 0
  expect state != State.new(qubit_count)
}

fn Gate.moved_to(self, places: [Int]) -> Gate {
  match self {
    :hadamard(qubit) => :hadamard(places[qubit])
    :phase(qubit) => :phase(places[qubit])
    :inverse_phase(qubit) => :inverse_phase(places[qubit])
    :cnot(control, target) => :cnot(places[control], places[target])
  }
}

test "qubits behave the same in a state that threads share as they do alone" (seed: Int) {
  qubit_count = 2600
  second_chunk = 1280  // This is where a thread's tile of rows ends.
  places = [0, 700, second_chunk - 1, second_chunk, qubit_count - 1]
  var rng = random.new(seed), small = State.new(places.size), large = State.new(qubit_count)
  for _ in 0..30 {
    circuit = random_circuit(places.size, 6, edit rng)
    small.run(circuit)
    large.run(circuit.map(gate => gate.moved_to(places)))

    (measured, coin) = (rng.below(places.size), rng.below(2))
    expect large.measure(places[measured], () => coin) == small.measure(measured, () => coin)
    for qubit, place in places { expect large.peek(place) == small.peek(qubit) }
  }
}

fn expect_parity(edit state: State, qubit: Size) {
  if qubit % 10 == 0 {
    expect state.peek(qubit) is none
    expect state.measure(qubit, () => 1) == 1
  } else {
    expect state.measure(qubit, no_coin) == parity_outcome(qubit)
  }
}

test "a coin that fails halfway through the parities changes nothing" {
  var state = parity_state(5000, 10)
  for qubit in 0..2500 { expect_parity(edit state, qubit) }

  before = state
  expect state.measure(2500, () => fail OutOfCoins {}) fails OutOfCoins {}
  expect state == before
  expect [2489, 2499, 2500, 2501].map(qubit => state.peek(qubit)) == [1, 0, none, none]
  for qubit in 2500..5000 { expect_parity(edit state, qubit) }
}

// Resets on states whose answers are known.
import random
import stabilizer { Bit, Operator, State }
import ../support/coins { OutOfCoins, no_coin }
import ../support/drawn { random_circuit }
import ../support/states { cat_state, prepared }

fn peek_all(state: State) -> List<Bit?> {
  List.filled_by(state.qubit_count(), qubit => state.peek(qubit))
}

test "a 1 becomes 0, and a 0 is left alone" {
  var state = State.new(3)
  state.apply_operator(Operator.parse("X0 X1"))
  expect state.reset(1, no_coin) == 1
  expect peek_all(state) == [1, 0, 0]

  listed = state.stabilizers()
  expect state.reset(each(1, 2), no_coin) == 0
  expect state.stabilizers() == listed

  expect state.reset(0, no_coin) == 1
  expect state == State.new(3)
}

test "a qubit needn't have been measured first" {
  (qubit_count, coin) = (each(1, 17, 128), each(0, 1))
  var state = prepared(qubit_count, [:hadamard(0)])
  if each(false, true) { state.apply(:phase(0)) }
  expect state.reset(0, () => coin) == coin
  expect state == State.new(qubit_count)
}

test "the coin decides the other half of a Bell pair" {
  coin = each(0, 1)
  var state = prepared(each(2, 17, 128), [:hadamard(0), :cnot(0, 1)])
  expect state.reset(0, () => coin) == coin
  expect state.peek(0) == 0 and state.peek(1) == coin
}

test "one helper collects two checks" {
  start = prepared(4, [:hadamard(0), :cnot(0, 1), :cnot(0, 2)])
  var state = copy start
  state.apply_operator(Operator.parse("X1"))
  for first in [0, 1] {
    state.run([:cnot(first, 3), :cnot(first + 1, 3)])
    expect state.measure(3, no_coin) == 1
    expect state.reset(3, no_coin) == 1
  }

  state.apply_operator(Operator.parse("X1"))
  expect state == start
}

test "resetting the sender's qubits leaves a teleported one intact" {
  var state =
    prepared(3, [:hadamard(0), :phase(0), :hadamard(1), :cnot(1, 2), :cnot(0, 1), :hadamard(0)])
  for qubit in [0, 1] { expect state.measure(qubit, () => 1) == 1 }
  for qubit in [0, 1] { expect state.reset(qubit, no_coin) == 1 }
  state.apply_operator(Operator.parse("Y2"))
  expect state.peek_operator(Operator.parse(each("Z0", "Z1", "Y2"))) == 0
}

test "resets see a collapse that's still waiting, on 5,000 qubits" {
  var state = cat_state(5000)
  expect state.measure(2500, () => 1) == 1
  for qubit in [0, 2500] { expect state.reset(qubit, no_coin) == 1 }
  expect [0, 2500, 1, 4999].map(qubit => state.peek(qubit)) == [0, 0, 1, 1]

  for qubit in 1..5000 {
    if qubit != 2500 { expect state.reset(qubit, no_coin) == 1 }
  }

  expect state == State.new(5000)
}

test "a qubit that doesn't exist is refused" {
  var state = State.new(3), empty = State.new(0)
  state.apply_operator(Operator.parse("XXX"))
  expect state.reset(3, no_coin) fails :no_such_qubit(3)
  expect state.reset(-1, no_coin) fails :no_such_qubit(-1)
  expect peek_all(state) == [1, 1, 1]
  expect empty.reset(0, no_coin) fails :no_such_qubit(0)
}

test "a reset passes on its coin's failure, and changes nothing" {
  var state = prepared(each(2, 17, 128), [:hadamard(0), :cnot(0, 1)])
  listed = state.stabilizers()
  expect state.reset(0, () => fail OutOfCoins {}) fails OutOfCoins {}
  expect state.stabilizers() == listed
}

// Until its first collapse, a large state carries its stabilizers' signs along. So the first round
// resets only qubits that are certain.
test "resets leave the stabilizers that measuring and applying Xs would" {
  (qubit_count, gates_per_qubit) = (each(16, 17, 128, 1100), each(1, 12))
  var rng = random.new(1)
  var state =
    prepared(qubit_count, random_circuit(qubit_count, gates_per_qubit * qubit_count, edit rng))
  state.apply_operator(Operator.parse("X".repeat(qubit_count)))
  var twin = copy state
  for open_limit in [0, 1, 40, qubit_count] {
    for qubit in 0..qubit_count {
      if qubit >= open_limit and twin.peek(qubit) is none { continue }
      coin = rng.below(2)
      outcome = twin.measure(qubit, () => coin)
      if outcome == 1 { twin.apply_operator(Operator.parse("X{qubit}")) }
      expect state.reset(qubit, () => coin) == outcome
    }

    expect state == twin and state.stabilizers() == twin.stabilizers()
  }

  expect state == State.new(qubit_count)
}

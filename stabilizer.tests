fn prepared(qubit_count: Size, circuit: [Gate]) -> State {
  var state = State.new(qubit_count)
  state.run(circuit)
  state
}

fn no_coin() -> Bit { panic("the coin was flipped for a certain outcome") }

expect State.new(0).qubit_count() == 0
expect State.new(65).peek(64) == 0
expect prepared(1, [:hadamard(0)]).peek(0) is none
expect prepared(1, [:hadamard(0), :phase(0), :phase(0), :hadamard(0)]).peek(0) == 1
expect prepared(1, [:hadamard(0), :phase(0), :inverse_phase(0), :hadamard(0)]).peek(0) == 0

expect "{QubitError.no_such_qubit(7)}" == "there's no qubit 7"
expect "{QubitError.controls_itself(1)}" == "qubit 1 can't be both the control and the target"

test "a qubit that doesn't exist is refused, even if its word has room for it" {
  var state = State.new(3)
  qubit = each(-1, 3, 64, Int.min_value(), Int.max_value())
  gates: List<Gate> = [
    :hadamard(qubit),
    :phase(qubit),
    :inverse_phase(qubit),
    :cnot(qubit, 0),
    :cnot(0, qubit),
  ]

  for gate in gates {
    expect state.apply(gate) fails :no_such_qubit(named) and named == qubit
  }

  expect state.peek(qubit) fails :no_such_qubit(_)
  expect state.measure(qubit, no_coin) fails :no_such_qubit(_)
  expect state == State.new(3)
}

test "a circuit with a bad gate changes nothing" {
  var state = State.new(2)
  expect state.run([:hadamard(0), :cnot(1, 1)]) fails :controls_itself(1)
  expect state == State.new(2)
}

test "one flip settles both halves of a Bell pair" {
  coin: Bit = each(0, 1)
  var state = prepared(130, [:hadamard(3), :cnot(3, 129)]), flips = 0
  outcome = state.measure(129, () => {
    flips += 1
    coin
  })

  expect outcome == coin and flips == 1
  expect state.measure(129, no_coin) == coin
  expect state.measure(3, no_coin) == coin
  expect state.measure(4, no_coin) == 0
}

data OutOfCoins {}

test "a coin that fails changes nothing" {
  var state = prepared(1, [:hadamard(0)]), coins = List<Bit>()
  expect state.measure(0, () => coins.pop() else fail OutOfCoins {}) fails OutOfCoins {}
  expect state == prepared(1, [:hadamard(0)])
}

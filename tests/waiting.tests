// Long runs of measurements and resets, on states in which most qubits depend on many others.
import stabilizer { Bit, State }
import ../support/coins { OutOfCoins, no_coin }

// Every tenth qubit is random, and the others hold the parity of those so far.
fn parity_state(qubit_count: Size) -> State {
  var state = State.new(qubit_count)
  for qubit in 0..qubit_count {
    state.apply(if qubit % 10 == 0 { :hadamard(qubit) } else { :cnot(qubit - 1, qubit) })
    if qubit % 10 == 1 and qubit > 1 { state.apply(:cnot(qubit - 2, qubit)) }
  }

  state
}

fn expect_parity(edit state: State, qubit: Size) {
  if qubit % 10 == 0 {
    expect state.peek(qubit) is none
    expect state.measure(qubit, () => 1) == 1
  } else {
    expect state.measure(qubit, no_coin) == 1 - qubit / 10 % 2
  }
}

test "a coin that fails halfway through the parities changes nothing" {
  var state = parity_state(5000)
  for qubit in 0..2500 { expect_parity(edit state, qubit) }

  before = state
  expect state.measure(2500, () => fail OutOfCoins {}) fails OutOfCoins {}
  expect state == before
  expect [2489, 2499, 2500, 2501].map(qubit => state.peek(qubit)) == [1, 0, none, none]
  for qubit in 2500..5000 { expect_parity(edit state, qubit) }
}

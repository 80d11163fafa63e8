// Long runs of measurements and resets, on states in which most qubits depend on many others.
import stabilizer { State }
import ../support/coins { OutOfCoins, no_coin }
import ../support/states { parity_outcome, parity_state }

fn expect_parity(edit state: State, qubit: Size) {
  if qubit % 10 == 0 {
    expect state.peek(qubit) is none
    expect state.measure(qubit, () => 1) == 1
  } else {
    expect state.measure(qubit, no_coin) == parity_outcome(qubit)
  }
}

test "a coin that fails halfway through the parities changes nothing" {
  var state = parity_state(5000, 10)
  for qubit in 0..2500 { expect_parity(edit state, qubit) }

  before = state
  expect state.measure(2500, () => fail OutOfCoins {}) fails OutOfCoins {}
  expect state == before
  expect [2489, 2499, 2500, 2501].map(qubit => state.peek(qubit)) == [1, 0, none, none]
  for qubit in 2500..5000 { expect_parity(edit state, qubit) }
}

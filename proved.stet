// The rules that span several calls. This file is only here for its proofs, and callers can't
// import it.

import ./model
import ./stabilizer { Bit, Gate, State }

// Measuring a qubit twice in succession gives the same answer, however the two coins fall.
pub fn measure_twice(edit state: State, qubit: Int, coins: (Bit, Bit)) -> (Bit, Bit) {
  claim succeeds == (0 <= qubit < (old state).qubit_count())
  claim if succeeds { result.0 == ((old state).peek(qubit) else coins.0) }
  claim if succeeds { result.0 == result.1 }

  first = state.measure(qubit, () => coins.0)
  (first, state.measure(qubit, () => coins.1))
}

// The coin is flipped once if the outcome is undetermined, and then it decides. Otherwise it's left
// alone.
pub fn count_flips(edit state: State, qubit: Int, coin: Bit) -> Int {
  claim if succeeds { result == Int((old state).peek(qubit) is none) }
  claim if succeeds and result == 1 { state.peek(qubit) == coin }

  var flips = 0
  _ = state.measure(qubit, () => {
    flips += 1
    coin
  })

  flips
}

pub data BrokenCoin {}

// A measurement is proved for the coins that this package gives it, so here is one that fails.
pub fn measure_with_broken_coin(edit state: State, qubit: Int) -> Bit {
  claim identical(state, old state)

  state.measure(qubit, () => fail BrokenCoin {})
}

// Applying gates and then their inverses restores an equal state, signs and all.
pub fn run_and_undo(edit state: State, circuit: [Gate]) -> Bool {
  claim succeeds == every gate in circuit { gate.fits((old state).qubit_count()) }
  claim if fails { identical(state, old state) }
  claim state.model() == (old state).model()
  claim if succeeds { result }

  start = state
  state.run(circuit)
  state.undo(circuit)
  proof stabilizer.model_is_tableau(start)
  proof model.inverses_retrace(start.model(), circuit, circuit.size)
  proof model.sameness_starts_with_rows(state.model(), start.model())
  state == start
}

pub type Call =
  | new(Size)
  | apply(Gate)
  | run(List<Gate>)
  | undo(List<Gate>)
  | peek(Int)
  | measure(Int, Bit?)  // With none, the coin fails.
  | compare(State)
  | list_stabilizers

// Every call ends, on any state, and none can panic.
pub fn make_call(edit state: State, call: Call) {
  claim never panics
  claim terminates

  match call {
    :new(qubit_count) => state = State.new(qubit_count)
    :apply(gate) => state.apply(gate)
    :run(circuit) => state.run(circuit)
    :undo(circuit) => state.undo(circuit)
    :peek(qubit) => _ = state.peek(qubit)
    :measure(qubit, coin) => _ = state.measure(qubit, () => coin else fail BrokenCoin {})
    :compare(other) => _ = state == other
    :list_stabilizers => _ = state.stabilizers()
  }
}

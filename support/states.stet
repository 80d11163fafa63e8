// States whose answers are known, for the tests and benchmarks.
import stabilizer { Bit, Gate, State }

pub fn prepared(qubit_count: Size, circuit: [Gate]) -> State {
  var state = State.new(qubit_count)
  state.run(circuit)
  state
}

// A not gate, made of those that a circuit may have.
pub fn pauli_x(qubit: Int) -> [Gate; 4] {
  [:hadamard(qubit), :phase(qubit), :phase(qubit), :hadamard(qubit)]
}

// The first few qubits are random, and each qubit holds the parity of those so far.
pub fn chain_state(qubit_count: Size, random_count: Size) -> State {
  var state = State.new(qubit_count)
  for qubit in 0..random_count { state.apply(:hadamard(qubit)) }
  for qubit in 1..qubit_count { state.apply(:cnot(qubit - 1, qubit)) }
  state
}

// The qubits are all 0 or all 1.
pub fn cat_state(qubit_count: Size) -> State { chain_state(qubit_count, 1) }

// One qubit in each period is random, and the others hold the parity of those so far.
pub fn parity_state(qubit_count: Size, period: Size) -> State {
  var state = State.new(qubit_count)
  for qubit in 0..qubit_count {
    state.apply(if qubit % period == 0 { :hadamard(qubit) } else { :cnot(qubit - 1, qubit) })
    if qubit % period == 1 and qubit > 1 { state.apply(:cnot(qubit - 2, qubit)) }
  }

  state
}

// What that state's qubit gives, with a period of 10 and a coin that gives 1.
pub fn parity_outcome(qubit: Size) -> Bit { Int(qubit % 10 == 0 or qubit / 10 % 2 == 0) }

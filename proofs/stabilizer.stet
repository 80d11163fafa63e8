// Why undoing a circuit retraces it.

part of stabilizer

proof fn inverse_cancels(start: State, middle: State, end: State, gate: Gate) {
  require middle.follows_gate(start, gate), end.follows_gate(middle, gate.inverse())

  claim identical(end, start)

  (a, b, c) = (start.table, middle.table, end.table)
  match gate {
    :hadamard(qubit) => tableau.hadamards_cancel(a, b, c, qubit)
    :phase(qubit) => tableau.turns_cancel(a, b, c, qubit, 3, 1)
    :inverse_phase(qubit) => tableau.turns_cancel(a, b, c, qubit, 1, 3)
    :cnot(control, target) => tableau.cnots_cancel(a, b, c, control, target)
  }
}

proof fn inverse_steps_back(before: State, after: State, circuit: [Gate], at: Int) {
  require 0 <= at < circuit.size, after.follows_gate(before, circuit[at].inverse())

  claim every start: State {
    if before.follows_gates(start, circuit, at + 1) { after.follows_gates(start, circuit, at) }
  }

  prove every earlier: State {
    if before.follows_gate(earlier, circuit[at]) { identical(after, earlier) }
  } by {
    if before.follows_gate(earlier, circuit[at]) {
      inverse_cancels(earlier, before, after, circuit[at])
    }
  }
}
